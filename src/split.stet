// Splits a reach's core when a canal closes, so that what's left is still one group at each level.
//
// It searches from both ends of the canal. Each search is a *side*, and has to mark the nodes that
// it has been to. A node's fringe and pocket have no levels where it's in the core, so each side
// borrows one of those words for its marks, and goes by that `Zone`. Marks of their own would make
// every node larger, or have to be cleared for the whole network at each closure.

part of reach

// Spreads from the two ends of a closed canal in turn. At each level, either they meet, or one side
// runs out. That's the smaller side, and it leaves the core. Returns the ends, and the nodes that
// have left.
fn split_core(edit words: [Words], nodes: [Node], a: u32, b: u32, levels: Levels) -> List<u32> {
  proved require is_mirrored(nodes) and is_tidy(words, nodes)
  proved require every at in 0..nodes.size {
    core_is_spread(words, nodes, at, slot_count) and words[at].core & words[at].pocket == 0
  }

  proved require every level: Level {
    if has_level(levels, level) { in_core(words, level, a) and in_core(words, level, b) }
  }

  claim is_split(words, old words, nodes, a, b, levels)
  claim is_among(result, a) and is_among(result, b) and has_core_changes(result, words, old words)

  var from_a = Trail.new([a]), from_b = Trail.new([b])
  words[a].fringe |= levels
  words[b].pocket |= levels

  var undecided = levels, lost_a: Levels = 0, lost_b: Levels = 0
  proof ends_lead_to_themselves(nodes, a, b)
  while undecided != 0 {
    invariant every at in 0..words.size { is_marking(words, old words, levels, at) }
    invariant is_side(words, nodes, :fringe, a, from_a)
      and is_side(words, nodes, :pocket, b, from_b)
    invariant is_advancing(words, nodes, :fringe, undecided, from_a)
      and has_run_out(words, nodes, :fringe, lost_a)
    invariant is_advancing(words, nodes, :pocket, undecided, from_b)
      and has_run_out(words, nodes, :pocket, lost_b)
    invariant every level: Level {
      is_accounted_for(words, a, b, levels, undecided, lost_a, lost_b, level)
    }

    lost_a |= advance_side(edit words, nodes, edit from_a, :fringe, edit undecided, proof_only(a))
    prove has_run_out(words, nodes, :fringe, lost_a) and has_run_out(words, nodes, :pocket, lost_b)
    prove every level: Level {
      is_accounted_for(words, a, b, levels, undecided, lost_a, lost_b, level)
    }

    lost_b |= advance_side(edit words, nodes, edit from_b, :pocket, edit undecided, proof_only(b))
  }

  spec marked = words

  prove every own in marked {
    cleared(cleared(own, lost_a, lost_b), lost_a, lost_b) == cleared(own, lost_a, lost_b)
  }

  var changed: List<u32> = [a, b]
  clear_marks(edit words, edit changed, from_a.all(), lost_a, lost_b)
  clear_marks(edit words, edit changed, from_b.all(), lost_a, lost_b)
  proof marks_are_split(
    words,
    marked,
    old words,
    nodes,
    a,
    b,
    levels,
    lost_a,
    lost_b,
    from_a,
    from_b,
  )

  changed
}

inline fn clear_marks(
  edit words: [Words],
  edit changed: List<u32>,
  visited: [u32],
  lost_a: Levels,
  lost_b: Levels,
) {
  claim (old changed).is_prefix_of(changed) and has_core_changes(changed, words, old words)
  claim every node, own in words {
    own
      == if is_among(visited, node) {
        cleared((old words)[node], lost_a, lost_b)
      } else {
        (old words)[node]
      }
  }

  for done, node in visited {
    invariant every at, own in words {
      own
        == if is_among(visited[..done], at) {
          cleared((old words)[at], lost_a, lost_b)
        } else {
          (old words)[at]
        }
    }

    marked = words[node]
    words[node] = cleared(marked, lost_a, lost_b)
    if words[node].core != marked.core { changed.push(node) }
  }
}

// Wipes a node's marks, and takes it out of the core at the levels where its side ran out.
inline fn cleared(words: Words, lost_a: Levels, lost_b: Levels) -> Words {
  Words { core, fringe, pocket } = words
  lost = core & ((fringe & lost_a) | (pocket & lost_b))
  Words { core: core & ~lost, fringe: fringe & ~core, pocket: pocket & ~core }
}

// Spreads one side by one canal, and returns the levels at which it has run out.
inline fn advance_side(
  edit words: [Words],
  nodes: [Node],
  edit trail: Trail,
  side: Zone,
  edit undecided: Levels,
  end: ProofOnly<u32>,
) -> Levels {
  proved require is_mirrored(nodes) and words.size == nodes.size
  proved require every at in 0..nodes.size { core_is_spread(words, nodes, at, slot_count) }
  proved require is_side(words, nodes, side, end, trail)
    and is_advancing(words, nodes, side, undecided, trail)

  claim has_advanced(words, old words, side, old undecided)
    and is_side(words, nodes, side, end, trail)
  claim is_advancing(words, nodes, side, undecided, trail)
    and has_run_out(words, nodes, side, result)
  claim keeps_progress(words, old words, nodes, side, old undecided)
  claim result & undecided == 0 and has_narrowed(words, undecided | result, old undecided)

  var growing: Levels = 0
  count = trail.waiting().size
  for done in 0..count {
    invariant every at in 0..nodes.size {
      is_spread_or_due(words, nodes, side, undecided, growing, trail, count - done, at)
    }

    if undecided == 0 { return 0 }
    from = trail.pop() else panic("it's waiting")
    here = undecided & words[from].core & words[from].levels_in(side)
    node = nodes[from]
    for slot in 0..slot_count {
      invariant has_advanced(words, old words, side, old undecided)
        and is_side(words, nodes, side, end, trail)
      invariant has_narrowed(words, undecided, old undecided)
        and count - done - 1 <= trail.waiting().size
      invariant every level: Level {
        (if has_level(here, level) {
          has_level(old undecided, level) and is_marked(words, side, level, from)
        })
          and if has_level(undecided, level) {
            has_level(here, level) == is_marked(words, side, level, from)
              and side_passes(words, nodes, side, level, from, slot)
          }
      }

      invariant every at in 0..nodes.size {
        at == from
          or is_spread_or_due(words, nodes, side, undecided, growing, trail, count - done - 1, at)
      }

      prove every level: Level {
        if has_level(here, level) and is_open(nodes, shut, level, from, slot) {
          in_core(words, level, node.to[slot]) and leads(nodes, shut, level, end, node.to[slot])
        }
      } by {
        leads_on(nodes, shut, level, end, from, node.to[slot])
      }

      edit there = words[node.to[slot]]
      (own, other) = (there.levels_in(side), there.levels_in(side.other()))

      // `undecided` is read again so that the slots aren't run as a vector, which is slower here.
      gained = here & undecided & levels_unless(node.gates[slot], shut) & ~own
      there.add(side, gained)
      undecided &= ~(gained & other)
      growing |= gained
      trail.push_if(gained != 0, node.to[slot])
    }
  }

  spent = undecided & ~growing
  undecided &= growing
  spent
}
