// Spreads words of levels outward from the boat, which runs sixty-four searches as one.
//
// At each level, most of a city is one body of water, and a boat that can get into it can go to the
// same places wherever it starts. So that part is spread once, and kept up to date. When the boat
// moves, its levels are only spread through what lies outside.

part proofs/reach, proofs/closures

import masks { bitmask_x64 }
import ./gate { Gate, levels_unless, no_entry, no_exit, shut }
import ./graph { Node, slot_count }
import ./levels { Level, Levels, has_level, level_count, same_levels }
import ./proofs/walks {
  carries_on, has_steps_of, is_mirrored, is_open, is_step, keeps_walks, lacks_canal, leads,
  leads_back, leads_further, leads_on, leads_to_itself, stays_inside, steps_back, two_way_is_open,
}
import ./trail { Trail }

// How hard a new planner looks for a large core.
const hub_count = 8
const sample_size = 61

// The levels at which a node is in each part of the city. Between calls, `core` has no level in
// common with the other two.
data Words {
  // For each level, one whole group of nodes that two-way canals join. Any group, or none, would
  // give the right answers, but a large one saves the most work.
  core: Levels = 0,

  // What else can be reached from the core, by way of a one-way canal.
  fringe: Levels = 0,

  // What the boat can reach without going into the core.
  pocket: Levels = 0,
}

pub type Reach {
  words: List<Words>,
  pub readonly origin: u32,

  // Has every node that's in the pocket.
  pocket: Trail,

  // The levels at which the boat gets to the core.
  joined: Levels = 0,
}

pub fn Reach.new(nodes: [Node], origin: u32) -> Reach {
  proved require is_mirrored(nodes) and nodes.size <= 1 << 32

  claim result.is_right(nodes, origin)

  var reach = Reach { words: List.filled(nodes.size, Words {}), origin, pocket: Trail.new([]) }
  district = nodes.size.ceil_div(hub_count)
  for first in 0..nodes.size by district {
    invariant has_core(reach.words, nodes) and is_only_core(reach.words)

    best = nodes[first..].first_items(district).find_max_by(openness) else panic("it has a node")
    try_hub(edit reach.words, nodes, u32(first + best))
  }

  spread_fringe(edit reach.words, nodes, List.filled_by(nodes.size, node => u32(node)))
  reach.find_pocket(nodes, origin)
  reach
}

// Makes the hub's group the core, at each level where a sample of the nodes says that it's larger.
fn try_hub(edit words: [Words], nodes: [Node], hub: u32) {
  proved require is_mirrored(nodes) and has_core(words, nodes) and is_only_core(words)

  claim has_core(words, nodes) and is_only_core(words)

  var rival = List.filled(nodes.size, Words {}), lead = [0; level_count]
  rival[hub].core = ~words[hub].core
  proof one_node_is_sound(rival, nodes, hub)
  _ = spread_core(edit rival, nodes, [hub])
  for node in 0..nodes.size by nodes.size.ceil_div(sample_size) {
    for level in 0..level_count {
      lead[level] += Int(has_level(rival[node].core, level))
        - Int(has_level(words[node].core, level))
    }
  }

  won = bitmask_x64(level => lead[level] > 0)
  for node, edit own in words { own.core = (own.core & ~won) | (rival[node].core & won) }
  proof mix_is_sound(words, old words, rival, nodes, won)
}

fn openness(node: Node) -> Int {
  node.gates.sum(gate => levels_unless(gate, shut).count_ones())
}

pub inline fn Reach.levels_at(self, node: u32) -> Levels {
  claim every level: Level { has_level(result, level) == @has(level, node) }
  claim result == @word_at(node)

  words = @words[node]
  ((words.core | words.fringe) & @joined) | words.pocket
}

pub fn Reach.move_to(edit self, nodes: [Node], origin: u32) {
  proved require @is_right(nodes, @origin)

  claim @is_right(nodes, origin)

  @find_pocket(nodes, origin)
}

fn Reach.find_pocket(edit self, nodes: [Node], origin: u32) {
  proved require is_mirrored(nodes) and has_city(@words, nodes) and is_on_trail(@words, @pocket)

  claim @is_right(nodes, origin)

  edit words = @words[..nodes.size]
  for node in @pocket.all() { words[node].pocket = 0 }

  var trail = Trail.new([origin]), joined = words[origin].core
  words[origin].pocket = ~joined
  proof pocket_starts(words, nodes, origin)
  while trail.pop() is some(from) {
    invariant only_pocket_differs(words, old @words)
      and is_pocket(words, nodes, origin, joined, trail)
    invariant every at in 0..nodes.size {
      trail.is_waiting(at) or pocket_is_spread(words, nodes, joined, at, slot_count)
    }

    here = words[from].pocket
    node = nodes[from]
    for slot in 0..slot_count {
      invariant only_pocket_differs(words, old @words)
        and is_pocket(words, nodes, origin, joined, trail)
      invariant words[from].pocket == here and pocket_is_spread(words, nodes, joined, from, slot)
      invariant every at in 0..nodes.size {
        at == from or trail.is_waiting(at) or pocket_is_spread(words, nodes, joined, at, slot_count)
      }

      spec (before, was_joined) = (words, joined)
      edit there = words[node.to[slot]]
      passed = here & levels_unless(node.gates[slot], no_exit)
      gained = passed & ~(there.core | there.pocket)
      joined |= passed & there.core
      there.pocket |= gained
      proof pocket_grows(words, before, nodes, origin, joined, was_joined, from, slot)
      trail.push_if(gained != 0, node.to[slot])
    }
  }

  proof city_is_unchanged(words, old @words, nodes)
  @origin = origin
  @pocket = trail
  @joined = joined
}

// Catches up with the opening of a canal between two nodes.
pub fn Reach.gain_canal(
  edit self,
  nodes: [Node],
  a: u32,
  b: u32,
  levels: ProofOnly<Levels>,
  before: ProofOnly<[Node]>,
) {
  proved require @is_right(before, @origin)
    and is_mirrored(nodes)
    and lacks_canal(before, nodes, a, b, levels)

  claim @is_right(nodes, old @origin)

  proof opening_is_sound(@words, nodes, before, a, b, levels)
  grown = spread_core(edit @words, nodes, [a, b])
  spread_fringe(edit @words, nodes, grown.all())
  proof pocket_is_untouched(old self, @words, nodes, before, grown.all())
  @mend_pocket(nodes, grown.all())
}

// Catches up with the closing of a canal between two nodes, which was passable at these levels.
pub fn Reach.lose_canal(
  edit self,
  nodes: [Node],
  a: u32,
  b: u32,
  levels: Levels,
  before: ProofOnly<[Node]>,
) {
  proved require @is_right(before, @origin)
    and is_mirrored(nodes)
    and lacks_canal(nodes, before, a, b, levels)

  claim @is_right(nodes, old @origin)

  split_core(edit @words, nodes, a, b, levels & @words[a].core & @words[b].core)
  spec split = @words

  // All that's in doubt has to be gone first, or a cut-off ring could be fed from itself.
  doubted = withdraw_fringe(edit @words, nodes, a, b, levels)
  proof cut_is_sound(old @words, split, @words, nodes, before, a, b, levels, doubted)
  proof pocket_is_untouched(old self, @words, nodes, before, doubted.all())
  refill_fringe(edit @words, nodes, doubted.all())
  spread_fringe(edit @words, nodes, doubted.all())
  @mend_pocket(nodes, doubted.all())
}

// Spreads from the boat again, if any of the changed nodes is in its pocket or next to it.
fn Reach.mend_pocket(edit self, nodes: [Node], changed: [u32]) {
  proved require is_mirrored(nodes)
    and has_city(@words, nodes)
    and is_on_trail(@words, @pocket)
    and @origin < nodes.size
  proved require touches_pocket(@words, nodes, @origin, changed)
    or has_pocket(@words, nodes, @origin, @joined, @pocket)

  claim @is_right(nodes, old @origin)

  is_touched = changed.any(node => {
    node == @origin or @words[node].pocket != 0 or nodes[node].to.any(to => @words[to].pocket != 0)
  })

  if is_touched { @find_pocket(nodes, @origin) }
}

fn spread_core(edit words: [Words], nodes: [Node], starts: [u32]) -> Trail {
  proved require is_mirrored(nodes) and is_tidy(words, nodes) and is_sound(words, nodes)
  proved require every at in 0..nodes.size {
    is_among(starts, at) or core_is_spread(words, nodes, at, slot_count)
  }

  claim has_core(words, nodes) and core_has_grown(words, old words, result)
  claim every start in starts { result.has(start) }

  var trail = Trail.new(starts)
  while trail.pop() is some(from) {
    // The core stays in one piece, and has been spread from every node that isn't waiting.
    invariant is_sound(words, nodes) and core_has_grown(words, old words, trail)
    invariant every start in starts { trail.has(start) }
    invariant every at in 0..nodes.size {
      trail.is_waiting(at) or core_is_spread(words, nodes, at, slot_count)
    }

    here = words[from].core
    node = nodes[from]
    for slot in 0..slot_count {
      invariant is_sound(words, nodes) and core_has_grown(words, old words, trail)
      invariant words[from].core == here and core_is_spread(words, nodes, from, slot)
      invariant every at in 0..nodes.size {
        at == from or trail.is_waiting(at) or core_is_spread(words, nodes, at, slot_count)
      }

      spec before = words
      edit there = words[node.to[slot]]
      gained = here & levels_unless(node.gates[slot], shut) & ~there.core
      there.core |= gained
      there.fringe &= ~gained
      proof step_is_sound(words, before, nodes, from)
      trail.push_if(gained != 0, node.to[slot])
    }
  }

  trail
}

fn spread_fringe(edit words: [Words], nodes: [Node], starts: [u32]) {
  proved require is_mirrored(nodes) and has_core(words, nodes)
  proved require every at in 0..nodes.size {
    is_among(starts, at) or city_is_spread(words, nodes, at, slot_count)
  }

  claim has_city(words, nodes) and only_fringe_differs(words, old words)

  var trail = Trail.new(starts)
  while trail.pop() is some(from) {
    invariant is_tidy(words, nodes)
      and is_sound(words, nodes)
      and only_fringe_differs(words, old words)
    invariant every at in 0..nodes.size {
      trail.is_waiting(at) or city_is_spread(words, nodes, at, slot_count)
    }

    here = words[from].core | words[from].fringe
    node = nodes[from]
    for slot in 0..slot_count {
      invariant words[from].core | words[from].fringe == here
        and city_is_spread(words, nodes, from, slot)
      invariant every at in 0..nodes.size {
        at == from or trail.is_waiting(at) or city_is_spread(words, nodes, at, slot_count)
      }

      spec before = words
      edit there = words[node.to[slot]]
      gained = here & levels_unless(node.gates[slot], no_exit) & ~(there.core | there.fringe)
      there.fringe |= gained
      proof step_is_sound(words, before, nodes, from)
      trail.push_if(gained != 0, node.to[slot])
    }
  }
}

// Takes back the fringe's levels from the ends of a closed canal, and from all that's beyond them.
fn withdraw_fringe(edit words: [Words], nodes: [Node], a: u32, b: u32, levels: Levels) -> Trail {
  proved require is_mirrored(nodes) and words.size == nodes.size

  claim is_withdrawn(words, old words, a, b, doubts(old words, a, b, levels), result)
  claim every at in 0..nodes.size {
    if result.has(at) {
      doubt_is_spread(words, nodes, doubts(old words, a, b, levels), at, slot_count)
    }
  }

  doubtful = levels & (words[a].fringe | words[b].fringe)
  for end in [a, b] { words[end].fringe &= ~doubtful }

  var trail = Trail.new([a, b])
  while trail.pop() is some(from) {
    invariant every at in 0..nodes.size {
      if trail.has(at) {
        trail.is_waiting(at) or doubt_is_spread(words, nodes, doubtful, at, slot_count)
      }
    }

    node = nodes[from]
    for slot in 0..slot_count {
      invariant is_withdrawn(words, old words, a, b, doubtful, trail)
      invariant doubt_is_spread(words, nodes, doubtful, from, slot)
      invariant every at in 0..nodes.size {
        if trail.has(at) {
          at == from
            or trail.is_waiting(at)
            or doubt_is_spread(words, nodes, doubtful, at, slot_count)
        }
      }

      edit there = words[node.to[slot]]
      lost = doubtful & levels_unless(node.gates[slot], no_exit) & there.fringe
      there.fringe &= ~lost
      trail.push_if(lost != 0, node.to[slot])
    }
  }

  trail
}

fn refill_fringe(edit words: [Words], nodes: [Node], doubted: [u32]) {
  proved require is_mirrored(nodes)
    and has_core(words, nodes)
    and is_spread_apart_from(words, nodes, doubted, doubted)

  claim has_core(words, nodes) and only_fringe_differs(words, old words)
  claim is_spread_apart_from(words, nodes, doubted, [])

  for done, at in doubted {
    invariant has_core(words, nodes) and only_fringe_differs(words, old words)
    invariant is_spread_apart_from(words, nodes, doubted, doubted[done..])

    spec before = words
    refill_node(edit words, nodes, at)
    proof refill_is_sound(words, before, nodes, at)
  }
}

inline fn refill_node(edit words: [Words], nodes: [Node], at: u32) {
  claim is_refilled(words, old words, nodes, at)

  node = nodes[at]
  var offered: Levels = 0
  for slot in 0..slot_count {
    invariant every level: Level {
      has_level(offered, level) == is_offered(words, nodes, level, at, slot)
    }

    there = words[node.to[slot]]
    offered |= (there.core | there.fringe) & levels_unless(node.gates[slot], no_entry)
  }

  words[at].fringe |= offered & ~words[at].core
}

// Spreads from the two ends of a closed canal in turn. At each level, either they meet, or one side
// runs out. That's the smaller side, and it's moved from the core to the fringe.
//
// The sides mark where they've been in `fringe` and `pocket`, whose bits are free in the core.
fn split_core(edit words: [Words], nodes: [Node], a: u32, b: u32, levels: Levels) {
  proved require is_mirrored(nodes) and is_tidy(words, nodes)
  proved require every at in 0..nodes.size {
    core_is_spread(words, nodes, at, slot_count) and words[at].core & words[at].pocket == 0
  }

  proved require every level: Level {
    if has_level(levels, level) { in_core(words, level, a) and in_core(words, level, b) }
  }

  claim is_split(words, old words, nodes, a, b, levels)

  var from_a = Trail.new([a]), from_b = Trail.new([b])
  words[a].fringe |= levels
  words[b].pocket |= levels

  var undecided = levels, lost_a: Levels = 0, lost_b: Levels = 0
  proof ends_lead_to_themselves(nodes, a, b)
  while undecided != 0 {
    invariant every at in 0..words.size { is_marking(words, old words, levels, at) }
    invariant is_side(words, nodes, true, a, from_a) and is_side(words, nodes, false, b, from_b)
    invariant is_advancing(words, nodes, true, undecided, from_a)
      and has_run_out(words, nodes, true, lost_a)
    invariant is_advancing(words, nodes, false, undecided, from_b)
      and has_run_out(words, nodes, false, lost_b)
    invariant every level: Level {
      is_accounted_for(words, a, b, levels, undecided, lost_a, lost_b, level)
    }

    lost_a |= advance_side(edit words, nodes, edit from_a, true, edit undecided, proof_only(a))
    prove has_run_out(words, nodes, true, lost_a) and has_run_out(words, nodes, false, lost_b)
    prove every level: Level {
      is_accounted_for(words, a, b, levels, undecided, lost_a, lost_b, level)
    }

    lost_b |= advance_side(edit words, nodes, edit from_b, false, edit undecided, proof_only(b))
  }

  spec marked = words

  prove every own in marked {
    cleared(cleared(own, lost_a, lost_b), lost_a, lost_b) == cleared(own, lost_a, lost_b)
  }

  clear_marks(edit words, from_a.all(), lost_a, lost_b)
  clear_marks(edit words, from_b.all(), lost_a, lost_b)
  proof marks_are_split(
    words,
    marked,
    old words,
    nodes,
    a,
    b,
    levels,
    lost_a,
    lost_b,
    from_a,
    from_b,
  )
}

inline fn clear_marks(edit words: [Words], side: [u32], lost_a: Levels, lost_b: Levels) {
  claim every node, own in words {
    own
      == if is_among(side, node) {
        cleared((old words)[node], lost_a, lost_b)
      } else {
        (old words)[node]
      }
  }

  for done, node in side {
    invariant every at, own in words {
      own
        == if is_among(side[..done], at) {
          cleared((old words)[at], lost_a, lost_b)
        } else {
          (old words)[at]
        }
    }

    words[node] = cleared(words[node], lost_a, lost_b)
  }
}

// Wipes a node's marks, and moves it to the fringe at the levels where its side ran out.
inline fn cleared(words: Words, lost_a: Levels, lost_b: Levels) -> Words {
  Words { core, fringe, pocket } = words
  lost = core & ((fringe & lost_a) | (pocket & lost_b))
  Words { core: core & ~lost, fringe: (fringe & ~core) | lost, pocket: pocket & ~core }
}

// Spreads one side by one canal, and returns the levels at which it has run out.
inline fn advance_side(
  edit words: [Words],
  nodes: [Node],
  edit trail: Trail,
  is_first: Bool,
  edit undecided: Levels,
  end: ProofOnly<u32>,
) -> Levels {
  proved require is_mirrored(nodes) and words.size == nodes.size
  proved require every at in 0..nodes.size { core_is_spread(words, nodes, at, slot_count) }
  proved require is_side(words, nodes, is_first, end, trail)
    and is_advancing(words, nodes, is_first, undecided, trail)

  claim has_advanced(words, old words, is_first, old undecided)
    and is_side(words, nodes, is_first, end, trail)
  claim is_advancing(words, nodes, is_first, undecided, trail)
    and has_run_out(words, nodes, is_first, result)
  claim keeps_progress(words, old words, nodes, is_first, old undecided)
  claim result & undecided == 0 and has_narrowed(words, undecided | result, old undecided)

  var growing: Levels = 0
  count = trail.waiting().size
  for done in 0..count {
    invariant every at in 0..nodes.size {
      is_spread_or_due(words, nodes, is_first, undecided, growing, trail, count - done, at)
    }

    if undecided == 0 { return 0 }
    from = trail.pop() else panic("it's waiting")
    here = undecided
      & words[from].core
      & (if is_first { words[from].fringe } else { words[from].pocket })
    node = nodes[from]
    for slot in 0..slot_count {
      invariant has_advanced(words, old words, is_first, old undecided)
        and is_side(words, nodes, is_first, end, trail)
      invariant has_narrowed(words, undecided, old undecided)
        and count - done - 1 <= trail.waiting().size
      invariant every level: Level {
        (if has_level(here, level) {
          has_level(old undecided, level) and is_marked(words, is_first, level, from)
        })
          and if has_level(undecided, level) {
            has_level(here, level) == is_marked(words, is_first, level, from)
              and side_passes(words, nodes, is_first, level, from, slot)
          }
      }

      invariant every at in 0..nodes.size {
        at == from
          or is_spread_or_due(
            words,
            nodes,
            is_first,
            undecided,
            growing,
            trail,
            count - done - 1,
            at,
          )
      }

      prove every level: Level {
        if has_level(here, level) and is_open(nodes, shut, level, from, slot) {
          in_core(words, level, node.to[slot]) and leads(nodes, shut, level, end, node.to[slot])
        }
      } by {
        leads_on(nodes, shut, level, end, from, node.to[slot])
      }

      edit there = words[node.to[slot]]
      (own, other) = if is_first {
        (there.fringe, there.pocket)
      } else {
        (there.pocket, there.fringe)
      }

      // `undecided` is read again so that the slots aren't run as a vector, which is slower here.
      gained = here & undecided & levels_unless(node.gates[slot], shut) & ~own
      if is_first { there.fringe |= gained } else { there.pocket |= gained }
      undecided &= ~(gained & other)
      growing |= gained
      trail.push_if(gained != 0, node.to[slot])
    }
  }

  spent = undecided & ~growing
  undecided &= growing
  spent
}
