// Why only whole groups leave the core when it's split, and the rest stays joined.

part of reach

// Whether one side of a split has marked the node.
spec fn is_marked(words: [Words], side: Zone, level: Level, node: Int) -> Bool {
  in_core(words, level, node) and in_zone(words, side, level, node)
}

spec fn side_passes(
  words: [Words],
  nodes: [Node],
  side: Zone,
  level: Level,
  node: Int,
  slots: Int,
) -> Bool {
  every slot in 0..slots {
    if is_marked(words, side, level, node) and is_open(nodes, shut, level, node, slot) {
      is_marked(words, side, level, nodes[node].to[slot])
    }
  }
}

// Whether the side has only marked what its end leads to, and has all of that on its trail.
spec fn is_side(words: [Words], nodes: [Node], side: Zone, end: Int, trail: Trail) -> Bool {
  every node in 0..words.size {
    every level: Level {
      if is_marked(words, side, level, node) {
        trail.has(node) and leads(nodes, shut, level, end, node)
      }
    }
  }
}

// Whether the side has been spread from every node that isn't waiting.
spec fn is_advancing(
  words: [Words],
  nodes: [Node],
  side: Zone,
  levels: Levels,
  trail: Trail,
) -> Bool {
  every node in 0..nodes.size {
    every level: Level {
      if has_level(levels, level) {
        trail.is_waiting(node) or side_is_spread(words, nodes, side, level, node)
      }
    }
  }
}

spec fn has_run_out(words: [Words], nodes: [Node], side: Zone, levels: Levels) -> Bool {
  every node in 0..nodes.size {
    every level: Level {
      if has_level(levels, level) { side_is_spread(words, nodes, side, level, node) }
    }
  }
}

// Whether all that has changed is that one side has marked more of the core, at these levels.
spec fn has_advanced(words: [Words], old_words: [Words], side: Zone, levels: Levels) -> Bool {
  only_zone_differs(words, old_words, side) and every node in 0..words.size {
    every level: Level {
      in_zone(words, side, level, node) == in_zone(old_words, side, level, node)
        or (is_marked(words, side, level, node) and has_level(levels, level))
    }
  }
}

// Whether no mark has gone, and the other side and the other levels are as they were.
spec fn keeps_progress(
  words: [Words],
  old_words: [Words],
  nodes: [Node],
  side: Zone,
  levels: Levels,
) -> Bool {
  (every level: Level {
    if sides_have_met(old_words, level) { sides_have_met(words, level) }
  })
    and every node in 0..nodes.size {
      every level: Level {
        is_marked(words, side.other(), level, node)
            == is_marked(old_words, side.other(), level, node)
          and (if is_marked(old_words, side, level, node) { is_marked(words, side, level, node) })
          and (if side_is_spread(old_words, nodes, side.other(), level, node) {
            side_is_spread(words, nodes, side.other(), level, node)
          })
          and if side_is_spread(old_words, nodes, side, level, node)
              and not has_level(levels, level) {
                side_is_spread(words, nodes, side, level, node)
              }
      }
    }
}

spec fn side_is_spread(words: [Words], nodes: [Node], side: Zone, level: Level, node: Int) -> Bool {
  side_passes(words, nodes, side, level, node, slot_count)
}

spec fn sides_have_met(words: [Words], level: Level) -> Bool {
  any node in 0..words.size {
    is_marked(words, :fringe, level, node) and is_marked(words, :pocket, level, node)
  }
}

// Whether the words differ from `old_words` only by marks in the core, at these levels.
spec fn is_marking(words: [Words], old_words: [Words], levels: Levels, node: Int) -> Bool {
  0 <= node < words.size
    and node < old_words.size
    and words[node].core == old_words[node].core
    and every level: Level {
      if not (in_core(old_words, level, node) and has_level(levels, level)) {
        in_fringe(words, level, node) == in_fringe(old_words, level, node)
          and in_pocket(words, level, node) == in_pocket(old_words, level, node)
      }
    }
}

spec fn is_lost(marked: [Words], lost_a: Levels, lost_b: Levels, level: Level, node: Int) -> Bool {
  (has_level(lost_a, level) and is_marked(marked, :fringe, level, node))
    or (has_level(lost_b, level) and is_marked(marked, :pocket, level, node))
}

// Whether each level that's been given up is one at which the sides have met.
spec fn has_narrowed(words: [Words], undecided: Levels, old_undecided: Levels) -> Bool {
  every level: Level {
    if has_level(undecided, level) {
      has_level(old_undecided, level)
    } else {
      not has_level(old_undecided, level) or sides_have_met(words, level)
    }
  }
}

// Partway through a round, a node that's still to be spread from is one of those that are left in
// the round, or else its level is growing.
spec fn is_spread_or_due(
  words: [Words],
  nodes: [Node],
  side: Zone,
  undecided: Levels,
  growing: Levels,
  trail: Trail,
  left: Int,
  node: Int,
) -> Bool {
  every level: Level {
    if has_level(undecided, level) {
      side_is_spread(words, nodes, side, level, node)
        or trail.is_next(node, left)
        or (has_level(growing, level) and trail.is_waiting(node))
    }
  }
}

// At each of the canal's levels, the sides are still spreading, or one has run out, or they've met.
spec fn is_accounted_for(
  words: [Words],
  a: Int,
  b: Int,
  levels: Levels,
  undecided: Levels,
  lost_a: Levels,
  lost_b: Levels,
  level: Level,
) -> Bool {
  is_lost = has_level(lost_a, level) or has_level(lost_b, level)
  if not has_level(levels, level) { return not is_lost and not has_level(undecided, level) }
  is_marked(words, :fringe, level, a)
    and is_marked(words, :pocket, level, b)
    and if has_level(undecided, level) {
      not is_lost
    } else {
      is_lost or sides_have_met(words, level)
    }
}

proof fn ends_lead_to_themselves(nodes: [Node], a: Int, b: Int) {
  claim every level: Level {
    leads(nodes, shut, level, a, a) and leads(nodes, shut, level, b, b)
  } by {
    // A walk may have no steps.
    leads_to_itself(nodes, shut, level, a)
    leads_to_itself(nodes, shut, level, b)
  }
}

proof fn marks_are_split(
  words: [Words],
  marked: [Words],
  old_words: [Words],
  nodes: [Node],
  a: Int,
  b: Int,
  levels: Levels,
  lost_a: Levels,
  lost_b: Levels,
  from_a: Trail,
  from_b: Trail,
) {
  require is_mirrored(nodes),
    is_tidy(old_words, nodes),
    words.size == nodes.size,
    marked.size == nodes.size
  require every at in 0..nodes.size {
    core_is_spread(old_words, nodes, at, slot_count)
      and old_words[at].core & old_words[at].pocket == 0
      and is_marking(marked, old_words, levels, at)
      and words[at]
        == if from_a.has(at) or from_b.has(at) {
          cleared(marked[at], lost_a, lost_b)
        } else {
          marked[at]
        }
  }

  require is_side(marked, nodes, :fringe, a, from_a), has_run_out(marked, nodes, :fringe, lost_a)
  require is_side(marked, nodes, :pocket, b, from_b), has_run_out(marked, nodes, :pocket, lost_b)
  require every level: Level {
    is_accounted_for(marked, a, b, levels, 0, lost_a, lost_b, level)
  }

  claim is_split(words, old_words, nodes, a, b, levels)

  prove every node in 0..nodes.size {
    every level: Level {
      lost = is_lost(marked, lost_a, lost_b, level, node)
      in_core(words, level, node) == (in_core(old_words, level, node) and not lost)
        and in_fringe(words, level, node) == in_fringe(old_words, level, node)
        and in_pocket(words, level, node) == in_pocket(old_words, level, node)
    }
  }

  prove every node in 0..nodes.size { words[node].pocket == old_words[node].pocket } by {
    same_levels(words[node].pocket, old_words[node].pocket)
  }

  prove every node in 0..nodes.size {
    every slot in 0..slot_count {
      every level: Level { core_passes(words, nodes, level, node, slot) }
    }
  } by {
    steps_back(nodes, level, node, slot)
  }

  prove every level: Level { is_split_at(words, old_words, nodes, a, b, levels, level) } by {
    prove every node in 0..nodes.size {
      if is_marked(marked, :fringe, level, node) and is_marked(marked, :pocket, level, node) {
        leads(nodes, shut, level, a, b)
      }
    } by {
      leads_back(nodes, level, b, node)
      carries_on(nodes, shut, nodes, shut, level, a, node, b)
    }
  }
}

spec fn has_core_changes(changed: [u32], words: [Words], old_words: [Words]) -> Bool {
  words.size == old_words.size and every node in 0..words.size {
    words[node].core == old_words[node].core or is_among(changed, node)
  }
}

// Whether only whole groups have left the core, and the canal's ends are joined if neither has
// left.
spec fn is_split(
  words: [Words],
  old_words: [Words],
  nodes: [Node],
  a: Int,
  b: Int,
  levels: Levels,
) -> Bool {
  words.size == old_words.size
    and is_tidy(words, nodes)
    and (every node in 0..nodes.size { core_is_spread(words, nodes, node, slot_count) })
    and (every node in 0..words.size { words[node].pocket == old_words[node].pocket })
    and every level: Level { is_split_at(words, old_words, nodes, a, b, levels, level) }
}

spec fn is_split_at(
  words: [Words],
  old_words: [Words],
  nodes: [Node],
  a: Int,
  b: Int,
  levels: Levels,
  level: Level,
) -> Bool {
  (every node in 0..words.size {
    in_fringe(words, level, node) == in_fringe(old_words, level, node)
      and if in_core(words, level, node) { in_core(old_words, level, node) }
  })
    and if has_level(levels, level) and in_core(words, level, a) and in_core(words, level, b) {
      leads(nodes, shut, level, a, b)
    }
}
