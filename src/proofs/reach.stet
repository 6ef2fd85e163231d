// What a reach's words mean, and why they then say just where the boat can get to.

part of reach

spec fn in_core(words: [Words], level: Level, node: Int) -> Bool {
  0 <= node < words.size and has_level(words[node].core, level)
}

spec fn in_fringe(words: [Words], level: Level, node: Int) -> Bool {
  0 <= node < words.size and has_level(words[node].fringe, level)
}

spec fn in_pocket(words: [Words], level: Level, node: Int) -> Bool {
  0 <= node < words.size and has_level(words[node].pocket, level)
}

spec fn in_city(words: [Words], level: Level, node: Int) -> Bool {
  in_core(words, level, node) or in_fringe(words, level, node)
}

// Whether the words fit the graph, and no node is in both the core and the fringe.
spec fn is_tidy(words: [Words], nodes: [Node]) -> Bool {
  words.size == nodes.size and every node in 0..words.size {
    every level: Level {
      not (in_core(words, level, node) and in_fringe(words, level, node))
    }
  }
}

// Whether the core is all of a piece, and leads to all of the fringe.
spec fn is_sound(words: [Words], nodes: [Node]) -> Bool {
  opaque

  every level: Level {
    every from in 0..words.size {
      every to in 0..words.size { is_sound_for(words, nodes, level, from, to) }
    }
  }
}

spec fn is_sound_for(words: [Words], nodes: [Node], level: Level, from: Int, to: Int) -> Bool {
  if in_core(words, level, from) {
    (if in_core(words, level, to) { leads(nodes, shut, level, from, to) })
      and if in_city(words, level, to) { leads(nodes, no_exit, level, from, to) }
  }
}

// Whether the core has been spread through one slot, and then the same of the core and the fringe.
spec fn core_passes(words: [Words], nodes: [Node], level: Level, node: Int, slot: Int) -> Bool {
  if in_core(words, level, node) and is_open(nodes, shut, level, node, slot) {
    in_core(words, level, nodes[node].to[slot])
  }
}

spec fn city_passes(words: [Words], nodes: [Node], level: Level, node: Int, slot: Int) -> Bool {
  if in_city(words, level, node) and is_open(nodes, no_exit, level, node, slot) {
    in_city(words, level, nodes[node].to[slot])
  }
}

spec fn core_is_spread(words: [Words], nodes: [Node], node: Int, slots: Int) -> Bool {
  every slot in 0..slots {
    every level: Level { core_passes(words, nodes, level, node, slot) }
  }
}

spec fn city_is_spread(words: [Words], nodes: [Node], node: Int, slots: Int) -> Bool {
  every slot in 0..slots {
    every level: Level { city_passes(words, nodes, level, node, slot) }
  }
}

spec fn has_core(words: [Words], nodes: [Node]) -> Bool {
  is_tidy(words, nodes)
    and is_sound(words, nodes)
    and every node in 0..nodes.size { core_is_spread(words, nodes, node, slot_count) }
}

spec fn has_city(words: [Words], nodes: [Node]) -> Bool {
  has_core(words, nodes)
    and every node in 0..nodes.size { city_is_spread(words, nodes, node, slot_count) }
}

// Whether the core has only grown, at the fringe's expense, and only nodes on the trail have
// changed.
spec fn core_has_grown(words: [Words], before: [Words], trail: Trail) -> Bool {
  words.size == before.size and every node in 0..words.size {
    words[node].pocket == before[node].pocket
      and (trail.has(node) or words[node] == before[node])
      and every level: Level {
        (if in_core(before, level, node) { in_core(words, level, node) })
          and in_fringe(words, level, node)
            == (in_fringe(before, level, node) and not in_core(words, level, node))
      }
  }
}

spec fn only_fringe_differs(words: [Words], before: [Words]) -> Bool {
  words.size == before.size and every node in 0..words.size {
    words[node].core == before[node].core and words[node].pocket == before[node].pocket
  }
}

// Whether all that's new in the core and the fringe is one step from what was there before.
spec fn is_one_step_on(words: [Words], before: [Words], nodes: [Node], from: Int) -> Bool {
  every node in 0..words.size {
    every level: Level {
      (if in_core(words, level, node) and not in_core(before, level, node) {
        in_core(before, level, from) and is_step(nodes, shut, level, from, node)
      })
        and if in_city(words, level, node) and not in_city(before, level, node) {
          in_city(before, level, from) and is_step(nodes, no_exit, level, from, node)
        }
    }
  }
}

proof fn use_soundness(words: [Words], nodes: [Node], level: Level, from: Int, to: Int) {
  require is_sound(words, nodes)

  claim is_sound_for(words, nodes, level, from, to)
}

proof fn step_is_sound(words: [Words], before: [Words], nodes: [Node], via: Int) {
  require is_mirrored(nodes), is_sound(before, nodes), is_one_step_on(words, before, nodes, via)

  claim is_sound(words, nodes)

  prove every level: Level {
    every from in 0..words.size {
      every to in 0..words.size { is_sound_for(words, nodes, level, from, to) }
    }
  } by {
    // The old core leads to `to`, and `from` is in the old core or next to it.
    hub = if in_core(before, level, from) { from } else { via }
    leads_on(nodes, shut, level, hub, via, to)
    leads_on(nodes, no_exit, level, hub, via, to)
    if hub != from {
      leads_on(nodes, shut, level, via, via, from)
      leads_back(nodes, level, via, from)
      leads_to_itself(nodes, no_exit, level, from)
      carries_on(nodes, no_exit, nodes, shut, level, from, from, via)
      carries_on(nodes, no_exit, nodes, no_exit, level, from, via, to)
      if in_core(words, level, to) { carries_on(nodes, shut, nodes, shut, level, from, via, to) }
    }
  }
}

// The graph with no way out of any node that isn't in the pocket.
spec fn fenced(nodes: [Node], words: [Words], level: Level) -> [Node] {
  opaque

  claim result.size == nodes.size
  claim every node in 0..nodes.size {
    result[node].to == nodes[node].to and every slot in 0..slot_count {
      result[node].gates[slot]
        == if in_pocket(words, level, node) { nodes[node].gates[slot] } else { shut }
    }
  }

  range_list(0, nodes.size).map(node => {
    if in_pocket(words, level, node) {
      nodes[node]
    } else {
      Node { ..nodes[node], gates: [shut; slot_count] }
    }
  })
}

// Whether the boat gets to all of the pocket without leaving it, and from there to the core at each
// joined level.
spec fn is_pocket_sound(words: [Words], nodes: [Node], origin: Int, joined: Levels) -> Bool {
  opaque

  every level: Level { is_pocket_sound_at(words, nodes, origin, joined, level) }
}

spec fn is_pocket_sound_at(
  words: [Words],
  nodes: [Node],
  origin: Int,
  joined: Levels,
  level: Level,
) -> Bool {
  (every node in 0..words.size {
    if in_pocket(words, level, node) {
      leads(fenced(nodes, words, level), no_exit, level, origin, node)
    }
  })
    and if has_level(joined, level) {
      in_core(words, level, origin) or any node in 0..nodes.size {
        any slot in 0..slot_count {
          in_pocket(words, level, node)
            and is_open(nodes, no_exit, level, node, slot)
            and in_core(words, level, nodes[node].to[slot])
        }
      }
    }
}

// Whether the node is in the pocket, or in a core that the boat gets to.
spec fn is_met(words: [Words], joined: Levels, level: Level, node: Int) -> Bool {
  in_pocket(words, level, node) or (in_core(words, level, node) and has_level(joined, level))
}

spec fn pocket_is_spread(
  words: [Words],
  nodes: [Node],
  joined: Levels,
  node: Int,
  slots: Int,
) -> Bool {
  every slot in 0..slots {
    every level: Level {
      if in_pocket(words, level, node) and is_open(nodes, no_exit, level, node, slot) {
        is_met(words, joined, level, nodes[node].to[slot])
      }
    }
  }
}

// All that's true of a pocket even while it's being spread.
spec fn is_pocket(
  words: [Words],
  nodes: [Node],
  origin: Int,
  joined: Levels,
  trail: Trail,
) -> Bool {
  is_pocket_sound(words, nodes, origin, joined)
    and (every level: Level { is_met(words, joined, level, origin) })
    and is_on_trail(words, trail)
    and every node in 0..words.size {
      every level: Level {
        not (in_core(words, level, node) and in_pocket(words, level, node))
      }
    }
}

spec fn is_on_trail(words: [Words], trail: Trail) -> Bool {
  every node in 0..words.size { words[node].pocket == 0 or trail.has(node) }
}

spec fn has_pocket(
  words: [Words],
  nodes: [Node],
  origin: Int,
  joined: Levels,
  trail: Trail,
) -> Bool {
  is_pocket(words, nodes, origin, joined, trail)
    and every node in 0..nodes.size { pocket_is_spread(words, nodes, joined, node, slot_count) }
}

spec fn only_pocket_differs(words: [Words], before: [Words]) -> Bool {
  words.size == before.size and every node in 0..words.size {
    words[node].core == before[node].core and words[node].fringe == before[node].fringe
  }
}

proof fn city_is_unchanged(words: [Words], before: [Words], nodes: [Node]) {
  require is_mirrored(nodes), has_city(before, nodes), only_pocket_differs(words, before)

  claim has_city(words, nodes)

  step_is_sound(words, before, nodes, 0)
}

proof fn pocket_starts(words: [Words], nodes: [Node], origin: Int) {
  require 0 <= origin < words.size
  require every node in 0..words.size { node == origin or words[node].pocket == 0 }

  claim is_pocket_sound(words, nodes, origin, words[origin].core)
}

// Whether the pocket has been spread through one slot, and nothing else has been added.
spec fn has_crossed(
  words: [Words],
  before: [Words],
  nodes: [Node],
  joined: Levels,
  was_joined: Levels,
  level: Level,
  from: Int,
  slot: Int,
) -> Bool {
  if not (0 <= from < nodes.size and 0 <= slot < slot_count) { return false }
  to = nodes[from].to[slot]
  passes = in_pocket(before, level, from) and is_open(nodes, no_exit, level, from, slot)
  has_level(joined, level)
      == (has_level(was_joined, level) or (passes and in_core(before, level, to)))
    and every node in 0..words.size {
      in_pocket(words, level, node)
        == (in_pocket(before, level, node)
          or (node == to and passes and not in_core(before, level, to)))
    }
}

proof fn pocket_grows(
  words: [Words],
  before: [Words],
  nodes: [Node],
  origin: Int,
  joined: Levels,
  was_joined: Levels,
  from: Int,
  slot: Int,
) {
  require is_pocket_sound(before, nodes, origin, was_joined), only_pocket_differs(words, before)
  require words.size == nodes.size, 0 <= from < nodes.size, 0 <= slot < slot_count

  require every level: Level {
    has_crossed(words, before, nodes, joined, was_joined, level, from, slot)
  }

  claim is_pocket_sound(words, nodes, origin, joined)

  prove every level: Level { is_pocket_sound_at(words, nodes, origin, joined, level) } by {
    (wide, narrow) = (fenced(nodes, words, level), fenced(nodes, before, level))
    prove is_pocket_sound_at(before, nodes, origin, was_joined, level) by {
      unfold is_pocket_sound(before, nodes, origin, was_joined)
    }

    prove has_crossed(words, before, nodes, joined, was_joined, level, from, slot)
    keeps_walks(wide, narrow, no_exit, level, origin)
    if in_pocket(before, level, from) and is_open(nodes, no_exit, level, from, slot) {
      prove is_open(wide, no_exit, level, from, slot)
      leads_on(wide, no_exit, level, origin, from, nodes[from].to[slot])
    }
  }
}

// Makes the core from one set of words at some levels, and from another at the rest.
proof fn mix_is_sound(words: [Words], own: [Words], rival: [Words], nodes: [Node], won: Levels) {
  require has_core(own, nodes), has_core(rival, nodes), words.size == nodes.size
  require every node in 0..words.size {
    words[node] == Words { core: (own[node].core & ~won) | (rival[node].core & won) }
  }

  claim has_core(words, nodes)

  prove every level: Level {
    every from in 0..words.size {
      every to in 0..words.size { is_sound_for(words, nodes, level, from, to) }
    }
  } by {
    // Each level's core comes whole from one or the other.
    use_soundness(own, nodes, level, from, to)
    use_soundness(rival, nodes, level, from, to)  // The same goes for the other.
  }
}

proof fn one_node_is_sound(words: [Words], nodes: [Node], hub: Int) {
  require every node in 0..words.size {
    words[node].fringe == 0 and (node == hub or words[node].core == 0)
  }

  claim is_sound(words, nodes)
}

spec fn is_only_core(words: [Words]) -> Bool {
  every node in 0..words.size { words[node].fringe == 0 and words[node].pocket == 0 }
}

// Whether each part is what its comment says it is.
pub spec fn Reach.is_right(self, nodes: [Node], origin: Int) -> Bool {
  is_mirrored(nodes)
    and @origin == origin
    and origin < nodes.size
    and has_city(@words, nodes)
    and has_pocket(@words, nodes, @origin, @joined, @pocket)
}

pub spec fn Reach.has(self, level: Level, node: Int) -> Bool {
  in_pocket(@words, level, node) or (in_city(@words, level, node) and has_level(@joined, level))
}

// A node has a level exactly when there's a walk to it from the boat.
pub proof fn words_are_exact(reach: Reach, nodes: [Node], origin: Int, level: Level, to: Int) {
  require reach.is_right(nodes, origin)

  claim reach.has(level, to) == leads(nodes, no_exit, level, origin, to)

  words = reach.words
  if leads(nodes, no_exit, level, origin, to) {
    stays_inside(nodes, no_exit, level, origin, to, node => reach.has(level, node))
  }

  prove is_pocket_sound_at(words, nodes, origin, reach.joined, level)

  keeps_walks(nodes, fenced(nodes, words, level), no_exit, level, origin)
  leads_further(nodes, no_exit, level, origin)
  prove every hub in 0..words.size {
    if in_core(words, level, hub)
        and in_city(words, level, to)
        and leads(nodes, no_exit, level, origin, hub) {
      leads(nodes, no_exit, level, origin, to)
    }
  } by {
    carries_on(nodes, no_exit, nodes, no_exit, level, origin, hub, to)
  }
}

spec fn is_among(some_nodes: [u32], node: Int) -> Bool {
  any other in some_nodes { other == node }
}

pub spec fn Reach.word_at(self, node: Int) -> Levels {
  opaque

  claim every level: Level { has_level(result, level) == @has(level, node) }

  words = @words.get(node) else return 0
  ((words.core | words.fringe) & @joined) | words.pocket
}
