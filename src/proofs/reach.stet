// What a reach's words mean, and why they then say just where the boat can get to.

part of reach

spec fn in_core(words: [Words], level: Level, node: Int) -> Bool {
  0 <= node < words.size and has_level(words[node].core, level)
}

spec fn in_fringe(words: [Words], level: Level, node: Int) -> Bool {
  0 <= node < words.size and has_level(words[node].fringe, level)
}

spec fn in_pocket(words: [Words], level: Level, node: Int) -> Bool {
  0 <= node < words.size and has_level(words[node].pocket, level)
}

spec fn in_city(words: [Words], level: Level, node: Int) -> Bool {
  in_core(words, level, node) or in_fringe(words, level, node)
}

// Whether the words fit the graph, and no node is in both the core and the fringe.
spec fn is_tidy(words: [Words], nodes: [Node]) -> Bool {
  words.size == nodes.size and every node in 0..words.size {
    every level: Level {
      not (in_core(words, level, node) and in_fringe(words, level, node))
    }
  }
}

// Whether the core is all of a piece.
spec fn is_sound(words: [Words], nodes: [Node]) -> Bool {
  opaque

  every level: Level {
    every from in 0..words.size {
      every to in 0..words.size { is_sound_for(words, nodes, level, from, to) }
    }
  }
}

spec fn is_sound_for(words: [Words], nodes: [Node], level: Level, from: Int, to: Int) -> Bool {
  if in_core(words, level, from) and in_core(words, level, to) {
    leads(nodes, shut, level, from, to)
  }
}

// Whether the core has been spread through one slot.
spec fn core_passes(words: [Words], nodes: [Node], level: Level, node: Int, slot: Int) -> Bool {
  if in_core(words, level, node) and is_open(nodes, shut, level, node, slot) {
    in_core(words, level, nodes[node].to[slot])
  }
}

spec fn core_is_spread(words: [Words], nodes: [Node], node: Int, slots: Int) -> Bool {
  every slot in 0..slots {
    every level: Level { core_passes(words, nodes, level, node, slot) }
  }
}

spec fn has_core(words: [Words], nodes: [Node]) -> Bool {
  is_tidy(words, nodes)
    and is_sound(words, nodes)
    and every node in 0..nodes.size { core_is_spread(words, nodes, node, slot_count) }
}

spec fn has_city(words: [Words], feeds: Feeds, nodes: [Node]) -> Bool {
  has_core(words, nodes) and feeds.is_right(words, nodes, :fringe, all_levels)
}

// Whether the core has only grown, at the fringe's expense, and only nodes on the trail have
// changed.
spec fn core_has_grown(words: [Words], old_words: [Words], trail: Trail) -> Bool {
  words.size == old_words.size and every node in 0..words.size {
    words[node].pocket == old_words[node].pocket
      and (trail.has(node) or words[node] == old_words[node])
      and every level: Level {
        (if in_core(old_words, level, node) { in_core(words, level, node) })
          and in_fringe(words, level, node)
            == (in_fringe(old_words, level, node) and not in_core(words, level, node))
      }
  }
}

// Whether all that's new in the core is one step from what was there before.
spec fn is_one_step_on(words: [Words], old_words: [Words], nodes: [Node], from: Int) -> Bool {
  every node in 0..words.size {
    every level: Level {
      if in_core(words, level, node) and not in_core(old_words, level, node) {
        in_core(old_words, level, from) and is_step(nodes, shut, level, from, node)
      }
    }
  }
}

proof fn use_soundness(words: [Words], nodes: [Node], level: Level, from: Int, to: Int) {
  require is_sound(words, nodes)

  claim is_sound_for(words, nodes, level, from, to)
}

proof fn step_is_sound(words: [Words], old_words: [Words], nodes: [Node], via: Int) {
  require is_mirrored(nodes),
    is_sound(old_words, nodes),
    is_one_step_on(words, old_words, nodes, via)

  claim is_sound(words, nodes)

  prove every level: Level {
    every from in 0..words.size {
      every to in 0..words.size { is_sound_for(words, nodes, level, from, to) }
    }
  } by {
    // The old core leads to `to`, and `from` is in the old core or next to it.
    hub = if in_core(old_words, level, from) { from } else { via }
    leads_on(nodes, shut, level, hub, via, to)
    if hub != from {
      leads_on(nodes, shut, level, via, via, from)
      leads_back(nodes, level, via, from)
      if in_core(words, level, to) { carries_on(nodes, shut, nodes, shut, level, from, via, to) }
    }
  }
}

// Whether the list has every node that's in the pocket.
spec fn lists_pocket(words: [Words], pocket: [u32]) -> Bool {
  every node in 0..words.size {
    every level: Level {
      if in_pocket(words, level, node) { is_among(pocket, node) }
    }
  }
}

// Whether the pocket, and the levels at which it's joined to the core, are right for these words.
spec fn Reach.has_pocket(self, words: [Words], nodes: [Node]) -> Bool {
  @origin < words.size
    and @pocket_feeds.root == @origin
    and @pocket_feeds.is_right(words, nodes, :pocket, @joined)
    and has_joined(words, nodes, :pocket, @joined, words[@origin].core)
    and lists_pocket(words, @pocket)
}

spec fn has_same_pocket(words: [Words], old_words: [Words]) -> Bool {
  words.size == old_words.size
    and every node in 0..words.size { words[node].pocket == old_words[node].pocket }
}

spec fn is_cleared(
  words: [Words],
  old_words: [Words],
  onward: [[Levels; slot_count]],
  fed: [[Levels; slot_count]],
  done: [u32],
) -> Bool {
  only_zone_differs(words, old_words, :pocket)
    and onward.size == words.size
    and fed.size == words.size
    and every node in 0..words.size {
      if is_among(done, node) {
        words[node].pocket == 0 and onward[node] == no_feeds
      } else {
        words[node].pocket == old_words[node].pocket and onward[node] == fed[node]
      }
    }
}

spec fn is_reseated(words: [Words], old_words: [Words], origin: Int, done: [u32]) -> Bool {
  only_zone_differs(words, old_words, :pocket) and every node in 0..words.size {
    every level: Level {
      in_pocket(words, level, node)
        == if is_among(done, node) {
          (node == origin or in_pocket(old_words, level, node)) and not in_core(words, level, node)
        } else {
          in_pocket(old_words, level, node)
        }
    }
  }
}

spec fn are_mouths(
  words: [Words],
  nodes: [Node],
  joined: Levels,
  given: Levels,
  among: [u32],
) -> Bool {
  every level: Level {
    has_level(joined, level)
      == (has_level(given, level)
        or any node in among { is_mouth(words, nodes, :pocket, level, node, slot_count) })
  }
}

// A pocket only runs into the core at its mouths, so it needs no other level to be joined.
proof fn mouths_are_enough(reach: Reach, nodes: [Node], old_joined: Levels) {
  spec words = reach.words

  require reach.pocket_feeds.is_right(words, nodes, :pocket, old_joined), reach.origin < words.size
  require lists_pocket(words, reach.pocket),
    are_mouths(words, nodes, reach.joined, words[reach.origin].core, reach.pocket)

  claim reach.pocket_feeds.is_right(words, nodes, :pocket, reach.joined)

  prove every node in 0..nodes.size {
    every level: Level {
      if is_mouth(words, nodes, :pocket, level, node, slot_count) { has_level(reach.joined, level) }
    }
  }
}

proof fn core_is_unchanged(words: [Words], old_words: [Words], nodes: [Node], zone: Zone) {
  require is_mirrored(nodes),
    has_core(old_words, nodes),
    only_zone_differs(words, old_words, zone),
    is_tidy(words, nodes)

  claim has_core(words, nodes)

  step_is_sound(words, old_words, nodes, 0)
}

proof fn city_is_unchanged(words: [Words], old_words: [Words], feeds: Feeds, nodes: [Node]) {
  require has_city(old_words, feeds, nodes), only_zone_differs(words, old_words, :pocket)

  claim has_city(words, feeds, nodes)

  core_is_unchanged(words, old_words, nodes, :pocket)
  change_is_local(feeds, words, old_words, nodes, nodes, :fringe, all_levels, [])
}

// Makes the core from one set of words at some levels, and from another at the rest.
proof fn mix_is_sound(words: [Words], own: [Words], rival: [Words], nodes: [Node], won: Levels) {
  require has_core(own, nodes), has_core(rival, nodes), words.size == nodes.size
  require every node in 0..words.size {
    words[node] == Words { core: (own[node].core & ~won) | (rival[node].core & won) }
  }

  claim has_core(words, nodes)

  prove every level: Level {
    every from in 0..words.size {
      every to in 0..words.size { is_sound_for(words, nodes, level, from, to) }
    }
  } by {
    // Each level's core comes whole from one or the other.
    use_soundness(own, nodes, level, from, to)
    use_soundness(rival, nodes, level, from, to)  // The same goes for the other.
  }
}

proof fn one_node_is_sound(words: [Words], nodes: [Node], hub: Int) {
  require every node in 0..words.size {
    words[node].fringe == 0 and (node == hub or words[node].core == 0)
  }

  claim is_sound(words, nodes)
}

spec fn is_only_core(words: [Words]) -> Bool {
  every node in 0..words.size { words[node].fringe == 0 and words[node].pocket == 0 }
}

// Whether each part is what its comment says it is.
pub spec fn Reach.is_right(self, nodes: [Node], origin: Int) -> Bool {
  @origin == origin and has_city(@words, @fringe_feeds, nodes) and @has_pocket(@words, nodes)
}

pub spec fn Reach.has(self, level: Level, node: Int) -> Bool {
  in_pocket(@words, level, node) or (in_city(@words, level, node) and has_level(@joined, level))
}

// A node has a level exactly when there's a walk to it from the boat.
pub proof fn words_are_exact(reach: Reach, nodes: [Node], origin: Int, level: Level, to: Int) {
  require reach.is_right(nodes, origin)

  claim reach.has(level, to) == leads(nodes, no_exit, level, origin, to)

  words = reach.words
  if leads(nodes, no_exit, level, origin, to) {
    stays_inside(nodes, no_exit, level, origin, to, node => reach.has(level, node))
  }

  prove every node in 0..nodes.size {
    if in_pocket(words, level, node) { leads(nodes, no_exit, level, origin, node) }
  } by {
    feeds_lead_here(reach.pocket_feeds, words, nodes, :pocket, level, origin, node)
  }

  if not has_level(reach.joined, level) { return }
  leads_further(nodes, no_exit, level, origin)
  prove any hub in 0..nodes.size {
    in_core(words, level, hub) and leads(nodes, no_exit, level, origin, hub)
  }

  prove every hub in 0..nodes.size {
    every node in 0..nodes.size {
      if in_core(words, level, hub)
          and in_core(words, level, node)
          and leads(nodes, no_exit, level, origin, hub) {
        leads(nodes, no_exit, level, origin, node)
      }
    }
  } by {
    two_way_is_open(nodes, level)  // A boat can use any of the canals that join the core.
    carries_on(nodes, no_exit, nodes, shut, level, origin, hub, node)
  }

  if in_fringe(words, level, to) {
    feeds_lead_here(reach.fringe_feeds, words, nodes, :fringe, level, origin, to)
  }
}

pub spec fn Reach.word_at(self, node: Int) -> Levels {
  opaque

  claim every level: Level { has_level(result, level) == @has(level, node) }

  words = @words.get(node) else return 0
  ((words.core | words.fringe) & @joined) | words.pocket
}
