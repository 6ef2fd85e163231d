// Why the feeds stay a tree at each level, and so why there's a walk to each node of their zone.

part of reach

// For each node and level, a number that's greater than that of the node which feeds it.
spec data Depths { rows: List<List<Int>> }

spec fn Depths.at(self, level: Level, node: Int) -> Int {
  opaque

  claim result >= 0

  row = @rows.get(node) else return 0
  max(row.get(level) else 0, 0)
}

spec fn Depths.after_feeding(self, count: Int, from: Int, to: Int, levels: Levels) -> Depths {
  opaque

  claim every node in 0..count {
    every level: Level {
      result.at(level, node)
        == if node == to and has_level(levels, level) {
          @at(level, from) + 1
        } else {
          @at(level, node)
        }
    }
  }

  Depths {
    rows: range_list(0, count).map(node => range_list(0, level_count).map(index => {
      level = index.clamp(0, 63)
      if node == to and has_level(levels, level) { @at(level, from) + 1 } else { @at(level, node) }
    })),
  }
}

spec fn in_zone(words: [Words], zone: Zone, level: Level, node: Int) -> Bool {
  if zone is :fringe { in_fringe(words, level, node) } else { in_pocket(words, level, node) }
}

spec fn supplies(words: [Words], zone: Zone, level: Level, node: Int) -> Bool {
  in_zone(words, zone, level, node) or (zone is :fringe and in_core(words, level, node))
}

// Whether a node can pass the level on through one of its slots.
spec fn offers(
  words: [Words],
  nodes: [Node],
  zone: Zone,
  level: Level,
  node: Int,
  slot: Int,
) -> Bool {
  supplies(words, zone, level, node) and is_open(nodes, no_exit, level, node, slot)
}

spec fn Feeds.has(self, level: Level, node: Int, slot: Int) -> Bool {
  0 <= node < @onward.size and 0 <= slot < slot_count and has_level(@onward[node][slot], level)
}

spec fn Feeds.is_idle(self, node: Int) -> Bool {
  every slot in 0..slot_count {
    every level: Level { not @has(level, node, slot) }
  }
}

spec fn Feeds.is_fed(
  self,
  words: [Words],
  nodes: [Node],
  zone: Zone,
  level: Level,
  node: Int,
) -> Bool {
  any from in 0..nodes.size {
    any slot in 0..slot_count {
      @has(level, from, slot)
        and nodes[from].to[slot] == node
        and if in_zone(words, zone, level, from) {
          @depths.at(level, from) < @depths.at(level, node)
        }
    }
  }
}

// Whether all of the zone but its root is fed, and none of it in a ring.
spec fn Feeds.is_tree(self, words: [Words], nodes: [Node], zone: Zone) -> Bool {
  opaque

  every node in 0..nodes.size {
    every level: Level {
      if in_zone(words, zone, level, node) and node != @root {
        @is_fed(words, nodes, zone, level, node)
      }
    }
  }
}

// All that's true of a zone even while it's being mended.
spec fn Feeds.is_rooted(self, words: [Words], nodes: [Node], zone: Zone) -> Bool {
  is_mirrored(nodes)
    and words.size == nodes.size
    and @onward.size == nodes.size
    and @is_tree(words, nodes, zone)
    and is_seated(words, zone, @root)
    and every node in 0..nodes.size {
      every slot in 0..slot_count {
        every level: Level {
          if @has(level, node, slot) { nodes[node].to[slot] != @root }
        }
      }
    }
}

// Whether the zone keeps out of the core, and has its root at the other levels. Only a pocket has
// one.
spec fn is_seated(words: [Words], zone: Zone, root: Int) -> Bool {
  (if zone is :fringe { root == -1 } else { 0 <= root < words.size })
    and every node in 0..words.size {
      every level: Level {
        if in_core(words, level, node) {
          not in_zone(words, zone, level, node)
        } else {
          node != root or in_zone(words, zone, level, node)
        }
      }
    }
}

// Whether a node can still pass on all that it has fed, through its first so many slots.
spec fn Feeds.is_live(
  self,
  words: [Words],
  nodes: [Node],
  zone: Zone,
  node: Int,
  slots: Int,
) -> Bool {
  every slot in 0..slots {
    every level: Level {
      if @has(level, node, slot) { offers(words, nodes, zone, level, node, slot) }
    }
  }
}

spec fn Feeds.is_grown(self, words: [Words], nodes: [Node], zone: Zone) -> Bool {
  @is_rooted(words, nodes, zone)
    and every node in 0..nodes.size { @is_live(words, nodes, zone, node, slot_count) }
}

// Whether what's offered through a slot has joined the zone, or else has run into the core.
spec fn zone_passes(
  words: [Words],
  nodes: [Node],
  zone: Zone,
  joined: Levels,
  level: Level,
  node: Int,
  slot: Int,
) -> Bool {
  if offers(words, nodes, zone, level, node, slot) {
    in_zone(words, zone, level, nodes[node].to[slot])
      or (in_core(words, level, nodes[node].to[slot]) and has_level(joined, level))
  }
}

spec fn zone_is_spread(
  words: [Words],
  nodes: [Node],
  zone: Zone,
  joined: Levels,
  node: Int,
  slots: Int,
) -> Bool {
  every slot in 0..slots {
    every level: Level { zone_passes(words, nodes, zone, joined, level, node, slot) }
  }
}

spec fn Feeds.is_right(self, words: [Words], nodes: [Node], zone: Zone, joined: Levels) -> Bool {
  @is_grown(words, nodes, zone)
    and every node in 0..nodes.size { zone_is_spread(words, nodes, zone, joined, node, slot_count) }
}

// The same, for every slot that neither leaves nor enters one of the changed nodes.
spec fn Feeds.is_right_apart_from(
  self,
  words: [Words],
  nodes: [Node],
  zone: Zone,
  joined: Levels,
  changed: [u32],
) -> Bool {
  @is_rooted(words, nodes, zone) and every node in 0..nodes.size {
    is_among(changed, node)
      or (@is_live(words, nodes, zone, node, slot_count) and every slot in 0..slot_count {
        every level: Level {
          is_among(changed, nodes[node].to[slot])
            or zone_passes(words, nodes, zone, joined, level, node, slot)
        }
      })
  }
}

spec fn only_zone_differs(words: [Words], old_words: [Words], zone: Zone) -> Bool {
  words.size == old_words.size and every node in 0..words.size {
    words[node].core == old_words[node].core
      and if zone is :fringe {
        words[node].pocket == old_words[node].pocket
      } else {
        words[node].fringe == old_words[node].fringe
      }
  }
}

// Whether the trail has every node that has gained a level.
spec fn zone_has_changed(words: [Words], old_words: [Words], zone: Zone, trail: Trail) -> Bool {
  only_zone_differs(words, old_words, zone) and every node in 0..words.size {
    every level: Level {
      if in_zone(words, zone, level, node) {
        in_zone(old_words, zone, level, node) or trail.has(node)
      }
    }
  }
}

// Whether no node has gained a level, and the trail has every one that has lost any.
spec fn zone_has_shrunk(words: [Words], old_words: [Words], zone: Zone, trail: Trail) -> Bool {
  only_zone_differs(words, old_words, zone) and every node in 0..words.size {
    every level: Level {
      if in_zone(old_words, zone, level, node) {
        in_zone(words, zone, level, node) or trail.has(node)
      } else {
        not in_zone(words, zone, level, node)
      }
    }
  }
}

// Whether one of a node's first so many slots leads into the core.
spec fn is_mouth(
  words: [Words],
  nodes: [Node],
  zone: Zone,
  level: Level,
  node: Int,
  slots: Int,
) -> Bool {
  any slot in 0..slots {
    offers(words, nodes, zone, level, node, slot) and in_core(words, level, nodes[node].to[slot])
  }
}

// Whether the zone runs into the core at each joined level, apart from those that are given.
spec fn has_joined(
  words: [Words],
  nodes: [Node],
  zone: Zone,
  joined: Levels,
  given: Levels,
) -> Bool {
  opaque

  every level: Level {
    if has_level(given, level) {
      has_level(joined, level)
    } else {
      not has_level(joined, level)
        or any node in 0..nodes.size { is_mouth(words, nodes, zone, level, node, slot_count) }
    }
  }
}

spec fn has_suppliers(
  words: [Words],
  nodes: [Node],
  zone: Zone,
  trail: Trail,
  at: Int,
  slots: Int,
) -> Bool {
  every slot in 0..slots {
    every level: Level {
      if is_open(nodes, no_entry, level, at, slot)
          and supplies(words, zone, level, nodes[at].to[slot]) {
        supplies(words, zone, level, at) or trail.is_waiting(nodes[at].to[slot])
      }
    }
  }
}

proof fn tree_grows(
  feeds: Feeds,
  earlier: Feeds,
  words: [Words],
  old_words: [Words],
  nodes: [Node],
  zone: Zone,
  from: Int,
  slot: Int,
  gained: Levels,
) {
  require earlier.is_grown(old_words, nodes, zone), 0 <= from < nodes.size, 0 <= slot < slot_count

  spec to = nodes[from].to[slot]

  require feeds.root == earlier.root,
    feeds.depths == earlier.depths.after_feeding(nodes.size, from, to, gained)
  require every level: Level {
    if has_level(gained, level) {
      feeds.has(level, from, slot)
        and supplies(old_words, zone, level, from)
        and not supplies(old_words, zone, level, to)
    }
  }

  require every node in 0..nodes.size {
    every level: Level {
      in_zone(words, zone, level, node)
          == (in_zone(old_words, zone, level, node) or (node == to and has_level(gained, level)))
        and every other in 0..slot_count {
          if earlier.has(level, node, other) { feeds.has(level, node, other) }
        }
    }
  }

  claim feeds.is_tree(words, nodes, zone)

  prove every node in 0..nodes.size {
    every level: Level {
      if in_zone(words, zone, level, node) and node != feeds.root {
        feeds.is_fed(words, nodes, zone, level, node)
      }
    }
  } by {
    if in_zone(old_words, zone, level, node) {
      prove earlier.is_fed(old_words, nodes, zone, level, node)
    }
  }
}

proof fn tree_is_pruned(
  feeds: Feeds,
  earlier: Feeds,
  words: [Words],
  old_words: [Words],
  nodes: [Node],
  zone: Zone,
  from: Int,
  slot: Int,
  cut: Levels,
) {
  require earlier.is_tree(old_words, nodes, zone), 0 <= from < nodes.size, 0 <= slot < slot_count
  require feeds.root == earlier.root, feeds.depths == earlier.depths
  require every node in 0..nodes.size {
    every level: Level {
      in_zone(words, zone, level, node)
          == (in_zone(old_words, zone, level, node)
            and not (node == nodes[from].to[slot] and has_level(cut, level)))
        and every other in 0..slot_count {
          if earlier.has(level, node, other) {
            feeds.has(level, node, other)
              or (node == from and other == slot and has_level(cut, level))
          }
        }
    }
  }

  claim feeds.is_tree(words, nodes, zone)
}

proof fn joining_is_real(
  words: [Words],
  old_words: [Words],
  nodes: [Node],
  zone: Zone,
  joined: Levels,
  was_joined: Levels,
  given: Levels,
  from: Int,
  slot: Int,
) {
  require has_joined(old_words, nodes, zone, was_joined, given),
    only_zone_differs(words, old_words, zone)
  require every node in 0..nodes.size {
    every level: Level {
      if supplies(old_words, zone, level, node) { supplies(words, zone, level, node) }
    }
  }

  require every level: Level {
    has_level(joined, level)
      == (has_level(was_joined, level)
        or (offers(old_words, nodes, zone, level, from, slot)
          and in_core(old_words, level, nodes[from].to[slot])))
  }

  claim has_joined(words, nodes, zone, joined, given)
}

// Whether a node has been spread through each slot that doesn't lead to one of the changed nodes.
spec fn is_spread_apart_from(
  words: [Words],
  nodes: [Node],
  zone: Zone,
  joined: Levels,
  changed: [u32],
  node: Int,
) -> Bool {
  0 <= node < nodes.size and every slot in 0..slot_count {
    every level: Level {
      is_among(changed, nodes[node].to[slot])
        or zone_passes(words, nodes, zone, joined, level, node, slot)
    }
  }
}

// After a withdrawal, any slot that isn't spread leaves a waiting node, or enters a doubted one.
proof fn suppliers_are_enough(
  words: [Words],
  old_words: [Words],
  nodes: [Node],
  zone: Zone,
  joined: Levels,
  changed: [u32],
  doubted: Trail,
  starts: Trail,
) {
  require is_mirrored(nodes), words.size == nodes.size
  require every node in 0..nodes.size {
    starts.is_waiting(node) or is_spread_apart_from(old_words, nodes, zone, joined, changed, node)
  }

  require zone is :pocket or joined == all_levels, zone_has_shrunk(words, old_words, zone, doubted)
  require every node in changed { doubted.has(node) }
  require every node in 0..nodes.size {
    if doubted.has(node) { has_suppliers(words, nodes, zone, starts, node, slot_count) }
  }

  claim every node in 0..nodes.size {
    every slot in 0..slot_count {
      every level: Level {
        starts.is_waiting(node) or zone_passes(words, nodes, zone, joined, level, node, slot)
      }
    }
  } by {
    steps_back(nodes, level, node, slot)
  }
}

// Whether only the changed nodes have different gates, or have joined or left the core or the zone.
// None but the root has joined the zone.
spec fn differs_only_at(
  words: [Words],
  old_words: [Words],
  nodes: [Node],
  old_nodes: [Node],
  zone: Zone,
  root: Int,
  changed: [u32],
) -> Bool {
  words.size == nodes.size
    and old_words.size == nodes.size
    and old_nodes.size == nodes.size
    and every node in 0..nodes.size {
      (every slot in 0..slot_count {
        nodes[node].to[slot] == old_nodes[node].to[slot]
          and (is_among(changed, node) or nodes[node].gates[slot] == old_nodes[node].gates[slot])
      })
        and every level: Level {
          if is_among(changed, node) {
            node == root
              or in_zone(old_words, zone, level, node)
              or not in_zone(words, zone, level, node)
          } else {
            in_core(words, level, node) == in_core(old_words, level, node)
              and in_zone(words, zone, level, node) == in_zone(old_words, zone, level, node)
          }
        }
    }
}

proof fn change_is_local(
  feeds: Feeds,
  words: [Words],
  old_words: [Words],
  nodes: [Node],
  old_nodes: [Node],
  zone: Zone,
  joined: Levels,
  changed: [u32],
) {
  require feeds.is_right(old_words, old_nodes, zone, joined),
    is_mirrored(nodes),
    is_seated(words, zone, feeds.root)
  require differs_only_at(words, old_words, nodes, old_nodes, zone, feeds.root, changed)

  claim feeds.is_right_apart_from(words, nodes, zone, joined, changed)

  prove every node in 0..nodes.size {
    every level: Level {
      if in_zone(words, zone, level, node) and node != feeds.root {
        feeds.is_fed(words, nodes, zone, level, node)
      }
    }
  } by {
    prove feeds.is_fed(old_words, old_nodes, zone, level, node)
  }

  prove feeds.is_tree(words, nodes, zone)
}

// Following the feeds back from a node of the zone comes to its root, or to the core.
proof fn feeds_lead_here(
  feeds: Feeds,
  words: [Words],
  nodes: [Node],
  zone: Zone,
  level: Level,
  start: Int,
  to: Int,
) {
  require feeds.is_grown(words, nodes, zone), in_zone(words, zone, level, to)
  require if zone is :pocket {
    start == feeds.root
  } else {
    every node in 0..nodes.size {
      if in_core(words, level, node) { leads(nodes, no_exit, level, start, node) }
    }
  }

  decreases feeds.depths.at(level, to)

  claim leads(nodes, no_exit, level, start, to)

  leads_further(nodes, no_exit, level, start)
  if to == feeds.root { return }
  prove feeds.is_fed(words, nodes, zone, level, to)
  prove every from in 0..nodes.size {
    if in_zone(words, zone, level, from)
        and feeds.depths.at(level, from) < feeds.depths.at(level, to) {
      leads(nodes, no_exit, level, start, from)
    }
  } by {
    feeds_lead_here(feeds, words, nodes, zone, level, start, from)
  }
}
