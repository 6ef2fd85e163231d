// Spreads the fringe or the pocket, and mends it when some of its nodes change.
//
// Each node gets each level from just one neighbor, which is said to feed it. That makes a tree for
// each level, so a closure only has to take back the branches that were fed through the canal.

part of reach

type Feeds {
  // For each slot of each node, the levels at which it has fed its neighbor.
  onward: List<[Levels; slot_count]>,

  // For proofs: the node that needs no feed, if there is one, and how far out the others are.
  root: ProofOnly<Int> = proof_only(-1),
  depths: ProofOnly<Depths> = proof_only(Depths { rows: [] }),
}

const no_feeds: [Levels; slot_count] = [0; slot_count]

fn Feeds.new(node_count: Size) -> Feeds { Feeds { onward: List.filled(node_count, no_feeds) } }

// The levels that a node can pass on to the zone.
inline fn Words.supply(self, zone: Zone) -> Levels {
  if zone is :fringe { @core | @fringe } else { @pocket }
}

// Spreads from the nodes that are waiting, and adds to `joined` the levels at which it runs into
// the core.
inline fn Feeds.spread(
  edit self,
  edit words: [Words],
  nodes: [Node],
  zone: Zone,
  edit trail: Trail,
  edit joined: Levels,
) {
  proved require @is_grown(words, nodes, zone)
  proved require every at in 0..nodes.size {
    trail.is_waiting(at) or zone_is_spread(words, nodes, zone, joined, at, slot_count)
  }

  claim @is_right(words, nodes, zone, joined) and @root == old @root
  claim zone_has_changed(words, old words, zone, trail) and trail.has_all(old trail)
  claim has_joined(words, nodes, zone, joined, old joined)

  while trail.pop() is some(from) {
    invariant @is_grown(words, nodes, zone) and @root == old @root
    invariant zone_has_changed(words, old words, zone, trail) and trail.has_all(old trail)
    invariant has_joined(words, nodes, zone, joined, old joined)
    invariant every at in 0..nodes.size {
      trail.is_waiting(at) or zone_is_spread(words, nodes, zone, joined, at, slot_count)
    }

    here = words[from].supply(zone)
    node = nodes[from]
    for slot in 0..slot_count {
      invariant @is_grown(words, nodes, zone) and @root == old @root
      invariant zone_has_changed(words, old words, zone, trail)
      invariant has_joined(words, nodes, zone, joined, old joined)
      invariant words[from].supply(zone) == here
        and zone_is_spread(words, nodes, zone, joined, from, slot)
      invariant every at in 0..nodes.size {
        at == from
          or trail.is_waiting(at)
          or zone_is_spread(words, nodes, zone, joined, at, slot_count)
      }

      spec (last_words, last_feeds, last_joined) = (words, self, joined)
      edit there = words[node.to[slot]]
      passed = here & levels_unless(node.gates[slot], no_exit)
      gained = passed & ~(there.core | there.supply(zone))
      joined |= passed & there.core
      there.add(zone, gained)
      @onward[from][slot] |= gained
      @depths = proof_only(@depths.after_feeding(nodes.size, from, node.to[slot], gained))
      proof tree_grows(self, last_feeds, words, last_words, nodes, zone, from, slot, gained)
      proof joining_is_real(
        words,
        last_words,
        nodes,
        zone,
        joined,
        last_joined,
        old joined,
        from,
        slot,
      )
      trail.push_if(gained != 0, node.to[slot])
    }
  }
}

// Takes back all that's in doubt after changes to some nodes' words and gates, and pushes the nodes
// that could feed it again, ready for `spread`. If the spread came first, a cut-off ring could be
// fed from itself. Any changed nodes that have more to offer have to be waiting already.
inline fn Feeds.cut_back(
  edit self,
  edit words: [Words],
  nodes: [Node],
  zone: Zone,
  changed: [u32],
  edit trail: Trail,
  joined: ProofOnly<Levels>,
) {
  proved require @is_right_apart_from(words, nodes, zone, joined, changed)
  proved require every at in 0..nodes.size {
    trail.is_waiting(at) or is_spread_apart_from(words, nodes, zone, joined, changed, at)
  }

  proved require zone is :pocket or joined == all_levels

  claim @is_grown(words, nodes, zone) and @root == old @root
  claim zone_has_changed(words, old words, zone, trail) and trail.has_all(old trail)
  claim every at in 0..nodes.size {
    trail.is_waiting(at) or zone_is_spread(words, nodes, zone, joined, at, slot_count)
  }

  doubted = @withdraw(edit words, nodes, zone, changed)
  push_suppliers(edit trail, words, nodes, zone, doubted.all())
  proof suppliers_are_enough(words, old words, nodes, zone, joined, changed, doubted, trail)
}

// Takes back the levels that these nodes can no longer feed, and all that those fed in turn.
inline fn Feeds.withdraw(
  edit self,
  edit words: [Words],
  nodes: [Node],
  zone: Zone,
  changed: [u32],
) -> Trail {
  proved require @is_rooted(words, nodes, zone)
  proved require every at in 0..nodes.size {
    is_among(changed, at) or @is_live(words, nodes, zone, at, slot_count)
  }

  claim @is_grown(words, nodes, zone) and @root == old @root
  claim zone_has_shrunk(words, old words, zone, result)
  claim every start in changed { result.has(start) }

  var trail = Trail.new(changed)
  while trail.pop() is some(from) {
    invariant zone_has_shrunk(words, old words, zone, trail)
    invariant every start in changed { trail.has(start) }
    invariant every at in 0..nodes.size {
      trail.is_waiting(at) or @is_live(words, nodes, zone, at, slot_count)
    }

    node = nodes[from]
    for slot in 0..slot_count {
      invariant @is_rooted(words, nodes, zone) and @root == old @root
      invariant zone_has_shrunk(words, old words, zone, trail)
      invariant trail.is_waiting(from) or @is_live(words, nodes, zone, from, slot)
      invariant every at in 0..nodes.size {
        at == from or trail.is_waiting(at) or @is_live(words, nodes, zone, at, slot_count)
      }

      spec (last_words, last_feeds) = (words, self)
      passed = words[from].supply(zone) & levels_unless(node.gates[slot], no_exit)
      cut = @onward[from][slot] & ~passed
      @onward[from][slot] &= ~cut
      edit there = words[node.to[slot]]
      if zone is :fringe { there.fringe &= ~cut } else { there.pocket &= ~cut }
      proof tree_is_pruned(self, last_feeds, words, last_words, nodes, zone, from, slot, cut)
      trail.push_if(cut != 0, node.to[slot])
    }
  }

  trail
}

// Pushes the neighbors of these nodes that could pass on a level which they lack.
inline fn push_suppliers(
  edit trail: Trail,
  words: [Words],
  nodes: [Node],
  zone: Zone,
  doubted: [u32],
) {
  proved require is_mirrored(nodes) and words.size == nodes.size

  claim trail.awaits_all(old trail)
  claim every at in doubted { has_suppliers(words, nodes, zone, trail, at, slot_count) }

  for done, at in doubted {
    lacking = ~words[at].supply(zone)
    node = nodes[at]
    trail.make_room()
    for slot in 0..slot_count {
      invariant every earlier in doubted[..done] {
        has_suppliers(words, nodes, zone, trail, earlier, slot_count)
      }

      invariant has_suppliers(words, nodes, zone, trail, at, slot)

      offered = words[node.to[slot]].supply(zone) & levels_unless(node.gates[slot], no_entry)
      trail.push_if(offered & lacking != 0, node.to[slot])
    }
  }
}
