// Chooses a reach's core, and grows it when a canal opens.

part of reach

// How hard a new planner looks for a large core.
const hub_count = 8
const sample_size = 61

// Divides the nodes into districts, and tries the most open node of each as the core's hub.
fn choose_core(edit words: [Words], nodes: [Node]) {
  proved require is_mirrored(nodes) and nodes.size <= 1 << 32
  proved require has_core(words, nodes) and is_only_core(words)

  claim has_core(words, nodes) and is_only_core(words)

  district = nodes.size.ceil_div(hub_count)
  for first in 0..nodes.size by district {
    // Each hub leaves a whole core, which the next may replace at some levels.
    invariant has_core(words, nodes) and is_only_core(words)

    best = nodes[first..].first_items(district).find_max_by(openness) else panic("it has a node")
    try_hub(edit words, nodes, u32(first + best))
  }
}

// Makes the hub's group the core, at each level where a sample of the nodes says that it's larger.
fn try_hub(edit words: [Words], nodes: [Node], hub: u32) {
  proved require is_mirrored(nodes) and has_core(words, nodes) and is_only_core(words)

  claim has_core(words, nodes) and is_only_core(words)

  var rival = List.filled(nodes.size, Words {}), lead = [0; level_count]
  rival[hub].core = ~words[hub].core
  proof one_node_is_sound(rival, nodes, hub)
  _ = spread_core(edit rival, nodes, [hub])
  for node in 0..nodes.size by nodes.size.ceil_div(sample_size) {
    for level in 0..level_count {
      lead[level] += Int(has_level(rival[node].core, level))
        - Int(has_level(words[node].core, level))
    }
  }

  won = bitmask_x64(level => lead[level] > 0)
  for node, edit own in words { own.core = (own.core & ~won) | (rival[node].core & won) }
  proof mix_is_sound(words, old words, rival, nodes, won)
}

fn openness(node: Node) -> Int {
  node.gates.sum(gate => levels_unless(gate, shut).count_ones())
}

// Spreads the core from these nodes. The trail has them, and every node that has gained a level.
fn spread_core(edit words: [Words], nodes: [Node], starts: [u32]) -> Trail {
  proved require is_mirrored(nodes) and is_tidy(words, nodes) and is_sound(words, nodes)
  proved require every at in 0..nodes.size {
    is_among(starts, at) or core_is_spread(words, nodes, at, slot_count)
  }

  claim has_core(words, nodes) and core_has_grown(words, old words, result)
  claim every start in starts { result.has(start) }

  var trail = Trail.new(starts)
  while trail.pop() is some(from) {
    // The core stays in one piece, and has been spread from every node that isn't waiting.
    invariant is_sound(words, nodes) and core_has_grown(words, old words, trail)
    invariant every start in starts { trail.has(start) }
    invariant every at in 0..nodes.size {
      trail.is_waiting(at) or core_is_spread(words, nodes, at, slot_count)
    }

    here = words[from].core
    node = nodes[from]
    for slot in 0..slot_count {
      invariant is_sound(words, nodes) and core_has_grown(words, old words, trail)
      invariant words[from].core == here and core_is_spread(words, nodes, from, slot)
      invariant every at in 0..nodes.size {
        at == from or trail.is_waiting(at) or core_is_spread(words, nodes, at, slot_count)
      }

      spec last_words = words
      edit there = words[node.to[slot]]
      gained = here & levels_unless(node.gates[slot], shut) & ~there.core
      there.core |= gained
      there.fringe &= ~gained
      proof step_is_sound(words, last_words, nodes, from)
      trail.push_if(gained != 0, node.to[slot])
    }
  }

  trail
}
