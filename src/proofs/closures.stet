// Why a reach is right again once it has caught up with a canal that's opened or closed.

part of reach

// Whether any of the changed nodes is the boat's, or is in its pocket or next to it.
spec fn touches_pocket(words: [Words], nodes: [Node], origin: Int, changed: [u32]) -> Bool {
  any node in changed {
    node == origin
      or node >= words.size
      or node >= nodes.size
      or words[node].pocket != 0
      or any to in nodes[node].to { to >= words.size or words[to].pocket != 0 }
  }
}

proof fn pocket_is_untouched(
  reach: Reach,
  old_words: [Words],
  nodes: [Node],
  old_nodes: [Node],
  changed: [u32],
) {
  spec words = reach.words

  require is_mirrored(nodes),
    reach.has_pocket(old_words, old_nodes),
    has_same_pocket(words, old_words)
  require differs_only_at(words, old_words, nodes, old_nodes, :pocket, reach.origin, changed)
  require not touches_pocket(words, nodes, reach.origin, changed)

  claim reach.has_pocket(words, nodes)

  prove every node in 0..nodes.size {
    every level: Level {
      if in_pocket(old_words, level, node) { not is_among(changed, node) }
    }
  }

  prove every node in 0..nodes.size {
    every slot in 0..slot_count {
      every level: Level {
        if in_pocket(old_words, level, node) and is_open(old_nodes, no_exit, level, node, slot) {
          not is_among(changed, old_nodes[node].to[slot])
        }
      }
    }
  } by {
    steps_back(old_nodes, level, node, slot)
  }

  prove every node in 0..nodes.size {
    every level: Level {
      if is_mouth(old_words, old_nodes, :pocket, level, node, slot_count) {
        is_mouth(words, nodes, :pocket, level, node, slot_count)
      }
    }
  }

  change_is_local(
    reach.pocket_feeds, words, old_words, nodes, old_nodes, :pocket, reach.joined, changed,
  )
  prove reach.pocket_feeds.is_right(words, nodes, :pocket, reach.joined)
}

proof fn opening_is_sound(
  words: [Words],
  nodes: [Node],
  old_nodes: [Node],
  a: Int,
  b: Int,
  levels: Levels,
) {
  require is_sound(words, old_nodes),
    words.size == old_nodes.size,
    lacks_canal(old_nodes, nodes, a, b, levels)

  claim is_sound(words, nodes)

  prove every level: Level {
    every from in 0..words.size {
      every to in 0..words.size { is_sound_for(words, nodes, level, from, to) }
    }
  } by {
    keeps_walks(nodes, old_nodes, shut, level, from)
  }
}

// A step of the old graph is still there, unless it was along the closed canal.
proof fn steps_remain(
  nodes: [Node],
  old_nodes: [Node],
  a: Int,
  b: Int,
  levels: Levels,
  flags: Gate,
  level: Level,
) {
  require lacks_canal(nodes, old_nodes, a, b, levels), flags == shut or flags == no_exit

  claim has_steps_of(old_nodes, flags, nodes, flags, level)
  claim every node in 0..old_nodes.size {
    every slot in 0..slot_count {
      to = old_nodes[node].to[slot]
      if is_open(old_nodes, flags, level, node, slot) {
        nodes[node].to[slot] == to
          and (is_open(nodes, flags, level, node, slot)
            or (has_level(levels, level) and ((node == a and to == b) or (node == b and to == a))))
      }
    }
  }
}

// A two-way step never goes into the core from outside it.
proof fn core_is_whole(words: [Words], nodes: [Node], level: Level) {
  require is_mirrored(nodes),
    every node in 0..nodes.size { core_is_spread(words, nodes, node, slot_count) }

  claim every node in 0..nodes.size {
    every slot in 0..slot_count {
      if is_open(nodes, shut, level, node, slot) {
        in_core(words, level, node) == in_core(words, level, nodes[node].to[slot])
      }
    }
  } by {
    steps_back(nodes, level, node, slot)
  }
}

proof fn split_core_is_joined(
  old_words: [Words],
  split: [Words],
  nodes: [Node],
  old_nodes: [Node],
  a: Int,
  b: Int,
  levels: Levels,
  level: Level,
  from: Int,
  to: Int,
) {
  require 0 <= a < old_words.size,
    0 <= b < old_words.size,
    is_mirrored(nodes),
    lacks_canal(nodes, old_nodes, a, b, levels)
  require has_core(old_words, old_nodes),
    is_split(split, old_words, nodes, a, b, levels & old_words[a].core & old_words[b].core)
  require in_core(split, level, from), in_core(split, level, to)

  claim leads(nodes, shut, level, from, to)

  prove is_split_at(
    split,
    old_words,
    nodes,
    a,
    b,
    levels & old_words[a].core & old_words[b].core,
    level,
  )

  use_soundness(old_words, old_nodes, level, from, to)
  steps_remain(nodes, old_nodes, a, b, levels, shut, level)
  core_is_whole(split, nodes, level)
  leads_further(nodes, shut, level, from)
  if leads(nodes, shut, level, a, b) {
    leads_back(nodes, level, a, b)
    if leads(nodes, shut, level, from, a) {
      carries_on(nodes, shut, nodes, shut, level, from, a, b)
    }

    if leads(nodes, shut, level, from, b) {
      carries_on(nodes, shut, nodes, shut, level, from, b, a)
    }
  }

  // The old walk can only have left the new core by way of the canal, and come back the same way.
  meets_end = (in_core(split, level, a) and leads(nodes, shut, level, from, a))
    or (in_core(split, level, b) and leads(nodes, shut, level, from, b))
  stays_inside(old_nodes, shut, level, from, to, node => {
    in_core(old_words, level, node)
      and if in_core(split, level, node) {
        leads(nodes, shut, level, from, node)
      } else {
        meets_end
      }
  })
}

proof fn cut_is_sound(
  old_words: [Words],
  split: [Words],
  nodes: [Node],
  old_nodes: [Node],
  a: Int,
  b: Int,
  levels: Levels,
) {
  require 0 <= a < old_words.size,
    0 <= b < old_words.size,
    is_mirrored(nodes),
    lacks_canal(nodes, old_nodes, a, b, levels)
  require has_core(old_words, old_nodes),
    is_split(split, old_words, nodes, a, b, levels & old_words[a].core & old_words[b].core)

  claim has_core(split, nodes)

  prove every level: Level {
    every from in 0..split.size {
      every to in 0..split.size { is_sound_for(split, nodes, level, from, to) }
    }
  } by {
    if in_core(split, level, from) and in_core(split, level, to) {
      split_core_is_joined(old_words, split, nodes, old_nodes, a, b, levels, level, from, to)
    }
  }
}

// Whether the first so many nodes have no level that they lack in `other`.
pub spec fn Reach.is_within(self, other: Reach, count: Int) -> Bool {
  every node in 0..count {
    every level: Level {
      if @has(level, node) { other.has(level, node) }
    }
  }
}

pub proof fn closing_only_loses(
  reach: Reach,
  old_reach: Reach,
  nodes: [Node],
  old_nodes: [Node],
  a: Int,
  b: Int,
  levels: Levels,
) {
  require reach.is_right(nodes, old_reach.origin),
    old_reach.is_right(old_nodes, old_reach.origin),
    lacks_canal(nodes, old_nodes, a, b, levels)

  claim every node in 0..nodes.size {
    every level: Level {
      if reach.has(level, node) { old_reach.has(level, node) }
    }
  } by {
    // Both sets of words are exact, and every walk that's left was there before.
    words_are_exact(reach, nodes, old_reach.origin, level, node)
    words_are_exact(old_reach, old_nodes, old_reach.origin, level, node)
    keeps_walks(old_nodes, nodes, no_exit, level, old_reach.origin)
  }
}
