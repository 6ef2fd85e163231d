// What it means for one node of a graph to lead to another at one level.

import ../gate { Gate, levels_unless, no_entry, no_exit, shut }
import ../graph { Node, slot_count }
import ../levels { Level, Levels, has_level }

// Whether a slot has the level, and none of the flags.
pub spec fn is_open(nodes: [Node], flags: Gate, level: Level, node: Int, slot: Int) -> Bool {
  0 <= node < nodes.size
    and 0 <= slot < slot_count
    and has_level(levels_unless(nodes[node].gates[slot], flags), level)
}

pub spec fn is_step(nodes: [Node], flags: Gate, level: Level, from: Int, to: Int) -> Bool {
  any slot in 0..slot_count {
    is_open(nodes, flags, level, from, slot) and nodes[from].to[slot] == to
  }
}

spec data Steps { count: Int }

// With `no_exit` it goes as a boat does, and with `shut` it keeps to two-way canals.
pub spec fn leads(nodes: [Node], flags: Gate, level: Level, from: Int, to: Int) -> Bool {
  opaque

  any steps: Steps { leads_in(nodes, flags, level, from, to, steps) }
}

spec fn leads_in(
  nodes: [Node],
  flags: Gate,
  level: Level,
  from: Int,
  to: Int,
  steps: Steps,
) -> Bool {
  decreases steps.count

  if steps.count <= 0 { return from == to }
  any last in 0..nodes.size {
    is_step(nodes, flags, level, last, to)
      and leads_in(nodes, flags, level, from, last, Steps { count: steps.count - 1 })
  }
}

// Whether every slot leads to a node, which sees the same canal from its other end.
pub spec fn is_mirrored(nodes: [Node]) -> Bool {
  (every node in nodes {
    every to in node.to { to < nodes.size }
  }) and has_mirrors(nodes)
}

pub spec fn has_mirrors(nodes: [Node]) -> Bool {
  opaque

  every node in 0..nodes.size {
    every slot in 0..slot_count { has_mirror(nodes, node, slot) }
  }
}

pub spec fn has_mirror(nodes: [Node], node: Int, slot: Int) -> Bool {
  opaque

  0 <= node < nodes.size
    and 0 <= slot < slot_count
    and nodes[node].to[slot] < nodes.size
    and any back in 0..slot_count {
      nodes[nodes[node].to[slot]].to[back] == node
        and are_opposite(nodes[node].gates[slot], nodes[nodes[node].to[slot]].gates[back])
    }
}

pub spec fn are_opposite(a: Gate, b: Gate) -> Bool {
  levels_unless(a, no_exit) == levels_unless(b, no_entry)
    and levels_unless(a, no_entry) == levels_unless(b, no_exit)
    and levels_unless(a, shut) == levels_unless(b, shut)
}

// Whether `narrow` is `wide` with a canal between two nodes shut, which had these
// levels.
pub spec fn lacks_canal(narrow: [Node], wide: [Node], a: Int, b: Int, levels: Levels) -> Bool {
  narrow.size == wide.size and every node in 0..wide.size {
    every slot in 0..slot_count {
      (to, gate) = (wide[node].to[slot], wide[node].gates[slot])
      narrow[node].to[slot] == to
        and (narrow[node].gates[slot] == gate
          or (narrow[node].gates[slot] == shut
            and ((node == a and to == b) or (node == b and to == a))
            and (levels_unless(gate, no_exit) == 0 or levels_unless(gate, no_exit) == levels)))
    }
  }
}

pub proof fn leads_to_itself(nodes: [Node], flags: Gate, level: Level, node: Int) {
  claim leads(nodes, flags, level, node, node)
}

pub proof fn leads_on(nodes: [Node], flags: Gate, level: Level, from: Int, last: Int, to: Int) {
  claim if leads(nodes, flags, level, from, last) and is_step(nodes, flags, level, last, to) {
    leads(nodes, flags, level, from, to)
  }

  prove every steps: Steps {
    if leads_in(nodes, flags, level, from, last, steps) and is_step(nodes, flags, level, last, to) {
      leads_in(nodes, flags, level, from, to, Steps { count: max(steps.count, 0) + 1 })
    }
  }
}

pub proof fn leads_further(nodes: [Node], flags: Gate, level: Level, from: Int) {
  claim leads(nodes, flags, level, from, from)
  claim every node in 0..nodes.size {
    every slot in 0..slot_count {
      if leads(nodes, flags, level, from, node) and is_open(nodes, flags, level, node, slot) {
        leads(nodes, flags, level, from, nodes[node].to[slot])
      }
    }
  } by {
    leads_on(nodes, flags, level, from, node, nodes[node].to[slot])
  }
}

// Induction on a walk: if no step leaves a set of nodes, then nor does a walk.
pub proof fn stays_inside(
  nodes: [Node],
  flags: Gate,
  level: Level,
  from: Int,
  to: Int,
  is_inside: fn(Int) -> Bool,
) {
  require is_inside(from), leads(nodes, flags, level, from, to)
  require every node in 0..nodes.size {
    every slot in 0..slot_count {
      if is_inside(node) and is_open(nodes, flags, level, node, slot) {
        is_inside(nodes[node].to[slot])
      }
    }
  }

  claim is_inside(to)

  prove every steps: Steps {
    if leads_in(nodes, flags, level, from, to, steps) { is_inside(to) }
  } by {
    stays_inside_for(nodes, flags, level, from, to, is_inside, steps)
  }
}

proof fn stays_inside_for(
  nodes: [Node],
  flags: Gate,
  level: Level,
  from: Int,
  to: Int,
  is_inside: fn(Int) -> Bool,
  steps: Steps,
) {
  require is_inside(from), leads_in(nodes, flags, level, from, to, steps)
  require every node in 0..nodes.size {
    every slot in 0..slot_count {
      if is_inside(node) and is_open(nodes, flags, level, node, slot) {
        is_inside(nodes[node].to[slot])
      }
    }
  }

  decreases steps.count

  claim is_inside(to)

  if steps.count > 0 {
    fewer = Steps { count: steps.count - 1 }
    prove every last in 0..nodes.size {
      if leads_in(nodes, flags, level, from, last, fewer) { is_inside(last) }
    } by {
      stays_inside_for(nodes, flags, level, from, last, is_inside, fewer)
    }
  }
}

// A walk can be followed in any graph that has all its steps, and can carry on from another walk.
pub proof fn carries_on(
  nodes: [Node],
  flags: Gate,
  others: [Node],
  other_flags: Gate,
  level: Level,
  from: Int,
  via: Int,
  to: Int,
) {
  require leads(nodes, flags, level, from, via), leads(others, other_flags, level, via, to)
  require has_steps_of(nodes, flags, others, other_flags, level)

  claim leads(nodes, flags, level, from, to)

  leads_further(nodes, flags, level, from)
  stays_inside(others, other_flags, level, via, to, node => leads(nodes, flags, level, from, node))
}

pub spec fn has_steps_of(
  nodes: [Node],
  flags: Gate,
  others: [Node],
  other_flags: Gate,
  level: Level,
) -> Bool {
  every node in 0..others.size {
    every slot in 0..slot_count {
      if is_open(others, other_flags, level, node, slot) {
        is_open(nodes, flags, level, node, slot) and nodes[node].to[slot] == others[node].to[slot]
      }
    }
  }
}

pub proof fn steps_back(nodes: [Node], level: Level, node: Int, slot: Int) {
  require is_mirrored(nodes), 0 <= node < nodes.size, 0 <= slot < slot_count

  spec to = nodes[node].to[slot]
  claim if is_open(nodes, shut, level, node, slot) { is_step(nodes, shut, level, to, node) }
  claim if is_open(nodes, no_exit, level, node, slot) { is_step(nodes, no_entry, level, to, node) }
  claim if is_open(nodes, no_entry, level, node, slot) { is_step(nodes, no_exit, level, to, node) }

  unfold has_mirror(nodes, node, slot)
}

// A walk on two-way canals can be made in reverse.
pub proof fn leads_back(nodes: [Node], level: Level, from: Int, to: Int) {
  require is_mirrored(nodes), leads(nodes, shut, level, from, to)

  claim leads(nodes, shut, level, to, from)

  prove every node in 0..nodes.size {
    every slot in 0..slot_count {
      if leads(nodes, shut, level, node, from) and is_open(nodes, shut, level, node, slot) {
        leads(nodes, shut, level, nodes[node].to[slot], from)
      }
    }
  } by {
    next = nodes[node].to[slot]
    steps_back(nodes, level, node, slot)
    leads_to_itself(nodes, shut, level, next)
    leads_on(nodes, shut, level, next, next, node)
    carries_on(nodes, shut, nodes, shut, level, next, node, from)
  }

  stays_inside(nodes, shut, level, from, to, node => leads(nodes, shut, level, node, from))
}

pub proof fn two_way_is_open(nodes: [Node], level: Level) {
  claim has_steps_of(nodes, no_exit, nodes, shut, level)
}

pub proof fn keeps_walks(wide: [Node], narrow: [Node], flags: Gate, level: Level, from: Int) {
  require has_steps_of(wide, flags, narrow, flags, level)

  claim every to in 0..narrow.size {
    if leads(narrow, flags, level, from, to) { leads(wide, flags, level, from, to) }
  } by {
    leads_to_itself(wide, flags, level, from)
    carries_on(wide, flags, narrow, flags, level, from, from, to)
  }
}
