// A network as one boat sees it. Every node has four slots, so the loop over its neighbors has no
// branch to mispredict.
//
// Node j is junction j. A junction with more than four canals also gets a tree of spare nodes,
// after all the junctions, which are linked at every level and in no time.

part proofs/graph, proofs/graph_walks, proofs/graph_bounds

import ./boat { Boat }
import ./gate {
  Gate, Span, admits, contains, is_span, levels_in, levels_unless, no_entry, no_exit, shut, span,
  span_of,
}
import ./legs { Chart, Course, Leg, joins, place_after, runs, seconds_along }
import ./levels { Level, Levels, Scale, has_all, has_level, is_unbroken }
import ./network { Canal, CanalId, JunctionId, Network }
import ./proofs/walks {
  are_opposite, carries_on, has_mirror, is_mirrored, is_open, lacks_canal, leads, leads_back,
  leads_further, leads_on, stays_inside,
}

pub const slot_count = 4

// A slot holds this in place of a canal's time if that's as long or longer.
pub const too_long = u16.max_value()

const no_canal = CanalId(u32.max_value())

// A canal has a slot at both ends even if it's one-way. An unused slot is shut, and leads back to
// its own node.
pub data Node { to: [u32; slot_count], seconds: [u16; slot_count], gates: [Gate; slot_count] }

pub type Graph {
  pub readonly nodes: List<Node>,
  canals: List<[CanalId; slot_count]>,

  // The most seconds in any slot.
  pub readonly longest_canal: u16 = 0,

  // A guess at the seconds that a long trip takes, as if the network were square. It only affects
  // speed.
  pub readonly crossing_time: Int,

  // For proofs: what the graph stands for, each node's junction, and each canal's slots.
  pub readonly chart: ProofOnly<Chart>,
  pub readonly owners: ProofOnly<List<JunctionId>>,
  ends: ProofOnly<List<Ends>> = proof_only([]),
}

pub data Slot { node: u32, index: u32 }

// A junction's spare nodes, and how many of its slots have been given out while the graph is built.
data Tree { first_spare: u32 = 0, used: u32 = 0 }

pub fn Graph.new(network: Network, boat: Boat, scale: Scale) -> Graph {
  require network.canals.size <= Int(no_canal)

  claim result.is_faithful()
  claim result.chart.junction_count == network.junction_count
    and result.chart.canals == network.canals
  claim every id, canal in network.canals {
    result.chart.words[id] == boat.passable_levels(canal, scale)
  }

  var degrees = List.filled(network.junction_count, u32(0))
  for done, canal in network.canals {
    invariant every junction, degree in degrees {
      degree == degree_of(network.canals[..done], junction)
    }

    if canal.from == canal.to { continue }  // A loop is never worth taking.
    degrees[Int(canal.from)] += 1
    degrees[Int(canal.to)] += 1
  }

  node_count = degrees.size + degrees.sum(spares_needed)
  mean_seconds = network.canals.sum(canal => Int(canal.seconds)) / max(network.canals.size, 1)
  var graph = Graph {
    nodes: List.filled_by(node_count, node => lone_node(u32(node))),
    canals: List.filled(node_count, [no_canal; slot_count]),
    crossing_time: network.junction_count.isqrt() * mean_seconds * 8 / 5,
    chart: proof_only(
      Chart { junction_count: network.junction_count, canals: network.canals, words: [] }
    ),
    owners: proof_only(range_list(0, network.junction_count).map(junction => JunctionId(junction))),
  }

  var trees = graph.link_spares(degrees)
  for index, canal in network.canals {
    invariant graph.is_wired()
      and graph.owners.size == graph.nodes.size
      and graph.ends.size == index
    invariant graph.chart.junction_count == network.junction_count
      and graph.chart.canals == network.canals
    invariant every id in 0..index {
      graph.chart.words[id] == boat.passable_levels(network.canals[id], scale)
    }

    invariant trees.size == degrees.size and graph.is_planted(trees, degrees)
    invariant every junction, tree in trees {
      tree.used == spares_needed(degrees[junction]) + degree_of(network.canals[..index], junction)
    }

    prove every junction in 0..degrees.size {
      degree_of(network.canals[..index + 1], junction) <= degrees[junction]
    }

    levels = boat.passable_levels(canal, scale)
    if canal.from == canal.to {
      graph.note_canal(Slot { node: 0, index: 0 }, Slot { node: 0, index: 0 }, levels)
      continue
    }

    from = trees[Int(canal.from)].next_slot(u32(canal.from))
    to = trees[Int(canal.to)].next_slot(u32(canal.to))
    graph.lay(from, to, CanalId(index), canal, levels)
  }

  graph
}

// A spare node has four slots, and its link uses up two.
fn spares_needed(degree: u32) -> Int { max(Int(degree) - slot_count, 0).ceil_div(2) }

fn lone_node(node: u32) -> Node {
  Node { to: [node; slot_count], seconds: [0; slot_count], gates: [shut; slot_count] }
}

fn Graph.link_spares(edit self, degrees: [u32]) -> List<Tree> {
  proved require @is_wired() and @ends.size == 0
  proved require @owners.size == degrees.size and @chart.junction_count == degrees.size
  proved require @nodes.size == degrees.size + degrees.sum(spares_needed)
  proved require every node in 0..@nodes.size { @is_bare(node) }

  claim @is_wired() and @ends.size == 0 and @chart == old @chart and @owners.size == @nodes.size
  claim result.size == degrees.size and @is_planted(result, degrees)
  claim every junction, tree in result { tree.used == spares_needed(degrees[junction]) }

  var trees = List<Tree>(), next_spare = degrees.size
  trees.reserve(degrees.size)
  for junction, degree in degrees {
    invariant next_spare == @owners.size
      and next_spare == degrees.size + degrees[..junction].sum(spares_needed)
    invariant trees.size == junction and @is_planted(trees, degrees)
    invariant every node in 0..@nodes.size {
      if junction <= node < degrees.size or node >= next_spare { @is_bare(node) }
    }

    trees.push(@plant(u32(junction), u32(next_spare), spares_needed(degree)))
    next_spare += spares_needed(degree)
  }

  trees
}

// Gives a junction its spare nodes.
inline fn Graph.plant(edit self, junction: u32, first_spare: u32, count: Int) -> Tree {
  proved require @is_wired() and junction < @chart.junction_count and first_spare == @owners.size
  proved require count >= 0 and first_spare + count <= @nodes.size
  proved require @is_bare(junction) and every node in first_spare..@nodes.size { @is_bare(node) }
  proved require every node in @chart.junction_count..first_spare { u32(@owners[node]) != junction }

  claim @is_wired() and @has_planted(old self, junction, result) and result.used == count

  var tree = Tree { first_spare }
  for done in 0..count {
    invariant @is_wired() and @has_planted(old self, junction, tree) and tree.used == done

    @link(tree.next_slot(junction), u32(first_spare + done))
  }

  tree
}

// Hangs the next spare node from an unused slot.
inline fn Graph.link(edit self, parent: Slot, spare: u32) {
  proved require @is_wired() and spare == @owners.size and parent.node < spare
  proved require @is_unused(parent.node, parent.index) and @is_unused(spare, 0)
  proved require (parent.node < @chart.junction_count and parent.index == 0)
    or (spare > @chart.junction_count and @owners[spare - 1] == @owners[parent.node])

  claim @is_wired() and @chart == old @chart and @ends == old @ends
  claim @owners == old @owners + [(old @owners)[parent.node]]
  claim @uses_only(old self, parent, Slot { node: spare, index: 0 })

  @join(parent, Slot { node: spare, index: 0 }, no_canal, 0)
  @owners = proof_only(@owners + [@owners[parent.node]])
}

// Puts the chart's next canal into two unused slots.
inline fn Graph.lay(edit self, from: Slot, to: Slot, id: CanalId, canal: Canal, levels: Levels) {
  proved require @is_wired() and canal.from != canal.to
  proved require Int(id) == @ends.size
    and Int(id) < @chart.canals.size
    and canal == @chart.canals[Int(id)]
    and is_unbroken(levels)
  proved require @is_unused(from.node, from.index)
    and from.node < @owners.size
    and @owners[from.node] == canal.from
  proved require @is_unused(to.node, to.index)
    and to.node < @owners.size
    and @owners[to.node] == canal.to

  claim @is_wired() and @uses_only(old self, from, to) and @owners == old @owners
  claim @chart == Chart { ..old @chart, words: old @chart.words + [levels] }

  @join(from, to, id, u16(min(canal.seconds, u32(too_long))))
  @set_gates(from, to, canal, levels)
  @note_canal(from, to, levels)
}

// This only keeps the record for proofs, and compiles to nothing.
inline fn Graph.note_canal(edit self, from: Slot, to: Slot, levels: Levels) {
  @ends = proof_only(@ends + [Ends { from, to }])
  @chart = proof_only(Chart { ..@chart, words: @chart.words + [levels] })
}

// Gives out the junction's own slots, and then all but the first of each spare node's.
fn Tree.next_slot(edit self, junction: u32) -> Slot {
  @used += 1
  if @used <= slot_count { return Slot { node: junction, index: @used - 1 } }
  beyond = @used - 1 - slot_count
  Slot { node: @first_spare + beyond / (slot_count - 1), index: 1 + beyond % (slot_count - 1) }
}

fn Graph.join(edit self, a: Slot, b: Slot, id: CanalId, seconds: u16) {
  @longest_canal = max(@longest_canal, seconds)
  for (here, there) in [(a, b), (b, a)] {
    edit node = @nodes[here.node]
    node.to[here.index] = there.node
    node.seconds[here.index] = seconds
    node.gates[here.index] = span(0, 63)
    @canals[here.node][here.index] = id
  }
}

// Returns the nodes at the canal's ends.
pub fn Graph.set_levels(edit self, id: CanalId, canal: Canal, levels: Levels) -> (u32, u32) {
  require canal.from != canal.to

  proved require @is_faithful() and Int(id) < @chart.canals.size and canal == @chart.canals[Int(id)]
  proved require is_unbroken(levels)

  claim @is_faithful() and @owners == old @owners
  claim @chart == Chart { ..old @chart, words: (old @chart.words).with_item_at(Int(id), levels) }
  claim if levels == 0 {
    lacks_canal(@nodes, old @nodes, result.0, result.1, (old @chart.words)[Int(id)])
  }

  claim if (old @chart.words)[Int(id)] == 0 {
    lacks_canal(old @nodes, @nodes, result.0, result.1, levels)
  }

  (from, to) = (@slot_of(id, canal.from), @slot_of(id, canal.to))
  prove @is_laid(Int(id))
  @set_gates(from, to, canal, levels)
  @chart = proof_only(Chart { ..@chart, words: @chart.words.with_item_at(Int(id), levels) })
  (from.node, to.node)
}

fn Graph.set_gates(edit self, from: Slot, to: Slot, canal: Canal, levels: Levels) {
  proved require is_unbroken(levels)

  @nodes[from.node].gates[from.index] = gate_for(canal, levels, no_entry)
  @nodes[to.node].gates[to.index] = gate_for(canal, levels, no_exit)
}

// `wrong_way` is the flag that this end has if the canal is one-way.
fn gate_for(canal: Canal, levels: Levels, wrong_way: Gate) -> Gate {
  proved require is_unbroken(levels) and (wrong_way == no_exit or wrong_way == no_entry)

  // It has just the canal's own levels, in just the directions that the canal runs.
  claim is_span(result & ~shut)
  claim levels_unless(result, shut ^ wrong_way) == levels
  claim levels_unless(result, wrong_way) == if canal.is_one_way { 0 } else { levels }

  open = if levels == 0 { shut } else { span_of(levels) }
  if canal.is_one_way { open | wrong_way } else { open }
}

// A junction's first slot leads to its first spare node, if it has any, and the rest follow that.
fn Graph.slot_of(self, id: CanalId, end: JunctionId) -> Slot {
  proved require @is_faithful() and Int(id) < @chart.canals.size
  spec canal = @chart.canals[Int(id)]
  proved require canal.from != canal.to and (end == canal.from or end == canal.to)

  spec slot = if end == canal.from { @ends[Int(id)].from } else { @ends[Int(id)].to }
  claim result == slot

  var node = u32(end)
  loop {
    invariant node <= slot.node and @owners[node] == end

    if @canals[node].find(id) is some(index) { return Slot { node, index: u32(index) } }
    node = if node == u32(end) { @nodes[node].to[0] } else { node + 1 }
  }
}

// Returns none for a link between a junction's own nodes.
pub fn Graph.canal_in(self, slot: Slot) -> CanalId? {
  id = @canals[slot.node][slot.index]
  if id == no_canal { none } else { id }
}
