// A network as one boat sees it. Every node has four slots, so the loop over its neighbors has no
// branch to mispredict.
//
// Node j is junction j. A junction with more than four canals also gets a tree of spare nodes,
// after all the junctions, which are linked at every level and in no time.

import ./boat { Boat }
import ./gate { Gate, no_entry, no_exit, shut, span, span_of }
import ./levels { Levels, Scale }
import ./network { Canal, CanalId, JunctionId, Network }

pub const slot_count = 4

// A slot holds this in place of a canal's time if that's as long or longer.
pub const too_long = u16.max_value()

const no_canal = CanalId(u32.max_value())

// A canal has a slot at both ends even if it's one-way. An unused slot is shut, and leads back to
// its own node.
pub data Node { to: [u32; slot_count], seconds: [u16; slot_count], gates: [Gate; slot_count] }

pub type Graph {
  pub readonly nodes: List<Node>,
  canals: List<[CanalId; slot_count]>,

  // The most seconds in any slot.
  pub readonly longest_canal: u16 = 0,

  // A guess at the seconds that a long trip takes, as if the network were square. It only affects
  // speed.
  pub readonly crossing_time: Int,
}

pub data Slot { node: u32, index: u32 }

// A junction's spare nodes, and how many of its slots have been given out while the graph is built.
data Tree { first_spare: u32 = 0, used: u32 = 0 }

pub fn Graph.new(network: Network, boat: Boat, scale: Scale) -> Graph {
  var degrees = List.filled(network.junction_count, u32(0))
  for canal in network.canals {
    if canal.from == canal.to { continue }  // A loop is never worth taking.
    degrees[Int(canal.from)] += 1
    degrees[Int(canal.to)] += 1
  }

  node_count = degrees.size + degrees.sum(spares_needed)
  mean_seconds = network.canals.sum(canal => Int(canal.seconds)) / max(network.canals.size, 1)
  var graph = Graph {
    nodes: List.filled_by(node_count, node => lone_node(u32(node))),
    canals: List.filled(node_count, [no_canal; slot_count]),
    crossing_time: network.junction_count.isqrt() * mean_seconds * 8 / 5,
  }

  var trees = graph.link_spares(degrees)
  for index, canal in network.canals {
    if canal.from == canal.to { continue }
    from = trees[Int(canal.from)].next_slot(u32(canal.from))
    to = trees[Int(canal.to)].next_slot(u32(canal.to))
    graph.join(from, to, CanalId(index), u16(min(canal.seconds, u32(too_long))))
    graph.set_gates(from, to, canal, boat.passable_levels(canal, scale))
  }

  graph
}

// A spare node has four slots, and its link uses up two.
fn spares_needed(degree: u32) -> Int { max(Int(degree) - slot_count, 0).ceil_div(2) }

fn lone_node(node: u32) -> Node {
  Node { to: [node; slot_count], seconds: [0; slot_count], gates: [shut; slot_count] }
}

fn Graph.link_spares(edit self, degrees: [u32]) -> List<Tree> {
  var next_spare = u32(degrees.size)
  List.filled_by(degrees.size, junction => {
    var tree = Tree { first_spare: next_spare }
    for _ in 0..spares_needed(degrees[junction]) {
      @join(tree.next_slot(u32(junction)), Slot { node: next_spare, index: 0 }, no_canal, 0)
      next_spare += 1
    }

    tree
  })
}

// Gives out the junction's own slots, and then all but the first of each spare node's.
fn Tree.next_slot(edit self, junction: u32) -> Slot {
  @used += 1
  if @used <= slot_count { return Slot { node: junction, index: @used - 1 } }
  beyond = @used - 1 - slot_count
  Slot { node: @first_spare + beyond / (slot_count - 1), index: 1 + beyond % (slot_count - 1) }
}

fn Graph.join(edit self, a: Slot, b: Slot, id: CanalId, seconds: u16) {
  @longest_canal = max(@longest_canal, seconds)
  for (here, there) in [(a, b), (b, a)] {
    edit node = @nodes[here.node]
    node.to[here.index] = there.node
    node.seconds[here.index] = seconds
    node.gates[here.index] = span(0, 63)
    @canals[here.node][here.index] = id
  }
}

// Returns the nodes at the canal's ends.
pub fn Graph.set_levels(edit self, id: CanalId, canal: Canal, levels: Levels) -> (u32, u32) {
  require canal.from != canal.to

  (from, to) = (@slot_of(id, canal.from), @slot_of(id, canal.to))
  @set_gates(from, to, canal, levels)
  (from.node, to.node)
}

fn Graph.set_gates(edit self, from: Slot, to: Slot, canal: Canal, levels: Levels) {
  open = if levels == 0 { shut } else { span_of(levels) }
  @nodes[from.node].gates[from.index] = if canal.is_one_way { open | no_entry } else { open }
  @nodes[to.node].gates[to.index] = if canal.is_one_way { open | no_exit } else { open }
}

// A junction's first slot leads to its first spare node, if it has any, and the rest follow that.
fn Graph.slot_of(self, id: CanalId, end: JunctionId) -> Slot {
  var node = u32(end)
  loop {
    if @canals[node].find(id) is some(index) { return Slot { node, index: u32(index) } }
    node = if node == u32(end) { @nodes[node].to[0] } else { node + 1 }
  }
}

// Returns none for a link between a junction's own nodes.
pub fn Graph.canal_in(self, slot: Slot) -> CanalId? {
  id = @canals[slot.node][slot.index]
  if id == no_canal { none } else { id }
}
