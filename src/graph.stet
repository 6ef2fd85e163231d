// A network as one boat sees it, packed into flat lists for the searches.

import ./boat { Boat }
import ./levels { Levels, Scale }
import ./network { Canal, CanalId, Network }

// One direction of a canal. Its twin is the other direction, which is how a junction finds the arcs
// that lead into it. So a one-way canal has both too, and the wrong way has no levels.
pub data Arc { levels: Levels, to: u32, twin: u32 }

// The arcs out of junction j are those from starts[j] up to starts[j + 1].
pub type Graph {
  pub readonly starts: List<u32>,
  pub readonly arcs: List<Arc>,

  // For each canal, its arc from `from` to `to`.
  forward_arcs: List<u32>,
}

pub fn Graph.new(network: Network, boat: Boat, scale: Scale) -> Graph {
  var starts = List.filled(network.junction_count + 1, u32(0))
  for canal in network.canals {
    starts[Int(canal.from)] += 1
    starts[Int(canal.to)] += 1
  }

  // Each entry is now where its junction's arcs end, and moves back to their start as they're
  // placed.
  for junction in 1..starts.size { starts[junction] += starts[junction - 1] }

  var graph = Graph {
    starts,
    arcs: List.filled(2 * network.canals.size, Arc { levels: 0, to: 0, twin: 0 }),
    forward_arcs: [],
  }

  for canal in network.canals { graph.place(canal, boat.passable_levels(canal, scale)) }
  graph
}

fn Graph.place(edit self, canal: Canal, levels: Levels) {
  @starts[Int(canal.from)] -= 1
  forward = @starts[Int(canal.from)]
  @starts[Int(canal.to)] -= 1
  backward = @starts[Int(canal.to)]

  backward_levels = if canal.is_one_way { 0 } else { levels }
  @arcs[forward] = Arc { levels, to: u32(canal.to), twin: backward }
  @arcs[backward] = Arc { levels: backward_levels, to: u32(canal.from), twin: forward }
  @forward_arcs.push(forward)
}

pub fn Graph.junction_count(self) -> Size { @starts.size - 1 }
