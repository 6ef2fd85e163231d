// A network as one boat sees it, packed into flat lists for the searches.

import ./boat { Boat }
import ./levels { Levels, Scale }
import ./network { Canal, CanalId, Network }

// One direction of a canal. A one-way canal has both too, so that each end knows the other for a
// neighbor, but the wrong way has no levels.
pub data Arc { levels: Levels, to: u32, seconds: u32 }

// The arcs out of junction j are those from starts[j] up to starts[j + 1].
pub type Graph {
  pub readonly starts: List<u32>,
  pub readonly arcs: List<Arc>,
  pub readonly canal_of_arc: List<CanalId>,

  // For each canal, where its arcs are: first the one from `from` to `to`, and then the one back.
  arcs_of_canal: List<(u32, u32)>,
}

pub fn Graph.new(network: Network, boat: Boat, scale: Scale) -> Graph {
  var starts = List.filled(network.junction_count + 1, u32(0))
  for canal in network.canals {
    starts[Int(canal.from)] += 1
    starts[Int(canal.to)] += 1
  }

  // Each entry is now where its junction's arcs end, and moves back to their start as they're
  // placed.
  for junction in 1..starts.size { starts[junction] += starts[junction - 1] }

  var graph = Graph {
    starts,
    arcs: List.filled(2 * network.canals.size, Arc { levels: 0, to: 0, seconds: 0 }),
    canal_of_arc: List.filled(2 * network.canals.size, CanalId(0)),
    arcs_of_canal: [],
  }

  for index, canal in network.canals {
    graph.place(CanalId(index), canal)
    graph.set_levels(CanalId(index), canal, boat.passable_levels(canal, scale))
  }

  graph
}

fn Graph.place(edit self, id: CanalId, canal: Canal) {
  @starts[Int(canal.from)] -= 1
  forward = @starts[Int(canal.from)]
  @starts[Int(canal.to)] -= 1
  backward = @starts[Int(canal.to)]

  for (arc, to) in [(forward, canal.to), (backward, canal.from)] {
    @arcs[arc] = Arc { levels: 0, to: u32(to), seconds: canal.seconds }
    @canal_of_arc[arc] = id
  }

  @arcs_of_canal.push((forward, backward))
}

pub fn Graph.set_levels(edit self, id: CanalId, canal: Canal, levels: Levels) {
  (forward, backward) = @arcs_of_canal[Int(id)]
  @arcs[forward].levels = levels
  @arcs[backward].levels = if canal.is_one_way { 0 } else { levels }
}

pub fn Graph.junction_count(self) -> Size { @starts.size - 1 }
