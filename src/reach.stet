// Spreads words of levels outward from one junction, which runs sixty-four searches as one.

import ./graph { Graph }
import ./levels { Levels, all_levels }

pub type Reach {
  // For each junction, the levels at which it can be reached.
  pub readonly levels: List<Levels>,

  // The junctions that have gained levels and not yet passed them on.
  queue: Deque<u32>,
  is_queued: List<Bool>,
}

pub fn Reach.new(graph: Graph, origin: u32) -> Reach {
  var reach = Reach {
    levels: List.filled(graph.junction_count(), Levels(0)),
    queue: Deque(),
    is_queued: List.filled(graph.junction_count(), false),
  }

  reach.gain(origin, all_levels)
  reach.spread(graph)
  reach
}

fn Reach.gain(edit self, junction: u32, gained: Levels) {
  @levels[junction] |= gained
  if not replace(edit @is_queued[junction], true) { @queue.push_back(junction) }
}

// A junction is only queued when it gains a level, so this visits each at most 64 times.
fn Reach.spread(edit self, graph: Graph) {
  while @queue.pop_front() is some(junction) {
    @is_queued[junction] = false
    here = @levels[junction]
    for arc in graph.arcs[graph.starts[junction]..graph.starts[junction + 1]] {
      gained = here & arc.levels & ~@levels[arc.to]
      if gained != 0 { @gain(arc.to, gained) }
    }
  }
}
