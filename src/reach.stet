// Spreads words of levels outward from one junction, which runs sixty-four searches as one.

import ./graph { Graph }
import ./levels { Levels, all_levels }
import ./worklist { Worklist }

pub type Reach {
  // For each junction, the levels at which it can be reached.
  pub readonly levels: List<Levels>,

  // The junctions that may have levels to pass on.
  gaining: Worklist,
}

pub fn Reach.new(graph: Graph, origin: u32) -> Reach {
  var reach = Reach {
    levels: List.filled(graph.junction_count(), Levels(0)),
    gaining: Worklist.new(graph.junction_count()),
  }

  reach.levels[origin] = all_levels
  reach.gaining.push(origin)
  reach.spread(graph)
  reach
}

// A junction is only queued again when it gains a level, which can happen at most 64 times.
fn Reach.spread(edit self, graph: Graph) {
  while @gaining.pop() is some(junction) {
    here = @levels[junction]
    for arc in graph.arcs[graph.starts[junction]..graph.starts[junction + 1]] {
      gained = here & arc.levels & ~@levels[arc.to]
      @levels[arc.to] |= gained
      @gaining.push_if(gained != 0, arc.to)
    }
  }
}
