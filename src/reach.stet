// Spreads words of levels outward from one junction, which runs sixty-four searches as one.
//
// It remembers which arc brought each level to each junction, so those arcs make a tree for each
// level. When a canal closes, only the branches beyond it are taken back and searched again.

import ./graph { Graph }
import ./levels { Levels, all_levels }
import ./worklist { Worklist }

pub type Reach {
  // For each junction, the levels at which it can be reached.
  pub readonly levels: List<Levels>,

  // For each arc, the levels at which it's part of the tree.
  carried: List<Levels>,

  // The junctions that may have levels to pass on, and those that may have passed on levels which
  // they no longer have. Both are empty between calls.
  gaining: Worklist,
  losing: Worklist,
}

pub fn Reach.new(graph: Graph, origin: u32) -> Reach {
  var reach = Reach {
    levels: List.filled(graph.junction_count(), Levels(0)),
    carried: List.filled(graph.arcs.size, Levels(0)),
    gaining: Worklist.new(graph.junction_count()),
    losing: Worklist.new(graph.junction_count()),
  }

  reach.levels[origin] = all_levels
  reach.gaining.push(origin)
  reach.spread(graph)
  reach
}

// Catches up with a change to the levels of a canal between two junctions.
pub fn Reach.repair(edit self, graph: Graph, a: u32, b: u32) {
  // The ends are each other's neighbors, so this also has `spread` try a canal that's reopened.
  @losing.push(a)
  @losing.push(b)

  // All that was lost has to be gone first, or a cut-off branch could be fed from its own leaves.
  @withdraw(graph)
  @spread(graph)
}

// Takes back the levels that each arc can no longer carry. Any neighbor of a junction that lost
// some may have another way to it, so they're all left for `spread` to try.
fn Reach.withdraw(edit self, graph: Graph) {
  while @losing.pop() is some(junction) {
    here = @levels[junction]
    for index in graph.starts[junction]..graph.starts[junction + 1] {
      arc = graph.arcs[index]
      lost = @carried[index] & ~(here & arc.levels)
      @carried[index] &= ~lost
      @levels[arc.to] &= ~lost
      @losing.push_if(lost != 0, arc.to)
      @gaining.push(arc.to)
    }
  }
}

// A junction is only queued again when it gains a level, which can happen at most 64 times.
fn Reach.spread(edit self, graph: Graph) {
  while @gaining.pop() is some(junction) {
    here = @levels[junction]
    for index in graph.starts[junction]..graph.starts[junction + 1] {
      arc = graph.arcs[index]
      gained = here & arc.levels & ~@levels[arc.to]
      @carried[index] |= gained
      @levels[arc.to] |= gained
      @gaining.push_if(gained != 0, arc.to)
    }
  }
}
