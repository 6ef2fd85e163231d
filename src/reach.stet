// Spreads words of levels outward from one junction, which runs sixty-four searches as one.
//
// It remembers which arc brought each level to each junction, so those arcs make a tree for each
// level. When a canal closes, only the branches beyond it are taken back and searched again.

import ./gate { levels_unless, no_exit }
import ./graph { Graph, slot_count }
import ./levels { Levels, all_levels }
import ./worklist { Worklist }

pub type Reach {
  // For each junction, the levels at which it can be reached.
  pub readonly levels: List<Levels>,

  // For each arc, the levels at which it's part of the tree.
  carried: List<Levels>,

  // The junctions that may have levels to pass on, and those that may have passed on levels which
  // they no longer have. Both are empty between calls.
  gaining: Worklist,
  losing: Worklist,
}

pub fn Reach.new(graph: Graph, origin: u32) -> Reach {
  var reach = Reach {
    levels: List.filled(graph.nodes.size, Levels(0)),
    carried: List.filled(slot_count * graph.nodes.size, Levels(0)),
    gaining: Worklist.new(graph.nodes.size),
    losing: Worklist.new(graph.nodes.size),
  }

  reach.levels[origin] = all_levels
  reach.gaining.push(origin)
  reach.spread(graph)
  reach
}

// Catches up with a change to the levels of a canal between two junctions.
pub fn Reach.repair(edit self, graph: Graph, a: u32, b: u32) {
  // The ends are each other's neighbors, so this also has `spread` try a canal that's reopened.
  @losing.push(a)
  @losing.push(b)

  // All that was lost has to be gone first, or a cut-off branch could be fed from its own leaves.
  @withdraw(graph)
  @spread(graph)
}

// Takes back the levels that each arc can no longer carry. Any neighbor of a junction that lost
// some may have another way to it, so they're all left for `spread` to try.
fn Reach.withdraw(edit self, graph: Graph) {
  while @losing.pop() is some(junction) {
    here = @levels[junction]
    node = graph.nodes[junction]
    for slot in 0..slot_count {
      (index, to) = (slot_count * Int(junction) + slot, node.to[slot])
      lost = @carried[index] & ~(here & levels_unless(node.gates[slot], no_exit))
      @carried[index] &= ~lost
      @levels[to] &= ~lost
      @losing.push_if(lost != 0, to)
      @gaining.push(to)
    }
  }
}

// A junction is only queued again when it gains a level, which can happen at most 64 times.
fn Reach.spread(edit self, graph: Graph) {
  while @gaining.pop() is some(junction) {
    here = @levels[junction]
    node = graph.nodes[junction]
    for slot in 0..slot_count {
      (index, to) = (slot_count * Int(junction) + slot, node.to[slot])
      gained = here & levels_unless(node.gates[slot], no_exit) & ~@levels[to]
      @carried[index] |= gained
      @levels[to] |= gained
      @gaining.push_if(gained != 0, to)
    }
  }
}
