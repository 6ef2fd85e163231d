// Dijkstra's search, over the canals that are passable throughout a span of levels. It answers
// what a race gives up on.

import ./gate { Span, admits, is_span, no_exit }
import ./graph { Graph, Slot, slot_count, slot_is_true, too_long, way_leaves_by, way_starts }
import ./network { Canal, CanalId, JunctionId, Network }

const unreached = Int.max_value()

// The quickest way to a node that's been found so far, and its last step.
data Label { seconds: Int, step: Slot }

data Visit { seconds: Int, node: u32 }

pub type Search { origin: u32, needed: Span, labels: List<Label>, visits: Heap<Visit> }

// Whether it's a search from this origin for this span, and has a real way behind each visit.
pub spec fn Search.is_sound(self, graph: Graph, origin: u32, needed: Span) -> Bool {
  graph.is_faithful()
    and @origin == origin
    and @needed == needed
    and is_span(needed)
    and every visit in @visits.items() {
      visit.seconds >= 0 and graph.has_way(origin, visit.node, needed, visit.seconds)
    }
}

pub fn Search.new(graph: Graph, origin: u32, needed: Span) -> Search {
  claim if graph.is_faithful() and is_span(needed) { result.is_sound(graph, origin, needed) } by {
    way_starts(graph, origin, needed)
  }

  labels =
    List.filled(graph.nodes.size, Label { seconds: unreached, step: Slot { node: 0, index: 0 } })
  var search = Search { origin, needed, labels, visits: Heap() }
  search.labels[origin].seconds = 0
  search.visits.push(Visit { seconds: 0, node: origin }, is_sooner)
  search
}

// Returns the next nearest node and the time it takes to get there, or none if no more can be
// reached.
pub fn Search.next(edit self, graph: Graph, network: Network) -> (u32, Int)? {
  spec is_sound =
    (old self).is_sound(graph, old @origin, old @needed) and graph.chart.canals == network.canals
  claim if is_sound { @is_sound(graph, old @origin, old @needed) }
  claim if is_sound and result is some((found, time)) {
    time >= 0 and graph.has_way(@origin, found, @needed, time)
  }

  loop {
    invariant if is_sound { @is_sound(graph, old @origin, old @needed) }

    Visit { seconds, node } = try @visits.pop(is_sooner)
    if seconds > @labels[node].seconds { continue }  // A quicker way was found since.

    here = graph.nodes[node]
    for slot in reverse 0..slot_count {
      invariant if is_sound { @is_sound(graph, old @origin, old @needed) }

      step = Slot { node, index: u32(slot) }
      var total = seconds + here.seconds[slot]
      if here.seconds[slot] == too_long and graph.canal_in(step) is some(id) {
        total = seconds + network.canal(id).seconds
      }

      to = here.to[slot]
      if admits(here.gates[slot], @needed, no_exit) & (total < @labels[to].seconds) {
        prove if is_sound { graph.has_way(@origin, to, @needed, total) } by {
          slot_is_true(graph, node, slot)
          way_leaves_by(graph, @origin, node, slot, @needed, seconds)
        }

        @labels[to] = Label { seconds: total, step }
        @visits.push(Visit { seconds: total, node: to }, is_sooner)
      }
    }

    return (node, seconds)
  }
}

// Searches until it gets to `destination`, and returns the slots of the quickest way, last first.
pub fn Search.steps_to(edit self, graph: Graph, network: Network, destination: u32) -> List<Slot>? {
  while (try @next(graph, network)).0 != destination {}

  var steps = List<Slot>(), node = destination
  while node != @origin {
    step = @labels[node].step
    steps.push(step)
    node = step.node
  }

  steps
}

fn is_sooner(a: Visit, b: Visit) -> Bool { a.seconds < b.seconds }
