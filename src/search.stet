// Dijkstra's search, over the canals that are passable throughout a span of levels. It answers
// what a race gives up on.

part proofs/search

import ./gate { Span, admits, is_span, no_exit }
import ./graph {
  Graph, Slot, bound_is_implied, slot_count, slot_is_true, times_are_bounds, too_long,
  way_leaves_by, way_starts,
}
import ./network { Network }

pub const unreached = Int.max_value()

// The quickest way to a node that's been found so far, and its last step.
data Label { seconds: Int, step: Slot }

// A node that's waiting its turn, and the time of the way by which it was found.
data Candidate { seconds: Int, node: u32 }

pub type Search {
  pub readonly origin: u32,
  pub readonly needed: Span,
  labels: List<Label>,
  candidates: Heap<Candidate>,
}

pub fn Search.new(graph: Graph, origin: u32, needed: Span) -> Search {
  proved require graph.is_faithful() and is_span(needed)

  claim result.is_right(graph, origin, needed) by { way_starts(graph, origin, needed) }
  claim every node in 0..graph.nodes.size { result.is_ahead(node) }

  labels =
    List.filled(graph.nodes.size, Label { seconds: unreached, step: Slot { node: 0, index: 0 } })
  var search = Search { origin, needed, labels, candidates: Heap() }
  search.labels[origin].seconds = 0
  search.candidates.push(Candidate { seconds: 0, node: origin }, is_sooner)
  search
}

// Returns the next nearest node and the time it takes to get there, or none if no more can be
// reached.
pub fn Search.next(edit self, graph: Graph, network: Network) -> (u32, Int)? {
  proved require @is_right(graph, @origin, @needed) and graph.chart.canals == network.canals

  claim @is_right(graph, old @origin, old @needed)
  claim if result is some((found, time)) {
    graph.has_way(@origin, found, @needed, time)
      and found < @labels.size
      and 0 <= @labels[found].seconds <= time < unreached
  }

  claim every at in 0..graph.nodes.size {
    if (old self).is_ahead(at) {
      if result is some((found, time)) {
        graph.takes_at_least(@origin, at, @needed, time) and (at == found or @is_ahead(at))
      } else {
        graph.takes_at_least(@origin, at, @needed, unreached)
      }
    }
  }

  loop {
    invariant @is_right(graph, old @origin, old @needed)
    invariant every at in 0..graph.nodes.size {
      if (old self).is_ahead(at) { @is_ahead(at) }
    }

    spec before = self
    proof if @candidates.size == 0 { nothing_is_sooner(self, graph, unreached) }
    Candidate { seconds, node } = try @candidates.pop(is_sooner)
    prove every at in 0..graph.nodes.size {
      if before.is_ahead(at) {
        @is_ahead(at) or (at == node and seconds == @labels[node].seconds)
      }
    }

    if seconds > @labels[node].seconds { continue }  // A quicker way was found since.

    proof nothing_is_sooner(before, graph, seconds)
    @leave(graph, network, node, seconds)
    return (node, seconds)
  }
}

inline fn Search.leave(edit self, graph: Graph, network: Network, node: u32, seconds: Int) {
  proved require @is_sound(graph, @origin, @needed)
    and @has_labels(graph)
    and graph.chart.canals == network.canals
  proved require node < @labels.size
    and seconds == @labels[node].seconds
    and seconds < unreached
    and graph.has_way(@origin, node, @needed, seconds)
  proved require every at in 0..@labels.size {
    at == node or @is_ahead(at) or @is_behind(graph, at)
  }

  claim @is_right(graph, old @origin, old @needed) and @labels[node].seconds == seconds
  claim every at in 0..@labels.size {
    if (old self).is_ahead(at) { @is_ahead(at) }
  }

  here = graph.nodes[node]
  for slot in reverse 0..slot_count {
    invariant @is_sound(graph, old @origin, old @needed)
      and @has_labels(graph)
      and @labels[node].seconds == seconds

    invariant every at in 0..@labels.size { at == node or @is_ahead(at) or @is_behind(graph, at) }
    invariant every done in slot..slot_count { @has_left(graph, node, done) }

    step = Slot { node, index: u32(slot) }
    var total = seconds + here.seconds[slot]
    if here.seconds[slot] == too_long and graph.canal_in(step) is some(id) {
      total = seconds + network.canal(id).seconds
    }

    to = here.to[slot]
    proof slot_is_true(graph, node, slot)
    if admits(here.gates[slot], @needed, no_exit) & (total < @labels[to].seconds) {
      prove total == seconds + graph.seconds_in(node, slot)
      proof way_leaves_by(graph, @origin, node, slot, @needed, seconds)
      spec before = self
      @labels[to] = Label { seconds: total, step }
      @candidates.push(Candidate { seconds: total, node: to }, is_sooner)
      prove every at in 0..@labels.size {
        if at == to or before.is_ahead(at) { @is_ahead(at) }
      }
    }
  }
}

// Searches until it gets to `destination`, and returns the slots of the quickest way, last first.
pub fn Search.steps_to(edit self, graph: Graph, network: Network, destination: u32) -> List<Slot>? {
  proved require @is_right(graph, @origin, @needed) and graph.chart.canals == network.canals
  proved require destination < graph.nodes.size and @is_ahead(destination)

  claim graph.takes_at_least(
    old @origin,
    destination,
    old @needed,
    if result is some(way) { graph.seconds_through(way) } else { unreached },
  )

  spec var soonest = 0
  loop {
    invariant @is_right(graph, old @origin, old @needed) and @is_ahead(destination)

    nearest = try @next(graph, network)
    spec soonest = nearest.1
    if nearest.0 == destination { break }
  }

  var steps = List<Slot>(), node = destination
  while node != @origin {
    invariant node < @labels.size
      and graph.seconds_through(steps) >= 0
      and graph.seconds_through(steps) + @labels[node].seconds <= soonest

    step = @labels[node].step
    steps.push(step)
    node = step.node
  }

  proof bound_is_implied(
    graph,
    @origin,
    destination,
    @needed,
    soonest,
    @needed,
    graph.seconds_through(steps),
  )
  steps
}

fn is_sooner(a: Candidate, b: Candidate) -> Bool { a.seconds < b.seconds }
