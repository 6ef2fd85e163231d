// How a search shows that no way is quicker than the one it found.

part of graph

// Whether the legs join up, and each is a loop or a canal that has the span.
pub spec fn Graph.admits_way(self, legs: [Leg], from: Int, to: Int, needed: Span) -> Bool {
  joins(@chart.canals, legs, @owner(from), @owner(to)) and every leg in legs {
    id = Int(leg.canal)
    @chart.canals[id].from == @chart.canals[id].to
      or (id < @chart.words.size
        and @chart.words[id] != 0
        and contains(span_of(@chart.words[id]), needed))
  }
}

// Whether no way for the span, from one node's junction to another's, is quicker than `bound`.
pub spec fn Graph.takes_at_least(self, from: Int, to: Int, needed: Span, bound: Int) -> Bool {
  opaque

  every course: Course {
    if @admits_way(course.legs, from, to, needed) {
      seconds_along(@chart.canals, course.legs) >= bound
    }
  }
}

// Whether no slot that has the span, and lacks the flag, is a shortcut to the time at its far end.
pub spec fn Graph.has_no_shortcut(self, needed: Span, flag: Gate, time_at: fn(Int) -> Int) -> Bool {
  every node in 0..@nodes.size {
    every index in 0..slot_count {
      if admits(@nodes[node].gates[index], needed, flag) {
        time_at(@nodes[node].to[index]) <= time_at(node) + @seconds_in(node, index)
      }
    }
  }
}

pub proof fn bound_is_implied(
  graph: Graph,
  from: Int,
  to: Int,
  narrow: Span,
  bound: Int,
  wide: Span,
  lower: Int,
) {
  require is_span(narrow), is_span(wide), contains(wide, narrow)
  require lower <= 0 or (lower <= bound and graph.takes_at_least(from, to, narrow, bound))

  claim graph.takes_at_least(from, to, wide, lower)
}

proof fn spare_has_same_time(graph: Graph, needed: Span, time_at: fn(Int) -> Int, node: Int) {
  require graph.is_faithful(),
    is_span(needed),
    graph.has_no_shortcut(needed, no_exit, time_at),
    0 <= node < graph.nodes.size
  decreases node

  claim time_at(node) == time_at(Int(graph.owners[node]))

  if node >= graph.chart.junction_count {
    has_way_back(graph, node, 0, needed)
    spare_has_same_time(graph, needed, time_at, graph.nodes[node].to[0])
  }
}

proof fn canal_is_no_shortcut(
  graph: Graph,
  needed: Span,
  time_at: fn(Int) -> Int,
  id: Int,
  from: JunctionId,
  to: JunctionId,
) {
  require graph.is_faithful(), is_span(needed), graph.has_no_shortcut(needed, no_exit, time_at)
  require 0 <= id < graph.chart.canals.size, from != to, runs(graph.chart.canals[id], from, to)
  require graph.chart.words[id] != 0, contains(span_of(graph.chart.words[id]), needed)

  claim time_at(Int(to)) <= time_at(Int(from)) + graph.chart.canals[id].seconds

  ends = graph.ends[id]
  (near, far) = if from == graph.chart.canals[id].from {
    (ends.from, ends.to)
  } else {
    (ends.to, ends.from)
  }

  prove graph.is_laid(id)
  prove admits(graph.nodes[near.node].gates[near.index], needed, no_exit)
  spare_has_same_time(graph, needed, time_at, near.node)
  spare_has_same_time(graph, needed, time_at, far.node)
}

proof fn way_is_no_shortcut(
  graph: Graph,
  needed: Span,
  time_at: fn(Int) -> Int,
  legs: [Leg],
  from: Int,
  to: Int,
  count: Int,
) {
  require graph.is_faithful(), is_span(needed), graph.has_no_shortcut(needed, no_exit, time_at)
  require graph.admits_way(legs, from, to, needed), 0 <= count <= legs.size
  decreases count

  spec (start, here) = (graph.owner(from), place_after(legs, graph.owner(from), count))
  claim time_at(Int(here)) <= time_at(Int(start)) + seconds_along(graph.chart.canals, legs[..count])

  if count > 0 {
    way_is_no_shortcut(graph, needed, time_at, legs, from, to, count - 1)
    last = place_after(legs, start, count - 1)
    if last != here {
      canal_is_no_shortcut(graph, needed, time_at, Int(legs[count - 1].canal), last, here)
    }
  }
}

pub proof fn times_are_bounds(
  graph: Graph,
  needed: Span,
  time_at: fn(Int) -> Int,
  from: Int,
  to: Int,
  bound: Int,
) {
  require graph.is_faithful(), is_span(needed), graph.has_no_shortcut(needed, no_exit, time_at)
  require 0 <= from < graph.nodes.size,
    0 <= to < graph.nodes.size,
    bound <= time_at(to) - time_at(from)

  claim graph.takes_at_least(from, to, needed, bound)

  spare_has_same_time(graph, needed, time_at, from)
  prove every course: Course {
    if graph.admits_way(course.legs, from, to, needed) {
      seconds_along(graph.chart.canals, course.legs) >= bound
    }
  } by {
    way_is_no_shortcut(graph, needed, time_at, course.legs, from, to, course.legs.size)
  }
}

// The same, of times that count back from the destination.
pub proof fn times_left_are_bounds(
  graph: Graph,
  needed: Span,
  time_left: fn(Int) -> Int,
  from: Int,
  to: Int,
  bound: Int,
) {
  require graph.is_faithful(), is_span(needed), graph.has_no_shortcut(needed, no_entry, time_left)
  require 0 <= from < graph.nodes.size,
    0 <= to < graph.nodes.size,
    bound <= time_left(from) - time_left(to)

  claim graph.takes_at_least(from, to, needed, bound)

  prove every node in 0..graph.nodes.size {
    every index in 0..slot_count {
      if admits(graph.nodes[node].gates[index], needed, no_exit) {
        time_left(node) <= time_left(graph.nodes[node].to[index]) + graph.seconds_in(node, index)
      }
    }
  } by {
    has_way_back(graph, node, index, needed)
  }

  times_are_bounds(graph, needed, node => -time_left(node), from, to, bound)
}

pub spec fn Graph.seconds_through(self, steps: [Slot]) -> Int {
  steps.sum(step => @seconds_in(step.node, step.index))
}
