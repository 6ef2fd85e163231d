// Why a race's times, and the steps that it retraces, are those of real ways.

part of race

// Whether each time that's under its lane's limit is that of a real way from the start.
pub spec fn are_real(times: [Row], graph: Graph, lanes: Lanes, start: u32) -> Bool {
  every node in 0..times.size {
    every lane in 0..lane_count { is_real(times[node][lane], graph, lanes, start, node, lane) }
  }
}

pub spec fn is_real(
  time: u16,
  graph: Graph,
  lanes: Lanes,
  start: u32,
  node: Int,
  lane: Lane,
) -> Bool {
  time == lanes.limits[lane]
    or (time < lanes.limits[lane]
      and if is_span(lanes.needs[lane]) { graph.has_way(start, node, lanes.needs[lane], time) })
}

pub spec fn Race.has_started(self) -> Bool {
  @start < @times.size and every lane in 0..lane_count { @times[@start][lane] == 0 }
}

// Whether the lane could have come to a node by this slot.
spec fn Race.came_by(self, nodes: [Node], lane: Lane, at: Int, slot: Int) -> Bool {
  0 <= at < nodes.size
    and at < @times.size
    and 0 <= slot < slot_count
    and nodes[at].to[slot] < @times.size
    and admits(nodes[at].gates[slot], @lanes.needs[lane], shut ^ @barred)
    and @times[nodes[at].to[slot]][lane] + nodes[at].seconds[slot] == @times[at][lane]
}

// The node that a retracing from the goal is at after so many steps.
spec fn node_after(nodes: [Node], steps: [Slot], goal: u32, count: Int) -> u32 {
  if not 0 < count <= steps.size { return goal }
  step = steps[count - 1]
  if step.node < nodes.size and step.index < slot_count {
    nodes[step.node].to[step.index]
  } else {
    goal
  }
}

// Whether the steps lead back from the goal to a node, as the lane came.
pub spec fn Race.is_trace(
  self,
  nodes: [Node],
  lane: Lane,
  steps: [Slot],
  goal: u32,
  end: u32,
) -> Bool {
  node_after(nodes, steps, goal, steps.size) == end and every done, step in steps {
    step.node == node_after(nodes, steps, goal, done)
      and @came_by(nodes, lane, step.node, step.index)
  }
}

// Whether every step's gate has all of the span's levels.
pub spec fn all_contain(nodes: [Node], steps: [Slot], span: Span) -> Bool {
  every step in steps {
    step.node < nodes.size
      and step.index < slot_count
      and low_of(nodes[step.node].gates[step.index]) <= low_of(span)
      and high_of(span) <= high_of(nodes[step.node].gates[step.index])
  }
}

// Whether a boat can go between the race's start and its goal, in the direction that the race is
// for.
pub spec fn Race.has_way(self, graph: Graph, goal: u32, needed: Span, seconds: Int) -> Bool {
  if @barred == no_exit {
    graph.has_way(@start, goal, needed, seconds)
  } else {
    graph.has_way(goal, @start, needed, seconds)
  }
}

spec fn Race.is_way(self, graph: Graph, lane: Lane, steps: [Slot], goal: u32, span: Span) -> Bool {
  graph.is_faithful()
    and @has_started()
    and (@barred == no_exit or @barred == no_entry)
    and is_span(span)
    and is_span(@lanes.needs[lane])
    and goal < @times.size
    and @times[goal][lane] < no_limit
    and @is_trace(graph.nodes, lane, steps, goal, @start)
    and all_contain(graph.nodes, steps, span)
}

proof fn step_is_true(
  race: Race,
  graph: Graph,
  lane: Lane,
  steps: [Slot],
  goal: u32,
  span: Span,
  done: Int,
) {
  require race.is_way(graph, lane, steps, goal, span), 0 <= done < steps.size
  decreases done

  spec step = steps[done]
  claim race.times[step.node][lane] < no_limit
  claim admits(graph.nodes[step.node].gates[step.index], span, shut ^ race.barred)
  claim graph.seconds_in(step.node, step.index) == graph.nodes[step.node].seconds[step.index]

  if done > 0 { step_is_true(race, graph, lane, steps, goal, span, done - 1) }
  slot_is_true(graph, step.node, step.index)
}

proof fn trace_leads_out(
  race: Race,
  graph: Graph,
  lane: Lane,
  steps: [Slot],
  goal: u32,
  span: Span,
  done: Int,
) {
  require race.is_way(graph, lane, steps, goal, span),
    race.barred == no_exit,
    0 <= done <= steps.size
  decreases steps.size - done

  spec at = node_after(graph.nodes, steps, goal, done)
  claim graph.has_way(race.start, at, span, race.times[at][lane])

  way_starts(graph, race.start, span)
  if done < steps.size {
    trace_leads_out(race, graph, lane, steps, goal, span, done + 1)
    step_is_true(race, graph, lane, steps, goal, span, done)
    way_enters_by(
      graph,
      race.start,
      at,
      steps[done].index,
      span,
      race.times[node_after(graph.nodes, steps, goal, done + 1)][lane],
    )
  }
}

proof fn trace_leads_in(
  race: Race,
  graph: Graph,
  lane: Lane,
  steps: [Slot],
  goal: u32,
  span: Span,
  done: Int,
) {
  require race.is_way(graph, lane, steps, goal, span),
    race.barred == no_entry,
    0 <= done <= steps.size
  decreases done

  spec at = node_after(graph.nodes, steps, goal, done)
  claim graph.has_way(goal, at, span, race.times[goal][lane] - race.times[at][lane])

  way_starts(graph, goal, span)
  if done > 0 {
    step = steps[done - 1]
    trace_leads_in(race, graph, lane, steps, goal, span, done - 1)
    step_is_true(race, graph, lane, steps, goal, span, done - 1)
    way_leaves_by(
      graph,
      goal,
      step.node,
      step.index,
      span,
      race.times[goal][lane] - race.times[step.node][lane],
    )
  }
}

proof fn trace_is_way(race: Race, graph: Graph, lane: Lane, steps: [Slot], goal: u32, span: Span) {
  require race.is_way(graph, lane, steps, goal, span)

  claim race.has_way(graph, goal, span, race.times[goal][lane])

  if race.barred == no_exit {
    trace_leads_out(race, graph, lane, steps, goal, span, 0)
  } else {
    trace_leads_in(race, graph, lane, steps, goal, span, steps.size)
  }
}

pub proof fn trace_takes_its_time(
  race: Race,
  graph: Graph,
  lane: Lane,
  steps: [Slot],
  goal: u32,
  done: Int,
) {
  require graph.is_faithful(),
    race.has_started(),
    race.barred == no_exit,
    is_span(race.lanes.needs[lane])
  require goal < race.times.size, race.times[goal][lane] < no_limit
  require race.is_trace(graph.nodes, lane, steps, goal, race.start), 0 <= done <= steps.size
  decreases done

  spec at = node_after(graph.nodes, steps, goal, done)
  claim at < race.times.size
    and graph.seconds_through(steps[..done]) == race.times[goal][lane] - race.times[at][lane]

  if done > 0 {
    trace_takes_its_time(race, graph, lane, steps, goal, done - 1)
    step_is_true(race, graph, lane, steps, goal, any_level, done - 1)
  }
}
