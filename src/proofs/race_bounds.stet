// Why no way is quicker than a race's times.

part of race

// Whether a lane can't improve on the far end of any of the node's first so many slots.
spec fn is_relaxed(
  times: [Row],
  node: Node,
  needed: Span,
  barred: Gate,
  lane: Lane,
  at: Int,
  slots: Int,
) -> Bool {
  0 <= at < times.size and every slot in 0..min(slots, slot_count) {
    node.to[slot] < times.size
      and if admits(node.gates[slot], needed, barred) {
        times[node.to[slot]][lane] <= times[at][lane] + node.seconds[slot]
      }
  }
}

// Whether each time that has changed was offered by one node, through a slot that has the lane's
// span.
spec fn are_offers(
  times: [Row],
  before: [Row],
  from: u32,
  node: Node,
  needs: Row,
  barred: Gate,
) -> Bool {
  times.size == before.size and from < times.size and every at in 0..times.size {
    every lane in 0..lane_count {
      times[at][lane] == before[at][lane] or any slot in 0..slot_count {
        node.to[slot] == at
          and admits(node.gates[slot], needs[lane], barred)
          and times[at][lane] == before[from][lane] + node.seconds[slot]
      }
    }
  }
}

proof fn relaxing_is_real(
  times: [Row],
  before: [Row],
  graph: Graph,
  lanes: Lanes,
  start: u32,
  from: u32,
) {
  require graph.is_faithful(), from < graph.nodes.size, are_real(before, graph, lanes, start)
  require are_no_later(times, before),
    are_offers(times, before, from, graph.nodes[from], lanes.needs, no_exit)

  claim are_real(times, graph, lanes, start)

  node = graph.nodes[from]
  prove every slot in 0..slot_count {
    every lane in 0..lane_count {
      (needed, time) = (lanes.needs[lane], before[from][lane] + node.seconds[slot])
      if time < lanes.limits[lane]
          and is_span(needed)
          and admits(node.gates[slot], needed, no_exit) {
        graph.has_way(start, node.to[slot], needed, time)
      }
    }
  } by {
    way_leaves_by(graph, start, from, slot, lanes.needs[lane], before[from][lane])
  }
}

// The time that each lane has to beat, for it to be worth going on.
pub spec fn Lanes.to_beat(self, times: [Row], goal: Goal) -> Row {
  match goal {
    :each_lane(node) if node < times.size => times[node]
    :best_lane(node) if node < times.size => [@best_time(times[node]); lane_count]
    else => @limits
  }
}

// Whether the node needs no visit from any lane that gets there in under its time to beat.
spec fn is_done(
  times: [Row],
  nodes: [Node],
  lanes: Lanes,
  barred: Gate,
  to_beat: Row,
  latest: Row,
  at: Int,
) -> Bool {
  0 <= at < times.size and at < nodes.size and every lane in 0..lane_count {
    if times[at][lane] < to_beat[lane] {
      is_relaxed(times, nodes[at], lanes.needs[lane], barred, lane, at, slot_count)
        and (lanes.limits[lane] < no_limit or times[at][lane] < latest[lane])
    }
  }
}

spec fn are_no_later(times: [Row], before: [Row]) -> Bool {
  times.size == before.size and every node in 0..times.size {
    every lane in 0..lane_count { times[node][lane] <= before[node][lane] }
  }
}

spec fn is_at_most(low: Row, high: Row) -> Bool {
  every lane in 0..lane_count { low[lane] <= high[lane] }
}

// Whether no lane could improve on anything until it's been given a start.
spec fn Race.is_ready(self, graph: Graph) -> Bool {
  graph.is_faithful() and @times.size == graph.nodes.size and every at in 0..@times.size {
    is_at_most(@times[at], @lanes.limits)
      and is_done(@times, graph.nodes, @lanes, @barred, [no_limit; lane_count], [0; lane_count], at)
  }
}

// Whether the times are exact up to `to_beat`, and none saturated in a lane that has no limit.
pub spec fn Race.is_settled(self, graph: Graph, to_beat: Row) -> Bool {
  opaque

  graph.is_faithful()
    and @has_started()
    and @times.size == graph.nodes.size
    and every at in 0..@times.size {
      every lane in 0..lane_count {
        time = @times[at][lane]
        time <= @lanes.limits[lane]
          and if time < to_beat[lane] {
            is_relaxed(@times, graph.nodes[at], @lanes.needs[lane], @barred, lane, at, slot_count)
              and (@lanes.limits[lane] < no_limit or time + graph.longest_canal < no_limit)
          }
      }
    }
}

// Whether no boat can go between the race's start and a node in less, in the direction that the
// race is for.
pub spec fn Race.takes_at_least(self, graph: Graph, node: Int, needed: Span, bound: Int) -> Bool {
  if @barred == no_exit {
    graph.takes_at_least(@start, node, needed, bound)
  } else {
    graph.takes_at_least(node, @start, needed, bound)
  }
}

// A lane's time is a bound, and a lane with no limit that never got to a node shows that there's no
// way.
pub proof fn lane_is_bound(
  race: Race,
  graph: Graph,
  to_beat: Row,
  lane: Lane,
  node: Int,
  bound: Int,
) {
  require race.is_settled(graph, to_beat),
    is_span(race.lanes.needs[lane]),
    race.barred == no_exit or race.barred == no_entry
  require 0 <= node < race.times.size

  spec least = min(race.times[node][lane], to_beat[lane])

  require bound <= least or least == no_limit

  claim race.takes_at_least(graph, node, race.lanes.needs[lane], bound)

  (needed, cap, top) = (race.lanes.needs[lane], least, max(bound, least))

  if cap == 0 { return }
  if race.barred == no_exit {
    times_are_bounds(graph, needed, at => race.capped(lane, at, cap, top), race.start, node, bound)
  } else {
    times_left_are_bounds(
      graph,
      needed,
      at => race.capped(lane, at, cap, top),
      node,
      race.start,
      bound,
    )
  }
}

spec fn Race.capped(self, lane: Lane, node: Int, cap: Int, top: Int) -> Int {
  if 0 <= node < @times.size and @times[node][lane] < cap { @times[node][lane] } else { top }
}

// Whether the lane either has no guide, or has one that needed no more than it does.
spec fn Race.can_guide(
  self,
  lanes: Lanes,
  goal: u32,
  lane: Lane,
  guide: u16,
  trusted: u16,
) -> Bool {
  trusted == 0
    or (guide < lane_count
      and goal < @times.size
      and trusted == @times[goal][guide]
      and contains(lanes.needs[lane], @lanes.needs[guide])
      and lanes.limits[lane] < no_limit)
}

// Whether the race was forward from this start, with each lane exact up to its time at the goal.
pub spec fn Race.is_guide(self, graph: Graph, start: u32, goal: u32) -> Bool {
  @barred == no_exit
    and @start == start
    and goal < @times.size
    and @is_settled(graph, @times[goal])
    and @lanes.are_spans()
}

pub spec fn Lanes.are_spans(self) -> Bool {
  every needed in @needs { is_span(needed) }
}

// A guide's times leave no shortcut, so nor does what they leave of each limit.
proof fn guided_race_is_ready(
  race: Race,
  guide: Race,
  graph: Graph,
  goal: u32,
  guides: Row,
  trusted: Row,
) {
  require guide.is_guide(graph, guide.start, goal),
    race.lanes.are_spans(),
    race.barred == no_entry,
    race.times.size == guide.times.size
  require every lane in 0..lane_count {
    guide.can_guide(race.lanes, goal, lane, guides[lane], trusted[lane])
  }

  require every at in 0..race.times.size {
    every lane in 0..lane_count {
      race.times[at][lane] == max(
        race.lanes.limits[lane] - min(guide.times[at][guides[lane] % lane_count], trusted[lane]),
        0,
      )
    }
  }

  claim race.is_ready(graph)

  unfold guide.is_settled(graph, guide.times[goal])
  prove every at in 0..race.times.size {
    every lane in 0..lane_count {
      every slot in 0..slot_count {
        to = graph.nodes[at].to[slot]
        to < race.times.size
          and if admits(graph.nodes[at].gates[slot], race.lanes.needs[lane], no_entry) {
            race.times[to][lane] <= race.times[at][lane] + graph.nodes[at].seconds[slot]
          }
      }
    }
  } by {
    (far, needed) = (graph.nodes[at].to[slot], guide.lanes.needs[guides[lane] % lane_count])
    slot_is_true(graph, at, slot)
    has_way_back(graph, at, slot, needed)
    prove every back in 0..slot_count {
      if graph.is_way_back(at, slot, back, needed)
          and admits(graph.nodes[at].gates[slot], needed, no_entry) {
        graph.nodes[far].seconds[back] == graph.nodes[at].seconds[slot]
      }
    }
  }
}
