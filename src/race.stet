// Runs several searches side by side, one in each lane of a vector. Each lane needs its own span of
// levels, and finds the quickest times over the canals that have them.
//
// No order of visits suits every lane, so a node is visited again whenever any lane improves on it.
// In a city that comes to one or two visits, each far cheaper than a step of Dijkstra's search.

part proofs/race, proofs/race_bounds

import masks { bitmask_x16 }
import cpu/simd512
import ./gate {
  Gate, Span, admits, any_level, contains, high_of, is_span, low_of, no_entry, no_exit, shut, span,
}
import ./graph {
  Graph, Node, Slot, has_way_back, slot_count, slot_is_true, times_are_bounds,
  times_left_are_bounds, way_enters_by, way_leaves_by, way_starts,
}
import ./levels { Level }
import ./rounds { Rounds }

pub const lane_count = 16

pub type Lane = Int where 0 <= it < lane_count
pub type Row = [u16; lane_count]

pub const no_limit = u16.max_value()

// Some networks would need far more visits than this, and are left to Dijkstra's search.
const max_visits_per_node = 12

// A lane only looks for times that are under its limit.
pub data Lanes { count: Size = 0, needs: Row = [0; lane_count], limits: Row = [0; lane_count] }

pub fn Lanes.add(edit self, needed: Span, limit: u16) {
  @needs[@count] = needed
  @limits[@count] = limit
  @count += 1
}

pub fn Lanes.is_full(self) -> Bool { @count == lane_count }

// Returns the least of the times that are under their limits, or `no_limit` if none is.
pub inline fn Lanes.best_time(self, times: Row) -> u16 {
  claim every lane in 0..lane_count {
    if times[lane] < @limits[lane] { result <= times[lane] }
  }

  claim result == no_limit
    or any lane in 0..lane_count { times[lane] < @limits[lane] and result == times[lane] }

  var best = no_limit
  for lane in 0..lane_count {
    best = min(best, if times[lane] < @limits[lane] { times[lane] } else { no_limit })
  }

  best
}

// Which times have to be exact: every node's, each lane's at one node, or just the best of those.
pub type Goal = everywhere | each_lane(u32) | best_lane(u32)

pub type Race {
  pub readonly start: u32,

  // `no_exit` if it runs the way that boats go, and `no_entry` if it runs back from a destination.
  pub readonly barred: Gate,
  pub readonly lanes: Lanes,

  // Each node's times. Where a lane didn't get there, it has the time that it had to beat.
  pub readonly times: List<Row>,
}

inline fn row(lane_value: fn(Lane) -> u16) -> Row {
  var values = [u16(0); lane_count]
  for lane in 0..lane_count { values[lane] = lane_value(lane) }
  values
}

// Returns none if the race was given up, because its times wouldn't fit in a lane or it was taking
// too long.
pub simd fn Race.run(graph: Graph, lanes: Lanes, start: u32, goal: Goal) -> Race? {
  claim if result is some(won) {
    won.start == start and won.lanes == lanes and won.barred == no_exit and won.has_started()
  }

  claim if graph.is_faithful() and result is some(won) { are_real(won.times, graph, lanes, start) }

  claim if graph.is_faithful() and result is some(won) {
    won.times.size == graph.nodes.size and won.is_settled(graph, lanes.to_beat(won.times, goal))
  }

  times = List.filled(graph.nodes.size, lanes.limits)
  var race = Race { start, barred: no_exit, lanes, times }
  if race.settle(graph, goal) { race } else { none }
}

// Races other lanes back from this race's goal. One that has a limit is guided by a lane of this
// race that needed no more than it does, and only visits nodes from which it could finish in time.
pub simd fn Race.run_back(self, graph: Graph, lanes: Lanes, goal: u32) -> Race? {
  claim if result is some(won) {
    won.start == goal and won.lanes == lanes and won.barred == no_entry and won.has_started()
  }

  claim if @is_guide(graph, @start, goal) and lanes.are_spans() and result is some(won) {
    @start < won.times.size and won.is_settled(graph, won.times[@start])
  }

  simd512.enable()

  // A guide's times are only known to be exact up to its own time at the goal.
  var guides = [u16(0); lane_count], trusted = [u16(0); lane_count]
  for guide in 0..@lanes.count {
    invariant every lane in 0..lane_count {
      @can_guide(lanes, goal, lane, guides[lane], trusted[lane])
    }

    (needed, time) = (@lanes.needs[guide], @times[goal][guide])
    for lane in 0..lane_count {
      invariant every each in 0..lane_count {
        @can_guide(lanes, goal, each, guides[each], trusted[each])
      }

      can_follow = contains(lanes.needs[lane], needed) & (lanes.limits[lane] < no_limit)
      is_better = can_follow & (time > trusted[lane])
      guides[lane] = if is_better { u16(guide) } else { guides[lane] }
      trusted[lane] = if is_better { time } else { trusted[lane] }
    }
  }

  limits = row(lane => lanes.limits[lane])
  times = @times.map(known => {
    left = row(lane => known[lane])
    row(lane => limits[lane].saturating_sub(min(left[guides[lane] % lane_count], trusted[lane])))
  })

  var race = Race { start: goal, barred: no_entry, lanes, times }
  proof if @is_guide(graph, @start, goal) and lanes.are_spans() {
    guided_race_is_ready(race, self, graph, goal, guides, trusted)
  }

  if race.settle(graph, :each_lane(@start)) { race } else { none }
}

simd fn Race.settle(edit self, graph: Graph, goal: Goal) -> Bool {
  spec is_sound = graph.is_faithful()
    and old @barred == no_exit
    and old @times.size == graph.nodes.size
    and are_real(old @times, graph, old @lanes, old @start)
  spec is_ready = (old self).is_ready(graph)

  claim @has_started() and @start == old @start and @lanes == old @lanes and @barred == old @barred
  claim @times.size == old @times.size
  claim if is_sound { are_real(@times, graph, @lanes, @start) }
  claim if is_ready and result { @is_settled(graph, @lanes.to_beat(@times, goal)) }

  simd512.enable()
  nodes = graph.nodes[..]
  edit times = @times[..nodes.size]
  times[@start] = [0; lane_count]
  spec started = times
  prove every lane in 0..lane_count { graph.has_way(@start, @start, @lanes.needs[lane], 0) } by {
    way_starts(graph, @start, @lanes.needs[lane])
  }

  // `latest` is one more than each lane's latest time so far, with `no_limit` wrapping round to 0.
  var rounds = Rounds.new(nodes.size, @start), visits = 0, latest = [u16(0); lane_count]
  needs = row(lane => @lanes.needs[lane])
  barred = @barred
  while rounds.size > 0 {
    invariant rounds.forgets_none(nodes.size) and are_no_later(times, started)

    // Every time is that of a real way, and only a node that's due could improve on any.
    invariant if is_sound { are_real(times, graph, @lanes, @start) }
    invariant if is_ready {
      every at in 0..nodes.size {
        rounds.is_due(at)
          or is_done(times, nodes, @lanes, barred, @lanes.to_beat(times, goal), latest, at)
      }
    }

    visits += rounds.size
    if visits > max_visits_per_node * nodes.size { return false }

    to_beat = match goal {
      :everywhere => @lanes.limits
      :each_lane(node) => times[node]
      :best_lane(node) => [@lanes.best_time(times[node]); lane_count]
    }

    rounds.visit(nodes, (from, node) => {
      invariant if is_ready {
        every at in 0..nodes.size {
          rounds.is_due(at) or is_done(times, nodes, @lanes, barred, to_beat, latest, at)
        }
      }

      spec before = times
      is_improved = relax(edit times, edit latest, from, node, needs, barred, to_beat)
      proof if is_sound { relaxing_is_real(times, before, graph, @lanes, @start, from) }
      is_improved
    })

    prove is_at_most(@lanes.to_beat(times, goal), to_beat)
  }

  // A sum that saturated would have been taken for a shut canal.
  latest.all(time => Int(time) + graph.longest_canal <= no_limit)
}

// Offers a node's times to its neighbors, and returns which of them it has improved on.
inline fn relax(
  edit times: [Row],
  edit latest: Row,
  from: u32,
  node: Node,
  needs: Row,
  barred: Gate,
  to_beat: Row,
) -> [Bool; slot_count] {
  claim from < times.size and times[from] == (old times)[from]
  claim are_no_later(times, old times) and are_offers(times, old times, from, node, needs, barred)
  claim every at in 0..times.size {
    times[at] == (old times)[at]
      or any slot in 0..slot_count { result[slot] and node.to[slot] == at }
  }

  claim is_at_most(old latest, latest) and every lane in 0..lane_count {
    if times[from][lane] < to_beat[lane] {
      times[from][lane] < latest[lane]
        and is_relaxed(times, node, needs[lane], barred, lane, from, slot_count)
    }
  }

  here = row(lane => if times[from][lane] < to_beat[lane] { times[from][lane] } else { no_limit })
  for lane in 0..lane_count { latest[lane] = max(latest[lane], here[lane] +% 1) }

  var is_improved = [false; slot_count]
  for slot in 0..slot_count {
    invariant times[from] == (old times)[from]
    invariant are_no_later(times, old times)
      and are_offers(times, old times, from, node, needs, barred)
    invariant every at in 0..times.size {
      times[at] == (old times)[at]
        or any done in 0..slot { is_improved[done] and node.to[done] == at }
    }

    invariant every lane in 0..lane_count {
      if times[from][lane] < to_beat[lane] {
        is_relaxed(times, node, needs[lane], barred, lane, from, slot)
      }
    }

    there = times[node.to[slot]]
    offered = row(lane => {
      time = here[lane].saturating_add(node.seconds[slot])
      if admits(node.gates[slot], needs[lane], barred) { time } else { no_limit }
    })

    is_improved[slot] = bitmask_x16(lane => offered[lane] < there[lane]) != 0
    prove every lane in 0..lane_count {
      if offered[lane] < there[lane] { is_improved[slot] }
    }

    spec before = times
    times[node.to[slot]] = row(lane => min(offered[lane], there[lane]))
    prove is_improved[slot] or times[node.to[slot]] == before[node.to[slot]]
    prove are_no_later(times, before) and times[from] == before[from]
    prove every lane in 0..lane_count {
      if times[from][lane] < to_beat[lane] and admits(node.gates[slot], needs[lane], barred) {
        times[node.to[slot]][lane] <= times[from][lane] + node.seconds[slot]
      }
    }
  }

  is_improved
}

// Returns the first of the lanes that got to a node soonest, if any did.
pub fn Race.winner_at(self, node: u32) -> Lane? {
  best = @lanes.best_time(@times[node])
  for lane in 0..lane_count {
    if @times[node][lane] == best and best < @lanes.limits[lane] { return lane }
  }

  none
}

// Retraces a lane's quickest way, from a goal that it got to back to the start. Where two ways tie,
// it takes the longer canal, as Dijkstra's search does.
pub fn Race.retrace(self, graph: Graph, lane: Lane, goal: u32) -> List<Slot> {
  claim @is_trace(graph.nodes, lane, result, goal, @start)

  var steps = List<Slot>(), at = goal, tried = Set<u32>()
  steps.reserve(64)
  loop {
    at = @retrace_timed_canals(graph.nodes, lane, at, edit steps, proof_only(goal))
    if at == @start { return steps }

    // Only canals that take no time lead here. They may run in a circle, so this has to explore.
    tried.add(at)
    node = graph.nodes[at]
    untried = [0, 1, 2, 3].find_where(slot => {
      @rank(node, at, slot, lane) != 0 and not tried.has(node.to[slot])
    })

    if untried is some(slot) {
      steps.push(Slot { node: at, index: u32(slot) })
      at = node.to[slot]
    } else {
      at = (steps.pop() else panic("the lane came from the start")).node
    }
  }
}

// Returns all the levels at which a lane's way to the goal is passable.
pub fn Race.span_of_way(self, graph: Graph, lane: Lane, goal: u32) -> Span {
  proved require graph.is_faithful()
    and @has_started()
    and (@barred == no_exit or @barred == no_entry)
  proved require is_span(@lanes.needs[lane])
    and goal < @times.size
    and @times[goal][lane] < no_limit

  claim is_span(result) and @has_way(graph, goal, result, @times[goal][lane])

  var low: Level = 0, high: Level = 63
  steps = @retrace(graph, lane, goal)
  for step in steps {
    gate = graph.nodes[step.node].gates[step.index]
    (low, high) = (max(low, low_of(gate)), min(high, high_of(gate)))
  }

  proof trace_is_way(self, graph, lane, steps, goal, span(low, high))
  span(low, high)
}

// Goes back for as long as the lane came by a canal that takes some time, and returns where it
// stopped.
fn Race.retrace_timed_canals(
  self,
  nodes: [Node],
  lane: Lane,
  from: u32,
  edit steps: List<Slot>,
  goal: ProofOnly<u32>,
) -> u32 {
  proved require @is_trace(nodes, lane, steps, goal, from)

  claim @is_trace(nodes, lane, steps, goal, result)

  var at = from
  loop {
    node = nodes[at]
    best = max(
      max(@rank(node, at, 0, lane), @rank(node, at, 1, lane)),
      max(@rank(node, at, 2, lane), @rank(node, at, 3, lane)),
    )

    if best >> 40 == 0 { return at }
    steps.push(Slot { node: at, index: u8.wrap(best >> 32) - 1 })
    at = u32.wrap(best)
  }
}

// Returns 0 unless the lane could have come to a node by this slot. Otherwise it has, from the top,
// the slot's seconds, its number counting from 1, and the node that it leads to.
inline fn Race.rank(self, node: Node, at: u32, slot: Int, lane: Lane) -> u64 {
  claim result == 0
    or (admits(node.gates[slot], @lanes.needs[lane], shut ^ @barred)
      and @times[node.to[slot]][lane] + node.seconds[slot] == @times[at][lane]
      and u8.wrap(result >> 32) == slot + 1
      and u32.wrap(result) == node.to[slot])

  is_open = admits(node.gates[slot], @lanes.needs[lane], shut ^ @barred)
  is_on_time = Int(@times[node.to[slot]][lane]) == Int(@times[at][lane]) - node.seconds[slot]
  rank = (u64(node.seconds[slot]) << 40) | (u64(slot + 1) << 32) | node.to[slot]
  rank & (u64(0) -% u64(is_open & is_on_time))
}
