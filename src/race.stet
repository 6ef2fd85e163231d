// Runs several searches side by side, one in each lane of a vector. Each lane needs its own span of
// levels, and finds the quickest times over the canals that have them.
//
// No order of visits suits every lane, so a node is visited again whenever any lane improves on it.
// In a city that comes to two or three visits, each far cheaper than a step of Dijkstra's search.

import masks { bitmask_x16 }
import cpu/simd512
import ./gate { admits, no_exit }
import ./graph { Graph, slot_count }

pub const lane_count = 16

pub type Row = [u16; lane_count]

pub const no_limit = u16.max_value()

// Some networks would need far more visits than this, and are left to Dijkstra's search.
const max_visits_per_node = 24

// A lane only looks for times that are under its limit.
pub data Lanes { count: Size = 0, needs: Row = [0; lane_count], limits: Row = [0; lane_count] }

pub fn Lanes.add(edit self, needed: u16, limit: u16) {
  @needs[@count] = needed
  @limits[@count] = limit
  @count += 1
}

pub fn Lanes.is_full(self) -> Bool { @count == lane_count }

// Returns each node's times. A lane that didn't get there has its limit. Returns none if the race
// was given up, because its times wouldn't fit in a lane or it was taking too long.
pub simd fn Lanes.race_everywhere(self, graph: Graph, start: u32) -> List<Row>? {
  simd512.enable()
  nodes = graph.nodes[..]
  var times = List.filled(nodes.size, @limits), is_queued = List.filled(nodes.size, false)
  var round = List.filled(nodes.size + 1, start), next_round = List.filled(nodes.size + 1, start)
  var count = 1, visits = 0, latest = [u16(0); lane_count]
  times[start] = [0; lane_count]
  while count > 0 {
    visits += count
    if visits > max_visits_per_node * nodes.size { return none }

    var next_count = 0
    for from in round[..count] {
      is_queued[from] = false
      here = times[from]
      node = nodes[from]
      for lane in 0..lane_count { latest[lane] = max(latest[lane], here[lane] +% 1) }
      for slot in 0..slot_count {
        to = node.to[slot]
        there = times[to]
        var best = [u16(0); lane_count]
        for lane in 0..lane_count {
          time = min(here[lane].saturating_add(node.seconds[slot]), there[lane])
          best[lane] = if admits(node.gates[slot], @needs[lane], no_exit) {
            time
          } else {
            there[lane]
          }
        }

        is_better = bitmask_x16(lane => best[lane] != there[lane]) != 0
        times[to] = best
        was_queued = is_queued[to]
        is_queued[to] = was_queued | is_better
        next_round[next_count] = to
        next_count += Int(is_better & (not was_queued))
      }
    }

    swap(edit round, edit next_round)
    count = next_count
  }

  if latest.any(time => Int(time) + graph.longest_canal > no_limit) { return none }
  times
}
