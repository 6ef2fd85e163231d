// The landings that can be reached on a moving tide.

part of planner

pub data Arrival { landing: Landing, time: Moment }

pub spec fn Planner.are_safe(
  self,
  arrivals: [Arrival],
  tides: TideTable,
  departure: Moment,
) -> Bool {
  every arrival in arrivals {
    @network.landings.has(arrival.landing)
      and @can_arrive(arrival.landing.junction, tides, departure, arrival.time)
  }
}

// Returns each landing to which `route` offers one at this departure, soonest first. That leaves
// out any that the boat couldn't get to before the table ends.
pub fn Planner.arrivals(self, tides: TideTable, departure: Moment) -> List<Arrival>
    fails PlanError {
  // There's a safe trip to each of them, which arrives at just that time.
  claim if succeeds { @are_safe(result, tides, departure) }

  @raced_arrivals(tides, departure) else @searched_arrivals(tides, departure)
}

// Returns none if it has to be left to a search, which also knows how to fail.
simd fn Planner.raced_arrivals(self, tides: TideTable, departure: Moment) -> List<Arrival>? {
  claim if result is some(arrivals) { @are_safe(arrivals, tides, departure) }

  if not @can_race(tides, departure) { return none }

  // `left` has positions in the network's list of landings, and `found` has seconds above those.
  var left = List.filled_by(@network.landings.size, position => u32(position)), found = List<u64>()
  found.reserve(left.size)

  var shortest = 0, longest = @graph.crossing_time
  while not left.is_empty() {
    invariant every key in found { @is_arrival_key(key, tides, departure) }

    var lanes = stages(tides, @scale, departure, shortest, longest, all_levels)
    if lanes.count == 0 { break }

    spec staged = lanes

    // The last lane runs on, to show which landings may yet be reached in a later stage.
    (limits, last) = (lanes.limits, lanes.count - 1)
    lanes.limits[last] = no_limit
    times = (try Race.run(@graph, lanes, u32(@origin), :everywhere)).times

    (shortest, longest) = (no_limit, 0)
    left.retain(position => {
      invariant every key in found { @is_arrival_key(key, tides, departure) }

      row = times[Int(@network.landings[position].junction)]
      in_time = bitmask_x16(lane => row[lane] < limits[lane])
      if in_time != 0 {
        spec (lane, junction) = (in_time.trailing_zeros(), @network.landings[position].junction)
        prove row[lane] < limits[lane] and is_stage(staged, lane, tides, @scale, departure)
        prove is_real(row[lane], @graph, lanes, u32(@origin), Int(junction), lane)
        proof graph_way_is_real(self, junction, lanes.needs[lane], row[lane])
        proof way_is_safe(self, junction, tides, departure, levels_in(lanes.needs[lane]), row[lane])
        found.push((u64(row[in_time.trailing_zeros()]) << 32) | position)
      }

      if in_time != 0 or row[last] == no_limit { return false }
      (shortest, longest) = (min(shortest, row[last]), max(longest, 2 * Int(row[last])))
      true
    })
  }

  sort_u64s(edit found)
  found.map(key => Arrival {
    landing: @network.landings[u32.wrap(key)],
    time: departure + Duration.from_seconds(Int(key >> 32)),
  })
}

fn Planner.searched_arrivals(self, tides: TideTable, departure: Moment) -> List<Arrival>
    fails PlanError {
  claim if succeeds { @are_safe(result, tides, departure) }

  // For each node that's a landing and hasn't been reached, its position among the landings.
  var unreached = List<Size?>.filled(@graph.nodes.size, none)
  for position, landing in @network.landings {
    invariant @are_positions(unreached)

    unreached[Int(landing.junction)] = position
  }

  var arrivals = List<Arrival>(), needed = @levels_during(tides, departure, 0)
  var search = Search.new(@graph, u32(@origin), span_of(needed))
  while search.next(@graph, @network) is some((junction, seconds)) {
    invariant @are_positions(unreached) and @are_safe(arrivals, tides, departure)
    invariant needed != 0
      and is_unbroken(needed)
      and search.is_right(@graph, u32(@origin), span_of(needed))

    position = unreached[junction] else continue
    met = @levels_during(tides, departure, seconds) catch :arrival_not_forecast { break }
    if has_all(needed, met) {
      prove tides.stays_in(@scale, needed, departure, seconds) by {
        unfold tides.stays_in(@scale, needed, departure, seconds)
      }

      proof graph_way_is_real(self, JunctionId(junction), span_of(needed), seconds)
      proof way_is_safe(self, JunctionId(junction), tides, departure, needed, seconds)
      unreached[junction] = none
      time = departure + Duration.from_seconds(seconds)
      arrivals.push(Arrival { landing: @network.landings[position], time })
    } else {
      // Every landing that's left is at least this far, so a trip to it meets these levels too.
      needed = met
      search = Search.new(@graph, u32(@origin), span_of(needed))
    }
  }

  arrivals
}
