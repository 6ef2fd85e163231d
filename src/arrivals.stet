// The landings that can be reached on a moving tide.

part of planner

pub data Arrival { landing: Landing, time: Moment }

// Returns each landing to which `route` offers one at this departure, soonest first. That leaves
// out any that the boat couldn't get to before the table ends.
pub fn Planner.arrivals(self, tides: TideTable, departure: Moment) -> List<Arrival>
    fails PlanError {
  // There's a safe trip to each of them, which arrives at just that time.
  claim if succeeds { @are_safe(result, tides, departure) }

  // No landing that has a safe trip is left out, and none has a quicker one.
  claim if succeeds { @are_soonest(result, tides, departure) }

  claim if tides.is_on(@scale) and tides.start() <= departure <= tides.end() { succeeds }

  // A departure that isn't forecast is never taken for one with no arrivals.
  claim (fails :departure_not_forecast) == not tides.start() <= departure <= tides.end()
  claim if fails :off_scale(water) { @is_off_scale(tides, water) }
  claim never fails :arrival_not_forecast

  @raced_arrivals(tides, departure) else @searched_arrivals(tides, departure)
}

// Returns none if it has to be left to a search, which also knows how to fail.
simd fn Planner.raced_arrivals(self, tides: TideTable, departure: Moment) -> List<Arrival>? {
  claim if result is some(arrivals) {
    @are_safe(arrivals, tides, departure) and @are_soonest(arrivals, tides, departure)
  }

  if not @can_race(tides, departure) { return none }

  // `left` has positions in the network's list of landings, and `found` has seconds above those.
  var left = List.filled_by(@network.landings.size, position => u32(position)), found = List<u64>()
  found.reserve(left.size)

  var shortest = 0, longest = @graph.crossing_time
  while not left.is_empty() {
    invariant every key in found { @is_arrival_key(key, tides, departure) }
    invariant @are_beyond(left, tides, departure, shortest)
    invariant every position in 0..@network.landings.size {
      @is_keyed(found, position, tides, departure) or is_among(left, position)
    }

    var lanes = stages(tides, @scale, departure, shortest, longest, all_levels)
    if lanes.count == 0 {
      prove every position in 0..@network.landings.size {
        @is_keyed(found, position, tides, departure)
      }

      break
    }

    spec staged = lanes

    // The last lane runs on, to show which landings may yet be reached in a later stage.
    (limits, last) = (lanes.limits, lanes.count - 1)
    lanes.limits[last] = no_limit
    race = try Race.run(@graph, lanes, u32(@origin), :everywhere)

    spec least = shortest
    (shortest, longest) = (no_limit, 0)
    waiting = left.take()
    for done, position in waiting {
      invariant @are_beyond(left, tides, departure, shortest)
      invariant every other in 0..@network.landings.size {
        @is_keyed(found, other, tides, departure)
          or is_among(left, other)
          or is_among(waiting[done..], other)
      }

      junction = @network.landings[position].junction
      row = race.times[Int(junction)]
      in_time = bitmask_x16(lane => row[lane] < limits[lane])
      spec earlier = found
      if in_time != 0 {
        first = in_time.trailing_zeros()
        proof first_in_time_is_bound(self, junction, tides, departure, staged, race, least, first)
        proof lane_is_safe(self, junction, tides, departure, staged, race, first)
        found.push((u64(row[first]) << 32) | position)
        prove u32.wrap(found[earlier.size]) == position and found[earlier.size] >> 32 == row[first]
        continue
      }

      proof first_in_time_is_bound(self, junction, tides, departure, staged, race, least, last)
      if row[last] == no_limit { continue }
      (shortest, longest) = (min(shortest, row[last]), max(longest, 2 * Int(row[last])))
      left.push(position)
    }
  }

  sort_u64s(edit found)
  arrivals = found.map(key => Arrival {
    landing: @network.landings[u32.wrap(key)],
    time: departure + Duration.from_seconds(Int(key >> 32)),
  })

  proof keys_are_soonest(self, found, arrivals, tides, departure)
  arrivals
}

fn Planner.searched_arrivals(self, tides: TideTable, departure: Moment) -> List<Arrival>
    fails PlanError {
  claim if succeeds {
    @are_safe(result, tides, departure) and @are_soonest(result, tides, departure)
  }

  claim if tides.is_on(@scale) and tides.start() <= departure <= tides.end() { succeeds }

  // For each node that's a landing and hasn't been reached, its position among the landings.
  var pending = List<Size?>.filled(@graph.nodes.size, none)
  for position, landing in @network.landings {
    invariant @are_positions(pending)
    invariant every earlier in 0..position {
      Int(@network.landings[earlier].junction) < pending.size
        and pending[Int(@network.landings[earlier].junction)] == earlier
    }

    pending[Int(landing.junction)] = position
  }

  var arrivals = List<Arrival>(), needed = @levels_during(tides, departure, 0)
  var search = Search.new(@graph, u32(@origin), span_of(needed))
  spec var least = 0
  loop {
    invariant @are_positions(pending)
      and @are_safe(arrivals, tides, departure)
      and pending.size == @graph.nodes.size
    invariant needed != 0
      and is_unbroken(needed)
      and search.is_right(@graph, u32(@origin), span_of(needed))
    invariant tides.meets(@scale, span_of(needed), departure, least)
    invariant every landing in @network.landings {
      if pending[Int(landing.junction)] is none {
        @is_answered(arrivals, landing, tides, departure)
      } else {
        search.is_ahead(Int(landing.junction))
          and @takes_at_least(landing.junction, tides, departure, least)
      }
    }

    nearest = search.next(@graph, @network)
    spec bound = if nearest is some((_, time)) { time } else { unreached }
    prove every landing in @network.landings {
      if pending[Int(landing.junction)] is not none {
        @takes_at_least(landing.junction, tides, departure, bound)
      }
    } by {
      bound_rises(self, landing.junction, tides, departure, least, span_of(needed), bound)
    }

    prove every landing in @network.landings {
      every time: Moment {
        if pending[Int(landing.junction)] is not none
            and @can_arrive(landing.junction, tides, departure, time) {
          bound < forever
            and time >= departure + Duration.from_seconds(bound)
            and not is_beyond(tides, @scale, departure, bound)
        }
      }
    } by {
      none_is_sooner(self, landing.junction, tides, departure, bound)
    }

    (junction, seconds) = nearest else break
    position = pending[junction] else continue
    met = @levels_during(tides, departure, seconds) catch :arrival_not_forecast { break }
    if has_all(needed, met) {
      prove tides.stays_in(@scale, needed, departure, seconds) by {
        unfold tides.stays_in(@scale, needed, departure, seconds)
      }

      proof graph_way_is_real(self, JunctionId(junction), span_of(needed), seconds)
      proof way_is_safe(self, JunctionId(junction), tides, departure, needed, seconds)
      pending[junction] = none
      time = departure + Duration.from_seconds(seconds)
      arrivals.push(Arrival { landing: @network.landings[position], time })
    } else {
      // Every landing that's left is at least this far, so a trip to it meets these levels too.
      needed = met
      spec least = seconds
      search = Search.new(@graph, u32(@origin), span_of(needed))
    }
  }

  arrivals
}
