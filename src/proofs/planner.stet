// Carries the proofs about graphs over to what a dispatcher reads.

part of planner

proof fn charted_way_is_real(
  planner: Planner,
  legs: [Leg],
  to: JunctionId,
  levels: Levels,
  level: Level,
) {
  require planner.graph.chart.is_way(legs, planner.origin, to, levels), has_level(levels, level)

  claim planner.is_way(legs, to) and planner.fits_along(legs, planner.scale.band(level))

  prove every leg in legs { has_level(planner.canal_levels(leg.canal), level) }
}

proof fn real_way_is_walk(planner: Planner, legs: [Leg], to: JunctionId, level: Level, count: Int) {
  require planner.is_way(legs, to), planner.fits_along(legs, planner.scale.band(level))
  require 0 <= count <= legs.size
  decreases count

  spec here = place_after(legs, planner.origin, count)
  claim leads(planner.graph.nodes, no_exit, level, Int(planner.origin), Int(here))

  leads_to_itself(planner.graph.nodes, no_exit, level, Int(planner.origin))
  if count > 0 {
    (from, id) = (place_after(legs, planner.origin, count - 1), legs[count - 1].canal)
    real_way_is_walk(planner, legs, to, level, count - 1)
    if from != here {
      walk_takes_canal(planner.graph, level, Int(planner.origin), Int(id), from, here)
    }
  }
}

proof fn reach_is_exact(planner: Planner, to: JunctionId, level: Level) {
  require planner.network.has_junction(to)

  spec band = planner.scale.band(level)
  claim planner.reach.has(level, Int(to)) == planner.can_reach(to, band)

  (graph, origin) = (planner.graph, planner.origin)
  words_are_exact(planner.reach, graph.nodes, Int(origin), level, Int(to))
  prove every course: Course {
    if planner.is_way(course.legs, to) and planner.fits_along(course.legs, band) {
      planner.reach.has(level, Int(to))
    }
  } by {
    real_way_is_walk(planner, course.legs, to, level, course.legs.size)
  }

  if planner.reach.has(level, Int(to)) {
    walk_is_way(graph, level, Int(origin), Int(to))
    prove every course: Course {
      if graph.chart.is_way(course.legs, origin, to, u64(1) << level) {
        planner.can_reach(to, band)
      }
    } by {
      charted_way_is_real(planner, course.legs, to, u64(1) << level, level)
    }
  }
}

// Whether the legs are a way that the boat fits at all the levels, and that takes so many seconds.
spec fn Planner.passes_at(self, legs: [Leg], to: JunctionId, levels: Levels, seconds: Int) -> Bool {
  seconds_along(@network.canals, legs) == seconds and every level: Level {
    if has_level(levels, level) { @is_way(legs, to) and @fits_along(legs, @scale.band(level)) }
  }
}

spec fn Planner.has_way(self, to: JunctionId, levels: Levels, seconds: Int) -> Bool {
  opaque

  any course: Course { @passes_at(course.legs, to, levels, seconds) }
}

proof fn graph_way_is_real(planner: Planner, to: JunctionId, needed: Span, seconds: Int) {
  require planner.network.has_junction(to),
    planner.graph.has_way(Int(planner.origin), Int(to), needed, seconds)

  claim planner.has_way(to, levels_in(needed), seconds)

  (chart, levels) = (planner.graph.chart, levels_in(needed))
  prove every course: Course {
    every level: Level {
      if chart.is_way(course.legs, planner.origin, to, levels) and has_level(levels, level) {
        planner.is_way(course.legs, to)
          and planner.fits_along(course.legs, planner.scale.band(level))
      }
    }
  } by {
    charted_way_is_real(planner, course.legs, to, levels, level)
  }
}

proof fn measured_way_is_real(planner: Planner, way: Way, to: JunctionId) {
  require planner.is_measured(way, to)

  claim planner.has_way(to, way.levels, way.seconds)

  prove planner.passes_at(Course { legs: way.legs }.legs, to, way.levels, way.seconds)
}

// A way is a safe trip, if the tide stays in its levels for as long as it takes.
proof fn way_is_safe(
  planner: Planner,
  to: JunctionId,
  tides: TideTable,
  departure: Moment,
  levels: Levels,
  seconds: Int,
) {
  require planner.has_way(to, levels, seconds),
    tides.stays_in(planner.scale, levels, departure, seconds)

  spec arrival = departure + Duration.from_seconds(seconds)
  claim planner.can_arrive(to, tides, departure, arrival)

  prove tides.forecasts(departure, arrival, tides.readings[tides.index_at(departure)].height)
  prove every course: Course {
    if planner.passes_at(course.legs, to, levels, seconds) {
      planner.is_safe_trip(course.legs, to, tides, departure, arrival)
    }
  }
}

// The same, of one way's own legs.
proof fn measured_way_is_safe(
  planner: Planner,
  way: Way,
  to: JunctionId,
  tides: TideTable,
  departure: Moment,
) {
  require planner.is_measured(way, to), way.levels != 0
  require tides.stays_in(planner.scale, way.levels, departure, way.seconds)

  spec arrival = departure + Duration.from_seconds(way.seconds)
  claim planner.is_safe_trip(way.legs, to, tides, departure, arrival)
  claim planner.can_arrive(to, tides, departure, arrival)

  prove planner.passes_at(way.legs, to, way.levels, way.seconds)
}

spec fn Planner.are_real_ways(self, ways: [KnownWay], to: JunctionId) -> Bool {
  every way in ways {
    is_span(way.span) and @has_way(to, levels_in(way.span), way.seconds)
  }
}

proof fn known_way_is_safe(
  planner: Planner,
  ways: [KnownWay],
  to: JunctionId,
  tides: TideTable,
  departure: Moment,
) {
  require planner.are_real_ways(ways, to), can_leave(tides, planner.scale, ways, departure.micros())

  claim planner.can_depart(to, tides, departure)

  prove every way in ways {
    if tides.stays_in(planner.scale, levels_in(way.span), departure, way.seconds) {
      planner.can_depart(to, tides, departure)
    }
  } by {
    way_is_safe(planner, to, tides, departure, levels_in(way.span), way.seconds)
  }
}

// Whether the key has a landing's position, and above that the seconds of a safe trip to it.
spec fn Planner.is_arrival_key(self, key: u64, tides: TideTable, departure: Moment) -> Bool {
  @network.landings.get(u32.wrap(key)) is some(landing)
    and @can_arrive(
      landing.junction,
      tides,
      departure,
      departure + Duration.from_seconds(Int(key >> 32)),
    )
}

// Whether each node that has a position is the junction of the landing that's there.
spec fn Planner.are_positions(self, positions: [Size?]) -> Bool {
  every node, entry in positions {
    if entry is some(position) {
      @network.landings.get(position) is some(landing) and Int(landing.junction) == node
    }
  }
}

// A lane that's in time for its stage has found a safe trip.
proof fn lane_is_safe(
  planner: Planner,
  to: JunctionId,
  tides: TideTable,
  departure: Moment,
  staged: Lanes,
  race: Race,
  lane: Lane,
) {
  require planner.network.has_junction(to),
    Int(to) < race.times.size,
    is_stage(staged, lane, tides, planner.scale, departure)
  require are_real(race.times, planner.graph, race.lanes, u32(planner.origin)),
    race.lanes.needs == staged.needs

  spec time = race.times[Int(to)][lane]

  require time < staged.limits[lane], staged.limits[lane] <= race.lanes.limits[lane]

  claim planner.can_arrive(to, tides, departure, departure + Duration.from_seconds(time))

  graph_way_is_real(planner, to, staged.needs[lane], time)
  way_is_safe(planner, to, tides, departure, levels_in(staged.needs[lane]), time)
}

proof fn closing_adds_no_trip(planner: Planner, before: Planner, id: CanalId) {
  require identical(planner.network, before.network),
    planner.boat == before.boat,
    planner.scale == before.scale
  require planner.origin == before.origin,
    before.network.has_canal(id),
    planner.closed == before.closed.with_item_at(Int(id), true)

  claim every tides: TideTable {
    every to: JunctionId {
      every departure: Moment {
        every arrival: Moment {
          if planner.can_arrive(to, tides, departure, arrival) {
            before.can_arrive(to, tides, departure, arrival)
          }
        }
      }
    }
  } by {
    prove every course: Course {
      if planner.is_safe_trip(course.legs, to, tides, departure, arrival) {
        before.is_safe_trip(course.legs, to, tides, departure, arrival)
      }
    }
  }
}
