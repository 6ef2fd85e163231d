// Why no safe trip is missed, or is quicker than the one that's offered.

part of planner

spec fn Planner.enquiry(self, to: JunctionId, tides: TideTable) -> Enquiry {
  Enquiry {
    graph: @graph,
    from: Int(@origin),
    to: Int(to),
    tides,
    scale: @scale,
    usable: @reach.word_at(Int(to)),
  }
}

proof fn safe_trip_passes(
  planner: Planner,
  legs: [Leg],
  to: JunctionId,
  tides: TideTable,
  departure: Moment,
  seconds: Int,
  needed: Span,
) {
  require planner.network.has_junction(to), 0 <= seconds < forever, is_span(needed)
  require planner.is_safe_trip(
    legs,
    to,
    tides,
    departure,
    departure + Duration.from_seconds(seconds),
  )
  require tides.meets(planner.scale, needed, departure, seconds)

  claim planner.graph.admits_way(legs, Int(planner.origin), Int(to), needed)
  claim has_all(planner.reach.word_at(Int(to)), levels_in(needed))

  way_has_span(planner, legs, to, needed)
}

// A way that's passable at both ends of a span, or beyond them, is passable throughout it.
proof fn way_has_span(planner: Planner, legs: [Leg], to: JunctionId, needed: Span) {
  require planner.network.has_junction(to), planner.is_way(legs, to), is_span(needed)
  require any low: Level {
    low <= low_of(needed) and planner.fits_along(legs, planner.scale.band(low))
  }

  require any high: Level {
    high >= high_of(needed) and planner.fits_along(legs, planner.scale.band(high))
  }

  claim planner.graph.admits_way(legs, Int(planner.origin), Int(to), needed)
  claim has_all(planner.reach.word_at(Int(to)), levels_in(needed))

  prove every leg in legs {
    word = planner.canal_levels(leg.canal)
    word != 0 and contains(span_of(word), needed)
  }

  has_its_levels(needed)
  prove every level: Level {
    if has_level(levels_in(needed), level) { has_level(planner.reach.word_at(Int(to)), level) }
  } by {
    prove every leg in legs { has_level(planner.canal_levels(leg.canal), level) } by {
      has_its_levels(span_of(planner.canal_levels(leg.canal)))
    }

    reach_is_exact(planner, to, level)
  }
}

proof fn safe_trip_is_allowed(
  planner: Planner,
  to: JunctionId,
  tides: TideTable,
  departure: Moment,
  arrival: Moment,
) {
  require planner.network.has_junction(to), planner.can_arrive(to, tides, departure, arrival)

  spec seconds = (arrival.micros() - departure.micros()) / 1_000_000
  claim arrival == departure + Duration.from_seconds(seconds)
    and planner.enquiry(to, tides).allows(departure, seconds)

  prove every course: Course {
    every needed: Span {
      if planner.is_safe_trip(course.legs, to, tides, departure, arrival)
          and is_span(needed)
          and tides.meets(planner.scale, needed, departure, seconds) {
        has_all(planner.reach.word_at(Int(to)), levels_in(needed))
          and not planner.graph.takes_at_least(Int(planner.origin), Int(to), needed, seconds + 1)
      }
    }
  } by {
    safe_trip_passes(planner, course.legs, to, tides, departure, seconds, needed)
  }
}

// Whether every trip to the junction that takes less than `bound` has been ruled out.
spec fn Planner.takes_at_least(
  self,
  to: JunctionId,
  tides: TideTable,
  departure: Moment,
  bound: Int,
) -> Bool {
  @enquiry(to, tides).takes_at_least(departure, bound)
}

proof fn none_is_sooner(
  planner: Planner,
  to: JunctionId,
  tides: TideTable,
  departure: Moment,
  bound: Int,
) {
  require planner.network.has_junction(to), planner.takes_at_least(to, tides, departure, bound)

  claim every arrival: Moment {
    if planner.can_arrive(to, tides, departure, arrival) {
      bound < forever
        and arrival >= departure + Duration.from_seconds(max(bound, 0))
        and not is_beyond(tides, planner.scale, departure, bound)
    }
  } by {
    safe_trip_is_allowed(planner, to, tides, departure, arrival)
  }
}

// A trip that's known to take so long meets these levels, so a bound for them is a bound for it.
proof fn bound_rises(
  planner: Planner,
  to: JunctionId,
  tides: TideTable,
  departure: Moment,
  least: Int,
  needed: Span,
  bound: Int,
) {
  require planner.takes_at_least(to, tides, departure, least),
    is_span(needed),
    tides.meets(planner.scale, needed, departure, least)
  require planner.graph.takes_at_least(Int(planner.origin), Int(to), needed, bound)
    or not has_all(planner.reach.word_at(Int(to)), levels_in(needed))

  claim planner.takes_at_least(to, tides, departure, bound)

  enquiry = planner.enquiry(to, tides)
  prove every seconds: Int {
    if enquiry.allows(departure, seconds) { seconds >= bound }
  } by {
    longer_trip_meets_more(tides, planner.scale, needed, departure, least, seconds)
  }
}

// Whether every trip that's at least so long runs off the table or the scale.
spec fn is_beyond(tides: TideTable, scale: Scale, departure: Moment, least: Int) -> Bool {
  every seconds: Int {
    if seconds >= least { not tides.stays_in(scale, all_levels, departure, seconds) }
  }
}

// Whether the landing is listed, no later than any safe trip to it would arrive, or has no safe
// trip.
spec fn Planner.is_answered(
  self,
  arrivals: [Arrival],
  landing: Landing,
  tides: TideTable,
  departure: Moment,
) -> Bool {
  every time: Moment {
    if @can_arrive(landing.junction, tides, departure, time) {
      any arrival in arrivals { arrival.landing == landing and arrival.time <= time }
    }
  }
}

// The same, of a landing's position and the keys that have been found.
spec fn Planner.is_keyed(
  self,
  found: [u64],
  position: Int,
  tides: TideTable,
  departure: Moment,
) -> Bool {
  @network.landings.get(position) is some(landing)
    and (@takes_at_least(landing.junction, tides, departure, forever) or any key in found {
      u32.wrap(key) == position
        and @takes_at_least(landing.junction, tides, departure, Int(key >> 32))
    })
}

// Whether every landing that's left has no trip that's quicker than `least`.
spec fn Planner.are_beyond(
  self,
  left: [u32],
  tides: TideTable,
  departure: Moment,
  least: Int,
) -> Bool {
  every position in left {
    @network.landings.get(position) is some(landing)
      and @takes_at_least(landing.junction, tides, departure, least)
  }
}

proof fn keys_are_soonest(
  planner: Planner,
  found: [u64],
  arrivals: [Arrival],
  tides: TideTable,
  departure: Moment,
) {
  require every position in 0..planner.network.landings.size {
    planner.is_keyed(found, position, tides, departure)
  }

  require arrivals.size == found.size and every at, key in found {
    planner.network.landings.get(u32.wrap(key)) == arrivals[at].landing
      and arrivals[at].time == departure + Duration.from_seconds(Int(key >> 32))
  }

  claim planner.are_soonest(arrivals, tides, departure)

  prove every position, landing in planner.network.landings {
    planner.is_answered(arrivals, landing, tides, departure)
  } by {
    prove planner.is_keyed(found, position, tides, departure)
    if planner.takes_at_least(landing.junction, tides, departure, forever) {
      none_is_sooner(planner, landing.junction, tides, departure, forever)
    }
  }
}

// The time in the first lane that's in time is a bound, and so is that in the last lane if none is.
proof fn first_in_time_is_bound(
  planner: Planner,
  to: JunctionId,
  tides: TideTable,
  departure: Moment,
  staged: Lanes,
  race: Race,
  shortest: Int,
  lane: Lane,
) {
  require are_needed(staged, tides, planner.scale, departure, shortest),
    planner.takes_at_least(to, tides, departure, shortest)
  require race.is_settled(planner.graph, race.lanes.limits),
    race.barred == no_exit,
    race.start == u32(planner.origin)
  require race.lanes.needs == staged.needs, Int(to) < race.times.size, lane < staged.count
  require every earlier in 0..lane { race.times[Int(to)][earlier] >= staged.limits[earlier] }

  spec time = race.times[Int(to)][lane]
  claim planner.takes_at_least(to, tides, departure, if time == no_limit { forever } else { time })

  (enquiry, bound) =
    (planner.enquiry(to, tides), if time == no_limit { forever } else { Int(time) })

  prove every earlier in 0..lane {
    enquiry.is_bound(staged.needs[earlier], min(bound, staged.limits[earlier]))
  } by {
    lane_is_bound(
      race,
      planner.graph,
      race.lanes.limits,
      earlier,
      Int(to),
      min(bound, staged.limits[earlier]),
    )
  }

  lane_is_bound(race, planner.graph, race.lanes.limits, lane, Int(to), bound)
  stage_is_bound(enquiry, departure, staged, shortest, lane, bound)
}

// Whether no way for the span is quicker than these legs, or there's none at all if there are no
// legs.
spec fn Planner.is_quickest(self, legs: [Leg]?, to: JunctionId, needed: Span) -> Bool {
  bound = if legs is some(found) { seconds_along(@network.canals, found) } else { forever }
  @graph.takes_at_least(Int(@origin), Int(to), needed, bound)
}

// No trip is quicker than the best of the lanes that are in time for their stages.
proof fn best_time_is_bound(
  planner: Planner,
  to: JunctionId,
  tides: TideTable,
  departure: Moment,
  race: Race,
) {
  require are_needed(race.lanes, tides, planner.scale, departure, 0), Int(to) < race.times.size
  require race.barred == no_exit, race.start == u32(planner.origin)

  spec best = race.lanes.best_time(race.times[Int(to)])

  require race.is_settled(planner.graph, [best; lane_count])

  claim best == no_limit or planner.takes_at_least(to, tides, departure, best)

  (enquiry, lanes) = (planner.enquiry(to, tides), race.lanes)
  prove every lane in 0..lane_count {
    enquiry.is_bound(lanes.needs[lane], min(best, lanes.limits[lane]))
  } by {
    lane_is_bound(
      race,
      planner.graph,
      [best; lane_count],
      lane,
      Int(to),
      min(best, lanes.limits[lane]),
    )
  }

  prove every lane in 0..lane_count {
    if best < lanes.limits[lane] { enquiry.takes_at_least(departure, best) }
  } by {
    stage_is_bound(enquiry, departure, lanes, 0, lane, best)
  }
}
