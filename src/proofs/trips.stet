// Why a quickest way for each span is enough to make every trip that can be made.

part of planner

spec fn Planner.are_trips(
  self,
  links: [Link],
  from: JunctionId,
  to: JunctionId,
  tides: TideTable,
) -> Bool {
  every departure: Moment {
    every arrival: Moment {
      are_linked(links, departure, arrival) == @can_travel(from, to, tides, departure, arrival)
    }
  }
}

spec fn has_time(seconds: Int, departure: Moment, arrival: Moment) -> Bool {
  1_000_000 * seconds <= (arrival - departure).micros()
}

spec fn suits(
  way: KnownWay,
  scale: Scale,
  tides: TideTable,
  departure: Moment,
  arrival: Moment,
) -> Bool {
  has_time(way.seconds, departure, arrival)
    and tides.keeps_to(water_for(way, scale), departure, arrival)
}

spec fn is_in_table(low: Level, high: Level, tides: TideTable, scale: Scale) -> Bool {
  low <= high
    and tides.extremes().0 <= scale.band(low).high
    and scale.band(high).low <= tides.extremes().1
}

// Whether it has each span from `first` to `last` that's narrower than `width`, or is as wide and
// starts below `next`.
spec fn has_spans(spans: [Span], first: Int, last: Int, width: Int, next: Int) -> Bool {
  (every needed in spans { is_span(needed) }) and every low: Level {
    every high: Level {
      if first <= low <= high <= last
          and (high - low < width or (high - low == width and low < next)) {
        spans.has(span(low, high))
      }
    }
  }
}

// Whether each of the first so many spans is either answered or among the questions.
spec fn forgets_none(
  spans: [Span],
  count: Int,
  questions: [Span],
  ways: [KnownWay],
  enquiry: Enquiry,
) -> Bool {
  count <= spans.size and (every needed in questions { is_span(needed) }) and every at in 0..count {
    questions.has(spans[at]) or are_enough(ways, enquiry, spans[at])
  }
}

spec fn Planner.are_quickest_ways(
  self,
  ways: [KnownWay],
  to: JunctionId,
  tides: TideTable,
) -> Bool {
  @are_real_ways(ways, to) and every low: Level {
    every high: Level {
      if is_in_table(low, high, tides, @scale) {
        are_enough(ways, @enquiry(to, tides), span(low, high))
      }
    }
  }
}

proof fn passable_way_has_span(
  planner: Planner,
  legs: [Leg],
  to: JunctionId,
  tides: TideTable,
  departure: Moment,
  arrival: Moment,
  needed: Span,
) {
  require planner.network.has_junction(to), is_span(needed)
  require planner.is_passable(legs, planner.origin, to, tides, departure, arrival)
  require any low: Height {
    tides.forecasts(departure, arrival, low) and low <= planner.scale.band(low_of(needed)).high
  }

  require any high: Height {
    tides.forecasts(departure, arrival, high) and high >= planner.scale.band(high_of(needed)).low
  }

  claim planner.graph.admits_way(legs, Int(planner.origin), Int(to), needed)

  way_has_span(planner, legs, to, needed)
}

proof fn suitable_way_is_trip(
  planner: Planner,
  way: KnownWay,
  to: JunctionId,
  tides: TideTable,
  departure: Moment,
  arrival: Moment,
) {
  require to != planner.origin, planner.has_way(to, levels_in(way.span), way.seconds)
  require suits(way, planner.scale, tides, departure, arrival)

  claim planner.can_travel(planner.origin, to, tides, departure, arrival)

  scale = planner.scale
  has_its_levels(way.span)
  prove tides.forecasts(departure, arrival, tides.readings[tides.index_at(departure)].height)
  prove every water: Height {
    if tides.forecasts(departure, arrival, water) { scale.includes(levels_in(way.span), water) }
  } by {
    prove low_of(way.span) <= (water - scale.lowest) / scale.step <= high_of(way.span)
  }

  prove every course: Course {
    if planner.passes_at(course.legs, to, levels_in(way.span), way.seconds) {
      planner.is_passable(course.legs, planner.origin, to, tides, departure, arrival)
    }
  }
}

proof fn trip_has_suitable_way(
  planner: Planner,
  ways: [KnownWay],
  course: Course,
  to: JunctionId,
  tides: TideTable,
  departure: Moment,
  arrival: Moment,
) {
  require planner.network.has_junction(to),
    tides.is_on(planner.scale),
    planner.are_quickest_ways(ways, to, tides)
  require tides.start() <= departure <= arrival <= tides.end()
  require planner.is_passable(course.legs, planner.origin, to, tides, departure, arrival)
  require has_time(seconds_along(planner.network.canals, course.legs), departure, arrival)

  claim any way in ways { suits(way, planner.scale, tides, departure, arrival) }

  (lowest, highest) = tides.extremes_during(departure, arrival)
  low = planner.scale.level_of(lowest) else return
  high = planner.scale.level_of(highest) else return
  (needed, enquiry) = (span(low, high), planner.enquiry(to, tides))
  passable_way_has_span(planner, course.legs, to, tides, departure, arrival, needed)
  prove are_enough(ways, enquiry, needed) and not enquiry.is_bound(needed, forever)
  prove every way in ways {
    if contains(way.span, needed) and enquiry.is_bound(needed, way.seconds) {
      suits(way, planner.scale, tides, departure, arrival)
    }
  } by {
    prove low_of(way.span) <= low and high <= high_of(way.span)
    prove water_for(way, planner.scale).low <= lowest
      and highest <= water_for(way, planner.scale).high
  }
}

proof fn ways_are_exact(
  planner: Planner,
  ways: [KnownWay],
  to: JunctionId,
  tides: TideTable,
  departure: Moment,
  arrival: Moment,
) {
  require planner.network.has_junction(to), to != planner.origin
  require tides.is_on(planner.scale), planner.are_quickest_ways(ways, to, tides)

  spec has_way = any way in ways { suits(way, planner.scale, tides, departure, arrival) }
  claim planner.can_travel(planner.origin, to, tides, departure, arrival) == has_way

  prove every way in ways {
    if suits(way, planner.scale, tides, departure, arrival) {
      planner.can_travel(planner.origin, to, tides, departure, arrival)
    }
  } by {
    suitable_way_is_trip(planner, way, to, tides, departure, arrival)
  }

  if not tides.start() <= departure <= arrival <= tides.end() { return }
  prove every course: Course {
    if planner.is_passable(course.legs, planner.origin, to, tides, departure, arrival)
        and has_time(seconds_along(planner.network.canals, course.legs), departure, arrival) {
      has_way
    }
  } by {
    trip_has_suitable_way(planner, ways, course, to, tides, departure, arrival)
  }
}
