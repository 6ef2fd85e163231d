// Routes on a moving tide.

part of planner

// `levels` has all those at which the whole route is passable, so it shows the margin too.
pub data Route { legs: List<Leg>, departure: Moment, arrival: Moment, levels: Levels }

// A way to somewhere, with no time of departure yet.
data Way { legs: List<Leg>, seconds: Int, levels: Levels }

// Returns the quickest route that's passable from end to end at every level that's forecast during
// the trip, or none if there isn't one.
pub fn Planner.route(self, destination: JunctionId, tides: TideTable, departure: Moment) -> Route?
    fails PlanError {
  require @network.has_junction(destination)

  // The boat fits every canal on the route, at every height that's forecast during the trip.
  claim if succeeds and result is some(route) {
    every leg in route.legs {
      every water: Height {
        if tides.forecasts(departure, route.arrival, water) {
          @boat.fits(@network.canal(leg.canal), water)
        }
      }
    }
  }

  // It isn't sent down a closed canal, or past the end of the forecast.
  claim if succeeds and result is some(route) {
    (every leg in route.legs { not @is_closed(leg.canal) })
      and tides.start() <= departure <= route.arrival <= tides.end()
  }

  // And the trip that was checked is as long as the real one.
  claim if succeeds and result is some(route) {
    route.departure == departure
      and route.arrival.micros() - departure.micros()
        == 1_000_000 * seconds_along(@network.canals, route.legs)
  }

  // Its legs join up from the boat to the destination, and none goes against a one-way canal.
  claim if succeeds and result is some(route) { @is_way(route.legs, destination) }

  // It doesn't go round in a circle, even one that takes no time.
  claim if succeeds and result is some(route) { never_returns(route.legs, @origin) }

  // Its word has just the levels in which the boat fits all the way, and the trip stays in those.
  claim if succeeds and result is some(route) {
    every level: Level {
      has_level(route.levels, level) == @fits_along(route.legs, @scale.band(level))
    }
  }

  claim if succeeds and result is some(route) {
    every water: Height {
      if tides.forecasts(departure, route.arrival, water) { @scale.includes(route.levels, water) }
    }
  }

  // If there's any safe trip, then it offers one, and none is quicker.
  claim if succeeds and result is some(route) {
    @is_safe_trip(route.legs, destination, tides, departure, route.arrival)
      and @can_arrive(destination, tides, departure, route.arrival)
  }

  claim every time: Moment {
    if @can_arrive(destination, tides, departure, time) {
      succeeds and result is some(route) and route.arrival <= time
    }
  }

  // A departure that isn't forecast is never taken for one with no route.
  claim (fails :departure_not_forecast) == not tides.start() <= departure <= tides.end()
  claim if fails :off_scale(water) { @is_off_scale(tides, water) }

  way = try @way_for_tide(destination, tides, departure)
  arrival = departure + Duration.from_seconds(way.seconds)
  prove @is_safe_trip(Trip { legs: way.legs }.legs, destination, tides, departure, arrival)
  Route { legs: way.legs, departure, arrival, levels: way.levels }
}

// Which levels a trip meets depends on its length, which depends on the levels that it must pass
// at. So this starts from the levels at departure, and widens them to those that the quickest way
// would meet. No slower way could meet fewer, so none is missed. Each round adds at least one
// level.
fn Planner.way_for_tide(self, destination: JunctionId, tides: TideTable, departure: Moment) -> Way?
    fails PlanError {
  proved require @network.has_junction(destination)

  claim if succeeds and result is some(found) {
    @is_measured(found, destination)
      and never_returns(found.legs, @origin)
      and found.levels != 0
      and tides.stays_in(@scale, found.levels, departure, found.seconds)
  }

  claim every time: Moment {
    if @can_arrive(destination, tides, departure, time) {
      succeeds
        and result is some(found)
        and departure + Duration.from_seconds(found.seconds) <= time
    }
  }

  claim (fails :departure_not_forecast) == not tides.start() <= departure <= tides.end()
  claim if fails :off_scale(water) { @is_off_scale(tides, water) }

  // A race usually proposes the right way at once. Otherwise the search goes a span at a time.
  var proposal = @raced_legs(destination, tides, departure)
  proof none_is_sooner(self, destination, tides, departure, 0)
  var needed = @levels_during(tides, departure, 0)
  spec var least = 0
  loop {
    invariant needed != 0
      and is_unbroken(needed)
      and tides.meets(@scale, span_of(needed), departure, least)
    invariant @takes_at_least(destination, tides, departure, least)
    invariant if proposal is some(raced) {
      @takes_at_least(destination, tides, departure, seconds_along(@network.canals, raced))
    }

    legs = proposal.take() else @quickest_legs(destination, needed)
    spec bound = if legs is some(way_legs) {
      seconds_along(@network.canals, way_legs)
    } else {
      forever
    }

    proof if not @takes_at_least(destination, tides, departure, bound) {
      bound_rises(self, destination, tides, departure, least, span_of(needed), bound)
    }

    proof none_is_sooner(self, destination, tides, departure, bound)
    way = @measure(@without_circles(try legs), destination)
    needed = @levels_during(tides, departure, way.seconds)
    spec least = way.seconds
    if has_all(way.levels, needed) {
      proof unfold tides.stays_in(@scale, way.levels, departure, way.seconds)
      return way
    }
  }
}

// Returns the levels that are forecast for a trip of so many seconds.
fn Planner.levels_during(self, tides: TideTable, departure: Moment, seconds: Int) -> Levels
    fails PlanError {
  require seconds >= 0

  spec arrival = departure + Duration.from_seconds(seconds)
  claim if succeeds {
    tides.start() <= departure <= arrival <= tides.end()
      and arrival.micros() - departure.micros() == 1_000_000 * seconds
  }

  // Every height that's forecast has a level, and that level is included.
  claim if succeeds {
    result != 0 and every water: Height {
      if tides.forecasts(departure, arrival, water) {
        @scale.level_of(water) is some(level) and has_level(result, level)
      }
    }
  }

  claim if succeeds {
    is_unbroken(result) and tides.meets(@scale, span_of(result), departure, seconds)
  }

  claim if tides.is_on(@scale) and tides.start() <= departure <= tides.end() {
    succeeds or (seconds > 0 and fails :arrival_not_forecast)
  }

  claim if fails { is_beyond(tides, @scale, departure, seconds) } by {
    prove every longer: Int {
      if longer >= seconds { not tides.stays_in(@scale, all_levels, departure, longer) }
    }
  }

  claim (fails :departure_not_forecast) == not tides.start() <= departure <= tides.end()
  claim if fails :off_scale(water) { @is_off_scale(tides, water) }

  if not tides.start() <= departure <= tides.end() { fail :departure_not_forecast }
  if seconds > (tides.end() - departure).seconds() { fail :arrival_not_forecast }
  (low, high) = tides.extremes_during(departure, departure + Duration.from_seconds(seconds))
  @levels_between(low, high)
}

fn Planner.levels_between(self, low: Height, high: Height) -> Levels fails PlanError {
  require low <= high

  claim if succeeds {
    result != 0
      and low <= @scale.band(low_of(span_of(result))).high
      and high >= @scale.band(high_of(span_of(result))).low
  }

  if low < @scale.lowest { fail :off_scale(low) }
  if high > @scale.highest() { fail :off_scale(high) }
  @scale.levels_touching(low, high)
}

// Races the stages of a trip against each other, and returns the quickest way that's in time for
// its stage. Returns none if there's no such way, or it wasn't found.
fn Planner.raced_legs(
  self,
  destination: JunctionId,
  tides: TideTable,
  departure: Moment,
) -> List<Leg>? {
  proved require @network.has_junction(destination)

  claim if result is some(legs) {
    @takes_at_least(destination, tides, departure, seconds_along(@network.canals, legs))
  }

  if not @can_race(tides, departure) { return none }
  lanes = stages(tides, @scale, departure, 0, @graph.crossing_time, @levels_at(destination))
  if lanes.count == 0 { return none }
  race = try Race.run(@graph, lanes, u32(@origin), :best_lane(u32(destination)))
  proof best_time_is_bound(self, destination, tides, departure, race)
  @winning_legs(race, destination)
}

// Returns the quickest way that's passable at all the needed levels.
fn Planner.quickest_legs(self, destination: JunctionId, needed: Levels) -> List<Leg>? {
  proved require @network.has_junction(destination)

  proved require needed != 0 and is_unbroken(needed)

  claim @is_quickest(result, destination, span_of(needed))
    or (result is none and not has_all(@levels_at(destination), needed))

  // The spread rules out most hopeless trips with no search. It can't rule one in, since it may
  // have come by a different way at each level.
  if not has_all(@levels_at(destination), needed) { return none }

  var lanes = Lanes {}
  lanes.add(span_of(needed), no_limit)
  race = Race.run(@graph, lanes, u32(@origin), :best_lane(u32(destination)))
    else return @searched_legs(destination, span_of(needed))
  spec best = lanes.best_time(race.times[Int(destination)])
  proof lane_is_bound(
    race,
    @graph,
    [best; lane_count],
    0,
    Int(destination),
    if best == no_limit { forever } else { best },
  )
  @winning_legs(race, destination)
}

fn Planner.searched_legs(self, destination: JunctionId, needed: Span) -> List<Leg>? {
  proved require @network.has_junction(destination) and is_span(needed)

  claim @is_quickest(result, destination, needed)

  var search = Search.new(@graph, u32(@origin), needed)
  steps = search.steps_to(@graph, @network, u32(destination))

  @legs_along(try steps, destination)
}

fn Planner.winning_legs(self, race: Race, destination: JunctionId) -> List<Leg>? {
  proved require race.has_started() and race.lanes.are_spans() and race.barred == no_exit

  spec best = race.lanes.best_time(race.times[Int(destination)])
  claim Int(destination) < race.times.size
    and if result is some(legs) {
      best < no_limit and seconds_along(@network.canals, legs) == best
    } else {
      best == no_limit
    }

  lane = try race.winner_at(u32(destination))
  steps = race.retrace(@graph, lane, u32(destination))
  proof trace_takes_its_time(race, @graph, lane, steps, u32(destination), steps.size)
  @legs_along(steps, destination)
}

// The steps run back from the destination.
fn Planner.legs_along(self, steps: [Slot], destination: JunctionId) -> List<Leg> {
  claim seconds_along(@network.canals, result) == @graph.seconds_through(steps)

  var legs = List<Leg>(), to = destination
  legs.reserve(steps.size)
  for done, step in steps {
    invariant seconds_along(@network.canals, legs) == @graph.seconds_through(steps[..done])

    id = @graph.canal_in(step) else continue
    legs.push(Leg { canal: id, to })
    canal = @network.canal(id)
    to = if canal.to == to { canal.from } else { canal.to }
  }

  legs.reverse()
  legs
}

// A search takes a busy junction's nodes for different places, so it may go from one to another
// round a ring of canals that take no time. This leaves each junction by the last leg that does.
fn Planner.without_circles(self, legs: [Leg]) -> List<Leg> {
  claim never_returns(result, @origin)
  claim seconds_along(@network.canals, result) <= seconds_along(@network.canals, legs)

  var last_visits = Map<JunctionId, Size>()
  last_visits.reserve(legs.size)
  for done, leg in legs {
    invariant are_last_visits(last_visits, legs[..done])

    last_visits[leg.to] = done + 1
  }

  var direct = List<Leg>(), next = last_visits.get(@origin) else 0
  direct.reserve(legs.size)
  while next < legs.size {
    invariant every later in next..legs.size {
      legs[later].to != @origin and every leg in direct { leg.to != legs[later].to }
    }

    invariant seconds_along(@network.canals, direct) <= seconds_along(@network.canals, legs[..next])

    direct.push(legs[next])
    next = last_visits.get(legs[next].to) else panic("every leg's end was noted")
  }

  direct
}

// Whether each junction that the legs lead to has a count of legs after which none leads there.
spec fn are_last_visits(last_visits: Map<JunctionId, Size>, legs: [Leg]) -> Bool {
  (every _, count in last_visits { count <= legs.size })
    and every done, leg in legs { last_visits.get(leg.to) is some(count) and done < count }
}

// This goes back to the canals themselves, so a route's safety doesn't rest on the search.
fn Planner.measure(self, take legs: List<Leg>, destination: JunctionId) -> Way {
  claim @is_measured(result, destination) and result.legs == legs

  var seconds = 0, levels = all_levels, here = @origin
  for done, leg in legs {
    invariant joins(@network.canals, legs[..done], @origin, here)
    invariant @are_levels_of(legs[..done], levels) and is_unbroken(levels)

    canal = @network.canal(leg.canal)
    is_forward = (canal.from == here) & (canal.to == leg.to)
    is_backward = (canal.to == here) & (canal.from == leg.to) & (not canal.is_one_way)
    if not (is_forward | is_backward) { panic("a search's legs join up") }
    here = leg.to
    seconds += canal.seconds
    proof overlap_is_unbroken(levels, @canal_levels(leg.canal))
    levels &= @canal_levels(leg.canal)
  }

  if here != destination { panic("a search's legs end at its goal") }
  Way { legs, seconds, levels }
}

spec fn Planner.is_measured(self, way: Way, destination: JunctionId) -> Bool {
  way.seconds >= 0
    and way.seconds == seconds_along(@network.canals, way.legs)
    and joins(@network.canals, way.legs, @origin, destination)
    and is_unbroken(way.levels)
    and @are_levels_of(way.legs, way.levels)
}

// Whether these are just the levels that all the legs' canals have.
spec fn Planner.are_levels_of(self, legs: [Leg], levels: Levels) -> Bool {
  (every leg in legs {
    @network.has_canal(leg.canal) and (levels == 0 or not @is_closed(leg.canal))
  })
    and every level: Level {
      has_level(levels, level) == every leg in legs { has_level(@canal_levels(leg.canal), level) }
    }
}
