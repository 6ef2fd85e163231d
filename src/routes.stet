// Routes on a moving tide.

part of planner

// `levels` has all those at which the whole route is passable, so it shows the margin too.
pub data Route { legs: List<Leg>, departure: Moment, arrival: Moment, levels: Levels }

// Returns the quickest route that's passable from end to end at every level that's forecast during
// the trip, or none if there isn't one.
pub fn Planner.route(self, destination: JunctionId, tides: TideTable, departure: Moment) -> Route?
    fails PlanError {
  require @network.has_junction(destination)

  // An offered route is a safe trip, which leaves when it was asked to.
  claim if succeeds and result is some(route) {
    route.departure == departure
      and @is_safe_trip(route.legs, destination, tides, departure, route.arrival)
  }

  // If there's any safe trip, then it offers one, and none is quicker.
  claim every time: Moment {
    if @can_arrive(destination, tides, departure, time) {
      succeeds and result is some(route) and route.arrival <= time
    }
  }

  // It doesn't go round in a circle, even one that takes no time.
  claim if succeeds and result is some(route) { never_returns(route.legs, @origin) }

  // Its word has just the levels in which the boat fits all the way.
  claim if succeeds and result is some(route) {
    every level: Level {
      has_level(route.levels, level) == @fits_along(route.legs, @scale.band(level))
    }
  }

  // A departure that isn't forecast is never taken for one with no route.
  claim (fails :departure_not_forecast) == not tides.start() <= departure <= tides.end()
  claim if fails :off_scale(water) { @is_off_scale(tides, water) }

  way = try @way_for_tide(destination, tides, departure)
  arrival = departure + Duration.from_seconds(way.seconds)
  proof measured_way_is_safe(self, way, destination, tides, departure)
  Route { legs: way.legs, departure, arrival, levels: way.levels }
}

// Which levels a trip meets depends on its length, which depends on the levels that it must pass
// at. So this starts from the levels at departure, and widens them to those that the quickest way
// would meet. No slower way could meet fewer, so none is missed. Each round adds at least one
// level.
fn Planner.way_for_tide(self, destination: JunctionId, tides: TideTable, departure: Moment) -> Way?
    fails PlanError {
  proved require @network.has_junction(destination)

  claim if succeeds and result is some(found) {
    @is_measured(found, destination)
      and never_returns(found.legs, @origin)
      and found.levels != 0
      and tides.stays_in(@scale, found.levels, departure, found.seconds)
  }

  claim every time: Moment {
    if @can_arrive(destination, tides, departure, time) {
      succeeds
        and result is some(found)
        and departure + Duration.from_seconds(found.seconds) <= time
    }
  }

  claim (fails :departure_not_forecast) == not tides.start() <= departure <= tides.end()
  claim if fails :off_scale(water) { @is_off_scale(tides, water) }

  // A race usually proposes the right way at once. Otherwise the search goes a span at a time.
  var proposal = @raced_legs(destination, tides, departure)
  proof none_is_sooner(self, destination, tides, departure, 0)
  var needed = @levels_during(tides, departure, 0)
  spec var least = 0
  loop {
    invariant needed != 0
      and is_unbroken(needed)
      and tides.meets(@scale, span_of(needed), departure, least)
    invariant @takes_at_least(destination, tides, departure, least)
    invariant if proposal is some(raced) {
      @takes_at_least(destination, tides, departure, seconds_along(@network.canals, raced))
    }

    legs = proposal.take() else @quickest_legs(destination, needed)
    spec bound = if legs is some(way_legs) {
      seconds_along(@network.canals, way_legs)
    } else {
      forever
    }

    proof if not @takes_at_least(destination, tides, departure, bound) {
      bound_rises(self, destination, tides, departure, least, span_of(needed), bound)
    }

    proof none_is_sooner(self, destination, tides, departure, bound)
    way = @measure(@without_circles(try legs), destination)
    needed = @levels_during(tides, departure, way.seconds)
    spec least = way.seconds
    if has_all(way.levels, needed) {
      proof unfold tides.stays_in(@scale, way.levels, departure, way.seconds)
      return way
    }
  }
}

// Returns the levels that are forecast for a trip of so many seconds.
fn Planner.levels_during(self, tides: TideTable, departure: Moment, seconds: Int) -> Levels
    fails PlanError {
  require seconds >= 0

  spec arrival = departure + Duration.from_seconds(seconds)
  claim if succeeds {
    tides.start() <= departure <= arrival <= tides.end()
      and arrival.micros() - departure.micros() == 1_000_000 * seconds
  }

  // Every height that's forecast has a level, and that level is included.
  claim if succeeds {
    result != 0 and every water: Height {
      if tides.forecasts(departure, arrival, water) {
        @scale.level_of(water) is some(level) and has_level(result, level)
      }
    }
  }

  claim if succeeds {
    is_unbroken(result) and tides.meets(@scale, span_of(result), departure, seconds)
  }

  claim if tides.is_on(@scale) and tides.start() <= departure <= tides.end() {
    succeeds or (seconds > 0 and fails :arrival_not_forecast)
  }

  claim if fails { is_beyond(tides, @scale, departure, seconds) } by {
    prove every longer: Int {
      if longer >= seconds { not tides.stays_in(@scale, all_levels, departure, longer) }
    }
  }

  claim (fails :departure_not_forecast) == not tides.start() <= departure <= tides.end()
  claim if fails :off_scale(water) { @is_off_scale(tides, water) }

  if not tides.start() <= departure <= tides.end() { fail :departure_not_forecast }
  if seconds > (tides.end() - departure).seconds() { fail :arrival_not_forecast }
  (low, high) = tides.extremes_during(departure, departure + Duration.from_seconds(seconds))
  if @scale.height_off(low, high) is some(height) { fail :off_scale(height) }
  @scale.levels_touching(low, high)
}

// Races the stages of a trip against each other, and returns the quickest way that's in time for
// its stage. Returns none if there's no such way, or it wasn't found.
fn Planner.raced_legs(
  self,
  destination: JunctionId,
  tides: TideTable,
  departure: Moment,
) -> List<Leg>? {
  proved require @network.has_junction(destination)

  claim if result is some(legs) {
    @takes_at_least(destination, tides, departure, seconds_along(@network.canals, legs))
  }

  if not @can_race(tides, departure) { return none }
  lanes = stages(tides, @scale, departure, 0, @graph.crossing_time, @levels_at(destination))
  if lanes.count == 0 { return none }
  race = try Race.run(@graph, lanes, u32(@origin), :best_lane(u32(destination)))
  proof best_time_is_bound(self, destination, tides, departure, race)
  @winning_legs(race, destination)
}
