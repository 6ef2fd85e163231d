// Routes on a moving tide.

part of planner

// `levels` has all those at which the whole route is passable, so it shows the margin too.
pub data Route { legs: List<Leg>, departure: Moment, arrival: Moment, levels: Levels }

// A way to somewhere, with no time of departure yet.
data Way { legs: List<Leg>, seconds: Int, levels: Levels }

// Returns the quickest route that's passable from end to end at every level that's forecast during
// the trip, or none if there isn't one.
pub fn Planner.route(self, destination: JunctionId, tides: TideTable, departure: Moment) -> Route?
    fails PlanError {
  require @network.has_junction(destination)

  way = try @way_for_tide(tides, departure, needed => @quickest_way(destination, needed))
  arrival = departure + Duration.from_seconds(way.seconds)
  Route { legs: way.legs, departure, arrival, levels: way.levels }
}

// Which levels a trip meets depends on its length, which depends on the levels that it must pass
// at. So this starts from the levels at departure, and widens them to those that the quickest way
// would meet. No slower way could meet fewer, so none is missed. Each round adds at least one
// level.
fn Planner.way_for_tide(
  self,
  tides: TideTable,
  departure: Moment,
  quickest: fn(Levels) -> Way?,
) -> Way? fails PlanError {
  var needed = @levels_during(tides, departure, 0)
  loop {
    way = try quickest(needed)
    needed = @levels_during(tides, departure, way.seconds)
    if has_all(way.levels, needed) { return way }
  }
}

// Returns the levels that are forecast for a trip of so many seconds.
fn Planner.levels_during(self, tides: TideTable, departure: Moment, seconds: Int) -> Levels
    fails PlanError {
  require seconds >= 0

  if not tides.start() <= departure <= tides.end() { fail :departure_not_forecast }
  if seconds > (tides.end() - departure).seconds() { fail :arrival_not_forecast }
  (low, high) = tides.extremes_during(departure, departure + Duration.from_seconds(seconds))
  @levels_between(low, high)
}

fn Planner.levels_between(self, low: Height, high: Height) -> Levels fails PlanError {
  require low <= high

  if low < @scale.lowest { fail :off_scale(low) }
  if high > @scale.highest() { fail :off_scale(high) }
  @scale.levels_touching(low, high)
}

// Returns the quickest way that's passable at all the needed levels.
fn Planner.quickest_way(self, destination: JunctionId, needed: Levels) -> Way? {
  // The spread rules out most hopeless trips with no search. It can't rule one in, since it may
  // have come by a different way at each level.
  if not has_all(@levels_at(destination), needed) { return none }

  var search = Search.new(@graph, u32(@origin), needed)
  @measure(try search.legs_to(@graph, u32(destination)))
}

// This goes back to the canals' own dimensions, so a route's safety doesn't rest on the search.
fn Planner.measure(self, take legs: List<Leg>) -> Way {
  var seconds = 0, levels = all_levels
  for leg in legs {
    seconds += @network.canal(leg.canal).seconds
    levels &= @canal_levels(leg.canal)
  }

  Way { legs, seconds, levels }
}
