// A slow, plain planner of jobs. It tries every route, between every two ticks of a clock.

import canals { Canal, CanalId, Job, JunctionId, Route, Stop, TideTable }
import ./model { Model, clears, other_end, water_during }

// A plan's times. Each trip is its departure and its arrival.
pub data Itinerary { finish: Moment, beginnings: List<Moment>, trips: List<(Moment, Moment)> }

// The best plan has the least rank.
pub fn Itinerary.rank(self) -> List<Int> {
  [@finish.micros()]
    + @beginnings.map(time => time.micros())
    + @trips.flat_map(((departure, arrival)) => [-departure.micros(), arrival.micros()][..])
}

// Every time that the table, the canals and a job give has to fall on a tick.
pub data JobModel { model: Model, tides: TideTable, ticks: List<Moment> }

// Returns the best plan for each tick at which a first trip can leave.
pub fn JobModel.plans(self, job: Job) -> List<Itinerary> {
  var plans = List<Itinerary>()
  for at, stop in reverse job.stops {
    from = if at == 0 { @model.origin } else { job.stops[at - 1].junction }
    routes = @routes(from, stop.junction)
    arrivals = @ticks.filter_map(arrival => {
      moored = if at == 0 and stop.junction == from { job.ready } else { arrival }
      if arrival < moored { return none }
      (arrival, try @best_after(stop, moored, arrival, plans, at + 1 == job.stops.size))
    })

    plans = @ticks.filter_map(departure => {
      choices = arrivals.filter_map(((arrival, rest)) => {
        if arrival < departure or (from == stop.junction and arrival != departure) { return none }
        if try @quickest(routes, departure, arrival) > arrival - departure { return none }
        Itinerary { ..rest, trips: [(departure, arrival)] + rest.trips }
      })

      copy try choices.min_by(plan => plan.rank())
    })
  }

  plans.filter(plan => plan.trips[0].0 >= job.ready)
}

// Returns the best way to go on for a boat whose trip has just ended. It has been in the berth
// since `moored`.
fn JobModel.best_after(
  self,
  stop: Stop,
  moored: Moment,
  arrival: Moment,
  onward: [Itinerary],
  is_last: Bool,
) -> Itinerary? {
  begins = if stop.earliest is some(earliest) and arrival < earliest { earliest } else { arrival }
  if stop.latest is some(latest) and begins > latest { return none }
  if stop.stay > @tides.end() - begins { return none }
  ends = begins + stop.stay

  rests = if is_last { [Itinerary { finish: ends, beginnings: [], trips: [] }][..] } else { onward }
  choices = rests.filter(rest => {
    leaving = if is_last { ends } else { rest.trips[0].0 }
    wait = (begins - arrival) + (leaving - ends)
    leaving >= ends and wait <= (stop.longest_wait else wait) and @floats(stop, moored, leaving)
  })

  best = try choices.min_by(plan => plan.rank())
  Itinerary { ..best, beginnings: [begins] + best.beginnings }
}

fn JobModel.floats(self, stop: Stop, from: Moment, to: Moment) -> Bool {
  depth = stop.berth_depth else return true
  @bands(from, to).all(((low, _)) => depth + low - @model.boat.draft > 0)
}

fn JobModel.bands(self, from: Moment, to: Moment) -> List<(Int, Int)> {
  water = water_during(@tides, from, to) else panic("the ticks are within the table")
  water.map(height => @model.gauge.band((height - @model.gauge.lowest) / @model.gauge.step))
}

// Returns every open route that doesn't cross itself.
fn JobModel.routes(self, from: JunctionId, to: JunctionId) -> List<List<Canal>> {
  var routes = List<List<Canal>>(), trips: List<(List<JunctionId>, List<Canal>)> = [([from], [])]
  while trips.pop() is some((visited, used)) {
    here = visited[visited.size - 1]
    if here == to { routes.push(used) }
    for index, next in @model.canals {
      there = other_end(next, here) else continue
      if @model.closed.has(CanalId(index)) or visited.has(there) { continue }
      trips.push((visited + [there], used + [next]))
    }
  }

  routes
}

// Returns the canals' time for the quickest route that's passable throughout.
fn JobModel.quickest(self, routes: [List<Canal>], from: Moment, to: Moment) -> Duration? {
  bands = @bands(from, to)
  times = routes.filter_map(route => {
    if not route.all(used => bands.all(band => clears(@model.boat, used, band))) { return none }
    1s * route.sum(used => Int(used.seconds))
  })

  times.min()
}

pub fn JobModel.expect_quickest(self, trip: Route, from: JunctionId, to: JunctionId) {
  time = 1s * trip.legs.sum(leg => Int(@model.canals[Int(leg.canal)].seconds))
  expect @quickest(@routes(from, to), trip.departure, trip.arrival) == time
  taken = trip.legs.map(leg => @model.canals[Int(leg.canal)])
  expect @quickest([taken], trip.departure, trip.arrival) == time
  expect from != to or trip.legs.is_empty()

  at_full_speed = Route { ..trip, arrival: trip.departure + time }
  Model { ..@model, origin: from }.expect_safe(at_full_speed, to, @tides)
}
