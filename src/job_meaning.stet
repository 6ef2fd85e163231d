// What the planner's claims mean by a plan for a job. These go by the dimensions of the canals and
// the berths, and use no words, links or chains.

part of planner

// Whether the legs lead from one junction to the other by open canals, and the boat fits them all
// throughout every level that's forecast from departure to arrival.
pub spec fn Planner.is_passable(
  self,
  legs: [Leg],
  from: JunctionId,
  to: JunctionId,
  tides: TideTable,
  departure: Moment,
  arrival: Moment,
) -> Bool {
  joins(@network.canals, legs, from, to)
    and (every leg in legs { not @closed[Int(leg.canal)] })
    and every water: Height {
      if tides.forecasts(departure, arrival, water) {
        @fits_along(legs, Band { low: water, high: water })
          and @scale.level_of(water) is some(level)
          and @fits_along(legs, @scale.band(level))
      }
    }
}

// Whether a job's trip can leave and arrive at these moments. It may go slowly, unless it has
// nowhere to go.
pub spec fn Planner.can_travel(
  self,
  from: JunctionId,
  to: JunctionId,
  tides: TideTable,
  departure: Moment,
  arrival: Moment,
) -> Bool {
  opaque

  tides.start() <= departure <= arrival <= tides.end()
    and if from == to {
      departure == arrival
    } else {
      any trip: Trip {
        @is_passable(trip.legs, from, to, tides, departure, arrival)
          and 1_000_000 * seconds_along(@network.canals, trip.legs)
            <= (arrival - departure).micros()
      }
    }
}

// Whether the route is passable, has time for its canals, and is a quickest one for its times.
pub spec fn Planner.is_best_route(
  self,
  route: Route,
  from: JunctionId,
  to: JunctionId,
  tides: TideTable,
) -> Bool {
  opaque

  seconds = seconds_along(@network.canals, route.legs)
  @is_passable(route.legs, from, to, tides, route.departure, route.arrival)
    and 1_000_000 * seconds <= (route.arrival - route.departure).micros()
    and never_returns(route.legs, from)
    and (every level: Level {
      has_level(route.levels, level) == @fits_along(route.legs, @scale.band(level))
    })
    and every other: Trip {
      if @is_passable(other.legs, from, to, tides, route.departure, route.arrival) {
        seconds <= seconds_along(@network.canals, other.legs)
      }
    }
}
