// What the planner's claims mean by a way and a safe trip. These go by the canals' own dimensions,
// and use no words, gates or graphs.

part of planner

// Whether the legs lead from the boat to the destination, by canals that are open.
pub spec fn Planner.is_way(self, legs: [Leg], destination: JunctionId) -> Bool {
  joins(@network.canals, legs, @origin, destination)
    and every leg in legs { not @closed[Int(leg.canal)] }
}

// Whether the boat fits the canal of every leg, at every height in the band.
pub spec fn Planner.fits_along(self, legs: [Leg], band: Band) -> Bool {
  every leg in legs {
    @network.has_canal(leg.canal)
      and every water in band.low..=band.high { @boat.fits(@network.canal(leg.canal), water) }
  }
}

// Whether there's a way to the destination that the boat fits at every height in the band.
pub spec fn Planner.can_reach(self, destination: JunctionId, band: Band) -> Bool {
  any course: Course {
    @is_way(course.legs, destination) and @fits_along(course.legs, band)
  }
}

// Whether the legs lead from one junction to the other by open canals, and the boat fits them all
// throughout every level that's forecast from departure to arrival.
pub spec fn Planner.is_passable(
  self,
  legs: [Leg],
  from: JunctionId,
  to: JunctionId,
  tides: TideTable,
  departure: Moment,
  arrival: Moment,
) -> Bool {
  joins(@network.canals, legs, from, to)
    and (every leg in legs { not @closed[Int(leg.canal)] })
    and every water: Height {
      if tides.forecasts(departure, arrival, water) {
        @fits_along(legs, Band { low: water, high: water })
          and @scale.level_of(water) is some(level)
          and @fits_along(legs, @scale.band(level))
      }
    }
}

// Whether the legs are passable from the boat to the destination, in a trip that the table covers
// and that takes just their canals' times.
pub spec fn Planner.is_safe_trip(
  self,
  legs: [Leg],
  destination: JunctionId,
  tides: TideTable,
  departure: Moment,
  arrival: Moment,
) -> Bool {
  @is_passable(legs, @origin, destination, tides, departure, arrival)
    and tides.start() <= departure <= arrival <= tides.end()
    and arrival.micros() - departure.micros() == 1_000_000 * seconds_along(@network.canals, legs)
}

// Whether there's a safe trip that leaves and arrives at these moments.
pub spec fn Planner.can_arrive(
  self,
  destination: JunctionId,
  tides: TideTable,
  departure: Moment,
  arrival: Moment,
) -> Bool {
  opaque

  any course: Course {
    @is_safe_trip(course.legs, destination, tides, departure, arrival)
  }
}

// Whether there's a safe trip that leaves at this moment.
pub spec fn Planner.can_depart(
  self,
  destination: JunctionId,
  tides: TideTable,
  departure: Moment,
) -> Bool {
  any arrival: Moment { @can_arrive(destination, tides, departure, arrival) }
}

// Whether each arrival is at one of the network's landings, by a safe trip.
pub spec fn Planner.are_safe(
  self,
  arrivals: [Arrival],
  tides: TideTable,
  departure: Moment,
) -> Bool {
  every arrival in arrivals {
    @network.landings.has(arrival.landing)
      and @can_arrive(arrival.landing.junction, tides, departure, arrival.time)
  }
}

// Whether each landing that has a safe trip is listed, no later than that trip would arrive.
pub spec fn Planner.are_soonest(
  self,
  arrivals: [Arrival],
  tides: TideTable,
  departure: Moment,
) -> Bool {
  every landing in @network.landings {
    every time: Moment {
      if @can_arrive(landing.junction, tides, departure, time) {
        any arrival in arrivals { arrival.landing == landing and arrival.time <= time }
      }
    }
  }
}

// Whether the table allows for water at this height, and the scale has no level for it.
pub spec fn Planner.is_off_scale(self, tides: TideTable, water: Height) -> Bool {
  tides.extremes().0 <= water <= tides.extremes().1
    and not @scale.lowest <= water <= @scale.highest()
}
