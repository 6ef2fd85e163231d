// What the planner's claims mean by a plan for a job. These go by the dimensions of the canals and
// the berths, and use no words, links or chains.

part of planner

// Whether a job's trip can leave and arrive at these moments. It may go slowly, unless it has
// nowhere to go.
pub spec fn Planner.can_travel(
  self,
  from: JunctionId,
  to: JunctionId,
  tides: TideTable,
  departure: Moment,
  arrival: Moment,
) -> Bool {
  opaque

  tides.start() <= departure <= arrival <= tides.end()
    and if from == to {
      departure == arrival
    } else {
      any course: Course {
        @is_passable(course.legs, from, to, tides, departure, arrival)
          and 1_000_000 * seconds_along(@network.canals, course.legs)
            <= (arrival - departure).micros()
      }
    }
}

// Whether the route is passable, has time for its canals, and is a quickest one for its times.
pub spec fn Planner.is_best_route(
  self,
  route: Route,
  from: JunctionId,
  to: JunctionId,
  tides: TideTable,
) -> Bool {
  opaque

  seconds = seconds_along(@network.canals, route.legs)
  @is_passable(route.legs, from, to, tides, route.departure, route.arrival)
    and 1_000_000 * seconds <= (route.arrival - route.departure).micros()
    and never_returns(route.legs, from)
    and (every level: Level {
      has_level(route.levels, level) == @fits_along(route.legs, @scale.band(level))
    })
    and every other: Course {
      if @is_passable(other.legs, from, to, tides, route.departure, route.arrival) {
        seconds <= seconds_along(@network.canals, other.legs)
      }
    }
}

pub data TripTimes { departure: Moment, arrival: Moment }

// The times of a trip to each of any number of stops, for a claim about every plan.
pub spec data Timetable { trips: List<TripTimes> }

pub spec fn Plan.timetable(self) -> Timetable {
  Timetable {
    trips: @visits.map(visit => TripTimes {
      departure: visit.trip.departure,
      arrival: visit.trip.arrival,
    }),
  }
}

// Where the trip to a stop starts from.
pub spec fn Planner.place_before(self, job: Job, at: Int) -> JunctionId {
  if 0 < at <= job.stops.size { job.stops[at - 1].junction } else { @origin }
}

pub spec fn Timetable.stay_begins(self, job: Job, at: Int) -> Moment {
  if 0 <= at < min(@trips.size, job.stops.size) {
    job.stops[at].beginning(@trips[at].arrival)
  } else {
    job.ready
  }
}

// When the last stay ends.
pub spec fn Timetable.finish(self, job: Job) -> Moment {
  @stay_begins(job, @trips.size - 1) + (job.stops.get(@trips.size - 1)?.stay else 0s)
}

// Since when the boat has lain at a stop. It's already at a first one that's at its own junction.
pub spec fn Planner.mooring(self, timetable: Timetable, job: Job, at: Int) -> Moment {
  if at == 0 and job.stops.first()?.junction == @origin { return job.ready }
  timetable.trips.get(at)?.arrival else job.ready
}

// When the boat has done with a stop.
pub spec fn Timetable.leaving(self, job: Job, at: Int) -> Moment {
  if 0 <= at < @trips.size - 1 { @trips[at + 1].departure } else { @finish(job) }
}

// Whether the boat can lie where it is from when it's ready until its first trip leaves.
pub spec fn Planner.can_wait(self, job: Job, tides: TideTable, departure: Moment) -> Bool {
  opaque

  job.ready <= departure <= tides.end()
    and if job.stops.first() is some(first) and first.junction == @origin {
      every water: Height {
        if tides.forecasts(job.ready, departure, water) { first.floats(@boat, @scale, water) }
      }
    }
}

// Whether the timetable is that of a plan for the job, cut off after so many stops.
pub spec fn Planner.can_keep(
  self,
  timetable: Timetable,
  job: Job,
  tides: TideTable,
  count: Int,
) -> Bool {
  1 <= count <= job.stops.size
    and timetable.trips.size == count
    and @can_wait(job, tides, timetable.trips[0].departure)
    and every at, trip in timetable.trips {
      stop = job.stops[at]
      @can_travel(@place_before(job, at), stop.junction, tides, trip.departure, trip.arrival)
        and stop.allows(@boat, @scale, tides, trip.arrival, timetable.leaving(job, at))
    }
}

pub spec fn Planner.can_serve(self, job: Job, tides: TideTable, count: Int) -> Bool {
  any timetable: Timetable { @can_keep(timetable, job, tides, count) }
}

// Whether the first trip of some plan leaves at this moment.
pub spec fn Planner.can_set_out(self, job: Job, tides: TideTable, departure: Moment) -> Bool {
  any timetable: Timetable {
    @can_keep(timetable, job, tides, job.stops.size) and timetable.trips[0].departure == departure
  }
}

// Whether the visit has the right route and stay for its trip's times.
pub spec fn Planner.is_visit(self, visit: Visit, job: Job, tides: TideTable, at: Int) -> Bool {
  job.stops.get(at) is some(stop)
    and @is_best_route(visit.trip, @place_before(job, at), stop.junction, tides)
    and visit.stay_begins == stop.beginning(visit.trip.arrival)
    and visit.stay_ends == visit.stay_begins + stop.stay
}

// Whether it finishes sooner than the other, or as soon and does as well in each tie-break.
pub spec fn Timetable.is_as_good_as(self, other: Timetable, job: Job) -> Bool {
  @finish(job) <= other.finish(job)
    and if @finish(job) == other.finish(job) {
      @stays_as_soon_as(other, job)
        and if @has_same_stays(other, job, job.stops.size) { @travels_as_well_as(other) }
    }
}

pub spec fn Timetable.has_same_stays(self, other: Timetable, job: Job, count: Int) -> Bool {
  every at in 0..count { @stay_begins(job, at) == other.stay_begins(job, at) }
}

// Whether the first stay that differs begins sooner.
pub spec fn Timetable.stays_as_soon_as(self, other: Timetable, job: Job) -> Bool {
  every at in 0..job.stops.size {
    if @has_same_stays(other, job, at) { @stay_begins(job, at) <= other.stay_begins(job, at) }
  }
}

// Whether the first trip that differs leaves later, or else arrives sooner.
pub spec fn Timetable.travels_as_well_as(self, other: Timetable) -> Bool {
  @trips.size == other.trips.size and every at, trip in @trips {
    if (every earlier in 0..at { @trips[earlier] == other.trips[earlier] }) {
      rival = other.trips[at]
      trip.departure > rival.departure
        or (trip.departure == rival.departure and trip.arrival <= rival.arrival)
    }
  }
}
