// Whole jobs. A job is a chain with two steps for each stop: getting there, and lying there.

part of planner

// The trip to a stop, and the stay there. The trip may take longer than its canals' times.
pub data Visit { trip: Route, stay_begins: Moment, stay_ends: Moment }

// It has a visit for each of the job's stops, in order.
pub data Plan { visits: List<Visit> } where visits.size > 0

pub fn Plan.finish(self) -> Moment { @visits[@visits.size - 1].stay_ends }

// `stop` is the position of the first stop that can't be served, from 0. Unless the refusal is
// final, it only says that the stop can't be served within this table.
pub data Refusal { stop: Size, is_final: Bool }

pub type Offer = plan(Plan) | refusal(Refusal)

// Offers the plan that finishes soonest. Among those, each stay in turn begins soonest. Among
// those, each trip in turn leaves latest and then arrives soonest.
pub fn Planner.plan_job(self, job: Job, tides: TideTable) -> Offer fails JobError {
  require @has_stops(job)

  job.check(tides, @scale)
  match best_run(Times.between(job.ready, tides.end()), @steps(job, tides)) {
    :run(run) => :plan(@plan_along(run, job, tides))
    :stuck(step) => {
      stop = step / 2
      :refusal(Refusal { stop, is_final: job.stops[stop].is_over_by(tides.end()) })
    }
  }
}

// Returns the moments at which the first trip leaves in any plan, in order and joined up.
pub fn Planner.job_windows(self, job: Job, tides: TideTable) -> List<Window> fails JobError {
  require @has_stops(job)

  job.check(tides, @scale)
  possible_starts(Times.between(job.ready, tides.end()), @steps(job, tides)).windows
}

// Whether all of the job's stops are junctions of this network.
pub fn Planner.has_stops(self, job: Job) -> Bool {
  job.stops.all(stop => @network.has_junction(stop.junction))
}

fn Planner.steps(self, job: Job, tides: TideTable) -> List<Step> {
  proved require @has_stops(job) and job.fault(tides, @scale) is none

  // A copy goes round the stops, so that this planner's boat stays where it is.
  var scout = copy self, steps = List<Step>()
  for stop in job.stops {
    trips = scout.trip_links(stop.junction, tides)
    steps.push(Step { links: trips, aim: :soon(stop.earliest else job.ready) })
    steps.push(Step { links: stop.links(@boat, @scale, tides), aim: :late })
    scout.move_to(stop.junction)
  }

  steps
}

fn Planner.plan_along(self, run: [Moment], job: Job, tides: TideTable) -> Plan {
  var scout = copy self, visits = List<Visit>()
  for at, stop in job.stops {
    trip = scout.trip(stop.junction, tides, run[2 * at], run[2 * at + 1])
    stay_begins = stop.stay_begins(trip.arrival)
    visits.push(Visit { trip, stay_begins, stay_ends: stay_begins + stop.stay })
    scout.move_to(stop.junction)
  }

  Plan { visits }
}
