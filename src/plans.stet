// Whole jobs. A job is a chain with two steps for each stop: getting there, and lying there.

part of planner

// The trip to a stop, and the stay there. The trip may take longer than its canals' times.
pub data Visit { trip: Route, stay_begins: Moment, stay_ends: Moment }

// It has a visit for each of the job's stops, in order.
pub data Plan { visits: List<Visit> } where visits.size > 0

pub fn Plan.finish(self) -> Moment { @visits[@visits.size - 1].stay_ends }

// `stop` is the position of the first stop that can't be served, from 0. Unless the refusal is
// final, it only says that the stop can't be served within this table.
pub data Refusal { stop: Size, is_final: Bool }

pub type Offer = plan(Plan) | refusal(Refusal)

// Offers the plan that finishes soonest. Among those, each stay in turn begins soonest. Among
// those, each trip in turn leaves latest and then arrives soonest.
pub fn Planner.plan_job(self, job: Job, tides: TideTable) -> Offer fails JobError {
  require @has_junctions_for(job)

  // A plan never strands the boat: every trip is passable throughout, it floats at every berth
  // whose depth is given, and every stop's times are kept.
  claim if succeeds and result is :plan(plan) {
    @can_keep(plan.timetable(), job, tides, job.stops.size)
      and plan.finish() == plan.timetable().finish(job)
      and every at, visit in plan.visits { @is_visit(visit, job, tides, at) }
  }

  // The boat is never aground in a berth whose depth is given, including the one where it starts.
  claim if succeeds and result is :plan(plan) {
    every at, stop in job.stops {
      (from, to) = (@mooring(plan.timetable(), job, at), plan.timetable().leaving(job, at))
      every water: Height {
        if stop.berth_depth is some(depth) and tides.forecasts(from, to, water) {
          @boat.draft < depth + water
        }
      }
    }
  }

  // If any plan exists, one is offered, and none finishes sooner or wins a tie.
  claim every other: Timetable {
    if succeeds and @can_keep(other, job, tides, job.stops.size) {
      result is :plan(plan) and plan.timetable().is_as_good_as(other, job)
    }
  }

  // A refusal names the first stop for which the job, cut off after that stop, has no plan.
  claim if succeeds and result is :refusal(refusal) {
    every count in 1..=job.stops.size { @can_serve(job, tides, count) == (count <= refusal.stop) }
  }

  claim if succeeds and result is :refusal(refusal) {
    job.stops.get(refusal.stop) is some(refused)
      and refusal.is_final
        == (refused.latest is some(latest)
          and latest.micros() + refused.stay.micros() <= tides.end().micros())
  }

  claim if job.fault(tides, @scale) is some(fault) {
    fails JobError(e) and e == fault
  } else {
    succeeds
  }

  (starts, steps) = @chain_for(job, tides)
  match best_run(starts, steps) {
    :run(run) => {
      proof best_run_is_best_plan(self, job, tides, starts, steps, run)
      :plan(@plan_along(run, job, tides))
    }
    :stuck(step) => {
      proof runs_are_plans(self, job, tides, starts, steps)
      stop = step / 2
      :refusal(Refusal { stop, is_final: job.stops[stop].is_over_by(tides.end()) })
    }
  }
}

// Returns the moments at which the first trip leaves in any plan, in order and joined up.
pub fn Planner.job_windows(self, job: Job, tides: TideTable) -> List<Window> fails JobError {
  require @has_junctions_for(job)

  claim if succeeds {
    are_in_order(result) and every departure: Moment {
      is_in_window(result, departure) == @can_set_out(job, tides, departure)
    }
  }

  claim if job.fault(tides, @scale) is some(fault) {
    fails JobError(e) and e == fault
  } else {
    succeeds
  }

  (starts, steps) = @chain_for(job, tides)
  proof runs_are_plans(self, job, tides, starts, steps)
  possible_starts(starts, steps).windows
}

// Whether all of the job's stops are junctions of this network.
pub fn Planner.has_junctions_for(self, job: Job) -> Bool {
  job.stops.all(stop => @network.has_junction(stop.junction))
}

// Checks the job, and returns when its chain can start and what its steps are.
fn Planner.chain_for(self, job: Job, tides: TideTable) -> (Times, List<Step>) fails JobError {
  proved require @has_junctions_for(job)

  claim if job.fault(tides, @scale) is some(fault) {
    fails JobError(e) and e == fault
  } else {
    succeeds and @is_chain(job, tides, result.0, result.1)
  }

  job.check(tides, @scale)
  (@starts(job, tides), @steps(job, tides))
}

// Returns the moments until which the boat can wait for its first trip. If the first stop is at its
// own junction then it's already in that berth, whose depth is the only limit that applies yet.
fn Planner.starts(self, job: Job, tides: TideTable) -> Times {
  proved require job.fault(tides, @scale) is none

  claim every time: Moment { result.has(time) == @can_wait(job, tides, time) }

  first = job.stops[0]
  if first.junction != @origin { return Times.between(job.ready, tides.end()) }
  first.afloat_from(job.ready, @boat, @scale, tides)
}

fn Planner.steps(self, job: Job, tides: TideTable) -> List<Step> {
  proved require @has_junctions_for(job) and job.fault(tides, @scale) is none

  claim @are_steps(result, job, tides, job.stops.size)

  // A copy goes round the stops, so that this planner's boat stays where it is.
  var scout = copy self, steps = List<Step>()
  for at, stop in job.stops {
    invariant scout.is_scout_of(self, @place_before(job, at)) and @are_steps(steps, job, tides, at)

    proof scout_finds_the_same(scout, self, stop.junction, tides)
    trips = scout.trip_links(stop.junction, tides)
    steps.push(Step { links: trips, aim: :soon(stop.earliest else tides.start()) })
    steps.push(Step { links: stop.links(@boat, @scale, tides), aim: :late })
    scout.move_to(stop.junction)
  }

  steps
}

fn Planner.plan_along(self, run: [Moment], job: Job, tides: TideTable) -> Plan {
  proved require @has_junctions_for(job) and tides.is_on(@scale)
  proved require @can_keep(timetable_of(run), job, tides, job.stops.size)

  claim result.timetable() == timetable_of(run) and result.finish() == timetable_of(run).finish(job)
  claim every at, visit in result.visits { @is_visit(visit, job, tides, at) }

  var scout = copy self, visits = List<Visit>()
  for at, stop in job.stops {
    invariant scout.is_scout_of(self, @place_before(job, at)) and visits.size == at

    proof scout_finds_the_same(scout, self, stop.junction, tides)
    trip = scout.trip(stop.junction, tides, run[2 * at], run[2 * at + 1])
    stay_begins = stop.stay_begins(trip.arrival)
    visits.push(Visit { trip, stay_begins, stay_ends: stay_begins + stop.stay })
    scout.move_to(stop.junction)
  }

  Plan { visits }
}
