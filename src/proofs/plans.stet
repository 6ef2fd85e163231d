// Why the runs through a job's chain are its plans.

part of planner

spec fn Planner.is_scout_of(self, planner: Planner, place: JunctionId) -> Bool {
  identical(@network, planner.network)
    and @boat == planner.boat
    and @scale == planner.scale
    and @closed == planner.closed
    and @origin == place
}

proof fn scout_finds_the_same(scout: Planner, planner: Planner, to: JunctionId, tides: TideTable) {
  require scout.is_scout_of(planner, scout.origin)

  spec from = scout.origin
  claim every departure: Moment {
    every arrival: Moment {
      scout.can_travel(from, to, tides, departure, arrival)
        == planner.can_travel(from, to, tides, departure, arrival)
    }
  } by {
    prove every course: Course {
      scout.is_passable(course.legs, from, to, tides, departure, arrival)
        == planner.is_passable(course.legs, from, to, tides, departure, arrival)
    }
  }

  claim every route: Route {
    if scout.is_best_route(route, from, to, tides) { planner.is_best_route(route, from, to, tides) }
  }
}

// Whether the two steps are getting to a stop and lying there.
spec fn Planner.are_for_stop(
  self,
  trip: Step,
  stay: Step,
  from: JunctionId,
  stop: Stop,
  tides: TideTable,
) -> Bool {
  opaque

  trip.aim == Aim.soon(stop.earliest else tides.start())
    and stay.aim is :late
    and @are_trips(trip.links, from, stop.junction, tides)
    and every arrival: Moment {
      every leaving: Moment {
        are_linked(stay.links, arrival, leaving)
          == stop.allows(@boat, @scale, tides, arrival, leaving)
      }
    }
}

spec fn Planner.are_steps(self, steps: [Step], job: Job, tides: TideTable, count: Int) -> Bool {
  count <= job.stops.size and steps.size == 2 * count and every at in 0..count {
    @are_for_stop(steps[2 * at], steps[2 * at + 1], @place_before(job, at), job.stops[at], tides)
  }
}

spec fn Planner.is_chain(self, job: Job, tides: TideTable, starts: Times, steps: [Step]) -> Bool {
  job.stops.size > 0
    and @are_steps(steps, job, tides, job.stops.size)
    and every time: Moment { starts.has(time) == @can_wait(job, tides, time) }
}

spec fn timetable_of(run: [Moment]) -> Timetable {
  opaque

  claim result.trips.size == run.size / 2 and have_same_trips(run, result)

  Timetable {
    trips: range_list(0, run.size / 2)
      .map(at => TripTimes { departure: run[2 * at], arrival: run[2 * at + 1] }),
  }
}

spec fn run_of(timetable: Timetable, job: Job) -> Run {
  opaque

  spec last = 2 * timetable.trips.size
  claim result.times.size == last + 1 and result.times[last] == timetable.finish(job)
  claim have_same_trips(result.times, timetable)

  Run {
    times: range_list(0, 2 * timetable.trips.size + 1).map(at => {
      if timetable.trips.get(at / 2) is some(trip) {
        if at % 2 == 0 { trip.departure } else { trip.arrival }
      } else {
        timetable.finish(job)
      }
    }),
  }
}

spec fn have_same_trips(run: [Moment], timetable: Timetable) -> Bool {
  2 * timetable.trips.size <= run.size and every at, trip in timetable.trips {
    trip.departure == run[2 * at] and trip.arrival == run[2 * at + 1]
  }
}

proof fn can_leave_at_once(
  planner: Planner,
  stop: Stop,
  tides: TideTable,
  arrival: Moment,
  leaving: Moment,
) {
  require stop.allows(planner.boat, planner.scale, tides, arrival, leaving)

  spec end = stop.beginning(arrival) + stop.stay
  claim end <= leaving and stop.allows(planner.boat, planner.scale, tides, arrival, end)
}

proof fn run_is_plan(
  planner: Planner,
  job: Job,
  tides: TideTable,
  starts: Times,
  steps: [Step],
  run: [Moment],
  count: Int,
) {
  require planner.is_chain(job, tides, starts, steps),
    count > 0,
    is_run(run, starts, steps, 2 * count)

  spec timetable = timetable_of(run)
  claim planner.can_keep(timetable, job, tides, count)
  claim timetable.trips[0].departure == run[0] and timetable.finish(job) <= run[2 * count]

  can_leave_at_once(
    planner,
    job.stops[count - 1],
    tides,
    timetable.trips[count - 1].arrival,
    run[2 * count],
  )
}

proof fn plan_is_run(
  planner: Planner,
  job: Job,
  tides: TideTable,
  starts: Times,
  steps: [Step],
  timetable: Timetable,
  count: Int,
) {
  require planner.is_chain(job, tides, starts, steps),
    planner.can_keep(timetable, job, tides, count)

  spec run = run_of(timetable, job).times
  claim is_run(run, starts, steps, 2 * count) and run[0] == timetable.trips[0].departure

  prove every step in 0..2 * count { are_linked(steps[step].links, run[step], run[step + 1]) } by {
    at = step / 2
    prove planner.are_for_stop(
      steps[2 * at],
      steps[2 * at + 1],
      planner.place_before(job, at),
      job.stops[at],
      tides,
    )
  }
}

proof fn runs_are_plans(
  planner: Planner,
  job: Job,
  tides: TideTable,
  starts: Times,
  steps: [Step],
) {
  require planner.is_chain(job, tides, starts, steps)

  claim every count in 1..=job.stops.size {
    planner.can_serve(job, tides, count) == has_run(starts, steps, 2 * count)
  } by {
    prove every run: Run {
      if is_run(run.times, starts, steps, 2 * count) { planner.can_serve(job, tides, count) }
    } by {
      run_is_plan(planner, job, tides, starts, steps, run.times, count)
    }

    prove every timetable: Timetable {
      if planner.can_keep(timetable, job, tides, count) { has_run(starts, steps, 2 * count) }
    } by {
      plan_is_run(planner, job, tides, starts, steps, timetable, count)
    }
  }

  claim every time: Moment {
    planner.can_set_out(job, tides, time) == can_start(time, starts, steps)
  } by {
    prove every run: Run {
      if is_run(run.times, starts, steps, steps.size) and run.times[0] == time {
        planner.can_set_out(job, tides, time)
      }
    } by {
      run_is_plan(planner, job, tides, starts, steps, run.times, job.stops.size)
    }

    prove every timetable: Timetable {
      if planner.can_keep(timetable, job, tides, job.stops.size)
          and timetable.trips[0].departure == time {
        can_start(time, starts, steps)
      }
    } by {
      plan_is_run(planner, job, tides, starts, steps, timetable, job.stops.size)
    }
  }
}

// A trip's delay is how long after the earliest time its stay begins.
proof fn delays_are_stays(
  planner: Planner,
  job: Job,
  tides: TideTable,
  starts: Times,
  steps: [Step],
  timetable: Timetable,
  run: [Moment],
  at: Int,
) {
  require planner.is_chain(job, tides, starts, steps),
    planner.can_keep(timetable, job, tides, job.stops.size)
  require have_same_trips(run, timetable), 0 <= at < job.stops.size

  claim steps[2 * at + 1].aim is :late
  claim steps[2 * at].delay(run[2 * at + 1])
    == timetable.stay_begins(job, at) - (job.stops[at].earliest else tides.start())
}

proof fn better_run_is_better_plan(
  planner: Planner,
  job: Job,
  tides: TideTable,
  starts: Times,
  steps: [Step],
  run: [Moment],
  other: Timetable,
) {
  spec (ours, rival, count) = (timetable_of(run), run_of(other, job).times, job.stops.size)

  require planner.is_chain(job, tides, starts, steps), is_as_good(run, rival, steps)
  require planner.can_keep(ours, job, tides, count), planner.can_keep(other, job, tides, count)
  require ours.finish(job) <= run[2 * count]

  claim ours.is_as_good_as(other, job)

  if ours.finish(job) != other.finish(job) { return }
  prove every stops in 0..=count {
    if ours.has_same_stays(other, job, stops) { have_same_delays(run, rival, steps, 2 * stops) }
  } by {
    prove every step in 0..2 * stops {
      steps[step].delay(run[step + 1]) == steps[step].delay(rival[step + 1])
    } by {
      delays_are_stays(planner, job, tides, starts, steps, ours, run, step / 2)
    }
  }

  prove every at in 0..count {
    if ours.has_same_stays(other, job, at) {
      ours.stay_begins(job, at) <= other.stay_begins(job, at)
    }
  } by {
    delays_are_stays(planner, job, tides, starts, steps, ours, run, at)
  }

  if not ours.has_same_stays(other, job, count) { return }
  prove is_as_well_aimed(run, rival, steps)
  prove every at, trip in ours.trips {
    if (every earlier in 0..at { ours.trips[earlier] == other.trips[earlier] }) {
      trip.departure > other.trips[at].departure
        or (trip.departure == other.trips[at].departure and trip.arrival <= other.trips[at].arrival)
    }
  } by {
    prove every step in 0..2 * at { run[step] == rival[step] } by {
      prove ours.trips[step / 2] == other.trips[step / 2]
    }

    if at > 0 {
      delays_are_stays(planner, job, tides, starts, steps, ours, run, at - 1)
    }
  }
}

proof fn best_run_is_best_plan(
  planner: Planner,
  job: Job,
  tides: TideTable,
  starts: Times,
  steps: [Step],
  run: [Moment],
) {
  require planner.is_chain(job, tides, starts, steps), is_best_run(run, starts, steps)

  claim planner.can_keep(timetable_of(run), job, tides, job.stops.size)
  claim every other: Timetable {
    if planner.can_keep(other, job, tides, job.stops.size) {
      timetable_of(run).is_as_good_as(other, job)
    }
  } by {
    plan_is_run(planner, job, tides, starts, steps, other, job.stops.size)
    better_run_is_better_plan(planner, job, tides, starts, steps, run, other)
  }

  run_is_plan(planner, job, tides, starts, steps, run, job.stops.size)
}

proof fn closing_adds_no_plan(
  planner: Planner,
  before: Planner,
  id: CanalId,
  job: Job,
  tides: TideTable,
) {
  require identical(planner.network, before.network),
    planner.boat == before.boat,
    planner.scale == before.scale
  require planner.origin == before.origin,
    before.network.has_canal(id),
    planner.closed == before.closed.with_item_at(Int(id), true)

  claim every timetable: Timetable {
    if planner.can_keep(timetable, job, tides, job.stops.size) {
      before.can_keep(timetable, job, tides, job.stops.size)
    }
  } by {
    prove every at, times in timetable.trips {
      before.can_travel(
        planner.place_before(job, at),
        job.stops[at].junction,
        tides,
        times.departure,
        times.arrival,
      )
    } by {
      (from, to) = (planner.place_before(job, at), job.stops[at].junction)
      prove every course: Course {
        if planner.is_passable(course.legs, from, to, tides, times.departure, times.arrival) {
          before.is_passable(course.legs, from, to, tides, times.departure, times.arrival)
        }
      }
    }
  }
}

proof fn closing_helps_no_job(
  planner: Planner,
  before: Planner,
  id: CanalId,
  job: Job,
  tides: TideTable,
) {
  require identical(planner.network, before.network),
    planner.boat == before.boat,
    planner.scale == before.scale
  require planner.origin == before.origin,
    before.network.has_canal(id),
    planner.closed == before.closed.with_item_at(Int(id), true)

  claim if planner.has_junctions_for(job)
      and planner.plan_job(job, tides) returns now
      and before.plan_job(job, tides) returns earlier
      and now is :plan(plan) {
    earlier is :plan(other) and other.finish() <= plan.finish()
  }

  closing_adds_no_plan(planner, before, id, job, tides)

  // The plan that's offered now could have been kept before.
  prove if planner.has_junctions_for(job) and planner.plan_job(job, tides) returns :plan(kept) {
    before.can_keep(kept.timetable(), job, tides, job.stops.size)
  }
}
