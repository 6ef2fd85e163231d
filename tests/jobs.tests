// Jobs among three landings. The Rio can't be used between 08:00 and 10:00.

import canals { Canal, CanalId, Job, Offer, Plan, Planner, Refusal, Stop, TideTable, Window }
import ./samples { at, at_base, base, from_six, hotel, museum, table_of, to_hotel }

const grand = CanalId(0)
const rio = CanalId(1)
const lagoon = CanalId(2)

fn tide_up_to(high_water: i32) -> TideTable {
  table_of(from_six(1h, [100, 205, 390, high_water, 390, 205, 100, 205, 300]))
}

const tides = tide_up_to(500)

fn with_lagoon() -> Planner {
  to_museum = Canal { ..to_hotel, from: hotel, to: museum }
  at_base([to_hotel, Canal { ..to_museum, bridge: 1800 }, Canal { ..to_museum, seconds: 3000 }])
}

fn without_lagoon() -> Planner {
  var planner = with_lagoon()
  planner.close(lagoon)
  planner
}

fn job_of(take stops: List<Stop>) -> Job { Job { ready: at(6, 0), stops } }

fn outing(hotel_wait: Duration? = none, museum_wait: Duration? = none) -> Job {
  job_of([
    Stop { junction: hotel, stay: 5m, earliest: at(7, 30), longest_wait: hotel_wait },
    Stop { junction: museum, stay: 20m, longest_wait: museum_wait },
    Stop { junction: base },
  ])
}

fn early_outing() -> Job {
  var job = outing(hotel_wait: 0m, museum_wait: 30m)
  job.stops[0].latest = at(8, 0)
  job
}

fn museum_at_nine() -> Job {
  job_of([Stop { junction: museum, earliest: at(9, 0), latest: at(9, 0) }])
}

fn plan_for(planner: Planner, job: Job) -> Plan {
  :plan(plan) = planner.plan_job(job, tides) else panic("the job was refused")
  plan
}

// Each trip's departure, arrival and canals.
fn trips(planner: Planner, job: Job) -> List<(Moment, Moment, List<CanalId>)> {
  plan_for(planner, job).visits.map(visit => {
    (visit.trip.departure, visit.trip.arrival, visit.trip.legs.map(leg => leg.canal))
  })
}

fn stays(planner: Planner, job: Job) -> List<(Moment, Moment)> {
  plan_for(planner, job).visits.map(visit => (visit.stay_begins, visit.stay_ends))
}

fn not_within_table(stop: Size) -> Offer { :refusal(Refusal { stop, is_final: false }) }

fn final(stop: Size) -> Offer { :refusal(Refusal { stop, is_final: true }) }

test "the boat waits for the way home" {
  expect trips(without_lagoon(), outing()) == [
    (at(7, 20), at(7, 30), [grand]),
    (at(7, 35), at(7, 45), [rio]),
    (at(10, 0), at(10, 20), [rio, grand]),
  ]
  expect stays(without_lagoon(), outing())
    == [(at(7, 30), at(7, 35)), (at(7, 45), at(8, 5)), (at(10, 20), at(10, 20))]
  expect plan_for(without_lagoon(), outing()).finish() == at(10, 20)
}

test "a longest wait moves the waiting to an earlier place" {
  expect trips(without_lagoon(), outing(museum_wait: 30m)) == [
    (at(7, 20), at(7, 30), [grand]),
    (at(10, 0), at(10, 10), [rio]),
    (at(10, 30), at(10, 50), [rio, grand]),
  ]
  expect trips(without_lagoon(), outing(hotel_wait: 0m, museum_wait: 30m)) == [
    (at(9, 45), at(9, 55), [grand]),
    (at(10, 0), at(10, 10), [rio]),
    (at(10, 30), at(10, 50), [rio, grand]),
  ]
}

test "a job with no way home is refused there, until the Lagoon is opened" {
  var job = early_outing()
  expect without_lagoon().plan_job(job, tides) == not_within_table(2)

  job.stops[2].latest = at(14, 0)
  expect without_lagoon().plan_job(job, tides) == final(2)
  expect trips(with_lagoon(), job) == [
    (at(7, 20), at(7, 30), [grand]),
    (at(7, 35), at(7, 45), [rio]),
    (at(8, 5), at(9, 5), [lagoon, grand]),
  ]

  job.stops[2].stay = 1us
  expect without_lagoon().plan_job(job, tides) == not_within_table(2)
}

test "the boat waits for a quicker way, if that arrives no later" {
  job = Job { ready: at(9, 10), stops: [Stop { junction: museum }] }
  expect trips(with_lagoon(), job) == [(at(9, 10), at(10, 10), [grand, lagoon])]
  expect trips(with_lagoon(), Job { ..job, ready: at(9, each(20, 30)) })
    == [(at(10, 0), at(10, 20), [grand, rio])]
}

test "the boat arrives early if it has to" {
  expect trips(without_lagoon(), museum_at_nine()) == [(at(7, 40), at(8, 0), [grand, rio])]
  expect stays(without_lagoon(), museum_at_nine()) == [(at(9, 0), at(9, 0))]
}

test "the boat only lies at a shallow berth while it floats throughout each level" {
  var job = Job {
    ready: at(10, 20),
    stops: [Stop { junction: hotel, stay: 30m, berth_depth: 601 }],
  }

  expect trips(without_lagoon(), job) == [(at(10, 20), at(10, 30), [grand])]
  expect trips(without_lagoon(), Job { ..job, ready: at(10, 21) })
    == [(at(12, 50), at(13, 0), [grand])]

  job.stops[0].berth_depth = 600
  expect without_lagoon().plan_job(job, tides) == not_within_table(0)
}

test "a trip goes slowly, by the quickest route that's open throughout" {
  var job = job_of([
    Stop { junction: hotel, earliest: at(7, 0), latest: at(7, 0), longest_wait: 0m },
    Stop { junction: museum, earliest: at(7, 50), longest_wait: 0m },
  ])
  expect trips(with_lagoon(), job) == [(at(6, 50), at(7, 0), [grand]), (at(7, 0), at(7, 50), [rio])]

  job.stops[1].earliest = at(8, 1)
  expect trips(with_lagoon(), job)
    == [(at(6, 50), at(7, 0), [grand]), (at(7, 0), at(8, 1), [lagoon])]
  expect without_lagoon().plan_job(job, tides) == not_within_table(1)
}

test "a trip to where the boat is has no legs, and can't go slowly" {
  var job = job_of([
    Stop { junction: base, stay: 5m, earliest: at(7, 0) },
    Stop { junction: base, earliest: at(8, 0) },
  ])
  expect trips(without_lagoon(), job) == [(at(7, 0), at(7, 0), []), (at(8, 0), at(8, 0), [])]

  job.stops[0].latest = at(7, 0)
  for edit stop in job.stops { stop.longest_wait = 27m }
  expect without_lagoon().plan_job(job, tides) == not_within_table(1)
}

test "both questions fail for a bad job" {
  planner = without_lagoon()
  expect planner.plan_job(job_of([]), tides) fails :no_stops
  expect planner.job_windows(job_of([]), tides) fails :no_stops

  backward = job_of([Stop { junction: hotel, earliest: at(8, 0), latest: at(7, 59) }])
  expect planner.plan_job(backward, tides) fails :latest_before_earliest(0)
  expect planner.job_windows(backward, tides) fails :latest_before_earliest(0)

  unforecast = Job { ..outing(), ready: each(at(5, 59), at(14, 1)) }
  expect planner.plan_job(unforecast, tides) fails :ready_not_forecast
  expect planner.job_windows(unforecast, tides) fails :ready_not_forecast

  expect planner.plan_job(outing(), tide_up_to(640)) fails :off_scale(640)
  expect planner.job_windows(outing(), tide_up_to(640)) fails :off_scale(640)
}

test "a job's windows are the first departures of all its plans" {
  expect without_lagoon().job_windows(outing(), tides)
    == [Window { first: at(6, 0), last: at(12, 55) }]
  expect without_lagoon().job_windows(early_outing(), tides).is_empty()
  expect with_lagoon().job_windows(early_outing(), tides)
    == [Window { first: at(6, 0), last: at(7, 50) }]
  expect without_lagoon().job_windows(museum_at_nine(), tides)
    == [Window { first: at(6, 0), last: at(7, 40) }]
}

test "a job's windows break while the only way is shut" {
  expect without_lagoon().job_windows(job_of([Stop { junction: museum }]), tides)
    == [Window { first: at(6, 0), last: at(7, 40) }, Window { first: at(10, 0), last: at(13, 40) }]
}
