// Jobs with berths that are too shallow between 07:00 and 11:00, including the one where the boat
// starts.

import canals { Job, JunctionId, Offer, Plan, Planner, Refusal, Stop }
import ./samples { at, at_base, base, hotel, morning_ebb, to_hotel }

const home = Stop { junction: base, berth_depth: 601 }
const shallow_hotel = Stop { ..home, junction: hotel }

fn then_hotel(first: Stop) -> Job {
  Job { ready: at(6), stops: [first, Stop { junction: hotel }] }
}

fn lying_at(origin: JunctionId) -> Planner {
  var planner = at_base([to_hotel])
  planner.move_to(origin)
  planner
}

fn offer(job: Job, origin: JunctionId = base) -> Offer {
  lying_at(origin).plan_job(job, morning_ebb)
}

fn plan_for(job: Job, origin: JunctionId = base) -> Plan {
  :plan(plan) = offer(job, origin) else panic("the job was refused")
  plan
}

fn trips(job: Job, origin: JunctionId = base) -> List<(Moment, Moment)> {
  plan_for(job, origin).visits.map(visit => (visit.trip.departure, visit.trip.arrival))
}

fn windows(job: Job, origin: JunctionId = base) -> List<(Moment, Moment)> {
  lying_at(origin).job_windows(job, morning_ebb).map(window => (window.first, window.last))
}

test "a stay that would leave the boat aground in its own berth is refused" {
  var job = then_hotel(Stop { ..home, stay: 2h })
  expect offer(job) == :refusal(Refusal { stop: 0, is_final: false })
  expect windows(job).is_empty()

  job.stops[0].latest = at(12)
  expect offer(job) == :refusal(Refusal { stop: 0, is_final: true })
}

test "the water before the boat is ready doesn't matter" {
  job = Job { ..then_hotel(Stop { ..home, stay: 2h }), ready: at(11) }
  expect trips(job) == [(at(11), at(11)), (at(13), at(13, 10))]
  expect windows(job) == [(at(11), at(11, 50))]
}

test "the boat has to be away before the ebb" {
  job = then_hotel(Stop { ..home, stay: 30m })
  expect trips(job) == [(at(6), at(6)), (at(6, 30), at(6, 40))]
  expect windows(job) == [(at(6), at(6, 30))]
  expect offer(Job { ..job, ready: at(9) }) == :refusal(Refusal { stop: 0, is_final: false })
}

test "time before the first trip doesn't count toward the longest wait" {
  job = then_hotel(Stop { ..home, stay: 30m, earliest: at(6, 20), longest_wait: 0s })
  expect trips(job) == [(at(6, 20), at(6, 20)), (at(6, 50), at(7))]
  expect windows(job) == [(at(6, 20), at(6, 30))]
  expect offer(Job { ..job, ready: at(9) }) == :refusal(Refusal { stop: 0, is_final: false })
}

test "a boat that never leaves has to float until the job finishes" {
  var job = Job { ready: at(6), stops: [Stop { ..home, earliest: at(7) }] }
  expect trips(job) == [(at(7), at(7))]

  job.stops[0].stay = 1us
  expect offer(job) == :refusal(Refusal { stop: 0, is_final: false })
}

test "a first stop with no depth, or at another junction, doesn't limit when the boat sets out" {
  no_depth = then_hotel(Stop { junction: base, stay: 2h })
  expect trips(no_depth) == [(at(6), at(6)), (at(8), at(8, 10))]
  expect windows(no_depth) == [(at(6), at(11, 50))]

  away = Job { ready: at(6), stops: [Stop { junction: hotel, stay: 2h, berth_depth: 601 }] }
  expect trips(away) == [(at(10, 50), at(11))]
  expect windows(away) == [(at(6), at(11, 50))]
}

test "the home berth moves with the boat" {
  stranded = Job {
    ready: at(6),
    stops: [Stop { ..shallow_hotel, stay: 2h }, Stop { junction: base }],
  }

  expect offer(stranded, origin: hotel) == :refusal(Refusal { stop: 0, is_final: false })
  expect windows(stranded, origin: hotel).is_empty()

  away = Job { ready: at(6), stops: [Stop { ..home, stay: 2h }] }
  expect trips(away, origin: hotel) == [(at(10, 50), at(11))]
  expect windows(away, origin: hotel) == [(at(6), at(11, 50))]
}

test "two stops at one junction are separate berths" {
  first = Stop { ..shallow_hotel, stay: 10m }
  then_deep = Job { ready: at(6), stops: [first, Stop { junction: hotel, earliest: at(12) }] }
  expect trips(then_deep) == [(at(6), at(6, 10)), (at(7), at(7))]

  both_shallow = Job { ready: at(6), stops: [first, Stop { ..shallow_hotel, earliest: at(12) }] }
  expect trips(both_shallow) == [(at(10, 50), at(11)), (at(12), at(12))]

  for job in [then_deep, both_shallow] {
    expect plan_for(job).finish() == at(12) and windows(job) == [(at(6), at(13, 40))]
  }
}

test "the last berth may dry once the stay has ended" {
  var job = Job { ready: at(6), stops: [Stop { ..shallow_hotel, stay: 50m }] }
  expect trips(job) == [(at(6), at(6, 10))] and plan_for(job).finish() == at(7)

  job.stops[0].stay = 55m
  expect trips(job) == [(at(10, 50), at(11))] and plan_for(job).finish() == at(11, 55)
}
