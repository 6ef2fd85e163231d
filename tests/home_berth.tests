// Jobs that start in a berth which is too shallow between 07:00 and 11:00.

import canals { Job, Offer, Refusal, Stop }
import ./samples { at, at_base, base, hotel, table_of, to_hotel }

const home = Stop { junction: base, berth_depth: 601 }

const morning_ebb = table_of([(at(6), 400), (at(7), 400), (at(9), 0), (at(11), 400), (at(14), 400)])

fn then_hotel(first: Stop) -> Job {
  Job { ready: at(6), stops: [first, Stop { junction: hotel }] }
}

fn offer(job: Job) -> Offer { at_base([to_hotel]).plan_job(job, morning_ebb) }

fn trips(job: Job) -> List<(Moment, Moment)> {
  :plan(plan) = offer(job) else panic("the job was refused")
  plan.visits.map(visit => (visit.trip.departure, visit.trip.arrival))
}

fn windows(job: Job) -> List<(Moment, Moment)> {
  at_base([to_hotel]).job_windows(job, morning_ebb).map(window => (window.first, window.last))
}

test "a stay that would leave the boat aground in its own berth is refused" {
  var job = then_hotel(Stop { ..home, stay: 2h })
  expect offer(job) == :refusal(Refusal { stop: 0, is_final: false })
  expect windows(job).is_empty()

  job.stops[0].latest = at(12)
  expect offer(job) == :refusal(Refusal { stop: 0, is_final: true })
}

test "the water before the boat is ready doesn't matter" {
  job = Job { ..then_hotel(Stop { ..home, stay: 2h }), ready: at(11) }
  expect trips(job) == [(at(11), at(11)), (at(13), at(13, 10))]
  expect windows(job) == [(at(11), at(11, 50))]
}

test "the boat has to be away before the ebb" {
  job = then_hotel(Stop { ..home, stay: 30m })
  expect trips(job) == [(at(6), at(6)), (at(6, 30), at(6, 40))]
  expect windows(job) == [(at(6), at(6, 30))]
  expect offer(Job { ..job, ready: at(9) }) == :refusal(Refusal { stop: 0, is_final: false })
}

test "time before the first trip doesn't count toward the longest wait" {
  job = then_hotel(Stop { ..home, stay: 30m, earliest: at(6, 20), longest_wait: 0s })
  expect trips(job) == [(at(6, 20), at(6, 20)), (at(6, 50), at(7))]
  expect windows(job) == [(at(6, 20), at(6, 30))]
  expect offer(Job { ..job, ready: at(9) }) == :refusal(Refusal { stop: 0, is_final: false })
}

test "a boat that never leaves has to float until the job finishes" {
  var job = Job { ready: at(6), stops: [Stop { ..home, earliest: at(7) }] }
  expect trips(job) == [(at(7), at(7))]

  job.stops[0].stay = 1us
  expect offer(job) == :refusal(Refusal { stop: 0, is_final: false })
}

test "a first stop with no depth, or at another junction, doesn't limit when the boat sets out" {
  no_depth = then_hotel(Stop { junction: base, stay: 2h })
  expect trips(no_depth) == [(at(6), at(6)), (at(8), at(8, 10))]
  expect windows(no_depth) == [(at(6), at(11, 50))]

  away = Job { ready: at(6), stops: [Stop { junction: hotel, stay: 2h, berth_depth: 601 }] }
  expect trips(away) == [(at(10, 50), at(11))]
  expect windows(away) == [(at(6), at(11, 50))]
}
