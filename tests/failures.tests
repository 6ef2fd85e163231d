// What a user reads when a question fails.

import canals { Job, Stop }
import ./samples { at, at_base, hotel, morning_ebb, table_of, to_hotel }

const errand = Job { ready: at(6), stops: [Stop { junction: hotel }] }

fn failure<T: Owned, E: Shown>(ask: fn() -> T fails E) -> Text? {
  _ = ask() catch error { return "{error}" }
  none
}

test "a table that leaves the scale at both ends fails with the height that the question needs" {
  (planner, tides) = (at_base([to_hotel]), table_of([(at(6), 640), (at(7), -1)]))
  too_low = "a water height of -1 mm is off the scale"
  expect failure(() => planner.departure_windows(hotel, tides)) == too_low
  expect failure(() => planner.plan_job(errand, tides)) == too_low
  expect failure(() => planner.job_windows(errand, tides)) == too_low

  too_high = "a water height of 640 mm is off the scale"
  expect failure(() => planner.route(hotel, tides, at(6))) == too_high
  expect failure(() => planner.arrivals(tides, at(6))) == too_high
}

test "a route's failure says which end of the trip isn't forecast" {
  planner = at_base([to_hotel])
  expect failure(() => planner.route(hotel, morning_ebb, at(5, 59)))
    == "the tide table doesn't cover the time of departure"
  expect failure(() => planner.route(hotel, morning_ebb, at(13, 55)))
    == "the tide table ends before the boat could arrive"
}

test "a job's failure says what's wrong with it" {
  planner = at_base([to_hotel])
  expect failure(() => planner.plan_job(Job { ..errand, stops: [] }, morning_ebb))
    == "the job has no stops"
  expect failure(() => planner.plan_job(Job { ..errand, ready: at(5, 59) }, morning_ebb))
    == "the tide table doesn't cover the moment at which the boat is ready"
}

test "a failure to fill in a table says what's wrong with the step" {
  expect failure(() => morning_ebb.filled_in(0s)) == "the step isn't positive"
  expect failure(() => morning_ebb.filled_in(1us))
    == "the tide table lasts more than 1,000,000 steps"
}
