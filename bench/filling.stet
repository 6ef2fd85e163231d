// Times filling in tables of a million steps, and asks each question of the result. It panics on a
// wrong answer.

import canals { Job, JunctionId, Planner, Reading, Stop, TideTable }
import ../made_up
import ../tests/samples { taxi }

const step_count = 1_000_000

// A table of a million seconds, with high and low water by turns.
fn zigzag(gap: Duration) -> TideTable {
  TideTable.new(List.filled_by(1s * step_count / gap + 1, index => Reading {
    time: Moment.epoch() + gap * index,
    height: if index % 2 == 0 { 0 } else { 600 },
  }))
}

fn ask_everything(tides: TideTable) {
  planner = Planner.new(made_up.city(1, 24, 24), taxi, tides.scale(), JunctionId(0))
  farthest = planner.arrivals(tides, tides.start()).last() else panic("the boat is at a landing")
  to = farthest.landing.junction
  job = Job {
    ready: tides.start(),
    stops: [Stop { junction: to, stay: 1h }, Stop { junction: planner.origin }],
  }

  if planner.route(to, tides, tides.start()) is none { panic("an arrival has a route") }
  if planner.departure_windows(to, tides).is_empty() { panic("a route has a window") }
  if (planner.plan_job(job, tides) is :plan(_)) == planner.job_windows(job, tides).is_empty() {
    panic("a job has windows exactly when it has a plan")
  }
}

fn main() {
  // In the last of these, every step hides a high water.
  for (gap, expected_size) in [
    (1s * step_count, step_count + 1),
    (20_000s, step_count + 1),
    (500ms, 2 * step_count + 1),
  ] {
    published = zigzag(gap)
    start = Clock.monotonic()
    tides = published.filled_in(1s)
    middle = Clock.monotonic()
    if tides.readings.size != expected_size { panic("it has the wrong number of readings") }
    ask_everything(tides)
    Console.print("From {published.readings.size} readings, it took {middle - start}")
    Console.print("  and the questions took {Clock.monotonic() - middle}")
  }
}
