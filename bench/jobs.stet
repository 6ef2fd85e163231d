// Times jobs in a made-up city, with a week of ten-minute readings. A canal closes before each one.
// Its arguments are the city's side, the number of jobs, and the stops in each. With none, it exits
// with 1 if six stops in a city of Venice's size don't feel instant.

import canals { CanalId, Job, JunctionId, Network, Planner, Stop }
import random
import ../made_up
import ../tests/samples { lagoon_scale, taxi }

const instant = 100ms

fn any_job(network: Network, stop_count: Size, edit rng: random.Rng) -> Job {
  ready = Moment.epoch() + 1m * rng.below(24 * 60)
  stops = List.filled_by(stop_count, _ => Stop {
    junction: network.landings[rng.below(network.landings.size)].junction,
    stay: 1m * rng.below(120),
    earliest: if rng.chance(0.3) { ready + 1h * rng.below(12) } else { none },
    latest: if rng.chance(0.1) { ready + 24h } else { none },
    longest_wait: if rng.chance(0.3) { 1m * rng.below(60) } else { none },
    berth_depth: if rng.chance(0.3) { i32(rng.between(500, 1500)) } else { none },
  })

  Job { ready, stops }
}

// Returns whether they felt instant, on average.
fn report(label: Str, times: [Duration]) -> Bool {
  mean = times.sum(time => time.micros()) / times.size
  slowest = times.max() else panic("there's a job")
  Console.print("{label}: {mean} us on average, and {slowest.micros()} us at most")
  1us * mean <= instant
}

fn time_jobs(side: Size, job_count: Size, stop_count: Size) -> Bool {
  network = made_up.city(1, side, side)
  week = made_up.tides(Moment.epoch(), 7)
  var planner = Planner.new(network, taxi, lagoon_scale, JunctionId(0)), rng = random.new(1)
  var plan_times = List<Duration>(), window_times = List<Duration>(), planned = 0
  for _ in 0..job_count {
    job = any_job(network, stop_count, edit rng)
    closed = CanalId(rng.below(network.canals.size))
    planner.close(closed)

    start = Clock.monotonic()
    has_plan = planner.plan_job(job, week) is :plan(_)
    middle = Clock.monotonic()
    windows = planner.job_windows(job, week)
    plan_times.push(middle - start)
    window_times.push(Clock.monotonic() - middle)

    if has_plan == windows.is_empty() { panic("a job has windows exactly when it has a plan") }
    planned += Int(has_plan)
    planner.reopen(closed)
  }

  Console.print("{planned} of {job_count} jobs have a plan, on {network.junction_count} junctions")
  report("plan_job", plan_times) & report("job_windows", window_times)
}

fn main() -> u8 {
  if Env.args().filter_map(arg => arg.to_int()) is [side, job_count, stop_count] {
    _ = time_jobs(side, job_count, stop_count)
    return 0
  }

  u8(not time_jobs(24, 300, 6))
}
