import ./times { Window }

fn minute(count: Int) -> Moment { Moment.epoch() + 1m * count }

fn minutes(first: Int, last: Int) -> Window { Window { first: minute(first), last: minute(last) } }

// A step that takes from `least` to `most`, all in one of the spells.
fn step(spells: [Window], least: Duration, most: Duration, aim: Aim) -> Step {
  Step { links: spells.map(spell => Link { starts: spell, ends: spell, least, most }), aim }
}

const all_day = minutes(0, 1440)
const any_time = Times.between(all_day.first, all_day.last)
const at_once = Aim.soon(minute(0))

test "a run starts late if it couldn't wait for a later step" {
  steps = [
    step([all_day], 10m, 10m, at_once),
    step([all_day], 0m, 5m, :late),
    step([minutes(60, 80), minutes(200, 210)], 10m, 1h, at_once),
  ]
  expect best_run(any_time, steps) == :run([45, 55, 60, 70].map(minute))
  expect possible_starts(any_time, steps).windows == [minutes(45, 60), minutes(185, 190)]
}

test "ending a step soon enough comes before starting late" {
  enough = each(0, 30, 90)
  steps = [
    step([all_day], 10m, 1h, :soon(minute(enough))),
    step([all_day], 0m, 24h, :late),
    step([minutes(60, 80)], 10m, 1h, at_once),
  ]
  end = enough.clamp(10, 60)
  expect best_run(any_time, steps) == :run([end - 10, end, 60, 70].map(minute))
}

test "a chain is stuck at the first step that can't be taken" {
  steps = [
    step([minutes(30, 60)], 10m, 1h, at_once),
    step([minutes(0, 39)], 0m, 1h, :late),
    step([], 0m, 1h, at_once),
  ]
  expect best_run(any_time, steps) == :stuck(1)
  expect possible_starts(any_time, steps).is_empty()
}
