// Compares filled-in tables with a plain model of the rule of twelfths, on odd tables and steps.

import canals { Reading, TideTable }
import random

// Adds up what the water has moved in each of the six parts, and then rounds by the remainder.
fn model_height(readings: [Reading], time: Moment) -> i32 {
  before = readings.last_where(reading => reading.time <= time) else panic("it's covered")
  after = readings.first_where(reading => reading.time > time) else return before.height
  gap = i128((after.time - before.time).micros())
  var left = 6 * i128((time - before.time).micros()), total = 12 * gap * before.height
  for twelfths in [1, 2, 3, 3, 2, 1] {
    spent = min(left, gap)
    total += (i128(after.height) - before.height) * twelfths * spent
    left -= spent
  }

  is_nearer_above = total.floor_mod(12 * gap) >= 6 * gap
  i32(total.floor_div(12 * gap) + Int(is_nearer_above))
}

fn model_steps(readings: [Reading], step: Duration) -> List<Reading> {
  last = readings[readings.size - 1]
  var steps = List<Reading>(), time = readings[0].time
  while time < last.time {
    steps.push(Reading { time, height: model_height(readings, time) })
    time += step
  }

  steps + [last]
}

// Returns each run of equal readings that has no higher reading next to it, or no lower one.
fn model_turns(readings: [Reading]) -> List<List<Reading>> {
  runs = readings.chunks_by(reading => reading.height).map(run => copy run)
  var turns = List<List<Reading>>()
  for i, run in runs {
    beside = [i - 1, i + 1].filter_map(other => runs.get(other).map(near => near[0].height))
    if beside.all(other => other < run[0].height) or beside.all(other => other > run[0].height) {
      turns.push(run)
    }
  }

  turns
}

// Readings are from a microsecond to centuries apart, and a step may be longer than the table.
// Some tides have only three heights, so that they often stand, and some have any at all.
fn any_table_and_step(seed: u64) -> (TideTable, Duration) {
  var rng = random.new(seed)
  tick = [1us, 1us, 10m, 1us * (1 << 52)][rng.below(4)]
  range = [1, 6, 1000, Int(i32.max_value())][rng.below(4)]
  var time = Moment.epoch() - tick * rng.below(100)
  tides = TideTable.new(List.filled_by(rng.between(1, 10), _ => {
    time += tick * rng.between(1, 12) + 1us * rng.below(2)
    Reading { time, height: i32(rng.between(-range, range)) }
  }))

  (tides, tick * rng.between(1, [3, 12, 80][rng.below(3)]))
}

test "the readings are the model's steps, and the ends of each high and low water" (seed: u64) {
  (tides, step) = any_table_and_step(seed)
  var expected = model_steps(tides.readings, step)
  for turn in model_turns(tides.readings) {
    expected.push_unique(turn[0])
    expected.push_unique(turn[turn.size - 1])
  }

  expect tides.filled_in(step).readings == expected.sorted_by(reading => reading.time)
}

test "a filled-in table forecasts every old reading, and nothing beyond them" (seed: u64) {
  (tides, step) = any_table_and_step(seed)
  filled = tides.filled_in(step)
  expect (filled.start(), filled.end()) == (tides.start(), tides.end())
  expect filled.extremes() == tides.extremes()

  for (one, other) in [(tides, filled), (filled, tides)] {
    for reading in one.readings {
      (low, high) = other.extremes_during(reading.time, reading.time)
      expect low <= reading.height <= high
    }
  }
}

test "however often a table is filled in, its high and low waters stay as they were" (seed: u64) {
  (tides, step) = any_table_and_step(seed)
  var filled = copy tides, rng = random.new(~seed)
  for _ in 0..4 {
    filled = filled.filled_in(max(step * rng.between(1, 4) / rng.between(1, 4), 1us))
    for turn in model_turns(tides.readings) {
      (first, last) = (turn[0], turn[turn.size - 1])
      expect filled.extremes_during(first.time, last.time) == (first.height, first.height)
    }
  }
}
