// Fills in a tide table that has only a few readings a day.

part of tides

const max_steps = 1_000_000

pub type FillError = step_not_positive | too_many_steps

FillError is Shown {
  fn text(self) -> Text {
    match self {
      :step_not_positive => "the step isn't positive"
      :too_many_steps => "the tide table lasts more than {max_steps.with_commas()} steps"
    }
  }
}

// Whether a reading is one of the table's own, or is what the rule of twelfths gives between two of
// them, and is no higher or lower than both.
pub spec fn TideTable.estimates(self, reading: Reading) -> Bool {
  opaque

  @readings.has(reading) or any i in 1..@readings.size {
    @readings[i - 1].time < reading.time < @readings[i].time
      and follows_twelfths(@readings[i - 1], reading, @readings[i])
      and min(@readings[i - 1].height, @readings[i].height) <= reading.height
      and reading.height <= max(@readings[i - 1].height, @readings[i].height)
  }
}

// Whether a moment is the table's start, or a whole number of steps after it.
pub spec fn TideTable.is_step(self, step: Duration, time: Moment) -> Bool {
  step > 0s and @start() <= time and (time.micros() - @start().micros()) % step.micros() == 0
}

// Whether the readings from `first` to `last` are a high or a low water: a whole run of equal
// readings, with no higher reading next to it, or else no lower one.
pub spec fn TideTable.is_turn(self, first: Int, last: Int) -> Bool {
  if not 0 <= first <= last < @readings.size { return false }
  height = @readings[first].height
  (is_start, is_end) = (first == 0, last + 1 == @readings.size)
  is_high = (is_start or @readings[first - 1].height < height)
    and (is_end or @readings[last + 1].height < height)
  is_low = (is_start or @readings[first - 1].height > height)
    and (is_end or @readings[last + 1].height > height)
  (is_high or is_low) and every i in first..=last { @readings[i].height == height }
}

// Returns a table with a reading at this one's start, at every step after that, and at its end. The
// heights are estimated by the rule of twelfths, so boats need a margin. A high or low water that
// those readings would hide is kept as well.
pub fn TideTable.filled_in(self, step: Duration) -> TideTable fails FillError {
  claim if step <= 0s {
    fails FillError(e) and e == :step_not_positive
  } else if (@end() - @start()).micros() > 1_000_000 * step.micros() {
    fails FillError(e) and e == :too_many_steps
  } else {
    succeeds
  }

  claim if succeeds { result.start() == @start() and result.end() == @end() }
  claim if succeeds {
    every reading in result.readings { @estimates(reading) }
  }

  // There's a reading at every step, and any others are old ones.
  claim if succeeds {
    every time: Moment {
      if @is_step(step, time) and time <= @end() {
        any reading in result.readings { reading.time == time }
      }
    }
  }

  claim if succeeds {
    every reading in result.readings { @is_step(step, reading.time) or @readings.has(reading) }
  }

  // Every high and low water keeps its first and last readings.
  claim if succeeds {
    every last in 0..@readings.size {
      every first in 0..=last {
        if @is_turn(first, last) {
          result.readings.has(@readings[first]) and result.readings.has(@readings[last])
        }
      }
    }
  }

  // No water that the old table names is forgotten, whatever the step.
  claim if succeeds {
    every reading in @readings { result.forecasts(reading.time, reading.time, reading.height) }
  }

  claim if succeeds { result.extremes() == @extremes() }
  claim never panics
  claim terminates

  if step <= 0s { fail :step_not_positive }
  step_count = (@end() - @start()).micros().ceil_div(step.micros())
  if step_count > max_steps { fail :too_many_steps }

  var readings: List<Reading> = [@readings[0]]
  for steps in 1..step_count + 1 {
    invariant readings.size > 0 and readings[0] == @readings[0]
    invariant readings[readings.size - 1].time.micros()
      == min(@start().micros() + step.micros() * (steps - 1), @end().micros())
    invariant are_in_order(readings)
    invariant every reading in readings { @estimates(reading) }
    invariant every reading in readings { @is_step(step, reading.time) or @readings.has(reading) }
    invariant every time: Moment {
      if @is_step(step, time) and time <= readings[readings.size - 1].time {
        any reading in readings { reading.time == time }
      }
    }

    invariant every reading in @readings {
      if reading.time <= readings[readings.size - 1].time { allow_for(readings, reading) }
    }

    previous = readings[readings.size - 1]
    next = @estimate_at(min(@start() + step * steps, @end()))
    readings.append(@hidden_turns(previous, next))
    readings.push(next)
  }

  TideTable.new(readings) catch _ { panic("each reading is later than the one before it") }
}

spec fn are_in_order(readings: [Reading]) -> Bool {
  every i in 1..readings.size { readings[i - 1].time < readings[i].time }
}

// Whether a reading is among these, or is between the two that are around it.
spec fn allow_for(readings: [Reading], reading: Reading) -> Bool {
  readings.has(reading) or any i in 1..readings.size {
    readings[i - 1].time < reading.time < readings[i].time
      and is_between(readings[i - 1], reading, readings[i])
  }
}

fn TideTable.estimate_at(self, time: Moment) -> Reading {
  require @start() <= time <= @end()

  claim result.time == time and @estimates(result)
  claim every reading in @readings {
    if reading.time == time { result == reading }
  }

  index = @index_at(time)
  if time == @readings[index].time { return @readings[index] }
  Reading { time, height: height_between(@readings[index], @readings[index + 1], time) }
}

// The planner takes the water to stay between two neighboring readings. If this table says that it
// doesn't stay between these two, returns the high and low waters that have to go between them.
fn TideTable.hidden_turns(self, previous: Reading, next: Reading) -> List<Reading> {
  require @start() <= previous.time < next.time

  claim are_in_order(result)
  claim every turn in result {
    @readings.has(turn) and previous.time < turn.time < next.time
  }

  claim every reading in @readings {
    if previous.time < reading.time < next.time { allow_for([previous] + result + [next], reading) }
  }

  skipped = @readings[@index_at(previous.time) + 1..@index_at(next.time - 1us) + 1]
  if skipped.all(reading => is_between(previous, reading, next)) { return [] }

  var turns = List<Reading>()
  for index, reading in skipped {
    invariant every turn in turns { skipped[..index].has(turn) }

    invariant every reading in skipped[..index] {
      allow_for([previous] + turns + [skipped.get(index) else next], reading)
    }

    before = turns.last() else previous
    after = skipped.get(index + 1) else next
    if not is_between(before, reading, after) { turns.push(reading) }
  }

  turns
}

fn is_between(before: Reading, reading: Reading, after: Reading) -> Bool {
  min(before.height, after.height) <= reading.height <= max(before.height, after.height)
}
