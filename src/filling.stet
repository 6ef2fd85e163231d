// Fills in a tide table that has only a few readings a day.

part of tides

const max_steps = 1_000_000

pub type FillError = step_not_positive | too_many_steps

FillError is Shown {
  fn text(self) -> Text {
    match self {
      :step_not_positive => "the step isn't positive"
      :too_many_steps => "the tide table lasts more than {max_steps.with_commas()} steps"
    }
  }
}

// Whether a reading is one of the table's own, or is what the rule of twelfths gives between two of
// them, and is no higher or lower than both.
pub spec fn TideTable.estimates(self, reading: Reading) -> Bool {
  opaque

  @readings.has(reading) or any i in 1..@readings.size {
    @readings[i - 1].time < reading.time < @readings[i].time
      and follows_twelfths(@readings[i - 1], reading, @readings[i])
      and min(@readings[i - 1].height, @readings[i].height) <= reading.height
      and reading.height <= max(@readings[i - 1].height, @readings[i].height)
  }
}

// Whether a moment is the table's start, or a whole number of steps after it.
pub spec fn TideTable.is_step(self, step: Duration, time: Moment) -> Bool {
  step > 0s and @start() <= time and (time.micros() - @start().micros()) % step.micros() == 0
}

// Whether the readings from `first` to `last` are a high or a low water: a whole run of equal
// readings, with no higher reading next to it, or else no lower one.
pub spec fn TideTable.is_turn(self, first: Int, last: Int) -> Bool {
  if not 0 <= first <= last < @readings.size { return false }
  height = @readings[first].height
  (is_start, is_end) = (first == 0, last + 1 == @readings.size)
  is_high = (is_start or @readings[first - 1].height < height)
    and (is_end or @readings[last + 1].height < height)
  is_low = (is_start or @readings[first - 1].height > height)
    and (is_end or @readings[last + 1].height > height)
  (is_high or is_low) and every i in first..=last { @readings[i].height == height }
}

// Returns a table with a reading at this one's start, at every step after that, and at its end. The
// heights are estimated by the rule of twelfths, so boats need a margin. Every high and low water
// is kept as well, by its first and last readings if the water stands.
pub fn TideTable.filled_in(self, step: Duration) -> TideTable fails FillError {
  // It always ends, and only fails if the step isn't positive or there would be too many.
  claim terminates
  claim never panics
  claim if step <= 0s {
    fails FillError(e) and e == :step_not_positive
  } else if (@end() - @start()).micros() > 1_000_000 * step.micros() {
    fails FillError(e) and e == :too_many_steps
  } else {
    succeeds
  }

  // It covers the same time, and has the same lowest and highest water.
  claim if succeeds {
    result.start() == @start() and result.end() == @end() and result.extremes() == @extremes()
  }

  // There's a reading at every step.
  claim if succeeds {
    every time: Moment {
      if @is_step(step, time) and time <= @end() {
        any reading in result.readings { reading.time == time }
      }
    }
  }

  // Each reading is an estimate, and is at a step or else at one end of a high or low water.
  claim if succeeds {
    every reading in result.readings {
      @estimates(reading)
        and (@is_step(step, reading.time) or any last in 0..@readings.size {
          any first in 0..=last {
            @is_turn(first, last) and (reading == @readings[first] or reading == @readings[last])
          }
        })
    }
  }

  // Both ends of every high or low water are in one of the new table, so it lasts through any
  // number of fillings.
  claim if succeeds {
    every last in 0..@readings.size {
      every first in 0..=last {
        if @is_turn(first, last) {
          any end in 0..result.readings.size {
            any start in 0..=end {
              kept = result.readings[start..=end]
              result.is_turn(start, end)
                and kept.has(@readings[first])
                and kept.has(@readings[last])
            }
          }
        }
      }
    }
  }

  // No water that the old table names is forgotten, whatever the step.
  claim if succeeds {
    every reading in @readings { result.forecasts(reading.time, reading.time, reading.height) }
  }

  if step <= 0s { fail :step_not_positive }
  step_count = (@end() - @start()).micros().ceil_div(step.micros())
  if step_count > max_steps { fail :too_many_steps }

  var readings: List<Reading> = [@readings[0]]
  for steps in 1..step_count + 1 {
    invariant readings.size > 0 and readings[0] == @readings[0]
    invariant readings[readings.size - 1].time.micros()
      == min(@start().micros() + step.micros() * (steps - 1), @end().micros())
    invariant are_in_time_order(readings)
    invariant every reading in readings { @estimates(reading) }
    invariant every reading in readings { @is_step(step, reading.time) or @ends_turn(reading) }

    invariant every time: Moment {
      if @is_step(step, time) and time <= readings[readings.size - 1].time {
        any reading in readings { reading.time == time }
      }
    }

    invariant every reading in @readings {
      if @ends_turn(reading) and reading.time <= readings[readings.size - 1].time {
        readings.has(reading)
      }
    }

    previous = readings[readings.size - 1]
    next = @estimate_at(min(@start() + step * steps, @end()))
    readings.append(@turns_between(previous.time, next.time))
    readings.push(next)
  }

  filled = TideTable.new(readings) catch _ { panic("each reading is later than the one before it") }
  proof filling_loses_nothing(filled, self)
  filled
}

fn TideTable.estimate_at(self, time: Moment) -> Reading {
  require @start() <= time <= @end()

  claim result.time == time and @estimates(result)
  claim every reading in @readings {
    if reading.time == time { result == reading }
  }

  index = @index_at(time)
  if time == @readings[index].time { return @readings[index] }
  Reading { time, height: height_between(@readings[index], @readings[index + 1], time) }
}

// Returns the first and last readings of high and low waters that are between two moments.
fn TideTable.turns_between(self, from: Moment, to: Moment) -> List<Reading> {
  require @start() <= from < to

  claim are_in_time_order(result)
  claim every turn in result { from < turn.time < to and @ends_turn(turn) }

  claim every reading in @readings {
    if @ends_turn(reading) and from < reading.time < to { result.has(reading) }
  }

  var turns = List<Reading>()
  for index in @index_at(from) + 1..@index_at(to - 1us) + 1 {
    // No turn that has been passed is missing.
    invariant every at in 0..index {
      if @ends_turn(@readings[at]) and from < @readings[at].time { turns.has(@readings[at]) }
    }

    if @must_keep(index) { turns.push(@readings[index]) }
  }

  turns
}

fn TideTable.must_keep(self, index: Size) -> Bool {
  require index < @readings.size

  claim result == @ends_turn(@readings[index])

  // A stand is only measured from its two ends, or a long one would take the square of its length.
  height = @readings[index].height
  if @readings.get(index - 1)?.height == height and @readings.get(index + 1)?.height == height {
    return false
  }

  (first, last) = @run_around(index)
  before = @readings.get(first - 1) else return true
  after = @readings.get(last + 1) else return true
  (before.height < height) == (after.height < height)
}

// Returns the first and last positions of the whole run of equal readings that has this one.
fn TideTable.run_around(self, index: Size) -> (Size, Size) {
  require index < @readings.size

  spec height = @readings[index].height
  claim result.0 <= index <= result.1 < @readings.size
  claim every at in result.0..=result.1 { @readings[at].height == height }
  claim result.0 == 0 or @readings[result.0 - 1].height != height
  claim result.1 + 1 == @readings.size or @readings[result.1 + 1].height != height

  var first = index, last = index
  while first > 0 and @readings[first - 1].height == @readings[index].height { first -= 1 }
  while last + 1 < @readings.size and @readings[last + 1].height == @readings[index].height {
    last += 1
  }

  (first, last)
}
