// Fills in a tide table that has only a few readings a day.

part of tides

const max_steps = 1_000_000

pub type FillError = step_not_positive | too_many_steps

FillError is Shown {
  fn text(self) -> Text {
    match self {
      :step_not_positive => "the step isn't positive"
      :too_many_steps => "the tide table lasts more than {max_steps.with_commas()} steps"
    }
  }
}

// Returns a table with a reading at this one's start, at every step after that, and at its end. The
// heights are estimated by the rule of twelfths, so boats need a margin. A high or low water that
// those readings would hide is kept as well.
pub fn TideTable.filled_in(self, step: Duration) -> TideTable fails FillError {
  if step <= 0s { fail :step_not_positive }
  step_count = (@end() - @start()).micros().ceil_div(step.micros())
  if step_count > max_steps { fail :too_many_steps }

  var readings: List<Reading> = [@readings[0]]
  for steps in 1..=step_count {
    previous = readings[readings.size - 1]
    next = @estimate_at(min(@start() + step * steps, @end()))
    readings.append(@hidden_turns(previous, next))
    readings.push(next)
  }

  TideTable.new(readings) catch _ { panic("each reading is later than the one before it") }
}

fn TideTable.estimate_at(self, time: Moment) -> Reading {
  require @start() <= time <= @end()

  index = @index_at(time)
  if time == @readings[index].time { return @readings[index] }
  Reading { time, height: height_between(@readings[index], @readings[index + 1], time) }
}

// The planner takes the water to stay between two neighboring readings. If this table says that it
// doesn't stay between these two, returns the high and low waters that have to go between them.
fn TideTable.hidden_turns(self, previous: Reading, next: Reading) -> List<Reading> {
  require @start() <= previous.time < next.time

  skipped = @readings[@index_at(previous.time) + 1..@index_at(next.time - 1us) + 1]
  if skipped.all(reading => is_between(previous, reading, next)) { return [] }

  var turns = List<Reading>()
  for index, reading in skipped {
    before = turns.last() else previous
    after = skipped.get(index + 1) else next
    if not is_between(before, reading, after) { turns.push(reading) }
  }

  turns
}

fn is_between(before: Reading, reading: Reading, after: Reading) -> Bool {
  min(before.height, after.height) <= reading.height <= max(before.height, after.height)
}
