// Fills in a tide table that has only a few readings a day.

part of tides

const max_steps = 1_000_000

pub type FillError = step_not_positive | too_many_steps

FillError is Shown {
  fn text(self) -> Text {
    match self {
      :step_not_positive => "the step isn't positive"
      :too_many_steps => "the tide table lasts more than {max_steps.with_commas()} steps"
    }
  }
}

// Returns a table with a reading at this one's start, at every step after that, and at its end. The
// heights are estimated by the rule of twelfths, so boats need a margin.
pub fn TideTable.filled_in(self, step: Duration) -> TideTable fails FillError {
  if step <= 0s { fail :step_not_positive }
  step_count = (@end() - @start()).micros().ceil_div(step.micros())
  if step_count > max_steps { fail :too_many_steps }

  var readings: List<Reading> = [@readings[0]]
  for steps in 1..=step_count {
    readings.push(@estimate_at(min(@start() + step * steps, @end())))
  }

  TideTable.new(readings) catch _ { panic("each reading is later than the one before it") }
}

fn TideTable.estimate_at(self, time: Moment) -> Reading {
  require @start() <= time <= @end()

  index = @index_at(time)
  if time == @readings[index].time { return @readings[index] }
  Reading { time, height: height_between(@readings[index], @readings[index + 1], time) }
}
