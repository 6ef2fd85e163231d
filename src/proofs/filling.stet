// Why a table that keeps another's high and low waters forecasts all of its readings, and has those
// high and low waters itself.

part of tides

// The next two are shorthand for the proofs, and the claims on `filled_in` only need `is_turn`.
// They're public so that a user's own claims can name them.

// Whether a reading is the first or the last of a high or low water.
pub spec fn TideTable.ends_turn(self, reading: Reading) -> Bool {
  opaque

  any last in 0..@readings.size {
    any first in 0..=last {
      @is_turn(first, last) and (reading == @readings[first] or reading == @readings[last])
    }
  }
}

// Whether there's a high or low water of this height that lasts from `from` to `to`, or longer.
pub spec fn TideTable.has_turn(self, from: Moment, to: Moment, height: Height) -> Bool {
  any last in 0..@readings.size {
    any first in 0..=last {
      @is_turn(first, last)
        and @readings[first].height == height
        and @readings[first].time <= from <= to <= @readings[last].time
    }
  }
}

spec fn are_in_time_order(readings: [Reading]) -> Bool {
  every i in 1..readings.size { readings[i - 1].time < readings[i].time }
}

// A height, counted upward for a high water and downward for a low one.
spec fn toward(is_high: Bool, reading: Reading) -> Int {
  if is_high { Int(reading.height) } else { -Int(reading.height) }
}

spec fn is_between(before: Reading, reading: Reading, after: Reading) -> Bool {
  min(before.height, after.height) <= reading.height <= max(before.height, after.height)
}

// The highest reading between two lower ones is in a high water, and the same goes for a low water.
// The table's ends will do in place of those two.
proof fn turns_somewhere(tides: TideTable, is_high: Bool, before: Int, top: Int, after: Int) {
  spec readings = tides.readings

  require -1 <= before < top < after <= readings.size
  require before == -1 or toward(is_high, readings[before]) < toward(is_high, readings[top])
  require after == readings.size
    or toward(is_high, readings[after]) < toward(is_high, readings[top])
  require every i in before + 1..after {
    toward(is_high, readings[i]) <= toward(is_high, readings[top])
  }

  claim any last in top..after {
    any first in before + 1..=top { tides.is_turn(first, last) }
  }

  (first, last) = tides.run_around(top)
  prove before < first and last < after and tides.is_turn(first, last)
}

// If a reading is beyond the estimates on both sides of it, then the tide turns between them.
proof fn hidden_reading_has_turn(tides: TideTable, previous: Reading, at: Int, next: Reading) {
  spec readings = tides.readings

  require tides.estimates(previous), tides.estimates(next), 0 <= at < readings.size
  require previous.time < readings[at].time < next.time,
    not is_between(previous, readings[at], next)

  claim any turn in readings {
    tides.ends_turn(turn) and previous.time < turn.time < next.time
  }

  is_high = readings[at].height > previous.height
  (before, after) = (tides.index_at(previous.time), tides.index_at(next.time - 1us) + 1)
  top = before
    + 1
    + (readings[before + 1..after].find_max_by(reading => toward(is_high, reading)) else 0)

  // Each estimate is between two old readings, so one of those also falls short of the top.
  left = if toward(is_high, readings[before]) < toward(is_high, readings[top]) {
    before
  } else {
    before + 1
  }

  right = if toward(is_high, readings[after]) < toward(is_high, readings[top]) {
    after
  } else {
    after - 1
  }

  turns_somewhere(tides, is_high, left, top, right)
}

// Whether the readings are estimates from another table, and have its high and low waters.
spec fn TideTable.is_filled_from(self, tides: TideTable) -> Bool {
  @start() == tides.start()
    and @end() == tides.end()
    and (every reading in @readings { tides.estimates(reading) })
    and every reading in tides.readings {
      if tides.ends_turn(reading) { @readings.has(reading) }
    }
}

proof fn reading_is_forecast(filled: TideTable, tides: TideTable, at: Int) {
  require filled.is_filled_from(tides), 0 <= at < tides.readings.size

  spec reading = tides.readings[at]
  claim filled.forecasts(reading.time, reading.time, reading.height)

  index = filled.index_at(reading.time)
  previous = filled.readings[index]
  if previous.time == reading.time {
    prove previous == reading
    return
  }

  next = filled.readings[index + 1]
  if not is_between(previous, reading, next) { hidden_reading_has_turn(tides, previous, at, next) }
}

proof fn turn_is_kept(filled: TideTable, tides: TideTable, first: Int, last: Int) {
  require filled.is_filled_from(tides), tides.is_turn(first, last)

  spec (from, to) = (tides.readings[first], tides.readings[last])
  claim filled.has_turn(from.time, to.time, from.height)

  readings = tides.readings
  is_high = (first == 0 or readings[first - 1].height < from.height)
    and (last + 1 == readings.size or readings[last + 1].height < from.height)
  (start, end) = (filled.index_at(from.time), filled.index_at(to.time))
  prove tides.ends_turn(from) and tides.ends_turn(to)
  prove filled.readings[start] == from and filled.readings[end] == to
  prove every i in start..=end { filled.readings[i].height == from.height }

  // The old readings on each side are still forecast, so the new table falls away there too.
  before = filled.readings[..start].find_last_where(
    reading => toward(is_high, reading) < toward(is_high, from)
  ) else -1
  if first > 0 {
    reading_is_forecast(filled, tides, first - 1)
    prove filled.index_at(readings[first - 1].time) <= before
  }

  rest = filled.readings[end..]
  after = end
    + (rest.find_where(reading => toward(is_high, reading) < toward(is_high, from)) else rest.size)
  if last + 1 < readings.size {
    reading_is_forecast(filled, tides, last + 1)
    prove after <= filled.index_at(readings[last + 1].time - 1us) + 1
  }

  turns_somewhere(filled, is_high, before, start, after)
}

proof fn filling_loses_nothing(filled: TideTable, tides: TideTable) {
  require filled.is_filled_from(tides)

  claim every at, reading in tides.readings {
    filled.forecasts(reading.time, reading.time, reading.height)
  } by {
    reading_is_forecast(filled, tides, at)
  }

  claim filled.extremes() == tides.extremes()

  claim every last in 0..tides.readings.size {
    every first in 0..=last {
      if tides.is_turn(first, last) {
        any end in 0..filled.readings.size {
          any start in 0..=end {
            kept = filled.readings[start..=end]
            filled.is_turn(start, end)
              and kept.has(tides.readings[first])
              and kept.has(tides.readings[last])
          }
        }
      }
    }
  } by {
    turn_is_kept(filled, tides, first, last)
  }
}
