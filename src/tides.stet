// A tide table, and the heights of water that it forecasts for a stretch of time.

import ./gate { Span, high_of, levels_in, low_of, has_its_levels }
import ./levels { Height, Levels, Scale }

pub data Reading { time: Moment, height: Height }

// Between two readings, the water may be at any height from one to the other. Before the first and
// after the last, nothing is forecast.
pub type TideTable { pub readonly readings: List<Reading>, lowest: Height, highest: Height }
  where readings.size > 0 and lowest <= highest
  claim every i in 0..@readings.size {
    every j in 0..i { @readings[j].time < @readings[i].time }
  }
  claim every reading in @readings { @lowest <= reading.height <= @highest }

// `out_of_order` has the time of a reading that isn't later than the one before it.
pub type TableError = empty | out_of_order(Moment)

TableError is Shown {
  fn text(self) -> Text {
    match self {
      :empty => "the tide table has no readings"
      :out_of_order(time) => "the reading for {time} isn't later than the one before it"
    }
  }
}

// The readings have to be in order of time, and to include each high and low water.
pub fn TideTable.new(take readings: List<Reading>) -> TideTable fails TableError {
  claim succeeds
    == (readings.size > 0
      and every i in 1..readings.size { readings[i - 1].time < readings[i].time })
  claim if succeeds { result.readings == readings }

  if readings.is_empty() { fail :empty }
  var lowest = readings[0].height, highest = readings[0].height
  for i, reading in readings {
    if i > 0 and reading.time <= readings[i - 1].time { fail :out_of_order(reading.time) }
    lowest = min(lowest, reading.height)
    highest = max(highest, reading.height)
  }

  TideTable { readings, lowest, highest }
}

pub fn TideTable.start(self) -> Moment { @readings[0].time }

pub fn TideTable.end(self) -> Moment { @readings[@readings.size - 1].time }

// Returns the lowest and the highest water in the whole table.
pub fn TideTable.extremes(self) -> (Height, Height) { (@lowest, @highest) }

// Returns the finest scale that has a level for every height in the table.
pub fn TideTable.scale(self) -> Scale {
  claim @is_on(result)

  Scale.new(@lowest, @highest)
}

// Whether every height in the table has a level.
pub spec fn TideTable.is_on(self, scale: Scale) -> Bool {
  scale.lowest <= @lowest and @highest <= scale.highest()
}

// Whether the table allows for the water being at this height at some moment from `from` to `to`:
// either a reading in that time says so, or it's between two readings whose gap overlaps that time.
pub spec fn TideTable.forecasts(self, from: Moment, to: Moment, water: Int) -> Bool {
  (any reading in @readings { from <= reading.time <= to and water == reading.height })
    or any i in 1..@readings.size {
      @readings[i - 1].time < to
        and from < @readings[i].time
        and min(@readings[i - 1].height, @readings[i].height) <= water
        and water <= max(@readings[i - 1].height, @readings[i].height)
    }
}

// Whether the table covers a trip of so many seconds, and forecasts no water outside the levels.
pub spec fn TideTable.stays_in(
  self,
  scale: Scale,
  levels: Levels,
  departure: Moment,
  seconds: Int,
) -> Bool {
  opaque

  @start() <= departure
    and seconds >= 0
    and departure.micros() + 1_000_000 * seconds <= @end().micros()
    and every water: Height {
      if @forecasts(departure, departure + Duration.from_seconds(seconds), water) {
        scale.includes(levels, water)
      }
    }
}

// Whether a trip of so many seconds is forecast to meet water that's as low as the span's lowest
// level, and as high as its highest.
pub spec fn TideTable.meets(
  self,
  scale: Scale,
  span: Span,
  departure: Moment,
  seconds: Int,
) -> Bool {
  opaque

  arrival = departure + Duration.from_seconds(seconds.clamp(0, 1 << 41))
  (any low: Height {
    @forecasts(departure, arrival, low) and low <= scale.band(low_of(span)).high
  })
    and any high: Height {
      @forecasts(departure, arrival, high) and high >= scale.band(high_of(span)).low
    }
}

// Returns the lowest and the highest water that's forecast from `from` to `to`.
pub fn TideTable.extremes_during(self, from: Moment, to: Moment) -> (Height, Height) {
  require @start() <= from <= to <= @end()

  claim @extremes().0 <= result.0 <= result.1 <= @extremes().1
  claim every water: Int {
    if @forecasts(from, to, water) { result.0 <= water <= result.1 }
  }

  claim @forecasts(from, to, result.0) and @forecasts(from, to, result.1)

  first = @index_at(from)
  var index = first
  var low = @readings[index].height, high = low
  while @readings[index].time < to {
    invariant every i in first..=index { low <= @readings[i].height <= high }

    index += 1
    low = min(low, @readings[index].height)
    high = max(high, @readings[index].height)
  }

  (low, high)
}

// Returns the position of the last reading that isn't after `time`.
internal fn TideTable.index_at(self, time: Moment) -> Size {
  require @start() <= time

  @readings.partition_point(reading => reading.time <= time) - 1
}

// Whether the readings from `first` to `last` are all in a span's levels.
pub spec fn TideTable.are_in(self, scale: Scale, span: Span, first: Int, last: Int) -> Bool {
  0 <= first <= last < @readings.size and every index in first..=last {
    scale.band(low_of(span)).low <= @readings[index].height <= scale.band(high_of(span)).high
  }
}

// A trip between two readings only meets the levels from the lowest of those to the highest.
pub proof fn stays_between_readings(
  tides: TideTable,
  scale: Scale,
  span: Span,
  first: Int,
  last: Int,
  departure: Moment,
  seconds: Int,
) {
  require tides.are_in(scale, span, first, last),
    tides.readings[first].time <= departure,
    seconds >= 0
  require departure.micros() + 1_000_000 * seconds <= tides.readings[last].time.micros()

  claim tides.stays_in(scale, levels_in(span), departure, seconds)

  arrival = departure + Duration.from_seconds(seconds)
  prove every water: Height {
    if tides.forecasts(departure, arrival, water) { scale.includes(levels_in(span), water) }
  } by {
    prove low_of(span) <= (water - scale.lowest) / scale.step <= high_of(span)
  }
}

// Whether the readings from `first` to `last` go as low as the span's lowest level, and as high as
// its highest.
pub spec fn TideTable.go_across(self, scale: Scale, span: Span, first: Int, last: Int) -> Bool {
  0 <= first <= last < @readings.size
    and (any index in first..=last { @readings[index].height <= scale.band(low_of(span)).high })
    and any index in first..=last { @readings[index].height >= scale.band(high_of(span)).low }
}

// A trip meets each reading from the last one before it leaves to the first one after it arrives.
pub proof fn meets_readings(
  tides: TideTable,
  scale: Scale,
  span: Span,
  first: Int,
  last: Int,
  departure: Moment,
  seconds: Int,
) {
  spec arrival = departure.micros() + 1_000_000 * seconds

  require tides.go_across(scale, span, first, last), seconds >= 0
  require tides.start() <= departure, arrival <= tides.end().micros()
  require first + 1 == tides.readings.size or departure < tides.readings[first + 1].time
  require last == 0 or tides.readings[last - 1].time.micros() < arrival

  claim tides.meets(scale, span, departure, seconds)

  prove every index in first..=last {
    tides.forecasts(
      departure,
      departure + Duration.from_seconds(seconds),
      tides.readings[index].height,
    )
  }
}

pub proof fn longer_trip_meets_more(
  tides: TideTable,
  scale: Scale,
  span: Span,
  departure: Moment,
  seconds: Int,
  longer: Int,
) {
  require tides.meets(scale, span, departure, seconds), seconds <= longer

  claim tides.meets(scale, span, departure, longer)
}
