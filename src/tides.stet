// A tide table, and the heights of water that it forecasts for a stretch of time.

part filling
part proofs/filling, proofs/tides

import ./gate { Span, high_of, levels_in, low_of }
import ./levels { Band, Height, Levels, Scale }
import ./times { Window }
import ./twelfths { follows_twelfths, height_between }

pub data Reading { time: Moment, height: Height }

// Between two readings, the water may be at any height from one to the other. Before the first and
// after the last, nothing is forecast.
pub type TideTable { pub readonly readings: List<Reading>, lowest: Height, highest: Height }
  where readings.size > 0 and lowest <= highest
  claim every i in 0..@readings.size {
    every j in 0..i { @readings[j].time < @readings[i].time }
  }
  claim every reading in @readings { @lowest <= reading.height <= @highest }
  claim any reading in @readings { reading.height == @lowest }
  claim any reading in @readings { reading.height == @highest }

// `out_of_order` has the time of a reading that isn't later than the one before it.
pub type TableError = empty | out_of_order(Moment)

TableError is Shown {
  fn text(self) -> Text {
    match self {
      :empty => "the tide table has no readings"
      :out_of_order(time) => "the reading for {time} isn't later than the one before it"
    }
  }
}

// The readings have to be in order of time, and to include each high and low water.
pub fn TideTable.new(take readings: List<Reading>) -> TideTable fails TableError {
  claim succeeds
    == (readings.size > 0
      and every i in 1..readings.size { readings[i - 1].time < readings[i].time })
  claim if succeeds { result.readings == readings }

  if readings.is_empty() { fail :empty }
  var lowest = readings[0].height, highest = readings[0].height
  for i, reading in readings {
    if i > 0 and reading.time <= readings[i - 1].time { fail :out_of_order(reading.time) }
    lowest = min(lowest, reading.height)
    highest = max(highest, reading.height)
  }

  TideTable { readings, lowest, highest }
}

pub fn TideTable.start(self) -> Moment { @readings[0].time }

pub fn TideTable.end(self) -> Moment { @readings[@readings.size - 1].time }

// Returns the lowest and the highest water in the whole table.
pub fn TideTable.extremes(self) -> (Height, Height) { (@lowest, @highest) }

// Returns the finest scale that has a level for every height in the table.
pub fn TideTable.scale(self) -> Scale {
  claim @is_on(result) and result.is_finest(@lowest, @highest)

  Scale.new(@lowest, @highest)
}

// Whether every height in the table has a level.
pub spec fn TideTable.is_on(self, scale: Scale) -> Bool {
  scale.lowest <= @lowest and @highest <= scale.highest()
}

// Returns the table's lowest water if that's below the scale, or else its highest if that's above.
internal fn TideTable.height_off(self, scale: Scale) -> Height? {
  claim (result is none) == @is_on(scale)

  scale.height_off(@lowest, @highest)
}

// Whether the table allows for the water being at this height at some moment from `from` to `to`:
// either a reading in that time says so, or it's between two readings whose gap overlaps that time.
pub spec fn TideTable.forecasts(self, from: Moment, to: Moment, water: Int) -> Bool {
  (any reading in @readings { from <= reading.time <= to and water == reading.height })
    or any i in 1..@readings.size {
      @readings[i - 1].time < to
        and from < @readings[i].time
        and min(@readings[i - 1].height, @readings[i].height) <= water
        and water <= max(@readings[i - 1].height, @readings[i].height)
    }
}

// Returns the lowest and the highest water that's forecast from `from` to `to`.
pub fn TideTable.extremes_during(self, from: Moment, to: Moment) -> (Height, Height) {
  require @start() <= from <= to <= @end()

  claim @extremes().0 <= result.0 <= result.1 <= @extremes().1
  claim every water: Int {
    if @forecasts(from, to, water) { result.0 <= water <= result.1 }
  }

  claim @forecasts(from, to, result.0) and @forecasts(from, to, result.1)

  first = @index_at(from)
  var index = first
  var low = @readings[index].height, high = low
  while @readings[index].time < to {
    invariant every i in first..=index { low <= @readings[i].height <= high }

    index += 1
    low = min(low, @readings[index].height)
    high = max(high, @readings[index].height)
  }

  (low, high)
}

// Whether the table covers the time from `from` to `to`, and forecasts no water outside the band.
pub spec fn TideTable.keeps_to(self, band: Band, from: Moment, to: Moment) -> Bool {
  @start() <= from and to <= @end() and every water: Height {
    if @forecasts(from, to, water) { band.low <= water <= band.high }
  }
}

pub spec fn is_in_spell(spells: [Window], from: Moment, to: Moment) -> Bool {
  any spell in spells { spell.first <= from and to <= spell.last }
}

// Returns the longest stretches of time in which no water is forecast outside the band.
internal fn TideTable.spells_in(self, band: Band) -> List<Window> {
  claim every from: Moment {
    every to: Moment {
      if from <= to { is_in_spell(result, from, to) == @keeps_to(band, from, to) }
    }
  } by {
    if from <= to and @keeps_to(band, from, to) { is_between_readings(self, band, from, to) }
  }

  var spells = List<Window>(), first: Size = 0
  for index, reading in @readings {
    invariant first <= index and @are_inside(band, first, index - 1)
    invariant every spell in spells { @keeps_to(band, spell.first, spell.last) }
    invariant every j in 0..index {
      every i in 0..=j {
        if @are_inside(band, i, j) {
          is_in_spell(spells, @readings[i].time, @readings[j].time)
            or (first <= i and @are_inside(band, first, index))
        }
      }
    }

    invariant first == 0 or not is_in(band, @readings[first - 1])

    if not is_in(band, reading) {
      first = index + 1
    } else if index + 1 == @readings.size or not is_in(band, @readings[index + 1]) {
      spells.push(Window { first: @readings[first].time, last: reading.time })
    }
  }

  spells
}

fn is_in(band: Band, reading: Reading) -> Bool { band.low <= reading.height <= band.high }

// Returns the position of the last reading that isn't after `time`.
internal fn TideTable.index_at(self, time: Moment) -> Size {
  require @start() <= time

  @readings.partition_point(reading => reading.time <= time) - 1
}
