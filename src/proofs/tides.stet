// Which levels a trip meets, given the readings around it.

part of tides

// Whether the table covers a trip of so many seconds, and forecasts no water outside the levels.
pub spec fn TideTable.stays_in(
  self,
  scale: Scale,
  levels: Levels,
  departure: Moment,
  seconds: Int,
) -> Bool {
  opaque

  @start() <= departure
    and seconds >= 0
    and departure.micros() + 1_000_000 * seconds <= @end().micros()
    and every water: Height {
      if @forecasts(departure, departure + Duration.from_seconds(seconds), water) {
        scale.includes(levels, water)
      }
    }
}

// Whether a trip of so many seconds is forecast to meet water that's as low as the span's lowest
// level, and as high as its highest.
pub spec fn TideTable.meets(
  self,
  scale: Scale,
  span: Span,
  departure: Moment,
  seconds: Int,
) -> Bool {
  opaque

  arrival = departure + Duration.from_seconds(seconds.clamp(0, 1 << 41))
  (any low: Height {
    @forecasts(departure, arrival, low) and low <= scale.band(low_of(span)).high
  })
    and any high: Height {
      @forecasts(departure, arrival, high) and high >= scale.band(high_of(span)).low
    }
}

// Whether the readings from `first` to `last` are all in a span's levels.
pub spec fn TideTable.are_in(self, scale: Scale, span: Span, first: Int, last: Int) -> Bool {
  0 <= first <= last < @readings.size and every index in first..=last {
    scale.band(low_of(span)).low <= @readings[index].height <= scale.band(high_of(span)).high
  }
}

// A trip between two readings only meets the levels from the lowest of those to the highest.
pub proof fn stays_between_readings(
  tides: TideTable,
  scale: Scale,
  span: Span,
  first: Int,
  last: Int,
  departure: Moment,
  seconds: Int,
) {
  require tides.are_in(scale, span, first, last),
    tides.readings[first].time <= departure,
    seconds >= 0
  require departure.micros() + 1_000_000 * seconds <= tides.readings[last].time.micros()

  claim tides.stays_in(scale, levels_in(span), departure, seconds)

  arrival = departure + Duration.from_seconds(seconds)
  prove every water: Height {
    if tides.forecasts(departure, arrival, water) { scale.includes(levels_in(span), water) }
  } by {
    prove low_of(span) <= (water - scale.lowest) / scale.step <= high_of(span)
  }
}

// Whether the readings from `first` to `last` go as low as the span's lowest level, and as high as
// its highest.
pub spec fn TideTable.go_across(self, scale: Scale, span: Span, first: Int, last: Int) -> Bool {
  0 <= first <= last < @readings.size
    and (any index in first..=last { @readings[index].height <= scale.band(low_of(span)).high })
    and any index in first..=last { @readings[index].height >= scale.band(high_of(span)).low }
}

// A trip meets each reading from the last one before it leaves to the first one after it arrives.
pub proof fn meets_readings(
  tides: TideTable,
  scale: Scale,
  span: Span,
  first: Int,
  last: Int,
  departure: Moment,
  seconds: Int,
) {
  spec arrival = departure.micros() + 1_000_000 * seconds

  require tides.go_across(scale, span, first, last), seconds >= 0
  require tides.start() <= departure, arrival <= tides.end().micros()
  require first + 1 == tides.readings.size or departure < tides.readings[first + 1].time
  require last == 0 or tides.readings[last - 1].time.micros() < arrival

  claim tides.meets(scale, span, departure, seconds)

  prove every index in first..=last {
    tides.forecasts(
      departure,
      departure + Duration.from_seconds(seconds),
      tides.readings[index].height,
    )
  }
}

pub proof fn longer_trip_meets_more(
  tides: TideTable,
  scale: Scale,
  span: Span,
  departure: Moment,
  seconds: Int,
  longer: Int,
) {
  require tides.meets(scale, span, departure, seconds), seconds <= longer

  claim tides.meets(scale, span, departure, longer)
}

spec fn TideTable.are_inside(self, band: Band, first: Int, last: Int) -> Bool {
  0 <= first
    and last < @readings.size
    and every index in first..=last { is_in(band, @readings[index]) }
}

proof fn is_between_readings(tides: TideTable, band: Band, from: Moment, to: Moment) {
  require from <= to, tides.keeps_to(band, from, to)

  claim any j in 0..tides.readings.size {
    any i in 0..=j {
      tides.are_inside(band, i, j)
        and tides.readings[i].time <= from
        and to <= tides.readings[j].time
    }
  }

  (first, before) = (tides.index_at(from), tides.index_at(to))
  last = if tides.readings[before].time == to { before } else { before + 1 }
  prove every index in first..=last { tides.forecasts(from, to, tides.readings[index].height) }
  prove first <= last and tides.are_inside(band, first, last) and to <= tides.readings[last].time
}
