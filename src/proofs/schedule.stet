// Why a boat can leave at any time that a schedule is certain of.

part of schedule

// Whether the readings from `first` to `last` are all in a span's levels.
spec fn Schedule.is_open(self, span: Span, first: Int, last: Int) -> Bool {
  0 <= first <= last < @readings.size
    and last < @lookahead.count
    and every index in first..=last { low_of(span) <= @lookahead.levels[index] <= high_of(span) }
}

// Whether the way is open from one reading to another, and a trip by it is over by the second.
spec fn Schedule.suits(self, way: KnownWay, departure: Int, first: Int, last: Int) -> Bool {
  @is_open(way.span, first, last)
    and departure + second * way.seconds <= @readings[last].time.micros()
}

// Whether one of the ways is open for as long as it takes, if the boat leaves at this microsecond.
pub spec fn can_leave(tides: TideTable, scale: Scale, ways: [KnownWay], departure: Int) -> Bool {
  opaque

  tides.start().micros() <= departure <= tides.end().micros() and any way in ways {
    tides.stays_in(scale, levels_in(way.span), moment_at(departure), way.seconds)
  }
}

pub spec fn moment_at(micros: Int) -> Moment {
  Moment.epoch() + 1us * micros.clamp(-(1 << 62), 1 << 62)
}

// Whether the schedule has the enquiry's readings, each with its true level, and has kept every one
// of those that's usable.
spec fn Schedule.is_for_enquiry(self) -> Bool {
  @readings == @enquiry.tides.readings
    and @lookahead.count == @readings.size
    and every index, reading in @readings {
      level = @lookahead.levels[index]
      level < level_count
        and @enquiry.scale.band(level).low <= reading.height <= @enquiry.scale.band(level).high
        and if has_level(@enquiry.usable, level) { has_level(@reachable, level) }
    }
}

spec fn Stretch.is_sound(self, enquiry: Enquiry, ways: [KnownWay]) -> Bool {
  tides = enquiry.tides
  tides.start().micros() <= @first <= @last <= tides.end().micros()
    and if @is_certain {
      every departure in @first..=@last { can_leave(tides, enquiry.scale, ways, departure) }
    } else {
      @index < tides.readings.size and tides.readings[@index].time.micros() <= @first
    }
}

pub spec fn Schedule.is_sound(self, ways: [KnownWay]) -> Bool {
  @is_for_enquiry() and every stretch in @stretches { stretch.is_sound(@enquiry, ways) }
}

proof fn way_suits(
  schedule: Schedule,
  ways: [KnownWay],
  first: Int,
  last: Int,
  from: Int,
  to: Int,
) {
  spec (tides, scale) = (schedule.enquiry.tides, schedule.enquiry.scale)

  require schedule.is_for_enquiry(),
    0 <= first < tides.readings.size,
    tides.readings[first].time.micros() <= from
  require any way in ways { schedule.suits(way, to, first, last) }

  claim every departure in from..=to { can_leave(tides, scale, ways, departure) } by {
    prove every way in ways {
      if schedule.suits(way, to, first, last) {
        tides.stays_in(scale, levels_in(way.span), moment_at(departure), way.seconds)
      }
    } by {
      stays_between_readings(tides, scale, way.span, first, last, moment_at(departure), way.seconds)
    }
  }
}

pub proof fn more_ways_do_no_harm(schedule: Schedule, ways: [KnownWay], more: [KnownWay]) {
  require schedule.is_sound(ways), ways.is_prefix_of(more)

  claim schedule.is_sound(more)
}
