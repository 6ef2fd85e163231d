// Why no boat can leave at a time that a schedule has dropped.

part of schedule

// Whether no trip is allowed from any departure from `from` up to `to`, which is left out.
spec fn Schedule.rules_out(self, from: Int, to: Int) -> Bool {
  every departure: Moment {
    every seconds: Int {
      if @enquiry.allows(departure, seconds) { not from <= departure.micros() < to }
    }
  }
}

spec fn Stretch.has(self, departure: Moment) -> Bool { @first <= departure.micros() <= @last }

spec fn is_in_any(stretches: [Stretch], departure: Moment) -> Bool {
  any stretch in stretches { stretch.has(departure) }
}

// Whether every departure that's allowed is in one of the schedule's stretches, or one of the
// others.
pub spec fn Schedule.misses_none(self, others: [Stretch]) -> Bool {
  every departure: Moment {
    every seconds: Int {
      if @enquiry.allows(departure, seconds) {
        is_in_any(@stretches, departure) or is_in_any(others, departure)
      }
    }
  }
}

// The same, while one of the others is being worked on.
spec fn Schedule.misses_none_but(self, rest: Stretch, others: [Stretch]) -> Bool {
  every departure: Moment {
    every seconds: Int {
      if @enquiry.allows(departure, seconds) {
        is_in_any(@stretches, departure) or rest.has(departure) or is_in_any(others, departure)
      }
    }
  }
}

// Whether the index is that of a reading at which the destination can't be reached, or is the end.
spec fn Schedule.is_cut_off(self, index: Int) -> Bool {
  index == @readings.size
    or (0 <= index < @readings.size
      and index < @lookahead.count
      and @lookahead.levels[index] < level_count
      and not has_level(@reachable, @lookahead.levels[index]))
}

spec fn Schedule.micros_at(self, index: Int) -> Int {
  @readings.get(index)?.time.micros() else (@enquiry.tides.end().micros() + 1)
}

// Whether a trip goes on past the reading before this one, or this is the first that it meets.
spec fn Schedule.gets_to(self, index: Int, departure: Moment, seconds: Int) -> Bool {
  index == 0 or @micros_at(index - 1) < departure.micros() + second * seconds
}

proof fn cut_off_is_not_met(schedule: Schedule, index: Int, departure: Moment, seconds: Int) {
  require schedule.is_for_enquiry(),
    schedule.enquiry.allows(departure, seconds),
    schedule.is_cut_off(index)

  claim not (departure.micros() < schedule.micros_at(index + 1)
    and schedule.gets_to(index, departure, seconds))

  if index < schedule.readings.size
      and departure.micros() < schedule.micros_at(index + 1)
      and schedule.gets_to(index, departure, seconds) {
    level = schedule.lookahead.levels[index]
    (enquiry, only) = (schedule.enquiry, span(level, level))
    meets_readings(enquiry.tides, enquiry.scale, only, index, index, departure, seconds)
    bound_applies(enquiry, departure, seconds, only, 0)
  }
}

// No trip can leave too late to arrive before the destination is cut off, or while it is.
proof fn gap_is_ruled_out(schedule: Schedule, from: Int, until: Int, next: Int, quickest: Int) {
  require schedule.is_for_enquiry(),
    0 <= until <= next <= schedule.readings.size,
    schedule.enquiry.is_bound(any_level, quickest)
  require every index in until..next { schedule.is_cut_off(index) }
  require from >= schedule.micros_at(until)
    or (until > 0
      and schedule.is_cut_off(until)
      and from + second * quickest > schedule.micros_at(until - 1))

  claim schedule.rules_out(from, schedule.micros_at(next))

  enquiry = schedule.enquiry
  prove every departure: Moment {
    every seconds: Int {
      if enquiry.allows(departure, seconds) {
        not from <= departure.micros() < schedule.micros_at(next)
      }
    }
  } by {
    index = enquiry.tides.index_at(departure)
    prove schedule.micros_at(index) <= departure.micros() < schedule.micros_at(index + 1)
      and schedule.gets_to(index, departure, seconds)
    meets_readings(enquiry.tides, enquiry.scale, any_level, index, index, departure, seconds)
    bound_applies(enquiry, departure, seconds, any_level, quickest)
    cut_off_is_not_met(schedule, max(index, until), departure, seconds)
  }
}

// Whether every allowed trip that leaves from `from` until the next reading gets to a later
// reading.
spec fn Schedule.all_get_to(self, from: Int, index: Int, later: Int) -> Bool {
  every departure: Moment {
    every seconds: Int {
      if @enquiry.allows(departure, seconds)
          and from <= departure.micros() < @micros_at(index + 1) {
        @gets_to(later, departure, seconds)
      }
    }
  }
}

// A trip that gets to a reading meets every level on the way, and so takes as long as the bound for
// those.
proof fn trips_go_on(
  schedule: Schedule,
  from: Int,
  index: Int,
  at: Int,
  until: Int,
  needed: Span,
  bound: Int,
) {
  spec enquiry = schedule.enquiry

  require schedule.is_for_enquiry(),
    at < until,
    schedule.is_cut_off(until),
    schedule.all_get_to(from, index, at)
  require is_span(needed),
    enquiry.tides.go_across(enquiry.scale, needed, index, at),
    enquiry.is_bound(needed, bound)

  claim every later in at..schedule.readings.size {
    if from + second * bound > schedule.micros_at(later) {
      schedule.all_get_to(from, index, later + 1)
    }
  }

  claim if from + second * bound > schedule.micros_at(until - 1) or schedule.is_cut_off(at) {
    schedule.rules_out(from, schedule.micros_at(index + 1))
  }

  prove every departure: Moment {
    every seconds: Int {
      if enquiry.allows(departure, seconds)
          and from <= departure.micros() < schedule.micros_at(index + 1) {
        seconds >= bound
          and not schedule.is_cut_off(at)
          and not schedule.gets_to(until, departure, seconds)
      }
    }
  } by {
    meets_readings(enquiry.tides, enquiry.scale, needed, index, at, departure, seconds)
    cut_off_is_not_met(schedule, until, departure, seconds)
    if schedule.is_cut_off(at) { cut_off_is_not_met(schedule, at, departure, seconds) }
  }
}
