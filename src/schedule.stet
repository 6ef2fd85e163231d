// Sorts the times in a tide table into those at which a boat can leave and those at which it can't.
//
// A survey of a few spans settles most of them: a known way is open for long enough, or a bound
// shows that none could be. The rest stay in doubt, and say which spans to look at next.

part proofs/schedule, proofs/schedule_gaps

import cpu/simd512
import ./gate { Span, any_level, high_of, is_span, levels_in, low_of, span, span_of }
import ./levels { Level, Levels, Scale, has_level, level_count }
import ./lookahead { Lookahead }
import ./proofs/enquiry { Enquiry, bound_applies }
import ./race { lane_count }
import ./survey { KnownWay, Survey, least_is_bound }
import ./tides { Reading, TideTable, meets_readings, stays_between_readings }
import ./times { Window, is_in_window }

// Times here are microseconds since 1970, as a Moment would clamp one that's out of its range.
const second = 1_000_000

// A review divides stretches, so it starts with room for this many more.
const spare_stretches = 64

// Departures from `first` to `last`. `index` is that of the last reading that isn't after `first`.
data Stretch { first: Int, last: Int, index: Size, is_certain: Bool }

pub type Schedule {
  readings: [Reading],
  lookahead: Lookahead,

  // Those of the table's levels at which the spread reached the destination.
  reachable: Levels,

  // In order of time. Departures that have been ruled out aren't in any.
  stretches: List<Stretch>,

  // For proofs: the trips that it's about.
  pub readonly enquiry: ProofOnly<Enquiry>,
}

pub simd fn Schedule.new(
  tides: TideTable,
  scale: Scale,
  reachable: Levels,
  enquiry: ProofOnly<Enquiry>,
) -> Schedule {
  proved require tides.is_on(scale)
    and enquiry.tides == tides
    and enquiry.scale == scale
    and enquiry.usable == reachable

  claim result.is_sound([]) and result.misses_none([]) and identical(result.enquiry, enquiry)

  (low, high) = tides.extremes()
  met = reachable & scale.levels_touching(low, high)
  (first, last) = (tides.start().micros(), tides.end().micros())
  schedule = Schedule {
    readings: tides.readings,
    lookahead: Lookahead.new(tides, scale),
    reachable: met,
    stretches: if met == 0 { [] } else { [Stretch { first, last, index: 0, is_certain: false }] },
    enquiry,
  }

  prove every departure: Moment {
    every seconds: Int {
      if enquiry.allows(departure, seconds) { met != 0 }
    }
  } by {
    index = tides.index_at(departure)
    if schedule.is_cut_off(index) { cut_off_is_not_met(schedule, index, departure, seconds) }
  }

  schedule
}

// Windows mostly end near the lowest and the highest reachable levels, where ways change the most.
// The ways found there usually serve the levels in between.
pub fn Schedule.first_questions(self) -> List<Span> {
  claim every needed in result { is_span(needed) }

  if @reachable == 0 { return [] }
  (low, high) = (@reachable.trailing_zeros(), 63 - @reachable.leading_zeros())
  var questions = List<Span>()
  questions.reserve(lane_count)
  for inset in [0, 1, 2, 4, 8] {
    for level in [min(low + inset, high), max(high - inset, low)] {
      questions.push_unique(span(level, level))
    }
  }

  questions.push(any_level)
  questions
}

// Settles what the survey can, and returns some spans that it has to know more about, or none if
// nothing is left in doubt. It stops looking when there are enough to fill a race.
pub simd fn Schedule.review(edit self, survey: Survey) -> List<Span> {
  proved require @is_sound(survey.ways) and @misses_none([]) and survey.has_true_bounds(@enquiry)

  claim @is_sound(survey.ways) and @misses_none([]) and identical(@enquiry, old @enquiry)
  claim every needed in result { is_span(needed) }

  simd512.enable()
  var questions = List<Span>()
  quickest = survey.at_least(any_level)
  stretches = @stretches.take()
  @stretches.reserve(spare_stretches + stretches.size)
  for done, stretch in stretches {
    // What's certain has a way, and what's been dropped has none.
    invariant @is_sound(survey.ways) and @misses_none(stretches[done..])

    var rest = copy stretch, until = rest.index
    while rest.first <= rest.last and not rest.is_certain and questions.size < lane_count {
      invariant @is_sound(survey.ways) and every needed in questions { is_span(needed) }
      invariant identical(@enquiry, old @enquiry) and @misses_none_but(rest, stretches[done + 1..])
      invariant rest.first > rest.last or rest.is_sound(@enquiry, survey.ways)
      invariant until == rest.index or @is_cut_off(until)

      // No trip can go on to `until`, the next reading at which the destination is cut off.
      if rest.index < until and rest.first + second * quickest <= @time(until - 1) {
        @review_start(edit rest, until, survey, edit questions)
      } else {
        spec start = until
        (rest.index, until) = @next_reachable(until)
        proof gap_is_ruled_out(self, rest.first, start, rest.index, quickest)
        rest.first = max(rest.first, @time(rest.index))
      }
    }

    @add(rest)
  }

  questions
}

// Deals with the stretch's earliest departures, and moves its start past them.
inline fn Schedule.review_start(
  edit self,
  edit rest: Stretch,
  until: Size,
  survey: Survey,
  edit questions: List<Span>,
) {
  proved require @is_sound(survey.ways) and every needed in questions { is_span(needed) }
  proved require rest.is_sound(@enquiry, survey.ways)
    and not rest.is_certain
    and rest.first <= rest.last
  proved require rest.index < until and @is_cut_off(until) and survey.has_true_bounds(@enquiry)

  claim @is_sound(survey.ways) and every needed in questions { is_span(needed) }
  claim identical(@enquiry, old @enquiry) and @is_cut_off(until)
  claim rest.first > rest.last or rest.is_sound(@enquiry, survey.ways)
  claim every departure: Moment {
    every seconds: Int {
      if @enquiry.allows(departure, seconds)
          and (is_in_any(old @stretches, departure) or (old rest).has(departure)) {
        is_in_any(@stretches, departure) or rest.has(departure)
      }
    }
  }

  (last, arrival_index) = @last_departure(survey, rest.index)
  if last >= rest.first {
    proof way_suits(self, survey.ways, rest.index, arrival_index, rest.first, last)
    @add(Stretch { ..rest, last: min(last, rest.last), is_certain: true })
    (rest.first, rest.index) = (last + 1, arrival_index)
    while @time(rest.index) > rest.first { rest.index -= 1 }
    return
  }

  if @least_needed(survey, rest.index, rest.first, until) is some(needed) {
    questions.push_unique(needed)
    @add(Stretch { ..rest, last: @time(rest.index + 1) - 1 })
  }

  // Leaving later meets all the same levels and perhaps more, until the next reading.
  rest.index += 1
  rest.first = @time(rest.index)
}

// Returns the start and the end of the next run of readings that are no lower and no higher than
// the reachable levels.
inline fn Schedule.next_reachable(self, from: Size) -> (Size, Size) {
  proved require @is_for_enquiry() and from <= @readings.size

  claim from <= result.0 <= @readings.size and @is_cut_off(result.1)
  claim every index in from..result.0 { @is_cut_off(index) }

  open = span_of(@reachable)
  first = @lookahead.next_inside(from, open)
  (first, @lookahead.next_outside(first, open))
}

// Returns the levels that the shortest trip which can't be ruled out would meet, if there is one.
inline fn Schedule.least_needed(
  self,
  survey: Survey,
  index: Size,
  departure: Int,
  until: Size,
) -> Span? {
  proved require @is_for_enquiry() and survey.has_true_bounds(@enquiry)
  proved require index < until and @is_cut_off(until) and @micros_at(index) <= departure

  claim if result is some(needed) {
    is_span(needed)
  } else {
    @rules_out(departure, @micros_at(index + 1))
  }

  deadline = @time(until - 1)
  var at = index, low: Level = 63, high: Level = 0
  loop {
    // Every trip that's over before this reading has been ruled out.
    invariant index <= at < until and @all_get_to(departure, index, at)

    level: Level = @lookahead.levels[at]
    (low, high) = (min(low, level), max(high, level))
    needed = span(low, high)
    seconds = survey.at_least(needed)
    proof least_is_bound(survey, @enquiry, needed, seconds)
    proof trips_go_on(self, departure, index, at, until, needed, seconds)
    soonest = departure + second * seconds
    if (soonest > deadline) | (not has_level(@reachable, level)) { return none }

    // Nothing changes until the span widens, which in a close table is many readings later.
    at += 1
    if @lookahead.is_inside(at, needed) { at = @lookahead.next_outside(at, needed) }

    if soonest <= @time(at - 1) { return needed }
  }
}

// Of the known ways that are open at a reading, finds the one by which a boat could leave last and
// arrive before the tide shuts it. Returns that departure, and the reading at which it would
// arrive.
inline fn Schedule.last_departure(self, survey: Survey, index: Size) -> (Int, Size) {
  proved require @lookahead.count == @readings.size and index <= @readings.size

  claim result.0 == Int.min_value()
    or any way in survey.ways { @suits(way, result.0, index, result.1) }

  var best = Int.min_value(), arrival_index = index
  for way in survey.ways {
    shut_at = @lookahead.next_outside(index, way.span)
    last_open = max(shut_at - 1, index)
    last = @time(last_open) - second * way.seconds
    is_better = (shut_at > index) & (last > best)
    best = if is_better { last } else { best }
    arrival_index = if is_better { last_open } else { arrival_index }
  }

  (best, arrival_index)
}

// Returns a reading's time, or for the index after the last, the first time that isn't forecast.
inline fn Schedule.time(self, index: Size) -> Int {
  @readings.get(index)?.time.micros() else (@readings[index - 1].time.micros() + 1)
}

inline fn Schedule.add(edit self, stretch: Stretch) {
  proved require every earlier in @stretches { earlier.first <= earlier.last }

  claim every departure: Moment {
    if is_in_any(old @stretches, departure) or stretch.has(departure) {
      is_in_any(@stretches, departure)
    }
  }

  if stretch.first > stretch.last { return }
  if edit @stretches.last() is some(previous)
      and previous.last + 1 == stretch.first
      and previous.is_certain == stretch.is_certain {
    previous.last = stretch.last
  } else {
    @stretches.push(stretch)
  }
}

pub fn Schedule.windows(self, ways: ProofOnly<[KnownWay]>) -> List<Window> {
  proved require @is_sound(ways)

  claim every departure: Moment {
    if is_in_any(@stretches, departure) { is_in_window(result, departure) }
  }

  claim every departure: Moment {
    if is_in_window(result, departure) {
      can_leave(@enquiry.tides, @enquiry.scale, ways, departure.micros())
    }
  }

  @stretches.map(stretch => {
    if not stretch.is_certain { panic("a review has to settle every departure first") }
    Window {
      first: Moment.epoch() + 1us * stretch.first,
      last: Moment.epoch() + 1us * stretch.last,
    }
  })
}
