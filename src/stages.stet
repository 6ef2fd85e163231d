// Which levels a trip from one departure needs, according to how long it takes.

import ./enquiry { Enquiry, bound_applies }
import ./gate { Span, is_span, levels_in, span }
import ./graph { bound_is_implied }
import ./levels { Level, Levels, Scale, all_levels, has_level }
import ./race { Lane, Lanes, lane_count, no_limit }
import ./tides { TideTable, meets_readings, stays_between_readings }

// Returns a lane for each span that's met by a trip of `shortest` to `longest` seconds. It stops
// early if the lanes are full, or the tide leaves the usable levels. A trip needs the first lane
// whose limit it's under. The table has to cover the departure, and be all on the scale.
pub fn stages(
  tides: TideTable,
  scale: Scale,
  departure: Moment,
  shortest: Int,
  longest: Int,
  usable: Levels,
) -> Lanes {
  claim every lane: Lane { is_stage(result, lane, tides, scale, departure) }

  claim are_needed(result, tides, scale, departure, shortest)

  // There's a lane unless the table ends too soon.
  claim if usable == all_levels and result.count == 0 {
    tides.end().micros() < departure.micros() + 1_000_000 * shortest
  }

  var lanes = Lanes {}, low: Level = 63, high: Level = 0
  first = tides.index_at(departure)
  for done, reading in tides.readings[first..] {
    invariant every lane: Lane { is_stage(lanes, lane, tides, scale, departure) }
    invariant if done == 0 {
      lanes.count == 0 and low == 63 and high == 0
    } else {
      tides.go_across(scale, span(low, high), first, first + done - 1)
        and tides.readings[first + done - 1].time.micros()
          < departure.micros() + 1_000_000 * least_for(lanes, lanes.count, shortest)
    }

    invariant lanes.count == 0
      or tides.readings[first + done - 1].time.micros() >= departure.micros() + 1_000_000 * shortest
    invariant done == 0 or tides.are_in(scale, span(low, high), first, first + done - 1)

    level = scale.level_of(reading.height) else panic("the table is on the scale")
    if not has_level(usable, level) { break }
    (low, high) = (min(low, level), max(high, level))
    limit = (reading.time - departure).micros().floor_div(1_000_000) + 1
    prove tides.are_in(scale, span(low, high), first, first + done)
    prove every seconds in 0..limit {
      tides.stays_in(scale, levels_in(span(low, high)), departure, seconds)
    } by {
      stays_between_readings(tides, scale, span(low, high), first, first + done, departure, seconds)
    }

    if limit <= shortest { continue }

    if lanes.count == 0 or lanes.needs[lanes.count - 1] != span(low, high) {
      if lanes.is_full() { break }
      prove is_needed(
        span(low, high),
        tides,
        scale,
        departure,
        least_for(lanes, lanes.count, shortest),
      ) by {
        prove every seconds: Int {
          if is_covered(tides, departure, seconds)
              and seconds >= least_for(lanes, lanes.count, shortest) {
            tides.meets(scale, span(low, high), departure, seconds)
          }
        } by {
          meets_readings(tides, scale, span(low, high), first, first + done, departure, seconds)
        }
      }

      lanes.add(span(low, high), 0)
    }

    lanes.limits[lanes.count - 1] = u16(min(limit, no_limit))
    if limit > longest or limit >= no_limit { break }
  }

  lanes
}

// Whether a trip that's under the lane's limit meets no level that the lane doesn't need.
pub spec fn is_stage(
  lanes: Lanes,
  lane: Lane,
  tides: TideTable,
  scale: Scale,
  departure: Moment,
) -> Bool {
  is_span(lanes.needs[lane]) and every seconds in 0..lanes.limits[lane] {
    tides.stays_in(scale, levels_in(lanes.needs[lane]), departure, seconds)
  }
}

// The fewest seconds of a trip that's too long for every earlier lane.
spec fn least_for(lanes: Lanes, lane: Int, shortest: Int) -> Int {
  if 0 < lane <= lane_count { lanes.limits[lane - 1] } else { shortest }
}

spec fn is_covered(tides: TideTable, departure: Moment, seconds: Int) -> Bool {
  tides.start() <= departure
    and seconds >= 0
    and departure.micros() + 1_000_000 * seconds <= tides.end().micros()
}

spec fn is_needed(
  needed: Span,
  tides: TideTable,
  scale: Scale,
  departure: Moment,
  least: Int,
) -> Bool {
  every seconds: Int {
    if is_covered(tides, departure, seconds) and seconds >= least {
      tides.meets(scale, needed, departure, seconds)
    }
  }
}

// Whether a trip that's too long for the earlier lanes meets all of each lane's span, and unused
// lanes admit no trip.
pub spec fn are_needed(
  lanes: Lanes,
  tides: TideTable,
  scale: Scale,
  departure: Moment,
  shortest: Int,
) -> Bool {
  lanes.count <= lane_count and every lane in 0..lane_count {
    is_span(lanes.needs[lane])
      and if lane < lanes.count {
        is_needed(lanes.needs[lane], tides, scale, departure, least_for(lanes, lane, shortest))
      } else {
        lanes.limits[lane] == 0
      }
  }
}

// If no earlier lane has a quicker way that's in time for its stage, then a lane's bound holds for
// every trip.
pub proof fn stage_is_bound(
  enquiry: Enquiry,
  departure: Moment,
  lanes: Lanes,
  shortest: Int,
  lane: Int,
  bound: Int,
) {
  require are_needed(lanes, enquiry.tides, enquiry.scale, departure, shortest),
    enquiry.takes_at_least(departure, shortest)
  require 0 <= lane < lanes.count, enquiry.is_bound(lanes.needs[lane], bound)
  require every earlier in 0..lane {
    enquiry.is_bound(lanes.needs[earlier], min(bound, lanes.limits[earlier]))
  }

  decreases lane

  claim enquiry.takes_at_least(departure, bound)

  if lane > 0 {
    least = min(bound, lanes.limits[lane - 1])

    stage_is_bound(enquiry, departure, lanes, shortest, lane - 1, least)
  }
}
