// Which levels a trip from one departure needs, according to how long it takes.

part proofs/stages

import ./gate { Span, is_span, levels_in, span }
import ./levels { Level, Levels, Scale, all_levels, has_level }
import ./proofs/enquiry { Enquiry }
import ./race { Lane, Lanes, lane_count, no_limit }
import ./tides { TideTable, meets_readings, stays_between_readings }

// Returns a lane for each span that's met by a trip of `shortest` to `longest` seconds. It stops
// early if the lanes are full, or the tide leaves the usable levels. A trip needs the first lane
// whose limit it's under. The table has to cover the departure, and be all on the scale.
pub fn stages(
  tides: TideTable,
  scale: Scale,
  departure: Moment,
  shortest: Int,
  longest: Int,
  usable: Levels,
) -> Lanes {
  claim every lane: Lane { is_stage(result, lane, tides, scale, departure) }

  claim are_needed(result, tides, scale, departure, shortest)

  // There's a lane unless the table ends too soon.
  claim if usable == all_levels and result.count == 0 {
    tides.end().micros() < departure.micros() + 1_000_000 * shortest
  }

  var lanes = Lanes {}, low: Level = 63, high: Level = 0
  first = tides.index_at(departure)
  for done, reading in tides.readings[first..] {
    invariant if done == 0 {
      lanes.count == 0 and low == 63 and high == 0
    } else {
      tides.go_across(scale, span(low, high), first, first + done - 1)
        and tides.readings[first + done - 1].time.micros()
          < departure.micros() + 1_000_000 * least_for(lanes, lanes.count, shortest)
    }

    invariant lanes.count == 0
      or tides.readings[first + done - 1].time.micros() >= departure.micros() + 1_000_000 * shortest
    invariant done == 0 or tides.are_in(scale, span(low, high), first, first + done - 1)

    level = scale.level_of(reading.height) else panic("the table is on the scale")
    if not has_level(usable, level) { break }
    (low, high) = (min(low, level), max(high, level))
    limit = (reading.time - departure).micros().floor_div(1_000_000) + 1
    prove tides.are_in(scale, span(low, high), first, first + done)
    prove every seconds in 0..limit {
      tides.stays_in(scale, levels_in(span(low, high)), departure, seconds)
    } by {
      stays_between_readings(tides, scale, span(low, high), first, first + done, departure, seconds)
    }

    if limit <= shortest { continue }

    if lanes.count == 0 or lanes.needs[lanes.count - 1] != span(low, high) {
      if lanes.is_full() { break }
      prove is_needed(
        span(low, high),
        tides,
        scale,
        departure,
        least_for(lanes, lanes.count, shortest),
      ) by {
        prove every seconds: Int {
          if is_covered(tides, departure, seconds)
              and seconds >= least_for(lanes, lanes.count, shortest) {
            tides.meets(scale, span(low, high), departure, seconds)
          }
        } by {
          meets_readings(tides, scale, span(low, high), first, first + done, departure, seconds)
        }
      }

      lanes.add(span(low, high), 0)
    }

    lanes.limits[lanes.count - 1] = u16(min(limit, no_limit))
    if limit > longest or limit >= no_limit { break }
  }

  lanes
}
