// Which levels a trip from one departure needs, according to how long it takes.

import ./gate { is_span, levels_in, span }
import ./levels { Level, Levels, Scale, has_level }
import ./race { Lane, Lanes, lane_count, no_limit }
import ./tides { TideTable, stays_between_readings }

// Returns a lane for each span that's met by a trip of `shortest` to `longest` seconds. It stops
// early if the lanes are full, or the tide leaves the usable levels. A trip needs the first lane
// whose limit it's under. The table has to cover the departure, and be all on the scale.
pub fn stages(
  tides: TideTable,
  scale: Scale,
  departure: Moment,
  shortest: Int,
  longest: Int,
  usable: Levels,
) -> Lanes {
  claim every lane: Lane { is_stage(result, lane, tides, scale, departure) }

  var lanes = Lanes {}, low: Level = 63, high: Level = 0
  first = tides.index_at(departure)
  for done, reading in tides.readings[first..] {
    invariant every lane: Lane { is_stage(lanes, lane, tides, scale, departure) }
    invariant done == 0 or tides.are_in(scale, span(low, high), first, first + done - 1)

    level = scale.level_of(reading.height) else panic("the table is on the scale")
    if not has_level(usable, level) { break }
    (low, high) = (min(low, level), max(high, level))
    limit = (reading.time - departure).micros().floor_div(1_000_000) + 1
    prove tides.are_in(scale, span(low, high), first, first + done)
    prove every seconds in 0..limit {
      tides.stays_in(scale, levels_in(span(low, high)), departure, seconds)
    } by {
      stays_between_readings(tides, scale, span(low, high), first, first + done, departure, seconds)
    }

    if limit <= shortest { continue }

    if lanes.count == 0 or lanes.needs[lanes.count - 1] != span(low, high) {
      if lanes.is_full() { break }
      lanes.add(span(low, high), 0)
    }

    lanes.limits[lanes.count - 1] = u16(min(limit, no_limit))
    if limit > longest or limit >= no_limit { break }
  }

  lanes
}

// Whether a trip that's under the lane's limit meets no level that the lane doesn't need.
pub spec fn is_stage(
  lanes: Lanes,
  lane: Lane,
  tides: TideTable,
  scale: Scale,
  departure: Moment,
) -> Bool {
  is_span(lanes.needs[lane]) and every seconds in 0..lanes.limits[lane] {
    tides.stays_in(scale, levels_in(lanes.needs[lane]), departure, seconds)
  }
}
