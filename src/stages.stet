// Which levels a trip from one departure needs, according to how long it takes.

import ./gate { span }
import ./levels { Level, Levels, Scale, has_level }
import ./race { Lanes, no_limit }
import ./tides { TideTable }

// Returns a lane for each span that's met by a trip of `shortest` to `longest` seconds. It stops
// early if the lanes are full, or the tide leaves the usable levels. A trip needs the first lane
// whose limit it's under. The table has to cover the departure, and be all on the scale.
pub fn stages(
  tides: TideTable,
  scale: Scale,
  departure: Moment,
  shortest: Int,
  longest: Int,
  usable: Levels,
) -> Lanes {
  var lanes = Lanes {}, low: Level = 63, high: Level = 0
  for reading in tides.readings[tides.index_at(departure)..] {
    level = scale.level_of(reading.height) else panic("the table is on the scale")
    if not has_level(usable, level) { break }
    (low, high) = (min(low, level), max(high, level))
    limit = (reading.time - departure).micros().floor_div(1_000_000) + 1
    if limit <= shortest { continue }

    if lanes.count == 0 or lanes.needs[lanes.count - 1] != span(low, high) {
      if lanes.is_full() { break }
      lanes.add(span(low, high), 0)
    }

    lanes.limits[lanes.count - 1] = u16(min(limit, no_limit))
    if limit > longest or limit >= no_limit { break }
  }

  lanes
}
