// Says how long the water keeps to a span of levels, without going through the readings. A schedule
// may ask that from every reading of a stand, and so can't afford to scan to its end each time.

import ./gate { Span, high_of, low_of }
import ./levels { level_count }

// A week of ten-minute readings fills only two sections, so it costs next to nothing to prepare.
pub const section_size = 512

// For each level, the next sections of readings in which the water is below it and above it.
data Crossings { below: [Size; level_count], above: [Size; level_count] }

// It has the crossings from the start of each whole section, and from the end of the last.
pub type Lookahead { sections: List<Crossings> }

pub spec fn Lookahead.is_for(self, levels: [u8]) -> Bool {
  opaque

  every section, next in @sections { next.hold_from(section, levels) }
}

spec fn Crossings.hold_from(self, section: Int, levels: [u8]) -> Bool {
  every level in 0..level_count {
    every index, met in levels {
      (if section * section_size <= index < @below[level] * section_size { met >= level })
        and if section * section_size <= index < @above[level] * section_size { met <= level }
    }
  }
}

pub simd fn Lookahead.new(levels: [u8]) -> Lookahead {
  claim result.is_for(levels)

  count = levels.size / section_size
  never_crossed: [Size; level_count] = [count; level_count]
  var sections = List.filled(count + 1, Crossings { below: never_crossed, above: never_crossed })
  for section in reverse 0..count {
    // The later sections are done, and this one differs from the next only by its own readings.
    invariant sections.size == count + 1
      and every later in section..=count { sections[later].hold_from(later, levels) }

    (low, high) = extremes(levels[section * section_size..(section + 1) * section_size])
    sections[section] = sections[section + 1].preceded_by(section, low, high)
  }

  Lookahead { sections }
}

inline fn extremes(levels: [u8]) -> (u8, u8) {
  claim every level in levels { result.0 <= level <= result.1 }

  var low = u8.max_value(), high: u8 = 0
  for level in levels { (low, high) = (min(low, level), max(high, level)) }
  (low, high)
}

// Returns the crossings from one section earlier, given that section's lowest and highest levels.
inline fn Crossings.preceded_by(self, section: Size, low: u8, high: u8) -> Crossings {
  var earlier = copy self
  for level in 0..level_count {
    earlier.below[level] = if low < level { section } else { @below[level] }
    earlier.above[level] = if high > level { section } else { @above[level] }
  }

  earlier
}

// Moves on from a reading, past any whole sections that keep to the span.
pub inline fn Lookahead.skip(self, from: Size, open: Span, levels: ProofOnly<[u8]>) -> Size {
  proved require @is_for(levels)

  claim from <= result and every index, met in levels {
    if from <= index < result { low_of(open) <= met <= high_of(open) }
  }

  next = @sections[from / section_size]
  max(from, min(next.below[low_of(open)], next.above[high_of(open)]) * section_size)
}
