// Finds the next reading at which the water enters or leaves a span of levels. Readings are scanned
// a block at a time, and a long stand is skipped a section at a time. A schedule may ask from every
// reading of a stand, and so can't afford to scan to its end each time.

import masks { bitmask_x64 }
import ./gate { Span, high_of, low_of }
import ./levels { Scale, has_level, level_count, lowest_is_first }
import ./tides { TideTable }

const block_size = 64

// A week of ten-minute readings fills only two sections, so it costs next to nothing to prepare.
const section_size = 512

// For each level, the next sections of readings in which the water is below it and above it.
data Crossings { below: [Size; level_count], above: [Size; level_count] }

pub type Lookahead {
  // The number of readings.
  pub readonly count: Size,

  // Each reading's level. Then comes a block of `level_count`, which is in no span, so a scan
  // needn't test for the end.
  pub readonly levels: List<u8>,

  // The crossings from the start of each whole section, and from the end of the last.
  sections: List<Crossings>,
}
  claim @levels.size == @count + block_size
    and every index in @count..@levels.size { @levels[index] == level_count }
  claim are_crossings(@sections, @levels)

spec fn are_crossings(sections: [Crossings], levels: [u8]) -> Bool {
  opaque

  every section, next in sections { next.hold_from(section, levels) }
}

spec fn Crossings.hold_from(self, section: Int, levels: [u8]) -> Bool {
  every level in 0..level_count {
    every index, met in levels {
      (if section * section_size <= index < @below[level] * section_size { met >= level })
        and if section * section_size <= index < @above[level] * section_size { met <= level }
    }
  }
}

pub simd fn Lookahead.new(tides: TideTable, scale: Scale) -> Lookahead {
  proved require tides.is_on(scale)

  claim result.count == tides.readings.size and every index, reading in tides.readings {
    level = result.levels[index]
    level < level_count and scale.band(level).low <= reading.height <= scale.band(level).high
  }

  count = tides.readings.size
  var levels = List.filled(count + block_size, u8(level_count))
  reciprocal = scale.reciprocal()
  for index, edit level in levels[..count] {
    level = scale.quick_level_of(tides.readings[index].height, reciprocal)
  }

  Lookahead { count, sections: crossings_in(levels), levels }
}

inline fn crossings_in(levels: [u8]) -> List<Crossings> {
  claim are_crossings(result, levels)

  count = levels.size / section_size
  never_crossed: [Size; level_count] = [count; level_count]
  var sections = List.filled(count + 1, Crossings { below: never_crossed, above: never_crossed })
  for section in reverse 0..count {
    // The later sections are done, and this one differs from the next only by its own readings.
    invariant sections.size == count + 1
      and every later in section..=count { sections[later].hold_from(later, levels) }

    (low, high) = extremes(levels[section * section_size..(section + 1) * section_size])
    sections[section] = sections[section + 1].preceded_by(section, low, high)
  }

  sections
}

inline fn extremes(levels: [u8]) -> (u8, u8) {
  claim every level in levels { result.0 <= level <= result.1 }

  var low = u8.max_value(), high: u8 = 0
  for level in levels { (low, high) = (min(low, level), max(high, level)) }
  (low, high)
}

// Returns the crossings from one section earlier, given that section's lowest and highest levels.
inline fn Crossings.preceded_by(self, section: Size, low: u8, high: u8) -> Crossings {
  var earlier = copy self
  for level in 0..level_count {
    earlier.below[level] = if low < level { section } else { @below[level] }
    earlier.above[level] = if high > level { section } else { @above[level] }
  }

  earlier
}

// Whether a reading is in the span. The position after the last reading is in none.
pub inline fn Lookahead.is_inside(self, index: Size, open: Span) -> Bool {
  proved require index <= @count

  claim result == (index < @count and low_of(open) <= @levels[index] <= high_of(open))

  is_within(open, @levels[index])
}

// Returns the first reading from this one on that's in the span, or `count` if there's none.
pub inline fn Lookahead.next_inside(self, from: Size, open: Span) -> Size {
  proved require from <= @count

  claim from <= result <= @count
    and every index in from..result { not low_of(open) <= @levels[index] <= high_of(open) }

  @find_reading(from, level => is_within(open, level) | (level == level_count))
}

// Returns the first reading from this one on that isn't in the span, or `count` if there's none. It
// scans two sections at most.
pub inline fn Lookahead.next_outside(self, from: Size, open: Span) -> Size {
  proved require from <= @count

  claim from <= result <= @count
    and not low_of(open) <= @levels[result] <= high_of(open)
    and every index in from..result { low_of(open) <= @levels[index] <= high_of(open) }

  var at = from
  while at < from + section_size {
    invariant from <= at
      and every index in from..min(at, @levels.size) { is_within(open, @levels[index]) }

    if @find_in_block(at, level => not is_within(open, level)) is some(found) { return found }
    at += block_size
  }

  @find_reading(@skip(at, open), level => not is_within(open, level))
}

// Moves on from a reading, past any whole sections that keep to the span.
inline fn Lookahead.skip(self, from: Size, open: Span) -> Size {
  claim from <= result and every index, met in @levels {
    if from <= index < result { low_of(open) <= met <= high_of(open) }
  }

  next = @sections[from / section_size]
  max(from, min(next.below[low_of(open)], next.above[high_of(open)]) * section_size)
}

inline fn Lookahead.find_reading(self, from: Size, is_wanted: fn(u8) -> Bool) -> Size {
  claim from <= result < @levels.size
    and is_wanted(@levels[result])
    and every index in from..result { not is_wanted(@levels[index]) }

  var at = from
  loop {
    // Each block that's been passed was in range, and had nothing that's wanted.
    invariant from <= at
      and every index in from..at { index < @levels.size and not is_wanted(@levels[index]) }

    if @find_in_block(at, is_wanted) is some(found) { return found }
    at += block_size
  }
}

inline fn Lookahead.find_in_block(self, from: Size, is_wanted: fn(u8) -> Bool) -> Size? {
  claim from + block_size <= @levels.size
  claim if result is some(found) {
    from <= found < from + block_size and is_wanted(@levels[found])
  }

  claim every index in from..(result else (from + block_size)) { not is_wanted(@levels[index]) }

  block = @levels[from..from + block_size]
  wanted = bitmask_x64(k => is_wanted(block[k]))
  proof lowest_is_first(wanted)
  prove every k in 0..block_size { has_level(wanted, k) == is_wanted(@levels[from + k]) }
  if wanted == 0 { none } else { from + wanted.trailing_zeros() }
}

inline fn is_within(open: Span, level: u8) -> Bool {
  claim result == (low_of(open) <= level <= high_of(open))

  level -% u8(low_of(open)) <= u8(high_of(open) - low_of(open))
}
