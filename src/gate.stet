// A canal's word of levels, packed into sixteen bits along with the ways that it may be used.
//
// A canal is passable from one level up to another, so those two say it all. The layout lets one
// subtraction test both of them and the direction, which is what a vector of searches needs.

import ./levels { Level, Levels, all_levels, has_all, has_level, is_unbroken }

// The levels from one to another. Bits 0 to 5 count the levels below them, and bits 7 to 12 count
// those above. Bits 6 and 13 are clear, to catch a borrow.
pub type Span = u16

// One end of a canal: its span, and a flag for each way that it can't be used.
pub type Gate = u16

pub const no_exit: Gate = 1 << 14
pub const no_entry: Gate = 1 << 15
pub const shut: Gate = no_exit | no_entry

// A span that's inside every other, since it runs from the top level to the bottom one.
pub const any_level: Span = span(63, 0)

const borrows: u16 = (1 << 6) | (1 << 13)

pub fn span(low: Level, high: Level) -> Span {
  claim is_span(result) and low_of(result) == low and high_of(result) == high by bits
  claim every level in 0..64 {
    has_level(levels_in(result), level) == (low <= level <= high)
  } by bits

  u16(low + 128 * (63 - high))
}

pub fn low_of(gate: Gate) -> Level { gate & 63 }

pub fn high_of(gate: Gate) -> Level { 63 - ((gate >> 7) & 63) }

// The levels that a span or a gate stands for.
pub spec fn levels_in(gate: Gate) -> Levels {
  (all_levels <<% low_of(gate)) & (all_levels >> (63 - high_of(gate)))
}

// Whether it has no flag, and its borrow bits are clear.
pub spec fn is_span(gate: Gate) -> Bool { gate & (shut | borrows) == 0 }

pub fn contains(outer: Span, inner: Span) -> Bool {
  claim if is_span(outer) and is_span(inner) {
    result == (low_of(outer) <= low_of(inner) and high_of(inner) <= high_of(outer))
  } by bits

  (inner -% outer) & borrows == 0
}

// Returns the span from the lowest of some levels to the highest.
pub fn span_of(levels: Levels) -> Span {
  require levels != 0

  // It loses no level, and it gains none unless they had a gap.
  claim is_span(result) and has_all(levels_in(result), levels) by bits
  claim if is_unbroken(levels) { levels_in(result) == levels } by bits

  span(levels.trailing_zeros(), 63 - levels.leading_zeros())
}

// Returns the gate's levels, or none of them if it has any of the flags.
pub inline fn levels_unless(gate: Gate, flags: Gate) -> Levels {
  claim result == if gate & flags == 0 { levels_in(gate) } else { 0 } by bits

  allowed = u64(0) -% u64(gate & flags == 0)
  (allowed <<% Int(gate & 63)) & (all_levels >> Int((gate >> 7) & 63))
}

// Whether a gate has all the needed levels, and doesn't have the flag.
pub inline fn admits(gate: Gate, needed: Span, flag: Gate) -> Bool {
  claim if is_span(needed) and is_span(gate & ~shut) and (flag == no_exit or flag == no_entry) {
    result
      == (gate & flag == 0 and low_of(gate) <= low_of(needed) and high_of(needed) <= high_of(gate))
  } by bits

  // The other flag is set here, so that it can't borrow from this one.
  ((needed | (shut ^ flag)) -% gate) & (borrows | flag) == 0
}

pub proof fn has_its_levels(gate: Gate) {
  claim every level in 0..64 {
    has_level(levels_in(gate), level) == (low_of(gate) <= level <= high_of(gate))
  } by bits
}
