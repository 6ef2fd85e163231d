// Water levels as the bits of a word, and the scale that rounds real heights to them.

pub const level_count = 64

// Millimeters above the datum, which is the zero of the tide gauge. Below it, they're negative.
pub type Height = i32

pub type Level = Int where 0 <= it < level_count

// A set of levels. Level k is bit k, so the lowest water is the lowest bit.
pub type Levels = u64

pub const all_levels: Levels = u64.max_value()

// Whether the levels run from one to another, with none missing in between.
pub spec fn is_unbroken(levels: Levels) -> Bool {
  levels == 0
    or levels == (all_levels <<% levels.trailing_zeros()) & (all_levels >> levels.leading_zeros())
}

// Divides the water's range into 64 levels of `step` millimeters each. A level stands for a whole
// band of heights, and level 0 is the band that starts at `lowest`.
pub type Scale { pub readonly lowest: Height, pub readonly step: Int } where 1 <= step <= 1 << 26

// The heights from `low` to `high`, including both.
pub data Band { low: Int, high: Int }

pub fn has_level(levels: Levels, level: Level) -> Bool { (levels >> level) & 1 == 1 }

pub fn has_all(levels: Levels, wanted: Levels) -> Bool { wanted & ~levels == 0 }

// Returns the finest scale that starts at `lowest` and reaches at least to `highest`.
pub fn Scale.new(lowest: Height, highest: Height) -> Scale {
  require lowest <= highest

  claim result.is_finest(lowest, highest)

  Scale { lowest, step: (Int(highest) - lowest) / level_count + 1 }
}

// Whether it starts at `lowest` and reaches `highest`, which it wouldn't with any smaller step.
pub spec fn Scale.is_finest(self, lowest: Height, highest: Height) -> Bool {
  @lowest == lowest and @highest() - level_count < highest <= @highest()
}

pub fn Scale.highest(self) -> Int { @lowest + level_count * @step - 1 }

pub fn Scale.band(self, level: Level) -> Band {
  low = @lowest + level * @step
  Band { low, high: low + @step - 1 }
}

// Returns none for a height that's off the scale, since the nearest level would say nothing of it.
pub fn Scale.level_of(self, height: Height) -> Level? {
  claim (result is not none) == (@lowest <= height <= @highest())
  claim if result is some(level) { @band(level).low <= height <= @band(level).high }

  if not @lowest <= height <= @highest() { return none }
  (Int(height) - @lowest) / @step
}

// Returns an end of the range that's off the scale, if either is. The low end comes first.
internal fn Scale.height_off(self, low: Height, high: Height) -> Height? {
  if low < @lowest { low } else if high > @highest() { high } else { none }
}

// 2^58 / step, rounded up. That's precise enough for the longest step, and a product still fits.
internal fn Scale.reciprocal(self) -> u64 { u64((1 << 58).ceil_div(@step)) }

// Does what `level_of` does for a height that's on the scale, without dividing.
internal inline fn Scale.quick_level_of(self, height: Height, reciprocal: u64) -> u8 {
  proved require reciprocal == @reciprocal() and @lowest <= height <= @highest()

  claim result < level_count and @band(result).low <= height <= @band(result).high

  u8((u64(Int(height) - @lowest) * reciprocal) >> 58)
}

// Rounds inward: returns the levels that have no height outside `band`.
pub fn Scale.levels_inside(self, band: Band) -> Levels {
  claim every level: Level {
    has_level(result, level) == (band.low <= @band(level).low and @band(level).high <= band.high)
  }

  claim is_unbroken(result)

  low = max(band.low, @lowest)
  high = min(band.high, @highest())
  if low > high { return 0 }
  levels_from((low - @lowest).ceil_div(@step), (high + 1 - @lowest) / @step)
}

// Rounds outward: returns the levels that have some height from `low` to `high`.
pub fn Scale.levels_touching(self, low: Height, high: Height) -> Levels {
  require @lowest <= low <= high <= @highest()

  claim every level: Level {
    has_level(result, level) == (low <= @band(level).high and @band(level).low <= high)
  }

  claim is_unbroken(result)

  levels_from((Int(low) - @lowest) / @step, (Int(high) - @lowest) / @step + 1)
}

// Whether a height is on the scale, and its level is in the set.
pub spec fn Scale.includes(self, levels: Levels, water: Int) -> Bool {
  @lowest <= water <= @highest() and has_level(levels, (water - @lowest) / @step)
}

pub spec fn is_in_any(bands: [Band], water: Int) -> Bool {
  any band in bands { band.low <= water <= band.high }
}

// Whether none is empty, and each is above the one before it with a gap in between.
pub spec fn are_apart(bands: [Band]) -> Bool {
  every i, band in bands {
    band.low <= band.high and (i == 0 or bands[i - 1].high + 1 < band.low)
  }
}

// Returns the heights that a set of levels stands for, lowest first, with neighbors joined.
pub fn Scale.bands(self, levels: Levels) -> List<Band> {
  // A height is in a band exactly when its level is in the set.
  claim every water: Int { is_in_any(result, water) == @includes(levels, water) }
  claim are_apart(result)

  var bands = List<Band>()
  for level in 0..level_count {
    invariant are_apart(bands) and every band in bands { band.high < @lowest + level * @step }
    invariant every water: Int {
      is_in_any(bands, water) == (water < @lowest + level * @step and @includes(levels, water))
    }

    if not has_level(levels, level) { continue }
    band = @band(level)
    if edit bands.last() is some(last) and last.high == band.low - 1 {
      last.high = band.high
    } else {
      bands.push(band)
    }
  }

  bands
}

// Returns the levels from `start` up to `end`, which is left out.
fn levels_from(start: Int, end: Int) -> Levels {
  require 0 <= start, end <= level_count

  claim every level in 0..64 { has_level(result, level) == (start <= level < end) } by bits
  claim is_unbroken(result) by bits

  if start >= end { return 0 }
  (all_levels <<% start) & (all_levels >> (level_count - end))
}

pub proof fn same_levels(a: Levels, b: Levels) {
  claim if every level in 0..64 { has_level(a, level) == has_level(b, level) } { a == b } by bits
}

pub proof fn overlap_is_unbroken(a: Levels, b: Levels) {
  claim if is_unbroken(a) and is_unbroken(b) { is_unbroken(a & b) } by bits
}

pub proof fn lowest_is_first(word: u64) {
  claim word == 0 or (word.trailing_zeros() < 64 and has_level(word, word.trailing_zeros())) by bits
  claim every bit in 0..64 {
    if has_level(word, bit) { word.trailing_zeros() <= bit }
  } by bits
}
