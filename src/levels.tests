// Level 0 is -500 to -491, level 50 is 0 to 9, and level 63 is 130 to 139.
const scale = Scale.new(-500, 139)

test "a scale is no coarser than its range needs" {
  expect scale.step == 10 and scale.highest() == 139
  expect Scale.new(-500, 140).step == 11
  expect Scale.new(7, 7).step == 1
  expect Scale.new(i32.min_value(), i32.max_value()).level_of(i32.max_value()) == 63
}

test "a height belongs to the level whose band it's in" {
  expect scale.level_of(-500) == 0 and scale.level_of(-491) == 0 and scale.level_of(-490) == 1
  expect scale.level_of(-1) == 49 and scale.level_of(0) == 50 and scale.level_of(139) == 63
  expect scale.level_of(-501) is none and scale.level_of(140) is none
}

test "rounding inward drops a level that's short by a millimeter" {
  expect scale.levels_inside(Band { low: -490, high: -471 }) == 0b110
  expect scale.levels_inside(Band { low: -489, high: -471 }) == 0b100
  expect scale.levels_inside(Band { low: -490, high: -472 }) == 0b010
  expect scale.levels_inside(Band { low: -489, high: -482 }) == 0
  expect scale.levels_inside(Band { low: Int.min_value(), high: Int.max_value() }) == all_levels
  expect scale.levels_inside(Band { low: 100, high: -100 }) == 0
}

test "rounding outward adds a level that's entered by a millimeter" {
  expect scale.levels_touching(-490, -471) == 0b0110
  expect scale.levels_touching(-491, -470) == 0b1111
  expect scale.levels_touching(139, 139) == u64(1) << 63
}

test "a set of levels is described by as few bands as it can be" {
  expect scale.bands(0).is_empty()
  expect scale.bands(all_levels) == [Band { low: -500, high: 139 }]
  expect scale.bands(0b1011) == [Band { low: -500, high: -481 }, Band { low: -470, high: -461 }]
}

test "the bands of a set of levels give the same set back" (any_scale: Scale, levels: Levels) {
  var found: Levels = 0
  for band in any_scale.bands(levels) { found |= any_scale.levels_inside(band) }
  expect found == levels
}

test "multiplying finds the level of both ends of a band" (top: i32) {
  wide =
    Scale.new(i32.min_value(), each(top, i32.min_value(), i32.max_value() - 64, i32.max_value()))
  for level in 0..level_count {
    for height in [wide.band(level).low, wide.band(level).high] {
      expect wide.quick_level_of(i32(height), wide.reciprocal()) == level
    }
  }
}
