// The rule of twelfths, which estimates the height of the water between two readings.

import ./levels { Height }
import ./tides { Reading }

// How many twelfths of its way the water has moved after each sixth of the time.
const twelfths_moved: [u8; 7] = [0, 1, 3, 6, 9, 11, 12]

// Whether a reading has the height that the rule gives for its time, to the nearest millimeter,
// with a half going to the higher water.
pub spec fn follows_twelfths(before: Reading, reading: Reading, after: Reading) -> Bool {
  opaque

  gap = after.time.micros() - before.time.micros()
  elapsed = reading.time.micros() - before.time.micros()
  moved = spent_in(0, elapsed, gap)
    + 2 * spent_in(1, elapsed, gap)
    + 3 * spent_in(2, elapsed, gap)
    + 3 * spent_in(3, elapsed, gap)
    + 2 * spent_in(4, elapsed, gap)
    + spent_in(5, elapsed, gap)

  // How far the reading is above the exact height, where a millimeter is `12 * gap`.
  excess = (reading.height - before.height) * 12 * gap - (after.height - before.height) * moved
  -6 * gap < excess <= 6 * gap
}

// How much of one of the six parts has gone by, where all of it is `gap`.
spec fn spent_in(part: Int, elapsed: Int, gap: Int) -> Int {
  min(max(6 * elapsed - part * gap, 0), gap)
}

// Returns the height to the nearest millimeter. A half goes to the higher water.
internal fn height_between(before: Reading, after: Reading, time: Moment) -> Height {
  require before.time <= time < after.time

  claim follows_twelfths(before, Reading { time, height: result }, after)
  claim min(before.height, after.height) <= result <= max(before.height, after.height)
  claim never panics

  // A sixth needn't be a whole number of microseconds, so times are counted in sixths of one.
  sixth = (after.time - before.time).micros()
  elapsed = 6 * (time - before.time).micros()
  (part, into_part) = (elapsed / sixth, elapsed % sixth)
  (from, to) = (i128(twelfths_moved[part]), i128(twelfths_moved[part + 1]))

  // The water has gone `moved / whole` of its way.
  moved = from * sixth + (to - from) * into_part
  whole = 12 * i128(sixth)
  rise = i128(after.height) - before.height
  i32(before.height + (rise * moved + whole / 2).floor_div(whole))
}
