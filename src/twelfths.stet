// The rule of twelfths, which estimates the height of the water between two readings.

import ./levels { Height }
import ./tides { Reading }

// How many twelfths of its way the water has moved after each sixth of the time.
const twelfths_moved: [u8; 7] = [0, 1, 3, 6, 9, 11, 12]

// Returns the height to the nearest millimeter. A half goes to the higher water.
internal fn height_between(before: Reading, after: Reading, time: Moment) -> Height {
  require before.time <= time < after.time

  // A sixth needn't be a whole number of microseconds, so times are counted in sixths of one.
  sixth = (after.time - before.time).micros()
  elapsed = 6 * (time - before.time).micros()
  (part, into_part) = (elapsed / sixth, elapsed % sixth)
  (from, to) = (i128(twelfths_moved[part]), i128(twelfths_moved[part + 1]))

  // The water has gone `moved / whole` of its way.
  moved = from * sixth + (to - from) * into_part
  whole = 12 * i128(sixth)
  rise = i128(after.height) - before.height
  i32(before.height + (rise * moved + whole / 2).floor_div(whole))
}
