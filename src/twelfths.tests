fn reading(micros: Int, height: Height) -> Reading {
  Reading { time: Moment.epoch() + 1us * micros, height }
}

// The heights at each microsecond of a tide that takes so many.
fn heights(from: Height, to: Height, micros: Size) -> List<Height> {
  List.filled_by(micros, at => {
    height_between(reading(0, from), reading(micros, to), Moment.epoch() + 1us * at)
  })
}

test "the water moves 1, 2, 3, 3, 2 and 1 twelfths, at a steady rate in each part" {
  expect heights(0, 24, 12) == [0, 1, 2, 4, 6, 9, 12, 15, 18, 20, 22, 23]
  expect heights(12, -12, 12) == [12, 11, 10, 8, 6, 3, 0, -3, -6, -8, -10, -11]
  expect heights(-7, -7, 3) == [-7, -7, -7]
}

test "a half goes to the higher water, on either side of the datum" {
  expect heights(0, 6, 6) == [0, 1, 2, 3, 5, 6]
  expect heights(6, 0, 6) == [6, 6, 5, 3, 2, 1]
  expect heights(0, -6, 6) == [0, 0, -1, -3, -4, -5]
  expect heights(-6, 0, 6) == [-6, -5, -4, -3, -1, 0]
}

test "the parts are equal even if they aren't whole microseconds" {
  expect heights(0, 600, 5) == [0, 70, 210, 390, 530]
}

test "the greatest rise over the longest time doesn't overflow" {
  first = reading(-(1 << 59), i32.min_value())
  last = reading(1 << 59, i32.max_value())
  expect height_between(first, last, first.time) == first.height
  expect height_between(first, last, Moment.epoch() - 1us) == -1
  expect height_between(first, last, Moment.epoch()) == 0
  expect height_between(first, last, last.time - 1us) == last.height
}
