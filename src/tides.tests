fn minute(count: Int) -> Moment { Moment.epoch() + 1m * count }

fn every_ten_minutes(heights: [Height]) -> TideTable {
  TideTable.new(List.filled_by(heights.size, i => Reading {
    time: minute(10 * i),
    height: heights[i],
  }))
}

test "a stretch of time takes in the readings on both sides of it" {
  tides = every_ten_minutes([100, 300, 700, 400, -200])
  expect tides.extremes_during(minute(1), minute(2)) == (100, 300)
  expect tides.extremes_during(minute(9), minute(11)) == (100, 700)
  expect tides.extremes_during(minute(15), minute(25)) == (300, 700)
  expect tides.extremes_during(minute(0), minute(40)) == (-200, 700)
}

test "a stretch that starts or ends on a reading looks no further" {
  tides = every_ten_minutes([100, 300, 700, 400, -200])
  expect tides.extremes_during(minute(10), minute(30)) == (300, 700)
  expect tides.extremes_during(minute(10) - 1us, minute(30) + 1us) == (-200, 700)
  expect tides.extremes_during(minute(40), minute(40)) == (-200, -200)
  expect every_ten_minutes([5]).extremes_during(minute(0), minute(0)) == (5, 5)
}

test "a spell runs from the first reading that's in the band to the last" {
  tides = every_ten_minutes([100, 300, 301, 200, 99, 150, 150])
  spells = tides.spells_in(Band { low: 100, high: 300 })
  expect spells.map(spell => (spell.first, spell.last))
    == [(minute(0), minute(10)), (minute(30), minute(30)), (minute(50), minute(60))]
  expect tides.spells_in(Band { low: 101, high: 149 }).is_empty()
}

test "a table's scale covers it" {
  scale = every_ten_minutes([100, 439, -200]).scale()
  expect scale.level_of(-200) == 0 and scale.level_of(439) == 63
}

test "a table that's empty, unsorted or gives two heights for one time is refused" {
  expect TideTable.new([]) fails :empty

  second = minute(each(9, 10))
  readings: List<Reading> = [
    Reading { time: minute(10), height: 0 },
    Reading { time: second, height: 1 },
  ]
  expect TideTable.new(readings) fails :out_of_order(second)
}
