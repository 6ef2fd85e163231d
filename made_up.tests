import ./canals { Planner }
import ./tests/samples { lagoon_scale, taxi }

test "a seed always gives the same city" {
  expect city(7, 6, 9).canals == city(7, 6, 9).canals
  expect city(7, 6, 9).canals != city(8, 6, 9).canals
}

test "a city can have any shape" {
  rows = each(0, 1, 5)
  columns = each(0, 1, 17)
  network = city(1, rows, columns)
  expect network.junction_count == rows * columns
  expect (network.find_landing("0/0") is not none) == (rows * columns > 0)
}

test "both low and high tides cut landings off" {
  planner = Planner.new(city(1, 24, 24), taxi, lagoon_scale, JunctionId(0))
  at_half_tide = planner.reachable_landings(300).size
  expect at_half_tide > planner.network.landings.size * 9 / 10
  expect 1 < planner.reachable_landings(-700).size < at_half_tide / 2
  expect 1 < planner.reachable_landings(1500).size < at_half_tide / 2
}

test "the tide covers its days, and keeps to its range" {
  month = tides(Moment.epoch(), 30)
  (lowest, highest) = month.extremes()
  expect month.end() - month.start() == 24h * 30
  expect -400 <= lowest < -350 and 950 < highest <= 1000
  expect tides(Moment.epoch(), 0).readings.size == 1
}
