import ../tests/model { canal, scale, second, tide_table, toy_boat }
import ./network { Canal }

test "a race that takes too many visits is given up, and the search answers instead" {
  // Each rung of this ladder is a quicker way onto the far side than the one before it.
  var network = Network.new()
  near = List.filled_by(100, _ => network.add_junction())
  far = List.filled_by(100, index => network.add_landing("{index}"))
  for i in 1..100 {
    for (from, to, seconds) in [
      (near[i - 1], near[i], 1),
      (far[i], far[i - 1], 1),
      (near[i], far[i], 400 - 3 * i),
    ] {
      _ = network.add_canal(Canal {
        ..canal(from, to, 0, 639),
        seconds: u32(seconds),
        is_one_way: true,
      })
    }
  }

  planner = Planner.new(network, toy_boat, scale, near[0])
  still = tide_table([(0, 100), (1000, 100)])
  expect planner.raced_arrivals(still, second(0)) is none
  expect planner.arrivals(still, second(0)).last()?.time == second(301)
  expect planner.route(far[0], still, second(0))?.arrival == second(301)
  expect planner.departure_windows(far[0], still)
    == [Window { first: second(0), last: second(699) }]
}
