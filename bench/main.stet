// Times the package on made-up cities, from one the size of Venice to one with a million junctions.

import canals { Arrival, CanalId, JunctionId, Planner }
import random
import ../made_up
import ../tests/samples { lagoon_scale, taxi }

// Prints how long `work` takes on average. It's given the number of the round.
fn time<E>(label: Str, rounds: Int, work: fn(Int) fails E) fails E {
  start = Clock.monotonic()
  for round in 0..rounds { work(round) }
  micros = F64((Clock.monotonic() - start).micros()) / F64(rounds)
  Console.print("  {label.pad_end(28)}{micros.to_fixed(1).pad_start(12)} us")
}

fn close_and_reopen(edit planner: Planner, ids: [CanalId]) {
  for id in ids { planner.close(id) }
  for id in ids { planner.reopen(id) }
}

fn time_city(side: Size, rounds: Int) {
  network = made_up.city(1, side, side)
  Console.print("{network.junction_count} junctions, {network.canals.size} canals")

  var planner = Planner.new(network, taxi, lagoon_scale, JunctionId(0))

  time("make a planner", rounds.ceil_div(10), _ => {
    planner = Planner.new(network, taxi, lagoon_scale, JunctionId(0))
  })

  var rng = random.new(1)
  time("move the boat", 10_000, _ => planner.move_to(JunctionId(rng.below(side * side))))

  planner.move_to(JunctionId(0))
  time("close and reopen a canal", 1000, _ => {
    close_and_reopen(edit planner, [CanalId(rng.below(network.canals.size))])
  })

  // These are the origin's only two canals, so the whole city is lost and regained.
  time("the same, cutting all off", rounds, _ => {
    close_and_reopen(edit planner, [CanalId(0), CanalId(side - 1)])
  })

  // The trip is to the farthest landing there is at this tide, so it searches the whole city.
  week = made_up.tides(Moment.epoch(), 7)
  start = week.start()
  var arrivals = List<Arrival>()
  time("arrivals at all landings", rounds, _ => { arrivals = planner.arrivals(week, start) })

  farthest = arrivals[arrivals.size - 1].landing.junction
  var legs = 0, windows = 0
  time("route to the farthest", rounds, _ => {
    legs = planner.route(farthest, week, start)?.legs.size else panic("it was reachable")
  })

  time("its windows for a week", rounds.ceil_div(10), _ => {
    windows = planner.departure_windows(farthest, week).size
  })

  Console.print("  ({arrivals.size} landings, {legs} legs, {windows} windows)")
}

fn main() {
  time_city(24, 1000)
  time_city(100, 100)
  time_city(1000, 3)
}
