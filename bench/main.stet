// Times the package on made-up cities, from one the size of Venice to one with a million junctions.

import canals { Boat, JunctionId, Planner, Scale }
import ../made_up

const taxi = Boat { draft: 800, height: 1400, beam: 2300 }
const scale = Scale.new(-800, 1600)

// Prints how long `work` takes on average. It's given the number of the round.
fn time(label: Str, rounds: Int, work: fn(Int)) {
  start = Clock.monotonic()
  for round in 0..rounds { work(round) }
  micros = F64((Clock.monotonic() - start).micros()) / F64(rounds)
  Console.print("  {label.pad_end(24)}{micros.to_fixed(1).pad_start(12)} us")
}

fn time_city(side: Size, rounds: Int) {
  network = made_up.city(1, side, side)
  Console.print("{network.junction_count} junctions, {network.canals.size} canals")

  var planner = Planner.new(network, taxi, scale, JunctionId(0))

  // The origin moves along the first main canal, or the processor would learn every branch.
  time("spread all 64 levels", rounds, round => planner.move_to(JunctionId(round % side)))
}

fn main() {
  time_city(24, 1000)
  time_city(100, 100)
  time_city(1000, 3)
}
