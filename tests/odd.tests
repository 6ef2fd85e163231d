// Odd networks, tides and changes, for the tests that are too large for the model.

import canals { Canal, CanalId, JunctionId, Network, Planner, Reading, TideTable }
import random
import ./model { second, tangle }

// A tangle with its times multiplied by `pace`, some of its canals left out, and fewer landings.
pub fn odd_network(edit rng: random.Rng, pace: Int) -> Network {
  whole = tangle(u64(rng.below(1 << 60)), rng.between(1, 30))
  var network = Network.new()
  for index in 0..whole.junction_count {
    _ = if rng.chance(0.6) { network.add_landing("{index}") } else { network.add_junction() }
  }

  for index, rio in whole.canals {
    if index > 0 and rng.chance(0.1) { continue }
    _ = network.add_canal(Canal { ..rio, seconds: u32(rio.seconds * pace) })
  }

  network
}

// Its readings are unevenly spaced and not always on a whole second, and a few leave the scale.
pub fn odd_tide(edit rng: random.Rng, pace: Int) -> TideTable {
  (swing, surge) = (1 << rng.between(2, 8), if rng.chance(0.2) { 30 } else { 0 })
  (longest_gap, jitter) = (rng.between(1, 30), rng.below(2))
  var time = second(0), height = rng.below(640)
  TideTable.new(List.filled_by(rng.between(1, 200), _ => {
    time += 1s * pace * rng.between(1, longest_gap) + 1us * jitter * (rng.below(3) - 1)
    height = (height + rng.between(-swing, swing)).clamp(-surge, 639 + surge)
    Reading { time, height: i32(height) }
  }))
}

pub fn change_at_random(edit planner: Planner, edit rng: random.Rng) {
  id = CanalId(rng.below(planner.network.canals.size))
  match rng.below(4) {
    0 => planner.close(id)
    1 => planner.move_to(JunctionId(rng.below(planner.network.junction_count)))
    else => planner.reopen(id)
  }
}
