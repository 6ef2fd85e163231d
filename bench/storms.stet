// Times long runs of closures and reopenings. It exits with 1 if any is too slow, and panics on a
// wrong answer.

import canals { Canal, CanalId, JunctionId, Network, Planner }
import random
import ../made_up
import ../tests/samples { lagoon_scale, taxi }

const corner = JunctionId(0)

// Closes or reopens the canals in order. It gives up and returns false if it passes the limit.
fn is_in_time(edit planner: Planner, ids: [CanalId], is_closing: Bool, limit: Duration) -> Bool {
  (start, doing) = (Clock.monotonic(), if is_closing { "closing" } else { "reopening" })
  for done, id in ids {
    if is_closing { planner.close(id) } else { planner.reopen(id) }
    if Clock.monotonic() - start > limit {
      Console.print("  TOO SLOW: {doing} {done} of {ids.size} took {limit}")
      return false
    }
  }

  Console.print("  {doing} {ids.size} took {Clock.monotonic() - start}")
  true
}

// Compares the planner with a new one, for a network that only has its open canals.
fn check_levels(planner: Planner) {
  var open = Network.new()
  for _ in 0..planner.network.junction_count { _ = open.add_junction() }
  for index, canal in planner.network.canals {
    if not planner.is_closed(CanalId(index)) { _ = open.add_canal(canal) }
  }

  fresh = Planner.new(open, taxi, lagoon_scale, planner.origin)
  for index in 0..planner.network.junction_count {
    if planner.levels_at(JunctionId(index)) != fresh.levels_at(JunctionId(index)) {
      panic("a junction's levels aren't those that a new planner gives")
    }
  }
}

fn weathers(network: Network, origin: JunctionId, ids: [CanalId], limit: Duration) -> Bool {
  var planner = Planner.new(network, taxi, lagoon_scale, origin)
  for is_closing in [true, false] {
    if not is_in_time(edit planner, ids, is_closing, limit) { return false }
    check_levels(planner)
  }

  true
}

fn one_in(count: Int, network: Network) -> List<CanalId> {
  List.filled_by(network.canals.size.ceil_div(count), index => CanalId(index * count))
}

// Two copies of a city, whose first junctions are joined by a one-way canal in each direction.
fn twins(city: Network) -> Network {
  var network = copy city
  offset = JunctionId(city.junction_count)
  for _ in 0..city.junction_count { _ = network.add_junction() }
  for canal in city.canals {
    _ = network.add_canal(Canal { ..canal, from: canal.from + offset, to: canal.to + offset })
  }

  for (from, to) in [(corner, offset), (offset, corner)] {
    deep = Canal { from, to, seconds: 60, width: 9000, depth: 5000, bridge: none }
    _ = network.add_canal(Canal { ..deep, is_one_way: true })
  }

  network
}

// A city with more of its canals one-way, or all of them.
fn with_one_ways(city: Network, share: F64, edit rng: random.Rng) -> Network {
  var network = Network.new()
  for _ in 0..city.junction_count { _ = network.add_junction() }
  for canal in city.canals {
    (from, to) = if rng.chance(0.5) { (canal.from, canal.to) } else { (canal.to, canal.from) }
    is_one_way = canal.is_one_way or rng.chance(share)
    _ = network.add_canal(Canal { ..canal, from, to, is_one_way })
  }

  network
}

// It draws the network's shape, the boat's junction, and how many canals close and in what order.
fn weathers_any_storm(seed: u64) -> Bool {
  var rng = random.new(seed)
  network = match seed % 4 {
    0 => made_up.city(seed, 140, 140)
    1 => twins(made_up.city(seed, 100, 100))
    2 => with_one_ways(made_up.city(seed, 140, 140), 0.4, edit rng)
    else => with_one_ways(made_up.city(seed, 140, 140), 1.0, edit rng)
  }

  var ids = one_in([1, 2, 5, 10][rng.below(4)], network)
  match rng.below(3) {
    0 => ids.reverse()
    1 => rng.shuffle(edit ids)
    else => {}
  }

  Console.print("Storm {seed}")
  weathers(network, JunctionId(rng.below(network.junction_count)), ids, 6s)
}

fn main() -> u8 {
  var is_too_slow = false
  for (side, count, limit) in [(100, 1, 500ms), (200, 1, 3s), (300, 10, 5s)] {
    Console.print("One canal in {count}, at {side} by {side}")
    city = made_up.city(1, side, side)
    if not weathers(city, corner, one_in(count, city), limit) { is_too_slow = true }
  }

  Console.print("Random canals, in twin cities of 300 by 300")
  network = twins(made_up.city(1, 300, 300))
  var rng = random.new(1)
  ids = List.filled_by(1000, _ => CanalId(rng.below(network.canals.size)))
  if not weathers(network, corner, ids, 1s) { is_too_slow = true }

  for seed in 0..24 {
    if not weathers_any_storm(u64(seed)) { is_too_slow = true }
  }

  u8(is_too_slow)
}
