// Times a dispatch office's work: twelve boats taking bookings while canals close and forecasts are
// revised. It logs the times, and prints a digest of the answers for comparing two builds.

import canals { Boat, CanalId, JunctionId, Landing, Network, Planner, TideTable }
import random
import ../made_up
import ../tests/samples { lagoon_scale }

const monday = Moment.epoch()
const boat_count = 12
const max_closures = 20

type Office {
  network: Network,
  planners: List<Planner>,
  tides: TideTable,
  closures: Deque<CanalId> = Deque(),
  rng: random.Rng,
  digest: Digest = Digest {},
}

// Routes and arrivals may tie, so this takes in a route's time but not its legs, and a list of
// arrivals in any order.
type Digest { value: u64 = 0 }

fn Digest.add(edit self, number: Int) { @value = (@value ^ u64.wrap(number)) *% 0x100_0000_01b3 }

fn Digest.add_landings(edit self, landings: [Landing]) {
  @add(landings.sum(landing => Int(landing.junction) + landing.name.size))
}

fn boat(size: Int) -> Boat {
  Boat { draft: u32(500 + 50 * size), height: u32(1100 + 60 * size), beam: u32(1900 + 80 * size) }
}

fn Office.new(side: Size) -> Office {
  network = made_up.city(1, side, side)
  planners = List.filled_by(
    boat_count,
    size => Planner.new(network, boat(size), lagoon_scale, JunctionId(0)),
  )
  Office { network, planners, tides: made_up.tides(monday, 7), rng: random.new(2) }
}

// The wind adds to the tide, by an amount that changes steadily through the week.
fn Office.revise_forecast(edit self) {
  (first, last) = (@rng.between(-150, 300), @rng.between(-150, 300))
  var readings = made_up.tides(monday, 7).readings
  count = readings.size
  for index, edit reading in readings {
    reading.height += i32(first + (last - first) * index / count)
  }

  @tides = TideTable.new(readings)
}

fn Office.random_landing(edit self) -> JunctionId {
  @network.landings[@rng.below(@network.landings.size)].junction
}

fn Office.random_height(edit self) -> i32 { i32(@rng.between(-400, 1000)) }

fn Office.book(edit self) {
  (origin, destination) = (@random_landing(), @random_landing())
  (water, departure) = (@random_height(), monday + 1s * @rng.below(6 * 24 * 3600))
  edit planner = @planners[@rng.below(boat_count)]
  planner.move_to(origin)
  @digest.add_landings(planner.reachable_landings(water))

  arrivals = planner.arrivals(@tides, departure)
  @digest.add(arrivals.sum(arrival => (Int(arrival.landing.junction) + 1) * arrival.time.seconds()))
  @digest.add(planner.route(destination, @tides, departure)?.arrival.micros() else -1)
  for window in planner.departure_windows(destination, @tides) {
    @digest.add(window.first.micros())
    @digest.add(window.last.micros())
  }
}

fn Office.close_a_canal(edit self) {
  closed = CanalId(@rng.below(@network.canals.size))
  @closures.push_back(closed)
  reopened = if @closures.size > max_closures { @closures.pop_front() } else { none }
  water = @random_height()
  for edit planner in @planners {
    planner.close(closed)
    if reopened is some(id) { planner.reopen(id) }
    @digest.add_landings(planner.reachable_landings(water))
  }
}

fn work(side: Size, bookings: Int) {
  start = Clock.monotonic()
  var office = Office.new(side)
  for booking in 1..=bookings {
    office.book()
    if booking % 10 == 0 { office.close_a_canal() }
    if booking % 500 == 0 { office.revise_forecast() }
  }

  Console.print("{bookings} bookings on {side} by {side}: {office.digest.value.hex(16)}")
  Log.line("{side} by {side} took {(Clock.monotonic() - start).ms()} ms")
}

// With no arguments, it works on a city of Venice's size and then on a whole lagoon.
fn main() {
  if Env.args().filter_map(arg => arg.to_int()) is [side, bookings] {
    work(side, bookings)
  } else {
    work(24, 10_000)
    work(100, 500)
  }
}
