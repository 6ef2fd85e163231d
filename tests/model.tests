// A slow, plain version of the package, and small networks to compare the two on. It works in
// millimeters, one level at a time, and uses no masks and none of the package's rules.

import canals { Boat, Canal, CanalId, JunctionId, Network, Planner, Route, Scale, TideTable }
import random
import ./samples { table_of }

// It has a tenth of the size of a taxi, to suit the narrow scale below.
pub const toy_boat = Boat { draft: 80, height: 140, beam: 230 }

// Level k is the heights from 10k to 10k + 9.
pub const scale = Scale.new(0, 639)

// The model's own idea of a scale.
pub data Gauge { lowest: Int, step: Int }

pub fn Gauge.highest(self) -> Int { @lowest + 64 * @step - 1 }

pub fn Gauge.band(self, level: Int) -> (Int, Int) {
  (@lowest + level * @step, @lowest + (level + 1) * @step - 1)
}

pub fn Gauge.level_of(self, height: Int) -> Int {
  var level = 0
  while @band(level).1 < height { level += 1 }
  level
}

// A few junctions, all of them landings, that are joined at random. There are one-way canals,
// loops, canals side by side and some that take no time.
pub fn tangle(seed: u64, junction_count: Int) -> Network {
  tangle_of(seed, junction_count, rio => rio)
}

// The same, with each canal given other dimensions.
pub fn tangle_of(seed: u64, junction_count: Int, resize: fn(Canal) -> Canal) -> Network {
  var rng = random.new(seed), network = Network.new()
  for index in 0..junction_count {
    _ = network.add_landing("{index}") catch _ { panic("new") }
  }

  for _ in 0..rng.between(junction_count, 4 * junction_count) {
    canal = Canal {
      from: JunctionId(rng.below(junction_count)),
      to: JunctionId(rng.below(junction_count)),
      is_one_way: rng.chance(0.25),
      seconds: u32(rng.below(40)),
      width: u32(rng.between(220, 400)),
      depth: i32(rng.between(-300, 200)),
      bridge: if rng.chance(0.8) { i32(rng.between(400, 850)) } else { none },
    }

    _ = network.add_canal(resize(canal)) catch _ { panic("its ends exist") }
  }

  network
}

pub data Model {
  canals: List<Canal>,
  junction_count: Size,
  boat: Boat = toy_boat,
  gauge: Gauge = Gauge { lowest: 0, step: 10 },
  origin: JunctionId = JunctionId(0),
  closed: Set<CanalId> = Set(),
}

// Each number picks one of the network's canals or junctions.
pub type Change = close(u8) | reopen(u8) | move_to(u8)

pub fn Model.new(network: Network) -> Model {
  Model { canals: network.canals, junction_count: network.junction_count }
}

// Makes the same change to the model and to the planner.
pub fn Model.apply(edit self, edit planner: Planner, change: Change) {
  match change {
    :close(pick) => {
      id = CanalId(Int(pick) % @canals.size)
      @closed.add(id)
      planner.close(id)
    }
    :reopen(pick) => {
      id = CanalId(Int(pick) % @canals.size)
      _ = @closed.swap_remove(id)
      planner.reopen(id)
    }
    :move_to(pick) => {
      @origin = JunctionId(Int(pick) % @junction_count)
      planner.move_to(@origin)
    }
  }
}

// Whether the boat clears a canal with the water anywhere from the first height to the second.
pub fn clears(boat: Boat, canal: Canal, water: (Int, Int)) -> Bool {
  under_keel = canal.depth + water.0 - boat.draft
  overhead = if canal.bridge is some(bridge) { bridge - water.1 - boat.height } else { 1 }
  under_keel > 0 and overhead > 0 and canal.width > boat.beam
}

pub fn Model.reached(self, level: Int) -> Set<JunctionId> {
  var reached = Set.of([@origin])
  loop {
    before = reached.size
    for index, canal in @canals {
      if @closed.has(CanalId(index)) or not clears(@boat, canal, @gauge.band(level)) { continue }
      if reached.has(canal.from) { reached.add(canal.to) }
      if reached.has(canal.to) and not canal.is_one_way { reached.add(canal.from) }
    }

    if reached.size == before { return reached }
  }
}

pub fn Model.expect_same_reach(self, planner: Planner) {
  var expected = List.filled(@junction_count, u64(0))
  for level in 0..64 {
    for junction in @reached(level) { expected[Int(junction)] += u64(1) << level }
  }

  expect List.filled_by(@junction_count, index => planner.levels_at(JunctionId(index))) == expected
}

// A canal that the toy boat can use with the water from `low` to `high`.
pub fn canal(from: JunctionId, to: JunctionId, low: i32, high: i32) -> Canal {
  Canal { from, to, seconds: 60, width: 400, depth: 81 - low, bridge: high + 141 }
}

pub fn second(count: Int) -> Moment { Moment.epoch() + 1s * count }

// Each pair is a second and a height.
pub fn tide_table(readings: [(Int, i32)]) -> TideTable {
  table_of(readings.map(((count, height)) => (second(count), height)))
}

// A tide that wanders over the whole scale, so fast that most trips meet several levels.
pub fn rough_tide(seed: u64) -> TideTable {
  var rng = random.new(~seed), readings = List<(Int, i32)>(), at = 0, height = rng.below(640)
  for _ in 0..rng.between(1, 14) {
    readings.push((at, i32(height)))
    at += rng.between(1, 30)
    height = (height + rng.between(-120, 120)).clamp(0, 639)
  }

  tide_table(readings)
}

// The heights that the table allows during a trip, or none if it doesn't cover the trip.
pub fn water_during(tides: TideTable, from: Moment, to: Moment) -> List<Int>? {
  first = try tides.readings.find_last_where(reading => reading.time <= from)
  last = try tides.readings.find_where(reading => reading.time >= to)
  tides.readings[first..=last].map(reading => Int(reading.height))
}

// Tries every route that doesn't cross itself, and returns the time of the quickest safe one to
// each junction that has one.
pub fn Model.quickest_times(
  self,
  tides: TideTable,
  departure: Moment,
) -> Map<JunctionId, Duration> {
  var best = Map<JunctionId, Duration>()
  var trips: List<(List<JunctionId>, List<Canal>)> = [([@origin], [])]
  while trips.pop() is some((visited, used)) {
    time = 1s * used.sum(each_canal => Int(each_canal.seconds))
    water = water_during(tides, departure, departure + time) else continue
    is_safe = water.all(height => {
      band = @gauge.band(@gauge.level_of(height))
      used.all(each_canal => clears(@boat, each_canal, band))
    })

    if not is_safe { continue }
    here = visited[visited.size - 1]
    best[here] = min(time, best.get(here) else time)
    for index, next in @canals {
      there = other_end(next, here) else continue
      if @closed.has(CanalId(index)) or visited.has(there) { continue }
      trips.push((visited + [there], used + [next]))
    }
  }

  best
}

// The seconds of every route to the destination that doesn't cross itself, whatever the tide.
pub fn Model.trip_lengths(self, destination: JunctionId) -> List<Int> {
  var lengths = Set<Int>(), trips: List<(List<JunctionId>, Int)> = [([@origin], 0)]
  while trips.pop() is some((visited, seconds)) {
    here = visited[visited.size - 1]
    if here == destination { lengths.add(seconds) }
    for next in @canals {
      there = other_end(next, here) else continue
      if not visited.has(there) { trips.push((visited + [there], seconds + next.seconds)) }
    }
  }

  lengths.keys()
}

pub fn other_end(way: Canal, here: JunctionId) -> JunctionId? {
  if way.from == here {
    way.to
  } else if way.to == here and not way.is_one_way {
    way.from
  } else {
    none
  }
}

// Follows a route as a skipper would, with the table's own heights and no levels.
pub fn Model.expect_safe(self, route: Route, destination: JunctionId, tides: TideTable) {
  water = water_during(tides, route.departure, route.arrival) else panic("it isn't forecast")
  var here = @origin, now = route.departure
  for leg in route.legs {
    used = @canals[Int(leg.canal)]
    expect not @closed.has(leg.canal) and other_end(used, here) == leg.to
    expect water.all(height => clears(@boat, used, (height, height)))
    here = leg.to
    now += 1s * used.seconds
  }

  expect here == destination and now == route.arrival
  for level in 0..64 {
    is_passable = route.legs.all(leg => clears(@boat, @canals[Int(leg.canal)], @gauge.band(level)))
    expect ((route.levels >> level) & 1 == 1) == is_passable
  }
}

pub const rialto = JunctionId(0)
pub const frari = JunctionId(1)

// Each canal joins Rialto to Frari, and is given as its seconds and its lowest and highest water.
pub fn side_by_side(ways: [(u32, i32, i32)]) -> Planner {
  var network = Network.new()
  for name in ["Rialto", "Frari"] { _ = network.add_landing(name) }
  for (seconds, low, high) in ways {
    _ = network.add_canal(Canal { ..canal(rialto, frari, low, high), seconds })
  }

  Planner.new(network, toy_boat, scale, rialto)
}

// Returns when the planner's route arrives, and checks that its legs join up.
pub fn checked_arrival(
  planner: Planner,
  to: JunctionId,
  tides: TideTable,
  departure: Moment,
) -> Moment? {
  route = try planner.route(to, tides, departure)
  var here = planner.origin
  for leg in route.legs {
    used = planner.network.canal(leg.canal)
    expect (used.from, used.to) == (here, leg.to)
      or ((used.to, used.from) == (here, leg.to) and not used.is_one_way)
    here = leg.to
  }

  expect here == to
  route.arrival
}
