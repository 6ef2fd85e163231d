// The planner as it was before it was tuned: a fresh spread, and one search at a time. Unlike the
// model, it's quick enough for a city, and it says how a question fails. It does its own rounding.

import canals { CanalId, JunctionId, Levels, PlanError, Planner, Reading, TideTable, Window }
import ./model { Gauge, clears }

data Arc { to: Int, seconds: Int, levels: Levels }
data Way { seconds: Int, levels: Levels }

pub type PlainPlanner {
  gauge: Gauge,
  landings: List<Int>,

  // Each canal's word for when it's open.
  words: List<Levels>,
  origin: Int = 0,
  arcs: List<List<Arc>> = [],
}

pub fn PlainPlanner.new(planner: Planner) -> PlainPlanner {
  gauge = Gauge { lowest: planner.scale.lowest, step: planner.scale.step }
  words = planner.network.canals.map(
    canal => word_of(level => clears(planner.boat, canal, gauge.band(level)))
  )
  landings = planner.network.landings.map(landing => Int(landing.junction))
  var plain = PlainPlanner { gauge, landings, words }
  plain.follow(planner)
  plain
}

// Takes the boat's position and the closures from the real planner.
pub fn PlainPlanner.follow(edit self, planner: Planner) {
  @origin = Int(planner.origin)
  @arcs = List.filled(planner.network.junction_count, List<Arc>())
  for index, canal in planner.network.canals {
    if planner.is_closed(CanalId(index)) { continue }
    (seconds, levels) = (canal.seconds, @words[index])
    @arcs[Int(canal.from)].push(Arc { to: Int(canal.to), seconds, levels })
    if not canal.is_one_way {
      @arcs[Int(canal.to)].push(Arc { to: Int(canal.from), seconds, levels })
    }
  }
}

fn word_of(is_included: fn(Int) -> Bool) -> Levels {
  var word: Levels = 0
  for level in 0..64 {
    if is_included(level) { word += u64(1) << level }
  }

  word
}

pub fn PlainPlanner.spread(self) -> List<Levels> {
  var levels = List.filled(@arcs.size, Levels(0)), gaining = Deque<Int>()
  levels[@origin] = u64.max_value()
  gaining.push_back(@origin)
  while gaining.pop_front() is some(junction) {
    for arc in @arcs[junction] {
      gained = levels[junction] & arc.levels & ~levels[arc.to]
      levels[arc.to] |= gained
      if gained != 0 { gaining.push_back(arc.to) }
    }
  }

  levels
}

// Returns the quickest way to each junction that has one, nearest first.
fn PlainPlanner.search(self, needed: Levels) -> Map<Int, Way> {
  var ways = Map<Int, Way>(), visits = Heap<Arc>()
  visits.push(Arc { to: @origin, seconds: 0, levels: u64.max_value() }, is_sooner)
  while visits.pop(is_sooner) is some(Arc { to, seconds, levels }) {
    if ways.has(to) { continue }
    ways[to] = Way { seconds, levels }
    for arc in @arcs[to] {
      if needed & ~arc.levels != 0 { continue }
      next = Arc { to: arc.to, seconds: seconds + arc.seconds, levels: levels & arc.levels }
      visits.push(next, is_sooner)
    }
  }

  ways
}

fn is_sooner(a: Arc, b: Arc) -> Bool { a.seconds < b.seconds }

// Returns the levels from that of the lowest reading to that of the highest.
fn PlainPlanner.levels_across(self, readings: [Reading]) -> Levels {
  heights = readings.map(reading => reading.height)
  (low, high) = (heights.min() else panic("there's one"), heights.max() else panic("there's one"))
  if low < @gauge.lowest { fail PlanError.off_scale(low) }
  if high > @gauge.highest() { fail PlanError.off_scale(high) }
  word_of(level => low <= @gauge.band(level).1 and @gauge.band(level).0 <= high)
}

fn PlainPlanner.levels_during(self, tides: TideTable, departure: Moment, seconds: Int) -> Levels {
  if not tides.start() <= departure <= tides.end() { fail PlanError.departure_not_forecast }
  if seconds > (tides.end() - departure).seconds() { fail PlanError.arrival_not_forecast }
  first = tides.readings.partition_point(reading => reading.time <= departure) - 1
  last = tides.readings.partition_point(reading => reading.time < departure + 1s * seconds)
  @levels_across(tides.readings[first..=last])
}

fn PlainPlanner.way_for_tide(
  self,
  destination: JunctionId,
  tides: TideTable,
  departure: Moment,
  edit known: Map<Levels, Way?>,
) -> Way? {
  var needed = @levels_during(tides, departure, 0)
  loop {
    way = try known.get_or_insert_by(needed, () => @search(needed).get(Int(destination)))
    needed = @levels_during(tides, departure, way.seconds)
    if needed & ~way.levels == 0 { return way }
  }
}

pub fn PlainPlanner.arrival(
  self,
  destination: JunctionId,
  tides: TideTable,
  departure: Moment,
) -> Moment? {
  var known = Map<Levels, Way?>()
  departure + 1s * (try @way_for_tide(destination, tides, departure, edit known)).seconds
}

pub fn PlainPlanner.arrivals(self, tides: TideTable, departure: Moment) -> Map<Int, Moment> {
  var arrivals = Map<Int, Moment>(), needed = @levels_during(tides, departure, 0)
  loop {
    searched = needed
    for junction, way in @search(searched) {
      if arrivals.has(junction) or not @landings.has(junction) { continue }
      needed = @levels_during(tides, departure, way.seconds) catch :arrival_not_forecast { break }
      if needed != searched { break }
      arrivals[junction] = departure + 1s * way.seconds
    }

    if needed == searched { return arrivals }
  }
}

pub fn PlainPlanner.windows(self, destination: JunctionId, tides: TideTable) -> List<Window> {
  _ = @levels_across(tides.readings)

  var known = Map<Levels, Way?>(), windows = List<Window>(), departure = tides.start()
  loop {
    later = tides.readings[tides.readings.partition_point(reading => reading.time <= departure)..]
    found = @way_for_tide(destination, tides, departure, edit known) catch :arrival_not_forecast {
      none
    }

    if found is some(way) {
      var open_until = departure
      for reading in later {
        if @levels_across([reading]) & way.levels == 0 { break }
        open_until = reading.time
      }

      last = open_until - 1s * way.seconds
      if edit windows.last() is some(previous) and previous.last + 1us == departure {
        previous.last = last
      } else {
        windows.push(Window { first: departure, last })
      }

      if last == tides.end() { return windows }
      departure = last + 1us
    } else {
      departure = (later.first() else return windows).time
    }
  }
}
