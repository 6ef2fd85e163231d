// The planner as it was before it was tuned: a fresh spread, and one search at a time. Unlike the
// model, it's quick enough for a city, and it says how a question fails.

import canals { CanalId, JunctionId, Levels, PlanError, Planner, Scale, TideTable, Window }

data Arc { to: Int, seconds: Int, levels: Levels }
data Way { seconds: Int, levels: Levels }

pub type PlainPlanner { scale: Scale, origin: Int, landings: List<Int>, arcs: List<List<Arc>> }

// Takes the boat's position and its canals' words from the real planner.
pub fn PlainPlanner.new(planner: Planner) -> PlainPlanner {
  var arcs = List.filled(planner.network.junction_count, List<Arc>())
  for index, canal in planner.network.canals {
    (seconds, levels) = (canal.seconds, planner.canal_levels(CanalId(index)))
    arcs[Int(canal.from)].push(Arc { to: Int(canal.to), seconds, levels })
    if not canal.is_one_way {
      arcs[Int(canal.to)].push(Arc { to: Int(canal.from), seconds, levels })
    }
  }

  landings = planner.network.landings.map(landing => Int(landing.junction))
  PlainPlanner { scale: planner.scale, origin: Int(planner.origin), landings, arcs }
}

pub fn PlainPlanner.spread(self) -> List<Levels> {
  var levels = List.filled(@arcs.size, Levels(0)), gaining = Deque<Int>()
  levels[@origin] = u64.max_value()
  gaining.push_back(@origin)
  while gaining.pop_front() is some(junction) {
    for arc in @arcs[junction] {
      gained = levels[junction] & arc.levels & ~levels[arc.to]
      levels[arc.to] |= gained
      if gained != 0 { gaining.push_back(arc.to) }
    }
  }

  levels
}

// Returns the quickest way to each junction that has one, nearest first.
fn PlainPlanner.search(self, needed: Levels) -> Map<Int, Way> {
  var ways = Map<Int, Way>(), visits = Heap<Arc>()
  visits.push(Arc { to: @origin, seconds: 0, levels: u64.max_value() }, is_sooner)
  while visits.pop(is_sooner) is some(Arc { to, seconds, levels }) {
    if ways.has(to) { continue }
    ways[to] = Way { seconds, levels }
    for arc in @arcs[to] {
      if needed & ~arc.levels != 0 { continue }
      next = Arc { to: arc.to, seconds: seconds + arc.seconds, levels: levels & arc.levels }
      visits.push(next, is_sooner)
    }
  }

  ways
}

fn is_sooner(a: Arc, b: Arc) -> Bool { a.seconds < b.seconds }

fn PlainPlanner.levels_between(self, low: i32, high: i32) -> Levels {
  if low < @scale.lowest { fail PlanError.off_scale(low) }
  if high > @scale.highest() { fail PlanError.off_scale(high) }
  @scale.levels_touching(low, high)
}

fn PlainPlanner.levels_during(self, tides: TideTable, departure: Moment, seconds: Int) -> Levels {
  if not tides.start() <= departure <= tides.end() { fail PlanError.departure_not_forecast }
  if seconds > (tides.end() - departure).seconds() { fail PlanError.arrival_not_forecast }
  (low, high) = tides.extremes_during(departure, departure + 1s * seconds)
  @levels_between(low, high)
}

fn PlainPlanner.way_for_tide(
  self,
  destination: JunctionId,
  tides: TideTable,
  departure: Moment,
  edit known: Map<Levels, Way?>,
) -> Way? {
  var needed = @levels_during(tides, departure, 0)
  loop {
    way = try known.get_or_insert_by(needed, () => @search(needed).get(Int(destination)))
    needed = @levels_during(tides, departure, way.seconds)
    if needed & ~way.levels == 0 { return way }
  }
}

pub fn PlainPlanner.arrival(
  self,
  destination: JunctionId,
  tides: TideTable,
  departure: Moment,
) -> Moment? {
  var known = Map<Levels, Way?>()
  departure + 1s * (try @way_for_tide(destination, tides, departure, edit known)).seconds
}

pub fn PlainPlanner.arrivals(self, tides: TideTable, departure: Moment) -> Map<Int, Moment> {
  var arrivals = Map<Int, Moment>(), needed = @levels_during(tides, departure, 0)
  loop {
    searched = needed
    for junction, way in @search(searched) {
      if arrivals.has(junction) or not @landings.has(junction) { continue }
      needed = @levels_during(tides, departure, way.seconds) catch :arrival_not_forecast { break }
      if needed != searched { break }
      arrivals[junction] = departure + 1s * way.seconds
    }

    if needed == searched { return arrivals }
  }
}

pub fn PlainPlanner.windows(self, destination: JunctionId, tides: TideTable) -> List<Window> {
  _ = @levels_between(tides.extremes().0, tides.extremes().1)

  var known = Map<Levels, Way?>(), windows = List<Window>(), departure = tides.start()
  loop {
    later = tides.readings[tides.readings.partition_point(reading => reading.time <= departure)..]
    found = @way_for_tide(destination, tides, departure, edit known) catch :arrival_not_forecast {
      none
    }

    if found is some(way) {
      var open_until = departure
      for reading in later {
        if @levels_between(reading.height, reading.height) & way.levels == 0 { break }
        open_until = reading.time
      }

      last = open_until - 1s * way.seconds
      if edit windows.last() is some(previous) and previous.last + 1us == departure {
        previous.last = last
      } else {
        windows.push(Window { first: departure, last })
      }

      if last == tides.end() { return windows }
      departure = last + 1us
    } else {
      departure = (later.first() else return windows).time
    }
  }
}
