// Finds the quickest way for a span of levels, and tests it against the canals themselves. Routes,
// surveys and a job's trips all get their ways from here.

part of planner

// A way to somewhere, with no time of departure yet.
data Way { legs: List<Leg>, seconds: Int, levels: Levels }

// Returns the quickest way that's passable at all the needed levels.
fn Planner.quickest_legs(self, destination: JunctionId, needed: Levels) -> List<Leg>? {
  proved require @network.has_junction(destination)

  proved require needed != 0 and is_unbroken(needed)

  claim @is_quickest(result, destination, span_of(needed))
    or (result is none and not has_all(@levels_at(destination), needed))

  // The spread rules out most hopeless trips with no search. It can't rule one in, since it may
  // have come by a different way at each level.
  if not has_all(@levels_at(destination), needed) { return none }

  var lanes = Lanes {}
  lanes.add(span_of(needed), no_limit)
  race = Race.run(@graph, lanes, u32(@origin), :best_lane(u32(destination)))
    else return @searched_legs(destination, span_of(needed))
  spec best = lanes.best_time(race.times[Int(destination)])
  proof lane_is_bound(
    race,
    @graph,
    [best; lane_count],
    0,
    Int(destination),
    if best == no_limit { forever } else { best },
  )
  @winning_legs(race, destination)
}

fn Planner.searched_legs(self, destination: JunctionId, needed: Span) -> List<Leg>? {
  proved require @network.has_junction(destination) and is_span(needed)

  claim @is_quickest(result, destination, needed)

  var search = Search.new(@graph, u32(@origin), needed)
  steps = search.steps_to(@graph, @network, u32(destination))

  @legs_along(try steps, destination)
}

fn Planner.winning_legs(self, race: Race, destination: JunctionId) -> List<Leg>? {
  proved require race.has_started() and race.lanes.are_spans() and race.barred == no_exit

  spec best = race.lanes.best_time(race.times[Int(destination)])
  claim Int(destination) < race.times.size
    and if result is some(legs) {
      best < no_limit and seconds_along(@network.canals, legs) == best
    } else {
      best == no_limit
    }

  lane = try race.winner_at(u32(destination))
  steps = race.retrace(@graph, lane, u32(destination))
  proof trace_takes_its_time(race, @graph, lane, steps, u32(destination), steps.size)
  @legs_along(steps, destination)
}

// The steps run back from the destination.
fn Planner.legs_along(self, steps: [Slot], destination: JunctionId) -> List<Leg> {
  claim seconds_along(@network.canals, result) == @graph.seconds_through(steps)

  var legs = List<Leg>(), to = destination
  legs.reserve(steps.size)
  for done, step in steps {
    invariant seconds_along(@network.canals, legs) == @graph.seconds_through(steps[..done])

    id = @graph.canal_in(step) else continue
    legs.push(Leg { canal: id, to })
    canal = @network.canal(id)
    to = if canal.to == to { canal.from } else { canal.to }
  }

  legs.reverse()
  legs
}

// A search takes a busy junction's nodes for different places, so it may go from one to another
// round a ring of canals that take no time. This leaves each junction by the last leg that does.
fn Planner.without_circles(self, legs: [Leg]) -> List<Leg> {
  claim never_returns(result, @origin)
  claim seconds_along(@network.canals, result) <= seconds_along(@network.canals, legs)

  var last_visits = Map<JunctionId, Size>()
  last_visits.reserve(legs.size)
  for done, leg in legs {
    invariant are_last_visits(last_visits, legs[..done])

    last_visits[leg.to] = done + 1
  }

  var direct = List<Leg>(), next = last_visits.get(@origin) else 0
  direct.reserve(legs.size)
  while next < legs.size {
    invariant every later in next..legs.size {
      legs[later].to != @origin and every leg in direct { leg.to != legs[later].to }
    }

    invariant seconds_along(@network.canals, direct) <= seconds_along(@network.canals, legs[..next])

    direct.push(legs[next])
    next = last_visits.get(legs[next].to) else panic("every leg's end was noted")
  }

  direct
}

// Whether each junction that the legs lead to has a count of legs after which none leads there.
spec fn are_last_visits(last_visits: Map<JunctionId, Size>, legs: [Leg]) -> Bool {
  (every _, count in last_visits { count <= legs.size })
    and every done, leg in legs { last_visits.get(leg.to) is some(count) and done < count }
}

// This goes back to the canals themselves, so a route's safety doesn't rest on the search.
fn Planner.measure(self, take legs: List<Leg>, destination: JunctionId) -> Way {
  claim @is_measured(result, destination) and result.legs == legs

  var seconds = 0, levels = all_levels, here = @origin
  for done, leg in legs {
    invariant joins(@network.canals, legs[..done], @origin, here)
    invariant @are_levels_of(legs[..done], levels) and is_unbroken(levels)

    canal = @network.canal(leg.canal)
    is_forward = (canal.from == here) & (canal.to == leg.to)
    is_backward = (canal.to == here) & (canal.from == leg.to) & (not canal.is_one_way)
    if not (is_forward | is_backward) { panic("a search's legs join up") }
    here = leg.to
    seconds += canal.seconds
    proof overlap_is_unbroken(levels, @canal_levels(leg.canal))
    levels &= @canal_levels(leg.canal)
  }

  if here != destination { panic("a search's legs end at its goal") }
  Way { legs, seconds, levels }
}

spec fn Planner.is_measured(self, way: Way, destination: JunctionId) -> Bool {
  way.seconds >= 0
    and way.seconds == seconds_along(@network.canals, way.legs)
    and joins(@network.canals, way.legs, @origin, destination)
    and is_unbroken(way.levels)
    and @are_levels_of(way.legs, way.levels)
}

// Whether these are just the levels that all the legs' canals have.
spec fn Planner.are_levels_of(self, legs: [Leg], levels: Levels) -> Bool {
  (every leg in legs {
    @network.has_canal(leg.canal) and (levels == 0 or not @is_closed(leg.canal))
  })
    and every level: Level {
      has_level(levels, level) == every leg in legs { has_level(@canal_levels(leg.canal), level) }
    }
}
