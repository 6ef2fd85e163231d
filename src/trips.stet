// A job's trips. They may go slowly, so any span of levels may be the one that a trip needs.

part of planner

// Returns a quickest route for times that one of `trip_links` allows.
fn Planner.trip(
  self,
  destination: JunctionId,
  tides: TideTable,
  departure: Moment,
  arrival: Moment,
) -> Route {
  if destination == @origin {
    return Route { legs: [], departure, arrival, levels: all_levels }
  }

  (low, high) = tides.extremes_during(departure, arrival)
  needed = @scale.levels_touching(low, high)
  legs = @quickest_legs(destination, needed) else panic("a way was found for these times")
  way = @measure(@without_circles(legs), destination)
  if not has_all(way.levels, needed) { panic("a search keeps to the levels that it's given") }
  Route { legs: way.legs, departure, arrival, levels: way.levels }
}

// Returns the links from the boat's departure to its arrival: one for each way, in each spell
// that's long enough for it.
fn Planner.trip_links(self, destination: JunctionId, tides: TideTable) -> List<Link> {
  if destination == @origin {
    return [Link.instant(Window { first: tides.start(), last: tides.end() })]
  }

  @quickest_ways(destination, tides).flat_map(way => way_links(way, @scale, tides))
}

fn way_links(way: KnownWay, scale: Scale, tides: TideTable) -> List<Link> {
  water = Band { low: scale.band(low_of(way.span)).low, high: scale.band(high_of(way.span)).high }
  tides.spells_in(water).filter_map(spell => link_in(spell, way.seconds))
}

fn link_in(spell: Window, seconds: Int) -> Link? {
  length = spell.last - spell.first
  if length.seconds() < seconds { return none }
  Link { starts: spell, ends: spell, least: Duration.from_seconds(seconds), most: length }
}

// Returns some ways, among which is a quickest one for each span of the table's levels that has
// any.
fn Planner.quickest_ways(self, destination: JunctionId, tides: TideTable) -> List<KnownWay> {
  var survey = Survey.new(), method = Method.first_race, questions = List<Span>()
  spans = spans_in(tides, @scale)
  var next: Size = 0
  loop {
    while next < spans.size and questions.size < lane_count {
      if not survey.is_settled(spans[next]) { questions.push(spans[next]) }
      next += 1
    }

    if questions.is_empty() { return survey.ways }
    @investigate(questions, destination, edit survey, edit method, proof_only(tides))
    questions.retain(needed => not survey.is_settled(needed))
  }
}

// Returns every span of the table's levels. The narrowest come first, as what's learned about those
// settles most of the others.
fn spans_in(tides: TideTable, scale: Scale) -> List<Span> {
  (lowest, highest) = tides.extremes()
  first = scale.level_of(lowest) else panic("the table is on the scale")
  last = scale.level_of(highest) else panic("the table is on the scale")
  var spans = List<Span>()
  for width in 0..last + 1 - first {
    for low in first..last + 1 - width { spans.push(span(low, low + width)) }
  }

  spans
}
