// A job's trips. They may go slowly, so any span of levels may be the one that a trip needs.

part of planner

// Returns a quickest route for times that one of `trip_links` allows.
fn Planner.trip(
  self,
  destination: JunctionId,
  tides: TideTable,
  departure: Moment,
  arrival: Moment,
) -> Route {
  proved require @network.has_junction(destination) and tides.is_on(@scale)
  proved require @can_travel(@origin, destination, tides, departure, arrival)

  claim result.departure == departure and result.arrival == arrival
  claim @is_best_route(result, @origin, destination, tides)

  if destination == @origin {
    return Route { legs: [], departure, arrival, levels: all_levels }
  }

  (low, high) = tides.extremes_during(departure, arrival)
  needed = @scale.levels_touching(low, high)
  legs = @quickest_legs(destination, needed) else panic("a way was found for these times")
  way = @measure(@without_circles(legs), destination)
  if not has_all(way.levels, needed) { panic("a search keeps to the levels that it's given") }
  prove every other: Course {
    if @is_passable(other.legs, @origin, destination, tides, departure, arrival) {
      way.seconds <= seconds_along(@network.canals, other.legs)
    }
  } by {
    passable_way_has_span(self, other.legs, destination, tides, departure, arrival, span_of(needed))
  }

  prove @is_passable(way.legs, @origin, destination, tides, departure, arrival)
  Route { legs: way.legs, departure, arrival, levels: way.levels }
}

// Returns the links from the boat's departure to its arrival: one for each way, in each spell
// that's long enough for it.
fn Planner.trip_links(self, destination: JunctionId, tides: TideTable) -> List<Link> {
  proved require @network.has_junction(destination) and tides.is_on(@scale)

  claim @are_trips(result, @origin, destination, tides)

  if destination == @origin {
    return [Link.instant(Window { first: tides.start(), last: tides.end() })]
  }

  ways = @quickest_ways(destination, tides)
  var links = List<Link>()
  for done, way in ways {
    invariant every departure: Moment {
      every arrival: Moment {
        are_linked(links, departure, arrival)
          == any at in 0..done { suits(ways[at], @scale, tides, departure, arrival) }
      }
    }

    add_links(edit links, tides.spells_in(water_for(way, @scale)), way.seconds)
  }

  prove every departure: Moment {
    every arrival: Moment {
      are_linked(links, departure, arrival)
        == @can_travel(@origin, destination, tides, departure, arrival)
    }
  } by {
    ways_are_exact(self, ways, destination, tides, departure, arrival)
  }

  links
}

fn water_for(way: KnownWay, scale: Scale) -> Band {
  Band { low: scale.band(low_of(way.span)).low, high: scale.band(high_of(way.span)).high }
}

fn add_links(edit links: List<Link>, spells: [Window], seconds: Seconds) {
  claim every departure: Moment {
    every arrival: Moment {
      are_linked(links, departure, arrival)
        == (are_linked(old links, departure, arrival)
          or (has_time(seconds, departure, arrival) and is_in_spell(spells, departure, arrival)))
    }
  }

  for spell in spells {
    if (spell.last - spell.first).seconds() < seconds { continue }
    links.push(Link.within(spell, Duration.from_seconds(seconds)))
  }
}

// Returns some ways, among which is a quickest one for each span of the table's levels that has
// any.
fn Planner.quickest_ways(self, destination: JunctionId, tides: TideTable) -> List<KnownWay> {
  proved require @network.has_junction(destination) and tides.is_on(@scale)

  claim @are_quickest_ways(result, destination, tides)

  var survey = Survey.new(), method = Method.first_race, questions = List<Span>()
  spans = spans_in(tides, @scale)
  var next: Size = 0
  spec enquiry = @enquiry(destination, tides)
  loop {
    // The survey stays true, and each span that has been passed is settled or still being asked.
    invariant @is_true(survey, destination, tides) and @can_go_by(method, destination)
    invariant forgets_none(spans, next, questions, survey.ways, enquiry)

    while next < spans.size and questions.size < lane_count {
      invariant forgets_none(spans, next, questions, survey.ways, enquiry)

      proof settled_spans_have_ways(survey, enquiry)
      if not survey.is_settled(spans[next]) { questions.push(spans[next]) }
      next += 1
    }

    if questions.is_empty() { return survey.ways }
    @investigate(questions, destination, edit survey, edit method, proof_only(tides))
    proof settled_spans_have_ways(survey, enquiry)
    questions.retain(needed => not survey.is_settled(needed))
  }
}

// Returns every span of the table's levels. The narrowest come first, as what's learned about those
// settles most of the others.
fn spans_in(tides: TideTable, scale: Scale) -> List<Span> {
  claim every needed in result { is_span(needed) }
  claim every low: Level {
    every high: Level {
      if is_in_table(low, high, tides, scale) { result.has(span(low, high)) }
    }
  }

  (lowest, highest) = tides.extremes()
  first = scale.level_of(lowest) else panic("the table is on the scale")
  last = scale.level_of(highest) else panic("the table is on the scale")
  var spans = List<Span>()
  for width in 0..last + 1 - first {
    invariant has_spans(spans, first, last, width, first)

    for low in first..last + 1 - width {
      invariant has_spans(spans, first, last, width, low)

      spans.push(span(low, low + width))
    }
  }

  spans
}
