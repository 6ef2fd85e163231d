// Fills in a survey by races and searches. Departure windows and a job's trips both need one, and
// each chooses its own questions.

part of planner

// How the next questions will be answered. Once a race is given up, no more are tried.
type Method = first_race | guided_by(Race) | search

// Has the survey learn the quickest way for each span.
fn Planner.investigate(
  self,
  questions: [Span],
  destination: JunctionId,
  edit survey: Survey,
  edit method: Method,
  tides: ProofOnly<TideTable>,
) {
  proved require @is_true(survey, destination, tides) and @can_go_by(method, destination)
  proved require every needed in questions { is_span(needed) }

  claim @is_true(survey, destination, tides) and (old survey.ways).is_prefix_of(survey.ways)
  claim @can_go_by(method, destination)

  if questions.is_empty() { return }

  // A lane only has to beat the ways that are known.
  var lanes = Lanes {}
  for needed in questions {
    lanes.add(needed, u16(min(survey.at_most(needed), no_limit)))
  }

  (origin, goal) = (u32(@origin), u32(destination))
  if method is :first_race and Race.run(@graph, lanes, origin, :each_lane(goal)) is some(race) {
    @learn_from_race(race, goal, edit survey, proof_only(destination), tides)
    method = :guided_by(race)
  } else if method is :guided_by(guide) and guide.run_back(@graph, lanes, goal) is some(race) {
    @learn_from_race(race, origin, edit survey, proof_only(destination), tides)
  } else {
    // The first questions are only guesses, and aren't worth a search each.
    if method is not :first_race {
      for needed in questions { @learn_by_search(needed, destination, edit survey, tides) }
    }

    method = :search
  }
}

fn Planner.learn_by_search(
  self,
  needed: Span,
  destination: JunctionId,
  edit survey: Survey,
  tides: ProofOnly<TideTable>,
) {
  proved require @is_true(survey, destination, tides) and is_span(needed)

  claim @is_true(survey, destination, tides) and (old survey.ways).is_prefix_of(survey.ways)

  if survey.is_settled(needed) { return }
  legs = @searched_legs(destination, needed) else return survey.add_bound(needed, forever)
  way = @measure(legs, destination)
  proof bound_is_implied(
    @graph,
    Int(@origin),
    Int(destination),
    needed,
    way.seconds,
    needed,
    min(way.seconds, forever),
  )
  survey.add_bound(needed, min(way.seconds, forever))
  if way.seconds >= forever { return }
  proof measured_way_is_real(self, way, destination)
  survey.add_way(span_of(way.levels), way.seconds)
}

fn Planner.learn_from_race(
  self,
  race: Race,
  goal: u32,
  edit survey: Survey,
  destination: ProofOnly<JunctionId>,
  tides: ProofOnly<TideTable>,
) {
  proved require @is_true(survey, destination, tides)
  proved require race.has_started()
    and race.lanes.are_spans()
    and goal < race.times.size
    and race.is_settled(@graph, race.times[goal])
  proved require (race.barred == no_exit
      and race.start == u32(@origin)
      and goal == u32(destination))
    or (race.barred == no_entry and race.start == u32(destination) and goal == u32(@origin))

  claim @is_true(survey, destination, tides) and (old survey.ways).is_prefix_of(survey.ways)

  for lane in 0..race.lanes.count {
    (needed, seconds) = (race.lanes.needs[lane], race.times[goal][lane])
    bound = if seconds == no_limit { forever } else { Int(seconds) }
    proof lane_is_bound(race, @graph, race.times[goal], lane, goal, bound)
    survey.add_bound(needed, bound)
    if seconds == no_limit or needed == any_level or survey.at_most(needed) == seconds { continue }
    passable = race.span_of_way(@graph, lane, goal)
    proof graph_way_is_real(self, destination, passable, seconds)
    survey.add_way(passable, seconds)
  }
}

// Whether the survey's ways are real, and no way is quicker than its bounds.
spec fn Planner.is_true(self, survey: Survey, destination: JunctionId, tides: TideTable) -> Bool {
  @network.has_junction(destination)
    and @are_real_ways(survey.ways, destination)
    and survey.has_true_bounds(@enquiry(destination, tides))
}

spec fn Planner.can_go_by(self, method: Method, destination: JunctionId) -> Bool {
  if method is :guided_by(guide) { guide.is_guide(@graph, u32(@origin), u32(destination)) }
}
