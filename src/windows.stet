// The times at which a boat can set out.

part of planner

// Returns all the times in the table for which `route` offers one, in order and joined up. The
// route may change during a window, so ask for the one at the time that's chosen.
pub fn Planner.departure_windows(self, destination: JunctionId, tides: TideTable) -> List<Window>
    fails PlanError {
  require @network.has_junction(destination)

  // There's a safe trip from every moment of every window, and from no other moment.
  claim if succeeds {
    every departure: Moment {
      is_in_window(result, departure) == @can_depart(destination, tides, departure)
    }
  }

  claim succeeds == tides.is_on(@scale)
  claim succeeds or (fails :off_scale(water) and @is_off_scale(tides, water))

  // Any height in the table may matter, so they all need a level.
  if tides.height_off(@scale) is some(height) { fail :off_scale(height) }

  enquiry: ProofOnly<Enquiry> = proof_only(@enquiry(destination, tides))
  var schedule = Schedule.new(tides, @scale, @levels_at(destination), enquiry)
  var survey = Survey.new()
  var method = Method.first_race
  @investigate(schedule.first_questions(), destination, edit survey, edit method, proof_only(tides))
  proof more_ways_do_no_harm(schedule, [], survey.ways)
  loop {
    questions = schedule.review(survey)
    if questions.is_empty() { break }
    @investigate(questions, destination, edit survey, edit method, proof_only(tides))
  }

  prove every departure: Moment {
    if can_leave(tides, @scale, survey.ways, departure.micros()) {
      @can_depart(destination, tides, departure)
    }
  } by {
    known_way_is_safe(self, survey.ways, destination, tides, departure)
  }

  prove every departure: Moment {
    every arrival: Moment {
      if @can_arrive(destination, tides, departure, arrival) {
        enquiry.allows(departure, (arrival.micros() - departure.micros()) / 1_000_000)
      }
    }
  } by {
    safe_trip_is_allowed(self, destination, tides, departure, arrival)
  }

  schedule.windows(proof_only(survey.ways))
}
