// Why a trip needs just the span of the first lane whose limit it's under.

part of stages

// Whether a trip that's under the lane's limit meets no level that the lane doesn't need.
pub spec fn is_stage(
  lanes: Lanes,
  lane: Lane,
  tides: TideTable,
  scale: Scale,
  departure: Moment,
) -> Bool {
  is_span(lanes.needs[lane]) and every seconds in 0..lanes.limits[lane] {
    tides.stays_in(scale, levels_in(lanes.needs[lane]), departure, seconds)
  }
}

// The fewest seconds of a trip that's too long for every earlier lane.
spec fn least_for(lanes: Lanes, lane: Int, shortest: Int) -> Int {
  if 0 < lane <= lane_count { lanes.limits[lane - 1] } else { shortest }
}

spec fn is_covered(tides: TideTable, departure: Moment, seconds: Int) -> Bool {
  tides.start() <= departure
    and seconds >= 0
    and departure.micros() + 1_000_000 * seconds <= tides.end().micros()
}

spec fn is_needed(
  needed: Span,
  tides: TideTable,
  scale: Scale,
  departure: Moment,
  least: Int,
) -> Bool {
  every seconds: Int {
    if is_covered(tides, departure, seconds) and seconds >= least {
      tides.meets(scale, needed, departure, seconds)
    }
  }
}

// Whether a trip that's too long for the earlier lanes meets all of each lane's span, and unused
// lanes admit no trip.
pub spec fn are_needed(
  lanes: Lanes,
  tides: TideTable,
  scale: Scale,
  departure: Moment,
  shortest: Int,
) -> Bool {
  lanes.count <= lane_count and every lane in 0..lane_count {
    is_span(lanes.needs[lane])
      and if lane < lanes.count {
        is_needed(lanes.needs[lane], tides, scale, departure, least_for(lanes, lane, shortest))
      } else {
        lanes.limits[lane] == 0
      }
  }
}

// If no earlier lane has a quicker way that's in time for its stage, then a lane's bound holds for
// every trip.
pub proof fn stage_is_bound(
  enquiry: Enquiry,
  departure: Moment,
  lanes: Lanes,
  shortest: Int,
  lane: Int,
  bound: Int,
) {
  require are_needed(lanes, enquiry.tides, enquiry.scale, departure, shortest),
    enquiry.takes_at_least(departure, shortest)
  require 0 <= lane < lanes.count, enquiry.is_bound(lanes.needs[lane], bound)
  require every earlier in 0..lane {
    enquiry.is_bound(lanes.needs[earlier], min(bound, lanes.limits[earlier]))
  }

  decreases lane

  claim enquiry.takes_at_least(departure, bound)

  if lane > 0 {
    least = min(bound, lanes.limits[lane - 1])

    stage_is_bound(enquiry, departure, lanes, shortest, lane - 1, least)
  }
}
