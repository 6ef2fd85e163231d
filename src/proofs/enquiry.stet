// What the searches can rule out about trips from one junction to another.

import ../gate { Span, is_span, levels_in }
import ../graph { Graph }
import ../levels { Levels, Scale, all_levels, has_all }
import ../survey { forever }
import ../tides { TideTable }

// `usable` has the levels at which the spread reached the destination.
pub spec data Enquiry {
  graph: Graph,
  from: Int,
  to: Int,
  tides: TideTable,
  scale: Scale,
  usable: Levels,
}

// Whether nothing rules out a trip of so many seconds. That's true of every safe trip.
pub spec fn Enquiry.allows(self, departure: Moment, seconds: Int) -> Bool {
  opaque

  claim if result {
    0 <= seconds < forever
      and @tides.start() <= departure
      and departure.micros() + 1_000_000 * seconds <= @tides.end().micros()
  } by {
    unfold @tides.stays_in(@scale, all_levels, departure, seconds)
  }

  @tides.stays_in(@scale, all_levels, departure, seconds) and every needed: Span {
    if is_span(needed) and @tides.meets(@scale, needed, departure, seconds) {
      has_all(@usable, levels_in(needed)) and not @is_bound(needed, seconds + 1)
    }
  }
}

// Whether no way that's passable throughout the span is any quicker.
pub spec fn Enquiry.is_bound(self, needed: Span, seconds: Int) -> Bool {
  @graph.takes_at_least(@from, @to, needed, seconds)
}

// Whether every quicker trip from this departure is ruled out.
pub spec fn Enquiry.takes_at_least(self, departure: Moment, bound: Int) -> Bool {
  every seconds: Int {
    if @allows(departure, seconds) { seconds >= bound }
  }
}

pub proof fn bound_applies(
  enquiry: Enquiry,
  departure: Moment,
  seconds: Int,
  needed: Span,
  bound: Int,
) {
  require enquiry.allows(departure, seconds),
    is_span(needed),
    enquiry.tides.meets(enquiry.scale, needed, departure, seconds)

  claim has_all(enquiry.usable, levels_in(needed))
  claim if enquiry.is_bound(needed, bound) { seconds >= bound }
}
