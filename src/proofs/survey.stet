// Why a survey's bounds hold for wider spans too.

part of survey

// Whether all of its bounds are true of the enquiry's ways.
pub spec fn Survey.has_true_bounds(self, enquiry: Enquiry) -> Bool {
  @spans.size >= @bounds.size
    and every at, bound in @bounds { is_span(@spans[at]) and enquiry.is_bound(@spans[at], bound) }
}

pub proof fn least_is_bound(survey: Survey, enquiry: Enquiry, needed: Span, seconds: Int) {
  require survey.has_true_bounds(enquiry), is_span(needed), survey.has_bound(needed, seconds)

  claim enquiry.is_bound(needed, seconds)
}

// Whether it has noted this bound, for the needed span or one inside it.
pub spec fn Survey.has_bound(self, needed: Span, seconds: Int) -> Bool {
  any at, bound in @bounds {
    at < @spans.size and contains(needed, @spans[at]) and bound == seconds
  }
}

pub spec fn Survey.has_way(self, needed: Span, seconds: Int) -> Bool {
  seconds == forever or any way in @ways { contains(way.span, needed) and way.seconds == seconds }
}

pub spec fn Survey.knows(self, needed: Span) -> Bool {
  opaque

  any seconds: Int { @has_bound(needed, seconds) and @has_way(needed, seconds) }
}

// Whether one of the ways is a quickest one for the span, if it has any.
pub spec fn are_enough(ways: [KnownWay], enquiry: Enquiry, needed: Span) -> Bool {
  enquiry.is_bound(needed, forever) or any way in ways {
    contains(way.span, needed) and enquiry.is_bound(needed, way.seconds)
  }
}

pub proof fn settled_spans_have_ways(survey: Survey, enquiry: Enquiry) {
  require survey.has_true_bounds(enquiry)

  claim every needed: Span {
    if is_span(needed) and survey.knows(needed) { are_enough(survey.ways, enquiry, needed) }
  } by {
    prove every seconds: Int {
      if survey.has_bound(needed, seconds) { enquiry.is_bound(needed, seconds) }
    }
  }
}
