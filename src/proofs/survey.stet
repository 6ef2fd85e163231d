// Why a survey's bounds hold for wider spans too.

part of survey

// Whether all of its bounds are true of the enquiry's ways.
pub spec fn Survey.has_true_bounds(self, enquiry: Enquiry) -> Bool {
  @spans.size >= @bounds.size
    and every at, bound in @bounds { is_span(@spans[at]) and enquiry.is_bound(@spans[at], bound) }
}

pub proof fn least_is_bound(survey: Survey, enquiry: Enquiry, needed: Span, seconds: Int) {
  require survey.has_true_bounds(enquiry), is_span(needed), survey.has_bound(needed, seconds)

  claim enquiry.is_bound(needed, seconds)
}

// Whether it has noted this bound, for the needed span or one inside it.
pub spec fn Survey.has_bound(self, needed: Span, seconds: Int) -> Bool {
  any at, bound in @bounds {
    at < @spans.size and contains(needed, @spans[at]) and bound == seconds
  }
}
