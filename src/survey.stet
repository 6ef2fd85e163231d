// What's been learned so far about the ways from one junction to another.

part proofs/survey

import masks { bitmask_x32 }
import ./gate { Span, any_level, contains, is_span }
import ./proofs/enquiry { Enquiry }

// More seconds than any tide table can cover.
pub const forever = 1 << 41

pub type Seconds = Int where 0 <= it <= forever

pub data KnownWay { span: Span, seconds: Seconds }

const block_size = 32

pub type Survey {
  pub readonly ways: List<KnownWay>,

  // No way that's passable throughout spans[i] is quicker than bounds[i]. The slowest come first.
  // The spans end with a block of `any_level`, so that they can be searched a block at a time.
  spans: List<Span>,
  bounds: List<Seconds>,
}

pub fn Survey.new() -> Survey {
  Survey { ways: [], spans: List.filled(block_size, any_level), bounds: [0] }
}

// Notes that there's a way that's passable throughout the span.
pub fn Survey.add_way(edit self, span: Span, seconds: Seconds) {
  @ways.push(KnownWay { span, seconds })
}

// Notes that no way that's passable throughout the span is any quicker.
pub fn Survey.add_bound(edit self, span: Span, seconds: Seconds) {
  if @at_least(span) >= seconds { return }
  position = @bounds.count(bound => bound > seconds)
  @spans.insert(position, span)
  @bounds.insert(position, seconds)
}

// The quickest way for the needed levels takes from `at_least` to `at_most` seconds.
pub simd fn Survey.at_least(self, needed: Span) -> Seconds {
  claim @has_bound(needed, result)

  var at: Size = 0
  loop {
    block = @spans[at..at + block_size]
    inside = bitmask_x32(k => contains(needed, block[k]))
    if inside != 0 { return @bounds[at + inside.trailing_zeros()] }
    at += block_size
  }
}

pub fn Survey.at_most(self, needed: Span) -> Seconds {
  claim @has_way(needed, result)

  var best: Seconds = forever
  for way in @ways {
    best = min(best, if contains(way.span, needed) { way.seconds } else { forever })
  }

  best
}

// Whether it knows a quickest way for the needed levels, or that there's none.
pub fn Survey.is_settled(self, needed: Span) -> Bool {
  claim if result { @knows(needed) }

  @at_least(needed) == @at_most(needed)
}
