// Sets of moments, and the moments that a trip or a stay can lead to from them.

import ./schedule { Window }

// One way to get from a moment to another: start in one window and end in the other, from `least`
// to `most` later.
pub data Link { starts: Window, ends: Window, least: Duration, most: Duration }

pub type Times { pub readonly windows: List<Window> }

// Returns the moments that are in any of the windows, which may overlap and be in any order.
fn Times.of(take pieces: List<Window>) -> Times {
  pieces.sort_by_int(piece => piece.first.micros())
  var windows = List<Window>()
  for piece in pieces {
    if edit windows.last() is some(previous) and piece.first - previous.last <= 1us {
      previous.last = max(previous.last, piece.last)
    } else {
      windows.push(piece)
    }
  }

  Times { windows }
}

pub fn Times.between(first: Moment, last: Moment) -> Times {
  require first <= last

  Times { windows: [Window { first, last }] }
}

pub fn Times.only(time: Moment) -> Times { Times.between(time, time) }

pub fn Times.is_empty(self) -> Bool { @windows.is_empty() }

pub fn Times.first(self) -> Moment { @windows[0].first }

pub fn Times.last(self) -> Moment { @windows[@windows.size - 1].last }

// Returns the moments at which a link can end, if it starts at one of these.
pub fn Times.after(self, links: [Link]) -> Times {
  var pieces = List<Window>()
  for link in links { @follow(link, edit pieces) }

  Times.of(pieces)
}

// Returns the moments at which a link can start, if it's to end at one of these.
pub fn Times.before(self, links: [Link]) -> Times { @after(links.map(link => link.reversed())) }

// Returns the moments that are in both sets.
pub fn Times.among(self, other: Times) -> Times { @after(other.windows.map(Link.instant)) }

// Returns a link that takes no time, at any moment of the window.
pub fn Link.instant(window: Window) -> Link {
  Link { starts: window, ends: window, least: 0s, most: 0s }
}

fn Link.reversed(self) -> Link {
  Link { starts: @ends, ends: @starts, least: -@most, most: -@least }
}

// Adds a piece for each window from which the link can be taken.
fn Times.follow(self, link: Link, edit pieces: List<Window>) {
  var at = @windows.partition_point(window => window.last < link.starts.first)
  while at < @windows.size and @windows[at].first <= link.starts.last {
    if link.ends_from(@windows[at]) is some(piece) { pieces.push(piece) }
    at += 1
  }
}

// Returns the moments at which the link can end if it starts in the window, if there are any. It
// works in microseconds, as a Moment would clamp a sum that's out of its range.
fn Link.ends_from(self, window: Window) -> Window? {
  (soonest, latest) = (max(window.first, @starts.first), min(window.last, @starts.last))
  first = max(soonest.micros() + @least.micros(), @ends.first.micros())
  last = min(latest.micros() + @most.micros(), @ends.last.micros())
  if soonest > latest or @least > @most or first > last { return none }
  Window { first: Moment.epoch() + 1us * first, last: Moment.epoch() + 1us * last }
}
