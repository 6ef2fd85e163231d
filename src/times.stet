// Windows of time, sets of moments, and the moments that a trip or a stay can lead to from them.

part proofs/times

// The moments from `first` to `last`, including both.
pub data Window { first: Moment, last: Moment }

pub spec fn is_in_window(windows: [Window], time: Moment) -> Bool {
  any window in windows { window.first <= time <= window.last }
}

// One way to get from a moment to another: start in one window and end in the other, from `least`
// to `most` later.
pub data Link { starts: Window, ends: Window, least: Duration, most: Duration }

pub spec fn Link.joins(self, start: Moment, end: Moment) -> Bool {
  @starts.first <= start <= @starts.last
    and @ends.first <= end <= @ends.last
    and @least <= end - start <= @most
}

pub spec fn are_linked(links: [Link], start: Moment, end: Moment) -> Bool {
  opaque

  any link in links { link.joins(start, end) }
}

// Whether none is empty, and each comes after those before it with a gap in between.
pub spec fn are_in_order(windows: [Window]) -> Bool {
  every j, window in windows {
    window.first <= window.last and every i in 0..j { window.first - windows[i].last > 1us }
  }
}

pub type Times { pub readonly windows: List<Window> }
  claim are_in_order(@windows)

pub spec fn Times.has(self, time: Moment) -> Bool {
  opaque

  is_in_window(@windows, time)
}

pub spec fn Times.lead_to(self, links: [Link], end: Moment) -> Bool {
  any start: Moment { @has(start) and are_linked(links, start, end) }
}

pub spec fn Times.follow_from(self, links: [Link], start: Moment) -> Bool {
  any end: Moment { @has(end) and are_linked(links, start, end) }
}

// Returns the moments that are in any of the windows, which may overlap and be in any order.
fn Times.of(take pieces: List<Window>) -> Times {
  proved require every piece in pieces { piece.first <= piece.last }

  claim every time: Moment { result.has(time) == is_in_window(pieces, time) }

  pieces.sort_by_int(piece => piece.first.micros())
  var windows = List<Window>()
  for done, piece in pieces {
    invariant are_in_order(windows)
    invariant every time: Moment {
      is_in_window(windows, time) == is_in_window(pieces[..done], time)
    }

    if edit windows.last() is some(previous) and piece.first - previous.last <= 1us {
      previous.last = max(previous.last, piece.last)
    } else {
      windows.push(piece)
    }
  }

  Times { windows }
}

pub fn Times.between(first: Moment, last: Moment) -> Times {
  require first <= last

  claim every time: Moment { result.has(time) == (first <= time <= last) }

  Times { windows: [Window { first, last }] }
}

pub fn Times.only(time: Moment) -> Times {
  claim result.has(time) and every other: Moment { result.has(other) == (other == time) }

  Times.between(time, time)
}

pub fn Times.is_empty(self) -> Bool {
  claim result == not any time: Moment { @has(time) }

  @windows.is_empty()
}

pub fn Times.first(self) -> Moment {
  proved require not @is_empty()

  claim @has(result) and every time: Moment {
    if @has(time) { result <= time }
  }

  @windows[0].first
}

pub fn Times.last(self) -> Moment {
  proved require not @is_empty()

  claim @has(result) and every time: Moment {
    if @has(time) { time <= result }
  }

  @windows[@windows.size - 1].last
}

// Returns the moments at which a link can end, if it starts at one of these.
pub fn Times.after(self, links: [Link]) -> Times {
  claim every end: Moment { result.has(end) == @lead_to(links, end) }

  var pieces = List<Window>()
  for link in links { @follow(link, edit pieces) }

  prove every end: Moment { is_in_window(pieces, end) == @lead_to(links, end) } by {
    windows_lead_as_moments_do(self, links, end)
  }

  Times.of(pieces)
}

// Returns the moments at which a link can start, if it's to end at one of these.
pub fn Times.before(self, links: [Link]) -> Times {
  claim every start: Moment { result.has(start) == @follow_from(links, start) }

  @after(links.map(link => link.reversed()))
}

// Returns the moments that are in both sets.
pub fn Times.among(self, other: Times) -> Times {
  claim every time: Moment { result.has(time) == (@has(time) and other.has(time)) }

  @after(other.windows.map(Link.instant))
}

// Returns a link that takes no time, at any moment of the window.
pub fn Link.instant(window: Window) -> Link {
  Link { starts: window, ends: window, least: 0s, most: 0s }
}

// Returns a link that starts and ends in the window, and takes at least so long.
pub fn Link.within(window: Window, least: Duration) -> Link {
  Link { starts: window, ends: window, least, most: window.last - window.first }
}

fn Link.reversed(self) -> Link {
  Link { starts: @ends, ends: @starts, least: -@most, most: -@least }
}

// Adds a piece for each window from which the link can be taken.
fn Times.follow(self, link: Link, edit pieces: List<Window>) {
  proved require every piece in pieces { piece.first <= piece.last }

  claim every piece in pieces { piece.first <= piece.last }
  claim every end: Moment {
    is_in_window(pieces, end) == (is_in_window(old pieces, end) or leads_by(@windows, link, end))
  }

  var at = @windows.partition_point(window => window.last < link.starts.first)
  while at < @windows.size and @windows[at].first <= link.starts.last {
    if link.ends_from(@windows[at]) is some(piece) { pieces.push(piece) }
    at += 1
  }
}

// Returns the moments at which the link can end if it starts in the window, if there are any. It
// works in microseconds, as a Moment would clamp a sum that's out of its range.
fn Link.ends_from(self, window: Window) -> Window? {
  claim if result is some(piece) { piece.first <= piece.last }
  claim every end: Moment {
    (result is some(piece) and piece.first <= end <= piece.last) == @can_end(window, end)
  }

  (soonest, latest) = (max(window.first, @starts.first), min(window.last, @starts.last))
  first = max(soonest.micros() + @least.micros(), @ends.first.micros())
  last = min(latest.micros() + @most.micros(), @ends.last.micros())
  if soonest > latest or @least > @most or first > last { return none }
  Window { first: Moment.epoch() + 1us * first, last: Moment.epoch() + 1us * last }
}
