// Why a link can be followed from a whole window at once.

part of times

spec fn Link.can_end(self, window: Window, end: Moment) -> Bool {
  @ends.first <= end <= @ends.last
    and max(max(window.first, @starts.first).micros(), end.micros() - @most.micros())
      <= min(min(window.last, @starts.last).micros(), end.micros() - @least.micros())
}

spec fn leads_by(windows: [Window], link: Link, end: Moment) -> Bool {
  any window in windows { link.can_end(window, end) }
}

proof fn windows_lead_as_moments_do(times: Times, links: [Link], end: Moment) {
  claim times.lead_to(links, end) == any link in links { leads_by(times.windows, link, end) }

  prove every link in links {
    every window in times.windows {
      if link.can_end(window, end) { times.lead_to(links, end) }
    }
  } by {
    start = max(max(window.first, link.starts.first), end - link.most)
    prove link.joins(start, end) and window.first <= start <= window.last
  }
}
