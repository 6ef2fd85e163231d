import random

fn micro(count: Int) -> Moment { Moment.epoch() + 1us * count }

fn micros(first: Int, last: Int) -> Window { Window { first: micro(first), last: micro(last) } }

fn holds(window: Window, time: Moment) -> Bool { window.first <= time <= window.last }

fn any_window(edit rng: random.Rng, longest: Int) -> Window {
  first = rng.below(40)
  micros(first, first + rng.below(longest))
}

fn listed(times: Times) -> List<Moment> {
  List.filled_by(60, micro).filter(time => times.windows.any(window => holds(window, time)))
}

test "windows that overlap or touch are joined, and a gap of one moment is kept" {
  times = Times.of([micros(12, 12), micros(6, 10), micros(0, 5), micros(1, 2)])
  expect times.windows == [micros(0, 10), micros(12, 12)]
  expect times.first() == micro(0) and times.last() == micro(12)
  expect times.among(Times.between(micro(10), micro(20))).windows
    == [micros(10, 10), micros(12, 12)]
  expect times.among(Times.between(micro(11), micro(11))).is_empty()
}

test "a link can't run past either end of time" {
  all = micros(-(1 << 59), 1 << 59)
  link = Link { starts: all, ends: all, least: 1us, most: 1h }
  expect Times.between(all.last, all.last).after([link]).is_empty()
  expect Times.between(all.first, all.first).before([link]).is_empty()
}

test "following links is like trying every pair of moments" (seed: u64) {
  var rng = random.new(seed)
  times = Times.of(List.filled_by(rng.below(8), _ => any_window(edit rng, 5)))
  links = List.filled_by(rng.below(5), _ => Link {
    starts: any_window(edit rng, 20),
    ends: any_window(edit rng, 20),
    least: 1us * rng.below(6),
    most: 1us * rng.below(12),
  })

  all = List.filled_by(60, micro)
  expect listed(times.after(links))
    == all.filter(end => listed(times).any(start => any_joins(links, start, end)))
  expect listed(times.before(links))
    == all.filter(start => listed(times).any(end => any_joins(links, start, end)))
}

fn any_joins(links: [Link], start: Moment, end: Moment) -> Bool {
  links.any(link => {
    holds(link.starts, start) and holds(link.ends, end) and link.least <= end - start <= link.most
  })
}
