// Returns each time at which something happens, with the work that arrives then.
fn drain(schedule: Schedule, end: Micros) -> List<(Int, Int)> {
  var feed = Feed(schedule, end), arrivals = List<(Int, Int)>()
  while feed.next_at < end {
    at = feed.next_at
    arrivals.push((at, Int(feed.take_due(at, _ => {}))))
  }

  arrivals
}

test "singles and series are merged in order, and stop short of their ends" {
  schedule = Schedule {
    singles: [Event { at: 30, work: 9 }, Event { at: 10, work: 4 }, Event { at: 3, work: 5 }],
    series: [
      Series { first: Event { at: 0, work: 1 }, period: 10 },
      Series { first: Event { at: 5, work: 2 }, period: 2, until: 9 },
    ],
  }

  expect drain(schedule, 30) == [(0, 1), (3, 5), (5, 2), (7, 2), (10, 5), (20, 1)]
}

expect drain(Schedule {}, 30).is_empty()

test "jitter covers its whole range, and a seed repeats it" {
  series = Series { first: Event { at: 0, work: 1 }, period: 3, jitter: 2 }
  arrivals = drain(Schedule { series: [series] }, 1000)
  gaps = List.filled_by(arrivals.size - 1, i => arrivals[i + 1].0 - arrivals[i].0)
  expect Set.of(gaps).keys().sorted() == [1, 2, 3, 4, 5]
  expect drain(Schedule { series: [series] }, 1000) == arrivals
  expect drain(Schedule { series: [Series { ..series, seed: 1 }] }, 1000) != arrivals
}

test "of events that tie, the first in byte order is due, and the run's end is before any" {
  shift = each(0..4)
  events = List.filled_by(4, index => Event {
    at: 10,
    work: 1,
    source: first_source + (index + shift) % 4,
  })

  schedule = Schedule {
    singles: events[..2],
    series: events[2..].map(first => Series { first, period: 5 }),
  }

  expect Feed(schedule, 11).next_due() == Due { at: 10, cause: first_source }
  expect Feed(schedule, 10).next_due() == Due { at: 10, cause: run_end }
}
