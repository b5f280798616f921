test "the tightest current task sets the limit" {
  var limits =
    Limits([Task { limit: 5, start: 20, until: 30 }, Task { limit: 50, start: 10, until: 40 }])

  expect limits.advance(0) == Window { limit: max_time, until: 10 }
  expect limits.advance(10) == Window { limit: 50, until: 20 }
  expect limits.advance(29) == Window { limit: 5, until: 30 }
  expect limits.advance(30) == Window { limit: 50, until: 40 }
  expect limits.advance(40) == Window { limit: max_time, until: max_time }
}

test "it agrees with looking at every task" (drawn: List<(u8, u8, u8)>, times: List<u8>) {
  tasks = drawn.map(((limit, start, until)) => Task { limit, start, until })
  var limits = Limits(tasks)
  for now in times.sorted() {
    current = tasks.filter(task => task.start <= now < task.until)
    expect limits.advance(now).limit == (current.map(task => task.limit).min() else max_time)
  }
}

test "there's no wakeup for the end of a task whose limit another keeps" {
  (first, second) = each((10, 20), (20, 10))
  var limits = Limits([Task { limit: 5, until: first }, Task { limit: 5, until: second }])
  expect limits.advance(0) == Window { limit: 5, until: 20 }
}

test "a window is ended by the first in byte order of the tasks whose start or end counts" {
  (a, b, c) = (first_source, first_source + 1, first_source + 2)
  (tasks, cause) = each(
    ([Task { limit: 5, until: 20, source: c }, Task { limit: 5, until: 20, source: b }], b),
    ([Task { limit: 5, until: 20, source: b }, Task { limit: 6, until: 20, source: a }], b),
    ([Task { limit: 5, until: 20, source: b }, Task { limit: 5, until: 10, source: a }], b),
    ([Task { limit: 5, until: 20, source: b }, Task { limit: 9, start: 20, source: a }], a),
    ([Task { limit: 5, until: 20, source: b }, Task { limit: 1, start: 20, source: c }], b),
    ([Task { limit: 5, start: 20, source: c }, Task { limit: 9, start: 20, source: b }], b),
  )

  var limits = Limits(each(tasks, [tasks[1], tasks[0]]))
  expect limits.advance(0).until == 20 and limits.next_change() == Due { at: 20, cause }
}
