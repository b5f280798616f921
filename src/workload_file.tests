fn parse(text: Str) -> Workload {
  var reader = Reader(2)
  for line in text.lines() { syntax.read_line(edit reader, line) }
  reader.finish()
}

fn refusal(text: Str) -> Text {
  _ = parse(text) catch e { return e.message }
  "accepted"
}

test "a workload is read" {
  workload = parse("""
    task core=1 limit=50us
    task core=1 limit=0 at=1ms until=2ms
    timer core=0 every=4ms work=30us
    run 1s
    interrupt core=1 at=7us work=0
    interrupt core=1 at=1us every=9us jitter=8us until=1ms work=2us
    """)

  (interrupt, task, timer) = (first_source, first_source + 1, first_source + 2)
  expect workload.names
    == Map.of_pairs([(interrupt, "interrupt"), (task, "task"), (timer, "timer")])

  tick = Series { first: Event { at: 0, work: 30, source: timer }, period: 4000 }
  burst = Series {
    first: Event { at: 1, work: 2, source: interrupt },
    period: 9,
    jitter: 8,
    until: 1000,
    seed: 1,
  }

  expect workload.length == 1_000_000
  expect workload.loads[0] == Load { timers: Schedule { series: [tick] } }
  expect workload.loads[1] == Load {
    tasks: [
      Task { limit: 50, source: task },
      Task { limit: 0, start: 1000, until: 2000, source: task },
    ],
    interrupts: Schedule {
      singles: [Event { at: 7, work: 0, source: interrupt }],
      series: [burst],
    },
  }
}

test "lines with one name are one source, and sources are numbered in byte order" {
  workload = parse("""
    run 1s
    timer core=0 at=0 work=0 name=radio
    task core=1 limit=0 name=radio
    interrupt name=timer core=1 at=0 work=0
    timer core=1 every=1s work=0
    interrupt core=0 every=1s work=0 name=Radio
    timer core=0 every=1s at=31536000s work=0 name=too-late
    """)

  expect workload.names.keys() == List.filled_by(4, index => Source(first_source + index))
  expect workload.names.values() == ["Radio", "radio", "timer", "too-late"]

  [first, second] = workload.loads else panic("there are two cores")
  expect [
    first.timers.singles[0].source,
    second.tasks[0].source,
    second.interrupts.singles[0].source,
    second.timers.series[0].first.source,
    first.interrupts.series[0].first.source,
  ].map(source => workload.names[source]) == ["radio", "radio", "timer", "timer", "Radio"]
}

test "a name is up to 32 letters, digits, - or _, and begins with a letter" {
  line = each("task core=0 limit=0", "timer core=0 work=0 at=0", "interrupt core=1 work=0 every=1s")
  for name in ["a", "Z", "irq_7-rx", "x".repeat(32)] {
    expect refusal("run 1s\n{line} name={name}") == "accepted"
  }

  for name in ["", "7", "-a", "_a", "(end)", "a.b", "a=b", "é", "café", "x".repeat(33)] {
    expect refusal("run 1s\n{line} name={name}")
      == "name= should be a letter and then up to 31 letters, digits, - or _, not '{name}'"
  }

  expect refusal("run 1s\n{line} name=a name=a") == "didn't expect 'name=a'"
  expect refusal("run 1s name=a") == "didn't expect 'name=a'"
}

test "there may be 1,000 sources, counting a keyword that stands in for a name" {
  full = "run 1s\n" + List.filled_by(1000, index => "task core=0 limit=0 name=n{index}\n").join("")
  expect parse("{full}timer core=1 at=0 work=0 name=n999").names.size == 1000
  (field, name) = each(("name=n1000", "n1000"), ("", "task"))
  expect refusal("{full}task core=0 limit=0 {field}")
    == "'{name}' is one too many, since there may be 1,000 sources"
}

test "a task or a series may begin at the latest time there is" {
  line = each("task core=0 limit=0", "timer core=0 work=0 every=1s")
  expect refusal("run 1s\n{line} at=31536000s") == "accepted"
}

test "times that are in range are refused only for an until= that's given and isn't later" {
  start =
    each("task core=0 limit=0", "timer core=0 work=0 every=1s", "interrupt core=1 work=0 every=1s")
  times: List<Int?> = [none, 0, 1, 1_000_000, max_time - 1, max_time]
  (at, until) = (times[each(0..times.size)], times[each(0..times.size)])
  var line = "{start}"
  if at is some(given) { line = "{line} at={given}us" }
  if until is some(given) { line = "{line} until={given}us" }
  is_empty = until is some(end) and end <= (at else 0)
  expect refusal("run 1s\n{line}")
    == if is_empty { "until= has to be later than at=" } else { "accepted" }
}

test "a mistake is refused with its reason" {
  expect refusal("") == "there's no 'run' line"
  expect refusal("run") == "expected the run's length"
  expect refusal("run 0") == "the run has to last at least 1us"
  expect refusal("run 10") == "'10' should be a number with a unit (us, ms, s)"
  expect refusal("run 1.5us") == "'1.5us' isn't a whole number of us"
  expect refusal("run 31536001s") == "'31536001s' is more than 31536000000000us"
  expect refusal("run 1s\nrun 2s") == "there's already a 'run' line"
  expect refusal("irq core=0") == "expected run, task, timer or interrupt"
  expect refusal("task limit=1us") == "core= is missing"
  expect refusal("task core=2 limit=1us") == "core= should be from 0 to 1, not '2'"
  expect refusal("task core=0 limit=1us limit=2us") == "didn't expect 'limit=2us'"
  expect refusal("task core=0 limit=1us at=1s until=1s") == "until= has to be later than at="
  expect refusal("timer core=0 work=1us") == "at= is missing"
  expect refusal("timer core=0 work=1us at=0 jitter=1us") == "didn't expect 'jitter=1us'"
  expect refusal("timer core=0 work=1us every=0") == "every= has to be at least 1us"
  expect refusal("timer core=0 work=0 every=1s jitter=1s") == "jitter= has to be less than every="
  expect refusal("timer core=0 work=0 every=1s until=0") == "until= has to be later than at="
}
