fn Predictor.repeat(edit self, times: Int, length: Micros, ending: Ending) {
  for _ in 0..times { @learn(length, ending) }
}

test "with no interrupts, it predicts the timer" (lengths: List<Micros>, until_timer: Micros) {
  var predictor = Predictor()
  for length in lengths { predictor.learn(length, :timer) }
  expect predictor.predict(until_timer) == until_timer
}

test "one interrupt counts for an eighth" {
  var histogram = Histogram {}
  histogram.record(200, :interrupt)
  expect histogram.expected_length(1000) == 900
  expect histogram.expected_length(150) == 150
}

test "it learns a steady interrupt exactly, at any scale" {
  length: Micros = each(1, 15, 16, 300, 1_000_000, units.max_time - 1)
  var predictor = Predictor()
  predictor.repeat(80, length, :interrupt)
  expect predictor.predict(units.max_time) == length
}

// It takes about 230 lessons to shrink an error of a year to nothing.
test "it learns a steady interrupt exactly, whatever came before" (
  history: List<(Micros, Ending)>,
  length: Micros,
  drift: i8,
) {
  var predictor = Predictor()
  for (earlier, ending) in history { predictor.learn(earlier, ending) }
  predictor.repeat(2, (length + drift).clamp(0, units.max_time), :interrupt)
  predictor.repeat(240, length, :interrupt)
  expect predictor.predict(units.max_time) == length
}

test "it forgets interrupts that have stopped" {
  var histogram = Histogram {}
  for _ in 0..1000 { histogram.record(300, :interrupt) }
  timer: Micros = each(301, 4000)
  for _ in 0..80 { histogram.record(timer, :timer) }
  expect histogram.expected_length(4000) == 4000
}

test "near timers say nothing about later interrupts" {
  var histogram = Histogram {}
  for _ in 0..80 { histogram.record(300, :interrupt) }
  for _ in 0..1000 { histogram.record(290, :timer) }
  expect histogram.expected_length(4000) == 300
}

test "it expects an answer after a timer, and quiet after the answer" {
  var predictor = Predictor()
  for _ in 0..80 {
    predictor.learn(100, :interrupt)
    predictor.learn(9900, :timer)
  }

  expect predictor.predict(10_000) == 100
  predictor.learn(100, :interrupt)
  expect predictor.predict(9900) == 9900
}

// A plain value owns no memory, so it has nowhere to keep a history that grows.
fn has_fixed_size<T: Plain>(_value: T) -> Bool { true }

expect has_fixed_size(Predictor())
