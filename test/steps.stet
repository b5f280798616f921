// Times the built predictor, to see that neither a long history nor long stretches slow it down.
import error
import /src/predictor { Predictor }
import /src/units { Micros, max_time }

// Learns and predicts, with stretches of up to `longest`. Returns a sum, so that the work is done.
fn exercise(edit predictor: Predictor, rounds: Int, longest: Micros) -> Int {
  var sum = 0
  for round in 0..rounds {
    predictor.learn(longest >> (round % 8), if round % 3 == 0 { :timer } else { :interrupt })
    sum ^= predictor.predict(longest)
  }

  sum
}

fn time_of(history: Predictor, longest: Micros, edit sum: Int) -> Duration {
  var predictor = copy history
  start = Clock.monotonic()
  sum ^= exercise(edit predictor, 2000, longest)
  Clock.monotonic() - start
}

fn main() {
  var experienced = Predictor()
  var sum = exercise(edit experienced, 1_000_000, max_time)

  // The two take turns, and only the best time of each counts, so a busy machine slows neither.
  var fresh_times = List<Duration>(), experienced_times = List<Duration>()
  for _ in 0..300 {
    fresh_times.push(time_of(Predictor(), 1 << 20, edit sum))
    experienced_times.push(time_of(experienced, max_time, edit sum))
  }

  (fresh, later) = (fresh_times.sorted()[0], experienced_times.sorted()[0])
  Console.print("2,000 rounds take {fresh} at first, and {later} after a million (sum {sum})")
  if later > fresh * 3 { fail error.other("a prediction's work grows") }
}
