import ./samples { core_ladder, nap, off }

const bounds = Bounds { until_timer: 1000, limit: 50 }

fn first_stretch(policy: Policy, interrupt: Micros) -> Stretch {
  var domain = Domain(core_ladder(), policy)
  domain.rest(domain.plan(bounds, interrupt), interrupt)
}

test "the exit ends just as the timer is due" {
  expect first_stretch(:predictive, each(970, 990, 1000, 5000)).visit
    == Visit { depth: off, start: 0, asleep_at: 20, leave_at: 970, ready_at: 1000 }
}

test "an interrupt during the entry waits for the entry and the exit" {
  expect first_stretch(:predictive, 5) == Stretch {
    visit: Visit { depth: off, start: 0, asleep_at: 20, leave_at: 20, ready_at: 50 },
    predicted: 1000,
    length: 5,
    verdict: :too_deep,
  }
}

test "foresight sees that interrupt coming" {
  stretch = first_stretch(:foresight, 5)
  expect stretch.visit.depth == nap and stretch.verdict == :right
}

test "the predictive governor stops repeating a mistake" {
  var domain = Domain(core_ladder(), :predictive)
  for _ in 0..100 {
    interrupt = domain.ledger.clock + 5
    _ = domain.rest(domain.plan(bounds, interrupt), interrupt)
  }

  // The first lesson goes to the other histogram. 11 more bring 5 + 887 * (7/8)^n below 223.
  expect domain.ledger.by_depth.map(usage => usage.visits) == [0, 88, 12]
}

test "an interrupt that ties with the timer isn't learned as an early wakeup" {
  var domain = Domain(core_ladder(), :predictive)
  for _ in 0..10 {
    interrupt = domain.ledger.clock + bounds.until_timer
    _ = domain.rest(domain.plan(bounds, interrupt), interrupt)
  }

  expect domain.predictor.predict(5000) == 5000
}
