test "visits are added up by state" {
  var ledger = Ledger(2)
  ledger.add_busy(10)
  ledger.add_visit(
    Visit { depth: 1, start: 10, asleep_at: 12, leave_at: 50, ready_at: 53 },
    Hindsight { verdict: :right, wasted: 0 },
  )
  ledger.add_visit(
    Visit { depth: 1, start: 53, asleep_at: 55, leave_at: 55, ready_at: 58 },
    Hindsight { verdict: :too_deep, wasted: 7 },
  )

  expect ledger.clock == 58 and ledger.busy == 10
  expect ledger.by_depth
    == [Usage {}, Usage { visits: 2, resting: 38, in_transition: 10, too_deep: 1, wasted: 7 }]
  expect ledger.by_depth[1].energy(Costs { power: 2, transition: 100 }) == 276
}
