import ./samples { core_ladder, nap, off, once }

// Returns the depth, start and end of each idle stretch.
fn Core.finish(edit self) -> List<(Int, Int, Int)> {
  var visits = List<(Int, Int, Int)>(), tally = Tally()
  while @turn_at() != no_turn {
    @choose(Neighbors {})
    visit = @wake(Domain(Ladder(0), :predictive), edit tally).visit
    visits.push((visit.depth, visit.start, visit.ready_at))
  }

  visits
}

fn core_with(load: Load) -> Core {
  var tally = Tally()
  Core(core_ladder(), Ladder(0), :predictive, load, 1000, edit tally)
}

test "a timer's work starts on time, and an interrupt's waits for the exit" {
  var core = core_with(Load { timers: once(300, 10), interrupts: once(500, 10) })
  expect core.finish() == [(off, 0, 300), (off, 310, 530), (off, 540, 1000)]
}

test "work that arrives during other work follows it" {
  var core = core_with(Load { timers: once(0, 10), interrupts: once(each(0, 5, 10), 7) })
  expect core.finish() == [(off, 17, 1000)]
}

test "a core is awake when a task starts, and sleeps deeply again when it ends" {
  var core = core_with(Load { tasks: [Task { limit: 49, start: 300, until: 700 }] })
  expect core.finish() == [(off, 0, 300), (nap, 300, 700), (off, 700, 1000)]
}

test "work that doesn't fit in the run is counted apart" {
  var core = core_with(Load { timers: once(0, 1200), interrupts: once(999, 50) })
  expect core.finish().is_empty()
  expect core.domain.ledger.busy == 1000 and core.agenda.unfinished == 250
}
