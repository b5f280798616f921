import random
import ./events { Event, Schedule, Series }
import ./ledger { Visit }
import ./limits { Task }
import ./model { Pin, Rung, Trial }
import ./samples { down, nap, off, once, retain, sample_chip }
import ./sources { Source, first_source, max_sources }
import ./states { Costs }
import ./units { max_time }

// Returns a run's stretches, in the order of the wakeups that end them.
fn stretches_of(
  chip: Chip,
  workload: Workload,
  policy: Policy,
  pins: Pins = Pins {},
) -> List<(Place, Stretch)> {
  var stretches = List<(Place, Stretch)>()
  _ = run(chip, workload, policy, (place, stretch, _) => stretches.push((place, stretch)), pins)
  stretches
}

fn Trial.stretches(self, policy: Policy) -> List<(Place, Stretch)> {
  stretches_of(@chip(), @workload(), policy, @pins())
}

// Returns the visits of one core of the sample chip, or of its cluster.
fn visits(
  place: Place,
  loads: List<Load>,
  length: Micros = 2000,
  policy: Policy = :predictive,
  pins: Pins = Pins {},
) -> List<Visit> {
  stretches_of(sample_chip(), Workload { length, loads }, policy, pins)
    .filter_map(((seen, stretch)) => if seen == place { stretch.visit } else { none })
}

test "the cluster follows the last core down, and is back before the first one's alarm" {
  expect visits(:cluster, [Load { timers: once(0, 100) }, Load { timers: once(1000, 1000) }])
    == [Visit { depth: down, start: 120, asleep_at: 160, leave_at: 910, ready_at: 970 }]
}

test "every core that's interrupted waits for the cluster" {
  loads: List<Load> = [
    Load { interrupts: once(500, 5) },
    Load { interrupts: once(each(500, 559), 5) },
  ]
  expect visits(:core(each(0, 1)), loads)[0]
    == Visit { depth: off, start: 0, asleep_at: 20, leave_at: 560, ready_at: 590 }
}

test "one core's limit covers the cluster's delay and its own exit" {
  (limit, depth) = each((130, down), (129, retain), (11, retain), (10, awake))
  expect visits(:cluster, [Load {}, Load { tasks: [Task { limit }] }])[0].depth == depth
}

test "a core that idles awake keeps the cluster up" {
  expect visits(:cluster, [Load {}, Load { tasks: [Task { limit: 0 }] }]).is_empty()
}

test "after a burst, a long silence with no timers is spent in deep sleep" {
  burst = Series { first: Event { at: 0, work: 1 }, period: 50, until: 10_000 }
  loads: List<Load> = [Load { interrupts: Schedule { series: [burst] } }]
  [.., hopeful, settled] = visits(:core(0), loads, length: 1_000_000) else panic("too few visits")
  expect hopeful.depth == nap and hopeful.ready_at - hopeful.start == 4 * 223
  expect settled.depth == off and settled.start == hopeful.ready_at

  // However far off the next timer is, it soon stops sleeping deeply during the burst.
  expect visits(:core(0), loads, length: max_time).count(visit => visit.depth == off) < 20

  last = try visits(:cluster, loads, length: 1_000_000).last()
  expect last.depth == down and last.start == settled.asleep_at
}

// On these chips, any state has paid for its transitions within a millisecond. The silence lasts a
// million times as long, so a stretch of over a second is a part of it.
test "whatever the chip and the burst, no long silence is spent in the wrong state" (seed: u64) {
  set_time_limit(120s)
  chip = Trial.draw(seed, 1).chip()
  for period in 2..300 by 3 {
    burst = Series { first: Event { at: 0, work: 1 }, period, until: 150 * period }
    workload = Workload {
      length: 1_000_000_000,
      loads: [Load { interrupts: Schedule { series: [burst] } }],
    }

    _ = run(chip, workload, :predictive, (_, stretch, _) => {
      expect stretch.length <= 1_000_000 or stretch.verdict == :right
    })
  }
}

test "where cores tie, the cluster is charged to the first in byte order, on whichever core" {
  (shift, is_timer) = (each(0..3), each(true, false))
  loads = List.filled_by(3, index => {
    event = Event { at: 500, work: 5, source: first_source + (index + shift) % 3 }
    schedule = Schedule { singles: [event] }
    if is_timer { Load { timers: schedule } } else { Load { interrupts: schedule } }
  })

  tally = run(sample_chip(), Workload { length: 2000, loads }, :deepest, (_, _, _) => {}).tally
  expect tally.by_cause[first_source..first_source + 3].map(
    counts => (counts.core_wakeups, counts.cluster_wakeups)
  ) == [(1, 1), (1, 0), (1, 0)]
}

// The first interrupt catches the core off and the cluster down, and the core is up at 590 us. It
// then works until 790 us. The last one's work doesn't fit in the run.
test "each interrupt that finds its core asleep waits, and one that's queued behind work doesn't" {
  times = [500, 510, 589, 600, 1999, 2000]
  singles = List.filled_by(times.size, index => {
    Event { at: times[index], work: 50, source: first_source + index }
  })

  workload = Workload { length: 2000, loads: [Load { interrupts: Schedule { singles } }] }
  tally = run(sample_chip(), workload, :deepest, (_, _, _) => {}).tally
  expect singles
      .map(event => tally.by_cause[event.source])
      .map(counts => (counts.events, counts.core_wakeups, Int(counts.longest_wait)))
    == [(1, 1, 90), (1, 0, 80), (1, 0, 1), (1, 0, 0), (1, 0, 1), (0, 0, 0)]
}

// Returns each choice that was made before `cutoff`, as its place, time, depth and prediction.
fn choices_before(cutoff: Int, trial: Trial, policy: Policy) -> Set<(Place, Micros, Size, Micros)> {
  Set.of(
    trial.stretches(policy)
      .filter(((_, stretch)) => stretch.visit.start < cutoff)
      .map(
        ((place, stretch)) => (place, stretch.visit.start, stretch.visit.depth, stretch.predicted)
      )
  )
}

test "an added interrupt changes no choice that was made before it came" (seed: u64, percent: u8) {
  set_time_limit(120s)
  drawn = Trial.draw(seed, each(1, 1000))
  trial = if each(false, true) { drawn.pinned(drawn.draw_pins(seed)) } else { drawn }
  at = trial.end * (Int(percent) % 100) / 100
  var disturbed = copy trial
  disturbed.loads[Int(percent) % trial.loads.size].interrupts.singles.push(Event { at, work: 1 })
  for policy in Policy.all.filter(policy => policy != :foresight) {
    expect choices_before(at, disturbed, policy) == choices_before(at, trial, policy)
  }
}

fn rename_events(edit schedule: Schedule, draw: fn() -> Source) {
  for edit event in schedule.singles { event.source = draw() }
  for edit series in schedule.series { series.first.source = draw() }
}

test "giving every line a new name changes no stretch" (seed: u64, policy: Policy) {
  set_time_limit(120s)
  trial = Trial.draw(seed, each(1, 1000))
  var renamed = copy trial, rng = random.new(seed)
  for edit load in renamed.loads {
    for edit task in load.tasks { task.source = first_source + rng.below(max_sources) }
    rename_events(edit load.timers, () => first_source + rng.below(max_sources))
    rename_events(edit load.interrupts, () => first_source + rng.below(max_sources))
  }

  expect renamed.stretches(policy) == trial.stretches(policy)
}

fn idle_energy(account: Ledger, ladder: Ladder) -> i128 {
  var total = i128(0)
  for depth, usage in account.by_depth { total += usage.energy(ladder.states[depth].costs) }
  total
}

// The time that a core is busy is left out. With no interrupts, it's the same for every governor.
fn chip_energy(chip: Chip, workload: Workload, policy: Policy) -> i128 {
  outcome = run(chip, workload, policy, (_, _, _) => {})
  outcome.cores.sum(account => idle_energy(account, chip.core_states))
    + idle_energy(outcome.cluster, chip.cluster_states)
    + i128(outcome.cluster.busy) * chip.cluster_states.states[awake].costs.power
}

// There's nothing to guess here, so a gap of zero has to mean that no energy is being wasted.
test "with one core and no interrupts, no governor takes less than the predictive one" (seed: u64) {
  set_time_limit(120s)
  trial = Trial.draw(seed, each(1, 1000))
  workload = Workload {
    length: trial.end,
    loads: [Load { ..trial.loads[0], interrupts: Schedule {} }],
  }

  predictive = chip_energy(trial.chip(), workload, :predictive)
  expect predictive == chip_energy(trial.chip(), workload, :foresight)
  for policy in Policy.all {
    expect predictive <= chip_energy(trial.chip(), workload, policy)
  }
}

test "foresight makes no mistakes, on any number of cores" (seed: u64) {
  set_time_limit(120s)
  trial = Trial.draw(seed, each(1, 1000))
  workload = Workload {
    length: trial.end,
    loads: trial.loads + Trial.draw(seed / 2, trial.scale).loads,
  }

  _ = run(trial.chip(), workload, :foresight, (_, stretch, _) => {
    expect stretch.verdict == :right
  })
}

// In a tie, the cluster comes first and then the cores by number. But a stretch of the cluster's
// that only began in that microsecond may follow the wakeup of a core that went straight back down.
fn expect_order_of_wakeups(seed: u64, policy: Policy) {
  trial = Trial.draw(seed, 1)
  var times = List<Int>(), ranked = List<(Int, Int)>()
  for (place, stretch) in trial.stretches(policy) {
    asked_at = min(stretch.visit.leave_at, stretch.visit.start + stretch.length)
    times.push(asked_at)
    match place {
      :core(index) => ranked.push((asked_at, index))
      :cluster => if stretch.visit.start < asked_at { ranked.push((asked_at, -1)) }
    }
  }

  expect times.is_sorted() and ranked.is_sorted()
}

test "stretches come in order of wakeup" (seed: u64, policy: Policy) {
  set_time_limit(120s)
  expect_order_of_wakeups(seed, policy)
}

test "a core wakes and sleeps, and the cluster enters and leaves, all in one microsecond" {
  expect_order_of_wakeups(68_719_476_745, :foresight)
}

// Returns the depth, start and end of each stretch of a lone core that's pinned.
fn pinned_visits(pin: Size, policy: Policy, load: Load, length: Micros) -> List<(Int, Int, Int)> {
  visits(:core(0), [load], length, policy, pins: Pins { depths: Map.of_pairs([(0, pin)]) })
    .map(visit => (Int(visit.depth), Int(visit.start), Int(visit.ready_at)))
}

test "a pin gives way to the governor just while a task's limit rules it out" {
  (limit, policy, depth) = each(
    (50, Policy.lightest, off),
    (49, Policy.lightest, nap),
    (49, Policy.predictive, nap),
    (1, Policy.deepest, awake),
  )
  load = Load { tasks: [Task { limit, start: 300, until: 700 }] }
  expect pinned_visits(off, policy, load, 1000)
    == [(off, 0, 300), (depth, 300, 700), (off, 700, 1000)]
}

test "a pin gives way to the governor if it would break even after the next timer" {
  (at, depth) = each((100, off), (99, nap), (1, awake))
  expect pinned_visits(off, :lightest, Load { timers: once(at, 0) }, 1000)
    == [(depth, 0, at), (off, at, 1000)]
}

// The last interrupt is at 9,950 us. The cluster takes 5 us to leave, the core 1 us, and the
// work 1.
test "after a burst, a pinned core isn't woken to choose again" {
  burst = Series { first: Event { at: 0, work: 1 }, period: 50, until: 10_000 }
  load = Load { interrupts: Schedule { series: [burst] } }
  expect pinned_visits(nap, :predictive, load, 1_000_000).last() == (nap, 9957, 1_000_000)
}

// Core 0 is pinned, and the two chips differ only in a state that its pin keeps the cluster out of.
test "a state that the cluster can't reach changes nothing for the unpinned cores" (
  seed: u64,
  policy: Policy,
) {
  set_time_limit(120s)
  drawn = Trial.draw(seed, each(1, 1000))
  pin = Int(seed / 2 % u64(drawn.cores[0].rungs.size))
  var plain = drawn.pinned([Pin { core: 0, depth: pin }])
  plain.cluster.rungs.retain(rung => rung.costs.power > 0)
  var tempting = copy plain
  tempting.cluster.rungs.push(Rung {
    costs: Costs { power: 0 },
    needs: if pin == awake { awake } else { pin + 1 },
  })

  (with_state, without_state) = (tempting.stretches(policy), plain.stretches(policy))

  // A pin that gives way to a deeper and quicker state does let the cluster in.
  if with_state.any(((place, stretch)) => place == :core(0) and stretch.visit.depth > pin) {
    return
  }

  expect with_state.filter(((place, _)) => place != :core(0))
    == without_state.filter(((place, _)) => place != :core(0))
}
