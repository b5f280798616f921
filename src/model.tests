// A plain model of the whole simulation, which ticks one microsecond at a time. It uses the
// program's types to compare answers, and none of its logic.
import random
import ./core { Load }
import ./domain { Policy }
import ./events { Event, Series }
import ./ledger { Usage }
import ./limits { Task }
import ./simulation { Chip, Workload }
import ./states { Costs, Ladder }
import ./units

const never_due = 1_000_000

data Rung { costs: Costs, needs: Int = 0 }
data Arrival { at: Int, work: Int, is_timer: Bool }
type Phase = busy | entering | resting | leaving

// A core, or the cluster.
data Unit {
  rungs: List<Rung>,
  arrivals: List<Arrival> = [],
  tasks: List<Task> = [],
  backlog: Int = 0,
  phase: Phase = :busy,
  phase_ends: Int = 0,

  // The current idle stretch.
  start: Int = 0,
  timer: Int = 0,
  interrupt: Int = 0,
  limit: Int = 0,
  allowed: List<Int> = [],
  depth: Int = 0,

  // Both histograms, one after the other, and where the current one begins.
  risks: List<Int> = List.filled(32, 0),
  lengths: List<Int> = List.filled(32, 0),
  offset: Int = 0,

  busy: Int = 0,
  usages: List<Usage>,
}

fn Unit.costs(self) -> Costs { @rungs[@depth].costs }

fn Unit.energy(self, depth: Int, length: Int) -> Int {
  costs = @rungs[depth].costs
  costs.transition + costs.power * max(length - costs.entry - costs.exit, 0)
}

fn Unit.break_even(self, depth: Int) -> Int {
  var length = @rungs[depth].costs.entry + @rungs[depth].costs.exit
  while @energy(depth, length) > @energy(0, length) { length += 1 }
  length
}

// A state's energy as a straight line, which runs on below the time that its transitions take.
fn Unit.line(self, depth: Int, length: Int) -> Int {
  costs = @rungs[depth].costs
  costs.transition + costs.power * (length - costs.entry - costs.exit)
}

fn Unit.beats_lighter(self, depth: Int) -> Int {
  var length = max(@break_even(depth), 1)
  for lighter in 0..depth {
    while @line(depth, length) >= @line(lighter, length) { length += 1 }
  }

  length
}

fn Unit.best(self, length: Int) -> Int { @allowed.sorted_by(depth => @energy(depth, length))[0] }

fn Unit.predict(self, room: Int) -> Int {
  var left = 65536, total = 0
  for bin in @offset..@offset + 16 {
    share = left * @risks[bin] / 65536
    total += share * min(@lengths[bin], room)
    left -= share
  }

  (total + left * room).ceil_div(65536)
}

fn Unit.learn(edit self, length: Int, was_interrupted: Bool) {
  var hit = 0
  while length >= 16 << hit { hit += 1 }
  for bin in @offset..@offset + 16 {
    if was_interrupted and bin == @offset + hit {
      if @risks[bin] == 0 { @lengths[bin] = length }
      @lengths[bin] += (length - @lengths[bin]) / 8
      @risks[bin] = 65536 - (65536 - @risks[bin]) * 7 / 8
    } else if @lengths[bin] < length {
      @risks[bin] = @risks[bin] * 7 / 8
    }
  }

  @offset = if was_interrupted { 16 } else { 0 }
}

fn Unit.find_allowed(edit self, room: Int, lightest_core: Int) {
  @allowed = List.filled_by(@rungs.size, depth => Int(depth)).filter(depth => {
    rung = @rungs[depth]
    rung.costs.entry + rung.costs.exit <= min(@limit, room)
      and @energy(depth, room) <= @energy(0, room)
      and rung.needs <= lightest_core
  })
}

// Begins a stretch, whose timer, interrupt and limit have been set.
fn Unit.go_idle(edit self, now: Int, policy: Policy, lightest_core: Int) {
  room = @timer - now
  @find_allowed(room, lightest_core)
  if_quiet = @best(room)
  horizon = min(room, 4 * @beats_lighter(if_quiet))
  @depth = match policy {
    :predictive => {
      near = @allowed.filter(depth => @break_even(depth) <= horizon)
      near.sorted_by(depth => @energy(depth, @predict(horizon)))[0]
    }
    :foresight => @best(min(@timer, @interrupt) - now)
    :lightest => @allowed.get(1) else 0
    :deepest => @allowed[@allowed.size - 1]
  }

  if policy == :predictive and @depth != if_quiet {
    @timer = now + horizon
    @find_allowed(horizon, lightest_core)
  }

  (@start, @phase, @phase_ends) = (now, :entering, now + @costs().entry)
}

// Makes the changes of phase that are due now.
fn Unit.advance(edit self, now: Int, has_power: Bool) {
  if @phase == :entering and now == @phase_ends { @phase = :resting }
  if @phase == :resting and has_power and (now >= @interrupt or now + @costs().exit >= @timer) {
    (@phase, @phase_ends) = (:leaving, now + @costs().exit)
  }

  if @phase != :leaving or now < @phase_ends { return }
  @phase = :busy
  length = min(@timer, @interrupt) - @start
  best = @best(length)
  wasted = @energy(@depth, length) - @energy(best, length)
  @usages[@depth].visits += 1
  @usages[@depth].wasted += wasted
  if wasted > 0 and @depth > best { @usages[@depth].too_deep += 1 }
  if wasted > 0 and @depth < best { @usages[@depth].too_light += 1 }
  @learn(length, @interrupt < @timer)
}

fn Unit.tick(edit self) {
  match @phase {
    :busy => @busy += 1
    :resting => @usages[@depth].resting += 1
    :entering | :leaving => @usages[@depth].in_transition += 1
  }
}

fn least(times: [Int]) -> Int { times.min() else never_due }

fn Unit.limit_at(self, now: Int) -> Int {
  least(@tasks.filter(task => task.start <= now < task.until).map(task => Int(task.limit)))
}

fn Unit.next_arrival(self, now: Int, is_timer: Bool) -> Int {
  least(@arrivals.filter(next => next.at > now and next.is_timer == is_timer).map(next => next.at))
}

fn Unit.look_ahead(edit self, now: Int, end: Int) {
  @limit = @limit_at(now)
  @interrupt = @next_arrival(now, false)
  tightest = @tasks.filter(task => task.start <= now < task.until and task.limit == @limit)
  @timer = least([
    end,
    @next_arrival(now, true),
    least(@tasks.map(task => Int(task.start)).filter(start => start > now)),
    tightest.map(task => Int(task.until)).max() else never_due,
  ])
}

fn Unit.is_asleep(self) -> Bool { @phase == :resting and @depth > 0 }

fn step(edit cores: [Unit], edit cluster: Unit, now: Int, end: Int, policy: Policy) {
  cluster.advance(now, true)
  for edit unit in cores { unit.advance(now, cluster.phase == :busy) }
  if now == end { return }

  for edit unit in cores {
    unit.backlog += unit.arrivals.filter(next => next.at == now).sum(next => next.work)
    if unit.phase == :busy and unit.backlog == 0 {
      unit.look_ahead(now, end)
      unit.go_idle(now, policy, 0)
      unit.advance(now, true)
    }
  }

  if cluster.phase == :busy and cores.all(unit => unit.is_asleep()) {
    cluster.timer = least(cores.map(unit => unit.timer - unit.costs().exit))
    cluster.limit = least(cores.map(unit => unit.limit - unit.costs().exit))
    cluster.interrupt = least(cores.map(unit => unit.interrupt))
    cluster.go_idle(now, policy, least(cores.map(unit => unit.depth)))
    cluster.advance(now, true)
  }

  cluster.tick()
  for edit unit in cores {
    if unit.phase == :busy { unit.backlog -= 1 }
    unit.tick()
  }
}

// The harms that must never happen, looked for without regard to how the states were chosen.
fn is_harmless(cores: [Unit], cluster: Unit, now: Int) -> Bool {
  (cluster.phase == :busy or cores.all(unit => unit.is_asleep()))
    and cores.all(
      unit => unit.phase == :busy or unit.arrivals.all(next => {
        is_waiting = unit.start < next.at <= now
        not is_waiting or (not next.is_timer and now - next.at < unit.limit_at(now))
      })
    )
}

// The numbers are small and often zero, so that there are many ties.
fn draw_rungs(edit rng: random.Rng, core_rungs: Int) -> List<Rung> {
  var rungs: List<Rung> = [Rung { costs: Costs { power: 12 } }]
  for depth in 1..=min(rng.below(8), 3) {
    costs = Costs {
      power: 12 - 4 * depth + rng.below(4),
      entry: rng.below(3 * depth),
      exit: rng.below(3 * depth),
      transition: rng.below(40 * depth * depth),
    }

    rungs.push(Rung { costs, needs: rng.below(core_rungs) })
  }

  rungs
}

// Gives the unit a random workload, and returns the same for the program.
fn draw_load(edit rng: random.Rng, edit unit: Unit, end: Int) -> Load {
  var load = Load {}
  for _ in 0..rng.below(4) {
    start = rng.below(end)
    load.tasks.push(Task { limit: rng.below(25), start, until: start + 1 + rng.below(end) })
  }

  unit.tasks = load.tasks
  for _ in 0..rng.below(6) {
    is_timer = rng.chance(0.4)
    first = Event { at: rng.below(end + 2) / rng.between(1, 4), work: rng.below(8) }
    edit schedule = if is_timer { load.timers } else { load.interrupts }
    var times: List<Int> = [first.at]
    if rng.chance(0.5) {
      schedule.singles.push(first)
    } else {
      series = draw_series(edit rng, first, end)
      schedule.series.push(series)
      times = times_of(series, end)
    }

    for at in times.filter(time => time < end) {
      unit.arrivals.push(Arrival { at, work: first.work, is_timer })
    }
  }

  load
}

fn draw_series(edit rng: random.Rng, first: Event, end: Int) -> Series {
  period = rng.between(1, 120)
  until = match rng.below(3) {
    0 => units.max_time
    1 => first.at + period * rng.between(1, 6)  // Without jitter, this ties with an event.
    else => first.at + 1 + rng.below(end)
  }

  jitter = if rng.chance(0.5) { rng.below(period) } else { 0 }
  Series { first, period, until, jitter, seed: rng.below(100) }
}

fn times_of(series: Series, end: Int) -> List<Int> {
  var times = List<Int>(), at = Int(series.first.at), jitter = random.new(series.seed)
  while at < min(series.until, end) {
    times.push(at)
    at += series.period + jitter.between(-series.jitter, series.jitter)
  }

  times
}

fn Unit.new(rungs: [Rung]) -> Unit { Unit { rungs, usages: List.filled(rungs.size, Usage {}) } }

fn to_ladder(rungs: [Rung]) -> Ladder {
  var ladder = Ladder(rungs[0].costs.power)
  for depth in 1..rungs.size {
    ladder.add("{depth}", rungs[depth].costs, rungs[depth].needs)
  }

  ladder
}

test "the simulation agrees with the model" (seed: u64, policy: Policy) {
  set_time_limit(120s)
  var rng = random.new(seed)
  end = rng.between(1, 500)
  core_rungs = draw_rungs(edit rng, 1)
  var cluster = Unit(draw_rungs(edit rng, core_rungs.size))
  var cores = List.filled(rng.between(1, 3), Unit(core_rungs)), loads = List<Load>()
  for edit unit in cores { loads.push(draw_load(edit rng, edit unit, end)) }

  for now in 0..=end {
    step(edit cores, edit cluster, now, end, policy)
    expect is_harmless(cores, cluster, now)
  }

  chip = Chip {
    busy_power: 20,
    core_states: to_ladder(core_rungs),
    cluster_states: to_ladder(cluster.rungs),
  }

  outcome = simulation.run(chip, Workload { length: end, loads }, policy, (_, _) => {})
  expect (outcome.cores + [outcome.cluster]).map(account => (Int(account.busy), account.by_depth))
    == (cores + [cluster]).map(unit => (unit.busy, unit.usages))
  expect outcome.unfinished == cores.sum(unit => unit.backlog)
}
