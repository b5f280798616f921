// A plain model of the whole simulation, in which one clock drives every core and the cluster. It
// uses the program's types to compare answers, and none of its logic.
import random
import ./core { Load }
import ./domain { Policy, Stretch }
import ./events { Event, Series }
import ./governor { Verdict }
import ./ledger { Usage, Visit }
import ./limits { Task }
import ./pins { Pins }
import ./simulation { Chip, Workload }
import ./sources { Source, first_source }
import ./states { Costs, Ladder }
import ./tally { Counts }
import ./units

const never_due = units.max_time

pub data Rung { costs: Costs, needs: Int = 0 }
pub data Arrival { at: Int, work: Int, is_timer: Bool, name: Text }
pub type Phase = busy | entering | resting | leaving

// What a core has planned, or might. `spare` is what its exit leaves of its limit.
pub data Sleep { depth: Int, asleep_at: Int, leave_at: Int, spare: Int }

// A core, or the cluster.
pub data Unit {
  rungs: List<Rung>,
  arrivals: List<Arrival> = [],
  tasks: List<Task> = [],
  pin: Int? = none,
  governors_choices: Int = 0,
  backlog: Int = 0,
  phase: Phase = :busy,
  phase_ends: Int = 0,

  // The current idle stretch.
  start: Int = 0,
  timer: Int = 0,
  interrupt: Int = 0,
  limit: Int = 0,
  allowed: List<Int> = [],
  depth: Int = 0,
  predicted: Int = 0,
  timer_names: List<Text> = [],  // all that set the timer
  interrupt_names: List<Text> = [],

  // What a core knew of the rest of the chip when it chose.
  cluster_rungs: List<Rung> = [],
  core_count: Int = 1,
  sleepers: List<Sleep> = [],

  // Both histograms, one after the other, and where the current one begins.
  risks: List<Int> = List.filled(32, 0),
  lengths: List<Int> = List.filled(32, 0),
  offset: Int = 0,

  busy: Int = 0,
  idle_energy: List<Int>,  // for each state, metered as the run goes
  usages: List<Usage>,
  stretches: List<Stretch> = [],
  causes: List<Text> = [],  // one for each stretch
}

fn Unit.costs(self) -> Costs { @rungs[@depth].costs }

fn Unit.energy(self, depth: Int, length: Int) -> Int {
  costs = @rungs[depth].costs
  costs.transition + costs.power * max(length - costs.entry - costs.exit, 0)
}

// Finds by halving the first length from `least` on that passes a test, as all later ones do.
fn first_length(least: Int, passes: fn(Int) -> Bool) -> Int {
  var low = least, high = never_due
  while low < high {
    middle = (low + high) / 2
    if passes(middle) { high = middle } else { low = middle + 1 }
  }

  low
}

pub fn Unit.break_even(self, depth: Int) -> Int {
  delay = @rungs[depth].costs.entry + @rungs[depth].costs.exit
  first_length(delay, length => @energy(depth, length) <= @energy(0, length))
}

// A state's energy as a straight line, which runs on below the time that its transitions take.
fn Unit.line(self, depth: Int, length: Int) -> Int {
  costs = @rungs[depth].costs
  costs.transition + costs.power * (length - costs.entry - costs.exit)
}

fn Unit.beats_lighter(self, depth: Int) -> Int {
  var length = max(@break_even(depth), 1)
  for lighter in 0..depth {
    length = first_length(length, tried => @line(depth, tried) < @line(lighter, tried))
  }

  length
}

fn Unit.sleep_in(self, depth: Int) -> Sleep {
  costs = @rungs[depth].costs
  Sleep {
    depth,
    asleep_at: @start + costs.entry,
    leave_at: @timer - costs.exit,
    spare: @limit - costs.exit,
  }
}

// The most that the cluster would save by `until`, if these were the only cores.
fn Unit.saving(self, sleeps: [Sleep], until: Int) -> Int {
  begins = sleeps.map(sleep => sleep.asleep_at).max() else panic("the core itself is one")
  first_exit = least(sleeps.map(sleep => sleep.leave_at))
  span = min(first_exit, until) - begins
  if span <= 0 { return 0 }
  var cluster = Unit(@cluster_rungs)
  cluster.limit = least(sleeps.map(sleep => sleep.spare))
  cluster.find_allowed(first_exit - begins, least(sleeps.map(sleep => sleep.depth)))
  cluster.energy(0, span) - cluster.energy(cluster.cheapest(span), span)
}

fn Unit.price(self, depth: Int, length: Int) -> Int {
  if depth == 0 or @cluster_rungs.is_empty() { return @energy(depth, length) }
  own = @sleep_in(depth)
  together = @saving(@sleepers + [own], @start + length) / (@core_count - @sleepers.size)
  alone = @saving([own], @start + length) / @core_count
  @energy(depth, length) - max(together, alone)
}

fn Unit.cheapest(self, length: Int) -> Int {
  @allowed.sorted_by(depth => @energy(depth, length))[0]
}

fn Unit.best(self, length: Int) -> Int { @allowed.sorted_by(depth => @price(depth, length))[0] }

fn Unit.predict(self, room: Int) -> Int {
  var left = 65536, total = 0
  for bin in @offset..@offset + 16 {
    share = left * @risks[bin] / 65536
    total += share * min(@lengths[bin], room)
    left -= share
  }

  (total + left * room).ceil_div(65536)
}

fn Unit.learn(edit self, length: Int, was_interrupted: Bool) {
  var hit = 0
  while hit < 15 and length >= 16 << hit { hit += 1 }
  for bin in @offset..@offset + 16 {
    if was_interrupted and bin == @offset + hit {
      if @risks[bin] == 0 { @lengths[bin] = length }
      @lengths[bin] = length + (@lengths[bin] - length) * 7 / 8
      @risks[bin] = 65536 - (65536 - @risks[bin]) * 7 / 8
    } else if @lengths[bin] < length {
      @risks[bin] = @risks[bin] * 7 / 8
    }
  }

  @offset = if was_interrupted { 16 } else { 0 }
}

fn Unit.find_allowed(edit self, room: Int, lightest_core: Int) {
  @allowed = List.filled_by(@rungs.size, depth => Int(depth)).filter(depth => {
    rung = @rungs[depth]
    rung.costs.entry + rung.costs.exit <= min(@limit, room)
      and @energy(depth, room) <= @energy(0, room)
      and rung.needs <= lightest_core
  })
}

// Begins a stretch, whose timer, interrupt and limit have been set.
fn Unit.go_idle(edit self, now: Int, policy: Policy, lightest_core: Int) {
  room = @timer - now
  @find_allowed(room, lightest_core)
  if @pin is some(pinned) and @allowed.has(pinned) {
    (@depth, @predicted, @start) = (pinned, room, now)
    (@phase, @phase_ends) = (:entering, now + @costs().entry)
    return
  }

  @governors_choices += 1
  if_quiet = @cheapest(room)
  horizon = min(room, 4 * @beats_lighter(if_quiet))
  @depth = match policy {
    :predictive => {
      near = @allowed.filter(depth => @break_even(depth) <= horizon)
      near.sorted_by(depth => @energy(depth, @predict(horizon)))[0]
    }
    :foresight => @cheapest(min(@timer, @interrupt) - now)
    :lightest => @allowed.get(1) else 0
    :deepest => @allowed[@allowed.size - 1]
  }

  has_no_own_timer = policy == :predictive and @depth == if_quiet and horizon < room
  if policy == :predictive and @depth != if_quiet {
    if now + horizon < @timer { @timer_names = ["(governor)"] }
    @timer = now + horizon
    @find_allowed(horizon, lightest_core)
  }

  @predicted = match policy {
    :predictive => @predict(@timer - now)
    :foresight => min(@timer, @interrupt) - now
    :lightest | :deepest => room
  }

  @start = now
  if policy is :predictive | :foresight { @depth = @best(@predicted) }
  if has_no_own_timer
      and 4 * @predicted < room
      and @allowed.any(other => @price(other, room) < @price(@depth, room)) {
    (@timer, @timer_names) = (now + 4 * @predicted, ["(governor)"])
    @find_allowed(4 * @predicted, lightest_core)
    @depth = @best(@predicted)
  }

  (@phase, @phase_ends) = (:entering, now + @costs().entry)
}

// Makes the changes of phase that are due now.
fn Unit.advance(edit self, now: Int, has_power: Bool) {
  if @phase == :entering and now == @phase_ends { @phase = :resting }
  if @phase == :resting and has_power and (now >= @interrupt or now + @costs().exit >= @timer) {
    (@phase, @phase_ends) = (:leaving, now + @costs().exit)
  }

  if @phase != :leaving or now < @phase_ends { return }
  @phase = :busy
  length = min(@timer, @interrupt) - @start
  best = @best(length)
  wasted = @price(@depth, length) - @price(best, length)
  @idle_energy[@depth] += @costs().transition
  @usages[@depth].visits += 1
  @usages[@depth].wasted += wasted
  if wasted > 0 and @depth > best { @usages[@depth].too_deep += 1 }
  if wasted > 0 and @depth < best { @usages[@depth].too_light += 1 }
  @learn(length, @interrupt < @timer)

  verdict: Verdict = if wasted == 0 {
    :right
  } else if @depth > best {
    :too_deep
  } else {
    :too_light
  }

  visit = Visit {
    depth: @depth,
    start: @start,
    asleep_at: @start + @costs().entry,
    leave_at: now - @costs().exit,
    ready_at: now,
  }

  @stretches.push(Stretch { visit, predicted: @predicted, length, verdict })
  tied = if @interrupt < @timer - @costs().exit { @interrupt_names } else { @timer_names }
  @causes.push(tied.sorted()[0])
}

fn Unit.spend(edit self, time: Int) {
  match @phase {
    :busy => @busy += time
    :resting => {
      @usages[@depth].resting += time
      @idle_energy[@depth] += time * @costs().power
    }
    :entering | :leaving => @usages[@depth].in_transition += time
  }
}

// The next time at which anything at all may happen to the unit.
fn Unit.next_change(self, now: Int) -> Int {
  var times: List<Int> = [@phase_ends, @timer - @costs().exit]
  if @phase == :busy { times.push(now + @backlog) }
  for next in @arrivals { times.push(next.at) }
  for task in @tasks { times.extend([task.start, task.until]) }
  least(times.filter(time => time > now))
}

fn least(times: [Int]) -> Int { times.min() else never_due }

fn Unit.limit_at(self, now: Int) -> Int {
  least(@tasks.filter(task => task.start <= now < task.until).map(task => Int(task.limit)))
}

fn Unit.next_arrival(self, now: Int, is_timer: Bool) -> Int {
  least(@arrivals.filter(next => next.at > now and next.is_timer == is_timer).map(next => next.at))
}

fn Unit.look_ahead(edit self, now: Int, end: Int) {
  @limit = @limit_at(now)
  @interrupt = @next_arrival(now, false)
  tightest = @tasks.filter(task => task.start <= now < task.until and task.limit == @limit)
  @timer = least([
    end,
    @next_arrival(now, true),
    least(@tasks.map(task => Int(task.start)).filter(start => start > now)),
    tightest.map(task => Int(task.until)).max() else never_due,
  ])

  @interrupt_names = @names_at(@interrupt, false)
  @timer_names = @names_at(@timer, true)
  if end == @timer { @timer_names.push("(end)") }
  for task in @tasks.filter(task => task.start == @timer) {
    @timer_names.push(name_of(task.source))
  }

  if tightest.all(task => task.until <= @timer) {
    for task in tightest.filter(task => task.until == @timer) {
      @timer_names.push(name_of(task.source))
    }
  }
}

fn Unit.names_at(self, time: Int, is_timer: Bool) -> List<Text> {
  @arrivals.filter(next => next.at == time and next.is_timer == is_timer).map(next => next.name)
}

fn Unit.is_asleep(self) -> Bool { @phase == :resting and @depth > 0 }

fn Unit.is_sleeper(self, now: Int) -> Bool {
  @phase is :entering | :resting
    and @depth > 0
    and now < @interrupt
    and now + @costs().exit < @timer
}

// Staying awake, and each of the cluster's states that no other core's pin rules out for this core.
fn rungs_shared_by(index: Int, cores: [Unit], cluster: Unit) -> List<Rung> {
  var rungs = copy cluster.rungs[1..]
  for other, unit in cores {
    pin = unit.pin else continue
    if other == index or cores[index].pin == pin { continue }
    if pin == 0 { rungs.clear() } else { rungs.retain(rung => rung.needs <= pin) }
  }

  [cluster.rungs[0]] + rungs
}

// Makes every change that's due now.
fn step(edit cores: [Unit], edit cluster: Unit, now: Int, end: Int, policy: Policy) {
  cluster.advance(now, true)
  for edit unit in cores { unit.advance(now, cluster.phase == :busy) }
  if now == end { return }

  for index in 0..cores.size {
    sleepers = cores.filter_map(other => if other.is_sleeper(now) {
      other.sleep_in(other.depth)
    } else {
      none
    })

    core_count = cores.size
    edit unit = cores[index]
    unit.backlog += unit.arrivals.filter(next => next.at == now).sum(next => next.work)
    if unit.phase == :busy and unit.backlog == 0 {
      (unit.core_count, unit.sleepers) = (core_count, sleepers)
      unit.look_ahead(now, end)
      unit.go_idle(now, policy, 0)
      unit.advance(now, true)
    }
  }

  if cluster.phase == :busy and cores.all(unit => unit.is_asleep()) {
    cluster.timer = least(cores.map(unit => unit.timer - unit.costs().exit))
    cluster.limit = least(cores.map(unit => unit.limit - unit.costs().exit))
    cluster.interrupt = least(cores.map(unit => unit.interrupt))
    cluster.timer_names = cores
      .filter(unit => unit.timer - unit.costs().exit == cluster.timer)
      .flat_map(unit => unit.timer_names)
    cluster.interrupt_names = cores.flat_map(unit => unit.names_at(cluster.interrupt, false))
    cluster.go_idle(now, policy, least(cores.map(unit => unit.depth)))
    cluster.advance(now, true)
  }
}

// The harms that must never happen, looked for without regard to how the states were chosen.
fn is_harmless(cores: [Unit], cluster: Unit, now: Int) -> Bool {
  (cluster.phase == :busy or cores.all(unit => unit.is_asleep()))
    and cores.all(
      unit => unit.phase == :busy or unit.arrivals.all(next => {
        is_waiting = unit.start < next.at <= now
        not is_waiting or (not next.is_timer and now - next.at < unit.limit_at(now))
      })
    )
}

// Draws amounts as small multiples of `scale`, often zero, so that there are many ties. If it's
// rough, they fall between the multiples too. Names are drawn apart from all else.
data Dice { rng: random.Rng, namer: random.Rng, scale: Int, is_rough: Bool, series_count: Int = 0 }

// These are in byte order, which is how the program numbers them.
const names: List<Text> = ["Z", "a", "a-9", "a_1", "interrupt", "task", "timer"]

pub fn name_of(source: Source) -> Text { names[source - first_source] }

fn Dice.source(edit self) -> Source { first_source + @namer.below(names.size) }

fn Dice.below(edit self, bound: Int) -> Int {
  @rng.below(bound) * @scale + if @is_rough { @rng.below(@scale) } else { 0 }
}

fn draw_rungs(edit dice: Dice, core_rungs: Int) -> List<Rung> {
  var rungs: List<Rung> = [Rung { costs: Costs { power: 12 } }]
  for depth in 1..=min(dice.rng.below(8), 3) {
    costs = Costs {
      power: 12 - 4 * depth + dice.rng.below(4),
      entry: dice.below(3 * depth),
      exit: dice.below(3 * depth),
      transition: dice.below(40 * depth * depth),
    }

    rungs.push(Rung { costs, needs: dice.rng.below(core_rungs) })
  }

  rungs
}

// Gives the unit a random workload, and returns the same for the program.
fn draw_load(edit dice: Dice, edit unit: Unit, end: Int) -> Load {
  var load = Load {}
  span = end / dice.scale
  for _ in 0..dice.rng.below(4) {
    start = dice.below(span)
    until = start + dice.scale + dice.below(span)
    load.tasks.push(Task { limit: dice.below(25), start, until, source: dice.source() })
  }

  unit.tasks = load.tasks
  for _ in 0..dice.rng.below(6) {
    is_timer = dice.rng.chance(0.4)
    latest = (span + 2).ceil_div(dice.rng.between(1, 4))
    first = Event { at: dice.below(latest), work: dice.below(8), source: dice.source() }
    edit schedule = if is_timer { load.timers } else { load.interrupts }
    var times: List<Int> = [first.at]
    if dice.rng.chance(0.5) {
      schedule.singles.push(first)
    } else {
      series = draw_series(edit dice, first, span)
      schedule.series.push(series)
      times = times_of(series, end)
    }

    for at in times.filter(time => time < end) {
      unit.arrivals.push(Arrival { at, work: first.work, is_timer, name: name_of(first.source) })
    }
  }

  load
}

fn draw_series(edit dice: Dice, first: Event, span: Int) -> Series {
  period = dice.scale + dice.below(120)
  until = match dice.rng.below(3) {
    0 => units.max_time
    1 => first.at + period * dice.rng.between(1, 6)  // Without jitter, this ties with an event.
    else => first.at + dice.scale + dice.below(span)
  }

  jitter = if dice.rng.chance(0.5) { dice.rng.below(period) } else { 0 }
  dice.series_count += 1
  Series { first, period, until, jitter, seed: dice.series_count - 1 }
}

fn times_of(series: Series, end: Int) -> List<Int> {
  var times = List<Int>(), at = Int(series.first.at), jitter = random.new(series.seed)
  while at < min(series.until, end) {
    times.push(at)
    at += series.period + jitter.between(-series.jitter, series.jitter)
  }

  times
}

fn Unit.new(rungs: [Rung]) -> Unit {
  Unit { rungs, idle_energy: List.filled(rungs.size, 0), usages: List.filled(rungs.size, Usage {}) }
}

fn to_ladder(rungs: [Rung]) -> Ladder {
  var ladder = Ladder(rungs[0].costs.power)
  for depth in 1..rungs.size {
    ladder.add("{depth}", rungs[depth].costs, rungs[depth].needs)
  }

  ladder
}

// A random chip and workload. The loads are what the program is given.
pub data Trial {
  scale: Int,
  end: Int,
  cores: List<Unit>,
  cluster: Unit,
  loads: List<Load>,
  given_pins: List<Pin> = [],
}

pub const busy_power = 20

pub fn Trial.draw(seed: u64, scale: Int) -> Trial {
  var dice = Dice {
    rng: random.new(seed),
    namer: random.new(~seed),
    scale,
    is_rough: seed % 2 == 1,
  }

  end = scale + dice.below(500)
  core_rungs = draw_rungs(edit dice, 1)
  cluster = Unit(draw_rungs(edit dice, core_rungs.size))
  var cores = List.filled(dice.rng.between(1, 3), Unit(core_rungs)), loads = List<Load>()
  for edit unit in cores { loads.push(draw_load(edit dice, edit unit, end)) }
  Trial { scale, end, cores, cluster, loads }
}

// The names that the workload's lines have, in byte order.
pub fn Trial.names(self) -> List<Text> {
  names.filter(name => @loads.any(load => {
    events = [load.timers, load.interrupts].flat_map(
      schedule => schedule.singles + schedule.series.map(series => series.first)
    )
    load.tasks.any(task => name_of(task.source) == name)
      or events.any(event => name_of(event.source) == name)
  }))
}

// The model loses these sources' tasks and arrivals, and the rest stay just where they were drawn.
// The loads are still whole.
pub fn Trial.without(self, left_out: [Text]) -> Trial {
  var trial = copy self
  for edit unit in trial.cores {
    unit.arrivals.retain(next => not left_out.has(next.name))
    unit.tasks.retain(task => not left_out.has(name_of(task.source)))
  }

  trial
}

// A pin that names no core covers them all.
pub data Pin { core: Int?, depth: Int }

// Draws one to three pins, which often cover the same core.
pub fn Trial.draw_pins(self, seed: u64) -> List<Pin> {
  var rng = random.new(seed +% 1)
  List.filled_by(rng.between(1, 3), _ => Pin {
    core: if rng.chance(0.3) { none } else { rng.below(@cores.size) },
    depth: rng.below(@cores[0].rungs.size),
  })
}

// Each core goes by the last of these that covers it.
pub fn Trial.pinned(self, pins: [Pin]) -> Trial {
  var trial = Trial { ..self, given_pins: pins }
  for index in 0..@cores.size {
    trial.cores[index].pin = pins.last_where(pin => pin.core is none or pin.core == index)?.depth
  }

  trial
}

// The pins as a run is given them.
pub fn Trial.pins(self) -> Pins {
  var depths = Map<Size, Size>()
  for index, unit in @cores {
    if unit.pin is some(depth) { depths[index] = depth }
  }

  Pins { depths }
}

pub fn Trial.workload(self) -> Workload { Workload { length: @end, loads: @loads } }

pub fn Trial.chip(self) -> Chip {
  Chip {
    busy_power,
    core_states: to_ladder(@cores[0].rungs),
    cluster_states: to_ladder(@cluster.rungs),
  }
}

// Returns the cores and then the cluster, as the run leaves them. At a scale of 1, it ticks through
// every microsecond. At any other, it passes over those in which nothing can change.
pub fn Trial.run(self, policy: Policy) -> List<Unit> {
  var cores = copy @cores, cluster = copy @cluster, now = 0
  for index, edit unit in cores { unit.cluster_rungs = rungs_shared_by(index, @cores, cluster) }
  while now < @end {
    step(edit cores, edit cluster, now, @end, policy)
    next = if @scale == 1 {
      now + 1
    } else {
      least(cores.map(unit => unit.next_change(now)) + [cluster.next_change(now), @end])
    }

    expect is_harmless(cores, cluster, next - 1)
    cluster.spend(next - now)
    for edit unit in cores {
      if unit.phase == :busy { unit.backlog -= next - now }
      unit.spend(next - now)
    }

    now = next
  }

  step(edit cores, edit cluster, @end, @end, policy)
  expect is_harmless(cores, cluster, @end)
  cores + [cluster]
}

fn Unit.wakeups(self, name: Str) -> Int {
  var count = 0
  for index, stretch in @stretches {
    if stretch.visit.depth > 0 and @causes[index] == name { count += 1 }
  }

  count
}

// What one cause did in a run that's over.
pub fn counts_of(modeled: [Unit], name: Str) -> Counts {
  var counts = Counts { cluster_wakeups: modeled[modeled.size - 1].wakeups(name) }
  for unit in modeled[..modeled.size - 1] {
    counts.core_wakeups += unit.wakeups(name)
    for next in unit.arrivals.filter(next => next.name == name) {
      counts.events += 1
      for stretch in unit.stretches {
        if not next.is_timer and stretch.visit.start < next.at < stretch.visit.ready_at {
          counts.longest_wait = max(counts.longest_wait, stretch.visit.ready_at - next.at)
        }
      }
    }
  }

  counts
}

fn compare(trial: Trial, policy: Policy) {
  modeled = trial.run(policy)
  cause_names: List<Text> = ["(end)", "(governor)"] + names
  var stretches = List.filled(modeled.size, List<Stretch>())
  var causes = List.filled(modeled.size, List<Text>())
  outcome = simulation.run(trial.chip(), trial.workload(), policy, (place, stretch, cause) => {
    row = if place is :core(index) { index } else { trial.cores.size }
    stretches[row].push(stretch)
    causes[row].push(cause_names[cause])
  }, trial.pins())

  expect stretches == modeled.map(unit => unit.stretches)
  expect causes == modeled.map(unit => unit.causes)
  expect (outcome.cores + [outcome.cluster]).map(account => (Int(account.busy), account.by_depth))
    == modeled.map(unit => (unit.busy, unit.usages))
  expect outcome.unfinished == modeled.sum(unit => unit.backlog)
  expect outcome.tally.by_cause[..cause_names.size]
    == cause_names.map(name => counts_of(modeled, name))
}

test "the simulation agrees with the model on short runs" (seed: u64, policy: Policy) {
  set_time_limit(120s)
  compare(Trial.draw(seed, 1), policy)
}

// Stretches last up to about a hundred times the scale, so these reach every bin, and then months.
test "the simulation agrees with the model on long runs" (seed: u64, policy: Policy) {
  set_time_limit(120s)
  for scale in [10, 100, 1000, 10_000, 20_000_000_000] { compare(Trial.draw(seed, scale), policy) }
}

test "the simulation agrees with the model when cores are pinned" (seed: u64, policy: Policy) {
  set_time_limit(120s)
  for scale in [1, 1000, 20_000_000_000] {
    trial = Trial.draw(seed, scale)
    compare(trial.pinned(trial.draw_pins(seed)), policy)
  }
}

// Core 0 has a steady burst of interrupts, and then a silence. Random runs are too short and too
// busy for the governor to set its timer at four times a prediction.
fn compare_on_burst(core_count: Size, core: Unit, cluster: Unit, period: Int, count: Int) {
  burst = Series { first: Event { at: 0, work: 0 }, period, until: count * period }
  var cores = List.filled(core_count, core), loads = List.filled(core_count, Load {})
  loads[0].interrupts.series.push(burst)
  cores[0].arrivals = times_of(burst, never_due).map(at => {
    Arrival { at, work: 0, is_timer: false, name: name_of(burst.first.source) }
  })

  compare(Trial { scale: 1000, end: 2 * burst.until, cores, cluster, loads }, :predictive)
}

test "the simulation agrees with the model after a burst in which a share keeps a core light" {
  set_time_limit(120s)
  core = Unit([
    Rung { costs: Costs { power: 45_000 } },
    Rung { costs: Costs { power: 3000, entry: 20, exit: 40, transition: 5_000_000 } },
    Rung { costs: Costs { power: 100, entry: 150, exit: 250, transition: 45_000_000 } },
  ])
  cluster = Unit([
    Rung { costs: Costs { power: 200_000 } },
    Rung { costs: Costs { power: 300, entry: 40, exit: 60, transition: 25_000_000 } },
  ])

  core_count = each(1, 2)
  for period in 12_000..26_000 by 500 { compare_on_burst(core_count, core, cluster, period, 60) }
}

test "the simulation agrees with the model after a burst that tips the cluster into a slow state" {
  set_time_limit(120s)
  core = Unit([Rung { costs: Costs { power: 50 } }, Rung { costs: Costs { power: 0 } }])
  cluster = Unit([
    Rung { costs: Costs { power: 20 } },
    Rung { costs: Costs { power: 18, entry: 9, exit: 1, transition: 72 } },
    Rung { costs: Costs { power: 9 } },
  ])

  for count in 10..120 by 2 { compare_on_burst(1, core, cluster, 2, count) }
}
