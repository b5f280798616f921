// A power domain is a core or the cluster. It plans each idle stretch, wakes from it, and learns.
import ./governor { Choice, Verdict, has_lowest_price }
import ./ledger { Ledger, Visit }
import ./predictor { Predictor }
import ./room { Room }
import ./sharing { Neighbors, Outlook }
import ./states { Bounds, Ladder, awake }
import ./units { Micros }

pub type Policy =
  | predictive  // go by the next timer and the history of interrupts
  | foresight   // know when the next interrupt will come
  | lightest    // always take the lightest sleep that's allowed
  | deepest     // always take the deepest sleep that's allowed

// The governor's decision for one idle stretch.
pub data Plan {
  start: Micros,
  bounds: Bounds,
  neighbors: Neighbors,  // as they were at the choice
  predicted: Micros,
  depth: Size,
  asleep_at: Micros,
  alarm: Micros,             // when the exit has to begin, to be over in time for the timer
  given: ProofOnly<Bounds>,  // the bounds before the governor set any timer of its own
}

pub fn Plan.timer(self) -> Int { @start + @bounds.until_timer }
pub fn Plan.exit(self) -> Int { @timer() - @alarm }

// What a core's plan leaves for the cluster.
pub fn Plan.room(self) -> Room {
  Room { start: @asleep_at, alarm: @alarm, limit: @bounds.limit - @exit(), lightest_core: @depth }
}

// An interrupt is a stretch's cause only if it comes before the planned exit would begin.
pub fn Plan.is_cut_short_by(self, interrupt: Micros) -> Bool { interrupt < @alarm }

// The rules for a choice, in terms of the state's own costs.
pub spec fn Plan.keeps_rules(self, ladder: Ladder) -> Bool {
  state = ladder.states.get(@depth) else return false
  state.costs.entry + state.costs.exit <= @bounds.limit
    and state.costs.pays_off(@bounds.until_timer, ladder.states[awake].costs.power)
    and state.needs <= @bounds.lightest_core
    and @asleep_at == @start + state.costs.entry
    and @alarm + state.costs.exit == @start + @bounds.until_timer
}

// An idle stretch that's over. Its length runs up to the timer or interrupt that ended it.
pub data Stretch { visit: Visit, predicted: Micros, length: Micros, verdict: Verdict }

pub type Domain {
  pub readonly ladder: Ladder,
  pub readonly ledger: Ledger,
  pub readonly policy: Policy,
  pub readonly pin: Size?,  // the depth that a core takes whenever that's allowed
  predictor: Predictor,
  shareable_states: Ladder?,  // those of the cluster's that a core may earn a share of
} where (pin else awake) < ladder.states.size
  // No stretch is empty, so no prediction is zero, and a timer that's set by one lets time pass.
  claim @predictor.has_no_empty_stretch()

pub fn Domain.new(
  ladder: Ladder,
  policy: Policy,
  take shareable_states: Ladder? = none,
  pin: Size? = none,
) -> Domain {
  Domain {
    ladder,
    ledger: Ledger(ladder.states.size),
    policy,
    pin,
    predictor: Predictor(),
    shareable_states,
  }
}

// The cluster itself earns no share, and so has no outlook.
fn Domain.outlook(self, neighbors: Neighbors) -> Outlook? {
  if @shareable_states is some(shareable_states) {
    Outlook { shareable_states, neighbors }
  } else {
    none
  }
}

pub fn Domain.stay_busy(edit self, length: Micros) { @ledger.add_busy(length) }

// Plans a stretch that begins now. Only foresight looks at the time of the next interrupt.
pub fn Domain.plan(
  self,
  bounds: Bounds,
  interrupt: Micros,
  neighbors: Neighbors = Neighbors {},
) -> Plan {
  proved require @ledger.clock + bounds.until_timer <= units.max_time, @ledger.clock <= interrupt
  claim never panics
  claim terminates
  claim Predictor.predict.calls.size <= 2
  claim result.predicted <= result.bounds.until_timer
  claim result.keeps_rules(@ladder)
  claim result.given == bounds and result.neighbors == neighbors
  claim result.start == @ledger.clock and result.bounds.limit == bounds.limit
  claim result.bounds.lightest_core == bounds.lightest_core
  claim min(bounds.until_timer, 1) <= result.bounds.until_timer <= bounds.until_timer
  claim if @can_take_pin(bounds) {
    result.depth == @pin and result.bounds == bounds and result.predicted == bounds.until_timer
  }

  // A governor that goes by price takes the best state for the length that it says it expects.
  claim if @policy is :predictive | :foresight and not @can_take_pin(bounds) {
    has_lowest_price(@ladder, result.bounds, result.depth, result.predicted, @outlook(neighbors))
  }

  // If no interrupt comes, the predictive governor doesn't stay long in the wrong state.
  claim if @policy == :predictive and not @can_take_pin(bounds) {
    if_quiet = @ladder.states[governor.cheapest(@ladder, bounds, bounds.until_timer)]
    has_lowest_price(@ladder, bounds, result.depth, bounds.until_timer, @outlook(neighbors))
      or result.bounds.until_timer <= 4 * max(result.predicted, if_quiet.beats_lighter)
  }

  start = @ledger.clock
  outlook = @outlook(neighbors)
  choice = match @policy {
    // A pin overrules any governor, but never a task's limit or the next timer.
    _ if @pin is some(depth) and bounds.allows(@ladder.states[depth]) =>
      Choice.by_timer(depth, bounds)
    :predictive => governor.choose_by_history(@ladder, bounds, @predictor, outlook)
    :foresight =>
      Choice.by_price(@ladder, bounds, min(bounds.until_timer, interrupt - start), outlook)
    :lightest => Choice.by_timer(governor.lightest(@ladder, bounds), bounds)
    :deepest => Choice.by_timer(governor.deepest(@ladder, bounds), bounds)
  }

  costs = @ladder.states[choice.depth].costs
  Plan {
    start,
    bounds: choice.bounds,
    neighbors,
    predicted: choice.predicted,
    depth: choice.depth,
    asleep_at: start + costs.entry,
    alarm: start + choice.bounds.until_timer - costs.exit,
    given: proof_only(bounds),
  }
}

// Whether there's a pin, and its state keeps the rules for a choice.
pub spec fn Domain.can_take_pin(self, bounds: Bounds) -> Bool {
  depth = @pin else return false
  state = @ladder.states[depth]
  state.costs.entry + state.costs.exit <= bounds.limit
    and state.costs.pays_off(bounds.until_timer, @ladder.states[awake].costs.power)
    and state.needs <= bounds.lightest_core
}

// Where a pin gives way, the choice is the one that the governor would make with no pin. README.md
// promises this. It compares two calls, so it has to be a lemma, which nothing needs to call.
pub proof fn governor_makes_other_choices(
  domain: Domain,
  bounds: Bounds,
  interrupt: Micros,
  neighbors: Neighbors,
) {
  require not domain.can_take_pin(bounds), domain.ledger.clock <= interrupt
  require domain.ledger.clock + bounds.until_timer <= units.max_time
  claim domain.plan(bounds, interrupt, neighbors)
    == Domain { ..domain, pin: none }.plan(bounds, interrupt, neighbors)
}

// Whether this is the plan that the governor would have made if no interrupt were ever to come.
pub spec fn Domain.chose_blind(self, plan: Plan) -> Bool {
  opaque
  @ledger.clock + plan.given.until_timer <= units.max_time
    and (@policy == :foresight or plan == @plan(plan.given, units.max_time, plan.neighbors))
}

// Only foresight's plan depends on when the next interrupt will come. `rest` requires this of every
// plan, and its callers prove it by this lemma.
pub proof fn plan_is_blind(
  domain: Domain,
  bounds: Bounds,
  interrupt: Micros,
  neighbors: Neighbors,
) {
  require domain.ledger.clock + bounds.until_timer <= units.max_time,
    domain.ledger.clock <= interrupt
  claim domain.chose_blind(domain.plan(bounds, interrupt, neighbors))
}

// Carries out a plan. The exit begins at the alarm or the interrupt, but has to wait for the entry
// to finish, and for a core's cluster to be back at `powered_at`.
pub fn Domain.rest(edit self, plan: Plan, interrupt: Micros, powered_at: Micros = 0) -> Stretch {
  // Every stretch of every domain comes through here, so these hold for the whole run.
  proved require plan.keeps_rules(@ladder), plan.start == @ledger.clock
  proved require plan.can_wait_for(powered_at, interrupt)
  proved require plan.bounds.until_timer > 0, plan.start < interrupt
  proved require @chose_blind(plan)

  // No exit begins early to meet an interrupt that hasn't come yet.
  claim result.visit.leave_at >= min(plan.alarm, interrupt)

  claim result.visit.ready_at <= plan.timer()
  claim result.visit.ready_at - interrupt <= plan.bounds.limit
  claim result.visit.leave_at >= powered_at and result.visit.asleep_at == plan.asleep_at
  claim result.visit.start == plan.start and result.visit.depth == plan.depth
  claim result.visit.ready_at == result.visit.leave_at + plan.exit()
  claim @ledger.clock == result.visit.ready_at
  claim @ledger.visits == old @ledger.visits + [result.visit]

  leave_at = max(min(plan.alarm, interrupt), max(plan.asleep_at, powered_at))
  visit = Visit {
    depth: plan.depth,
    start: plan.start,
    asleep_at: plan.asleep_at,
    leave_at,
    ready_at: leave_at + plan.exit(),
  }

  length: Micros = min(plan.timer(), interrupt) - plan.start
  hindsight = governor.judge(@ladder, plan.bounds, plan.depth, length, @outlook(plan.neighbors))
  @ledger.add_visit(visit, hindsight)
  if @policy == :predictive {
    @predictor.learn(length, if interrupt < plan.timer() { :interrupt } else { :timer })
  }

  Stretch { visit, predicted: plan.predicted, length, verdict: hindsight.verdict }
}

// An interrupt that comes after a stretch leaves no trace in it, or in what's learned from it.
// Nothing calls this. It's here to be proved, and isn't a lemma only because `rest` edits.
pub fn rest_ignores_later_interrupts(
  domain: Domain,
  plan: Plan,
  a: Micros,
  b: Micros,
  powered_at: Micros,
) -> ProofOnly<Bool> {
  proved require plan.keeps_rules(domain.ladder), plan.start == domain.ledger.clock
  proved require plan.can_wait_for(powered_at, min(a, b)), domain.chose_blind(plan)
  proved require plan.bounds.until_timer > 0, plan.start < min(a, b)
  claim result

  var first = copy domain, second = copy domain
  (stretch, other) = (first.rest(plan, a, powered_at), second.rest(plan, b, powered_at))
  proof_only(min(a, b) <= stretch.visit.ready_at or (stretch == other and identical(first, second)))
}

// Whether an exit that's held back until `powered_at` still meets the timer and the limit.
pub spec fn Plan.can_wait_for(self, powered_at: Int, interrupt: Int) -> Bool {
  powered_at <= @alarm and powered_at + @exit() - interrupt <= @bounds.limit
}
