// One core, which works off what its timers and interrupts bring, and idles in between.
import ./domain { Domain, Plan, Policy, Stretch, plan_is_blind }
import ./events { Feed, Schedule }
import ./ledger { Visit }
import ./limits { Limits, Task, Window }
import ./sharing { Neighbors }
import ./sources { Cause, Source, own_timer, run_end }
import ./states { Bounds, Ladder, awake }
import ./tally { Tally }
import ./units { Micros }

// One core's part of the workload.
pub data Load {
  tasks: List<Task> = [],
  timers: Schedule = Schedule {},
  interrupts: Schedule = Schedule {},
}

pub fn Load.leave_out(edit self, sources: Set<Source>) {
  claim @is_rest_of(old self, sources)

  @tasks.retain(task => not sources.has(task.source))
  @timers.leave_out(sources)
  @interrupts.leave_out(sources)
}

pub spec fn Load.is_rest_of(self, whole: Load, left_out: Set<Source>) -> Bool {
  @timers.is_rest_of(whole.timers, left_out)
    and @interrupts.is_rest_of(whole.interrupts, left_out)
    and every task: Task {
      @tasks.has(task) == (whole.tasks.has(task) and not left_out.has(task.source))
    }
}

// The rules that a core's load sets for a visit to a state, by the core or by its cluster. They
// name only the workload, the state's costs and the visit's times, and nothing the governor knew.
pub spec fn Load.permits(self, ladder: Ladder, visit: Visit) -> Bool {
  opaque
  state = ladder.states.get(visit.depth) else return false
  visit.asleep_at == visit.start + state.costs.entry
    and visit.ready_at == visit.leave_at + state.costs.exit
    and every task in @tasks {
      if task.start < visit.ready_at and visit.start < task.until {
        state.costs.entry + state.costs.exit <= task.limit and @waits_at_most(task.limit, visit)
      }
    }
    and every time: Int {
      if time > visit.start and @timers.has_event_at(time) {
        visit.ready_at <= time
          and state.costs.pays_off(time - visit.start, ladder.states[awake].costs.power)
      }
    }
}

// Whether no interrupt waits longer than this for the visit to end.
pub spec fn Load.waits_at_most(self, limit: Int, visit: Visit) -> Bool {
  every time: Int {
    if time > visit.start and @interrupts.has_event_at(time) { visit.ready_at - time <= limit }
  }
}

// Whether a stretch that begins at `start` is in the pinned state, or else that state is ruled out.
pub spec fn Load.honors(
  self,
  pin: Size?,
  ladder: Ladder,
  depth: Int,
  start: Int,
  end: Int,
) -> Bool {
  opaque
  pinned = pin else return true
  state = ladder.states.get(pinned) else return false
  depth == pinned
    or state.needs != awake  // Only the cluster's states need anything.
    or @tasks.any(task => task.start <= start < task.until and task.limit < state.costs.delay())
    or any time in start + 1..=end {
      (time == end or @may_wake_at(time))
        and not state.costs.pays_off(time - start, ladder.states[awake].costs.power)
    }
}

// Whether a timer is due at this time, or a task starts or ends.
spec fn Load.may_wake_at(self, time: Int) -> Bool {
  @timers.has_event_at(time) or @tasks.any(task => task.start == time or task.until == time)
}

// Between calls a core is idle. It has no plan until it has chosen, or at the end of the run.
pub type Core {
  pub readonly domain: Domain,
  pub readonly plan: Plan?,
  pub readonly agenda: Agenda,
  pub readonly timer_cause: Cause = run_end,                  // what set the plan's timer
  pub readonly last_turn_at: ProofOnly<Int> = proof_only(0),  // when it last chose or was woken
}
  claim @last_turn_at <= @turn_at()
  claim if @plan is none { @agenda.is_clear_at(@domain.ledger.clock) }
  claim if @plan is some(plan) {
    plan.start == @domain.ledger.clock and plan.keeps_rules(@domain.ladder) and @agenda.allows(plan)
  }
  claim if @plan is some(plan) {
    @domain.chose_blind(plan) and @agenda.gives(plan.given, plan.start)
  }
  claim every visit in @domain.ledger.visits { @agenda.load.permits(@domain.ladder, visit) }
  claim if @plan is some(plan) {
    @agenda.load.honors(@domain.pin, @domain.ladder, plan.depth, plan.start, @agenda.end())
  }
  claim every visit in @domain.ledger.visits {
    @agenda.load.honors(@domain.pin, @domain.ladder, visit.depth, visit.start, @agenda.end())
  }

// What's still to come.
pub type Agenda {
  pub readonly timers: Feed,
  pub readonly interrupts: Feed,
  pub readonly limits: Limits,
  pub readonly unfinished: i128 = 0,  // microseconds of work that didn't fit in the run
  pub readonly load: ProofOnly<Load>,
}
  claim @timers.end == @interrupts.end
  claim @timers.schedule == @load.timers and @interrupts.schedule == @load.interrupts
  claim is_permutation(@limits.tasks, @load.tasks)

pub fn Agenda.end(self) -> Micros { @timers.end }

// Whether the run ends at this time, or all the work that has come by then is done.
pub spec fn Agenda.is_clear_at(self, now: Int) -> Bool {
  now == @end()
    or (@timers.taken_until == now
      and now < @timers.next_at
      and @interrupts.taken_until == now
      and now < @interrupts.next_at)
}

// Whether a plan was made for the real next timer, and for every task that's current until then.
pub spec fn Agenda.allows(self, plan: Plan) -> Bool {
  plan.start < plan.timer() <= @timers.next_at
    and plan.start < @interrupts.next_at
    and @timers.taken_until == plan.start
    and @interrupts.taken_until == plan.start
    and limits.respects(@limits.tasks, plan.bounds.limit, plan.start, plan.timer())
}

// Whether these are the bounds that the timers and tasks give. Interrupts have no part in them.
pub spec fn Agenda.gives(self, bounds: Bounds, start: Int) -> Bool {
  bounds.lightest_core == 0 and any window: Window {
    window.is_for(@limits.tasks, start)
      and bounds.limit == window.limit
      and bounds.until_timer == min(@timers.next_at, window.until) - start
  }
}

// Works until nothing is due, or the run ends.
fn Agenda.work_until_idle(edit self, edit domain: Domain, edit tally: Tally) {
  proved require @timers.taken_until <= domain.ledger.clock,
    @interrupts.taken_until <= domain.ledger.clock
  claim @is_clear_at(domain.ledger.clock)
  claim domain.ledger.clock >= old domain.ledger.clock
    and domain.ledger.visits == old domain.ledger.visits
  claim domain.ladder == old domain.ladder and domain.policy == old domain.policy
  claim domain.pin == old domain.pin
  claim @load == old @load and @end() == old @end() and @limits.tasks == old @limits.tasks
  claim tally.wakeups() == (old tally).wakeups()

  woke_at = domain.ledger.clock
  loop {
    now = domain.ledger.clock
    work = @timers.take_due(now, event => tally.add_event(event, woke_at))
      + @interrupts.take_due(now, event => tally.add_event(event, woke_at))
    done = Int(min(work, i128(@end() - now)))
    @unfinished += work - done
    if done == 0 { return }
    domain.stay_busy(done)
  }
}

pub fn Core.new(
  ladder: Ladder,
  shareable_states: Ladder,
  policy: Policy,
  load: Load,
  end: Micros,
  edit tally: Tally,
  pin: Size? = none,
) -> Core {
  claim result.agenda.end() == end and result.agenda.load == load and result.last_turn_at == 0
  claim result.domain.ladder == ladder
    and result.domain.policy == policy
    and result.domain.pin == pin
  claim result.domain.ledger.visits.is_empty()
  claim tally.wakeups() == (old tally).wakeups()

  var domain = Domain(ladder, policy, shareable_states, pin)
  var agenda = Agenda {
    timers: Feed(load.timers, end),
    interrupts: Feed(load.interrupts, end),
    limits: Limits(load.tasks),
    load: proof_only(load),
  }

  agenda.work_until_idle(edit domain, edit tally)
  Core { domain, plan: none, agenda }
}

// A core that has finished comes after all others.
pub const no_turn = units.max_time + 1

// When the core will next choose, or be asked to wake by its alarm or an interrupt.
pub fn Core.turn_at(self) -> Int {
  if @plan is some(plan) { return min(plan.alarm, @agenda.interrupts.next_at) }
  if @domain.ledger.clock == @agenda.end() { no_turn } else { @domain.ledger.clock }
}

// Plans the idle stretch that begins now.
pub fn Core.choose(edit self, neighbors: Neighbors) {
  proved require @plan is none, @turn_at() != no_turn
  claim @plan is some(plan) and plan.neighbors == neighbors
  claim @last_turn_at == (old self).turn_at() and @domain == old @domain
  claim @agenda.end() == old @agenda.end() and @agenda.load == old @agenda.load

  // A change of limit counts as a timer, so that a task never starts on a core that's asleep.
  start = @domain.ledger.clock
  window = @agenda.limits.advance(start)
  until_timer = min(@agenda.timers.next_at, window.until) - start
  bounds = Bounds { until_timer, limit: window.limit }

  // The plan is given the next interrupt, but only foresight looks at it.
  proof plan_is_blind(@domain, bounds, @agenda.interrupts.next_at, neighbors)
  plan = @domain.plan(bounds, @agenda.interrupts.next_at, neighbors)
  timer = @agenda.timers.next_due().or_sooner(@agenda.limits.next_change())
  @timer_cause = if plan.timer() < timer.at { own_timer } else { timer.cause }
  @plan = plan
  @last_turn_at = proof_only(start)
}

// What the stretch that's planned will be charged to.
pub fn Core.cause(self) -> Cause {
  plan = @plan else panic("a core that has no plan isn't woken")
  interrupts = @agenda.interrupts
  if plan.is_cut_short_by(interrupts.next_at) { interrupts.next_due().cause } else { @timer_cause }
}

// Ends the idle stretch, and works until the next one. The cluster's clock says when it came back
// from its latest rest.
pub fn Core.wake(edit self, cluster: Domain, edit tally: Tally) -> Stretch {
  proved require @can_wait_for(cluster.ledger.clock)

  // No timer is late, and no interrupt waits longer than a task that's current meanwhile allows.
  claim result.visit.ready_at <= old @agenda.timers.next_at
  claim every task in @agenda.limits.tasks {
    if task.start < result.visit.ready_at and result.visit.start < task.until {
      result.visit.ready_at - old @agenda.interrupts.next_at <= task.limit
    }
  }

  // The core sleeps as it planned, and stays asleep until the cluster is back.
  claim old @plan is some(plan)
    and result.visit.depth == plan.depth
    and result.visit.asleep_at == plan.asleep_at
  claim result.visit.leave_at >= cluster.ledger.clock

  // It's woken by its plan's alarm or a real interrupt, and never ahead of one.
  claim before Domain.rest(_, followed, interrupt, _) {
    old @plan == followed and interrupt == old @agenda.interrupts.next_at
  }

  claim @can_wait_for(cluster.ledger.clock) and @last_turn_at == (old self).turn_at()
  claim @agenda.end() == old @agenda.end() and @agenda.load == old @agenda.load
  claim @domain.ladder == old @domain.ladder and @domain.policy == old @domain.policy
  claim @domain.pin == old @domain.pin
  claim @domain.ledger.visits == old @domain.ledger.visits + [result.visit]
  claim tally.wakeups() == (old tally).wakeups()

  plan = @plan else panic("a core that has no plan isn't woken")
  @last_turn_at = proof_only(@turn_at())
  stretch = @domain.rest(plan, @agenda.interrupts.next_at, powered_at: cluster.ledger.clock)
  @plan = none
  @agenda.work_until_idle(edit @domain, edit tally)
  stretch
}

pub spec fn Core.can_wait_for(self, powered_at: Int) -> Bool {
  plan = @plan else return powered_at <= @domain.ledger.clock
  plan.can_wait_for(powered_at, @agenda.interrupts.next_at)
}
