// Runs a workload on a cluster of cores, jumping from one choice or wakeup to the next.
//
// The cluster can't sleep while a core works, so a core that wakes runs straight on to its next
// idle stretch. There it waits for its turn to choose, since the other cores may wake or choose
// first. If every core has a plan and those plans overlap, the overlap is an idle stretch of the
// cluster.
import ./core { Core, Load, no_turn }
import ./domain { Domain, Plan, Policy, Stretch, plan_is_blind }
import ./ledger { Ledger, Visit }
import ./pins { Pins, lightest_other_pin }
import ./room { Room, unlimited_depth }
import ./sharing { Neighbors }
import ./sleepers { find_neighbors }
import ./sources { Cause, Source, cause_count, own_timer }
import ./states { Ladder, awake }
import ./tally { Tally }
import ./units { Micros, Microwatts, max_time }

pub data Chip { busy_power: Microwatts, core_states: Ladder, cluster_states: Ladder }

// There's a load for each of the chip's cores.
pub data Workload { length: Micros, loads: List<Load>, names: Map<Source, Text> = Map() }

// The sources that stay keep their numbers.
pub fn Workload.without(take self, sources: Set<Source>) -> Workload {
  claim result.length == old @length and result.loads.size == old @loads.size
  claim every index, load in result.loads { load.is_rest_of((old @loads)[index], sources) }

  for edit load in @loads { load.leave_out(sources) }
  @names.retain((source, _) => not sources.has(source))
  self
}

pub type Place = core(Size) | cluster

pub data Outcome {
  cores: List<Ledger>,
  cluster: Ledger,   // It's busy whenever some core isn't asleep.
  unfinished: i128,  // microseconds of work that didn't fit in the run
  tally: Tally,
}

// Passes each idle stretch and its cause to `observe`, in the order of the wakeups that end them.
pub fn run<E>(
  chip: Chip,
  workload: Workload,
  policy: Policy,
  observe: fn(Place, Stretch, Cause) fails E,
  pins: Pins = Map(),
) -> Outcome {
  claim if succeeds {
    result.cores.size == workload.loads.size
      and result.cluster.adds_up_to(workload.length)
      and every account in result.cores { account.adds_up_to(workload.length) }
  }

  // Every visit, by a core or by the cluster, keeps the rules about wakeup limits and timers.
  claim if succeeds {
    every index, load in workload.loads {
      every visit in result.cores[index].visits { load.permits(chip.core_states, visit) }
        and every visit in result.cluster.visits { load.permits(chip.cluster_states, visit) }
    }
  }

  // A pinned core takes its state in every stretch, unless a task's limit or a timer rules that
  // out.
  claim if succeeds {
    every index, load in workload.loads {
      every visit in result.cores[index].visits {
        load.honors(pins.get(index), chip.core_states, visit.depth, visit.start, workload.length)
      }
    }
  }

  // The cluster sleeps only while every core does.
  claim if succeeds {
    every visit in result.cluster.visits {
      every account in result.cores { sleeps_through(account.visits, visit, chip.cluster_states) }
    }
  }

  // Every wakeup is charged exactly once.
  claim if succeeds {
    result.tally.core_wakeups() == result.cores.sum(account => account.sleeps())
      and result.tally.cluster_wakeups() == result.cluster.sleeps()
  }

  // Only the governor that was asked for makes any choice that a pin doesn't.
  claim before Domain.rest(chooser, _, _, _) { chooser.policy == policy }

  // A core is told of the others only what `find_neighbors` finds as its stretch begins.
  claim before Core.choose(chooser, neighbors) {
    last find_neighbors(_, now) returned found and found == neighbors and now == chooser.turn_at()
  }

  var tally = Tally()
  var cores = start_cores(chip, workload, policy, pins, edit tally)
  var cluster = Domain(chip.cluster_states, policy)
  var turns = cores.map(member => member.turn_at())  // These are quicker to search than the cores.
  spec var latest = 0
  while next_turn(turns) is some(index) {
    invariant every member in cores { member.last_turn_at <= latest <= member.turn_at() }
    invariant turns.size == cores.size
      and every at, member in cores { turns[at] == member.turn_at() }
    invariant cluster.policy == policy and every member in cores { member.domain.policy == policy }
    invariant every at, member in cores {
      member.agenda.load == workload.loads[at]
        and member.agenda.end() == workload.length
        and member.domain.ladder == chip.core_states
        and member.domain.pin == pins.get(at)
    }

    invariant every member in cores { goes_with(member, cluster) }
    invariant tally.core_wakeups() == cores.sum(member => member.domain.ledger.sleeps())
    invariant tally.cluster_wakeups() == cluster.ledger.sleeps()

    spec latest = turns[index]
    if cores[index].plan is none {
      cores[index].choose(find_neighbors(cores, now: turns[index]))
    } else {
      // The cluster may wake to choose again, so it can have several stretches in a row.
      while rest_cluster(edit cluster, cores) is some((stretch, cause)) {
        tally.add_cluster_visit(stretch.visit, cause)
        observe(:cluster, stretch, cause)
      }

      cause = cores[index].cause()
      stretch = wake_core(edit cores[index], cluster, edit tally)
      tally.add_core_visit(stretch.visit, cause)
      observe(:core(index), stretch, cause)
    }

    turns[index] = cores[index].turn_at()
  }

  cluster.stay_busy(workload.length - cluster.ledger.clock)
  Outcome {
    cores: cores.map(member => member.domain.ledger),
    cluster: cluster.ledger,
    unfinished: cores.sum(member => member.agenda.unfinished),
    tally,
  }
}

fn start_cores(
  chip: Chip,
  workload: Workload,
  policy: Policy,
  pins: Pins,
  edit tally: Tally,
) -> List<Core> {
  claim result.size == workload.loads.size and every at, member in result {
    member.agenda.load == workload.loads[at]
      and member.agenda.end() == workload.length
      and member.domain.ladder == chip.core_states
      and member.domain.policy == policy
      and member.domain.pin == pins.get(at)
      and member.last_turn_at == 0
      and member.domain.ledger.sleeps() == 0
  }

  claim tally.wakeups() == (old tally).wakeups()

  pinned_depths = Set.of(pins.values())
  var cores = List<Core>()
  for index, load in workload.loads {
    pin = pins.get(index)

    // A core earns no share of a state that another's pin rules out, even while that pin gives way.
    shared_states = if lightest_other_pin(pinned_depths, pin) is some(depth) {
      chip.cluster_states.reachable(depth)
    } else {
      chip.cluster_states
    }

    cores.push(
      Core(chip.core_states, shared_states, policy, load, workload.length, edit tally, pin)
    )
  }

  cores
}

// Whether a core is asleep before the cluster's entry begins, and as deeply as its state needs.
spec fn is_asleep_for(depth: Int, asleep_at: Int, visit: Visit, cluster_states: Ladder) -> Bool {
  state = cluster_states.states.get(visit.depth) else return false
  depth != awake and depth >= state.needs and asleep_at <= visit.start
}

// Whether one of a core's visits has it asleep for the whole of this visit of the cluster's.
spec fn sleeps_through(core_visits: [Visit], visit: Visit, cluster_states: Ladder) -> Bool {
  core_visits.any(own => {
    is_asleep_for(own.depth, own.asleep_at, visit, cluster_states)
      and visit.ready_at <= own.leave_at
  })
}

// Whether all that the cluster has done so far suits this core.
spec fn goes_with(member: Core, cluster: Domain) -> Bool {
  opaque
  member.can_wait_for(cluster.ledger.clock)
    and every visit in cluster.ledger.visits { member.agenda.load.permits(cluster.ladder, visit) }
    and every visit in cluster.ledger.visits {
      sleeps_through(member.domain.ledger.visits, visit, cluster.ladder)
        or (member.plan is some(plan)
          and is_asleep_for(plan.depth, plan.asleep_at, visit, cluster.ladder))
    }
}

fn wake_core(edit member: Core, cluster: Domain, edit tally: Tally) -> Stretch {
  proved require goes_with(member, cluster)
  claim goes_with(member, cluster) and member.last_turn_at == (old member).turn_at()
  claim member.agenda.load == old member.agenda.load
    and member.agenda.end() == old member.agenda.end()
  claim member.domain.ladder == old member.domain.ladder
    and member.domain.policy == old member.domain.policy
    and member.domain.pin == old member.domain.pin
  claim before Domain.rest(chooser, _, _, _) { chooser.policy == old member.domain.policy }
  claim member.domain.ledger.sleeps()
    == (old member).domain.ledger.sleeps() + Int(result.visit.depth != awake)
  claim tally.wakeups() == (old tally).wakeups()

  member.wake(cluster, edit tally)
}

// Cores whose turns come in the same microsecond take them in order of number.
fn next_turn(turns: [Int]) -> Size? {
  claim (result is none) == every turn in turns { turn >= no_turn }
  claim if result is some(index) {
    index < turns.size and turns[index] < no_turn and every turn in turns { turns[index] <= turn }
  }

  var first: Size? = none, earliest = no_turn
  for index, turn in turns {
    invariant if first is none { earliest == no_turn }
    invariant if first is some(found) { found < turns.size and turns[found] == earliest < no_turn }

    // No turn so far comes sooner.
    invariant every seen in turns[..index] { earliest <= seen }

    if turn < earliest { (first, earliest) = (index, turn) }
  }

  first
}

// Whether the core has chosen to sleep, and the room is within its plan.
spec fn suits(room: Room, member: Core) -> Bool {
  plan = member.plan else return false
  plan.depth != awake
    and room.lightest_core <= plan.depth
    and plan.asleep_at <= room.start
    and room.alarm <= plan.alarm
    and room.limit + plan.exit() <= plan.bounds.limit
}

// Whether each of the room's bounds is set by some core's plan, and so by no interrupt.
spec fn is_tight(room: Room, cores: [Core], not_before: Int) -> Bool {
  (room.start == not_before or cores.any(member => member.plan?.asleep_at == room.start))
    and (room.alarm == max_time or cores.any(member => member.plan?.alarm == room.alarm))
    and (room.limit == max_time
      or cores.any(
        member => member.plan is some(plan) and room.limit + plan.exit() == plan.bounds.limit
      ))
    and (room.lightest_core == unlimited_depth
      or cores.any(member => member.plan?.depth == room.lightest_core))
}

// Whether the core is asleep at this time, and no interrupt has come for it yet.
spec fn sleeps_at(member: Core, time: Int) -> Bool {
  plan = member.plan else return false
  plan.depth != awake and plan.asleep_at <= time < min(plan.alarm, member.agenda.interrupts.next_at)
}

// Whether this is the soonest of the cores' next interrupts.
spec fn is_next_interrupt(cores: [Core], time: Int) -> Bool {
  (time == max_time or cores.any(member => member.agenda.interrupts.next_at == time))
    and every member in cores { time <= member.agenda.interrupts.next_at }
}

// Returns the room that all of the cores leave, and their next interrupt. It's none unless there's
// a time at which they're all asleep.
fn find_room(cores: [Core], not_before: Micros) -> (Room, Micros)? {
  claim if result is some((room, interrupt)) {
    not_before <= room.start <= min(room.alarm, interrupt)
      and is_tight(room, cores, not_before)
      and is_next_interrupt(cores, interrupt)
      and every member in cores { suits(room, member) and sleeps_at(member, room.start) }
  } else {
    every time in not_before..max_time { cores.any(member => not sleeps_at(member, time)) }
  }

  var room = Room { start: not_before }, interrupt: Micros = max_time
  for at, member in cores {
    invariant room.start >= not_before and is_tight(room, cores, not_before)

    // The room only narrows, so it goes on suiting the cores that came before.
    invariant every seen in cores[..at] {
      suits(room, seen) and interrupt <= seen.agenda.interrupts.next_at
    }

    invariant at == 0 or room.start < min(room.alarm, interrupt)
    invariant interrupt == max_time
      or cores.any(other => other.agenda.interrupts.next_at == interrupt)

    plan = try member.plan
    if plan.depth == awake { return none }
    room = room.within(plan.room())
    interrupt = min(interrupt, member.agenda.interrupts.next_at)
    if room.start >= min(room.alarm, interrupt) { return none }
  }

  (room, interrupt)
}

// Takes the cluster through an idle stretch, if it has one before the next core wakes.
fn rest_cluster(edit cluster: Domain, cores: [Core]) -> (Stretch, Cause)? {
  proved require cores.size > 0, every member in cores { goes_with(member, cluster) }

  // Every core is asleep before the cluster's entry begins, and as deeply as its state needs.
  claim if result is some((stretch, _)) {
    every member in cores {
      member.plan is some(plan)
        and plan.depth != awake
        and plan.asleep_at <= stretch.visit.start
        and plan.depth >= cluster.ladder.states[stretch.visit.depth].needs
    }
  }

  // Every core can stay asleep until the cluster is back.
  claim if result is some((stretch, _)) { stretch.visit.ready_at == cluster.ledger.clock }
  claim every member in cores { goes_with(member, cluster) }
  claim cluster.ladder == old cluster.ladder and cluster.policy == old cluster.policy
  claim cluster.ledger.sleeps()
    == (old cluster).ledger.sleeps()
      + if result is some((stretch, _)) { Int(stretch.visit.depth != awake) } else { 0 }

  // Interrupts that are still to come don't decide whether the cluster rests, when, or in what
  // bounds.
  claim if result is none {
    every time in old cluster.ledger.clock..max_time {
      cores.any(member => not sleeps_at(member, time))
    }
  }

  claim before Domain.rest(chooser, _, _, _) { chooser.policy == old cluster.policy }
  claim before Domain.rest(_, plan, _, _) {
    any left: Room {
      is_tight(left, cores, old cluster.ledger.clock)
        and every member in cores { suits(left, member) }
        and plan.start == left.start
        and plan.given.until_timer == left.alarm - left.start
        and plan.given.limit == left.limit
        and plan.given.lightest_core == left.lightest_core
    }
  }

  // The cluster is woken by a real interrupt, and never ahead of one.
  claim before Domain.rest(_, _, woken_by, _) { is_next_interrupt(cores, woken_by) }

  (room, interrupt) = try find_room(cores, not_before: cluster.ledger.clock)
  cluster.stay_busy(room.start - cluster.ledger.clock)
  bounds = room.bounds()

  // The plan is given the next interrupt, but only foresight looks at it.
  proof plan_is_blind(cluster, bounds, interrupt, Neighbors {})
  chosen = cluster.plan(bounds, interrupt)
  stretch = cluster.rest(chosen, interrupt)
  prove every member in cores { member.agenda.load.permits(cluster.ladder, stretch.visit) }
  (stretch, cluster_cause(chosen, room, interrupt, cores))
}

// Every core's interrupts count for the cluster, and its timer is the first of their planned exits.
fn cluster_cause(chosen: Plan, room: Room, interrupt: Micros, cores: [Core]) -> Cause {
  var first = cause_count
  if chosen.is_cut_short_by(interrupt) {
    for member in cores {
      interrupts = member.agenda.interrupts
      if interrupts.next_at == interrupt { first = min(first, interrupts.next_due().cause) }
    }
  } else if chosen.timer() < room.alarm {
    first = own_timer
  } else {
    for member in cores {
      if member.plan?.alarm == room.alarm { first = min(first, member.timer_cause) }
    }
  }

  Cause.of(first) else panic("the interrupt and the room's alarm are each some core's")
}
