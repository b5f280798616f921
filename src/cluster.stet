// The cluster's side of a run. If every core has a plan and those plans overlap, the room that they
// leave is an idle stretch of the cluster.
import ./core { Core }
import ./domain { Domain, Plan, Stretch, plan_is_blind }
import ./ledger { Visit }
import ./room { Room, unlimited_depth }
import ./sharing { Neighbors }
import ./sources { Cause, cause_count, own_timer }
import ./states { Ladder, awake }
import ./units { Micros, max_time }

// Whether a core is asleep before the cluster's entry begins, and as deeply as its state needs.
spec fn is_asleep_for(depth: Int, asleep_at: Int, visit: Visit, cluster_states: Ladder) -> Bool {
  state = cluster_states.states.get(visit.depth) else return false
  depth != awake and depth >= state.needs and asleep_at <= visit.start
}

// Whether one of a core's visits has it asleep for the whole of this visit of the cluster's.
pub spec fn sleeps_through(core_visits: [Visit], visit: Visit, cluster_states: Ladder) -> Bool {
  core_visits.any(own => {
    is_asleep_for(own.depth, own.asleep_at, visit, cluster_states)
      and visit.ready_at <= own.leave_at
  })
}

// Whether all that the cluster has done so far suits this core.
pub spec fn goes_with(member: Core, cluster: Domain) -> Bool {
  opaque
  member.can_wait_for(cluster.ledger.clock)
    and every visit in cluster.ledger.visits { member.agenda.load.permits(cluster.ladder, visit) }
    and every visit in cluster.ledger.visits {
      sleeps_through(member.domain.ledger.visits, visit, cluster.ladder)
        or (member.plan is some(plan)
          and is_asleep_for(plan.depth, plan.asleep_at, visit, cluster.ladder))
    }
}

// Whether the core has chosen to sleep, and the room is within its plan.
spec fn suits(room: Room, member: Core) -> Bool {
  plan = member.plan else return false
  plan.depth != awake
    and room.lightest_core <= plan.depth
    and plan.asleep_at <= room.start
    and room.alarm <= plan.alarm
    and room.limit + plan.exit() <= plan.bounds.limit
}

// Whether each of the room's bounds is set by some core's plan, and so by no interrupt.
spec fn is_tight(room: Room, cores: [Core], not_before: Int) -> Bool {
  (room.start == not_before or cores.any(member => member.plan?.asleep_at == room.start))
    and (room.alarm == max_time or cores.any(member => member.plan?.alarm == room.alarm))
    and (room.limit == max_time
      or cores.any(
        member => member.plan is some(plan) and room.limit + plan.exit() == plan.bounds.limit
      ))
    and (room.lightest_core == unlimited_depth
      or cores.any(member => member.plan?.depth == room.lightest_core))
}

// Whether the core is asleep at this time, and no interrupt has come for it yet.
spec fn sleeps_at(member: Core, time: Int) -> Bool {
  plan = member.plan else return false
  plan.depth != awake and plan.asleep_at <= time < min(plan.alarm, member.agenda.interrupts.next_at)
}

// Whether this is the soonest of the cores' next interrupts.
spec fn is_next_interrupt(cores: [Core], time: Int) -> Bool {
  (time == max_time or cores.any(member => member.agenda.interrupts.next_at == time))
    and every member in cores { time <= member.agenda.interrupts.next_at }
}

// Returns the room that all of the cores leave, and their next interrupt. It's none unless there's
// a time at which they're all asleep.
fn find_room(cores: [Core], not_before: Micros) -> (Room, Micros)? {
  claim if result is some((room, interrupt)) {
    not_before <= room.start <= min(room.alarm, interrupt)
      and is_tight(room, cores, not_before)
      and is_next_interrupt(cores, interrupt)
      and every member in cores { suits(room, member) and sleeps_at(member, room.start) }
  } else {
    every time in not_before..max_time { cores.any(member => not sleeps_at(member, time)) }
  }

  var room = Room { start: not_before }, interrupt: Micros = max_time
  for at, member in cores {
    invariant room.start >= not_before and is_tight(room, cores, not_before)

    // The room only narrows, so it goes on suiting the cores that came before.
    invariant every seen in cores[..at] {
      suits(room, seen) and interrupt <= seen.agenda.interrupts.next_at
    }

    invariant at == 0 or room.start < min(room.alarm, interrupt)
    invariant interrupt == max_time
      or cores.any(other => other.agenda.interrupts.next_at == interrupt)

    plan = try member.plan
    if plan.depth == awake { return none }
    room = room.within(plan.room())
    interrupt = min(interrupt, member.agenda.interrupts.next_at)
    if room.start >= min(room.alarm, interrupt) { return none }
  }

  (room, interrupt)
}

// Takes the cluster through an idle stretch, if it has one before the next core wakes.
pub fn rest_cluster(edit cluster: Domain, cores: [Core]) -> (Stretch, Cause)? {
  proved require cores.size > 0, every member in cores { goes_with(member, cluster) }

  // Every core is asleep before the cluster's entry begins, and as deeply as its state needs.
  claim if result is some((stretch, _)) {
    every member in cores {
      member.plan is some(plan)
        and plan.depth != awake
        and plan.asleep_at <= stretch.visit.start
        and plan.depth >= cluster.ladder.states[stretch.visit.depth].needs
    }
  }

  // Every core can stay asleep until the cluster is back.
  claim if result is some((stretch, _)) { stretch.visit.ready_at == cluster.ledger.clock }
  claim every member in cores { goes_with(member, cluster) }
  claim cluster.ladder == old cluster.ladder and cluster.policy == old cluster.policy
  claim cluster.ledger.sleeps()
    == (old cluster).ledger.sleeps()
      + if result is some((stretch, _)) { Int(stretch.visit.depth != awake) } else { 0 }

  // Interrupts that are still to come don't decide whether the cluster rests, when, or in what
  // bounds.
  claim if result is none {
    every time in old cluster.ledger.clock..max_time {
      cores.any(member => not sleeps_at(member, time))
    }
  }

  claim before Domain.rest(chooser, _, _, _) { chooser.policy == old cluster.policy }
  claim before Domain.rest(_, plan, _, _) {
    any left: Room {
      is_tight(left, cores, old cluster.ledger.clock)
        and every member in cores { suits(left, member) }
        and plan.start == left.start
        and plan.given.until_timer == left.alarm - left.start
        and plan.given.limit == left.limit
        and plan.given.lightest_core == left.lightest_core
    }
  }

  // The cluster is woken by a real interrupt, and never ahead of one.
  claim before Domain.rest(_, _, woken_by, _) { is_next_interrupt(cores, woken_by) }

  (room, interrupt) = try find_room(cores, not_before: cluster.ledger.clock)
  cluster.stay_busy(room.start - cluster.ledger.clock)
  bounds = room.bounds()

  // The plan is given the next interrupt, but only foresight looks at it.
  proof plan_is_blind(cluster, bounds, interrupt, Neighbors {})
  chosen = cluster.plan(bounds, interrupt)
  stretch = cluster.rest(chosen, interrupt)
  prove every member in cores { member.agenda.load.permits(cluster.ladder, stretch.visit) }
  (stretch, cluster_cause(chosen, room, interrupt, cores))
}

// Every core's interrupts count for the cluster, and its timer is the first of their planned exits.
fn cluster_cause(chosen: Plan, room: Room, interrupt: Micros, cores: [Core]) -> Cause {
  var first = cause_count
  if chosen.is_cut_short_by(interrupt) {
    for member in cores {
      interrupts = member.agenda.interrupts
      if interrupts.next_at == interrupt { first = min(first, interrupts.next_due().cause) }
    }
  } else if chosen.timer() < room.alarm {
    first = own_timer
  } else {
    for member in cores {
      if member.plan?.alarm == room.alarm { first = min(first, member.timer_cause) }
    }
  }

  Cause.of(first) else panic("the interrupt and the room's alarm are each some core's")
}
