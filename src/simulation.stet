// Runs a workload on a cluster of cores, jumping from one choice or wakeup to the next.
//
// The cluster can't sleep while a core works, so a core that wakes runs straight on to its next
// idle stretch. There it waits for its turn to choose, since the other cores may wake or choose
// first. Before any core wakes, the cluster takes whatever rest the cores' plans have left it.
import ./cluster { goes_with, rest_cluster, sleeps_through }
import ./core { Core, Load, no_turn }
import ./domain { Domain, Policy, Stretch }
import ./ledger { Ledger }
import ./pins { Pins }
import ./sleepers { find_neighbors }
import ./sources { Cause, Source }
import ./states { Ladder, awake }
import ./tally { Tally }
import ./units { Micros, Microwatts }

pub data Chip { busy_power: Microwatts, core_states: Ladder, cluster_states: Ladder }

// There's a load for each of the chip's cores.
pub data Workload { length: Micros, loads: List<Load>, names: Map<Source, Text> = Map() }

// The sources that stay keep their numbers.
pub fn Workload.without(take self, sources: Set<Source>) -> Workload {
  claim result.length == old @length and result.loads.size == old @loads.size
  claim every index, load in result.loads { load.is_rest_of((old @loads)[index], sources) }

  for edit load in @loads { load.leave_out(sources) }
  @names.retain((source, _) => not sources.has(source))
  self
}

pub type Place = core(Size) | cluster

pub data Outcome {
  cores: List<Ledger>,
  cluster: Ledger,   // It's busy whenever some core isn't asleep.
  unfinished: i128,  // microseconds of work that didn't fit in the run
  tally: Tally,
}

// Passes each idle stretch and its cause to `observe`, in the order of the wakeups that end them.
pub fn run<E>(
  chip: Chip,
  workload: Workload,
  policy: Policy,
  observe: fn(Place, Stretch, Cause) fails E,
  pins: Pins = Pins {},
) -> Outcome {
  claim if succeeds {
    result.cores.size == workload.loads.size
      and result.cluster.adds_up_to(workload.length)
      and every account in result.cores { account.adds_up_to(workload.length) }
  }

  // Every visit, by a core or by the cluster, keeps the rules about wakeup limits and timers.
  claim if succeeds {
    every index, load in workload.loads {
      every visit in result.cores[index].visits { load.permits(chip.core_states, visit) }
        and every visit in result.cluster.visits { load.permits(chip.cluster_states, visit) }
    }
  }

  // A pinned core takes its state in every stretch, unless a task's limit or a timer rules that
  // out.
  claim if succeeds {
    every index, load in workload.loads {
      every visit in result.cores[index].visits {
        load.honors(
          pins.depths.get(index),
          chip.core_states,
          visit.depth,
          visit.start,
          workload.length,
        )
      }
    }
  }

  // The cluster sleeps only while every core does.
  claim if succeeds {
    every visit in result.cluster.visits {
      every account in result.cores { sleeps_through(account.visits, visit, chip.cluster_states) }
    }
  }

  // Every wakeup is charged exactly once.
  claim if succeeds {
    result.tally.core_wakeups() == result.cores.sum(account => account.sleeps())
      and result.tally.cluster_wakeups() == result.cluster.sleeps()
  }

  // Only the governor that was asked for makes any choice that a pin doesn't.
  claim before Domain.rest(chooser, _, _, _) { chooser.policy == policy }

  // A core is told of the others only what `find_neighbors` finds as its stretch begins.
  claim before Core.choose(chooser, neighbors) {
    last find_neighbors(_, now) returned found and found == neighbors and now == chooser.turn_at()
  }

  var tally = Tally()
  var cores = start_cores(chip, workload, policy, pins, edit tally)
  var cluster = Domain(chip.cluster_states, policy)
  var turns = cores.map(member => member.turn_at())  // These are quicker to search than the cores.
  spec var latest = 0
  while next_turn(turns) is some(index) {
    invariant every member in cores { member.last_turn_at <= latest <= member.turn_at() }
    invariant turns.size == cores.size
      and every at, member in cores { turns[at] == member.turn_at() }
    invariant cluster.policy == policy and every member in cores { member.domain.policy == policy }
    invariant every at, member in cores {
      member.agenda.load == workload.loads[at]
        and member.agenda.end() == workload.length
        and member.domain.ladder == chip.core_states
        and member.domain.pin == pins.depths.get(at)
    }

    invariant every member in cores { goes_with(member, cluster) }
    invariant tally.core_wakeups() == cores.sum(member => member.domain.ledger.sleeps())
    invariant tally.cluster_wakeups() == cluster.ledger.sleeps()

    spec latest = turns[index]
    if cores[index].plan is none {
      cores[index].choose(find_neighbors(cores, now: turns[index]))
    } else {
      // The cluster may wake to choose again, so it can have several stretches in a row.
      while rest_cluster(edit cluster, cores) is some((stretch, cause)) {
        tally.add_cluster_visit(stretch.visit, cause)
        observe(:cluster, stretch, cause)
      }

      cause = cores[index].cause()
      stretch = wake_core(edit cores[index], cluster, edit tally)
      tally.add_core_visit(stretch.visit, cause)
      observe(:core(index), stretch, cause)
    }

    turns[index] = cores[index].turn_at()
  }

  cluster.stay_busy(workload.length - cluster.ledger.clock)
  Outcome {
    cores: cores.map(member => member.domain.ledger),
    cluster: cluster.ledger,
    unfinished: cores.sum(member => member.agenda.unfinished),
    tally,
  }
}

fn start_cores(
  chip: Chip,
  workload: Workload,
  policy: Policy,
  pins: Pins,
  edit tally: Tally,
) -> List<Core> {
  claim result.size == workload.loads.size and every at, member in result {
    member.agenda.load == workload.loads[at]
      and member.agenda.end() == workload.length
      and member.domain.ladder == chip.core_states
      and member.domain.policy == policy
      and member.domain.pin == pins.depths.get(at)
      and member.last_turn_at == 0
      and member.domain.ledger.sleeps() == 0
  }

  claim tally.wakeups() == (old tally).wakeups()

  shareable = pins.shareable_states(chip.cluster_states, workload.loads.size)
  var cores = List<Core>()
  for index, load in workload.loads {
    pin = pins.depths.get(index)
    cores.push(
      Core(chip.core_states, shareable[index], policy, load, workload.length, edit tally, pin)
    )
  }

  cores
}

// This is here for the proof of `run`. It turns what `Core.wake` claims into `goes_with` and a
// count of sleeps, for one core. If `run` calls `Core.wake` itself, the prover has to do that
// within the whole list of cores, and gives up.
fn wake_core(edit member: Core, cluster: Domain, edit tally: Tally) -> Stretch {
  proved require goes_with(member, cluster)
  claim goes_with(member, cluster) and member.last_turn_at == (old member).turn_at()
  claim member.agenda.load == old member.agenda.load
    and member.agenda.end() == old member.agenda.end()
  claim member.domain.ladder == old member.domain.ladder
    and member.domain.policy == old member.domain.policy
    and member.domain.pin == old member.domain.pin
  claim before Domain.rest(chooser, _, _, _) { chooser.policy == old member.domain.policy }
  claim member.domain.ledger.sleeps()
    == (old member).domain.ledger.sleeps() + Int(result.visit.depth != awake)
  claim tally.wakeups() == (old tally).wakeups()

  member.wake(cluster, edit tally)
}

// Cores whose turns come in the same microsecond take them in order of number.
fn next_turn(turns: [Int]) -> Size? {
  claim (result is none) == every turn in turns { turn >= no_turn }
  claim if result is some(index) {
    index < turns.size and turns[index] < no_turn and every turn in turns { turns[index] <= turn }
  }

  var first: Size? = none, earliest = no_turn
  for index, turn in turns {
    invariant if first is none { earliest == no_turn }
    invariant if first is some(found) { found < turns.size and turns[found] == earliest < no_turn }

    // No turn so far comes sooner.
    invariant every seen in turns[..index] { earliest <= seen }

    if turn < earliest { (first, earliest) = (index, turn) }
  }

  first
}
