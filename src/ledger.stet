// Accounts for every microsecond of one core, or of the cluster.
import ./governor { Hindsight }
import ./states { Costs, awake }
import ./units { Micros }

// One visit to a state. The entry lasts until `asleep_at`, and the exit begins at `leave_at`.
pub data Visit { depth: Size, start: Micros, asleep_at: Micros, leave_at: Micros, ready_at: Micros }
  where start <= asleep_at <= leave_at <= ready_at

// The totals for one state.
pub data Usage {
  visits: Int = 0,
  resting: Micros = 0,
  in_transition: Micros = 0,
  too_deep: Int = 0,
  too_light: Int = 0,
  wasted: i128 = 0,  // the picojoules that those mistakes cost
}

pub fn Usage.energy(self, costs: Costs) -> i128 {
  i128(@visits) * costs.transition + i128(@resting) * costs.power
}

pub type Ledger {
  pub readonly clock: Micros = 0,
  pub readonly busy: Micros = 0,
  pub readonly by_depth: List<Usage>,
  pub readonly visits: ProofOnly<List<Visit>> = proof_only([]),  // so that claims can cover a run
}
  claim @busy + idle_time(@by_depth) == @clock
  claim every visit in @visits { visit.depth < @by_depth.size and visit.ready_at <= @clock }
  claim every depth, usage in @by_depth { usage.sums_up(@visits, depth) }
  claim @sleeps() == @by_depth.sum(usage => usage.visits) - (@by_depth.get(awake)?.visits else 0)

// Whether these are the totals of the visits to one state.
spec fn Usage.sums_up(self, visits: [Visit], depth: Int) -> Bool {
  @visits == visits.count(visit => visit.depth == depth)
    and @resting == visits.sum(visit => if visit.depth == depth {
      visit.leave_at - visit.asleep_at
    } else {
      0
    })
}

spec fn idle_time(by_depth: [Usage]) -> Int {
  by_depth.sum(usage => usage.resting + usage.in_transition)
}

// How many visits there have been to any state but `awake`.
pub spec fn Ledger.sleeps(self) -> Int { @visits.count(visit => visit.depth != awake) }

pub spec fn Ledger.adds_up_to(self, length: Int) -> Bool { @busy + idle_time(@by_depth) == length }

pub fn Ledger.new(state_count: Size) -> Ledger {
  Ledger { by_depth: List.filled(state_count, Usage {}) }
}

pub fn Ledger.add_busy(edit self, length: Micros) {
  @busy += length
  @clock += length
}

pub fn Ledger.add_visit(edit self, visit: Visit, hindsight: Hindsight) {
  // No time is skipped, and none is counted twice.
  proved require visit.start == @clock

  edit usage = @by_depth[visit.depth]
  usage.visits += 1
  usage.resting += visit.leave_at - visit.asleep_at
  usage.in_transition += (visit.asleep_at - visit.start) + (visit.ready_at - visit.leave_at)
  usage.too_deep += Int(hindsight.verdict == :too_deep)
  usage.too_light += Int(hindsight.verdict == :too_light)
  usage.wasted += hindsight.wasted
  @clock = visit.ready_at
  @visits = proof_only(@visits + [visit])
}
