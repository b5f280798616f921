// Counts what each cause does in a run, over all the cores and the cluster.
import ./events { Event }
import ./ledger { Visit }
import ./sources { Cause, cause_count }
import ./states { awake }
import ./units { Micros }

pub data Counts {
  events: Int = 0,
  core_wakeups: Int = 0,
  cluster_wakeups: Int = 0,
  longest_wait: Micros = 0,  // from an interrupt until its core had left its state
}

pub type Tally { pub readonly by_cause: List<Counts> } where by_cause.size == cause_count

pub spec fn Tally.core_wakeups(self) -> Int { @by_cause.sum(counts => counts.core_wakeups) }
pub spec fn Tally.cluster_wakeups(self) -> Int { @by_cause.sum(counts => counts.cluster_wakeups) }

// The totals of the two columns.
pub spec fn Tally.wakeups(self) -> (Int, Int) { (@core_wakeups(), @cluster_wakeups()) }

pub fn Tally.new() -> Tally {
  claim result.wakeups() == (0, 0)

  Tally { by_cause: List.filled(cause_count, Counts {}) }
}

// `woke_at` is when the event's core last left a state. That's never after a timer, and an event
// that comes later can only wait behind work, which doesn't count.
pub fn Tally.add_event(edit self, event: Event, woke_at: Micros) {
  claim @wakeups() == (old self).wakeups()

  edit counts = @by_cause[event.source]
  counts.events += 1
  counts.longest_wait = max(counts.longest_wait, woke_at - event.at)
}

pub fn Tally.add_core_visit(edit self, visit: Visit, cause: Cause) {
  claim @core_wakeups() == (old self).core_wakeups() + Int(visit.depth != awake)
  claim @cluster_wakeups() == (old self).cluster_wakeups()

  if visit.depth != awake { @by_cause[cause].core_wakeups += 1 }
}

pub fn Tally.add_cluster_visit(edit self, visit: Visit, cause: Cause) {
  claim @cluster_wakeups() == (old self).cluster_wakeups() + Int(visit.depth != awake)
  claim @core_wakeups() == (old self).core_wakeups()

  if visit.depth != awake { @by_cause[cause].cluster_wakeups += 1 }
}
