// The runs that a report compares. They're made side by side, on all of the machine's processors.
import parallel
import ./domain { Policy }
import ./pins { Pins }
import ./report { Rerun, total_energy }
import ./simulation { Chip, Outcome, Workload }

// Returns the governor's outcome, and then foresight's. That run has no pins, so that the gap shows
// what they cost.
pub fn run_beside_foresight(
  chip: Chip,
  workload: Workload,
  policy: Policy,
  pins: Pins,
) -> (Outcome, Outcome) {
  runs: List<(Policy, Pins)> = [(policy, pins), (:foresight, Pins {})]
  var outcomes = parallel.map(runs, ((chosen, pinned)) => {
    simulation.run(chip, workload, chosen, (_, _, _) => {}, pinned)
  })

  ideal = outcomes.remove(1)
  (outcomes.remove(0), ideal)
}

// Makes one more run for each source, which leaves it out.
pub fn rerun_without_each(
  chip: Chip,
  workload: Workload,
  policy: Policy,
  pins: Pins,
) -> List<Rerun> {
  parallel.map(workload.names.keys(), source => {
    rest = workload.without(Set.of([source]))
    outcome = simulation.run(chip, rest, policy, (_, _, _) => {}, pins)
    Rerun { source, energy: total_energy(chip, outcome) }
  })
}
