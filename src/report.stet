// Puts the outcome of a run into words and tables.
import unicode
import ./domain { Policy, Stretch }
import ./ledger { Ledger, Usage }
import ./pins { Pins }
import ./simulation { Chip, Outcome, Place, Workload }
import ./sources { Cause, Source, own_timer, run_end }
import ./states { Ladder, awake }
import ./units { Micros, Microwatts }

// A ledger, with what's needed to price it.
data Account { name: Text, ledger: Ledger, ladder: Ladder, busy_power: Microwatts }

fn accounts(chip: Chip, outcome: Outcome) -> List<Account> {
  cores = List.filled_by(outcome.cores.size, index => {
    Account {
      name: "Core {index}",
      ledger: outcome.cores[index],
      ladder: chip.core_states,
      busy_power: chip.busy_power,
    }
  })

  busy_power = chip.cluster_states.states[awake].costs.power
  cores + [
    Account { name: "Cluster", ledger: outcome.cluster, ladder: chip.cluster_states, busy_power },
  ]
}

fn Account.busy_energy(self) -> i128 { i128(@ledger.busy) * @busy_power }

fn Account.energy(self) -> i128 {
  var total = @busy_energy()
  for depth, usage in @ledger.by_depth { total += usage.energy(@ladder.states[depth].costs) }
  total
}

pub fn total_energy(chip: Chip, outcome: Outcome) -> i128 {
  accounts(chip, outcome).sum(account => account.energy())
}

fn percent(part: i128, whole: i128) -> Text {
  if whole == 0 { "" } else { " ({units.ratio(100 * part, whole, 1)}%)" }
}

// The summary's rows about pins. The governor chooses for a pinned core only when the pin's state
// isn't allowed, so the pin gave way in just the visits to other states.
fn pin_rows(pins: Pins, outcome: Outcome) -> List<List<Text>> {
  if pins.given.is_empty() { return [] }
  var choices = 0, gave_way = 0
  for index, depth in pins.depths {
    usages = outcome.cores[index].by_depth
    visits = usages.sum(usage => usage.visits)
    choices += visits
    gave_way += visits - usages[depth].visits
  }

  var rows: List<List<Text>> = [["Pinned", pins.given.join(" ")]]
  if gave_way > 0 {
    rows.push(["Pins gave way", "{gave_way.with_commas()} of {choices.with_commas()}"])
  }

  rows
}

// `ideal` is the outcome of the same workload under perfect foresight, with no pins.
pub fn summary(
  chip: Chip,
  length: Micros,
  policy: Policy,
  pins: Pins,
  outcome: Outcome,
  ideal: Outcome,
) -> Text {
  (energy, ideal_energy) = (total_energy(chip, outcome), total_energy(chip, ideal))
  gap = energy - ideal_energy
  mean_power = energy.div_round(length, :half_up) else panic("a run lasts at least 1 us")

  usages = accounts(chip, outcome).flat_map(account => account.ledger.by_depth)
  choices = usages.sum(usage => usage.visits)
  too_deep = usages.sum(usage => usage.too_deep)
  too_light = usages.sum(usage => usage.too_light)

  var rows: List<List<Text>> = [["Governor", policy.name]]
  rows.append(pin_rows(pins, outcome))
  rows.append([
    ["Run", units.time.show(length)],
    ["Energy", "{units.energy.show(energy)}, a mean of {units.power.show(mean_power)}"],
    ["With foresight", units.energy.show(ideal_energy)],
    ["Gap", "{units.energy.show(gap)}{percent(gap, ideal_energy)}"],
    ["Choices", choices.with_commas()],
    ["Too deep", "{too_deep.with_commas()}{percent(too_deep, choices)}"],
    ["Too light", "{too_light.with_commas()}{percent(too_light, choices)}"],
  ])

  if outcome.unfinished > 0 or ideal.unfinished > 0 {
    (left, ideal_left) = (units.time.show(outcome.unfinished), units.time.show(ideal.unfinished))
    rows.push(["Work left undone", "{left}, and {ideal_left} with foresight"])
  }

  unicode.format_table(rows, [])
}

// Shows where each core's and the cluster's time went. Times are exact, so that they add up.
pub fn details(chip: Chip, outcome: Outcome) -> Text {
  var rows = List<List<Text>>()
  for account in accounts(chip, outcome) {
    rows.push([])
    rows.append(account.rows())
  }

  unicode.format_table(rows, [:left] + List.filled(headings.size, unicode.Align.right))
}

const headings: List<Text> = [
  "break-even", "visits", "in state", "in transit", "energy", "mistakes", "wasted",
]

fn exact(time: Int) -> Text { "{time.with_commas()} us" }

fn Account.rows(self) -> List<List<Text>> {
  var rows: List<List<Text>> = [
    [@name] + headings,
    ["  busy", "", "", exact(@ledger.busy), "", units.energy.show(@busy_energy())],
  ]

  for depth, usage in @ledger.by_depth {
    state = @ladder.states[depth]
    rows.push([
      "  {state.name}",
      exact(state.break_even),
      usage.visits.with_commas(),
      exact(usage.resting),
      exact(usage.in_transition),
      units.energy.show(usage.energy(state.costs)),
      (usage.too_deep + usage.too_light).with_commas(),
      units.energy.show(usage.wasted),
    ])
  }

  rows
}

pub fn cause_name(workload: Workload, cause: Cause) -> Str {
  if cause == run_end { return "(end)" }
  if cause == own_timer { return "(governor)" }
  workload.names.get(cause) else panic("a source that's left out causes nothing")
}

// The energy of a run that leaves out one more source.
pub data Rerun { source: Source, energy: i128 }

const source_headings: List<Text> = [
  "events", "core wakeups", "cluster wakeups", "longest wait", "saving", "of total",
]

// Shows what each source did, and what leaving it out would save.
pub fn by_source(chip: Chip, workload: Workload, outcome: Outcome, reruns: [Rerun]) -> Text {
  energy = total_energy(chip, outcome)
  var rows: List<List<Text>> = [[], ["Source"] + source_headings]
  for rerun in reruns.sorted_by(rerun => (rerun.energy, rerun.source)) {
    counts = outcome.tally.by_cause[rerun.source]
    saving = energy - rerun.energy
    rows.push([
      cause_name(workload, rerun.source),
      counts.events.with_commas(),
      counts.core_wakeups.with_commas(),
      counts.cluster_wakeups.with_commas(),
      exact(counts.longest_wait),
      units.energy.show(saving),
      if energy == 0 { "" } else { "{units.ratio(100 * saving, energy, 1)}%" },
    ])
  }

  for cause in [own_timer, run_end] {
    counts = outcome.tally.by_cause[cause]
    rows.push([
      cause_name(workload, cause),
      "",
      counts.core_wakeups.with_commas(),
      counts.cluster_wakeups.with_commas(),
    ])
  }

  unicode.format_table(rows, [:left] + List.filled(source_headings.size, unicode.Align.right))
}

pub const timeline_heading = "place\tstate\tstart\tasleep\tleave\tready\tpredicted\tactual\tverdict"

pub fn timeline_row(chip: Chip, place: Place, stretch: Stretch) -> Text {
  visit = stretch.visit
  var row = match place {
    :core(index) => "core {index}\t{chip.core_states.states[visit.depth].name}"
    :cluster => "cluster\t{chip.cluster_states.states[visit.depth].name}"
  }

  row.add("\t{visit.start}\t{visit.asleep_at}\t{visit.leave_at}\t{visit.ready_at}")
  row.add("\t{stretch.predicted}\t{stretch.length}\t{stretch.verdict.text}")
  row
}
