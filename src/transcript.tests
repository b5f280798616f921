// Writes a trial of the model as the tool's two files, and works out what the tool has to print for
// it. None of the program's code for parsing, pricing or printing is used.
import ./domain { Policy }
import ./events { Event, Schedule }
import ./model { Pin, Trial, Unit }
import ./sources { Source }
import ./states { Costs }
import ./tally { Counts }
import ./units { max_time }

pub fn state_name(prefix: Str, depth: Int) -> Text {
  if depth == 0 { "awake" } else { "{prefix}{depth}" }
}

pub fn pin_text(pin: Pin) -> Text {
  state = state_name("c", pin.depth)
  if pin.core is some(core) { "{core}={state}" } else { "all={state}" }
}

fn cost_fields(costs: Costs) -> Text {
  "power={costs.power}uW entry={costs.entry}us exit={costs.exit}us transition={costs.transition}pJ"
}

pub fn chip_file(trial: Trial) -> Text {
  (core_rungs, cluster_rungs) = (trial.cores[0].rungs, trial.cluster.rungs)
  var text = "cores {trial.cores.size} busy={model.busy_power}uW"
  text.add(" awake={core_rungs[0].costs.power}uW\ncluster awake={cluster_rungs[0].costs.power}uW\n")
  for depth in 1..core_rungs.size {
    text.add("core-state c{depth} {cost_fields(core_rungs[depth].costs)}\n")
  }

  for depth in 1..cluster_rungs.size {
    rung = cluster_rungs[depth]
    text.add("cluster-state k{depth} {cost_fields(rung.costs)}")
    text.add(" needs={state_name("c", rung.needs)}\n")
  }

  text
}

fn line_start(keyword: Str, core: Int, source: Source) -> Text {
  name = model.name_of(source)
  if name == keyword { "{keyword} core={core}" } else { "{keyword} core={core} name={name}" }
}

fn event_line(keyword: Str, core: Int, event: Event) -> Text {
  "{line_start(keyword, core, event.source)} at={event.at}us work={event.work}us"
}

// Each line comes with a rank, since a series takes its seed from its place in the file.
fn event_lines(keyword: Str, core: Int, schedule: Schedule) -> List<(Int, Text)> {
  singles = schedule.singles.map(event => (-1, event_line(keyword, core, event)))
  singles + schedule.series.map(series => {
    var line = "{event_line(keyword, core, series.first)} every={series.period}us"
    if series.until != max_time { line.add(" until={series.until}us") }
    if series.jitter != 0 { line.add(" jitter={series.jitter}us") }
    (series.seed, line)
  })
}

pub fn workload_file(trial: Trial) -> Text {
  var lines: List<(Int, Text)> = [(0, "run {trial.end}us")]
  for index, load in trial.loads {
    lines.append(event_lines("timer", index, load.timers))
    lines.append(event_lines("interrupt", index, load.interrupts))
    for task in load.tasks {
      fields = "limit={task.limit}us at={task.start}us until={task.until}us"
      lines.push((1, "{line_start("task", index, task.source)} {fields}"))
    }
  }

  lines.sorted_by(line => line.0).map(line => line.1).join("\n")
}

// The rows of the timeline, with a list for each core and then one for the cluster.
pub fn timeline(modeled: [Unit]) -> List<List<Text>> {
  List.filled_by(modeled.size, index => modeled[index].stretches.map(stretch => {
    visit = stretch.visit
    var row = if index + 1 < modeled.size {
      "core {index}\t{state_name("c", visit.depth)}"
    } else {
      "cluster\t{state_name("k", visit.depth)}"
    }

    row.add("\t{visit.start}\t{visit.asleep_at}\t{visit.leave_at}\t{visit.ready_at}")
    "{row}\t{stretch.predicted}\t{stretch.length}\t{stretch.verdict.name.replace("_", " ")}"
  }))
}

pub fn timeline_with_causes(modeled: [Unit]) -> List<List<Text>> {
  var rows = timeline(modeled)
  for index, unit in modeled {
    for at, cause in unit.causes { rows[index][at].add("\t{cause}") }
  }

  rows
}

// A fraction to one or three places, with halves rounded away from zero.
fn decimal(part: Int, whole: Int, places: Size) -> Text {
  scale = Int(10).pow(places)
  rounded = Int((2 * i128(part.abs()) * scale + whole) / (2 * i128(whole)))
  "{if part < 0 { "-" } else { "" }}{rounded / scale}.{(rounded % scale).zero_pad(places)}"
}

fn amount(count: Int, names: Str) -> Text {
  units = names.words().list()
  for step in reverse 1..units.size {
    size = Int(1000).pow(step)
    if count.abs() >= size { return "{decimal(count, size, 3)} {units[step]}" }
  }

  "{count} {units[0]}"
}

fn joules(picojoules: Int) -> Text { amount(picojoules, "pJ nJ uJ mJ J") }
fn seconds(micros: Int) -> Text { amount(micros, "us ms s") }

fn share(part: Int, whole: Int) -> Text {
  if whole == 0 { "" } else { " ({decimal(100 * part, whole, 1)}%)" }
}

// A busy cluster draws its awake power.
fn busy_energy(modeled: [Unit], index: Int) -> Int {
  unit = modeled[index]
  unit.busy * if index + 1 < modeled.size { model.busy_power } else { unit.rungs[0].costs.power }
}

fn total_energy(modeled: [Unit]) -> Int {
  var total = 0
  for index, unit in modeled {
    total += busy_energy(modeled, index) + unit.idle_energy.sum()
  }

  total
}

// The lines of the report, with one space between words.
pub fn report(trial: Trial, policy: Policy) -> List<Text> {
  modeled = trial.run(policy)
  var lines = opening_lines(trial, policy, modeled)
  for index in 0..modeled.size { lines.append(table_of(modeled, index)) }
  lines
}

// The same with --sources, where `names` are those that aren't left out.
pub fn source_report(trial: Trial, policy: Policy, names: [Text]) -> List<Text> {
  modeled = trial.run(policy)
  energy = total_energy(modeled)
  var lines = opening_lines(trial, policy, modeled)
  lines.extend(["", "Source events core wakeups cluster wakeups longest wait saving of total"])
  savings = names.map(name => (name, energy - total_energy(trial.without([name]).run(policy))))
  for (name, saving) in savings.sorted_by(((name, saving)) => (-saving, name[..])) {
    counts = model.counts_of(modeled, name)
    var line = "{name} {counts.events.with_commas()} {wakeups(counts)}"
    line.add(" {counts.longest_wait.with_commas()} us {joules(saving)}")
    if energy != 0 { line.add(" {decimal(100 * saving, energy, 1)}%") }
    lines.push(line)
  }

  for name in ["(governor)", "(end)"] {
    lines.push("{name} {wakeups(model.counts_of(modeled, name))}")
  }

  lines
}

fn wakeups(counts: Counts) -> Text {
  "{counts.core_wakeups.with_commas()} {counts.cluster_wakeups.with_commas()}"
}

fn opening_lines(trial: Trial, policy: Policy, modeled: [Unit]) -> List<Text> {
  ideal = trial.pinned([]).run(:foresight)
  (energy, ideal_energy) = (total_energy(modeled), total_energy(ideal))
  mean_power = (2 * energy + trial.end) / (2 * trial.end)
  verdicts = modeled.flat_map(unit => unit.stretches.map(stretch => stretch.verdict))
  too_deep = verdicts.count(verdict => verdict == :too_deep)
  too_light = verdicts.count(verdict => verdict == :too_light)
  var lines: List<Text> = [
    "Governor {policy.name}",
    "Run {seconds(trial.end)}",
    "Energy {joules(energy)}, a mean of {amount(mean_power, "uW mW W")}",
    "With foresight {joules(ideal_energy)}",
    "Gap {joules(energy - ideal_energy)}{share(energy - ideal_energy, ideal_energy)}",
    "Choices {verdicts.size.with_commas()}",
    "Too deep {too_deep.with_commas()}{share(too_deep, verdicts.size)}",
    "Too light {too_light.with_commas()}{share(too_light, verdicts.size)}",
  ]

  if not trial.given_pins.is_empty() {
    lines.insert(1, "Pinned {trial.given_pins.map(pin => pin_text(pin)).join(" ")}")
  }

  pinned = modeled.filter(unit => unit.pin is not none)
  gave_way = pinned.sum(unit => unit.governors_choices)
  if gave_way > 0 {
    choices = pinned.sum(unit => unit.stretches.size)
    lines.insert(2, "Pins gave way {gave_way.with_commas()} of {choices.with_commas()}")
  }

  (left, ideal_left) = (modeled.sum(unit => unit.backlog), ideal.sum(unit => unit.backlog))
  if left + ideal_left > 0 {
    lines.push("Work left undone {seconds(left)}, and {seconds(ideal_left)} with foresight")
  }

  lines
}

fn table_of(modeled: [Unit], index: Int) -> List<Text> {
  unit = modeled[index]
  (title, prefix) = if index + 1 < modeled.size { ("Core {index}", "c") } else { ("Cluster", "k") }
  var lines: List<Text> = [
    "",
    "{title} break-even visits in state in transit energy mistakes wasted",
    "busy {unit.busy.with_commas()} us {joules(busy_energy(modeled, index))}",
  ]

  for depth, usage in unit.usages {
    var line = "{state_name(prefix, depth)} {unit.break_even(depth).with_commas()} us"
    line.add(" {usage.visits.with_commas()} {usage.resting.with_commas()} us")
    line.add(" {usage.in_transition.with_commas()} us {joules(unit.idle_energy[depth])}")
    line.add(" {(usage.too_deep + usage.too_light).with_commas()} {joules(Int(usage.wasted))}")
    lines.push(line)
  }

  lines
}
