// Writes a trial of the model as the tool's two files, and works out what the tool has to print for
// it. None of the program's code for parsing, pricing or printing is used.
import ./events { Schedule }
import ./model { Trial, Unit }
import ./states { Costs }
import ./units { max_time }

fn state_name(prefix: Str, depth: Int) -> Text {
  if depth == 0 { "awake" } else { "{prefix}{depth}" }
}

fn cost_fields(costs: Costs) -> Text {
  "power={costs.power}uW entry={costs.entry}us exit={costs.exit}us transition={costs.transition}pJ"
}

pub fn chip_file(trial: Trial) -> Text {
  (core_rungs, cluster_rungs) = (trial.cores[0].rungs, trial.cluster.rungs)
  var text = "cores {trial.cores.size} busy={model.busy_power}uW"
  text.add(" awake={core_rungs[0].costs.power}uW\ncluster awake={cluster_rungs[0].costs.power}uW\n")
  for depth in 1..core_rungs.size {
    text.add("core-state c{depth} {cost_fields(core_rungs[depth].costs)}\n")
  }

  for depth in 1..cluster_rungs.size {
    rung = cluster_rungs[depth]
    text.add("cluster-state k{depth} {cost_fields(rung.costs)}")
    text.add(" needs={state_name("c", rung.needs)}\n")
  }

  text
}

// Each line comes with a rank, since a series takes its seed from its place in the file.
fn event_lines(start: Str, schedule: Schedule) -> List<(Int, Text)> {
  singles = schedule.singles.map(event => (-1, "{start} at={event.at}us work={event.work}us"))
  singles + schedule.series.map(series => {
    var line = "{start} at={series.first.at}us work={series.first.work}us every={series.period}us"
    if series.until != max_time { line.add(" until={series.until}us") }
    if series.jitter != 0 { line.add(" jitter={series.jitter}us") }
    (series.seed, line)
  })
}

pub fn workload_file(trial: Trial) -> Text {
  var lines: List<(Int, Text)> = [(0, "run {trial.end}us")]
  for index, load in trial.loads {
    lines.append(event_lines("timer core={index}", load.timers))
    lines.append(event_lines("interrupt core={index}", load.interrupts))
    for task in load.tasks {
      fields = "limit={task.limit}us at={task.start}us until={task.until}us"
      lines.push((1, "task core={index} {fields}"))
    }
  }

  lines.sorted_by(line => line.0).map(line => line.1).join("\n")
}

// The rows of the timeline, with a list for each core and then one for the cluster.
pub fn timeline(modeled: [Unit]) -> List<List<Text>> {
  List.filled_by(modeled.size, index => modeled[index].stretches.map(stretch => {
    visit = stretch.visit
    var row = if index + 1 < modeled.size {
      "core {index}\t{state_name("c", visit.depth)}"
    } else {
      "cluster\t{state_name("k", visit.depth)}"
    }

    row.add("\t{visit.start}\t{visit.asleep_at}\t{visit.leave_at}\t{visit.ready_at}")
    "{row}\t{stretch.predicted}\t{stretch.length}\t{stretch.verdict.name.replace("_", " ")}"
  }))
}
