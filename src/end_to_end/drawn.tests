// Runs on the model's random chips and workloads. Most compare all that's printed with the model's.
import random
import server/scenarios { run_command, write_file }
import ../domain { Policy }
import ../main { with_tool }
import ../model { Pin, Trial }
import ../transcript

// Short runs, runs like real ones, and runs of months.
const scales = [1, 1000, 20_000_000_000]

// Returns what the tool prints for a trial of the model.
fn output_for(trial: Trial, options: Str) -> Text {
  write_file("chip", transcript.chip_file(trial))
  write_file("load", transcript.workload_file(trial))
  ending = run_command("chip load {options}")
  expect ending.exit_code == 0 and ending.stderr == ""
  ending.stdout
}

fn expect_timeline(trial: Trial, options: Str, expected: [List<Text>]) {
  places = List.filled_by(trial.cores.size, index => "core {index}\t") + ["cluster\t"]
  rows = output_for(trial, "--timeline {options}").lines().map(row => "{row}")
  expect places.map(place => rows.filter(row => row.starts_with(place))) == expected
  expect rows.size == 1 + expected.sum(listed => listed.size)
}

fn expect_report(trial: Trial, options: Str, expected: [Text]) {
  expect output_for(trial, options).lines().map(line => line.words().list().join(" ")) == expected
}

fn foresight_line(trial: Trial, options: Str) -> Text {
  report = output_for(trial, options)
  line =
    report.lines().first_where(line => line.starts_with("With foresight")) else panic("{report}")
  line.words().list().join(" ")
}

// Returns about a quarter of the trial's names, and the options that leave them out.
fn draw_left_out(seed: u64, trial: Trial) -> (List<Text>, Text) {
  var rng = random.new(seed)
  names = trial.names().filter(_ => rng.chance(0.25))
  (names, names.map(name => " --without {name}").join(""))
}

fn pin_options(pins: [Pin]) -> Text {
  pins.map(pin => " --pin {transcript.pin_text(pin)}").join("")
}

test "each governor's timeline is the model's" (seed: u64) with scenarios {
  set_time_limit(120s)
  trial = Trial.draw(seed, scales[seed % 3])
  with_tool(
    () => for policy in Policy.all {
      expect_timeline(trial, "--governor {policy.name}", transcript.timeline(trial.run(policy)))
    }
  )
}

test "each governor's report is the model's, with its energy and gap" (seed: u64) with scenarios {
  set_time_limit(120s)
  trial = Trial.draw(seed, scales[seed % 3])
  with_tool(
    () => for policy in Policy.all {
      expect_report(trial, "--governor {policy.name}", transcript.report(trial, policy))
    }
  )
}

test "with sources left out, the rest run as in the model" (seed: u64, policy: Policy)
    with scenarios {
  set_time_limit(120s)
  trial = Trial.draw(seed, scales[seed % 3])
  (left_out, without) = draw_left_out(seed, trial)
  (rest, options) = (trial.without(left_out), "-g {policy.name}{without}")
  with_tool(() => {
    modeled = rest.run(policy)
    expect_timeline(trial, options, transcript.timeline(modeled))
    expect_timeline(trial, "{options} --sources", transcript.timeline_with_causes(modeled))
    expect_report(trial, options, transcript.report(rest, policy))
  })
}

test "the table of sources is the model's" (seed: u64, policy: Policy) with scenarios {
  set_time_limit(120s)
  trial = Trial.draw(seed, scales[seed % 3])
  (left_out, without) = draw_left_out(seed, trial)
  names = trial.names().filter(name => not left_out.has(name))
  expected = transcript.source_report(trial.without(left_out), policy, names)
  with_tool(() => expect_report(trial, "--sources -g {policy.name}{without}", expected))
}

test "with pins, all that's printed is the model's" (seed: u64, policy: Policy) with scenarios {
  set_time_limit(120s)
  trial = Trial.draw(seed, scales[seed % 3])
  (left_out, without) = draw_left_out(seed, trial)
  pins = trial.draw_pins(seed)
  rest = trial.without(left_out).pinned(pins)
  options = "-g {policy.name}{without}{pin_options(pins)}"
  names = trial.names().filter(name => not left_out.has(name))
  with_tool(() => {
    expect_timeline(trial, "{options} --sources", transcript.timeline_with_causes(rest.run(policy)))
    expect_report(trial, options, transcript.report(rest, policy))
    expect_report(trial, "{options} --sources", transcript.source_report(rest, policy, names))
  })
}

test "the report owns up to every stretch in which a pinned core took another state" (
  seed: u64,
  policy: Policy,
) with scenarios {
  set_time_limit(120s)
  drawn = Trial.draw(seed, scales[seed % 3])
  trial = drawn.pinned(drawn.draw_pins(seed))
  options = "-g {policy.name}{pin_options(trial.given_pins)}"
  with_tool(() => {
    timeline = output_for(trial, "--timeline {options}")
    var choices = 0, held = 0
    for index, depth in trial.pins().depths {
      choices += timeline.count("\ncore {index}\t")
      held += timeline.count("\ncore {index}\t{transcript.state_name("c", depth)}\t")
    }

    admission = "Pins gave way {(choices - held).with_commas()} of {choices.with_commas()}"
    for option in ["", " --sources"] {
      report = output_for(trial, "{options}{option}")
      expect report.count("Pins gave way") == Int(held < choices)
      if held < choices {
        expect report.lines()[2].words().list().join(" ") == admission
      }
    }
  })
}

test "pins never change the figure with foresight" (seed: u64, policy: Policy) with scenarios {
  set_time_limit(120s)
  trial = Trial.draw(seed, scales[seed % 3])
  options = "-g {policy.name}{each("", " --sources")}{pin_options(trial.draw_pins(seed))}"
  with_tool(() => {
    expect foresight_line(trial, options) == foresight_line(trial, "")
  })
}
