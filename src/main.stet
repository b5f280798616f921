// doze CHIP WORKLOAD
import cli
import io
import system
import ./chip_file
import ./comparisons { rerun_without_each, run_beside_foresight }
import ./domain { Policy }
import ./pins { Pins, WrongPin, read_pins }
import ./report
import ./simulation { Chip, Workload }
import ./sources { UnknownSource, find_source }
import ./syntax { Invalid, read_file }
import ./workload_file

// Runs an idle governor on a workload, and reports its energy, its mistaken choices and its gap
// from perfect foresight.
data Options {
  chip: cli.File,  // the cores, the cluster and their sleep states
  workload: cli.FileOrDash,  // the tasks, timers and interrupts, or - for standard input
  governor: Policy = :predictive,  // how states are chosen
  timeline: Bool,  // list every idle stretch in place of the report
  sources: Bool,  // show what each source costs, or in the timeline each stretch's cause
  without: List<Text>,  // leave out the lines of this source
  pin: List<cli.AnyText>,  // have a core, or all, take this state whenever that's allowed
}

Options is cli.Cli {
  chip as "CHIP",
  workload as "WORKLOAD",
  governor as "-g --governor",
  without as "--without NAME",
  pin as "--pin CORE=STATE"
}

fn read_inputs(options: Options) -> (Chip, Workload, Pins) {
  (chip, core_count) = read_file(options.chip.text(), options.chip.path(), chip_file.Reader())
  workload =
    read_file(options.workload.text(), options.workload.path(), workload_file.Reader(core_count))
  left_out = Set.of(options.without.map(name => find_source(workload.names, name)))
  pins = read_pins(options.pin.map(pin => pin.text()), chip.core_states, core_count)
  (chip, workload.without(left_out), pins)
}

fn print_report(chip: Chip, workload: Workload, pins: Pins, options: Options) {
  policy = options.governor
  (outcome, ideal) = run_beside_foresight(chip, workload, policy, pins)
  tables = if options.sources {
    report.by_source(chip, workload, outcome, rerun_without_each(chip, workload, policy, pins))
  } else {
    report.details(chip, outcome)
  }

  io.with_stdout(add => {
    add(report.summary(chip, workload.length, policy, pins, outcome, ideal))
    add(tables)
  })
}

fn print_timeline(chip: Chip, workload: Workload, pins: Pins, options: Options) {
  (policy, shows_causes) = (options.governor, options.sources)
  io.with_stdout(add => {
    add(report.timeline_heading)
    add(if shows_causes { "\tcause\n" } else { "\n" })
    _ = simulation.run(chip, workload, policy, (place, stretch, cause) => {
      var row = report.timeline_row(chip, place, stretch)
      if shows_causes { row.add("\t{report.cause_name(workload, cause)}") }
      row.add("\n")
      add(row)
    }, pins)
  })
}

fn main() -> u8 {
  options = cli.read<Options>("doze") catch e { return cli.report(e) }
  (chip, workload, pins) = read_inputs(options) catch e {
    return match e {
      Invalid(problem) => io.report(1, "doze: {system.unquoted_line(problem.message)}")
      io.Error(reason) => io.report(2, "doze: {reason}")
      UnknownSource(unknown) => io.report(2, "doze: --without: no line has the name {unknown.name}")
      WrongPin(wrong) => {
        message = "'{wrong.pin}' {wrong.problem.message}"
        io.report(2, "doze: --pin: {system.unquoted_line(message)}")
      }
    }
  }

  {
    if options.timeline {
      print_timeline(chip, workload, pins, options)
    } else {
      print_report(chip, workload, pins, options)
    }
  } catch e {
    return io.report(3, "doze: the output is incomplete: {e}")
  }

  0
}
