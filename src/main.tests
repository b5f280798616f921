// These tests run the real main on a simulated machine.
import random
import server/scenarios { CommandResult, run_command, start_command, write_file }
import ./model { Trial }
import ./samples { chip_text }
import ./transcript
import ./units { max_time }

const load_text = """
  run 2ms
  timer core=0 at=0 work=100us
  interrupt core=1 at=200us work=10us
  """

fn with_tool(scene: fn()) {
  scenarios.run(main, autostart: false, files: [("chip", chip_text), ("load", load_text)], scene)
}

const small_chip = """
  cores 1 busy=120mW awake=45mW
  core-state gate power=12mW entry=1us exit=1us transition=90nJ
  core-state retain power=3mW entry=20us exit=40us transition=5uJ
  cluster awake=20mW
  cluster-state retain power=5mW entry=30us exit=50us transition=3uJ
  """

// Returns the rows under the timeline's heading, with spaces for tabs.
fn timeline_rows(command: Str, input: Str) -> List<Text> {
  ending = run_command(command, input: input)
  expect ending.exit_code == 0 and ending.stderr == ""
  ending.stdout.lines()[1..].map(row => row.replace("\t", " "))
}

// Worked by hand, in picojoules. Core 0 takes 20,000 + 9,500 + 18,500 under either governor.
// The interrupt catches core 1 off and the cluster down. The cluster is back at 260 us and the core
// at 290 us, so they take 11,900 + 2,000 + 26,000, and 2 * 12,000 + 210 * 60.
// With foresight, core 1 naps and the cluster retains until 205 us, so they take
// 10,400 + 2,000 + 26,840, and 2,850 + 12,000 + 181 * 60.
test "the report gives the energy, the mistakes, the gap and where the time went" with scenarios {
  with_tool(() => {
    expected = """
      Governor        predictive
      Run             2.000 ms
      Energy          124.500 nJ, a mean of 62 uW
      With foresight  112.950 nJ
      Gap             11.550 nJ (10.2%)
      Choices         5
      Too deep        2 (40.0%)
      Too light       0 (0.0%)

      Core 0    break-even  visits  in state  in transit     energy  mistakes    wasted
        busy                          100 us              20.000 nJ
        awake         0 us       0      0 us        0 us       0 pJ         0      0 pJ
        nap           2 us       0      0 us        0 us       0 pJ         0      0 pJ
        off         100 us       1  1,850 us       50 us  28.000 nJ         0      0 pJ

      Core 1    break-even  visits  in state  in transit     energy  mistakes    wasted
        busy                           10 us               2.000 nJ
        awake         0 us       0      0 us        0 us       0 pJ         0      0 pJ
        nap           2 us       0      0 us        0 us       0 pJ         0      0 pJ
        off         100 us       2  1,890 us      100 us  37.900 nJ         1    900 pJ

      Cluster   break-even  visits  in state  in transit     energy  mistakes    wasted
        busy                          210 us              12.600 nJ
        awake         0 us       0      0 us        0 us       0 pJ         0      0 pJ
        retain       10 us       0      0 us        0 us       0 pJ         0      0 pJ
        down        200 us       2  1,590 us      200 us  24.000 nJ         1  9.300 nJ
      """
    expect run_command("chip load") == CommandResult { stdout: "{expected}\n" }
    expect run_command("chip -", input: load_text) == run_command("chip load")
  })
}

test "an overloaded core reports the work that it left" with scenarios {
  with_tool(() => {
    report = run_command("chip -", input: "run 1ms\ntimer core=0 every=1us work=3us").stdout
    expect report.contains("Work left undone  2.000 ms, and 2.000 ms with foresight\n")
  })
}

// The cluster and the core take 90 us to wake from their deepest states, and 6 us from their
// lightest. At 30 us the cluster is still going down, which takes 30 us more.
test "work is reported as left undone even if only one of the two runs left any" with scenarios {
  with_tool(() => {
    late = "run 2ms\ninterrupt core=0 at=1ms work=990us"
    expect run_command("chip - -g lightest", input: late).stdout
      .contains("Work left undone  0 us, and 80 us with foresight\n")

    early = "run 2ms\ninterrupt core=0 at=30us work=1960us"
    expect run_command("chip - -g deepest", input: early).stdout
      .contains("Work left undone  110 us, and 0 us with foresight\n")
  })
}

test "a failure says where it is, and has its own exit code" with scenarios {
  with_tool(() => {
    expect run_command("chip -", input: "run 1s\n\ntask core=0")
      == CommandResult { exit_code: 1, stderr: "doze: -:3: limit= is missing\n" }
    expect run_command("chip -", input: "")
      == CommandResult { exit_code: 1, stderr: "doze: -: there's no 'run' line\n" }
    expect run_command("x load")
      == CommandResult { exit_code: 2, stderr: "doze: \"x\": no such file or folder\n" }
    expect run_command("chip load --governor psychic").exit_code == 2
  })
}

test "a line may have 4,096 bytes before its newline, and no more" with scenarios {
  with_tool(() => {
    write_file("load", "run 1ms\n{"#".repeat(4097)}\n")
    expect run_command("chip load")
      == CommandResult { exit_code: 1, stderr: "doze: load:2: the line is over 4,096 bytes\n" }

    write_file("chip", small_chip)
    expect timeline_rows("chip - --timeline", input: "run 1ms\n{"#".repeat(4096)}\n") == [
      "cluster retain 20 50 910 960 940 940 right",
      "core 0 retain 0 20 960 1000 1000 1000 right",
    ]
  })
}

// One line is padded to about the limit, with blanks or a comment.
test "any line of any input is refused just if it's too long" (seed: u64) with scenarios {
  set_time_limit(120s)
  var rng = random.new(seed)
  name = each("chip", "load", "-")
  var lines = (if name == "chip" { chip_text } else { load_text }).lines().map(line => "{line}")
  if rng.chance(0.5) { lines[0] = "\u{feff}{lines[0]}" }
  index = rng.below(lines.size)
  size = if rng.chance(0.8) { rng.between(4093, 4100) } else { rng.between(100, 70_000) }
  ending = if rng.chance(0.5) { "\r" } else { "" }
  padding = (if rng.chance(0.5) { " " } else { "#" }).repeat(size - lines[index].size - ending.size)
  lines[index].add("{padding}{ending}")
  text = lines.join("\n") + if rng.chance(0.5) { "\n" } else { "" }
  with_tool(() => {
    unpadded = run_command("chip load")
    if name != "-" { write_file(name, text) }
    complaint = "doze: {name}:{index + 1}: the line is over 4,096 bytes\n"
    expect run_command(if name == "-" { "chip -" } else { "chip load" }, input: text)
      == if size > 4096 { CommandResult { exit_code: 1, stderr: complaint } } else { unpadded }
  })
}

test "a byte-order mark counts in a file that has no newline" with scenarios {
  with_tool(() => {
    (size, exit_code) = each((4093, 0), (4094, 1))
    expect run_command("chip -", input: "\u{feff}{"run 1ms".pad_end(size)}").exit_code == exit_code
  })
}

test "a line that never ends is refused without waiting for more" with scenarios {
  with_tool(() => {
    tool = start_command("chip -")
    tool.type_text("run 1ms\n{each("\u{0}", " ", "#").repeat(4098)}")
    expect tool.wait_for_exit(1s) == 1
    expect tool.stderr() == "doze: -:2: the line is over 4,096 bytes\n"
  })
}

test "the timeline lists every idle stretch" with scenarios {
  with_tool(() => {
    expect run_command("chip load --timeline").stdout.replace("\t", "|").lines() == [
      "place|state|start|asleep|leave|ready|predicted|actual|verdict",
      "cluster|down|120|160|200|260|1850|80|too deep",
      "core 1|off|0|20|260|290|2000|200|too deep",
      "cluster|down|320|360|1910|1970|1650|1650|right",
      "core 0|off|100|120|1970|2000|1900|1900|right",
      "core 1|off|300|320|1970|2000|1700|1700|right",
    ]
  })
}

// Returns what the tool prints for a trial of the model.
fn output_for(trial: Trial, options: Str) -> Text {
  write_file("chip", transcript.chip_file(trial))
  write_file("load", transcript.workload_file(trial))
  ending = run_command("chip load {options}")
  expect ending.exit_code == 0 and ending.stderr == ""
  ending.stdout
}

// Short runs, runs like real ones, and runs of months.
const scales = [1, 1000, 20_000_000_000]

test "each governor's timeline is the model's" (seed: u64) with scenarios {
  set_time_limit(120s)
  trial = Trial.draw(seed, scales[seed % 3])
  places = List.filled_by(trial.cores.size, index => "core {index}\t") + ["cluster\t"]
  with_tool(
    () => for policy in Policy.all {
      expected = transcript.timeline(trial.run(policy))
      rows = output_for(trial, "--timeline --governor {policy.name}").lines().map(row => "{row}")
      expect places.map(place => rows.filter(row => row.starts_with(place))) == expected
      expect rows.size == 1 + expected.sum(listed => listed.size)
    }
  )
}

test "each governor's report is the model's, with its energy and gap" (seed: u64) with scenarios {
  set_time_limit(120s)
  trial = Trial.draw(seed, scales[seed % 3])
  with_tool(
    () => for policy in Policy.all {
      printed = output_for(trial, "--governor {policy.name}")
      expect printed.lines().map(line => line.words().list().join(" "))
        == transcript.report(trial, policy)
    }
  )
}

// Foresight goes down again between the two interrupts, and takes 50 + 50 + 10 pJ. The lightest
// governor's slow exit happens to serve both with one wakeup, and it takes 51 + 10 pJ.
test "a lucky late wakeup makes the gap negative" with scenarios {
  with_tool(() => {
    write_file(
      "chip",
      """
        cores 1 busy=0 awake=10uW
        core-state slow power=1uW entry=0 exit=10us transition=51pJ
        core-state quick power=0 entry=0 exit=0 transition=50pJ
        cluster awake=0
        """,
    )
    load = "run 20us\ninterrupt core=0 at=10us work=0\ninterrupt core=0 at=19us work=0"
    expect run_command("chip - -g lightest", input: load).stdout.contains(" -49 pJ (-44.5%)\n")
  })
}

// NOTES.md asks the owner about this. The core takes 50 nJ in nap and 60 nJ in off, so it naps, and
// that keeps the cluster up for 1,000 nJ.
test "even foresight won't pay more for a core so that the cluster can sleep" with scenarios {
  with_tool(() => {
    write_file(
      "chip",
      """
        cores 1 busy=0 awake=100uW
        core-state nap power=50uW entry=0 exit=0 transition=0
        core-state off power=0 entry=0 exit=0 transition=60nJ
        cluster awake=1mW
        cluster-state down power=0 entry=0 exit=0 transition=0 needs=off
        """,
    )
    expect run_command("chip -", input: "run 1ms").stdout.contains(" 0 pJ (0.0%)\n")
    expect run_command("chip - -g deepest", input: "run 1ms").stdout
      .contains(" -990.000 nJ (-94.3%)\n")
  })
}

// nap is worth it for the first stretches, of 9 us, but not for the later ones of 1 or 2 us.
test "the governor follows stretches that get a little shorter" with scenarios {
  with_tool(() => {
    load = """
      run 20ms
      task core=0 limit=10us
      interrupt core=0 every=20us until=1ms work=10us
      interrupt core=0 every=20us at=1ms work=18us
      """
    rows = run_command("chip - --timeline", input: load).stdout.lines().map(row => "{row}")
    last_rows = rows.filter(row => row.starts_with("core 0")).last_items(800).map(row => "{row}")
    expect last_rows.count(row => row.ends_with("\tright")) == 800
  })
}

test "the largest and the smallest amounts give exact totals" with scenarios {
  with_tool(() => {
    most = "{Int.max_value()}uW"
    write_file(
      "chip",
      """
        cores 1024 busy={most} awake={most}
        core-state slow power=1uW entry=31536000s exit=31536000s transition={Int.max_value()}pJ
        cluster awake={most}
        """,
    )

    // 1,025 domains * (2^63 - 1) uW * a year
    expect run_command("chip -", input: "run 31536000s").stdout
      .contains("298139967068108515095790.800 J")

    write_file("chip", "cores 1 busy=0 awake=0\ncluster awake=0")
    expect run_command("chip -", input: "run 1us").stdout.contains("Gap             0 pJ\n")
  })
}

// An amount from `least` to `most`, which is often at one end or next to it.
fn extreme(edit rng: random.Rng, most: Int, least: Int = 0) -> Int {
  offsets: List<Int> = [0, 1, 2, rng.below(1000), rng.below(most - least)]
  offset = offsets[rng.below(offsets.size)]
  if rng.chance(0.7) { least + offset } else { most - offset }
}

fn extreme_states(edit rng: random.Rng, keyword: Str) -> Text {
  var text = ""
  for depth, power in [extreme(edit rng, Int.max_value() - 1, 1), 0] {
    text.add("{keyword} s{depth} power={power}uW transition={extreme(edit rng, Int.max_value())}pJ")
    text.add(" entry={extreme(edit rng, max_time)}us exit={extreme(edit rng, max_time)}us\n")
  }

  text
}

fn extreme_line(edit rng: random.Rng) -> Text {
  fields = "core={rng.below(2)} at={extreme(edit rng, max_time)}us"
  if rng.chance(0.2) { return "task {fields} limit={extreme(edit rng, max_time)}us" }
  kind = if rng.chance(0.5) { "timer" } else { "interrupt" }
  single = "{kind} {fields} work={extreme(edit rng, max_time)}us"
  if rng.chance(0.7) { return single }
  period = extreme(edit rng, max_time, max_time / 10)
  "{single} every={period}us jitter={extreme(edit rng, period - 1)}us"
}

// The model's own sums would overflow on these, so this looks only for a failed run-time check.
test "any mix of the largest and the smallest amounts is run" (seed: u64) with scenarios {
  set_time_limit(120s)
  var rng = random.new(seed)
  most = "{Int.max_value()}uW"
  var chip = "cores 2 busy={most} awake={most}\ncluster awake={most}\n"
  for keyword in ["core-state", "cluster-state"] { chip.add(extreme_states(edit rng, keyword)) }
  var load = "run {max_time - extreme(edit rng, max_time - 1)}us"
  for _ in 0..rng.below(10) { load.add("\n{extreme_line(edit rng)}") }
  with_tool(() => {
    write_file("chip", chip)
    for policy in Policy.all {
      ending = run_command("chip - -g {policy.name}", input: load)
      expect ending.exit_code == 0 and ending.stderr == ""
    }
  })
}

test "a damaged file is refused or run, and never crashes the tool" (
  is_chip: Bool,
  position: u16,
  new_byte: u8?,
) with scenarios {
  load = "{load_text}\ntask core=1 limit=40us until=1ms\ntimer core=0 every=90us jitter=9us work=0"
  var damaged = copy (if is_chip { chip_text } else { load }).bytes
  index = Int(position) % damaged.size
  if new_byte is some(byte) { damaged[index] = byte } else { damaged.truncate(index) }
  with_tool(() => {
    write_file(if is_chip { "chip" } else { "load" }, damaged)
    ending = run_command("chip load")
    expect ending.exit_code is 0 | 1
    expect ending.stdout.is_empty() == (ending.exit_code == 1)
    expect ending.stderr.is_empty() == (ending.exit_code == 0)
  })
}
