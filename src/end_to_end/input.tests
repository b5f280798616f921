// Files that are wrong, damaged or oddly laid out.
import random
import server/scenarios { CommandResult, run_command, start_command, write_file }
import ../main { load_text, timeline_of, with_tool }
import ../samples { chip_text, small_chip, wearable_chip }

test "a file may have a byte-order mark, CR LF, tabs, decimals and fields in any order"
    with scenarios {
  chip = [
    "\u{feff}cluster\tawake=0.02W # cache",
    "cores 1 awake=45mW busy=0.12W",
    "",
    "core-state off transition=0.045mJ exit=0.25ms entry=150us power=0.1mW",
    "cluster-state off needs=off power=300uW entry=0.4ms exit=0.0006s transition=60000nJ",
  ].join("\r\n")
  load = "timer work=1.5s every=86400s core=0\nrun 31536000s\n"
  with_tool(chip, load, () => {
    expected = """
      Governor        predictive
      Run             31536000.000 s
      Energy          12690.872 J, a mean of 402 uW
      With foresight  12690.872 J
      Gap             0 pJ (0.0%)
      Choices         730
      Too deep        0 (0.0%)
      Too light       0 (0.0%)

      Core 0   break-even  visits               in state  in transit      energy  mistakes  wasted
        busy                              547,500,000 us                65.700 J
        awake        0 us       0                   0 us        0 us        0 pJ         0    0 pJ
        off      1,002 us     365  31,535,452,354,000 us  146,000 us  3153.562 J         0    0 pJ

      Cluster  break-even  visits               in state  in transit      energy  mistakes  wasted
        busy                              547,646,000 us                10.953 J
        awake        0 us       0                   0 us        0 us        0 pJ         0    0 pJ
        off      3,031 us     365  31,535,451,989,000 us  365,000 us  9460.657 J         0    0 pJ
      """
    expect run_command("chip load") == CommandResult { stdout: "{expected}\n" }
  })
}

test "a failure says where it is, and has its own exit code" with scenarios {
  with_tool(() => {
    expect run_command("chip -", input: "run 1s\n\ntask core=0")
      == CommandResult { exit_code: 1, stderr: "doze: -:3: limit= is missing\n" }
    expect run_command("chip -", input: "")
      == CommandResult { exit_code: 1, stderr: "doze: -: there's no 'run' line\n" }
    expect run_command("x load")
      == CommandResult { exit_code: 2, stderr: "doze: \"x\": no such file or folder\n" }
    expect run_command("chip load --governor psychic").exit_code == 2
  })
}

test "a bad name is a mistake at its line" with scenarios {
  load = """
    run 10ms
    interrupt core=0 at=1ms work=40us name=irq_7-rx
    timer core=0 at=2ms work=40us name=(end)
    """
  with_tool(load: load, () => {
    reason = "name= should be a letter and then up to 31 letters, digits, - or _, not '(end)'"
    expect run_command("chip load")
      == CommandResult { exit_code: 1, stderr: "doze: load:3: {reason}\n" }
  })
}

test "a line may have 4,096 bytes before its newline, and no more" with scenarios {
  load = "run 1ms\n{"#".repeat(4097)}\n"
  with_tool(load: load, () => {
    expect run_command("chip load")
      == CommandResult { exit_code: 1, stderr: "doze: load:2: the line is over 4,096 bytes\n" }

    write_file("chip", small_chip(cores: 1))
    expect timeline_of("chip - --timeline", input: "run 1ms\n{"#".repeat(4096)}\n") == """
      place|state|start|asleep|leave|ready|predicted|actual|verdict
      cluster|retain|20|50|910|960|940|940|right
      core 0|retain|0|20|960|1000|1000|1000|right
      """
  })
}

// One line is padded to about the limit, with blanks or a comment.
test "any line of any input is refused just if it's too long" (seed: u64) with scenarios {
  set_time_limit(120s)
  var rng = random.new(seed)
  name = each("chip", "load", "-")
  var lines = (if name == "chip" { chip_text } else { load_text }).lines().map(line => "{line}")
  if rng.chance(0.5) { lines[0] = "\u{feff}{lines[0]}" }
  index = rng.below(lines.size)
  size = if rng.chance(0.8) { rng.between(4093, 4100) } else { rng.between(100, 70_000) }
  ending = if rng.chance(0.5) { "\r" } else { "" }
  padding = (if rng.chance(0.5) { " " } else { "#" }).repeat(size - lines[index].size - ending.size)
  lines[index].add("{padding}{ending}")
  text = lines.join("\n") + if rng.chance(0.5) { "\n" } else { "" }
  with_tool(() => {
    unpadded = run_command("chip load")
    if name != "-" { write_file(name, text) }
    complaint = "doze: {name}:{index + 1}: the line is over 4,096 bytes\n"
    expect run_command(if name == "-" { "chip -" } else { "chip load" }, input: text)
      == if size > 4096 { CommandResult { exit_code: 1, stderr: complaint } } else { unpadded }
  })
}

test "a byte-order mark counts toward the first line's length" with scenarios {
  load = "\u{feff}{"run 1ms".pad_end(4094)}\n"
  with_tool(wearable_chip(cores: 1), load, () => {
    expect run_command("chip load")
      == CommandResult { exit_code: 1, stderr: "doze: load:1: the line is over 4,096 bytes\n" }
  })
}

test "a byte-order mark counts in a file that has no newline" with scenarios {
  with_tool(() => {
    (size, exit_code) = each((4093, 0), (4094, 1))
    expect run_command("chip -", input: "\u{feff}{"run 1ms".pad_end(size)}").exit_code == exit_code
  })
}

test "a line that never ends is refused without waiting for more" with scenarios {
  with_tool(() => {
    tool = start_command("chip -")
    tool.type_text("run 1ms\n{each("\u{0}", " ", "#").repeat(4098)}")
    expect tool.wait_for_exit(1s) == 1
    expect tool.stderr() == "doze: -:2: the line is over 4,096 bytes\n"
  })
}

test "a file whose lines end in bare carriage returns is refused" with scenarios {
  load = "run 10s # ten\rtimer core=0 every=1ms work=100us\r"
  with_tool(load: load, () => {
    complaint = "doze: load:1: a carriage return may only come at the end of a line\n"
    expect run_command("chip load") == CommandResult { exit_code: 1, stderr: complaint }
  })
}

// A line may have a comment, and ends in any mix of the two characters that editors break lines at.
test "no line is lost, however the lines end" (seed: u64) with scenarios {
  set_time_limit(120s)
  var rng = random.new(seed)
  name = each("chip", "load", "-")
  var text = ""
  for line in (if name == "chip" { chip_text } else { load_text }).lines() {
    text.add("{line}{if rng.chance(0.5) { " # note" } else { "" }}")
    text.add("{"\r".repeat(rng.between(1, 3))}{if rng.chance(0.8) { "\n" } else { "" }}")
  }

  hiding = text.split('\n').list().find_where(line => line.trim_end().has('\r'))
  with_tool(() => {
    plain = run_command("chip load")
    if name != "-" { write_file(name, text) }
    ending = run_command(if name == "-" { "chip -" } else { "chip load" }, input: text)
    if hiding is some(index) {
      complaint = "doze: {name}:{index + 1}: a carriage return may only come at the end of a line\n"
      expect ending == CommandResult { exit_code: 1, stderr: complaint }
    } else {
      expect ending == plain
    }
  })
}

test "only a line's length is checked before its carriage returns" with scenarios {
  with_tool(() => {
    write_file("load", concat(["run 1ms\n", [0xff], "\r \n"]))
    expect run_command("chip load").stderr
      == "doze: load:2: a carriage return may only come at the end of a line\n"

    write_file("load", "run 1ms\n\r{"#".repeat(4096)}\n")
    expect run_command("chip load").stderr == "doze: load:2: the line is over 4,096 bytes\n"
  })
}

test "a damaged file is refused or run, and never crashes the tool" (
  is_chip: Bool,
  position: u16,
  new_byte: u8?,
) with scenarios {
  load = "{load_text}\ntask core=1 limit=40us until=1ms\ntimer core=0 every=90us jitter=9us work=0"
  var damaged = copy (if is_chip { chip_text } else { load }).bytes
  index = Int(position) % damaged.size
  if new_byte is some(byte) { damaged[index] = byte } else { damaged.truncate(index) }
  with_tool(() => {
    write_file(if is_chip { "chip" } else { "load" }, damaged)
    ending = run_command("chip load")
    expect ending.exit_code is 0 | 1
    expect ending.stdout.is_empty() == (ending.exit_code == 1)
    expect ending.stderr.is_empty() == (ending.exit_code == 0)
  })
}

test "an unknown name in --without is reported ahead of a wrong pin" with scenarios {
  load = "run 1ms\ntimer core=0 at=0 work=10us name=tick\n"
  with_tool(wearable_chip(cores: 1), load, () => {
    expect run_command("chip load --pin 9=off --without radio")
      == CommandResult { exit_code: 2, stderr: "doze: --without: no line has the name radio\n" }
  })
}
