// The largest and the smallest amounts that the files may give.
import random
import server/scenarios { run_command, write_file }
import ../domain { Policy }
import ../main { with_tool }
import ../units { max_time }

// An amount from `least` to `most`, which is often at one end or next to it.
fn extreme(edit rng: random.Rng, most: Int, least: Int = 0) -> Int {
  offsets: List<Int> = [0, 1, 2, rng.below(1000), rng.below(most - least)]
  offset = offsets[rng.below(offsets.size)]
  if rng.chance(0.7) { least + offset } else { most - offset }
}

fn extreme_states(edit rng: random.Rng, keyword: Str) -> Text {
  var text = ""
  for depth, power in [extreme(edit rng, Int.max_value() - 1, 1), 0] {
    text.add("{keyword} s{depth} power={power}uW transition={extreme(edit rng, Int.max_value())}pJ")
    text.add(" entry={extreme(edit rng, max_time)}us exit={extreme(edit rng, max_time)}us\n")
  }

  text
}

fn extreme_line(edit rng: random.Rng) -> Text {
  fields = "core={rng.below(2)} at={extreme(edit rng, max_time)}us"
  if rng.chance(0.2) { return "task {fields} limit={extreme(edit rng, max_time)}us" }
  kind = if rng.chance(0.5) { "timer" } else { "interrupt" }
  single = "{kind} {fields} work={extreme(edit rng, max_time)}us"
  if rng.chance(0.7) { return single }
  period = extreme(edit rng, max_time, max_time / 10)
  "{single} every={period}us jitter={extreme(edit rng, period - 1)}us"
}

test "the largest and the smallest amounts give exact totals" with scenarios {
  with_tool(() => {
    most = "{Int.max_value()}uW"
    write_file(
      "chip",
      """
        cores 1024 busy={most} awake={most}
        core-state slow power=1uW entry=31536000s exit=31536000s transition={Int.max_value()}pJ
        cluster awake={most}
        """,
    )

    // 1,025 domains * (2^63 - 1) uW * a year
    expect run_command("chip -", input: "run 31536000s").stdout
      .contains("298139967068108515095790.800 J")

    write_file("chip", "cores 1 busy=0 awake=0\ncluster awake=0")
    expect run_command("chip -", input: "run 1us").stdout.contains("Gap             0 pJ\n")
  })
}

// The model's own sums would overflow on these, so this looks only for a failed run-time check.
test "any mix of the largest and the smallest amounts is run" (seed: u64) with scenarios {
  set_time_limit(120s)
  var rng = random.new(seed)
  most = "{Int.max_value()}uW"
  var chip = "cores 2 busy={most} awake={most}\ncluster awake={most}\n"
  for keyword in ["core-state", "cluster-state"] { chip.add(extreme_states(edit rng, keyword)) }
  var load = "run {max_time - extreme(edit rng, max_time - 1)}us"
  for _ in 0..rng.below(10) { load.add("\n{extreme_line(edit rng)}") }
  with_tool(chip, () => {
    for policy in Policy.all {
      for option in ["", " --sources", " --pin all=s0 --pin 1=s1"] {
        ending = run_command("chip - -g {policy.name}{option}", input: load)
        expect ending.exit_code == 0 and ending.stderr == ""
      }
    }
  })
}
