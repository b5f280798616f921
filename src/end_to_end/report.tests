// What the report and the timeline show.
import server/scenarios { CommandResult, run_command }
import ../main { load_text, timeline_of, with_tool }

// Worked by hand, in picojoules. Core 0 takes 20,000 + 9,500 + 18,500 under either governor.
// The interrupt catches core 1 off and the cluster down. The cluster is back at 260 us and the core
// at 290 us, so they take 11,900 + 2,000 + 26,000, and 2 * 12,000 + 210 * 60.
// With foresight, core 1 naps and the cluster retains until 205 us, so they take
// 10,400 + 2,000 + 26,840, and 2,850 + 12,000 + 181 * 60.
// Core 1 chose while core 0 was busy, so it earns half of what retain would save. Over 200 us, the
// price of off is 11,000 - 5,100 / 2, and that of nap is 10,100 - 5,670 / 2.
test "the report gives the energy, the mistakes, the gap and where the time went" with scenarios {
  with_tool(() => {
    expected = """
      Governor        predictive
      Run             2.000 ms
      Energy          124.500 nJ, a mean of 62 uW
      With foresight  112.950 nJ
      Gap             11.550 nJ (10.2%)
      Choices         5
      Too deep        2 (40.0%)
      Too light       0 (0.0%)

      Core 0    break-even  visits  in state  in transit     energy  mistakes    wasted
        busy                          100 us              20.000 nJ
        awake         0 us       0      0 us        0 us       0 pJ         0      0 pJ
        nap           2 us       0      0 us        0 us       0 pJ         0      0 pJ
        off         100 us       1  1,850 us       50 us  28.000 nJ         0      0 pJ

      Core 1    break-even  visits  in state  in transit     energy  mistakes    wasted
        busy                           10 us               2.000 nJ
        awake         0 us       0      0 us        0 us       0 pJ         0      0 pJ
        nap           2 us       0      0 us        0 us       0 pJ         0      0 pJ
        off         100 us       2  1,890 us      100 us  37.900 nJ         1  1.185 nJ

      Cluster   break-even  visits  in state  in transit     energy  mistakes    wasted
        busy                          210 us              12.600 nJ
        awake         0 us       0      0 us        0 us       0 pJ         0      0 pJ
        retain       10 us       0      0 us        0 us       0 pJ         0      0 pJ
        down        200 us       2  1,590 us      200 us  24.000 nJ         1  9.300 nJ
      """
    expect run_command("chip load") == CommandResult { stdout: "{expected}\n" }
    expect run_command("chip -", input: load_text) == run_command("chip load")
  })
}

test "the timeline lists every idle stretch" with scenarios {
  with_tool(() => {
    expect timeline_of("chip load --timeline") == """
      place|state|start|asleep|leave|ready|predicted|actual|verdict
      cluster|down|120|160|200|260|1850|80|too deep
      core 1|off|0|20|260|290|2000|200|too deep
      cluster|down|320|360|1910|1970|1650|1650|right
      core 0|off|100|120|1970|2000|1900|1900|right
      core 1|off|300|320|1970|2000|1700|1700|right
      """
  })
}

test "an overloaded core reports the work that it left" with scenarios {
  with_tool(() => {
    report = run_command("chip -", input: "run 1ms\ntimer core=0 every=1us work=3us").stdout
    expect report.contains("Work left undone  2.000 ms, and 2.000 ms with foresight\n")
  })
}

// The cluster and the core take 90 us to wake from their deepest states, and 6 us from their
// lightest. At 30 us the cluster is still going down, which takes 30 us more.
test "work is reported as left undone even if only one of the two runs left any" with scenarios {
  with_tool(() => {
    late = "run 2ms\ninterrupt core=0 at=1ms work=990us"
    expect run_command("chip - -g lightest", input: late).stdout
      .contains("Work left undone  0 us, and 80 us with foresight\n")

    early = "run 2ms\ninterrupt core=0 at=30us work=1960us"
    expect run_command("chip - -g deepest", input: early).stdout
      .contains("Work left undone  110 us, and 0 us with foresight\n")
  })
}

// Foresight goes down again between the two interrupts, and takes 50 + 50 + 10 pJ. The lightest
// governor's slow exit happens to serve both with one wakeup, and it takes 51 + 10 pJ.
test "a lucky late wakeup makes the gap negative" with scenarios {
  chip = """
    cores 1 busy=0 awake=10uW
    core-state slow power=1uW entry=0 exit=10us transition=51pJ
    core-state quick power=0 entry=0 exit=0 transition=50pJ
    cluster awake=0
    """
  load = """
    run 20us
    interrupt core=0 at=10us work=0
    interrupt core=0 at=19us work=0
    """
  with_tool(chip, load, () => {
    expected = """
      Governor        lightest
      Run             20 us
      Energy          61 pJ, a mean of 3 uW
      With foresight  110 pJ
      Gap             -49 pJ (-44.5%)
      Choices         2
      Too deep        0 (0.0%)
      Too light       1 (50.0%)

      Core 0   break-even  visits  in state  in transit  energy  mistakes  wasted
        busy                           0 us                0 pJ
        awake        0 us       0      0 us        0 us    0 pJ         0    0 pJ
        slow        10 us       1     10 us       10 us   61 pJ         1    1 pJ
        quick        5 us       0      0 us        0 us    0 pJ         0    0 pJ

      Cluster  break-even  visits  in state  in transit  energy  mistakes  wasted
        busy                          10 us                0 pJ
        awake        0 us       1     10 us        0 us    0 pJ         0    0 pJ
      """
    expect run_command("chip load -g lightest") == CommandResult { stdout: "{expected}\n" }
  })
}
