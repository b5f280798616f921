// --pin. Its tests on random chips are in drawn.tests.
import server/scenarios { CommandResult, run_command, write_file }
import ../main { timeline_of, with_tool }
import ../samples { hungry_chip, wearable_chip }

// The cluster's deepest state has a name that no core state has.
const pin_chip = wearable_chip(cores: 2, cluster_off: "deep")

const pin_load = """
  run 20000us
  timer core=0 work=100us at=0us every=5000us name=sensor
  interrupt core=1 work=40us at=11000us every=500us until=14000us name=radio
  """

test "every core is pinned, and the gap shows what that costs" with scenarios {
  with_tool(pin_chip, pin_load, () => {
    expected = """
      Governor        predictive
      Pinned          all=retain
      Run             20.000 ms
      Energy          392.500 uJ, a mean of 19.625 mW
      With foresight  384.729 uJ
      Gap             7.771 uJ (2.0%)
      Choices         21
      Too deep        5 (23.8%)
      Too light       0 (0.0%)

      Core 0    break-even  visits   in state  in transit      energy  mistakes    wasted
        busy                           400 us               48.000 uJ
        awake         0 us       0       0 us        0 us        0 pJ         0      0 pJ
        gate          2 us       0       0 us        0 us        0 pJ         0      0 pJ
        retain      115 us       4  19,360 us      240 us   78.080 uJ         0      0 pJ
        off       1,002 us       0       0 us        0 us        0 pJ         0      0 pJ

      Core 1    break-even  visits   in state  in transit      energy  mistakes    wasted
        busy                           240 us               28.800 uJ
        awake         0 us       0       0 us        0 us        0 pJ         0      0 pJ
        gate          2 us       0       0 us        0 us        0 pJ         0      0 pJ
        retain      115 us       7  19,340 us      420 us   93.020 uJ         5  8.545 uJ
        off       1,002 us       0       0 us        0 us        0 pJ         0      0 pJ

      Cluster   break-even  visits   in state  in transit      energy  mistakes    wasted
        busy                         1,240 us               24.800 uJ
        awake         0 us       0       0 us        0 us        0 pJ         0      0 pJ
        retain      174 us      10  17,960 us      800 us  119.800 uJ         0      0 pJ
        deep      3,031 us       0       0 us        0 us        0 pJ         0      0 pJ
      """
    expect run_command("chip load --pin all=retain") == CommandResult { stdout: "{expected}\n" }
  })
}

test "a pinned core predicts its next timer, and the cluster goes by its history" with scenarios {
  with_tool(pin_chip, pin_load, () => {
    expect timeline_of("chip load --pin 1=retain --timeline --sources") == """
      place|state|start|asleep|leave|ready|predicted|actual|verdict|cause
      cluster|retain|120|150|4910|4960|4840|4840|right|sensor
      core 0|retain|100|120|4960|5000|4900|4900|right|sensor
      cluster|retain|5120|5150|9910|9960|4840|4840|right|sensor
      core 0|retain|5100|5120|9960|10000|4900|4900|right|sensor
      cluster|retain|10120|10150|11000|11050|4840|880|right|radio
      core 1|retain|0|20|11050|11090|20000|11000|right|radio
      cluster|retain|11150|11180|11500|11550|3810|350|right|radio
      core 1|retain|11130|11150|11550|11590|8870|370|too deep|radio
      cluster|retain|11650|11680|12000|12050|2940|350|right|radio
      core 1|retain|11630|11650|12050|12090|8370|370|too deep|radio
      cluster|retain|12150|12180|12500|12550|2234|350|right|radio
      core 1|retain|12130|12150|12550|12590|7870|370|too deep|radio
      cluster|retain|12650|12680|13000|13050|1664|350|right|radio
      core 1|retain|12630|12650|13050|13090|7370|370|too deep|radio
      cluster|retain|13150|13180|13500|13550|1206|350|right|radio
      core 1|retain|13130|13150|13550|13590|6870|370|too deep|radio
      cluster|retain|13650|13680|14910|14960|843|1310|right|sensor
      core 0|retain|10100|10120|14960|15000|4900|4900|right|sensor
      cluster|retain|15120|15150|19910|19960|4345|4840|right|(end)
      core 0|retain|15100|15120|19960|20000|4900|4900|right|(end)
      core 1|retain|13630|13650|19960|20000|6370|6370|right|(end)
      """
  })
}

test "a later pin wins, and foresight is compared with its own run without pins" with scenarios {
  with_tool(pin_chip, pin_load, () => {
    expected = """
      Governor        foresight
      Pinned          1=awake all=off 0=gate
      Run             20.000 ms
      Energy          795.900 uJ, a mean of 39.795 mW
      With foresight  384.729 uJ
      Gap             411.171 uJ (106.9%)
      Choices         21
      Too deep        7 (33.3%)
      Too light       4 (19.0%)

      Core 0    break-even  visits   in state  in transit      energy  mistakes      wasted
        busy                           400 us               48.000 uJ
        awake         0 us       0       0 us        0 us        0 pJ         0        0 pJ
        gate          2 us       4  19,592 us        8 us  235.464 uJ         4  154.774 uJ
        retain      115 us       0       0 us        0 us        0 pJ         0        0 pJ
        off       1,002 us       0       0 us        0 us        0 pJ         0        0 pJ

      Core 1    break-even  visits   in state  in transit      energy  mistakes      wasted
        busy                           240 us               28.800 uJ
        awake         0 us       0       0 us        0 us        0 pJ         0        0 pJ
        gate          2 us       0       0 us        0 us        0 pJ         0        0 pJ
        retain      115 us       0       0 us        0 us        0 pJ         0        0 pJ
        off       1,002 us       7  16,960 us    2,800 us  316.696 uJ         7  248.706 uJ

      Cluster   break-even  visits   in state  in transit      energy  mistakes      wasted
        busy                         3,346 us               66.920 uJ
        awake         0 us       5     250 us        0 us    5.000 uJ         0        0 pJ
        retain      174 us       5  16,004 us      400 us   95.020 uJ         0        0 pJ
        deep      3,031 us       0       0 us        0 us        0 pJ         0        0 pJ
      """
    expect run_command("chip load -g foresight --pin 1=awake --pin all=off --pin 0=gate")
      == CommandResult { stdout: "{expected}\n" }
  })
}

test "a core that's pinned awake keeps the cluster up" with scenarios {
  with_tool(pin_chip, pin_load, () => {
    expect timeline_of("chip load -g deepest --pin 1=awake --timeline") == """
      place|state|start|asleep|leave|ready|predicted|actual|verdict
      core 0|off|100|250|4750|5000|4900|4900|too deep
      core 0|off|5100|5250|9750|10000|4900|4900|too deep
      core 1|awake|0|0|11000|11000|20000|11000|too light
      core 1|awake|11040|11040|11500|11500|8960|460|too light
      core 1|awake|11540|11540|12000|12000|8460|460|too light
      core 1|awake|12040|12040|12500|12500|7960|460|too light
      core 1|awake|12540|12540|13000|13000|7460|460|too light
      core 1|awake|13040|13040|13500|13500|6960|460|too light
      core 0|off|10100|10250|14750|15000|4900|4900|too deep
      core 0|off|15100|15250|19750|20000|4900|4900|too deep
      core 1|awake|13540|13540|20000|20000|6460|6460|too light
      """
  })
}

test "a source's saving is worked out with the same pins" with scenarios {
  load = "{pin_load}\ninterrupt core=0 work=500us at=7000us name=touch"
  with_tool(pin_chip, load, () => {
    expected = """
      Governor        predictive
      Pinned          1=gate
      Run             20.000 ms
      Energy          531.842 uJ, a mean of 26.592 mW
      With foresight  384.729 uJ
      Gap             147.113 uJ (38.2%)
      Choices         21
      Too deep        0 (0.0%)
      Too light       2 (9.5%)

      Source      events  core wakeups  cluster wakeups  longest wait     saving  of total
      sensor           4             3                3          0 us  90.520 uJ     17.0%
      radio            6             6                6         51 us  45.696 uJ      8.6%
      (governor)                     0                0
      (end)                          2                1
      """
    expect run_command("chip load --pin 1=gate --sources --without touch")
      == CommandResult { stdout: "{expected}\n" }
  })
}

test "a pin is taken at its break-even time, and gives way a microsecond short of it"
    with scenarios {
  load = """
    run 4ms
    timer core=0 at=1002us work=0 name=even
    timer core=0 at=2003us work=0 name=short
    """
  with_tool(wearable_chip(cores: 1), load, () => {
    expect timeline_of("chip load --pin 0=off -g lightest --timeline --sources") == """
      place|state|start|asleep|leave|ready|predicted|actual|verdict|cause
      cluster|retain|150|180|702|752|602|602|right|even
      core 0|off|0|150|752|1002|1002|1002|too deep|even
      cluster|retain|1003|1033|1952|2002|999|999|right|short
      core 0|gate|1002|1003|2002|2003|1001|1001|too light|short
      cluster|retain|2153|2183|3700|3750|1597|1597|right|(end)
      core 0|off|2003|2153|3750|4000|1997|1997|too deep|(end)
      """
  })
}

test "the report says how often pins gave way" with scenarios {
  with_tool(wearable_chip(cores: 4), () => {
    write_file(
      "load",
      "run 100ms # short\r\ntask core=0 limit=50us\r\r\ninterrupt core=0 every=1ms work=10us\r",
    )
    expected = """
      Governor        predictive
      Pinned          all=off
      Pins gave way   100 of 103
      Run             100.000 ms
      Energy          3.479 mJ, a mean of 34.795 mW
      With foresight  3.479 mJ
      Gap             0 pJ (0.0%)
      Choices         203
      Too deep        0 (0.0%)
      Too light       0 (0.0%)

      Source      events  core wakeups  cluster wakeups  longest wait      saving  of total
      interrupt      100            99                0          1 us  114.534 uJ      3.3%
      task             0             0                0          0 us   -3.232 mJ    -92.9%
      (governor)                     0                0
      (end)                          4                0
      """
    expect run_command("chip load --pin all=off --sources")
      == CommandResult { stdout: "{expected}\n" }

    // Only pinned cores count.
    write_file("load", "run 2s\ntask core=0 limit=50us\ninterrupt core=0 every=1ms work=10us")
    expect run_command("chip load --pin 0=off --pin 3=gate").stdout.lines()[1..3]
      == ["Pinned          0=off 3=gate", "Pins gave way   2,000 of 2,001"]
  })
}

test "the report lists its pins, how often they gave way, and the work that's left" with scenarios {
  load = """
    run 10ms
    timer core=0 every=800us until=4ms work=100us
    interrupt core=1 at=9ms work=3ms
    """
  with_tool(wearable_chip(cores: 2), load, () => {
    expected = """
      Governor          predictive
      Pinned            all=off 1=retain
      Pins gave way     4 of 6
      Run               10.000 ms
      Energy            365.200 uJ, a mean of 36.520 mW
      With foresight    342.540 uJ
      Gap               22.660 uJ (6.6%)
      Choices           11
      Too deep          1 (9.1%)
      Too light         0 (0.0%)
      Work left undone  2.090 ms, and 2.090 ms with foresight

      Core 0    break-even  visits  in state  in transit      energy  mistakes     wasted
        busy                          500 us               60.000 uJ
        awake         0 us       0      0 us        0 us        0 pJ         0       0 pJ
        gate          2 us       0      0 us        0 us        0 pJ         0       0 pJ
        retain      115 us       4  2,560 us      240 us   27.680 uJ         0       0 pJ
        off       1,002 us       1  6,300 us      400 us   45.630 uJ         1  25.810 uJ

      Core 1    break-even  visits  in state  in transit      energy  mistakes     wasted
        busy                          910 us              109.200 uJ
        awake         0 us       0      0 us        0 us        0 pJ         0       0 pJ
        gate          2 us       0      0 us        0 us        0 pJ         0       0 pJ
        retain      115 us       1  9,030 us       60 us   32.090 uJ         0       0 pJ
        off       1,002 us       0      0 us        0 us        0 pJ         0       0 pJ

      Cluster   break-even  visits  in state  in transit      energy  mistakes     wasted
        busy                        1,840 us               36.800 uJ
        awake         0 us       0      0 us        0 us        0 pJ         0       0 pJ
        retain      174 us       5  7,760 us      400 us   53.800 uJ         0       0 pJ
        off       3,031 us       0      0 us        0 us        0 pJ         0       0 pJ
      """
    expect run_command("chip load --pin all=off --pin 1=retain")
      == CommandResult { stdout: "{expected}\n" }
  })
}

test "a core doesn't pay for a cluster's sleep that another's pin forbids" with scenarios {
  load = "run 100ms\ntimer core=0 every=2ms work=10us"
  with_tool(hungry_chip(cores: 2), load, () => {
    expected = """
      Governor        predictive
      Pinned          1=awake
      Run             100.000 ms
      Energy          25.100 mJ, a mean of 250.995 mW
      With foresight  7.745 mJ
      Gap             17.354 mJ (224.1%)
      Choices         51
      Too deep        0 (0.0%)
      Too light       1 (2.0%)

      Core 0    break-even  visits    in state  in transit      energy  mistakes     wasted
        busy                            500 us               60.000 uJ
        awake         0 us       0        0 us        0 us        0 pJ         0       0 pJ
        gate          2 us       0        0 us        0 us        0 pJ         0       0 pJ
        retain      115 us      50   96,500 us    3,000 us  539.500 uJ         0       0 pJ
        off       1,002 us       0        0 us        0 us        0 pJ         0       0 pJ

      Core 1    break-even  visits    in state  in transit      energy  mistakes     wasted
        busy                              0 us                    0 pJ
        awake         0 us       1  100,000 us        0 us    4.500 mJ         1  14.378 mJ
        gate          2 us       0        0 us        0 us        0 pJ         0       0 pJ
        retain      115 us       0        0 us        0 us        0 pJ         0       0 pJ
        off       1,002 us       0        0 us        0 us        0 pJ         0       0 pJ

      Cluster   break-even  visits    in state  in transit      energy  mistakes     wasted
        busy                        100,000 us               20.000 mJ
        awake         0 us       0        0 us        0 us        0 pJ         0       0 pJ
        off         126 us       0        0 us        0 us        0 pJ         0       0 pJ
      """
    expect run_command("chip load --pin 1=awake") == CommandResult { stdout: "{expected}\n" }
  })
}

// Cores 0 and 1 are too light, since each ignores the other's pin. Core 2 is too deep for theirs.
test "a pin counts in other cores' verdicts, unless they're pinned to the same state"
    with scenarios {
  load = "run 100ms\ntimer core=0 every=2ms work=10us\ntimer core=2 every=2ms work=10us"
  with_tool(hungry_chip(cores: 3), load, () => {
    expected = """
      Governor        predictive
      Pinned          all=retain 2=off
      Run             100.000 ms
      Energy          23.222 mJ, a mean of 232.223 mW
      With foresight  10.063 mJ
      Gap             13.159 mJ (130.8%)
      Choices         151
      Too deep        50 (33.1%)
      Too light       51 (33.8%)

      Core 0    break-even  visits   in state  in transit      energy  mistakes    wasted
        busy                           500 us               60.000 uJ
        awake         0 us       0       0 us        0 us        0 pJ         0      0 pJ
        gate          2 us       0       0 us        0 us        0 pJ         0      0 pJ
        retain      115 us      50  96,500 us    3,000 us  539.500 uJ        50  3.157 mJ
        off       1,002 us       0       0 us        0 us        0 pJ         0      0 pJ

      Core 1    break-even  visits   in state  in transit      energy  mistakes    wasted
        busy                             0 us                    0 pJ
        awake         0 us       0       0 us        0 us        0 pJ         0      0 pJ
        gate          2 us       0       0 us        0 us        0 pJ         0      0 pJ
        retain      115 us       1  99,940 us       60 us  304.820 uJ         1  6.872 mJ
        off       1,002 us       0       0 us        0 us        0 pJ         0      0 pJ

      Core 2    break-even  visits   in state  in transit      energy  mistakes    wasted
        busy                           500 us               60.000 uJ
        awake         0 us       0       0 us        0 us        0 pJ         0      0 pJ
        gate          2 us       0       0 us        0 us        0 pJ         0      0 pJ
        retain      115 us       0       0 us        0 us        0 pJ         0      0 pJ
        off       1,002 us      50  79,500 us   20,000 us    2.258 mJ        50  1.718 mJ

      Cluster   break-even  visits   in state  in transit      energy  mistakes    wasted
        busy                        20,500 us                4.100 mJ
        awake         0 us      50  79,500 us        0 us   15.900 mJ         0      0 pJ
        off         126 us       0       0 us        0 us        0 pJ         0      0 pJ
      """
    expect run_command("chip load --pin all=retain --pin 2=off")
      == CommandResult { stdout: "{expected}\n" }
  })
}

test "a wrong pin is a wrong option, and the message gives it" with scenarios {
  load = "run 10ms\n"
  with_tool(pin_chip, load, () => {
    (pins, message) = each(
      ("0=deep", "'0=deep' names a core state that the chip doesn't have"),
      ("2=off --pin all=gate", "'2=off' names a core that the chip doesn't have"),
      ("retain", "'retain' should be CORE=STATE, where CORE is a number or 'all'"),
      ("-all=off", "'-all=off' should be CORE=STATE, where CORE is a number or 'all'"),
    )
    expect run_command("chip load --pin {pins}")
      == CommandResult { exit_code: 2, stderr: "doze: --pin: {message}\n" }
  })
}
