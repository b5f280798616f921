// How a core counts what its sleep would let the cluster save.
import server/scenarios { CommandResult, run_command }
import ../main { timeline_of, with_tool }
import ../samples { hungry_chip, small_chip, wearable_chip }

test "a core goes deeper so that the cluster can sleep" with scenarios {
  load = "run 30ms\ntimer core=0 every=10ms work=100us"
  with_tool(hungry_chip(cores: 1), load, () => {
    expected = """
      Governor        predictive
      Run             30.000 ms
      Energy          557.310 uJ, a mean of 18.577 mW
      With foresight  557.310 uJ
      Gap             0 pJ (0.0%)
      Choices         6
      Too deep        0 (0.0%)
      Too light       0 (0.0%)

      Core 0    break-even  visits   in state  in transit      energy  mistakes  wasted
        busy                           300 us               36.000 uJ
        awake         0 us       0       0 us        0 us        0 pJ         0    0 pJ
        gate          2 us       0       0 us        0 us        0 pJ         0    0 pJ
        retain      115 us       0       0 us        0 us        0 pJ         0    0 pJ
        off       1,002 us       3  28,500 us    1,200 us  137.850 uJ         0    0 pJ

      Cluster   break-even  visits   in state  in transit      energy  mistakes  wasted
        busy                         1,500 us              300.000 uJ
        awake         0 us       0       0 us        0 us        0 pJ         0    0 pJ
        off         126 us       3  28,200 us      300 us   83.460 uJ         0    0 pJ
      """
    expect run_command("chip load") == CommandResult { stdout: "{expected}\n" }
  })
}

test "a core stays lighter to leave the cluster some of a limit" with scenarios {
  load = "run 20ms\ntask core=0 limit=100us\ninterrupt core=0 at=10ms work=100us"
  with_tool(small_chip(cores: 1), load, () => {
    expected = """
      Governor        predictive
      Run             20.000 ms
      Energy          357.692 uJ, a mean of 17.885 mW
      With foresight  357.692 uJ
      Gap             0 pJ (0.0%)
      Choices         4
      Too deep        0 (0.0%)
      Too light       0 (0.0%)

      Core 0    break-even  visits   in state  in transit      energy  mistakes  wasted
        busy                           100 us               12.000 uJ
        awake         0 us       0       0 us        0 us        0 pJ         0    0 pJ
        gate          2 us       2  19,896 us        4 us  238.932 uJ         0    0 pJ
        retain      115 us       0       0 us        0 us        0 pJ         0    0 pJ

      Cluster   break-even  visits   in state  in transit      energy  mistakes  wasted
        busy                           104 us                2.080 uJ
        awake         0 us       0       0 us        0 us        0 pJ         0    0 pJ
        retain      174 us       2  19,736 us      160 us  104.680 uJ         0    0 pJ
      """
    expect run_command("chip load") == CommandResult { stdout: "{expected}\n" }
  })
}

test "keeping the cluster up is a mistake under any governor" with scenarios {
  load = "run 10ms\ntimer core=0 at=0 work=100us"
  with_tool(hungry_chip(cores: 1), load, () => {
    expected = """
      Governor        lightest
      Run             10.000 ms
      Energy          2.131 mJ, a mean of 213.087 mW
      With foresight  185.770 uJ
      Gap             1.945 mJ (1047.0%)
      Choices         2
      Too deep        0 (0.0%)
      Too light       1 (50.0%)

      Core 0    break-even  visits  in state  in transit      energy  mistakes    wasted
        busy                          100 us               12.000 uJ
        awake         0 us       0      0 us        0 us        0 pJ         0      0 pJ
        gate          2 us       1  9,898 us        2 us  118.866 uJ         1  1.945 mJ
        retain      115 us       0      0 us        0 us        0 pJ         0      0 pJ
        off       1,002 us       0      0 us        0 us        0 pJ         0      0 pJ

      Cluster   break-even  visits  in state  in transit      energy  mistakes    wasted
        busy                          102 us               20.400 uJ
        awake         0 us       1  9,898 us        0 us    1.980 mJ         0      0 pJ
        off         126 us       0      0 us        0 us        0 pJ         0      0 pJ
      """
    expect run_command("chip load -g lightest") == CommandResult { stdout: "{expected}\n" }
  })
}

test "two cores that work at different times both make way for the cluster" with scenarios {
  with_tool(hungry_chip(cores: 2), () => {
    load = """
      run 20ms
      timer core=0 every=10ms work=100us
      timer core=1 every=10ms at=5ms work=200us
      """
    expect timeline_of("chip - --timeline", input: load) == """
      place|state|start|asleep|leave|ready|predicted|actual|verdict
      cluster|off|250|290|4690|4750|4500|4500|right
      core 1|off|0|150|4750|5000|5000|5000|right
      cluster|off|5350|5390|9690|9750|4400|4400|right
      core 0|off|100|250|9750|10000|9900|9900|right
      cluster|off|10250|10290|14690|14750|4500|4500|right
      core 1|off|5200|5350|14750|15000|9800|9800|right
      cluster|off|15350|15390|19690|19750|4400|4400|right
      core 0|off|10100|10250|19750|20000|9900|9900|right
      core 1|off|15200|15350|19750|20000|4800|4800|right
      """
  })
}

test "the last core to rest earns the cluster's whole saving" with scenarios {
  with_tool(small_chip(cores: 2), () => {
    load = """
      run 10ms
      task core=0 limit=100us
      timer core=0 every=5ms work=100us
      timer core=1 at=0 work=200us
      """
    expect timeline_of("chip - -g foresight --timeline", input: load) == """
      place|state|start|asleep|leave|ready|predicted|actual|verdict
      cluster|awake|220|220|4960|4960|4740|4740|right
      core 0|retain|100|120|4960|5000|4900|4900|right
      cluster|retain|5101|5131|9910|9960|4859|4859|right
      core 1|retain|200|220|9960|10000|9800|9800|right
      core 0|gate|5100|5101|9999|10000|4900|4900|right
      """
  })
}

test "a core doesn't wait for a light sleeper to go deeper first" with scenarios {
  with_tool(hungry_chip(cores: 2), () => {
    load = """
      run 8ms
      timer core=0 every=4ms work=100us
      timer core=1 every=4ms at=400us work=100us
      """
    expect timeline_of("chip - --timeline", input: load) == """
      place|state|start|asleep|leave|ready|predicted|actual|verdict
      cluster|awake|250|250|399|399|149|149|right
      core 1|gate|0|1|399|400|400|400|right
      cluster|off|650|690|3690|3750|3100|3100|right
      core 0|off|100|250|3750|4000|3900|3900|right
      core 1|off|500|650|4150|4400|3900|3900|right
      cluster|off|4650|4690|7690|7750|3100|3100|right
      core 0|off|4100|4250|7750|8000|3900|3900|right
      core 1|off|4500|4650|7750|8000|3500|3500|right
      """
  })
}

// The core takes 50 nJ in nap and 60 nJ in off, but a nap would keep the cluster up for 1,000 nJ.
test "foresight pays more for a core so that the cluster can sleep" with scenarios {
  chip = """
    cores 1 busy=0 awake=100uW
    core-state nap power=50uW entry=0 exit=0 transition=0
    core-state off power=0 entry=0 exit=0 transition=60nJ
    cluster awake=1mW
    cluster-state down power=0 entry=0 exit=0 transition=0 needs=off
    """
  with_tool(chip, () => {
    expect run_command("chip - -g {each("predictive", "deepest")}", input: "run 1ms").stdout
      .contains("With foresight  60.000 nJ\nGap             0 pJ (0.0%)\n")
  })
}

// README.md gives this limit, and these figures.
test "a sleeping core doesn't choose again when the others fall asleep" with scenarios {
  with_tool(wearable_chip(cores: 4), () => {
    (core, energy) = each((0, "19.440 J"), (3, "12.960 J"))
    report = run_command("chip -", input: "run 3600s\ntask core={core} limit=1100us").stdout
    expect report.contains("Energy          {energy},")
    expect report.contains("Gap             0 pJ (0.0%)\n")
  })
}

test "tasks that come and go on two cores narrow what's left for the cluster" with scenarios {
  load = """
    run 40ms
    task core=0 limit=1100us at=10ms until=20ms name=sync
    task core=1 limit=50us at=20ms until=30ms name=usb
    timer core=2 every=10ms at=5ms work=300us name=tick
    interrupt core=1 at=35400us work=20us name=key
    """
  with_tool(wearable_chip(cores: 3), load, () => {
    expect timeline_of("chip load --timeline --sources") == """
      place|state|start|asleep|leave|ready|predicted|actual|verdict|cause
      cluster|retain|150|180|4910|4960|4810|4810|right|tick
      core 2|retain|0|20|4960|5000|5000|5000|right|tick
      cluster|retain|5320|5350|9910|9960|4640|4640|right|sync
      core 0|retain|0|20|9960|10000|10000|10000|right|sync
      cluster|retain|10020|10050|14910|14960|4940|4940|right|tick
      core 2|retain|5300|5320|14960|15000|9700|9700|right|tick
      cluster|retain|15320|15350|19700|19750|4430|4430|right|usb
      core 1|off|0|150|19750|20000|20000|20000|right|usb
      core 0|retain|10000|10020|19960|20000|10000|10000|right|sync
      cluster|awake|20150|20150|24960|24960|4810|4810|right|tick
      core 2|retain|15300|15320|24960|25000|9700|9700|right|tick
      cluster|awake|25320|25320|29999|29999|4679|4679|right|usb
      core 1|gate|20000|20001|29999|30000|10000|10000|right|usb
      cluster|retain|30020|30050|34910|34960|4940|4940|right|tick
      core 2|retain|25300|25320|34960|35000|9700|9700|right|tick
      cluster|retain|35320|35350|35400|35450|4430|80|too deep|key
      core 1|retain|30000|30020|35450|35490|10000|5400|right|key
      cluster|retain|35530|35560|39700|39750|4220|4220|right|(end)
      core 0|off|20000|20150|39750|40000|20000|20000|right|(end)
      core 1|retain|35510|35530|39960|40000|4490|4490|right|(end)
      core 2|retain|35300|35320|39960|40000|4700|4700|right|(end)
      """
  })
}
