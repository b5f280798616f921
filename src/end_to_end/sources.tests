// --sources and --without.
import server/scenarios { CommandResult, run_command }
import ../main { timeline_of, with_tool }
import ../samples { wearable_chip }

const limited_load = """
  run 50ms
  task core=0 limit=50us name=usb
  task core=0 limit=50us name=codec
  task core=0 limit=300us name=gps
  timer core=0 every=10ms work=100us name=tick
  """

test "each source has a row, by what leaving it out would save" with scenarios {
  load = """
    run 100ms
    timer core=0 every=20ms work=100us name=sensor
    interrupt core=0 every=20ms at=400us work=200us name=sensor
    interrupt core=1 every=500us at=70ms until=90ms work=40us name=radio
    task core=1 limit=200us at=10ms until=60ms name=audio
    interrupt name=audio core=1 every=10ms at=15ms until=60ms work=600us
    timer core=0 at=55ms work=2ms
    interrupt core=0 at=200ms work=2ms name=touch
    """
  with_tool(wearable_chip(cores: 2), load, () => {
    expected = """
      Governor        predictive
      Run             100.000 ms
      Energy          2.889 mJ, a mean of 28.886 mW
      With foresight  2.520 mJ
      Gap             368.779 uJ (14.6%)
      Choices         111
      Too deep        45 (40.5%)
      Too light       1 (0.9%)

      Source      events  core wakeups  cluster wakeups  longest wait      saving  of total
      radio           40            39               35        850 us  828.111 uJ     28.7%
      sensor          10             9                7        790 us  401.404 uJ     13.9%
      audio            5             7                6         90 us  400.262 uJ     13.9%
      timer            1             1                1          0 us  226.470 uJ      7.8%
      touch            0             0                0          0 us        0 pJ      0.0%
      (governor)                     1                1
      (end)                          2                1
      """
    expect run_command("chip load --sources") == CommandResult { stdout: "{expected}\n" }
  })
}

test "one task's limit hides another's" with scenarios {
  with_tool(wearable_chip(cores: 1), () => {
    expected = """
      Governor        predictive
      Run             50.000 ms
      Energy          1.600 mJ, a mean of 32.001 mW
      With foresight  1.600 mJ
      Gap             0 pJ (0.0%)
      Choices         2
      Too deep        0 (0.0%)
      Too light       0 (0.0%)

      Source      events  core wakeups  cluster wakeups  longest wait    saving  of total
      codec            0             0                0          0 us  1.192 mJ     74.5%
      gps              0             0                0          0 us      0 pJ      0.0%
      (governor)                     0                0
      (end)                          1                0
      """
    expect run_command("chip - --sources --without usb --without tick", input: limited_load)
      == CommandResult { stdout: "{expected}\n" }
  })
}

test "a saving may be negative" with scenarios {
  load = """
    run 20ms
    interrupt core=0 every=500us work=40us name=radio
    task core=0 limit=100us name=audio
    """
  with_tool(wearable_chip(cores: 1), load, () => {
    expected = """
      Governor        deepest
      Run             20.000 ms
      Energy          840.000 uJ, a mean of 42.000 mW
      With foresight  644.640 uJ
      Gap             195.360 uJ (30.3%)
      Choices         80
      Too deep        40 (50.0%)
      Too light       0 (0.0%)

      Source      events  core wakeups  cluster wakeups  longest wait       saving  of total
      radio           40            39                0         40 us   375.180 uJ     44.7%
      audio            0             0                0          0 us  -926.980 uJ   -110.4%
      (governor)                     0                0
      (end)                          1                0
      """
    expect run_command("chip load --sources -g deepest") == CommandResult { stdout: "{expected}\n" }
  })
}

test "with no energy, rows go by name and have no percentage" with scenarios {
  chip = """
    cores 1 busy=0 awake=0
    cluster awake=0
    """
  load = """
    run 1ms
    timer core=0 every=1us work=0
    task core=0 limit=0 name=usb
    task core=0 limit=0 name=USB
    """
  with_tool(chip, load, () => {
    expected = """
      Governor        predictive
      Run             1.000 ms
      Energy          0 pJ, a mean of 0 uW
      With foresight  0 pJ
      Gap             0 pJ
      Choices         1,000
      Too deep        0 (0.0%)
      Too light       0 (0.0%)

      Source      events  core wakeups  cluster wakeups  longest wait  saving  of total
      USB              0             0                0          0 us    0 pJ
      timer        1,000             0                0          0 us    0 pJ
      usb              0             0                0          0 us    0 pJ
      (governor)                     0                0
      (end)                          0                0
      """
    expect run_command("chip load --sources") == CommandResult { stdout: "{expected}\n" }
  })
}

// Both savings show as 1.000 mJ, but b's is 1 pJ more.
test "rows go by the exact saving, and not by the one that's shown" with scenarios {
  chip = "cores 1 busy=1uW awake=0\ncluster awake=0"
  with_tool(chip, () => {
    load =
      "run 3000s\ntimer core=0 at=0 work=1000s name=a\ntimer core=0 at=0 work=1000000001us name=b"
    expect run_command("chip - --sources", input: load).stdout.lines()[10..12] == [
      "b                1             0                0          0 us  1.000 mJ     50.0%",
      "a                1             0                0          0 us  1.000 mJ     50.0%",
    ]
  })
}

test "the timeline gives each stretch's cause, and a tie goes by byte order" with scenarios {
  load = """
    run 40ms
    timer core=0 at=5ms work=100us name=poll
    timer core=0 at=5ms work=100us name=clock
    interrupt core=0 at=4750us work=10us name=button
    interrupt core=1 at=9ms work=100us name=radio
    interrupt core=0 at=9ms work=100us name=touch
    timer core=1 at=15ms work=100us name=beacon
    interrupt core=0 at=14500us work=100us name=touch
    task core=1 limit=200us at=25ms until=30ms name=call
    task core=1 limit=2ms at=25ms until=30ms name=backup
    task core=0 limit=5ms until=40ms name=app
    """
  with_tool(wearable_chip(cores: 2), load, () => {
    expect timeline_of("chip load --sources --timeline -g deepest") == """
      place|state|start|asleep|leave|ready|predicted|actual|verdict|cause
      cluster|off|150|550|4150|4750|4600|4600|too deep|clock
      core 0|off|0|150|4750|5000|5000|4750|too deep|clock
      cluster|off|5360|5760|9000|9600|9390|3640|too deep|radio
      core 0|off|5210|5360|9600|9850|34790|3790|too deep|touch
      core 1|off|0|150|9600|9850|15000|9000|too deep|radio
      cluster|off|10100|10500|14150|14750|4650|4400|too deep|beacon
      core 0|off|9950|10100|14750|15000|30050|4550|too deep|touch
      core 1|off|9950|10100|14750|15000|5050|5050|too deep|beacon
      cluster|off|15250|15650|24150|24750|9500|9500|too deep|backup
      core 1|off|15100|15250|24750|25000|9900|9900|too deep|backup
      cluster|retain|25020|25050|29910|29960|4940|4940|right|call
      core 1|retain|25000|25020|29960|30000|5000|5000|right|call
      cluster|off|30150|30550|39150|39750|9600|9600|too deep|(end)
      core 0|off|15100|15250|39750|40000|24900|24900|right|(end)
      core 1|off|30000|30150|39750|40000|10000|10000|too deep|(end)
      """
  })
}

test "sources are left out, in foresight's run too" with scenarios {
  with_tool(wearable_chip(cores: 1), limited_load, () => {
    expected = """
      Governor        predictive
      Run             50.000 ms
      Energy          507.600 uJ, a mean of 10.152 mW
      With foresight  507.600 uJ
      Gap             0 pJ (0.0%)
      Choices         10
      Too deep        0 (0.0%)
      Too light       0 (0.0%)

      Core 0    break-even  visits   in state  in transit      energy  mistakes  wasted
        busy                           500 us               60.000 uJ
        awake         0 us       0       0 us        0 us        0 pJ         0    0 pJ
        gate          2 us       0       0 us        0 us        0 pJ         0    0 pJ
        retain      115 us       5  49,200 us      300 us  172.600 uJ         0    0 pJ
        off       1,002 us       0       0 us        0 us        0 pJ         0    0 pJ

      Cluster   break-even  visits   in state  in transit      energy  mistakes  wasted
        busy                           800 us               16.000 uJ
        awake         0 us       0       0 us        0 us        0 pJ         0    0 pJ
        retain      174 us       5  48,800 us      400 us  259.000 uJ         0    0 pJ
        off       3,031 us       0       0 us        0 us        0 pJ         0    0 pJ
      """
    expect run_command("chip load --without usb --without codec{each("", " --without usb")}")
      == CommandResult { stdout: "{expected}\n" }
  })
}

test "a series keeps its jitter when an earlier one is left out" with scenarios {
  load = """
    run 100ms
    timer core=0 every=3ms work=100us
    interrupt core=0 every=500us jitter=200us at=1ms until=9ms work=40us name=radio
    """
  with_tool(wearable_chip(cores: 1), load, () => {
    expect timeline_of("chip load --without timer --timeline --sources") == """
      place|state|start|asleep|leave|ready|predicted|actual|verdict|cause
      cluster|off|150|550|1000|1600|99600|850|too deep|radio
      core 0|off|0|150|1600|1850|100000|1000|too deep|radio
      cluster|off|2080|2480|2480|3080|97670|9|too deep|radio
      core 0|off|1930|2080|3080|3330|98070|159|too deep|radio
      cluster|off|3600|4000|4000|4600|84133|54|too deep|radio
      core 0|off|3450|3600|4600|4850|84502|204|too deep|radio
      cluster|off|5160|5560|5560|6160|73721|278|too deep|radio
      core 0|off|5010|5160|6160|6410|72766|428|too deep|radio
      core 0|off|6490|6640|6640|6890|65118|142|too deep|radio
      cluster|off|7080|7480|7480|8080|65342|235|too deep|radio
      core 0|off|6930|7080|8080|8330|56731|385|too deep|radio
      core 0|off|8410|8560|8560|8810|51560|147|too deep|radio
      cluster|off|9000|9400|99150|99750|57627|90750|right|(end)
      core 0|off|8850|9000|99750|100000|44919|91150|right|(end)
      """
  })
}

test "a name that no line has is a wrong option" with scenarios {
  load = "run 10ms\ninterrupt core=0 at=1ms work=40us name=radio\n"
  with_tool(wearable_chip(cores: 1), load, () => {
    (name, shown) = each(("Radio", "Radio"), ("interrupt", "interrupt"), ("(end)", "\"(end)\""))
    expect run_command("chip load --without radio --without {name}")
      == CommandResult { exit_code: 2, stderr: "doze: --without: no line has the name {shown}\n" }
  })
}
