// How the predictive governor follows its history, and when it wakes to choose again.
import server/scenarios { CommandResult, run_command }
import ../main { timeline_of, with_tool }
import ../samples { hungry_chip, wearable_chip }

const slow_or_quick_timeline: [u8] = embed "timelines/slow_or_quick.txt"
const frames_timeline: [u8] = embed "timelines/frames.txt"

// nap is worth it for the first stretches, of 9 us, but not for the later ones of 1 or 2 us.
test "the governor follows stretches that get a little shorter" with scenarios {
  with_tool(() => {
    load = """
      run 20ms
      task core=0 limit=10us
      interrupt core=0 every=20us until=1ms work=10us
      interrupt core=0 every=20us at=1ms work=18us
      """
    rows = timeline_of("chip - --timeline", input: load).lines().map(row => "{row}")
    last_rows = rows.filter(row => row.starts_with("core 0")).last_items(800).map(row => "{row}")
    expect last_rows.count(row => row.ends_with("|right")) == 800
  })
}

// Over 12 us, both of the cluster's states take 108 pJ. Over 10 us, slow takes 72 pJ and quick 90.
test "the cluster's state fits its prediction, even if a deeper state is quicker" with scenarios {
  chip = """
    cores 1 busy=99uW awake=50uW
    core-state gate power=0 entry=0 exit=0 transition=0
    cluster awake=20uW
    cluster-state slow power=18uW entry=9us exit=1us transition=72pJ
    cluster-state quick power=9uW entry=0 exit=0 transition=0
    """
  load = "run 200us\ninterrupt core=0 every=2us work=0"
  with_tool(chip, load, () => {
    timeline = timeline_of("chip load --timeline")
    expect timeline.contains("cluster|slow|80|89|89|90|12|2|too light\n")
    expect timeline.contains("cluster|slow|90|99|99|100|10|2|too light\n")
    expect "{timeline}\n" == slow_or_quick_timeline.utf8()
  })
}

test "after a burst of frames, an hour of silence is spent in deep sleep" with scenarios {
  load = "run 3600s\ninterrupt core=0 every=16667us work=2ms until=10s"
  with_tool(wearable_chip(cores: 4), load, () => {
    expected = """
      Governor        predictive
      Run             3600.000 s
      Energy          2.753 J, a mean of 765 uW
      With foresight  2.753 J
      Gap             521.688 uJ (0.0%)
      Choices         1,205
      Too deep        69 (5.7%)
      Too light       1 (0.1%)

      Core 0    break-even  visits          in state  in transit      energy  mistakes      wasted
        busy                            1,200,000 us              144.000 mJ
        awake         0 us       0              0 us        0 us        0 pJ         0        0 pJ
        gate          2 us       0              0 us        0 us        0 pJ         0        0 pJ
        retain      115 us     531      7,797,128 us   31,860 us   26.046 mJ         1  115.875 uJ
        off       1,002 us      70  3,590,943,012 us   28,000 us  362.244 mJ        69  177.904 uJ

      Core 1    break-even  visits          in state  in transit      energy  mistakes      wasted
        busy                                    0 us                    0 pJ
        awake         0 us       0              0 us        0 us        0 pJ         0        0 pJ
        gate          2 us       0              0 us        0 us        0 pJ         0        0 pJ
        retain      115 us       0              0 us        0 us        0 pJ         0        0 pJ
        off       1,002 us       1  3,599,999,600 us      400 us  360.045 mJ         0        0 pJ

      Core 2    break-even  visits          in state  in transit      energy  mistakes      wasted
        busy                                    0 us                    0 pJ
        awake         0 us       0              0 us        0 us        0 pJ         0        0 pJ
        gate          2 us       0              0 us        0 us        0 pJ         0        0 pJ
        retain      115 us       0              0 us        0 us        0 pJ         0        0 pJ
        off       1,002 us       1  3,599,999,600 us      400 us  360.045 mJ         0        0 pJ

      Core 3    break-even  visits          in state  in transit      energy  mistakes      wasted
        busy                                    0 us                    0 pJ
        awake         0 us       0              0 us        0 us        0 pJ         0        0 pJ
        gate          2 us       0              0 us        0 us        0 pJ         0        0 pJ
        retain      115 us       0              0 us        0 us        0 pJ         0        0 pJ
        off       1,002 us       1  3,599,999,600 us      400 us  360.045 mJ         0        0 pJ

      Cluster   break-even  visits          in state  in transit      energy  mistakes      wasted
        busy                            1,259,860 us               25.197 mJ
        awake         0 us       0              0 us        0 us        0 pJ         0        0 pJ
        retain      174 us       0              0 us        0 us        0 pJ         0        0 pJ
        off       3,031 us     601  3,598,139,140 us  601,000 us     1.116 J         0        0 pJ
      """
    expect run_command("chip load") == CommandResult { stdout: "{expected}\n" }
  })
}

// The core's own energy calls for off, and only its share tips it into retain.
test "a core that sleeps lightly for its share wakes at four times its prediction" with scenarios {
  load = "run 1s\ninterrupt core=0 every=16ms work=100us until=700ms name=frame"
  with_tool(hungry_chip(cores: 1, needs_off: false), load, () => {
    timeline = timeline_of("chip load --timeline --sources")
    expect timeline.lines().last_items(3).join("\n") == """
      core 0|retain|688200|688220|755400|755440|16810|67240|too light|(governor)
      cluster|off|755590|755630|999690|999750|215609|244160|right|(end)
      core 0|off|755440|755590|999750|1000000|215978|244560|right|(end)
      """
    expect "{timeline}\n" == frames_timeline.utf8()
  })
}

// With this limit, off would keep the cluster from its own off, however long the silence.
test "a light sleep that stays the cheapest isn't woken to choose again" with scenarios {
  load = "run 600s\ntask core=3 limit=1100us\ninterrupt core=3 every=15ms work=100us until=5s"
  with_tool(wearable_chip(cores: 4), load, () => {
    expected = """
      Governor        predictive
      Run             600.000 s
      Energy          2.187 J, a mean of 3.644 mW
      With foresight  2.187 J
      Gap             0 pJ (0.0%)
      Choices         671
      Too deep        0 (0.0%)
      Too light       0 (0.0%)

      Core 0    break-even  visits        in state  in transit      energy  mistakes  wasted
        busy                                  0 us                    0 pJ
        awake         0 us       0            0 us        0 us        0 pJ         0    0 pJ
        gate          2 us       0            0 us        0 us        0 pJ         0    0 pJ
        retain      115 us       0            0 us        0 us        0 pJ         0    0 pJ
        off       1,002 us       1  599,999,600 us      400 us   60.045 mJ         0    0 pJ

      Core 1    break-even  visits        in state  in transit      energy  mistakes  wasted
        busy                                  0 us                    0 pJ
        awake         0 us       0            0 us        0 us        0 pJ         0    0 pJ
        gate          2 us       0            0 us        0 us        0 pJ         0    0 pJ
        retain      115 us       0            0 us        0 us        0 pJ         0    0 pJ
        off       1,002 us       1  599,999,600 us      400 us   60.045 mJ         0    0 pJ

      Core 2    break-even  visits        in state  in transit      energy  mistakes  wasted
        busy                                  0 us                    0 pJ
        awake         0 us       0            0 us        0 us        0 pJ         0    0 pJ
        gate          2 us       0            0 us        0 us        0 pJ         0    0 pJ
        retain      115 us       0            0 us        0 us        0 pJ         0    0 pJ
        off       1,002 us       1  599,999,600 us      400 us   60.045 mJ         0    0 pJ

      Core 3    break-even  visits        in state  in transit      energy  mistakes  wasted
        busy                             33,400 us                4.008 mJ
        awake         0 us       0            0 us        0 us        0 pJ         0    0 pJ
        gate          2 us       0            0 us        0 us        0 pJ         0    0 pJ
        retain      115 us     334  599,946,560 us   20,040 us     1.802 J         0    0 pJ
        off       1,002 us       0            0 us        0 us        0 pJ         0    0 pJ

      Cluster   break-even  visits        in state  in transit      energy  mistakes  wasted
        busy                             53,680 us                1.074 mJ
        awake         0 us       0            0 us        0 us        0 pJ         0    0 pJ
        retain      174 us       0            0 us        0 us        0 pJ         0    0 pJ
        off       3,031 us     334  599,612,320 us  334,000 us  199.924 mJ         0    0 pJ
      """
    expect run_command("chip load") == CommandResult { stdout: "{expected}\n" }
  })
}
