// Chips for the tests. The first has numbers that are easy to work by hand, and the others have the
// cores of examples/wearable.chip.
import ./events { Event, Schedule }
import ./simulation { Chip }
import ./states { Costs, Ladder }
import ./units { Micros }

pub const nap = 1
pub const off = 2
pub const retain = 1
pub const down = 2

// nap breaks even at 2 us, and off at 100 us. off is cheaper than nap from 223 us.
pub fn core_ladder() -> Ladder {
  var ladder = Ladder(100)
  ladder.add("nap", Costs { power: 50, entry: 1, exit: 1, transition: 200 })
  ladder.add("off", Costs { power: 10, entry: 20, exit: 30, transition: 9500 })
  ladder
}

// retain breaks even at 10 us. down breaks even at 200 us, and needs every core to be off.
pub fn cluster_ladder() -> Ladder {
  var ladder = Ladder(60)
  ladder.add("retain", Costs { power: 30, entry: 5, exit: 5, transition: 600 })
  ladder.add("down", Costs { power: 0, entry: 40, exit: 60, transition: 12_000 }, needs: off)
  ladder
}

pub fn sample_chip() -> Chip {
  Chip { busy_power: 200, core_states: core_ladder(), cluster_states: cluster_ladder() }
}

// The same chip as a file.
pub const chip_text = """
  cores 2 busy=200uW awake=100uW
  core-state nap power=50uW entry=1us exit=1us transition=200pJ
  core-state off power=10uW entry=20us exit=30us transition=9.5nJ

  cluster awake=60uW  # the shared cache
  cluster-state retain power=30uW entry=5us exit=5us transition=600pJ
  cluster-state down power=0 entry=40us exit=60us transition=12nJ needs=off
  """

pub fn once(at: Micros, work: Micros) -> Schedule { Schedule { singles: [Event { at, work }] } }

const gate_and_retain = """
  core-state gate power=12mW entry=1us exit=1us transition=90nJ
  core-state retain power=3mW entry=20us exit=40us transition=5uJ
  """
const core_off = "core-state off power=100uW entry=150us exit=250us transition=45uJ"
const retaining_cluster = """
  cluster awake=20mW
  cluster-state retain power=5mW entry=30us exit=50us transition=3uJ
  """

fn watch_cores(count: Int) -> Text { "cores {count} busy=120mW awake=45mW\n{gate_and_retain}" }

// The example chip, whose cluster's deepest state may have another name.
pub fn wearable_chip(cores: Int, cluster_off: Str = "off") -> Text {
  """
    {watch_cores(cores)}
    {core_off}
    {retaining_cluster}
    cluster-state {cluster_off} power=300uW entry=400us exit=600us transition=60uJ needs=retain
    """
}

// Nothing goes deeper than retain.
pub fn small_chip(cores: Int) -> Text { "{watch_cores(cores)}\n{retaining_cluster}" }

// Its cluster draws more than a busy core, and by default can sleep only if the cores are off.
pub fn hungry_chip(cores: Int, needs_off: Bool = true) -> Text {
  needs = if needs_off { " needs=off" } else { "" }
  """
    {watch_cores(cores)}
    {core_off}
    cluster awake=200mW
    cluster-state off power=300uW entry=40us exit=60us transition=25uJ{needs}
    """
}
