// Reads the description of a chip. README.md gives the format.
import ./simulation { Chip }
import ./states { Costs, Ladder }
import ./syntax { FileReader, Line, invalid }
import ./units { Microwatts }

// Each wakeup looks at every core, which suits the handful that share a real cluster.
const max_cores = 1024

data Cores { count: Size, busy_power: Microwatts, states: Ladder }

pub type Reader { cores: Cores? = none, cluster: Ladder? = none }

pub Reader is FileReader {
  fn add_line(edit self, edit line: Line) {
    match line.word("a keyword") {
      "cores" => @read_cores(edit line)
      "cluster" => @read_cluster(edit line)
      "core-state" => {
        edit cores = @cores else fail invalid("the 'cores' line has to come first")
        read_state(edit line, edit cores.states, states.awake)
      }
      "cluster-state" => {
        needs = if line.field("needs") is some(name) { @core_depth(name) } else { states.awake }
        edit ladder = @cluster else fail invalid("the 'cluster' line has to come first")
        read_state(edit line, edit ladder, needs)
      }
      else => fail invalid("expected cores, core-state, cluster or cluster-state")
    }
  }

  // Returns the chip, and how many cores it has.
  fn finish(take self) -> (Chip, Size) {
    cores = @cores else fail invalid("there's no 'cores' line")
    cluster_states = @cluster else fail invalid("there's no 'cluster' line")
    (Chip { busy_power: cores.busy_power, core_states: cores.states, cluster_states }, cores.count)
  }
}

pub fn Reader.new() -> Reader { Reader {} }

fn Reader.read_cores(edit self, edit line: Line) {
  if @cores is not none { fail invalid("there's already a 'cores' line") }
  @cores = Cores {
    count: syntax.number(line.word("the number of cores"), "the number of cores", 1, max_cores),
    busy_power: line.required("busy", units.power),
    states: Ladder(line.required("awake", units.power)),
  }
}

fn Reader.read_cluster(edit self, edit line: Line) {
  if @cluster is not none { fail invalid("there's already a 'cluster' line") }
  @cluster = Ladder(line.required("awake", units.power))
}

fn Reader.core_depth(self, name: Str) -> Size {
  @cores?.states.find(name) else fail invalid("no core state above is named '{name}'")
}

fn read_state(edit line: Line, edit ladder: Ladder, needs: Size) {
  name = line.word("the state's name")
  if name.char_list().any(c => c.is_unsafe_to_print()) { fail invalid("the name can't be printed") }
  costs = Costs {
    power: line.required("power", units.power),
    entry: line.required("entry", units.time),
    exit: line.required("exit", units.time),
    transition: line.required("transition", units.energy),
  }

  ladder.add(name, costs, needs) catch problem {
    fail invalid(match problem {
      :name_taken => "there's already a state named '{name}'"
      :saves_no_power => "'{name}' has to draw less power than the state before it"
    })
  }
}
