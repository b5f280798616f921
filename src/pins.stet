// A pin gives a core one fixed sleep state, in place of the governor's choice.
import ./states { Ladder, awake }

pub data Pins {
  given: List<Text> = [],           // as the user wrote them, even those that are overridden
  depths: Map<Size, Size> = Map(),  // what each pinned core takes, by the core's number
}

pub table Problem | message: Str {
  malformed       | "should be CORE=STATE, where CORE is a number or 'all'"
  unknown_core    | "names a core that the chip doesn't have"
  unknown_state   | "names a core state that the chip doesn't have"
}

pub data WrongPin { pin: Text, problem: Problem }

const digits = ascii_set("0123456789")

// Reads pins such as 1=off and all=retain. Where two cover one core, the later one wins.
pub fn read_pins(given: [Text], core_states: Ladder, core_count: Size) -> Pins {
  var depths = Map<Size, Size>()
  for pin in given {
    (core, some(state)) = pin.cut('=') else fail WrongPin { pin, problem: :malformed }
    is_number = not core.is_empty() and core.skip(0, digits) == core.size
    if not is_number and core != "all" { fail WrongPin { pin, problem: :malformed } }
    depth = core_states.find(state) else fail WrongPin { pin, problem: :unknown_state }
    if core == "all" {
      for index in 0..core_count { depths[index] = depth }
    } else if core.parse_digits(10) is some(index) and index < core_count {
      depths[index] = depth
    } else {
      fail WrongPin { pin, problem: :unknown_core }
    }
  }

  Pins { given, depths }
}

// Returns, for each core, the cluster's states that it may earn a share of. Another core's pin
// rules out those that it's too light for, even while it gives way. Cores with the same pin ignore
// each other's, or a pin on them all could never be judged too light for the cluster.
pub fn Pins.shareable_states(self, cluster_states: Ladder, core_count: Size) -> List<Ladder> {
  pinned_depths = Set.of(@depths.values()).keys()
  List.filled_by(core_count, index => {
    own = @depths.get(index)
    lightest_other = pinned_depths.filter(depth => depth != own).min() else return cluster_states
    reachable_states(cluster_states, lightest_other)
  })
}

// The cluster's states that are left if some core goes no deeper than this.
fn reachable_states(cluster_states: Ladder, core_depth: Size) -> Ladder {
  var kept = List<Size>()
  for depth in 1..cluster_states.states.size {
    if core_depth != awake and cluster_states.states[depth].needs <= core_depth { kept.push(depth) }
  }

  cluster_states.keeping(kept)
}
