// The sleep states of a core or a cluster, what it costs to spend an idle stretch in each, and when
// each is allowed.
import ./units { Micros, Microwatts, Picojoules }

// The depth of the state in which a core or a cluster idles without sleeping.
pub const awake = 0

pub data Costs {
  power: Microwatts,  // while it rests in the state
  entry: Micros = 0,  // An entry can't be abandoned once it has begun.
  exit: Micros = 0,
  transition: Picojoules = 0,  // for one entry and one exit together
}

// The longest wait for a wakeup, which is when it's asked for just as the entry begins.
pub fn Costs.delay(self) -> Int { @entry + @exit }

// The picojoules that an idle stretch takes. Even a very short one pays for the whole transition.
pub fn Costs.energy(self, length: Micros) -> i128 {
  i128(@power) * max(length - @delay(), 0) + @transition
}

// Whether there's time to get in and out, and doing so takes no more energy than staying awake.
pub spec fn Costs.pays_off(self, length: Int, awake_power: Int) -> Bool {
  resting = length - @entry - @exit
  resting >= 0 and @transition + @power * resting <= awake_power * length
}

// What the transition takes beyond resting in the state for as long.
fn Costs.overhead(self) -> i128 { i128(@transition) - i128(@power) * @delay() }

// Returns the shortest idle stretch for which the state pays off.
fn Costs.break_even(self, awake_power: Microwatts) -> Int {
  require @power < awake_power
  claim result >= @delay()
  claim every length: Int { (length >= result) == @pays_off(length, awake_power) }

  overhead = @overhead()
  if overhead <= 0 { return @delay() }
  max(@delay(), Int(overhead).ceil_div(awake_power - @power))
}

pub data State {
  name: Text,
  costs: Costs,
  break_even: Int,
  beats_lighter: Micros = 1,  // Over any longer stretch, it's cheaper than every lighter state.
  needs: Size = 0,  // for a cluster's state, the depth that every core has to have reached
}

// What's known for certain as an idle stretch begins.
pub data Bounds {
  until_timer: Micros,
  limit: Micros,            // on the wakeup delay
  lightest_core: Size = 0,  // for the cluster, the least depth among its cores
}

pub fn Bounds.allows(self, state: State) -> Bool {
  state.costs.delay() <= @limit
    and state.break_even <= @until_timer
    and state.needs <= @lightest_core
}

// The states from lightest to deepest. A state's position is its depth.
pub type Ladder { pub readonly states: List<State> } where states.size > 0
  claim @states[awake].costs.delay() == 0 and @states[awake].break_even == 0
  claim @states[awake].needs == 0
  claim every state in @states {
    state.break_even >= state.costs.delay() and state.beats_lighter > 0
  }
  claim every state in @states {
    every length: Int {
      (length >= state.break_even) == state.costs.pays_off(length, @states[awake].costs.power)
    }
  }

pub fn Ladder.new(awake_power: Microwatts) -> Ladder {
  Ladder { states: [State { name: "awake", costs: Costs { power: awake_power }, break_even: 0 }] }
}

pub type BadState = name_taken | saves_no_power

// Adds a state that's deeper than all the others.
pub fn Ladder.add(edit self, name: Str, costs: Costs, needs: Size = 0) {
  // The rules are claimed of the costs in the ladder, so those have to be the ones that were given.
  claim if succeeds {
    @states.size == old @states.size + 1
      and (old @states).is_prefix_of(@states)
      and @states.last() is some(added)
      and added.costs == costs
      and added.needs == needs
  }

  if @find(name) is not none { fail BadState.name_taken }
  if @states.any(lighter => lighter.costs.power <= costs.power) { fail BadState.saves_no_power }

  break_even = costs.break_even(@states[awake].costs.power)
  var last_crossing = i128(max(break_even, 1))
  for lighter in @states {
    crossing = (costs.overhead() - lighter.costs.overhead()) / (lighter.costs.power - costs.power)
    last_crossing = max(last_crossing, crossing + 1)
  }

  beats_lighter = Int(min(last_crossing, i128(units.max_time)))  // No stretch is longer.
  @states.push(State { name, costs, break_even, beats_lighter, needs })
}

// Returns a ladder of just `awake` and the states at these depths.
pub fn Ladder.keeping(self, depths: [Size]) -> Ladder {
  Ladder { states: [@states[awake]] + depths.map(depth => @states[depth]) }
}

// Returns the depth of the state with this name.
pub fn Ladder.find(self, name: Str) -> Size? { @states.find_where(state => state.name == name) }
