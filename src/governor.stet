// Chooses how deeply to sleep. The same rules serve a core and the cluster.
import ./predictor { Predictor }
import ./states { Ladder, State, awake }
import ./units { Micros }

// What's known for certain as an idle stretch begins.
pub data Bounds {
  until_timer: Micros,
  limit: Micros,            // on the wakeup delay
  lightest_core: Size = 0,  // for the cluster, the least depth among its cores
}

pub fn Bounds.allows(self, state: State) -> Bool {
  state.costs.delay() <= @limit
    and state.break_even <= @until_timer
    and state.needs <= @lightest_core
}

// Returns the depth of the allowed state that takes the least energy over a stretch of this length.
// In a tie, the lighter state wins.
pub fn cheapest(ladder: Ladder, bounds: Bounds, length: Micros) -> Size {
  claim result < ladder.states.size and bounds.allows(ladder.states[result])
  claim every state in ladder.states {
    if bounds.allows(state) {
      ladder.states[result].costs.energy(length) <= state.costs.energy(length)
    }
  }

  claim every state in ladder.states[..result] {
    if bounds.allows(state) {
      ladder.states[result].costs.energy(length) < state.costs.energy(length)
    }
  }

  var best: Size = awake, least = ladder.states[awake].costs.energy(length)
  for depth in 1..ladder.states.size {
    invariant best < ladder.states.size and least == ladder.states[best].costs.energy(length)

    // No allowed state so far is cheaper than the best.
    invariant every seen in ladder.states[..depth] {
      if bounds.allows(seen) { least <= seen.costs.energy(length) }
    }

    state = ladder.states[depth]
    if not bounds.allows(state) { continue }
    energy = state.costs.energy(length)
    if energy < least { (best, least) = (depth, energy) }
  }

  best
}

// The timer in `bounds` may be one that the governor has set itself, in order to choose again.
pub data Choice { depth: Size, predicted: Micros, bounds: Bounds }

pub fn Choice.by_timer(depth: Size, bounds: Bounds) -> Choice {
  Choice { depth, predicted: bounds.until_timer, bounds }
}

// With 4, a deep sleep is worth trying if about one stretch in four goes uninterrupted.
const horizon_factor = 4

// Chooses by the history of interrupts, looking no further than a horizon that's a few times what
// the deepest useful state needs. If it chooses a lighter state, it wakes there to choose again.
//
// Without that wakeup, the last interrupt of a burst could leave it in a light sleep for hours. And
// without the horizon, the faintest chance of such a silence would call for deep sleep mid-burst.
pub fn choose_by_history(ladder: Ladder, bounds: Bounds, history: Predictor) -> Choice {
  claim never panics
  claim Predictor.predict.calls.size <= 2

  if_quiet = cheapest(ladder, bounds, bounds.until_timer)
  horizon = horizon_factor * ladder.states[if_quiet].beats_lighter
  near = Bounds { ..bounds, until_timer: min(horizon, bounds.until_timer) }
  predicted = history.predict(near.until_timer)
  depth = cheapest(ladder, near, predicted)
  if depth != if_quiet or near == bounds { return Choice { depth, predicted, bounds: near } }
  Choice { depth, predicted: history.predict(bounds.until_timer), bounds }
}

// Returns the depth of the lightest sleep that's allowed, or `awake` if none is.
pub fn lightest(ladder: Ladder, bounds: Bounds) -> Size {
  for depth in 1..ladder.states.size {
    if bounds.allows(ladder.states[depth]) { return depth }
  }

  awake
}

pub fn deepest(ladder: Ladder, bounds: Bounds) -> Size {
  ladder.states.find_last_where(state => bounds.allows(state))
    else panic("staying awake is always allowed")
}

pub table Verdict | text: Str {
  right           | "right"
  too_deep        | "too deep"
  too_light       | "too light"
}

pub data Hindsight { verdict: Verdict, wasted: i128 }

// Judges a choice once the stretch's length is known. It was a mistake only if a state that was
// allowed would have taken less energy.
pub fn judge(ladder: Ladder, bounds: Bounds, depth: Size, length: Micros) -> Hindsight {
  require depth < ladder.states.size
  claim (result.verdict == :right) == every state in ladder.states {
    if bounds.allows(state) {
      ladder.states[depth].costs.energy(length) <= state.costs.energy(length)
    }
  }

  best = cheapest(ladder, bounds, length)
  wasted = ladder.states[depth].costs.energy(length) - ladder.states[best].costs.energy(length)
  if wasted <= 0 { return Hindsight { verdict: :right, wasted: 0 } }
  Hindsight { verdict: if depth > best { :too_deep } else { :too_light }, wasted }
}
