// Chooses how deeply to sleep. The same rules serve a core and the cluster, but only a core has an
// outlook on what its choice would let the cluster save.
import ./predictor { Predictor }
import ./sharing { Outlook }
import ./states { Bounds, Ladder, awake }
import ./units { Micros }

// The energy that an allowed state takes over a stretch, less any share of the cluster's saving.
fn price(ladder: Ladder, bounds: Bounds, depth: Size, length: Micros, outlook: Outlook?) -> i128 {
  require depth < ladder.states.size and bounds.allows(ladder.states[depth])
  claim never panics
  claim terminates

  costs = ladder.states[depth].costs
  costs.energy(length) - (outlook?.share(bounds, depth, costs, length) else 0)
}

// Returns the depth of the allowed state with the lowest price over a stretch of this length. In a
// tie, the lighter state wins.
pub fn cheapest(ladder: Ladder, bounds: Bounds, length: Micros, outlook: Outlook? = none) -> Size {
  claim never panics
  claim terminates
  claim result < ladder.states.size and bounds.allows(ladder.states[result])
  claim every depth, state in ladder.states {
    if bounds.allows(state) {
      price(ladder, bounds, result, length, outlook)
        <= price(ladder, bounds, depth, length, outlook)
    }
  }

  claim every depth, state in ladder.states[..result] {
    if bounds.allows(state) {
      price(ladder, bounds, result, length, outlook) < price(ladder, bounds, depth, length, outlook)
    }
  }

  var best: Size = awake, least = price(ladder, bounds, awake, length, outlook)
  for depth in 1..ladder.states.size {
    invariant least == price(ladder, bounds, best, length, outlook)

    // No allowed state so far is cheaper than the best.
    invariant every seen in 0..depth {
      if bounds.allows(ladder.states[seen]) {
        least <= price(ladder, bounds, seen, length, outlook)
      }
    }

    if not bounds.allows(ladder.states[depth]) { continue }
    asked = price(ladder, bounds, depth, length, outlook)
    if asked < least { (best, least) = (depth, asked) }
  }

  best
}

// Whether this state is allowed, and no other allowed state has a lower price over this length.
pub spec fn has_lowest_price(
  ladder: Ladder,
  bounds: Bounds,
  depth: Size,
  length: Micros,
  outlook: Outlook?,
) -> Bool {
  depth < ladder.states.size
    and bounds.allows(ladder.states[depth])
    and every other, state in ladder.states {
      if bounds.allows(state) {
        price(ladder, bounds, depth, length, outlook)
          <= price(ladder, bounds, other, length, outlook)
      }
    }
}

// The timer in `bounds` may be one that the governor has set itself, in order to choose again.
pub data Choice { depth: Size, predicted: Micros, bounds: Bounds }

pub fn Choice.by_timer(depth: Size, bounds: Bounds) -> Choice {
  Choice { depth, predicted: bounds.until_timer, bounds }
}

pub fn Choice.by_price(
  ladder: Ladder,
  bounds: Bounds,
  predicted: Micros,
  outlook: Outlook?,
) -> Choice {
  Choice { depth: cheapest(ladder, bounds, predicted, outlook), predicted, bounds }
}

// The governor looks no further than a horizon, which is this many times the stretch that the best
// state for a silence needs. With 4, that state is worth trying if about one stretch in four goes
// uninterrupted.
const horizon_factor = 4

// An interrupt is overdue once a stretch has lasted this many times its prediction.
const overdue_factor = 4

// Chooses by the history of interrupts. If it takes a state that would be wrong for a silence, it
// sets a timer to choose again, either at the horizon or for when the interrupt is overdue.
//
// Without that wakeup, the last interrupt of a burst could leave it in a light sleep for hours. And
// without the horizon, the faintest chance of such a silence would call for deep sleep mid-burst.
pub fn choose_by_history(
  ladder: Ladder,
  bounds: Bounds,
  history: Predictor,
  outlook: Outlook? = none,
) -> Choice {
  claim never panics
  claim Predictor.predict.calls.size <= 2

  // The horizon, and whether to wake there, go by energy alone, with no share.
  if_quiet = cheapest(ladder, bounds, bounds.until_timer)
  horizon = horizon_factor * ladder.states[if_quiet].beats_lighter

  // The next timer comes soon enough to choose again then.
  if bounds.until_timer <= horizon {
    return Choice.by_price(ladder, bounds, history.predict(bounds.until_timer), outlook)
  }

  // An interrupt is expected too soon for the state that suits a silence, so wake at the horizon.
  near = Bounds { ..bounds, until_timer: horizon }
  predicted_near = history.predict(horizon)
  if cheapest(ladder, near, predicted_near) != if_quiet {
    return Choice.by_price(ladder, near, predicted_near, outlook)
  }

  // The state that suits the prediction may still be wrong if no interrupt comes, as when a share
  // has tipped a core into a light sleep.
  choice = Choice.by_price(ladder, bounds, history.predict(bounds.until_timer), outlook)
  overdue = overdue_factor * choice.predicted
  if overdue >= bounds.until_timer or suits_silence(ladder, bounds, choice.depth, outlook) {
    return choice
  }

  Choice.by_price(ladder, Bounds { ..bounds, until_timer: overdue }, choice.predicted, outlook)
}

// Whether no other allowed state would have a lower price if the stretch lasted until its timer.
fn suits_silence(ladder: Ladder, bounds: Bounds, depth: Size, outlook: Outlook?) -> Bool {
  require depth < ladder.states.size and bounds.allows(ladder.states[depth])
  claim result == has_lowest_price(ladder, bounds, depth, bounds.until_timer, outlook)

  own = price(ladder, bounds, depth, bounds.until_timer, outlook)
  for other, state in ladder.states {
    if other == depth or not bounds.allows(state) { continue }
    if price(ladder, bounds, other, bounds.until_timer, outlook) < own { return false }
  }

  true
}

// Returns the depth of the lightest sleep that's allowed, or `awake` if none is.
pub fn lightest(ladder: Ladder, bounds: Bounds) -> Size {
  for depth in 1..ladder.states.size {
    if bounds.allows(ladder.states[depth]) { return depth }
  }

  awake
}

pub fn deepest(ladder: Ladder, bounds: Bounds) -> Size {
  ladder.states.find_last_where(state => bounds.allows(state))
    else panic("staying awake is always allowed")
}

pub table Verdict | text: Str {
  right           | "right"
  too_deep        | "too deep"
  too_light       | "too light"
}

pub data Hindsight { verdict: Verdict, wasted: i128 }

// Judges a choice once the stretch's length is known. It was a mistake only if a state that was
// allowed had a lower price.
pub fn judge(
  ladder: Ladder,
  bounds: Bounds,
  depth: Size,
  length: Micros,
  outlook: Outlook? = none,
) -> Hindsight {
  require depth < ladder.states.size and bounds.allows(ladder.states[depth])
  claim (result.verdict == :right) == has_lowest_price(ladder, bounds, depth, length, outlook)

  best = cheapest(ladder, bounds, length, outlook)
  if best == depth { return Hindsight { verdict: :right, wasted: 0 } }
  wasted =
    price(ladder, bounds, depth, length, outlook) - price(ladder, bounds, best, length, outlook)
  if wasted <= 0 { return Hindsight { verdict: :right, wasted: 0 } }
  Hindsight { verdict: if depth > best { :too_deep } else { :too_light }, wasted }
}
