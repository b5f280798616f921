import ./samples { core_ladder, nap, off }
import ./sharing { Neighbors }

const roomy = Bounds { until_timer: 10_000, limit: 10_000 }

test "a longer stretch gets a deeper state, and a tie gets the lighter one" {
  lengths: List<Micros> = [0, 2, 3, 222, 223, 10_000]
  expect lengths.map(length => cheapest(core_ladder(), roomy, length))
    == [awake, awake, nap, nap, off, off]
}

test "a limit counts both the entry and the exit" {
  limits: List<Micros> = [0, 1, 2, 49, 50]
  expect limits.map(limit => cheapest(core_ladder(), Bounds { ..roomy, limit }, 5000))
    == [awake, awake, nap, nap, off]
}

test "even a wild prediction can't choose a state that breaks even after the timer" {
  expect cheapest(core_ladder(), Bounds { ..roomy, until_timer: 99 }, 5000) == nap
  expect cheapest(core_ladder(), Bounds { ..roomy, until_timer: 100 }, 5000) == off
}

// Over 200 us, nap takes 10,100 pJ and off 11,000 pJ. A core in off lets the cluster go down.
test "a core chooses by its energy less its share, and the cluster by its energy" {
  var shareable_states = Ladder(60)
  shareable_states.add("down", states.Costs { power: 0 }, needs: off)
  outlook = Outlook { shareable_states, neighbors: Neighbors {} }
  choice = Choice { depth: nap, predicted: 200, bounds: roomy }
  expect Choice.by_price(core_ladder(), roomy, 200, outlook) == Choice { ..choice, depth: off }
  expect Choice.by_price(core_ladder(), roomy, 200, none) == choice
}

test "hindsight says which way a choice was wrong, and by how much" {
  expect judge(core_ladder(), roomy, off, 10) == Hindsight { verdict: :too_deep, wasted: 8900 }
  expect judge(core_ladder(), roomy, nap, 1000) == Hindsight { verdict: :too_light, wasted: 31_100 }
  expect judge(core_ladder(), roomy, off, 1000) == Hindsight { verdict: :right, wasted: 0 }
}

test "keeping to a limit is no mistake" {
  expect judge(core_ladder(), Bounds { ..roomy, limit: 10 }, nap, 1000).verdict == :right
}

test "the lightest and the deepest choice keep to a limit too" {
  limits: List<Micros> = [1, 49, 50]
  bounds = limits.map(limit => Bounds { ..roomy, limit })
  expect bounds.map(given => lightest(core_ladder(), given)) == [awake, nap, nap]
  expect bounds.map(given => deepest(core_ladder(), given)) == [awake, nap, off]
}

test "with no interrupts in its history, the governor chooses as foresight would" (
  drawn: List<(u8, u8, u8, u16)>,
  until_timer: Micros,
  limit: u16,
) {
  var ladder = Ladder(256)
  for depth, (power, entry, exit, transition) in drawn.sorted().reversed() {
    if power < ladder.states[ladder.states.size - 1].costs.power {
      ladder.add("{depth}", states.Costs { power, entry, exit, transition })
    }
  }

  bounds = Bounds { until_timer, limit }
  expect choose_by_history(ladder, bounds, Predictor())
    == Choice { depth: cheapest(ladder, bounds, until_timer), predicted: until_timer, bounds }
}
