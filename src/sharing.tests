import ./samples { cluster_ladder, core_ladder, nap, off }

const roomy = Bounds { until_timer: 1050, limit: 10_000 }

fn share_of(
  depth: Size,
  neighbors: Neighbors,
  bounds: Bounds = roomy,
  length: Micros = 1050,
) -> i128 {
  outlook = Outlook { shareable_states: cluster_ladder(), neighbors }
  outlook.share(bounds, depth, core_ladder().states[depth].costs, length)
}

// Under a core that's off, the span is 1,000 us. There down saves 48,000 pJ, and retain 29,700 pJ.
test "a core shares the saving with those that aren't asleep, rounded down" {
  expect share_of(off, Neighbors {}) == 48_000
  expect share_of(off, Neighbors { others: 6 }) == 6857
  expect share_of(off, Neighbors { sleepers: 5, others: 1 }) == 24_000
  expect share_of(awake, Neighbors {}) == 0
}

test "a sleeper's entry, exit, limit and depth each narrow the saving" {
  (room, saving) = each(
    (Room { start: 120 }, 42_000),
    (Room { alarm: 920 }, 42_000),
    (Room { limit: 100 }, 48_000),
    (Room { limit: 99 }, 29_700),
    (Room { lightest_core: nap }, 29_700),
  )

  expect share_of(off, Neighbors { sleepers: 1, room }) == saving
}

test "a sleeper that leaves no room doesn't take away the share that there'd be without it" {
  expect share_of(off, Neighbors { sleepers: 1, room: Room { alarm: each(1, 20, 29) } }) == 24_000
}

test "a short stretch earns only what's saved over it, and never less than nothing" {
  expect share_of(off, Neighbors {}, length: 120) == 2700
  expect share_of(off, Neighbors {}, length: each(0, 20, 21, 30)) == 0
}

test "nothing is earned for a cluster's state that would break the core's own limit" {
  expect share_of(off, Neighbors {}, Bounds { ..roomy, limit: 130 }) == 48_000
  expect share_of(off, Neighbors {}, Bounds { ..roomy, limit: 129 }) == 29_700
}
