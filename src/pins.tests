import ./samples { cluster_ladder, core_ladder, nap, off }

fn depths(given: [Text]) -> List<Size?> {
  pins = read_pins(given, core_ladder(), 3)
  List.filled_by(3, index => pins.depths.get(index))
}

test "a pin covers one core or all of them, and the later of two wins" {
  expect depths([]) == [none, none, none]
  expect depths(["2=off", "00=awake"]) == [awake, none, off]
  expect depths(["1=off", "1=nap"]) == [none, nap, none]
  expect depths(["1=awake", "all=off", "0=nap"]) == [nap, off, off]
}

test "a wrong pin is refused, even if a later one overrides it" {
  (pin, problem) = each(
    ("", Problem.malformed),
    ("off", Problem.malformed),
    ("=off", Problem.malformed),
    ("All=off", Problem.malformed),
    ("-0=off", Problem.malformed),
    ("+1=off", Problem.malformed),
    ("0,1=off", Problem.malformed),
    ("3=off", Problem.unknown_core),
    ("18446744073709551616=off", Problem.unknown_core),
    ("0=", Problem.unknown_state),
    ("0=Off", Problem.unknown_state),
    ("0=busy", Problem.unknown_state),
    ("all=off=off", Problem.unknown_state),
  )
  expect depths(["0=nap", pin, "all=nap"]) fails WrongPin { pin, problem }
}

// The cluster's retain needs only that every core sleeps, and down needs them all to be off.
test "a core may share just the cluster's states that no other pin than its own rules out" {
  (given, counts) = each<(List<Text>, List<Size>)>(
    ([], [3, 3, 3]),
    (["0=off"], [3, 3, 3]),
    (["0=nap"], [3, 2, 2]),
    (["all=nap"], [3, 3, 3]),
    (["all=nap", "2=off"], [3, 3, 2]),
    (["0=nap", "1=awake"], [1, 2, 1]),
  )

  whole = cluster_ladder()
  shareable = read_pins(given, core_ladder(), 3).shareable_states(whole, 3)
  expect shareable.map(ladder => ladder.states) == counts.map(count => copy whole.states[..count])
}
