const off = Costs { power: 10, entry: 20, exit: 30, transition: 9500 }

test "a stretch pays for the transition, and for the time that's left" {
  expect off.energy(150) == 9500 + 10 * 100
  expect off.energy(50) == 9500 and off.energy(1) == 9500
}

test "the break-even time is rounded up" {
  expect off.break_even(100) == 100
  expect Costs { ..off, transition: 9501 }.break_even(100) == 101
}

test "a cheap transition still needs time to get in and out" {
  expect Costs { ..off, transition: each(0, 500, 5000) }.break_even(100) == 50
}

test "the dearest transition has a break-even time" {
  expect Costs { power: 0, transition: Int.max_value() }.break_even(1) == Int.max_value()
}

test "each state needs a new name, and less power than the one before" {
  var ladder = Ladder(100)
  ladder.add("off", off)
  expect ladder.add(each("off", "awake"), Costs { power: 1 }) fails :name_taken
  expect ladder.add("nap", Costs { power: each(10, 50, 100) }) fails :saves_no_power
  expect ladder.find("off") == 1 and ladder.find("nap") is none
}
