// A small chip for the tests, with numbers that are easy to work by hand.
import ./states { Costs, Ladder }

pub const nap = 1
pub const off = 2

// nap breaks even at 2 us, and off at 100 us. off is cheaper than nap from 223 us.
pub fn core_ladder() -> Ladder {
  var ladder = Ladder(100)
  ladder.add("nap", Costs { power: 50, entry: 1, exit: 1, transition: 200 })
  ladder.add("off", Costs { power: 10, entry: 20, exit: 30, transition: 9500 })
  ladder
}
