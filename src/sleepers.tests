import ./core { Load }
import ./samples { cluster_ladder, core_ladder, once }
import ./tally { Tally }

test "a core is a sleeper from its choice until its interrupt or its exit comes" {
  (load, wakes_at) = each((Load { interrupts: once(500, 5) }, 500), (Load {}, 1970))
  now = each(0, wakes_at - 1, wakes_at)
  var tally = Tally()
  var sleeper = Core(core_ladder(), cluster_ladder(), :deepest, load, 2000, edit tally)
  sleeper.choose(Neighbors { others: 1 })
  chooser =
    Core(core_ladder(), cluster_ladder(), :deepest, Load { timers: once(0, now) }, 2000, edit tally)
  found = find_neighbors([chooser, sleeper], now)
  expect (found.sleepers, found.others) == if now < wakes_at { (1, 0) } else { (0, 1) }
}
