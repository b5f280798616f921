// Works out a core's share of what its sleep would let the cluster save.
import ./room { Room }
import ./states { Bounds, Costs, Ladder, awake }
import ./units { Micros }

// The most that an allowed state would save against staying awake, if the room ends by `length`.
fn saving(room: Room, shareable_states: Ladder, length: Micros) -> i128 {
  span = min(room.alarm, length) - room.start
  if span <= 0 { return 0 }
  bounds = room.bounds()
  if_awake = shareable_states.states[awake].costs.energy(span)
  var least = if_awake
  for state in shareable_states.states[1..] {
    if bounds.allows(state) { least = min(least, state.costs.energy(span)) }
  }

  if_awake - least
}

// What a core knows of the others as it chooses. Interrupts that are still to come aren't here.
pub data Neighbors {
  sleepers: Size = 0,
  others: Size = 0,      // the cores that aren't sleepers, apart from the one that's choosing
  room: Room = Room {},  // what the sleepers leave, counted from now
}

// All that a core needs to count the cluster.
pub data Outlook { shareable_states: read Ladder, neighbors: Neighbors }

// The picojoules that a core earns by taking an allowed state for a stretch of this length.
pub fn Outlook.share(self, bounds: Bounds, depth: Size, costs: Costs, length: Micros) -> i128 {
  require costs.exit <= min(bounds.until_timer, bounds.limit)

  if depth == awake { return 0 }
  own = Room {
    start: costs.entry,
    alarm: bounds.until_timer - costs.exit,
    limit: bounds.limit - costs.exit,
    lightest_core: depth,
  }

  // Without this floor, two cores in light sleep would each wait for the other to go deeper.
  sharers = @neighbors.others + 1
  if_first = saving(own, @shareable_states, length) / (sharers + @neighbors.sleepers)
  max(if_first, saving(own.within(@neighbors.room), @shareable_states, length) / sharers)
}
