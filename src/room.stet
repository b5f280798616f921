// What some cores' plans leave for the cluster. A core weighs its share by the room that it and the
// sleepers would leave, and the cluster rests in the room that all of the cores do leave.
import ./states { Bounds }
import ./units { Micros, max_time }

// The largest Size, and so deeper than any state. Like `max_time`, it rules nothing out, and any
// core's plan narrows it.
pub const unlimited_depth = 1 << 56

// The defaults are the room that's left by no cores at all.
pub data Room {
  start: Micros = 0,         // when the last entry ends
  alarm: Micros = max_time,  // when the first planned exit begins
  limit: Micros = max_time,  // what's left of the cores' limits after their own exits
  lightest_core: Size = unlimited_depth,
}

pub fn Room.within(self, other: Room) -> Room {
  Room {
    start: max(@start, other.start),
    alarm: min(@alarm, other.alarm),
    limit: min(@limit, other.limit),
    lightest_core: min(@lightest_core, other.lightest_core),
  }
}

// What's still to come of the room, with its times counted from now.
pub fn Room.counted_from(self, now: Micros) -> Room {
  Room { ..self, start: max(@start - now, 0), alarm: @alarm - now }
}

// The bounds of a stretch of the cluster's that begins as the room does.
pub fn Room.bounds(self) -> Bounds {
  Bounds { until_timer: @alarm - @start, limit: @limit, lightest_core: @lightest_core }
}
