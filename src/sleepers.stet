// Finds which other cores are asleep as one core chooses, and the room that their plans leave.
import ./core { Core }
import ./room { Room, unlimited_depth }
import ./sharing { Neighbors }
import ./states { awake }
import ./units { Micros, max_time }

// Whether a core has chosen to sleep, and neither its interrupt nor its time to leave has come.
spec fn is_sleeper(member: Core, now: Int) -> Bool {
  plan = member.plan else return false
  plan.depth != awake and now < plan.alarm and now < member.agenda.interrupts.next_at
}

// Whether the room is within every sleeper's plan, and each of its bounds is set by one of them.
spec fn is_left_by(room: Room, cores: [Core], now: Int) -> Bool {
  every member in cores {
    if is_sleeper(member, now) and member.plan is some(plan) {
      plan.asleep_at <= now + room.start
        and now + room.alarm <= plan.alarm
        and room.limit + plan.exit() <= plan.bounds.limit
        and room.lightest_core <= plan.depth
    }
  }
    and (room.start == 0
      or cores.any(
        member => is_sleeper(member, now) and member.plan?.asleep_at == now + room.start
      ))
    and (room.alarm == max_time
      or cores.any(member => is_sleeper(member, now) and member.plan?.alarm == now + room.alarm))
    and (room.limit == max_time
      or cores.any(
        member => is_sleeper(member, now)
          and member.plan is some(plan)
          and room.limit + plan.exit() == plan.bounds.limit
      ))
    and (room.lightest_core == unlimited_depth
      or cores.any(member => is_sleeper(member, now) and member.plan?.depth == room.lightest_core))
}

// Returns what the core that's choosing now knows of the others. It has no plan, so it's no
// sleeper.
pub fn find_neighbors(cores: [Core], now: Micros) -> Neighbors {
  // No core has run ahead to a later wakeup or choice, and none has yet to make an earlier one.
  proved require every member in cores { member.last_turn_at <= now <= member.turn_at() }

  // So all that counts of an interrupt is whether it has come.
  claim result.sleepers == cores.count(member => is_sleeper(member, now))
  claim result.sleepers + result.others + 1 == cores.size
  claim is_left_by(result.room, cores, now)

  var sleepers = 0, room = Room {}
  for member in cores {
    plan = member.plan else continue
    if plan.depth == awake or min(plan.alarm, member.agenda.interrupts.next_at) <= now { continue }
    sleepers += 1
    room = room.within(plan.room().counted_from(now))
  }

  Neighbors { sleepers, others: cores.size - sleepers - 1, room }
}
