// Lays out a floor from a shift's books, and works out what a ball does there.
import ./alley { Alley }
import ./ball { Aim }
import ./floors { floors }
import ./plan { Plan, Room }
import ./roster
import ./shift { Latch, Outcome, Shift, is_waiting }

pub fn floor_of(shift: Shift, level: Int) -> Alley {
  plan = floors[level].plan
  rooms = plan.rooms.map(room => Room {
    ..room,
    order: if is_waiting(shift.calls, room.number) { roster.dish_for(room) } else { none },
  })

  given = shift.given.filter(latch => latch.level == level).map(latch => latch.door)
  awake = shift.awake.filter_map(number => rooms.find_where(room => room.number == number))
  Alley.in_shift(Plan { ..plan, rooms }, given, awake)
}

// Plays the whole shot at once.
pub fn outcome_of(shift: Shift, level: Int, aim: Aim) -> Outcome {
  var alley = floor_of(shift, level), outcome = Outcome {}
  _ = alley.play(aim)
  for entry in alley.ledger.entries {
    if entry.status == :served(alley.balls_bowled) { outcome.reached = entry.room.number }
    if entry.status == :woken(alley.balls_bowled) { outcome.woken.push(entry.room.number) }
  }

  for i, door in alley.doors {
    if door.has_given() { outcome.given.push(Latch { level, door: i }) }
  }

  outcome
}
