import ./first_night { whole_night }
import ./floors { Level, shot }

fn bowl(edit shift: Shift, floor: Int, degrees: F64, power: Int) {
  shift.enter("{shift.balls.size}", outcome_of(shift, floor - 1, shot(degrees, power)))
}

fn calls(shift: Shift) -> Text {
  shift.waiting().map(call => "{call.room} at {call.offered()}").join(", ")
}

fn guests(shift: Shift) -> List<Text> {
  floor_of(shift, 0).ledger.entries.map(entry => match entry.status {
    :waiting => "waiting"
    :served(_) => "served"
    :asleep => "asleep"
    :woken(_) => "awake"
  })
}

test "the owner's whole night takes 76" {
  var shift = Shift(1)
  expect calls(shift) == "102 at 10, 301 at 10, 104 at 10" and shift.levels() == [0, 2, 5]
  for row in whole_night {
    bowl(edit shift, row.floor, row.degrees, row.power)
    expect shift.takings() == row.takings and calls(shift) == row.waiting
  }

  expect shift.is_over() and shift.served() == 10 and shift.woken.is_empty()
}

test "a guest who's woken stays awake until they ring, and costs 5 only once" {
  var shift = Shift(1)
  bowl(edit shift, 1, 0, 100)
  expect guests(shift) == ["awake", "waiting", "awake", "waiting", "awake"]
  expect shift.takings() == -15
  bowl(edit shift, 1, -39, 90)
  expect guests(shift) == ["awake", "asleep", "waiting", "waiting", "awake"]
  expect shift.takings() == -6
  bowl(edit shift, 1, -54, 65)
  expect guests(shift)[2] == "asleep" and shift.takings() == 4
  bowl(edit shift, 1, -54, 65)
  expect guests(shift)[2] == "awake" and shift.woken.size == 3 and shift.takings() == 4
  bowl(edit shift, 1, -39, 50)
  expect guests(shift)[1] == "awake" and shift.woken.size == 4 and shift.takings() == -1
}

test "a tip of 1 can still be earned, and the others are missed and sleep" {
  var shift = Shift(1)
  for _ in 0..9 { bowl(edit shift, 1, 0, 10) }
  expect calls(shift) == "102 at 1, 301 at 1, 104 at 1"
  bowl(edit shift, 1, -39, 50)
  expect (shift.served(), shift.missed(), shift.takings()) == (1, 2, 1)
  expect calls(shift) == "103 at 10, 301 at 10, 601 at 10" and guests(shift)[3] == "asleep"
}

test "a floor that's laid out afresh for each ball plays like one that was kept" (
  level: Level,
  first: Aim,
  last: Aim,
) {
  var shift = Shift(1), kept = Alley(floors[level].plan)
  route = floors[level].route
  for aim in [first] + route[..route.size - 1] + [last] {
    if kept.is_over() { break }
    var laid_out = floor_of(shift, level)
    expect laid_out.doors == kept.doors and laid_out.play(aim) == kept.play(aim)
    bowl(edit shift, level + 1, aim.degrees, aim.power)
  }

  for other in 0..8 {
    expect other == level or floor_of(shift, other).doors == Alley(floors[other].plan).doors
  }
}

test "a ball can reach every room that rings" {
  level = each(0..8)
  ringing = List.filled_by(100, i => roster.callers(i + 1)).flat_map(rooms => rooms)
  var unreached = Set.of(ringing.filter(room => roster.level_of(room) == level))
  var shift = Shift(1)
  for aim in floors[level].route { bowl(edit shift, level + 1, aim.degrees, aim.power) }
  for power in [93, 80, 68, 50] {
    for degrees in -70..=70 {
      if unreached.is_empty() { break }
      var alley = floor_of(shift, level)
      for event in alley.play(shot(F64(degrees), power)) {
        if event is :arrival(room) { unreached.swap_remove(alley.plan.rooms[room].number) }
      }
    }
  }

  expect unreached.keys() == []
}
