import ./door { Fitting }
import ./geometry { Line }
import ./night { Night }
import ./watching { crosses, watch_shot }

type Level = Int where 0 <= it < 8

expect floors.size == 8

fn is_clean_run(floor: Floor, shots: [Aim]) -> Bool {
  var night = Night(floor.plan)
  for aim in shots { _ = night.play(aim) }
  night.is_over() and night.balls_bowled == floor.par() and night.ledger.woken() == 0
}

test "every floor can be served in par without waking anyone, even by a hand that shakes" {
  floor = floors[each(0..8)]
  (degrees, power) = (each(0.0, -0.5, 0.5), each(0, -2, 2))
  expect is_clean_run(floor, floor.route.map(aim => shot(aim.degrees + degrees, aim.power + power)))
}

test "with the cords cut, no shot gets into a room that has a pull door" {
  (level, room) = each((3, 0), (6, 0), (7, 0), (7, 1))
  plan = floors[level].plan
  uncorded = Plan { ..plan, doors: plan.doors.map(fitting => Fitting { ..fitting, cord: none }) }
  for degrees in -70..=70 by 2 {
    var night = Night(uncorded)
    _ = night.play(shot(F64(degrees), 100))
    expect night.ledger.entries[room].status == :waiting
  }
}

test "every shot ends, and passes no wall, door or palm" (level: Level, first: Aim, second: Aim) {
  var night = Night(floors[level].plan)
  _ = watch_shot(edit night, first)
  _ = watch_shot(edit night, second)
}

test "nor does the hardest shot at any angle" {
  var night = Night(floors[each(0..8)].plan)
  for degrees in -69..=69 by 3 {
    if night.is_over() { night = Night(night.plan) }
    _ = watch_shot(edit night, shot(F64(degrees), 100))
  }
}

// Random shots seldom break a latch, so this starts with the shots that do.
test "nor does a shot that meets a latched door which has fallen open" {
  (level, shots) = each((2, 3), (5, 1), (7, 1))
  var opened = Night(floors[level].plan), knocks = 0
  for aim in floors[level].route[..shots] { _ = opened.play(aim) }
  expect not opened.doors.any(door => door.is_latched)

  for degrees in -69..=69 by 3 {
    var night = copy opened
    events = watch_shot(edit night, shot(F64(degrees), 85))
    knocks += events.count(event => event is :knock(door, _) and opened.doors[door].has_given())
  }

  expect knocks > 0
}

test "nor does a shot into a revolving door" {
  var night = Night(floors[each(4, 7)].plan)
  for degrees in -20..=20 {
    if night.is_over() { night = Night(night.plan) }
    _ = watch_shot(edit night, shot(F64(degrees), 70 + degrees))
  }
}

test "no door can swing through a wall" {
  plan = floors[each(0..8)].plan
  for fitting in plan.doors {
    for tenth in 1..=10 {
      for angle in [fitting.stop, fitting.back_stop()] {
        leaf = fitting.leaf_at(angle * F64(tenth) / 10.0)
        past_hinge = Line { from: leaf.at(0.05), to: leaf.at(0.999) }
        expect not plan.walls().any(wall => crosses(wall, past_hinge))
      }
    }
  }
}
