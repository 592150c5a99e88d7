import ./door { Fitting }
import ./geometry { Line }
import ./night { Event, Night }

type Level = Int where 0 <= it < 8

expect floors.size == 8

fn is_clean_run(floor: Floor, shots: [Aim]) -> Bool {
  var night = Night(floor.plan)
  for aim in shots { _ = night.play(aim) }
  night.is_over() and night.balls_bowled == floor.par() and night.ledger.woken() == 0
}

test "every floor can be served in par without waking anyone, even by a hand that shakes" {
  floor = floors[each(0..8)]
  (degrees, power) = (each(0.0, -0.5, 0.5), each(0, -2, 2))
  expect is_clean_run(floor, floor.route.map(aim => shot(aim.degrees + degrees, aim.power + power)))
}

test "with the cords cut, no shot gets into a room that has a pull door" {
  (level, room) = each((3, 0), (6, 0), (7, 0), (7, 1))
  plan = floors[level].plan
  uncorded = Plan { ..plan, doors: plan.doors.map(fitting => Fitting { ..fitting, cord: none }) }
  for degrees in -70..=70 by 2 {
    var night = Night(uncorded)
    _ = night.play(shot(F64(degrees), 100))
    expect night.ledger.entries[room].status == :waiting
  }
}

fn crosses(a: Line, b: Line) -> Bool {
  a.span().cross(b.from - a.from) * a.span().cross(b.to - a.from) < 0.0
    and b.span().cross(a.from - b.from) * b.span().cross(a.to - b.from) < 0.0
}

// This watches a shot from outside, by the places of things, and shares no code with the
// collisions.
fn watch_shot(edit night: Night, aim: Aim) {
  walls = night.plan.walls()
  var events = List<Event>(), steps = 0
  night.bowl(aim)
  while night.phase != :ready {
    (was_rolling, from) = (night.phase == :rolling, night.ball.place)
    shut = night.doors.map(door => door.is_shut())
    events.clear()
    night.step(edit events)
    steps += 1
    expect steps < 240 * 15
    if not was_rolling { continue }

    travel = Line { from, to: night.ball.place }
    expect not walls.any(wall => crosses(wall, travel))
    for i, door in night.doors {
      if not shut[i] or door.fitting.motion != :one_way or door.has_given() { continue }
      if door.is_shut() {
        expect not crosses(door.fitting.doorway, travel)
      } else if not events.has(:tug(i)) {
        // The ball that opened it is further from where the door swings to than the doorway is.
        swung = door.fitting.leaf_at(0.5).span() - door.fitting.leaf_at(-0.5).span()
        expect (night.ball.place - door.fitting.doorway.from).dot(swung) < 0.0
      }
    }
  }
}

test "every shot ends, and passes no wall or shut door" (level: Level, first: Aim, second: Aim) {
  var night = Night(floors[level].plan)
  watch_shot(edit night, first)
  watch_shot(edit night, second)
}

test "nor does the hardest shot at any angle" {
  var night = Night(floors[each(0..8)].plan)
  for degrees in -69..=69 by 3 {
    if night.is_over() { night = Night(night.plan) }
    watch_shot(edit night, shot(F64(degrees), 100))
  }
}

test "no door can swing through a wall" {
  plan = floors[each(0..8)].plan
  for fitting in plan.doors {
    for tenth in 1..=10 {
      for angle in [fitting.stop, fitting.back_stop()] {
        leaf = fitting.leaf_at(angle * F64(tenth) / 10.0)
        past_hinge = Line { from: leaf.at(0.05), to: leaf.at(0.999) }
        expect not plan.walls().any(wall => crosses(wall, past_hinge))
      }
    }
  }
}
