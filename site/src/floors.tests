import math { pi }
import ./alley { Event, Alley }
import ./door { Fitting }
import ./geometry { Line, edges }
import ./watching { crosses, gap, watch_shot }

pub type Level = Int where 0 <= it < 8

expect floors.size == 8

// Best scores are kept by title, so two floors with one title would share their stars.
expect Set.of(floors.map(floor => floor.title)).size == floors.size

test "every cord leads to a door that's on its floor" {
  doors = floors[each(0..8)].plan.doors
  expect doors.filter_map(fitting => fitting.cord).all(linked => 0 <= linked < doors.size)
}

fn is_clean_run(floor: Floor, shots: [Aim]) -> Bool {
  var alley = Alley(floor.plan)
  for aim in shots { _ = alley.play(aim) }
  alley.is_over() and alley.balls_bowled == floor.par() and alley.ledger.woken() == 0
}

test "every floor can be served in par without waking anyone, even by a hand that shakes" {
  floor = floors[each(0..8)]
  (degrees, power) = (each(0.0, -0.5, 0.5), each(0, -2, 2))
  expect is_clean_run(floor, floor.route.map(aim => shot(aim.degrees + degrees, aim.power + power)))
}

test "with the cords cut, no shot gets into a room that has a pull door" {
  (level, room) = each((3, 0), (6, 0), (7, 0), (7, 1))
  plan = floors[level].plan
  uncorded = Plan { ..plan, doors: plan.doors.map(fitting => Fitting { ..fitting, cord: none }) }
  for degrees in -70..=70 by 2 {
    var alley = Alley(uncorded)
    _ = alley.play(shot(F64(degrees), 100))
    expect alley.ledger.entries[room].status == :waiting
  }
}

test "every shot ends, and passes no wall, door or palm" (level: Level, first: Aim, second: Aim) {
  var alley = Alley(floors[level].plan)
  _ = watch_shot(edit alley, first)
  _ = watch_shot(edit alley, second)
}

test "nor does the hardest shot at any angle" {
  var alley = Alley(floors[each(0..8)].plan)
  for degrees in -69..=69 by 3 {
    if alley.is_over() { alley = Alley(alley.plan) }
    _ = watch_shot(edit alley, shot(F64(degrees), 100))
  }
}

// Random shots seldom break a latch, so this starts with the shots that do.
test "nor does a shot that meets a latched door which has fallen open" {
  (level, shots) = each((2, 3), (5, 1), (7, 1))
  var opened = Alley(floors[level].plan), knocks = 0
  for aim in floors[level].route[..shots] { _ = opened.play(aim) }
  expect not opened.doors.any(door => door.is_latched)

  for degrees in -69..=69 by 3 {
    var alley = copy opened
    events = watch_shot(edit alley, shot(F64(degrees), 85))
    knocks += events.count(event => event is :knock(door, _) and opened.doors[door].has_given())
  }

  expect knocks > 0
}

test "nor does a shot into a revolving door" {
  var alley = Alley(floors[each(4, 7)].plan)
  for degrees in -20..=20 {
    if alley.is_over() { alley = Alley(alley.plan) }
    _ = watch_shot(edit alley, shot(F64(degrees), 70 + degrees))
  }
}

test "a cord that's tugged opens its door for all to see, however soft or glancing the hit" {
  start = Alley(floors[each(3, 6, 7)].plan)
  var tugs = 0
  for degrees in -22..=14 by 2 {
    for power in 30..=66 by 4 {
      var alley = copy start
      tugs += watch_shot(edit alley, shot(F64(degrees), power)).count(event => event is :tug(_))
    }
  }

  expect tugs > 0
}

test "no door can swing through a wall" {
  plan = floors[each(0..8)].plan
  walls = plan.walls()
  for fitting in plan.doors {
    ends = if fitting.motion == :revolving {
      [pi, -pi]
    } else {
      [fitting.stop, fitting.back_stop()]
    }

    for hundredth in 1..=100 {
      for angle in ends {
        leaf = fitting.leaf_at(angle * F64(hundredth) / 100.0)
        past_hinge = Line { from: leaf.at(0.05), to: leaf.at(0.999) }
        expect not walls.any(wall => crosses(wall, past_hinge))
      }
    }
  }
}

// The leaf at every angle that it can reach, with its tip moving at most 2 units between them. A
// revolving door's wings all sweep the same circle.
fn reach_of(fitting: Fitting) -> List<Line> {
  (from, to) = if fitting.motion == :revolving {
    (-pi, pi)
  } else {
    (fitting.back_stop(), fitting.stop)
  }

  steps = ((to - from) * fitting.doorway.length() / 2.0).ceil().to_int() else panic("too wide")
  List.filled_by(steps + 1, step => fitting.leaf_at(from + (to - from) * F64(step) / F64(steps)))
}

fn gap_between(a: Line, b: Line) -> F64 {
  if crosses(a, b) { return 0.0 }
  min(min(gap(a, b.from), gap(a, b.to)), min(gap(b, a.from), gap(b, a.to)))
}

// Leaves are 6 units thick. Floor 6's latched door just brushes the hinge of 601's.
test "no two doors on a floor can meet, at any angles that they can reach" {
  doors = floors[each(0..8)].plan.doors
  for i, door in doors {
    for other in doors[..i] {
      span = door.doorway.length() + other.doorway.length()
      if door.doorway.from.distance_to(other.doorway.from) > span + 6.0 { continue }
      other_leaves = reach_of(other)
      for leaf in reach_of(door) {
        expect other_leaves.all(other_leaf => gap_between(leaf, other_leaf) > 5.9)
      }
    }
  }
}

// Of all aims, 2,108 once served 801 and 557 served 802, and the owner wants at least half as many.
test "floor 8's pink doors leave plenty of aims that serve their rooms" {
  set_time_limit(180s)
  start = Alley(floors[7].plan)
  var serving_801 = 0, serving_802 = 0
  for power in reverse 10..=100 {
    if serving_801 >= 1054 and serving_802 >= 279 { break }
    for halves in -140..=140 {
      var alley = copy start, events = List<Event>()
      alley.bowl(shot(F64(halves) / 2.0, power))
      while alley.phase == :rolling { alley.step(edit events) }
      if alley.ledger.entries[0].status != :waiting { serving_801 += 1 }
      if alley.ledger.entries[1].status != :waiting { serving_802 += 1 }
    }
  }

  expect serving_801 >= 1054 and serving_802 >= 279
}

test "floor 8's pink doors don't cross when one ball pulls both cords" {
  var alley = Alley(floors[7].plan), events = List<Event>()
  alley.bowl(shot(2, 100))
  while alley.phase != :ready {
    alley.step(edit events)
    expect not crosses(alley.doors[0].leaf(0), alley.doors[2].leaf(0))
  }

  expect events.has(:tug(0)) and events.has(:tug(2))
}

// The watcher takes the plan's word for where the walls are, so it wouldn't miss one that's left
// out.
test "every outline on the plan is wall, except where a door hangs" {
  plan = floors[each(0..8)].plan
  walls = plan.walls()
  outlines = [plan.hall] + plan.closets + plan.rooms.map(room => room.area.corners())
  for edge in outlines.flat_map(corners => edges(corners)) + plan.partitions {
    for part in 0..40 {
      place = edge.at((F64(part) + 0.5) / 40.0)
      is_doorway = plan.doors.any(fitting => gap(fitting.doorway, place) < 1.0)
      expect is_doorway or walls.any(wall => gap(wall, place) < 0.001)
    }
  }
}
