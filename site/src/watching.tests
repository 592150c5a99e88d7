// Watches a shot from outside, by the places of things. It shares no code with the collisions.
import ./alley { Event, Alley, step_seconds }
import ./ball { Aim, Ball }
import ./door { Door }
import ./geometry { Line, Vector }

// The ball's radius is 12, and a palm's is 20. A ball that's squeezed between two things sinks a
// little way into one of them.
const least_gap = 10.0
const least_palm_gap = 30.0

// A leaf is drawn this thick, so a door looks open once its tip is this far from the frame.
const least_opening = 6.0

pub fn crosses(a: Line, b: Line) -> Bool {
  side(a, b.from) * side(a, b.to) < 0.0 and side(b, a.from) * side(b, a.to) < 0.0
}

pub fn side(line: Line, place: Vector) -> F64 { line.span().cross(place - line.from) }

pub fn is_beside(line: Line, place: Vector) -> Bool {
  (place - line.from).dot(line.span()) > 0.0 and (place - line.to).dot(line.span()) < 0.0
}

pub fn gap(line: Line, place: Vector) -> F64 {
  if is_beside(line, place) { return side(line, place).abs() / line.length() }
  min(place.distance_to(line.from), place.distance_to(line.to))
}

fn leaves(door: Door) -> List<Line> {
  List.filled_by(door.leaf_count(), number => door.leaf(number))
}

// The ball doesn't overlap any leaf of the door, and hasn't changed sides with one.
fn expect_not_through(door: Door, earlier: Door, travel: Line) {
  doorway = door.fitting.doorway
  if doorway.from.distance_to(travel.to) > doorway.length() + least_gap { return }
  for leaf in leaves(door) {
    expect gap(leaf, travel.to) > least_gap

    // Revolving wings swap numbers as they go round, so each is taken to be the nearest one.
    was = leaves(earlier).min_by(other => other.to.distance_to(leaf.to)) else panic("no leaves")
    expect not (is_beside(leaf, travel.to) and side(was, travel.from) * side(leaf, travel.to) < 0.0)
  }
}

// A knock on a latched door has the impact of the ball's speed square to that door, at 9 units a
// second for each point.
fn expect_square_impact(event: Event, earlier: [Door], take ball: Ball) {
  :knock(door, knock) = event else return
  if not earlier[door].is_latched { return }
  doorway = earlier[door].fitting.doorway
  ball.roll(step_seconds)
  square = doorway.span().cross(ball.velocity).abs() / doorway.length() / 9.0
  expect F64(knock.impact) - 0.000001 <= square < F64(knock.impact) + 1.000001
}

// Bowls a ball, and returns all that happened.
pub fn watch_shot(edit alley: Alley, aim: Aim) -> List<Event> {
  walls = alley.plan.walls()
  var events = List<Event>(), steps = 0
  var has_opened = List.filled(alley.doors.size, false)
  alley.bowl(aim)
  while alley.phase != :ready {
    (was_rolling, ball, seen) = (alley.phase == :rolling, alley.ball, events.size)
    earlier = copy alley.doors
    alley.step(edit events)
    steps += 1
    expect steps < 240 * 15
    for i, door in alley.doors {
      if door.leaf(0).to.distance_to(door.fitting.doorway.to) > least_opening {
        has_opened[i] = true
      }
    }

    if not was_rolling { continue }

    for event in events[seen..] { expect_square_impact(event, earlier, ball) }
    travel = Line { from: ball.place, to: alley.ball.place }
    expect walls.all(wall => gap(wall, travel.to) > least_gap and not crosses(wall, travel))
    expect alley.plan.palms.all(palm => palm.distance_to(travel.to) > least_palm_gap)
    for i, door in alley.doors {
      expect_not_through(door, earlier[i], travel)
      if not earlier[i].is_shut() or door.fitting.motion != :one_way or door.has_given() {
        continue
      }

      if door.is_shut() {
        expect not crosses(door.fitting.doorway, travel)
      } else if not events[seen..].has(:tug(i)) {
        // The ball that opened it is further from where the door swings to than the doorway is.
        swung = door.fitting.leaf_at(0.5).span() - door.fitting.leaf_at(-0.5).span()
        expect (alley.ball.place - door.fitting.doorway.from).dot(swung) < 0.0
      }
    }
  }

  // The bowler hears each tug, and may be told that it pulled a door open.
  for event in events {
    if event is :tug(door) { expect has_opened[door] }
  }

  events
}
