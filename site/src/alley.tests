import math { pi }
import ./door { Answer, Blow, Fitting, Motion, Side }
import ./geometry { area, line, point }
import ./plan { Room }
import ./watching { watch_shot }

const push_door = Fitting { doorway: line(400, 55, 400, 145), turn: :counterclockwise }
const pull_door = Fitting { ..push_door, turn: :clockwise }

// A straight corridor, with an order at its end and a sleeper in the room beside that.
fn corridor(doors: [Fitting]) -> Alley {
  Alley(Plan {
    start: point(50, 100),
    hall: area(0, 0, 400, 200).corners(),
    rooms: [
      Room { number: 1, guest: "Ada", order: :soup, area: area(400, 0, 600, 200) },
      Room { number: 2, guest: "Bo", order: none, area: area(400, -200, 600, 0) },
    ],
    doors,
  })
}

fn straight(power: Int) -> Aim { Aim { degrees: 0.0, power } }

fn first_answer(events: [Event]) -> Answer? {
  events
    .filter_map(event => if event is :knock(_, knock) { some(knock.answer) } else { none })
    .first()
}

test "a steady ball is delivered quietly, and finishes the floor" {
  var alley = corridor([push_door])
  expect alley.play(straight(55)).has(:arrival(0))
  expect alley.is_over() and alley.ledger.woken() == 0 and alley.doors[0].is_shut()
  expect alley.play(straight(55)).is_empty() and alley.balls_bowled == 1
}

test "a hard ball bangs the door, and wakes the neighbor" {
  var alley = corridor([push_door])
  _ = alley.play(straight(100))
  expect alley.ledger.entries.map(entry => entry.status) == [:served(1), :woken(1)]
}

test "a weak ball is lost, and the next is put out" {
  var alley = corridor([push_door])
  expect alley.play(straight(10)).is_empty()
  expect alley.can_bowl() and alley.ball.place == point(50, 100)
}

test "a second ball can't be bowled while one rolls" {
  var alley = corridor([push_door])
  alley.bowl(straight(20))
  alley.bowl(straight(90))
  expect alley.balls_bowled == 1 and alley.ball.speed() == 180.0
}

test "no ball opens a pull door" (aim: Aim) {
  var alley = corridor([pull_door]), events = List<Event>()
  alley.bowl(aim)
  while alley.phase != :ready {
    alley.step(edit events)
    expect alley.doors[0].is_shut() and alley.ball.place.x < 400.0
  }
}

test "a latch holds through weak shots, and stays open once it has given" {
  var alley = corridor([Fitting { ..push_door, latch: 50, weight: 4.0 }])
  for _ in 0..3 { expect first_answer(alley.play(straight(60))) == :latch_held }
  expect alley.doors[0].is_latched

  expect first_answer(alley.play(straight(70))) == :latch_gave
  expect alley.can_bowl() and alley.doors[0].angle == 1.6

  // The way is clear now, even for a ball that's far too weak for the latch.
  expect first_answer(alley.play(straight(40))) is none
  expect alley.is_over()
}

test "a hit on a linked door swings the pull door open, and its spring shuts it again" {
  linked = Fitting {
    doorway: line(150, 55, 150, 145),
    turn: :counterclockwise,
    weight: 8.0,
    cord: 0,
  }

  var alley = corridor([pull_door, linked]), events = List<Event>(), widest = 0.0
  alley.bowl(straight(60))
  while alley.phase != :ready {
    alley.step(edit events)
    widest = max(widest, alley.doors[0].angle)
  }

  expect events.has(:tug(0)) and widest > 1.0 and alley.doors[0].is_shut()
}

test "a latched door that has fallen open turns the ball back, from either side" {
  // This falls open along the corridor, from (250, 150) to (350, 150).
  latched = Fitting { doorway: line(250, 150, 250, 50), turn: :clockwise, latch: 10, weight: 4.0 }
  var alley = corridor([push_door, latched])
  expect first_answer(alley.play(straight(40))) == :latch_gave and alley.doors[1].angle == 1.6

  // The second of these comes at it off the wall.
  (degrees, answer) = each((8.0, Answer.solid), (22.0, Answer.swung))
  expect first_answer(watch_shot(edit alley, Aim { degrees, power: 50 })) == answer
}

test "a palm turns the ball back" {
  var alley = Alley(Plan { ..corridor([push_door]).plan, palms: [point(200, 100)] })
  events = watch_shot(edit alley, straight(40))
  expect events.first() is some(:bump(_)) and first_answer(events) is none
}

test "a door that slams into its frame after the ball has arrived still wakes the neighbor" {
  var alley = corridor([Fitting { ..push_door, stop: 3.0, spring: 60.0, damping: 0.5 }])
  var events = List<Event>()
  alley.bowl(straight(70))
  while alley.phase == :rolling { alley.step(edit events) }
  expect alley.ledger.entries.map(entry => entry.status) == [:served(1), :asleep]

  while alley.phase != :ready { alley.step(edit events) }
  bangs = events.filter_map(event => if event is :bang(bang) { some(bang.place) } else { none })
  expect bangs == [point(400, 100)] and alley.ledger.entries[1].status == :woken(1)
}

test "a bang carries further the faster the door, up to a limit" {
  reaches = [90.0, 400.0, 1440.0, 5000.0].map(speed => bang_of(Door(push_door), speed).reach)
  expect reaches == [42.5, 120.0, 380.0, 380.0]
}

// Whether the cord is pulled when a ball hits one side of a linked door that's ajar and turning.
fn is_tugged(motion: Motion, spin: F64, side: Side) -> Bool {
  doorway = line(150, 55, 150, 145)
  linked = Fitting { doorway, turn: :counterclockwise, motion, weight: 20.0, cord: 0 }
  var alley = corridor([pull_door, linked]), events = List<Event>()
  alley.bowl(straight(50))

  edit door = alley.doors[1]
  _ = door.tug(1.0)
  _ = door.swing(0.1)
  while door.spin > spin {
    _ = door.strike(Blow { side: :pull, lever: 90.0, speed: 10.0 })
  }

  _ = door.tug(spin)

  // The ball rolls square into the middle of the leaf.
  leaf = door.leaf(0)
  toward = leaf.span().turned(if side == :push { -pi / 2.0 } else { pi / 2.0 }).with_length(1.0)
  alley.ball = Ball { place: leaf.at(0.5) - toward * 14.0, velocity: toward * 300.0 }
  alley.step(edit events)
  expect first_answer(events) == :swung and alley.doors[0].is_shut() != events.has(:tug(0))
  events.has(:tug(0))
}

expect is_tugged(:one_way, 0.0, :push)
expect is_tugged(:two_way, 0.0, :push) and is_tugged(:two_way, 0.0, :pull)

test "a cord is slack when its one-way door is knocked toward shut, even if that only slows it" {
  expect not is_tugged(:one_way, each(0.0, 2.0), :pull)
}

test "a cord is slack when its one-way door is pushed, but goes on closing" {
  expect not is_tugged(:one_way, -2.0, :push)
}

test "the blow that breaks a latch pulls that door's cord, and one that's held doesn't" {
  doorway = line(150, 55, 150, 145)
  linked = Fitting { doorway, turn: :counterclockwise, weight: 8.0, latch: 50, cord: 0 }
  var alley = corridor([pull_door, linked]), events = List<Event>()
  expect not alley.play(straight(40)).has(:tug(0))

  alley.bowl(straight(70))
  while alley.doors[1].is_latched { alley.step(edit events) }
  expect events.last() == :tug(0)
}

test "a door bangs if its tip is moving at 90 or more" {
  var alley = corridor([Fitting { ..push_door, stop: 0.1, spring: 0.0, damping: 0.0 }])
  var events = List<Event>()
  tip_speed = each(89.9, 90.1)
  alley.bowl(straight(10))
  _ = alley.doors[0].tug(tip_speed / 90.0)
  for _ in 0..30 { alley.step(edit events) }
  expect alley.doors[0].spin < 0.0 and events.size == (if tip_speed > 90.0 { 1 } else { 0 })
}
