import ./door { Fitting }
import ./geometry { line }

const latched = Fitting { doorway: line(0, 0, 0, 90), turn: :counterclockwise, latch: 50 }

expect Aim.nearest(12.3, 55.5) == Aim { degrees: 12.5, power: 56 }
expect Aim.nearest(-170.0, 900.0) == Aim { degrees: -70.0, power: 100 }

test "any numbers give an aim" (degrees: F64, power: F64) {
  aim = Aim.nearest(degrees, power)
  expect aim.degrees * 2.0 == (aim.degrees * 2.0).round()
}

test "a ball rolls to a stop, as far as the carpet's formula says" {
  var ball = Ball.bowled(point(0, 0), Aim { degrees: 0.0, power: 100 })
  for _ in 0..240 * 6 { ball.roll(1.0 / 240.0) }
  expect ball.speed() == 0.0
  expect ball.place.x.is_near((900.0 - 200.0 * 5.5.ln()) / 0.3, 5.0)
}

test "a wall turns back the part of the speed that's square to it" {
  var ball = Ball { place: point(50, -14), velocity: point(70, 100) }
  expect ball.meet_wall(line(0, 0, 100, 0)) == 100.0
  expect ball.place == point(50, -15) and ball.velocity.distance_to(point(70, -88)) < 0.001
  expect ball.meet_wall(line(0, 0, 100, 0)) == 0.0
}

test "a fast ball that glances off a latch has too little impact, where a square one has enough" {
  var door = Door(latched)
  var glancing = Ball { place: point(-14, 45), velocity: point(270, 800) }
  expect glancing.meet_door(edit door, latched.doorway)
    == Knock { place: point(0, 45), side: :push, impact: 30, answer: :latch_held }

  var square = Ball { place: point(-14, 45), velocity: point(450, 0) }
  expect square.meet_door(edit door, latched.doorway)?.answer == :latch_gave
}

test "at the joint of a latched door and its wall, a ball is turned back once, by what it touched" {
  // Each ball is 1 unit in, so it first touched 2 units back along the face. The joint is at 90.
  (y, along, is_on_door) = each((45.0, 200.0, true), (91.0, 200.0, true), (89.0, -200.0, false))
  var door = Door(latched), ball = Ball { place: point(-14, y), velocity: point(100, along) }
  knock = ball.meet_door(edit door, latched.doorway)
  bump = ball.meet_latched_doorways([door]) + ball.meet_wall(line(0, 90, 0, 200))
  expect (knock is not none) == is_on_door and bump == (if is_on_door { 0.0 } else { 100.0 })
  expect ball.velocity.distance_to(point(if is_on_door { -85.0 } else { -88.0 }, along)) < 0.001
}

test "a collision with a door never makes energy" (x: i8, y: i8, along: u8, is_behind: Bool) {
  var door = Door(Fitting { ..latched, latch: none, motion: :two_way, weight: 0.5 })
  var ball = Ball {
    place: point(if is_behind { 9.0 } else { -9.0 }, F64(along) / 2.5),
    velocity: point(F64(x), F64(y)) * 5.0,
  }

  before = ball.speed().powi(2)
  _ = ball.meet_door(edit door, latched.doorway)
  inertia = 0.5 * 90.0 * 90.0 / 3.0
  expect ball.speed().powi(2) + inertia * door.spin.powi(2) <= before + 0.001
}

test "a ball that leaves the hand square into a door has its power as its impact" {
  power = each(10..=100)
  var door = Door(latched), ball = Ball.bowled(point(-14, 45), Aim { degrees: 0.0, power })
  knock = ball.meet_door(edit door, latched.doorway) else panic("the ball missed")
  expect knock.impact == power and door.is_latched == (power < 50)
}

test "a ball touches a rug from its own radius away" {
  rug = Area { left: 0.0, top: 0.0, right: 100.0, bottom: 100.0 }
  outward = each(point(1, 0), point(-1, 0), point(0, 1), point(0, -1))
  expect Ball { place: rug.middle() + outward * 62.0 }.touches(rug)
  expect not Ball { place: rug.middle() + outward * 62.1 }.touches(rug)
}
