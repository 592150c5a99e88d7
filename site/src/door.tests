import ./geometry { line, point }

const tick: F64 = 1.0 / 240.0

// This door hangs down the page from its hinge, and opens to the right.
const plain = Fitting { doorway: line(0, 0, 0, 90), turn: :counterclockwise }

fn blow(side: Side, speed: Speed) -> Blow { Blow { side, lever: 60.0, speed } }

// Lets the door swing until it's at rest, and returns the widest angle and the number of bangs.
fn play_out(edit door: Door) -> (F64, Int) {
  var widest = 0.0, bangs = 0
  for _ in 0..240 * 20 {
    if door.swing(tick) > 40.0 { bangs += 1 }
    widest = max(widest, door.angle.abs())
  }

  expect door.is_at_rest()
  (widest, bangs)
}

test "the push side is the one that the door opens away from" {
  expect plain.leaf_at(1.0).to.x > 0.0
  expect plain.side_of(plain.doorway, point(-20, 45)) == :push
  expect plain.side_of(plain.doorway, point(20, 45)) == :pull

  mirrored = Fitting { ..plain, turn: :clockwise }
  expect mirrored.leaf_at(1.0).to.x < 0.0
  expect mirrored.side_of(plain.doorway, point(20, 45)) == :push
}

test "a gentle push opens a door part way, and its spring shuts it" {
  var door = Door(plain)
  expect door.strike(blow(:push, 120.0)).answer == :swung
  (widest, _) = play_out(edit door)
  expect 0.2 < widest < 1.0 and door.is_shut()
}

test "a hard push bangs a door on its stop" {
  var door = Door(plain)
  _ = door.strike(blow(:push, 800.0))
  (widest, bangs) = play_out(edit door)
  expect widest == 1.6 and bangs >= 1 and door.is_shut()
}

test "a heavy door turns the ball back, and a light one lets it on" {
  var heavy = Door(Fitting { ..plain, weight: 8.0 }), light = Door(plain)
  expect heavy.strike(blow(:push, 400.0)).kick > 400.0
  expect light.strike(blow(:push, 400.0)).kick < 400.0
  expect 0.0 < heavy.spin < light.spin
}

test "from the wrong side, a door is as good as a wall" {
  var door = Door(plain)
  expect door.strike(blow(:pull, 800.0)) == Rebound { answer: :wrong_side, kick: 1480.0 }
  expect play_out(edit door) == (0.0, 0)
}

test "a door that's slammed doesn't bounce open" {
  var door = Door(plain)
  _ = door.tug(1.0)
  _ = door.swing(tick)
  _ = door.strike(blow(:pull, 900.0))
  expect door.swing(tick) > 0.0 and door.is_shut()
}

test "a swing door opens from either side" {
  var door = Door(Fitting { ..plain, motion: :two_way })
  expect door.strike(blow(each(Side.push, Side.pull), 900.0)).answer == :swung
  expect play_out(edit door).0 == 1.6 and door.is_shut()
}

test "a swing door bangs as hard on its back stop as on its front one" {
  var pushed = Door(Fitting { ..plain, motion: :two_way }), pulled = copy pushed, loudest = 0.0
  _ = pushed.strike(blow(:push, 900.0))
  _ = pulled.strike(blow(:pull, 900.0))
  for _ in 0..240 {
    bang = pushed.swing(tick)
    expect pulled.swing(tick) == bang and pulled.angle == -pushed.angle
    loudest = max(loudest, bang)
  }

  // The blow sets it turning at 25 radians a second, and the damper takes 8 of those on the way.
  expect loudest.is_near(17.0 * 90.0, 90.0)
}

test "a revolving door has four wings, at right angles" {
  door = Door(Fitting { ..plain, motion: :revolving, stop: pi / 4.0 })
  expect door.leaf_count() == 4
  for number, tip in [point(0, 90), point(90, 0), point(0, -90), point(-90, 0)] {
    expect door.leaf(number).from == point(0, 0) and door.leaf(number).to.distance_to(tip) < 0.001
  }
}

test "a revolving door goes round without a bang" {
  var door = Door(Fitting { ..plain, motion: :revolving, stop: pi / 4.0 })
  _ = door.strike(blow(each(Side.push, Side.pull), 900.0))
  expect play_out(edit door) == (pi / 4.0, 0)
}

test "a latch gives at its strength and not before, and then the door stays open" {
  var door = Door(Fitting { ..plain, latch: 50 })
  for _ in 0..5 { expect door.strike(blow(:push, 449.9)).answer == :latch_held }
  expect door.strike(blow(:pull, 900.0)).answer == :wrong_side
  expect not door.tug(9.0) and door.is_shut()

  expect door.strike(blow(:push, 450.0)).answer == :latch_gave
  _ = play_out(edit door)
  expect door.angle == 1.6
  expect door.strike(blow(:push, 450.0)).answer == :solid
}

test "a cord opens a door, but never slows one" {
  var door = Door(plain)
  expect not door.tug(-3.0)
  expect door.tug(3.0) and not door.tug(2.0) and door.spin == 3.0
}
