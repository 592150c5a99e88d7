// How a ball is aimed, how it rolls, and how it rebounds from walls and doors.
import ./door { Answer, Blow, Door, Lever, Side, Speed, speed_per_point }
import ./geometry { Area, Line, Vector, point }

pub const radius = 12.0
pub const widest_angle = 70.0
pub const least_power = 10

// Walls and doors are lines with this much thickness on either side.
const half_thickness = 3.0
const wall_liveliness = 0.88

// The carpet slows a ball by a steady amount, and by a share of its speed.
const friction = 60.0
const drag = 0.3

// Zero is straight down the corridor, and a positive angle is to the bowler's right.
pub type Degrees = F64 where -widest_angle <= it <= widest_angle

// A ball that hit something square on as it left the hand would have its power as its impact.
pub type Power = Int where least_power <= it <= 100

pub data Aim { degrees: Degrees, power: Power }

// The nearest aim that a bowler can take, to half a degree.
pub fn Aim.nearest(degrees: F64, power: F64) -> Aim {
  halves = (degrees.clamp(-widest_angle, widest_angle) * 2.0).round().to_int() else 0
  Aim { degrees: F64(halves) / 2.0, power: power.round().to_int_clamped(least_power, 100) }
}

pub fn Aim.direction(self) -> Vector { point(1, 0).turned(@degrees.to_radians()) }

pub data Ball { place: Vector, velocity: Vector = Vector {}, distance: F64 = 0.0 }

pub fn Ball.bowled(place: Vector, aim: Aim) -> Ball {
  Ball { place, velocity: aim.direction() * (F64(aim.power) * speed_per_point) }
}

pub fn Ball.speed(self) -> F64 { @velocity.length() }
pub fn Ball.touches(self, area: Area) -> Bool { area.inset(-radius).has(@place) }

pub fn Ball.roll(edit self, seconds: F64) {
  speed = max(@speed() - (friction + drag * @speed()) * seconds, 0.0)
  @velocity = @velocity.with_length(speed)
  @place += @velocity * seconds
  @distance += speed * seconds
}

// If the ball overlaps something of this thickness at `spot`, moves it clear, and returns the
// direction in which it was moved.
fn Ball.clear_of(edit self, spot: Vector, thickness: F64) -> Vector? {
  away = @place - spot
  clearance = radius + thickness
  if away.dot(away) >= clearance * clearance { return none }
  normal = away.with_length(1.0)
  @place = spot + normal * clearance
  normal
}

// Rebounds from something round and fixed. Returns how fast the ball hit it, or 0 if it didn't.
pub fn Ball.meet_post(edit self, spot: Vector, thickness: F64) -> F64 {
  normal = @clear_of(spot, thickness) else return 0.0
  closing = max(-@velocity.dot(normal), 0.0)
  @velocity += normal * (closing * (1.0 + wall_liveliness))
  closing
}

pub fn Ball.meet_wall(edit self, wall: Line) -> F64 {
  @meet_post(wall.nearest_to(@place), half_thickness)
}

pub data Knock { place: Vector, side: Side, impact: Int, answer: Answer }

// Collides with one leaf of a door, if the two touch and are closing. A leaf has rounded ends,
// unless it's latched, for which see the end of this file.
pub fn Ball.meet_door(edit self, edit door: Door, leaf: Line) -> Knock? {
  claim identical(door.fitting, old door.fitting) and door.angle == old door.angle
  claim if door.is_latched { old door.is_latched }

  // What the bowler is told of a latch is true, and no latch gives without their being told.
  claim if old door.is_latched and door.fitting.latch is some(strength) {
    match result {
      some(knock) if knock.answer == :latch_gave => not door.is_latched and knock.impact >= strength
      some(knock) if knock.answer == :latch_held => door.is_latched and knock.impact < strength
      else => door.is_latched
    }
  }

  // Wherever a latched door is knocked, the impact is the ball's speed square to it, rounded down.
  spec square_speed = -(old @velocity).dot(leaf.normal_toward(old @place))
  claim if old door.is_latched and result is some(knock) {
    F64(knock.impact) <= square_speed / speed_per_point < F64(knock.impact + 1)
  }

  // A ball that's on the wrong side of a shut door does nothing at all to it.
  spec side = (old door.fitting).side_of(leaf, old @place)
  claim if door.fitting.motion == :one_way and old door.is_shut() and side == :pull {
    identical(door, old door)
  }

  // A knock says which side the ball was on, and only a knock that moved the door changes it.
  claim match result {
    some(knock) =>
      knock.side == side and (knock.answer is :swung | :latch_gave or identical(door, old door))
    none => identical(door, old door)
  }

  struck_side = door.fitting.side_of(leaf, @place)
  spot = leaf.nearest_to(@place)
  normal = try if door.is_latched { @clear_of_face(leaf) } else { @clear_of(spot, half_thickness) }

  // The leaf moves toward the ball when it shuts on its push side, or opens on its pull side.
  lever = try Lever.of((spot - leaf.from).cross(normal).abs())
  leaf_speed = lever * (if struck_side == :push { -door.spin } else { door.spin })
  speed = try Speed.of(leaf_speed - @velocity.dot(normal))

  blow = Blow { side: struck_side, lever, speed }
  rebound = door.strike(blow)
  @velocity += normal * rebound.kick
  Knock { place: spot, side: struck_side, impact: blow.impact(), answer: rebound.answer }
}

// A latched door is flush with its wall, so the two make one flat face, and where the ball first
// touches decides which of them it hits. A step takes the ball a little way in, and maybe past the
// joint, so this takes two parts. In each step, the doors come first, and `clear_of_face` knocks
// the door if the first touch was on it. Then `meet_latched_doorways` turns back a ball that first
// touched the wall, before the wall's rounded end can send it off at a slant.
//
// No ball is turned back twice. Whichever of those meets it leaves it moving away from the face,
// and neither they nor the wall change the speed of a ball that's moving away. If the latch gave,
// the doorway is no longer a wall.

// If the ball first touched this leaf's face, moves it clear, and returns the direction in which it
// was moved.
fn Ball.clear_of_face(edit self, leaf: Line) -> Vector? {
  normal = leaf.normal_toward(@place)
  depth = radius + half_thickness - (@place - leaf.from).dot(normal)
  closing = -@velocity.dot(normal)
  if depth <= 0.0 or closing <= 0.0 { return none }

  // No step is as long as the ball's radius, so a longer way is that of a ball in another doorway.
  way_in = @velocity * (depth / closing)
  if way_in.length() > radius or not leaf.is_beside(@place - way_in) { return none }
  @place += normal * depth
  normal
}

// Rebounds as if the wall went on across each latched doorway. Returns how fast the ball hit.
pub fn Ball.meet_latched_doorways(edit self, doors: [Door]) -> F64 {
  var bump = 0.0
  for door in doors {
    doorway = door.fitting.doorway
    if door.is_latched and doorway.is_beside(@place) { bump += @meet_wall(doorway) }
  }

  bump
}
