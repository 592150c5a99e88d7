// How a door moves, and what it does when it's hit. Angles are in radians from shut, and grow as
// the door opens. Weights are in bowling balls.
import math { pi }
import ./geometry { Line, Vector }

// A ball moving this many units a second makes an impact of 1.
pub const speed_per_point = 9.0

// The share of its closing speed that a ball keeps when it rebounds from a door.
const liveliness = 0.85
const stop_liveliness = 0.3

// A spring pulls toward an angle this far past where the door can go, so that it gets there.
const preload = 0.2

pub type Motion = one_way | two_way | revolving
pub type Turn = clockwise | counterclockwise
pub type Stop = F64 where 0.1 <= it <= 3.0
pub type Weight = F64 where 0.05 <= it <= 100.0

// A door as it was hung, which is all that never changes about it.
pub data Fitting {
  // This runs from the hinge to where the tip of the shut door is.
  doorway: Line,
  turn: Turn,
  motion: Motion = :one_way,
  // A revolving door has no stop. For one of those, this is half the angle between two wings.
  stop: Stop = 1.6,
  weight: Weight = 0.12,
  spring: F64 = 7.0,
  damping: F64 = 5.0,
  // The least impact that makes the latch give.
  latch: Int? = none,
  // The position, among its floor's doors, of the one that this door's cord pulls open.
  cord: Int? = none,
}

pub fn Fitting.back_stop(self) -> F64 {
  if @motion == :one_way { 0.0 } else { -@stop }
}

pub fn Fitting.sign(self) -> F64 {
  if @turn == :clockwise { 1.0 } else { -1.0 }
}

pub fn Fitting.leaf_at(self, angle: F64) -> Line {
  Line { from: @doorway.from, to: @doorway.from + @doorway.span().turned(angle * @sign()) }
}

// A ball on the push side of a leaf drives it open, and one on the pull side drives it shut.
pub type Side = push | pull

pub fn Fitting.side_of(self, leaf: Line, place: Vector) -> Side {
  if leaf.span().cross(place - leaf.from) * @sign() < 0.0 { :push } else { :pull }
}

pub type Door {
  pub readonly fitting: Fitting,
  pub readonly angle: F64,
  pub readonly spin: F64,
  pub readonly is_latched: Bool,
}
  // A door is never beyond its stop, nor through its frame.
  claim @fitting.back_stop() <= @angle <= @fitting.stop
  // A latch that holds keeps its door shut.
  claim if @is_latched {
    @angle == 0.0 and @spin == 0.0 and @fitting.latch is not none
  }

pub fn Door.new(fitting: Fitting) -> Door {
  claim result.is_shut() and result.is_latched == (fitting.latch is not none)

  Door { fitting, angle: 0.0, spin: 0.0, is_latched: fitting.latch is not none }
}

// A latched door as it comes to rest once its latch has given.
pub fn Door.fallen_open(fitting: Fitting) -> Door {
  Door { fitting, angle: fitting.stop, spin: 0.0, is_latched: false }
}

pub fn Door.is_shut(self) -> Bool { @angle == 0.0 and @spin == 0.0 }

// Once its latch has given, a door falls open and stays open.
pub fn Door.has_given(self) -> Bool { @fitting.latch is not none and not @is_latched }

fn Door.resting_angle(self) -> F64 {
  if @has_given() { @fitting.stop } else { 0.0 }
}

pub fn Door.is_at_rest(self) -> Bool { @angle == @resting_angle() and @spin == 0.0 }

pub fn Door.leaf_count(self) -> Int {
  if @fitting.motion == :revolving { 4 } else { 1 }
}

pub fn Door.leaf(self, index: Int) -> Line { @fitting.leaf_at(@angle + F64(index) * pi / 2.0) }

// The door's spin once its spring and damper have worked on it for `seconds`.
fn Door.sprung_spin(self, seconds: F64) -> F64 {
  @spin + (@fitting.spring * (@spring_target() - @angle) - @fitting.damping * @spin) * seconds
}

// Within `seconds`, the door runs into its stop, its back stop or its frame.
pub spec fn Door.meets_stop(self, seconds: F64) -> Bool {
  unchecked = @angle + @sprung_spin(seconds) * seconds
  @fitting.motion != :revolving
    and not @is_at_rest()
    and not (@fitting.back_stop() < unchecked < @fitting.stop)
}

pub spec fn Door.tip_speed(self, seconds: F64) -> F64 {
  @sprung_spin(seconds).abs() * @fitting.doorway.length()
}

// Moves the door on by `seconds`. Returns the speed at which its tip banged into the stop or the
// frame, which is 0 if it didn't.
pub fn Door.swing(edit self, seconds: F64) -> F64 {
  claim @is_latched == old @is_latched and identical(@fitting, old @fitting)
  claim if old @is_at_rest() { identical(self, old self) and result == 0.0 }

  // Every stop bangs alike, with the whole speed of the tip, and nothing else bangs.
  claim if old @meets_stop(seconds) {
    identical(result, old @tip_speed(seconds))
  } else {
    not (result > 0.0)
  }

  claim if result > 0.0 { @angle == @fitting.stop or @angle == @fitting.back_stop() }

  if @is_at_rest() { return 0.0 }
  @spin = @sprung_spin(seconds)
  bang = @turn_to(@angle + @spin * seconds)
  if (@angle - @resting_angle()).abs() < 0.01 and @spin.abs() < 0.1 {
    @angle = @resting_angle()
    @spin = 0.0
  }

  bang * @fitting.doorway.length()
}

fn Door.spring_target(self) -> F64 {
  if @has_given() { return @fitting.stop + preload }
  if @fitting.motion == :one_way { -preload } else { 0.0 }
}

// Turns as far toward `wanted` as the door can go, and returns the spin that a stop took from it.
fn Door.turn_to(edit self, wanted: F64) -> F64 {
  proved require not @is_latched

  if @fitting.back_stop() < wanted < @fitting.stop {
    @angle = wanted
    return 0.0
  }

  is_opening = wanted > 0.0
  if @fitting.motion == :revolving {
    // The wings are all alike, so the next one takes this one's place.
    @angle = if is_opening { -@fitting.stop } else { @fitting.stop }
    return 0.0
  }

  // A frame takes all of the blow, or a door could be opened by slamming it.
  hits_frame = @fitting.motion == :one_way and not is_opening
  lost = @spin.abs()
  @angle = if is_opening { @fitting.stop } else { @fitting.back_stop() }
  @spin = if hits_frame { 0.0 } else { -@spin * stop_liveliness }
  lost
}

pub type Lever = F64 where 0.0 <= it <= 1000.0
pub type Speed = F64 where 0.0 < it <= 10_000.0

// A ball meeting a leaf. The lever is how far from the hinge it pushes, and the speed is how fast
// the two are closing.
pub data Blow { side: Side, lever: Lever, speed: Speed }

// A glancing blow has little impact, however fast the ball is rolling.
pub fn Blow.impact(self) -> Int {
  // It's rounded down, so a latch never gives to a blow that falls just short.
  claim F64(result) <= @speed / speed_per_point < F64(result + 1)

  (@speed / speed_per_point).to_int_clamped(0, 10_000)
}

pub type Answer = swung | solid | wrong_side | latch_held | latch_gave

// How the door answered, and how much it changed the ball's speed.
pub data Rebound { answer: Answer, kick: F64 }

pub fn Door.strike(edit self, blow: Blow) -> Rebound {
  claim @angle == old @angle and identical(@fitting, old @fitting)

  // From the wrong side, no blow opens a shut door, or speeds the opening of one that's ajar.
  claim if @fitting.motion == :one_way and blow.side == :pull {
    not (@spin > old @spin) and (if old @is_shut() { identical(self, old self) })
  }

  // A latch gives just when it's pushed with an impact of its strength or more.
  claim match @fitting.latch {
    some(strength) =>
      @is_latched == (old @is_latched and (blow.side == :pull or blow.impact() < strength))
    none => not @is_latched
  }

  claim (result.answer == :latch_gave) == (old @is_latched and not @is_latched)

  // A door that's free to open yields to any push, and a blow that's refused changes nothing.
  claim if blow.side == :push and not old @is_latched and @angle < @fitting.stop {
    result.answer == :swung and not (@spin < old @spin)
  }

  claim result.answer is :swung | :latch_gave or identical(self, old self)

  full_kick = blow.speed * (1.0 + liveliness)
  if @refusal(blow) is some(answer) { return Rebound { answer, kick: full_kick } }
  if @is_latched {
    // Breaking the latch takes half of the ball's speed, and the rest goes on to the door.
    @is_latched = false
    return Rebound {
      answer: :latch_gave,
      kick: blow.speed / 2.0 + @yield_to(blow, full_kick / 2.0),
    }
  }

  Rebound { answer: :swung, kick: @yield_to(blow, full_kick) }
}

// Why the door won't move for this blow, if it won't.
fn Door.refusal(self, blow: Blow) -> Answer? {
  if @fitting.motion == :revolving and not @is_latched { return none }
  if blow.side == :pull {
    if @is_latched or (@fitting.motion == :one_way and @angle == 0.0) { return :wrong_side }
    return if @angle == @fitting.back_stop() { :solid } else { none }
  }

  if @is_latched and @fitting.latch is some(strength) and blow.impact() < strength {
    return :latch_held
  }

  if @angle == @fitting.stop { :solid } else { none }
}

// Shares a collision between the door and the ball, by their weights, and returns the ball's share.
fn Door.yield_to(edit self, blow: Blow, full_kick: F64) -> F64 {
  proved require not @is_latched

  length = @fitting.doorway.length()
  inertia = @fitting.weight * F64(@leaf_count()) * length * length / 3.0
  kick = full_kick / (1.0 + blow.lever * blow.lever / inertia)
  gain = (kick * blow.lever / inertia).abs()
  @spin = if blow.side == :push { @spin + gain } else { @spin - gain }
  kick
}

// Another door's cord sets this one opening at `spin`, unless it's already opening faster. Returns
// whether the cord moved it.
pub fn Door.tug(edit self, spin: F64) -> Bool {
  claim @angle == old @angle and identical(@fitting, old @fitting)
  claim if old @is_latched { identical(self, old self) } else { not @is_latched }
  claim result == (not @is_latched and spin > 0.0 and spin > old @spin)
  claim if result { @spin == spin } else { identical(self, old self) }

  if @is_latched or not (spin > max(@spin, 0.0)) { return false }
  @spin = spin
  true
}
