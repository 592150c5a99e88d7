// The game that's on the screen. This chooses between the two ways of playing, so that the plan and
// the controls needn't: the ordinary floors are in ordinary.stet, and the night shift in duty.stet.
import ./alley { step_seconds }
import ./duty
import ./floors { floors }
import ./ordinary
import ./sound
import ./way { Move }

// The dull end of a shot, once the ball is this slow or out of play, is played faster.
const dull_speed = 90.0

live showing = duty.showing else ordinary.showing

pub live level = @showing.level
pub live floor = floors[@level]
pub live alley = @showing.alley
pub live aim = @showing.aim
pub live trail = @showing.trail
pub live events = @showing.events
pub live can_bowl = @alley.can_bowl()

// A move goes only to the way of playing that's on the screen, so it can't change the other.
pub fn make(move: Move) {
  if move == :bowl { sound.warm_up() }
  if duty.is_on { duty.make(move) } else { ordinary.make(move) }
}

task play_shot {
  run while @alley.phase != :ready

  var last_frame = await Window.next_frame(), seconds_owed = 0.0
  loop {
    now = await Window.next_frame()

    // A hidden tab gets no frames, so a long gap counts as a short one.
    seconds_owed += min(now - last_frame, 100.0) / 1000.0 * pace()
    last_frame = now
    steps = (seconds_owed / step_seconds).to_int_clamped(0, 1000)
    seconds_owed -= F64(steps) * step_seconds
    make(:advance(steps))
  }
}

fn pace() -> F64 {
  if @alley.phase == :rolling and @alley.ball.speed() > dull_speed { 1.0 } else { 2.0 }
}
