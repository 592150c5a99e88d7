// In a shift, a ball's whole shot is saved as it's bowled. What then rolls across the plan is this
// replay, which can be cut short with nothing lost.
import ./bookkeeper
import ./logbook { Delivery }
import ./rounds
import ./shift { Shift }
import ./sound
import ./visit { Visit }

data Replay { ball: Delivery, before: Shift, visit: Visit }

var latest: Replay? = none

pub live is_playing = @latest is some(replay)
  and replay.ball.serial == bookkeeper.book.serial
  and replay.visit.alley.phase != :ready

// The shift as it was when the ball was bowled.
pub live before: Shift? = @latest?.before

live is_last_ball = bookkeeper.book.shift?.balls.last() == @latest?.ball.id

// This tab's shot leaves its trail and its marks, until any tab bowls another.
pub live shot: Visit? = if @is_playing or @is_last_ball { @latest?.visit } else { none }

pub fn start(ball: Delivery, before: Shift) {
  visit = Visit.bowling(rounds.floor_of(before, ball.level), ball.aim)
  @latest = Replay { ball, before, visit }
}

pub fn advance(steps: Int) {
  if edit @latest is some(replay) { sound.play(replay.visit.advance_aloud(steps)) }
}

pub fn clear() { @latest = none }
