// What the two ways of playing have in common. Each says what it's showing, and answers each move.
import ./alley { Event, Alley }
import ./ball { Aim }
import ./geometry { Vector }

// The floor that's on the screen. `trail` and `events` are those of the latest ball.
pub data Showing { level: Int, alley: Alley, aim: Aim, trail: List<Vector>, events: List<Event> }

pub type Move =
  | ride_to(level: Int)
  | set_aim(Aim)
  | bowl
  | advance(steps: Int)
  | take_back
  | take_hint
  | start_over
