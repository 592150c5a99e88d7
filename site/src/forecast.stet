// What the bowler can see of a shot before taking it.
import ./alley { Event, Alley }
import ./ball { Aim }
import ./geometry { Vector }

// The rest of the shot is left to the bowler's judgment.
const sight_past_contact = 170.0

// `door` is a position among the floor's doors.
pub data LatchKnock { door: Int, impact: Int, gives: Bool }

// `latch_knock` is the blow that a latch will take, if that's the first thing the ball meets.
pub data Forecast { path: List<Vector> = [], latch_knock: LatchKnock? = none }

// This plays the shot on a copy of the alley, so it can't disagree with the real one.
pub fn forecast(take alley: Alley, aim: Aim) -> Forecast {
  if not alley.can_bowl() { return Forecast {} }
  var path: List<Vector> = [alley.ball.place]
  var events = List<Event>(), sight = F64.infinity()
  alley.bowl(aim)
  while alley.phase == :rolling and alley.ball.distance < sight {
    alley.step(edit events)
    if not events.is_empty() { sight = min(sight, alley.ball.distance + sight_past_contact) }
    extend_path(edit path, alley.ball.place)
  }

  Forecast { path, latch_knock: latch_knock(events) }
}

fn latch_knock(events: [Event]) -> LatchKnock? {
  :knock(door, knock) = (try events.first()) else return none
  if knock.answer is not :latch_held | :latch_gave { return none }
  LatchKnock { door, impact: knock.impact, gives: knock.answer == :latch_gave }
}

// Adds a place to a ball's path, once it's far enough from the last to be worth drawing.
pub fn extend_path(edit path: List<Vector>, place: Vector) {
  if path.last() is some(last) and last.distance_to(place) < 4.0 { return }
  path.push(place)
}
