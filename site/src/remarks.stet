// What the night porter says about a shot.
import ./ball { Knock }
import ./door { Answer }
import ./night { Event, Night }

// `events` are those of the latest ball.
pub fn remark(night: Night, events: [Event]) -> Text {
  woken = night.ledger.entries.filter(entry => entry.status == :woken(night.balls_bowled))
  sentences = [outcome(night, events)] + woken.map(entry => "{entry.room.guest} woke up.")
  sentences.join(" ")
}

// Of all that happened, this tells what the bowler most needs to know.
fn outcome(night: Night, events: [Event]) -> Text {
  for entry in night.ledger.entries {
    if entry.status == :served(night.balls_bowled) and entry.room.order is some(dish) {
      return "{entry.room.guest} thanks you for {dish.label}."
    }
  }

  if hardest(events, :latch_gave) is some((_, knock)) {
    return "The latch gave to an impact of {knock.impact}, and that door stays open now."
  }

  if events.any(event => event is :arrival(_)) { return "That room wasn't waiting for anything." }
  if hardest(events, :latch_held) is some((door, knock))
      and night.plan.doors[door].latch is some(strength) {
    return "The latch held. It needs an impact of {strength}, and that was {knock.impact}."
  }

  if events.any(event => event is :tug(_)) {
    return "The cord pulled a door open, but the ball didn't reach a rug."
  }

  if hardest(events, :wrong_side) is not none { return "That door doesn't open from this side." }
  "The ball stopped before it reached a rug."
}

// The hardest knock that got this answer, and the door that it was on.
fn hardest(events: [Event], answer: Answer) -> (Int, Knock)? {
  var knocks = List<(Int, Knock)>()
  for event in events {
    if event is :knock(door, knock) and knock.answer == answer { knocks.push((door, knock)) }
  }

  knocks.max_by(((_, knock)) => knock.impact)
}
