// What the night porter says about a shot.
import ./alley { Event, Alley }
import ./ball { Knock }
import ./door { Answer }
import ./roster
import ./shift { News, Shift }

pub const on_its_way = "The ball is on its way…"

// `events` are those of the latest ball.
pub fn remark(alley: Alley, events: [Event]) -> Text {
  woken = alley.ledger.entries.filter(entry => entry.status == :woken(alley.balls_bowled))
  sentences = [outcome(alley, events)] + woken.map(entry => "{entry.room.guest} woke up.")
  sentences.join(" ")
}

// `events` are those of the latest ball, if it was seen to roll on this floor.
pub fn shift_remark(shift: Shift, alley: Alley, events: List<Event>?) -> Text {
  if alley.phase == :rolling { return on_its_way }
  if alley.phase != :ready { return "The doors are settling…" }

  var sentences = List<Text>()
  if shift.news.calls.first_where(call => call.stage is :served(_)) is some(call) {
    dish = roster.dish_for(roster.room(call.room))
    sentences.push("{guests([call.room])} tips {call.earned()} for {dish.label}.")
  } else if events is some(seen) {
    sentences.push(outcome(alley, seen))
  } else if not shift.balls.is_empty() {
    sentences.push("The last ball earned nothing.")
  }

  missed = shift.news.calls.filter(call => call.stage == :missed).map(call => call.room)
  rang = shift.news.calls.filter(call => call.is_waiting()).map(call => call.room)
  if not missed.is_empty() { sentences.push("You missed {guests(missed)}.") }
  if not shift.news.woken.is_empty() { sentences.push(waking(shift.news)) }
  if not rang.is_empty() { sentences.push("{guests(rang)} rang.") }
  sentences.join(" ")
}

fn waking(news: News) -> Text {
  if news.cost == 0 {
    return "{guests(news.woken)} woke up again, which costs no more."
  }

  "{guests(news.woken)} woke up, which costs {news.cost}."
}

fn guests(rooms: [Int]) -> Text {
  var names = rooms.map(number => "{roster.room(number).guest} in {number}")
  last = names.pop() else panic("there's nobody to name")
  if names.is_empty() { last } else { "{names.join(", ")} and {last}" }
}

// Of all that happened, this tells what the bowler most needs to know.
fn outcome(alley: Alley, events: [Event]) -> Text {
  for entry in alley.ledger.entries {
    if entry.status == :served(alley.balls_bowled) and entry.room.order is some(dish) {
      return "{entry.room.guest} thanks you for {dish.label}."
    }
  }

  if hardest(events, :latch_gave) is some((_, knock)) {
    return "The latch gave to an impact of {knock.impact}, and that door stays open now."
  }

  if events.any(event => event is :arrival(_)) { return "That room wasn't waiting for anything." }
  if hardest(events, :latch_held) is some((door, knock))
      and alley.plan.doors[door].latch is some(strength) {
    return "The latch held. It needs an impact of {strength}, and that was {knock.impact}."
  }

  if events.any(event => event is :tug(_)) {
    return "The cord pulled a door open, but the ball didn't reach a rug."
  }

  if hardest(events, :wrong_side) is not none { return "That door doesn't open from this side." }
  "The ball stopped before it reached a rug."
}

// The hardest knock that got this answer, and the door that it was on.
fn hardest(events: [Event], answer: Answer) -> (Int, Knock)? {
  var knocks = List<(Int, Knock)>()
  for event in events {
    if event is :knock(door, knock) and knock.answer == answer { knocks.push((door, knock)) }
  }

  knocks.max_by(((_, knock)) => knock.impact)
}
