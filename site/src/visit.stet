// The bowler's time on one floor: the night, the aim, and all that can be taken back.
import extra/undo
import ./ball { Aim }
import ./floors { Floor }
import ./forecast { extend_path }
import ./geometry { Vector }
import ./night { Event, Night, keeps_latches }
import ./notes { Note }
import ./remarks
import ./score { Score }

pub const first_aim = Aim { degrees: 0.0, power: 40 }

pub type Visit {
  pub readonly night: Night,
  pub aim: Aim = first_aim,
  // The path of the latest ball stays on the plan, to aim the next one by.
  pub readonly trail: List<Vector> = [],
  // What has happened since the latest ball was bowled.
  pub readonly events: List<Event> = [],
  // Until the next ball, the porter says this in place of a remark on the last one.
  notice: Text? = "Press on the plan and drag to aim. Further is harder. Let go to bowl.",
  // The shot that the porter lined up, for the night as it now stands.
  hinted: Aim? = none,
  history: undo.History<Night> = undo.History.new(),
}
  claim @history.max_steps > 0
  // A hint never outlasts the night that it was good for.
  claim if @hinted is some(hint) { @night.can_bowl() and is_useful(@night, hint) }

// The night that Take back would bring back.
spec fn Visit.night_before(self) -> Night? {
  var history = @history, night = @night
  if history.undo(edit night) { night } else { none }
}

pub fn Visit.new(floor: Floor) -> Visit { Visit { night: Night(floor.plan) } }

// A visit that begins as a ball is bowled.
pub fn Visit.bowling(take night: Night, aim: Aim) -> Visit {
  var visit = Visit { night, aim }
  visit.bowl()
  visit
}

pub fn Visit.remark(self) -> Text {
  if @night.phase == :rolling { return remarks.on_its_way }
  if @hinted == @aim { return "The porter has lined up a shot for you. Press Bowl." }
  said = @notice else remarks.remark(@night, @events)
  if @night.is_over() { "{said} This floor is done." } else { said }
}

pub fn Visit.bowl(edit self) {
  claim identical(@night.doors, old @night.doors) and identical(@night.ledger, old @night.ledger)
  claim if old @night.can_bowl() { identical(@night_before(), some(old @night)) }

  if not @night.can_bowl() { return }
  @history.record(@night)
  @trail = [@night.ball.place]
  @events = []
  @notice = none
  @hinted = none
  @night.bowl(@aim)
}

pub fn Visit.advance(edit self, steps: Int) {
  claim @night.ledger.follows(old @night.ledger) and keeps_latches(@night.doors, old @night.doors)
  claim if old @night.phase == :ready { identical(@night, old @night) }
  claim identical(@history, old @history)

  for _ in 0..steps {
    @night.step(edit @events)
    if @night.phase == :rolling { extend_path(edit @trail, @night.ball.place) }
  }
}

// Advances, and returns what those steps sound like.
pub fn Visit.advance_aloud(edit self, steps: Int) -> List<Note> {
  (heard, served, woken) = (@events.size, @night.ledger.served(), @night.ledger.woken())
  @advance(steps)

  // These go as one tune, or a bang could take all of the volume and leave none for the bell.
  var tune = @events[heard..].flat_map(notes.for_event)
  if @night.ledger.served() > served { tune.extend(notes.service_bell) }
  if @night.ledger.woken() > woken { tune.extend(notes.grumble) }
  tune
}

// The score is certain as soon as the last room is served. A door may still bang after that, so
// this plays the rest of the shot on a copy.
pub fn Visit.final_score(self) -> Score? {
  claim (result is not none) == @night.ledger.is_complete()
  claim if result is some(score) { score.balls == @night.balls_bowled }

  if not @night.ledger.is_complete() { return none }
  var after = copy @night
  _ = after.play_out()
  Score { balls: after.balls_bowled, woken: after.ledger.woken() }
}

// A finished floor that Take back has brought back has no latest ball, and so gets no card.
pub fn Visit.is_due_card(self) -> Bool {
  @night.is_over() and @events.any(event => event is :arrival(_))
}

pub fn Visit.can_take_back(self) -> Bool { @history.can_undo() }
pub fn Visit.can_start_over(self) -> Bool { @night.balls_bowled != 0 }

// The aim and the trail stay, so that the shot can be adjusted and tried again.
pub fn Visit.take_back(edit self) {
  claim identical(@night, (old self).night_before() else old @night)

  undoes_start_over = @night.balls_bowled == 0
  if not @history.undo(edit @night) { return }
  @events = []
  @hinted = none
  @notice = if undoes_start_over {
    "The floor is back as it was."
  } else {
    "That ball never happened."
  }
}

pub fn Visit.start_over(edit self) {
  // The count starts again on the same floor. With no ball bowled, nothing changes.
  claim @night.balls_bowled == 0 and identical(@night.plan, old @night.plan)
  claim if old @night.balls_bowled == 0 { identical(self, old self) }

  // Take back undoes this, apart from a ball that was still rolling.
  claim if old @night.phase == :rolling {
    identical(@history, old @history)
  } else if old @can_start_over() {
    identical(@night_before(), some(old @night))
  }

  if not @can_start_over() { return }

  // A ball that's still rolling is dropped, and the night before it is already in the history.
  if @night.phase != :rolling { @history.record(@night) }
  self = Visit { night: Night(copy @night.plan), history: @history }
}

// Lines up the first shot of the floor's route that still does some good.
pub fn Visit.take_hint(edit self, route: [Aim]) {
  claim identical(@night, old @night) and identical(@history, old @history)

  if not @night.can_bowl() { return }
  @aim = route.first_where(aim => is_useful(@night, aim)) else return
  @hinted = @aim
}

fn is_useful(night: Night, aim: Aim) -> Bool {
  var after = copy night
  _ = after.play(aim)
  work_left(after) < work_left(night) and after.ledger.woken() == night.ledger.woken()
}

fn work_left(night: Night) -> Int {
  night.ledger.orders() - night.ledger.served() + night.doors.count(door => door.is_latched)
}
