// The bowler's time on one floor: the alley, the aim, and all that can be taken back.
import extra/undo
import ./alley { Event, Alley, keeps_latches }
import ./ball { Aim }
import ./floors { Floor }
import ./forecast { extend_path }
import ./geometry { Vector }
import ./notes { Note }
import ./remarks
import ./score { Score }

pub const first_aim = Aim { degrees: 0.0, power: 40 }

pub type Visit {
  pub readonly alley: Alley,
  pub aim: Aim = first_aim,
  // The path of the latest ball stays on the plan, to aim the next one by.
  pub readonly trail: List<Vector> = [],
  // What has happened since the latest ball was bowled.
  pub readonly events: List<Event> = [],
  // Until the next ball, the porter says this in place of a remark on the last one.
  notice: Text? = "Press on the plan and drag to aim. Further is harder. Let go to bowl.",
  // The shot that the porter lined up, for the alley as it now stands.
  hinted: Aim? = none,
  history: undo.History<Alley> = undo.History.new(),
}
  claim @history.max_steps > 0
  // A hint never outlasts the alley that it was good for.
  claim if @hinted is some(hint) { @alley.can_bowl() and is_useful(@alley, hint) }

// The alley that Take back would bring back.
spec fn Visit.alley_before(self) -> Alley? {
  var history = @history, alley = @alley
  if history.undo(edit alley) { alley } else { none }
}

pub fn Visit.new(floor: Floor) -> Visit { Visit { alley: Alley(floor.plan) } }

// A visit that begins as a ball is bowled.
pub fn Visit.bowling(take alley: Alley, aim: Aim) -> Visit {
  var visit = Visit { alley, aim }
  visit.bowl()
  visit
}

pub fn Visit.remark(self) -> Text {
  if @alley.phase == :rolling { return remarks.on_its_way }
  if @hinted == @aim { return "The porter has lined up a shot for you. Press Bowl." }
  said = @notice else remarks.remark(@alley, @events)
  if @alley.is_over() { "{said} This floor is done." } else { said }
}

pub fn Visit.bowl(edit self) {
  claim identical(@alley.doors, old @alley.doors) and identical(@alley.ledger, old @alley.ledger)
  claim if old @alley.can_bowl() { identical(@alley_before(), some(old @alley)) }

  if not @alley.can_bowl() { return }
  @history.record(@alley)
  @trail = [@alley.ball.place]
  @events = []
  @notice = none
  @hinted = none
  @alley.bowl(@aim)
}

pub fn Visit.advance(edit self, steps: Int) {
  claim @alley.ledger.follows(old @alley.ledger) and keeps_latches(@alley.doors, old @alley.doors)
  claim if old @alley.phase == :ready { identical(@alley, old @alley) }
  claim identical(@history, old @history)

  for _ in 0..steps {
    @alley.step(edit @events)
    if @alley.phase == :rolling { extend_path(edit @trail, @alley.ball.place) }
  }
}

// Advances, and returns what those steps sound like.
pub fn Visit.advance_aloud(edit self, steps: Int) -> List<Note> {
  (heard, served, woken) = (@events.size, @alley.ledger.served(), @alley.ledger.woken())
  @advance(steps)

  // These go as one tune, or a bang could take all of the volume and leave none for the bell.
  var tune = @events[heard..].flat_map(notes.for_event)
  if @alley.ledger.served() > served { tune.extend(notes.service_bell) }
  if @alley.ledger.woken() > woken { tune.extend(notes.grumble) }
  tune
}

// The score is certain as soon as the last room is served. A door may still bang after that, so
// this plays the rest of the shot on a copy.
pub fn Visit.final_score(self) -> Score? {
  claim (result is not none) == @alley.ledger.is_complete()
  claim if result is some(score) { score.balls == @alley.balls_bowled }

  if not @alley.ledger.is_complete() { return none }
  var after = copy @alley
  _ = after.play_out()
  Score { balls: after.balls_bowled, woken: after.ledger.woken() }
}

// A finished floor that Take back has brought back has no latest ball, and so gets no card.
pub fn Visit.is_due_card(self) -> Bool {
  @alley.is_over() and @events.any(event => event is :arrival(_))
}

pub fn Visit.can_take_back(self) -> Bool { @history.can_undo() }
pub fn Visit.can_start_over(self) -> Bool { @alley.balls_bowled != 0 }

// The aim and the trail stay, so that the shot can be adjusted and tried again.
pub fn Visit.take_back(edit self) {
  claim identical(@alley, (old self).alley_before() else old @alley)

  undoes_start_over = @alley.balls_bowled == 0
  if not @history.undo(edit @alley) { return }
  @events = []
  @hinted = none
  @notice = if undoes_start_over {
    "The floor is back as it was."
  } else {
    "That ball never happened."
  }
}

pub fn Visit.start_over(edit self) {
  // The count starts again on the same floor. With no ball bowled, nothing changes.
  claim @alley.balls_bowled == 0 and identical(@alley.plan, old @alley.plan)
  claim if old @alley.balls_bowled == 0 { identical(self, old self) }

  // Take back undoes this, apart from a ball that was still rolling.
  claim if old @alley.phase == :rolling {
    identical(@history, old @history)
  } else if old @can_start_over() {
    identical(@alley_before(), some(old @alley))
  }

  if not @can_start_over() { return }

  // A ball that's still rolling is dropped, and the alley before it is already in the history.
  if @alley.phase != :rolling { @history.record(@alley) }
  self = Visit { alley: Alley(copy @alley.plan), history: @history }
}

// Lines up the first shot of the floor's route that still does some good.
pub fn Visit.take_hint(edit self, route: [Aim]) {
  claim identical(@alley, old @alley) and identical(@history, old @history)

  if not @alley.can_bowl() { return }
  @aim = route.first_where(aim => is_useful(@alley, aim)) else return
  @hinted = @aim
}

fn is_useful(alley: Alley, aim: Aim) -> Bool {
  var after = copy alley
  _ = after.play(aim)
  work_left(after) < work_left(alley) and after.ledger.woken() == alley.ledger.woken()
}

fn work_left(alley: Alley) -> Int {
  alley.ledger.orders() - alley.ledger.served() + alley.doors.count(door => door.is_latched)
}
