// The game that's being played.
import ./ball { Aim }
import ./floors { floors }
import ./night { step_seconds }
import ./notes
import ./progress
import ./score { Score }
import ./sound
import ./visit { Visit }

pub var level = progress.first_unfinished()
pub var visit = Visit(floors[@level])

// This is set from when a floor is finished until its card is put away.
pub var result: Score? = none

// A floor that the bowler leaves is just as it was when they come back.
var parked = Map<Int, Visit>()

pub live floor = floors[@level]
pub live night = @visit.night
pub live aim = @visit.aim
pub live can_bowl = @visit.night.can_bowl()

pub fn go_to(wanted: Int) {
  dismiss_result()
  if wanted == @level { return }
  @parked[@level] = @visit
  @level = wanted
  @visit = @parked.swap_remove(wanted) else Visit(floors[wanted])
}

pub fn set_aim(wanted: Aim) { @visit.aim = wanted }
pub fn take_back() { @visit.take_back() }
pub fn take_hint() { @visit.take_hint(floors[@level].route) }
pub fn dismiss_result() { @result = none }

pub fn bowl() {
  sound.warm_up()
  @visit.bowl()
}

pub fn start_over() {
  dismiss_result()
  @visit.start_over()
}

task play_shot {
  run while @visit.night.phase != :ready

  var last_frame = await Window.next_frame(), seconds_owed = 0.0
  loop {
    now = await Window.next_frame()

    // A hidden tab gets no frames, so a long gap counts as a short one.
    seconds_owed += min(now - last_frame, 100.0) / 1000.0 * pace()
    last_frame = now
    steps = (seconds_owed / step_seconds).to_int_clamped(0, 1000)
    seconds_owed -= F64(steps) * step_seconds
    advance(steps)
    if @visit.is_due_card() { return show_result() }
  }
}

fn advance(steps: Int) {
  (heard, served, woken) = (@visit.events.size, @night.ledger.served(), @night.ledger.woken())
  @visit.advance(steps)
  has_served = @night.ledger.served() > served

  // The bowler may leave before the doors have settled, so the score doesn't wait for the card.
  if has_served and @visit.final_score() is some(score) { progress.enter(@floor, score) }

  // These go as one tune, or a bang could take all of the volume and leave none for the bell.
  var tune = @visit.events[heard..].flat_map(notes.for_event)
  if has_served { tune.extend(notes.service_bell) }
  if @night.ledger.woken() > woken { tune.extend(notes.grumble) }
  sound.play(tune)
}

fn show_result() {
  score = @visit.final_score() else panic("a floor that's over has a score")
  @result = score
  sound.play(notes.fanfare(score.stars(@floor.par())))
}

// The dull end of a shot is played faster.
fn pace() -> F64 {
  if @night.phase == :rolling and @night.ball.speed() > 90.0 { 1.0 } else { 2.0 }
}
