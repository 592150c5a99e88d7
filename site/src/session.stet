// The game that's being played: an ordinary floor, or else the night shift, which duty.stet keeps.
import ./ball { Aim }
import ./duty
import ./floors { floors }
import ./night { step_seconds }
import ./notes
import ./progress
import ./score { Score }
import ./sound
import ./visit { Visit }

// These wait, just as they are, while the bowler is on the night shift.
var ordinary_level = 0
pub var visit = Visit(floors[@ordinary_level])

// This is set from when a floor is finished until its card is put away.
pub var result: Score? = none

// A floor that the bowler leaves is just as it was when they come back.
var parked = Map<Int, Visit>()

pub live level = if duty.is_on { duty.level } else { @ordinary_level }
pub live floor = floors[@level]
pub live night = duty.night else @visit.night
pub live aim = if duty.is_on { duty.aim } else { @visit.aim }
pub live trail = if duty.is_on { duty.latest_shot?.trail else [] } else { @visit.trail }
pub live events = if duty.is_on { duty.latest_shot?.events else [] } else { @visit.events }
pub live can_bowl = @night.can_bowl()

pub fn go_to(wanted: Int) {
  if duty.is_on { duty.ride_to(wanted) } else { visit_floor(wanted) }
}

pub fn visit_floor(wanted: Int) {
  dismiss_result()
  if wanted == @ordinary_level { return }
  @parked[@ordinary_level] = @visit
  @ordinary_level = wanted
  @visit = @parked.swap_remove(wanted) else Visit(floors[wanted])
}

pub fn set_aim(wanted: Aim) {
  if duty.is_on { duty.set_aim(wanted) } else { @visit.aim = wanted }
}

pub fn take_back() { @visit.take_back() }
pub fn take_hint() { @visit.take_hint(floors[@level].route) }
pub fn dismiss_result() { @result = none }

pub fn bowl() {
  sound.warm_up()
  if duty.is_on { duty.bowl() } else { @visit.bowl() }
}

pub fn start_over() {
  dismiss_result()
  @visit.start_over()
}

task play_shot {
  run while @night.phase != :ready

  var last_frame = await Window.next_frame(), seconds_owed = 0.0
  loop {
    now = await Window.next_frame()

    // A hidden tab gets no frames, so a long gap counts as a short one.
    seconds_owed += min(now - last_frame, 100.0) / 1000.0 * pace()
    last_frame = now
    steps = (seconds_owed / step_seconds).to_int_clamped(0, 1000)
    seconds_owed -= F64(steps) * step_seconds
    if duty.is_on {
      duty.advance(steps)
    } else {
      advance(steps)
      if @visit.is_due_card() { return show_result() }
    }
  }
}

fn advance(steps: Int) {
  served = @night.ledger.served()
  sound.play(@visit.advance_aloud(steps))
  has_served = @night.ledger.served() > served

  // The bowler may leave before the doors have settled, so the score doesn't wait for the card.
  if has_served and @visit.final_score() is some(score) { progress.enter(@floor, score) }
}

fn show_result() {
  score = @visit.final_score() else panic("a floor that's over has a score")
  @result = score
  sound.play(notes.fanfare(score.stars(@floor.par())))
}

// The dull end of a shot is played faster.
fn pace() -> F64 {
  if @night.phase == :rolling and @night.ball.speed() > 90.0 { 1.0 } else { 2.0 }
}
