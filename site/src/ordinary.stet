// The ordinary floors, which are played for stars. All of this waits, just as it is, while the
// bowler is on the night shift.
import ./floors { floors }
import ./notes
import ./progress
import ./score { Score }
import ./sound
import ./visit { Visit }
import ./way { Move, Showing }

var level = 0
pub var visit = Visit(floors[@level])

// A floor that the bowler leaves is just as it was when they come back.
var parked = Map<Int, Visit>()

// This is set from when a floor is finished until its card is put away.
pub var result: Score? = none

live floor = floors[@level]

pub live showing = Showing {
  level: @level,
  alley: @visit.alley,
  aim: @visit.aim,
  trail: @visit.trail,
  events: @visit.events,
}

pub fn make(move: Move) {
  match move {
    :ride_to(wanted) => {
      dismiss_result()
      swap_visit(wanted)
    }
    :set_aim(wanted) => @visit.aim = wanted
    :bowl => @visit.bowl()
    :advance(steps) => advance(steps)
    :take_back => @visit.take_back()
    :take_hint => @visit.take_hint(floors[@level].route)
    :start_over => {
      dismiss_result()
      @visit.start_over()
    }
  }
}

pub fn dismiss_result() { @result = none }

fn swap_visit(wanted: Int) {
  if wanted == @level { return }
  @parked[@level] = @visit
  @level = wanted
  @visit = @parked.swap_remove(wanted) else Visit(floors[wanted])
}

fn advance(steps: Int) {
  served = @visit.alley.ledger.served()
  sound.play(@visit.advance_aloud(steps))
  has_served = @visit.alley.ledger.served() > served

  // The bowler may leave before the doors have settled, so the score doesn't wait for the card.
  if has_served and @visit.final_score() is some(score) { progress.enter(@floor, score) }
  if @visit.is_due_card() { show_result() }
}

fn show_result() {
  score = @visit.final_score() else panic("a floor that's over has a score")
  @result = score
  sound.play(notes.fanfare(score.stars(@floor.par())))
}
