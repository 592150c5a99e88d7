// The night shift, as this tab plays it. How one begins and ends is in changeover.stet.
import page
import ./alley { Alley }
import ./bookkeeper
import ./logbook { Delivery }
import ./post
import ./replay
import ./rounds
import ./shift { Shift }
import ./visit { first_aim }
import ./way { Move, Showing }

var aim = first_aim

pub live is_on = post.is_on_duty and bookkeeper.book.shift is not none

// The books that the page shows, which don't give away how a shot will end.
pub live shift: Shift? = if not @is_on {
  none
} else if replay.is_playing {
  replay.before
} else {
  bookkeeper.book.shift
}

live alley: Alley? = match @shift {
  some(_) if replay.is_playing => replay.shot?.alley
  some(shift) => rounds.floor_of(shift, post.level)
  none => none
}

// This is none while the bowler is on the ordinary floors.
pub live showing: Showing? = if @alley is some(alley) {
  Showing {
    level: post.level,
    alley,
    aim: @aim,
    trail: replay.shot?.trail else [],
    events: replay.shot?.events else [],
  }
} else {
  none
}

pub fn make(move: Move) {
  match move {
    :ride_to(wanted) => if not replay.is_playing and wanted != post.level { take_post(wanted) }
    :set_aim(wanted) => @aim = wanted
    :bowl => if not replay.is_playing { bowl() }
    :advance(steps) => replay.advance(steps)
    // A night shift gives no second chances.
    :take_back | :take_hint | :start_over => return
  }
}

fn bowl() {
  ball = Delivery { id: page.uuid(), serial: bookkeeper.book.serial, level: post.level, aim: @aim }
  if bookkeeper.enter(ball) is some(before) { replay.start(ball, before) }
}

// Goes into a shift that this tab has just begun.
pub fn start_afresh() {
  @aim = first_aim
  resume()
}

pub fn resume() { take_post(post.level) }
pub fn leave() { take_post(post.level, is_on_duty: false) }

fn take_post(level: Int, is_on_duty: Bool = true) {
  replay.clear()
  post.move_to(level, is_on_duty)
}

// Or else this tab would be pulled into the next shift that another begins.
task leave_dropped_shift {
  run while post.is_on_duty and bookkeeper.book.shift is none

  leave()
}
