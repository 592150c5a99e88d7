// The night shift, as this tab plays it. A ball's whole shot is saved as it's bowled, and what
// then rolls across the plan is a replay, which can be cut short with nothing lost.
import json { Json }
import page
import storage
import ./logbook { Delivery, Logbook }
import ./night { Night }
import ./roster { NightNumber }
import ./rounds
import ./shift { Shift }
import ./sound
import ./visit { Visit, first_aim }
import ./way { Move, Showing }

// Where the bowler is. `level` is their floor in the shift that has this serial.
data Post { is_on_duty: Bool = false, serial: Int = 0, level: Int = 0 }
Post is Json

data Replay { ball: Delivery, before: Shift, visit: Visit }

live saved = storage.slot(
  "shift",
  Logbook(),
  from_text: logbook.parse,
  area: :unsent,
  on.outside_change: defend_last_ball(),
)

// A reload comes back to this tab's own post, and a new tab opens at the last that any tab took.
live own_post = storage.slot("own-post", Post {}, area: :session)
live last_post = storage.slot("post", Post {}, area: :unsent)
var post = Post {}

// Earlier versions of the game saved the last post here.
live earlier_post = storage.slot("last-post", Post {})

var replay: Replay? = none
var last_ball: Delivery? = none
var aim = first_aim

pub live book = @saved.value
pub live is_on = @post.is_on_duty and @book.shift is not none

pub live is_mid_shot = @replay is some(replay)
  and replay.ball.serial == @book.serial
  and replay.visit.night.phase != :ready

// The books that the page shows, which don't give away how a shot will end.
pub live shift: Shift? = if not @is_on {
  none
} else if @is_mid_shot {
  @replay?.before
} else {
  @book.shift
}

live level = match @book.shift {
  some(shift) if @post.serial != @book.serial or not shift.levels().has(@post.level) =>
    shift.first_level()
  else => @post.level
}

// This tab's shot leaves its trail and its marks, until any tab bowls another.
pub live latest_shot: Visit? = if @is_mid_shot or @book.shift?.balls.last() == @replay?.ball.id {
  @replay?.visit
} else {
  none
}

live night: Night? = match @shift {
  some(_) if @is_mid_shot => @replay?.visit.night
  some(shift) => rounds.floor_of(shift, @level)
  none => none
}

// This is none while the bowler is on the ordinary floors.
pub live showing: Showing? = if @night is some(night) {
  Showing {
    level: @level,
    night,
    aim: @aim,
    trail: @latest_shot?.trail else [],
    events: @latest_shot?.events else [],
  }
} else {
  none
}

pub fn take_first_post() {
  @post = @own_post.found else @last_post.found else @earlier_post.value
  @own_post.set(@post)
}

// Or else this tab would be pulled into the next shift that another begins.
task leave_dropped_shift {
  run while @post.is_on_duty and @book.shift is none

  leave()
}

fn take_post(is_on_duty: Bool, wanted: Int) {
  @replay = none
  @post = Post { is_on_duty, serial: @book.serial, level: wanted }
  @own_post.set(@post)
  @last_post.set(@post)
}

// Returns false if a shift is under way, other than the one whose serial is `giving_up`. That one
// goes in the same save, so other tabs never see a moment with no shift.
pub fn begin(number: NightNumber, giving_up: Int? = none) -> Bool {
  has_begun = @saved.change(it => {
    if giving_up is some(serial) { it.drop_shift(serial) }
    it.begin(number)
  })

  if not has_begun { return false }
  @aim = first_aim
  resume()
  true
}

// Goes into this night's shift, as its link does. Returns false if another night's is under way.
pub fn open_night(number: NightNumber) -> Bool {
  // A reload opens the link again, so this night's shift goes on, even if only its card is left.
  if @book.shift?.night != number and not @book.is_under_way() { _ = begin(number) }
  if @book.shift?.night != number { return false }
  resume()
  true
}

pub fn resume() { take_post(true, @level) }
pub fn leave() { take_post(false, @level) }

pub fn drop_shift(serial: Int) { @saved.change(it => it.drop_shift(serial)) }

pub fn make(move: Move) {
  match move {
    :ride_to(wanted) => if not @is_mid_shot and wanted != @level { take_post(true, wanted) }
    :set_aim(wanted) => @aim = wanted
    :bowl => bowl()
    :advance(steps) => advance(steps)
    // A night shift gives no second chances.
    :take_back | :take_hint | :start_over => return
  }
}

fn bowl() {
  if @is_mid_shot { return }
  ball = Delivery { id: page.uuid(), serial: @book.serial, level: @level, aim: @aim }

  // The replay starts from the newest books, which may have a ball that this tab hadn't heard of.
  before = @saved.change(it => {
    if not it.can_enter(ball) { return none }
    earlier = copy it.shift
    it.enter(ball)
    earlier
  }) else return

  @last_ball = ball
  @replay = Replay {
    ball,
    before,
    visit: Visit.bowling(rounds.floor_of(before, ball.level), ball.aim),
  }
}

// A browser has no lock on its storage, so a tab that bowls at the same moment may save over this
// tab's ball. It's then entered again, after the other's.
fn defend_last_ball() {
  ball = @last_ball else return
  if @book.can_enter(ball) { @saved.change(it => it.enter(ball)) }
}

fn advance(steps: Int) {
  if edit @replay is some(replay) { sound.play(replay.visit.advance_aloud(steps)) }
}
