// Every way that the bowler can begin a shift, replace it or drop it.
//
// A shift that's under way goes only when the bowler agrees, in `give_up` or `follow_link`. Another
// tab may replace it while the question is up, so a yes goes by the serial that was asked about.
// A finished shift's best is already saved, so that shift goes with no question, when its card is
// closed or another begins. The only other shift that's dropped is a damaged one, in logbook.parse.
import widgets/dialog
import ./bookkeeper
import ./duty
import ./focus
import ./roster { NightNumber }
import ./shift { Shift }

// `id` tells a card from the one that takes its place.
pub data Card { id: Int, shift: Shift }

live book = bookkeeper.book

pub live card: Card? = if duty.shift is some(shift) and shift.is_over() {
  Card { id: @book.serial, shift }
} else {
  none
}

// Once a shift's last ball is bowled, it can't be given up.
pub live can_give_up = @book.is_under_way()

// Returns false if a shift is under way, other than the one whose serial is `giving_up`.
fn begin(night: NightNumber, giving_up: Int? = none) -> Bool {
  has_begun = bookkeeper.begin(night, giving_up)
  if has_begun { duty.start_afresh() }
  has_begun
}

// Returns false if a shift is in the way. A refused link opens the picker even during a shift, so a
// night that's typed for a link may ask about that shift, as the link would have.
pub fn begin_from_picker(night: NightNumber, is_for_link: Bool) -> Bool {
  if begin(night) { return true }
  if is_for_link { follow_link(night) }
  is_for_link
}

// If another tab has begun a shift meanwhile, this one joins it.
pub fn begin_from_card(night: NightNumber) {
  _ = begin(night)
  focus.resume_play()
}

pub fn close_card() {
  bookkeeper.drop_shift(@book.serial)
  focus.resume_play()
}

pub action give_up() {
  skip if running

  serial = @book.serial
  is_sure = await dialog.confirm(
    "Give up this shift?",
    detail: "Its takings won't be recorded.",
    accept: "Give up the shift",
    decline: "Keep playing",
    is_destructive: true,
  )

  // Another tab may have finished the shift while the question was up.
  if is_sure and @can_give_up { bookkeeper.drop_shift(serial) }
  focus.resume_play()
}

// If another shift has taken the place of the one that was asked about, this asks again.
pub action follow_link(night: NightNumber) {
  skip if running

  while not begin_or_resume(night) {
    serial = @book.serial
    under_way = @book.shift?.night else panic("only a shift can be in the way")
    is_sure = await dialog.confirm(
      "Give up night {under_way} for night {night}?",
      detail: "Your shift on night {under_way} isn't over. If you give it up, its takings won't be recorded.",
      accept: "Give up night {under_way}",
      decline: "Keep night {under_way}",
      is_destructive: true,
    )

    focus.resume_play()
    if not is_sure or begin(night, giving_up: serial) { return }
  }
}

// Returns false if another night's shift is under way.
fn begin_or_resume(night: NightNumber) -> Bool {
  // A reload follows the link again, so this night's shift goes on, even if only its card is left.
  if @book.shift?.night != night and not @book.is_under_way() { _ = begin(night) }
  if @book.shift?.night != night { return false }
  duty.resume()
  true
}
