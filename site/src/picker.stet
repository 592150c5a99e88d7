// The dialog in which a night is chosen. The Night shift button opens it, and so does a link whose
// night is refused.
import ./bookkeeper
import ./changeover
import ./focus
import ./roster { last_night }

const out_of_range = "A night is a whole number from 1 to {last_night}."
const shift_in_the_way = "Another tab has begun a shift. Finish that one or give it up first."

// `offered` is what the field has at first.
pub data Picker { offered: Text, refusal: Text? = none, is_for_link: Bool = false }

pub var shown: Picker? = none

pub fn open() {
  @shown = Picker { offered: "{bookkeeper.book.lowest_unfinished()}" }
}

pub fn open_for_link(refused: Str) {
  @shown = Picker { offered: refused, refusal: out_of_range, is_for_link: true }
}

pub fn submit(typed: Str) {
  picker = @shown else return
  night = roster.parse_night(typed) else return refuse(out_of_range)
  if changeover.begin_from_picker(night, picker.is_for_link) {
    close()
  } else {
    refuse(shift_in_the_way)
  }
}

pub fn close() {
  @shown = none
  focus.resume_play()
}

fn refuse(reason: Str) {
  if edit @shown is some(picker) { picker.refusal = reason }
}
