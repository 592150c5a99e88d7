// All that's saved of the night shift: the one shift that's under way, and each night's best.
import json { Json }
import ./ball { Aim }
import ./roster { NightNumber, last_night }
import ./rounds
import ./shift { Shift }

// A ball as it leaves the hand. `serial` tells which shift it was bowled in.
pub data Delivery { id: Text, serial: Int, level: Int, aim: Aim }

pub type Logbook {
  pub readonly shift: Shift? = none,
  // This counts the shifts that have begun, which tells two tries at one night apart.
  pub readonly serial: Int = 0,
  // The best takings of each night that has been finished.
  pub readonly best: Map<Int, Int> = Map(),
}

pub Logbook is Json

pub fn Logbook.new() -> Logbook { Logbook {} }

// A shift whose calls aren't its night's may name rooms that the hotel doesn't have, so it's
// dropped. The best takings stay.
pub fn parse(text: Str) -> Logbook? {
  book = try json.try_decode<Logbook>(text)
  shift = book.shift else return book
  if shift.calls.map(call => call.room) == roster.callers(shift.night) { return book }
  Logbook { ..book, shift: none }
}

// With every night finished, this is the first again.
pub fn Logbook.lowest_unfinished(self) -> NightNumber {
  for night in 1..=last_night {
    if not @best.has(night) { return night }
  }

  1
}

pub fn Logbook.is_under_way(self) -> Bool { @shift is some(shift) and not shift.is_over() }

// Returns false if another shift is under way.
pub fn Logbook.begin(edit self, night: NightNumber) -> Bool {
  claim result == not (old @shift is some(shift) and not shift.is_over())
  claim if result {
    @shift?.night == night and identical(@best, old @best)
  } else {
    identical(self, old self)
  }

  if @is_under_way() { return false }
  @shift = Shift(night)
  @serial += 1
  true
}

pub fn Logbook.can_enter(self, ball: Delivery) -> Bool {
  ball.serial == @serial
    and @shift is some(shift)
    and shift.can_enter(ball.id)
    and shift.levels().has(ball.level)
}

// The whole shot is entered at once, with the best if it's the last, so nothing is left to save.
pub fn Logbook.enter(edit self, ball: Delivery) {
  // A ball is added after those that were there, or else nothing changes.
  claim if old @can_enter(ball) {
    old @shift is some(before) and @shift is some(after) and after.balls == before.balls + [ball.id]
  } else {
    identical(self, old self)
  }

  claim not @can_enter(ball)

  // No best is lost or lowered, and a new one is the takings of a shift that's over.
  claim every night, takings in old @best { @best.get(night) is some(now) and now >= takings }
  claim every night, takings in @best {
    (old @best).get(night) == takings
      or (@shift is some(shift)
        and shift.is_over()
        and shift.night == night
        and shift.takings() == takings)
  }

  claim if old @can_enter(ball) and @shift is some(shift) and shift.is_over() {
    @best.get(shift.night) is some(best) and best >= shift.takings()
  }

  if not @can_enter(ball) { return }
  if edit @shift is some(shift) {
    shift.enter(ball.id, rounds.outcome_of(shift, ball.level, ball.aim))
    if shift.is_over() {
      @best[shift.night] = max(shift.takings(), @best.get(shift.night) else shift.takings())
    }
  }
}

// Drops a shift, whether it's over or given up, unless another has taken its place.
pub fn Logbook.drop_shift(edit self, serial: Int) {
  claim identical(@best, old @best) and (serial == @serial or identical(self, old self))

  if serial == @serial { @shift = none }
}
