// Stars for a finished floor, and the best that's been done on each.
import json { Json }

pub data Score { balls: Int, woken: Int }
Score is Json

pub fn Score.is_quiet(self) -> Bool { @woken == 0 }
pub fn Score.is_in_par(self, par: Int) -> Bool { @balls <= par }

// One star is for serving every room, one for waking nobody, and one for keeping to par.
pub fn Score.stars(self, par: Int) -> Int {
  claim 1 <= result <= 3
  claim (result == 3) == (@woken == 0 and @balls <= par)
  claim (result == 1) == (@woken != 0 and @balls > par)

  1 + (if @is_quiet() { 1 } else { 0 }) + (if @is_in_par(par) { 1 } else { 0 })
}

fn Score.beats(self, other: Score, par: Int) -> Bool {
  (other.stars(par), @balls, @woken) < (@stars(par), other.balls, other.woken)
}

// The best scores go by floor title, so that they outlast a change in the floors' order.
pub data Records { best: Map<Text, Score> = Map() }
pub Records is Json

pub fn Records.stars(self, title: Str, par: Int) -> Int {
  @best.get(title).map(score => score.stars(par)) else 0
}

pub fn Records.enter(edit self, title: Str, par: Int, score: Score) {
  // Playing a floor again never loses a star, on that floor or another.
  claim @stars(title, par) == max(old @stars(title, par), score.stars(par))
  claim every other, best in old @best { other == title or @best.get(other) == best }

  // Nor is a score kept that nobody made.
  claim every other, best in @best {
    (old @best).get(other) == best or (other == title and best == score)
  }

  if @best.get(title) is some(best) and not score.beats(best, par) { return }
  @best[title] = score
}

test "more stars are better, and then fewer balls" {
  var records = Records {}
  records.enter("Push", 2, Score { balls: 2, woken: 1 })
  records.enter("Push", 2, Score { balls: 3, woken: 0 })
  expect records.best.get("Push") == Score { balls: 2, woken: 1 }
  records.enter("Push", 2, Score { balls: 2, woken: 0 })
  records.enter("Push", 2, Score { balls: 1, woken: 3 })
  expect records.best.get("Push") == Score { balls: 2, woken: 0 }
  expect records.stars("Push", 2) == 3 and records.stars("Pull", 1) == 0
}
