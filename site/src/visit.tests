import ./floors { Level, floors, shot }

fn play(edit visit: Visit) {
  visit.bowl()
  visit.advance(240 * 15)
}

test "whatever was bowled before, hints finish the floor and wake nobody" (
  level: Level,
  first: Aim,
  second: Aim,
) {
  floor = floors[level]
  var visit = Visit(floor)
  for aim in [first, second] {
    visit.aim = aim
    play(edit visit)
  }

  woken = visit.alley.ledger.woken()
  for _ in floor.route {
    visit.take_hint(floor.route)
    play(edit visit)
  }

  expect visit.alley.is_over() and visit.alley.ledger.woken() == woken
}

test "taking a ball back undoes all that it did, at any moment of the shot" {
  var visit = Visit(floors[2])
  visit.aim = shot(0, 85)
  visit.bowl()
  visit.advance(each(0, 60, 200, 3600))
  visit.take_back()
  expect visit.alley == Alley(floors[2].plan) and visit.aim == shot(0, 85)
  expect not visit.can_take_back()
}

type Move = bowl(of_route: u8) | watch(steps: u8) | reach_end | take_back | start_over
type Moves = List<Move> where it.size <= 24

// `trodden` has the alleys that Take back should go through, with the latest last.
fn make_move(edit visit: Visit, edit trodden: List<Alley>, floor: Floor, move: Move) {
  before = copy visit.alley
  match move {
    :bowl(of_route) => {
      visit.aim = floor.route[Int(of_route) % floor.par()]
      visit.bowl()
      if before.can_bowl() { trodden.push(before) }
    }
    :watch(steps) => visit.advance(Int(steps) * 4)
    :reach_end => while visit.alley.phase == :rolling { visit.advance(1) }
    :take_back => {
      visit.take_back()
      expect visit.alley == (trodden.pop() else before)
    }
    :start_over => {
      visit.start_over()
      expect visit.alley == Alley(floor.plan)
      if before.balls_bowled > 0 and before.phase != :rolling { trodden.push(before) }
    }
  }
}

test "whatever is done, Take back goes back through the states that the floor was in" (
  level: Level,
  moves: Moves,
) {
  var visit = Visit(floors[level]), trodden = List<Alley>()
  for move in [Move.bowl(0)] + moves {
    make_move(edit visit, edit trodden, floors[level], move)
    expect visit.can_take_back() == not trodden.is_empty()
  }

  while not trodden.is_empty() {
    make_move(edit visit, edit trodden, floors[level], :take_back)
  }

  expect visit.alley == Alley(floors[level].plan) and not visit.can_take_back()
}

test "the score is known when the last room is served, and counts a bang that's still to come" {
  var visit = Visit(floors[0])
  visit.aim = shot(-39, 50)
  play(edit visit)
  visit.aim = shot(3, 76)
  visit.bowl()
  while visit.alley.phase == :rolling {
    expect visit.final_score() is none
    visit.advance(1)
  }

  expect visit.alley.ledger.woken() == 0 and visit.final_score() == Score { balls: 2, woken: 1 }
}

test "a hint passes over a shot that would wake someone, and changes nothing if none will do" {
  var visit = Visit(floors[0])
  (loud, quiet, aim) = (shot(-1, 80), shot(1, 62), visit.aim)
  visit.take_hint([loud])
  expect visit.aim == aim
  visit.take_hint([loud, quiet])
  expect visit.aim == quiet
}

type Hinting = hint | aim(of_route: u8, halves: Nudge, power: Nudge) | other(Move)
type Nudge = Int where -1 <= it <= 1
type Hintings = List<Hinting> where it.size <= 16

// The twin does all the same things, but takes each hint's aim without asking for it.
test "the porter vouches for just the aim that he gave, and otherwise says what he would have" (
  level: Level,
  moves: Hintings,
) {
  floor = floors[level]
  var visit = Visit(floor), twin = Visit(floor), given: Aim? = none
  var trodden = List<Alley>(), twin_trodden = List<Alley>()
  for move in [Hinting.hint] + moves {
    match move {
      :hint => if visit.alley.can_bowl() {
        visit.take_hint(floor.route)
        given = visit.aim
      }
      :aim(of_route, halves, power) => {
        near = floor.route[Int(of_route) % floor.par()]
        visit.aim = shot(near.degrees + F64(halves) / 2.0, near.power + power)
      }
      :other(other) => {
        before = (copy visit.alley, trodden.size)
        make_move(edit visit, edit trodden, floor, other)
        make_move(edit twin, edit twin_trodden, floor, other)
        if (visit.alley, trodden.size) != before { given = none }
      }
    }

    twin.aim = visit.aim
    vouching = "The porter has lined up a shot for you. Press Bowl."
    expect visit.remark() == if given == visit.aim { vouching } else { twin.remark() }
  }
}
