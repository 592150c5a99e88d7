import ./first_night { whole_night }
import ./floors { shot }

fn next_ball(book: Logbook, floor: Int, degrees: F64, power: Int) -> Delivery {
  id = "{book.shift?.balls.size else 0}"
  Delivery { id, serial: book.serial, level: floor - 1, aim: shot(degrees, power) }
}

fn miss_every_call(edit book: Logbook) {
  floor = (book.shift else panic("there's no shift")).levels()[0] + 1
  while book.is_under_way() { book.enter(next_ball(book, floor, 0, 10)) }
}

test "a night's best is its highest takings, even if those are negative" {
  var book = Logbook()
  expect book.begin(1)
  book.enter(next_ball(book, 1, 0, 100))
  expect book.best.is_empty()
  miss_every_call(edit book)
  expect book.best.get(1) == -15

  expect book.begin(1)
  for row in whole_night {
    book.enter(next_ball(book, row.floor, row.degrees, row.power))
  }

  expect book.best.get(1) == 76

  expect book.begin(1)
  miss_every_call(edit book)
  expect book.best.get(1) == 76 and json.try_decode<Logbook>(json.encode(book)) == book
}

test "the lowest night that isn't finished is offered, whatever the order they were played in" {
  var book = Logbook()
  for (night, offered) in [(2, 1), (4, 1), (1, 3), (3, 5)] {
    expect book.begin(night)
    miss_every_call(edit book)
    expect book.lowest_unfinished() == offered
  }

  for night in 1..=9998 { book.best[night] = 0 }
  expect book.lowest_unfinished() == 9999
  book.best[9999] = 0
  expect book.lowest_unfinished() == 1
}

test "a shift that's under way isn't replaced, and one that's given up records nothing" {
  var book = Logbook()
  expect book.begin(1)
  book.enter(next_ball(book, 1, -39, 50))
  expect not book.begin(2) and book.shift?.takings() == 10
  book.drop_shift(book.serial)
  expect book.shift is none and book.best.is_empty()
}

test "what was meant for an earlier shift doesn't touch the next try at that night" {
  var book = Logbook()
  expect book.begin(1)
  late = next_ball(book, 1, -39, 50)
  book.drop_shift(late.serial)
  expect book.begin(1)
  before = copy book
  book.enter(late)
  book.drop_shift(late.serial)
  expect book == before
}

test "a saved shift with the wrong calls is dropped, and the best takings aren't" {
  var book = Logbook()
  book.best[1] = 76
  expect book.begin(1)
  read = parse(json.encode(book).replace("102", "902")) else panic("the logbook was lost")
  expect read.shift is none and read.best.get(1) == 76
}
