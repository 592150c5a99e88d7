const never_ring = [203, 204, 303, 402, 404, 603, 605, 702, 704]

fn may_ring() -> List<Int> {
  rooms = floors.flat_map(floor => floor.plan.rooms.map(room => room.number))
  rooms.filter(room => not never_ring.has(room))
}

expect callers(1) == [102, 301, 104, 103, 301, 601, 305, 602, 104, 302]

// These pin the draws, which saved best takings rely on.
expect callers(2) == [105, 102, 701, 104, 101, 103, 703, 403, 403, 101]
expect callers(9999) == [104, 105, 101, 104, 305, 504, 305, 503, 102, 301]

test "every night has ten calls from three floors, two or more from each, and no room thrice" {
  allowed = may_ring()
  for night in 1..=9999 {
    rooms = callers(night)
    expect rooms.size == 10 and Set.of(rooms.map(room => room / 100)).size == 3
    for room in rooms {
      expect allowed.has(room) and rooms.count(other => other == room) <= 2
      expect rooms.count(other => other / 100 == room / 100) >= 2
    }
  }
}

test "nights 1 to 100 differ in more than their order, and use every room that may ring" {
  nights = List.filled_by(100, i => callers(i + 1).sorted())
  expect Set.of(nights).size == 100
  for room in may_ring() { expect nights.any(rooms => rooms.has(room)) }
}

test "a room's number tells its floor" {
  for level, floor in floors {
    expect floor.plan.rooms.all(room => level_of(room.number) == level)
  }
}

test "only a whole number from 1 to 9999 is a night" {
  expect parse_night("1") == 1 and parse_night(" 9999 ") == 9999
  for text in ["0", "10000", "2.5", "", " ", "-1", "1e3", "two", "3 4", "99999999999999999999"] {
    expect parse_night(text) is none
  }
}
