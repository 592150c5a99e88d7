import ./geometry { area, point }

// The guests are at x = 50, 150 and 250.
fn three_rooms() -> Ledger {
  Ledger([
    Room { number: 1, guest: "Ada", order: :soup, area: area(0, 0, 100, 100) },
    Room { number: 2, guest: "Bo", order: none, area: area(100, 0, 200, 100) },
    Room { number: 3, guest: "Cy", order: none, area: area(200, 0, 300, 100) },
  ])
}

fn statuses(ledger: Ledger) -> List<Status> { ledger.entries.map(entry => entry.status) }

test "a bang wakes the sleepers within its reach, and nobody else" {
  var ledger = three_rooms()
  ledger.hear(Bang { place: point(50, 50), reach: 99.0 }, 1)
  expect ledger.woken() == 0
  ledger.hear(Bang { place: point(50, 50), reach: 100.0 }, 2)
  expect statuses(ledger) == [:waiting, :woken(2), :asleep]
}

test "a guest is woken once, however many times the door bangs" {
  var ledger = three_rooms()
  for ball in 1..=5 {
    ledger.hear(Bang { place: point(150, 0), reach: 60.0 }, ball)
  }

  ledger.receive(1, 6)
  expect ledger.woken() == 1 and ledger.entries[1].status == :woken(1)
}

test "a room is served once, and that completes the orders" {
  var ledger = three_rooms()
  ledger.receive(2, 1)
  expect not ledger.is_complete()
  ledger.receive(0, 2)
  ledger.receive(0, 3)
  expect statuses(ledger) == [:served(2), :asleep, :woken(1)]
  expect ledger.is_complete() and ledger.served() == 1 and ledger.orders() == 1
}
