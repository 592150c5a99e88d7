// Share, on the card that ends a shift.
import json
import test_tabs { css }
import ./copier { Copier }
import ./floors { shot }
import ./logbook { Delivery }
import ./playing {
  bowl, calls, card, is_inside, open_card, open_game, open_phone, phone_screen, play_night_one,
  save_night_one, saved_book, waste_balls,
}

with test_tabs

test "Share copies the takings and the whole link, and the address goes on to the next night" {
  set_time_limit(120s)
  tab = open_game("/?night=1")
  play_night_one(tab)
  expect not tab.is_visible("Copied.")
  tab.click("Share")
  expect tab.copied()
    == "I took 76 on night 1 of Push, Pull and Revolve. https://page.test/?night=1"
  expect card(tab)[0] == "Night 1 is over" and tab.is_visible("Copied.")
  tab.click("Next night")
  expect tab.address() == "/?night=2" and calls(tab) == "105 at 10, 102 at 10, 701 at 10"
}

test "Share gives this shift's takings as the card writes them, and not the best" {
  set_time_limit(120s)
  tab = open_card()
  tab.click("Back to the floors")
  tab.visit("/?night=1")
  bowl(tab, 0, 100)
  waste_balls(tab, 39)
  expect card(tab).join(" ")
    == "Night 1 is over Takings of −15 Served 0 Missed 10 Woken 3 Balls 40 Your best on this night is 76."
  tab.click("Share")
  expect tab.copied()
    == "I took −15 on night 1 of Push, Pull and Revolve. https://page.test/?night=1"
}

test "the link that's shared has the game's own path, and nothing that came with the night" {
  tab = open_game("/index.html?from=chat&night=01#top")
  save_night_one(tab)
  tab.click("Share")
  expect (tab.copied() else "").ends_with(". https://page.test/index.html?night=1")
}

test "a card that takes another's place shares its own night, and hasn't been copied yet" {
  tab = open_card()
  tab.click("Share")
  expect tab.is_visible("Copied.")
  var book = saved_book(tab)
  expect book.begin(9999)
  while book.shift is some(shift) and not shift.is_over() {
    book.enter(Delivery {
      id: "{shift.balls.size}",
      serial: book.serial,
      level: 0,
      aim: shot(0, 10),
    })
  }

  tab.store(:unsent, "shift", json.encode(book))
  expect not tab.is_visible("Copied.") and tab.address() == "/?night=9999"
  tab.click("Share")
  expect tab.copied()
    == "I took 0 on night 9999 of Push, Pull and Revolve. https://page.test/?night=9999"
}

type RefusingCopier {}

RefusingCopier is Copier {
  fn write(self, _text: Str) -> Copier.write { :refused }
}

test "if the browser refuses to copy, the card shows the text" with Copier = RefusingCopier {} {
  tab = open_card()
  tab.click("Share")
  expect tab.is_visible(
    "I took 76 on night 1 of Push, Pull and Revolve. https://page.test/?night=1"
  )
  expect not tab.is_visible("Copied.") and tab.copied() is none
}

test "the card fits a small phone, even with the text to copy" with Copier = RefusingCopier {} {
  tab = open_phone("/?night=1")
  save_night_one(tab)
  is_refused = each(true, false)
  if is_refused { tab.tap("Share") }
  labels = tab.bounding_boxes(css("dialog dt"))
  for i in 1..4 {
    expect labels[i].x - (labels[i - 1].x + labels[i - 1].width) >= 16.0
  }

  frame = tab.bounding_box(css("dialog"))
  boxes = tab.bounding_boxes(css("dialog :is(h2, button, .dare)"))
  expect boxes.size == if is_refused { 6 } else { 5 }
  expect boxes.all(box => is_inside(box, frame))
  expect is_inside(frame, phone_screen)
}
