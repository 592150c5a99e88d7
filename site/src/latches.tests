// What the page says of a latch, before a shot and after it.
import test_tabs { BrowserTab, css }
import ./playing { bowl, go_to, open_game, rooms, take_aim }

with test_tabs

test "a latch shows its strength until it gives, and stays given for the next ball" {
  tab = open_game()
  go_to(tab, 3)
  expect tab.texts(css(".latch text")) == ["60", "45"]
  bowl(tab, 0, 60)
  expect tab.texts(css(".latch text")) == ["60", "45"]
  bowl(tab, 0, 85)
  expect tab.texts(css(".latch text")) == ["45"]
  bowl(tab, 0, 60)
  expect rooms(tab, "served") == ["301"]
}

test "the impact that's promised is the impact that the latch gets" {
  tab = open_game()
  go_to(tab, 3)
  take_aim(tab, 0, 60)
  expect tab.texts(css(".guide .callout")) == ["Impact 44: holds"]
  bowl(tab, 0, 60)
  expect tab.texts(css(".callout.fleeting")) == ["Held at 44"]
}

test "the forecast says whether the latch will hold or give" {
  tab = open_game()
  go_to(tab, 3)
  take_aim(tab, 0, 74)
  expect tab.texts(css(".guide .callout")) == ["Impact 59: holds"]
  take_aim(tab, 0, 75)
  expect tab.texts(css(".guide .callout")) == ["Impact 60: gives"]
}

test "on floor 6, the forecast is clear of the latch's number" {
  tab = open_game()
  (width, height) = each((1280, 800), (320, 568))
  tab.resize(width, height)
  go_to(tab, 6)
  take_aim(tab, 0, 75)
  expect not tab.bounding_box(css(".guide .callout")).overlaps(tab.bounding_box(css(".latch")))
  expect tab.texts(css(".guide .callout")) == ["Impact 62: gives"]
}

fn expect_latches_clear_of(tab: BrowserTab, words: Str) {
  stage = tab.bounding_box(css(".stage"))
  for box in tab.bounding_boxes(css(words)) {
    expect tab.bounding_boxes(css(".latch")).all(latch => not latch.overlaps(box))
    expect box.x >= stage.x and box.x + box.width <= stage.x + stage.width
    expect box.y >= stage.y and box.y + box.height <= stage.y + stage.height
  }
}

test "wherever a latch is aimed at or hit, its number and the impact can both be read" {
  set_time_limit(120s)
  tab = open_game()
  (width, height) = each((1280, 800), (320, 568))
  tab.resize(width, height)

  // Each latched door, with the angles that reach one end of it and the other.
  (floor, first, last) = each((3, -8, 8), (3, 38, 66), (6, -22, 12), (8, -68, -40))
  go_to(tab, floor)
  for degrees in first..=last by 2 {
    take_aim(tab, F64(degrees), 45)
    expect_latches_clear_of(tab, ".guide .callout")
  }

  for degrees in [first + 2, (first + last) / 2, last - 2] {
    bowl(tab, F64(degrees), 45)
    expect_latches_clear_of(tab, ".callout.fleeting")
  }
}

// The handle and the dotted line go wherever the aim does, so they have to pass underneath.
test "every latch's number is drawn over the aim's guide" {
  tab = open_game()
  (floor, count) = each((3, 2), (6, 1), (8, 1))
  go_to(tab, floor)
  expect tab.count(css(".latch")) == count and tab.count(css(".guide ~ * .latch")) == count
}
