// One shift, seen from several tabs.
import test_tabs { role, wait }
import ./playing {
  begin_night, bowl, calls, finish_shot, go_to, open_after_kill, open_game, open_shift, rooms,
  saved, start_shot, takings, title, totals,
}

with test_tabs

test "a second tab opens in the shift, and the first shows its ball" {
  first = open_shift()
  start_shot(first, 0, 100)
  wait(300ms)
  first.reload()
  second = open_game()
  bowl(second, -39, 90)
  for tab in [first, second] {
    expect totals(tab) == [1, 0, 3, 2] and takings(tab) == "−6"
    expect rooms(tab, "waiting") == ["103", "104"]
  }
}

test "balls that roll in three tabs at once each count once, and only one gets a tip" {
  tabs = [open_shift(), open_game(), open_game()]
  for tab in tabs { start_shot(tab, -39, 50) }
  wait(15s)
  for tab in tabs {
    expect totals(tab) == [1, 0, 1, 3] and takings(tab) == "5"
    expect calls(tab) == "301 at 7, 104 at 7, 103 at 8"
  }
}

test "a tab that missed another's ball, or saved at the very same moment, undoes nothing" {
  elsewhere = open_game(browser: "other")
  begin_night(elsewhere, 1)
  bowl(elsewhere, -39, 50)

  tab = open_shift()
  if each("missed", "same moment") == "missed" {
    tab.store(:unsent, "shift", saved(elsewhere), is_heard: false)
    start_shot(tab, 39, 50)
  } else {
    start_shot(tab, 39, 50)
    tab.store(:unsent, "shift", saved(elsewhere))
  }

  finish_shot(tab)
  tab.reload()
  expect totals(tab) == [2, 0, 0, 2] and takings(tab) == "19"
}

test "each tab keeps its own floor, and leaves by itself" {
  first = open_shift()
  go_to(first, 3)
  second = open_game()
  go_to(first, 6)
  first.click("Leave shift")
  second.reload()
  expect title(second) == "Floor 3 Latch" and calls(second) == "102 at 10, 301 at 10, 104 at 10"
  first.click("Resume shift")
  expect title(first) == "Floor 6 Ajar"
}

test "a tab can't begin a shift over another's" {
  late = open_game()
  late.click("Night shift")
  early = open_shift()
  bowl(early, -39, 50)
  late.click("Begin shift")
  expect late.texts(role(:alert))[0].starts_with("Another tab has begun a shift.")
  late.click("Cancel")
  late.click("Resume shift")
  expect takings(late) == "10" and takings(early) == "10"
}

test "giving up ends the shift in every tab, and a late yes doesn't end the next one" {
  (slow, quick) = (open_shift(), open_game())
  start_shot(slow, 0, 100)
  slow.click("Give up")
  quick.click("Give up")
  quick.click("Give up the shift")
  begin_night(quick, 1)
  bowl(quick, -39, 50)
  slow.click("Give up the shift")
  expect takings(quick) == "10" and slow.is_visible("Resume shift")
  expect rooms(slow, "waiting") == ["101", "102"] and rooms(slow, "woken") == []
}

test "night 9999 has the same calls in two fresh browsers" {
  tabs = [open_game(), open_game(browser: "other")]
  for tab in tabs { begin_night(tab, 9999) }
  expect saved(tabs[0]) is not none and saved(tabs[0]) == saved(tabs[1])
  expect calls(tabs[1]) == "104 at 10, 105 at 10, 101 at 10"
}

test "a shift goes on when nothing can be saved" {
  tab = open_game()
  tab.set_storage_full(each(true, false))
  begin_night(tab, 1)
  tab.set_storage_full(true)
  bowl(tab, -39, 50)
  bowl(tab, 39, 50)
  go_to(tab, 3)
  expect totals(tab) == [2, 0, 0, 2] and title(tab) == "Floor 3 Latch"
}

test "a saved shift that's damaged doesn't stop the game" {
  tab = open_shift()
  text = saved(tab) else panic("nothing is saved")
  tab.store(:unsent, "shift", each("not JSON", text.replace("102", "902")))
  if each("plain address", "link") == "link" {
    tab.visit("/?night=1")
  } else {
    tab.visit("/")
    begin_night(tab, 1)
  }

  expect calls(tab) == "102 at 10, 301 at 10, 104 at 10"
}

test "a new tab opens where the bowler last was, after a kill or in an earlier version" {
  tab = open_shift()
  go_to(tab, 3)
  later = open_after_kill(tab, "/")
  expect title(later) == "Floor 3 Latch" and calls(later) == calls(tab)

  // The game once kept this in :local.
  tab.store(:unsent, "post", none)
  tab.store(:local, "last-post", `{"is_on_duty":true,"serial":1,"level":5}`)
  upgraded = open_game()
  expect title(upgraded) == "Floor 6 Ajar"
  go_to(upgraded, 3)
  expect title(open_game()) == "Floor 3 Latch"
}
