import test_tabs { BrowserTab, becomes_true, css, open_blank_tab, wait }
import ./playing {
  bowl, card, close_by, finish_shot, go_to, open_after_kill, open_game, remark, score, start_shot,
  take_aim, title,
}

with test_tabs

fn lift_stars(tab: BrowserTab) -> List<Int> {
  tab.texts(css(".stars b")).map(stars => stars.char_count())
}

fn serve_first_floor(tab: BrowserTab, power: Int) {
  bowl(tab, -1, power)
  expect card(tab).is_empty()
  bowl(tab, -39, 50)
}

test "a quiet floor in par earns three stars, which are kept after a reload" {
  tab = open_game()
  serve_first_floor(tab, 65)
  expect card(tab) == [
    "Floor 1 · Push",
    "Impeccable service",
    "Star: Every room served",
    "Star: Nobody woken",
    "Star: 2 balls, par 2",
    "You have 3 of the hotel's 24 stars.",
  ]

  tab.click("Next floor")
  expect tab.texts(css("h2")) == ["Floor 2 Swing"] and tab.is_focused("Bowl")
  tab.reload()
  expect tab.texts(css("h2")) == ["Floor 2 Swing"] and lift_stars(tab) == [3, 0, 0, 0, 0, 0, 0, 0]
}

test "the lift reads out each floor's stars, and a reload keeps only the best scores" {
  tab = open_game()
  bowl(tab, 1, 62)
  bowl(tab, -39, 50)
  tab.press("escape")
  expect tab.texts(css("[role=tab] .sr-only"))[..2] == ["Push, 3 stars", "Swing, 0 stars"]
  go_to(tab, 2)
  bowl(tab, -4, 70)
  expect score(tab) == ["1 of 2", "1 par 2", "0"]

  tab.reload()
  expect title(tab) == "Floor 2 Swing" and score(tab) == ["0 of 2", "0 par 2", "0"]
  go_to(tab, 1)
  expect score(tab) == ["0 of 2", "0 par 2", "0"]
  expect tab.texts(css(".best")) == ["Your best here: 2 balls, 0 woken."]
}

test "a noisy floor over par earns one star, and doesn't replace a better score" {
  tab = open_game()
  serve_first_floor(tab, 80)
  expect card(tab)[1..4]
    == ["Very good service", "Star: Every room served", "No star: 1 guest woken"]
  tab.click("Play again")
  bowl(tab, 0, 20)
  serve_first_floor(tab, 100)
  expect card(tab) == [
    "Floor 1 · Push",
    "Service, of a sort", "Star: Every room served", "No star: 2 guests woken",
    "No star: 3 balls, par 2", "You have 2 of the hotel's 24 stars.",
  ]

  expect tab.texts(css(".best")) == ["Your best here: 2 balls, 1 woken."]
}

test "with the card put away, the plan can be read, and no more balls are bowled" {
  tab = open_game()
  serve_first_floor(tab, 65)
  tab.press("escape")
  tab.press("space")
  expect card(tab).is_empty() and score(tab) == ["2 of 2", "2 par 2", "0"]
  expect remark(tab) == "Mr Okafor thanks you for onion soup. This floor is done."

  tab.click("Take back")
  bowl(tab, -39, 50)
  expect card(tab)[1] == "Impeccable service"
}

test "a bowler who takes the lift while the doors are still settling has the floor's stars" {
  tab = open_game()
  go_to(tab, 5)
  bowl(tab, 8.5, 75)
  take_aim(tab, -11, 80)
  tab.click("Bowl")
  expect becomes_true(15s, () => score(tab)[0] == "2 of 2")
  wait(1s)
  expect card(tab).is_empty()
  go_to(tab, 6)
  wait(10s)
  tab.reload()
  expect lift_stars(tab) == [0, 0, 0, 0, 3, 0, 0, 0]
}

test "a finished floor comes back from Start over without its card, and keeps its stars" {
  tab = open_game()
  go_to(tab, 4)
  take_aim(tab, -2, 80)
  tab.click("Bowl")
  if each("from the card", "while the doors settle") == "from the card" {
    finish_shot(tab)
    tab.click("Play again")
  } else {
    expect becomes_true(15s, () => score(tab)[0] == "1 of 1") and card(tab).is_empty()
    tab.press("r")
  }

  expect score(tab) == ["0 of 1", "0 par 1", "0"]
  tab.press("z")
  wait(5s)
  expect score(tab) == ["1 of 1", "1 par 1", "0"] and card(tab).is_empty()
  expect remark(tab) == "The floor is back as it was. This floor is done."
  tab.press("z")
  expect score(tab)[0] == "0 of 1" and lift_stars(tab) == [0, 0, 0, 3, 0, 0, 0, 0]
  bowl(tab, -2, 80)
  expect card(tab)[1] == "Impeccable service"
}

type Leaving = by_lift | by_starting_over | by_taking_back | by_reloading | by_hiding

fn leave(tab: BrowserTab, way: Leaving) {
  // This puts the card away, if it has come.
  tab.press("escape")
  match way {
    :by_lift => go_to(tab, 2)
    :by_starting_over => tab.click("Start over")
    :by_taking_back => tab.click("Take back")
    :by_reloading => tab.reload()
    :by_hiding => tab.hide()
  }
}

test "once every room is served, the whole shot's score is kept, however soon the bowler leaves" {
  set_time_limit(120s)
  tab = open_game()
  bowl(tab, -39, 50)

  // This ball reaches the rug just before its door bangs, and wakes a guest.
  take_aim(tab, 3, 76)
  tab.click("Bowl")
  wait(1200ms)

  // Only that moment needs many frames.
  tab.set_frame_rate(120)
  expect becomes_true(15s, () => score(tab)[0] == "2 of 2") and score(tab)[2] == "0"
  tab.set_frame_rate(10)
  wait(each(0ms, 300ms, 2s))
  leave(tab, each(Leaving.all))
  tab.close()

  later = open_game()
  go_to(later, 1)
  expect later.texts(css(".best")) == ["Your best here: 2 balls, 1 woken."]
  expect lift_stars(later) == [2, 0, 0, 0, 0, 0, 0, 0]
}

test "the whole hotel can be played through its controls" {
  set_time_limit(120s)
  tab = open_game()
  for level, floor in floors {
    for aim in floor.route { bowl(tab, aim.degrees, aim.power) }
    expect card(tab)[5] == "You have {level * 3 + 3} of the hotel's 24 stars."
    tab.click(if level < 7 { "Next floor" } else { "Back to floor 1" })
  }

  expect lift_stars(tab) == [3, 3, 3, 3, 3, 3, 3, 3]
  tab.reload()
  expect tab.texts(css("h2")) == ["Floor 1 Push"] and lift_stars(tab) == [3, 3, 3, 3, 3, 3, 3, 3]
}

test "floor 8 keeps the stars that it had, and four hints earn all three" {
  tab = open_game()
  tab.store(:local, "records", `{"best":{"Penthouse":{"balls":5,"woken":0}}}`)
  go_to(tab, 8)
  expect lift_stars(tab)[7] == 2
  tab.set_frame_rate(10)
  for _ in 0..4 {
    tab.click("Hint")
    tab.click("Bowl")
    finish_shot(tab)
  }

  expect card(tab)[4] == "Star: 4 balls, par 4" and lift_stars(tab)[7] == 3
}

test "two tabs that finish floors at the same time keep each other's stars" {
  (first, second) = (open_game(), open_game())
  go_to(first, 4)
  take_aim(first, -2, 80)
  go_to(second, 7)
  take_aim(second, -0.5, 93)
  for tab in [first, second] { tab.click("Bowl") }
  expect becomes_true(15s, () => not card(first).is_empty() and not card(second).is_empty())

  for tab in [first, second, open_game()] { expect lift_stars(tab) == [0, 0, 0, 3, 0, 0, 3, 0] }
}

test "the game goes on when what's saved is unreadable, or nothing can be saved" {
  tab = open_game()
  tab.store(:unsent, "scores", "not JSON")
  tab.store(:local, "records", "not JSON")
  tab.reload()
  tab.set_storage_full(true)
  go_to(tab, 4)
  bowl(tab, -2, 80)
  expect card(tab)[4] == "Star: 1 ball, par 1"
}

test "a kill loses no floor's score, from the moment that its last room is served" {
  tab = open_game()
  floor = each(1..=8)
  go_to(tab, floor)
  route = floors[floor - 1].route
  for aim in route[..route.size - 1] { bowl(tab, aim.degrees, aim.power) }
  start_shot(tab, route[route.size - 1].degrees, route[route.size - 1].power)
  expect becomes_true(15s, () => lift_stars(tab)[floor - 1] == 3)
  later = open_after_kill(tab, "/")
  expect lift_stars(later) == lift_stars(tab) and later.screen() == open_game().screen()
}

// The game once kept its scores in :local, and a tab that still has that version goes on doing so.
const six_stars = `{"best":{"Push":{"balls":2,"woken":0},"Swing":{"balls":2,"woken":0}}}`

test "the stars that an earlier version saved are shown, and then outlast a kill too" {
  tab = open_blank_tab()
  tab.store(:local, "records", six_stars)
  tab.visit("/")
  for shown in [tab, open_after_kill(tab, "/")] {
    expect lift_stars(shown) == [3, 3, 0, 0, 0, 0, 0, 0] and title(shown) == "Floor 3 Latch"
  }
}

test "each floor keeps the better of its scores from this version and an earlier one" {
  tab = open_game()
  serve_first_floor(tab, 80)
  close_by(tab, "Next floor")
  go_to(tab, 4)
  bowl(tab, -2, 80)
  is_heard = each(true, false)
  earlier = `{"best":{"Push":{"balls":2,"woken":0},"Pull":{"balls":9,"woken":1}}}`
  tab.store(:local, "records", earlier, is_heard: is_heard)
  if not is_heard { tab.reload() }
  for shown in [tab, open_after_kill(tab, "/")] {
    expect lift_stars(shown) == [3, 0, 0, 3, 0, 0, 0, 0]
  }
}
