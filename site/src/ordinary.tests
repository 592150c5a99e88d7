import test_tabs { css, wait }
import ./playing {
  aim_shown, bowl, card, finish_shot, go_to, latches, open_game, remark, rooms, score, take_aim,
  title,
}

with test_tabs

test "the first floor goes as README.md tells it" {
  tab = open_game()
  expect title(tab) == "Floor 1 Push" and rooms(tab, "waiting") == ["101", "102"]
  bowl(tab, 1, 62)
  expect aim_shown(tab) == ["1.0° right", "62"]
  expect remark(tab) == "Mme Duval thanks you for a croissant."
  bowl(tab, -39, 50)
  expect aim_shown(tab) == ["39.0° left", "50"] and card(tab)[1] == "Impeccable service"
  expect card(tab).last() == "You have 3 of the hotel's 24 stars."
  tab.click("Next floor")
  expect title(tab) == "Floor 2 Swing"
}

test "a ball that reaches a rug serves that room" {
  tab = open_game()
  bowl(tab, 0, 65)
  expect rooms(tab, "served") == ["101"] and rooms(tab, "waiting") == ["102"]
  expect rooms(tab, "woken").is_empty() and tab.texts(css(".stamp")) == ["SERVED"]
}

test "a ball that rolls into a sleeper's room wakes them, and serves nobody" {
  tab = open_game()
  bowl(tab, 41, 45)
  expect score(tab) == ["0 of 2", "1 par 2", "1"] and rooms(tab, "woken") == ["104"]
}

test "the ledger counts a guest once, though the door bangs on three balls" {
  tab = open_game()
  expect score(tab) == ["0 of 2", "0 par 2", "0"]
  bowl(tab, 0, 20)
  bowl(tab, -1, 80)
  expect remark(tab) == "Mme Duval thanks you for a croissant. The Colonel woke up."
  for _ in 0..2 {
    bowl(tab, -1, 80)
    expect tab.count(css(".bang")) >= 1
  }

  expect score(tab) == ["1 of 2", "4 par 2", "1"] and rooms(tab, "woken") == ["103"]
  expect tab.texts(css("aside .who"))[..3] == ["101 Mme Duval", "102 Mr Okafor", "103 The Colonel"]
  expect tab.texts(css("aside .state"))
    == ["served, ball 2", "waiting", "woken, ball 2", "asleep", "asleep"]
}

test "Bowl that's pressed twice sends one ball" {
  tab = open_game()
  tab.double_click("Bowl")
  finish_shot(tab)
  expect score(tab)[1] == "1 par 2"
}

test "a floor that's left, even in the middle of a shot, goes on where it was" {
  tab = open_game()
  take_aim(tab, 0, 65)
  tab.click("Bowl")
  wait(500ms)
  go_to(tab, 2)
  wait(5s)
  expect tab.texts(css("h2")) == ["Floor 2 Swing"] and rooms(tab, "waiting") == ["201", "202"]
  go_to(tab, 1)
  finish_shot(tab)
  expect rooms(tab, "served") == ["101"]
}

test "a floor that's left between shots keeps its latches and its ledger" {
  tab = open_game()
  go_to(tab, 3)
  bowl(tab, 0, 85)
  bowl(tab, 0, 65)
  go_to(tab, 6)
  expect tab.texts(css(".latch text")) == ["55"]
  go_to(tab, 3)
  expect tab.texts(css(".latch text")) == ["45"] and score(tab) == ["1 of 2", "2 par 4", "0"]
}

test "a floor that's left keeps its aim, and a ball that can be taken back" {
  tab = open_game()
  go_to(tab, 3)
  bowl(tab, 0, 80)
  expect tab.texts(css(".callout.fleeting")) == ["Gave at 65!"]
  go_to(tab, 4)
  bowl(tab, 24, 70)
  expect tab.texts(css(".callout.fleeting")) == ["Wrong side"]
  go_to(tab, 3)
  expect score(tab)[1] == "1 par 4" and latches(tab) == ["45"]
  expect aim_shown(tab) == ["straight", "80"]
  tab.click("Take back")
  expect score(tab)[1] == "0 par 4" and latches(tab) == ["60", "45"]
}

test "nothing that's pressed at random breaks the page" {
  set_time_limit(120s)
  tab = open_game()
  tab.set_frame_rate(10)
  tab.run_random_steps(150)
}
