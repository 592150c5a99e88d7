import test_tabs { BrowserTab, css, wait }
import ./playing {
  aim_shown, bowl, finish_shot, go_to, is_rolling, latches, open_game, remark, rooms, score,
  take_aim,
}

with test_tabs

const chosen_floor = css("[role=tab][aria-selected=true]")

test "the arrows aim, within limits, and Space bowls" {
  tab = open_game()
  for key in ["left", "left", "left", "right", "up", "up", "down"] { tab.press(key) }
  expect aim_shown(tab) == ["1.0° left", "41"]
  take_aim(tab, 70, 100)
  tab.focus("Bowl")
  for key in ["right", "up", "space"] { tab.press(key) }
  expect aim_shown(tab) == ["70.0° right", "100"] and is_rolling(tab)
}

test "a key that a control uses does nothing else" {
  tab = open_game()
  tab.press_in("Power", "left")
  expect aim_shown(tab)[0] == "straight"

  tab.press_in("Hint", "space")
  expect aim_shown(tab) == ["1.0° right", "62"] and not is_rolling(tab)

  tab.press_in(chosen_floor, "right")
  expect tab.texts(css("h2")) == ["Floor 2 Swing"] and aim_shown(tab) == ["straight", "40"]
}

fn expect_keys_to_play(tab: BrowserTab) {
  (title, sound) = (tab.texts(css("h2")), tab.attribute("Sound", "aria-pressed"))
  degrees = tab.value("Aim").to_float() else panic("the slider has a number")
  tab.press("right")
  expect tab.value("Aim").to_float() == degrees + 0.5
  tab.press("space")
  expect is_rolling(tab) and tab.count(css("dialog")) == 0
  expect tab.texts(css("h2")) == title and tab.attribute("Sound", "aria-pressed") == sound
}

test "the keys play after any button is clicked or tapped, wherever the focus was" {
  tab = open_game()
  bowl(tab, 0, 20)
  tab.focus(each("Power", "Sound", chosen_floor))
  buttons: List<Text> = [
    chosen_floor,
    css(".lamp", text: "2"),
    "Sound",
    "Take back",
    "Start over",
    "Hint",
  ]

  // A button that's added to the page has to be added here. The rest are six floors, Bowl, and
  // help and Night shift, which open dialogs.
  expect tab.count(css("button")) == buttons.size + 9
  button = each(buttons)
  if each(true, false) { tab.click(button) } else { tab.tap(button) }
  expect_keys_to_play(tab)
}

test "the keys play after each way into the night shift, and out of it" {
  tab = open_game()
  tab.click("Night shift")
  buttons = ["Cancel", "Night shift", "Begin shift", "Leave shift", "Resume shift"]
  for button in buttons[..each(1, 3, 4, 5)] { tab.press_in(button, "space") }
  expect not is_rolling(tab)
  expect_keys_to_play(tab)
}

test "the keys play after the help, however it's opened and closed" {
  tab = open_game()
  if each(true, false) { tab.click("How to play") } else { tab.press_in("How to play", "space") }
  match each("click", "outside", "space", "enter", "escape") {
    "click" => tab.click("Back to the corridor")
    "outside" => {
      tab.point_at(css("dialog"), -20, 20)
      tab.pointer_down()
      tab.pointer_up()
    }
    key => tab.press_in("Back to the corridor", key)
  }

  expect not is_rolling(tab)
  expect_keys_to_play(tab)
}

test "someone who tabs to the lift or to Sound keeps its keys, press after press" {
  tab = open_game()
  tab.press("tab")
  for title in ["Floor 2 Swing", "Floor 3 Latch"] {
    tab.press("right")
    expect tab.texts(css("h2")) == [title] and aim_shown(tab) == ["straight", "40"]
  }

  tab.press("enter")
  tab.press("tab")
  for (key, is_on) in [("space", "true"), ("enter", "false"), ("space", "true")] {
    tab.press(key)
    expect tab.attribute("Sound", "aria-pressed") == is_on and not is_rolling(tab)
  }
}

test "Take back undoes one ball at a time, and keeps the aim" {
  tab = open_game()
  expect tab.is_disabled("Take back")
  bowl(tab, 0, 20)
  bowl(tab, -1, 80)
  tab.click("Take back")
  expect score(tab) == ["0 of 2", "1 par 2", "0"] and rooms(tab, "woken").is_empty()
  expect aim_shown(tab) == ["1.0° left", "80"] and tab.count(css(".bang")) == 0
  expect remark(tab) == "That ball never happened." and tab.is_focused("Bowl")
  tab.press("z")
  expect score(tab)[1] == "0 par 2" and tab.is_disabled("Take back")
}

test "Start over, even while a ball rolls, latches the doors again" {
  tab = open_game()
  go_to(tab, 3)
  bowl(tab, 0, 85)
  tab.click("Bowl")
  wait(300ms)
  tab.click("Start over")
  wait(5s)
  expect score(tab) == ["0 of 2", "0 par 4", "0"] and tab.texts(css(".latch text")) == ["60", "45"]
}

test "Take back undoes Start over, and then the balls before it" {
  tab = open_game()
  go_to(tab, 3)
  bowl(tab, 0, 85)
  bowl(tab, 0, 65)
  tab.press("r")
  expect score(tab) == ["0 of 2", "0 par 4", "0"] and latches(tab) == ["60", "45"]
  expect tab.is_disabled("Start over") and tab.is_enabled("Take back")
  tab.press("z")
  expect score(tab) == ["1 of 2", "2 par 4", "0"] and latches(tab) == ["45"]
  expect remark(tab) == "The floor is back as it was."
  expect tab.texts(css("aside .state"))[0] == "served, ball 2"
  tab.press("z")
  expect score(tab) == ["0 of 2", "1 par 4", "0"] and latches(tab) == ["45"]
  tab.press("z")
  expect score(tab) == ["0 of 2", "0 par 4", "0"] and latches(tab) == ["60", "45"]
  expect tab.is_disabled("Take back")
}

test "Start over clears the trail, the aim and the remark, and Take back leaves that aim" {
  tab = open_game()
  go_to(tab, 3)
  bowl(tab, 0, 80)
  expect tab.attribute(css(".trail"), "points") != ""
  tab.click("Start over")
  expect tab.attribute(css(".trail"), "points") == "" and aim_shown(tab) == ["straight", "40"]
  expect remark(tab) == "Press on the plan and drag to aim. Further is harder. Let go to bowl."
  tab.click("Take back")
  expect score(tab)[1] == "1 par 4" and aim_shown(tab) == ["straight", "40"]
}

test "a ball that was rolling at Start over doesn't come back" {
  tab = open_game()
  go_to(tab, 3)
  bowl(tab, 0, 85)
  take_aim(tab, 0, 65)
  tab.click("Bowl")
  wait(500ms)
  tab.press("r")
  tab.press("z")
  wait(5s)
  expect score(tab) == ["0 of 2", "1 par 4", "0"] and latches(tab) == ["45"]
  expect tab.attribute(css(".ball"), "transform") == "translate(90,300)" and not is_rolling(tab)
}

test "with no ball bowled, Start over does nothing" {
  tab = open_game()
  tab.click("Hint")
  before = tab.screen()
  tab.press("r")
  expect tab.screen() == before and tab.is_disabled("Start over")
}

test "a hint is for a room that's still waiting" {
  tab = open_game()
  bowl(tab, 0, 65)
  tab.click("Hint")
  expect remark(tab) == "The porter has lined up a shot for you. Press Bowl."
  tab.press("space")
  finish_shot(tab)
  expect rooms(tab, "served") == ["101", "102"]
}

test "the porter vouches for a shot only while the aim is his" {
  tab = open_game()
  bowl(tab, 0, 20)
  tab.click("Hint")
  expect aim_shown(tab) == ["1.0° right", "62"]
  expect remark(tab) == "The porter has lined up a shot for you. Press Bowl."
  tab.press("left")
  expect remark(tab) == "The ball stopped before it reached a rug."
  tab.press("right")
  expect remark(tab) == "The porter has lined up a shot for you. Press Bowl."
}
