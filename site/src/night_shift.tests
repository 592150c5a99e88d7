import test_tabs { BrowserTab, becomes_true, css, role, wait }
import ./playing {
  aim_shown, begin_night, bowl, calls, card, close_by, finish_shot, go_to, is_rolling, latches,
  open_game, open_shift, play_night_one, remark, rooms, score, start_shot, take_aim, takings, title,
  totals, waste_balls,
}

with test_tabs

test "night 1 opens on floor 1 with three calls, and a ball serves one and rings the next" {
  tab = open_shift()
  expect title(tab) == "Floor 1 Push" and tab.texts(css("aside h3")) == ["Night 1"]
  expect calls(tab) == "102 at 10, 301 at 10, 104 at 10"
  expect rooms(tab, "waiting") == ["102", "104"] and rooms(tab, "asleep") == ["101", "103", "105"]
  expect tab.count(css(".room.waiting .dish")) == 2
  expect tab.texts(css(".lamp")) == ["1", "3", "6"]
  expect tab.texts(css(".queue")) == ["2 waiting", "1 waiting", "0 waiting"]

  bowl(tab, -39, 50)
  expect takings(tab) == "10" and totals(tab) == [1, 0, 0, 1]
  expect rooms(tab, "asleep") == ["101", "102", "105"]
  expect calls(tab) == "301 at 9, 104 at 9, 103 at 10"
}

test "anything but a night from 1 to 9999 is refused, and starts nothing" {
  tab = open_game()
  tab.click("Night shift")
  expect tab.value("Night") == "1"
  tab.type("Night", each("0", "10000", "2.5", ""))
  tab.press("enter")
  expect tab.texts(role(:alert)) == ["A night is a whole number from 1 to 9999."]
  tab.click("Cancel")
  expect calls(tab) == "" and tab.is_visible("Night shift")
}

test "H, Z and R change nothing in a shift, nor on the ordinary floor behind it" {
  tab = open_game()
  bowl(tab, 0, 65)
  begin_night(tab, 1)
  bowl(tab, -39, 50)
  before = tab.screen()
  for key in ["h", "z", "r"] {
    tab.press(key)
    expect tab.screen() == before
  }

  tools = ["Hint", "Take back", "Start over"]
  expect not tools.any(tool => tab.is_visible(tool))
  tab.click("Leave shift")
  expect tools.all(tool => tab.is_visible(tool))
  expect score(tab) == ["1 of 2", "1 par 2", "0"] and tab.value("Power") == "65"
}

test "the lift waits for the shot, and a ball may be bowled where nobody is waiting" {
  tab = open_shift()
  go_to(tab, 6)
  start_shot(tab, 0, 75)
  expect tab.count(css("[role=tab]:is(:disabled, [aria-disabled=true])")) == 3
  tab.press("space")
  finish_shot(tab)
  expect title(tab) == "Floor 6 Ajar" and totals(tab) == [0, 0, 0, 1] and latches(tab) == []
  go_to(tab, 3)
  expect latches(tab) == ["60", "45"] and tab.attribute(css(".trail"), "points") == ""
  go_to(tab, 6)
  expect latches(tab) == [] and tab.count(css("dialog")) == 0
}

test "a shift and the ordinary floors keep their own latches" {
  tab = open_shift()
  go_to(tab, 3)
  bowl(tab, 0, 85)
  tab.click("Leave shift")
  expect title(tab) == "Floor 1 Push"
  go_to(tab, 3)
  expect latches(tab) == ["60", "45"]
  bowl(tab, 55, 70)
  expect latches(tab) == ["60"]
  tab.click("Resume shift")
  expect title(tab) == "Floor 3 Latch" and latches(tab) == ["45"] and totals(tab) == [0, 0, 0, 1]
  expect calls(tab) == "102 at 9, 301 at 9, 104 at 9"
}

test "each ordinary floor has its own aim, and a shift has one that lasts as long as it does" {
  tab = open_game()
  take_aim(tab, 12, 30)
  go_to(tab, 2)
  expect aim_shown(tab) == ["straight", "40"]
  go_to(tab, 1)
  expect aim_shown(tab) == ["12.0° right", "30"]

  begin_night(tab, 1)
  expect aim_shown(tab) == ["straight", "40"]
  take_aim(tab, 20, 55)
  go_to(tab, 3)
  expect aim_shown(tab) == ["20.0° right", "55"]
  tab.click("Leave shift")
  expect title(tab) == "Floor 1 Push" and aim_shown(tab) == ["12.0° right", "30"]
  tab.click("Resume shift")
  expect title(tab) == "Floor 3 Latch" and aim_shown(tab) == ["20.0° right", "55"]

  tab.click("Give up")
  close_by(tab, "Give up the shift")
  begin_night(tab, 1)
  expect aim_shown(tab) == ["straight", "40"]
}

test "an ordinary ball that's rolling waits out the shift, and counts only on its own floor" {
  tab = open_game()
  start_shot(tab, 0, 65)
  wait(500ms)
  begin_night(tab, 1)
  bowl(tab, -39, 50)
  expect totals(tab) == [1, 0, 0, 1]
  tab.click("Leave shift")
  finish_shot(tab)
  expect rooms(tab, "served") == ["101"] and score(tab) == ["1 of 2", "1 par 2", "0"]
}

test "a bowler who reloads or leaves during a shot comes back to it finished" {
  tab = open_shift()
  start_shot(tab, 0, 100)
  wait(each(0ms, 500ms, 1200ms))
  expect is_rolling(tab)
  if each(true, false) {
    tab.reload()
  } else {
    tab.click("Leave shift")
    tab.click("Resume shift")
  }

  for pause in [0s, 10s] {
    wait(pause)
    expect title(tab) == "Floor 1 Push" and not is_rolling(tab)
    expect totals(tab) == [0, 0, 3, 1] and takings(tab) == "−15"
    expect calls(tab) == "102 at 9, 301 at 9, 104 at 9"
    expect rooms(tab, "woken") == ["101", "103", "105"]
  }
}

test "a reload keeps the shift's floor, and doesn't resume a shift that was left" {
  tab = open_shift()
  go_to(tab, 6)
  tab.reload()
  expect title(tab) == "Floor 6 Ajar"
  tab.click("Leave shift")
  tab.reload()
  expect title(tab) == "Floor 1 Push" and calls(tab) == ""
  tab.click("Resume shift")
  expect title(tab) == "Floor 6 Ajar"
}

test "a whole night ends in a card, earns no star, and keeps its best through a worse one" {
  set_time_limit(120s)
  tab = open_shift()
  play_night_one(tab)
  expect card(tab).join(" ")
    == "Night 1 is over Takings of 76 Served 10 Missed 0 Woken 0 Balls 13 Your best on this night is 76."
  close_by(tab, "Same night again")
  expect title(tab) == "Floor 1 Push" and tab.is_focused("Bowl")
  waste_balls(tab, 20)
  expect calls(tab) == "305 at 10, 602 at 10, 104 at 10"
  waste_balls(tab, 10)
  expect calls(tab) == "302 at 10"
  waste_balls(tab, 9)
  start_shot(tab, 0, 10)
  expect card(tab).is_empty() and tab.is_disabled("Give up")
  finish_shot(tab)
  expect card(tab).join(" ")
    == "Night 1 is over Takings of 0 Served 0 Missed 10 Woken 0 Balls 40 Your best on this night is 76."

  close_by(tab, "Back to the floors")
  go_to(tab, 3)
  expect latches(tab) == ["60", "45"] and tab.texts(css(".stars b")) == List.filled(8, "")
  tab.reload()
  tab.click("Night shift")
  expect tab.value("Night") == "2"
}

test "a reload during the last shot comes back to the card, and night 9999 has no next" {
  set_time_limit(120s)
  tab = open_shift(9998)
  while card(tab).is_empty() {
    start_shot(tab, 0, 10)
    tab.reload()
  }

  expect card(tab).last() == "Your best on this night is 0."
  close_by(tab, "Next night")
  expect calls(tab) == "104 at 10, 105 at 10, 101 at 10"
  while card(tab).is_empty() { waste_balls(tab, 1) }
  expect card(tab)[0] == "Night 9999 is over"
  expect tab.texts(css("dialog button")) == ["Same night again", "Share", "Back to the floors"]
}

test "Give up asks first, and then drops the shift and records nothing" {
  tab = open_shift()
  bowl(tab, -39, 50)
  before = tab.screen()
  tab.click("Give up")
  tab.click("Keep playing")
  expect tab.screen() == before and tab.is_focused("Bowl")

  if each(true, false) { start_shot(tab, 39, 50) }
  tab.click("Give up")
  tab.click("Give up the shift")
  wait(10s)
  expect score(tab) == ["0 of 2", "0 par 2", "0"] and tab.is_focused("Bowl")
  tab.click("Night shift")
  expect tab.value("Night") == "1"
  tab.click("Begin shift")
  expect totals(tab) == [0, 0, 0, 0] and not is_rolling(tab)
}

test "the desk highlights the calls from the floor that the bowler is on" {
  tab = open_shift()
  for (floor, callers) in [(1, "102 104"), (3, "301"), (6, "")] {
    go_to(tab, floor)
    expect tab.texts(css(".calls .here .caller")).join(" ") == callers
  }
}

test "the porter follows a shot, and says what it earned only once the doors are still" {
  tab = open_shift()
  start_shot(tab, -39, 50)
  var said: List<Text> = [remark(tab)]
  while is_rolling(tab) {
    wait(100ms)
    if said.last() != remark(tab) { said.push(remark(tab)) }
  }

  expect said == [
    "The ball is on its way…",
    "The doors are settling…",
    "Mr Okafor in 102 tips 10 for onion soup. The Colonel in 103 rang.",
  ]
}

test "the porter says who rang, what was earned, and who woke at what cost" {
  tab = open_shift()
  expect remark(tab) == "Mr Okafor in 102, Lady Ashgrove in 301 and Dr Lindqvist in 104 rang."
  bowl(tab, 0, 100)
  expect remark(tab)
    == "That room wasn't waiting for anything. Mme Duval in 101, The Colonel in 103 and Miss Tanaka in 105 woke up, which costs 15."
  bowl(tab, -39, 90)
  expect remark(tab) == "Mr Okafor in 102 tips 9 for onion soup. The Colonel in 103 rang."
  bowl(tab, -54, 65)
  expect remark(tab) == "The Colonel in 103 tips 10 for a dry martini. The Ambassador in 601 rang."
  bowl(tab, -54, 65)
  expect remark(tab).ends_with(". The Colonel in 103 woke up again, which costs no more.")
  bowl(tab, -39, 50)
  expect totals(tab) == [2, 0, 4, 5] and takings(tab) == "−1"
  tab.reload()
  expect remark(tab) == "The last ball earned nothing. Mr Okafor in 102 woke up, which costs 5."
}

test "the porter says who was missed, and that a latch gave" {
  tab = open_shift()
  waste_balls(tab, 9)
  bowl(tab, -39, 50)
  expect totals(tab) == [1, 2, 0, 10] and takings(tab) == "1"
  expect remark(tab)
    == "Mr Okafor in 102 tips 1 for onion soup. "
      + "You missed Lady Ashgrove in 301 and Dr Lindqvist in 104. "
      + "The Colonel in 103, Lady Ashgrove in 301 and The Ambassador in 601 rang."
  go_to(tab, 3)
  bowl(tab, 0, 80)
  expect remark(tab) == "The latch gave to an impact of 65, and that door stays open now."
}

fn tips_on_plan(tab: BrowserTab) -> List<Text> {
  tab.texts(css(".room:has(.tip) :is(.tip, .number)"))
}

test "the plan shows each waiting room's tip, which stands until the doors are still" {
  tab = open_shift()
  bowl(tab, -39, 50)
  expect tips_on_plan(tab) == ["Tip 10", "103", "Tip 9", "104"]
  start_shot(tab, 39, 50)
  expect becomes_true(15s, () => rooms(tab, "served") == ["104"])
  expect tips_on_plan(tab) == ["Tip 10", "103"] and calls(tab) == "301 at 9, 104 at 9, 103 at 10"
  finish_shot(tab)
  expect tips_on_plan(tab) == ["Tip 9", "103"]
}

test "nothing that's pressed at random breaks a shift" {
  set_time_limit(120s)
  tab = open_shift(9999)
  tab.set_frame_rate(10)
  tab.run_random_steps(100)
}
