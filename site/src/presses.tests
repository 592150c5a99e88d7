// One press does one thing, as dialogs come and go under it.
import test_tabs { BrowserTab, becomes_true, css, wait }
import ./geometry { Vector, point }
import ./playing {
  bowl, calls, card, finish_shot, go_to, is_rolling, open_card, open_game, open_phone,
  play_night_one, save_night_one, score, start_shot, take_aim, takings, title, totals,
}

with test_tabs

type Hand = mouse | finger

fn middle_of(tab: BrowserTab, target: Str) -> Vector {
  box = tab.bounding_box(target)
  point(box.x + box.width / 2.0, box.y + box.height / 2.0)
}

// Presses whatever is at this place in the window.
fn hold(tab: BrowserTab, hand: Hand, place: Vector) {
  top = css(if tab.count(css("dialog")) == 0 { "html" } else { "dialog" })
  box = tab.bounding_box(top)
  (x, y) = (place.x - box.x, place.y - box.y)
  if hand == :finger { return tab.finger_down(top, x, y) }
  tab.point_at(top, x, y)
  tab.pointer_down()
}

fn let_go(tab: BrowserTab, hand: Hand) {
  if hand == :finger { tab.finger_up() } else { tab.pointer_up() }
}

fn press_at(tab: BrowserTab, hand: Hand, place: Vector) {
  hold(tab, hand, place)
  let_go(tab, hand)
}

// Returns where the presses were.
fn press_twice(tab: BrowserTab, hand: Hand, target: Str, gap: Duration) -> Vector {
  place = middle_of(tab, target)
  press_at(tab, hand, place)
  wait(gap)
  press_at(tab, hand, place)
  place
}

test "a double click on Same night again bowls nothing, and a click a second later bowls" {
  tab = open_card()
  tab.set_frame_rate(10)
  place = press_twice(tab, :mouse, "Same night again", 120ms)
  wait(1s)
  expect tab.count(css(".guide")) == 1 and totals(tab) == [0, 0, 0, 0] and takings(tab) == "0"
  expect calls(tab) == "102 at 10, 301 at 10, 104 at 10"
  press_at(tab, :mouse, place)
  finish_shot(tab)
  expect totals(tab)[3] == 1
}

test "a double click on Next floor bowls nothing" {
  tab = open_game()
  bowl(tab, 1, 62)
  bowl(tab, -39, 50)
  _ = press_twice(tab, :mouse, "Next floor", 120ms)
  wait(5s)
  expect title(tab) == "Floor 2 Swing" and score(tab) == ["0 of 2", "0 par 2", "0"]
}

test "a double tap on Keep night 1 leaves that shift as it was" {
  tab = open_phone("/?night=1")
  bowl(tab, 0, 10)
  tab.visit("/?night=42")
  _ = press_twice(tab, :finger, "Keep night 1", 300ms)
  wait(10s)
  expect totals(tab) == [0, 0, 0, 1] and calls(tab) == "102 at 9, 301 at 9, 104 at 9"
}

// Every dialog in the game. Closing one of the last three may bring up another.
type Scene =
  | help
  | picker
  | floor_card
  | shift_card
  | giving_up
  | link_question
  | picker_over_shift
  | picker_over_card
  | overtaken_question

fn open_scene(scene: Scene, hand: Hand) -> BrowserTab {
  tab = if hand == :finger { open_phone() } else { open_game() }
  tab.set_frame_rate(10)
  if scene is not :help | :picker | :floor_card { tab.visit("/?night=1") }
  if scene is :shift_card | :picker_over_card { save_night_one(tab) }
  match scene {
    :help => tab.click("How to play")
    :picker => tab.click("Night shift")
    :floor_card => {
      go_to(tab, 4)
      bowl(tab, -2, 80)
    }
    :shift_card => {}
    :giving_up => tab.click("Give up")
    :link_question => tab.visit("/?night=42")
    :picker_over_shift | :picker_over_card => {
      tab.visit("/?night=soup")
      tab.type("Night", "42")
    }
    :overtaken_question => {
      tab.visit("/?night=42")
      other = open_game("/?night=2")
      other.click("Give up night 1")
      other.close()
    }
  }

  wait(1s)
  tab
}

test "whichever button closes whichever dialog, a second press on that place changes nothing" {
  set_time_limit(120s)
  hand = each(Hand.all)
  tab = open_scene(each(Scene.all), hand)
  button = each(tab.texts(css("dialog button")).filter(label => label != "Share"))
  with_dialog = tab.screen()
  tab.focus(button)
  place = middle_of(tab, button)
  press_at(tab, hand, place)
  wait(450ms)
  after_one = tab.screen()
  press_at(tab, hand, place + point(12, -12))
  wait(200ms)
  expect after_one != with_dialog and tab.screen() == after_one
}

test "a double press outside a dialog closes it, and doesn't work the control that's behind" {
  set_time_limit(120s)
  hand = each(Hand.all)
  tab = open_game("/?night=1")
  before = tab.screen()
  place = middle_of(tab, each("Bowl", "Power", "Give up", "Sound", css(".lamp", text: "3")))
  tab.visit("/?night=soup")
  for _ in 0..3 {
    press_at(tab, hand, place)
    wait(200ms)
    expect tab.screen() == before and tab.is_focused("Bowl")
  }

  // Half a second has gone by since the first.
  press_at(tab, hand, place)
  expect tab.screen() != before
}

test "right after a click has closed a dialog, a key or a press elsewhere still bowls" {
  tab = open_card()
  place = middle_of(tab, "Same night again")
  press_at(tab, :mouse, place)
  match each("space", "enter", "elsewhere") {
    "elsewhere" => press_at(tab, :mouse, place + point(0, -50))
    key => tab.press(key)
  }

  expect is_rolling(tab)
}

test "both halves of a double click count if the first closes no dialog" {
  tab = open_game()
  bowl(tab, 0, 10)
  bowl(tab, 0, 10)
  _ = press_twice(tab, :mouse, "Take back", 120ms)
  expect score(tab)[1] == "0 par 2"
}

// Keeps a key that's down repeating for a second, and then lets it go.
fn repeat_and_let_go(tab: BrowserTab, key: Str) {
  for _ in 0..4 {
    wait(250ms)
    tab.key_repeat(key)
  }

  tab.key_up(key)
}

fn bowl_by_held_space(tab: BrowserTab, degrees: F64, power: Int) {
  take_aim(tab, degrees, power)
  tab.key_down("space")
  finish_shot(tab)
  repeat_and_let_go(tab, "space")
}

test "Space that's held through a shift's last ball leaves the card, and a fresh press goes on" {
  set_time_limit(120s)
  tab = open_game("/?night=1")
  play_night_one(tab, balls: 12)
  bowl_by_held_space(tab, 50, 50)
  expect card(tab).join(" ")
    == "Night 1 is over Takings of 76 Served 10 Missed 0 Woken 0 Balls 13 Your best on this night is 76."
  tab.press("space")
  expect tab.texts(css("aside h3")) == ["Night 2"] and not is_rolling(tab)
  expect totals(tab) == [0, 0, 0, 0] and calls(tab) == "105 at 10, 102 at 10, 701 at 10"
}

test "Space that's held through a floor's last ball leaves its card too" {
  tab = open_game()
  bowl(tab, 1, 62)
  bowl_by_held_space(tab, -39, 50)
  expect card(tab)[..2] == ["Floor 1 · Push", "Impeccable service"]
  tab.press("space")
  expect title(tab) == "Floor 2 Swing" and card(tab).is_empty() and not is_rolling(tab)
}

// Bowls the ball that ends a floor or a shift, and returns before its card has come.
fn start_last_ball(is_shift: Bool) -> BrowserTab {
  tab = open_game(if is_shift { "/?night=1" } else { "/" })
  if is_shift { save_night_one(tab, balls: 12) }
  (floor, degrees, power) = if is_shift { (3, 50.0, 50) } else { (4, -2.0, 80) }
  go_to(tab, floor)
  start_shot(tab, degrees, power)
  tab
}

test "no key that went down before a card opened does anything to it" {
  set_time_limit(120s)
  tab = start_last_ball(each(true, false))
  key = each("space", "enter", "escape", "tab")
  tab.key_down(key)
  finish_shot(tab)
  (before, focused) = (tab.screen(), tab.texts(css(":focus")))
  tab.key_repeat(key)
  expect tab.texts(css(":focus")) == focused
  repeat_and_let_go(tab, key)
  expect not card(tab).is_empty() and tab.screen() == before
  tab.press("escape")
  expect card(tab).is_empty()
}

test "nor does a finger or a mouse button, where the card's button will be or outside the card" {
  set_time_limit(120s)
  (is_shift, hand) = (each(true, false), each(Hand.all))
  rehearsal = start_last_ball(is_shift)
  finish_shot(rehearsal)
  place = each(middle_of(rehearsal, css("dialog .primary")), point(200, 400))
  rehearsal.press("escape")
  rehearsal.close()

  tab = start_last_ball(is_shift)
  tab.set_frame_rate(4)
  expect becomes_true(15s, () => tab.count(css(".ball.spent")) == 1)
  hold(tab, hand, place)
  expect becomes_true(15s, () => not card(tab).is_empty())
  before = tab.screen()
  let_go(tab, hand)
  expect tab.screen() == before
}

test "a fresh tap outside a shift's card closes it" {
  tab = open_card()
  press_at(tab, :finger, point(200, 400))
  expect card(tab).is_empty() and tab.is_visible("Night shift")
}

test "a key that closes a dialog does no more, however long it's held" {
  set_time_limit(120s)
  tab = open_scene(each(Scene.all), :mouse)
  with_dialog = tab.screen()
  tab.focus(tab.texts(css("dialog button")).last() else panic("there's no dialog"))
  key = each("enter", "escape")
  tab.key_down(key)
  after_press = tab.screen()
  repeat_and_let_go(tab, key)
  expect after_press != with_dialog and tab.screen() == after_press
}

test "a key that's held bowls one ball, or none if it went down on another button" {
  tab = open_game("/?night=1")
  tab.set_frame_rate(10)
  (key, button) = (each("space", "enter"), each("Bowl", "Leave shift"))
  tab.focus(button)
  tab.key_down(key)
  for _ in 0..10 {
    wait(1s)
    tab.key_repeat(key)
  }

  tab.key_up(key)
  expect not is_rolling(tab)
  if button == "Bowl" {
    expect totals(tab)[3] == 1
  } else {
    expect score(tab) == ["0 of 2", "0 par 2", "0"]
  }
}

test "a held arrow goes on aiming, and a held key goes on typing in the picker" {
  tab = open_game()
  tab.key_down("up")
  repeat_and_let_go(tab, "up")
  expect tab.value("Power") == "45"
  tab.click("Night shift")
  tab.type("Night", "123456")
  tab.key_down("backspace")
  repeat_and_let_go(tab, "backspace")
  expect tab.value("Night") == "1"
}
