import test_tabs { BrowserTab, css, wait }
import ./playing { aim_shown, finish_shot, is_rolling, open_game, open_phone, score, totals }

with test_tabs

// Points at a place on the plan, whatever size it's drawn at.
fn point_at(tab: BrowserTab, x: F64, y: F64) {
  scale = tab.bounding_box(css(".stage")).width / 960.0
  tab.point_at(css(".stage"), x * scale, y * scale)
}

fn touch(tab: BrowserTab, x: F64, y: F64, finger: Int = 1) {
  scale = tab.bounding_box(css(".stage")).width / 960.0
  tab.finger_down(css(".stage"), x * scale, y * scale, finger: finger)
}

fn start_drag() -> BrowserTab {
  tab = open_game()
  point_at(tab, 300, 300)
  tab.pointer_down()
  point_at(tab, 330, 60)
  expect aim_shown(tab) == ["45.0° left", "57"] and not is_rolling(tab)
  tab
}

test "a drag aims, and letting go bowls" {
  tab = start_drag()
  tab.pointer_up()
  expect is_rolling(tab)

  // A press while the ball rolls is no part of the next shot.
  point_at(tab, 600, 300)
  tab.pointer_down()
  wait(8s)
  tab.pointer_up()
  expect aim_shown(tab) == ["45.0° left", "57"] and not is_rolling(tab)
}

test "dragging back to the ball calls the shot off, and puts the aim back" {
  tab = start_drag()
  point_at(tab, 100, 305)
  tab.pointer_up()
  expect aim_shown(tab) == ["straight", "40"] and not is_rolling(tab)
}

test "on a phone the plan stands on end, and a finger aims up it" {
  tab = open_game()
  tab.resize(390, 800)
  scale = tab.bounding_box(css(".stage")).width / 600.0
  tab.finger_down(css(".stage"), 540.0 * scale, 630.0 * scale)
  expect aim_shown(tab) == ["45.0° right", "57"]
  tab.finger_up()
  expect is_rolling(tab)
}

test "a touch that's interrupted bowls nothing" {
  tab = open_game()
  touch(tab, 330, 60)
  expect aim_shown(tab) == ["45.0° left", "57"] and not is_rolling(tab)
  tab.cancel_touch()
  expect aim_shown(tab) == ["straight", "40"] and not is_rolling(tab)
}

// No page test has a middle button, so test/other_buttons.mjs tries that.
test "the right mouse button neither aims nor bowls" {
  tab = open_game()
  point_at(tab, 330, 300)
  tab.right_click(css(".stage"))
  expect aim_shown(tab) == ["straight", "40"] and score(tab)[1] == "0 par 2"
}

test "a drag is called off when the window loses the focus" {
  tab = start_drag()
  tab.hide()
  tab.show()
  expect aim_shown(tab) == ["straight", "40"]
  tab.pointer_up()
  expect aim_shown(tab) == ["straight", "40"] and score(tab)[1] == "0 par 2"
}

test "a pinch bowls nothing and puts the aim back, and then one finger bowls" {
  tab = open_phone("/?night=1")
  playing.bowl(tab, 0, 10)
  stage = css(".stage")
  tab.finger_down(stage, 120, 220)
  tab.finger_down(stage, 130, 180, finger: 2)
  tab.finger_move(stage, 110, 280)
  tab.finger_move(stage, 140, 120, finger: 2)
  for finger in each([1, 2], [2, 1]) { tab.finger_up(finger: finger) }
  expect totals(tab)[3] == 1 and aim_shown(tab) == ["straight", "10"] and not is_rolling(tab)

  tab.finger_down(stage, 120, 220)
  tab.finger_move(stage, 110, 280)
  tab.finger_up()
  finish_shot(tab)
  expect totals(tab)[3] == 2
}

test "wherever a second finger lands, no drag goes on or begins until every finger has lifted" {
  set_time_limit(120s)
  tab = open_game()
  for finger, is_on_plan in each([true, true], [true, false], [false, true]) {
    if is_on_plan {
      touch(tab, 330, 60.0 + 300.0 * F64(finger), finger: finger + 1)
    } else {
      tab.finger_down(css("h1"), 5, 5, finger: finger + 1)
    }
  }

  expect aim_shown(tab) == ["straight", "40"]
  (lifted, resting) = each((1, 2), (2, 1))
  tab.finger_up(finger: lifted)
  touch(tab, 600, 200, finger: lifted)
  expect aim_shown(tab) == ["straight", "40"]
  tab.finger_up(finger: resting)
  tab.finger_up(finger: lifted)
  expect aim_shown(tab) == ["straight", "40"] and not is_rolling(tab)

  touch(tab, 330, 60)
  tab.finger_up()
  expect aim_shown(tab) == ["45.0° left", "57"] and is_rolling(tab)
}

test "a key that's pressed during a drag calls it off" {
  tab = start_drag()
  tab.press(each("escape", "z", "r"))
  tab.pointer_up()
  expect aim_shown(tab) == ["straight", "40"] and not is_rolling(tab)
}

test "Space during a drag bowls the aim that's showing, and letting go later bowls no more" {
  tab = start_drag()
  tab.press("space")
  expect aim_shown(tab) == ["45.0° left", "57"] and is_rolling(tab)
  wait(8s)
  tab.pointer_up()
  expect score(tab)[1] == "1 par 2"
}
