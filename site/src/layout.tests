// The page on screens of every size, and on phones above all.
import test_tabs { BoundingBox, BrowserTab, css }
import ./playing {
  begin_night, bowl, finish_shot, go_to, is_inside, open_game, open_phone, phone_screen,
}

with test_tabs

fn grown(box: BoundingBox, by: F64) -> BoundingBox {
  BoundingBox {
    x: box.x - by,
    y: box.y - by,
    width: box.width + 2.0 * by,
    height: box.height + 2.0 * by,
  }
}

test "every number and name is inside its room, and off its rug's border and its furniture" {
  set_time_limit(120s)
  tab = open_game()
  (width, height) = each((1280, 800), (740, 360), (320, 568), (430, 932))
  tab.resize(width, height)
  for floor in 1..=8 {
    go_to(tab, floor)
    (boards, rugs) = (tab.bounding_boxes(css(".boards")), tab.bounding_boxes(css(".rug")))
    furniture = tab.bounding_boxes(css(".cloth, .bed"))
    for kind in [".room .number", ".room .guest"] {
      for i, label in tab.bounding_boxes(css(kind)) {
        expect is_inside(label, grown(rugs[i], -1.0)) or not label.overlaps(grown(rugs[i], 1.0))
        expect is_inside(label, boards[i]) and not label.overlaps(grown(furniture[i], -1.0))
      }
    }
  }
}

test "the page fits a phone, either way up" {
  tab = open_game()
  (width, height) = each((360, 740), (740, 360))
  tab.resize(width, height)
  expect not tab.overflows_horizontally(css("html"))

  // A finger on the plan can't scroll, so nearly all of the plan has to be in sight.
  stage = tab.bounding_box(css(".stage"))
  expect stage.y + stage.height * 0.95 <= F64(height)
}

test "the top floor's button is in sight on a small phone" {
  tab = open_phone(has_touch: false)
  lamp = tab.bounding_box(css(".lamp", text: "8"))
  expect lamp.x + lamp.width <= 320.0
}

test "no button covers the game's title on an upright phone" {
  tab = open_phone(each("/", "/?night=1"), has_touch: each(true, false))
  for width in [320, 340, 360, 384, 385, 430] {
    tab.resize(width, 568)
    heading = tab.bounding_box(css("h1"))
    expect not tab.overflows_horizontally(css("h1"))
    expect not tab.bounding_boxes(css("button")).any(button => button.overlaps(heading))
  }
}

fn expect_whole_plan(tab: BrowserTab, width: Int, height: Int) {
  stage = tab.bounding_box(css(".stage"))
  expect stage.x >= 0.0 and stage.x + stage.width <= F64(width)
  expect stage.y >= 0.0 and stage.y + stage.height <= F64(height)

  // A plan that had shrunk to nothing would fit too.
  expect stage.height >= 400.0 and (stage.height / stage.width - 1.6).abs() < 0.01
}

test "every floor shows its whole plan on an upright phone of any size" {
  set_time_limit(120s)
  tab = open_phone(has_touch: each(true, false))
  go_to(tab, each(1..=8))
  for width in [320, 360, 430, 560] {
    for height in 568..=952 by 24 {
      tab.resize(width, height)
      expect_whole_plan(tab, width, height)
    }
  }
}

test "the whole plan stays in sight when the focus goes back to the game" {
  tab = open_phone(has_touch: false)
  go_to(tab, 4)
  expect_whole_plan(tab, 320, 568)
  tab.click("How to play")
  tab.press("escape")
  expect_whole_plan(tab, 320, 568)
  tab.press("h")
  expect_whole_plan(tab, 320, 568)
  tab.set_frame_rate(10)
  tab.press("space")
  finish_shot(tab)
  tab.click("Next floor")
  expect_whole_plan(tab, 320, 568)
}

test "nothing runs off the side at any width, in the game, its help or its card" {
  set_time_limit(120s)
  tab = open_game()
  go_to(tab, 4)
  match each("game", "help", "card") {
    "help" => tab.click("How to play")
    "card" => bowl(tab, -2, 80)
    else => {}
  }

  for width in 280..=1080 by 20 {
    tab.resize(width, 700)
    expect not tab.overflows_horizontally(css("html, dialog"))
    for box in tab.bounding_boxes(css("button, input, dialog")) {
      expect box.x >= 0.0 and box.x + box.width <= F64(width)
    }
  }
}

test "the calls, the takings and the whole plan are in sight on an upright phone of any size" {
  set_time_limit(120s)
  tab = open_phone(has_touch: each(true, false))
  begin_night(tab, each(1, 9999))
  tab.set_frame_rate(10)
  tab.press("space")
  finish_shot(tab)
  for width in [320, 360, 430, 560] {
    for height in 568..=952 by 48 {
      tab.resize(width, height)
      screen = BoundingBox { x: 0.0, y: 0.0, width: F64(width), height: F64(height) }
      boxes = tab.bounding_boxes(css(".stage, .takings, .calls li"))
      expect boxes.size == 5 and boxes[0].height >= 400.0
      for i, box in boxes {
        expect is_inside(box, screen) and not boxes[..i].any(other => other.overlaps(box))
      }

      expect not tab.overflows_horizontally(css("html, .board"))
    }
  }
}

test "on a small phone, the plan comes back into sight on leaving a shift or giving it up" {
  tab = open_phone(has_touch: false)
  begin_night(tab, 1)
  if each(true, false) {
    tab.click("Leave shift")
  } else {
    tab.click("Give up")
    tab.click("Give up the shift")
  }

  expect is_inside(tab.bounding_box(css(".stage")), phone_screen)
}
