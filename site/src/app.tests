import math { pi }
import test_tabs { BoundingBox, BrowserTab, becomes_true, css, open_tab, wait }
import ./door { Door }
import ./floors { floors }
import ./geometry { Area, area }
import ./alley { Event, Alley }
import ./views/svg
import ./playing {
  aim_shown, bowl, finish_shot, go_to, is_inside, latches, open_game, open_phone, remark, rooms,
  score, take_aim, totals,
}

with test_tabs

test "the plan shows who has ordered, and who's asleep" {
  tab = open_game()
  expect rooms(tab, "waiting") == ["101", "102"]
  expect rooms(tab, "asleep") == ["103", "104", "105"]
}

test "a ball that reaches a rug serves that room" {
  tab = open_game()
  bowl(tab, 0, 65)
  expect rooms(tab, "served") == ["101"] and rooms(tab, "waiting") == ["102"]
  expect rooms(tab, "woken").is_empty() and tab.texts(css(".stamp")) == ["SERVED"]
}

fn rug_shown(tab: BrowserTab, room: Int) -> Area {
  [x, y, width, height] = ["x", "y", "width", "height"].filter_map(
    name => tab.attribute(css("[data-room='{room}'] .rug"), name)?.to_float()
  ) else panic("a rug is a rectangle")
  area(x, y, x + width, y + height)
}

test "room 101's rug is drawn clear of its walls" {
  expect rug_shown(open_game(), 101) == area(754, 224, 896, 376)
}

test "every rug that's drawn is the one that takes the ball in" {
  tab = open_game()
  for level, floor in floors {
    go_to(tab, level + 1)
    for room in floor.plan.rooms { expect rug_shown(tab, room.number) == room.rug() }
  }
}

fn grown(box: BoundingBox, by: F64) -> BoundingBox {
  BoundingBox {
    x: box.x - by,
    y: box.y - by,
    width: box.width + 2.0 * by,
    height: box.height + 2.0 * by,
  }
}

test "every number and name is inside its room, and off its rug's border and its furniture" {
  set_time_limit(120s)
  tab = open_game()
  (width, height) = each((1280, 800), (740, 360), (320, 568), (430, 932))
  tab.resize(width, height)
  for floor in 1..=8 {
    go_to(tab, floor)
    (boards, rugs) = (tab.bounding_boxes(css(".boards")), tab.bounding_boxes(css(".rug")))
    furniture = tab.bounding_boxes(css(".cloth, .bed"))
    for kind in [".room .number", ".room .guest"] {
      for i, label in tab.bounding_boxes(css(kind)) {
        expect is_inside(label, grown(rugs[i], -1.0)) or not label.overlaps(grown(rugs[i], 1.0))
        expect is_inside(label, boards[i]) and not label.overlaps(grown(furniture[i], -1.0))
      }
    }
  }
}

test "the sliders say which way the ball will go, and the dotted line goes that way" {
  tab = open_game()
  take_aim(tab, -12.5, 30)
  expect aim_shown(tab) == ["12.5° left", "30"]
  take_aim(tab, 30, 50)
  expect aim_shown(tab) == ["30.0° right", "50"]

  // The handle is 300 from the ball at (90, 300).
  expect tab.attribute(css(".handle"), "transform") == "translate(349.8,450)"
}

test "the ball follows the line that was forecast" {
  tab = open_game()
  take_aim(tab, 14, 80)
  forecast = tab.attribute(css(".forecast.edge"), "points") else ""
  bowl(tab, 14, 80)
  trail = tab.attribute(css(".trail"), "points") else ""
  expect forecast.starts_with("90,300 ") and forecast.size > 500
  expect trail.starts_with(forecast) and trail.size > forecast.size
}

test "a door is drawn open while the ball passes, and shut afterward" {
  tab = open_game()
  shut = css(`.leaf[d="M720,255 L720,345"]`)
  take_aim(tab, 0, 65)
  tab.click("Bowl")
  wait(1s)
  expect tab.count(shut) == 1
  wait(800ms)
  expect tab.count(shut) == 0
  finish_shot(tab)
  expect tab.count(shut) == 1
}

test "a door whose latch has given is drawn at its stop, away from the mat" {
  tab = open_game()
  go_to(tab, 3)
  bowl(tab, 0, 85)
  expect tab.count(css(`.leaf[d="M430,250 L530,247.1"]`)) == 1
}

// Where a door's leaves belong, worked out from its angle alone.
fn leaves_of(door: Door) -> Text {
  (hinge, shut) = (door.fitting.doorway.from, door.fitting.doorway.span())
  turned = if door.fitting.turn == :clockwise { door.angle } else { -door.angle }
  wings = if door.fitting.motion == :revolving { 4 } else { 1 }
  List
    .filled_by(wings, wing => {
      bearing = shut.y.atan2(shut.x) + turned + F64(wing) * pi / 2.0
      (x, y) = (hinge.x + shut.length() * bearing.cos(), hinge.y + shut.length() * bearing.sin())
      "M{hinge.x},{hinge.y} L{x.round_to(1)},{y.round_to(1)}"
    })
    .join(" ")
}

test "all through a shot, every door is drawn at the angle that the rules give it" {
  set_time_limit(120s)
  level = each(0..8)
  tab = open_game()
  tab.set_frame_rate(10)
  go_to(tab, level + 1)
  var alley = Alley(floors[level].plan), events = List<Event>()
  for aim in floors[level].route {
    take_aim(tab, aim.degrees, aim.power)
    tab.click("Bowl")
    alley.bowl(aim)
    while alley.phase == :rolling {
      wait(100ms)
      if tab.count(css(".ball.spent")) == 1 { break }

      // The ball's place tells which step of the shot is showing.
      shown = tab.attribute(css(".ball"), "transform")
      while shown != svg.translate(alley.ball.place) or not are_drawn(tab, alley.doors) {
        expect alley.phase == :rolling
        alley.step(edit events)
      }
    }

    _ = alley.play_out()
    finish_shot(tab)
    expect are_drawn(tab, alley.doors)
  }
}

fn are_drawn(tab: BrowserTab, doors: [Door]) -> Bool {
  doors.all(door => tab.count(css(".door > :is(.edge, .leaf)[d='{leaves_of(door)}']")) == 2)
}

test "a latch shows its strength until it gives, and stays given for the next ball" {
  tab = open_game()
  go_to(tab, 3)
  expect tab.texts(css(".latch text")) == ["60", "45"]
  bowl(tab, 0, 60)
  expect tab.texts(css(".latch text")) == ["60", "45"]
  bowl(tab, 0, 85)
  expect tab.texts(css(".latch text")) == ["45"]
  bowl(tab, 0, 60)
  expect rooms(tab, "served") == ["301"]
}

test "each door is drawn as its kind, and a cord goes taut when its door is hit" {
  tab = open_game()
  go_to(tab, 8)
  kinds = ["push", "latched", "pull", "linked", "revolving"]
  expect kinds.map(kind => tab.count(css(".door.kind-{kind}"))) == [2, 1, 2, 1, 1]
  expect tab.count(css(".cord")) == 2 and tab.count(css(".cord.taut")) == 0
  take_aim(tab, -9, 75)
  tab.click("Bowl")
  wait(1400ms)
  expect tab.count(css(".cord.taut")) == 1
}

test "a floor that's left, even in the middle of a shot, goes on where it was" {
  tab = open_game()
  take_aim(tab, 0, 65)
  tab.click("Bowl")
  wait(500ms)
  go_to(tab, 2)
  wait(5s)
  expect tab.texts(css("h2")) == ["Floor 2 Swing"] and rooms(tab, "waiting") == ["201", "202"]
  go_to(tab, 1)
  finish_shot(tab)
  expect rooms(tab, "served") == ["101"]
}

test "a floor that's left between shots keeps its latches and its ledger" {
  tab = open_game()
  go_to(tab, 3)
  bowl(tab, 0, 85)
  bowl(tab, 0, 65)
  go_to(tab, 6)
  expect tab.texts(css(".latch text")) == ["55"]
  go_to(tab, 3)
  expect tab.texts(css(".latch text")) == ["45"] and score(tab) == ["1 of 2", "2 par 4", "0"]
}

test "a floor that's left keeps its aim, and a ball that can be taken back" {
  tab = open_game()
  go_to(tab, 3)
  bowl(tab, 0, 80)
  expect tab.texts(css(".callout.fleeting")) == ["Gave at 65!"]
  go_to(tab, 4)
  bowl(tab, 24, 70)
  expect tab.texts(css(".callout.fleeting")) == ["Wrong side"]
  go_to(tab, 3)
  expect score(tab)[1] == "1 par 4" and latches(tab) == ["45"]
  expect aim_shown(tab) == ["straight", "80"]
  tab.click("Take back")
  expect score(tab)[1] == "0 par 4" and latches(tab) == ["60", "45"]
}

test "the ledger counts a guest once, though the door bangs on three balls" {
  tab = open_game()
  expect score(tab) == ["0 of 2", "0 par 2", "0"]
  bowl(tab, 0, 20)
  bowl(tab, -1, 80)
  expect remark(tab) == "Mme Duval thanks you for a croissant. The Colonel woke up."
  for _ in 0..2 {
    bowl(tab, -1, 80)
    expect tab.count(css(".bang")) >= 1
  }

  expect score(tab) == ["1 of 2", "4 par 2", "1"] and rooms(tab, "woken") == ["103"]
  expect tab.texts(css("aside .who"))[..3] == ["101 Mme Duval", "102 Mr Okafor", "103 The Colonel"]
  expect tab.texts(css("aside .state"))
    == ["served, ball 2", "waiting", "woken, ball 2", "asleep", "asleep"]
}

test "the ring of a bang takes in the guest whom it woke, and not one who slept on" {
  tab = open_game()
  bowl(tab, -1, 80)

  // The open door's middle is at (765, 254), which is 234 from one bed and 300 from the other.
  ring = "g:has(> .bang):not(g:has(> .bang) ~ *)"
  expect tab.attribute(css(ring), "transform") == "translate(765,253.7)"
  reach = tab.attribute(css("{ring} > .bang"), "r")?.to_float() else 0.0
  expect 234.0 < reach < 300.0
}

test "a ball that rolls into a sleeper's room wakes them, and serves nobody" {
  tab = open_game()
  bowl(tab, 41, 45)
  expect score(tab) == ["0 of 2", "1 par 2", "1"] and rooms(tab, "woken") == ["104"]
}

test "a door's arc runs clockwise or not, as the door does, from its doorway to its stop" {
  tab = open_game()
  arcs = [
    "M720,255 L720,345 A90,90 0 0 0 720,345 A90,90 0 0 0 810,252.4 Z",
    "M170,410 L250,410 A80,80 0 0 1 250,410 A80,80 0 0 1 167.7,490 Z",
  ]

  for arc in arcs { expect tab.count(css(".sweep path[d='{arc}']")) == 1 }
}

test "the ball is drawn on the mat, and then where it has rolled to" {
  tab = open_game()
  expect tab.attribute(css(".ball"), "transform") == "translate(90,300)"
  take_aim(tab, 0, 20)
  tab.click("Bowl")
  expect becomes_true(5s, () => tab.count(css(".ball.spent")) == 1)

  // The carpet stops a ball of this power in 172 units.
  place = tab.attribute(css(".ball"), "transform") else ""
  expect place.starts_with("translate(261.") and place.ends_with(",300)")
}

test "the impact that's promised is the impact that the latch gets" {
  tab = open_game()
  go_to(tab, 3)
  take_aim(tab, 0, 60)
  expect tab.texts(css(".guide .callout")) == ["Impact 44: holds"]
  bowl(tab, 0, 60)
  expect tab.texts(css(".callout.fleeting")) == ["Held at 44"]
}

test "the forecast says whether the latch will hold or give" {
  tab = open_game()
  go_to(tab, 3)
  take_aim(tab, 0, 74)
  expect tab.texts(css(".guide .callout")) == ["Impact 59: holds"]
  take_aim(tab, 0, 75)
  expect tab.texts(css(".guide .callout")) == ["Impact 60: gives"]
}

test "on floor 6, the forecast is clear of the latch's number" {
  tab = open_game()
  (width, height) = each((1280, 800), (320, 568))
  tab.resize(width, height)
  go_to(tab, 6)
  take_aim(tab, 0, 75)
  expect not tab.bounding_box(css(".guide .callout")).overlaps(tab.bounding_box(css(".latch")))
  expect tab.texts(css(".guide .callout")) == ["Impact 62: gives"]
}

fn expect_latches_clear_of(tab: BrowserTab, words: Str) {
  stage = tab.bounding_box(css(".stage"))
  for box in tab.bounding_boxes(css(words)) {
    expect tab.bounding_boxes(css(".latch")).all(latch => not latch.overlaps(box))
    expect box.x >= stage.x and box.x + box.width <= stage.x + stage.width
    expect box.y >= stage.y and box.y + box.height <= stage.y + stage.height
  }
}

test "wherever a latch is aimed at or hit, its number and the impact can both be read" {
  set_time_limit(120s)
  tab = open_game()
  (width, height) = each((1280, 800), (320, 568))
  tab.resize(width, height)

  // Each latched door, with the angles that reach one end of it and the other.
  (floor, first, last) = each((3, -8, 8), (3, 38, 66), (6, -22, 12), (8, -68, -40))
  go_to(tab, floor)
  for degrees in first..=last by 2 {
    take_aim(tab, F64(degrees), 45)
    expect_latches_clear_of(tab, ".guide .callout")
  }

  for degrees in [first + 2, (first + last) / 2, last - 2] {
    bowl(tab, F64(degrees), 45)
    expect_latches_clear_of(tab, ".callout.fleeting")
  }
}

// The handle and the dotted line go wherever the aim does, so they have to pass underneath.
test "every latch's number is drawn over the aim's guide" {
  tab = open_game()
  (floor, count) = each((3, 2), (6, 1), (8, 1))
  go_to(tab, floor)
  expect tab.count(css(".latch")) == count and tab.count(css(".guide ~ * .latch")) == count
}

test "Bowl that's pressed twice sends one ball" {
  tab = open_game()
  tab.double_click("Bowl")
  finish_shot(tab)
  expect score(tab)[1] == "1 par 2"
}

test "a floor can be played with the sound on, and once it's off it stays off" {
  tab = open_tab("/")
  expect tab.attribute("Sound", "aria-pressed") == "true"
  bowl(tab, -1, 80)
  bowl(tab, -39, 50)
  tab.click("Next floor")
  tab.click("Sound")
  tab.reload()
  expect tab.attribute("Sound", "aria-pressed") == "false"
}

test "a shift's ball can be bowled with the sound on" {
  tab = open_tab("/?night=1")
  bowl(tab, -39, 50)
  expect tab.attribute("Sound", "aria-pressed") == "true" and totals(tab) == [1, 0, 0, 1]
}

test "the help explains every kind of door, and keys don't play behind it" {
  tab = open_game()
  tab.click("How to play")
  expect tab.texts(css("dialog li b"))
    == ["Push", "Swing", "Latched", "Pull", "Linked", "Revolving"]
  tab.press("space")
  tab.click("Back to the corridor")
  expect tab.count(css("dialog")) == 0 and score(tab)[1] == "0 par 2"
}

test "the page fits a phone, either way up" {
  tab = open_game()
  (width, height) = each((360, 740), (740, 360))
  tab.resize(width, height)
  expect not tab.overflows_horizontally(css("html"))

  // A finger on the plan can't scroll, so nearly all of the plan has to be in sight.
  stage = tab.bounding_box(css(".stage"))
  expect stage.y + stage.height * 0.95 <= F64(height)
}

test "the top floor's button is in sight on a small phone" {
  tab = open_phone(has_touch: false)
  lamp = tab.bounding_box(css(".lamp", text: "8"))
  expect lamp.x + lamp.width <= 320.0
}

test "no button covers the game's title on an upright phone" {
  tab = open_phone(each("/", "/?night=1"), has_touch: each(true, false))
  for width in [320, 340, 360, 384, 385, 430] {
    tab.resize(width, 568)
    heading = tab.bounding_box(css("h1"))
    expect not tab.overflows_horizontally(css("h1"))
    expect not tab.bounding_boxes(css("button")).any(button => button.overlaps(heading))
  }
}

test "the ball is in sight on a small phone" {
  tab = open_phone(has_touch: false)
  ball = tab.bounding_box(css(".ball"))
  expect ball.y + ball.height <= 568.0
}

fn expect_whole_plan(tab: BrowserTab, width: Int, height: Int) {
  stage = tab.bounding_box(css(".stage"))
  expect stage.x >= 0.0 and stage.x + stage.width <= F64(width)
  expect stage.y >= 0.0 and stage.y + stage.height <= F64(height)

  // A plan that had shrunk to nothing would fit too.
  expect stage.height >= 400.0 and (stage.height / stage.width - 1.6).abs() < 0.01
}

test "every floor shows its whole plan on an upright phone of any size" {
  set_time_limit(120s)
  tab = open_phone(has_touch: each(true, false))
  go_to(tab, each(1..=8))
  for width in [320, 360, 430, 560] {
    for height in 568..=952 by 24 {
      tab.resize(width, height)
      expect_whole_plan(tab, width, height)
    }
  }
}

test "the whole plan stays in sight when the focus goes back to the game" {
  tab = open_phone(has_touch: false)
  go_to(tab, 4)
  expect_whole_plan(tab, 320, 568)
  tab.click("How to play")
  tab.press("escape")
  expect_whole_plan(tab, 320, 568)
  tab.press("h")
  expect_whole_plan(tab, 320, 568)
  tab.set_frame_rate(10)
  tab.press("space")
  finish_shot(tab)
  tab.click("Next floor")
  expect_whole_plan(tab, 320, 568)
}

test "nothing runs off the side at any width, in the game, its help or its card" {
  set_time_limit(120s)
  tab = open_game()
  go_to(tab, 4)
  match each("game", "help", "card") {
    "help" => tab.click("How to play")
    "card" => bowl(tab, -2, 80)
    else => {}
  }

  for width in 280..=1080 by 20 {
    tab.resize(width, 700)
    expect not tab.overflows_horizontally(css("html, dialog"))
    for box in tab.bounding_boxes(css("button, input, dialog")) {
      expect box.x >= 0.0 and box.x + box.width <= F64(width)
    }
  }
}

test "nothing that's pressed at random breaks the page" {
  set_time_limit(120s)
  tab = open_game()
  tab.set_frame_rate(10)
  tab.run_random_steps(150)
}
