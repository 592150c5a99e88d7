// The plan draws what the rules say is there.
import math { pi }
import test_tabs { BrowserTab, becomes_true, css, wait }
import ./alley { Event, Alley }
import ./door { Door }
import ./floors { floors }
import ./geometry { Area, area }
import ./views/svg
import ./playing { aim_shown, bowl, finish_shot, go_to, open_game, rooms, take_aim }

with test_tabs

test "the plan shows who has ordered, and who's asleep" {
  tab = open_game()
  expect rooms(tab, "waiting") == ["101", "102"]
  expect rooms(tab, "asleep") == ["103", "104", "105"]
}

fn rug_shown(tab: BrowserTab, room: Int) -> Area {
  [x, y, width, height] = ["x", "y", "width", "height"].filter_map(
    name => tab.attribute(css("[data-room='{room}'] .rug"), name)?.to_float()
  ) else panic("a rug is a rectangle")
  area(x, y, x + width, y + height)
}

test "room 101's rug is drawn clear of its walls" {
  expect rug_shown(open_game(), 101) == area(754, 224, 896, 376)
}

test "every rug that's drawn is the one that takes the ball in" {
  tab = open_game()
  for level, floor in floors {
    go_to(tab, level + 1)
    for room in floor.plan.rooms { expect rug_shown(tab, room.number) == room.rug() }
  }
}

test "the sliders say which way the ball will go, and the dotted line goes that way" {
  tab = open_game()
  take_aim(tab, -12.5, 30)
  expect aim_shown(tab) == ["12.5° left", "30"]
  take_aim(tab, 30, 50)
  expect aim_shown(tab) == ["30.0° right", "50"]

  // The handle is 300 from the ball at (90, 300).
  expect tab.attribute(css(".handle"), "transform") == "translate(349.8,450)"
}

test "the ball follows the line that was forecast" {
  tab = open_game()
  take_aim(tab, 14, 80)
  forecast = tab.attribute(css(".forecast.edge"), "points") else ""
  bowl(tab, 14, 80)
  trail = tab.attribute(css(".trail"), "points") else ""
  expect forecast.starts_with("90,300 ") and forecast.size > 500
  expect trail.starts_with(forecast) and trail.size > forecast.size
}

test "a door is drawn open while the ball passes, and shut afterward" {
  tab = open_game()
  shut = css(`.leaf[d="M720,255 L720,345"]`)
  take_aim(tab, 0, 65)
  tab.click("Bowl")
  wait(1s)
  expect tab.count(shut) == 1
  wait(800ms)
  expect tab.count(shut) == 0
  finish_shot(tab)
  expect tab.count(shut) == 1
}

test "a door whose latch has given is drawn at its stop, away from the mat" {
  tab = open_game()
  go_to(tab, 3)
  bowl(tab, 0, 85)
  expect tab.count(css(`.leaf[d="M430,250 L530,247.1"]`)) == 1
}

// Where a door's leaves belong, worked out from its angle alone.
fn leaves_of(door: Door) -> Text {
  (hinge, shut) = (door.fitting.doorway.from, door.fitting.doorway.span())
  turned = if door.fitting.turn == :clockwise { door.angle } else { -door.angle }
  wings = if door.fitting.motion == :revolving { 4 } else { 1 }
  List
    .filled_by(wings, wing => {
      bearing = shut.y.atan2(shut.x) + turned + F64(wing) * pi / 2.0
      (x, y) = (hinge.x + shut.length() * bearing.cos(), hinge.y + shut.length() * bearing.sin())
      "M{hinge.x},{hinge.y} L{x.round_to(1)},{y.round_to(1)}"
    })
    .join(" ")
}

test "all through a shot, every door is drawn at the angle that the rules give it" {
  set_time_limit(120s)
  level = each(0..8)
  tab = open_game()
  tab.set_frame_rate(10)
  go_to(tab, level + 1)
  var alley = Alley(floors[level].plan), events = List<Event>()
  for aim in floors[level].route {
    take_aim(tab, aim.degrees, aim.power)
    tab.click("Bowl")
    alley.bowl(aim)
    while alley.phase == :rolling {
      wait(100ms)
      if tab.count(css(".ball.spent")) == 1 { break }

      // The ball's place tells which step of the shot is showing.
      shown = tab.attribute(css(".ball"), "transform")
      while shown != svg.translate(alley.ball.place) or not are_drawn(tab, alley.doors) {
        expect alley.phase == :rolling
        alley.step(edit events)
      }
    }

    _ = alley.play_out()
    finish_shot(tab)
    expect are_drawn(tab, alley.doors)
  }
}

fn are_drawn(tab: BrowserTab, doors: [Door]) -> Bool {
  doors.all(door => tab.count(css(".door > :is(.edge, .leaf)[d='{leaves_of(door)}']")) == 2)
}

test "each door is drawn as its kind, and a cord goes taut when its door is hit" {
  tab = open_game()
  go_to(tab, 8)
  kinds = ["push", "latched", "pull", "linked", "revolving"]
  expect kinds.map(kind => tab.count(css(".door.kind-{kind}"))) == [2, 1, 2, 1, 1]
  expect tab.count(css(".cord")) == 2 and tab.count(css(".cord.taut")) == 0
  take_aim(tab, -9, 75)
  tab.click("Bowl")
  wait(1400ms)
  expect tab.count(css(".cord.taut")) == 1
}

test "the ring of a bang takes in the guest whom it woke, and not one who slept on" {
  tab = open_game()
  bowl(tab, -1, 80)

  // The open door's middle is at (765, 254), which is 234 from one bed and 300 from the other.
  ring = "g:has(> .bang):not(g:has(> .bang) ~ *)"
  expect tab.attribute(css(ring), "transform") == "translate(765,253.7)"
  reach = tab.attribute(css("{ring} > .bang"), "r")?.to_float() else 0.0
  expect 234.0 < reach < 300.0
}

test "a door's arc runs clockwise or not, as the door does, from its doorway to its stop" {
  tab = open_game()
  arcs = [
    "M720,255 L720,345 A90,90 0 0 0 720,345 A90,90 0 0 0 810,252.4 Z",
    "M170,410 L250,410 A80,80 0 0 1 250,410 A80,80 0 0 1 167.7,490 Z",
  ]

  for arc in arcs { expect tab.count(css(".sweep path[d='{arc}']")) == 1 }
}

test "the ball is drawn on the mat, and then where it has rolled to" {
  tab = open_game()
  expect tab.attribute(css(".ball"), "transform") == "translate(90,300)"
  take_aim(tab, 0, 20)
  tab.click("Bowl")
  expect becomes_true(5s, () => tab.count(css(".ball.spent")) == 1)

  // The carpet stops a ball of this power in 172 units.
  place = tab.attribute(css(".ball"), "transform") else ""
  expect place.starts_with("translate(261.") and place.ends_with(",300)")
}
