// Balls that meet a latched door near one of its ends, where it joins the wall.
import ./alley { Event, Alley }
import ./ball { Aim, Knock }
import ./floors { floors, shot }
import ./forecast { forecast }
import ./geometry { Line }
import ./watching { gap, is_beside, side, watch_shot }

// What a ball on a fresh floor meets first. `knock` is none if that's a wall.
data Touch { knock: Knock?, degrees_after: F64 }

fn first_touch(floor: Int, aim: Aim) -> Touch? {
  var alley = Alley(floors[floor - 1].plan), events = List<Event>()
  alley.bowl(aim)
  while events.is_empty() and alley.phase == :rolling { alley.step(edit events) }
  knock = if (try events.first()) is :knock(_, knock) { knock } else { none }
  Touch { knock, degrees_after: alley.ball.velocity.degrees() }
}

test "at 37.5° left on floor 8, 803's latch gives from power 91, and a harder ball never does less" {
  var impacts = List<Int>()
  for power in 89..=100 {
    knock = first_touch(8, shot(-37.5, power))?.knock else panic("the door wasn't knocked")
    told = forecast(Alley(floors[7].plan), shot(-37.5, power)).latch_knock
    expect told?.impact == knock.impact and told?.gives == (knock.answer == :latch_gave)
    if power == 89 { expect knock.answer == :latch_held }
    if power >= 91 { expect knock.answer == :latch_gave }
    impacts.push(knock.impact)
  }

  expect (impacts[0], impacts[2], impacts[11]) == (49, 50, 56) and impacts == impacts.sorted()
}

test "a ball that just misses either end of 302's door comes off the wall with no knock" {
  (degrees, power, rebound) = each((69.0, 51, -66.4), (34.0, 96, -30.7))
  touch = first_touch(3, shot(degrees, power)) else panic("the ball stopped short")
  expect touch.knock is none and touch.degrees_after.is_near(rebound, 0.1)
}

test "at 55° right and 70, 302's latch gives to an impact of 53" {
  knock = first_touch(3, shot(55, 70))?.knock
  expect knock?.answer == :latch_gave and knock?.impact == 53
}

test "both ends of every latched door join a wall that's flush with it" {
  plan = floors[each(0..8)].plan
  for fitting in plan.doors.filter(door => door.latch is not none) {
    for past_end in [fitting.doorway.at(-0.02), fitting.doorway.at(1.02)] {
      expect plan.walls().any(wall => gap(wall, past_end) < 0.001)
    }
  }
}

// The ball's middle is 15 units from a door's line when it touches the door or its wall.
test "near the end of a latched door, the aim alone decides whether a ball hits door or wall" {
  set_time_limit(120s)
  (floor, door) = each((3, 0), (3, 2), (8, 4))
  plan = floors[floor - 1].plan
  doorway = plan.doors[door].doorway
  var knocks = 0, rebounds = 0
  for halves in -140..=140 {
    degrees = F64(halves) / 2.0
    heading = shot(degrees, 100).direction()
    across = doorway.span().cross(heading) / doorway.length()
    offset = side(doorway, plan.start) / doorway.length()
    place = plan.start + heading * ((offset.abs() - 15.0) / across.abs())
    is_near_end = min(place.distance_to(doorway.from), place.distance_to(doorway.to)) < 21.0
    meets_palm = plan.palms.any(palm => gap(Line { from: plan.start, to: place }, palm) < 32.0)
    if offset * across >= 0.0 or not is_near_end or meets_palm { continue }

    // A wall turns back 0.88 of the speed that's square to it.
    along = doorway.span().with_length(1.0) * heading.dot(doorway.span().with_length(1.0))
    mirrored = (along - (heading - along) * 0.88).degrees()
    for power in 10..=100 {
      var alley = Alley(plan)
      _ = watch_shot(edit alley, shot(degrees, power))
      touch = first_touch(floor, shot(degrees, power)) else continue
      expect (touch.knock is not none) == is_beside(doorway, place)
      if touch.knock is none { expect touch.degrees_after.is_near(mirrored, 0.001) }
      if touch.knock is none { rebounds += 1 } else { knocks += 1 }
    }
  }

  expect knocks > 100 and rebounds > 100
}
