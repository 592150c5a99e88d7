// Balls that meet a latched door near one of its ends, where it joins the wall.
import ./ball { Aim, Knock }
import ./floors { floors, shot }
import ./forecast { forecast }
import ./night { Event, Night }

// What a ball on a fresh floor meets first. `knock` is none if that's a wall.
data Touch { knock: Knock?, degrees_after: F64 }

fn first_touch(floor: Int, aim: Aim) -> Touch? {
  var night = Night(floors[floor - 1].plan), events = List<Event>()
  night.bowl(aim)
  while events.is_empty() and night.phase == :rolling { night.step(edit events) }
  knock = if (try events.first()) is :knock(_, knock) { knock } else { none }
  Touch { knock, degrees_after: night.ball.velocity.degrees() }
}

test "at 37.5° left on floor 8, 803's latch gives from power 91, and a harder ball never does less" {
  var impacts = List<Int>()
  for power in 89..=100 {
    knock = first_touch(8, shot(-37.5, power))?.knock else panic("the door wasn't knocked")
    told = forecast(Night(floors[7].plan), shot(-37.5, power)).latch_knock
    expect told?.impact == knock.impact and told?.gives == (knock.answer == :latch_gave)
    if power == 89 { expect knock.answer == :latch_held }
    if power >= 91 { expect knock.answer == :latch_gave }
    impacts.push(knock.impact)
  }

  expect (impacts[0], impacts[2], impacts[11]) == (49, 50, 56) and impacts == impacts.sorted()
}

test "a ball that just misses either end of 302's door comes off the wall with no knock" {
  (degrees, power, rebound) = each((69.0, 51, -66.4), (34.0, 96, -30.7))
  touch = first_touch(3, shot(degrees, power)) else panic("the ball stopped short")
  expect touch.knock is none and touch.degrees_after.is_near(rebound, 0.1)
}

test "at 55° right and 70, 302's latch gives to an impact of 53" {
  knock = first_touch(3, shot(55, 70))?.knock
  expect knock?.answer == :latch_gave and knock?.impact == 53
}
