import ./floors { floors, shot }

const latch_floor = Alley(floors[2].plan)

fn promised_impact(degrees: F64, power: Int) -> Int? {
  forecast(latch_floor, shot(degrees, power)).latch_knock?.impact
}

test "a latch that's the first thing hit shows its impact, whether it will hold or give" {
  expect promised_impact(0, 60) == 44 and promised_impact(0, 80) == 65
}

test "a door that has no latch shows no impact" {
  var alley = copy latch_floor
  expect alley.play(shot(-55, 60)).first() is some(:knock(5, _))
  expect promised_impact(-55, 60) is none
}

test "a latch that's hit off a wall shows no impact, though the dotted line reaches it" {
  var alley = copy latch_floor
  [:bump(_), :knock(0, knock), ..] = alley.play(shot(25, 80)) else panic("the shot goes elsewhere")
  expect forecast(latch_floor, shot(25, 80)).path
    .any(place => place.distance_to(knock.place) < 20.0)
  expect promised_impact(25, 80) is none
}
