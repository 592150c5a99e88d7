import ./floors { floors, shot }

// What's said about the last of these shots.
fn said(floor: Int, shots: [(F64, Int)]) -> Text {
  var alley = Alley(floors[floor - 1].plan), events = List<Event>()
  for (degrees, power) in shots { events = alley.play(shot(degrees, power)) }
  remark(alley, events)
}

expect said(1, [(1, 62)]) == "Mme Duval thanks you for a croissant."
expect said(1, [(-1, 80)]) == "Mme Duval thanks you for a croissant. The Colonel woke up."
expect said(1, [(-1, 80), (-1, 80)]) == "That room wasn't waiting for anything."
expect said(1, [(0, 20)]) == "The ball stopped before it reached a rug."
expect said(4, [(0, 45)]) == "The cord pulled a door open, but the ball didn't reach a rug."
expect said(4, [(24, 70)]) == "That door doesn't open from this side."

// This hits the linked door beside its hinge, and the pull door never stirs.
expect said(4, [(7.5, 49)]) == "The ball stopped before it reached a rug."

// After the 325 units to the latch, the carpet has slowed 540 to 401, and 720 to 593.
expect said(3, [(0, 60)]) == "The latch held. It needs an impact of 60, and that was 44."
expect said(3, [(0, 80)]) == "The latch gave to an impact of 65, and that door stays open now."
