// The terms in which alley.stet makes its claims. None of this runs. Where a function takes
// `first`, it looks at the events from that position on, which are those of one step.
part of alley

// These are the same doors, and no latch that had given has caught again.
pub spec fn keeps_latches(doors: [Door], earlier: [Door]) -> Bool {
  doors.size == earlier.size and every i in 0..doors.size {
    identical(doors[i].fitting, earlier[i].fitting)
      and (earlier[i].is_latched or not doors[i].is_latched)
  }
}

spec fn keeps_angles(doors: [Door], earlier: [Door]) -> Bool {
  keeps_latches(doors, earlier)
    and every i in 0..doors.size { identical(doors[i].angle, earlier[i].angle) }
}

spec fn adds_to(events: [Event], earlier: [Event]) -> Bool {
  events.size >= earlier.size and every k in 0..earlier.size { identical(events[k], earlier[k]) }
}

// In its next step, this door hits a stop or its frame hard enough to bang.
spec fn is_slamming(door: Door) -> Bool {
  door.meets_stop(step_seconds) and door.tip_speed(step_seconds) >= softest_bang
}

// This is the bang that a door made by slamming, in the step since it was `earlier`.
spec fn is_bang_of(event: Event, door: Door, earlier: Door) -> Bool {
  is_slamming(earlier) and identical(event, :bang(bang_of(door, earlier.tip_speed(step_seconds))))
}

// Every door that slammed has a bang among the events, and there's no other bang.
spec fn reports_bangs(events: [Event], first: Size, doors: [Door], earlier: [Door]) -> Bool {
  has_each = every i in 0..earlier.size {
    if is_slamming(earlier[i]) {
      any k in first..events.size { is_bang_of(events[k], doors[i], earlier[i]) }
    }
  }

  has_no_other = every k in first..events.size {
    if events[k] is :bang(_) {
      any i in 0..earlier.size { is_bang_of(events[k], doors[i], earlier[i]) }
    }
  }

  has_each and has_no_other
}

spec fn hears_bang(events: [Event], first: Size, room: Room) -> Bool {
  any k in first..events.size { events[k] is :bang(bang) and bang.is_heard_at(room.spot()) }
}

spec fn is_quiet(events: [Event], first: Size) -> Bool {
  every k in first..events.size { events[k] is not :bang(_) }
}

// This knock moved the door, and wasn't a blow to the wrong side of a one-way door.
spec fn drives(knock: Knock, fitting: Fitting) -> Bool {
  knock.answer is :swung | :latch_gave and (fitting.motion != :one_way or knock.side == :push)
}

// This is a knock that drove either door `index` or a door that holds its cord.
spec fn may_open(event: Event, index: Int, fittings: [Fitting]) -> Bool {
  :knock(struck, knock) = event else return false
  0 <= struck < fittings.size
    and drives(knock, fittings[struck])
    and (struck == index or fittings[struck].cord == index)
}

// A door that was shut is shut still, unless a knock accounts for it. One whose latch had already
// given falls open by itself.
spec fn opens_for_cause(events: [Event], first: Size, alley: Alley, earlier: [Door]) -> Bool {
  every i in 0..earlier.size {
    if earlier[i].is_shut() and not earlier[i].has_given() and not alley.doors[i].is_shut() {
      any k in first..events.size { may_open(events[k], i, alley.plan.doors) }
    }
  }
}

// This is a knock on the push side of door `index`, with an impact of its latch's strength or more.
spec fn is_enough(event: Event, index: Int, fitting: Fitting) -> Bool {
  :knock(struck, knock) = event else return false
  strength = fitting.latch else return false
  struck == index and knock.side == :push and knock.impact >= strength
}

// Of the latches that held, just those have given that took such a knock.
spec fn gives_by_impact(events: [Event], first: Size, doors: [Door], earlier: [Door]) -> Bool {
  every i in 0..earlier.size {
    if earlier[i].is_latched {
      was_forced = any k in first..events.size { is_enough(events[k], i, earlier[i].fitting) }
      doors[i].is_latched != was_forced
    }
  }
}
