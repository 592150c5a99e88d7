// The kinds of door that the hotel has, ready to hang. A doorway runs from the hinge to the tip.
import math { pi }
import ./door { Fitting, Turn }
import ./geometry { Line, Vector, point }

pub fn push_door(doorway: Line, turn: Turn) -> Fitting { Fitting { doorway, turn } }

pub fn swing_door(doorway: Line) -> Fitting {
  Fitting { doorway, turn: :clockwise, motion: :two_way, stop: 1.6, spring: 24.0, damping: 6.0 }
}

pub fn latched_door(doorway: Line, turn: Turn, strength: Int) -> Fitting {
  Fitting { doorway, turn, weight: 2.0, spring: 4.0, damping: 3.5, latch: strength }
}

// This is hung to open toward the bowler, and its spring is weak, so that it lingers.
pub fn pull_door(doorway: Line, turn: Turn) -> Fitting {
  Fitting { doorway, turn, stop: 1.9, spring: 4.4, damping: 4.2 }
}

// This is heavy enough that a ball rebounds from it. `opens` is a position among the floor's doors.
pub fn linked_door(doorway: Line, turn: Turn, opens: Int) -> Fitting {
  Fitting { doorway, turn, stop: 0.15, weight: 20.0, spring: 2.5, damping: 1.2, cord: opens }
}

pub fn revolving_door(middle: Vector, radius: F64) -> Fitting {
  Fitting {
    doorway: Line { from: middle, to: middle + point(radius, 0).turned(pi / 4.0) },
    turn: :clockwise,
    motion: :revolving,
    stop: pi / 4.0,
    weight: 0.05,
    spring: 3.0,
    damping: 1.6,
  }
}

// The curved walls on either side of a revolving door, which leave it open to the left and right.
pub fn drum(middle: Vector, radius: F64) -> List<Line> {
  var walls = List<Line>()
  for first in [55, 235] {
    for degrees in first..first + 70 by 10 {
      from = point(radius, 0).turned(F64(degrees).to_radians())
      walls.push(Line { from: middle + from, to: middle + from.turned(10.0.to_radians()) })
    }
  }

  walls
}
