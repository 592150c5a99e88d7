// The kinds of door that the hotel has, ready to hang. A doorway runs from the hinge to the tip.
import ./door { Fitting, Turn }
import ./geometry { Line }

pub fn push_door(doorway: Line, turn: Turn) -> Fitting { Fitting { doorway, turn } }
