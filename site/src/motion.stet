// Where the parts of the paper are during a fold, for drawing it.
import ./fold { Crease, Fold }

// A rectangle, in squares from the top left corner of the paper before the fold.
pub data Area { x: Int, y: Int, width: Int, height: Int }

// The flap comes down on `landing`, and afterward the whole packet covers `folded`.
pub data Motion { hinge: Int, flap: Area, rest: Area, landing: Area, folded: Area }

pub fn Motion.new(crease: Crease) -> Motion {
  depth = crease.fold.depth
  (hinge, onward) = if crease.fold.edge.is_far { (Int(crease.rest()), -1) } else { (Int(depth), 1) }
  Motion {
    hinge,
    flap: band(crease, hinge, -onward * depth),
    rest: band(crease, hinge, onward * crease.rest()),
    landing: band(crease, hinge, onward * depth),
    folded: band(crease, hinge, onward * crease.new_span()),
  }
}

// A strip along the hinge. A negative reach is to its left, or above it.
fn band(crease: Crease, hinge: Int, reach: Int) -> Area {
  start = min(hinge, hinge + reach)
  if crease.fold.edge.is_sideways {
    Area { x: start, y: 0, width: reach.abs(), height: crease.height }
  } else {
    Area { x: 0, y: start, width: crease.width, height: reach.abs() }
  }
}

expect Motion(Crease { fold: Fold { edge: :right, depth: 3 }, width: 4, height: 2 }) == Motion {
  hinge: 1,
  flap: Area { x: 1, y: 0, width: 3, height: 2 },
  rest: Area { x: 0, y: 0, width: 1, height: 2 },
  landing: Area { x: -2, y: 0, width: 3, height: 2 },
  folded: Area { x: -2, y: 0, width: 3, height: 2 },
}

expect Motion(Crease { fold: Fold { edge: :top, depth: 1 }, width: 2, height: 4 }) == Motion {
  hinge: 1,
  flap: Area { x: 0, y: 0, width: 2, height: 1 },
  rest: Area { x: 0, y: 1, width: 2, height: 3 },
  landing: Area { x: 0, y: 1, width: 2, height: 1 },
  folded: Area { x: 0, y: 1, width: 2, height: 3 },
}
