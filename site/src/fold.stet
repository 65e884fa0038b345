// The one move of the puzzle, and where it takes each square.
import ./level { Coordinate, Side, Spot, max_side }

pub table Edge | is_sideways: Bool | is_far: Bool {
  left         | true              | false
  right        | true              | true
  top          | false             | false
  bottom       | false             | true
}

pub type Depth = Int where 1 <= it < max_side

// Lifts every layer of the `depth` columns or rows at one edge, which are the flap, and lays them
// over the rest. A flap that's longer than the rest hangs over its far end.
pub data Fold { edge: Edge, depth: Depth }

// The width or the height, whichever this fold shortens.
pub fn Fold.span(self, width: Side, height: Side) -> Side {
  if @edge.is_sideways { width } else { height }
}

// A fold is legal if its crease is inside the paper.
pub fn Fold.fits(self, width: Side, height: Side) -> Bool { @depth < @span(width, height) }

// The narrowest flaps come first, so that the first solution that's found is a natural one.
pub fn legal_folds(width: Side, height: Side) -> List<Fold> {
  claim every fold: Fold { result.has(fold) == fold.fits(width, height) }
  claim result.all_distinct(fold => fold)
  claim result.size == 2 * (width - 1) + 2 * (height - 1)

  var folds = List<Fold>()
  for depth in 1..max_side {
    invariant folds.size == 2 * (min(depth, width) - 1) + 2 * (min(depth, height) - 1)

    if depth < width {
      folds += [Fold { edge: :left, depth }, Fold { edge: :right, depth }]
    }

    if depth < height {
      folds += [Fold { edge: :top, depth }, Fold { edge: :bottom, depth }]
    }
  }

  folds
}

// A fold, on paper of a size that it fits.
pub data Crease { fold: Fold, width: Side, height: Side } where fold.fits(width, height)

pub fn Crease.span(self) -> Side { @fold.span(@width, @height) }

// How many columns or rows stay on the table.
pub fn Crease.rest(self) -> Side { @span() - @fold.depth }

pub fn Crease.new_span(self) -> Side { max(@fold.depth, @rest()) }

pub fn Crease.new_width(self) -> Side {
  if @fold.edge.is_sideways { @new_span() } else { @width }
}

pub fn Crease.new_height(self) -> Side {
  if @fold.edge.is_sideways { @height } else { @new_span() }
}

fn Crease.distance_from_edge(self, spot: Spot) -> Int {
  along = if @fold.edge.is_sideways { spot.x } else { spot.y }
  if @fold.edge.is_far { @span() - 1 - along } else { along }
}

pub fn Crease.lifts(self, spot: Spot) -> Bool { @distance_from_edge(spot) < @fold.depth }

// The number of whole squares between this one and the crease, which a fold never changes.
fn Crease.distance(self, spot: Spot) -> Int {
  from_edge = @distance_from_edge(spot)
  if @lifts(spot) { @fold.depth - 1 - from_edge } else { from_edge - @fold.depth }
}

// Whether this square ends up face to face with one from the other side of the crease.
pub fn Crease.presses(self, spot: Spot) -> Bool { @distance(spot) < min(@fold.depth, @rest()) }

// Where a square is afterward, counted from the folded paper's own corner.
pub fn Crease.landing(self, spot: Spot) -> Spot {
  require spot.is_within(@width, @height)
  claim result.is_within(@new_width(), @new_height())

  distance = @distance(spot)
  along: Coordinate = if @fold.edge.is_far { @new_span() - 1 - distance } else { distance }
  if @fold.edge.is_sideways { Spot { x: along, y: spot.y } } else { Spot { x: spot.x, y: along } }
}
