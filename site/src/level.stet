// A level is a flat sheet of squares, with pairs of matching ink marks on it.

pub const max_side = 6

pub type Side = Int where 1 <= it <= max_side
pub type Coordinate = Int where 0 <= it < max_side

// A square, counted from the top left corner.
pub data Spot { x: Coordinate, y: Coordinate }

// Each ink has a shape of its own, which looks the same when it's turned or mirrored.
pub table Ink | letter: Char | plural: Str {
  ring        | 'a'          | "rings"
  diamond     | 'b'          | "diamonds"
  clover      | 'c'          | "clovers"
  cross       | 'd'          | "crosses"
}

pub const max_pairs = 4

// The two marks of one ink. They're kept in reading order, so that `==` on pairs, levels and drafts
// goes only by what's drawn.
pub type Pair { pub readonly ink: Ink, pub readonly first: Spot, pub readonly second: Spot }
  claim not @second.is_before(@first)

pub fn Pair.new(ink: Ink, a: Spot, b: Spot) -> Pair {
  if b.is_before(a) { Pair { ink, first: b, second: a } } else { Pair { ink, first: a, second: b } }
}

pub data Level { width: Side, height: Side, pairs: List<Pair> }
  where 1 <= pairs.size <= max_pairs and every pair in pairs {
    pair.first.is_within(width, height) and pair.second.is_within(width, height)
  }

// A level as the studio delivered it, under its name. Two drafts are the same level if they're
// `==`, which takes both the name and the sheet.
pub data Draft { name: Text, level: Level }

pub fn Spot.is_within(self, width: Side, height: Side) -> Bool { @x < width and @y < height }

fn Spot.is_before(self, other: Spot) -> Bool { (@y, @x) < (other.y, other.x) }

pub fn Level.pair_at(self, spot: Spot) -> Pair? {
  @pairs.first_where(pair => pair.first == spot or pair.second == spot)
}

pub fn Level.ink_at(self, spot: Spot) -> Ink? { @pair_at(spot)?.ink }

// The squares of a sheet, in reading order.
pub fn all_spots(width: Side, height: Side) -> List<Spot> {
  List.filled_by(width * height, at => Spot { x: at % width, y: at / width })
}

pub fn Level.mirrored(self) -> Level {
  pairs = @pairs.map(pair => pair.moved(spot => Spot { x: @width - 1 - spot.x, y: spot.y }))
  Level { width: @width, height: @height, pairs }
}

pub fn Level.turned_right(self) -> Level {
  pairs = @pairs.map(pair => pair.moved(spot => Spot { x: @height - 1 - spot.y, y: spot.x }))
  Level { width: @height, height: @width, pairs }
}

// The four rotations of the level, each followed by its mirror image.
pub fn Level.orientations(self) -> List<Level> {
  var found = List<Level>(), level = copy self
  for _ in 0..4 {
    found += [copy level, level.mirrored()]
    level = level.turned_right()
  }

  found
}

fn Pair.moved(self, move: fn(Spot) -> Spot) -> Pair { Pair(@ink, move(@first), move(@second)) }
