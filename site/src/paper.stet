// The folded sheet with every one of its layers, which is what the page draws. It shares no
// geometry with Packet, so that the tests can hold each to the other.
import ./fold { Fold }
import ./level { Level, Pair, Side, Spot, all_spots }

// One square of paper. Its home is where it lay on the flat sheet.
pub data Leaf { home: Spot, is_face_down: Bool = false }

pub type Paper {
  pub readonly width: Side,
  pub readonly height: Side,
  // Each stack is listed from the table upward.
  stacks: Map<Spot, List<Leaf>>,
}

pub fn Paper.flat(width: Side, height: Side) -> Paper {
  var stacks = Map<Spot, List<Leaf>>()
  for home in all_spots(width, height) { stacks[home] = [Leaf { home }] }
  Paper { width, height, stacks }
}

pub fn Paper.folded(level: Level, folds: [Fold]) -> Paper {
  var paper = Paper.flat(level.width, level.height)
  for fold in folds { paper = paper.after(fold) }
  paper
}

pub fn Paper.stack(self, spot: Spot) -> [Leaf] { @stacks.get(spot) else panic("off the paper") }

pub fn Paper.top(self, spot: Spot) -> Leaf { @stack(spot).last() else panic("an empty stack") }

pub fn Paper.after(self, fold: Fold) -> Paper {
  require fold.fits(@width, @height)

  is_sideways = fold.edge.is_sideways
  span = fold.span(@width, @height)
  line = if fold.edge.is_far { span - fold.depth } else { fold.depth }
  new_span = max(line, span - line)
  origin = if fold.edge.is_far { line - new_span } else { line }

  var stacks = Map<Spot, List<Leaf>>()
  for spot, leaves in @stacks {
    along = if is_sideways { spot.x } else { spot.y }
    is_lifted = (along >= line) == fold.edge.is_far
    moved = (if is_lifted { 2 * line - 1 - along } else { along }) - origin
    target = if is_sideways { Spot { ..spot, x: moved } } else { Spot { ..spot, y: moved } }
    edit stack = stacks.get_or_insert(target, [])
    stack = if is_lifted { stack + turned_over(leaves) } else { leaves + stack }
  }

  if is_sideways {
    Paper { width: new_span, height: @height, stacks }
  } else {
    Paper { width: @width, height: new_span, stacks }
  }
}

fn turned_over(leaves: [Leaf]) -> List<Leaf> {
  leaves.reversed().map(leaf => Leaf { ..leaf, is_face_down: not leaf.is_face_down })
}

// The homes of each two squares that lie against each other.
pub fn Paper.contacts(self) -> List<(Spot, Spot)> {
  var contacts = List<(Spot, Spot)>()
  for _, leaves in @stacks {
    for i in 1..leaves.size { contacts.push((leaves[i - 1].home, leaves[i].home)) }
  }

  contacts
}

pub fn Paper.joins(self, pair: Pair) -> Bool {
  contacts = @contacts()
  contacts.has((pair.first, pair.second)) or contacts.has((pair.second, pair.first))
}
