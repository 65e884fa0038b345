// When two levels are the same but for a rotation or a reflection.
import ./level { Level, Pair, Spot }

// The eight ways to lay a sheet down. Each may swap the axes, and then reverse either of them.
pub table Turn     | swaps: Bool | flips_x: Bool | flips_y: Bool | label: Str {
  same             | false       | false         | false         | "an exact copy"
  clockwise        | true        | true          | false         | "turned right"
  half             | false       | true          | true          | "turned halfway"
  counterclockwise | true        | false         | true          | "turned left"
  mirror           | false       | true          | false         | "mirrored sideways"
  upside_down      | false       | false         | true          | "mirrored top to bottom"
  diagonal         | true        | false         | false         | "mirrored diagonally"
  antidiagonal     | true        | true          | true          | "mirrored diagonally"
}

// Whether this turn takes the square `from` to the square `to` of the turned level.
fn Turn.moves(self, from: Spot, to: Spot, turned: Level) -> Bool {
  (x, y) = if @swaps { (from.y, from.x) } else { (from.x, from.y) }
  to.x == (if @flips_x { turned.width - 1 - x } else { x })
    and to.y == (if @flips_y { turned.height - 1 - y } else { y })
}

fn Turn.carries(self, from: Pair, to: Pair, turned: Level) -> Bool {
  in_order = @moves(from.first, to.first, turned) and @moves(from.second, to.second, turned)
  crossed = @moves(from.first, to.second, turned) and @moves(from.second, to.first, turned)
  from.ink == to.ink and (in_order or crossed)
}

pub fn Turn.makes(self, level: Level, turned: Level) -> Bool {
  size = if @swaps { (level.height, level.width) } else { (level.width, level.height) }
  size == (turned.width, turned.height)
    and level.pairs.all(from => turned.pairs.any(to => @carries(from, to, turned)))
    and turned.pairs.all(to => level.pairs.any(from => @carries(from, to, turned)))
}

pub spec fn are_twins(a: Level, b: Level) -> Bool {
  any turn: Turn { turn.makes(a, b) }
}

pub fn turn_between(level: Level, turned: Level) -> Turn? {
  claim (result is none) == not are_twins(level, turned)
  claim if result is some(turn) { turn.makes(level, turned) }

  Turn.all.first_where(turn => turn.makes(level, turned))
}

// Whether they're one sheet, in any orientation. Claims use `are_twins`, which code can't call.
pub fn are_duplicates(a: Level, b: Level) -> Bool {
  claim result == are_twins(a, b)

  turn_between(a, b) is not none
}

pub proof fn twins_are_mutual(a: Level, b: Level) {
  require are_twins(a, b)
  claim are_twins(b, a)

  prove every turn: Turn {
    if turn.makes(a, b) { undone(turn).makes(b, a) }
  }
}

// With the next lemma, this makes a level the twin of whatever quarter turns and mirrorings make of
// it. Those two are written in level.stet, without the table above.
pub proof fn turning_makes_a_twin(level: Level) {
  claim are_twins(level, level.turned_right())
  claim are_twins(level, level.mirrored())
}

pub proof fn twins_of_twins_are_twins(a: Level, b: Level, c: Level) {
  require are_twins(a, b) and are_twins(b, c)
  claim are_twins(a, c)

  if turn_between(a, b) is some(first) and turn_between(b, c) is some(second) {
    turns_combine(first, second, a, b, c)
  }
}

proof fn turns_combine(first: Turn, second: Turn, a: Level, b: Level, c: Level) {
  require first.makes(a, b) and second.makes(b, c)
  claim combined(first, second).makes(a, c)

  prove every from in a.pairs {
    every via in b.pairs {
      every to in c.pairs {
        if first.carries(from, via, b) and second.carries(via, to, c) {
          combined(first, second).carries(from, to, c)
        }
      }
    }
  }
}

// The one turn that does what `first` and then `second` do.
spec fn combined(first: Turn, second: Turn) -> Turn {
  (flips_x, flips_y) = if second.swaps {
    (first.flips_y, first.flips_x)
  } else {
    (first.flips_x, first.flips_y)
  }

  match (first.swaps != second.swaps, flips_x != second.flips_x, flips_y != second.flips_y) {
    (false, false, false) => :same
    (true, true, false) => :clockwise
    (false, true, true) => :half
    (true, false, true) => :counterclockwise
    (false, true, false) => :mirror
    (false, false, true) => :upside_down
    (true, false, false) => :diagonal
    (true, true, true) => :antidiagonal
  }
}

spec fn undone(turn: Turn) -> Turn {
  match turn {
    :clockwise => :counterclockwise
    :counterclockwise => :clockwise
    else => turn
  }
}
