// Ways to make levels and folds, which several files' tests share.
import random
import ./fold { Edge, Fold }
import ./level { Draft, Ink, Level, Pair, all_spots }
import ./library { Entry, Library }
import ./notation { read_drafts }
import ./solver { Limit }
import ./tricks { Trick }

pub fn drafts_of(text: Str) -> List<Draft> {
  read_drafts(text) catch mistake { panic("{mistake.reason}") }
}

pub fn library_of(text: Str, limit: Limit = 4) -> Library { Library(drafts_of(text), limit) }

pub fn names(entries: [Entry]) -> List<Text> { entries.map(entry => "{entry.name()}") }

// Reads rows that are joined by slashes, as in "a.b/b.a".
pub fn sheet(rows: Str) -> Level { drafts_of("Test\n{rows.replace("/", "\n")}")[0].level }

// A level of at least two squares, whose size and marks are chosen by the seed.
pub fn scattered(seed: u32, largest_side: Int = 6) -> Level {
  var rng = random.new(seed)
  width = 1 + rng.below(largest_side)
  height = max(1 + rng.below(largest_side), 3 - width)
  var spots = all_spots(width, height)
  rng.shuffle(edit spots)
  count = 1 + rng.below(min(spots.size / 2, 1 + rng.below(4)))
  pairs = List.filled_by(count, i => Pair(Ink.all[i], spots[2 * i], spots[2 * i + 1]))
  Level { width, height, pairs }
}

// Reads folds such as "left 2, top 1".
pub fn moves(text: Str) -> List<Fold> {
  text.split(',').list().map(part => {
    (edge, some(depth)) = part.trim().cut(' ') else panic("a fold is an edge and a depth")
    Fold {
      edge: Edge.from_name(edge) else panic("no such edge"),
      depth: depth.to_int() else panic("not a number"),
    }
  })
}

// For a player who knows no trick:
// - Ends is Practice. Half and Fan teach Double, Stack teaches Cover-up, and Gap teaches Tuck.
// - Step, Coil and Sleeve each require two tricks, so they're too soon until one has been taught.
// - Fork requires nothing, but each of its solutions uses some trick, so it's too soon as well.
// - Checkers is unsolved, and no level requires Overhang.
pub const levels_of_each_role: Text = [
  "Half/abba",
  "Ends/aabb",
  "Fan/abbacc",
  "Fork/..b/aab/...",
  "Step/abb/acc",
  "Stack/aabbcc",
  "Coil/abab",
  "Gap/.a/../a.",
  "Sleeve/aab/b..",
  "Checkers/ab/ba",
].join("\n\n").replace("/", "\n")

// The levels on each line take as many folds and require the same tricks, and are easiest first.
// - Square, Half, Trio and Wide take 1, and require Double. Half and Trio are equally difficult.
// - Ends, Apart and Fork take 2, and require nothing. Only Fork is too soon at first.
// - Fan and Tall take 2, and require Double.
// - Step and Stair take 2, and require Cover-up and Double.
// - Checkers is unsolved.
pub const levels_with_stand_ins: Text = [
  "Half/abba",
  "Wide/abba..",
  "Square/ba/ba",
  "Trio/abc/abc",
  "Ends/aabb",
  "Apart/aa.bb",
  "Fork/..b/aab/...",
  "Fan/abbacc",
  "Tall/ab/../ab",
  "Step/abb/acc",
  "Stair/a.bb/a.cc",
  "Checkers/ab/ba",
].join("\n\n").replace("/", "\n")

// Each of the first six needs the trick that the one before teaches, and the sixth teaches
// Overhang. The last three practice that, in 3, 4 and 5 folds.
pub const long_course: Text = [
  "Double/ba/ba",
  "Cover/caa/cbb",
  "Tucked/.a/cc/b./ba",
  "Rolled/a/b/a/b",
  "Held/aba/cbc",
  "Hung/.c/bb/dd/aa/.c",
  "Three/...../...../abb../...../a....",
  "Four/bba/..c/a.c",
  "Five/cc.b/.da./..a./..../.db.",
].join("\n\n").replace("/", "\n")

// Each number below 64 stands for a different choice of tricks.
pub fn tricks_numbered(number: Int) -> List<Trick> {
  Trick.all.filter(trick => number / Int(2).pow(Int(trick)) % 2 == 1)
}
