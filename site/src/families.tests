import ./helpers { scattered, sheet }
import ./level { Ink, Level, Pair, Side, all_spots }
import ./notation { write_rows }
import ./profile { Profile }
import ./sample { sample_batch }
import ./tricks { Trick }

fn grouped(sheets: [Str]) -> List<Family> {
  families(sheets.map(rows => Draft { name: rows, level: sheet(rows) }))
}

test "all eight orientations are one family, and each is named for its turn" {
  [family] = grouped([
    "aab/..b", "aab/..b", ".a/.a/bb", "b../baa", "bb/a./a.", "baa/b..", "..b/aab", "a./a./bb",
    "bb/.a/.a",
  ]) else panic("not one family")
  expect family.twins.map(twin => twin.turn) == [
    :same, :clockwise, :half, :counterclockwise, :mirror, :upside_down, :diagonal, :antidiagonal,
  ]
  expect family.twins.map(twin => twin.turn.label) == [
    "an exact copy", "turned right", "turned halfway", "turned left", "mirrored sideways",
    "mirrored top to bottom", "mirrored diagonally", "mirrored diagonally",
  ]
}

test "a shift, a wider sheet, other inks or another pair makes a different level" {
  expect grouped(["aa..", ".aa.", "aa...", "bb..", "aabb"]).size == 5
}

expect grouped([]).is_empty()

fn all_pairs(ink: Ink, width: Side, height: Side) -> List<Pair> {
  spots = all_spots(width, height)
  var pairs = List<Pair>()
  for i, first in spots {
    pairs += spots[i + 1..].map(second => Pair(ink, first, second))
  }

  pairs
}

// Every sheet of this size that has a pair of rings, with or without a pair of diamonds.
fn all_sheets(width: Side, height: Side) -> List<Level> {
  var sheets = List<Level>()
  for rings in all_pairs(:ring, width, height) {
    plain = Level { width, height, pairs: [rings] }
    for diamonds in all_pairs(:diamond, width, height) {
      if plain.ink_at(diamonds.first) is none and plain.ink_at(diamonds.second) is none {
        sheets.push(Level { width, height, pairs: [rings, diamonds] })
      }
    }

    sheets.push(plain)
  }

  sheets
}

fn spellings(level: Level) -> List<List<Text>> { level.orientations().map(write_rows).sorted() }

test "small sheets are folded together only if one can be turned to read as the other" {
  (width, height) = each((2, 3), (3, 3))
  sheets = all_sheets(width, height) + all_sheets(height, width)
  found = families(sheets.map(level => Draft { name: "", level }))
  expect found.size == Set.of(sheets.map(spellings)).size
  for family in found {
    for twin in family.twins {
      expect spellings(twin.draft.level) == spellings(family.original.level)
    }
  }
}

fn labels(level: Level) -> Text {
  profile = Profile.of(level, 4) else return "unsolved"
  needs = Trick.all.map(trick => profile.need(trick).name).join(" ")
  "{profile.difficulty} {profile.solutions.size} {profile.good_openings.size} {needs}"
}

test "a family's labels are true of all its members" (seed: u32) {
  level = scattered(seed, largest_side: 4)
  turned = level.orientations()
  expect families(turned.map(other => Draft { name: "", level: other })).size == 1
  expect Set.of(turned.map(labels)).size == 1
}

// Most scattered levels are unsolved or easy, and these aren't.
test "each of the sample's duplicates has its original's labels" {
  for family in families(sample_batch) {
    for twin in family.twins {
      expect labels(twin.draft.level) == labels(family.original.level)
    }
  }
}
