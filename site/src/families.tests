import ./helpers { scattered, sheet }
import ./level { Level }
import ./profile { Profile }
import ./tricks { Trick }

fn grouped(sheets: [Str]) -> List<Family> {
  families(sheets.map(rows => Draft { name: rows, level: sheet(rows) }))
}

test "all eight orientations are one family, and each is named for its turn" {
  [family] = grouped([
    "aab/..b", "aab/..b", ".a/.a/bb", "b../baa", "bb/a./a.", "baa/b..", "..b/aab", "a./a./bb",
    "bb/.a/.a",
  ]) else panic("not one family")
  expect family.twins.map(twin => twin.turn) == [
    :same, :clockwise, :half, :counterclockwise, :mirror, :upside_down, :diagonal, :antidiagonal,
  ]
}

test "a shift, a wider sheet, other inks or another pair makes a different level" {
  expect grouped(["aa..", ".aa.", "aa...", "bb..", "aabb"]).size == 5
}

expect grouped([]).is_empty()

fn labels(level: Level) -> Text {
  profile = Profile.of(level, 4) else return "unsolved"
  needs = Trick.all.map(trick => profile.need(trick).name).join(" ")
  "{profile.difficulty} {profile.solutions.size} {profile.good_openings.size} {needs}"
}

test "a family's labels are true of all its members" (seed: u32) {
  level = scattered(seed, largest_side: 4)
  turned = level.orientations()
  expect families(turned.map(other => Draft { name: "", level: other })).size == 1
  expect Set.of(turned.map(labels)).size == 1
}
