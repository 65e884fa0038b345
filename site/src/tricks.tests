import ./helpers { moves, sheet }

fn used(rows: Str, folds: Str) -> List<Trick> {
  Trick.all.filter(trick => uses(sheet(rows), moves(folds), trick))
}

test "folding exactly in half uses no trick" { expect used("a..a", "left 2") == [] }

test "a cover-up lands on a match, and carrying one or falling short of it doesn't count" {
  expect used("aa..", "left 1, right 2") == [:cover_up, :overhang]
  expect used("aa..", "left 1, right 1") == []
  expect used("aa..", "left 1, left 1") == [:roll]
}

test "a tuck hides a waiting mark, under a flap or by turning it over" {
  expect used(".a.a", "left 1") == [:tuck]
  expect used("a.a.", "right 1") == [:tuck]
  expect used("a.a.", "left 1") == []
  expect used("a...a", "left 1, left 3") == [:tuck, :overhang, :hold_back, :roll]
}

test "a double is two matches in one fold" {
  expect used("abba", "left 2") == [:double]
  expect used("aabb", "left 1, right 1") == []
}

test "holding back needs a match to be on offer" {
  expect used("a..a", "left 1") == [:hold_back]
  expect used("a...a", "left 1") == []
}

test "a roll's folds come one straight after the other" {
  expect not used("a.../...a", "left 1, top 1, left 1").has(:roll)
}
