import ./helpers { moves, sheet }

fn solved(rows: Str) -> Profile { Profile.of(sheet(rows), 4) else panic("unsolved") }

test "a trick that only some shortest solutions use is optional" {
  // The solutions are left 1 and right 2.
  profile = solved("aa.")
  expect profile.need(:overhang) == :optional
  expect profile.need(:double) == :unused
  expect solved("abba").need(:double) == :required
}

test "an unsolved level has no profile, and so requires nothing" {
  expect Profile.of(sheet("ab/ba"), 5) is none
}

test "an opening is counted once, however many solutions begin with it" {
  // Either pair can meet first, from either side of its crease.
  profile = solved("aabb")
  expect profile.solutions.size > profile.good_openings.size
  expect profile.good_openings == moves("left 1, right 1, left 3, right 3")
  expect (profile.fold_count(), profile.opening_count) == (2, 6)
  expect profile.difficulty == 233
}

test "each solution has its own tricks" {
  expect solved("aab/b..").tricks.map(used => used.list())
    == [[:tuck, :hold_back, :roll], [:cover_up, :tuck, :hold_back]]
}
