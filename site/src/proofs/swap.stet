part of swap

proof fn order_is_as_defined(a: Entry, b: Entry, library: Library) {
  claim comes_before(a, b, library) == (order_of(a, library) < order_of(b, library))
}

// The player learns the same from both runs, so long as the place where they differ keeps its role.
proof fn known_is_kept(before: [Entry], after: [Entry], at: Size, ticked: TrickSet, place: Size) {
  require at < before.size and place <= before.size and differ_only_at(before, after, at)
  require place <= at
    or role_of(after[at], known_at(before, ticked, at)) == role_at(before, ticked, at)
  claim known_at(after, ticked, place) == known_at(before, ticked, place)

  if place > 0 { known_is_kept(before, after, at, ticked, place - 1) }
}

proof fn roles_are_kept(before: [Entry], after: [Entry], at: Size, ticked: TrickSet) {
  require at < before.size and differ_only_at(before, after, at)
  require role_of(after[at], known_at(before, ticked, at)) == role_at(before, ticked, at)
  claim every i in 0..before.size { role_at(after, ticked, i) == role_at(before, ticked, i) }

  prove every i in 0..before.size { role_at(after, ticked, i) == role_at(before, ticked, i) } by {
    known_is_kept(before, after, at, ticked, i)
  }
}
