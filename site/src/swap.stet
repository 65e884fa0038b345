// Swaps one level of a sequence for another like it.
import ./library { Entry, Library }
import ./roles { known_at, role_at, role_of }
import ./sequence { Sequence, rank }
import ./symmetry { are_duplicates, are_twins }
import ./trick_set { TrickSet, equal_sets_have_the_same_tricks }
import ./tricks { Trick }

part proofs/swap

// Whether `after` is `before` with a stand-in at this position. No Sequence has a level twice, so
// one that's gathered at another place is ruled out too.
spec fn is_swap(
  before: Sequence,
  after: Sequence,
  at: Size,
  ticked: TrickSet,
  shown: [Entry],
) -> Bool {
  at < before.entries.size
    and differ_only_at(before.entries, after.entries, at)
    and shown.has(after.entries[at])
    and not are_twins(before.entries[at].level(), after.entries[at].level())
    and have_same_demands(before.entries[at], after.entries[at])
    and role_at(after.entries, ticked, at) == role_at(before.entries, ticked, at)
}

spec fn differ_only_at(a: [Entry], b: [Entry], at: Size) -> Bool {
  a.size == b.size and every i in 0..a.size { i == at or a[i] == b[i] }
}

// Both are solved, take the same number of folds, and require exactly the same tricks.
spec fn have_same_demands(a: Entry, b: Entry) -> Bool {
  a.profile is some(first)
    and b.profile is some(second)
    and first.fold_count() == second.fold_count()
    and every trick: Trick {
      (first.need(trick) == :required) == (second.need(trick) == :required)
    }
}

// It's easier, or it's as difficult and the library gets to its sheet without passing the other's.
spec fn comes_before(a: Entry, b: Entry, library: Library) -> Bool {
  rank(a) < rank(b)
    or (rank(a) == rank(b) and any own in 0..library.entries.size {
      are_twins(library.entries[own].level(), a.level())
        and every i in 0..=own { not are_twins(library.entries[i].level(), b.level()) }
    })
}

// Whether `a` is reached before `b`, going on from `start` and then round from the first.
spec fn is_sooner(a: Entry, b: Entry, start: Entry, library: Library) -> Bool {
  match (comes_before(start, a, library), comes_before(start, b, library)) {
    (true, false) => true
    (false, true) => false
    else => comes_before(a, b, library)
  }
}

// Puts the next stand-in at this position. Returns none if there isn't one among `shown`, which
// may be in any order.
pub fn swap(
  sequence: Sequence,
  at: Size,
  ticked: TrickSet,
  shown: [Entry],
  library: Library,
) -> Sequence? {
  require at < sequence.entries.size
  claim if result is some(swapped) { is_swap(sequence, swapped, at, ticked, shown) }

  // No lesson is lost, and no later level becomes too soon.
  claim if result is some(swapped) {
    every i in 0..sequence.entries.size {
      role_at(swapped.entries, ticked, i) == role_at(sequence.entries, ticked, i)
    }
  }

  // If any level shown could take its place then one does, and no other's turn came sooner.
  claim every other: Sequence {
    if is_swap(sequence, other, at, ticked, shown) {
      result is some(swapped)
        and not is_sooner(other.entries[at], swapped.entries[at], sequence.entries[at], library)
    }
  }

  present = sequence.entries[at]
  known = known_at(sequence.entries, ticked, at)
  stand_ins =
    shown.filter(entry => are_alike(entry, present, known) and not sequence.has(entry.level()))
  prove every other: Sequence {
    if is_swap(sequence, other, at, ticked, shown) { stand_ins.has(other.entries[at]) }
  }

  var swapped = copy sequence
  swapped.replace(at, try next_after(present, stand_ins, library))
  proof roles_are_kept(sequence.entries, swapped.entries, at, ticked)
  swapped
}

fn are_alike(a: Entry, b: Entry, known: TrickSet) -> Bool {
  claim result == (have_same_demands(b, a) and role_of(a, known) == role_of(b, known))

  (some(first), some(second)) = (a.profile, b.profile) else return false
  proof equal_sets_have_the_same_tricks(first.required, second.required)
  first.fold_count() == second.fold_count()
    and first.required == second.required
    and role_of(a, known) == role_of(b, known)
}

// The first that comes after the present level, or the first of all if none does.
fn next_after(present: Entry, stand_ins: [Entry], library: Library) -> Entry? {
  claim (result is none) == stand_ins.is_empty()
  claim if result is some(next) {
    stand_ins.has(next)
      and every other in stand_ins { not is_sooner(other, next, present, library) }
  }

  prove every a: Entry {
    every b: Entry {
      comes_before(a, b, library) == (order_of(a, library) < order_of(b, library))
    }
  } by {
    order_is_as_defined(a, b, library)
  }

  start = order_of(present, library)
  stand_ins.min_by(entry => {
    order = order_of(entry, library)
    (order <= start, order.0, order.1)
  })
}

// Difficulty, and then order of delivery, in which a level that's not in the library is last.
fn order_of(entry: Entry, library: Library) -> (Int, Int) {
  delivered = library.entries.find_where(other => are_duplicates(other.level(), entry.level()))
  (rank(entry), delivered else library.entries.size)
}
