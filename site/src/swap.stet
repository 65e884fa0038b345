// Swaps one level of a sequence for another like it.
import ./library { Entry, Library }
import ./roles { known_at, role_at, role_of }
import ./sequence { Sequence, rank }
import ./symmetry { turn_between }
import ./trick_set { TrickSet }
import ./tricks { Trick }

// Puts the next stand-in at this position. Returns none if there isn't one among `shown`, which
// may be in any order.
pub fn swap(
  sequence: Sequence,
  at: Size,
  ticked: TrickSet,
  shown: [Entry],
  library: Library,
) -> Sequence? {
  require at < sequence.entries.size

  present = sequence.entries[at]
  known = known_at(sequence.entries, ticked, at)
  stand_ins =
    shown.filter(entry => are_alike(entry, present, known) and not sequence.has(entry.level()))
  var swapped = copy sequence
  swapped.replace(at, try next_after(present, stand_ins, library))
  swapped
}

fn are_alike(a: Entry, b: Entry, known: TrickSet) -> Bool {
  (some(first), some(second)) = (a.profile, b.profile) else return false
  first.fold_count() == second.fold_count()
    and Trick.all.all(
      trick => (first.need(trick) == :required) == (second.need(trick) == :required)
    )
    and role_of(a, known) == role_of(b, known)
}

// The first that comes after the present level, or the first of all if none does.
fn next_after(present: Entry, stand_ins: [Entry], library: Library) -> Entry? {
  start = order_of(present, library)
  stand_ins.min_by(entry => {
    order = order_of(entry, library)
    (order <= start, order.0, order.1)
  })
}

// Difficulty, and then order of delivery, in which a level that's not in the library is last.
fn order_of(entry: Entry, library: Library) -> (Int, Int) {
  delivered =
    library.entries.find_where(other => turn_between(other.level(), entry.level()) is not none)
  (rank(entry), delivered else library.entries.size)
}
