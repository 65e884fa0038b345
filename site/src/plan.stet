// Plans a sequence that leads up to one trick, and brings in one trick at a time.
import ./library { Entry }
import ./roles { known_at, role_at, role_of }
import ./sequence { Sequence, are_different, max_length, rank }
import ./solver { max_limit }
import ./trick_set { TrickSet }
import ./tricks { Trick }

// It has no level that's too soon, never falls in difficulty, and teaches the goal.
spec fn teaches_gently(run: [Entry], ticked: TrickSet, goal: Trick) -> Bool {
  is_rising(run)
    and (every at in 0..run.size { role_at(run, ticked, at) != :too_soon })
    and any at in 0..run.size { role_at(run, ticked, at) == :teaches(goal) }
}

spec fn is_rising(run: [Entry]) -> Bool {
  every at in 1..run.size { rank(run[at - 1]) <= rank(run[at]) }
}

// `shown` is in the order of delivery. Returns none if the goal can't be taught from it.
pub fn plan(shown: [Entry], ticked: TrickSet, goal: Trick) -> Sequence? {
  // Duplicates would be passed over, but a library has none.
  claim if are_different(shown) and result is some(sequence) {
    teaches_gently(sequence.entries, ticked, goal)
      and every entry in sequence.entries { shown.has(entry) }
  }

  claim result is not none or every run: List<Entry> {
    if run.all(entry => shown.has(entry)) { not teaches_gently(run, ticked, goal) }
  }

  // The sort is stable, so the first level that will do is always the one to prefer.
  levels = shown.sorted_by(rank)
  lessons = try best_lessons(levels, ticked, 0, goal)
  Sequence.of(with_practice(levels, lessons, ticked, goal))
}

// Tries every order in which the tricks could be taught, which is at most 326. Within one order,
// taking the easiest lesson at each step rules out no later one, so no other has to be tried.
fn best_lessons(levels: [Entry], known: TrickSet, least: Int, goal: Trick) -> List<Entry>? {
  var runs = List<List<Entry>>()
  for trick in Trick.all {
    if known.has(trick) { continue }
    lesson = levels.first_where(
      entry => rank(entry) >= least and role_of(entry, known) == :teaches(trick)
    ) else continue
    if trick == goal { return [lesson] }
    rest = best_lessons(levels, known.plus(trick), rank(lesson), goal) else continue
    runs.push([lesson] + rest)
  }

  runs.min_by(run => (run.size, run.reversed().filter_map(lesson => levels.find(lesson))))
}

fn with_practice(levels: [Entry], lessons: [Entry], ticked: TrickSet, goal: Trick) -> List<Entry> {
  known = known_at(lessons, ticked, lessons.size)
  least = rank(lessons[lessons.size - 1])
  var run: List<Entry> = lessons
  for fold_count in 1..max_limit + 1 {
    practice: read Entry? = levels.first_where(entry => {
      entry.profile is some(profile)
        and profile.fold_count() == fold_count
        and profile.need(goal) == :required
        and role_of(entry, known) == :practice
        and rank(entry) >= least
        and not run.has(entry)
    })

    if practice is some(entry) and run.size < max_length { run.push(entry) }
  }

  run
}
