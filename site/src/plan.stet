// Plans a sequence that leads up to one trick, and brings in one trick at a time.
import ./library { Entry }
import ./roles {
  known_at, known_is_ticked_or_taught, learn, lesson_becomes_practice, lesson_is_new, role_at,
  role_of,
}
import ./sequence { Sequence, are_different, max_length, rank }
import ./solver { max_limit }
import ./trick_set { TrickSet }
import ./tricks { Trick }

part proofs/plan

// It has no level that's too soon, never falls in difficulty, and teaches the goal.
spec fn teaches_gently(run: [Entry], ticked: TrickSet, goal: Trick) -> Bool {
  is_rising(run)
    and (every at in 0..run.size { role_at(run, ticked, at) != :too_soon })
    and any at in 0..run.size { role_at(run, ticked, at) == :teaches(goal) }
}

spec fn is_rising(run: [Entry]) -> Bool {
  every later in 0..run.size {
    every earlier in 0..later { rank(run[earlier]) <= rank(run[later]) }
  }
}

// `shown` is in the order of delivery. Returns none if the goal can't be taught from it.
pub fn plan(shown: [Entry], ticked: TrickSet, goal: Trick) -> Sequence? {
  // Duplicates would be passed over, but a library has none.
  claim if are_different(shown) and result is some(sequence) {
    teaches_gently(sequence.entries, ticked, goal)
      and every entry in sequence.entries { shown.has(entry) }
  }

  claim result is not none or every run: List<Entry> {
    if run.all(entry => shown.has(entry)) { not teaches_gently(run, ticked, goal) }
  }

  // No other such sequence gets to the goal in fewer levels.
  claim if are_different(shown) and result is some(sequence) {
    any own in 0..sequence.entries.size {
      role_at(sequence.entries, ticked, own) == :teaches(goal) and every run: List<Entry> {
        if run.all(entry => shown.has(entry)) and teaches_gently(run, ticked, goal) {
          own < run.size
        }
      }
    }
  }

  // The sort is stable, so the first level that will do is always the one to prefer.
  levels = shown.sorted_by(rank)
  prove every run: List<Entry> {
    if run.all(entry => shown.has(entry)) and teaches_gently(run, ticked, goal) {
      can_teach(levels, ticked, 0, goal, run.size)
    }
  } by {
    gentle_run_has_lessons(levels, run, ticked, goal)
  }

  lessons = try best_lessons(levels, ticked, 0, goal)
  proof lessons_are_few_and_distinct(lessons, ticked, goal)
  planned = with_practice(levels, lessons, ticked, goal)
  proof practice_keeps_it_gentle(planned, lessons, ticked, goal)
  prove if are_different(shown) { are_different(planned) }

  Sequence.of(planned)
}

// Tries every order in which the tricks could be taught, which is at most 326. Within one order,
// taking the easiest lesson at each step rules out no later one, so no other has to be tried.
fn best_lessons(levels: [Entry], known: TrickSet, least: Int, goal: Trick) -> List<Entry>? {
  claim if result is some(run) { is_way(run, levels, known, least, goal) }
  claim if is_rising(levels) {
    every count: Size {
      if can_teach(levels, known, least, goal, count) { result is some(run) and run.size <= count }
    }
  }

  var best: List<Entry>? = none
  for at, trick in Trick.all {
    invariant if is_rising(levels) {
      every count: Size {
        every tried in Trick.all[..at] {
          if can_begin_with(tried, levels, known, least, goal, count) {
            best is some(run) and run.size <= count
          }
        }
      }
    }

    found = best_beginning_with(trick, levels, known, least, goal) else continue
    if best is some(run) and not is_better(found, run, levels) { continue }
    best = found
  }

  best
}

// The shorter run is better, or else the one with the easier lesson, working back from the last.
fn is_better(run: [Entry], other: [Entry], levels: [Entry]) -> Bool {
  if run.size != other.size { return run.size < other.size }
  places_from_last(run, levels) < places_from_last(other, levels)
}

fn places_from_last(run: [Entry], levels: [Entry]) -> List<Int> {
  run.reversed().map(lesson => levels.find(lesson) else panic("a lesson is one of the levels"))
}

// The best run of lessons whose first teaches this trick.
fn best_beginning_with(
  trick: Trick,
  levels: [Entry],
  known: TrickSet,
  least: Int,
  goal: Trick,
) -> List<Entry>? {
  claim if result is some(run) { is_way(run, levels, known, least, goal) }
  claim if is_rising(levels) {
    every count: Size {
      if can_begin_with(trick, levels, known, least, goal, count) {
        result is some(run) and run.size <= count
      }
    }
  }

  prove every entry in levels {
    if role_of(entry, known) == :teaches(trick) { not known.has(trick) }
  } by {
    lesson_is_new(entry, known, trick)
  }

  if known.has(trick) { return none }
  at = try levels.find_where(
    entry => rank(entry) >= least and role_of(entry, known) == :teaches(trick)
  )
  lesson = levels[at]
  if trick == goal { return [lesson] }
  prove every count: Size {
    if is_rising(levels) and can_begin_with(trick, levels, known, least, goal, count) {
      count > 0 and can_teach(levels, known.plus(trick), rank(lesson), goal, count - 1)
    }
  } by {
    easiest_rules_out_nothing(trick, levels, known, least, goal, count, at)
  }

  rest = try best_lessons(levels, known.plus(trick), rank(lesson), goal)
  run = [lesson] + rest
  proof lesson_goes_in_front(run, known, trick, goal)
  run
}

// Follows the lessons with the easiest practice of the goal for each number of folds.
fn with_practice(levels: [Entry], lessons: [Entry], ticked: TrickSet, goal: Trick) -> List<Entry> {
  proved require is_way(lessons, levels, ticked, 0, goal)
  proved require lessons.size <= max_length and are_distinct(lessons)
  claim is_practice_after(result, lessons, ticked) and every entry in result { levels.has(entry) }
  claim result.size <= max_length and are_distinct(result)

  known = known_at(lessons, ticked, lessons.size)
  least = rank(lessons[lessons.size - 1])
  var run: List<Entry> = lessons
  for fold_count in 1..max_limit + 1 {
    invariant is_practice_after(run, lessons, ticked) and every entry in run { levels.has(entry) }
    invariant rank(run[run.size - 1]) <= max(least, 100 * fold_count)

    practice: read Entry? = levels.first_where(entry => {
      entry.profile is some(profile)
        and profile.fold_count() == fold_count
        and profile.need(goal) == :required
        and role_of(entry, known) == :practice
        and rank(entry) >= least
        and not run.has(entry)
    })

    if practice is some(entry) and run.size < max_length { run.push(entry) }
  }

  run
}
