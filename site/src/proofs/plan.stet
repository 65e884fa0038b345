part of plan

// Each of these teaches a trick in its place, and the last teaches the goal.
spec fn are_lessons(run: [Entry], known: TrickSet, goal: Trick) -> Bool {
  run.size > 0
    and is_rising(run)
    and (every at in 0..run.size { role_at(run, known, at) is some(:teaches(_)) })
    and role_at(run, known, run.size - 1) == :teaches(goal)
}

spec fn is_way(run: [Entry], levels: [Entry], known: TrickSet, least: Int, goal: Trick) -> Bool {
  are_lessons(run, known, goal)
    and every entry in run { levels.has(entry) and rank(entry) >= least }
}

// Whether `count` lessons or fewer, none of them easier than `least`, can lead to the goal.
spec fn can_teach(levels: [Entry], known: TrickSet, least: Int, goal: Trick, count: Int) -> Bool {
  count > 0 and any trick in Trick.all {
    any entry in levels {
      rank(entry) >= least
        and role_of(entry, known) == :teaches(trick)
        and (trick == goal or can_teach(levels, known.plus(trick), rank(entry), goal, count - 1))
    }
  }
}

spec fn can_begin_with(
  trick: Trick,
  levels: [Entry],
  known: TrickSet,
  least: Int,
  goal: Trick,
  count: Int,
) -> Bool {
  count > 0 and any entry in levels {
    rank(entry) >= least
      and role_of(entry, known) == :teaches(trick)
      and (trick == goal or can_teach(levels, known.plus(trick), rank(entry), goal, count - 1))
  }
}

spec fn are_distinct(run: [Entry]) -> Bool {
  every later in 0..run.size {
    every earlier in 0..later { run[earlier] != run[later] }
  }
}

spec fn is_practice_after(run: [Entry], lessons: [Entry], ticked: TrickSet) -> Bool {
  lessons.size <= run.size
    and run[..lessons.size] == lessons
    and is_rising(run)
    and every at in lessons.size..run.size {
      role_of(run[at], known_at(lessons, ticked, lessons.size)) == :practice
    }
}

// The search misses nothing.

proof fn easiest_rules_out_nothing(
  trick: Trick,
  levels: [Entry],
  known: TrickSet,
  least: Int,
  goal: Trick,
  count: Size,
  at: Size,
) {
  require is_rising(levels) and at < levels.size and trick != goal
  require every earlier in 0..at {
    not (rank(levels[earlier]) >= least and role_of(levels[earlier], known) == :teaches(trick))
  }

  claim if can_begin_with(trick, levels, known, least, goal, count) {
    count > 0 and can_teach(levels, known.plus(trick), rank(levels[at]), goal, count - 1)
  }
}

proof fn gentle_run_has_lessons(levels: [Entry], run: [Entry], ticked: TrickSet, goal: Trick) {
  require run.all(entry => levels.has(entry)) and teaches_gently(run, ticked, goal)
  claim can_teach(levels, ticked, 0, goal, run.size)

  prove every last in 0..run.size {
    if role_at(run, ticked, last) == :teaches(goal) { can_teach(levels, ticked, 0, goal, run.size) }
  } by {
    lessons_between(levels, run, ticked, goal, 0, last, 0, run.size)
  }
}

// The levels that teach nothing can be left out.
proof fn lessons_between(
  levels: [Entry],
  run: [Entry],
  ticked: TrickSet,
  goal: Trick,
  at: Size,
  last: Size,
  least: Int,
  count: Int,
) {
  require run.all(entry => levels.has(entry)) and is_rising(run)
  require at <= last < run.size and role_at(run, ticked, last) == :teaches(goal)
  require least <= rank(run[at]) and count > last - at
  claim can_teach(levels, known_at(run, ticked, at), least, goal, count)
  decreases last - at

  if role_at(run, ticked, at) is some(:teaches(trick)) {
    if at < last {
      lessons_between(levels, run, ticked, goal, at + 1, last, rank(run[at]), count - 1)
    }
  } else {
    lessons_between(levels, run, ticked, goal, at + 1, last, least, count)
  }
}

// What it finds is gentle, and fits in a sequence.

proof fn lesson_goes_in_front(run: [Entry], known: TrickSet, trick: Trick, goal: Trick) {
  require run.size > 0 and role_of(run[0], known) == :teaches(trick)
  require are_lessons(run[1..], known.plus(trick), goal)
  require every entry in run[1..] { rank(run[0]) <= rank(entry) }
  claim are_lessons(run, known, goal)

  prove every at in 1..run.size {
    role_at(run, known, at) == role_at(run[1..], known.plus(trick), at - 1)
  } by {
    known_after_first(run, known, at - 1)
  }

  prove role_at(run, known, 0) == :teaches(trick)
}

proof fn known_after_first(run: [Entry], known: TrickSet, at: Size) {
  require at < run.size
  claim known_at(run, known, at + 1) == known_at(run[1..], learn(run[0], known), at)

  if at > 0 { known_after_first(run, known, at - 1) }
}

proof fn lessons_are_few_and_distinct(run: [Entry], ticked: TrickSet, goal: Trick) {
  require are_lessons(run, ticked, goal)
  claim run.size <= max_length and are_distinct(run)

  each_lesson_adds_a_trick(run, ticked, goal, run.size)
  prove every later in 0..run.size {
    every earlier in 0..later { run[earlier] != run[later] }
  } by {
    no_lesson_twice(run, ticked, earlier, later)
  }
}

proof fn each_lesson_adds_a_trick(run: [Entry], ticked: TrickSet, goal: Trick, at: Size) {
  require are_lessons(run, ticked, goal) and at <= run.size
  claim known_at(run, ticked, at).size() >= at

  if at > 0 {
    each_lesson_adds_a_trick(run, ticked, goal, at - 1)
    if role_at(run, ticked, at - 1) is some(:teaches(trick)) {
      lesson_is_new(run[at - 1], known_at(run, ticked, at - 1), trick)
    }
  }
}

proof fn no_lesson_twice(run: [Entry], ticked: TrickSet, earlier: Size, later: Size) {
  require earlier < later < run.size
  require role_at(run, ticked, earlier) is some(:teaches(_))
    and role_at(run, ticked, later) is some(:teaches(_))
  claim run[earlier] != run[later]

  if role_at(run, ticked, earlier) is some(:teaches(trick)) {
    prove every other: Trick {
      if known_at(run, ticked, earlier).plus(trick).has(other) {
        known_at(run, ticked, later).has(other)
      }
    } by {
      known_is_ticked_or_taught(run, ticked, earlier, other)
    }

    lesson_becomes_practice(
      run[earlier],
      known_at(run, ticked, earlier),
      trick,
      known_at(run, ticked, later),
    )
  }
}

proof fn practice_keeps_it_gentle(run: [Entry], lessons: [Entry], ticked: TrickSet, goal: Trick) {
  require are_lessons(lessons, ticked, goal) and is_practice_after(run, lessons, ticked)
  claim teaches_gently(run, ticked, goal)
    and role_at(run, ticked, lessons.size - 1) == :teaches(goal)

  prove every at in 0..run.size {
    role_at(run, ticked, at)
      == if at < lessons.size { role_at(lessons, ticked, at) } else { some(:practice) }
  } by {
    practice_teaches_nothing(run, lessons, ticked, at)
  }
}

proof fn practice_teaches_nothing(run: [Entry], lessons: [Entry], ticked: TrickSet, at: Size) {
  require is_practice_after(run, lessons, ticked) and at <= run.size
  claim known_at(run, ticked, at) == known_at(lessons, ticked, min(at, lessons.size))

  if at > 0 { practice_teaches_nothing(run, lessons, ticked, at - 1) }
}
