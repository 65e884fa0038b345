import random
import ./helpers { levels_of_each_role, library_of, long_course, names, tricks_numbered }
import ./library { Library }
import ./sample { sample_batch }

fn planned(shown: [Entry], known: [Trick], goal: Trick) -> Text {
  sequence = plan(shown, TrickSet.of(known), goal) else return "none"
  names(sequence.entries).join(", ")
}

test "a plan has the fewest lessons that lead to the trick, and then practice" {
  shown = library_of(levels_of_each_role).entries
  expect planned(shown, [], :cover_up) == "Stack"
  expect planned(shown, [], :double) == "Half, Fan"
  expect planned(shown, [], :roll) == "Gap, Coil"
  expect planned(shown, [], :hold_back) == "Gap, Coil, Sleeve"
  expect planned(shown, [:double], :cover_up) == "Step, Stack"
  expect planned(shown, [:tuck], :hold_back) == "Stack, Sleeve"
}

test "there's no plan from no levels, for a trick that none requires, or for one that's known" {
  expect planned([], [], :double) == "none"
  expect planned(library_of(levels_of_each_role).entries, [], :overhang) == "none"
  expect planned(library_of(levels_of_each_role).entries, [:double], :double) == "none"
}

test "a lesson can't follow a harder one" {
  shown = library_of(levels_of_each_role.replace(".a\n..\na.", "..a\n...\n.a.")).entries
  expect planned(shown, [], :roll) == "none"
  expect planned(shown, [], :hold_back) == "Stack, Gap, Sleeve"
}

test "of equally difficult levels the first is taken, and lessons may be equally difficult" {
  // All three are 3.66, and Coil needs the Tuck that either of the others teaches.
  (gap, coil, skew) = ("Gap\n.a\n..\na.", "Coil\nabab", "Skew\nb..\n..b")
  expect planned(library_of("{coil}\n\n{gap}\n\n{skew}").entries, [], :roll) == "Gap, Coil"
  expect planned(library_of("{skew}\n\n{coil}\n\n{gap}").entries, [], :roll) == "Skew, Coil"
  expect planned(library_of("{skew}\n\n{coil}\n\n{gap}").entries, [], :tuck) == "Skew, Gap"
}

test "practice stops when the sequence is full" {
  shown = library_of(long_course, limit: 5).entries
  expect planned(shown, [], :overhang) == "Double, Cover, Tucked, Rolled, Held, Hung, Three, Four"
  expect planned(shown, [:double], :overhang)
    == "Cover, Tucked, Rolled, Held, Hung, Three, Four, Five"
}

test "the sample has plans for Roll and for Cover-up" {
  set_time_limit(120s)
  shown = Library(sample_batch, 4).entries
  expect planned(shown, [], :roll) == "Ume 7, Kumo 57, Matsu 26"
  expect planned(shown, [:overhang], :cover_up) == "Tsuru 12, Ume 21, Yuki 2"
}

// What follows is a slow planner, which keeps to README.md's words and lists every run of lessons.
// A level is its position in `shown`.
data Run { levels: List<Size>, known: List<Trick> }

fn difficulty(entry: Entry) -> Int { entry.profile?.difficulty else panic("unsolved") }

fn one_lesson_longer(shown: [Entry], runs: [Run]) -> List<Run> {
  var longer = List<Run>()
  for run in runs {
    for at, entry in shown {
      some(:teaches(trick)) = role_of(entry, TrickSet.of(run.known)) else continue
      if run.levels.all(earlier => difficulty(shown[earlier]) <= difficulty(entry)) {
        longer.push(Run { levels: run.levels + [at], known: run.known + [trick] })
      }
    }
  }

  longer
}

fn easiest(shown: [Entry], levels: [Size]) -> Size? {
  levels.min_by(at => (difficulty(shown[at]), at))
}

fn slowly_planned(shown: [Entry], known: List<Trick>, goal: Trick) -> Text {
  var runs = one_lesson_longer(shown, [Run { levels: [], known }])
  while not runs.any(run => run.known.last() == goal) {
    if runs.is_empty() { return "none" }
    runs = one_lesson_longer(shown, runs)
  }

  runs.retain(run => run.known.last() == goal)
  length = runs[0].levels.size
  for place in reverse 0..length {
    choice = easiest(shown, runs.map(run => run.levels[place]))
    runs.retain(run => run.levels[place] == choice)
  }

  Run { levels: lessons, known: learned } = copy runs[0]
  var levels = copy lessons
  for fold_count in 1..=5 {
    var others = List<Size>()
    for at, entry in shown {
      profile = entry.profile else continue
      if lessons.has(at) or profile.need(goal) != :required { continue }
      if role_of(entry, TrickSet.of(learned)) != :practice { continue }
      if profile.difficulty < difficulty(shown[lessons[length - 1]]) { continue }
      if profile.solutions[0].size == fold_count { others.push(at) }
    }

    if levels.size < 8 and easiest(shown, others) is some(at) { levels.push(at) }
  }

  names(levels.map(at => shown[at])).join(", ")
}

test "any part of the sample, delivered in any order, is planned as the slow planner does it" {
  set_time_limit(120s)
  pool = Library(sample_batch, 5).entries.filter(
    entry => entry.profile is none
      or Trick.all.any(trick => entry.profile?.need(trick) == :required)
  )
  var rng = random.new(14), sizes = Set<Int>()
  for _ in 0..250 {
    var shown = rng.sample(pool, rng.between(1, 90))
    rng.shuffle(edit shown)
    known = if rng.chance(0.5) { [] } else { tricks_numbered(rng.below(64)) }
    for goal in Trick.all {
      expected = slowly_planned(shown, known, goal)
      expect planned(shown, known, goal) == expected
      sizes.add(expected.split(',').list().size)
    }
  }

  expect every size in 1..=6 { sizes.has(size) }
}
