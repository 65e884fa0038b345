import random
import ./helpers { drafts_of, levels_with_stand_ins, library_of, names, tricks_numbered }
import ./level { Draft }
import ./plan { plan }
import ./sample { sample_batch }
import ./symmetry { turn_between }

// Gathers some of `levels_with_stand_ins` by name, and swaps the one at this position for one from
// the library that `text` makes.
fn after_swap(
  gathered: [Str],
  at: Size,
  known: [Trick] = [],
  text: Str = levels_with_stand_ins,
) -> Text {
  drafts =
    gathered.filter_map(name => drafts_of(levels_with_stand_ins).first_where(it => it.name == name))
  library = library_of(text)
  swapped = swap(Sequence.restore(drafts, 4), at, TrickSet.of(known), library.entries, library)
    else return "none"
  names(swapped.entries).join(", ")
}

test "stand-ins go by difficulty and then by delivery, and round to the first" {
  expect after_swap(["Half"], 0) == "Trio"
  expect after_swap(["Trio"], 0) == "Wide"
  expect after_swap(["Wide"], 0) == "Square"
  expect after_swap(["Square"], 0) == "Half"
}

test "a level that's gathered already is passed over" {
  expect after_swap(["Half", "Trio"], 0) == "Wide, Trio"
  expect after_swap(["Fan", "Tall"], 1) == "none"
}

test "a stand-in has the same role at that place, for the ticks and the earlier lessons" {
  expect after_swap(["Fork"], 0) == "none"
  expect after_swap(["Fork"], 0, known: [:overhang]) == "Ends"
  expect after_swap(["Half", "Step", "Fork"], 2) == "Half, Step, Ends"
  expect after_swap(["Half", "Fork", "Step"], 1) == "none"
}

test "a stand-in requires the same tricks, even if the player knows them all" {
  expect after_swap(["Tall"], 0, known: Trick.all) == "Fan"
  expect after_swap(["Stair"], 0, known: Trick.all) == "Step"
}

test "a level is delivered when its first duplicate is, or last if it's not in the library" {
  (turned, trio, wide) = ("Turned\na\nb\nb\na", "Trio\nabc\nabc", "Wide\nabba..")
  expect after_swap(["Half"], 0, text: "{turned}\n\n{trio}\n\n{wide}\n\nHalf\nabba") == "Trio"
  expect after_swap(["Half"], 0, text: "{trio}\n\n{turned}\n\n{wide}") == "Wide"
  expect after_swap(["Half"], 0, text: "{trio}\n\n{wide}") == "Wide"
  expect after_swap(["Half"], 0, text: turned) == "none"
}

test "there's no stand-in for an unsolved level, or in an empty library" {
  expect after_swap(["Checkers"], 0, text: "{levels_with_stand_ins}\n\nOther\ncd\ndc") == "none"
  expect after_swap(["Half"], 0, text: "") == "none"
}

test "in the sample's plan for Roll, Matsu 26 has a stand-in and Ume 7 has none" {
  set_time_limit(120s)
  (library, ticked) = (Library(sample_batch, 4), TrickSet.of([]))
  planned = plan(library.entries, ticked, :roll) else panic("no plan")
  swapped = swap(planned, 2, ticked, library.entries, library) else panic("no stand-in")
  expect names(swapped.entries) == ["Ume 7", "Kumo 57", "Yuki 36"]
  expect swap(swapped, 0, ticked, library.entries, library) is none
}

// What follows is a slow swap, which keeps to README.md's words. It lines up the library by
// difficulty, and walks round from the present level, trying each in the sequence.
fn is_same_sheet(a: Entry, b: Entry) -> Bool { turn_between(a.level(), b.level()) is not none }

fn required(entry: Entry) -> List<Trick> {
  Trick.all.filter(trick => entry.profile?.need(trick) == :required)
}

fn slowly_swapped(
  run: List<Entry>,
  at: Size,
  ticked: TrickSet,
  shown: [Entry],
  delivered: [Entry],
) -> List<Entry>? {
  present = run[at]
  folds = (try present.profile).solutions[0].size
  var line: List<Entry> = delivered
  if not line.any(entry => is_same_sheet(entry, present)) { line.push(present) }
  line.sort_by(entry => entry.profile?.difficulty else 0)
  start = line.find_where(entry => is_same_sheet(entry, present)) else panic("it's in line")
  for step in 1..line.size {
    entry = line[(start + step) % line.size]
    profile = entry.profile else continue
    if profile.solutions[0].size != folds or required(entry) != required(present) { continue }
    if not shown.has(entry) or run.any(other => is_same_sheet(other, entry)) { continue }
    var tried = copy run
    tried[at] = entry
    if role_at(tried, ticked, at) == role_at(run, ticked, at) { return tried }
  }

  none
}

test "any sequence, turned or gone from any part of the sample, is swapped as the slow swap does it" {
  set_time_limit(120s)
  var rng = random.new(17), swaps = 0, refusals = 0
  for _ in 0..30 {
    var pool = rng.sample(sample_batch, 90)
    rng.shuffle(edit pool)
    library = Library(pool[..70], 3)
    for _ in 0..10 {
      gathered = rng.sample(pool, rng.between(1, 8))
        .map(draft => Draft { ..draft, level: draft.level.orientations()[rng.below(8)] })
      sequence = Sequence.restore(gathered, 3)
      var shown = library.entries.filter(_ => rng.chance(0.7))
      rng.shuffle(edit shown)
      ticked = TrickSet.of(if rng.chance(0.5) { [] } else { tricks_numbered(rng.below(64)) })
      for at in 0..sequence.entries.size {
        expected = slowly_swapped(sequence.entries, at, ticked, shown, library.entries)
        expect swap(sequence, at, ticked, shown, library)?.entries == expected
        if expected is none { refusals += 1 } else { swaps += 1 }
      }
    }
  }

  expect swaps > 200 and refusals > 200
}
