import ./helpers { moves, scattered, sheet }
import ./level { Pair, all_spots }
import ./paper { Paper }
import ./sample { sample_batch }
import ./solver { shortest_solutions }

fn used(rows: Str, folds: Str) -> List<Trick> {
  Trick.all.filter(trick => uses(sheet(rows), moves(folds), trick))
}

test "folding exactly in half uses no trick" { expect used("a..a", "left 2") == [] }

test "a cover-up lands on a match, and carrying one or falling short of it doesn't count" {
  expect used("aa..", "left 1, right 2") == [:cover_up, :overhang]
  expect used("aa..", "left 1, right 1") == []
  expect used("aa..", "left 1, left 1") == [:roll]
}

test "a tuck hides a waiting mark, under a flap or by turning it over" {
  expect used(".a.a", "left 1") == [:tuck]
  expect used("a.a.", "right 1") == [:tuck]
  expect used("a.a.", "left 1") == []
  expect used("a...a", "left 1, left 3") == [:tuck, :overhang, :hold_back, :roll]
}

test "a double is two or more matches in one fold" {
  expect used("abba", "left 2") == [:double]
  expect used("abccba", "left 3") == [:double]
  expect used("abcd/abcd", "top 1") == [:double]
  expect used("aabb", "left 1, right 1") == []
}

test "holding back needs a match to be on offer" {
  expect used("a..a", "left 1") == [:hold_back]
  expect used("a...a", "left 1") == []
}

test "a roll's folds come one straight after the other" {
  expect not used("a.../...a", "left 1, top 1, left 1").has(:roll)
}

// What follows defines the tricks again, by looking at real layers of paper. It uses no Packet,
// Crease or Step, so that a slip in those isn't repeated here.
data Layer { spot: Spot, layers_above: Int, is_face_down: Bool }

fn layer_of(paper: Paper, home: Spot) -> Layer {
  for spot in all_spots(paper.width, paper.height) {
    leaves = paper.stack(spot)
    at = leaves.find_where(leaf => leaf.home == home) else continue
    return Layer { spot, layers_above: leaves.size - 1 - at, is_face_down: leaves[at].is_face_down }
  }

  panic("a square was lost")
}

fn newly_joined(level: Level, before: Paper, after: Paper) -> List<Pair> {
  level.pairs.filter(pair => after.joins(pair) and not before.joins(pair))
}

// The tricks of the last of these folds.
fn seen_on_paper(level: Level, folds: [Fold]) -> List<Trick> {
  last = folds.size - 1
  (before, after) = (Paper.folded(level, folds[..last]), Paper.folded(level, folds))
  joined = newly_joined(level, before, after)
  Trick.all.filter(trick => match trick {
    // A pair that has met stays where it lay, and more paper is now on top of it.
    :cover_up => level.pairs.filter(pair => before.joins(pair)).any(pair => {
      (was, now) = (layer_of(before, pair.first), layer_of(after, pair.first))
      now.is_face_down == was.is_face_down and now.layers_above > was.layers_above
    })
    :tuck => level.pairs.filter(pair => not after.joins(pair)).any(pair => {
      [pair.first, pair.second].any(home => {
        layer_of(before, home).layers_above == 0 and layer_of(after, home).layers_above > 0
      })
    })
    // Some paper that was turned over has come down on the bare table.
    :overhang => all_spots(after.width, after.height).any(spot => {
      lowest = after.stack(spot)[0]
      lowest.is_face_down != layer_of(before, lowest.home).is_face_down
    })
    :double => joined.size > 1
    :hold_back => joined.is_empty() and legal_folds(before.width, before.height).any(other => {
      not newly_joined(level, before, before.after(other)).is_empty()
    })
    :roll => last > 0 and folds[last - 1].edge == folds[last].edge
  })
}

fn expect_as_on_paper(level: Level, folds: [Fold]) {
  made = steps(level, folds)
  expect made.map(step => step.fold) == folds

  var all_seen = List<Trick>()
  for i, step in made {
    seen = seen_on_paper(level, folds[..i + 1])
    expect Trick.all.filter(trick => step.shows(trick)) == seen
    all_seen += seen

    after = Paper.folded(level, folds[..i + 1])
    expect step.matches(level)
      == newly_joined(level, Paper.folded(level, folds[..i]), after)
        .map(pair => Match { ink: pair.ink, spot: layer_of(after, pair.first).spot })
  }

  for trick in Trick.all { expect uses(level, folds, trick) == all_seen.has(trick) }
}

test "the tricks of random folds are those seen on real layers" (seed: u32, picks: [u8; 10]) {
  level = scattered(seed)
  var folds = List<Fold>()
  for pick in picks {
    paper = Paper.folded(level, folds)
    choices = legal_folds(paper.width, paper.height)
    if choices.is_empty() { break }
    folds.push(choices[pick % choices.size])
  }

  expect_as_on_paper(level, folds)
}

fn expect_every_ending_as_on_paper(level: Level, folds: [Fold]) {
  paper = Paper.folded(level, folds)
  choices = legal_folds(paper.width, paper.height)
  if choices.is_empty() { expect_as_on_paper(level, folds) }
  for fold in choices { expect_every_ending_as_on_paper(level, folds + [fold]) }
}

// Random folds seldom match a pair, and hardly ever three or four at once.
test "every way to fold a crowded sheet has the tricks seen on real layers" {
  rows = each("abccba", "abba/cddc", "ab/ab/cd/cd", "abc/abc/dd.", ".ca/ac./.bb")
  expect_every_ending_as_on_paper(sheet(rows), [])
}

test "the sample's solutions have the tricks seen on real layers" {
  set_time_limit(120s)
  for draft in sample_batch {
    for folds in shortest_solutions(draft.level, 5) { expect_as_on_paper(draft.level, folds) }
  }
}
