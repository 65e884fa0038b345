// What solving a level involves. Every label and preview on the page comes from a Profile.
import ./fold { Fold, legal_folds }
import ./level { Level }
import ./solver { Limit, is_beyond, is_shortest_solution, is_solution, shortest_solutions }
import ./trick_set { TrickSet }
import ./tricks { Trick, steps, uses }

// Whether all of the shortest solutions use a trick, or some of them, or none.
pub table Need | label: Str {
  required     | "Required"
  optional     | "Optional"
  unused       | "Unused"
}

pub type Profile {
  pub readonly level: Level,
  pub readonly solutions: List<List<Fold>>,
  // The tricks that each of those solutions uses.
  pub readonly tricks: List<TrickSet>,
  // The tricks that all of them use, and those that at least one does.
  pub readonly required: TrickSet,
  pub readonly possible: TrickSet,
  pub readonly good_openings: List<Fold>,
  pub readonly opening_count: Size,
  // In hundredths: the folds that it takes, plus the share of opening folds that lead astray.
  pub readonly difficulty: Size,
}
  claim not @solutions.is_empty()
  claim every folds: List<Fold> { @solutions.has(folds) == is_shortest_solution(@level, folds) }
  claim every fold: Fold {
    @good_openings.has(fold) == @solutions.any(folds => folds.first() == fold)
  }
  // The page counts both lists, as in "Solution 1 of 8" and "Good openings: 4 of 6".
  claim @solutions.all_distinct(folds => folds)
  claim @good_openings.all_distinct(fold => fold)
  // Each line of the grid can be folded from either side.
  claim @opening_count == 2 * (@level.width - 1) + 2 * (@level.height - 1)
  // The figure before the point is the number of folds, so more folds always rank as harder.
  claim every folds in @solutions { @difficulty / 100 == folds.size }
  claim @tricks.size == @solutions.size
  claim every at, used in @tricks {
    every trick: Trick { used.has(trick) == uses(@level, @solutions[at], trick) }
  }
  claim every trick: Trick {
    @required.has(trick) == @solutions.all(folds => uses(@level, folds, trick))
  }
  claim every trick: Trick {
    @possible.has(trick) == @solutions.any(folds => uses(@level, folds, trick))
  }

// Returns none if the level is unsolved within the limit.
pub fn Profile.of(level: Level, limit: Limit) -> Profile? {
  claim (result is none) == is_beyond(level, limit)
  claim if result is some(profile) { profile.level == level }

  solutions = shortest_solutions(level, limit)
  if solutions.is_empty() { return none }

  openings = legal_folds(level.width, level.height)
  prove every folds in solutions { folds.size > 0 and openings.has(folds[0]) }
  good_openings = openings.filter(fold => solutions.any(folds => folds.first() == fold))
  opening_count = openings.size

  // There's a good opening, so the share that lead astray is less than a whole fold.
  prove good_openings.has(solutions[0][0])
  prove 0 <= 100 * (opening_count - good_openings.size) / opening_count < 100
  difficulty = 100 * solutions[0].size + 100 * (opening_count - good_openings.size) / opening_count
  tricks = solutions.map(folds => tricks_in(level, folds))
  prove every at, folds in solutions {
    every trick: Trick { tricks[at].has(trick) == uses(level, folds, trick) }
  }

  prove every trick: Trick {
    tricks.all(used => used.has(trick)) == solutions.all(folds => uses(level, folds, trick))
  }

  prove every trick: Trick {
    tricks.any(used => used.has(trick)) == solutions.any(folds => uses(level, folds, trick))
  }

  required = TrickSet.of(Trick.all.filter(trick => tricks.all(used => used.has(trick))))
  possible = TrickSet.of(Trick.all.filter(trick => tricks.any(used => used.has(trick))))
  Profile { level, solutions, tricks, required, possible, good_openings, opening_count, difficulty }
}

fn tricks_in(level: Level, folds: [Fold]) -> TrickSet {
  claim every trick: Trick { result.has(trick) == uses(level, folds, trick) }

  made = steps(level, folds)
  TrickSet.of(Trick.all.filter(trick => made.any(step => step.shows(trick))))
}

pub fn Profile.need(self, trick: Trick) -> Need {
  claim (result == :required) == every folds: List<Fold> {
    if is_shortest_solution(@level, folds) { uses(@level, folds, trick) }
  }

  claim (result == :unused) == every folds: List<Fold> {
    if is_shortest_solution(@level, folds) { not uses(@level, folds, trick) }
  }

  // A player who gets around a required trick always pays for it with extra folds.
  claim every folds: List<Fold> {
    if result == :required and is_solution(@level, folds) and not uses(@level, folds, trick) {
      folds.size > @fold_count()
    }
  }

  if @required.has(trick) { :required } else if @possible.has(trick) { :optional } else { :unused }
}

pub fn Profile.fold_count(self) -> Int {
  claim every folds in @solutions { folds.size == result }

  @solutions[0].size
}
