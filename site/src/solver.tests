import ./helpers { moves, scattered, sheet }
import ./paper { Paper }

expect shortest_solutions(sheet("aa."), 4) == [moves("left 1"), moves("right 2")]

test "a solution that's just at the limit is found, and one past it isn't" {
  expect shortest_solutions(sheet("aabb"), 2).has(moves("left 1, right 1"))
  expect shortest_solutions(sheet("aabb"), 1).is_empty()
}

// Tries every list of folds on real layers, and skips nothing.
fn by_brute_force(level: Level, limit: Int) -> List<List<Fold>> {
  var tries: List<(List<Fold>, Paper)> = [([], Paper.flat(level.width, level.height))]
  for _ in 0..limit {
    tries = tries.flat_map(((folds, paper)) => {
      legal_folds(paper.width, paper.height).map(fold => (folds + [fold], paper.after(fold)))
    })

    wins = tries.filter(((_, paper)) => level.pairs.all(pair => paper.joins(pair)))
    if not wins.is_empty() { return wins.map(((folds, _)) => folds) }
  }

  []
}

test "agrees with brute force on real layers" (seed: u32) {
  level = scattered(seed, largest_side: 4)
  expect shortest_solutions(level, 3) == by_brute_force(level, 3)
}
