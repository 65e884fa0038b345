// A stand-in for the studio's generator. Like a real one, it never checks its work, so some of its
// levels have shortcuts, some have no solution, and many are repeats.
import random { Rng }
import ./fold { legal_folds }
import ./level { Draft, Ink, Level, Pair, Spot, all_spots, max_pairs }
import ./paper { Paper }

const series: List<Text> = ["Tsuru", "Kame", "Ume", "Nami", "Kumo", "Matsu", "Yuki", "Tsuki"]
const series_size = 60

pub const sample_batch: List<Draft> = generate(2027)

fn generate(seed: Int) -> List<Draft> {
  var rng = random.new(seed), drafts = List<Draft>()
  for number in 1..=series_size {
    for title in series {
      level = next_level(edit rng, drafts)
      drafts.push(Draft { name: "{title} {number}", level })
    }
  }

  drafts
}

fn next_level(edit rng: Rng, earlier: [Draft]) -> Level {
  if rng.chance(0.22) and rng.choice(earlier) is some(draft) {
    return draft.level.orientations()[rng.between(1, 7)]
  }

  width = rng.between(3, 6)
  height = rng.between(max(3, width - 1), min(6, width + 1))
  candidates = if rng.chance(0.05) {
    chance_contacts(edit rng, all_spots(width, height))
  } else {
    folded_contacts(edit rng, Paper.flat(width, height))
  }

  // allow(slow-guard): a level has one to four pairs.
  Level { width, height, pairs: inked(candidates, rng.between(2, 4)) }
}

fn chance_contacts(edit rng: Rng, spots: [Spot]) -> List<(Spot, Spot)> {
  chosen = rng.sample(spots, 2 * max_pairs)
  List.filled_by(max_pairs, i => (chosen[2 * i], chosen[2 * i + 1]))
}

// Folds blank paper at random, and picks squares that each fold pressed together. The last fold's
// come first, so that the level is likely to need every fold.
fn folded_contacts(edit rng: Rng, take paper: Paper) -> List<(Spot, Spot)> {
  var picked = List<(Spot, Spot)>()
  fold_count = max(rng.between(1, 5), rng.between(1, 5))
  for _ in 0..fold_count {
    fold = rng.choice(legal_folds(paper.width, paper.height)) else break
    earlier = paper.contacts()
    paper = paper.after(fold)
    fresh = paper.contacts()
      .filter(contact => not earlier.has(contact) and not earlier.has((contact.1, contact.0)))
    picked += rng.sample(fresh, if fold_count == 1 { 2 } else { 1 })
  }

  picked.reversed()
}

// Marks up to `count` of the candidates, passing over any whose squares are taken.
fn inked(candidates: [(Spot, Spot)], count: Int) -> List<Pair> {
  var pairs = List<Pair>(), taken = List<Spot>()
  for (first, second) in candidates {
    if pairs.size == count { break }
    if taken.has(first) or taken.has(second) { continue }
    pairs.push(Pair(Ink.all[pairs.size], first, second))
    taken += [first, second]
  }

  pairs
}
