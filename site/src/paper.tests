import ./fold { legal_folds }
import ./helpers { moves, scattered }
import ./packet { Mark, Packet }

test "a flap lands upside down, and a long one hangs over" {
  var paper = Paper.flat(4, 1)
  for fold in moves("left 1, left 2") { paper = paper.after(fold) }
  stacks = all_spots(paper.width, paper.height)
    .map(spot => paper.stack(spot).map(leaf => (Int(leaf.home.x), leaf.is_face_down)))
  expect stacks == [[(3, false), (2, true)], [(0, false), (1, true)]]
}

fn seen_in(paper: Paper, home: Spot) -> Mark {
  for spot, leaves in paper.stacks {
    at = leaves.find_where(leaf => leaf.home == home) else continue
    return Mark { spot, is_on_top: at == leaves.size - 1, is_underneath: at == 0 }
  }

  panic("a square was lost")
}

test "the solver's packet agrees with real layers, down to a single square" (
  seed: u32,
  picks: [u8; 10],
) {
  level = scattered(seed)
  var paper = Paper.flat(level.width, level.height), packet = Packet.flat(level)
  for pick in picks {
    folds = legal_folds(paper.width, paper.height)
    if folds.is_empty() { return }
    fold = folds[pick % folds.size]
    paper = paper.after(fold)
    packet = packet.after(fold)

    expect (packet.width, packet.height) == (paper.width, paper.height)
    for i, pair in level.pairs {
      expect packet.couples[i].first == seen_in(paper, pair.first)
      expect packet.couples[i].second == seen_in(paper, pair.second)
      expect packet.couples[i].has_met == paper.joins(pair)
    }
  }
}
