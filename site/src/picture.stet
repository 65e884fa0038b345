// What a folded sheet looks like from above.
import ./fold { Fold }
import ./level { Ink, Level, Side, Spot, all_spots }
import ./paper { Paper }

// A mark that's under other paper still shows through faintly.
pub data Blot { ink: Ink, spot: Spot, is_hidden: Bool, has_met: Bool }

pub data Picture {
  width: Side,
  height: Side,
  // The squares where the back of the paper is uppermost.
  backs: List<Spot>,
  // The squares that have the edge of a flap along their left side, or along their top.
  left_edges: List<Spot>,
  top_edges: List<Spot>,
  blots: List<Blot>,
  met: List<Ink>,
}

pub fn Picture.new(level: Level, folds: [Fold] = []) -> Picture {
  paper = Paper.folded(level, folds)
  spots = all_spots(paper.width, paper.height)
  Picture {
    width: paper.width,
    height: paper.height,
    backs: spots.filter(spot => paper.top(spot).is_face_down),
    left_edges: spots.filter(
      spot => spot.x > 0 and is_edge(paper, spot, Spot { ..spot, x: spot.x - 1 })
    ),
    top_edges: spots.filter(
      spot => spot.y > 0 and is_edge(paper, spot, Spot { ..spot, y: spot.y - 1 })
    ),
    blots: spots.filter_map(spot => uppermost_blot(level, paper, spot)),
    met: level.pairs.filter(pair => paper.joins(pair)).map(pair => pair.ink),
  }
}

// Whether two squares that look like neighbors weren't neighbors on the flat sheet.
fn is_edge(paper: Paper, spot: Spot, neighbor: Spot) -> Bool {
  (a, b) = (paper.top(spot).home, paper.top(neighbor).home)
  (a.x - b.x).abs() + (a.y - b.y).abs() != 1
}

fn uppermost_blot(level: Level, paper: Paper, spot: Spot) -> Blot? {
  for leaf in reverse paper.stack(spot) {
    pair = level.pair_at(leaf.home) else continue
    return Blot {
      ink: pair.ink,
      spot,
      is_hidden: leaf != paper.top(spot),
      has_met: paper.joins(pair),
    }
  }

  none
}
