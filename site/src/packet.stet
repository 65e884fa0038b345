// The rules of the puzzle. Ink soaks through the paper, so a mark is on both of its faces. Two
// matching marks meet when a fold presses them together with no paper between them, and a level is
// solved once every pair has met.
//
// A packet is the folded sheet. It follows only the marks, which keeps the search quick.
import ./fold { Crease, Fold }
import ./level { Level, Side, Spot, max_pairs }

// A mark on a single layer is both on top and underneath.
pub data Mark { spot: Spot, is_on_top: Bool = true, is_underneath: Bool = true }

pub data Couple { first: Mark, second: Mark, has_met: Bool = false }

pub type Packet {
  pub readonly width: Side,
  pub readonly height: Side,
  pub readonly couples: List<Couple>,
}
  claim @couples.size <= max_pairs
  claim every couple in @couples { couple.is_within(@width, @height) }

pub fn Packet.flat(level: Level) -> Packet {
  couples = level.pairs.map(pair => Couple {
    first: Mark { spot: pair.first },
    second: Mark { spot: pair.second },
  })

  Packet { width: level.width, height: level.height, couples }
}

pub fn Packet.allows(self, fold: Fold) -> Bool { fold.fits(@width, @height) }

pub fn Packet.crease(self, fold: Fold) -> Crease {
  require @allows(fold)

  Crease { fold, width: @width, height: @height }
}

pub fn Packet.after(self, fold: Fold) -> Packet {
  require @allows(fold)

  crease = @crease(fold)
  couples = @couples.map(couple => couple.after(crease))
  Packet { width: crease.new_width(), height: crease.new_height(), couples }
}

pub fn Packet.is_solved(self) -> Bool { @couples.all(couple => couple.has_met) }

pub fn Packet.met_count(self) -> Int { @couples.count(couple => couple.has_met) }

// Whether a mark has been sealed inside the packet before meeting its match.
pub fn Packet.is_spoiled(self) -> Bool { @couples.any(couple => couple.is_spoiled()) }

// Every fold is legal when its turn comes, and at the end every pair has met.
pub spec fn solves(packet: Packet, folds: [Fold]) -> Bool {
  first = folds.first() else return packet.is_solved()
  packet.allows(first) and solves(packet.after(first), folds[1..])
}

// Nothing is ever unfolded, so a spoiled packet can't be solved, in any number of folds.
pub proof fn spoiled_is_hopeless(packet: Packet, folds: [Fold]) {
  require packet.is_spoiled()
  claim not solves(packet, folds)

  if folds.first() is some(first) and packet.allows(first) {
    spoiled_is_hopeless(packet.after(first), folds[1..])
  }
}

pub fn Couple.is_within(self, width: Side, height: Side) -> Bool {
  @first.spot.is_within(width, height) and @second.spot.is_within(width, height)
}

fn Couple.is_spoiled(self) -> Bool { not @has_met and (@first.is_sealed() or @second.is_sealed()) }

fn Couple.after(self, crease: Crease) -> Couple {
  require @is_within(crease.width, crease.height)

  (first, second) = (@first.after(crease), @second.after(crease))
  meets_now = @first.is_on_top and @second.is_on_top and first.spot == second.spot
  Couple { first, second, has_met: @has_met or meets_now }
}

fn Mark.is_sealed(self) -> Bool { not @is_on_top and not @is_underneath }

// The flap turns over, so what was underneath it comes to the top.
fn Mark.after(self, crease: Crease) -> Mark {
  require @spot.is_within(crease.width, crease.height)

  spot = crease.landing(@spot)
  stays_bare = @is_on_top and not crease.presses(@spot)
  if crease.lifts(@spot) {
    Mark { spot, is_on_top: @is_underneath, is_underneath: stays_bare }
  } else {
    Mark { spot, is_on_top: stays_bare, is_underneath: @is_underneath }
  }
}
