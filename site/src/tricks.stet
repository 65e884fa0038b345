// The ideas that a solution can use, and that a level can teach.
import json { Json }
import ./fold { Fold, legal_folds }
import ./level { Ink, Level, Spot }
import ./packet { Packet, solves }

pub table Trick | label: Str  | meaning: Str {
  cover_up      | "Cover-up"  | "Fold paper down over a pair that has already met."
  tuck          | "Tuck"      | "Hide a mark that's still waiting for its match."
  overhang      | "Overhang"  | "Fold a flap that's longer than what it lands on."
  double        | "Double"    | "Match two or more pairs with one fold."
  hold_back     | "Hold back" | "Match nothing, when another fold would match a pair."
  roll          | "Roll"      | "Fold the same edge twice running."
}

pub Trick is Json

// One fold of a solution, with the packet on each side of it.
pub type Step { before: Packet, pub readonly fold: Fold, after: Packet, previous: Fold? }
  claim @before.allows(@fold) and @after.couples.size == @before.couples.size

// Makes the folds in turn, as far as they're legal.
pub fn steps(level: Level, folds: [Fold]) -> List<Step> {
  // A preview lists these, so it leaves out no fold of its solution.
  claim if solves(Packet.flat(level), folds) { result.map(step => step.fold) == folds }

  var made = List<Step>(), packet = Packet.flat(level)
  for at, fold in folds {
    invariant made.map(step => step.fold) == folds[..at]
    invariant if solves(Packet.flat(level), folds) { solves(packet, folds[at..]) }

    if not packet.allows(fold) { break }
    after = packet.after(fold)
    made.push(Step { before: packet, fold, after, previous: made.last()?.fold })
    packet = after
  }

  made
}

pub fn uses(level: Level, folds: [Fold], trick: Trick) -> Bool {
  claim never panics

  steps(level, folds).any(step => step.shows(trick))
}

pub data Match { key ink: Ink, spot: Spot }

// The pairs that meet in this step, and where they then are.
pub fn Step.matches(self, level: Level) -> List<Match> {
  var found = List<Match>()
  for i, pair in level.pairs {
    now = @after.couples[i]
    if now.has_met and not @before.couples[i].has_met {
      found.push(Match { ink: pair.ink, spot: now.first.spot })
    }
  }

  found
}

pub fn Step.shows(self, trick: Trick) -> Bool {
  match trick {
    :cover_up => @covers_a_match()
    :tuck => @hides_a_waiting_mark()
    :overhang => @fold.depth > @before.crease(@fold).rest()
    :double => @after.met_count() - @before.met_count() >= 2
    :hold_back => @after.met_count() == @before.met_count() and offers_a_match(@before)
    :roll => @previous?.edge == @fold.edge
  }
}

fn Step.covers_a_match(self) -> Bool {
  crease = @before.crease(@fold)
  @before.couples.any(couple => {
    couple.has_met and not crease.lifts(couple.first.spot) and crease.presses(couple.first.spot)
  })
}

fn Step.hides_a_waiting_mark(self) -> Bool {
  for i, now in @after.couples {
    was = @before.couples[i]
    hides_first = was.first.is_on_top and not now.first.is_on_top
    hides_second = was.second.is_on_top and not now.second.is_on_top
    if not now.has_met and (hides_first or hides_second) { return true }
  }

  false
}

fn offers_a_match(packet: Packet) -> Bool {
  legal_folds(packet.width, packet.height)
    .any(fold => packet.after(fold).met_count() > packet.met_count())
}
