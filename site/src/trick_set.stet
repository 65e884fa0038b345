// Some of the tricks, such as those that a player knows or a solution uses.
import ./tricks { Trick }

// It has a bit for each trick, since every tile and every count compares these for each solution.
pub type TrickSet { bits: u8 } where bits < 64

fn bit(trick: Trick) -> u8 { 1 << Int(trick) }

pub fn TrickSet.of(tricks: [Trick]) -> TrickSet {
  claim every trick: Trick { result.has(trick) == tricks.has(trick) }

  var set = TrickSet { bits: 0 }
  for trick in tricks { set = set.plus(trick) }
  set
}

pub fn TrickSet.has(self, trick: Trick) -> Bool { (@bits & bit(trick)) != 0 }

pub fn TrickSet.plus(self, trick: Trick) -> TrickSet {
  claim every other: Trick { result.has(other) == (@has(other) or other == trick) }

  TrickSet { bits: @bits | bit(trick) }
}

pub fn TrickSet.minus(self, other: TrickSet) -> TrickSet {
  claim every trick: Trick { result.has(trick) == (@has(trick) and not other.has(trick)) }

  TrickSet { bits: @bits & ~other.bits }
}

pub fn TrickSet.is_empty(self) -> Bool {
  claim result == every trick: Trick { not @has(trick) }

  @bits == 0
}

pub fn TrickSet.size(self) -> Int { Trick.all.count(trick => @has(trick)) }

pub fn TrickSet.list(self) -> List<Trick> { Trick.all.filter(trick => @has(trick)) }

pub proof fn equal_sets_have_the_same_tricks(a: TrickSet, b: TrickSet) {
  claim (a == b) == every trick: Trick { a.has(trick) == b.has(trick) }
}

test "a set has each of its tricks once, in the usual order" (
  some_tricks: List<Trick>,
  others: List<Trick>,
) {
  rest = TrickSet.of(some_tricks).minus(TrickSet.of(others))
  expect rest.list() == Trick.all.filter(trick => some_tricks.has(trick) and not others.has(trick))
  expect rest.size() == rest.list().size and rest.is_empty() == rest.list().is_empty()
}
