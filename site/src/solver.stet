// Finds all of a level's shortest solutions.
import ./fold { Fold, legal_folds }
import ./level { Level }
import ./packet { Packet, solves, spoiled_is_hopeless }

pub const max_limit = 5

// The most folds that a search will try.
pub type Limit = Int where 1 <= it <= max_limit

pub spec fn is_solution(level: Level, folds: [Fold]) -> Bool { solves(Packet.flat(level), folds) }

pub spec fn is_shortest_solution(level: Level, folds: [Fold]) -> Bool {
  is_solution(level, folds) and every other: List<Fold> {
    if is_solution(level, other) { folds.size <= other.size }
  }
}

pub spec fn is_beyond(level: Level, limit: Int) -> Bool {
  every folds: List<Fold> {
    if is_solution(level, folds) { folds.size > limit }
  }
}

// Returns no solutions if the level needs more folds than the limit, or can't be solved at all.
pub fn shortest_solutions(level: Level, limit: Limit) -> List<List<Fold>> {
  claim result.is_empty() == is_beyond(level, limit)
  claim result.is_empty()
    or every folds: List<Fold> { result.has(folds) == is_shortest_solution(level, folds) }
  claim result.all_distinct(folds => folds)

  start = Packet.flat(level)
  for length in 0..limit + 1 {
    invariant is_beyond(level, length - 1)

    found = solutions_of_length(start, length)
    if not found.is_empty() { return found }
  }

  []
}

fn solutions_of_length(packet: Packet, length: Size) -> List<List<Fold>> {
  claim every folds in result { folds.size == length and solves(packet, folds) }
  claim every folds: List<Fold> {
    if folds.size == length and solves(packet, folds) { result.has(folds) }
  }

  claim result.all_distinct(folds => folds)

  if length == 0 {
    return if packet.is_solved() { [[]] } else { [] }
  }

  if packet.is_spoiled() {
    prove every folds: List<Fold> { not solves(packet, folds) } by {
      spoiled_is_hopeless(packet, folds)
    }

    return []
  }

  var found = List<List<Fold>>()
  choices = legal_folds(packet.width, packet.height)
  for at, first in choices {
    invariant every folds: List<Fold> {
      if folds.size == length and solves(packet, folds) and choices[..at].has(folds[0]) {
        found.has(folds)
      }
    }

    invariant every folds in found { folds.size > 0 and choices[..at].has(folds[0]) }

    found += each_after(first, solutions_of_length(packet.after(first), length - 1))
  }

  found
}

// Puts one fold in front of each of the endings.
fn each_after(first: Fold, endings: [List<Fold>]) -> List<List<Fold>> {
  claim every folds in result { folds.first() == first and endings.has(folds[1..]) }
  claim every folds: List<Fold> {
    if folds.first() == first and endings.has(folds[1..]) { result.has(folds) }
  }

  claim if endings.all_distinct(folds => folds) { result.all_distinct(folds => folds) }

  endings.map(ending => [first] + ending)
}
