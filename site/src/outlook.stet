// How a person's own attempt at a level is going.
import ./fold { Fold }
import ./library { Entry }
import ./packet { Packet, solves, spoiled_is_hopeless }
import ./solver { is_shortest_solution, is_solution }

pub type Outlook = untouched | on_course(folds_left: Int) | astray | spoiled | solved

pub fn outlook(entry: Entry, folds: [Fold]) -> Outlook {
  claim (result == :untouched) == folds.is_empty()
  claim (result == :solved) == is_solution(entry.level(), folds)

  // Nobody is told to give up while there's still a way, however long.
  claim if result == :spoiled {
    every rest: List<Fold> { not is_solution(entry.level(), folds + rest) }
  }

  claim if result is :on_course(folds_left) {
    any whole: List<Fold> {
      is_shortest_solution(entry.level(), whole)
        and whole.starts_with(folds)
        and whole.size == folds.size + folds_left
    }
  }

  claim if result == :astray {
    every whole: List<Fold> {
      if is_shortest_solution(entry.level(), whole) and whole.starts_with(folds) {
        whole.size > entry.limit
      }
    }
  }

  if folds.is_empty() { return :untouched }

  packet = after_all(Packet.flat(entry.level()), folds)
  if packet.is_solved() { return :solved }
  if packet.is_spoiled() or packet.width * packet.height == 1 {
    prove every rest: List<Fold> { not solves(packet, rest) } by {
      if packet.is_spoiled() { spoiled_is_hopeless(packet, rest) }
    }

    return :spoiled
  }

  solution = entry.profile?.solutions.first_where(solution => solution.starts_with(folds))
    else return :astray
  :on_course(solution.size - folds.size)
}

fn after_all(packet: Packet, folds: [Fold]) -> Packet {
  claim solves(packet, folds) == result.is_solved()
  claim every rest: List<Fold> { solves(packet, folds + rest) == solves(result, rest) }

  first = folds.first() else return packet
  after_all(packet.after(first), folds[1..])
}
