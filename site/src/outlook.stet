// How a person's own attempt at a level is going.
import ./fold { Fold }
import ./library { Entry }
import ./packet { Packet }

pub type Outlook = untouched | on_course(folds_left: Int) | astray | spoiled | solved

pub fn outlook(entry: Entry, folds: [Fold]) -> Outlook {
  if folds.is_empty() { return :untouched }

  var packet = Packet.flat(entry.level())
  for fold in folds { packet = packet.after(fold) }
  if packet.is_solved() { return :solved }
  if packet.is_spoiled() or packet.width * packet.height == 1 { return :spoiled }

  solution = entry.profile?.solutions.first_where(solution => solution.starts_with(folds))
    else return :astray
  :on_course(solution.size - folds.size)
}
