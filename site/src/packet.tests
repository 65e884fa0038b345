import ./fold { legal_folds }
import ./helpers { moves, sheet }

fn folded(rows: Str, folds: Str) -> Packet {
  var packet = Packet.flat(sheet(rows))
  for fold in moves(folds) { packet = packet.after(fold) }
  packet
}

expect legal_folds(3, 2) == moves("left 1, right 1, top 1, bottom 1, left 2, right 2")
expect legal_folds(1, 1).is_empty()

test "marks meet across a crease that's halfway between them, from either side" {
  expect folded("a..a.", "left 2").is_solved()
  expect folded("a..a.", "right 3").is_solved()
  expect not folded("a..a.", "right 2").is_solved()
  expect folded("./a/a", "bottom 1").is_solved()
}

test "every pair has to meet" {
  expect not folded("aabb", "left 1").is_solved()
  expect folded("aabb", "left 1, right 1").is_solved()
}

test "ink soaks through, so a mark can meet by its back" {
  expect folded("a.a", "left 1, right 1").is_solved()
}

test "marks in one stack haven't met if there's paper between them" {
  packet = folded("a./.a", "left 1, top 1")
  expect packet.couples[0].first.spot == packet.couples[0].second.spot
  expect not packet.is_solved() and packet.is_spoiled()
}
