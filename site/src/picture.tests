import ./helpers { moves, sheet }

test "a flap shows its back, its edge, a match, and a faint mark beneath it" {
  level = sheet("aa./.bb")
  picture = Picture(level, moves("left 1"))
  expect (picture.width, picture.height) == (2, 2)
  expect picture.backs == [Spot { x: 0, y: 0 }, Spot { x: 0, y: 1 }]
  expect picture.left_edges == [Spot { x: 1, y: 0 }, Spot { x: 1, y: 1 }]
  expect picture.top_edges.is_empty()
  expect picture.blots == [
    Blot { ink: :ring, spot: Spot { x: 0, y: 0 }, is_hidden: false, has_met: true },
    Blot { ink: :diamond, spot: Spot { x: 0, y: 1 }, is_hidden: true, has_met: false },
    Blot { ink: :diamond, spot: Spot { x: 1, y: 1 }, is_hidden: false, has_met: false },
  ]
}

test "a flap from the top has its edge below it" {
  picture = Picture(sheet("a./a./.."), moves("top 1"))
  expect picture.top_edges == [Spot { x: 0, y: 1 }, Spot { x: 1, y: 1 }]
  expect picture.left_edges.is_empty()
}
