import test_tabs { css }
import ./fixture { listed, marks, open_studio }

with test_tabs

test "each tile has its level's figures, and only the tricks that it requires" {
  tab = open_studio()
  expect listed(tab) == ["Half", "Ends", "Sleeve", "Checkers", "Blanket"]
  expect tab.texts(css(".tile .facts")) == [
    "1 fold · 2 openings",
    "2 folds · 4 openings",
    "3 folds · 1 opening",
    "Unsolved within 4 folds",
    "3 folds · 1 opening",
  ]
  expect tab.texts(css(".tile .difficulty")) == ["1.66", "2.33", "3.83", "3.87"]
  expect tab.texts(css(".tile .tag"))
    == ["Double", "Tuck", "Hold back", "Cover-up", "Tuck", "Overhang"]
}

test "an empty library says what to do" {
  expect open_studio("").is_visible("The library is empty. Add some levels under “Your levels”.")
}

test "a tile draws its own level" {
  tab = open_studio()
  expect marks(tab, ".unsolved")
    == ["ring (0 0)", "diamond (10 0)", "diamond (0 10)", "ring (10 10)"]
}

test "a long name stays in its own tile, and so does the difficulty beside it" {
  tab = open_studio("batch_2027_01_seed_000123\naa\n\nHalf\nabba")
  expect not tab.overflows_horizontally(css(".tile"))
}
