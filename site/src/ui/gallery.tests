import test_tabs { BrowserTab, css, wait }
import ./fixture { listed, marks, open_studio, style_of }

with test_tabs

test "each tile has its level's figures, and only the tricks that it requires" {
  tab = open_studio()
  expect listed(tab) == ["Half", "Ends", "Sleeve", "Checkers", "Blanket"]
  expect tab.texts(css(".tile .facts")) == [
    "1 fold · 2 openings",
    "2 folds · 4 openings",
    "3 folds · 1 opening",
    "Unsolved within 4 folds",
    "3 folds · 1 opening",
  ]
  expect tab.texts(css(".tile .difficulty")) == ["1.66", "2.33", "3.83", "3.87"]
  expect tab.texts(css(".tile .tag"))
    == ["Double", "Tuck", "Hold back", "Cover-up", "Tuck", "Overhang"]
}

test "choices in one facet add up, and those in different facets narrow" {
  tab = open_studio()
  tab.click("1 fold")
  tab.click("3 folds")
  expect listed(tab) == ["Half", "Sleeve", "Blanket"]
  tab.click("Cover-up required")
  expect listed(tab) == ["Blanket"] and tab.texts(css(".tally")) == ["1 level"]
  tab.click("Remove Cover-up required")
  tab.click("1 good opening")
  expect listed(tab) == ["Sleeve", "Blanket"]
  tab.click("Clear all")
  expect listed(tab).size == 5
}

test "a facet's counts follow the other facets, and not its own" {
  tab = open_studio()
  expect tab.texts(css(".column .count")).join("") == "11201" + "210100" + "0410"
  expect tab.texts(css(".cell.required")).join("") == "121110"
  tab.click("3 folds")
  expect tab.texts(css(".column .count")).join("") == "11201" + "200000" + "0110"
  expect tab.is_disabled("Double required")
}

test "the grid of tricks is headed by what it counts" {
  expect open_studio().texts(css(".facets h2"))[2] == "Tricks in the solutions"
}

test "an unsolved level is under no trick, not even as unused" {
  tab = open_studio()
  tab.click("Double unused")
  expect listed(tab) == ["Ends", "Sleeve", "Blanket"]
}

test "lowering the limit relabels the levels that are past it" {
  tab = open_studio()
  tab.click("3 folds")
  tab.click("Limit of 2 folds")
  wait(1s)
  expect tab.is_visible("No level fits all of that. Try taking a filter away.")
  tab.click("Remove 3 folds")
  tab.click("Unsolved within 2 folds")
  expect listed(tab) == ["Sleeve", "Checkers", "Blanket"]
  expect tab.count(css(".facts", text: "Unsolved within 2 folds")) == 3
  expect tab.count(css(".tile .tag")) == 0
  expect tab.is_visible("Remove Unsolved within 2 folds")
}

test "unsolved levels sort last both ways" {
  tab = open_studio()
  tab.type("Order", "Easiest first")
  expect listed(tab) == ["Half", "Ends", "Sleeve", "Blanket", "Checkers"]
  tab.type("Order", "Hardest first")
  expect listed(tab) == ["Blanket", "Sleeve", "Ends", "Half", "Checkers"]
}

test "searching for a duplicate finds its original" {
  tab = open_studio()
  tab.type("Find by name", " AGAIN ")
  expect listed(tab) == ["Ends"]
}

test "an empty library says what to do" {
  expect open_studio("").is_visible("The library is empty. Add some levels under “Your levels”.")
}

test "a tile draws its own level, and a bar is as tall as its count" {
  tab = open_studio()
  expect marks(tab, ".unsolved")
    == ["ring (0 0)", "diamond (10 0)", "diamond (0 10)", "ring (10 10)"]
  expect style_of(tab, "[aria-label='2 folds'] .bar") == "height:18px"
  expect style_of(tab, "[aria-label='3 folds'] .bar") == "height:36px"
}

test "the last choice of openings also takes the levels that have more" {
  // A separate brute-force solver finds 12 good openings for this one.
  tab = open_studio("Pinwheel\naa.b/...b/d.../d.cc\n\nBook\naa".replace("/", "\n"))
  tab.click("6 or more good openings")
  expect tab.texts(css(".tile .facts")) == ["4 folds · 12 openings"]
}

test "each count stands under its own heading" {
  tab = open_studio()
  expect tab.texts(css(".matrix .heading")) == ["Required", "Optional", "Unused"]
  expect tab.texts(css(".matrix .trick, .cell"))[..8].join(" ") == "Cover-up 1 1 2 Tuck 2 0 2"
  expect tab.texts(css(".tick")).join(" ") == "1 2 3 4 Unsolved " + "1 2 3 4 5 6+ " + "1 2 3 4"
}

test "the counts follow the search" {
  tab = open_studio()
  tab.type("Find by name", "half")
  expect tab.texts(css(".column .count")).join("") == "10000" + "010000" + "0100"
  expect tab.texts(css(".cell.required")).join("") == "000100"
}

test "a level that takes five folds is solved only at the highest limit" {
  tab = open_studio("Ume\n.bbc\n..dd\naa.c")
  expect tab.texts(css(".tile .facts")) == ["Unsolved within 4 folds"]
  tab.click("Limit of 5 folds")
  wait(1s)
  tab.click("5 folds")
  expect listed(tab) == ["Ume"]
}

test "a long name stays in its own tile, and so does the difficulty beside it" {
  tab = open_studio("batch_2027_01_seed_000123\naa\n\nHalf\nabba")
  expect not tab.overflows_horizontally(css(".tile"))
}
