// Which levels the filter and the search show, and in what order.
import test_tabs { css, wait }
import ./fixture { listed, open_studio }

with test_tabs

test "choices in one facet add up, and those in different facets narrow" {
  tab = open_studio()
  tab.click("1 fold")
  tab.click("3 folds")
  expect listed(tab) == ["Half", "Sleeve", "Blanket"]
  tab.click("Cover-up required")
  expect listed(tab) == ["Blanket"] and tab.texts(css(".tally")) == ["1 level"]
  tab.click("Remove Cover-up required")
  tab.click("1 good opening")
  expect listed(tab) == ["Sleeve", "Blanket"]
  tab.click("Clear all")
  expect listed(tab).size == 5
}

test "an unsolved level is under no trick, not even as unused" {
  tab = open_studio()
  tab.click("Double unused")
  expect listed(tab) == ["Ends", "Sleeve", "Blanket"]
}

test "the last choice of openings also takes the levels that have more" {
  // A separate brute-force solver finds 12 good openings for this one.
  tab = open_studio("Pinwheel\naa.b/...b/d.../d.cc\n\nBook\naa".replace("/", "\n"))
  tab.click("6 or more good openings")
  expect tab.texts(css(".tile .facts")) == ["4 folds · 12 openings"]
}

test "lowering the limit relabels the levels that are past it" {
  tab = open_studio()
  tab.click("3 folds")
  tab.click("Limit of 2 folds")
  wait(1s)
  expect tab.is_visible("No level fits all of that. Try taking a filter away.")
  tab.click("Remove 3 folds")
  tab.click("Unsolved within 2 folds")
  expect listed(tab) == ["Sleeve", "Checkers", "Blanket"]
  expect tab.count(css(".facts", text: "Unsolved within 2 folds")) == 3
  expect tab.count(css(".tile .tag")) == 0
  expect tab.is_visible("Remove Unsolved within 2 folds")
}

test "a level that takes five folds is solved only at the highest limit" {
  tab = open_studio("Ume\n.bbc\n..dd\naa.c")
  expect tab.texts(css(".tile .facts")) == ["Unsolved within 4 folds"]
  tab.click("Limit of 5 folds")
  wait(1s)
  tab.click("5 folds")
  expect listed(tab) == ["Ume"]
}

test "searching for a duplicate finds its original" {
  tab = open_studio()
  tab.type("Find by name", " AGAIN ")
  expect listed(tab) == ["Ends"]
}

test "unsolved levels sort last both ways" {
  tab = open_studio()
  tab.type("Order", "Easiest first")
  expect listed(tab) == ["Half", "Ends", "Sleeve", "Blanket", "Checkers"]
  tab.type("Order", "Hardest first")
  expect listed(tab) == ["Blanket", "Sleeve", "Ends", "Half", "Checkers"]
}
