// Adding, taking out, dragging, sorting and Suggest.
import test_tabs { css, open_tab, wait }
import ./fixture { gathered, open_studio }

with test_tabs

test "levels are gathered in order of difficulty, and kept" {
  tab = open_studio()
  tab.click("Gather Blanket")
  tab.click("Add to sequence")
  tab.click("Gather Ends")
  tab.reload()
  wait(1s)
  expect gathered(tab) == ["Half", "Ends", "Blanket"]
  expect tab.texts(css(".grade")) == ["1.66", "2.33", "3.87"]
  expect tab.is_visible("3 levels, from easiest to hardest")
  tab.click("Gather Ends")
  tab.click("Take out Half")
  expect gathered(tab) == ["Blanket"]
}

test "a ninth level is refused" {
  rows = ["aa", "aa.", "a.a", "aa..", ".aa.", "a.a.", "a..a", "abba", "aabb"]
  tab = open_studio(rows.map(row => "Strip {row}\n{row}").join("\n\n"))
  for row in rows { tab.click("Gather Strip {row}") }
  expect gathered(tab).size == 8
  expect tab.has_text(css(".toast"), "A sequence has at most 8 levels.")
}

test "dragging a level out of order shows the dip, and sorting mends it" {
  tab = open_studio()
  tab.click("Suggest")
  expect gathered(tab) == ["Half", "Ends", "Sleeve", "Blanket"]
  tab.drag(css(".run li:first-child .riser"), css(".run li:last-child .remove"))
  expect gathered(tab) == ["Ends", "Sleeve", "Blanket", "Half"]
  expect tab.texts(css(".dips .grade")) == ["1.66 ↓"]
  tab.click("Sort it")
  expect gathered(tab) == ["Half", "Ends", "Sleeve", "Blanket"]
}

test "Suggest spreads five levels over the sample, by difficulty alone" {
  set_time_limit(5m)
  tab = open_tab("/")
  wait(1s)
  tab.click("Suggest")
  expect gathered(tab) == ["Nami 16", "Tsuru 25", "Kame 12", "Kame 39", "Tsuru 3"]
  expect tab.texts(css(".grade")) == ["1.75", "2.50", "3.37", "4.20", "4.95"]
  expect tab.texts(css(".too-soon")) == ["2 too soon"]
}

test "during a solve, Suggest picks from the old levels, even those that differ only in ink" {
  tab = open_studio("Half\nabba\n\nFlip\nbaab\n\nSleeve\naab\nb..")
  for press in ["Limit of 2 folds", "Suggest"] { tab.click(press) }
  expect tab.has_text(css(".summary"), "Solving")
  wait(1s)
  expect gathered(tab) == ["Half", "Flip", "Sleeve"]
  expect tab.texts(css(".grade")) == ["1.66", "1.66", "Unsolved"]
  expect tab.texts(css(".trend")) == ["3 levels, with 1 unsolved"]
}
