import test_tabs { BrowserTab, css, wait }
import ./fixture { marks, open_studio, style_of }

with test_tabs

fn playing(name: Str) -> BrowserTab {
  tab = open_studio()
  tab.click(name)
  tab.click("Fold it yourself")
  tab
}

test "a level is folded by hand, with only its legal folds on offer" {
  tab = playing("Ends")
  expect tab.count(css(".handle")) == 6
  expect style_of(tab, "[aria-label='Fold the right column over']") == "--hinge:3"
  tab.hover("Fold the left column over")
  expect tab.count(css(".guide.left")) == 1
  tab.click("Fold the left column over")
  expect tab.is_visible("On course, with 1 fold to go.") and tab.count(css(".handle")) == 4
  expect marks(tab, ".landed") == ["met ring (0 0)", "diamond (10 0)", "diamond (20 0)"]
  tab.click("Fold the right column over")
  expect tab.is_visible("Solved in 2 folds!") and tab.count(css(".handle")) == 0
}

test "a wrong fold is called out, and can be undone" {
  tab = playing("Ends")
  tab.click("Fold the left 2 columns over")
  expect tab.is_visible("No shortest solution begins this way.")
  tab.click("Fold the left column over")
  expect tab.is_visible("Some marks can no longer meet. Unfold, and try another way.")
  tab.click("Unfold")
  expect marks(tab, ".landed") == ["ring (0 0)", "ring (10 0)"]
  tab.click("Start over")
  expect marks(tab, ".landed").size == 4 and tab.is_disabled("Unfold")
}

test "a long way round is compared with the shortest" {
  tab = open_studio("Wide\naa..")
  tab.click("Fold it yourself")
  tab.click("Fold the right column over")
  tab.click("Fold the left column over")
  expect tab.is_visible("Solved in 2 folds. It can be done in 1.")
}

test "another level starts flat" {
  tab = playing("Ends")
  tab.click("Fold the left 3 columns over")
  tab.click("Checkers")
  expect marks(tab, ".landed").size == 4 and tab.is_disabled("Unfold")
}

test "a level that's past the limit can still be solved by hand" {
  tab = playing("Sleeve")
  tab.click("Limit of 2 folds")
  wait(1s)
  tab.click("Fold the top row over")
  expect tab.is_visible("This can't be solved within the limit, but you may go past it.")
  for _ in 0..2 { tab.click("Fold the left column over") }
  expect tab.is_visible("Solved in 3 folds!")
}

test "a sealed mark is pointed out at once, while there are still folds to make" {
  // Two folds from the left roll the first ring up between two blanks.
  tab = open_studio("Long\na...a")
  tab.click("Fold it yourself")
  for _ in 0..2 { tab.click("Fold the left column over") }
  expect tab.is_visible("Some marks can no longer meet. Unfold, and try another way.")
  expect tab.count(css(".handle")) == 4
}
