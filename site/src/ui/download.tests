import test_tabs { css }
import ./fixture { listed, open_studio }

with test_tabs

test "the download has each level with its solution" {
  tab = open_studio()
  tab.click("Gather Checkers")
  tab.click("Gather Half")
  tab.click("Download")
  expect tab.downloads()[0].text() == """
    Half
    abba
    # 1 fold
    # Teaches Double
    # Requires: Double
    # 1. Fold the left 2 columns over

    Checkers
    ab
    ba
    # Unsolved within 4 folds

    """
}

test "the download doesn't require a trick that only some solutions use" {
  // Its other solution, right 2, is an Overhang.
  tab = open_studio("Boat\naa.")
  tab.click("Gather Boat")
  tab.click("Download")
  expect tab.downloads()[0].text()
    == "Boat\naa.\n# 1 fold\n# Practice\n# 1. Fold the left column over\n"
}

test "the download has every required trick, and the folds in the order that solves the level" {
  tab = open_studio()
  tab.click("Gather Sleeve")
  tab.click("Download")
  expect tab.downloads()[0].text() == """
    Sleeve
    aab
    b..
    # 3 folds
    # Too soon
    # Requires: Tuck
    # Requires: Hold back
    # 1. Fold the top row over
    # 2. Fold the left column over
    # 3. Fold the left column over

    """
}

test "a download can be opened again as levels" {
  tab = open_studio()
  for name in ["Checkers", "Blanket", "Ends"] { tab.click("Gather {name}") }
  tab.click("Download")
  reopened = open_studio(tab.downloads()[0].text())
  expect listed(reopened) == ["Ends", "Blanket", "Checkers"]
  expect reopened.count(css(".gather[aria-pressed=true]")) == 3
}
