import test_tabs { css }
import ../helpers { levels_of_each_role }
import ./fixture { gathered, listed, open_studio }

with test_tabs

test "the download has each level with its solution" {
  tab = open_studio()
  tab.click("Gather Checkers")
  tab.click("Gather Half")
  tab.click("Download")
  expect tab.downloads()[0].text() == """
    Half
    abba
    # 1 fold
    # Teaches Double
    # Requires: Double
    # 1. Fold the left 2 columns over

    Checkers
    ab
    ba
    # Unsolved within 4 folds

    """
}

test "the download doesn't require a trick that only some solutions use" {
  // Its other solution, right 2, is an Overhang.
  tab = open_studio("Boat\naa.")
  tab.click("Gather Boat")
  tab.click("Download")
  expect tab.downloads()[0].text()
    == "Boat\naa.\n# 1 fold\n# Practice\n# 1. Fold the left column over\n"
}

test "the download has every required trick, and the folds in the order that solves the level" {
  tab = open_studio()
  tab.click("Gather Sleeve")
  tab.click("Download")
  expect tab.downloads()[0].text() == """
    Sleeve
    aab
    b..
    # 3 folds
    # Too soon
    # Requires: Tuck
    # Requires: Hold back
    # 1. Fold the top row over
    # 2. Fold the left column over
    # 3. Fold the left column over

    """
}

test "a download can be opened again as levels" {
  tab = open_studio()
  for name in ["Checkers", "Blanket", "Ends"] { tab.click("Gather {name}") }
  tab.click("Download")
  reopened = open_studio(tab.downloads()[0].text())
  expect listed(reopened) == ["Ends", "Blanket", "Checkers"]
  expect reopened.count(css(".gather[aria-pressed=true]")) == 3
}

const sleeve_after_stack = """
  Sleeve
  aab
  b..
  # 3 folds
  # Teaches Hold back
  # Requires: Tuck
  # Requires: Hold back
  # 1. Fold the top row over
  # 2. Fold the left column over
  # 3. Fold the right column over

  """

test "an earlier lesson changes the solution that's previewed and downloaded" {
  tab = open_studio(levels_of_each_role)
  for press in ["Knows Tuck", "Gather Sleeve", "Sleeve"] { tab.click(press) }
  expect tab.is_visible("Solution 1 of 2")
  tab.click("Gather Stack")
  expect tab.is_visible("Solution 2 of 2")
  tab.click("Download")
  expect tab.downloads()[0].text().ends_with(sleeve_after_stack)
}

test "a planned lesson is previewed and downloaded with the solution that keeps to the plan" {
  tab = open_studio(levels_of_each_role)
  for press in ["Knows Tuck", "Plan a lesson", "Teach Hold back"] { tab.click(press) }
  expect gathered(tab) == ["Stack", "Sleeve"]
  tab.click("Show Sleeve")
  expect tab.is_visible("Solution 2 of 2")
  tab.click("Download")
  expect tab.downloads()[0].text().ends_with(sleeve_after_stack)
}
