import test_tabs { css }
import ./fixture { marks, open_studio }

with test_tabs

test "an optional trick comes with a solution that does without it" {
  tab = open_studio()
  tab.click("Sleeve")
  expect tab.texts(css(".tricks .tag")) == ["Tuck", "Hold back", "Cover-up", "Roll"]
  expect tab.texts(css(".usage"))[1..3] == ["Required: in every one", "Optional: in 1 of 2"]
  expect tab.texts(css(".tricks .avoidable")) == ["Cover-up", "Roll"]
  expect not tab.is_visible("See one without Tuck")
  tab.click("See one without Roll")
  expect tab.texts(css(".step .tag")) == ["Tuck", "Hold back", "Cover-up"]
}

test "the solution that does without a trick is found when it's the last of several" {
  tab = open_studio("Nami\n...ddc\n.....c\n.abba.\n......\n......")
  expect tab.texts(css(".step .tag")).has("Roll")
  tab.click("See one without Roll")
  expect tab.is_visible("Solution 4 of 4") and not tab.texts(css(".step .tag")).has("Roll")
}

test "each good opening leads to a solution that begins with it" {
  tab = open_studio()
  tab.click("Ends")
  expect tab.is_visible("Good openings: 4 of 6")
  expect tab.is_visible("Tricks in its 8 shortest solutions")
  expect tab.texts(css(".tricks .tag")) == ["Overhang", "Roll"]
  expect tab.texts(css(".usage")) == ["Optional: in 6 of 8", "Optional: in 4 of 8"]
  tab.click("right 3")
  expect tab.texts(css(".move"))[0] == "Fold the right 3 columns over"
}

test "a duplicate is drawn as it was delivered" {
  tab = open_studio()
  expect tab.count(css(".twins")) == 0
  tab.click("Ends")
  expect tab.texts(css(".twins li")) == ["Ends again, turned right"]
  expect marks(tab, ".twins") == ["ring (0 0)", "ring (0 10)", "diamond (0 20)", "diamond (0 30)"]
}

test "a level with no tricks says so" {
  expect open_studio("Book\naa").is_visible("None of them uses a trick.")
}
