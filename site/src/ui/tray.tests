import test_tabs { css, wait }
import ./fixture { gathered, marks, open_studio, style_of }

with test_tabs

test "a stair draws its level, and rises with its difficulty" {
  tab = open_studio()
  tab.click("Gather Sleeve")
  expect marks(tab, ".stair") == ["ring (0 0)", "ring (10 0)", "diamond (20 0)", "diamond (0 10)"]
  expect style_of(tab, ".stair") == "--rise:63%"
}

test "levels that are unsolved aren't said to run from easiest to hardest" {
  // Within 2 folds nothing tells these apart, but Blanket is the harder.
  tab = open_studio()
  tab.click("Limit of 2 folds")
  wait(1s)
  for name in ["Blanket", "Sleeve", "Half"] { tab.click("Gather {name}") }
  expect gathered(tab) == ["Half", "Blanket", "Sleeve"]
  expect tab.texts(css(".trend")) == ["3 levels, with 2 unsolved"]
}

test "an order that's called easiest to hardest still is when the limit is raised" {
  set_time_limit(120s)
  names: List<Text> = ["Half", "Ends", "Sleeve", "Blanket", "Checkers"]
  first = each(names)
  tab = open_studio()
  tab.click("Gather {first}")
  for second in names {
    if second == first { continue }
    tab.click("Limit of 2 folds")
    wait(1s)
    tab.click("Gather {second}")
    is_promised = tab.has_text(css(".trend"), "easiest to hardest")
    tab.click("Limit of 5 folds")
    wait(1s)
    expect not (is_promised and tab.is_visible("Sort it"))
    tab.click("Take out {second}")
  }
}
