// Where the keys j, k, a and ? work, and where they don't.
import random
import test_tabs { BrowserTab, css }
import ../helpers { levels_of_each_role }
import ./fixture { gathered, open_studio }

with test_tabs

test "the keys walk through the levels and gather them, but not from the search field" {
  tab = open_studio()
  for key in ["k", "j", "j", "k", "a"] { tab.press(key) }
  expect tab.texts(css(".selected .name")) == ["Ends"]
  tab.press_in("Find by name", "a")
  expect gathered(tab) == ["Ends"]
}

test "the keys work in the level's drawer" {
  tab = open_studio()
  tab.resize(800, 900)
  for key in ["j", "j", "k", "a"] { tab.press(key) }
  expect tab.texts(css(".drawer h2")) == ["Ends"]
  expect gathered(tab) == ["Ends"]
  tab.press("j")
  expect tab.texts(css(".drawer h2")) == ["Sleeve"]
}

// The level that's shown, and then the sequence.
fn key_effects(tab: BrowserTab) -> List<Text> {
  tab.texts(css("#level-heading h2")) + gathered(tab)
}

// A click leaves the focus on a control, which the click or the next key may disable or remove.
test "any run of keys and clicks does the same in the drawer as on a desktop" {
  set_time_limit(120s)
  var rng = random.new(each(0..2))
  (wide, narrow) = (open_studio(browser: "wide"), open_studio(browser: "narrow"))
  narrow.resize(800, 900)
  for tab in [wide, narrow] { tab.click(css(".tile .name", text: "Half")) }
  controls = ["Step forward", "Step back", "Next solution", "Solutions", "Fold it yourself"]
  for round in 0..20 {
    control = if round == 0 { "Step forward" } else { controls[rng.below(controls.size)] }
    key = ["j", "k", "a"][rng.below(3)]
    for tab in [wide, narrow] {
      if tab.is_visible(control) and tab.is_enabled(control) { tab.click(control) }
      tab.press(key)
    }

    expect key_effects(narrow) == key_effects(wide)
  }
}

test "the keys do nothing in the search field, the editor or the help, at either width" {
  set_time_limit(120s)
  tab = open_studio()
  tab.resize(each(1440, 800), 900)
  tab.press_in("Find by name", "a")
  tab.press_in("Find by name", "j")
  tab.type("Find by name", "")

  tab.click("Your levels")
  for key in ["j", "a"] { tab.press_in("Cancel", key) }
  tab.click("Cancel")
  expect tab.texts(css(".selected .name")) == ["Half"] and tab.count(css(".stair")) == 0

  // In a narrow window, the help opens over the drawer.
  for key in ["j", "?", "j", "a"] { tab.press(key) }
  expect tab.is_visible("The puzzle")
  tab.press("escape")
  expect key_effects(tab) == ["Ends"]
  tab.press("a")
  expect key_effects(tab) == ["Ends", "Ends"]
}

test "the keys still work after a tick" {
  tab = open_studio()
  tab.click("Knows Tuck")
  tab.press("j")
  expect tab.texts(css(".selected .name")) == ["Ends"]
}

test "a letter that's typed in the menu doesn't gather a level" {
  tab = open_studio(levels_of_each_role)
  tab.click("Plan a lesson")
  for key in ["j", "a"] { tab.press(key) }
  expect gathered(tab) == [] and tab.texts(css(".selected .name")) == ["Half"]
}
