import test_tabs { css }
import ./fixture { open_studio }

with test_tabs

test "the help opens and closes" {
  tab = open_studio()
  tab.click("How it works")
  expect tab.is_visible("The puzzle") and tab.is_visible("Planning a lesson")
  expect tab.is_visible("Swapping a level")
  expect tab.texts(css(".help .role")) == ["Practice", "Teaches Tuck", "Too soon"]
  tab.press("escape")
  expect not tab.is_visible("The puzzle")
}
