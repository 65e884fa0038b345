import json
import test_tabs { css, wait }
import ./fixture { gathered, open_studio }

with test_tabs

test "two tabs gather into one sequence" {
  (first, second) = (open_studio(), open_studio())
  first.click("Gather Ends")
  second.click("Gather Half")
  wait(1s)
  expect gathered(first) == ["Half", "Ends"] and gathered(second) == ["Half", "Ends"]
}

test "a sequence keeps its order and its solutions when its levels leave the library" {
  tab = open_studio("")
  tab.store(:local, "sequence", json.encode("Sleeve\naab\nb..\n\nHalf\nabba\n"))
  tab.reload()
  wait(1s)
  expect tab.texts(css(".grade")) == ["3.83", "1.66 ↓"]
  tab.click("Show Half")
  expect tab.texts(css(".move")) == ["Fold the left 2 columns over"]
}

test "a saved sequence that was damaged starts empty, and can be gathered again" {
  tab = open_studio()
  tab.store(:local, "sequence", json.encode("Half\nabb"))
  tab.click("Gather Ends")
  expect gathered(tab) == ["Ends"]
}
