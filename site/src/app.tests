import test_tabs { css, open_tab, wait }

test "the page opens on the sample, solved within four folds" with test_tabs {
  set_time_limit(120s)
  tab = open_tab("/")
  wait(1s)
  expect tab.texts(css(".summary")) == ["353 distinct levels, with 127 duplicates folded in"]
  expect tab.count(css(".tile")) == 353
  expect tab.count(css(".facts", text: "Unsolved within 4 folds")) == 38
}
