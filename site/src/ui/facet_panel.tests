import test_tabs { css }
import ./fixture { open_studio, style_of }

with test_tabs

test "a facet's counts follow the other facets, and not its own" {
  tab = open_studio()
  expect tab.texts(css(".column .count")).join("") == "11201" + "210100" + "0410"
  expect tab.texts(css(".cell.required")).join("") == "121110"
  tab.click("3 folds")
  expect tab.texts(css(".column .count")).join("") == "11201" + "200000" + "0110"
  expect tab.is_disabled("Double required")
}

test "the counts follow the search" {
  tab = open_studio()
  tab.type("Find by name", "half")
  expect tab.texts(css(".column .count")).join("") == "10000" + "010000" + "0100"
  expect tab.texts(css(".cell.required")).join("") == "000100"
}

test "the grid of tricks is headed by what it counts" {
  expect open_studio().texts(css(".facets h2"))[2] == "Tricks in the solutions"
}

test "each count stands under its own heading" {
  tab = open_studio()
  expect tab.texts(css(".matrix .heading")) == ["Required", "Optional", "Unused"]
  expect tab.texts(css(".matrix .trick, .cell"))[..8].join(" ") == "Cover-up 1 1 2 Tuck 2 0 2"
  expect tab.texts(css(".tick")).join(" ") == "1 2 3 4 Unsolved " + "1 2 3 4 5 6+ " + "1 2 3 4"
}

test "a bar is as tall as its count" {
  tab = open_studio()
  expect style_of(tab, "[aria-label='2 folds'] .bar") == "height:18px"
  expect style_of(tab, "[aria-label='3 folds'] .bar") == "height:36px"
}
