import test_tabs { BrowserTab, css, open_tab, wait }

with test_tabs

fn tile(name: Str) -> Text { css(".tile:has([aria-label='Gather {name}'])") }

// Scrolls as she would, past the header and then to the tile, and says whether all of it shows.
fn can_show_whole(tab: BrowserTab, target: Str, window_height: Int) -> Bool {
  tab.scroll_by(css(".masthead"), 0, tab.bounding_box(css(".masthead")).height)
  tab.scroll_by(css(".gallery"), 0, bottom_of(tab, target) - lowest_in_view(tab, window_height))
  is_whole(tab, target, window_height)
}

fn is_whole(tab: BrowserTab, target: Str, window_height: Int) -> Bool {
  highest = max(0.0, max(tab.bounding_box(css(".gallery")).y, bottom_of(tab, css(".toolbar"))))

  // A box scrolls by whole pixels.
  tab.bounding_box(target).y > highest - 1.0
    and bottom_of(tab, target) < lowest_in_view(tab, window_height) + 1.0
}

fn lowest_in_view(tab: BrowserTab, window_height: Int) -> F64 {
  min(F64(window_height), min(bottom_of(tab, css(".gallery")), tab.bounding_box(css(".tray")).y))
}

fn bottom_of(tab: BrowserTab, target: Str) -> F64 {
  box = tab.bounding_box(target)
  box.y + box.height
}

test "on a phone that's held either way, she can gather a second level, and see a tile with eight" {
  set_time_limit(10m)
  tab = open_tab("/")
  wait(1s)
  phones = [(667, 375), (568, 320), (844, 390), (320, 568)]
  for (width, height) in phones {
    tab.resize(width, height)
    tab.click("Gather Tsuru 1")
    expect can_show_whole(tab, tile("Kame 2"), height)
    for press in ["Gather Kame 2", "Download", "Clear"] { tab.click(press) }
    file = tab.downloads().last() else panic("nothing was downloaded")
    names = file.text().split_text("\n\n").list().map(part => "{part.cut('\n').0}")
    expect names == ["Kame 2", "Tsuru 1"]
  }

  for name in tab.texts(css(".tile:nth-child(-n + 8) .name")) { tab.click("Gather {name}") }
  expect tab.downloads().size == 4 and tab.count(css(".stair")) == 8
  for (width, height) in phones {
    tab.resize(width, height)
    expect can_show_whole(tab, tile("Kame 2"), height)
    tab.click(css(".tile .name", text: "Kame 2"))
    expect tab.texts(css("#level-heading h2")) == ["Kame 2"]
    if tab.is_visible("Back to the levels") { tab.click("Back to the levels") }
  }
}
