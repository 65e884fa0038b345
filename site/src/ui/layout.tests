// Narrow and short windows. test/forced_colors.py has high-contrast themes.
import json
import random
import test_tabs { BrowserTab, becomes_true, css, open_tab, wait }
import ../helpers { long_course }
import ../tricks { Trick }
import ./fixture { inspected, listed, open_studio }

with test_tabs

fn tile(name: Str) -> Text { css(".tile:has([aria-label='Gather {name}'])") }

// Scrolls to the top, past the header and then to the tile, and says whether all of it shows.
fn can_show_whole(tab: BrowserTab, target: Str, window_height: Int) -> Bool {
  tab.scroll_by(css(".about"), 0, -1000)
  tab.scroll_by(css(".masthead"), 0, tab.bounding_box(css(".masthead")).height)
  tab.scroll_by(css(".gallery"), 0, bottom_of(tab, target) - lowest_in_view(tab, window_height))
  is_whole(tab, target, window_height)
}

fn is_whole(tab: BrowserTab, target: Str, window_height: Int) -> Bool {
  highest = max(0.0, max(tab.bounding_box(css(".gallery")).y, bottom_of(tab, css(".toolbar"))))

  // A box scrolls by whole pixels.
  tab.bounding_box(target).y > highest - 1.0
    and bottom_of(tab, target) < lowest_in_view(tab, window_height) + 1.0
}

fn lowest_in_view(tab: BrowserTab, window_height: Int) -> F64 {
  min(F64(window_height), min(bottom_of(tab, css(".gallery")), tab.bounding_box(css(".tray")).y))
}

fn bottom_of(tab: BrowserTab, target: Str) -> F64 {
  box = tab.bounding_box(target)
  box.y + box.height
}

test "on a phone that's held either way, she can gather a second level, and see a tile with eight" {
  set_time_limit(10m)
  tab = open_tab("/")
  wait(1s)
  phones = [(667, 375), (568, 320), (844, 390), (320, 568)]
  for (width, height) in phones {
    tab.resize(width, height)
    tab.click("Gather Tsuru 1")
    expect can_show_whole(tab, tile("Kame 2"), height)
    for press in ["Gather Kame 2", "Download", "Clear"] { tab.click(press) }
    file = tab.downloads().last() else panic("nothing was downloaded")
    names = file.text().split_text("\n\n").list().map(part => "{part.cut('\n').0}")
    expect names == ["Kame 2", "Tsuru 1"]
  }

  for name in tab.texts(css(".tile:nth-child(-n + 8) .name")) { tab.click("Gather {name}") }
  expect tab.downloads().size == 4 and tab.count(css(".stair")) == 8
  for (width, height) in phones {
    tab.resize(width, height)
    expect can_show_whole(tab, tile("Kame 2"), height)
    tab.click(css(".tile .name", text: "Kame 2"))
    expect inspected(tab) == "Kame 2"
    if tab.is_visible("Back to the levels") { tab.click("Back to the levels") }
  }
}

// It requires all six tricks, so no tile is taller.
const tallest_level = "Every\nacd\nbcb\nad."

// None is in the library, and that mark makes the tray as tall as it gets.
const strays: List<Text> = ["aa", "aa.", "a.a", "aa..", ".aa.", "a.a.", "a..a", "abba"]

test "in any window from 320 by 320, with up to eight gathered, everything is within reach" {
  set_time_limit(10m)
  is_filtered = each(false, true)
  var rng = random.new(if is_filtered { 1 } else { 2 })
  tab = open_studio("{long_course}\n\n{tallest_level}")

  // Each choice adds a button to the bar above the tiles.
  if is_filtered {
    for choice in ["1 fold", "2 folds", "3 folds", "4 folds", "2 pairs", "3 pairs", "4 pairs"] {
      tab.click(choice)
    }

    for trick in Trick.all { tab.click("{trick.label} required") }
  }

  for round in 0..16 {
    // These are the two sides of each width at which the header, the tray or a panel changes.
    width = [320, 640, 641, 819, 820, 1000, 1001, 1119, 1120, 1440][round % 10]
    height = if round % 3 == 0 { 320 } else { 320 + rng.below(420) }
    count = if round % 2 == 0 { 8 } else { rng.below(8) }
    tab.resize(width, height)
    saved = strays[..count].map(row => "Strip {row}\n{row}").join("\n\n")
    tab.store(:local, "sequence", json.encode(saved))
    expect_all_in_reach(tab, height)
  }
}

fn expect_all_in_reach(tab: BrowserTab, height: Int) {
  expect can_show_whole(tab, tile("Every"), height)
  expect not tab.overflows_horizontally(css("html"))
  before = tab.count(css(".stair"))
  tab.click("Gather Every")
  expect tab.count(css(".stair")) == min(8, before + 1)
  tab.click(css(".tile .name", text: "Every"))
  expect inspected(tab) == "Every"
  if tab.is_visible("Back to the levels") { tab.click("Back to the levels") }
  if tab.is_visible("Filter") {
    for press in ["Filter", "Back to the levels"] { tab.click(press) }
  }

  // The tiles scroll by themselves, so they have to leave her something to scroll the page by.
  expect tab.bounding_box(css(".gallery")).height <= F64(height - 40)
  tab.scroll_by(css(".about"), 0, 1000)
  expect (bottom_of(tab, css(".tray")) - F64(height)).abs() < 1.0
  expect tab.bounding_box(css(".tray")).y >= 0.0 and bottom_of(tab, "Download") < F64(height)
  tab.scroll_by(css(".about"), 0, -1000)
  expect tab.bounding_box(css(".masthead")).y == 0.0
  wait(1m)
}

test "a window with room for a tile has the header and the tray in view, and doesn't scroll" {
  set_time_limit(5m)
  tab = open_studio()
  tab.click("Suggest")
  for (width, height) in [(1440, 900), (1280, 540), (1024, 600), (360, 640), (360, 580)] {
    tab.resize(width, height)
    tab.scroll_by(css(".masthead"), 0, 1000)
    expect tab.bounding_box(css(".masthead")).y == 0.0
    expect (bottom_of(tab, css(".tray")) - F64(height)).abs() < 1.0

    // Except on a phone, the search bar stays above the tiles.
    tab.scroll_by(css(".gallery"), 0, 1000)
    gallery_top = tab.bounding_box(css(".gallery")).y
    expect width <= 640 or tab.bounding_box(css(".toolbar")).y == gallery_top
  }
}

test "in a short window, j brings all of a tile into view, and Undo stays under the pointer" {
  set_time_limit(5m)
  (width, height) = each((320, 320), (667, 375), (844, 390))
  tab = open_studio()
  tab.resize(width, height)
  for press in ["Gather Half", "Clear", "Suggest"] { tab.click(press) }
  before = tab.bounding_box("Undo")
  for stairs in [0, 1] {
    tab.click("Undo")
    expect tab.count(css(".stair")) == stairs
      and (tab.bounding_box("Undo").y - before.y).abs() < 2.0
  }

  for _ in 0..4 { tab.press("j") }
  wait(1s)
  expect is_whole(tab, tile("Blanket"), height)
}

// Slides a finger up or down an element, or as far as the edge of a window that's 320 high.
fn swipe(tab: BrowserTab, place: Str, from: F64, to: F64) {
  tab.finger_down(css(place), 30, from)
  top = tab.bounding_box(css(place)).y
  tab.finger_move(css(place), 30, max(2.0 - top, min(to, 318.0 - top)))
  tab.finger_up()
}

test "in a short window, a finger reaches the tray and comes back, and the details stay beside it" {
  tab = open_studio()
  tab.resize(844, 320)
  tab.click("Gather Half")
  swipe(tab, ".masthead", from: 60, to: 5)
  swipe(tab, ".stair", from: 20, to: -200)
  expect bottom_of(tab, "Download") < 320.0 and tab.bounding_box(css(".details")).y.abs() < 1.0
  swipe(tab, ".stair", from: 5, to: 400)
  expect bottom_of(tab, css(".masthead")) > 20.0
  swipe(tab, ".masthead", from: 60, to: 400)
  expect tab.bounding_box(css(".masthead")).y == 0.0
}

test "the details dock from 820 wide and the filters from 1120, and docking closes a drawer" {
  tab = open_studio("Half\nabba\n\nEnds\naabb")
  tab.resize(800, 900)
  tab.click("Ends")
  expect tab.texts(css(".drawer h2")) == ["Ends"]
  tab.resize(820, 900)
  expect tab.count(css(".drawer")) == 0 and tab.texts(css(".details h2")) == ["Ends"]
  tab.resize(819, 900)
  expect tab.count(css(".drawer, .details")) == 0
  tab.resize(1119, 900)
  expect tab.is_visible("Filter")
  tab.resize(1120, 900)
  expect not tab.is_visible("Filter")
}

test "where the bar may take two rows, it needs room for both to stay above the tiles" {
  set_time_limit(5m)
  tab = open_studio()
  for (width, stays) in [
    (819, true), (820, false), (959, false), (960, true),
    (1119, true), (1120, false), (1199, false), (1200, true),
  ] {
    // A gallery that's 320 high has room for a tile under one row, and not under two.
    tab.resize(width, 900)
    tab.resize(width, 900 + 320 - tab.bounding_box(css(".gallery")).height.to_int_clamped(0, 900))
    tab.scroll_by(css(".gallery"), 0, 1000)
    expect (tab.bounding_box(css(".toolbar")).y == tab.bounding_box(css(".gallery")).y) == stays
  }
}

test "on a phone, the facets and the level open in drawers, and nothing overflows" {
  tab = open_studio()
  tab.resize(360, 740)
  tab.click("Suggest")
  tab.click("Filter")
  tab.click("Cover-up required")
  tab.click("Back to the levels")
  expect listed(tab) == ["Blanket"]
  expect not tab.overflows_horizontally(css("html"))
  tab.click(css(".tile .name"))
  expect tab.is_visible("3 folds · difficulty 3.87")
    and not tab.overflows_horizontally(css(".drawer"))
}

fn overflowing(tab: BrowserTab, places: List<Text>) -> List<Text> {
  places.filter(place => tab.overflows_horizontally(css(place)))
}

test "a plan of eight fits a narrow window, and a refusal doesn't cover the tray's buttons" {
  set_time_limit(120s)
  tab = open_studio(long_course)
  tab.resize(each(320, 390, 830), 740)
  for press in ["Plan a lesson", "Teach Overhang"] { tab.click(press) }
  expect tab.count(css(".stair .role")) == 8 and tab.bounding_box(css(".tray")).height < 250.0

  // Without the first lesson, the other seven are too soon.
  tab.click("Take out Double")
  tab.click("Gather Five")
  expect tab.is_visible("7 too soon")
  expect overflowing(tab, ["html", ".about", ".about .title", ".tile", ".stair", ".role"]) == []

  tab.type("Find by name", "Five")
  for press in ["Plan a lesson", "Teach Roll"] { tab.click(press) }
  wait(1s)
  toast = tab.bounding_box(css(".toast"))
  expect toast.y + toast.height <= tab.bounding_box(css(".about")).y

  tab.click("Filter")
  expect overflowing(tab, [".drawer", ".option"]) == []
  for press in ["Back to the levels", "How it works"] { tab.click(press) }
  expect overflowing(tab, [".help"]) == []
}

test "no name is too long for the places that show it" {
  name = each("seed_000123_", "折り鶴", "Crane and boat ").repeat(8).trim()
  tab = open_studio("{name}\naa.\n\n{name} again\n.aa")
  tab.resize(each(1440, 360), 900)
  tab.click("Suggest")
  expect overflowing(tab, ["html", ".tile", ".stair"]) == []

  tab.click("Your levels")
  tab.paste("Levels as text", "\n\n{name}")
  tab.add_file(name, "text/plain", [255])
  tab.drop_files(css(".drop-zone"), [name])
  expect becomes_true(1s, () => tab.count(css(".editor .danger")) == 2)
  expect overflowing(tab, [".editor"]) == []
  tab.click("Cancel")
  tab.click("Discard")

  tab.click(css(".tile .name"))
  expect overflowing(tab, [".details, .drawer", ".twins"]) == []
}
