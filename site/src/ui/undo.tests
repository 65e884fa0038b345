// What Undo takes back. plan.tests and swap.tests each try it on their own kind of step too.
import json
import random
import test_tabs { BrowserTab, css, wait }
import ./fixture { gathered, levels, open_studio, store_levels }

with test_tabs

fn can_undo(tab: BrowserTab) -> Bool { tab.is_visible("Undo") and tab.is_enabled("Undo") }

test "a suggestion follows the filter, and can be undone until the next change" {
  tab = open_studio()
  tab.click("Gather Half")
  tab.click("Tuck required")
  tab.click("Suggest")
  expect gathered(tab) == ["Sleeve", "Blanket"]
  tab.click("Undo")
  expect gathered(tab) == ["Half"]
  tab.click("Clear")
  expect gathered(tab).is_empty() and can_undo(tab)
  tab.click("Gather Sleeve")
  wait(1s)
  expect not can_undo(tab)
}

test "Undo takes back each Suggest and Clear in turn, however long she waits" {
  tab = open_studio()
  for name in ["Half", "Blanket"] { tab.click("Gather {name}") }
  tab.drag(css(".run li:last-child .riser"), css(".run li:first-child > button:first-child"))
  expect gathered(tab) == ["Blanket", "Half"]
  for press in ["Suggest", "Tuck required", "Suggest", "Suggest", "Clear"] { tab.click(press) }
  wait(1m)
  tab.click("Undo")
  expect gathered(tab) == ["Sleeve", "Blanket"]
  tab.click("Undo")
  expect gathered(tab) == ["Half", "Ends", "Sleeve", "Blanket"]
  tab.click("Undo")
  expect gathered(tab) == ["Blanket", "Half"] and tab.is_disabled("Undo")
}

fn open_after_clear_and_suggest() -> BrowserTab {
  tab = open_studio()
  for press in ["Gather Half", "Clear", "Suggest"] { tab.click(press) }
  tab
}

test "after Clear and then Suggest, one Undo gives an empty tray, and a second gives hers" {
  tab = open_after_clear_and_suggest()
  tab.click("Undo")
  expect gathered(tab) == []
  tab.click("Undo")
  expect gathered(tab) == ["Half"]
}

test "after a double click on Suggest, Undo brings back what she had gathered" {
  tab = open_studio()
  tab.click("Gather Checkers")
  tab.double_click("Suggest")
  wait(1s)
  tab.click("Undo")
  expect gathered(tab) == ["Checkers"]
}

test "a suggestion that's already there isn't a step, however its saved text is spaced" {
  tab = open_studio("Half\nabba")
  tab.store(:local, "sequence", json.encode("\n Half\nabba"))
  tab.click("Suggest")
  expect gathered(tab) == ["Half"] and tab.is_disabled("Undo")
}

test "taking a level out, in this tab or another, leaves nothing to undo" {
  (other, tab) = (open_studio(), open_after_clear_and_suggest())
  expect tab.is_enabled("Undo")
  (if each(false, true) { other } else { tab }).click("Take out Ends")
  wait(1s)
  expect tab.is_disabled("Undo") and gathered(tab) == ["Half", "Sleeve", "Blanket"]
}

test "a drag leaves nothing to undo, unless the level is dropped where it was" {
  tab = open_studio("Half\nabba\n\nEnds\naabb")
  tab.click("Suggest")
  tab.focus("Move Half")
  for key in ["space", "right", "left", "space"] { tab.press(key) }
  expect gathered(tab) == ["Half", "Ends"] and tab.is_enabled("Undo")
  for key in ["space", "right", "space"] { tab.press(key) }
  expect gathered(tab) == ["Ends", "Half"] and tab.is_disabled("Undo")
}

test "Undo doesn't erase what another tab has gathered since" {
  (first, second) = (open_studio(), open_studio())
  first.click("Gather Ends")
  first.click("Clear")
  second.click("Gather Half")
  wait(1s)
  expect not can_undo(first)
  expect gathered(first) == ["Half"] and gathered(second) == ["Half"]
}

test "Undo works when the browser's storage is full" {
  tab = open_studio()
  tab.click("Gather Half")
  tab.set_storage_full(true)
  for press in ["Gather Checkers", "Suggest", "Clear", "Undo"] { tab.click(press) }
  expect gathered(tab) == ["Half", "Ends", "Sleeve", "Blanket"]
  tab.click("Undo")
  expect gathered(tab) == ["Half", "Checkers"]
}

// Otherwise her next press could land on a level's +, and that would leave nothing to undo.
test "Undo stays under the pointer when the tray empties, and the tray fits the window" {
  tab = open_after_clear_and_suggest()
  tab.resize(each(1440, 830, 360), 740)
  before = tab.bounding_box("Undo")
  expect not tab.overflows_horizontally(css(".about"))
  tab.click("Undo")
  expect gathered(tab) == [] and (tab.bounding_box("Undo").y - before.y).abs() < 2.0
}

// Does something that's no change to the sequence, and so has to leave Undo as it is.
fn pass_time(tab: BrowserTab, choice: Int) {
  match choice {
    0 => tab.click("Limit of 2 folds")
    1 => tab.click("Limit of 4 folds")
    2 => store_levels(tab, "Sleeve\naab\nb..\n\nCheckers\nab\nba\n\nBoat\naa.")
    3 => store_levels(tab, levels)
    4 => tab.click("Knows Tuck")
    else => tab.type("Find by name", if tab.value("Find by name") == "" { "e" } else { "" })
  }

  wait(1m)
}

test "whatever she does, Undo goes back one Suggest, plan or Clear at a time, to her last change" {
  set_time_limit(120s)
  var rng = random.new(each(0..4)), replaced = List<List<Text>>()
  (other, tab) = (open_studio(), open_studio())
  for _ in 0..30 {
    before = gathered(tab)
    match rng.below(16) {
      0 => tab.click("Gather Checkers")
      1 => other.click("Gather Checkers")
      2 => if other.is_enabled("Suggest") { other.click("Suggest") }
      3 => {
        tab.reload()
        wait(1s)
        replaced = []
      }
      4..=6 => if replaced.pop() is some(earlier) {
        tab.click("Undo")
        expect gathered(tab) == earlier
        continue
      }
      else => {
        if rng.chance(0.5) { pass_time(tab, rng.below(7)) }
        press = ["Suggest", "Suggest", "Clear", "Plan a lesson"][rng.below(4)]
        if tab.is_enabled(press) { tab.click(press) }
        if press == "Plan a lesson" { tab.click(["Teach Double", "Teach Roll"][rng.below(2)]) }
        if gathered(tab) != before { replaced.push(before) }
        expect can_undo(tab) == not replaced.is_empty()
        continue
      }
    }

    if gathered(tab) != before { replaced = [] }
    expect can_undo(tab) == not replaced.is_empty()
  }

  for earlier in reverse replaced {
    tab.click("Undo")
    expect gathered(tab) == earlier
  }

  expect tab.is_disabled("Undo") and gathered(other) == gathered(tab)
}
