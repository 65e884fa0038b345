import json
import random
import test_tabs { BrowserTab, becomes_true, css, open_tab, wait }
import ./fixture { gathered, levels, listed, marks, open_studio, store_levels, style_of }

with test_tabs

fn can_undo(tab: BrowserTab) -> Bool { tab.is_visible("Undo") and tab.is_enabled("Undo") }

test "levels are gathered in order of difficulty, and kept" {
  tab = open_studio()
  tab.click("Gather Blanket")
  tab.click("Add to sequence")
  tab.click("Gather Ends")
  tab.reload()
  wait(1s)
  expect gathered(tab) == ["Half", "Ends", "Blanket"]
  expect tab.texts(css(".grade")) == ["1.66", "2.33", "3.87"]
  expect tab.is_visible("3 levels, from easiest to hardest")
  tab.click("Gather Ends")
  tab.click("Take out Half")
  expect gathered(tab) == ["Blanket"]
}

test "dragging a level out of order shows the dip, and sorting mends it" {
  tab = open_studio()
  tab.click("Suggest")
  expect gathered(tab) == ["Half", "Ends", "Sleeve", "Blanket"]
  tab.drag(css(".run li:first-child .riser"), css(".run li:last-child .remove"))
  expect gathered(tab) == ["Ends", "Sleeve", "Blanket", "Half"]
  expect tab.texts(css(".dips .grade")) == ["1.66 ↓"]
  tab.click("Sort it")
  expect gathered(tab) == ["Half", "Ends", "Sleeve", "Blanket"]
}

test "a suggestion follows the filter, and can be undone until the next change" {
  tab = open_studio()
  tab.click("Gather Half")
  tab.click("Tuck required")
  tab.click("Suggest")
  expect gathered(tab) == ["Sleeve", "Blanket"]
  tab.click("Undo")
  expect gathered(tab) == ["Half"]
  tab.click("Clear")
  expect gathered(tab).is_empty() and can_undo(tab)
  tab.click("Gather Sleeve")
  wait(1s)
  expect not can_undo(tab)
}

test "a gathered level can be seen when it's filtered out, and follows the limit" {
  tab = open_studio()
  tab.click("Gather Sleeve")
  tab.click("1 fold")
  tab.click("Show Sleeve")
  expect tab.texts(css(".verdict")) == ["3 folds · difficulty 3.83"]
  tab.click("Limit of 2 folds")
  wait(1s)
  expect tab.texts(css(".grade")) == ["Unsolved"]
}

test "a ninth level is refused" {
  rows = ["aa", "aa.", "a.a", "aa..", ".aa.", "a.a.", "a..a", "abba", "aabb"]
  tab = open_studio(rows.map(row => "Strip {row}\n{row}").join("\n\n"))
  for row in rows { tab.click("Gather Strip {row}") }
  expect gathered(tab).size == 8
  expect tab.has_text(css(".toast"), "A sequence has at most 8 levels.")
}

test "two tabs gather into one sequence" {
  (first, second) = (open_studio(), open_studio())
  first.click("Gather Ends")
  second.click("Gather Half")
  wait(1s)
  expect gathered(first) == ["Half", "Ends"] and gathered(second) == ["Half", "Ends"]
}

test "Undo doesn't erase what another tab has gathered since" {
  (first, second) = (open_studio(), open_studio())
  first.click("Gather Ends")
  first.click("Clear")
  second.click("Gather Half")
  wait(1s)
  expect not can_undo(first)
  expect gathered(first) == ["Half"] and gathered(second) == ["Half"]
}

test "a sequence keeps its order and its solutions when its levels leave the library" {
  tab = open_studio("")
  tab.store(:local, "sequence", json.encode("Sleeve\naab\nb..\n\nHalf\nabba\n"))
  tab.reload()
  wait(1s)
  expect tab.texts(css(".grade")) == ["3.83", "1.66 ↓"]
  tab.click("Show Half")
  expect tab.texts(css(".move")) == ["Fold the left 2 columns over"]
}

test "a saved sequence that was damaged starts empty, and can be gathered again" {
  tab = open_studio()
  tab.store(:local, "sequence", json.encode("Half\nabb"))
  tab.click("Gather Ends")
  expect gathered(tab) == ["Ends"]
}

test "a gathered level that's filtered out still lists its duplicates" {
  tab = open_studio()
  tab.click("Gather Ends")
  tab.click("1 fold")
  tab.click("Show Ends")
  expect tab.texts(css(".twins li")) == ["Ends again, turned right"]
}

test "the download has each level with its solution" {
  tab = open_studio()
  tab.click("Gather Checkers")
  tab.click("Gather Half")
  tab.click("Download")
  expect tab.downloads()[0].text() == """
    Half
    abba
    # 1 fold
    # Teaches Double
    # Requires: Double
    # 1. Fold the left 2 columns over

    Checkers
    ab
    ba
    # Unsolved within 4 folds

    """
}

test "the download doesn't require a trick that only some solutions use" {
  // Its other solution, right 2, is an Overhang.
  tab = open_studio("Boat\naa.")
  tab.click("Gather Boat")
  tab.click("Download")
  expect tab.downloads()[0].text()
    == "Boat\naa.\n# 1 fold\n# Practice\n# 1. Fold the left column over\n"
}

test "the download has every required trick, and the folds in the order that solves the level" {
  tab = open_studio()
  tab.click("Gather Sleeve")
  tab.click("Download")
  expect tab.downloads()[0].text() == """
    Sleeve
    aab
    b..
    # 3 folds
    # Too soon
    # Requires: Tuck
    # Requires: Hold back
    # 1. Fold the top row over
    # 2. Fold the left column over
    # 3. Fold the left column over

    """
}

test "a download can be opened again as levels" {
  tab = open_studio()
  for name in ["Checkers", "Blanket", "Ends"] { tab.click("Gather {name}") }
  tab.click("Download")
  reopened = open_studio(tab.downloads()[0].text())
  expect listed(reopened) == ["Ends", "Blanket", "Checkers"]
  expect reopened.count(css(".gather[aria-pressed=true]")) == 3
}

test "a stair draws its level, and rises with its difficulty" {
  tab = open_studio()
  tab.click("Gather Sleeve")
  expect marks(tab, ".stair") == ["ring (0 0)", "ring (10 0)", "diamond (20 0)", "diamond (0 10)"]
  expect style_of(tab, ".stair") == "--rise:63%"
}

test "after a double click on Suggest, Undo brings back what she had gathered" {
  tab = open_studio()
  tab.click("Gather Checkers")
  tab.double_click("Suggest")
  wait(1s)
  tab.click("Undo")
  expect gathered(tab) == ["Checkers"]
}

// Does something that's no change to the sequence, and so has to leave Undo as it is.
fn pass_time(tab: BrowserTab, choice: Int) {
  match choice {
    0 => tab.click("Limit of 2 folds")
    1 => tab.click("Limit of 4 folds")
    2 => store_levels(tab, "Sleeve\naab\nb..\n\nCheckers\nab\nba\n\nBoat\naa.")
    3 => store_levels(tab, levels)
    4 => tab.click("Knows Tuck")
    else => tab.type("Find by name", if tab.value("Find by name") == "" { "e" } else { "" })
  }

  wait(1m)
}

test "whatever she does, Undo goes back one Suggest, plan or Clear at a time, to her last change" {
  set_time_limit(120s)
  var rng = random.new(each(0..4)), replaced = List<List<Text>>()
  (other, tab) = (open_studio(), open_studio())
  for _ in 0..30 {
    before = gathered(tab)
    match rng.below(16) {
      0 => tab.click("Gather Checkers")
      1 => other.click("Gather Checkers")
      2 => if other.is_enabled("Suggest") { other.click("Suggest") }
      3 => {
        tab.reload()
        wait(1s)
        replaced = []
      }
      4..=6 => if replaced.pop() is some(earlier) {
        tab.click("Undo")
        expect gathered(tab) == earlier
        continue
      }
      else => {
        if rng.chance(0.5) { pass_time(tab, rng.below(7)) }
        press = ["Suggest", "Suggest", "Clear", "Plan a lesson"][rng.below(4)]
        if tab.is_enabled(press) { tab.click(press) }
        if press == "Plan a lesson" { tab.click(["Teach Double", "Teach Roll"][rng.below(2)]) }
        if gathered(tab) != before { replaced.push(before) }
        expect can_undo(tab) == not replaced.is_empty()
        continue
      }
    }

    if gathered(tab) != before { replaced = [] }
    expect can_undo(tab) == not replaced.is_empty()
  }

  for earlier in reverse replaced {
    tab.click("Undo")
    expect gathered(tab) == earlier
  }

  expect tab.is_disabled("Undo") and gathered(other) == gathered(tab)
}

test "a drag leaves nothing to undo, unless the level is dropped where it was" {
  tab = open_studio("Half\nabba\n\nEnds\naabb")
  tab.click("Suggest")
  tab.focus("Move Half")
  for key in ["space", "right", "left", "space"] { tab.press(key) }
  expect gathered(tab) == ["Half", "Ends"] and tab.is_enabled("Undo")
  for key in ["space", "right", "space"] { tab.press(key) }
  expect gathered(tab) == ["Ends", "Half"] and tab.is_disabled("Undo")
}

test "a suggestion that's already there isn't a step, however its saved text is spaced" {
  tab = open_studio("Half\nabba")
  tab.store(:local, "sequence", json.encode("\n Half\nabba"))
  tab.click("Suggest")
  expect gathered(tab) == ["Half"] and tab.is_disabled("Undo")
}

test "levels that are unsolved aren't said to run from easiest to hardest" {
  // Within 2 folds nothing tells these apart, but Blanket is the harder.
  tab = open_studio()
  tab.click("Limit of 2 folds")
  wait(1s)
  for name in ["Blanket", "Sleeve", "Half"] { tab.click("Gather {name}") }
  expect gathered(tab) == ["Half", "Blanket", "Sleeve"]
  expect tab.texts(css(".trend")) == ["3 levels, with 2 unsolved"]
}

test "an order that's called easiest to hardest still is when the limit is raised" {
  set_time_limit(120s)
  names: List<Text> = ["Half", "Ends", "Sleeve", "Blanket", "Checkers"]
  first = each(names)
  tab = open_studio()
  tab.click("Gather {first}")
  for second in names {
    if second == first { continue }
    tab.click("Limit of 2 folds")
    wait(1s)
    tab.click("Gather {second}")
    is_promised = tab.has_text(css(".trend"), "easiest to hardest")
    tab.click("Limit of 5 folds")
    wait(1s)
    expect not (is_promised and tab.is_visible("Sort it"))
    tab.click("Take out {second}")
  }
}

test "Undo takes back each Suggest and Clear in turn, however long she waits" {
  tab = open_studio()
  for name in ["Half", "Blanket"] { tab.click("Gather {name}") }
  tab.drag(css(".run li:last-child .riser"), css(".run li:first-child > button:first-child"))
  expect gathered(tab) == ["Blanket", "Half"]
  for press in ["Suggest", "Tuck required", "Suggest", "Suggest", "Clear"] { tab.click(press) }
  wait(1m)
  tab.click("Undo")
  expect gathered(tab) == ["Sleeve", "Blanket"]
  tab.click("Undo")
  expect gathered(tab) == ["Half", "Ends", "Sleeve", "Blanket"]
  tab.click("Undo")
  expect gathered(tab) == ["Blanket", "Half"] and tab.is_disabled("Undo")
}

fn open_after_clear_and_suggest() -> BrowserTab {
  tab = open_studio()
  for press in ["Gather Half", "Clear", "Suggest"] { tab.click(press) }
  tab
}

test "after Clear and then Suggest, one Undo gives an empty tray, and a second gives hers" {
  tab = open_after_clear_and_suggest()
  tab.click("Undo")
  expect gathered(tab) == []
  tab.click("Undo")
  expect gathered(tab) == ["Half"]
}

test "taking a level out, in this tab or another, leaves nothing to undo" {
  (other, tab) = (open_studio(), open_after_clear_and_suggest())
  expect tab.is_enabled("Undo")
  (if each(false, true) { other } else { tab }).click("Take out Ends")
  wait(1s)
  expect tab.is_disabled("Undo") and gathered(tab) == ["Half", "Sleeve", "Blanket"]
}

test "Undo works when the browser's storage is full" {
  tab = open_studio()
  tab.click("Gather Half")
  tab.set_storage_full(true)
  for press in ["Gather Checkers", "Suggest", "Clear", "Undo"] { tab.click(press) }
  expect gathered(tab) == ["Half", "Ends", "Sleeve", "Blanket"]
  tab.click("Undo")
  expect gathered(tab) == ["Half", "Checkers"]
}

// Otherwise her next press could land on a level's +, and that would leave nothing to undo.
test "Undo stays under the pointer when the tray empties, and the tray fits the window" {
  tab = open_after_clear_and_suggest()
  tab.resize(each(1440, 830, 360), 740)
  before = tab.bounding_box("Undo")
  expect not tab.overflows_horizontally(css(".about"))
  tab.click("Undo")
  expect gathered(tab) == [] and (tab.bounding_box("Undo").y - before.y).abs() < 2.0
}

test "during a solve, Suggest picks from the old levels, even those that differ only in ink" {
  tab = open_studio("Half\nabba\n\nFlip\nbaab\n\nSleeve\naab\nb..")
  for press in ["Limit of 2 folds", "Suggest"] { tab.click(press) }
  expect tab.has_text(css(".summary"), "Solving")
  wait(1s)
  expect gathered(tab) == ["Half", "Flip", "Sleeve"]
  expect tab.texts(css(".grade")) == ["1.66", "1.66", "Unsolved"]
  expect tab.texts(css(".trend")) == ["3 levels, with 1 unsolved"]
}

test "Suggest spreads five levels over the sample, by difficulty alone" {
  set_time_limit(5m)
  tab = open_tab("/")
  wait(1s)
  tab.click("Suggest")
  expect gathered(tab) == ["Nami 16", "Tsuru 25", "Kame 12", "Kame 39", "Tsuru 3"]
  expect tab.texts(css(".grade")) == ["1.75", "2.50", "3.37", "4.20", "4.95"]
  expect tab.texts(css(".too-soon")) == ["2 too soon"]
}
