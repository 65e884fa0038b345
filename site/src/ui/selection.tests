// Which level is open in the details, and when they stay on one that she has taken out.
import json
import random
import test_tabs { BrowserTab, css, open_tab, wait }
import ./fixture { gathered, inspected, levels, open_studio, save_levels, store_levels }

with test_tabs

const add_button = "Add to sequence"
const remove_button = "Remove from sequence"

const three_levels = "Half\nabba\n\nEnds\naabb\n\nSleeve\naab\nb.."

fn is_marked(tab: BrowserTab) -> Bool { tab.is_visible(css("#level-heading .missing")) }

test "two levels that have one name are told apart by their sheets" {
  tab = open_studio("Twin\nabba\n\nTwin\naabb\n\nLast\naa.")
  tab.press("j")
  expect tab.count(css(".tile.selected")) == 1
  expect tab.texts(css(".verdict")) == ["2 folds · difficulty 2.33"]
  tab.press("a")
  expect tab.texts(css(".stair :is(.label, .grade)")) == ["Twin", "2.33"]
  for _ in 0..2 { tab.press("j") }
  expect inspected(tab) == "Last"
  tab.click("Show Twin")
  expect tab.texts(css(".selected .difficulty")) == ["2.33"]
}

test "a hidden level is open while it's gathered, and the first tile is once its × takes it out" {
  tab = open_studio(three_levels)
  tab.click("Gather Sleeve")
  tab.type("Find by name", "a")
  tab.click("Show Sleeve")
  expect inspected(tab) == "Sleeve" and tab.count(css(".tile.selected")) == 0
  tab.click("Take out Sleeve")
  expect inspected(tab) == "Half"
}

test "from a level that has no tile, both j and k go to the first tile" {
  tab = open_studio(three_levels)
  tab.click("Gather Half")
  tab.type("Find by name", "e")
  tab.click("Show Half")
  tab.press(each("k", "j"))
  expect inspected(tab) == "Ends"
}

test "a gathered level can be seen when it's filtered out, and follows the limit" {
  tab = open_studio()
  tab.click("Gather Sleeve")
  tab.click("1 fold")
  tab.click("Show Sleeve")
  expect tab.texts(css(".verdict")) == ["3 folds · difficulty 3.83"]
  tab.click("Limit of 2 folds")
  wait(1s)
  expect tab.texts(css(".grade")) == ["Unsolved"]
}

test "a gathered level that's filtered out still lists its duplicates" {
  tab = open_studio()
  tab.click("Gather Ends")
  tab.click("1 fold")
  tab.click("Show Ends")
  expect tab.texts(css(".twins li")) == ["Ends again, turned right"]
}

test "a gathered level keeps its old name, and selects the tile that has its very sheet" {
  tab = open_studio("Boat\naabb")
  tab.click("Gather Boat")
  save_levels(tab, "Half\nabba\n\nShip\naabb\n\nLast\naa.")
  wait(1s)
  tab.click("Show Boat")
  expect inspected(tab) == "Boat" and tab.texts(css(".selected .name")) == ["Ship"]
  tab.press("j")
  expect inspected(tab) == "Half"

  save_levels(tab, "Half\nabba\n\nBoat\nbbaa")
  wait(1s)
  tab.click("Show Boat")
  expect inspected(tab) == "Boat" and tab.count(css(".tile.selected")) == 0
}

test "a stand-in stays open when its swap is undone" {
  tab = open_studio("Half\nabba\n\nWide\nabba..")
  for press in ["Gather Half", "Swap for another", "Undo"] { tab.click(press) }
  expect gathered(tab) == ["Half"] and inspected(tab) == "Wide"
  expect tab.is_visible(add_button) and not tab.is_visible("Swap for another")
}

test "a newly picked level is shown from its top" {
  tab = open_studio()
  tab.resize(1440, 600)
  tab.scroll_by(css(".details"), 0, 500)
  expect tab.bounding_box(css("#level-heading")).y < 0.0
  tab.click("Ends")
  expect tab.bounding_box(css("#level-heading")).y > 60.0
}

// Gathers these levels of the sample, and opens Kame 2 while a search hides it.
fn open_hidden_kame(names: [Str], width: Int = 1440) -> BrowserTab {
  tab = open_tab("/")
  tab.resize(width, 900)
  wait(1s)
  for name in names {
    tab.type("Find by name", name)
    tab.click("Gather {name}")
  }

  tab.type("Find by name", "Tsuru 1")
  tab.click("Show Kame 2")
  wait(1s)
  tab
}

test "the details stay on a hidden level that she takes out, until the search changes" {
  set_time_limit(5m)
  tab = open_hidden_kame(["Tsuru 1", "Kame 2"])
  tab.click(remove_button)
  expect gathered(tab) == ["Tsuru 1"] and inspected(tab) == "Kame 2" and tab.is_visible(add_button)
  tab.type("Find by name", "Nami 1")
  expect inspected(tab) == "Nami 1"
}

test "a double click or a held key neither takes out another level nor gathers one" {
  set_time_limit(5m)
  tab = open_hidden_kame(["Tsuru 1", "Kame 2"], width: each(1440, 390))
  rounds: List<List<Text>> = [["Tsuru 1"], []]
  for others in rounds {
    before = gathered(tab)
    tab.double_click(remove_button)
    expect gathered(tab) == before and inspected(tab) == "Kame 2"
    tab.key_down("a")
    expect gathered(tab) == others
    tab.key_repeat("a")
    tab.key_up("a")
    expect gathered(tab) == before and inspected(tab) == "Kame 2"
    if others.is_empty() { return }

    if tab.is_visible("Back to the levels") { tab.click("Back to the levels") }
    for press in ["Take out Tsuru 1", "Show Kame 2"] { tab.click(press) }
    wait(1s)
  }
}

test "a level that's not in the library keeps its mark when it's taken out, and can be put back" {
  tab = open_studio("Half\nabba\n\nEnds\naabb")
  for name in ["Half", "Ends"] { tab.click("Gather {name}") }
  save_levels(tab, "Ends\naabb")
  wait(1s)
  for press in ["Show Half", remove_button] { tab.click(press) }
  expect gathered(tab) == ["Ends"] and inspected(tab) == "Half" and is_marked(tab)
  tab.click(add_button)
  expect tab.texts(css(".stair :is(.label, .missing)")) == ["Half", "Not in the library", "Ends"]
}

const without_half = levels.replace("Half\nabba\n\n", "")

// Changes what's gathered, listed or open, and may leave the library being solved.
fn wander(tab: BrowserTab, choice: Int, name: Str) {
  match choice {
    0 => if tab.is_visible("Gather {name}") { tab.click("Gather {name}") }
    1 | 2 => if tab.is_visible("Show {name}") { tab.click("Show {name}") }
    3 => tab.type("Find by name", name)
    4 => tab.type("Find by name", "")
    5 => if tab.is_enabled("3 folds") { tab.click("3 folds") }
    6 => tab.type("Order", if name.size > 4 { "Hardest first" } else { "As delivered" })
    7 => store_levels(tab, without_half)
    8 => store_levels(tab, levels)
    else => tab.press("j")
  }
}

test "however she came to a level, each press of its button or of a adds or removes it alone" {
  set_time_limit(5m)
  var rng = random.new(each(0..4))
  names: List<Text> = ["Half", "Ends", "Sleeve", "Checkers", "Blanket"]
  tab = open_studio()
  tab.click("Suggest")
  for _ in 0..15 {
    for _ in 0..3 { wander(tab, rng.below(10), names[rng.below(names.size)]) }
    opened = inspected(tab)
    others = gathered(tab).filter(name => name != opened)
    if opened.is_empty() { continue }

    for _ in 0..2 + rng.below(2) {
      was_gathered = gathered(tab).has(opened)
      button = if was_gathered { remove_button } else { add_button }
      if rng.chance(0.5) { tab.press_in(button, "a") } else { tab.click(button) }
      wait(1s)
      expect inspected(tab) == opened and gathered(tab).has(opened) != was_gathered
      expect gathered(tab).filter(name => name != opened) == others
    }
  }
}

test "a solve that ends between two presses doesn't hand the second to another level" {
  tab = open_studio()
  store_levels(tab, without_half)
  tab.click(add_button)
  expect gathered(tab) == ["Half"] and tab.has_text(css(".summary"), "Solving")
  wait(1s)
  tab.press("a")
  expect gathered(tab) == [] and inspected(tab) == "Half" and is_marked(tab)
}

// Takes out Sleeve, which a search hides.
fn open_after_removal() -> BrowserTab {
  tab = open_studio()
  tab.click("Gather Sleeve")
  tab.type("Find by name", "a")
  for press in ["Show Sleeve", remove_button] { tab.click(press) }
  expect inspected(tab) == "Sleeve" and not is_marked(tab)
  tab
}

test "the details move on at another level, search, filter, tick, limit or set of levels" {
  set_time_limit(5m)
  tab = open_after_removal()
  change = each("Half", "Clear all", "1 fold", "Knows Tuck", "Limit of 3 folds", "levels", "j")
  match change {
    "levels" => save_levels(tab, "Half\nabba")
    "j" => tab.press("j")
    else => tab.click(change)
  }

  // With the search cleared, Sleeve is listed again, and is still the level that she last opened.
  wait(1s)
  expect inspected(tab) == if change == "Clear all" { "Sleeve" } else { "Half" }
  tab.type("Find by name", "a")
  expect inspected(tab) == "Half"
}

test "nothing else moves them, not even putting the level back and taking it out from the tray" {
  tab = open_after_removal()
  tab.type("Order", "Hardest first")
  presses = [
    "Limit of 4 folds",
    "Your levels",
    "Save and solve",
    "Gather Half",
    "Suggest",
    "Undo",
    add_button,
    "Show Sleeve",
    "Take out Sleeve",
  ]
  for press in presses {
    tab.click(press)
    wait(1s)
    expect inspected(tab) == "Sleeve"
  }
}

test "a level that she takes out during a solve is then labeled by the new limit" {
  tab = open_studio("Half\nabba")
  tab.store(:local, "sequence", json.encode("Sleeve\naab\nb.."))
  for press in ["Show Sleeve", "Limit of 2 folds", remove_button] { tab.click(press) }
  expect tab.texts(css(".verdict")) == ["3 folds · difficulty 3.83"]
  wait(1s)
  expect inspected(tab) == "Sleeve" and tab.texts(css(".verdict")) == ["Unsolved within 2 folds"]
}

test "the level that she last opened comes back, though she took out another meanwhile" {
  tab = open_studio(three_levels)
  for press in ["Gather Half", "Sleeve"] { tab.click(press) }
  tab.type("Find by name", "a")
  tab.click(remove_button)
  expect gathered(tab) == [] and inspected(tab) == "Half"
  tab.type("Find by name", "")
  expect inspected(tab) == "Sleeve"
}
