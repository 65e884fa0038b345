// Roles on the tiles, in the facet, in the tray and in the details. ../roles.tests has the rule.
import test_tabs { BrowserTab, css, wait }
import ../helpers { levels_of_each_role }
import ./fixture {
  listed, open_studio, save_levels, stairs_with_roles, teaching_notes, ticks, tiles_with_roles,
}

with test_tabs

test "nothing is known at first, and each solved tile has its role" {
  tab = open_studio(levels_of_each_role)
  expect ticks(tab) == []
  expect tiles_with_roles(tab) == [
    "Half: Teaches Double", "Ends: Practice", "Fan: Teaches Double", "Fork: Too soon",
    "Step: Too soon", "Stack: Teaches Cover-up", "Coil: Too soon", "Gap: Teaches Tuck",
    "Sleeve: Too soon", "Checkers",
  ]
}

fn role_counts(tab: BrowserTab) -> Text { tab.texts(css(".roles .count")).join(" ") }

test "the facet counts each role for the ticks, and its choices add up" {
  tab = open_studio(levels_of_each_role)
  tab.click("Knows Double")
  tab.reload()
  wait(1s)
  expect tab.texts(css(".option")) == [
    "3 Practice", "2 Teaches Cover-up", "1 Teaches Tuck", "0 Teaches Overhang", "0 Teaches Double",
    "0 Teaches Hold back", "0 Teaches Roll", "3 Too soon",
  ]

  expect tab.is_disabled("Teaches Double")
  for choice in ["Teaches Cover-up", "Teaches Tuck"] { tab.click(choice) }
  expect listed(tab) == ["Step", "Stack", "Gap"]
  expect role_counts(tab) == "3 2 1 0 0 0 0 3"
}

test "a role narrows with the other facets and follows the ticks, which Clear all leaves" {
  tab = open_studio(levels_of_each_role)
  for choice in ["3 folds", "Too soon"] { tab.click(choice) }
  expect listed(tab) == ["Coil", "Sleeve"]
  expect role_counts(tab) == "0 1 1 0 0 0 0 2"
  expect tab.texts(css(".column .count"))[..5].join("") == "02200"
  tab.click("Knows Tuck")
  expect listed(tab) == ["Sleeve"]
  tab.click("Remove Too soon")
  expect tab.count(css(".tile")) == 4
  tab.click("Clear all")
  expect ticks(tab) == [:tuck]
}

fn too_soon(tab: BrowserTab) -> Text { tab.texts(css(".too-soon")).join("") }

fn open_with_five_gathered() -> BrowserTab {
  tab = open_studio(levels_of_each_role)
  for name in ["Half", "Fork", "Step", "Stack", "Checkers"] { tab.click("Gather {name}") }
  tab
}

test "in the tray the player also knows what earlier levels teach, within the limit" {
  tab = open_with_five_gathered()
  expect stairs_with_roles(tab) == [
    "Half: Teaches Double",
    "Fork: Too soon",
    "Step: Teaches Cover-up",
    "Stack: Practice",
    "Checkers",
  ]

  expect too_soon(tab) == "1 too soon" and tiles_with_roles(tab).has("Step: Too soon")
  tab.click("Take out Half")
  expect stairs_with_roles(tab)
    == ["Fork: Too soon", "Step: Too soon", "Stack: Teaches Cover-up", "Checkers"]
  expect too_soon(tab) == "2 too soon"
  tab.click("Limit of 2 folds")
  wait(1s)
  expect stairs_with_roles(tab) == ["Fork: Too soon", "Step: Too soon", "Stack", "Checkers"]
  expect too_soon(tab) == "2 too soon"
}

test "the tray's roles follow a drag and a tick" {
  tab = open_studio(levels_of_each_role)
  for name in ["Half", "Step"] { tab.click("Gather {name}") }
  expect stairs_with_roles(tab) == ["Half: Teaches Double", "Step: Teaches Cover-up"]
    and too_soon(tab) == ""
  tab.focus("Move Half")
  for key in ["space", "right", "space"] { tab.press(key) }
  expect stairs_with_roles(tab) == ["Step: Too soon", "Half: Teaches Double"]
    and too_soon(tab) == "1 too soon"
  tab.click("Knows Cover-up")
  expect stairs_with_roles(tab) == ["Step: Teaches Double", "Half: Practice"]
    and too_soon(tab) == ""
}

test "the details give the role in the sequence for as long as the level is gathered" {
  tab = open_with_five_gathered()
  tab.click("Step")
  expect teaching_notes(tab)[..2] == [
    "Teaches Cover-up at its place in your sequence",
    "Solution 1 uses 1 unknown trick: Cover-up.",
  ]

  tab.click("Take out Step")
  expect teaching_notes(tab)[..2]
    == ["Too soon", "Solution 1 uses 2 unknown tricks: Cover-up, Double."]
  tab.click("Checkers")
  expect teaching_notes(tab) == []
}

test "a level that's gathered in another orientation still has its role in the sequence" {
  tab = open_with_five_gathered()
  save_levels(tab, "Stair\nbba\ncca")
  wait(1s)
  expect tiles_with_roles(tab) == ["Stair: Too soon"]
  expect teaching_notes(tab)[0] == "Teaches Cover-up at its place in your sequence"
}
