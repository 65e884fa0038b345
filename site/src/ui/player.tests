import test_tabs { BrowserTab, css, wait }
import ../helpers { lesson_levels }
import ./fixture { gathered, listed, open_studio, save_levels, stairs_with_roles, tiles_with_roles }

with test_tabs

fn ticks(tab: BrowserTab) -> List<Trick> {
  Trick.all.filter(trick => tab.is_checked("Knows {trick.label}"))
}

test "nothing is known at first, and each solved tile has its role" {
  tab = open_studio(lesson_levels)
  expect ticks(tab) == []
  expect tiles_with_roles(tab) == [
    "Half: Teaches Double", "Ends: Practice", "Fan: Teaches Double", "Fork: Too soon",
    "Step: Too soon", "Stack: Teaches Cover-up", "Coil: Too soon", "Gap: Teaches Tuck",
    "Sleeve: Too soon", "Checkers",
  ]
}

test "a tick outlasts a reload, changes roles but no tag, and can be taken off" {
  tab = open_studio(lesson_levels)
  (before, tags) = (tiles_with_roles(tab), tab.texts(css(".tile .tag")))
  tab.click("Knows Double")
  tab.reload()
  wait(1s)
  expect ticks(tab) == [:double] and tab.texts(css(".tile .tag")) == tags
  expect tiles_with_roles(tab).filter(tile => not before.has(tile))
    == ["Half: Practice", "Fan: Practice", "Step: Teaches Cover-up"]
  tab.click("Knows Double")
  expect ticks(tab) == [] and tiles_with_roles(tab) == before
}

test "two tabs tick for one player" {
  (first, second) = (open_studio(), open_studio())
  first.click("Knows Roll")
  second.click("Knows Tuck")
  wait(1s)
  expect ticks(first) == [:tuck, :roll] and ticks(second) == [:tuck, :roll]
}

test "ticks that were damaged are said to be unreadable, until she ticks again" {
  tab = open_studio()
  tab.store(:local, "player", `{"known":["tuk"]}`)
  expect ticks(tab) == [] and tab.is_visible("The saved ticks couldn't be read.")
  tab.click("Knows Tuck")
  expect ticks(tab) == [:tuck] and not tab.is_visible("The saved ticks couldn't be read.")
}

test "the keys still work after a tick" {
  tab = open_studio()
  tab.click("Knows Tuck")
  tab.press("j")
  expect tab.texts(css(".selected .name")) == ["Ends"]
}

fn role_counts(tab: BrowserTab) -> Text { tab.texts(css(".roles .count")).join(" ") }

test "the facet counts each role for the ticks, and its choices add up" {
  tab = open_studio(lesson_levels)
  tab.click("Knows Double")
  tab.reload()
  wait(1s)
  expect tab.texts(css(".option")) == [
    "3 Practice", "2 Teaches Cover-up", "1 Teaches Tuck", "0 Teaches Overhang", "0 Teaches Double",
    "0 Teaches Hold back", "0 Teaches Roll", "3 Too soon",
  ]

  expect tab.is_disabled("Teaches Double")
  for choice in ["Teaches Cover-up", "Teaches Tuck"] { tab.click(choice) }
  expect listed(tab) == ["Step", "Stack", "Gap"]
  expect role_counts(tab) == "3 2 1 0 0 0 0 3"
}

test "a role narrows with the other facets and follows the ticks, which Clear all leaves" {
  tab = open_studio(lesson_levels)
  for choice in ["3 folds", "Too soon"] { tab.click(choice) }
  expect listed(tab) == ["Coil", "Sleeve"]
  expect role_counts(tab) == "0 1 1 0 0 0 0 2"
  expect tab.texts(css(".column .count"))[..5].join("") == "02200"
  tab.click("Knows Tuck")
  expect listed(tab) == ["Sleeve"]
  tab.click("Remove Too soon")
  expect tab.count(css(".tile")) == 4
  tab.click("Clear all")
  expect ticks(tab) == [:tuck]
}

fn too_soon(tab: BrowserTab) -> Text { tab.texts(css(".too-soon")).join("") }

fn open_with_five_gathered() -> BrowserTab {
  tab = open_studio(lesson_levels)
  for name in ["Half", "Fork", "Step", "Stack", "Checkers"] { tab.click("Gather {name}") }
  tab
}

test "in the tray the player also knows what earlier levels teach, within the limit" {
  tab = open_with_five_gathered()
  expect stairs_with_roles(tab) == [
    "Half: Teaches Double",
    "Fork: Too soon",
    "Step: Teaches Cover-up",
    "Stack: Practice",
    "Checkers",
  ]

  expect too_soon(tab) == "1 too soon" and tiles_with_roles(tab).has("Step: Too soon")
  tab.click("Take out Half")
  expect stairs_with_roles(tab)
    == ["Fork: Too soon", "Step: Too soon", "Stack: Teaches Cover-up", "Checkers"]
  expect too_soon(tab) == "2 too soon"
  tab.click("Limit of 2 folds")
  wait(1s)
  expect stairs_with_roles(tab) == ["Fork: Too soon", "Step: Too soon", "Stack", "Checkers"]
  expect too_soon(tab) == "2 too soon"
}

test "the tray's roles follow a drag and a tick" {
  tab = open_studio(lesson_levels)
  for name in ["Half", "Step"] { tab.click("Gather {name}") }
  expect stairs_with_roles(tab) == ["Half: Teaches Double", "Step: Teaches Cover-up"]
    and too_soon(tab) == ""
  tab.focus("Move Half")
  for key in ["space", "right", "space"] { tab.press(key) }
  expect stairs_with_roles(tab) == ["Step: Too soon", "Half: Teaches Double"]
    and too_soon(tab) == "1 too soon"
  tab.click("Knows Cover-up")
  expect stairs_with_roles(tab) == ["Step: Teaches Double", "Half: Practice"]
    and too_soon(tab) == ""
}

fn details(tab: BrowserTab) -> List<Text> { tab.texts(css(".teaching p, .pager")) }

test "the details give the role in the sequence for as long as the level is gathered" {
  tab = open_with_five_gathered()
  tab.click("Step")
  expect details(tab)[..2] == [
    "Teaches Cover-up at its place in your sequence",
    "Solution 1 uses 1 unknown trick: Cover-up.",
  ]

  tab.click("Take out Step")
  expect details(tab)[..2] == ["Too soon", "Solution 1 uses 2 unknown tricks: Cover-up, Double."]
  tab.click("Checkers")
  expect details(tab) == []
}

test "a level that's gathered in another orientation still has its role in the sequence" {
  tab = open_with_five_gathered()
  save_levels(tab, "Stair\nbba\ncca")
  wait(1s)
  expect tiles_with_roles(tab) == ["Stair: Too soon"]
  expect details(tab)[0] == "Teaches Cover-up at its place in your sequence"
}

test "the preview opens on the first solution with the fewest unknown tricks" {
  tab = open_studio(lesson_levels)
  tab.click("Fork")
  expect details(tab)
    == ["Too soon", "Solution 1 uses 1 unknown trick: Cover-up.", "Solution 1 of 6"]
  tab.click("Knows Overhang")
  expect details(tab) == ["Practice", "Solution 2 uses no unknown trick.", "Solution 2 of 6"]
  expect tab.texts(css(".move")) == ["Fold the left column over", "Fold the bottom 2 rows over"]
  expect tab.texts(css(".tricks .avoidable"))[..2] == ["Cover-up", "Overhang"]
  tab.click("Previous solution")
  expect details(tab) == ["Practice", "Solution 2 uses no unknown trick.", "Solution 1 of 6"]
}

test "an earlier lesson changes the solution that's previewed and downloaded" {
  tab = open_studio(lesson_levels)
  for press in ["Knows Tuck", "Gather Sleeve", "Sleeve"] { tab.click(press) }
  expect tab.is_visible("Solution 1 of 2")
  tab.click("Gather Stack")
  expect tab.is_visible("Solution 2 of 2")
  tab.click("Download")
  expect tab.downloads()[0].text().ends_with(sleeve_after_stack)
}

const sleeve_after_stack = """
  Sleeve
  aab
  b..
  # 3 folds
  # Teaches Hold back
  # Requires: Tuck
  # Requires: Hold back
  # 1. Fold the top row over
  # 2. Fold the left column over
  # 3. Fold the right column over

  """

fn plan_for(tab: BrowserTab, trick: Str) -> List<Text> {
  tab.click("Plan a lesson")
  tab.click("Teach {trick}")
  gathered(tab)
}

test "a plan replaces the sequence, and is the same however the library is sorted" {
  tab = open_studio(lesson_levels)
  tab.type("Order", each("As delivered", "Hardest first"))
  expect plan_for(tab, "Cover-up") == ["Stack"]
  expect plan_for(tab, "Double") == ["Half", "Fan"]
  expect plan_for(tab, "Roll") == ["Gap", "Coil"]
  expect plan_for(tab, "Hold back") == ["Gap", "Coil", "Sleeve"]
  expect stairs_with_roles(tab)
    == ["Gap: Teaches Tuck", "Coil: Teaches Roll", "Sleeve: Teaches Hold back"]
  tab.click("Knows Double")
  expect plan_for(tab, "Cover-up") == ["Step", "Stack"]
}

test "a planned lesson is previewed and downloaded with the solution that keeps to the plan" {
  tab = open_studio(lesson_levels)
  tab.click("Knows Tuck")
  expect plan_for(tab, "Hold back") == ["Stack", "Sleeve"]
  tab.click("Show Sleeve")
  expect tab.is_visible("Solution 2 of 2")
  tab.click("Download")
  expect tab.downloads()[0].text().ends_with(sleeve_after_stack)
}

test "a plan is a step for Undo, but not one that fails or changes nothing, and nor is a tick" {
  tab = open_studio(lesson_levels)
  tab.click("Gather Ends")
  for trick in ["Double", "Double", "Overhang"] { expect plan_for(tab, trick) == ["Half", "Fan"] }
  expect tab.has_text(css(".toast"), "Overhang can't be taught from the levels shown.")
  tab.click("Knows Tuck")
  expect gathered(tab) == ["Half", "Fan"]
  tab.click("Undo")
  expect gathered(tab) == ["Ends"] and tab.is_disabled("Undo")
}

test "a plan uses only the levels shown, as they're now drawn" {
  refusal = "Roll can't be taught from the levels shown."
  tab = open_studio(lesson_levels)
  tab.click("Roll required")
  expect listed(tab) == ["Coil"]
  expect plan_for(tab, "Roll") == [] and tab.has_text(css(".toast"), refusal)
  tab.click("Clear all")
  save_levels(tab, lesson_levels.replace(".a\n..\na.", "..a\n...\n.a."))
  wait(10s)
  expect tab.count(css(".toast")) == 0
  expect plan_for(tab, "Roll") == [] and tab.has_text(css(".toast"), refusal)
  expect plan_for(tab, "Hold back") == ["Stack", "Gap", "Sleeve"]
  tab.type("Find by name", "Fan")
  expect plan_for(tab, "Double") == ["Fan"]
}

test "only unknown tricks are offered, and none while the library is being solved" {
  tab = open_studio()
  tab.click("Limit of 3 folds")
  expect tab.is_disabled("Plan a lesson")
  wait(1s)
  for trick in Trick.all[..4] { tab.click("Knows {trick.label}") }
  tab.click("Plan a lesson")
  expect tab.texts(css("[role=menuitem]")) == ["Teach Hold back", "Teach Roll"]
  tab.press("escape")
  for trick in Trick.all[4..] { tab.click("Knows {trick.label}") }
  expect tab.is_disabled("Plan a lesson")
}

test "a letter that's typed in the menu doesn't gather a level" {
  tab = open_studio(lesson_levels)
  tab.click("Plan a lesson")
  for key in ["j", "a"] { tab.press(key) }
  expect gathered(tab) == [] and tab.texts(css(".selected .name")) == ["Half"]
}
