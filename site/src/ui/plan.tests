// “Plan a lesson” on the page. ../plan.tests has the rule itself.
import test_tabs { BrowserTab, css, wait }
import ../helpers { levels_of_each_role }
import ../tricks { Trick }
import ./fixture { gathered, listed, open_studio, save_levels, stairs_with_roles }

with test_tabs

fn plan_for(tab: BrowserTab, trick: Str) -> List<Text> {
  tab.click("Plan a lesson")
  tab.click("Teach {trick}")
  gathered(tab)
}

test "a plan replaces the sequence, and is the same however the library is sorted" {
  tab = open_studio(levels_of_each_role)
  tab.type("Order", each("As delivered", "Hardest first"))
  expect plan_for(tab, "Cover-up") == ["Stack"]
  expect plan_for(tab, "Double") == ["Half", "Fan"]
  expect plan_for(tab, "Roll") == ["Gap", "Coil"]
  expect plan_for(tab, "Hold back") == ["Gap", "Coil", "Sleeve"]
  expect stairs_with_roles(tab)
    == ["Gap: Teaches Tuck", "Coil: Teaches Roll", "Sleeve: Teaches Hold back"]
  tab.click("Knows Double")
  expect plan_for(tab, "Cover-up") == ["Step", "Stack"]
}

test "a plan is a step for Undo, but not one that fails or changes nothing, and nor is a tick" {
  tab = open_studio(levels_of_each_role)
  tab.click("Gather Ends")
  for trick in ["Double", "Double", "Overhang"] { expect plan_for(tab, trick) == ["Half", "Fan"] }
  expect tab.has_text(css(".toast"), "Overhang can't be taught from the levels shown.")
  tab.click("Knows Tuck")
  expect gathered(tab) == ["Half", "Fan"]
  tab.click("Undo")
  expect gathered(tab) == ["Ends"] and tab.is_disabled("Undo")
}

test "a plan uses only the levels shown, as they're now drawn" {
  refusal = "Roll can't be taught from the levels shown."
  tab = open_studio(levels_of_each_role)
  tab.click("Roll required")
  expect listed(tab) == ["Coil"]
  expect plan_for(tab, "Roll") == [] and tab.has_text(css(".toast"), refusal)
  tab.click("Clear all")
  save_levels(tab, levels_of_each_role.replace(".a\n..\na.", "..a\n...\n.a."))
  wait(10s)
  expect tab.count(css(".toast")) == 0
  expect plan_for(tab, "Roll") == [] and tab.has_text(css(".toast"), refusal)
  expect plan_for(tab, "Hold back") == ["Stack", "Gap", "Sleeve"]
  tab.type("Find by name", "Fan")
  expect plan_for(tab, "Double") == ["Fan"]
}

test "only unknown tricks are offered, and none while the library is being solved" {
  tab = open_studio()
  tab.click("Limit of 3 folds")
  expect tab.is_disabled("Plan a lesson")
  wait(1s)
  for trick in Trick.all[..4] { tab.click("Knows {trick.label}") }
  tab.click("Plan a lesson")
  expect tab.texts(css("[role=menuitem]")) == ["Teach Hold back", "Teach Roll"]
  tab.press("escape")
  for trick in Trick.all[4..] { tab.click("Knows {trick.label}") }
  expect tab.is_disabled("Plan a lesson")
}
