import test_tabs { BrowserTab, css, open_tab, wait }
import ./fixture { open_studio, save_levels }

with test_tabs

const add_button = "Add to sequence"
const remove_button = "Remove from sequence"

fn gathered(tab: BrowserTab) -> List<Text> { tab.texts(css(".stair .label")) }
fn inspected(tab: BrowserTab) -> Text { tab.texts(css("#level-heading h2")).join("") }
fn is_marked(tab: BrowserTab) -> Bool { tab.is_visible(css("#level-heading .missing")) }

// Gathers these levels of the sample, and opens Kame 2 while a search hides it.
fn open_hidden_kame(names: [Str], width: Int = 1440) -> BrowserTab {
  tab = open_tab("/")
  tab.resize(width, 900)
  wait(1s)
  for name in names {
    tab.type("Find by name", name)
    tab.click("Gather {name}")
  }

  tab.type("Find by name", "Tsuru 1")
  tab.click("Show Kame 2")
  wait(1s)
  tab
}

test "the details stay on a hidden level that she takes out, until the search changes" {
  set_time_limit(5m)
  tab = open_hidden_kame(["Tsuru 1", "Kame 2"])
  tab.click(remove_button)
  expect gathered(tab) == ["Tsuru 1"] and inspected(tab) == "Kame 2" and tab.is_visible(add_button)
  tab.type("Find by name", "Nami 1")
  expect inspected(tab) == "Nami 1"
}

test "a double click or a held key neither takes out another level nor gathers one" {
  set_time_limit(5m)
  tab = open_hidden_kame(["Tsuru 1", "Kame 2"], width: each(1440, 390))
  rounds: List<List<Text>> = [["Tsuru 1"], []]
  for others in rounds {
    before = gathered(tab)
    tab.double_click(remove_button)
    expect gathered(tab) == before and inspected(tab) == "Kame 2"
    tab.key_down("a")
    expect gathered(tab) == others
    tab.key_repeat("a")
    tab.key_up("a")
    expect gathered(tab) == before and inspected(tab) == "Kame 2"
    if others.is_empty() { return }

    if tab.is_visible("Back to the levels") { tab.click("Back to the levels") }
    for press in ["Take out Tsuru 1", "Show Kame 2"] { tab.click(press) }
    wait(1s)
  }
}

test "a level that's not in the library keeps its mark when it's taken out, and can be put back" {
  tab = open_studio("Half\nabba\n\nEnds\naabb")
  for name in ["Half", "Ends"] { tab.click("Gather {name}") }
  save_levels(tab, "Ends\naabb")
  wait(1s)
  for press in ["Show Half", remove_button] { tab.click(press) }
  expect gathered(tab) == ["Ends"] and inspected(tab) == "Half" and is_marked(tab)
  tab.click(add_button)
  expect tab.texts(css(".stair :is(.label, .missing)")) == ["Half", "Not in the library", "Ends"]
}
