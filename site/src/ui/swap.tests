// “Swap for another” on the page. ../swap.tests has the rule itself.
import json
import test_tabs { BrowserTab, css, open_tab, wait }
import ../helpers { levels_with_stand_ins }
import ./fixture { gathered, inspected, open_studio, save_levels }

with test_tabs

const swap_button = "Swap for another"

fn is_refused(tab: BrowserTab) -> Bool { tab.is_visible("There's nothing shown to swap it for.") }

// Gathers these levels, and opens the details of the first.
fn open_with(names: [Str], text: Str = levels_with_stand_ins) -> BrowserTab {
  tab = open_studio(text)
  for name in names { tab.click("Gather {name}") }
  tab.click("Show {names[0]}")
  tab
}

fn swapped(tab: BrowserTab) -> List<Text> {
  tab.click(swap_button)
  gathered(tab)
}

test "the tray and the details go round the stand-ins, however the library is sorted" {
  tab = open_with(["Half"])
  tab.type("Order", each("As delivered", "Hardest first"))
  for name in ["Trio", "Wide", "Square", "Half"] {
    expect swapped(tab) == [name] and inspected(tab) == name
  }

  expect not is_refused(tab)
}

test "a stand-in keeps the place's role, is downloaded with its own solution, and is saved" {
  tab = open_with(["Step", "Half"])
  expect swapped(tab) == ["Half", "Stair"]
  expect tab.texts(css(".stair .role")) == ["Teaches Double", "Teaches Cover-up"]
  tab.click("Download")
  expect tab.downloads()[0].text() == """
    Half
    abba
    # 1 fold
    # Teaches Double
    # Requires: Double
    # 1. Fold the left 2 columns over

    Stair
    a.bb
    a.cc
    # 2 folds
    # Teaches Cover-up
    # Requires: Cover-up
    # Requires: Double
    # 1. Fold the right column over
    # 2. Fold the top row over

    """

  tab.reload()
  wait(1s)
  expect gathered(tab) == ["Half", "Stair"]
  expect tab.texts(css(".stair .role")) == ["Teaches Double", "Teaches Cover-up"]
}

test "with no stand-in she's told so and nothing changes, until a tick changes the role" {
  tab = open_with(["Fork"])
  expect swapped(tab) == ["Fork"] and inspected(tab) == "Fork"
  expect is_refused(tab) and tab.is_disabled("Undo")
  tab.click("Knows Overhang")
  expect tab.texts(css(".stair .role")) == ["Practice"]
  expect swapped(tab) == ["Ends"]
}

test "a swap keeps its place though the difficulty dips, and one Undo takes it back" {
  tab = open_with(["Fan", "Fork"])
  expect swapped(tab) == ["Tall", "Fork"] and tab.has_text(css(".trend"), "The difficulty dips.")
  tab.click("Undo")
  expect gathered(tab) == ["Fan", "Fork"] and tab.is_disabled("Undo")
}

test "each swap is a step among the others, and a refusal neither adds one nor loses any" {
  tab = open_with(["Ends"])
  for press in ["Plan a lesson", "Teach Double", "Show Square"] { tab.click(press) }
  expect swapped(tab) == ["Trio", "Half", "Fan"] and swapped(tab) == ["Wide", "Half", "Fan"]
  tab.type("Find by name", "Wide")
  expect swapped(tab) == ["Wide", "Half", "Fan"] and is_refused(tab)
  tab.click("Clear")
  for first in ["Wide", "Trio", "Square"] {
    tab.click("Undo")
    expect gathered(tab) == [first, "Half", "Fan"]
  }

  tab.click("Undo")
  expect gathered(tab) == ["Ends"] and tab.is_disabled("Undo")
}

test "a stand-in is among the levels that a search shows" {
  tab = open_studio(levels_with_stand_ins)
  tab.click("Gather Half")
  tab.type("Find by name", "Wide")
  tab.click("Show Half")
  expect swapped(tab) == ["Wide"] and not is_refused(tab)
  expect swapped(tab) == ["Wide"] and is_refused(tab)
}

test "a level that a filter hides keeps its turn in the order of delivery" {
  tab = open_with(["Half"])
  tab.click("3 pairs")
  expect swapped(tab) == ["Trio"] and swapped(tab) == ["Trio"] and is_refused(tab)
  for press in ["Undo", "Clear all"] { tab.click(press) }

  // Trio is as difficult as Half, and Wide is harder.
  tab.type("Find by name", "i")
  tab.click("Show Half")
  expect swapped(tab) == ["Trio"]
}

test "a level that she has deleted counts as delivered last, and Undo brings it back marked" {
  tab = open_with(["Half"])
  save_levels(tab, levels_with_stand_ins.replace("Half\nabba\n\n", ""))
  wait(1s)
  tab.click("Show Half")
  expect swapped(tab) == ["Wide"] and tab.count(css(".missing")) == 0
  tab.click("Undo")
  expect gathered(tab) == ["Half"] and tab.texts(css(".stair .missing")) == ["Not in the library"]
}

test "a level that's gathered in another orientation is swapped from its tile, and not for itself" {
  tab = open_with(["Half"])
  save_levels(tab, "Turned\na\nb\nb\na\n\nWide\nabba..\n\nTrio\nabc\nabc")
  wait(1s)
  tab.click("Turned")
  for name in ["Trio", "Wide", "Turned"] { expect swapped(tab) == [name] }
}

const eight: List<Str> = ["Half", "Ends", "Apart", "Fan", "Fork", "Tall", "Step", "Checkers"]

test "only a gathered level has the button, which is off if it's unsolved or while solving" {
  tab = open_with(eight)
  expect tab.is_enabled(swap_button)
  tab.click("Limit of 3 folds")
  expect tab.is_disabled(swap_button)
  wait(1s)
  expect tab.is_enabled(swap_button)
  tab.click("Show Checkers")
  expect tab.is_disabled(swap_button)
  tab.click("Wide")
  expect inspected(tab) == "Wide" and not tab.is_visible(swap_button)
}

test "on a phone, with eight levels gathered, the drawer stays open on the stand-in" {
  set_time_limit(120s)
  tab = open_with(eight)
  tab.resize(390, 800)
  tab.click("Show Half")
  expect swapped(tab) == ["Trio", "Ends", "Apart", "Fan", "Fork", "Tall", "Step", "Checkers"]
  expect tab.texts(css(".drawer h2")) == ["Trio"] and not tab.overflows_horizontally(css(".drawer"))
  for press in ["Back to the levels", "Show Ends", swap_button] { tab.click(press) }
  expect is_refused(tab) and tab.texts(css(".drawer h2")) == ["Ends"]
}

// Otherwise her next press could land on "Remove from sequence", which can't be undone.
test "the button keeps the focus, and stays under the pointer however long a name is" {
  set_time_limit(120s)
  long_name = "Crane and boat ".repeat(8).trim()
  tab = open_with(["Half"], text: levels_with_stand_ins.replace("Trio", long_name))
  tab.resize(each(1440, 390), 800)
  tab.click("Show Half")
  wait(1s)
  before = tab.bounding_box(swap_button)
  expect swapped(tab) == [long_name]
  expect tab.bounding_box(swap_button) == before and tab.is_focused(swap_button)
  tab.press("enter")
  expect gathered(tab) == ["Wide"]
}

test "a swap keeps what another tab has saved, even if this one hasn't heard of it" {
  tab = open_with(["Half"])
  is_heard = each(true, false)
  tab.store(
    :local,
    "sequence",
    json.encode("Ends\naabb\n\nHalf\nabba\n\nTrio\nabc\nabc"),
    is_heard: is_heard,
  )
  expect swapped(tab) == ["Ends", "Wide", "Trio"]
  tab.click("Undo")
  expect gathered(tab) == ["Ends", "Half", "Trio"] and tab.is_disabled("Undo")
}

test "a level that another tab has just taken out isn't swapped" {
  tab = open_with(["Half"])
  tab.store(:local, "sequence", json.encode("Ends\naabb"), is_heard: false)
  expect swapped(tab) == ["Ends"] and not is_refused(tab) and tab.is_disabled("Undo")
}

test "a level of the sample's plan for Roll is swapped" {
  set_time_limit(10m)
  tab = open_tab("/")
  wait(1s)
  for press in ["Plan a lesson", "Teach Roll", "Show Matsu 26"] { tab.click(press) }
  expect swapped(tab) == ["Ume 7", "Kumo 57", "Yuki 36"]
  tab.click("Show Ume 7")
  expect swapped(tab) == ["Ume 7", "Kumo 57", "Yuki 36"] and is_refused(tab)
}

// The sample is generated and the sequence is read from text, but their levels have to be equal.
test "the details stay on a stand-in from the sample when a search hides it" {
  set_time_limit(10m)
  tab = open_tab("/")
  wait(1s)
  for press in ["Plan a lesson", "Teach Roll", "Show Matsu 26"] { tab.click(press) }
  expect tab.texts(css(".selected .name")) == ["Matsu 26"]
  tab.click(swap_button)
  tab.type("Find by name", "Matsu")
  expect inspected(tab) == "Yuki 36"
  expect swapped(tab) == ["Ume 7", "Kumo 57", "Matsu 26"]
}
