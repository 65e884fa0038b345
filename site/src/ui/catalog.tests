import random
import test_tabs { BrowserTab, css, wait }
import ./fixture { listed, open_studio, store_levels }

fn facts(tab: BrowserTab) -> List<Text> { tab.texts(css(".tile .facts")) }

const sleeve = "Sleeve\naab\nb.."

test "her own levels come before the sample's" {
  drafts = Sources { own_text: "Boat\naa" }.drafts()
  expect drafts.size == 481 and drafts[0].name == "Boat"
}

test "the chosen limit outlasts a reload, and reaches another tab" with test_tabs {
  (tab, other) = (open_studio(sleeve), open_studio(sleeve))
  tab.click("Limit of 2 folds")
  tab.reload()
  wait(1s)
  expect facts(tab) == ["Unsolved within 2 folds"] and facts(other) == ["Unsolved within 2 folds"]
}

test "a label keeps its own limit during a solve, and the last limit chosen wins" with test_tabs {
  tab = open_studio(sleeve)
  tab.click("Limit of 2 folds")
  wait(1s)

  // Sleeve takes 3 folds, so it would be false to call it unsolved within 5.
  tab.click("Limit of 5 folds")
  expect tab.texts(css(".summary")) == ["Solving every level within 5 folds…"]
  expect facts(tab) == ["Unsolved within 2 folds"]
  expect tab.count(css(".column[aria-label='Unsolved within 2 folds']")) == 1
  tab.click("Limit of 2 folds")
  tab.click("Limit of 3 folds")
  wait(1s)
  expect facts(tab) == ["3 folds · 1 opening"]
  expect tab.count(css(".column[aria-label='Unsolved within 3 folds']")) == 1
}

test "saved levels that were damaged are left for the editor to point out" with test_tabs {
  tab = open_studio("Boat\naab")
  expect facts(tab).is_empty()
  tab.click("Your levels")
  expect tab.is_visible("Line 1: “Boat” needs 2 of the mark b, and has 1.")
}

fn notice(tab: BrowserTab) -> List<Text> { tab.texts(css(".gallery [role=alert] p")) }

test "the library says why her saved levels couldn't be read, until they're mended" with test_tabs {
  text = "Boat\naab\n\nKite\nabba"
  tab = open_studio(text)
  expect notice(tab) == [
    "Your levels couldn't be read.",
    "Line 1: “Boat” needs 2 of the mark b, and has 1.",
    "Nothing was erased. Mend the text under “Your levels”.",
  ]

  expect not tab.has_text(css(".gallery"), "Add some levels")
  tab.click("Your levels")
  expect tab.value("Levels as text") == text
  tab.type("Levels as text", "Boat\naabb\n\nKite\nabba")
  tab.click("Save and solve")
  wait(1s)
  expect notice(tab) == [] and listed(tab) == ["Boat", "Kite"]
}

// The damage may be to a level, or to the JSON that's round the levels.
test "whatever is cut from her saved work, it's shown or said to be unreadable" with test_tabs {
  set_time_limit(120s)
  text = "Boat\naabb\n\nKite\nabba\n"
  (key, whole, item, place) = each(
    (
      "sources",
      json.encode(Sources { own_text: text, includes_sample: false }),
      ".tile",
      ".gallery",
    ),
    ("sequence", json.encode(text), ".stair", ".tray"),
  )

  // What can't be read as JSON brings back the sample, which is quicker to solve at this limit.
  tab = open_studio(text)
  tab.click("Limit of 2 folds")
  var rng = random.new(4)
  for round in 0..12 {
    at = if round == 0 { 0 } else { (whole.find('B') else panic("no Boat")) + rng.below(23) }
    damaged = "{whole[..at]}{whole[at + 1..]}"
    tab.store(:local, key, damaged)
    if round % 4 == 0 { tab.reload() }
    wait(1s)
    expect (tab.count(css(item)) == 2) != tab.has_text(css(place), "couldn't be read")
    expect tab.stored(:local, key) == damaged
  }
}

test "the notice stands above the sample, and a long name fits in it" with test_tabs {
  set_time_limit(120s)
  tab = open_studio("")
  tab.click("Limit of 2 folds")
  tab.resize(360, 740)
  store_levels(tab, "Kite\nabba\n\n{"seed_000123_".repeat(8)}", includes_sample: true)
  wait(1s)
  expect tab.count(css(".tile")) == 353 and notice(tab).any(line => line.starts_with("Line 4: "))
  expect not tab.overflows_horizontally(css(".gallery"))
}

test "saving over damaged JSON keeps a copy of it, and the notice goes" with test_tabs {
  set_time_limit(120s)
  tab = open_studio("")
  tab.click("Limit of 2 folds")
  tab.store(:local, "sources", "Boat")
  expect notice(tab).size == 2
  tab.click("Your levels")
  tab.click("Include the sample batch")
  tab.click("Save and solve")
  expect notice(tab) == [] and tab.stored(:local, "sources.unread") == "Boat"
}
