import test_tabs { BrowserTab, becomes_true, css, open_blank_tab, open_tab, wait }
import ./helpers { long_course }
import ./ui/fixture { gathered, listed, open_studio }

with test_tabs

test "the page opens on the sample, solved within four folds" {
  set_time_limit(120s)
  tab = open_tab("/")
  wait(1s)
  expect tab.texts(css(".summary")) == ["353 distinct levels, with 127 duplicates folded in"]
  expect tab.count(css(".tile")) == 353
  expect tab.count(css(".facts", text: "Unsolved within 4 folds")) == 38

  // Practice, then a lesson in each trick, and then Too soon.
  expect tab.texts(css(".roles .count")).join(" ") == "80 4 1 4 14 3 0 209"
}

test "the page opens on her saved work, with the usual limit if the saved one is out of range" {
  (saved_limit, limit) = each((3, 3), (9, 4))
  tab = open_blank_tab()
  tab.resize(1440, 900)
  tab.store(:local, "sources", `{"own_text":"Half\nabba\n\nEnds\naabb","includes_sample":false}`)
  tab.store(:local, "fold-limit", "{saved_limit}")
  tab.store(:local, "player", `{"known":["tuck"]}`)
  tab.store(:local, "sequence", `"Half\nabba\n"`)
  tab.visit("/")
  wait(1s)
  expect listed(tab) == ["Half", "Ends"]
  expect tab.texts(css(".limit [aria-pressed=true]")) == ["{limit}"]
  expect tab.is_checked("Knows Tuck") and gathered(tab) == ["Half"]
  expect tab.texts(css("[role=alert], .danger, .toast")).all(text => text.is_empty())
}

test "the help opens and closes" {
  tab = open_studio()
  tab.click("How it works")
  expect tab.is_visible("The puzzle") and tab.is_visible("Planning a lesson")
  expect tab.is_visible("Swapping a level")
  expect tab.texts(css(".help .role")) == ["Practice", "Teaches Tuck", "Too soon"]
  tab.press("escape")
  expect not tab.is_visible("The puzzle")
}

test "on a phone, the facets and the level open in drawers, and nothing overflows" {
  tab = open_studio()
  tab.resize(360, 740)
  tab.click("Suggest")
  tab.click("Filter")
  tab.click("Cover-up required")
  tab.click("Back to the levels")
  expect listed(tab) == ["Blanket"]
  expect not tab.overflows_horizontally(css("html"))
  tab.click(css(".tile .name"))
  expect tab.is_visible("3 folds · difficulty 3.87")
    and not tab.overflows_horizontally(css(".drawer"))
}

test "a plan of eight fits a narrow window, and a refusal doesn't cover the tray's buttons" {
  set_time_limit(120s)
  tab = open_studio(long_course)
  tab.resize(each(320, 390, 830), 740)
  for press in ["Plan a lesson", "Teach Overhang"] { tab.click(press) }
  expect tab.count(css(".stair .role")) == 8 and tab.bounding_box(css(".tray")).height < 250.0

  // Without the first lesson, the other seven are too soon.
  tab.click("Take out Double")
  tab.click("Gather Five")
  expect tab.is_visible("7 too soon")
  expect overflowing(tab, ["html", ".about", ".about .title", ".tile", ".stair", ".role"]) == []

  tab.type("Find by name", "Five")
  for press in ["Plan a lesson", "Teach Roll"] { tab.click(press) }
  wait(1s)
  toast = tab.bounding_box(css(".toast"))
  expect toast.y + toast.height <= tab.bounding_box(css(".about")).y

  tab.click("Filter")
  expect overflowing(tab, [".drawer", ".option"]) == []
  for press in ["Back to the levels", "How it works"] { tab.click(press) }
  expect overflowing(tab, [".help"]) == []
}

test "no run of clicks and keys makes the page panic" {
  set_time_limit(5m)
  open_studio().run_random_steps(150)
}

test "no name is too long for the places that show it" {
  name = each("seed_000123_", "折り鶴", "Crane and boat ").repeat(8).trim()
  tab = open_studio("{name}\naa.\n\n{name} again\n.aa")
  tab.resize(each(1440, 360), 900)
  tab.click("Suggest")
  expect overflowing(tab, ["html", ".tile", ".stair"]) == []

  tab.click("Your levels")
  tab.paste("Levels as text", "\n\n{name}")
  tab.add_file(name, "text/plain", [255])
  tab.drop_files(css(".drop-zone"), [name])
  expect becomes_true(1s, () => tab.count(css(".editor .danger")) == 2)
  expect overflowing(tab, [".editor"]) == []
  tab.click("Cancel")
  tab.click("Discard")

  tab.click(css(".tile .name"))
  expect overflowing(tab, [".details, .drawer", ".twins"]) == []
}

fn overflowing(tab: BrowserTab, places: List<Text>) -> List<Text> {
  places.filter(place => tab.overflows_horizontally(css(place)))
}
