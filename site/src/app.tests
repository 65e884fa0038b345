import test_tabs { css, open_blank_tab, open_tab, wait }
import ./ui/fixture { gathered, listed, open_studio }

with test_tabs

test "the page opens on the sample, solved within four folds" {
  set_time_limit(120s)
  tab = open_tab("/")
  wait(1s)
  expect tab.texts(css(".summary")) == ["353 distinct levels, with 127 duplicates folded in"]
  expect tab.count(css(".tile")) == 353
  expect tab.count(css(".facts", text: "Unsolved within 4 folds")) == 38

  // Practice, then a lesson in each trick, and then Too soon.
  expect tab.texts(css(".roles .count")).join(" ") == "80 4 1 4 14 3 0 209"
}

test "the page opens on her saved work, with the usual limit if the saved one is out of range" {
  (saved_limit, limit) = each((3, 3), (9, 4))
  tab = open_blank_tab()
  tab.resize(1440, 900)
  tab.store(:local, "sources", `{"own_text":"Half\nabba\n\nEnds\naabb","includes_sample":false}`)
  tab.store(:local, "fold-limit", "{saved_limit}")
  tab.store(:local, "player", `{"known":["tuck"]}`)
  tab.store(:local, "sequence", `"Half\nabba\n"`)
  tab.visit("/")
  wait(1s)
  expect listed(tab) == ["Half", "Ends"]
  expect tab.texts(css(".limit [aria-pressed=true]")) == ["{limit}"]
  expect tab.is_checked("Knows Tuck") and gathered(tab) == ["Half"]
  expect tab.texts(css("[role=alert], .danger, .toast")).all(text => text.is_empty())
}

test "no run of clicks and keys makes the page panic" {
  set_time_limit(5m)
  open_studio().run_random_steps(150)
}

const readme: Str = embed "../../README.md"

test "the lesson in README.md goes as it's shown there" {
  set_time_limit(5m)
  [_, pasted, _, downloaded, _] = readme.split_text("```\n").list() else panic("not two examples")
  tab = open_tab("/")
  tab.resize(1440, 900)
  for press in ["Your levels", "Include the sample batch"] { tab.click(press) }
  tab.paste("Levels as text", pasted)
  tab.click("Save and solve")
  wait(1s)
  expect listed(tab) == ["Half", "Coil", "Gap"]
  for press in ["Plan a lesson", "Teach Roll", "Download"] { tab.click(press) }
  expect tab.downloads()[0].name == "sequence.txt" and tab.downloads()[0].text() == downloaded
}
