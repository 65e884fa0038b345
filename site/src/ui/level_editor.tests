import random { Rng }
import test_tabs { BrowserTab, css, wait }
import ../helpers { scattered }
import ../notation { write_rows }
import ./fixture { listed, open_studio, store_levels }

with test_tabs

test "typed levels are solved, folded together and kept" {
  tab = open_studio("")
  tab.click("Your levels")
  tab.type("Levels as text", "Boat\naa.\n\nBoat again\n.aa")
  expect tab.texts(css(".findings")) == ["2 levels"]
  tab.click("Save and solve")
  wait(1s)
  expect listed(tab) == ["Boat"]
  tab.reload()
  wait(1s)
  expect tab.texts(css(".summary")) == ["1 distinct level, with 1 duplicate folded in"]
  expect listed(tab) == ["Boat"]
}

test "a mistake is pointed out, and can't be saved" {
  tab = open_studio()
  tab.click("Your levels")
  tab.type("Levels as text", "Boat\naa.\nb")
  expect tab.is_visible("Line 3: This row isn't as long as the first.")
  expect tab.is_disabled("Save and solve")
}

test "leaving asks before it discards what was typed" {
  tab = open_studio("")
  tab.click("Your levels")
  tab.type("Levels as text", "Boat\naa")
  tab.click("Cancel")
  tab.click("Keep editing")
  expect tab.value("Levels as text") == "Boat\naa"
  tab.click("Cancel")
  tab.click("Discard")
  tab.click("Your levels")
  expect tab.value("Levels as text") == ""
}

test "whether to include the sample is saved" {
  set_time_limit(120s)
  tab = open_studio("Book\naa")
  tab.click("Limit of 2 folds")
  tab.click("Your levels")
  tab.click("Include the sample batch")
  tab.click("Save and solve")
  tab.reload()
  wait(1s)
  expect tab.texts(css(".summary")) == ["354 distinct levels, with 127 duplicates folded in"]
}

test "saving asks before it replaces what another tab saved while the editor was open" {
  (tab, other) = (open_studio("Boat\naa"), open_studio("Boat\naa"))
  tab.click("Your levels")
  other.click("Your levels")
  other.type("Levels as text", "Boat\naa\n\nKite\nb.b")
  other.click("Save and solve")
  tab.type("Levels as text", "Boat\naa\n\nCrane\nabba")
  tab.click("Save and solve")
  wait(1s)
  expect listed(other) == ["Boat", "Kite"]
  tab.click("Keep editing")
  expect tab.value("Levels as text") == "Boat\naa\n\nCrane\nabba"
  tab.click("Save and solve")
  tab.click("Replace")
  wait(1s)
  expect listed(other) == ["Boat", "Crane"] and tab.count(css(".editor")) == 0
}

// Two tabs only ever add levels, and she declines every question, so none may go missing.
test "however two tabs take turns in the editor, no level that was saved is lost" {
  set_time_limit(120s)
  var rng = random.new(each(0..3)), saved: List<Text> = ["Boat"]
  tabs = [open_studio("Boat\naa"), open_studio("Boat\naa")]

  // Whether the other tab has saved since this one's editor was opened.
  var is_behind = [false, false]
  for turn in 0..14 {
    at = rng.below(2)
    tab = tabs[at]
    if tab.count(css(".editor")) == 0 {
      tab.click("Your levels")
      is_behind[at] = false
      continue
    }

    name = "Level {turn}."
    tab.paste("Levels as text", "\n\n{name}\naa")
    tab.click("Save and solve")
    is_asked = tab.is_visible("Keep editing")
    if is_asked {
      tab.click("Keep editing")
      tab.click("Cancel")
      tab.click("Discard")
    } else {
      saved.push(name)
      is_behind[1 - at] = true
    }

    stored = tab.stored(:local, "sources") else panic("nothing is saved")
    expect saved.filter(earlier => not stored.contains(earlier)) == []
    expect is_asked == is_behind[at]
  }
}

test "an editor that she hasn't changed closes at once, whatever another tab has saved" {
  (tab, other) = (open_studio("Boat\naa"), open_studio("Boat\naa"))
  tab.click("Your levels")
  other.click("Your levels")
  other.type("Levels as text", "Kite\nb.b")
  other.click("Save and solve")
  tab.click("Cancel")
  wait(1s)
  expect tab.count(css(".editor")) == 0 and listed(tab) == ["Kite"]
}

test "a reload asks first, but only while there are changes that aren't saved" {
  tab = open_studio("")
  tab.click("Your levels")
  tab.type("Levels as text", "Boat\naa")
  tab.click("Save and solve")
  tab.click("Your levels")
  tab.reload()
  expect tab.browser_messages() == []

  tab.click("Your levels")
  tab.type("Levels as text", "Kite\nb.b")
  tab.reload()
  expect tab.browser_messages() == ["Leave site?"]
}

fn warned_lines(tab: BrowserTab) -> List<Text> {
  tab.texts(css(".warnings li")).map(warning => "{warning.cut(':').0}")
}

test "a row that's read as a comment or as a name is warned of, and can still be saved" {
  tab = open_studio("")
  tab.click("Your levels")
  tab.type("Levels as text", "Gate\na..b\n#..#\nb..a\n\naa,.\n.bb.\n# ok")
  expect tab.texts(css(".findings")) == ["2 levels"]
  expect warned_lines(tab) == ["Line 3", "Line 6"]
  tab.click("Save and solve")
  wait(1s)
  expect tab.texts(css(".tile .title")) == ["Gate", "aa,. 1.66"]
  expect tab.texts(css(".tile .facts"))[0] == "Unsolved within 4 folds"
}

test "ordinary comments, and the notes in a download, aren't warned of" {
  tab = open_studio("Boat\naabb\n\nKite\nabba")
  for name in ["Boat", "Kite"] { tab.click("Gather {name}") }
  store_levels(tab, "Boat\n.ca\nac.\n.bb\n\nKite\nabba")
  tab.click("Download")
  tab.click("Your levels")
  tab.type("Levels as text", "####\nBoat\naabb\n##\n#wip")
  expect tab.texts(css(".findings")) == ["1 level"] and warned_lines(tab) == []
  tab.type("Levels as text", tab.downloads()[0].text())
  expect tab.texts(css(".findings")) == ["2 levels"] and warned_lines(tab) == []
}

// A line that has only dots and marks, but for this many other characters at its start or its end.
fn near_row(edit rng: Rng, length: Int, strays: Int) -> Text {
  var squares: List<Text> = List.filled_by(length, _ => [".", "a", "b", "c", "d"][rng.below(5)])
  for i in 0..strays { squares[i] = [",", "e", "A", "．", "鶴", "𠮷"][rng.below(6)] }
  if rng.chance(0.5) { squares.reverse() }
  squares.join("")
}

// Each line of a level, and whether it calls for a warning. That's known from how it was made.
fn slipshod_level(edit rng: Rng) -> List<(Text, Bool)> {
  level = scattered(u32(rng.below(100_000)))
  length = level.width + [0, 0, 1][rng.below(3)]
  strays = min(length, 1 + rng.below(2))
  var lines = [(near_row(edit rng, length, strays), length == level.width and strays == 1)].list()
  for row in write_rows(level) { lines.push((row, false)) }
  var name_at = 0
  for _ in 0..rng.below(4) {
    size = max(1, level.width + [0, 0, 0, 1, -1][rng.below(5)])
    others = min(size - 1, rng.below(2))
    comment = "#" + near_row(edit rng, size - 1, others).replace("d", ["d", "#"][rng.below(2)])
    at = rng.below(lines.size + 1)
    lines.insert(at, (comment, at > name_at and size == level.width and others == 0))
    if at <= name_at { name_at += 1 }
  }

  lines
}

test "just the comments and names that could be rows are warned of, in line order" {
  set_time_limit(120s)
  var rng = random.new(each(0..3)), text = "", expected = List<Text>(), line_number = 0
  for _ in 0..60 {
    for (line, is_doubtful) in slipshod_level(edit rng) + [("", false)] {
      text.add("{["", " ", "\u{3000}"][rng.below(3)]}{line}{["", " "][rng.below(2)]}\n")
      line_number += 1
      if is_doubtful { expected.push("Line {line_number}") }
    }
  }

  tab = open_studio("")
  tab.click("Your levels")
  tab.paste("Levels as text", text)
  expect tab.texts(css(".findings")) == ["60 levels"] and expected.size > 30
  expect warned_lines(tab) == expected

  // However many there are, they don't keep her from saving.
  button = tab.bounding_box("Save and solve")
  expect tab.is_enabled("Save and solve") and button.y + button.height < 900.0
}

test "a mistake is shown in place of the warnings, which come back when it's mended" {
  tab = open_studio("Gate\na..b\n#..#\nb..")
  tab.click("Your levels")
  expect tab.is_visible("Line 4: This row isn't as long as the first.") and warned_lines(tab) == []
  tab.type("Levels as text", "Gate\na..b\n#..#\nb..a")
  expect tab.texts(css(".warnings li"))
    == ["Line 3: “#..#” is skipped as a comment, but could be a row."]
}
