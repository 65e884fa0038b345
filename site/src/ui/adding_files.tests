// A page test reads its files at once, so test/adding_files.py has what happens while they're
// pending.
import random
import test_tabs { css, wait }
import ./fixture { open_studio }

with test_tabs

test "a dropped file is added below what's there, and one that isn't text is refused" {
  tab = open_studio("Boat\naa")
  tab.click("Your levels")
  tab.add_file("more.txt", "text/plain", "Kite\nb.b".bytes)
  tab.add_file("photo.txt", "text/plain", [255, 216, 255])
  tab.drop_files(css(".drop-zone"), ["photo.txt", "more.txt"])
  wait(1s)
  expect tab.value("Levels as text") == "Boat\naa\n\nKite\nb.b"
  expect tab.is_visible("Only text that's saved as UTF-8 can be added. Left out: photo.txt")
}

// 鶴 and its one row, as a Japanese editor saves them in Shift JIS.
const shift_jis_level: List<u8> = [0x92, 0xDF, 10, 97, 97]

test "when two files can't be read, both are named" {
  tab = open_studio("")
  tab.click("Your levels")
  for name in ["one.txt", "two.txt"] { tab.add_file(name, "text/plain", shift_jis_level) }
  tab.drop_files(css(".drop-zone"), ["one.txt", "two.txt"])
  wait(1s)
  expect tab.has_text(css(".editor"), "one.txt") and tab.has_text(css(".editor"), "two.txt")
}

test "each file that she opens is either added or named as left out" {
  set_time_limit(120s)
  tab = open_studio("")
  tab.click("Your levels")

  // Each round is another choice of which of three files can be read.
  for round in 0..8 {
    names = List.filled_by(3, i => "batch-{round}-{i}.txt")
    is_readable = List.filled_by(3, i => (round >> i) % 2 == 1)
    for i, name in names {
      content = if is_readable[i] { concat(["From {name}\naa"]) } else { shift_jis_level }
      tab.add_file(name, "text/plain", content)
    }

    tab.drop_files(css(".drop-zone"), names.map(name => name[..]))
    wait(1s)
    expect names.map(name => tab.value("Levels as text").contains(name)) == is_readable
    expect names.map(name => tab.count(css(".editor [role=alert]"), showing: name) == 0)
      == is_readable
  }
}

test "files make the same text together as they do one by one, however they're spaced" {
  set_time_limit(5m)
  var rng = random.new(1)
  edges = ["", "", " ", "\n", "\n\n \t", "\u{3000}"]
  tab = open_studio("")
  tab.click("Your levels")
  for round in 0..12 {
    texts = List.filled_by(5, i => {
      body = if rng.chance(0.6) { "Level {i}\naa" } else { "" }
      "{edges[rng.below(edges.size)]}{body}{edges[rng.below(edges.size)]}"
    })

    // The first is what she has typed, which is left as it is if no file can be read.
    var expected = copy texts[0], names = List<Text>()
    tab.type("Levels as text", expected)
    for i, text in texts[1..] {
      is_readable = round > 1 and rng.chance(0.8)
      name = "{round}-{i}.txt"
      tab.add_file(name, "text/plain", if is_readable { concat([text]) } else { shift_jis_level })
      names.push(name)
      if is_readable { expected = "{expected.trim()}\n\n{text}".trim() }
    }

    tab.drop_files(css(".drop-zone"), names.map(name => name[..]))
    expect tab.value("Levels as text") == expected
  }
}

test "the notice of a file that was left out goes when she next chooses files" {
  tab = open_studio("")
  tab.click("Your levels")
  tab.add_file("old.txt", "text/plain", shift_jis_level)
  tab.add_file("new.txt", "text/plain", "Kite\nb.b".bytes)
  tab.drop_files(css(".drop-zone"), ["old.txt"])
  expect tab.has_text(css(".editor"), "old.txt") and tab.is_enabled("Save and solve")
  tab.drop_files(css(".drop-zone"), ["new.txt"])
  expect not tab.has_text(css(".editor"), "old.txt")
}
