import ./helpers { scattered }
import ./level { all_spots }

fn complaint(text: Str) -> Text {
  _ = read_drafts(text) catch mistake { return "{mistake.line_number}: {mistake.reason}" }
  "none"
}

test "reads levels, past comments, stray spaces and Windows line ends" {
  drafts = read_drafts("# Batch 7\r\n\r\n鶴 1\r\n b.. \r\n# tricky\r\n..b\r\n\r\n\r\nBoat\r\naa")
  expect drafts.map(draft => draft.name) == ["鶴 1", "Boat"]
  pair = Pair(:diamond, Spot { x: 0, y: 0 }, Spot { x: 2, y: 1 })
  expect drafts[0].level == Level { width: 3, height: 2, pairs: [pair] }
}

expect read_drafts(" \n").is_empty()

test "a byte order mark and full-width spaces are ignored" {
  drafts = read_drafts("\u{FEFF}# Batch\nOne\naa\u{3000}\n\u{3000}\nTwo\nbb")
  expect drafts.map(draft => draft.name) == ["One", "Two"]
}

test "a mistake names its line" {
  expect complaint("a..\n.bb\n..a") == "1: This looks like a row. Put a name above it."
  expect complaint("One\naa\n\nTwo") == "4: “Two” has no rows under it."
  expect complaint("One\na.....a") == "2: A sheet is at most 6 by 6 squares."
  expect complaint("One\na\n.\n.\n.\n.\n.\na") == "8: A sheet is at most 6 by 6 squares."
  expect complaint("One\naa\n.○") == "3: A row has only dots and the letters a to d."
  expect complaint("One\naa\n...") == "3: This row isn't as long as the first."
  expect complaint("One\n..") == "1: “One” has no marks."
  expect complaint("One\naab") == "1: “One” needs 2 of the mark b, and has 1."
  expect complaint("One\naaa") == "1: “One” needs 2 of the mark a, and has 3."
}

test "what's written reads back as the same sheet" (seed: u32) {
  level = scattered(seed)
  [draft] = read_drafts(write_draft(Draft { name: "Crane", level })) else panic("not one level")
  expect (draft.name, draft.level.width, draft.level.height) == ("Crane", level.width, level.height)
  for spot in all_spots(level.width, level.height) {
    expect draft.level.ink_at(spot) == level.ink_at(spot)
  }
}

// The page finds a gathered level in the library by `==`, after it has been saved as text.
test "however a level is turned, it's equal to what's read back" (seed: u32) {
  for level in scattered(seed).orientations() {
    draft = Draft { name: "Crane", level }
    expect read_drafts(write_draft(draft)) == [draft]
  }
}

test "no text makes the reader panic" (lines: List<Text>) {
  _ = complaint(lines.join("\n"))
  _ = find_warnings(lines.join("\n"))
}

test "a warning quotes its line, which is counted past a byte order mark and Windows line ends" {
  expect find_warnings("\u{FEFF}aa○.\r\n####\r\n.bb.\r\n\r\n####\r\n") == [
    Remark { line_number: 1, reason: "“aa○.” is read as a name, but could be a row with a typo." },
    Remark { line_number: 2, reason: "“####” is skipped as a comment, but could be a row." },
  ]
}

test "a level with a # for one square is refused or warned of, whether or not it has a name" (
  seed: u32,
) {
  level = scattered(seed)
  for spot in all_spots(level.width, level.height) {
    var rows = write_rows(level)
    rows[spot.y] = "{rows[spot.y][..spot.x]}#{rows[spot.y][spot.x + 1..]}"
    for title in ["Crane\n", ""] {
      text = title + rows.join("\n")

      // With no name, a level of one row is then only a comment, and no level is read at all.
      if title.is_empty() and level.height == 1 and spot.x == 0 { continue }
      expect complaint(text) != "none" or not find_warnings(text).is_empty()
    }
  }
}

// A sequence is saved as text, and all of it is lost if one name doesn't read back.
test "any name that can be read is the same after it's written and read again" {
  pieces: List<Text> = ["", " ", "\u{FEFF}", "\u{3000}", "\r", "\u{2028}", "#", "aa", "鶴"]
  for a in pieces {
    for b in pieces {
      for c in pieces {
        drafts = read_drafts("{a}{b}{c}\nbb") catch _ { continue }
        expect read_drafts(drafts.map(write_draft).join("\n")) == drafts
      }
    }
  }
}
