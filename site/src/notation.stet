// Levels as plain text. Each is a name and then its rows, and a blank line ends it.
//
//     Crane
//     a..b
//     b..a
//
// A line that begins with # is a comment.
import unicode
import ./level { Draft, Ink, Level, Pair, Side, Spot, max_side }

// Some editors begin a file with this.
const byte_order_mark = "\u{FEFF}"

pub data Mistake { line_number: Int, reason: Text }

type Line { number: Int, text: Text }

pub fn read_drafts(text: Str) -> List<Draft> fails Mistake {
  paragraphs(text).map(lines => read_draft(lines))
}

fn paragraphs(text: Str) -> List<List<Line>> {
  var found = List<List<Line>>(), current = List<Line>()
  for index, raw in text.lines() {
    line = unicode.trim(raw.strip_prefix(byte_order_mark) else raw)
    if line.starts_with("#") { continue }
    if not line.is_empty() {
      current.push(Line { number: index + 1, text: line })
    } else if not current.is_empty() {
      found.push(replace(edit current, []))
    }
  }

  if not current.is_empty() { found.push(current) }
  found
}

fn Line.mistake(self, reason: Str) -> Mistake { Mistake { line_number: @number, reason } }

fn read_draft(lines: [Line]) -> Draft {
  title = lines[0]
  rows = lines[1..]

  // Otherwise a level with no name would quietly lose its top row.
  if is_row(title.text) {
    fail title.mistake("This looks like a row. Put a name above it.")
  }

  if rows.is_empty() { fail title.mistake("“{title.text}” has no rows under it.") }

  too_large = "A sheet is at most {max_side} by {max_side} squares."
  height = Side.of(rows.size) else fail rows[max_side].mistake(too_large)
  width = Side.of(rows[0].text.char_count()) else fail rows[0].mistake(too_large)
  for row in rows {
    if not is_row(row.text) {
      fail row.mistake("A row has only dots and the letters a to d.")
    }

    if row.text.size != width { fail row.mistake("This row isn't as long as the first.") }
  }

  pairs = Ink.all.filter_map(ink => read_pair(ink, title, rows))
  if pairs.is_empty() { fail title.mistake("“{title.text}” has no marks.") }
  Draft { name: title.text, level: Level { width, height, pairs } }
}

fn is_row(text: Str) -> Bool {
  text.bytes.all(byte => byte == '.' or Ink.all.any(ink => ink.letter == Char(byte)))
}

fn read_pair(ink: Ink, title: Line, rows: [Line]) -> Pair? {
  var spots = List<Spot>()
  for y, row in rows {
    for x, byte in row.text.bytes {
      if Char(byte) == ink.letter { spots.push(Spot { x, y }) }
    }
  }

  match spots {
    [] => none
    [first, second] => Pair { ink, first, second }
    else =>
      fail title.mistake("“{title.text}” needs 2 of the mark {ink.letter}, and has {spots.size}.")
  }
}

pub fn write_rows(level: Level) -> List<Text> {
  List.filled_by(level.height, y => {
    var row = ""
    for x in 0..level.width { row.push_char(level.ink_at(Spot { x, y })?.letter else '.') }
    row
  })
}

pub fn write_draft(draft: Draft) -> Text { "{draft.name}\n{write_rows(draft.level).join("\n")}\n" }
