// Levels as plain text. Each is a name and then its rows, and a blank line ends it.
//
//     Crane
//     a..b
//     b..a
//
// A line that begins with # is a comment.
import unicode
import ./level { Draft, Ink, Level, Pair, Side, Spot, max_side }

// Some editors begin a file with this.
const byte_order_mark = "\u{FEFF}"

// What's wrong with one line. A mistake stops the text from being read. A warning is for a line
// that can be read, but perhaps not as it was meant.
pub data Remark { line_number: Int, reason: Text }

type Line { number: Int, text: Text }

// A level's name and rows, and the comments that are under its name.
type Paragraph { lines: List<Line> = [], comments: List<Line> = [] }

pub fn read_drafts(text: Str) -> List<Draft> fails Remark {
  paragraphs(text).map(paragraph => read_draft(paragraph.lines))
}

pub fn find_mistake(text: Str) -> Remark? {
  _ = read_drafts(text) catch mistake { return mistake }
  none
}

fn paragraphs(text: Str) -> List<Paragraph> {
  var found = List<Paragraph>(), current = Paragraph {}
  for index, raw in text.lines() {
    line = unicode.trim(raw.strip_prefix(byte_order_mark) else raw)
    is_in_level = not current.lines.is_empty()
    if line.starts_with("#") {
      if is_in_level {
        current.comments.push(Line { number: index + 1, text: line })
      }
    } else if not line.is_empty() {
      current.lines.push(Line { number: index + 1, text: line })
    } else if is_in_level {
      found.push(replace(edit current, Paragraph {}))
    }
  }

  if not current.lines.is_empty() { found.push(current) }
  found
}

fn Line.remark(self, reason: Str) -> Remark { Remark { line_number: @number, reason } }

fn read_draft(lines: [Line]) -> Draft {
  title = lines[0]
  rows = lines[1..]

  // Otherwise a level with no name would quietly lose its top row.
  if is_row(title.text) {
    fail title.remark("This looks like a row. Put a name above it.")
  }

  if rows.is_empty() { fail title.remark("“{title.text}” has no rows under it.") }

  too_large = "A sheet is at most {max_side} by {max_side} squares."
  height = Side.of(rows.size) else fail rows[max_side].remark(too_large)
  width = Side.of(rows[0].text.char_count()) else fail rows[0].remark(too_large)
  for row in rows {
    if not is_row(row.text) {
      fail row.remark("A row has only dots and the letters a to d.")
    }

    if row.text.size != width { fail row.remark("This row isn't as long as the first.") }
  }

  pairs = Ink.all.filter_map(ink => read_pair(ink, title, rows))
  if pairs.is_empty() { fail title.remark("“{title.text}” has no marks.") }
  Draft { name: title.text, level: Level { width, height, pairs } }
}

fn is_row(text: Str) -> Bool { text.bytes.all(byte => is_square(Char(byte))) }

fn is_square(letter: Char) -> Bool { letter == '.' or Ink.all.any(ink => ink.letter == letter) }

fn read_pair(ink: Ink, title: Line, rows: [Line]) -> Pair? {
  var spots = List<Spot>()
  for y, row in rows {
    for x, byte in row.text.bytes {
      if Char(byte) == ink.letter { spots.push(Spot { x, y }) }
    }
  }

  match spots {
    [] => none
    [first, second] => Pair(ink, first, second)
    else =>
      fail title.remark("“{title.text}” needs 2 of the mark {ink.letter}, and has {spots.size}.")
  }
}

// The names and comments that may have been meant as rows, in line order.
pub fn find_warnings(text: Str) -> List<Remark> {
  var found = List<Remark>()
  for paragraph in paragraphs(text) {
    [title, top_row, ..] = paragraph.lines else continue
    width = top_row.text.char_count()
    var strays = 0
    for letter in title.text.chars {
      if not is_square(letter) { strays += 1 }
    }

    if title.text.char_count() == width and strays == 1 {
      reason = "“{title.text}” is read as a name, but could be a row with a typo."
      found.push(title.remark(reason))
    }

    for comment in paragraph.comments {
      if comment.text.char_count() == width and is_row(comment.text.replace("#", "")) {
        reason = "“{comment.text}” is skipped as a comment, but could be a row."
        found.push(comment.remark(reason))
      }
    }
  }

  found
}

pub fn write_rows(level: Level) -> List<Text> {
  List.filled_by(level.height, y => {
    var row = ""
    for x in 0..level.width { row.push_char(level.ink_at(Spot { x, y })?.letter else '.') }
    row
  })
}

pub fn write_draft(draft: Draft) -> Text { "{draft.name}\n{write_rows(draft.level).join("\n")}\n" }
