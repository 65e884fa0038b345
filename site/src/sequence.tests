import ./helpers { names, sheet }
import ./library { Library }
import ./sample { sample_batch }

fn entry_of(rows: Str) -> Entry { Entry.lone(Draft { name: rows, level: sheet(rows) }, 4) }

test "levels are added by difficulty, and a mirror image isn't added again" {
  var sequence = Sequence()
  for rows in ["aabb", "aab/b..", "abba", "bbaa"] { sequence.add(entry_of(rows)) }
  expect names(sequence.entries) == ["abba", "aabb", "aab/b.."]
  sequence.remove(sheet("bbaa"))
  expect names(sequence.entries) == ["abba", "aab/b.."]
}

test "a move can make a dip, which sorting mends" {
  var sequence = Sequence.suggest(["aabb", "ab/ba", "aab/b..", "abba"].map(entry_of))
  sequence.move(0, 2)
  expect names(sequence.entries) == ["aabb", "aab/b..", "abba"]
  expect not sequence.dips_at(0) and not sequence.dips_at(1) and sequence.dips_at(2)
  sequence.sort()
  expect names(sequence.entries) == ["abba", "aabb", "aab/b.."]
}

test "a level goes after its equals, and the others keep the order that they were dragged to" {
  var sequence = Sequence()
  for rows in ["abba", "aab/b..", "aa"] { sequence.add(entry_of(rows)) }
  sequence.move(0, 2)
  sequence.add(entry_of("a..a"))
  expect names(sequence.entries) == ["abba", "a..a", "aab/b..", "aa"]
}

test "a saved sequence that was edited by hand loses its duplicates, and all past the eighth" {
  rows = ["aabb", "bbaa", "aa", "aa.", "a.a", "aa..", ".aa.", "a.a.", "a..a", "abba"]
  sequence = Sequence.restore(rows.map(row => entry_of(row).draft()), 2)
  expect names(sequence.entries) == ["aabb", "aa", "aa.", "a.a", "aa..", ".aa.", "a.a.", "a..a"]
}

test "a suggestion runs from the easiest to the hardest, and adding stops at eight" {
  entries = Library(sample_batch[..30], 3).entries
  difficulties = entries.filter_map(entry => entry.profile?.difficulty)
  var sequence = Sequence.suggest(entries)
  expect sequence.entries.size == 5
  expect sequence.entries[0].profile?.difficulty == difficulties.min()
  expect sequence.entries[4].profile?.difficulty == difficulties.max()
  for entry in entries { sequence.add(entry) }
  expect sequence.entries.size == 8
}

test "a crowd of easy levels doesn't fill a suggestion" {
  easy = ["aa", "aa.", "aa..", ".aa.", "a..a", "abba", "aa...", ".aa..", "a..a."]
  sequence = Sequence.suggest(easy.map(entry_of) + ["aabb", "aa./b.b", "aab/b.."].map(entry_of))

  // From 1.00 to 3.83, the stairs between are at 1.70, 2.41 and 3.12.
  expect names(sequence.entries) == ["aa", "aa..", "aabb", "aa./b.b", "aab/b.."]
}

expect Sequence.suggest([]).entries.is_empty()
expect Sequence.suggest([entry_of("aa")]).entries.size == 1
