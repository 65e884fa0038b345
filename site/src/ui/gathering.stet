// The sequence that the designer is gathering.
import browser
import storage
import widgets/toasts
import ../level { Level }
import ../library { Entry, lacks }
import ../notation { read_drafts, write_draft }
import ../sequence { Sequence, max_length }
import ../tricks { Trick }
import ./catalog
import ./wording { fold_text, missing_mark, verdict }

// The levels themselves are saved, so a sequence outlasts any change to the library.
live saved = storage.slot("sequence", "")
live drafts = read_drafts(@saved.value) catch _ { [] }

pub live sequence = Sequence.restore(@drafts, catalog.library.limit)

// Whether this is a gathered level whose sheet has left the library.
pub fn is_missing(level: Level) -> Bool { @sequence.has(level) and lacks(catalog.batch, level) }

pub fn toggle(entry: Entry) {
  if @sequence.has(entry.level()) {
    remove(entry.level())
  } else if @sequence.is_full() {
    toasts.show("A sequence has at most {max_length} levels. Remove one first.", kind: :warning)
  } else {
    change((edit it) => it.add(entry))
  }
}

pub fn remove(level: Level) { change((edit it) => it.remove(level)) }
pub fn move(from: Size, to: Size) { change((edit it) => it.move(from, to)) }
pub fn sort() { change((edit it) => it.sort()) }

pub fn suggest(candidates: [Entry]) {
  start_over(Sequence.suggest(candidates), "Your sequence was replaced.")
}

pub fn clear() { start_over(Sequence(), "Your sequence was cleared.") }

fn start_over(replacement: Sequence, notice: Str) {
  earlier = copy @saved.value
  save(replacement)
  if not earlier.is_empty() and @saved.value != earlier {
    offer_undo(notice, earlier, @saved.value)
  }
}

action offer_undo(notice: Text, earlier: Text, later: Text) {
  restart if running

  // Another tab may have saved meanwhile, and Undo mustn't erase its work.
  if await toasts.show_with_button(notice, "Undo") and @saved.value == later { @saved.set(earlier) }
}

fn change(make_change: fn(edit Sequence)) {
  var changed = copy @sequence
  make_change(edit changed)
  save(changed)
}

// Only a real change ends the offer to undo the one before it.
fn save(changed: Sequence) {
  text = changed.entries.map(entry => write_draft(entry.family.original)).join("\n")
  if text == @saved.value { return }
  offer_undo.stop()
  @saved.set(text)
}

// The file can be opened again under “Your levels”, since its notes are comments.
pub fn download() {
  text =
    @sequence.entries.map(entry => write_draft(entry.family.original) + notes(entry)).join("\n")
  Files.download(File([text], "sequence.txt"))
}

fn notes(entry: Entry) -> Text {
  var text = ""
  if is_missing(entry.level()) { text.add("# {missing_mark}\n") }
  text.add("# {verdict(entry)}\n")
  profile = entry.profile else return text
  for trick in Trick.all {
    if profile.need(trick) == :required { text.add("# Requires: {trick.label}\n") }
  }

  for i, fold in profile.solutions[0] { text.add("# {i + 1}. {fold_text(fold)}\n") }
  text
}
