// The sequence that the designer is gathering.
import browser
import storage
import widgets/toasts
import ../history { History }
import ../level { Draft, Level }
import ../library { Entry }
import ../notation { find_mistake, read_drafts, write_draft }
import ../plan { plan }
import ../roles { given_solution, known_at, role_at, role_of }
import ../sequence { Sequence, max_length }
import ../swap { swap }
import ../trick_set { TrickSet }
import ../tricks { Trick }
import ./catalog
import ./missing { is_missing, missing_mark }
import ./player
import ./wording { fold_text, role_text, verdict }

// The levels themselves are saved, so a sequence outlasts any change to the library.
live saved = storage.slot("sequence", "", on.outside_change: forget_steps())
live drafts = read_drafts(@saved.value) catch _ { [] }

pub live sequence = Sequence.restore(@drafts, catalog.library.limit)
pub live is_damaged = find_mistake(@saved.value) is not none or @saved.is_unreadable

pub live roles =
  List.filled_by(@sequence.entries.size, at => role_at(@sequence.entries, player.ticked, at))

pub var history = History(@saved.value)

// What the player knows on meeting this level, which is more than the ticks if it follows a lesson.
pub fn known_before(level: Level) -> TrickSet {
  at = @sequence.position_of(level) else return player.ticked
  known_at(@sequence.entries, player.ticked, at)
}

pub fn toggle(entry: Entry) {
  if @sequence.has(entry.level()) {
    remove(entry.level())
  } else if @sequence.is_full() {
    toasts.show("A sequence has at most {max_length} levels. Remove one first.", kind: :warning)
  } else {
    change((edit it) => it.add(entry))
  }
}

pub fn remove(level: Level) { change((edit it) => it.remove(level)) }
pub fn move(from: Size, to: Size) { change((edit it) => it.move(from, to)) }
pub fn sort() { change((edit it) => it.sort()) }

pub fn suggest(candidates: [Entry]) { start_over(Sequence.suggest(candidates)) }
pub fn clear() { start_over(Sequence()) }

pub fn plan_lesson(candidates: [Entry], goal: Trick) {
  match plan(candidates, player.ticked, goal) {
    some(planned) => start_over(planned)
    none => toasts.show("{goal.label} can't be taught from the levels shown.", kind: :warning)
  }
}

// Another tab may have saved without this one having heard yet, so these three look first.
pub fn swap_out(level: Level, candidates: [Entry]) -> Draft? {
  @saved.read_again()
  at = try @sequence.position_of(level)
  swapped = swap(@sequence, at, player.ticked, candidates, catalog.library) else {
    toasts.show("There's nothing shown to swap it for.", kind: :warning)
    return none
  }

  start_over(swapped)
  swapped.entries[at].draft()
}

pub fn undo() {
  @saved.read_again()
  @saved.set(@history.undo(@saved.value))
}

fn start_over(replacement: Sequence) {
  @saved.read_again()
  text = text_of(replacement)
  if text == text_of(@sequence) { return }
  @history.record(@saved.value, text)
  @saved.set(text)
}

// A change by hand leaves nothing to undo, unless it changes nothing.
fn change(make_change: fn(edit Sequence)) {
  var changed = copy @sequence
  make_change(edit changed)
  text = text_of(changed)
  if text == text_of(@sequence) { return }
  @saved.set(text)
  forget_steps()
}

fn forget_steps() { @history = History(@saved.value) }

fn text_of(gathered: Sequence) -> Text {
  gathered.entries.map(entry => write_draft(entry.draft())).join("\n")
}

// The file can be opened again under “Your levels”, since its notes are comments.
pub fn download() {
  text = @sequence.entries.map(entry => write_draft(entry.draft()) + notes(entry)).join("\n")
  Files.download(File([text], "sequence.txt"))
}

fn notes(entry: Entry) -> Text {
  var text = ""
  if is_missing(entry.level()) { text.add("# {missing_mark}\n") }
  text.add("# {verdict(entry)}\n")
  profile = entry.profile else return text
  known = known_before(entry.level())
  if role_of(entry, known) is some(role) { text.add("# {role_text(role)}\n") }
  for trick in Trick.all {
    if profile.need(trick) == :required { text.add("# Requires: {trick.label}\n") }
  }

  folds = profile.solutions[given_solution(profile, known)]
  for i, fold in folds { text.add("# {i + 1}. {fold_text(fold)}\n") }
  text
}
