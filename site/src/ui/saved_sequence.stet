// The sequence as the browser keeps it, and the earlier ones that Undo can bring back.
import storage
import ../history { History }
import ../notation { find_mistake, read_drafts, write_draft }
import ../sequence { Sequence }
import ./catalog

// The levels themselves are saved, so a sequence outlasts any change to the library.
live slot = storage.slot("sequence", "", on.outside_change: forget_steps())
live drafts = read_drafts(@slot.value) catch _ { [] }
var history = History(@slot.value)

pub live value = Sequence.restore(@drafts, catalog.library.limit)
pub live is_damaged = find_mistake(@slot.value) is not none or @slot.is_unreadable
pub live can_undo = @history.can_undo()

// Another tab may have saved without this one having heard yet.
pub fn catch_up() { @slot.read_again() }

// Undo can take this back.
pub fn save_as_undo_step(changed: Sequence) {
  catch_up()
  text = text_if_new(changed) else return
  @history.record(@slot.value, text)
  @slot.set(text)
}

// Undo can take back neither this nor anything before it.
pub fn save_and_clear_undo(changed: Sequence) {
  @slot.set(text_if_new(changed) else return)
  forget_steps()
}

pub fn undo() {
  catch_up()
  @slot.set(@history.undo(@slot.value))
}

fn forget_steps() { @history = History(@slot.value) }

// Saving the sequence that's already there does nothing, so it neither adds a step nor loses any.
fn text_if_new(changed: Sequence) -> Text? {
  text = text_of(changed)
  if text == text_of(@value) { none } else { text }
}

fn text_of(sequence: Sequence) -> Text {
  sequence.entries.map(entry => write_draft(entry.draft())).join("\n")
}
