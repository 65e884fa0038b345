// The sequence that the designer is gathering, and the ways that she can change it.
import ../level { Draft, Level }
import ../library { Entry }
import ../plan { plan }
import ../roles { known_at, role_at }
import ../sequence { Sequence }
import ../swap { swap }
import ../trick_set { TrickSet }
import ../tricks { Trick }
import ./catalog
import ./player
import ./refusal { refuse }
import ./saved_sequence { save_and_clear_undo, save_as_undo_step }

pub live sequence = saved_sequence.value

pub live roles =
  List.filled_by(@sequence.entries.size, at => role_at(@sequence.entries, player.ticked, at))

// What the player knows on meeting this level, which is more than the ticks if it follows a lesson.
pub fn known_before(level: Level) -> TrickSet {
  at = @sequence.position_of(level) else return player.ticked
  known_at(@sequence.entries, player.ticked, at)
}

pub fn toggle(entry: Entry) {
  if @sequence.has(entry.level()) {
    remove(entry.level())
  } else if @sequence.is_full() {
    refuse(:full)
  } else {
    change_by_hand((edit it) => it.add(entry))
  }
}

pub fn remove(level: Level) { change_by_hand((edit it) => it.remove(level)) }
pub fn move(from: Size, to: Size) { change_by_hand((edit it) => it.move(from, to)) }
pub fn sort() { change_by_hand((edit it) => it.sort()) }

fn change_by_hand(make_change: fn(edit Sequence)) {
  var changed = copy @sequence
  make_change(edit changed)
  save_and_clear_undo(changed)
}

pub fn suggest(candidates: [Entry]) { save_as_undo_step(Sequence.suggest(candidates)) }
pub fn clear() { save_as_undo_step(Sequence()) }

pub fn plan_lesson(candidates: [Entry], goal: Trick) {
  match plan(candidates, player.ticked, goal) {
    some(planned) => save_as_undo_step(planned)
    none => refuse(:no_plan(goal))
  }
}

// Returns the stand-in, if the level was swapped.
pub fn swap_out(level: Level, candidates: [Entry]) -> Draft? {
  // A swap keeps the other places, so it has to begin from whatever another tab has saved.
  saved_sequence.catch_up()
  at = try @sequence.position_of(level)
  swapped = swap(@sequence, at, player.ticked, candidates, catalog.library) else {
    refuse(:no_stand_in)
    return none
  }

  save_as_undo_step(swapped)
  swapped.entries[at].draft()
}
