// Which level is open in the details.
import ../level { Draft }
import ../library { Entry }
import ./browsing
import ./catalog
import ./gathering
import ./layout
import ./player

// The level that she last opened, whether or not it can still be shown.
var picked: Draft? = none

// A level that the details stay on, so that a second press of their button or of a finds it again.
var held: Draft? = none

// This is the whole rule. A held level is open whatever happens to it. Otherwise the one that she
// picked is, for as long as it's shown or gathered, and failing that the first that's shown.
live open_level: Draft? = match (@held, @picked) {
  (some(level), _) => level
  (none, some(level)) if is_shown_or_gathered(level) => level
  else => browsing.shown.first()?.draft()
}

fn is_shown_or_gathered(level: Draft) -> Bool {
  find(browsing.shown, level) is not none or find(gathering.sequence.entries, level) is not none
}

// The open level with its solutions. The library's entry is best, since it knows the duplicates.
pub live entry = @open_level.map(level => {
  find(catalog.library.entries, level)
    else find(gathering.sequence.entries, level)
    else Entry.lone(level, catalog.library.limit)
})

// The tile that's drawn as selected has this sheet, even if it was renamed after it was gathered.
pub live sheet = @open_level?.level

pub live held_sheet = @held?.level

task let_go {
  restart on browsing.search, browsing.filter, player.ticked, catalog.limit, catalog.sources

  @held = none
}

pub fn pick(level: Draft) {
  if @held != level { @held = none }
  @picked = level
  layout.bring_up(:details)
}

// From a level that isn't shown, either direction leads to the first that is.
pub fn pick_neighbor(offset: Int) {
  at = browsing.shown.find_where(other => other.draft() == @open_level)
  neighbor = browsing.shown.get(at.map(it => it + offset) else 0) else return
  pick(neighbor.draft())
  Window.scroll_into_view("selected-tile")
}

// The level could lose the details by being taken out, or when a solve ends, so then it's held.
pub fn add_or_remove() {
  open = @entry else return
  if gathering.sequence.has(open.level()) or catalog.is_solving { @held = open.draft() }
  gathering.toggle(open)
}

// The details move to the stand-in, so that she can press again and look through them.
pub fn swap() {
  open = @entry else return
  if gathering.swap_out(open.level(), browsing.shown) is some(stand_in) { pick(stand_in) }
}

fn find(entries: [Entry], level: Draft) -> Entry? {
  entries.first_where(other => other.draft() == level)
}
