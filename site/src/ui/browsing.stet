// Which of the library's levels the designer is looking at.
import unicode
import ../facets { Choice, Filter, Order, is_named }
import ../level { Draft }
import ../library { Entry, lacks }
import ./catalog
import ./gathering
import ./layout
import ./player

pub var filter = Filter {}
pub var search = ""
pub var order = Order.delivered
var picked: Draft? = none

// A level that the details stay on even if it's neither listed nor gathered.
var pinned: Draft? = none

pub live named = catalog.library.entries.filter(entry => is_named(entry, unicode.trim(@search)))
pub live shown_as_delivered = @named.filter(entry => @filter.admits(entry, player.ticked))
pub live shown = @order.arrange(@shown_as_delivered)
pub live is_narrowed = not @filter.chosen.is_empty() or not @search.is_empty()

// Unless a level is pinned, the inspector shows the one that was picked, for as long as that's
// listed or gathered, or else the first.
pub live selected = @pinned_entry else find(@shown, @picked) else @gathered_pick else @shown.first()

// The library's entry is preferred, since it knows the level's duplicates.
live gathered_pick = find(gathering.sequence.entries, @picked)
  .map(entry => find(catalog.library.entries, @picked) else entry)

live pinned_entry = @pinned.map(original => {
  find(catalog.library.entries, @pinned)
    else Entry.lone(original, catalog.library.limit)
})

// Whether the selected level is, or has just been, a gathered one whose sheet has left the library.
pub live is_selected_missing = @selected is some(entry)
  and (@pinned is not none or gathering.sequence.has(entry.level()))
  and lacks(catalog.batch, entry.level())

task unpin {
  restart on @search, @filter, player.ticked, catalog.limit, catalog.sources

  @pinned = none
}

pub fn pick(draft: Draft) {
  if not (@pinned_entry is some(entry) and entry.draft() == draft) { @pinned = none }
  @picked = draft
  layout.bring_up(:details)
}

pub fn count(choice: Choice) -> Int { @filter.count(@named, choice, player.ticked) }

pub fn toggle(choice: Choice) { @filter.toggle(choice) }
pub fn set_search(text: Str) { @search = text }
pub fn set_order(new_order: Order) { @order = new_order }

pub fn pick_neighbor(offset: Int) {
  at = @shown.find_where(entry => entry.draft() == @selected?.draft())
  neighbor = @shown.get(at.map(it => it + offset) else 0) else return
  pick(neighbor.draft())
  Window.scroll_into_view("selected-tile")
}

// A second press has to find the same level. It could lose the details by being taken out, or when
// a solve ends, so then it's pinned.
pub fn toggle_selected() {
  entry = @selected else return
  if gathering.sequence.has(entry.level()) or catalog.is_solving { @pinned = entry.draft() }
  gathering.toggle(entry)
}

// The details move to the stand-in, so that she can press again and look through them.
pub fn swap_selected() {
  entry = @selected else return
  if gathering.swap_out(entry.level(), @shown) is some(stand_in) { pick(stand_in) }
}

pub fn clear() {
  @filter = Filter {}
  @search = ""
}

fn find(entries: [Entry], draft: Draft?) -> Entry? {
  wanted = try draft
  entries.first_where(entry => entry.draft() == wanted)
}
