// Which of the library's levels the designer is looking at.
import unicode
import ../facets { Choice, Filter, Order, is_named }
import ../level { Draft }
import ../library { Entry }
import ../symmetry { Turn }
import ./catalog
import ./gathering
import ./layout
import ./player

pub var filter = Filter {}
pub var search = ""
pub var order = Order.delivered
var picked: Draft? = none

pub live named = catalog.library.entries.filter(entry => is_named(entry, unicode.trim(@search)))
pub live shown_as_delivered = @named.filter(entry => @filter.admits(entry, player.ticked))
pub live shown = @order.arrange(@shown_as_delivered)
pub live is_narrowed = not @filter.chosen.is_empty() or not @search.is_empty()

// The inspector shows the level that was picked, for as long as that's listed or gathered,
// or else the first.
pub live selected = find(@shown, @picked) else @gathered_pick else @shown.first()

// The library's entry is preferred, since it knows the level's duplicates.
live gathered_pick = find(gathering.sequence.entries, @picked)
  .map(entry => find(catalog.library.entries, @picked) else entry)

pub fn pick(draft: Draft) {
  @picked = draft
  layout.bring_up(:details)
}

pub fn count(choice: Choice) -> Int { @filter.count(@named, choice, player.ticked) }

pub fn toggle(choice: Choice) { @filter.toggle(choice) }
pub fn set_search(text: Str) { @search = text }
pub fn set_order(new_order: Order) { @order = new_order }

pub fn pick_neighbor(offset: Int) {
  at = @shown.find_where(entry => entry.family.original == @selected?.family.original)
  neighbor = @shown.get(at.map(it => it + offset) else 0) else return
  pick(neighbor.family.original)
  Window.scroll_into_view("selected-tile")
}

// The details move to the stand-in, so that she can press again and look through them.
pub fn swap_selected() {
  entry = @selected else return
  if gathering.swap_out(entry.level(), @shown) is some(stand_in) { pick(stand_in) }
}

pub fn clear() {
  @filter = Filter {}
  @search = ""
}

// A saved copy may have a pair's two marks in the other order, so `==` would miss it.
fn find(entries: [Entry], draft: Draft?) -> Entry? {
  wanted = try draft
  entries.first_where(
    entry => entry.name() == wanted.name and Turn.same.makes(entry.level(), wanted.level)
  )
}
