// Which of the library's levels are shown, and in what order.
import unicode
import ../facets { Choice, Filter, Order, is_named }
import ./catalog
import ./player

pub var filter = Filter {}
pub var search = ""
pub var order = Order.delivered

live named = catalog.library.entries.filter(entry => is_named(entry, unicode.trim(@search)))
pub live shown_as_delivered = @named.filter(entry => @filter.admits(entry, player.ticked))
pub live shown = @order.arrange(@shown_as_delivered)
pub live is_narrowed = not @filter.chosen.is_empty() or not @search.is_empty()

pub fn count(choice: Choice) -> Int { @filter.count(@named, choice, player.ticked) }

pub fn toggle(choice: Choice) { @filter.toggle(choice) }
pub fn set_search(text: Str) { @search = text }
pub fn set_order(new_order: Order) { @order = new_order }

pub fn clear() {
  @filter = Filter {}
  @search = ""
}
