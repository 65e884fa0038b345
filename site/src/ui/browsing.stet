// Which of the library's levels the designer is looking at.
import unicode
import ../facets { Choice, Filter, Order, is_named }
import ./catalog

pub var filter = Filter {}
pub var search = ""
pub var order = Order.delivered

pub live named = catalog.library.entries.filter(entry => is_named(entry, unicode.trim(@search)))
pub live shown = @order.arrange(@named.filter(entry => @filter.admits(entry)))
pub live is_narrowed = not @filter.chosen.is_empty() or not @search.is_empty()

pub fn toggle(choice: Choice) { @filter.toggle(choice) }
pub fn set_search(text: Str) { @search = text }
pub fn set_order(new_order: Order) { @order = new_order }

pub fn clear() {
  @filter = Filter {}
  @search = ""
}
