import test_tabs { css, wait }
import ../helpers { levels_of_each_role }
import ./fixture { open_studio, ticks, tiles_with_roles }

with test_tabs

test "a tick outlasts a reload, changes roles but no tag, and can be taken off" {
  tab = open_studio(levels_of_each_role)
  (before, tags) = (tiles_with_roles(tab), tab.texts(css(".tile .tag")))
  tab.click("Knows Double")
  tab.reload()
  wait(1s)
  expect ticks(tab) == [:double] and tab.texts(css(".tile .tag")) == tags
  expect tiles_with_roles(tab).filter(tile => not before.has(tile))
    == ["Half: Practice", "Fan: Practice", "Step: Teaches Cover-up"]
  tab.click("Knows Double")
  expect ticks(tab) == [] and tiles_with_roles(tab) == before
}

test "two tabs tick for one player" {
  (first, second) = (open_studio(), open_studio())
  first.click("Knows Roll")
  second.click("Knows Tuck")
  wait(1s)
  expect ticks(first) == [:tuck, :roll] and ticks(second) == [:tuck, :roll]
}

test "ticks that were damaged are said to be unreadable, until she ticks again" {
  tab = open_studio()
  tab.store(:local, "player", `{"known":["tuk"]}`)
  expect ticks(tab) == [] and tab.is_visible("The saved ticks couldn't be read.")
  tab.click("Knows Tuck")
  expect ticks(tab) == [:tuck] and not tab.is_visible("The saved ticks couldn't be read.")
}
