// What the page tests share: a small library, and ways to open the page and read it back.
import json
import test_tabs { BrowserTab, css, open_blank_tab, wait }
import ../tricks { Trick }
import ./catalog { Sources }

// These are small enough to solve by hand.
// - Half takes 1 fold, which is left 2 or right 2, and matches both pairs.
// - Ends takes 2, in either order and from either side, so 4 of its 6 openings are good.
// - Ends again is Ends turned right.
// - Sleeve takes 3. Only top 1 opens it, which hides a b and passes up the a's.
// - Blanket takes 3. Only bottom 2 of its 8 openings is good, and right 1 then covers the c's.
// - Checkers has no solution, since whatever brings one pair together seals the other.
pub const levels = """
  Half
  abba

  Ends
  aabb

  Sleeve
  aab
  b..

  Checkers
  ab
  ba

  Blanket
  .ca
  ac.
  .bb

  Ends again
  a
  a
  b
  b
  """

pub fn open_studio(text: Str = levels, browser: Str = "tab") -> BrowserTab {
  tab = open_blank_tab(browser: browser)
  tab.resize(1440, 900)
  store_levels(tab, text)
  tab.visit("/")
  wait(100ms)
  tab
}

// An open page takes this for another tab's save.
pub fn store_levels(tab: BrowserTab, text: Str, includes_sample: Bool = false) {
  tab.store(:local, "sources", json.encode(Sources { own_text: text, includes_sample }))
}

// Replaces her levels in the editor, and doesn't wait for them to be solved.
pub fn save_levels(tab: BrowserTab, text: Str) {
  tab.click("Your levels")
  tab.type("Levels as text", text)
  tab.click("Save and solve")
}

// The tricks that are ticked as known.
pub fn ticks(tab: BrowserTab) -> List<Trick> {
  Trick.all.filter(trick => tab.is_checked("Knows {trick.label}"))
}

// The names on the tiles.
pub fn listed(tab: BrowserTab) -> List<Text> { tab.texts(css(".tile .name")) }

// The names in the tray.
pub fn gathered(tab: BrowserTab) -> List<Text> { tab.texts(css(".stair .label")) }

// The name in the details, which is empty if no level is open.
pub fn inspected(tab: BrowserTab) -> Text { tab.texts(css("#level-heading h2")).join("") }

// The open level's role, the unknown tricks of its solution, and which solution is previewed.
pub fn teaching_notes(tab: BrowserTab) -> List<Text> { tab.texts(css(".teaching p, .pager")) }

// Each tile's name, and then its role if it has one.
pub fn tiles_with_roles(tab: BrowserTab) -> List<Text> {
  parts_of_each(tab, ".tile", ".name, .role", separator: ": ")
}

// Each stair's name, and then its role if it has one.
pub fn stairs_with_roles(tab: BrowserTab) -> List<Text> {
  parts_of_each(tab, ".run li", ".label, .role", separator: ": ")
}

// Each stair's name and difficulty, and then "Not in the library" if it has that mark.
pub fn stairs_with_marks(tab: BrowserTab) -> List<Text> {
  parts_of_each(tab, ".run li", ".label, .grade, .missing")
}

fn parts_of_each(tab: BrowserTab, item: Str, parts: Str, separator: Str = " ") -> List<Text> {
  List.filled_by(tab.count(css(item)), i => {
    tab.texts(css("{item}:nth-child({i + 1}) :is({parts})")).join(separator)
  })
}

// The marks of the drawing inside an element, each as its classes and its place.
pub fn marks(tab: BrowserTab, within: Str) -> List<Text> {
  List.filled_by(tab.count(css("{within} .blot")), i => {
    blot = css("{within} .blot:nth-of-type({i + 1})")
    classes = tab.attribute(blot, "class") else panic("no class")
    place = tab.attribute(blot, "transform") else panic("no transform")
    has_met = tab.count(css("{within} .blot:nth-of-type({i + 1}) .seal")) == 1
    "{if has_met { "met " } else { "" }}{classes.replace("blot ", "")}{place.replace("translate", " ")}"
  })
}

pub fn style_of(tab: BrowserTab, selector: Str) -> Text {
  (tab.attribute(css(selector), "style") else panic("no style"))
    .replace(" ", "")
    .replace(";", " ")
    .trim()
}
