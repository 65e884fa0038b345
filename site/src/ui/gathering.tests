import test_tabs { BrowserTab, css, wait }
import ./fixture { open_studio, save_levels }

with test_tabs

// Each stair's name and difficulty, and then its mark if it has one.
fn stairs(tab: BrowserTab) -> List<Text> {
  List.filled_by(tab.count(css(".stair")), i => {
    tab.texts(css(".run li:nth-child({i + 1}) :is(.label, .grade, .missing)")).join(" ")
  })
}

test "a gathered level that she has redrawn is marked in the tray, its details and the download" {
  tab = open_studio("Boat\naabb\n\nKite\nabba")
  for name in ["Boat", "Kite"] { tab.click("Gather {name}") }
  save_levels(tab, "Boat\n.ca\nac.\n.bb\n\nKite\nabba")
  wait(1s)
  expect stairs(tab) == ["Kite 1.66", "Boat 2.33 Not in the library"]
  tab.reload()
  wait(1s)
  expect stairs(tab) == ["Kite 1.66", "Boat 2.33 Not in the library"]

  // The new Boat is selected at first, and the mark isn't about that one.
  expect tab.texts(css(".details .missing")) == []
  tab.click("Show Boat")
  expect tab.texts(css(".details .missing")) == ["Not in the library"]

  tab.click("Download")
  expect tab.downloads()[0].text() == """
    Kite
    abba
    # 1 fold
    # Requires: Double
    # 1. Fold the left 2 columns over

    Boat
    aabb
    # Not in the library
    # 2 folds
    # 1. Fold the left column over
    # 2. Fold the right column over

    """

  tab.click("Gather Boat")
  expect stairs(tab) == ["Kite 1.66", "Boat 2.33 Not in the library", "Boat 3.87"]
}

test "the mark goes by the sheet in any orientation, and not by a name or a search" {
  tab = open_studio("Boat\naabb")
  tab.click("Gather Boat")
  save_levels(tab, "Ship\na\na\nb\nb")
  tab.type("Find by name", "zzz")
  wait(1s)
  expect tab.count(css(".tile")) == 0 and stairs(tab) == ["Boat 2.33"]
  save_levels(tab, "Ship\nabba")
  wait(1s)
  expect stairs(tab) == ["Boat 2.33 Not in the library"]
  save_levels(tab, "Ship\nabba\n\nRaft\nbbaa")
  wait(1s)
  expect stairs(tab) == ["Boat 2.33"]
}
