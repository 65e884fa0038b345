import json
import random
import test_tabs { BrowserTab, css, wait }
import ../helpers { sheet }
import ../level { Draft }
import ../notation { write_draft }
import ../sample { sample_batch }
import ./fixture { inspected, open_studio, save_levels, stairs_with_marks, store_levels }

with test_tabs

test "a gathered level that she has redrawn is marked in the tray, its details and the download" {
  tab = open_studio("Boat\naabb\n\nKite\nabba")
  for name in ["Boat", "Kite"] { tab.click("Gather {name}") }
  save_levels(tab, "Boat\n.ca\nac.\n.bb\n\nKite\nabba")
  wait(1s)
  expect stairs_with_marks(tab) == ["Kite 1.66", "Boat 2.33 Not in the library"]
  tab.reload()
  wait(1s)
  expect stairs_with_marks(tab) == ["Kite 1.66", "Boat 2.33 Not in the library"]

  // The new Boat is selected at first, and the mark isn't about that one.
  expect tab.texts(css(".details .missing")) == []
  tab.click("Show Boat")
  expect tab.texts(css(".details .missing")) == ["Not in the library"]

  tab.click("Download")
  expect tab.downloads()[0].text() == """
    Kite
    abba
    # 1 fold
    # Teaches Double
    # Requires: Double
    # 1. Fold the left 2 columns over

    Boat
    aabb
    # Not in the library
    # 2 folds
    # Practice
    # 1. Fold the left column over
    # 2. Fold the right column over

    """

  tab.click("Gather Boat")
  expect stairs_with_marks(tab) == ["Kite 1.66", "Boat 2.33 Not in the library", "Boat 3.87"]
}

test "the mark goes by the sheet in any orientation, and not by a name or a search" {
  tab = open_studio("Boat\naabb")
  tab.click("Gather Boat")
  save_levels(tab, "Ship\na\na\nb\nb")
  tab.type("Find by name", "zzz")
  wait(1s)
  expect tab.count(css(".tile")) == 0 and stairs_with_marks(tab) == ["Boat 2.33"]
  save_levels(tab, "Ship\nabba")
  wait(1s)
  expect stairs_with_marks(tab) == ["Boat 2.33 Not in the library"]
  save_levels(tab, "Ship\nabba\n\nRaft\nbbaa")
  wait(1s)
  expect stairs_with_marks(tab) == ["Boat 2.33"]
}

// Whether each gathered level is marked, in the tray and in a download.
fn marked(tab: BrowserTab) -> (List<Bool>, List<Bool>) {
  tab.click("Download")
  file = tab.downloads().last() else panic("nothing was downloaded")
  (
    stairs_with_marks(tab).map(stair => stair.ends_with("Not in the library")),
    file.text().split_text("\n\n").list().map(part => part.contains("\n# Not in the library\n")),
  )
}

test "however her levels change, just the gathered sheets that have gone are marked" {
  set_time_limit(120s)
  var rng = random.new(each(0..3))

  // The last two differ only in their inks, so neither stands in for the other.
  sheets = ["aab/b..", "aa.", "bb."].map(rows => sheet(rows))
  originals = List.filled_by(3, i => Draft { name: "Level {i}", level: sheets[i] })
  tab = open_studio(originals.map(write_draft).join("\n"))
  tab.store(:local, "sequence", json.encode(originals.map(write_draft).join("\n")))
  for _ in 0..4 {
    is_gone = List.filled_by(3, _ => rng.chance(0.5))
    var text = ""
    for i, level in sheets {
      kept = Draft { name: "Level {rng.below(3)}", level: level.orientations()[rng.below(8)] }
      if not is_gone[i] { text.add("{write_draft(kept)}\n") }
    }

    store_levels(tab, text)
    tab.type("Find by name", ["", "zzz", "1"][rng.below(3)])
    if rng.chance(0.3) { tab.reload() }

    // A new limit has the library solved again, which may neither add a mark nor hold one back.
    tab.click("Limit of {2 + rng.below(4)} folds")
    expect marked(tab) == (is_gone, is_gone)
    wait(1s)
    expect marked(tab) == (is_gone, is_gone)
    for i, draft in originals {
      tab.click("Show {draft.name}")
      expect (tab.count(css(".details .missing")) == 1) == is_gone[i]
    }
  }
}

test "a level of the sample is marked once the sample is left out, and not while it's solved" {
  set_time_limit(120s)
  tab = open_studio("")
  tab.click("Limit of 2 folds")
  tab.store(:local, "sequence", json.encode(write_draft(sample_batch[0])))
  store_levels(tab, "", includes_sample: true)
  tab.reload()
  expect tab.texts(css(".summary")) == ["Solving every level within 2 folds…"]
  expect marked(tab) == ([false], [false])
  store_levels(tab, "")
  expect marked(tab) == ([true], [true])
}

test "an old tile that's still shown during a solve isn't marked, unless she gathers it" {
  tab = open_studio("Boat\naabb")
  store_levels(tab, "Kite\nabba")
  expect inspected(tab) == "Boat" and tab.count(css(".missing")) == 0
  tab.click("Gather Boat")
  expect tab.texts(css(".missing")) == ["Not in the library", "Not in the library"]
}
