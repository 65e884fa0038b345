import test_tabs { css, wait }
import ../helpers { levels_of_each_role }
import ./fixture { marks, open_studio, style_of, teaching_notes }

with test_tabs

test "a solution is listed, and the stage draws each of its folds" {
  tab = open_studio()
  tab.click("Sleeve")
  expect tab.texts(css(".move"))
    == ["Fold the top row over", "Fold the left column over", "Fold the left column over"]
  expect tab.texts(css(".outcome")) == ["Nothing meets", "The rings meet", "The diamonds meet"]
  expect tab.texts(css(".step .tag")) == ["Tuck", "Hold back", "Roll"]
  expect tab.texts(css(".step .avoidable")) == ["Roll"]

  expect marks(tab, ".landed") == ["ring (0 0)", "ring (10 0)", "diamond (20 0)", "diamond (0 10)"]
  expect tab.count(css(".guide.top")) == 1 and tab.is_disabled("Step back")
  tab.click("Step forward")
  expect marks(tab, ".landed") == ["ring (0 0)", "ring (10 0)", "diamond (20 0)"]
  tab.click("Step forward")
  expect tab.is_visible("1 of 2 met")
  tab.click("Step forward")
  expect tab.is_visible("2 of 2 met") and tab.count(css(".stamp .diamond")) == 1

  // From the table up, the last stack is a blank, the diamonds, the rings and a blank.
  expect marks(tab, ".landed") == ["met ring faint (0 0)"] and tab.is_disabled("Step forward")
  tab.click("Step back")
  expect marks(tab, ".landed") == ["diamond (0 0)", "diamond (10 0)"]
}

test "a solution plays, pauses and replays" {
  tab = open_studio()
  tab.click("Sleeve")
  tab.click("Play")
  wait(2s)
  tab.click("Pause")
  wait(10s)
  expect tab.texts(css(".step[aria-current] .outcome")) == ["The rings meet"]
  tab.click("Play")
  wait(10s)
  tab.click("Replay")
  expect marks(tab, ".landed").size == 4
  wait(10s)
  expect marks(tab, ".landed") == ["met ring faint (0 0)"]
}

test "changing the solution or the level in mid play starts from the flat sheet" {
  tab = open_studio()
  tab.click("Ends")
  tab.click("Play")
  tab.click("Previous solution")
  wait(10s)
  expect tab.is_visible("Solution 8 of 8") and tab.is_disabled("Step back")
  tab.click("Play")
  tab.click("Half")
  wait(10s)
  expect tab.is_visible("Solution 1 of 2") and tab.is_disabled("Step back")
}

test "a level that falls past the limit loses its preview" {
  tab = open_studio()
  tab.click("Sleeve")
  tab.click("Play")
  tab.click("Limit of 2 folds")
  wait(10s)
  expect tab.texts(css(".verdict")) == ["Unsolved within 2 folds"]
  expect tab.has_text(css(".note"), "no way to match every pair in 2 folds or fewer")
  expect not tab.is_visible("Play") and tab.count(css(".step")) == 0
}

test "the guide shades the next flap, and each thumbnail shows the paper after its fold" {
  tab = open_studio()
  tab.click("Blanket")
  expect style_of(tab, ".guide") == "--x:0 --y:1 --width:3 --height:2"
  expect marks(tab, ".steps li:first-child") == [
    "diamond (10 0)", "diamond (20 0)", "ring (0 10)", "met clover (10 10)", "ring faint (20 10)",
  ]
}

test "paging shows each solution once, and each plays through to every pair met" {
  tab = open_studio("Ends\naabb")
  var shown = List<Text>()
  for number in 1..=8 {
    expect tab.is_visible("Solution {number} of 8") and tab.is_visible("0 of 2 met")
    shown.push(tab.texts(css(".move")).join(", ").replace("Fold the ", "").replace(" over", ""))
    for _ in 0..2 { tab.click("Step forward") }
    expect tab.is_visible("2 of 2 met")
    tab.click("Next solution")
  }

  expect tab.is_visible("Solution 1 of 8")
  expect shown == [
    "left column, right column", "left column, left 2 columns",
    "right column, left column", "right column, right 2 columns",
    "left 3 columns, right column", "left 3 columns, left 2 columns",
    "right 3 columns, left column", "right 3 columns, right 2 columns",
  ]
}

test "a fold is acted out on the paper that the last one left, and scores the pair that meets" {
  tab = open_studio("Sleeve\naab\nb..")
  for _ in 0..2 { tab.click("Step forward") }
  expect marks(tab, ".folding > .cutout") == ["ring (0 0)", "ring (10 0)", "diamond (20 0)"]
  expect tab.count(css(".token.met .ring")) > 0 and tab.count(css(".token.met .diamond")) == 0
}

test "a flap's back, its edge and its stamp are drawn where it lands" {
  // The first solution is right 1.
  tab = open_studio("Corner\n....\n..aa")
  tab.click("Step forward")
  expect tab.attribute(css(".landed .drawing"), "viewBox") == "0 0 30 20"
  expect tab.attribute(css(".landed .back"), "d") == "M20 0h10v10h-10zM20 10h10v10h-10z"
  expect tab.attribute(css(".landed .edges"), "d") == "M20 0v10M20 10v10"
  expect style_of(tab, ".stamp") == "--x:2 --y:1 --width:1 --height:1"
}

test "the preview opens on the first solution with the fewest unknown tricks" {
  tab = open_studio(levels_of_each_role)
  tab.click("Fork")
  expect teaching_notes(tab)
    == ["Too soon", "Solution 1 uses 1 unknown trick: Cover-up.", "Solution 1 of 6"]
  tab.click("Knows Overhang")
  expect teaching_notes(tab) == ["Practice", "Solution 2 uses no unknown trick.", "Solution 2 of 6"]
  expect tab.texts(css(".move")) == ["Fold the left column over", "Fold the bottom 2 rows over"]
  expect tab.texts(css(".tricks .avoidable"))[..2] == ["Cover-up", "Overhang"]
  tab.click("Previous solution")
  expect teaching_notes(tab) == ["Practice", "Solution 2 uses no unknown trick.", "Solution 1 of 6"]
}
