import ../helpers { moves, sheet }
import ../tricks { steps }

test difficulty_text {
  100 => "1.00"
  208 => "2.08"
  387 => "3.87"
}

fn outcome(rows: Str, fold: Str) -> Text {
  level = sheet(rows)
  matches_text(steps(level, moves(fold))[0].matches(level))
}

test outcome {
  "abba", "left 1"   => "Nothing meets"
  "ddbb", "left 1"   => "The crosses meet"
  "abba", "left 2"   => "The rings and diamonds meet"
  "abccba", "left 3" => "The rings, diamonds and clovers meet"
}
