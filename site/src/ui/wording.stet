// Phrases that several parts of the page share.
import ../facets { Choice, many_openings }
import ../fold { Fold }
import ../library { Entry }
import ../notation { Remark }
import ../roles { Role }
import ../tricks { Match, Trick }

pub fn folds_text(count: Int) -> Text { count.with_noun("fold", "folds") }

pub fn difficulty_text(hundredths: Int) -> Text {
  "{hundredths / 100}.{(hundredths % 100).zero_pad(2)}"
}

pub fn remark_text(remark: Remark) -> Text { "Line {remark.line_number}: {remark.reason}" }

pub fn verdict(entry: Entry) -> Text {
  profile = entry.profile else return choice_text(:unsolved, entry.limit)
  folds_text(profile.fold_count())
}

pub fn role_text(role: Role) -> Text {
  match role {
    :practice => "Practice"
    :teaches(trick) => "Teaches {trick.label}"
    :too_soon => "Too soon"
  }
}

pub fn unknown_text(tricks: [Trick]) -> Text {
  if tricks.is_empty() { return "no unknown trick" }
  count = tricks.size.with_noun("unknown trick", "unknown tricks")
  "{count}: {tricks.map(trick => "{trick.label}").join(", ")}"
}

pub fn choice_text(choice: Choice, limit: Int) -> Text {
  match choice {
    :folds(count) => folds_text(count)
    :unsolved => "Unsolved within {folds_text(limit)}"
    :openings(count) if count == many_openings => "{count} or more good openings"
    :openings(count) => count.with_noun("good opening", "good openings")
    :pairs(count) => count.with_noun("pair", "pairs")
    :need(trick, need) => "{trick.label} {need.name}"
    :role(role) => role_text(role)
  }
}

pub fn fold_text(fold: Fold) -> Text {
  unit = if fold.edge.is_sideways { "column" } else { "row" }
  flap = if fold.depth == 1 { "{unit}" } else { "{fold.depth} {unit}s" }
  "Fold the {fold.edge.name} {flap} over"
}

pub fn matches_text(matches: [Match]) -> Text {
  var names = matches.map(found => found.ink.plural)
  last = names.pop() else return "Nothing meets"
  if names.is_empty() { "The {last} meet" } else { "The {names.join(", ")} and {last} meet" }
}
