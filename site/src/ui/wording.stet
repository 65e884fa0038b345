// Phrases that several parts of the page share.
import ../library { Entry }

pub fn folds_text(count: Int) -> Text { count.with_noun("fold", "folds") }

pub fn difficulty_text(hundredths: Int) -> Text {
  "{hundredths / 100}.{(hundredths % 100).zero_pad(2)}"
}

pub fn verdict(entry: Entry) -> Text {
  profile = entry.profile else return "Unsolved within {folds_text(entry.limit)}"
  folds_text(profile.fold_count())
}
