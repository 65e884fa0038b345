// Writes the sequence to a file, with each level's role and solution.
import browser
import ../library { Entry }
import ../notation { write_draft }
import ../roles { given_solution, role_of }
import ./gathering
import ./missing { is_missing, missing_mark }
import ./wording { fold_text, role_text, verdict }

// The file can be opened again under “Your levels”, since its notes are comments.
pub fn download_sequence() {
  levels = gathering.sequence.entries.map(entry => write_draft(entry.draft()) + notes(entry))
  Files.download(File([levels.join("\n")], "sequence.txt"))
}

fn notes(entry: Entry) -> Text {
  var text = ""
  if is_missing(entry.level()) { text.add("# {missing_mark}\n") }
  text.add("# {verdict(entry)}\n")
  profile = entry.profile else return text
  known = gathering.known_before(entry.level())
  if role_of(entry, known) is some(role) { text.add("# {role_text(role)}\n") }
  for trick in profile.required.list() { text.add("# Requires: {trick.label}\n") }

  folds = profile.solutions[given_solution(profile, known)]
  for i, fold in folds { text.add("# {i + 1}. {fold_text(fold)}\n") }
  text
}
