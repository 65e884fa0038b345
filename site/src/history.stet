// What Undo goes back through. Each sequence here is the text that it's saved as.

pub type History {
  // The sequence as it was last arranged by hand, or as another tab left it.
  pub readonly arranged: Text,
  // What each Suggest, plan, swap or Clear has made of it since, oldest first.
  pub readonly steps: List<Text>,
}

pub fn History.new(arranged: Str) -> History { History { arranged, steps: [] } }

pub fn History.can_undo(self) -> Bool { not @steps.is_empty() }

// What's saved now, unless somebody else has saved since.
fn History.latest(self) -> Text {
  claim @can_undo() or result == @arranged

  @steps.last() else @arranged
}

// Notes that a Suggest, a plan, a swap or a Clear is replacing what's saved.
pub fn History.record(edit self, saved: Str, replacement: Str) {
  // No number of presses puts her own sequence, or a step on the way to it, out of reach.
  claim if saved == old @latest() {
    @arranged == old @arranged and @steps == old @steps + [replacement]
  }

  // Nor can Undo go back past what another tab saved.
  claim if saved != old @latest() { @arranged == saved and @steps == [replacement] }

  if saved != @latest() { self = History(saved) }
  @steps.push(replacement)
}

// Takes back the latest step, and returns what to save in place of `saved`.
pub fn History.undo(edit self, saved: Str) -> Text {
  claim result == @latest()
  claim if saved == old @latest() and old @can_undo() {
    @arranged == old @arranged and @steps + [saved] == old @steps
  }

  // It never erases what another tab saved.
  claim if saved != old @latest() { result == saved and not @can_undo() }

  if saved != @latest() { self = History(saved) }
  _ = @steps.pop()
  @latest()
}

test "five thousand presses are all taken back, latest first" {
  var history = History("0")
  for press in 0..5000 { history.record("{press}", "{press + 1}") }
  for press in reverse 0..5000 { expect history.undo("{press + 1}") == "{press}" }
  expect not history.can_undo()
}
