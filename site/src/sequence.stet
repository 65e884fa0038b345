// A short run of levels, in the order that a player would meet them.
import ./families { Family }
import ./level { Draft, Level }
import ./library { Entry }
import ./solver { Limit }
import ./symmetry { are_twins, turn_between, twins_are_mutual }

pub const max_length = 8
const suggested_length = 5

pub type Sequence { pub readonly entries: List<Entry> }
  claim @entries.size <= max_length
  claim every i, a in @entries {
    every j, b in @entries { i == j or not are_twins(a.level(), b.level()) }
  }

// An unsolved level takes more folds than the limit, so it's harder than any that's solved.
fn rank(entry: Entry) -> Int { entry.profile?.difficulty else (100 * (entry.limit + 1)) }

pub fn Sequence.new() -> Sequence { Sequence { entries: [] } }

// Solves saved levels again, and keeps their order.
pub fn Sequence.restore(drafts: [Draft], limit: Limit) -> Sequence {
  var sequence = Sequence()
  for original in drafts {
    sequence.insert(sequence.entries.size, Entry(Family { original, twins: [] }, limit))
  }

  sequence
}

// Picks a few solved levels, spread evenly from the easiest to the hardest.
pub fn Sequence.suggest(candidates: [Entry]) -> Sequence {
  claim result.is_rising()

  var sequence = Sequence(), spare = candidates.filter(entry => entry.profile is not none)
  easiest = spare.map(rank).min() else return sequence
  hardest = spare.map(rank).max() else return sequence
  for stair in 0..suggested_length {
    target = easiest + (hardest - easiest) * stair / (suggested_length - 1)
    spare.sort_by(entry => (rank(entry) - target).abs())
    if not spare.is_empty() { sequence.add(spare.remove(0)) }
  }

  sequence
}

pub fn Sequence.is_full(self) -> Bool { @entries.size == max_length }

// Whether it has this level, in any orientation.
pub fn Sequence.has(self, level: Level) -> Bool {
  @entries.any(entry => turn_between(entry.level(), level) is not none)
}

// Whether the level at this position is easier than the one before it.
pub fn Sequence.dips_at(self, at: Size) -> Bool {
  0 < at < @entries.size and rank(@entries[at]) < rank(@entries[at - 1])
}

pub fn Sequence.is_rising(self) -> Bool {
  every at in 1..@entries.size { rank(@entries[at - 1]) <= rank(@entries[at]) }
}

// Puts a level in front of the first that's harder, unless it's there already or there's no room.
pub fn Sequence.add(edit self, entry: Entry) {
  claim if old @is_rising() { @is_rising() }
  claim old @is_full()
    or old @has(entry.level())
    or is_permutation(@entries, old @entries + [entry])

  @insert(@entries.find_where(other => rank(other) > rank(entry)) else @entries.size, entry)
}

fn Sequence.insert(edit self, at: Size, entry: Entry) {
  if @is_full() or @has(entry.level()) { return }
  prove every other in @entries { not are_twins(entry.level(), other.level()) } by {
    twins_are_mutual(entry.level(), other.level())
  }

  @entries.insert(at, entry)
}

pub fn Sequence.remove(edit self, level: Level) {
  @entries.retain(entry => turn_between(entry.level(), level) is none)
}

pub fn Sequence.move(edit self, from: Size, to: Size) {
  entry = @entries.remove(from)
  @entries.insert(to, entry)
}

pub fn Sequence.sort(edit self) {
  claim @is_rising() and is_permutation(@entries, old @entries)

  @entries.sort_by(rank)
}
