// A short run of levels, in the order that a player would meet them.
import ./level { Draft, Level }
import ./library { Entry }
import ./solver { Limit }
import ./symmetry { are_duplicates, are_twins, twins_are_mutual }

pub const max_length = 8
const suggested_length = 5

pub type Sequence { pub readonly entries: List<Entry> }
  claim @entries.size <= max_length
  claim every i, a in @entries {
    every j, b in @entries { i == j or not are_twins(a.level(), b.level()) }
  }

pub spec fn are_different(entries: [Entry]) -> Bool {
  every i, a in entries {
    every j, b in entries { i == j or not are_twins(a.level(), b.level()) }
  }
}

// An unsolved level takes more folds than the limit, so it's harder than any that's solved.
pub fn rank(entry: Entry) -> Int { entry.profile?.difficulty else (100 * (entry.limit + 1)) }

// A solved level ranks below any that takes more folds, or that's unsolved.
pub proof fn more_folds_rank_higher(easy: Entry, hard: Entry) {
  require easy.limit == hard.limit
  claim match (easy.profile, hard.profile) {
    (some(few), some(many)) => if few.fold_count() < many.fold_count() { rank(easy) < rank(hard) }
    (some(_), none) => rank(easy) < rank(hard)
    (none, _) => true
  }
}

// The claims below are worded by `rank`, so this ties it to the difficulties that the page shows.
pub proof fn rank_follows_difficulty(a: Entry, b: Entry) {
  claim if a.profile is some(first) and b.profile is some(second) {
    (rank(a) < rank(b)) == (first.difficulty < second.difficulty)
  }
}

pub fn Sequence.new() -> Sequence { Sequence { entries: [] } }

// Keeps the levels in the order that they're given.
pub fn Sequence.of(entries: [Entry]) -> Sequence {
  claim if entries.size <= max_length and are_different(entries) { result.entries == entries }
  claim every entry in result.entries { entries.has(entry) }

  var sequence = Sequence()
  for entry in entries { sequence.insert(sequence.entries.size, entry) }
  sequence
}

// Solves saved levels again, and keeps their order.
pub fn Sequence.restore(drafts: [Draft], limit: Limit) -> Sequence {
  claim every entry in result.entries { entry.limit == limit }
  claim if drafts.size <= max_length and are_different_drafts(drafts) {
    result.entries.map(entry => entry.family.original) == drafts
  }

  Sequence.of(drafts.map(draft => Entry.lone(draft, limit)))
}

spec fn are_different_drafts(drafts: [Draft]) -> Bool {
  every i, a in drafts {
    every j, b in drafts { i == j or not are_twins(a.level, b.level) }
  }
}

// Picks a few solved levels, spread evenly from the easiest to the hardest.
pub fn Sequence.suggest(candidates: [Entry]) -> Sequence {
  spec solved = candidates.filter(entry => entry.profile is not none)
  claim result.is_rising()
  claim every entry in result.entries { solved.has(entry) }
  claim result.entries.is_empty() == solved.is_empty()

  // Duplicates would be passed over, but a library has none.
  claim if are_different(candidates) { result.entries.size == min(5, solved.size) }

  // It has an easiest of them, and a hardest.
  claim if are_different(candidates) {
    every entry in solved {
      result.entries.any(easy => rank(easy) <= rank(entry))
        and result.entries.any(hard => rank(entry) <= rank(hard))
    }
  }

  var sequence = Sequence(), spare = candidates.filter(entry => entry.profile is not none)
  easiest = spare.map(rank).min() else return sequence
  hardest = spare.map(rank).max() else return sequence

  // A hardest level stays spare until it's picked, so the last stair finds it if no other has.
  spec top = solved.max_by(rank)
  prove top is some(entry) and solved.has(entry) and rank(entry) == hardest
  for stair in 0..suggested_length {
    invariant every entry in spare { solved.has(entry) }
    invariant every entry in sequence.entries { solved.has(entry) }
    invariant sequence.entries.size <= stair
    invariant if stair == 0 { spare == solved }
    invariant if stair > 0 { sequence.entries.any(easy => rank(easy) <= easiest) }
    invariant if are_different(candidates) { is_split(solved, sequence.entries, spare) }
    invariant if are_different(candidates) { sequence.entries.size == min(stair, solved.size) }
    invariant if are_different(candidates) and stair == suggested_length {
      sequence.entries.any(hard => hardest <= rank(hard))
    }

    target = easiest + (hardest - easiest) * stair / (suggested_length - 1)
    prove if stair == 0 { target == easiest }
    prove if stair == suggested_length - 1 { target == hardest }
    prove if are_different(candidates) {
      top is some(entry) and (spare.has(entry) or sequence.entries.has(entry))
    }

    if not spare.is_empty() { sequence.add_nearest(edit spare, target) }
  }

  sequence
}

// Each of `all` is either picked or spare, and no spare level is a duplicate.
spec fn is_split(all: [Entry], picked: [Entry], spare: [Entry]) -> Bool {
  picked.size + spare.size == all.size
    and all.all(entry => picked.has(entry) or spare.has(entry))
    and are_new(picked, spare)
}

spec fn are_new(picked: [Entry], spare: [Entry]) -> Bool {
  are_different(spare) and every a in picked {
    every b in spare { not are_twins(a.level(), b.level()) }
  }
}

// Moves in the spare level whose difficulty is nearest to the target.
fn Sequence.add_nearest(edit self, edit spare: List<Entry>, target: Int) {
  proved require not spare.is_empty() and not @is_full()
  spec is_new = are_new(old @entries, old spare)
  claim if old @is_rising() { @is_rising() }
  claim spare.size == (old spare).size - 1 and @entries.size <= (old @entries).size + 1
  claim every entry in spare { (old spare).has(entry) }
  claim every entry in @entries { (old @entries).has(entry) or (old spare).has(entry) }
  claim every entry in old @entries { @entries.has(entry) }
  claim if is_new { are_new(@entries, spare) }
  claim if is_new { @entries.size == (old @entries).size + 1 }
  claim if is_new {
    every entry in old spare { spare.has(entry) or @entries.has(entry) }
  }

  claim if is_new or (old @entries).is_empty() {
    any near in @entries {
      every other in old spare { (rank(near) - target).abs() <= (rank(other) - target).abs() }
    }
  }

  spare.sort_by(entry => (rank(entry) - target).abs())
  @add(spare.remove(0))
}

pub fn Sequence.is_full(self) -> Bool { @entries.size == max_length }

// Whether it has this level, in any orientation.
pub fn Sequence.has(self, level: Level) -> Bool {
  claim result == any entry in @entries { are_twins(entry.level(), level) }

  @entries.any(entry => are_duplicates(entry.level(), level))
}

pub fn Sequence.position_of(self, level: Level) -> Size? {
  claim (result is not none) == @has(level)
  claim if result is some(at) { are_twins(@entries[at].level(), level) }

  @entries.find_where(entry => are_duplicates(entry.level(), level))
}

// Whether the level at this position is easier than the one before it.
pub fn Sequence.dips_at(self, at: Size) -> Bool {
  0 < at < @entries.size and rank(@entries[at]) < rank(@entries[at - 1])
}

pub fn Sequence.is_rising(self) -> Bool {
  claim result == every at in 0..@entries.size { not @dips_at(at) }

  every at in 1..@entries.size { rank(@entries[at - 1]) <= rank(@entries[at]) }
}

// Puts a level in front of the first that's harder, unless it's there already or there's no room.
pub fn Sequence.add(edit self, entry: Entry) {
  claim if old @is_rising() { @is_rising() }
  claim old @is_full()
    or old @has(entry.level())
    or is_permutation(@entries, old @entries + [entry])

  claim if old @is_full() or old @has(entry.level()) { identical(self, old self) }

  @insert(@entries.find_where(other => rank(other) > rank(entry)) else @entries.size, entry)
}

fn Sequence.insert(edit self, at: Size, entry: Entry) {
  if @is_full() or @has(entry.level()) { return }
  prove every other in @entries { not are_twins(entry.level(), other.level()) } by {
    twins_are_mutual(entry.level(), other.level())
  }

  @entries.insert(at, entry)
}

// Puts a level that isn't there yet in place of the one at this position.
pub fn Sequence.replace(edit self, at: Size, entry: Entry) {
  proved require at < @entries.size and not @has(entry.level())
  claim @entries.size == (old @entries).size
  claim every i, now in @entries {
    now == if i == at { entry } else { (old @entries)[i] }
  }

  prove every other in @entries { not are_twins(entry.level(), other.level()) } by {
    twins_are_mutual(entry.level(), other.level())
  }

  @entries[at] = entry
}

pub fn Sequence.remove(edit self, level: Level) {
  claim @entries == (old @entries).filter(entry => not are_twins(entry.level(), level))

  @entries.retain(entry => not are_duplicates(entry.level(), level))
}

pub fn Sequence.move(edit self, from: Size, to: Size) {
  claim @entries[to] == (old @entries)[from]
  claim @entries.without(to) == (old @entries).without(from)

  entry = @entries.remove(from)
  @entries.insert(to, entry)
}

pub fn Sequence.sort(edit self) {
  claim @is_rising() and is_permutation(@entries, old @entries)

  @entries.sort_by(rank)
}
