// A batch of levels, with its duplicates folded together and each level solved.
import ./families { Family, families }
import ./level { Draft, Level }
import ./profile { Profile }
import ./solver { Limit, is_beyond }
import ./symmetry { are_twins }

pub type Entry {
  pub readonly family: Family,
  pub readonly limit: Limit,
  pub readonly profile: Profile?,
}
  // A level is unsolved just when it has no solution within the limit.
  claim (@profile is none) == is_beyond(@family.original.level, @limit)
  claim if @profile is some(profile) { profile.level == @family.original.level }
  claim if @profile is some(profile) { profile.fold_count() <= @limit }

pub fn Entry.new(family: Family, limit: Limit) -> Entry {
  claim result.family == family and result.limit == limit

  Entry { family, limit, profile: Profile.of(family.original.level, limit) }
}

pub fn Entry.name(self) -> Str { @family.original.name }
pub fn Entry.level(self) -> read Level { @family.original.level }

pub type Library { pub readonly entries: List<Entry>, pub readonly limit: Limit }
  claim every entry in @entries { entry.limit == @limit }
  claim every i, a in @entries {
    every j, b in @entries { i == j or not are_twins(a.level(), b.level()) }
  }

pub fn Library.new(drafts: [Draft], limit: Limit) -> Library {
  claim result.limit == limit
  claim every draft in drafts {
    any entry in result.entries { are_twins(entry.level(), draft.level) }
  }

  claim every entry in result.entries { drafts.has(entry.family.original) }
  claim result.entries.size + result.duplicate_count() == drafts.size

  Library { entries: families(drafts).map(family => Entry(family, limit)), limit }
}

pub fn Library.duplicate_count(self) -> Int { @entries.sum(entry => entry.family.twins.size) }
