// A batch of levels, with its duplicates folded together and each level solved.
import ./families { Family, families }
import ./level { Draft, Level }
import ./profile { Profile }
import ./solver { Limit, is_beyond }
import ./symmetry { are_duplicates, are_twins, twins_of_twins_are_twins }

pub type Entry {
  pub readonly family: Family,
  pub readonly limit: Limit,
  pub readonly profile: Profile?,
}
  // A level is unsolved just when it has no solution within the limit.
  claim (@profile is none) == is_beyond(@family.original.level, @limit)
  claim if @profile is some(profile) { profile.level == @family.original.level }
  claim if @profile is some(profile) { profile.fold_count() <= @limit }

pub fn Entry.new(family: Family, limit: Limit) -> Entry {
  claim result.family == family and result.limit == limit

  Entry { family, limit, profile: Profile.of(family.original.level, limit) }
}

// A level by itself, outside any library, and so with no duplicates.
pub fn Entry.lone(draft: Draft, limit: Limit) -> Entry {
  family = Family { original: draft, twins: [] }
  Entry { family, limit, profile: Profile.of(draft.level, limit) }
}

pub fn Entry.draft(self) -> read Draft { @family.original }
pub fn Entry.name(self) -> Str { @family.original.name }
pub fn Entry.level(self) -> read Level { @family.original.level }

pub type Library { pub readonly entries: List<Entry>, pub readonly limit: Limit }
  claim every entry in @entries { entry.limit == @limit }
  claim every i, a in @entries {
    every j, b in @entries { i == j or not are_twins(a.level(), b.level()) }
  }

pub fn Library.new(drafts: [Draft], limit: Limit) -> Library {
  claim result.limit == limit
  claim every draft in drafts {
    any entry in result.entries { are_twins(entry.level(), draft.level) }
  }

  claim every entry in result.entries { drafts.has(entry.family.original) }
  claim result.entries.size + result.duplicate_count() == drafts.size

  Library { entries: families(drafts).map(family => Entry(family, limit)), limit }
}

pub fn Library.duplicate_count(self) -> Int { @entries.sum(entry => entry.family.twins.size) }

// Whether a batch's library lacks this sheet. That's known before the library has been solved.
pub fn lacks(drafts: [Draft], level: Level) -> Bool {
  not drafts.any(draft => are_duplicates(draft.level, level))
}

pub proof fn lacks_agrees_with_the_library(drafts: [Draft], level: Level, limit: Limit) {
  claim if Library(drafts, limit) returns library {
    lacks(drafts, level) == every entry in library.entries { not are_twins(entry.level(), level) }
  }

  prove every draft in drafts {
    every other: Level {
      if are_twins(other, draft.level) and are_twins(draft.level, level) { are_twins(other, level) }
    }
  } by {
    if are_twins(other, draft.level) and are_twins(draft.level, level) {
      twins_of_twins_are_twins(other, draft.level, level)
    }
  }
}
