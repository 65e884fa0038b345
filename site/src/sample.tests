import ./families { families }
import ./notation { read_drafts, write_draft }
import ./profile { Profile }
import ./tricks { Trick }

test "every sample level is one that could have been typed in" {
  expect sample_batch.size == 480
  expect read_drafts(sample_batch.map(write_draft).join("\n")) == sample_batch
}

test "the sample has duplicates, dead ends, every length and a level for every trick" {
  set_time_limit(120s)
  distinct = families(sample_batch)
  profiles = distinct.filter_map(family => Profile.of(family.original.level, 5))
  expect 300 < profiles.size < distinct.size < sample_batch.size
  for length in 1..=5 {
    expect profiles.any(profile => profile.fold_count() == length)
  }

  for trick in Trick.all {
    expect profiles.any(profile => profile.need(trick) == :required)
  }
}

test "every solution of every sample level works on real layers" {
  set_time_limit(120s)
  for draft in sample_batch {
    profile = Profile.of(draft.level, 5) else continue
    for folds in profile.solutions {
      paper = Paper.folded(draft.level, folds)
      expect draft.level.pairs.all(pair => paper.joins(pair))
    }
  }
}
