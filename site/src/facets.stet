// Narrows a library by what solving its levels involves.
import text_search
import ./library { Entry }
import ./profile { Need }
import ./tricks { Trick }

// Levels with this many good openings, or more, share one choice.
pub const many_openings = 6

pub type Choice = folds(Int) | unsolved | openings(Int) | pairs(Int) | need(Trick, Need)

type Facet = length | openings | pairs | trick(Trick)

fn Choice.facet(self) -> Facet {
  match self {
    :folds(_) | :unsolved => :length
    :openings(_) => :openings
    :pairs(_) => :pairs
    :need(trick, _) => :trick(trick)
  }
}

fn Choice.describes(self, entry: Entry) -> Bool {
  match (self, entry.profile) {
    (:pairs(count), _) => entry.level().pairs.size == count
    (:unsolved, profile) => profile is none
    (_, none) => false
    (:folds(count), some(profile)) => profile.fold_count() == count
    (:openings(count), some(profile)) => min(profile.good_openings.size, many_openings) == count
    (:need(trick, need), some(profile)) => profile.need(trick) == need
  }
}

pub data Filter { chosen: List<Choice> = [] }

pub fn Filter.toggle(edit self, choice: Choice) {
  if @chosen.has(choice) { @chosen.retain(other => other != choice) } else { @chosen.push(choice) }
}

// Choices within a facet are alternatives, and a level has to satisfy every facet that has one.
pub fn Filter.admits(self, entry: Entry) -> Bool {
  @chosen.all(
    choice => @chosen.any(other => other.facet() == choice.facet() and other.describes(entry))
  )
}

// How many levels a choice would show if it were the only one in its facet.
pub fn Filter.count(self, entries: [Entry], choice: Choice) -> Int {
  alone = Filter { chosen: [choice] + @chosen.filter(other => other.facet() != choice.facet()) }
  entries.count(entry => alone.admits(entry))
}

// A duplicate's name finds the level that it was folded into.
pub fn is_named(entry: Entry, search: Str) -> Bool {
  text_search.contains(entry.name(), search)
    or entry.family.twins.any(twin => text_search.contains(twin.draft.name, search))
}

pub table Order | label: Str {
  delivered     | "As delivered"
  easiest       | "Easiest first"
  hardest       | "Hardest first"
}

// Nobody knows how hard an unsolved level is, so it goes last in either direction.
pub fn Order.arrange(self, entries: [Entry]) -> List<Entry> {
  claim is_permutation(result, entries)

  if self == :delivered { return entries }
  direction = if self == :easiest { 1 } else { -1 }
  entries.sorted_by(
    entry => (entry.profile is none, direction * (entry.profile?.difficulty else 0))
  )
}
