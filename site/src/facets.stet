// Narrows a library by what solving its levels involves.
import text_search
import ./fold { Fold }
import ./library { Entry }
import ./profile { Need }
import ./roles { Role, role_of }
import ./solver { is_beyond, is_shortest_solution }
import ./trick_set { TrickSet }
import ./tricks { Trick, uses }

// Levels with this many good openings, or more, share one choice.
pub const many_openings = 6

pub type Choice =
  | folds(Int)
  | unsolved
  | openings(Int)
  | pairs(Int)
  | need(Trick, Need)
  | role(Role)

type Facet = length | openings | pairs | trick(Trick) | role

fn Choice.facet(self) -> Facet {
  match self {
    :folds(_) | :unsolved => :length
    :openings(_) => :openings
    :pairs(_) => :pairs
    :need(trick, _) => :trick(trick)
    :role(_) => :role
  }
}

spec fn are_alternatives(a: Choice, b: Choice) -> Bool {
  match (a, b) {
    (:folds(_) | :unsolved, :folds(_) | :unsolved) => true
    (:openings(_), :openings(_)) | (:pairs(_), :pairs(_)) | (:role(_), :role(_)) => true
    (:need(trick, _), :need(other, _)) => trick == other
    else => false
  }
}

// What each choice tells the designer about a level.
spec fn is_true_of(choice: Choice, entry: Entry, known: TrickSet) -> Bool {
  level = entry.level()
  is_solved = not is_beyond(level, entry.limit)
  match choice {
    :pairs(count) => level.pairs.size == count
    :unsolved => not is_solved
    :role(role) => role_of(entry, known) == role
    :folds(count) => is_solved and every folds: List<Fold> {
      if is_shortest_solution(level, folds) { folds.size == count }
    }
    :openings(count) => entry.profile?.good_openings.size is some(good)
      and (if good >= 6 { count == 6 } else { count == good })
    :need(trick, need) => {
      is_in_all = every folds: List<Fold> {
        if is_shortest_solution(level, folds) { uses(level, folds, trick) }
      }

      is_in_none = every folds: List<Fold> {
        if is_shortest_solution(level, folds) { not uses(level, folds, trick) }
      }

      is_solved and (need == :required) == is_in_all and (need == :unused) == is_in_none
    }
  }
}

fn Choice.describes(self, entry: Entry, known: TrickSet) -> Bool {
  claim result == is_true_of(self, entry, known)

  match (self, entry.profile) {
    (:pairs(count), _) => entry.level().pairs.size == count
    (:unsolved, profile) => profile is none
    (:role(role), _) => role_of(entry, known) == role
    (_, none) => false
    (:folds(count), some(profile)) => profile.fold_count() == count
    (:openings(count), some(profile)) => min(profile.good_openings.size, many_openings) == count
    (:need(trick, need), some(profile)) => profile.need(trick) == need
  }
}

pub data Filter { chosen: List<Choice> = [] }

pub fn Filter.toggle(edit self, choice: Choice) {
  claim every other: Choice {
    (@chosen.has(other) != old @chosen.has(other)) == (other == choice)
  }

  if @chosen.has(choice) { @chosen.retain(other => other != choice) } else { @chosen.push(choice) }
}

// Choices within a facet are alternatives, and a level has to satisfy every facet that has one.
pub fn Filter.admits(self, entry: Entry, known: TrickSet) -> Bool {
  claim result == every choice in @chosen {
    any other in @chosen {
      are_alternatives(choice, other) and is_true_of(other, entry, known)
    }
  }

  @chosen.all(
    choice => @chosen.any(
      other => other.facet() == choice.facet() and other.describes(entry, known)
    )
  )
}

// How many levels a choice would show if it were the only one in its facet.
pub fn Filter.count(self, entries: [Entry], choice: Choice, known: TrickSet) -> Int {
  claim result == entries.count(entry => {
    is_true_of(choice, entry, known) and every wanted in @chosen {
      are_alternatives(choice, wanted) or any other in @chosen {
        are_alternatives(wanted, other) and is_true_of(other, entry, known)
      }
    }
  })

  alone = Filter { chosen: [choice] + @chosen.filter(other => other.facet() != choice.facet()) }
  prove every entry in entries {
    alone.admits(entry, known)
      == (is_true_of(choice, entry, known) and every wanted in @chosen {
        are_alternatives(choice, wanted) or any other in @chosen {
          are_alternatives(wanted, other) and is_true_of(other, entry, known)
        }
      })
  }

  entries.count(entry => alone.admits(entry, known))
}

// A duplicate's name finds the level that it was folded into.
pub fn is_named(entry: Entry, search: Str) -> Bool {
  text_search.contains(entry.name(), search)
    or entry.family.twins.any(twin => text_search.contains(twin.draft.name, search))
}

pub table Order | label: Str {
  delivered     | "As delivered"
  easiest       | "Easiest first"
  hardest       | "Hardest first"
}

// Nobody knows how hard an unsolved level is, so it goes last in either direction.
pub fn Order.arrange(self, entries: [Entry]) -> List<Entry> {
  claim is_permutation(result, entries)
  claim if self == :delivered { result == entries }
  claim self == :delivered or every at in 1..result.size {
    match (result[at - 1].profile, result[at].profile) {
      (_, none) => true
      (none, some(_)) => false
      (some(a), some(b)) if self == :easiest => a.difficulty <= b.difficulty
      (some(a), some(b)) => a.difficulty >= b.difficulty
    }
  }

  if self == :delivered { return entries }
  direction = if self == :easiest { 1 } else { -1 }
  entries.sorted_by(
    entry => (entry.profile is none, direction * (entry.profile?.difficulty else 0))
  )
}
