// What a level is to a player who knows some of the tricks, and which solution goes with that.
import ./fold { Fold }
import ./level { Level }
import ./library { Entry }
import ./profile { Profile }
import ./solver { is_beyond, is_shortest_solution }
import ./trick_set { TrickSet }
import ./tricks { Trick, uses }

part proofs/roles

pub type Role = practice | teaches(Trick) | too_soon

pub const all_roles: List<Role> =
  [Role.practice] + Trick.all.map(trick => Role.teaches(trick)) + [Role.too_soon]

// Returns none if the level is unsolved.
pub fn role_of(entry: Entry, known: TrickSet) -> Role? {
  claim never panics

  profile = try entry.profile
  if needs_only(profile, known) { return :practice }
  for trick in Trick.all {
    if profile.need(trick) == :required and needs_only(profile, known.plus(trick)) {
      return :teaches(trick)
    }
  }

  :too_soon
}

fn needs_only(profile: Profile, allowed: TrickSet) -> Bool {
  profile.tricks.any(used => used.minus(allowed).is_empty())
}

// Whether one of the level's shortest solutions uses no trick but these.
spec fn can_keep_to(level: Level, allowed: TrickSet) -> Bool {
  any folds: List<Fold> {
    is_shortest_solution(level, folds) and keeps_to(level, folds, allowed)
  }
}

spec fn keeps_to(level: Level, folds: [Fold], allowed: TrickSet) -> Bool {
  every trick: Trick {
    if uses(level, folds, trick) { allowed.has(trick) }
  }
}

spec fn requires(level: Level, trick: Trick) -> Bool {
  every folds: List<Fold> {
    if is_shortest_solution(level, folds) { uses(level, folds, trick) }
  }
}

pub proof fn roles_are_as_defined(entry: Entry, known: TrickSet, trick: Trick) {
  spec level = entry.level()
  spec role = role_of(entry, known)
  claim (role is none) == is_beyond(level, entry.limit)
  claim role is none or (role == :practice) == can_keep_to(level, known)
  claim role is none
    or (role == :teaches(trick))
      == (not known.has(trick) and requires(level, trick) and can_keep_to(level, known.plus(trick)))

  if entry.profile is some(profile) {
    needs_only_is_as_defined(profile, known)
    needs_only_is_as_defined(profile, known.plus(trick))
    at_most_one_role(entry, known, trick)
  }
}

// The position of the solution that the preview opens on, and that the download writes.
pub fn given_solution(profile: Profile, known: TrickSet) -> Size {
  claim result < profile.solutions.size

  // It's the first of those with the fewest unknown tricks.
  claim every at in 0..profile.solutions.size {
    fewest = unknown_tricks(profile, result, known).size()
    count = unknown_tricks(profile, at, known).size()
    if at < result { fewest < count } else { fewest <= count }
  }

  var best: Size = 0
  for at in 0..profile.solutions.size {
    invariant best < profile.solutions.size and best <= at

    if unknown_tricks(profile, at, known).size() < unknown_tricks(profile, best, known).size() {
      best = at
    }
  }

  best
}

// The tricks that the solution at this position would spring on the player.
pub fn unknown_tricks(profile: Profile, at: Size, known: TrickSet) -> TrickSet {
  require at < profile.solutions.size
  claim every trick: Trick {
    result.has(trick)
      == (uses(profile.level, profile.solutions[at], trick) and not known.has(trick))
  }

  profile.tricks[at].minus(known)
}

// The solution that's given for Practice or a lesson has nothing new in it but that lesson.
pub proof fn given_solution_fits_the_role(entry: Entry, known: TrickSet, trick: Trick) {
  claim if entry.profile is some(profile) and role_of(entry, known) is some(role) {
    folds = profile.solutions[given_solution(profile, known)]
    is_new = uses(entry.level(), folds, trick) and not known.has(trick)
    is_shortest_solution(entry.level(), folds)
      and (role == :too_soon or is_new == (role == :teaches(trick)))
  }

  if entry.profile is some(profile) {
    if role_of(entry, known) == :practice { nothing_is_new(profile, known, trick) }
    if role_of(entry, known) is some(:teaches(taught)) {
      at_most_one_role(entry, known, taught)
      only_the_lesson_is_new(profile, known, taught, trick)
    }
  }
}

// What the player knows after playing a level.
pub fn learn(entry: Entry, known: TrickSet) -> TrickSet {
  if role_of(entry, known) is some(:teaches(trick)) { known.plus(trick) } else { known }
}

// What the player knows on coming to this position in a run of levels.
pub fn known_at(run: [Entry], ticked: TrickSet, at: Size) -> TrickSet {
  require at <= run.size
  claim terminates

  if at == 0 { ticked } else { learn(run[at - 1], known_at(run, ticked, at - 1)) }
}

pub fn role_at(run: [Entry], ticked: TrickSet, at: Size) -> Role? {
  require at < run.size

  role_of(run[at], known_at(run, ticked, at))
}

pub proof fn known_is_ticked_or_taught(run: [Entry], ticked: TrickSet, at: Size, trick: Trick) {
  require at <= run.size
  claim known_at(run, ticked, at).has(trick)
    == (ticked.has(trick)
      or any earlier in 0..at { role_at(run, ticked, earlier) == :teaches(trick) })

  if at > 0 { known_is_ticked_or_taught(run, ticked, at - 1, trick) }
}
