// What a level is to a player who knows some of the tricks, and which solution goes with that.
import ./fold { Fold }
import ./level { Level }
import ./library { Entry }
import ./profile { Profile }
import ./solver { is_beyond, is_shortest_solution }
import ./trick_set { TrickSet }
import ./tricks { Trick, uses }

pub type Role = practice | teaches(Trick) | too_soon

pub const all_roles: List<Role> =
  [Role.practice] + Trick.all.map(trick => Role.teaches(trick)) + [Role.too_soon]

// Whether these folds use no unknown trick, unless it's `allowed`.
spec fn keeps_to(level: Level, folds: [Fold], known: TrickSet, allowed: Trick?) -> Bool {
  every trick: Trick {
    if uses(level, folds, trick) { known.has(trick) or allowed == trick }
  }
}

spec fn is_practice(level: Level, known: TrickSet) -> Bool {
  any folds: List<Fold> {
    is_shortest_solution(level, folds) and keeps_to(level, folds, known, none)
  }
}

spec fn is_lesson(level: Level, known: TrickSet, trick: Trick) -> Bool {
  is_required = every folds: List<Fold> {
    if is_shortest_solution(level, folds) { uses(level, folds, trick) }
  }

  not known.has(trick) and is_required and any folds: List<Fold> {
    is_shortest_solution(level, folds) and keeps_to(level, folds, known, trick)
  }
}

// Returns none if the level is unsolved.
pub fn role_of(entry: Entry, known: TrickSet) -> Role? {
  profile = try entry.profile
  if needs_only(profile, known) { return :practice }
  for trick in Trick.all {
    if profile.need(trick) == :required and needs_only(profile, known.plus(trick)) {
      return :teaches(trick)
    }
  }

  :too_soon
}

fn needs_only(profile: Profile, allowed: TrickSet) -> Bool {
  profile.tricks.any(used => used.minus(allowed).is_empty())
}

pub proof fn roles_are_as_defined(entry: Entry, known: TrickSet) {
  spec role = role_of(entry, known)
  claim (role is none) == is_beyond(entry.level(), entry.limit)
  claim role is none or (role == :practice) == is_practice(entry.level(), known)
  claim role is none or every trick: Trick {
    (role == :teaches(trick)) == is_lesson(entry.level(), known, trick)
  }
}

// The position of the solution that the preview opens on, and that the download writes.
pub fn given_solution(profile: Profile, known: TrickSet) -> Size {
  claim result < profile.solutions.size

  // It's the first of those with the fewest unknown tricks.
  claim every at, folds in profile.solutions {
    fewest = unknown_count(profile.level, profile.solutions[result], known)
    count = unknown_count(profile.level, folds, known)
    if at < result { fewest < count } else { fewest <= count }
  }

  var best: Size = 0
  for at, used in profile.tricks {
    if used.minus(known).size() < profile.tricks[best].minus(known).size() { best = at }
  }

  best
}

spec fn unknown_count(level: Level, folds: [Fold], known: TrickSet) -> Int {
  Trick.all.count(trick => uses(level, folds, trick) and not known.has(trick))
}

// The solution that's given for Practice or a lesson springs nothing else on the player.
pub proof fn given_solution_fits_the_role(entry: Entry, known: TrickSet) {
  claim if entry.profile is some(profile) and role_of(entry, known) is some(role) {
    folds = profile.solutions[given_solution(profile, known)]
    is_shortest_solution(entry.level(), folds)
      and (role == :too_soon or every trick: Trick {
        (uses(entry.level(), folds, trick) and not known.has(trick)) == (role == :teaches(trick))
      })
  }
}

// What the player knows after playing a level.
pub fn learn(entry: Entry, known: TrickSet) -> TrickSet {
  if role_of(entry, known) is some(:teaches(trick)) { known.plus(trick) } else { known }
}

// What the player knows on coming to this position in a run of levels.
pub fn known_at(run: [Entry], ticked: TrickSet, at: Size) -> TrickSet {
  require at <= run.size

  if at == 0 { ticked } else { learn(run[at - 1], known_at(run, ticked, at - 1)) }
}

pub fn role_at(run: [Entry], ticked: TrickSet, at: Size) -> Role? {
  role_of(run[at], known_at(run, ticked, at))
}

pub proof fn known_is_ticked_or_taught(run: [Entry], ticked: TrickSet, at: Size, trick: Trick) {
  require at <= run.size
  claim known_at(run, ticked, at).has(trick)
    == (ticked.has(trick)
      or any earlier in 0..at { role_at(run, ticked, earlier) == :teaches(trick) })
}
