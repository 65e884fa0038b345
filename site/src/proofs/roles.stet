part of roles

proof fn needs_only_is_as_defined(profile: Profile, allowed: TrickSet) {
  claim needs_only(profile, allowed) == can_keep_to(profile.level, allowed)

  prove every at, folds in profile.solutions {
    is_shortest_solution(profile.level, folds)
      and profile.tricks[at].minus(allowed).is_empty() == keeps_to(profile.level, folds, allowed)
  }

  prove needs_only(profile, allowed)
    == any folds in profile.solutions { keeps_to(profile.level, folds, allowed) }
}

proof fn at_most_one_role(entry: Entry, known: TrickSet, trick: Trick) {
  claim if entry.profile is some(profile) {
    (role_of(entry, known) == :teaches(trick))
      == (not known.has(trick)
        and profile.need(trick) == :required
        and needs_only(profile, known.plus(trick)))
  }

  if entry.profile is some(profile) {
    prove every other: Trick {
      every allowed: TrickSet {
        if profile.need(other) == :required and needs_only(profile, allowed) { allowed.has(other) }
      }
    } by {
      required_is_needed(profile, allowed, other)
    }

    prove if known.has(trick) { known.plus(trick) == known }
  }
}

proof fn required_is_needed(profile: Profile, allowed: TrickSet, trick: Trick) {
  claim if profile.need(trick) == :required and needs_only(profile, allowed) { allowed.has(trick) }
}

proof fn nothing_is_new(profile: Profile, known: TrickSet, trick: Trick) {
  require needs_only(profile, known)
  claim not unknown_tricks(profile, given_solution(profile, known), known).has(trick)
}

proof fn only_the_lesson_is_new(profile: Profile, known: TrickSet, taught: Trick, trick: Trick) {
  require not known.has(taught) and profile.need(taught) == :required
  require needs_only(profile, known.plus(taught))

  spec unknown = unknown_tricks(profile, given_solution(profile, known), known)
  claim unknown.has(trick) == (trick == taught)

  prove is_shortest_solution(profile.level, profile.solutions[given_solution(profile, known)])
  prove unknown.has(taught)
  if profile.tricks.find_where(used => used.minus(known.plus(taught)).is_empty()) is some(at) {
    size_counts_each(unknown_tricks(profile, at, known), taught, trick)
    size_counts_each(unknown, taught, trick)
  }
}

proof fn size_counts_each(set: TrickSet, a: Trick, b: Trick) {
  claim if every other: Trick { not set.has(other) or other == a } { set.size() <= 1 }
  claim if a != b and set.has(a) and set.has(b) { set.size() >= 2 }
}

// A lesson adds one trick to what's known.
pub proof fn lesson_is_new(entry: Entry, known: TrickSet, trick: Trick) {
  require role_of(entry, known) == :teaches(trick)
  claim not known.has(trick) and known.plus(trick).size() == known.size() + 1

  at_most_one_role(entry, known, trick)
}

pub proof fn lesson_becomes_practice(entry: Entry, known: TrickSet, trick: Trick, later: TrickSet) {
  require role_of(entry, known) == :teaches(trick)
  require every other: Trick {
    if known.plus(trick).has(other) { later.has(other) }
  }

  claim role_of(entry, later) == :practice

  if entry.profile is some(profile) {
    if profile.tricks.find_where(used => used.minus(known.plus(trick)).is_empty()) is some(at) {
      prove profile.tricks[at].minus(later).is_empty()
    }
  }
}
