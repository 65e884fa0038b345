import ./helpers { levels_of_each_role, library_of, moves, scattered, tricks_numbered }
import ./level { Draft }
import ./library { Library }
import ./sample { sample_batch }

test "with nothing known, a level teaches a trick only if it needs no other" {
  entries = library_of(levels_of_each_role).entries
  expect entries.map(entry => role_of(entry, TrickSet.of([]))) == [
    :teaches(:double), :practice, :teaches(:double), :too_soon, :too_soon,
    :teaches(:cover_up), :too_soon, :teaches(:tuck), :too_soon, none,
  ]
}

test "a level that requires nothing can be too soon, and its solution follows what's known" {
  fork = library_of(levels_of_each_role).entries[3]
  profile = fork.profile else panic("unsolved")
  expect Trick.all.all(trick => profile.need(trick) != :required)
  expect given_solution(profile, TrickSet.of([])) == 0
  known = TrickSet.of([:overhang])
  expect role_of(fork, known) == :practice and given_solution(profile, known) == 1
  expect profile.solutions[1] == moves("left 1, bottom 2")
}

// Every role that fits, in README.md's words. `unknown` has each solution's unknown tricks.
fn fitting_roles(unknown: List<List<Trick>>) -> List<Role> {
  var roles = List<Role>()
  if unknown.has([]) { roles.push(:practice) }
  for trick in Trick.all {
    if unknown.all(tricks => tricks.has(trick)) and unknown.has([trick]) {
      roles.push(:teaches(trick))
    }
  }

  if roles.is_empty() { [:too_soon] } else { roles }
}

test "whatever is known, each sample level has the one role that fits, and the plainest solution" {
  set_time_limit(120s)
  for entry in Library(sample_batch, 4).entries {
    profile = entry.profile else continue
    used =
      profile.solutions.map(folds => Trick.all.filter(trick => uses(profile.level, folds, trick)))
    for number in 0..64 {
      known = tricks_numbered(number)
      unknown = used.map(tricks => tricks.filter(trick => not known.has(trick)))
      expect fitting_roles(unknown) == [role_of(entry, TrickSet.of(known)) else panic("no role")]
      counts = unknown.map(tricks => tricks.size)
      expect counts.find(counts.min() else 0) == given_solution(profile, TrickSet.of(known))
    }
  }
}

test "a level has the same role however it's turned" (seed: u32, known: List<Trick>) {
  roles = scattered(seed, largest_side: 4).orientations().map(level => {
    role_of(Entry.lone(Draft { name: "Test", level }, 3), TrickSet.of(known))
  })

  expect roles.all(role => role == roles[0])
}
