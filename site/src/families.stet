// Folds a batch's rotated and mirrored duplicates together.
import ./level { Draft }
import ./symmetry { Turn, are_twins, turn_between, twins_are_mutual }

pub data Twin { draft: Draft, turn: Turn }

// The library shows a family once, by its original, which is the member that was delivered first.
pub data Family { original: Draft, twins: List<Twin> }

pub fn families(drafts: [Draft]) -> List<Family> {
  // No level appears twice, however it's turned.
  claim every i, a in result {
    every j, b in result { i == j or not are_twins(a.original.level, b.original.level) }
  }

  // No level is lost, and none is made up.
  claim every draft in drafts {
    any family in result { are_twins(family.original.level, draft.level) }
  }

  claim every family in result { drafts.has(family.original) }
  claim every draft in drafts {
    any family in result {
      family.original == draft or family.twins.any(twin => twin.draft == draft)
    }
  }

  claim result.sum(family => 1 + family.twins.size) == drafts.size

  // Each duplicate is turned just as its label says.
  claim every family in result {
    every twin in family.twins { twin.turn.makes(family.original.level, twin.draft.level) }
  }

  var found = List<Family>()
  for draft in drafts {
    if find_family(found, draft) is some((at, turn)) {
      found[at].twins.push(Twin { draft, turn })
    } else {
      prove Turn.same.makes(draft.level, draft.level)
      prove every family in found { not are_twins(draft.level, family.original.level) } by {
        twins_are_mutual(draft.level, family.original.level)
      }

      found.push(Family { original: draft, twins: [] })
    }
  }

  found
}

fn find_family(known: [Family], draft: Draft) -> (Size, Turn)? {
  claim match result {
    some((at, turn)) => at < known.size and turn.makes(known[at].original.level, draft.level)
    none => every family in known { not are_twins(family.original.level, draft.level) }
  }

  for at, family in known {
    if turn_between(family.original.level, draft.level) is some(turn) { return (at, turn) }
  }

  none
}
