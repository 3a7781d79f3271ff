// Picks the most helpful message for a criterion that isn't one of its own part's ids. It's refused
// whatever is found here.
import unicode
import ./contract { Contract, Deliverable, Id, Part }
import ./refusal { Refusal }

internal fn refusal_for(
  cited: Str,
  part: Part,
  deliverable: Deliverable,
  contract: Contract,
) -> Refusal {
  if deliverable.parts.first_where(other => other.criteria.has(cited)) is some(owner) {
    return :criterion_of_another_part(cited, owner.id)
  }

  if contract.deliverables.first_where(other => other.has_criterion(cited)) is some(owner) {
    return :criterion_of_another_deliverable(cited, owner.id)
  }

  if agreed_like(cited, contract) is some(agreed) { return :misspelled_criterion(cited, agreed) }
  :unknown_criterion(cited, part.id)
}

// The contract's last id that differs from this one only in the case of A to Z and the spaces at
// either end. Those can be any of Unicode's, since text that's pasted from mail has no-break
// spaces.
fn agreed_like(cited: Str, contract: Contract) -> Id? {
  claim (result is not none) == resembles_agreed(contract, cited)
  claim if result is some(id) { is_agreed_anywhere(contract, id) and are_alike(id, cited) }

  wanted = unicode.trim(cited)
  for deliverable in reverse contract.deliverables {
    for part in reverse deliverable.parts {
      alike = part.criteria.filter((id, _) => unicode.trim(id).equals_no_case_ascii(wanted))
      if alike.keys().last() is some(id) { return id }
    }
  }

  none
}

// The rest of this file is for the claims above, and never runs.

spec fn is_agreed_anywhere(contract: Contract, criterion: Text) -> Bool {
  any deliverable in contract.deliverables {
    any part in deliverable.parts { part.criteria.has(criterion) }
  }
}

spec fn resembles_agreed(contract: Contract, cited: Text) -> Bool {
  any deliverable in contract.deliverables {
    any part in deliverable.parts {
      any id, _ in part.criteria { are_alike(id, cited) }
    }
  }
}

spec fn are_alike(id: Text, cited: Text) -> Bool {
  unicode.trim(id).equals_no_case_ascii(unicode.trim(cited))
}
