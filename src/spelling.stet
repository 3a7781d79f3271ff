// Finds an agreed criterion by its id, ignoring the case of A to Z and the spaces at either end.
import unicode
import ./contract { Contract, Deliverable, Id, Part }

// A contract's criteria, by the loose forms of their ids.
internal type Spellings { agreed: Map<Text, Id> }

// Text that's pasted from mail can have no-break spaces.
fn loose(id: Str) -> Text { unicode.trim(id).lower_ascii() }

internal fn Spellings.new(contract: Contract) -> Spellings {
  claim result.are_of(contract)

  Spellings { agreed: Map.of(criterion_ids(contract), id => (loose(id), id)) }
}

fn criterion_ids(contract: Contract) -> List<Id> {
  claim every id: Id { result.has(id) == is_agreed_anywhere(contract, id) }

  contract.deliverables.flat_map(work => work.parts).flat_map(part => part.criteria.keys())
}

internal fn Spellings.agreed_like(self, cited: Text) -> Id? {
  claim every contract: Contract {
    if @are_of(contract) { (result is not none) == resembles_agreed(contract, cited) }
  }

  @agreed.get(loose(cited))
}

// The rest of this file is for the claims above, and never runs.

internal spec fn Spellings.are_of(self, contract: Contract) -> Bool {
  opaque

  (every form, id in @agreed { is_agreed_anywhere(contract, id) and loose(id) == form })
    and every id: Id {
      if is_agreed_anywhere(contract, id) { @agreed.has(loose(id)) }
    }
}

spec fn is_agreed_anywhere(contract: Contract, criterion: Text) -> Bool {
  opaque

  any deliverable in contract.deliverables {
    any part in deliverable.parts { part.criteria.has(criterion) }
  }
}

spec fn resembles_agreed(contract: Contract, cited: Text) -> Bool {
  opaque

  any deliverable in contract.deliverables {
    any part in deliverable.parts {
      any id, _ in part.criteria { unicode.trim(id).equals_no_case_ascii(unicode.trim(cited)) }
    }
  }
}
