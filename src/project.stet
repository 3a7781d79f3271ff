// A contract and all that has been recorded under it. actions.stet works out what an entry does,
// review.stet has the rules for one deliverable, and billing.stet those for quotes and invoices.
import time
import ./actions
import ./billing { Ledger, is_chargeable, is_due }
import ./calendar { Day, first_day }
import ./contract { Contract, Flaw, Id }
import ./log { BadLine, Entry, Line }
import ./order
import ./part { Acceptance, Closure, Objection, Part }
import ./refusal { Refusal, explain }
import ./review { Ground, Review, keeps_acceptances }

part replay

// An objection as it was logged, and where to find its state.
pub data Filed { entry: log.Objection, deliverable: Size, part: Size, position: Size }

pub type Project {
  pub readonly contract: Contract,
  pub readonly today: Day,                         // the date of the latest entry
  internal readonly first_left_out: time.Date?,    // the earliest date that a replay left out
  internal readonly reviews: List<Review>,         // one for each of the contract's deliverables
  internal readonly objections: Map<Text, Filed>,  // by id, in the order they were raised
  internal readonly ledger: Ledger,
}
  claim @reviews.size == @contract.deliverables.size
  claim every review in @reviews { review.today <= @today }

  claim @contract.is_sound()

  // Each review has the parts and the terms that the contract gives its deliverable.
  claim every at, review in @reviews {
    deliverable = @contract.deliverables[at]
    review.parts.size == deliverable.parts.size and @contract.sets_terms(deliverable, review.terms)
  }

  claim every method { identical(@contract, old @contract) }

  // Recording more doesn't make up for what a replay left out.
  claim every method { @first_left_out == old @first_left_out }

  // An id leads to an objection of its own, on the part that the log named.
  claim every id, filed in @objections {
    filed.entry.id == id and is_in_place(filed, @contract, @reviews)
  }

  claim every id, filed in @objections {
    every other_id, other in @objections {
      id == other_id or not filed.is_at(other.deliverable, other.part, other.position)
    }
  }

  // No objection is without an id, so none can hold up a review unseen.
  claim every at, review in @reviews {
    every part in 0..review.parts.size {
      every position in 0..review.parts[part].objections.size {
        any _, filed in @objections { filed.is_at(at, part, position) }
      }
    }
  }

  // An objection that gives a criterion never costs the client a round or any money, whatever its
  // text is, and wherever the log has put it.
  claim every id, filed in @objections {
    if filed.entry.criterion is not none {
      filed.state_in(@reviews)?.round is none and not @ledger.quotes.has(id)
    }
  }

  // No entry reopens or redates an acceptance.
  claim every method {
    @reviews.size == (old @reviews).size
      and every at, review in @reviews { keeps_acceptances((old @reviews)[at].parts, review.parts) }
  }

  // Nor does one take back a review date, or bring it forward.
  claim every method {
    every at, review in old @reviews {
      if review.review_by is some(review_by) { has_review_by_at_least(@reviews[at], review_by) }
    }
  }

  // A defect cites a criterion of its own part, and nothing on file cites anything else.
  claim every _, filed in @objections {
    if filed.state_in(@reviews)?.kind == :defect or filed.entry.criterion is not none {
      cites_agreed_criterion(@contract, filed.entry)
    }
  }

  // Nothing that the contract already covers has a price.
  claim every id, quote in @ledger.quotes {
    quote.objection == id and @objections.get(id) is some(filed) and is_chargeable(self, filed)
  }

  // Nothing is approved without a price.
  claim every _, filed in @objections {
    if filed.state_in(@reviews)?.approved_on is not none { @ledger.quotes.has(filed.entry.id) }
  }

  // And no entry changes a price that's been approved.
  claim every method {
    every _, filed in old @objections {
      if filed.state_in(old @reviews)?.approved_on is not none {
        @ledger.quotes.get(filed.entry.id) == (old @ledger).quotes.get(filed.entry.id)
      }
    }
  }

  // Nothing was invoiced before its work was done and accepted.
  claim every item, charge in @ledger.charges {
    charge.date.day_number() <= @today and is_due(self, item, charge.date.day_number())
  }

  // What's invoiced stays on its invoice, and so is never put on another.
  claim every method {
    every item, charge in (old @ledger).charges { @ledger.charges.get(item) == charge }
  }

// Fails with a contract.Flaw if the contract doesn't make sense.
pub fn Project.new(take contract: Contract) -> Project fails Flaw {
  claim succeeds == contract.is_sound()
  claim if succeeds {
    identical(result.contract, contract)
      and result.objections.is_empty()
      and result.ledger.invoice_ids.is_empty()
      and result.ledger.charges.is_empty()
      and result.today == first_day
      and result.first_left_out is none
      and every review in result.reviews {
        review.schedule.rounds.is_empty()
          and review.schedule.periods.is_empty()
          and review.parts.all(part => part.delivered_on is none)
      }
  }

  contract.check()
  reviews = contract.deliverables.map(
    deliverable => Review.new(contract.terms_of(deliverable), deliverable.parts.size)
  )
  Project {
    contract,
    today: first_day,
    first_left_out: none,
    reviews,
    objections: Map(),
    ledger: Ledger.new(),
  }
}

// Entries have to come in order of date.
pub fn Project.record(edit self, entry: Entry) fails Refusal {
  claim if fails { identical(self, old self) } else { @today == entry.date().day_number() }

  // An entry is refused only if it's bad, and then always.
  claim succeeds == actions.allows(old self, entry)

  // No entry but an objection can use a round, so a fix never does.
  claim if entry is not :objection(_) { uses_no_round(old @reviews, @reviews) }

  // Nor does an objection that gives a criterion.
  claim if entry is :objection(objection) and objection.criterion is not none {
    uses_no_round(old @reviews, @reviews)
  }

  // Any other objection to a part under review joins the open round, or else begins exactly one.
  claim if succeeds and entry is :objection(logged) {
    @objections.get(logged.id) is some(filed) and was_heard(filed, old self, self)
  }

  // An entry touches no deliverable but its own.
  claim every at, review in @reviews {
    (old self).subject_of(entry) == @contract.deliverables[at].id
      or identical(review, (old @reviews)[at])
  }

  // There it delivers or accepts just the parts that it names, unless silence has come first.
  claim every at, deliverable in @contract.deliverables {
    if succeeds and (old self).subject_of(entry) == deliverable.id {
      every position, part in @reviews[at].parts {
        (old self).leaves_part(entry, at, position, part)
      }
    }
  }

  // A review date is kept for its own deliverable, until a delivery names another.
  claim every at, review in @reviews {
    if succeeds and review_by_in(entry, @contract.deliverables[at].id) is some(review_by) {
      review.review_by == review_by and review.schedule.periods.last()?.start == @today
    } else {
      review.review_by == (old @reviews)[at].review_by
    }
  }

  // An objection is kept as it was logged, under an id that's new. No other entry adds one.
  claim if succeeds {
    if entry is :objection(objection) {
      not (old @objections).has(objection.id)
        and @objections.get(objection.id)?.entry == objection
        and @objections.size == (old @objections).size + 1
    } else {
      identical(@objections, old @objections)
    }
  }

  // A fix or a withdrawal closes the objection that it names, and an approval only dates its own.
  // Every other stays as it was.
  claim if succeeds {
    every id, filed in old @objections {
      @objections.get(id) == filed
        and filed.state_in(old @reviews) is some(before)
        and filed.state_in(@reviews) == Objection {
          ..before,
          approved_on: before.approved_on else approval_by(entry, id),
          closure: before.closure else closure_by(entry, id),
        }
    }
  }

  // A quote sets just its own price, and an invoice marks just what it names.
  claim if succeeds {
    match entry {
      :quote(quote) => @ledger.is_after_quote(old @ledger, quote)
      :invoice(invoice) => @ledger.is_after_invoice(old @ledger, invoice)
      else => identical(@ledger, old @ledger)
    }
  }

  day = entry.date().day_number()
  if day < @today { fail Refusal.out_of_order(time.Date.from_day_number(@today)) }

  match actions.resolve(self, entry) {
    :quote(quote) => @ledger.add_quote(quote)
    :invoice(invoice) => @ledger.add_invoice(invoice)
    :event(at, event) => {
      prove every other, deliverable in @contract.deliverables {
        (@subject_of(entry) == deliverable.id) == (other == at)
      }

      prove if entry is :fix(closing) and event is :closure(fixed, _, _) {
        every position, part in @contract.deliverables[at].parts {
          (@objections.get(closing.objection)?.entry.part == part.id) == (position == fixed)
        }
      }

      prove if entry is :objection(objection) and objection.criterion is not none {
        event is :objection(_, :agreed_criterion)
      }

      @reviews[at].record(day, event) catch refusal {
        fail explain(refusal, @contract.deliverables[at])
      }

      // This keeps the proof within the ordinary search.
      prove every position, part in @reviews[at].parts {
        (old self).leaves_part(entry, at, position, part)
      } by {
        cases event
      }

      if entry is :objection(objection) and event is :objection(part, _) {
        position = @reviews[at].parts[part].objections.size - 1
        prove every other, review in @reviews {
          every its_part in 0..review.parts.size {
            every place in 0..review.parts[its_part].objections.size {
              (other == at and its_part == part and place == position)
                or any _, filed in @objections { filed.is_at(other, its_part, place) }
            }
          }
        }

        @objections[objection.id] = Filed { entry: objection, deliverable: at, part, position }
      }
    }
  }

  @today = day
}

internal fn Project.state_of(self, filed: Filed) -> Objection {
  @reviews[filed.deliverable].parts[filed.part].objections[filed.position]
}

internal fn Project.find_objection(self, id: Str) -> read Filed {
  @objections.get(id) else fail Refusal.unknown_objection(id)
}

// The rest of this file is for the claims above, and never runs.

// The objection's state in these reviews.
pub spec fn Filed.state_in(self, reviews: [Review]) -> Objection? {
  review = try reviews.get(@deliverable)
  part = try review.parts.get(@part)
  part.objections.get(@position)
}

internal spec fn Filed.is_at(self, deliverable: Int, part: Int, position: Int) -> Bool {
  @deliverable == deliverable and @part == part and @position == position
}

spec fn is_in_place(filed: Filed, contract: Contract, reviews: [Review]) -> Bool {
  contract.deliverables.get(filed.deliverable) is some(deliverable)
    and deliverable.id == filed.entry.deliverable
    and deliverable.parts.get(filed.part) is some(part)
    and part.id == filed.entry.part
    and filed.state_in(reviews) is some(objection)
    and objection.raised_on == filed.entry.date.day_number()
}

// The id of the deliverable whose review the entry is for.
internal spec fn Project.subject_of(self, entry: Entry) -> Text? {
  match entry {
    :delivery(delivery) => delivery.deliverable
    :sign_off(sign_off) => sign_off.deliverable
    :launch(launch) => launch.deliverable
    :objection(objection) => objection.deliverable
    :fix(closing) | :withdrawal(closing) => @objections.get(closing.objection)?.entry.deliverable
    :approval(approval) => @objections.get(approval.objection)?.entry.deliverable
    :quote(_) | :invoice(_) => none
  }
}

internal spec fn Project.is_open_and_unapproved(self, id: Id) -> Bool {
  @objections.get(id) is some(filed)
    and filed.state_in(@reviews) is some(objection)
    and objection.closure is none
    and objection.approved_on is none
}

// Whether the entry leaves the part at this position with these dates and this reason.
spec fn Project.leaves_part(self, entry: Entry, at: Int, position: Int, part: Part) -> Bool {
  require 0 <= at < @reviews.size and 0 <= position < @reviews[at].parts.size

  id = @contract.deliverables[at].parts[position].id
  was = @reviews[at].parts[position]
  day = entry.date().day_number()
  if @reviews[at].acceptance_by(was, day) is some(earlier) {
    return part.acceptance == earlier and part.delivered_on == was.delivered_on
  }

  is_handed_over = match entry {
    :delivery(delivery) => includes(delivery.parts, id)
    :fix(closing) =>
      @objections.get(closing.objection)?.entry.part == id and was.delivered_on is not none
    else => false
  }

  acceptance: Acceptance? = match entry {
    :sign_off(sign_off) if includes(sign_off.parts, id) => Acceptance { day, basis: :sign_off }
    :launch(launch)
      if includes(launch.parts, id)
        and launch.by is :client
        and @contract.live_use_is_acceptance => Acceptance { day, basis: :live_use }
    else => none
  }

  part.acceptance == acceptance
    and part.delivered_on == if is_handed_over { day } else { was.delivered_on }
}

// Whether the objection that was just filed has the right kind and round.
spec fn was_heard(filed: Filed, before: Project, after: Project) -> Bool {
  ground = ground_in(before.contract, filed.entry)
  filed.state_in(after.reviews) is some(objection)
    and before.reviews.get(filed.deliverable) is some(review)
    and review.parts.get(filed.part) is some(part)
    and review.hears_as(
      part,
      ground,
      filed.entry.date.day_number(),
      objection,
      after.reviews[filed.deliverable].schedule.rounds.size,
    )
}

// How the entry closes the objection with this id, if it does.
spec fn closure_by(entry: Entry, id: Text) -> Closure? {
  day = entry.date().day_number()
  match entry {
    :fix(closing) if closing.objection == id => Closure { day, outcome: :fixed }
    :withdrawal(closing) if closing.objection == id => Closure { day, outcome: :withdrawn }
    else => none
  }
}

// The day on which the entry approves the objection with this id, if it does.
spec fn approval_by(entry: Entry, id: Text) -> Day? {
  if entry is :approval(approval) and approval.objection == id {
    approval.date.day_number()
  } else {
    none
  }
}

// The review date that the entry names for this deliverable, if it does.
spec fn review_by_in(entry: Entry, deliverable: Id) -> Day? {
  :delivery(delivery) = entry else return none
  if delivery.deliverable == deliverable { delivery.review_by?.day_number() } else { none }
}

// Whether the client has been given until this day, or longer.
spec fn has_review_by_at_least(review: Review, day: Day) -> Bool {
  review.review_by is some(review_by) and day <= review_by
}

spec fn uses_no_round(before: [Review], after: [Review]) -> Bool {
  after.size == before.size
    and every at, review in after { review.schedule.rounds == before[at].schedule.rounds }
}

spec fn cites_agreed_criterion(contract: Contract, objection: log.Objection) -> Bool {
  objection.criterion is some(criterion) and every deliverable in contract.deliverables {
    every part in deliverable.parts {
      if deliverable.id == objection.deliverable and part.id == objection.part {
        part.criteria.has(criterion)
      }
    }
  }
}

internal spec fn ground_in(contract: Contract, objection: log.Objection) -> Ground {
  if cites_agreed_criterion(contract, objection) { :agreed_criterion } else { :wish }
}

// An entry that lists no parts is about them all.
internal spec fn includes(ids: log.PartIds?, id: Id) -> Bool {
  if ids is some(listed) { listed.has(id) } else { true }
}
