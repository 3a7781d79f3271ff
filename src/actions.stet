// Works out what an entry does to a project, and changes nothing itself. A review knows its parts
// and objections by position, so this is where the log's names are looked up.
import ./billing { allows_invoice, allows_quote }
import ./calendar { Day }
import ./contract { Contract, Deliverable, Id }
import ./criteria
import ./log { Delivery, Entry, Invoice, Objection, PartIds, Quote }
import ./part { Outcome }
import ./project { Project, ground_in, includes }
import ./refusal { Refusal }
import ./review { Event }

// An event is for one deliverable's review, and a quote or an invoice is for the ledger.
internal type Action =
  | event(deliverable: Size, event: Event)
  | quote(read Quote)
  | invoice(read Invoice)

// Fails if the entry is bad, apart from what only its review can tell.
internal fn resolve(project: Project, entry: Entry) -> Action {
  proved require entry.date().day_number() >= project.today
  claim if succeeds { means(project, entry, result) } else { not allows(project, entry) }
  claim if succeeds {
    allows(project, entry) == match result {
      :event(at, event) => project.reviews[at].allows(entry.date().day_number(), event)
      :quote(_) | :invoice(_) => true
    }
  }

  match entry {
    :delivery(delivery) => {
      (at, parts) = find_parts(project.contract, delivery.deliverable, delivery.parts)
      :event(at, :delivery(parts, delivery.review_by?.day_number()))
    }
    :sign_off(sign_off) => {
      (at, parts) = find_parts(project.contract, sign_off.deliverable, sign_off.parts)
      :event(at, :sign_off(parts))
    }
    :launch(launch) => {
      (at, parts) = find_parts(project.contract, launch.deliverable, launch.parts)
      :event(at, :launch(parts, launch.by))
    }
    :objection(objection) => resolve_objection(project, objection)
    :fix(closing) => resolve_closing(project, closing.objection, :fixed)
    :withdrawal(closing) => resolve_closing(project, closing.objection, :withdrawn)
    :approval(approval) => resolve_approval(project, approval.objection)
    :quote(quote) => {
      billing.check_quote(project, quote)
      :quote(quote)
    }
    :invoice(invoice) => {
      billing.check_invoice(project, invoice)
      :invoice(invoice)
    }
  }
}

// Only an objection with no criterion is a wish. Any text but one of the part's own ids is refused,
// since a guess at what it means could make the client pay for a defect.
fn resolve_objection(project: Project, objection: Objection) -> Action {
  if project.objections.has(objection.id) { fail Refusal.repeated_objection(objection.id) }
  at = find_deliverable(project.contract, objection.deliverable)
  deliverable = project.contract.deliverables[at]
  position = find_part(deliverable, objection.part)
  cited = objection.criterion else return :event(at, :objection(position, :wish))

  part = deliverable.parts[position]
  if not part.criteria.has(cited) {
    fail criteria.refusal_for(cited, part, deliverable, project.contract)
  }

  :event(at, :objection(position, :agreed_criterion))
}

fn resolve_closing(project: Project, id: Str, outcome: Outcome) -> Action {
  filed = project.find_objection(id)
  :event(filed.deliverable, :closure(filed.part, filed.position, outcome))
}

fn resolve_approval(project: Project, id: Id) -> Action {
  filed = project.find_objection(id)
  if not project.ledger.quotes.has(id) { fail Refusal.not_quoted(id) }
  :event(filed.deliverable, :approval(filed.part, filed.position))
}

fn find_deliverable(contract: Contract, id: Str) -> Size {
  contract.deliverables.find_where(deliverable => deliverable.id == id)
    else fail Refusal.unknown_deliverable(id)
}

fn find_part(deliverable: Deliverable, id: Str) -> Size {
  deliverable.parts.find_where(part => part.id == id)
    else fail Refusal.unknown_part(deliverable.id, id)
}

fn find_parts(contract: Contract, deliverable_id: Str, part_ids: PartIds?) -> (Size, Set<Size>) {
  proved require contract.is_sound()
  claim if succeeds {
    contract.deliverables.get(result.0) is some(found)
      and found.id == deliverable_id
      and has_parts(found, part_ids)
      and are_named(found, part_ids, result.1)
  } else {
    not contract.deliverables.any(
      known => known.id == deliverable_id and has_parts(known, part_ids)
    )
  }

  at = find_deliverable(contract, deliverable_id)
  deliverable = contract.deliverables[at]
  var parts = Set<Size>()
  match part_ids {
    some(ids) => for done, id in ids {
      invariant every position, part in deliverable.parts {
        parts.has(position) == ids[..done].has(part.id)
      }

      parts.add(find_part(deliverable, id))
    }
    none => for part in 0..deliverable.parts.size { parts.add(part) }
  }

  (at, parts)
}

// The rest of this file is for the claims above, and never runs.

// Whether the entry can be recorded next.
internal spec fn allows(project: Project, entry: Entry) -> Bool {
  day = entry.date().day_number()
  day >= project.today and match entry {
    :delivery(delivery) => allows_delivery(project, delivery, day)
    :sign_off(sign_off) =>
      allows_sign_off_or_launch(project, sign_off.deliverable, sign_off.parts, day)
    :launch(launch) => allows_sign_off_or_launch(project, launch.deliverable, launch.parts, day)
    :objection(objection) => allows_objection(project, objection, day)
    :fix(closing) | :withdrawal(closing) => project.objections.get(closing.objection) is some(filed)
      and has_room(project, filed.deliverable, day)
      and filed.state_in(project.reviews)?.closure is none
    :approval(approval) => project.objections.get(approval.objection) is some(filed)
      and has_room(project, filed.deliverable, day)
      and project.ledger.quotes.has(approval.objection)
      and project.is_open_and_unapproved(approval.objection)
    :quote(quote) => allows_quote(project, quote)
    :invoice(invoice) => allows_invoice(project, invoice)
  }
}

spec fn allows_delivery(project: Project, delivery: Delivery, day: Day) -> Bool {
  any at, deliverable in project.contract.deliverables {
    deliverable.id == delivery.deliverable
      and has_room(project, at, day)
      and has_parts(deliverable, delivery.parts)
      and allows_review_by(project, at, delivery)
  }
}

spec fn allows_sign_off_or_launch(project: Project, id: Id, parts: PartIds?, day: Day) -> Bool {
  any at, deliverable in project.contract.deliverables {
    deliverable.id == id
      and has_room(project, at, day)
      and has_parts(deliverable, parts)
      and are_delivered(project, at, parts)
  }
}

spec fn allows_objection(project: Project, objection: Objection, day: Day) -> Bool {
  not project.objections.has(objection.id)
    and any at, deliverable in project.contract.deliverables {
      deliverable.id == objection.deliverable
        and has_room(project, at, day)
        and has_part_and_criterion(deliverable, objection)
    }
}

// Whether this deliverable's review period, if it began on this day, would end by the year 9999.
spec fn has_room(project: Project, at: Int, day: Day) -> Bool {
  project.reviews.get(at) is some(review)
    and review.terms.calendar.has_room(day, review.terms.review_days)
}

spec fn has_parts(deliverable: Deliverable, ids: PartIds?) -> Bool {
  listed = ids else return true
  every id in listed { deliverable.parts.any(part => part.id == id) }
}

spec fn has_part_and_criterion(deliverable: Deliverable, objection: Objection) -> Bool {
  any part in deliverable.parts {
    part.id == objection.part and if objection.criterion is some(cited) { part.criteria.has(cited) }
  }
}

spec fn are_delivered(project: Project, at: Int, ids: PartIds?) -> Bool {
  review = project.reviews.get(at) else return false
  every position, part in review.parts {
    if includes(ids, project.contract.deliverables[at].parts[position].id) {
      part.delivered_on is not none
    }
  }
}

// Whether the delivery names no review date, or one that it may.
spec fn allows_review_by(project: Project, at: Int, delivery: Delivery) -> Bool {
  review_by = delivery.review_by?.day_number() else return true
  review = project.reviews.get(at) else return false
  agreed = project.contract.deliverables[at].parts
  day = delivery.date.day_number()
  review_by > day
    and (if review.review_by is some(current) { review_by >= current })
    and (any position, part in review.parts {
      includes(delivery.parts, agreed[position].id) and review.acceptance_by(part, day) is none
    })
    and every position, part in review.parts {
      (includes(delivery.parts, agreed[position].id) or part.delivered_on is not none)
        and not part.has_fixes_owed()
    }
}

// Whether the action does just what the entry says.
spec fn means(project: Project, entry: Entry, action: Action) -> Bool {
  match action {
    :quote(quote) => entry is :quote(logged) and logged == quote
    :invoice(invoice) => entry is :invoice(logged) and logged == invoice
    :event(at, event) => project.contract.deliverables.get(at) is some(deliverable)
      and project.subject_of(entry) == deliverable.id
      and is_logged_as(project, at, event, entry)
  }
}

// Whether the event says by positions in this deliverable just what the entry says by names.
spec fn is_logged_as(project: Project, at: Int, event: Event, entry: Entry) -> Bool {
  deliverable = project.contract.deliverables.get(at) else return false
  match event {
    :delivery(parts, review_by) => entry is :delivery(delivery)
      and review_by == delivery.review_by?.day_number()
      and are_named(deliverable, delivery.parts, parts)
    :sign_off(parts) =>
      entry is :sign_off(sign_off) and are_named(deliverable, sign_off.parts, parts)
    :launch(parts, party) => entry is :launch(launch)
      and party == launch.by
      and are_named(deliverable, launch.parts, parts)
    :objection(part, ground) => entry is :objection(objection)
      and deliverable.parts.get(part)?.id == objection.part
      and ground == ground_in(project.contract, objection)
      and not project.objections.has(objection.id)
    :closure(part, position, outcome) => entry is :fix(closing) | :withdrawal(closing)
      and project.objections.get(closing.objection) is some(filed)
      and filed.is_at(at, part, position)
      and (outcome is :fixed) == (entry is :fix(_))
    :approval(part, position) => entry is :approval(approval)
      and project.objections.get(approval.objection) is some(filed)
      and filed.is_at(at, part, position)
  }
}

spec fn are_named(deliverable: Deliverable, ids: PartIds?, positions: Set<Size>) -> Bool {
  every at, part in deliverable.parts { positions.has(at) == includes(ids, part.id) }
}
