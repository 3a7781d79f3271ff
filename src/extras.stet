// Where each quoted objection stands, for the status.
import json { Json }
import time { Date }
import ./billing
import ./calendar { Day, date_of, is_before, is_by }
import ./contract { Amount, Id }
import ./deliverables {
  DeliverableStatus, ObjectionStatus, PartStatus, Rounds, shows_objection, shows_objections,
  shows_part, shows_review,
}
import ./log { Quote }
import ./part { Objection }
import ./project { Project }

pub type ExtraState = quoted | approved | done | invoiceable | invoiced | not_charged

pub data ExtraStatus {
  id: Id,  // its objection's
  deliverable: Id,
  amount: Amount,
  quoted_on: Date,
  approved_on: Date?,
  state: ExtraState,
  invoiceable_from: Date?,
  invoice: Id?,
  invoiced_on: Date?,
}

pub ExtraStatus is Json { writes_null = true }

internal fn of(project: Project, day: Day) -> List<ExtraStatus> {
  proved require project.today <= day
  claim shows_extras(result, project, day)

  project.ledger.quotes.values().map(quote => extra_status(project, quote, day))
}

fn extra_status(project: Project, quote: Quote, day: Day) -> ExtraStatus {
  proved require project.today <= day and project.objections.has(quote.objection)
  claim shows_extra(result, quote, project, day)

  filed = project.objections.get(quote.objection) else panic("only an objection is quoted")
  objection = project.state_of(filed)
  invoiceable_from = billing.extra_invoiceable_from(project, filed, day)
  charge = project.ledger.charges.get(:extra(quote.objection))
  state: ExtraState = if charge is not none {
    :invoiced
  } else if invoiceable_from is not none {
    :invoiceable
  } else {
    progress_of(objection)
  }

  ExtraStatus {
    id: quote.objection,
    deliverable: filed.entry.deliverable,
    amount: quote.amount,
    quoted_on: quote.date,
    approved_on: date_of(objection.approved_on),
    state,
    invoiceable_from: date_of(invoiceable_from),
    invoice: charge?.invoice,
    invoiced_on: charge?.date,
  }
}

// The state of an extra that can't be invoiced.
fn progress_of(objection: Objection) -> ExtraState {
  match (objection.approved_on, objection.closure?.outcome) {
    (none, none) => :quoted
    (some(_), none) => :approved
    (some(_), some(:fixed)) => :done
    (none, some(:fixed)) | (_, some(:withdrawn)) => :not_charged
  }
}

// The rest of this file is for the claims above, and never runs.

internal spec fn shows_extras(shown: [ExtraStatus], project: Project, day: Day) -> Bool {
  quotes = project.ledger.quotes.values()
  shown.size == quotes.size
    and every at, extra in shown { shows_extra(extra, quotes[at], project, day) }
}

spec fn shows_extra(shown: ExtraStatus, quote: Quote, project: Project, day: Day) -> Bool {
  filed = project.objections.get(quote.objection) else return false
  objection = filed.state_in(project.reviews) else return false
  review = project.reviews[filed.deliverable]
  charge = project.ledger.charges.get(:extra(quote.objection))
  shown.id == quote.objection
    and shown.deliverable == filed.entry.deliverable
    and shown.amount == quote.amount
    and shown.quoted_on == quote.date
    and shown.approved_on?.day_number() == objection.approved_on
    and shown.invoice == charge?.invoice
    and shown.invoiced_on == charge?.date
    and shows_state(shown, objection, review.acceptance_by(review.parts[filed.part], day)?.day)
}

spec fn shows_state(shown: ExtraStatus, objection: Objection, accepted_on: Day?) -> Bool {
  state = (shown.state, shown.invoiceable_from, shown.invoiced_on)
  is_approved = objection.approved_on is not none
  closure = objection.closure else {
    return if is_approved {
      state is (:approved, none, none)
    } else {
      state is (:quoted, none, none)
    }
  }

  if closure.outcome is :withdrawn or not is_approved { return state is (:not_charged, none, none) }
  accepted = accepted_on else return state is (:done, none, none)
  from = max(closure.day, accepted)
  shown.invoiceable_from?.day_number() == from and match shown.invoiced_on {
    some(sent) => shown.state is :invoiced and from <= sent.day_number()
    none => shown.state is :invoiceable
  }
}

// This reads only what the client can see, and so shares no rule with the code.
internal spec fn is_fair_about_extra(extra: ExtraStatus, shown: DeliverableStatus) -> Bool {
  any objection in shown.objections {
    objection.id == extra.id
      and is_beyond_contract(objection, shown.rounds)
      and is_charged_when_due(extra, objection, shown.parts)
      and is_waited_for(extra, objection, shown)
  }
}

spec fn is_beyond_contract(objection: ObjectionStatus, rounds: Rounds) -> Bool {
  objection.kind is not :defect | :change_request
    and objection.criterion is none
    and if objection.round is some(round) { round > rounds.included }
}

spec fn is_charged_when_due(
  extra: ExtraStatus,
  objection: ObjectionStatus,
  parts: [PartStatus],
) -> Bool {
  from = extra.invoiceable_from?.day_number() else return extra.invoiced_on is none
  extra.approved_on is not none
    and objection.outcome == :fixed
    and is_by(objection.closed_on, from)
    and (any part in parts { part.id == objection.part and is_by(part.accepted_on, from) })
    and if extra.invoiced_on is some(sent) { from <= sent.day_number() }
}

// Whether an approved extra is the agency's turn, and silence accepted nothing while it was open.
spec fn is_waited_for(
  extra: ExtraStatus,
  objection: ObjectionStatus,
  shown: DeliverableStatus,
) -> Bool {
  (if extra.state is :approved { shown.turn == :agency and shown.review_ends_on is none })
    and every part in shown.parts {
      if part.accepted_by == :silence and is_before(extra.approved_on, part.accepted_on) {
        is_before(objection.closed_on, part.accepted_on)
      }
    }
}

internal proof fn extra_is_fair(
  extra: ExtraStatus,
  shown: DeliverableStatus,
  project: Project,
  at: Size,
  day: Day,
) {
  require shows_review(shown, project, at, day), shown.id == project.contract.deliverables[at].id
  require shows_objections(shown.objections, shown.id, project), shown.id == extra.deliverable
  require project.ledger.quotes.get(extra.id) is some(quote)
    and shows_extra(extra, quote, project, day)
  claim is_fair_about_extra(extra, shown)

  filed = project.objections[extra.id]
  review = project.reviews[at]
  prove filed.deliverable == at
  own = project.objections.values().filter(it => it.entry.deliverable == shown.id)
  objection = shown.objections[own.find(filed) else 0]
  prove shows_objection(objection, filed, project)
  prove shows_part(shown.parts[filed.part], review.parts[filed.part], review, day)
  prove is_beyond_contract(objection, shown.rounds)
  prove is_waited_for(extra, objection, shown)
}
