// Where each quoted objection stands, for the status.
import json { Json }
import time { Date }
import ./billing
import ./calendar { Day, date_of }
import ./contract { Amount, Id }
import ./log { Quote }
import ./part { Objection }
import ./project { Project }

pub type ExtraState = quoted | approved | done | invoiceable | invoiced | not_charged

pub data ExtraStatus {
  id: Id,  // its objection's
  deliverable: Id,
  amount: Amount,
  quoted_on: Date,
  approved_on: Date?,
  state: ExtraState,
  invoiceable_from: Date?,
  invoice: Id?,
  invoiced_on: Date?,
}

pub ExtraStatus is Json { writes_null = true }

internal fn of(project: Project, day: Day) -> List<ExtraStatus> {
  proved require project.today <= day
  claim shows_extras(result, project, day)

  project.ledger.quotes.values().map(quote => extra_status(project, quote, day))
}

fn extra_status(project: Project, quote: Quote, day: Day) -> ExtraStatus {
  proved require project.today <= day and project.objections.has(quote.objection)
  claim shows_extra(result, quote, project, day)

  filed = project.objections.get(quote.objection) else panic("only an objection is quoted")
  objection = project.state_of(filed)
  invoiceable_from = billing.extra_invoiceable_from(project, filed, day)
  charge = project.ledger.charges.get(:extra(quote.objection))
  state: ExtraState = if charge is not none {
    :invoiced
  } else if invoiceable_from is not none {
    :invoiceable
  } else {
    progress_of(objection)
  }

  ExtraStatus {
    id: quote.objection,
    deliverable: filed.entry.deliverable,
    amount: quote.amount,
    quoted_on: quote.date,
    approved_on: date_of(objection.approved_on),
    state,
    invoiceable_from: date_of(invoiceable_from),
    invoice: charge?.invoice,
    invoiced_on: charge?.date,
  }
}

// The state of an extra that can't be invoiced.
fn progress_of(objection: Objection) -> ExtraState {
  match (objection.approved_on, objection.closure?.outcome) {
    (none, none) => :quoted
    (some(_), none) => :approved
    (some(_), some(:fixed)) => :done
    (none, some(:fixed)) | (_, some(:withdrawn)) => :not_charged
  }
}

// The rest of this file is for the claims above, and never runs.

internal spec fn shows_extras(shown: [ExtraStatus], project: Project, day: Day) -> Bool {
  quotes = project.ledger.quotes.values()
  shown.size == quotes.size
    and every at, extra in shown { shows_extra(extra, quotes[at], project, day) }
}

internal spec fn shows_extra(shown: ExtraStatus, quote: Quote, project: Project, day: Day) -> Bool {
  filed = project.objections.get(quote.objection) else return false
  objection = filed.state_in(project.reviews) else return false
  review = project.reviews[filed.deliverable]
  charge = project.ledger.charges.get(:extra(quote.objection))
  shown.id == quote.objection
    and shown.deliverable == filed.entry.deliverable
    and shown.amount == quote.amount
    and shown.quoted_on == quote.date
    and shown.approved_on?.day_number() == objection.approved_on
    and shown.invoice == charge?.invoice
    and shown.invoiced_on == charge?.date
    and shows_state(shown, objection, review.acceptance_by(review.parts[filed.part], day)?.day)
}

spec fn shows_state(shown: ExtraStatus, objection: Objection, accepted_on: Day?) -> Bool {
  state = (shown.state, shown.invoiceable_from, shown.invoiced_on)
  is_approved = objection.approved_on is not none
  closure = objection.closure else {
    return if is_approved {
      state is (:approved, none, none)
    } else {
      state is (:quoted, none, none)
    }
  }

  if closure.outcome is :withdrawn or not is_approved { return state is (:not_charged, none, none) }
  accepted = accepted_on else return state is (:done, none, none)
  from = max(closure.day, accepted)
  shown.invoiceable_from?.day_number() == from and match shown.invoiced_on {
    some(sent) => shown.state is :invoiced and from <= sent.day_number()
    none => shown.state is :invoiceable
  }
}
