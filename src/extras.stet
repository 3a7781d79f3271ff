// Where each quoted objection stands, for the status.
import json { Json }
import time { Date }
import ./calendar { Day, date_of }
import ./contract { Amount, Id }
import ./log { Quote }
import ./part { Objection }
import ./project { Project }

pub type ExtraState = quoted | approved | done | invoiceable | invoiced | not_charged

pub data ExtraStatus {
  id: Id,  // its objection's
  deliverable: Id,
  amount: Amount,
  quoted_on: Date,
  approved_on: Date?,
  state: ExtraState,
  invoiceable_from: Date?,
  invoice: Id?,
  invoiced_on: Date?,
}

pub ExtraStatus is Json { writes_null = true }

internal fn of(project: Project, day: Day) -> List<ExtraStatus> {
  project.ledger.quotes.values().map(quote => extra_status(project, quote, day))
}

fn extra_status(project: Project, quote: Quote, day: Day) -> ExtraStatus {
  filed = project.objections.get(quote.objection) else panic("only an objection is quoted")
  objection = project.state_of(filed)
  invoiceable_from = project.extra_invoiceable_from(filed, day)
  charge = project.ledger.charges.get(:extra(quote.objection))
  state: ExtraState = if charge is not none {
    :invoiced
  } else if invoiceable_from is not none {
    :invoiceable
  } else {
    progress_of(objection)
  }

  ExtraStatus {
    id: quote.objection,
    deliverable: filed.entry.deliverable,
    amount: quote.amount,
    quoted_on: quote.date,
    approved_on: date_of(objection.approved_on),
    state,
    invoiceable_from: date_of(invoiceable_from),
    invoice: charge?.invoice,
    invoiced_on: charge?.date,
  }
}

// The state of an extra that can't be invoiced.
fn progress_of(objection: Objection) -> ExtraState {
  match (objection.approved_on, objection.closure?.outcome) {
    (none, none) => :quoted
    (some(_), none) => :approved
    (some(_), some(:fixed)) => :done
    (none, some(:fixed)) | (_, some(:withdrawn)) => :not_charged
  }
}
