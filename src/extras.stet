// Where each quoted objection stands, for the status.
import json { Json }
import time { Date }
import ./contract { Amount, Id }
import ./log { Quote }
import ./project { Project }

pub type ExtraState = quoted | not_charged

pub data ExtraStatus {
  id: Id,  // its objection's
  deliverable: Id,
  amount: Amount,
  quoted_on: Date,
  state: ExtraState,
}

pub ExtraStatus is Json { writes_null = true }

internal fn of(project: Project) -> List<ExtraStatus> {
  project.ledger.quotes.values().map(quote => extra_status(project, quote))
}

fn extra_status(project: Project, quote: Quote) -> ExtraStatus {
  filed = project.objections.get(quote.objection) else panic("only an objection is quoted")
  objection = project.state_of(filed)
  ExtraStatus {
    id: quote.objection,
    deliverable: filed.entry.deliverable,
    amount: quote.amount,
    quoted_on: quote.date,
    state: if objection.closure is none { :quoted } else { :not_charged },
  }
}
