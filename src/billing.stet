// What can be quoted, when work can be invoiced, and the ledger of what has been.
import time { Date }
import ./calendar { Day }
import ./contract { Id, Milestone, are_distinct }
import ./log { Invoice, Item, Quote }
import ./part { Part }
import ./project { Filed, Project }
import ./refusal { Refusal }
import ./review { Review }

// `waiting_for` has the deliverables that aren't accepted yet, in the contract's order.
internal data Progress { waiting_for: List<Id>, invoiceable_from: Day? }

// A milestone can be invoiced from the day that the last of its deliverables is accepted.
internal fn milestone_progress(project: Project, milestone: Milestone, day: Day) -> Progress {
  proved require project.contract.milestones.has(milestone)
  claim result.waiting_for == unaccepted_among(project, milestone, day, project.reviews.size)
  claim is_last_acceptance(result.invoiceable_from, project, milestone, day)

  prove any at in 0..project.reviews.size { pays_for(project, milestone, at) }

  var waiting_for = List<Id>(), latest: Day? = none
  for at, deliverable in project.contract.deliverables {
    invariant waiting_for == unaccepted_among(project, milestone, day, at)
    invariant waiting_for.is_empty() == every done in 0..at {
      if pays_for(project, milestone, done) { project.reviews[done].accepted_on(day) is not none }
    }

    invariant if latest is some(last) {
      any done in 0..at {
        pays_for(project, milestone, done) and project.reviews[done].accepted_on(day) == last
      }
    }

    invariant every done in 0..at {
      if pays_for(project, milestone, done)
          and project.reviews[done].accepted_on(day) is some(accepted) {
        latest is some(last) and accepted <= last
      }
    }

    if not milestone.deliverables.has(deliverable.id) { continue }
    match project.reviews[at].accepted_on(day) {
      some(accepted) => latest = max(latest else accepted, accepted)
      none => waiting_for.push(deliverable.id)
    }
  }

  Progress { invoiceable_from: if waiting_for.is_empty() { latest } else { none }, waiting_for }
}

// An approved extra can be invoiced from the later of its fix and its own part's acceptance.
internal fn extra_invoiceable_from(project: Project, filed: Filed, day: Day) -> Day? {
  objection = project.state_of(filed)
  closure = try objection.closure
  if objection.approved_on is none or closure.outcome is :withdrawn { return none }
  max(closure.day, try project.reviews[filed.deliverable].part_accepted_on(filed.part, day))
}

// Only an open objection that the contract doesn't cover can be quoted, until it's approved.
internal fn check_quote(project: Project, quote: Quote) {
  proved require quote.date.day_number() >= project.today
  claim succeeds == allows_quote(project, quote)

  id = quote.objection
  filed = project.find_objection(id)
  if filed.entry.criterion is some(cited) { fail Refusal.covered_by_criterion(id, cited) }

  objection = project.state_of(filed)
  if objection.kind is :change_request { fail Refusal.covered_by_round(id) }
  if objection.closure is not none { fail Refusal.already_closed }
  if objection.approved_on is not none { fail Refusal.already_approved }
}

internal fn check_invoice(project: Project, invoice: Invoice) {
  proved require invoice.date.day_number() >= project.today
  claim succeeds == allows_invoice(project, invoice)

  items = invoice.items()
  if project.ledger.invoice_ids.has(invoice.id) { fail Refusal.repeated_invoice(invoice.id) }
  if items.is_empty() { fail Refusal.empty_invoice(invoice.id) }

  day = invoice.date.day_number()
  var seen = Set<Item>()
  for at, item in items {
    invariant every other: Item {
      seen.has(other) == any earlier in 0..at { items[earlier] == other }
    }

    invariant every later in 0..at {
      every earlier in 0..later { items[earlier] != items[later] }
    }

    // This keeps the proof within the ordinary search.
    invariant every done in 0..at {
      not project.ledger.charges.has(items[done]) and is_due(project, items[done], day)
    }

    if seen.has(item) { fail Refusal.repeated_item(item) }
    check_item(project, item, day)
    seen.add(item)
  }
}

// Fails unless the item can go on an invoice of this day.
fn check_item(project: Project, item: Item, day: Day) {
  proved require day >= project.today
  claim succeeds == (not project.ledger.charges.has(item) and is_due(project, item, day))

  if project.ledger.charges.get(item) is some(charge) {
    fail Refusal.already_invoiced(item, charge.invoice)
  }

  invoiceable_from = match item {
    :milestone(id) => {
      milestone = project.contract.milestones.first_where(known => known.id == id)
        else fail Refusal.unknown_item(item)
      milestone_progress(project, milestone, day).invoiceable_from
    }
    :extra(id) => {
      if not project.ledger.quotes.has(id) { fail Refusal.unknown_item(item) }
      extra_invoiceable_from(project, project.find_objection(id), day)
    }
  }

  if invoiceable_from is none { fail Refusal.not_invoiceable(item) }
}

// The invoice that an item is on.
internal data Charge { invoice: Id, date: Date }

internal type Ledger {
  // Each extra's latest quote, by its objection's id, in the order of their first quotes.
  internal readonly quotes: Map<Id, Quote> = Map(),
  internal readonly invoice_ids: Set<Id> = Set(),
  internal readonly charges: Map<Item, Charge> = Map(),
}

internal fn Ledger.new() -> Ledger { Ledger {} }

internal fn Ledger.add_quote(edit self, quote: Quote) {
  claim @is_after_quote(old self, quote)

  @quotes[quote.objection] = quote
}

internal fn Ledger.add_invoice(edit self, invoice: Invoice) {
  claim @is_after_invoice(old self, invoice)

  @invoice_ids.add(invoice.id)
  items = invoice.items()
  charge = Charge { invoice: invoice.id, date: invoice.date }
  for at, item in items {
    invariant every other: Item {
      @charges.get(other) == if items[..at].has(other) { charge } else { (old @charges).get(other) }
    }

    @charges[item] = charge
  }
}

// The rest of this file is for the claims above, and never runs.

internal spec fn Ledger.is_after_quote(self, before: Ledger, quote: Quote) -> Bool {
  identical(@invoice_ids, before.invoice_ids)
    and identical(@charges, before.charges)
    and every id: Id {
      @quotes.get(id) == if id == quote.objection { quote } else { before.quotes.get(id) }
    }
}

internal spec fn Ledger.is_after_invoice(self, before: Ledger, invoice: Invoice) -> Bool {
  charge = Charge { invoice: invoice.id, date: invoice.date }
  identical(@quotes, before.quotes)
    and (every id: Id {
      @invoice_ids.has(id) == (id == invoice.id or before.invoice_ids.has(id))
    })
    and every item: Item {
      @charges.get(item) == if invoice.names(item) { charge } else { before.charges.get(item) }
    }
}

// Whether the objection is for work that the contract doesn't already cover.
internal spec fn is_chargeable(project: Project, filed: Filed) -> Bool {
  filed.state_in(project.reviews) is some(objection)
    and objection.kind is :extra_request | :before_delivery | :after_acceptance
    and filed.entry.criterion is none
}

internal spec fn allows_quote(project: Project, quote: Quote) -> Bool {
  quote.date.day_number() >= project.today
    and project.objections.get(quote.objection) is some(filed)
    and is_chargeable(project, filed)
    and project.is_open_and_unapproved(quote.objection)
}

internal spec fn allows_invoice(project: Project, invoice: Invoice) -> Bool {
  day = invoice.date.day_number()
  day >= project.today
    and not project.ledger.invoice_ids.has(invoice.id)
    and invoice.milestones.size + invoice.extras.size > 0
    and are_distinct(invoice.milestones)
    and are_distinct(invoice.extras)
    and every item: Item {
      if invoice.names(item) {
        not project.ledger.charges.has(item) and is_due(project, item, day)
      }
    }
}

// Whether the item exists, and its work was done and accepted by this day.
internal spec fn is_due(project: Project, item: Item, day: Day) -> Bool {
  match item {
    :milestone(id) => any milestone in project.contract.milestones {
      milestone.id == id and every at, review in project.reviews {
        if milestone.deliverables.has(project.contract.deliverables[at].id) {
          every part in review.parts { was_accepted_by(review, part, day) }
        }
      }
    }
    :extra(id) => project.objections.get(id) is some(filed)
      and filed.state_in(project.reviews) is some(objection)
      and objection.approved_on is not none
      and objection.closure is some(closure)
      and closure.outcome is :fixed
      and closure.day <= day
      and was_accepted_by(
        project.reviews[filed.deliverable],
        project.reviews[filed.deliverable].parts[filed.part],
        day,
      )
  }
}

internal spec fn was_accepted_by(review: Review, part: Part, day: Day) -> Bool {
  review.acceptance_by(part, day) is some(acceptance) and acceptance.day <= day
}

// Whether the milestone pays for the deliverable at this position.
spec fn pays_for(project: Project, milestone: Milestone, at: Int) -> Bool {
  project.contract.deliverables.get(at) is some(deliverable)
    and milestone.deliverables.has(deliverable.id)
}

// The milestone's deliverables, among the contract's first `count`, that aren't accepted by this
// day.
internal spec fn unaccepted_among(
  project: Project,
  milestone: Milestone,
  day: Day,
  count: Int,
) -> [Id] {
  decreases max(count, 0)

  review = project.reviews.get(count - 1) else return []
  earlier = unaccepted_among(project, milestone, day, count - 1)
  if pays_for(project, milestone, count - 1) and review.accepted_on(day) is none {
    earlier + [project.contract.deliverables[count - 1].id]
  } else {
    earlier
  }
}

// Whether `from` is when the milestone's last deliverable was accepted, or none if any isn't yet.
internal spec fn is_last_acceptance(
  from: Day?,
  project: Project,
  milestone: Milestone,
  day: Day,
) -> Bool {
  match from {
    some(last) => (any at, review in project.reviews {
      pays_for(project, milestone, at) and review.accepted_on(day) == last
    })
      and every at, review in project.reviews {
        if pays_for(project, milestone, at) {
          review.accepted_on(day) is some(accepted) and accepted <= last
        }
      }
    none => any at, review in project.reviews {
      pays_for(project, milestone, at) and review.accepted_on(day) is none
    }
  }
}
