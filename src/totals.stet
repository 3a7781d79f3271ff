// What's ready to invoice and what's been invoiced, for the status.
import time { Date }
import ./billing { is_due }
import ./calendar { Day }
import ./contract { Amount, Money }
import ./extras { ExtraStatus, shows_extras }
import ./log { Item }
import ./milestones { MilestoneStatus, is_due_as_shown, shows_charge }
import ./project { Project }

// Each sums milestones and extras, and nothing is in both.
pub data Totals { ready_to_invoice: Money, invoiced: Money }

// The amounts in one of the totals add up to more than Money can hold.
pub data TotalTooLarge {}

internal fn totals_of(milestones: [MilestoneStatus], quoted: [ExtraStatus]) -> Totals {
  spec ready = cents_shown_ready(milestones, quoted)
  spec invoiced = cents_shown_invoiced(milestones, quoted)
  claim fails == (max(ready, invoiced) > Int.max_value())
  claim if succeeds {
    result.ready_to_invoice.units == ready and result.invoiced.units == invoiced
  }

  var totals = Totals { ready_to_invoice: 0, invoiced: 0 }
  for milestone in milestones {
    totals.add(milestone.amount, milestone.invoiceable_from, milestone.invoiced_on)
  }

  for extra in quoted {
    totals.add(extra.amount, extra.invoiceable_from, extra.invoiced_on)
  }

  totals
}

fn Totals.add(edit self, amount: Amount, invoiceable_from: Date?, invoiced_on: Date?) {
  if invoiced_on is not none {
    @invoiced = @invoiced.checked_add(amount) else fail TotalTooLarge {}
  } else if invoiceable_from is not none {
    @ready_to_invoice = @ready_to_invoice.checked_add(amount) else fail TotalTooLarge {}
  }
}

// The rest of this file is for the claims above, and never runs.

spec fn cents_if(counts: Bool, amount: Amount) -> Int {
  if counts { amount.units } else { 0 }
}

spec fn is_ready(project: Project, item: Item, day: Day) -> Bool {
  is_due(project, item, day) and not project.ledger.charges.has(item)
}

internal spec fn cents_ready(project: Project, day: Day) -> Int {
  project.contract.milestones.sum(
    it => cents_if(is_ready(project, :milestone(it.id), day), it.amount)
  )
    + project.ledger.quotes.values()
      .sum(it => cents_if(is_ready(project, :extra(it.objection), day), it.amount))
}

internal spec fn cents_invoiced(project: Project) -> Int {
  charges = project.ledger.charges
  project.contract.milestones.sum(it => cents_if(charges.has(:milestone(it.id)), it.amount))
    + project.ledger.quotes.values()
      .sum(it => cents_if(charges.has(:extra(it.objection)), it.amount))
}

spec fn cents_shown_ready(milestones: [MilestoneStatus], quoted: [ExtraStatus]) -> Int {
  milestones.sum(
    it => cents_if(it.invoiceable_from is not none and it.invoiced_on is none, it.amount)
  )
    + quoted.sum(
      it => cents_if(it.invoiceable_from is not none and it.invoiced_on is none, it.amount)
    )
}

spec fn cents_shown_invoiced(milestones: [MilestoneStatus], quoted: [ExtraStatus]) -> Int {
  milestones.sum(it => cents_if(it.invoiced_on is not none, it.amount))
    + quoted.sum(it => cents_if(it.invoiced_on is not none, it.amount))
}

internal proof fn totals_match(
  milestones: [MilestoneStatus],
  quoted: [ExtraStatus],
  project: Project,
  day: Day,
) {
  require project.today <= day, shows_extras(quoted, project, day)
  require milestones.size == project.contract.milestones.size
  require every at, shown in milestones {
    agreed = project.contract.milestones[at]
    shown.id == agreed.id
      and shown.amount == agreed.amount
      and shows_charge(shown, project.ledger)
      and is_due_as_shown(shown, project, day)
  }

  claim cents_shown_ready(milestones, quoted) == cents_ready(project, day)
  claim cents_shown_invoiced(milestones, quoted) == cents_invoiced(project)

  agreed = project.contract.milestones
  quotes = project.ledger.quotes.values()
  charges = project.ledger.charges

  // The first total is of what's ready to invoice.
  sums_match(
    milestones,
    agreed,
    it => cents_if(it.invoiceable_from is not none and it.invoiced_on is none, it.amount),
    it => cents_if(is_ready(project, :milestone(it.id), day), it.amount),
  )
  sums_match(
    quoted,
    quotes,
    it => cents_if(it.invoiceable_from is not none and it.invoiced_on is none, it.amount),
    it => cents_if(is_ready(project, :extra(it.objection), day), it.amount),
  )

  // The second total is of what's been invoiced.
  sums_match(
    milestones,
    agreed,
    it => cents_if(it.invoiced_on is not none, it.amount),
    it => cents_if(charges.has(:milestone(it.id)), it.amount),
  )

  // As with the first total, the extras add up like the milestones.
  sums_match(
    quoted,
    quotes,
    it => cents_if(it.invoiced_on is not none, it.amount),
    it => cents_if(charges.has(:extra(it.objection)), it.amount),
  )
}

proof fn sums_match<A: Exact, B: Exact>(left: [A], right: [B], f: fn(A) -> Int, g: fn(B) -> Int) {
  require left.size == right.size, every at in 0..left.size { f(left[at]) == g(right[at]) }
  claim left.sum(f) == right.sum(g)

  if left.size > 0 {
    sums_match(left[..left.size - 1], right[..right.size - 1], f, g)
  }
}
