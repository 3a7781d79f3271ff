// Where a project stands on one day: what's accepted, whose turn it is and what can be invoiced.
import json { Json }
import time { Date }
import ./billing { Ledger, is_due, was_accepted_by }
import ./calendar { Day, is_before, is_by }
import ./contract { Amount, Id, Milestone, Money }
import ./deliverables {
  DeliverableStatus, ObjectionStatus, PartStatus, Rounds, closes_as_shown, deliverable_status,
  has_open_objection, is_all_accepted, is_fair_about_silence, is_held_up, shows_acceptances,
  shows_objection, shows_objections, shows_open_round, shows_part, shows_review, silence_is_fair,
  waits_for,
}
import ./extras { ExtraStatus, shows_extra, shows_extras }
import ./log { Item, Quote }
import ./project { Project }
import ./review { Review }

pub data MilestoneStatus {
  id: Id,
  amount: Amount,
  invoiceable_from: Date?,
  waiting_for: List<Id>,  // its deliverables that aren't accepted yet
  invoice: Id?,
  invoiced_on: Date?,
}

// Each sums milestones and extras, and nothing is in both.
pub data Totals { ready_to_invoice: Money, invoiced: Money }

pub data Status {
  project: Text,
  date: Date,
  currency: Text,
  deliverables: List<DeliverableStatus>,
  milestones: List<MilestoneStatus>,
  extras: List<ExtraStatus>,
  totals: Totals,
}

// Every field is always written, so that a reader sees one shape.
pub Status is Json
pub MilestoneStatus is Json { writes_null = true }

// The status was asked for a day before the project's latest entry. Replay the log to that day.
pub data TooEarly { latest: Date }

// The status was asked for the day of an entry that the replay left out, or a later one.
pub data NotReplayed { earliest: Date }

NotReplayed is Shown {
  fn text(self) -> Text {
    "the replay left out an entry dated {@earliest}; replay further for this day's status"
  }
}

// The amounts in one of the totals add up to more than Money can hold.
pub data TotalTooLarge {}

// The day isn't over yet, so a review period that ends on it is still running.
pub fn of(project: Project, date: Date) -> Status {
  spec is_replayed = if project.first_left_out is some(first) { date < first } else { true }
  claim (fails NotReplayed) == not is_replayed
  claim (fails TooEarly) == (is_replayed and date.day_number() < project.today)
  claim if is_replayed and date.day_number() >= project.today {
    fails
      == (max(cents_ready(project, date.day_number()), cents_invoiced(project)) > Int.max_value())
  }

  claim if succeeds {
    result.deliverables.size == project.reviews.size
      and every at, deliverable in result.deliverables {
        deliverable.id == project.contract.deliverables[at].id
          and shows_acceptances(deliverable, project.reviews[at], date.day_number())
      }
  }

  // Each deliverable shows its own dates, reasons, turn, deadline and rounds.
  claim if succeeds {
    every at, deliverable in result.deliverables {
      shows_review(deliverable, project, at, date.day_number())
    }
  }

  // And its own objections, each once, with its kind, its round and how it was closed.
  claim if succeeds {
    every deliverable in result.deliverables {
      shows_objections(deliverable.objections, deliverable.id, project)
    }
  }

  // A round's last day is shown just while the client needs the warning.
  claim if succeeds {
    every at, deliverable in result.deliverables {
      shows_open_round(deliverable, project.reviews[at].schedule, date.day_number())
    }
  }

  // A change request joins that round up to the day that's shown, and never after it.
  claim if succeeds {
    every at, deliverable in result.deliverables {
      closes_as_shown(deliverable.rounds, project.reviews[at].schedule)
    }
  }

  // While a defect or a change request is open, it's the agency's turn and silence accepts nothing.
  claim if succeeds {
    every at, deliverable in result.deliverables {
      if has_open_objection(project.reviews[at]) { is_held_up(deliverable) }
    }
  }

  // The client is never told that silence accepted work while a valid objection was still open.
  claim if succeeds {
    every deliverable in result.deliverables {
      is_fair_about_silence(deliverable, project.contract)
    }
  }

  // Nor that silence accepted it by a date that they were given, or that they have less time.
  claim if succeeds {
    every at, deliverable in result.deliverables {
      if project.reviews[at].promised is some(given) { waits_for(deliverable, given) }
    }
  }

  // A milestone can be invoiced when all of its work is accepted, and never before.
  claim if succeeds {
    result.milestones.size == project.contract.milestones.size
      and every at, milestone in project.contract.milestones {
        (result.milestones[at].invoiceable_from is not none)
          == is_earned(milestone, result.deliverables)
      }
  }

  // It's for the agreed amount, from the day that the last of its work was accepted.
  claim if succeeds {
    every at, milestone in project.contract.milestones {
      shows_invoice(result.milestones[at], milestone, result.deliverables)
    }
  }

  // It shows the invoice that it's on, which is never dated before that day.
  claim if succeeds {
    every milestone in result.milestones {
      shows_charge(milestone, project.ledger)
        and if milestone.invoiced_on is some(sent) {
          is_by(milestone.invoiceable_from, sent.day_number())
        }
    }
  }

  // Each extra is listed once, with its latest price, its state, its dates and its invoice.
  claim if succeeds { shows_extras(result.extras, project, date.day_number()) }

  // The client is never asked to pay for what they didn't approve, haven't got or are owed anyway.
  claim if succeeds {
    every extra in result.extras {
      every deliverable in result.deliverables {
        if deliverable.id == extra.deliverable { is_fair_about_extra(extra, deliverable) }
      }
    }
  }

  // The totals are exact, and nothing is in both.
  claim if succeeds {
    result.totals.ready_to_invoice.units == cents_ready(project, date.day_number())
      and result.totals.invoiced.units == cents_invoiced(project)
  }

  claim if succeeds {
    result.project == project.contract.project
      and result.currency == project.contract.currency
      and result.date == date
  }

  if project.first_left_out is some(earliest) and earliest <= date { fail NotReplayed { earliest } }

  day = date.day_number()
  if day < project.today {
    fail TooEarly { latest: Date.from_day_number(project.today) }
  }

  var deliverables = List<DeliverableStatus>()
  for at in 0..project.reviews.size { deliverables.push(deliverable_status(project, at, day)) }

  prove every at, deliverable in deliverables {
    is_fair_about_silence(deliverable, project.contract)
  } by {
    silence_is_fair(deliverable, project, at, day)
  }

  milestones = project.contract.milestones.map(
    milestone => milestone_status(milestone, deliverables, project.ledger)
  )
  quoted = extras.of(project, day)
  prove every extra in quoted {
    every at, deliverable in deliverables {
      if deliverable.id == extra.deliverable { is_fair_about_extra(extra, deliverable) }
    }
  } by {
    extra_is_fair(extra, deliverable, project, at, day)
  }

  prove every at, shown in milestones { is_due_as_shown(shown, project, day) } by {
    milestone_is_due(shown, project.contract.milestones[at], deliverables, project, day)
  }

  proof totals_match(milestones, quoted, project, day)
  totals = totals_of(milestones, quoted)
  Status {
    project: project.contract.project,
    date,
    currency: project.contract.currency,
    deliverables,
    milestones,
    extras: quoted,
    totals,
  }
}

fn milestone_status(
  milestone: Milestone,
  deliverables: [DeliverableStatus],
  ledger: Ledger,
) -> MilestoneStatus {
  proved require every deliverable in deliverables {
    (deliverable.accepted_on is not none) == is_all_accepted(deliverable)
  }

  claim (result.invoiceable_from is not none) == is_earned(milestone, deliverables)
  claim shows_invoice(result, milestone, deliverables)
  claim shows_charge(result, ledger)

  needed = deliverables.filter(deliverable => milestone.deliverables.has(deliverable.id))
  waiting_for =
    needed.filter(deliverable => deliverable.accepted_on is none).map(deliverable => deliverable.id)
  latest = needed.filter_map(deliverable => deliverable.accepted_on).max()
  charge = ledger.charges.get(:milestone(milestone.id))
  MilestoneStatus {
    id: milestone.id,
    amount: milestone.amount,
    invoiceable_from: if waiting_for.is_empty() { latest } else { none },
    waiting_for,
    invoice: charge?.invoice,
    invoiced_on: charge?.date,
  }
}

fn totals_of(milestones: [MilestoneStatus], quoted: [ExtraStatus]) -> Totals {
  spec ready = cents_shown_ready(milestones, quoted)
  spec invoiced = cents_shown_invoiced(milestones, quoted)
  claim fails == (max(ready, invoiced) > Int.max_value())
  claim if succeeds {
    result.ready_to_invoice.units == ready and result.invoiced.units == invoiced
  }

  var totals = Totals { ready_to_invoice: 0, invoiced: 0 }
  for milestone in milestones {
    totals.add(milestone.amount, milestone.invoiceable_from, milestone.invoiced_on)
  }

  for extra in quoted {
    totals.add(extra.amount, extra.invoiceable_from, extra.invoiced_on)
  }

  totals
}

fn Totals.add(edit self, amount: Amount, invoiceable_from: Date?, invoiced_on: Date?) {
  if invoiced_on is not none {
    @invoiced = @invoiced.checked_add(amount) else fail TotalTooLarge {}
  } else if invoiceable_from is not none {
    @ready_to_invoice = @ready_to_invoice.checked_add(amount) else fail TotalTooLarge {}
  }
}

// The rest of this file is for the claims above, and never runs.

// Whether the milestone has work, and every part of it is accepted.
spec fn is_earned(milestone: Milestone, deliverables: [DeliverableStatus]) -> Bool {
  (any deliverable in deliverables { milestone.deliverables.has(deliverable.id) })
    and every deliverable in deliverables {
      if milestone.deliverables.has(deliverable.id) { is_all_accepted(deliverable) }
    }
}

spec fn shows_invoice(
  shown: MilestoneStatus,
  milestone: Milestone,
  deliverables: [DeliverableStatus],
) -> Bool {
  needed = deliverables.filter(deliverable => milestone.deliverables.has(deliverable.id))
  shown.id == milestone.id
    and shown.amount == milestone.amount
    and shown.waiting_for == needed.filter(work => work.accepted_on is none).map(work => work.id)
    and if shown.invoiceable_from is some(from) {
      (any work in needed { work.accepted_on == from })
        and every work in needed { work.accepted_on is some(date) and date <= from }
    }
}

spec fn shows_charge(shown: MilestoneStatus, ledger: Ledger) -> Bool {
  charge = ledger.charges.get(:milestone(shown.id))
  shown.invoice == charge?.invoice and shown.invoiced_on == charge?.date
}

// Whether an invoice would have been in time on just the days from the one that's shown.
spec fn is_due_as_shown(shown: MilestoneStatus, project: Project, today: Day) -> Bool {
  (shown.invoiceable_from is none or is_by(shown.invoiceable_from, today)) and every day: Day {
    if day <= today {
      is_due(project, :milestone(shown.id), day) == is_by(shown.invoiceable_from, day)
    }
  }
}

proof fn milestone_is_due(
  shown: MilestoneStatus,
  milestone: Milestone,
  deliverables: [DeliverableStatus],
  project: Project,
  day: Day,
) {
  require project.contract.milestones.has(milestone), deliverables.size == project.reviews.size
  require every at, deliverable in deliverables {
    deliverable.id == project.contract.deliverables[at].id
      and shows_acceptances(deliverable, project.reviews[at], day)
      and shows_review(deliverable, project, at, day)
  }

  require project.today <= day, shows_invoice(shown, milestone, deliverables)
  require (shown.invoiceable_from is not none) == is_earned(milestone, deliverables)
  claim is_due_as_shown(shown, project, day)

  prove every other in project.contract.milestones {
    if other.id == shown.id { other == milestone }
  }

  prove any work in deliverables { work.id == milestone.deliverables[0] }
  prove every at, work in deliverables { is_accepted_as_shown(work, project.reviews[at], day) } by {
    work_is_accepted(work, project, at, day)
  }

  prove every earlier: Day {
    is_by(shown.invoiceable_from, earlier) == every work in deliverables {
      if milestone.deliverables.has(work.id) { is_by(work.accepted_on, earlier) }
    }
  }
}

spec fn is_accepted_as_shown(shown: DeliverableStatus, review: Review, today: Day) -> Bool {
  (shown.accepted_on is none or is_by(shown.accepted_on, today)) and every day: Day {
    if day <= today {
      is_by(shown.accepted_on, day)
        == every part in review.parts { was_accepted_by(review, part, day) }
    }
  }
}

proof fn work_is_accepted(shown: DeliverableStatus, project: Project, at: Size, day: Day) {
  require project.today <= day, shows_review(shown, project, at, day)
  require (shown.accepted_on is not none) == is_all_accepted(shown)
  claim is_accepted_as_shown(shown, project.reviews[at], day)

  review = project.reviews[at]
  prove shown.parts.size > 0
  prove every part in shown.parts { part.accepted_on is none or is_by(part.accepted_on, day) }
  prove every position, part in review.parts {
    every earlier: Day {
      if earlier <= day {
        is_by(shown.parts[position].accepted_on, earlier) == was_accepted_by(review, part, earlier)
      }
    }
  }
}

// This reads only what the client can see, and so shares no rule with the code.
spec fn is_fair_about_extra(extra: ExtraStatus, shown: DeliverableStatus) -> Bool {
  any objection in shown.objections {
    objection.id == extra.id
      and is_beyond_contract(objection, shown.rounds)
      and is_charged_when_due(extra, objection, shown.parts)
      and is_waited_for(extra, objection, shown)
  }
}

spec fn is_beyond_contract(objection: ObjectionStatus, rounds: Rounds) -> Bool {
  objection.kind is not :defect | :change_request
    and objection.criterion is none
    and if objection.round is some(round) { round > rounds.included }
}

spec fn is_charged_when_due(
  extra: ExtraStatus,
  objection: ObjectionStatus,
  parts: [PartStatus],
) -> Bool {
  from = extra.invoiceable_from?.day_number() else return extra.invoiced_on is none
  extra.approved_on is not none
    and objection.outcome == :fixed
    and is_by(objection.closed_on, from)
    and (any part in parts { part.id == objection.part and is_by(part.accepted_on, from) })
    and if extra.invoiced_on is some(sent) { from <= sent.day_number() }
}

// Whether an approved extra is the agency's turn, and silence accepted nothing while it was open.
spec fn is_waited_for(
  extra: ExtraStatus,
  objection: ObjectionStatus,
  shown: DeliverableStatus,
) -> Bool {
  (if extra.state is :approved { shown.turn == :agency and shown.review_ends_on is none })
    and every part in shown.parts {
      if part.accepted_by == :silence and is_before(extra.approved_on, part.accepted_on) {
        is_before(objection.closed_on, part.accepted_on)
      }
    }
}

proof fn extra_is_fair(
  extra: ExtraStatus,
  shown: DeliverableStatus,
  project: Project,
  at: Size,
  day: Day,
) {
  require shows_review(shown, project, at, day), shown.id == project.contract.deliverables[at].id
  require shows_objections(shown.objections, shown.id, project), shown.id == extra.deliverable
  require project.ledger.quotes.get(extra.id) is some(quote)
    and shows_extra(extra, quote, project, day)
  claim is_fair_about_extra(extra, shown)

  filed = project.objections[extra.id]
  review = project.reviews[at]
  prove filed.deliverable == at
  own = project.objections.values().filter(it => it.entry.deliverable == shown.id)
  objection = shown.objections[own.find(filed) else 0]
  prove shows_objection(objection, filed, project)
  prove shows_part(shown.parts[filed.part], review.parts[filed.part], review, day)
  prove is_beyond_contract(objection, shown.rounds)
  prove is_waited_for(extra, objection, shown)
}

spec fn cents_if(counts: Bool, amount: Amount) -> Int {
  if counts { amount.units } else { 0 }
}

spec fn is_ready(project: Project, item: Item, day: Day) -> Bool {
  is_due(project, item, day) and not project.ledger.charges.has(item)
}

spec fn cents_ready(project: Project, day: Day) -> Int {
  project.contract.milestones.sum(
    it => cents_if(is_ready(project, :milestone(it.id), day), it.amount)
  )
    + project.ledger.quotes.values()
      .sum(it => cents_if(is_ready(project, :extra(it.objection), day), it.amount))
}

spec fn cents_invoiced(project: Project) -> Int {
  charges = project.ledger.charges
  project.contract.milestones.sum(it => cents_if(charges.has(:milestone(it.id)), it.amount))
    + project.ledger.quotes.values()
      .sum(it => cents_if(charges.has(:extra(it.objection)), it.amount))
}

spec fn cents_shown_ready(milestones: [MilestoneStatus], quoted: [ExtraStatus]) -> Int {
  milestones.sum(
    it => cents_if(it.invoiceable_from is not none and it.invoiced_on is none, it.amount)
  )
    + quoted.sum(
      it => cents_if(it.invoiceable_from is not none and it.invoiced_on is none, it.amount)
    )
}

spec fn cents_shown_invoiced(milestones: [MilestoneStatus], quoted: [ExtraStatus]) -> Int {
  milestones.sum(it => cents_if(it.invoiced_on is not none, it.amount))
    + quoted.sum(it => cents_if(it.invoiced_on is not none, it.amount))
}

proof fn totals_match(
  milestones: [MilestoneStatus],
  quoted: [ExtraStatus],
  project: Project,
  day: Day,
) {
  require project.today <= day, shows_extras(quoted, project, day)
  require milestones.size == project.contract.milestones.size
  require every at, shown in milestones {
    agreed = project.contract.milestones[at]
    shown.id == agreed.id
      and shown.amount == agreed.amount
      and shows_charge(shown, project.ledger)
      and is_due_as_shown(shown, project, day)
  }

  claim cents_shown_ready(milestones, quoted) == cents_ready(project, day)
  claim cents_shown_invoiced(milestones, quoted) == cents_invoiced(project)

  agreed = project.contract.milestones
  quotes = project.ledger.quotes.values()
  charges = project.ledger.charges

  // The first total is of what's ready to invoice.
  sums_match(
    milestones,
    agreed,
    it => cents_if(it.invoiceable_from is not none and it.invoiced_on is none, it.amount),
    it => cents_if(is_ready(project, :milestone(it.id), day), it.amount),
  )
  sums_match(
    quoted,
    quotes,
    it => cents_if(it.invoiceable_from is not none and it.invoiced_on is none, it.amount),
    it => cents_if(is_ready(project, :extra(it.objection), day), it.amount),
  )

  // The second total is of what's been invoiced.
  sums_match(
    milestones,
    agreed,
    it => cents_if(it.invoiced_on is not none, it.amount),
    it => cents_if(charges.has(:milestone(it.id)), it.amount),
  )

  // As with the first total, the extras add up like the milestones.
  sums_match(
    quoted,
    quotes,
    it => cents_if(it.invoiced_on is not none, it.amount),
    it => cents_if(charges.has(:extra(it.objection)), it.amount),
  )
}

proof fn sums_match<A: Exact, B: Exact>(left: [A], right: [B], f: fn(A) -> Int, g: fn(B) -> Int) {
  require left.size == right.size, every at in 0..left.size { f(left[at]) == g(right[at]) }
  claim left.sum(f) == right.sum(g)

  if left.size > 0 {
    sums_match(left[..left.size - 1], right[..right.size - 1], f, g)
  }
}
