// Where each milestone stands, for the status.
import json { Json }
import time { Date }
import ./billing { Ledger, is_due, is_last_acceptance, unaccepted_among, was_accepted_by }
import ./calendar { Day, date_of, is_by }
import ./contract { Amount, Id, Milestone }
import ./deliverables { DeliverableStatus, is_all_accepted, shows_acceptances, shows_review }
import ./project { Project }
import ./review { Review }

pub data MilestoneStatus {
  id: Id,
  amount: Amount,
  invoiceable_from: Date?,
  waiting_for: List<Id>,  // its deliverables that aren't accepted yet
  invoice: Id?,
  invoiced_on: Date?,
}

pub MilestoneStatus is Json { writes_null = true }

internal fn milestone_status(project: Project, milestone: Milestone, day: Day) -> MilestoneStatus {
  proved require project.contract.milestones.has(milestone)
  claim shows_progress(result, project, milestone, day) and shows_charge(result, project.ledger)

  progress = billing.milestone_progress(project, milestone, day)
  charge = project.ledger.charges.get(:milestone(milestone.id))
  MilestoneStatus {
    id: milestone.id,
    amount: milestone.amount,
    invoiceable_from: date_of(progress.invoiceable_from),
    waiting_for: progress.waiting_for,
    invoice: charge?.invoice,
    invoiced_on: charge?.date,
  }
}

// The rest of this file is for the claims above, and never runs.

spec fn shows_progress(
  shown: MilestoneStatus,
  project: Project,
  milestone: Milestone,
  day: Day,
) -> Bool {
  shown.id == milestone.id
    and shown.amount == milestone.amount
    and shown.waiting_for == unaccepted_among(project, milestone, day, project.reviews.size)
    and is_last_acceptance(shown.invoiceable_from?.day_number(), project, milestone, day)
}

// Whether the milestone has work, and every part of it is accepted.
internal spec fn is_earned(milestone: Milestone, deliverables: [DeliverableStatus]) -> Bool {
  (any deliverable in deliverables { milestone.deliverables.has(deliverable.id) })
    and every deliverable in deliverables {
      if milestone.deliverables.has(deliverable.id) { is_all_accepted(deliverable) }
    }
}

// Whether it has the agreed amount, what it waits for, and the day of its last acceptance.
internal spec fn shows_what_is_earned(
  shown: MilestoneStatus,
  milestone: Milestone,
  deliverables: [DeliverableStatus],
) -> Bool {
  needed = deliverables.filter(deliverable => milestone.deliverables.has(deliverable.id))
  shown.id == milestone.id
    and shown.amount == milestone.amount
    and shown.waiting_for == needed.filter(it => it.accepted_on is none).map(it => it.id)
    and if shown.invoiceable_from is some(from) {
      (any deliverable in needed { deliverable.accepted_on == from })
        and every deliverable in needed { deliverable.accepted_on is some(date) and date <= from }
    }
}

internal spec fn shows_charge(shown: MilestoneStatus, ledger: Ledger) -> Bool {
  charge = ledger.charges.get(:milestone(shown.id))
  shown.invoice == charge?.invoice and shown.invoiced_on == charge?.date
}

// A milestone agrees with the deliverables that are shown beside it.
internal proof fn milestone_agrees(
  shown: MilestoneStatus,
  milestone: Milestone,
  deliverables: [DeliverableStatus],
  project: Project,
  day: Day,
) {
  require shows_progress(shown, project, milestone, day),
    are_dated_as_reviewed(deliverables, project, day)
  require every deliverable in deliverables {
    (deliverable.accepted_on is not none) == is_all_accepted(deliverable)
  }

  claim (shown.invoiceable_from is not none) == is_earned(milestone, deliverables)
  claim shows_what_is_earned(shown, milestone, deliverables)

  unaccepted_are_shown(milestone, deliverables, project, day, deliverables.size)
  prove deliverables[..deliverables.size] == deliverables
}

spec fn are_dated_as_reviewed(
  deliverables: [DeliverableStatus],
  project: Project,
  day: Day,
) -> Bool {
  deliverables.size == project.reviews.size and every at, shown in deliverables {
    shown.id == project.contract.deliverables[at].id
      and shown.accepted_on?.day_number() == project.reviews[at].accepted_on(day)
  }
}

proof fn unaccepted_are_shown(
  milestone: Milestone,
  deliverables: [DeliverableStatus],
  project: Project,
  day: Day,
  count: Int,
) {
  require are_dated_as_reviewed(deliverables, project, day), 0 <= count <= deliverables.size
  claim unaccepted_among(project, milestone, day, count)
    == deliverables[..count]
      .filter(deliverable => milestone.deliverables.has(deliverable.id))
      .filter(it => it.accepted_on is none)
      .map(it => it.id)
  decreases count

  if count > 0 {
    unaccepted_are_shown(milestone, deliverables, project, day, count - 1)
  }
}

// Whether an invoice would have been in time on just the days from the one that's shown.
internal spec fn is_due_as_shown(shown: MilestoneStatus, project: Project, today: Day) -> Bool {
  (shown.invoiceable_from is none or is_by(shown.invoiceable_from, today)) and every day: Day {
    if day <= today {
      is_due(project, :milestone(shown.id), day) == is_by(shown.invoiceable_from, day)
    }
  }
}

internal proof fn milestone_is_due(
  shown: MilestoneStatus,
  milestone: Milestone,
  deliverables: [DeliverableStatus],
  project: Project,
  day: Day,
) {
  require project.contract.milestones.has(milestone), deliverables.size == project.reviews.size
  require every at, deliverable in deliverables {
    deliverable.id == project.contract.deliverables[at].id
      and shows_acceptances(deliverable, project.reviews[at], day)
      and shows_review(deliverable, project, at, day)
  }

  require project.today <= day, shows_what_is_earned(shown, milestone, deliverables)
  require (shown.invoiceable_from is not none) == is_earned(milestone, deliverables)
  claim is_due_as_shown(shown, project, day)

  prove every other in project.contract.milestones {
    if other.id == shown.id { other == milestone }
  }

  prove any deliverable in deliverables { deliverable.id == milestone.deliverables[0] }
  prove every at, deliverable in deliverables {
    is_accepted_as_shown(deliverable, project.reviews[at], day)
  } by {
    deliverable_is_accepted(deliverable, project, at, day)
  }

  prove every earlier: Day {
    is_by(shown.invoiceable_from, earlier) == every deliverable in deliverables {
      if milestone.deliverables.has(deliverable.id) { is_by(deliverable.accepted_on, earlier) }
    }
  }
}

spec fn is_accepted_as_shown(shown: DeliverableStatus, review: Review, today: Day) -> Bool {
  (shown.accepted_on is none or is_by(shown.accepted_on, today)) and every day: Day {
    if day <= today {
      is_by(shown.accepted_on, day)
        == every part in review.parts { was_accepted_by(review, part, day) }
    }
  }
}

proof fn deliverable_is_accepted(shown: DeliverableStatus, project: Project, at: Size, day: Day) {
  require project.today <= day, shows_review(shown, project, at, day)
  require (shown.accepted_on is not none) == is_all_accepted(shown)
  claim is_accepted_as_shown(shown, project.reviews[at], day)

  review = project.reviews[at]
  prove shown.parts.size > 0
  prove every part in shown.parts { part.accepted_on is none or is_by(part.accepted_on, day) }
  prove every position, part in review.parts {
    every earlier: Day {
      if earlier <= day {
        is_by(shown.parts[position].accepted_on, earlier) == was_accepted_by(review, part, earlier)
      }
    }
  }
}
