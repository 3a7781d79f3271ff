// Where each deliverable stands, for the status: its parts, objections and rounds, and whose turn
// it is.
import json { Json }
import time { Date }
import ./calendar { Day, date_of, is_before, is_by }
import ./contract { Contract, Id }
import ./part { Basis, Kind, Outcome, Part }
import ./project { Filed, Project }
import ./review { Party, Review }
import ./schedule { Schedule }

pub table Stage            | turn: Party? {
  awaiting_delivery        | :agency
  awaiting_fixes           | :agency
  in_review                | :client
  review_overdue           | :client  // Only if the contract has no silence clause.
  accepted_with_fixes_owed | :agency
  accepted                 | none
}

pub data PartStatus { id: Text, delivered_on: Date?, accepted_on: Date?, accepted_by: Basis? }

pub data ObjectionStatus {
  id: Text,
  part: Text,
  criterion: Text?,
  note: Text,
  raised_on: Date,
  kind: Kind,
  round: Size?,
  outcome: Outcome?,  // none while it's open
  closed_on: Date?,
}

// `used` counts only included rounds, and `extra` those that came after them.
pub data Rounds {
  included: Size,
  used: Size,
  extra: Size,
  open_until: Date? = none,  // the last day on which a change request joins the latest round
}

pub data DeliverableStatus {
  id: Id,
  stage: Stage,
  turn: Party?,
  review_ends_on: Date?,  // the client's last day to answer, if it's their turn
  accepted_on: Date?,     // when its last part was accepted
  rounds: Rounds,
  parts: List<PartStatus>,
  objections: List<ObjectionStatus>,
}

pub DeliverableStatus is Json { writes_null = true }
pub Rounds is Json { writes_null = true }
pub PartStatus is Json { writes_null = true }
pub ObjectionStatus is Json { writes_null = true }

internal fn deliverable_status(project: Project, at: Size, day: Day) -> DeliverableStatus {
  proved require at < project.reviews.size and project.today <= day
  claim result.id == project.contract.deliverables[at].id
    and shows_acceptances(result, project.reviews[at], day)
  claim if has_open_defect_or_change_request(project.reviews[at]) { is_held_up(result) }
  claim result.accepted_on?.day_number() == project.reviews[at].accepted_on(day)
  claim shows_review(result, project, at, day)
  claim shows_objections(result.objections, result.id, project)
  claim shows_open_round(result, project.reviews[at].schedule, day)
  claim closes_as_shown(result.rounds, project.reviews[at].schedule)
  claim if project.reviews[at].review_by is some(review_by) { waits_for(result, review_by) }

  var review = copy project.reviews[at]
  review.advance_to(day)

  deliverable = project.contract.deliverables[at]
  stage = stage_of(review)
  var parts = List<PartStatus>()
  for position, part in review.parts {
    parts.push(PartStatus {
      id: deliverable.parts[position].id,
      delivered_on: date_of(part.delivered_on),
      accepted_on: date_of(part.acceptance?.day),
      accepted_by: part.acceptance?.basis,
    })
  }

  // This step and the next keep the proof within the ordinary search.
  prove every position, part in parts {
    shows_part(part, project.reviews[at].parts[position], project.reviews[at], day)
  }

  // Time can end the client's turn, but doesn't move their deadline.
  prove if review.deadline() is some(last) { is_deadline(last, project.reviews[at]) }

  prove has_open_valid_objection(project.reviews[at])
    == review.parts.any(part => part.has_fixes_owed())
  prove parts.any(part => part.delivered_on is none)
    == review.parts.any(part => part.delivered_on is none)
  prove parts.any(part => part.accepted_on is none)
    == review.parts.any(part => part.acceptance is none)

  // This keeps the proof of the turn within the ordinary search.
  prove (review.deadline() is not none)
    == (parts.any(part => part.accepted_on is none)
      and not parts.any(part => part.delivered_on is none)
      and not has_open_valid_objection(project.reviews[at]))

  DeliverableStatus {
    id: deliverable.id,
    stage,
    turn: stage.turn,
    review_ends_on: date_of(review.deadline()),
    accepted_on: date_of(project.reviews[at].accepted_on(day)),
    rounds: rounds_of(review),
    parts,
    objections: objections_of(project, at),
  }
}

fn stage_of(review: Review) -> Stage {
  // It's the client's turn exactly when there's a review period for them to answer in.
  claim (result.turn == :client) == (review.deadline() is not none)

  // It's nobody's turn only when there's nothing left to do.
  claim (result.turn is none)
    == review.parts.all(part => part.acceptance is not none and not part.has_fixes_owed())

  if review.deadline() is some(deadline) {
    return if review.today <= deadline { :in_review } else { :review_overdue }
  }

  if review.parts.any(part => part.delivered_on is none) { return :awaiting_delivery }
  if review.parts.any(part => part.acceptance is none) { return :awaiting_fixes }
  if review.parts.any(part => part.has_fixes_owed()) {
    :accepted_with_fixes_owed
  } else {
    :accepted
  }
}

fn rounds_of(review: Review) -> Rounds {
  claim shows_rounds(result, review.schedule.rounds.size, review.terms.included_rounds)
  claim result.open_until?.day_number() == review.round_open_until()

  included = review.terms.included_rounds
  used = min(review.schedule.rounds.size, included)
  Rounds {
    included,
    used,
    extra: review.schedule.rounds.size - used,
    open_until: date_of(review.round_open_until()),
  }
}

fn objections_of(project: Project, at: Size) -> List<ObjectionStatus> {
  proved require at < project.reviews.size
  claim shows_objections(result, project.contract.deliverables[at].id, project)

  spec id = project.contract.deliverables[at].id
  spec all = project.objections.values()
  spec var done = 0
  var shown = List<ObjectionStatus>()
  for _, filed in project.objections {
    invariant 0 <= done <= all.size
    invariant shown.size == all[..done].filter(it => it.entry.deliverable == id).size
    invariant every position, own in all[..done].filter(it => it.entry.deliverable == id) {
      shows_objection(shown[position], own, project)
    }

    prove filed == all[done]
    prove (filed.deliverable == at) == (filed.entry.deliverable == id)
    if filed.deliverable == at { shown.push(objection_status(filed, project.reviews[at])) }
    spec done += 1
  }

  shown
}

fn objection_status(filed: Filed, review: Review) -> ObjectionStatus {
  objection = review.parts[filed.part].objections[filed.position]
  ObjectionStatus {
    id: filed.entry.id,
    part: filed.entry.part,
    criterion: filed.entry.criterion,
    note: filed.entry.note,
    raised_on: filed.entry.date,
    kind: objection.kind,
    round: objection.round,
    outcome: objection.closure?.outcome,
    closed_on: date_of(objection.closure?.day),
  }
}

// The rest of this file is for the claims above, and never runs.

// Whether just those parts show as accepted that already were, or that silence accepts by this day,
// and the deliverable does when they all do.
internal spec fn shows_acceptances(shown: DeliverableStatus, review: Review, day: Day) -> Bool {
  has_run_out =
    review.terms.silence_is_acceptance and review.deadline() is some(last) and last < day
  shown.parts.size == review.parts.size
    and (every at, part in shown.parts {
      (part.accepted_on is not none) == (review.parts[at].acceptance is not none or has_run_out)
    })
    and (shown.accepted_on is not none) == is_all_accepted(shown)
}

internal spec fn is_all_accepted(deliverable: DeliverableStatus) -> Bool {
  deliverable.parts.size > 0 and every part in deliverable.parts { part.accepted_on is not none }
}

internal spec fn shows_review(
  shown: DeliverableStatus,
  project: Project,
  at: Int,
  day: Day,
) -> Bool {
  review = project.reviews.get(at) else return false
  agreed = project.contract.deliverables[at]
  included = agreed.included_rounds else project.contract.included_rounds
  shown.parts.size == review.parts.size
    and (every position, part in shown.parts {
      part.id == agreed.parts[position].id and shows_part(part, review.parts[position], review, day)
    })
    and is_dated_by_last_part(shown)
    and shows_turn(shown, has_open_valid_objection(review), day)
    and (if shown.review_ends_on is some(last) { is_deadline(last.day_number(), review) })
    and shows_rounds(shown.rounds, review.schedule.rounds.size, included)
}

internal spec fn shows_part(shown: PartStatus, part: Part, review: Review, day: Day) -> Bool {
  acceptance = review.acceptance_by(part, day)
  shown.delivered_on?.day_number() == part.delivered_on
    and shown.accepted_on?.day_number() == acceptance?.day
    and shown.accepted_by == acceptance?.basis
}

spec fn is_dated_by_last_part(shown: DeliverableStatus) -> Bool {
  last = shown.accepted_on else return true
  (any part in shown.parts { part.accepted_on == last }) and every part in shown.parts {
    part.accepted_on is some(date) and date.day_number() <= last.day_number()
  }
}

spec fn shows_turn(shown: DeliverableStatus, is_fix_owed: Bool, day: Day) -> Bool {
  state = (shown.stage, shown.turn, shown.review_ends_on)
  if shown.parts.any(part => part.delivered_on is none) {
    state is (:awaiting_delivery, some(:agency), none)
  } else if is_all_accepted(shown) and is_fix_owed {
    state is (:accepted_with_fixes_owed, some(:agency), none)
  } else if is_all_accepted(shown) {
    state is (:accepted, none, none)
  } else if is_fix_owed {
    state is (:awaiting_fixes, some(:agency), none)
  } else {
    state is (stage, some(:client), some(last))
      and stage == if day <= last.day_number() { :in_review } else { :review_overdue }
  }
}

// This and the next name the kinds themselves, so that they share no rule with the code.
internal spec fn has_open_defect_or_change_request(review: Review) -> Bool {
  any part in review.parts {
    any objection in part.objections {
      objection.kind is :defect | :change_request and objection.closure is none
    }
  }
}

spec fn has_open_valid_objection(review: Review) -> Bool {
  has_open_defect_or_change_request(review) or any part in review.parts {
    any objection in part.objections {
      objection.approved_on is not none and objection.closure is none
    }
  }
}

internal spec fn is_held_up(deliverable: DeliverableStatus) -> Bool {
  deliverable.turn == :agency
    and deliverable.review_ends_on is none
    and every part in deliverable.parts { part.accepted_by != :silence }
}

// Whether this is the last day of a period that began with the latest new version or the latest
// closing of a valid objection.
spec fn is_deadline(day: Day, review: Review) -> Bool {
  review.schedule.periods.last() is some(period)
    and period.last_day == day
    and review.has_right_length(period)
    and (if review.review_by is some(review_by) { review_by <= day })
    and (every part in review.parts { part.is_clear_since(period.start) })
    and any part in review.parts { part.was_renewed_on(period.start) }
}

internal spec fn waits_for(shown: DeliverableStatus, review_by: Day) -> Bool {
  (if shown.review_ends_on is some(last) { review_by <= last.day_number() })
    and every part in shown.parts {
      not (part.accepted_by == :silence and is_by(part.accepted_on, review_by))
    }
}

// No round is extra until all the included ones are used.
spec fn shows_rounds(shown: Rounds, begun: Int, included: Int) -> Bool {
  shown.included == included
    and shown.used + shown.extra == begun
    and shown.used <= included
    and (shown.extra == 0 or shown.used == included)
}

internal spec fn shows_open_round(shown: DeliverableStatus, schedule: Schedule, day: Day) -> Bool {
  if schedule.rounds.last() is some(round)
      and schedule.periods.get(round.period) is some(own)
      and (any other in schedule.periods { other.start > own.start })
      and day <= own.last_day
      and not is_all_accepted(shown) {
    shown.rounds.open_until?.day_number() == own.last_day
  } else {
    shown.rounds.open_until is none
  }
}

internal spec fn closes_as_shown(shown: Rounds, schedule: Schedule) -> Bool {
  last = shown.open_until else return true
  every day: Day { schedule.has_open_round(day) == (day <= last.day_number()) }
}

internal spec fn shows_objections(
  shown: [ObjectionStatus],
  deliverable: Id,
  project: Project,
) -> Bool {
  own = project.objections.values().filter(filed => filed.entry.deliverable == deliverable)
  shown.size == own.size and every at, filed in own { shows_objection(shown[at], filed, project) }
}

internal spec fn shows_objection(shown: ObjectionStatus, filed: Filed, project: Project) -> Bool {
  objection = filed.state_in(project.reviews) else return false
  shown.id == filed.entry.id
    and shown.part == filed.entry.part
    and shown.criterion == filed.entry.criterion
    and shown.note == filed.entry.note
    and shown.raised_on == filed.entry.date
    and shown.kind == objection.kind
    and shown.round == objection.round
    and shown.outcome == objection.closure?.outcome
    and shown.closed_on?.day_number() == objection.closure?.day
}

// This reads only what the client can see, and so shares no rule with the code.
internal spec fn is_fair_about_silence(shown: DeliverableStatus, contract: Contract) -> Bool {
  every part in shown.parts {
    if part.accepted_by == :silence {
      contract.silence_is_acceptance
        and (every other in shown.parts { is_before(other.delivered_on, part.accepted_on) })
        and every objection in shown.objections {
          if objection.kind is :defect | :change_request {
            is_before(objection.closed_on, part.accepted_on)
          }
        }
    }
  }
}

internal proof fn silence_is_fair(shown: DeliverableStatus, project: Project, at: Size, day: Day) {
  require shows_review(shown, project, at, day), shown.id == project.contract.deliverables[at].id
  require shows_objections(shown.objections, shown.id, project)
  claim is_fair_about_silence(shown, project.contract)

  review = project.reviews[at]
  if shown.parts.any(part => part.accepted_by == :silence) {
    period = review.schedule.periods[review.schedule.periods.size - 1]
    prove every part in review.parts { part.was_clear_during(period) }

    prove every filed in project.objections.values() {
      if filed.entry.deliverable == shown.id { filed.deliverable == at }
    }

    prove every objection in shown.objections {
      if objection.kind.is_valid {
        objection.closed_on is some(date) and date.day_number() <= period.start
      }
    }
  }
}
