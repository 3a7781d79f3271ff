// Where a project stands on one day: what's accepted, whose turn it is and what can be invoiced.
import json { Json }
import time { Date }
import ./calendar { is_by }
import ./deliverables {
  DeliverableStatus, closes_as_shown, deliverable_status, has_open_defect_or_change_request,
  is_fair_about_silence, is_held_up, shows_acceptances, shows_objections, shows_open_round,
  shows_review, silence_is_fair, waits_for,
}
import ./extras { ExtraStatus, extra_is_fair, is_fair_about_extra, shows_extras }
import ./milestones {
  MilestoneStatus, is_due_as_shown, is_earned, milestone_agrees, milestone_is_due, milestone_status,
  shows_charge, shows_what_is_earned,
}
import ./project { Project }
import ./totals { Totals, cents_invoiced, cents_ready, totals_match, totals_of }

pub data Status {
  project: Text,
  date: Date,
  currency: Text,
  deliverables: List<DeliverableStatus>,
  milestones: List<MilestoneStatus>,
  extras: List<ExtraStatus>,
  totals: Totals,
}

// Every field is always written, so that a reader sees one shape.
pub Status is Json

// The status was asked for a day before the project's latest entry. Replay the log to that day.
pub data TooEarly { latest: Date }

// The status was asked for the day of an entry that the replay left out, or a later one.
pub data NotReplayed { earliest: Date }

NotReplayed is Shown {
  fn text(self) -> Text {
    "the replay left out an entry dated {@earliest}; replay further for this day's status"
  }
}

// The day isn't over yet, so a review period that ends on it is still running.
pub fn of(project: Project, date: Date) -> Status {
  spec is_replayed = if project.first_left_out is some(first) { date < first } else { true }
  claim (fails NotReplayed) == not is_replayed
  claim (fails TooEarly) == (is_replayed and date.day_number() < project.today)
  claim if is_replayed and date.day_number() >= project.today {
    fails
      == (max(cents_ready(project, date.day_number()), cents_invoiced(project)) > Int.max_value())
  }

  claim if succeeds {
    result.deliverables.size == project.reviews.size
      and every at, deliverable in result.deliverables {
        deliverable.id == project.contract.deliverables[at].id
          and shows_acceptances(deliverable, project.reviews[at], date.day_number())
      }
  }

  // Each deliverable shows its own dates, reasons, turn, deadline and rounds.
  claim if succeeds {
    every at, deliverable in result.deliverables {
      shows_review(deliverable, project, at, date.day_number())
    }
  }

  // And its own objections, each once, with its kind, its round and how it was closed.
  claim if succeeds {
    every deliverable in result.deliverables {
      shows_objections(deliverable.objections, deliverable.id, project)
    }
  }

  // A round's last day is shown just while the client needs the warning.
  claim if succeeds {
    every at, deliverable in result.deliverables {
      shows_open_round(deliverable, project.reviews[at].schedule, date.day_number())
    }
  }

  // A change request joins that round up to the day that's shown, and never after it.
  claim if succeeds {
    every at, deliverable in result.deliverables {
      closes_as_shown(deliverable.rounds, project.reviews[at].schedule)
    }
  }

  // While a defect or a change request is open, it's the agency's turn and silence accepts nothing.
  claim if succeeds {
    every at, deliverable in result.deliverables {
      if has_open_defect_or_change_request(project.reviews[at]) { is_held_up(deliverable) }
    }
  }

  // The client is never told that silence accepted work while a valid objection was still open.
  claim if succeeds {
    every deliverable in result.deliverables {
      is_fair_about_silence(deliverable, project.contract)
    }
  }

  // Nor that silence accepted it by their review date, or that they have less time.
  claim if succeeds {
    every at, deliverable in result.deliverables {
      if project.reviews[at].review_by is some(review_by) { waits_for(deliverable, review_by) }
    }
  }

  // A milestone can be invoiced when all of its work is accepted, and never before.
  claim if succeeds {
    result.milestones.size == project.contract.milestones.size
      and every at, milestone in project.contract.milestones {
        (result.milestones[at].invoiceable_from is not none)
          == is_earned(milestone, result.deliverables)
      }
  }

  // It's for the agreed amount, from the day that the last of its work was accepted.
  claim if succeeds {
    every at, milestone in project.contract.milestones {
      shows_what_is_earned(result.milestones[at], milestone, result.deliverables)
    }
  }

  // It shows the invoice that it's on, which is never dated before that day.
  claim if succeeds {
    every milestone in result.milestones {
      shows_charge(milestone, project.ledger)
        and if milestone.invoiced_on is some(sent) {
          is_by(milestone.invoiceable_from, sent.day_number())
        }
    }
  }

  // Each extra is listed once, with its latest price, its state, its dates and its invoice.
  claim if succeeds { shows_extras(result.extras, project, date.day_number()) }

  // The client is never asked to pay for what they didn't approve, haven't got or are owed anyway.
  claim if succeeds {
    every extra in result.extras {
      every deliverable in result.deliverables {
        if deliverable.id == extra.deliverable { is_fair_about_extra(extra, deliverable) }
      }
    }
  }

  // The totals are exact, and nothing is in both.
  claim if succeeds {
    result.totals.ready_to_invoice.units == cents_ready(project, date.day_number())
      and result.totals.invoiced.units == cents_invoiced(project)
  }

  claim if succeeds {
    result.project == project.contract.project
      and result.currency == project.contract.currency
      and result.date == date
  }

  if project.first_left_out is some(earliest) and earliest <= date { fail NotReplayed { earliest } }

  day = date.day_number()
  if day < project.today {
    fail TooEarly { latest: Date.from_day_number(project.today) }
  }

  var deliverables = List<DeliverableStatus>()
  for at in 0..project.reviews.size { deliverables.push(deliverable_status(project, at, day)) }

  prove every at, deliverable in deliverables {
    is_fair_about_silence(deliverable, project.contract)
  } by {
    silence_is_fair(deliverable, project, at, day)
  }

  milestones =
    project.contract.milestones.map(milestone => milestone_status(project, milestone, day))
  prove every at, shown in milestones {
    milestone = project.contract.milestones[at]
    (shown.invoiceable_from is not none) == is_earned(milestone, deliverables)
      and shows_what_is_earned(shown, milestone, deliverables)
  } by {
    milestone_agrees(shown, project.contract.milestones[at], deliverables, project, day)
  }

  quoted = extras.of(project, day)
  prove every extra in quoted {
    every at, deliverable in deliverables {
      if deliverable.id == extra.deliverable { is_fair_about_extra(extra, deliverable) }
    }
  } by {
    extra_is_fair(extra, deliverable, project, at, day)
  }

  prove every at, shown in milestones { is_due_as_shown(shown, project, day) } by {
    milestone_is_due(shown, project.contract.milestones[at], deliverables, project, day)
  }

  proof totals_match(milestones, quoted, project, day)
  totals = totals_of(milestones, quoted)
  Status {
    project: project.contract.project,
    date,
    currency: project.contract.currency,
    deliverables,
    milestones,
    extras: quoted,
    totals,
  }
}
