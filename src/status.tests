import ./log
import ./project
import ./samples { date, harbor_contract, harbor_log }

fn harbor_on(day: Str) -> Status {
  of(project.replay(harbor_contract(), harbor_log(), date(day)), date(day))
}

test "the turn passes back and forth" {
  (day, stage, turn) = each<(Str, Stage, Party?)>(
    ("2027-03-21", :awaiting_delivery, :agency),
    ("2027-03-22", :in_review, :client),
    ("2027-03-24", :awaiting_fixes, :agency),
    ("2027-04-20", :in_review, :client),
    ("2027-04-21", :accepted, none),
  )

  app = harbor_on(day).deliverables[1]
  expect app.stage == stage and app.turn == turn
}

test "without a silence clause, a review becomes overdue" {
  var contract = harbor_contract()
  contract.silence_is_acceptance = false
  day = date("2028-01-01")
  status = of(project.replay(contract, harbor_log(), day), day)
  expect status.deliverables[0].stage == :review_overdue
  expect status.deliverables[0].review_ends_on == date("2027-03-16")
  expect status.milestones[0].invoiceable_from is none
}

test "a defect that's open at acceptance is still the agency's turn" {
  launch =
    log.parse(`{"date": "2027-03-02", "event": "launch", "deliverable": "design", "by": "client"}`)
  day = date("2027-03-02")
  status = of(project.replay(harbor_contract(), harbor_log() + launch, day), day)
  expect status.deliverables[0].stage == :accepted_with_fixes_owed
  expect status.deliverables[0].turn == :agency and status.milestones[0].invoiceable_from == day
}

test "rounds beyond the included ones are counted apart" {
  expect harbor_on("2027-03-02").deliverables[0].rounds == Rounds { included: 1, used: 0, extra: 0 }
  expect harbor_on("2027-03-10").deliverables[0].rounds == Rounds { included: 1, used: 1, extra: 0 }
  expect harbor_on("2027-03-11").deliverables[0].rounds == Rounds { included: 1, used: 1, extra: 1 }
}

test "a milestone can be invoiced from the day that its last part is accepted" {
  expect harbor_on("2027-04-20").milestones[1].waiting_for == ["app"]
  expect harbor_on("2027-04-20").milestones[1].invoiceable_from is none
  expect harbor_on("2027-12-31").milestones[1].invoiceable_from == date("2027-04-21")
}

test "a status can't be dated before the latest entry" {
  harbor = project.replay(harbor_contract(), harbor_log(), date("2027-12-31"))
  expect of(harbor, date("2027-04-05")) fails TooEarly { .. }
}
