// Deliveries that name their review date, under the example's contract.
import time { Date }
import ./contract { Contract }
import ./deliverables { Stage }
import ./entries {
  app_on, client_launch, defect, delivery, fix, invoice, objection, on, refusal_of, sign_off,
  silence_accepts_on, status_on,
}
import ./log { Entry }
import ./project
import ./report
import ./samples { harbor_contract, with_app_rounds, without_silence_clause }
import ./status

// Without its date, this review would end on May 17.
fn dated() -> Entry { delivery("05-03", review_by: "05-28") }

fn review_on(day: Str, entries: [Entry], agreed: Contract = harbor_contract()) -> (Stage, Date?) {
  app = app_on(day, entries, agreed)
  (app.stage, app.review_ends_on)
}

test "the review date is the deadline of its own deliverable, and of no other" {
  entries = [dated(), delivery("05-03", "admin")]
  expect status_on("05-11", entries).deliverables[2].accepted_on == on("05-11")
  expect report.text(status_on(each("05-18", "05-28"), entries))
    .contains("\napp: the client's turn, to review by 2027-05-28\n")
  expect silence_accepts_on("05-29", entries)
  expect status_on("05-29", entries).milestones[1].invoiceable_from == on("05-29")

  expect refusal_of(entries + [invoice("05-28", "N", ["release"])])
    == "line 3: the milestone 'release' can't be invoiced at this point in the log"
}

test "the review date may be on a weekend or a holiday" {
  (day, review_by, next) = each(("05-03", "05-29", "05-30"), ("03-01", "03-26", "03-27"))
  entries = [delivery(day, review_by: review_by)]
  expect review_on(review_by, entries) == (:in_review, on(review_by))
  expect silence_accepts_on(next, entries)
  expect review_on(next, entries, without_silence_clause()) == (:review_overdue, on(review_by))
}

test "a review that begins afresh never ends before the review date" {
  entries = [dated(), defect("05-04"), fix("05-05")]
  expect review_on("05-04", entries) == (:awaiting_fixes, none)
  expect review_on("05-20", entries) == (:in_review, on("05-28"))
}

test "an objection on the review date is in time, and its fix begins a full period" {
  entries = [dated(), defect("05-28"), fix("05-31")]
  expect app_on("05-29", entries).parts.all(it => it.accepted_on is none)
  expect review_on("05-31", entries) == (:in_review, on("06-14"))
}

test "a round takes change requests until the review date" {
  entries = [
    dated(),
    objection("05-04"),
    fix("05-05"),
    objection("05-24", "B"),
    fix("05-25", "B"),
    objection("05-31", "C"),
  ]

  expect app_on("05-05", entries).rounds.open_until == on("05-28")
  expect review_on("05-25", entries) == (:in_review, on("06-08"))
  expect app_on("05-31", entries).objections.map(it => it.round) == [1, 1, 2]
}

test "the review date covers the whole deliverable, and all of its day's deliveries" {
  entries = each(
    [
      delivery("05-03", parts: ["timetable"]),
      delivery("05-05", parts: ["tickets"], review_by: "05-28"),
    ],
    [dated(), delivery("05-03")],
    [delivery("05-03"), dated()],
  )

  expect silence_accepts_on("05-29", entries)
}

test "a round of that day's period takes the review date, and an earlier period's doesn't" {
  (day, last_day) = each(("05-03", "05-28"), ("05-04", "05-17"))
  entries = [
    delivery("05-03"),
    objection("05-03"),
    fix("05-03"),
    delivery(day, review_by: "05-28"),
    delivery("05-05"),
  ]

  expect app_on("05-05", entries).rounds.open_until == on(last_day)
}

test "a later delivery can put the review date off, but can't bring it forward" {
  (review_by, last_day) = each<(Str?, Str)>(("06-04", "06-04"), ("05-28", "05-28"), (none, "05-28"))
  expect review_on("05-05", [dated(), delivery("05-05", review_by: review_by)])
    == (:in_review, on(last_day))
  expect refusal_of([dated(), delivery("05-05", review_by: "05-27")])
    == "line 2: review_by can't be before 2027-05-28, which has already been given for 'app'"
}

test "an early review date doesn't shorten the period after which silence accepts" {
  entries = [delivery("05-03", review_by: each("05-04", "05-16", "05-17"))]
  expect review_on("05-17", entries) == (:in_review, on("05-17"))
  expect silence_accepts_on("05-18", entries)
}

test "without the silence clause, a review ends on the later of its date and a full period" {
  early = delivery("05-03", review_by: "05-05")
  entries = each<List<Entry>>(
    [early],
    [early, defect("05-03"), fix("05-03")],
    [early, delivery("05-03")],
    [delivery("05-03"), early],
    [delivery("04-30"), early],
  )

  expect review_on("05-06", entries, without_silence_clause()) == (:in_review, on("05-17"))
  expect review_on("05-18", entries, without_silence_clause()) == (:review_overdue, on("05-17"))
  expect review_on("05-18", [dated()], without_silence_clause()) == (:in_review, on("05-28"))

  requests = [objection("05-04", "B"), fix("05-04", "B"), objection("05-17", "C")]
  app = app_on("05-18", entries + requests + [objection("05-18", "D")], without_silence_clause())
  expect app.objections.filter_map(it => it.round) == [1, 1, 2]
}

test "an early review date doesn't cost the client a round" {
  agreed = Contract { ..with_app_rounds(1), silence_is_acceptance: false }
  var so_far = project.Project.new(agreed)
  for entry in [delivery("05-03"), delivery("05-04", review_by: "05-05")] { so_far.record(entry) }
  expect status.of(so_far, on("05-04")).deliverables[1].review_ends_on == on("05-18")

  for entry in [objection("05-05"), fix("05-05"), objection("05-06", "B")] { so_far.record(entry) }
  app = status.of(so_far, on("05-06")).deliverables[1]
  expect app.objections.map(it => (it.kind, it.round))
    == [(:change_request, 1), (:change_request, 1)]
  expect app.rounds.open_until == on("05-18") and app.turn == :agency
}

test "an early review date is still recorded, so a later delivery can't bring it forward" {
  expect refusal_of([delivery("05-03", review_by: "05-07"), delivery("05-04", review_by: "05-06")])
    == "line 2: review_by can't be before 2027-05-07, which has already been given for 'app'"
}

test "the review date has to be after the delivery's own" {
  expect refusal_of([delivery("05-03", review_by: each("05-02", "05-03"))])
    == "line 1: review_by has to be after the delivery's own date"
}

test "a review date is refused if no review would be running" {
  expect refusal_of([delivery("05-03", parts: ["tickets"], review_by: "05-28")])
    == "line 1: review_by can't be given until the part 'timetable' of 'app' is delivered"
  expect refusal_of([dated(), defect("05-04"), delivery("05-05", review_by: "06-30")])
    == "line 3: review_by can't be given while a valid objection to 'app' is open"
}

test "a review date is refused if the delivery hands over nothing new" {
  message = "review_by can't be given for parts that are all accepted"
  expect refusal_of([dated(), delivery("05-28", review_by: "06-30")]) == "replayed"
  expect refusal_of([dated(), delivery(each("05-29", "05-31"), review_by: "06-30")])
    == "line 2: {message}"

  signed_off = [dated(), sign_off("05-04", parts: ["tickets"])]
  expect refusal_of(signed_off + [delivery("05-05", parts: ["tickets"], review_by: "06-30")])
    == "line 3: {message}"
}

test "a review date is taken below its day's fix of the last defect, and refused above it" {
  opening: List<Entry> = [delivery("05-03"), defect("05-04")]
  again = delivery("05-05", review_by: "05-28")
  expect review_on("05-05", opening + [fix("05-05"), again]) == (:in_review, on("05-28"))
  expect refusal_of(opening + [again, fix("05-05")])
    == "line 3: review_by can't be given while a valid objection to 'app' is open"
}

test "a review date doesn't delay a sign-off or acceptance by live use" {
  app = app_on("05-05", [
    dated(),
    client_launch("05-04", parts: ["timetable"]),
    sign_off("05-05", parts: ["tickets"]),
  ])
  expect app.stage == :accepted and app.accepted_on == on("05-05") and app.turn is none
}
