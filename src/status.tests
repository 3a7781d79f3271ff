import ./deliverables { Rounds, Stage }
import ./entries {
  app_on, client_launch, defect, delivery, fix, objection, on, replayed_through, sign_off,
  silence_accepts_on, status_on, withdrawal,
}
import ./log { Entry }
import ./milestones { MilestoneStatus }
import ./project
import ./review { Party }
import ./samples { date, harbor_entries, harbor_log, with_app_rounds, without_silence_clause }

fn harbor_on(day: Str) -> Status { status_on(day, harbor_entries()) }

test "the turn passes back and forth" {
  (day, stage, turn) = each<(Str, Stage, Party?)>(
    ("03-21", :awaiting_delivery, :agency),
    ("03-22", :in_review, :client),
    ("03-24", :awaiting_fixes, :agency),
    ("04-20", :in_review, :client),
    ("04-21", :accepted, none),
  )

  app = harbor_on(day).deliverables[1]
  expect app.stage == stage and app.turn == turn
}

test "without a silence clause, a review becomes overdue" {
  day = date("2028-01-01")
  status = of(project.replay(without_silence_clause(), harbor_log(), day), day)
  expect status.deliverables[0].stage == :review_overdue
  expect status.deliverables[0].review_ends_on == on("03-16")
  expect status.milestones[0].invoiceable_from is none
}

test "a defect that's open at acceptance is still the agency's turn" {
  status = status_on("03-02", harbor_entries() + [client_launch("03-02", "design")])
  expect status.deliverables[0].stage == :accepted_with_fixes_owed
  expect status.deliverables[0].turn == :agency
    and status.milestones[0].invoiceable_from == on("03-02")
}

test "rounds beyond the included ones are counted apart" {
  expect harbor_on("03-02").deliverables[0].rounds == Rounds { included: 1, used: 0, extra: 0 }
  expect harbor_on("03-10").deliverables[0].rounds == Rounds { included: 1, used: 1, extra: 0 }
  expect harbor_on("03-11").deliverables[0].rounds == Rounds { included: 1, used: 1, extra: 1 }
}

test "a milestone can be invoiced from the day that its last part is accepted" {
  expect harbor_on("04-20").milestones[1].waiting_for == ["app"]
  expect harbor_on("04-20").milestones[1].invoiceable_from is none
  expect harbor_on("12-31").milestones[1].invoiceable_from == on("04-21")
}

test "a status can't be dated before the latest entry" {
  harbor = replayed_through("12-31", harbor_entries())
  expect of(harbor, on("04-05")) fails TooEarly { .. }
}

// The app and its release, where admin was signed off and the app delivered on May 3, before these
// entries. They have the timetable accepted on May 5, and it has to keep both of its dates.
fn app_and_release(day: Str, entries: [Entry]) -> (DeliverableStatus, MilestoneStatus) {
  opening = [delivery("05-03", "admin"), sign_off("05-03", "admin"), delivery("05-03")]
  status = status_on(day, opening[..] + entries)
  app = status.deliverables[1]
  expect app.parts[0].delivered_on == on("05-03") and app.parts[0].accepted_on == on("05-05")
  (app, status.milestones[1])
}

fn timetable_defect(day: Str) -> Entry { objection(day, part: "timetable", criterion: "T1") }
fn timetable_launch() -> Entry { client_launch("05-05", parts: ["timetable"]) }
fn launched_with_defect() -> List<Entry> { [timetable_defect("05-04"), timetable_launch()] }

test "a defect in a launched part holds up the rest of its deliverable" {
  (app, release) = app_and_release(each("05-10", "05-20"), launched_with_defect())
  expect app.stage == :awaiting_fixes and app.turn == :agency and app.review_ends_on is none
  expect app.parts.map(part => part.accepted_by) == [:live_use, none] and app.rounds.used == 0
  expect release.invoiceable_from is none and release.waiting_for == ["app"]
}

test "a full review period begins when a launched part's defect is fixed or withdrawn" {
  (closing, last_day, day_after) =
    each((fix("05-24"), "06-07", "06-08"), (withdrawal("05-12"), "05-26", "05-27"))

  (reviewed, _) = app_and_release(last_day, launched_with_defect() + [closing])
  expect reviewed.turn == :client and reviewed.review_ends_on == on(last_day)

  (app, release) = app_and_release(day_after, launched_with_defect() + [closing])
  expect app.parts.map(part => part.accepted_by) == [:live_use, :silence]
  expect app.parts[1].accepted_on == on(day_after) and release.invoiceable_from == on(day_after)
  expect app.rounds.used == 0
}

test "a change request about a part that's then signed off holds up the rest of its deliverable" {
  entries = [objection("05-04", part: "timetable"), sign_off("05-05", parts: ["timetable"])]
  (app, release) = app_and_release("05-20", entries)
  expect app.turn == :agency and app.rounds == Rounds { included: 2, used: 1, extra: 0 }
  expect app.parts.map(part => part.accepted_by) == [:sign_off, none]
  expect release.invoiceable_from is none and release.waiting_for == ["app"]
}

test "a defect is heard while the review is held up, and its fix doesn't clear another" {
  entries = launched_with_defect() + [defect("05-21", "B"), fix("05-24", "B")]
  (app, _) = app_and_release("06-30", entries)
  expect app.objections.map(it => it.kind) == [:defect, :defect]
  expect app.objections.map(it => it.outcome) == [none, :fixed]
  expect app.turn == :agency and app.parts[1].accepted_on is none
}

test "a sign-off still accepts while the review is held up, with the fix owed" {
  entries = launched_with_defect() + [sign_off("05-21", parts: ["tickets"])]
  (app, release) = app_and_release("05-21", entries)
  expect app.stage == :accepted_with_fixes_owed and app.turn == :agency
  expect app.accepted_on == on("05-21") and release.invoiceable_from == on("05-21")
}

test "an objection that's raised after the launch holds nothing up" {
  (app, _) = app_and_release("05-18", [timetable_launch(), timetable_defect("05-06")])
  expect app.objections.map(it => it.kind) == [:after_acceptance]
  expect app.parts[1].accepted_by == :silence and app.parts[1].accepted_on == on("05-18")
}

test "a defect holds up no other deliverable" {
  entries = [delivery("05-03", "admin"), delivery("05-03")] + launched_with_defect()
  status = status_on("05-20", entries)
  expect status.deliverables[2].stage == :accepted
  expect status.deliverables[2].accepted_on == on("05-11")
}

// The first period ends on May 17, and the second runs from May 10 to May 24.
test "where periods overlap, a request counts towards the earlier one while its round is open" {
  entries = [
    delivery("05-03"),
    objection("05-04"),
    fix("05-10"),
    objection("05-17", "B"),
    objection("05-18", "C"),
    objection("05-24", "D", "timetable"),
  ]
  app = app_on("05-24", entries)
  expect app.objections.map(it => it.round) == [1, 1, 2, 2]
  expect app.rounds == Rounds { included: 2, used: 2, extra: 0 }
}

test "a defect on the day of delivery is heard, though it stands above the delivery" {
  app = app_on("05-18", [defect("05-03"), delivery("05-03")])
  expect app.objections.map(it => (it.kind, it.outcome)) == [(:defect, none)]
  expect app.turn == :agency and app.rounds.used == 0
  expect app.parts.map(part => part.accepted_on) == [none, none]
}

test "a defect from the day before delivery is early" {
  app = app_on("05-18", [defect("05-02"), delivery("05-03")])
  expect app.objections.map(it => it.kind) == [:before_delivery]
  expect app.parts.map(part => part.accepted_by) == [:silence, :silence]
  expect app.accepted_on == on("05-18")
}

test "fixing an early request begins a review once its part is delivered, and uses no round" {
  app = app_on("05-18", [delivery("05-03"), objection("04-20"), fix("05-10")])
  expect app.stage == :in_review and app.review_ends_on == on("05-24")
  expect app.rounds == Rounds { included: 2, used: 0, extra: 0 }
}

test "fixing an early request doesn't deliver its part" {
  entries = [delivery("05-03"), objection("04-20"), fix("04-21")]
  expect app_on("04-21", entries).parts[1].delivered_on is none
  expect silence_accepts_on("05-18", entries)
}

test "a defect holds up the review if it's above its day's sign-off, and not if it's below" {
  signed = sign_off("05-04", parts: ["tickets"])
  above = app_on("05-18", [delivery("05-03"), defect("05-04"), signed])
  expect above.turn == :agency and above.parts[0].accepted_on is none

  below = app_on("05-18", [delivery("05-03"), signed, defect("05-04")])
  expect below.objections[0].kind == :after_acceptance
  expect below.parts[0].accepted_by == :silence and below.parts[0].accepted_on == on("05-18")
}

test "a request's fix moves below the delivery with it" {
  app = app_on("05-04", [objection("05-03"), fix("05-03"), delivery("05-03")])
  expect app.objections.map(it => (it.kind, it.round)) == [(:change_request, 1)]
  expect app.objections[0].outcome == :fixed and app.objections[0].closed_on == on("05-03")
  expect app.review_ends_on == on("05-17")
  expect app.rounds == Rounds { included: 2, used: 1, extra: 0, open_until: none }
}

// Round 1 begins in the period that ends on May 17.
fn requested() -> List<Entry> { [delivery("05-03"), objection("05-04")] }

test "a round's last day is given from when the next period begins until it's over" {
  entries = requested() + [fix("05-10")]
  contract = with_app_rounds(each(0, 1))
  expect app_on("05-05", entries, contract).rounds.open_until is none
  expect app_on("05-10", entries, contract).review_ends_on == on("05-24")
  expect app_on("05-10", entries, contract).rounds.open_until == on("05-17")
  expect app_on("05-17", entries, contract).rounds.open_until == on("05-17")
  expect app_on("05-18", entries, contract).rounds.open_until is none
}

test "a request joins the round on its last day, and not on the next" {
  entries = requested() + [fix("05-10"), objection("05-17", "B"), objection("05-18", "C")]
  held_up = app_on("05-17", entries, with_app_rounds(1))
  expect held_up.objections[1].round == 1 and held_up.turn == :agency
  expect held_up.rounds.open_until == on("05-17")

  app = app_on("05-18", entries, with_app_rounds(1))
  expect app.objections[2].kind == :extra_request and app.objections[2].round == 2
  expect app.rounds.open_until is none
}

test "a period that follows a withdrawal closes the round like any other" {
  entries = requested() + [withdrawal("05-05"), objection("05-18", "B")]
  app = app_on("05-05", entries)
  expect app.review_ends_on == on("05-19") and app.rounds.open_until == on("05-17")
  expect app_on("05-18", entries).objections[1].round == 2
}

test "a round has no last day once every part is accepted" {
  entries = requested() + [fix("05-10")]
  one_part = sign_off("05-11", parts: ["tickets"])
  expect app_on("05-11", entries + [one_part]).rounds.open_until == on("05-17")
  expect app_on("05-11", entries + [sign_off("05-11")]).rounds.open_until is none
}

test "a round that begins late closes when the next period begins" {
  entries: List<Entry> = [
    delivery("05-03"),
    defect("05-04"),
    objection("05-25", "B"),
    fix("05-25"),
    fix("05-25", "B"),
  ]
  expect app_on("05-25", entries).rounds.open_until is none
  expect app_on("05-25", entries + [objection("05-25", "C")]).objections[2].round == 2
}

// The defect is the earliest entry after May 3, though it's on the last line.
fn with_a_later_defect() -> List<Entry> {
  [delivery("05-03", review_by: "05-28"), delivery("05-20", "admin"), defect("05-10")]
}

fn failure_on(day: Str, so_far: Project) -> Text {
  _ = of(so_far, on(day)) catch e { return "{e}" }
  "answered"
}

test "a status fails from the day of the earliest entry that a replay left out" {
  var so_far = replayed_through("05-03", with_a_later_defect())
  if each<Str?>(none, "05-05", "05-15") is some(day) { so_far.record(delivery(day, "design")) }

  expect failure_on(each("05-10", "05-29"), so_far)
    == "the replay left out an entry dated 2027-05-10; replay further for this day's status"
}

test "a status is given for a day before any entry that its replay left out" {
  reviewed =
    of(replayed_through("05-03", with_a_later_defect()), on(each("05-03", "05-09"))).deliverables[1]
  expect reviewed.stage == :in_review and reviewed.review_ends_on == on("05-28")

  app = of(replayed_through("05-20", with_a_later_defect()), on("05-29")).deliverables[1]
  expect app.objections.map(it => (it.kind, it.outcome)) == [(:defect, none)]
  expect app.parts.map(part => part.accepted_on) == [none, none]
}
