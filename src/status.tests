import ./log
import ./project
import ./samples { date, harbor_contract, harbor_log }

fn harbor_on(day: Str) -> Status {
  of(project.replay(harbor_contract(), harbor_log(), date(day)), date(day))
}

test "the turn passes back and forth" {
  (day, stage, turn) = each<(Str, Stage, Party?)>(
    ("2027-03-21", :awaiting_delivery, :agency),
    ("2027-03-22", :in_review, :client),
    ("2027-03-24", :awaiting_fixes, :agency),
    ("2027-04-20", :in_review, :client),
    ("2027-04-21", :accepted, none),
  )

  app = harbor_on(day).deliverables[1]
  expect app.stage == stage and app.turn == turn
}

test "without a silence clause, a review becomes overdue" {
  var contract = harbor_contract()
  contract.silence_is_acceptance = false
  day = date("2028-01-01")
  status = of(project.replay(contract, harbor_log(), day), day)
  expect status.deliverables[0].stage == :review_overdue
  expect status.deliverables[0].review_ends_on == date("2027-03-16")
  expect status.milestones[0].invoiceable_from is none
}

test "a defect that's open at acceptance is still the agency's turn" {
  launch =
    log.parse(`{"date": "2027-03-02", "event": "launch", "deliverable": "design", "by": "client"}`)
  day = date("2027-03-02")
  status = of(project.replay(harbor_contract(), harbor_log() + launch, day), day)
  expect status.deliverables[0].stage == :accepted_with_fixes_owed
  expect status.deliverables[0].turn == :agency and status.milestones[0].invoiceable_from == day
}

test "rounds beyond the included ones are counted apart" {
  expect harbor_on("2027-03-02").deliverables[0].rounds == Rounds { included: 1, used: 0, extra: 0 }
  expect harbor_on("2027-03-10").deliverables[0].rounds == Rounds { included: 1, used: 1, extra: 0 }
  expect harbor_on("2027-03-11").deliverables[0].rounds == Rounds { included: 1, used: 1, extra: 1 }
}

test "a milestone can be invoiced from the day that its last part is accepted" {
  expect harbor_on("2027-04-20").milestones[1].waiting_for == ["app"]
  expect harbor_on("2027-04-20").milestones[1].invoiceable_from is none
  expect harbor_on("2027-12-31").milestones[1].invoiceable_from == date("2027-04-21")
}

test "a status can't be dated before the latest entry" {
  harbor = project.replay(harbor_contract(), harbor_log(), date("2027-12-31"))
  expect of(harbor, date("2027-04-05")) fails TooEarly { .. }
}

// The days below are in 2027, and are written as MM-DD.
fn on(day: Str) -> Date { date("2027-{day}") }

fn entry(day: Str, fields: Str) -> Text { "\{\"date\": \"{on(day)}\", {fields}}\n" }

fn app_entry(day: Str, event: Str, fields: Str) -> Text {
  entry(day, "\"event\": \"{event}\", \"deliverable\": \"app\", {fields}")
}

// The app and its release, where admin was signed off and the app delivered on May 3, before these
// entries. They have the timetable accepted on May 5, and it has to keep both of its dates.
fn app_and_release(entries: Str, day: Str) -> (DeliverableStatus, MilestoneStatus) {
  opening = entry("05-03", `"event": "delivery", "deliverable": "admin"`)
    + entry("05-03", `"event": "sign_off", "deliverable": "admin"`)
    + entry("05-03", `"event": "delivery", "deliverable": "app"`)
  status = of(project.replay(harbor_contract(), log.parse(opening + entries), on(day)), on(day))
  app = status.deliverables[1]
  expect app.parts[0].delivered_on == on("05-03") and app.parts[0].accepted_on == on("05-05")
  (app, status.milestones[1])
}

fn timetable_defect(day: Str) -> Text {
  app_entry(day, "objection", `"id": "H-1", "part": "timetable", "criterion": "T1"`)
}

fn timetable_launch() -> Text {
  app_entry("05-05", "launch", `"parts": ["timetable"], "by": "client"`)
}

fn launched_with_defect() -> Text { timetable_defect("05-04") + timetable_launch() }

test "a defect in a launched part holds up the rest of its deliverable" {
  (app, release) = app_and_release(launched_with_defect(), each("05-10", "05-20"))
  expect app.stage == :awaiting_fixes and app.turn == :agency and app.review_ends_on is none
  expect app.parts.map(part => part.accepted_by) == [:live_use, none] and app.rounds.used == 0
  expect release.invoiceable_from is none and release.waiting_for == ["app"]
}

test "a full review period begins when a launched part's defect is fixed or withdrawn" {
  (closing, last_day, day_after) = each(
    (entry("05-24", `"event": "fix", "objection": "H-1"`), "06-07", "06-08"),
    (entry("05-12", `"event": "withdrawal", "objection": "H-1"`), "05-26", "05-27"),
  )

  (reviewed, _) = app_and_release(launched_with_defect() + closing, last_day)
  expect reviewed.turn == :client and reviewed.review_ends_on == on(last_day)

  (app, release) = app_and_release(launched_with_defect() + closing, day_after)
  expect app.parts.map(part => part.accepted_by) == [:live_use, :silence]
  expect app.parts[1].accepted_on == on(day_after) and release.invoiceable_from == on(day_after)
  expect app.rounds.used == 0
}

test "a change request about a part that's then signed off holds up the rest too" {
  entries = app_entry("05-04", "objection", `"id": "H-1", "part": "timetable"`)
    + app_entry("05-05", "sign_off", `"parts": ["timetable"]`)
  (app, release) = app_and_release(entries, "05-20")
  expect app.turn == :agency and app.rounds == Rounds { included: 2, used: 1, extra: 0 }
  expect app.parts.map(part => part.accepted_by) == [:sign_off, none]
  expect release.invoiceable_from is none and release.waiting_for == ["app"]
}

test "a defect is heard while the review is held up, and its fix doesn't clear another" {
  entries = launched_with_defect()
    + app_entry("05-21", "objection", `"id": "H-2", "part": "tickets", "criterion": "K1"`)
    + entry("05-24", `"event": "fix", "objection": "H-2"`)
  (app, _) = app_and_release(entries, "06-30")
  expect app.objections.map(it => it.kind) == [:defect, :defect]
  expect app.objections.map(it => it.outcome) == [none, :fixed]
  expect app.turn == :agency and app.parts[1].accepted_on is none
}

test "a sign-off still accepts while the review is held up, with the fix owed" {
  entries = launched_with_defect() + app_entry("05-21", "sign_off", `"parts": ["tickets"]`)
  (app, release) = app_and_release(entries, "05-21")
  expect app.stage == :accepted_with_fixes_owed and app.turn == :agency
  expect app.accepted_on == on("05-21") and release.invoiceable_from == on("05-21")
}

test "an objection that's raised after the launch holds nothing up" {
  (app, _) = app_and_release(timetable_launch() + timetable_defect("05-06"), "05-18")
  expect app.objections.map(it => it.kind) == [:after_acceptance]
  expect app.parts[1].accepted_by == :silence and app.parts[1].accepted_on == on("05-18")
}

test "a defect holds up no other deliverable" {
  entries = entry("05-03", `"event": "delivery", "deliverable": "admin"`)
    + entry("05-03", `"event": "delivery", "deliverable": "app"`)
    + launched_with_defect()
  status = of(project.replay(harbor_contract(), log.parse(entries), on("05-20")), on("05-20"))
  expect status.deliverables[2].stage == :accepted
  expect status.deliverables[2].accepted_on == on("05-11")
}

// The first period ends on May 17, and the second runs from May 10 to May 24.
test "where periods overlap, a request counts towards the earlier one while its round is open" {
  entries = entry("05-03", `"event": "delivery", "deliverable": "app"`)
    + app_entry("05-04", "objection", `"id": "H-1", "part": "tickets"`)
    + entry("05-10", `"event": "fix", "objection": "H-1"`)
    + app_entry("05-17", "objection", `"id": "H-2", "part": "tickets"`)
    + app_entry("05-18", "objection", `"id": "H-3", "part": "tickets"`)
    + app_entry("05-24", "objection", `"id": "H-4", "part": "timetable"`)
  status = of(project.replay(harbor_contract(), log.parse(entries), on("05-24")), on("05-24"))
  expect status.deliverables[1].objections.map(it => it.round) == [1, 1, 2, 2]
  expect status.deliverables[1].rounds == Rounds { included: 2, used: 2, extra: 0 }
}

fn app_on(day: Str, entries: Str, contract: Contract = harbor_contract()) -> DeliverableStatus {
  of(project.replay(contract, log.parse(entries), on(day)), on(day)).deliverables[1]
}

fn app_delivery(day: Str) -> Text { entry(day, `"event": "delivery", "deliverable": "app"`) }

fn defect(day: Str, id: Str) -> Text {
  app_entry(day, "objection", "\"id\": \"{id}\", \"part\": \"tickets\", \"criterion\": \"K1\"")
}

fn request(day: Str, id: Str) -> Text {
  app_entry(day, "objection", "\"id\": \"{id}\", \"part\": \"tickets\"")
}

fn fix(day: Str, id: Str) -> Text { entry(day, "\"event\": \"fix\", \"objection\": \"{id}\"") }

test "a defect on the day of delivery is heard, though it stands above the delivery" {
  app = app_on("05-18", defect("05-03", "A") + app_delivery("05-03"))
  expect app.objections.map(it => (it.kind, it.outcome)) == [(:defect, none)]
  expect app.turn == :agency and app.rounds.used == 0
  expect app.parts.map(part => part.accepted_on) == [none, none]
}

test "a defect from the day before delivery is early" {
  app = app_on("05-18", defect("05-02", "A") + app_delivery("05-03"))
  expect app.objections.map(it => it.kind) == [:before_delivery]
  expect app.parts.map(part => part.accepted_by) == [:silence, :silence]
  expect app.accepted_on == on("05-18")
}

test "a request's fix moves below the delivery with it" {
  app = app_on("05-04", request("05-03", "A") + fix("05-03", "A") + app_delivery("05-03"))
  expect app.objections.map(it => (it.kind, it.round)) == [(:change_request, 1)]
  expect app.objections[0].outcome == :fixed and app.objections[0].closed_on == on("05-03")
  expect app.review_ends_on == on("05-17")
  expect app.rounds == Rounds { included: 2, used: 1, extra: 0, open_until: none }
}

fn with_app_rounds(included: Size) -> Contract {
  var contract = harbor_contract()
  contract.deliverables[1].included_rounds = included
  contract
}

// Round 1 begins in the period that ends on May 17.
fn requested() -> Text { app_delivery("05-03") + request("05-04", "A") }

test "a round's last day is given from when the next period begins until it's over" {
  entries = requested() + fix("05-10", "A")
  contract = with_app_rounds(each(0, 1))
  expect app_on("05-05", entries, contract).rounds.open_until is none
  expect app_on("05-10", entries, contract).review_ends_on == on("05-24")
  expect app_on("05-10", entries, contract).rounds.open_until == on("05-17")
  expect app_on("05-17", entries, contract).rounds.open_until == on("05-17")
  expect app_on("05-18", entries, contract).rounds.open_until is none
}

test "a request joins the round on its last day, and not on the next" {
  entries = requested() + fix("05-10", "A") + request("05-17", "B") + request("05-18", "C")
  held_up = app_on("05-17", entries, with_app_rounds(1))
  expect held_up.objections[1].round == 1 and held_up.turn == :agency
  expect held_up.rounds.open_until == on("05-17")

  app = app_on("05-18", entries, with_app_rounds(1))
  expect app.objections[2].kind == :extra_request and app.objections[2].round == 2
  expect app.rounds.open_until is none
}

test "a period that follows a withdrawal closes the round like any other" {
  entries =
    requested() + entry("05-05", `"event": "withdrawal", "objection": "A"`) + request("05-18", "B")
  app = app_on("05-05", entries)
  expect app.review_ends_on == on("05-19") and app.rounds.open_until == on("05-17")
  expect app_on("05-18", entries).objections[1].round == 2
}

test "a round has no last day once every part is accepted" {
  entries = requested() + fix("05-10", "A")
  one_part = app_entry("05-11", "sign_off", `"parts": ["tickets"]`)
  expect app_on("05-11", entries + one_part).rounds.open_until == on("05-17")

  whole = entry("05-11", `"event": "sign_off", "deliverable": "app"`)
  expect app_on("05-11", entries + whole).rounds.open_until is none
}

test "a round that begins late closes when the next period begins" {
  entries = app_delivery("05-03")
    + defect("05-04", "A")
    + request("05-25", "B")
    + fix("05-25", "A")
    + fix("05-25", "B")
  expect app_on("05-25", entries).rounds.open_until is none
  expect app_on("05-25", entries + request("05-25", "C")).objections[2].round == 2
}

// The defect is the earliest entry after May 3, though it's on the last line.
fn replayed_through(day: Str) -> Project {
  entries = app_entry("05-03", "delivery", `"review_by": "2027-05-28"`)
    + entry("05-20", `"event": "delivery", "deliverable": "admin"`)
    + defect("05-10", "A")
  project.replay(harbor_contract(), log.parse(entries), on(day))
}

fn failure_on(day: Str, so_far: Project) -> Text {
  _ = of(so_far, on(day)) catch e { return "{e}" }
  "answered"
}

test "a status fails from the day of the earliest entry that a replay left out" {
  var so_far = replayed_through("05-03")
  if each<Str?>(none, "05-05", "05-15") is some(day) {
    so_far.record(:delivery(log.Delivery { date: on(day), deliverable: "design" }))
  }

  expect failure_on(each("05-10", "05-29"), so_far)
    == "the replay left out an entry dated 2027-05-10; replay further for this day's status"
}

test "it's given for an earlier day, or if the replay left nothing out" {
  reviewed = of(replayed_through("05-03"), on(each("05-03", "05-09"))).deliverables[1]
  expect reviewed.stage == :in_review and reviewed.review_ends_on == on("05-28")

  app = of(replayed_through("05-20"), on("05-29")).deliverables[1]
  expect app.objections.map(it => (it.kind, it.outcome)) == [(:defect, none)]
  expect app.parts.map(part => part.accepted_on) == [none, none]
}
