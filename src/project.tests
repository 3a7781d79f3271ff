import ./part { Kind }
import ./samples { date, harbor_contract, harbor_log }

// The example project on the day that the app was delivered.
fn started() -> Project { replay(harbor_contract(), harbor_log(), date("2027-03-22")) }

fn entry(fields: Str, on: Str = "2027-03-23") -> Entry {
  log.parse("\{\"date\": \"{on}\", {fields}}")[0].entry
}

fn objection_citing(criterion: Str) -> Entry {
  :objection(log.Objection {
    date: date("2027-03-23"),
    id: "X",
    deliverable: "app",
    part: "tickets",
    criterion,
  })
}

// The message for an entry that's refused.
fn refusal_of(refused: Entry) -> Text {
  var project = started()
  project.record(refused) catch refusal { return refusal.text() }
  "recorded"
}

test "only an agreed criterion makes an objection a defect, whatever its note says" {
  (field, kind, rounds) = each<(Str, Kind, Int)>(
    (`"criterion": "K1"`, :defect, 0),
    (`"criterion": null`, :change_request, 1),
    (`"note": "K1"`, :change_request, 1),
  )

  objection = `"event": "objection", "id": "X", "deliverable": "app", "part": "tickets"`
  var project = started()
  project.record(entry("{objection}, {field}"))
  expect project.reviews[1].parts[1].objections[0].kind == kind
  expect project.reviews[1].schedule.rounds.size == rounds
}

test "an unknown criterion is refused even before delivery or after acceptance" {
  objection = `"event": "objection", "id": "X", "deliverable": "app", "part": "tickets"`
  entries = [
    entry(`"event": "delivery", "deliverable": "app"`, on: "2027-05-03"),
    entry(`"event": "sign_off", "deliverable": "app"`, on: "2027-05-04"),
    entry(objection + `, "criterion": "K9"`, on: each("2027-05-02", "2027-05-05")),
  ]

  lines = List.filled_by(entries.size, at => Line { number: at + 1, entry: entries[at] })
  expect replay(harbor_contract(), lines, date("2027-05-05")) fails BadLine { number: 3, reason }
    and reason
      == "the part 'tickets' has no criterion 'K9'; "
        + "cite one id, or leave the field out for a change request"
}

test "another part's criterion is refused" {
  expect refusal_of(objection_citing("T1")) == "the criterion 'T1' belongs to the part 'timetable'"
}

test "another deliverable's criterion is refused" {
  expect refusal_of(objection_citing("R1"))
    == "the criterion 'R1' belongs to the deliverable 'admin'"
}

test "a criterion is refused with any spaces around it" {
  cited = each("  k1", "K1\t", "\u{a0}K1\u{a0}")
  expect refusal_of(objection_citing(cited))
    == "the criterion '{cited}' is written 'K1' in the contract"
}

// The same project, where the tickets have one more criterion.
fn started_with(criterion: Id) -> Project {
  var contract = harbor_contract()
  contract.deliverables[1].parts[1].criteria[criterion] = "It works"
  replay(contract, harbor_log(), date("2027-03-22"))
}

test "an exact id wins" {
  (agreed, cited) = each<(Id, Str)>(("k1", "k1"), ("k1", "K1"), ("t1", "t1"))
  var project = started_with(agreed)
  project.record(objection_citing(cited))
  expect project.reviews[1].parts[1].objections[0].kind == :defect
}

test "only the case of A to Z and the spaces at either end count as a misspelling" {
  (agreed, cited) = each<(Id, Str)>(("K2", "K 2"), ("É1", "é1"))
  var project = started_with(agreed)
  expect project.record(objection_citing(cited)) fails :unknown_criterion(_, "tickets")
}

test "spaces around the contract's own id are ignored too" {
  var project = started_with(" K2")
  expect project.record(objection_citing("K2")) fails :misspelled_criterion("K2", " K2")
}

test "an entry that doesn't fit the contract or the log so far is refused" {
  (fields, message) = each(
    (`"event": "delivery", "deliverable": "web"`, "the contract has no deliverable 'web'"),
    (
      `"event": "delivery", "deliverable": "app", "parts": ["map"]`,
      "the deliverable 'app' has no part 'map'",
    ),
    (
      `"event": "sign_off", "deliverable": "admin"`,
      "the part 'refunds' of 'admin' hasn't been delivered",
    ),
    (
      `"event": "objection", "id": "H-1", "deliverable": "app", "part": "tickets"`,
      "there's already an objection 'H-1'",
    ),
    (`"event": "fix", "objection": "H-6"`, "no objection 'H-6' has been raised yet"),
    (`"event": "fix", "objection": "H-3"`, "that objection has already been fixed or withdrawn"),
  )

  expect refusal_of(entry(fields)) == message
}

test "an entry can't be dated before the latest, or at the end of the calendar" {
  delivery = `"event": "delivery", "deliverable": "admin"`
  expect refusal_of(entry(delivery, on: "2027-03-21")) == "the log has already reached 2027-03-22"
  expect refusal_of(entry(delivery, on: "9999-12-31"))
    == "a review period from this date would run past the year 9999"
}

test "a replay goes by date, and stops after the given day" {
  var lines = harbor_log()
  lines.swap(0, 14)
  expect replay(harbor_contract(), lines, date("2027-03-22")) == started()
  expect started().objections.keys() == ["H-1", "H-2", "H-3", "H-4"]
}

test "a replay names the line that it can't record" {
  expect replay(harbor_contract(), harbor_log()[2..], date("2027-04-30")) fails BadLine {
    number: 6,
    ..,
  }
}
