import ./entries { delivery, fix, objection, refusal_of, replayed_through, sign_off }
import ./part { Kind }
import ./samples { date, entries_in, harbor_contract, harbor_entries, harbor_log }

// The example project on the day that the app was delivered.
fn started(agreed: Contract = harbor_contract()) -> Project {
  replayed_through("03-22", harbor_entries(), agreed)
}

fn objection_citing(criterion: Id) -> Entry { objection("03-23", criterion: criterion) }

// What `record` says of this entry, in that project.
fn answer_to(entry: Entry) -> Text {
  var project = started()
  project.record(entry) catch refusal { return refusal.text() }
  "recorded"
}

test "only an agreed criterion makes an objection a defect, whatever its note says" {
  (field, kind, rounds) = each<(Str, Kind, Int)>(
    (`"criterion": "K1"`, :defect, 0),
    (`"criterion": null`, :change_request, 1),
    (`"note": "K1"`, :change_request, 1),
  )

  fields = `"date": "2027-03-23", "event": "objection", "id": "X", "deliverable": "app"`
  var project = started()
  project.record(entries_in("\{{fields}, \"part\": \"tickets\", {field}}")[0])
  expect project.reviews[1].parts[1].objections[0].kind == kind
  expect project.reviews[1].schedule.rounds.size == rounds
}

test "an unknown criterion is refused even before delivery or after acceptance" {
  cited = objection(each("05-02", "05-05"), criterion: "K9")
  expect refusal_of([delivery("05-03"), sign_off("05-04"), cited])
    == "line 3: the part 'tickets' has no criterion 'K9'; "
      + "cite one id, or leave the field out for a change request"
}

test "another part's criterion is refused" {
  expect answer_to(objection_citing("T1")) == "the criterion 'T1' belongs to the part 'timetable'"
}

test "another deliverable's criterion is refused" {
  expect answer_to(objection_citing("R1"))
    == "the criterion 'R1' belongs to the deliverable 'admin'"
}

test "a criterion is refused with any spaces around it" {
  cited = each("  k1", "K1\t", "\u{a0}K1\u{a0}")
  expect answer_to(objection_citing(cited))
    == "the criterion '{cited}' is written 'K1' in the contract"
}

// The same project, where the tickets have one more criterion.
fn started_with(criterion: Id) -> Project {
  var contract = harbor_contract()
  contract.deliverables[1].parts[1].criteria[criterion] = "It works"
  started(contract)
}

test "a criterion's exact id wins over one that differs only in case" {
  (agreed, cited) = each<(Id, Str)>(("k1", "k1"), ("k1", "K1"), ("t1", "t1"))
  var project = started_with(agreed)
  project.record(objection_citing(cited))
  expect project.reviews[1].parts[1].objections[0].kind == :defect
}

test "only the case of A to Z and the spaces at either end count as a misspelling" {
  (agreed, cited) = each<(Id, Str)>(("K2", "K 2"), ("É1", "é1"))
  var project = started_with(agreed)
  expect project.record(objection_citing(cited)) fails :unknown_criterion(_, "tickets")
}

test "a misspelled criterion is matched to an agreed id that has spaces around it" {
  var project = started_with(" K2")
  expect project.record(objection_citing("K2")) fails :misspelled_criterion("K2", " K2")
}

test "of several ids that a misspelled criterion is like, the message gives the contract's last" {
  var agreed = harbor_contract()
  agreed.deliverables[1].parts[1].criteria["k1"] = "It works"
  var project = started(agreed)
  expect project.record(objection_citing("K1 ")) fails :misspelled_criterion(_, "k1")

  agreed.deliverables[2].parts[0].criteria[" K1"] = "It works"
  project = started(agreed)
  expect project.record(objection_citing("K1 ")) fails :misspelled_criterion(_, " K1")
}

test "an entry that doesn't fit the contract or the log so far is refused" {
  (entry, message) = each(
    (delivery("03-23", "web"), "the contract has no deliverable 'web'"),
    (delivery("03-23", parts: ["map"]), "the deliverable 'app' has no part 'map'"),
    (sign_off("03-23", "admin"), "the part 'refunds' of 'admin' hasn't been delivered"),
    (objection("03-23", "H-1"), "there's already an objection 'H-1'"),
    (fix("03-23", "H-6"), "no objection 'H-6' has been raised yet"),
    (fix("03-23", "H-3"), "that objection has already been fixed or withdrawn"),
  )

  expect answer_to(entry) == message
}

test "an entry can't be dated before the latest, or at the end of the calendar" {
  expect answer_to(delivery("03-21", "admin")) == "the log has already reached 2027-03-22"
  expect answer_to(:delivery(log.Delivery { date: date("9999-12-31"), deliverable: "admin" }))
    == "a review period from this date would run past the year 9999"
}

test "a replay goes by date, and stops after the given day" {
  var lines = harbor_log()
  lines.swap(0, 14)
  expect replay(harbor_contract(), lines, date("2027-03-22")) == started()
  expect started().objections.keys() == ["H-1", "H-2", "H-3", "H-4"]
}

test "a replay names the line that it can't record" {
  expect replay(harbor_contract(), harbor_log()[2..], date("2027-04-30")) fails BadLine {
    number: 6,
    ..,
  }
}
