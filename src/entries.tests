// Builds log entries for the example's contract, and replays them, for other modules' tests.
// Each helper takes its day first. Days are in 2027, and are written as MM-DD. Unless a test says
// otherwise, an entry is about the app, and an objection is called A and is about its tickets.
import time { Date }
import ./contract { Amount, Contract, Id }
import ./deliverables { DeliverableStatus }
import ./log {
  Approval, Closing, Delivery, Entry, Invoice, Launch, Line, Objection, PartIds, Quote, Work,
}
import ./project { Project }
import ./samples { date, harbor_contract }
import ./status { Status }

pub fn on(day: Str) -> Date { date("2027-{day}") }

pub fn delivery(
  day: Str,
  deliverable: Id = "app",
  parts: PartIds? = none,
  review_by: Str? = none,
) -> Entry {
  :delivery(Delivery { date: on(day), deliverable, parts, review_by: review_by.map(it => on(it)) })
}

// With no criterion, it's a request for a change.
pub fn objection(day: Str, id: Id = "A", part: Id = "tickets", criterion: Id? = none) -> Entry {
  :objection(Objection { date: on(day), id, deliverable: "app", part, criterion })
}

pub fn defect(day: Str, id: Id = "A") -> Entry { objection(day, id, criterion: "K1") }

pub fn fix(day: Str, id: Id = "A") -> Entry { :fix(Closing { date: on(day), objection: id }) }

pub fn withdrawal(day: Str, id: Id = "A") -> Entry {
  :withdrawal(Closing { date: on(day), objection: id })
}

pub fn sign_off(day: Str, deliverable: Id = "app", parts: PartIds? = none) -> Entry {
  :sign_off(Work { date: on(day), deliverable, parts })
}

pub fn client_launch(day: Str, deliverable: Id = "app", parts: PartIds? = none) -> Entry {
  :launch(Launch { date: on(day), deliverable, parts, by: :client })
}

pub fn quote(day: Str, amount: Amount, id: Id = "A") -> Entry {
  :quote(Quote { date: on(day), objection: id, amount })
}

pub fn approval(day: Str, id: Id = "A") -> Entry {
  :approval(Approval { date: on(day), objection: id })
}

pub fn invoice(day: Str, id: Id, milestones: List<Id> = [], extras: List<Id> = []) -> Entry {
  :invoice(Invoice { date: on(day), id, milestones, extras })
}

pub fn numbered(entries: [Entry]) -> List<Line> {
  List.filled_by(entries.size, at => Line { number: at + 1, entry: entries[at] })
}

pub fn replayed_through(
  day: Str,
  entries: [Entry],
  agreed: Contract = harbor_contract(),
) -> Project {
  project.replay(agreed, numbered(entries), on(day))
}

pub fn status_on(day: Str, entries: [Entry], agreed: Contract = harbor_contract()) -> Status {
  status.of(replayed_through(day, entries, agreed), on(day))
}

pub fn app_on(
  day: Str,
  entries: [Entry],
  agreed: Contract = harbor_contract(),
) -> DeliverableStatus {
  status_on(day, entries, agreed).deliverables[1]
}

pub fn silence_accepts_on(
  day: Str,
  entries: [Entry],
  agreed: Contract = harbor_contract(),
) -> Bool {
  app_on(day, entries, agreed).parts
    .all(it => it.accepted_on == on(day) and it.accepted_by == :silence)
}

// The message that stops a replay of the whole year, or "replayed" if there's none.
pub fn refusal_of(entries: [Entry], agreed: Contract = harbor_contract()) -> Text {
  _ = status_on("12-31", entries, agreed) catch log.BadLine(bad) { return bad.text() }
  "replayed"
}
