import ./contract { Contract }
import ./log { Closing, Entry, Line, PartIds, Work }
import ./samples { date, harbor_contract }
import ./status { Status }

// The days below are in 2027, and are written as MM-DD.
fn on(day: Str) -> Date { date("2027-{day}") }

fn delivery(deliverable: Id = "app") -> Entry { :delivery(Work { date: on("05-03"), deliverable }) }

fn objection(day: Str, id: Id = "A", criterion: Id? = none) -> Entry {
  :objection(log.Objection { date: on(day), id, deliverable: "app", part: "tickets", criterion })
}

fn quote(day: Str, amount: Amount, id: Id = "A") -> Entry {
  :quote(Quote { date: on(day), objection: id, amount })
}

fn fix(day: Str) -> Entry { :fix(Closing { date: on(day), objection: "A" }) }
fn withdrawal(day: Str) -> Entry { :withdrawal(Closing { date: on(day), objection: "A" }) }

// The app is delivered in line 1, and request A is line 2.
fn requested(later: [Entry]) -> List<Entry> { [delivery(), objection("05-04")] + later }

fn status_on(day: Str, entries: [Entry], included_rounds: Size = 0) -> Status {
  var agreed = harbor_contract()
  agreed.deliverables[1].included_rounds = included_rounds
  lines = List.filled_by(entries.size, at => Line { number: at + 1, entry: entries[at] })
  status.of(project.replay(agreed, lines, on(day)), on(day))
}

fn refusal_of(entries: [Entry], included_rounds: Size = 0) -> Text {
  _ = status_on("12-31", entries, included_rounds) catch log.BadLine(bad) { return bad.text() }
  "replayed"
}

fn quoted_twice() -> List<Entry> { requested([quote("05-05", 1500), quote("05-06", 1200.50)]) }

test "a later quote replaces the price, and quoting holds nothing up" {
  shown = status_on("05-18", quoted_twice())
  expect shown.deliverables[1].parts.map(it => it.accepted_by) == [:silence, :silence]
  expect shown.extras.map(it => (it.id, it.deliverable, it.amount, it.quoted_on, it.state))
    == [("A", "app", 1200.50, on("05-06"), :quoted)]
}

test "an extra that's closed without approval isn't charged" {
  closed = quoted_twice() + [each(fix("05-19"), withdrawal("05-19"))]
  expect status_on("05-19", closed).extras[0].state == :not_charged
  expect refusal_of(closed + [quote("05-20", 1)])
    == "line 6: that objection has already been fixed or withdrawn"
}

test "extras are in the order of their first quotes" {
  entries = requested([
    objection("05-04", "B"),
    quote("05-05", 1, "B"),
    quote("05-06", 2),
    quote("05-07", 3, "B"),
  ])
  expect status_on("05-07", entries).extras.map(it => (it.id, it.amount)) == [("B", 3), ("A", 2)]
}

test "an objection that cites an agreed criterion can't be quoted, whenever it was raised" {
  day = each("04-20", "05-05", "05-19")
  expect refusal_of(requested([objection(day, "B", "K1"), quote(day, 100, "B")]))
    == "line 4: the objection 'B' cites the agreed criterion 'K1', so it can't be quoted"
  expect refusal_of(requested([objection(day, "B", "K9"), quote(day, 100, "B")])) == "replayed"
}

test "nor can a request in an included round, or one that's unknown" {
  expect refusal_of(requested([quote("05-05", 100)]), included_rounds: 1)
    == "line 3: the objection 'A' is in an included round, so it can't be quoted"
  expect refusal_of(requested([quote("05-05", 100, "B")]))
    == "line 3: no objection 'B' has been raised yet"
}

test "a request above its day's delivery isn't quoted as an early one" {
  expect refusal_of([objection("05-03"), quote("05-03", 250), delivery()], included_rounds: 1)
    == "line 2: the objection 'A' is in an included round, so it can't be quoted"
}
