import ./log { Closing, Delivery, Entry, PartIds }
import ./project
import ./samples { date, harbor_contract }

fn delivery(parts: PartIds? = none, on: Str = "2027-05-03") -> Entry {
  :delivery(Delivery { date: date(on), deliverable: "app", parts })
}

fn objection(id: Id, part: Id = "tickets", on: Str = "2027-05-03") -> Entry {
  :objection(Objection { date: date(on), id, deliverable: "app", part })
}

fn fix(id: Id) -> Entry { :fix(Closing { date: date("2027-05-03"), objection: id }) }

fn withdrawal(id: Id) -> Entry {
  :withdrawal(Closing { date: date("2027-05-03"), objection: id })
}

fn numbered(entries: [Entry]) -> List<Line> {
  List.filled_by(entries.size, at => Line { number: at + 1, entry: entries[at] })
}

fn numbers_read(entries: [Entry]) -> List<Int> { as_read(numbered(entries)).map(it => it.number) }

fn refusal_of(entries: [Entry]) -> Text {
  _ = project.replay(harbor_contract(), numbered(entries), date("2027-05-03")) catch e {
    return "{e}"
  }

  "replayed"
}

test "moved lines come just below the delivery, and keep their order" {
  above: List<Entry> = [objection("A"), objection("B"), withdrawal("B"), objection("C"), fix("A")]
  expect numbers_read(above + [delivery(), objection("D"), fix("C")]) == [6, 1, 2, 3, 4, 5, 7, 8]
}

test "an objection moves below the first delivery of its own part" {
  above: List<Entry> = [objection("A"), objection("B", "timetable")]
  expect numbers_read(above + [delivery(["timetable"])]) == [1, 3, 2]
  expect numbers_read(above + [delivery(["timetable"]), delivery(), delivery(["tickets"])])
    == [3, 2, 4, 1, 5]
}

test "delivering a part again moves nothing, wherever its first delivery stands" {
  first = delivery(each<PartIds?>(none, ["tickets"]), on: "2027-05-02")
  expect numbers_read([objection("A"), fix("A"), delivery(), first]) == [4, 1, 2, 3]
}

test "the fix of an earlier day's objection doesn't move" {
  expect numbers_read([objection("A", on: "2027-05-02"), fix("A"), delivery()]) == [1, 2, 3]
}

test "a message gives a moved line's number in the file" {
  expect refusal_of([objection("A"), fix("A"), fix("A"), delivery()])
    == "line 3: that objection has already been fixed or withdrawn"
  expect refusal_of([fix("A"), objection("A"), delivery()])
    == "line 1: no objection 'A' has been raised yet"
}

test "a repeated id is blamed on the objection, and not on a fix" {
  above: List<Entry> = [objection("A"), fix("A"), objection("A", "timetable"), fix("A")]
  (first, number) = each<(Id, Int)>(("tickets", 3), ("timetable", 1))
  expect refusal_of(above + [delivery([first]), delivery()])
    == "line {number}: there's already an objection 'A'"
}

test "an id that's repeated after the day of the report changes nothing" {
  today: List<Entry> = [objection("A"), fix("A"), delivery(["tickets"])]
  later: List<Entry> = [objection("A", "timetable", on: "2027-05-04"), delivery(on: "2027-05-04")]
  expect refusal_of(each(today + later, later + today)) == "replayed"
}
