import ./entries { delivery, fix, numbered, objection, refusal_of, replayed_through, withdrawal }
import ./log { Entry, PartIds }

const may_3 = "05-03"

fn numbers_read(entries: [Entry]) -> List<Int> { as_read(numbered(entries)).map(it => it.number) }

test "moved lines come just below the delivery, and keep their order" {
  above: List<Entry> = [
    objection(may_3, "A"),
    objection(may_3, "B"),
    withdrawal(may_3, "B"),
    objection(may_3, "C"),
    fix(may_3, "A"),
  ]
  expect numbers_read(above + [delivery(may_3), objection(may_3, "D"), fix(may_3, "C")])
    == [6, 1, 2, 3, 4, 5, 7, 8]
}

test "an objection moves below the first delivery of its own part" {
  above: List<Entry> = [objection(may_3, "A"), objection(may_3, "B", "timetable")]
  expect numbers_read(above + [delivery(may_3, parts: ["timetable"])]) == [1, 3, 2]
  expect numbers_read(
    above + [
      delivery(may_3, parts: ["timetable"]),
      delivery(may_3),
      delivery(may_3, parts: ["tickets"]),
    ]
  ) == [3, 2, 4, 1, 5]
}

test "delivering a part again moves nothing, wherever its first delivery stands" {
  first = delivery("05-02", parts: each<PartIds?>(none, ["tickets"]))
  expect numbers_read([objection(may_3, "A"), fix(may_3, "A"), delivery(may_3), first])
    == [4, 1, 2, 3]
}

test "the fix of an earlier day's objection doesn't move" {
  expect numbers_read([objection("05-02", "A"), fix(may_3, "A"), delivery(may_3)]) == [1, 2, 3]
}

test "a message gives a moved line's number in the file" {
  expect refusal_of([objection(may_3, "A"), fix(may_3, "A"), fix(may_3, "A"), delivery(may_3)])
    == "line 3: that objection has already been fixed or withdrawn"
  expect refusal_of([fix(may_3, "A"), objection(may_3, "A"), delivery(may_3)])
    == "line 1: no objection 'A' has been raised yet"
}

test "a repeated id is blamed on the objection, and not on a fix" {
  above: List<Entry> = [
    objection(may_3, "A"),
    fix(may_3, "A"),
    objection(may_3, "A", "timetable"),
    fix(may_3, "A"),
  ]
  (first, number) = each<(Id, Int)>(("tickets", 3), ("timetable", 1))
  expect refusal_of(above + [delivery(may_3, parts: [first]), delivery(may_3)])
    == "line {number}: there's already an objection 'A'"
}

test "an id that's repeated after the day of the report changes nothing" {
  today: List<Entry> = [objection(may_3, "A"), fix(may_3, "A"), delivery(may_3, parts: ["tickets"])]
  later: List<Entry> = [objection("05-04", "A", "timetable"), delivery("05-04")]
  expect replayed_through(may_3, each(today + later, later + today)) succeeds
}
