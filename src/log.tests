import ./entries
import ./samples { log_text }

const delivery_line = `{"date": "2027-03-01", "event": "delivery", "deliverable": "app"}`

test "the example's log is read" {
  lines = parse(log_text)
  expect lines.size == 15 and lines[14].entry.date().text() == "2027-04-06"
  expect lines[1].entry is :objection(objection) and objection.criterion == "D1"
  expect lines[9].entry is :launch(launch) and launch.by == :client
}

test "every kind of entry is read" {
  (fields, expected) = each(
    (
      `"event": "delivery", "deliverable": "app", "parts": ["tickets"], "review_by": "2027-05-28"`,
      entries.delivery("05-03", parts: ["tickets"], review_by: "05-28"),
    ),
    (
      `"event": "objection", "id": "A", "deliverable": "app", "part": "tickets", "criterion": "K1"`,
      entries.defect("05-03"),
    ),
    (`"event": "fix", "objection": "A"`, entries.fix("05-03")),
    (`"event": "withdrawal", "objection": "A"`, entries.withdrawal("05-03")),
    (
      `"event": "sign_off", "deliverable": "app", "parts": ["tickets"]`,
      entries.sign_off("05-03", parts: ["tickets"]),
    ),
    (
      `"event": "launch", "deliverable": "app", "parts": ["tickets"], "by": "client"`,
      entries.client_launch("05-03", parts: ["tickets"]),
    ),
    (`"event": "quote", "objection": "A", "amount": 1200.50`, entries.quote("05-03", 1200.50)),
    (`"event": "approval", "objection": "A"`, entries.approval("05-03")),
    (
      `"event": "invoice", "id": "N-1", "milestones": ["design"], "extras": ["A"]`,
      entries.invoice("05-03", "N-1", ["design"], ["A"]),
    ),
  )

  expect parse("\{\"date\": \"2027-05-03\", {fields}}") == [Line { number: 1, entry: expected }]
}

test "blank lines are skipped but counted, and Windows line endings are read" {
  expect parse("").is_empty()
  expect parse("\u{feff}{delivery_line}\r\n\r\n  \n{delivery_line}").map(line => line.number)
    == [1, 4]
}

test "a bad entry is refused with its line number" {
  bad = each(
    "not JSON",
    `{"date": "2027-03-01", "event": "party"}`,
    `{"date": "2027-02-29", "event": "delivery", "deliverable": "app"}`,
    `{"date": "2027-03-01", "event": "delivery", "deliverable": "app", "parts": []}`,
    `{"date": "2027-03-01", "event": "sign_off", "deliverable": "app", "part": "tickets"}`,
    `{"date": "2027-03-01", "event": "launch", "deliverable": "app"}`,
    `{"date": "2027-03-01", "event": "quote", "objection": "A"}`,
    `{"date": "2027-03-01", "event": "quote", "objection": "A", "amount": -1}`,
    `{"date": "2027-03-01", "event": "quote", "objection": "A", "amount": 1.005}`,
  )

  expect parse("{delivery_line}\n{bad}\n") fails BadLine { number: 2, .. }
}

fn message_for(source: Str) -> Text {
  _ = parse(source) catch bad { return bad.text() }
  "read"
}

test "an unknown field is blamed on its own line" {
  misspelled = `{"date": "2027-03-01", "event": "sign_off", "deliverable": "app", "part": "a"}`
  expect message_for("{delivery_line}\n{misspelled}\n")
    == "line 2: part isn't allowed here. Did you mean parts?"
}

type Skipped = Int where 0 <= it <= 20

test "a message names the bad line and no other" (skipped: Skipped, at: Size, cut: Bool) {
  var entry = copy log_text.split('\n').list()[each(0..15)]
  if cut { _ = entry.remove(at % entry.size) } else { entry.insert(at % entry.size, 'x') }
  _ = parse(concat(["\n".repeat(skipped), entry])) catch bad {
    expect bad.text().starts_with("line {skipped + 1}: ") and bad.text().count("line ") == 1
    return
  }
}

test "a byte-order mark changes nothing, whatever the first line is" {
  first = each("", " ", "\r", delivery_line)
  source = "{first}{each("", "\n", "\n{delivery_line}")}"
  expect parse("\u{feff}{source}") == parse(source)
}

test "a null is refused in any field but the two where it means none" (entry: Entry) {
  written = json.parse(json.encode(entry))
  for field in written.root().entries() {
    var changed = written.tree()
    expect changed.put(field.name, :null)
    with_null = changed.json()
    if field.name is "criterion" | "review_by" {
      _ = changed.remove(field.name)
      expect parse(with_null) == parse(changed.json())
    } else {
      expect message_for(with_null).starts_with("line 1: \"{field.name}\": ")
    }
  }
}
