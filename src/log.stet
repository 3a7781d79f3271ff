// The project log, which has one JSON object on each line. README.md describes them.
import json { Json }
import time
import ./contract { Amount, Id, are_distinct, check_places }
import ./review { Party }

const byte_order_mark = "\u{feff}"

pub type PartIds = List<Id>
  where not it.is_empty(), "can't be empty; leave it out to mean every part"

// A sign-off, and nothing else: it keeps this name because other programs use it. In this entry and
// the next two, `parts` is none to mean every part.
pub data Work { date: time.Date, deliverable: Id, parts: PartIds? = none, note: Text = "" }

// `review_by` is the day by which the agency asks for an answer, on the whole deliverable.
pub data Delivery {
  date: time.Date,
  deliverable: Id,
  parts: PartIds? = none,
  review_by: time.Date? = none,
  note: Text = "",
}

pub data Launch {
  date: time.Date,
  deliverable: Id,
  parts: PartIds? = none,
  by: Party,
  note: Text = "",
}

// Anything that the client wants changed. `criterion` is what they say that the part fails.
pub data Objection {
  date: time.Date,
  id: Id,
  deliverable: Id,
  part: Id,
  criterion: Id? = none,
  note: Text = "",
}

pub data Closing { date: time.Date, objection: Id, note: Text = "" }

pub data Quote { date: time.Date, objection: Id, amount: Amount, note: Text = "" }
pub data Approval { date: time.Date, objection: Id, note: Text = "" }

// `extras` has the ids of their objections.
pub data Invoice {
  date: time.Date,
  id: Id,
  milestones: List<Id> = [],
  extras: List<Id> = [],
  note: Text = "",
}

// Something that an invoice names. A milestone and an extra may share an id.
pub type Item = milestone(Id) | extra(Id)

pub Item is Shown {
  fn text(self) -> Text {
    match self {
      :milestone(id) => "milestone '{id}'"
      :extra(id) => "extra '{id}'"
    }
  }
}

internal fn Invoice.items(self) -> List<Item> {
  claim every item: Item { result.has(item) == @names(item) }
  claim result.size == @milestones.size + @extras.size
  claim (are_distinct(@milestones) and are_distinct(@extras)) == every later in 0..result.size {
    every earlier in 0..later { result[earlier] != result[later] }
  }

  @milestones.map(id => Item.milestone(id)) + @extras.map(id => Item.extra(id))
}

internal spec fn Invoice.names(self, item: Item) -> Bool {
  match item {
    :milestone(id) => @milestones.has(id)
    :extra(id) => @extras.has(id)
  }
}

pub type Entry =
  | delivery(Delivery)
  | objection(Objection)
  | fix(Closing)
  | withdrawal(Closing)
  | sign_off(Work)
  | launch(Launch)
  | quote(Quote)
  | approval(Approval)
  | invoice(Invoice)

pub Entry is Json { tag = :member("event") }

pub fn Entry.date(self) -> time.Date {
  match self {
    :delivery(delivery) => delivery.date
    :sign_off(sign_off) => sign_off.date
    :objection(objection) => objection.date
    :fix(closing) | :withdrawal(closing) => closing.date
    :launch(launch) => launch.date
    :quote(quote) => quote.date
    :approval(approval) => approval.date
    :invoice(invoice) => invoice.date
  }
}

// Whether this is a delivery of the part that the objection is about.
internal spec fn Entry.delivers_part_of(self, objection: Objection) -> Bool {
  self is :delivery(delivery)
    and delivery.deliverable == objection.deliverable
    and if delivery.parts is some(listed) { listed.has(objection.part) }
}

// An entry and where it stands in the log, counting from 1.
pub data Line { number: Int, entry: Entry }

pub data BadLine { number: Int, reason: Text }

BadLine is Shown {
  fn text(self) -> Text { "line {@number}: {@reason}" }
}

pub fn parse(source: [u8]) -> List<Line> {
  var lines = List<Line>(), number = 0
  for text in (source.strip_prefix(byte_order_mark) else source).split('\n') {
    number += 1
    if text.trim().is_empty() { continue }
    entry = parse_entry(text) catch e {
      // The decoder sees one line at a time, so it places an unknown field on its own line 1.
      fail BadLine { number, reason: "{e}".trim_prefix("line 1: ") }
    }

    lines.push(Line { number, entry })
  }

  lines
}

// An unknown field is refused, since a misspelled `criterion` would turn a defect into a wish.
fn parse_entry(text: [u8]) -> Entry {
  entry = json.decode_strict<Entry>(text)
  if entry is :quote(_) { check_places(json.parse(text).at("amount")) }

  // This search only saves parsing every line twice. JSON has no other way to write a null.
  if text.contains("null") { check_parts(json.parse(text).at("parts")) }
  entry
}

// The decoder takes a null for a missing field, so a blank in an export would mean every part.
fn check_parts(parts: json.Node) {
  if parts.value() is :null {
    fail parts.error("can't be null; leave it out to mean every part")
  }
}
