import ./contract { Contract }
import ./log
import ./project
import ./samples { billing_lines, date, harbor_contract, harbor_log, log_text }
import ./status

const expected: [u8] = embed "../example/report.txt"

fn report_on(day: Str, contract: Contract, lines: [log.Line]) -> Text {
  text(status.of(project.replay(contract, lines, date(day)), date(day)))
}

test "the example's report" {
  expect report_on("2027-04-07", harbor_contract(), harbor_log()).bytes == expected
}

test "each stage says whose turn it is" {
  var contract = harbor_contract()
  contract.silence_is_acceptance = false
  report = report_on("2027-03-24", contract, harbor_log())
  expect report.contains("\ndesign: the client's turn, but the review was due by 2027-03-16\n")
  expect report.contains("\napp: the agency's turn, to fix what's open\n")
  expect report.contains("\nadmin: the agency's turn, to deliver\n")
  expect report.contains("    refunds  not delivered\n")

  sign_off = log.parse(`{"date": "2027-03-24", "event": "sign_off", "deliverable": "app"}`)
  expect report_on("2027-03-24", contract, harbor_log() + sign_off)
    .contains("\napp: accepted on 2027-03-24, and the agency's turn, to fix what's open\n")
}

test "an early objection is noted, and a milestone names all that it waits for" {
  early = log.parse(
    `{"date": "2027-03-02", "event": "objection", "id": "X", "deliverable": "app", "part": "tickets"}`
  )
  report = report_on("2027-03-02", harbor_contract(), early)
  expect report.contains("\n    X  tickets  raised before delivery  noted\n")
  expect report.ends_with(
    "\n  release  EUR 24,500.50  waiting for app, admin\n"
      + "\nReady to invoice: EUR 0.00. Invoiced: EUR 0.00.\n"
  )
}

test "text from the files can't forge a line" {
  var contract = harbor_contract()
  contract.project = "App\nforged"
  report = report_on("2027-03-02", contract, log.parse(log_text.replace("Gray", `\nforged\u001b`)))
  expect not report.contains("\nforged") and not report.contains("\u{1b}")
}

fn fixed_request(id: Id, raised_on: Str, fixed_on: Str) -> List<log.Entry> {
  [
    :objection(log.Objection { date: date(raised_on), id, deliverable: "app", part: "tickets" }),
    :fix(log.Closing { date: date(fixed_on), objection: id }),
  ]
}

// The app includes one round, and a request in it is fixed on May 10, before these entries.
fn report_after_a_fix(day: Str, later: [log.Entry]) -> Text {
  var contract = harbor_contract()
  contract.deliverables[1].included_rounds = 1
  delivery = log.Entry.delivery(log.Delivery { date: date("2027-05-03"), deliverable: "app" })
  entries = [delivery] + fixed_request("A", "2027-05-04", "2027-05-10") + later
  report_on(day, contract, entries.map(entry => log.Line { number: 1, entry }))
}

test "a round's last day is shown under the rounds used" {
  expect report_after_a_fix("2027-05-10", []).contains(
    "\n  Included rounds used: 1 of 1\n  Round 1 takes change requests until 2027-05-17\n  Parts\n"
  )

  expect report_after_a_fix("2027-05-19", fixed_request("B", "2027-05-18", "2027-05-19"))
    .contains("1 of 1, and 1 extra\n  Round 2 takes change requests until 2027-05-24\n")
}

test "an accepted deliverable has no line for an open round" {
  sign_off = log.Entry.sign_off(log.Work { date: date("2027-05-11"), deliverable: "app" })
  expect not report_after_a_fix("2027-05-11", [sign_off]).contains("takes change requests")
}

fn billed_on(day: Str, lines: [u8] = billing_lines, agreed: Contract = harbor_contract()) -> Text {
  report_on(day, agreed, harbor_log() + log.parse(lines))
}

test "the extras follow the milestones, and the totals come last" {
  expect billed_on("2027-04-22").ends_with("""
    by sign-off

    Milestones
      design   EUR 8,000.00   invoiced on 2027-04-22 as N-1
      release  EUR 24,500.50  can be invoiced from 2027-04-21

    Extras
      H-4  EUR 1,200.50  invoiced on 2027-04-22 as N-1

    Ready to invoice: EUR 24,500.50. Invoiced: EUR 9,200.50.

    """)
}

test "an extra's state is worded in its own row and its objection's" {
  (day, lines, objection, extra) = each<(Str, List<u8>, Str, Str)>(
    ("2027-04-08", billing_lines, "quoted", "waiting for approval"),
    ("2027-04-09", billing_lines, "approved", "waiting for the work"),
    ("2027-04-12", billing_lines, "fixed on 2027-04-12", "can be invoiced from 2027-04-12"),
    (
      "2027-04-12",
      billing_lines.replace("fix", "withdrawal"),
      "withdrawn on 2027-04-12",
      "not charged",
    ),
  )

  report = billed_on(day, lines)
  expect report.contains("extra request, round 2   {objection}  ")
  expect report.contains("\n  H-4  EUR 1,200.50  {extra}\n")
}

test "an extra that's done waits for acceptance" {
  agreed = Contract { ..harbor_contract(), silence_is_acceptance: false }
  expect billed_on("2027-04-12", agreed: agreed).contains("EUR 1,200.50  waiting for acceptance\n")
}

test "the totals are left out only when there's no milestone and no extra" {
  agreed = Contract { ..harbor_contract(), milestones: [] }
  expect billed_on("2027-04-07", agreed: agreed).ends_with("by sign-off\n")
  expect billed_on("2027-04-08", agreed: agreed).ends_with("""
    by sign-off

    Extras
      H-4  EUR 1,200.50  waiting for approval

    Ready to invoice: EUR 0.00. Invoiced: EUR 0.00.

    """)
}

test "neither a currency nor an invoice's id can forge a line" {
  agreed = Contract { ..harbor_contract(), currency: "EUR\nforged" }
  report = billed_on("2027-04-22", billing_lines.replace("N-1", `N\nforged`), agreed)
  expect not report.contains("\nforged")
}
