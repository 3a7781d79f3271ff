import ./contract { Contract }
import ./entries { delivery, fix, objection, sign_off, status_on }
import ./log { Entry }
import ./samples {
  billing_lines, entries_in, harbor_contract, harbor_entries, log_text, with_app_rounds,
  without_silence_clause,
}

const expected: [u8] = embed "../example/report.txt"
const readme: [u8] = embed "../README.md"

fn report_on(day: Str, entries: [Entry], agreed: Contract = harbor_contract()) -> Text {
  text(status_on(day, entries, agreed))
}

test "the example's report" {
  expect report_on("04-07", harbor_entries()).bytes == expected
}

test "README.md shows the example's report" { expect readme.contains(expected) }

test "each stage says whose turn it is" {
  report = report_on("03-24", harbor_entries(), without_silence_clause())
  expect report.contains("\ndesign: the client's turn, but the review was due by 2027-03-16\n")
  expect report.contains("\napp: the agency's turn, to fix what's open\n")
  expect report.contains("\nadmin: the agency's turn, to deliver\n")
  expect report.contains("    refunds  not delivered\n")

  expect report_on("03-24", harbor_entries() + [sign_off("03-24")], without_silence_clause())
    .contains("\napp: accepted on 2027-03-24, and the agency's turn, to fix what's open\n")
}

test "an early objection is noted, and a milestone names all that it waits for" {
  report = report_on("03-02", [objection("03-02", "X")])
  expect report.contains("\n    X  tickets  raised before delivery  noted\n")
  expect report.ends_with(
    "\n  release  EUR 24,500.50  waiting for app, admin\n"
      + "\nReady to invoice: EUR 0.00. Invoiced: EUR 0.00.\n"
  )
}

test "text from the files can't forge a line" {
  var contract = harbor_contract()
  contract.project = "App\nforged"
  report = report_on("03-02", entries_in(log_text.replace("Gray", `\nforged\u001b`)), contract)
  expect not report.contains("\nforged") and not report.contains("\u{1b}")
}

// The app includes one round, and a request in it is fixed on May 10, before these entries.
fn report_after_a_fix(day: Str, later: [Entry]) -> Text {
  report_on(day, [delivery("05-03"), objection("05-04"), fix("05-10")] + later, with_app_rounds(1))
}

test "a round's last day is shown under the rounds used" {
  expect report_after_a_fix("05-10", []).contains(
    "\n  Included rounds used: 1 of 1\n  Round 1 takes change requests until 2027-05-17\n  Parts\n"
  )

  expect report_after_a_fix("05-19", [objection("05-18", "B"), fix("05-19", "B")])
    .contains("1 of 1, and 1 extra\n  Round 2 takes change requests until 2027-05-24\n")
}

test "an accepted deliverable has no line for an open round" {
  expect not report_after_a_fix("05-11", [sign_off("05-11")]).contains("takes change requests")
}

fn billed_on(day: Str, lines: [u8] = billing_lines, agreed: Contract = harbor_contract()) -> Text {
  report_on(day, harbor_entries() + entries_in(lines), agreed)
}

test "the extras follow the milestones, and the totals come last" {
  expect billed_on("04-22").ends_with("""
    by sign-off

    Milestones
      design   EUR 8,000.00   invoiced on 2027-04-22 as N-1
      release  EUR 24,500.50  can be invoiced from 2027-04-21

    Extras
      H-4  EUR 1,200.50  invoiced on 2027-04-22 as N-1

    Ready to invoice: EUR 24,500.50. Invoiced: EUR 9,200.50.

    """)
}

test "an extra's state is worded in its own row and its objection's" {
  (day, lines, objection, extra) = each<(Str, List<u8>, Str, Str)>(
    ("04-08", billing_lines, "quoted", "waiting for approval"),
    ("04-09", billing_lines, "approved", "waiting for the work"),
    ("04-12", billing_lines, "fixed on 2027-04-12", "can be invoiced from 2027-04-12"),
    ("04-12", billing_lines.replace("fix", "withdrawal"), "withdrawn on 2027-04-12", "not charged"),
  )

  report = billed_on(day, lines)
  expect report.contains("extra request, round 2   {objection}  ")
  expect report.contains("\n  H-4  EUR 1,200.50  {extra}\n")
}

test "an extra that's done waits for acceptance" {
  expect billed_on("04-12", agreed: without_silence_clause())
    .contains("EUR 1,200.50  waiting for acceptance\n")
}

test "the totals are left out only when there's no milestone and no extra" {
  agreed = Contract { ..harbor_contract(), milestones: [] }
  expect billed_on("04-07", agreed: agreed).ends_with("by sign-off\n")
  expect billed_on("04-08", agreed: agreed).ends_with("""
    by sign-off

    Extras
      H-4  EUR 1,200.50  waiting for approval

    Ready to invoice: EUR 0.00. Invoiced: EUR 0.00.

    """)
}

test "neither a currency nor an invoice's id can forge a line" {
  agreed = Contract { ..harbor_contract(), currency: "EUR\nforged" }
  report = billed_on("04-22", billing_lines.replace("N-1", `N\nforged`), agreed)
  expect not report.contains("\nforged")
}
