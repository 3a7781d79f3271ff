// These tests run the real main on a simulated machine.
import time
import server/scenarios { CommandResult, run_command, write_file }
import ./entries { client_launch, delivery, fix, invoice, objection, quote, sign_off, status_on }
import ./log { Entry }
import ./samples { billing_lines, contract_text, harbor_entries, log_text }

const example_report: [u8] = embed "../example/report.txt"

fn with_example(scene: fn()) {
  scenarios.run(
    main,
    autostart: false,
    files: [("contract", contract_text), ("log", log_text)],
    scene,
  )
}

fn refused(exit_code: u8, message: Str) -> CommandResult {
  CommandResult { exit_code, stderr: "rounds: {message}\n" }
}

// Entries as the lines of a log.
fn written(entries: [Entry]) -> Text { entries.map(entry => "{json.encode(entry)}\n").join("") }

// The entry's line with one field written as given, for what an Entry can't hold.
fn written_with(entry: Entry, field: Str, value: Str) -> Text {
  var line = json.parse(json.encode(entry)).tree()
  _ = line.remove(field)
  "{line.json().trim_suffix("}")},\"{field}\":{value}}\n"
}

// Runs the command on these two files, for a day in 2027 that's written as MM-DD.
fn run_on(
  day: Str,
  log_source: [u8],
  contract_source: [u8] = contract_text,
  options: Str = "",
) -> CommandResult {
  write_file("contract", contract_source)
  write_file("log", log_source)
  run_command("contract log --on 2027-{day} {options}")
}

fn with_no_rounds() -> List<u8> {
  contract_text.replace(`"included_rounds": 2`, `"included_rounds": 0`)
}

fn with_design_at(amount: Str) -> List<u8> { contract_text.replace("8000", amount) }

test "the example's files give the example's report" with scenarios {
  with_example(() => {
    expect run_command("contract log --on 2027-04-07")
      == CommandResult { stdout: example_report.utf8_lossy() }
  })
}

test "--json prints the whole status" with scenarios {
  with_example(() => {
    output = run_command("contract log --on 2027-04-07 --json").stdout
    expect json.decode<status.Status>(output).deliverables[1].turn == :client
    expect json.decode<status.Status>(output) == status_on("04-07", harbor_entries())
    expect output.contains(`"invoiceable_from": "2027-03-17"`)
    expect output.contains(`"invoiceable_from": null`)
    expect output.replace(" ", "").contains("\"extra\":1,\n\"open_until\":null\n")
    expect output.contains(`"amount": 24500.50`)
  })
}

test "today is the date where the user is" with scenarios {
  with_example(() => {
    (zone_rule, offset) = each(("EAST-14", 14h), ("WEST+12", -12h))
    heading = "Harbor Ferries app, on {time.date(Clock.now() + offset)}\n"
    expect run_command("TZ={zone_rule} contract log").stdout.starts_with(heading)
  })
}

test "entries after the day are left out, with a warning" with scenarios {
  with_example(() => {
    result = run_command("contract log --on 2027-04-02")
    expect result.exit_code == 0 and result.stdout.contains("app: the agency's turn")
    expect result.stderr == "rounds: left out 1 entry dated after 2027-04-02\n"
  })
}

test "an entry after the day isn't checked against the contract, but it has to be readable"
    with scenarios {
  with_example(() => {
    unknown = written([delivery("05-03"), delivery("05-10", "web")])
    result = run_on("05-09", unknown)
    expect result.exit_code == 0
      and result.stdout.starts_with("Harbor Ferries app, on 2027-05-09\n")
    expect result.stderr == "rounds: left out 1 entry dated after 2027-05-09\n"
    expect run_on("05-10", unknown)
      == refused(1, "log: line 2: the contract has no deliverable 'web'")

    unreadable = written([delivery("05-03")]) + written_with(delivery("05-10"), "parts", "null")
    expect run_on("05-09", unreadable)
      == refused(1, `log: line 2: "parts": can't be null; leave it out to mean every part`)
  })
}

test "a mistake in a file says where it is, and exits with 1" with scenarios {
  with_example(() => {
    write_file("twice", contract_text.replace("release", "design"))
    expect run_command("twice log")
      == refused(1, "twice: the contract has the milestone 'design' twice")

    write_file("early", written([fix("03-01", "H-1")]))
    expect run_command("contract early --on 2027-03-01")
      == refused(1, "early: line 1: no objection 'H-1' has been raised yet")

    write_file("empty", "\{}")
    expect run_command("empty log") == refused(1, `empty: "project": is needed`)
    expect run_command("contract empty") == refused(1, `empty: line 1: "event": is needed`)
  })
}

test "a missing file or a bad date exits with 2" with scenarios {
  with_example(() => {
    expect run_command("contract missing") == refused(2, `"missing": no such file or folder`)
    expect run_command("contract log --on 2027-02-30").exit_code == 2
  })
}

test "a criterion in the wrong case, or with spaces around it, stops the report" with scenarios {
  with_example(() => {
    (cited, agreed) = each(("k1", "K1"), ("K1 ", "K1"), ("r1", "R1"))
    entries = [delivery("05-03"), objection("05-04", criterion: cited)]
    expect run_on("05-18", written(entries), with_no_rounds())
      == refused(1, "log: line 2: the criterion '{cited}' is written '{agreed}' in the contract")
  })
}

test "a criterion that's like none of the contract's ids stops the report" with scenarios {
  with_example(() => {
    cited = each("K1.", "K1, T1", "K9", "K1\u{200b}", "A paid ticket appears within 5 seconds")
    reason = "the part 'tickets' has no criterion '{cited}'; "
      + "cite one id, or leave the field out for a change request"
    entries = [delivery("05-03"), objection("05-04", criterion: cited)]
    expect run_on("05-18", written(entries), with_no_rounds())
      == refused(1, "log: line 2: {reason}")
  })
}

test "a total that's too large to hold exits with 1" with scenarios {
  with_example(() => {
    sent = written([invoice("04-21", "N", ["design", "release"])])
    log_source = concat([log_text, each("", sent)])

    // With the release, this makes the largest total there is.
    largest = with_design_at("92233720368523257.57")
    expect run_on("04-21", log_source, largest, "--json").stdout.contains(": 92233720368547758.07")

    too_large = with_design_at("92233720368523257.58")
    expect run_on("04-20", log_source, too_large).stdout.contains("waiting for app")
    expect run_on("04-21", log_source, too_large)
      == refused(1, "the amounts add up to a total that's too large to hold")
  })
}

fn billing_json(day: Str) -> Text {
  output = run_on(day, concat([log_text, billing_lines]), options: "--json").stdout
  output.replace(" ", "").replace("\n", "")
}

test "the JSON ends with the extras and the totals, and has null for what doesn't apply"
    with scenarios {
  with_example(() => {
    expect billing_json("04-08").ends_with(
      `"waiting_for":["app"],"invoice":null,"invoiced_on":null}],`
        + `"extras":[{"id":"H-4","deliverable":"design","amount":1200.50,"quoted_on":"2027-04-08",`
        + `"approved_on":null,"state":"quoted","invoiceable_from":null,"invoice":null,`
        + `"invoiced_on":null}],"totals":{"ready_to_invoice":8000.00,"invoiced":0.00}}`
    )
    expect billing_json("04-22").count(`"invoice":"N-1","invoiced_on":"2027-04-22"}`) == 2
  })
}

test "an invoice that leaves out both lists stops the report" with scenarios {
  with_example(() => {
    expect run_on("04-08", `{"date": "2027-04-08", "event": "invoice", "id": "N-1"}`)
      == refused(1, "log: line 1: the invoice 'N-1' names no milestone or extra")
  })
}

test "the report shows a delivery's review date" with scenarios {
  with_example(() => {
    review_by = each("2027-05-28", "9999-12-31")
    expect run_on("05-18", written_with(delivery("05-03"), "review_by", "\"{review_by}\"")).stdout
      .contains("\napp: the client's turn, to review by {review_by}\n")
  })
}

test "a bad review date, or one on another event, stops the report" with scenarios {
  with_example(() => {
    (entry, review_by, reason) = each(
      (delivery("05-03"), `"soon"`, `"review_by": must be a date, such as 2026-01-02`),
      (delivery("05-03"), `"2027-05-03"`, "review_by has to be after the delivery's own date"),
      (sign_off("05-03"), `"2027-05-28"`, "the name at column 71 isn't allowed here"),
    )

    expect run_on("05-18", written_with(entry, "review_by", review_by))
      == refused(1, "log: line 1: {reason}")
  })
}

test "a null list of parts stops the report" with scenarios {
  with_example(() => {
    entry = each(sign_off("05-04"), client_launch("05-04"), delivery("05-04"))
    expect run_on("05-04", written([delivery("05-03")]) + written_with(entry, "parts", "null"))
      == refused(1, `log: line 2: "parts": can't be null; leave it out to mean every part`)
  })
}

test "no list of parts means them all, and a null review date means none" with scenarios {
  with_example(() => {
    signed_off = written([delivery("05-03"), sign_off("05-04")])
    expect run_on("05-04", signed_off).stdout.count("on 2027-05-04 by sign-off\n") == 2

    again = written([delivery("05-03")]) + written_with(delivery("05-04"), "review_by", "null")
    expect run_on("05-04", again).stdout
      .contains("\napp: the client's turn, to review by 2027-05-18\n")
  })
}

test "a milestone's amount can't have three digits after its point, even zeros" with scenarios {
  with_example(() => {
    for amount in ["8.000", "24.500", `"8.000"`] {
      expect run_on("04-07", log_text, with_design_at(amount)) == refused(
        1,
        `contract: "milestones[0].amount": must have at most 2 digits after the point`,
      )
    }

    for amount in ["8000", "8000.0", "8000.00"] {
      expect run_on("04-07", log_text, with_design_at(amount)).stdout
        .contains("design   EUR 8,000.00 ")
    }
  })
}

// Line 3 is a quote for a request, with its amount written this way.
fn quoted_at(amount: Str) -> Text {
  written([delivery("05-03"), objection("05-04")])
    + written_with(quote("05-05", 0), "amount", amount)
}

test "a quote's amount can't have three digits after its point, even zeros" with scenarios {
  with_example(() => {
    expect run_on("05-05", quoted_at("1.200"), with_no_rounds())
      == refused(1, `log: line 3: "amount": must have at most 2 digits after the point`)
    expect run_on("05-05", quoted_at("1.20"), with_no_rounds()).stdout.contains("\n  A  EUR 1.20  ")
    expect run_on("05-05", quoted_at("1200"), with_no_rounds()).stdout
      .contains("\n  A  EUR 1,200.00  ")
  })
}
