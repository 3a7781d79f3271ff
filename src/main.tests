// These tests run the real main on a simulated machine.
import time
import server/scenarios { CommandResult, run_command, write_file }
import ./samples { billing_lines, contract_text, date, harbor_contract, harbor_log, log_text }

const example_report: [u8] = embed "../example/report.txt"

fn with_example(scene: fn()) {
  scenarios.run(
    main,
    autostart: false,
    files: [("contract", contract_text), ("log", log_text)],
    scene,
  )
}

fn refused(exit_code: u8, message: Str) -> CommandResult {
  CommandResult { exit_code, stderr: "rounds: {message}\n" }
}

test "the example" with scenarios {
  with_example(() => {
    expect run_command("contract log --on 2027-04-07")
      == CommandResult { stdout: example_report.utf8_lossy() }
  })
}

test "the status as JSON" with scenarios {
  with_example(() => {
    output = run_command("contract log --on 2027-04-07 --json").stdout
    expect json.decode<status.Status>(output).deliverables[1].turn == :client
    day = date("2027-04-07")
    expect json.decode<status.Status>(output)
      == status.of(project.replay(harbor_contract(), harbor_log(), day), day)
    expect output.contains(`"invoiceable_from": "2027-03-17"`)
    expect output.contains(`"invoiceable_from": null`)
    expect output.replace(" ", "").contains("\"extra\":1,\n\"open_until\":null\n")
    expect output.contains(`"amount": 24500.50`)
  })
}

test "today is the date where the user is" with scenarios {
  with_example(() => {
    (zone_rule, offset) = each(("EAST-14", 14h), ("WEST+12", -12h))
    heading = "Harbor Ferries app, on {time.date(Clock.now() + offset)}\n"
    expect run_command("TZ={zone_rule} contract log").stdout.starts_with(heading)
  })
}

test "entries after the day are left out, with a warning" with scenarios {
  with_example(() => {
    result = run_command("contract log --on 2027-04-02")
    expect result.exit_code == 0 and result.stdout.contains("app: the agency's turn")
    expect result.stderr == "rounds: left out 1 entry dated after 2027-04-02\n"
  })
}

test "a mistake in a file says where it is, and exits with 1" with scenarios {
  with_example(() => {
    write_file("twice", contract_text.replace("release", "design"))
    expect run_command("twice log")
      == refused(1, "twice: the contract has the milestone 'design' twice")

    write_file("early", `{"date": "2027-03-01", "event": "fix", "objection": "H-1"}`)
    expect run_command("contract early --on 2027-03-01")
      == refused(1, "early: line 1: no objection 'H-1' has been raised yet")

    write_file("empty", "\{}")
    expect run_command("empty log") == refused(1, `empty: "project": is needed`)
    expect run_command("contract empty") == refused(1, `empty: line 1: "event": is needed`)
  })
}

test "a missing file or a bad date exits with 2" with scenarios {
  with_example(() => {
    expect run_command("contract missing") == refused(2, `"missing": no such file or folder`)
    expect run_command("contract log --on 2027-02-30").exit_code == 2
  })
}

// The app includes no rounds, and line 2 is an objection that cites this criterion.
fn run_citing(criterion: Str) -> CommandResult {
  write_file(
    "contract",
    contract_text.replace(`"id": "app",`, `"id": "app", "included_rounds": 0,`),
  )
  delivery = `{"date": "2027-05-03", "event": "delivery", "deliverable": "app"}`
  objection = `"event": "objection", "id": "A", "deliverable": "app", "part": "tickets"`
  write_file(
    "log",
    "{delivery}\n\{\"date\": \"2027-05-04\", {objection}, \"criterion\": \"{criterion}\"}",
  )

  run_command("contract log --on 2027-05-18")
}

test "a criterion in the wrong case, or with spaces around it, stops the report" with scenarios {
  with_example(() => {
    (cited, agreed) = each(("k1", "K1"), ("K1 ", "K1"), ("r1", "R1"))
    expect run_citing(cited)
      == refused(1, "log: line 2: the criterion '{cited}' is written '{agreed}' in the contract")
  })
}

test "so does any other text that isn't one of the part's ids" with scenarios {
  with_example(() => {
    cited = each("K1.", "K1, T1", "K9", "K1\u{200b}", "A paid ticket appears within 5 seconds")
    reason = "the part 'tickets' has no criterion '{cited}'; "
      + "cite one id, or leave the field out for a change request"
    expect run_citing(cited) == refused(1, "log: line 2: {reason}")
  })
}

test "a total that's too large to hold exits with 1" with scenarios {
  with_example(() => {
    invoice =
      `{"date": "2027-04-21", "event": "invoice", "id": "N", "milestones": ["design", "release"]}`
    write_file("log", concat([log_text, each("", invoice)]))

    // With the release, this makes the largest total there is.
    write_file("contract", contract_text.replace("8000", "92233720368523257.57"))
    expect run_command("contract log --on 2027-04-21 --json").stdout
      .contains(": 92233720368547758.07")

    write_file("contract", contract_text.replace("8000", "92233720368523257.58"))
    expect run_command("contract log --on 2027-04-20").stdout.contains("waiting for app")
    expect run_command("contract log --on 2027-04-21")
      == refused(1, "the amounts add up to a total that's too large to hold")
  })
}

fn billing_json(day: Str) -> Text {
  write_file("log", concat([log_text, billing_lines]))
  run_command("contract log --on {day} --json").stdout.replace(" ", "").replace("\n", "")
}

test "the JSON ends with the extras and the totals, and has null for what doesn't apply"
    with scenarios {
  with_example(() => {
    expect billing_json("2027-04-08").ends_with(
      `"waiting_for":["app"],"invoice":null,"invoiced_on":null}],`
        + `"extras":[{"id":"H-4","deliverable":"design","amount":1200.50,"quoted_on":"2027-04-08",`
        + `"approved_on":null,"state":"quoted","invoiceable_from":null,"invoice":null,`
        + `"invoiced_on":null}],"totals":{"ready_to_invoice":8000.00,"invoiced":0.00}}`
    )
    expect billing_json("2027-04-22").count(`"invoice":"N-1","invoiced_on":"2027-04-22"}`) == 2
  })
}

test "an invoice that leaves out both lists stops the report" with scenarios {
  with_example(() => {
    write_file("log", `{"date": "2027-04-08", "event": "invoice", "id": "N-1"}`)
    expect run_command("contract log --on 2027-04-08")
      == refused(1, "log: line 1: the invoice 'N-1' names no milestone or extra")
  })
}

fn run_with_review_by(event: Str, review_by: Str) -> CommandResult {
  rest = `"date": "2027-05-03", "deliverable": "app"`
  write_file("log", "\{\"event\": \"{event}\", {rest}, \"review_by\": \"{review_by}\"}")
  run_command("contract log --on 2027-05-18")
}

test "the report shows a delivery's review date" with scenarios {
  with_example(() => {
    review_by = each("2027-05-28", "9999-12-31")
    expect run_with_review_by("delivery", review_by).stdout
      .contains("\napp: the client's turn, to review by {review_by}\n")
  })
}

test "a bad review date, or one on another event, stops the report" with scenarios {
  with_example(() => {
    (event, review_by, reason) = each(
      ("delivery", "soon", `"review_by": must be a date, such as 2026-01-02`),
      ("delivery", "2027-05-03", "review_by has to be after the delivery's own date"),
      ("sign_off", "2027-05-28", "the name at column 67 isn't allowed here"),
    )

    expect run_with_review_by(event, review_by) == refused(1, "log: line 1: {reason}")
  })
}

// The app is delivered on May 3, and line 2 is about it too, with these fields.
fn run_on_may_4(fields: Str) -> CommandResult {
  delivery = `{"date": "2027-05-03", "event": "delivery", "deliverable": "app"}`
  rest = `"date": "2027-05-04", "deliverable": "app"`
  write_file("log", "{delivery}\n\{{rest}, {fields}}")
  run_command("contract log --on 2027-05-04")
}

test "a null list of parts stops the report" with scenarios {
  with_example(() => {
    event = each(`"sign_off"`, `"launch", "by": "client"`, `"delivery"`)
    expect run_on_may_4("\"event\": {event}, \"parts\": null")
      == refused(1, `log: line 2: "parts": can't be null; leave it out to mean every part`)
  })
}

test "no list of parts means them all, and a null review date means none" with scenarios {
  with_example(() => {
    expect run_on_may_4(`"event": "sign_off"`).stdout.count("on 2027-05-04 by sign-off\n") == 2
    expect run_on_may_4(`"event": "delivery", "review_by": null`).stdout
      .contains("\napp: the client's turn, to review by 2027-05-18\n")
  })
}

fn run_with_design_at(amount: Str) -> CommandResult {
  write_file("contract", contract_text.replace("8000", amount))
  run_command("contract log --on 2027-04-07")
}

test "a milestone's amount can't have three digits after its point, even zeros" with scenarios {
  with_example(() => {
    for amount in ["8.000", "24.500", `"8.000"`] {
      expect run_with_design_at(amount) == refused(
        1,
        `contract: "milestones[0].amount": must have at most 2 digits after the point`,
      )
    }

    for amount in ["8000", "8000.0", "8000.00"] {
      expect run_with_design_at(amount).stdout.contains("design   EUR 8,000.00 ")
    }
  })
}

// The app includes no rounds, and line 3 is a quote for a request.
fn run_quoting(amount: Str) -> CommandResult {
  write_file("contract", contract_text.replace(`"included_rounds": 2`, `"included_rounds": 0`))
  lines: List<Text> = [
    `{"date": "2027-05-03", "event": "delivery", "deliverable": "app"}`,
    `{"date": "2027-05-04", "event": "objection", "id": "A", "deliverable": "app", "part": "tickets"}`,
    `{"date": "2027-05-05", "event": "quote", "objection": "A", "amount": ` + amount + "}",
  ]

  write_file("log", lines.join("\n"))
  run_command("contract log --on 2027-05-05")
}

test "nor can a quote's" with scenarios {
  with_example(() => {
    expect run_quoting("1.200")
      == refused(1, `log: line 3: "amount": must have at most 2 digits after the point`)
    expect run_quoting("1.20").stdout.contains("\n  A  EUR 1.20  ")
    expect run_quoting("1200").stdout.contains("\n  A  EUR 1,200.00  ")
  })
}
