import ./samples { contract_text, harbor_contract }

// The example contract with one edit.
fn edited(before: Str, after: Str) -> Contract { parse(contract_text.replace(before, after)) }

fn flaw_in(contract: Contract) -> Text? {
  contract.check() catch flaw { return flaw.sentence }
  none
}

test "a deliverable has the contract's terms unless it has its own" {
  contract = harbor_contract()
  terms = contract.deliverables.map(deliverable => contract.terms_of(deliverable))
  expect terms.map(term => (term.review_days, term.included_rounds)) == [(5, 1), (10, 2), (5, 2)]
  expect terms[0].calendar
    == Calendar { business_days_only: true, holidays: Set.of([20_903, 20_906]) }
  expect flaw_in(contract) is none
}

test "a clause that's left out doesn't apply" {
  contract = edited(`"silence_is_acceptance": true,`, "")
  terms = contract.terms_of(contract.deliverables[0])
  expect not terms.silence_is_acceptance and terms.live_use_is_acceptance
}

test "a misspelled clause, a repeated criterion or an impossible value is refused" {
  (before, after) = each(
    ("silence_is", "silense_is"),
    (`"T1": `, `"T1": "", "T1": `),
    (`"review_days": 5`, `"review_days": 0`),
    (`"review_days": 10`, `"review_days": -1`),
    (`"included_rounds": 2`, `"included_rounds": -1`),
    ("8000", "-8000"),
    ("8000", "8000.001"),
    ("2027-03-26", "2027-02-30"),
    (`"screens"`, `" "`),
  )

  expect edited(before, after) fails json.Error { .. }
}

test "no id can be blank" {
  id = each(`"admin"`, `"refunds"`, `"R1"`, `"release"`)
  expect edited(id, each(`""`, `" "`)) fails json.Error { .. }
}

test "names have to be known and unambiguous" {
  expect flaw_in(edited(`"id": "admin"`, `"id": "app"`))
    == "the contract has the deliverable 'app' twice"
  expect flaw_in(edited(`"tickets"`, `"timetable"`))
    == "the deliverable 'app' has the part 'timetable' twice"
  expect flaw_in(edited(`"release"`, `"design"`)) == "the contract has the milestone 'design' twice"
  expect flaw_in(edited(`"admin"]`, `"app"]`))
    == "the milestone 'release' has the deliverable 'app' twice"
  expect flaw_in(edited(`"admin"]`, `"web"]`))
    == "the milestone 'release' needs 'web', which isn't a deliverable"
}

test "no deliverable or milestone can be empty, and so accepted from the start" {
  expect flaw_in(edited(`["design"]`, "[]")) == "the milestone 'design' has no deliverables"

  var contract = harbor_contract()
  contract.deliverables[1].parts.clear()
  expect flaw_in(contract) == "the deliverable 'app' has no parts"
}
