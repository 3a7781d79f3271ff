import ./contract { Contract }
import ./deliverables { Rounds }
import ./entries {
  app_on, approval, defect, delivery, fix, invoice, objection, on, quote, refusal_of, sign_off,
  silence_accepts_on, status_on, withdrawal,
}
import ./log { Entry }
import ./project { Project }
import ./report
import ./samples { harbor_contract, with_app_rounds }
import ./status
import ./totals { Totals }

// Under this contract, every request for a change to the app is an extra one.
fn no_rounds() -> Contract { with_app_rounds(0) }

// The app is delivered in line 1, and request A is line 2.
fn requested(later: [Entry]) -> List<Entry> { [delivery("05-03"), objection("05-04")] + later }

fn quoted_twice() -> List<Entry> { requested([quote("05-05", 1500), quote("05-06", 1200.50)]) }

test "a later quote replaces the price, and quoting holds nothing up" {
  shown = status_on("05-18", quoted_twice(), no_rounds())
  expect shown.deliverables[1].parts.map(it => it.accepted_by) == [:silence, :silence]
  expect shown.extras.map(it => (it.id, it.deliverable, it.amount, it.quoted_on, it.state))
    == [("A", "app", 1200.50, on("05-06"), :quoted)]
}

test "an extra that's closed without approval isn't charged" {
  closed = quoted_twice() + [each(fix("05-19"), withdrawal("05-19"))]
  expect status_on("05-19", closed, no_rounds()).extras[0].state == :not_charged
  expect refusal_of(closed + [each(quote("05-20", 1), approval("05-20"))], no_rounds())
    == "line 6: that objection has already been fixed or withdrawn"
}

test "fixing an extra request with no quote begins a review, and withdrawing it doesn't" {
  fixed = status_on("05-18", requested([fix("05-10")]), no_rounds())
  expect fixed.deliverables[1].stage == :in_review and fixed.extras.is_empty()
  expect fixed.deliverables[1].review_ends_on == on("05-24")
  expect silence_accepts_on("05-18", requested([withdrawal("05-10")]), no_rounds())
}

test "extras are in the order of their first quotes" {
  entries = requested([
    objection("05-04", "B"),
    quote("05-05", 1, "B"),
    quote("05-06", 2),
    quote("05-07", 3, "B"),
  ])
  expect status_on("05-07", entries, no_rounds()).extras.map(it => (it.id, it.amount))
    == [("B", 3), ("A", 2)]
}

test "an objection that cites an agreed criterion can't be quoted, whenever it was raised" {
  day = each("04-20", "05-05", "05-19")
  expect refusal_of(requested([defect(day, "B"), quote(day, 100, "B")]), no_rounds())
    == "line 4: the objection 'B' cites the agreed criterion 'K1', so it can't be quoted"
  expect refusal_of(requested([objection(day, "B"), quote(day, 100, "B")]), no_rounds())
    == "replayed"
}

test "a request in an included round can't be quoted, and nor can an unknown one" {
  expect refusal_of(requested([quote("05-05", 100)]), with_app_rounds(1))
    == "line 3: the objection 'A' is in an included round, so it can't be quoted"
  expect refusal_of(requested([quote("05-05", 100, "B")]), no_rounds())
    == "line 3: no objection 'B' has been raised yet"
}

test "a request above its day's delivery isn't quoted as an early one" {
  expect refusal_of(
    [objection("05-03"), quote("05-03", 250), delivery("05-03")],
    with_app_rounds(1),
  ) == "line 2: the objection 'A' is in an included round, so it can't be quoted"
}

// The approval comes on the review period's last day.
fn approved() -> List<Entry> { requested([quote("05-06", 1200.50), approval("05-17")]) }

test "an approved extra holds up the review, and keeps its kind and round" {
  shown = status_on("05-18", approved(), no_rounds())
  app = shown.deliverables[1]
  expect app.turn == :agency and app.parts.map(it => it.accepted_on) == [none, none]
  expect app.objections.map(it => (it.kind, it.round)) == [(:extra_request, 1)]
  expect app.rounds == Rounds { included: 0, used: 0, extra: 1 }
  expect shown.extras[0].state == :approved and shown.extras[0].approved_on == on("05-17")
}

test "an approved extra's fix begins a review, and it can be invoiced once its part is accepted" {
  done = status_on("05-20", approved() + [fix("05-20")], no_rounds())
  expect done.extras[0].state == :done and done.deliverables[1].review_ends_on == on("06-03")

  accepted = status_on("06-04", approved() + [fix("05-20")], no_rounds())
  expect accepted.deliverables[1].parts.map(it => it.accepted_by) == [:silence, :silence]
  expect accepted.extras[0].state == :invoiceable
  expect accepted.extras[0].invoiceable_from == on("06-04")
}

test "an approved extra's withdrawal begins a review, and it's never charged" {
  entries = approved() + [withdrawal("05-20")]
  expect app_on("05-20", entries, no_rounds()).review_ends_on == on("06-03")

  extra = status_on(each("05-20", "06-04"), entries, no_rounds()).extras[0]
  expect extra.state == :not_charged and extra.invoiceable_from is none
}

test "an approval needs a quote, and settles the price for good" {
  expect refusal_of(requested([approval("05-05")]), no_rounds())
    == "line 3: the objection 'A' hasn't been quoted"
  expect refusal_of(approved() + [each(quote("05-17", 2000), approval("05-17"))], no_rounds())
    == "line 5: that objection's price has already been approved"
}

// The approval is a day too late to stop silence.
fn approved_late() -> List<Entry> {
  requested([delivery("05-03", "admin"), quote("05-06", 1200.50), approval("05-18"), fix("05-25")])
}

test "an approval undoes no acceptance, and the extra can then be invoiced from its fix" {
  shown = status_on("05-18", approved_late(), no_rounds())
  expect shown.deliverables[1].stage == :accepted_with_fixes_owed
  expect shown.deliverables[1].parts.map(it => it.accepted_by) == [:silence, :silence]
  expect shown.milestones[1].invoiceable_from == on("05-18")
  expect status_on("05-25", approved_late(), no_rounds()).extras[0].invoiceable_from == on("05-25")
}

fn with_tickets_signed_off() -> List<Entry> {
  requested([quote("05-05", 400), approval("05-06"), fix("05-07")])
    + [sign_off("05-10", parts: ["tickets"])]
    + [objection("05-11", "B"), quote("05-11", 300, "B"), approval("05-12", "B")]
}

test "an extra waits only for its own part's acceptance" {
  shown = status_on("05-10", with_tickets_signed_off(), no_rounds())
  expect shown.extras[0].invoiceable_from == on("05-10")
  expect shown.deliverables[1].stage == :in_review
  expect shown.deliverables[1].review_ends_on == on("05-21")
}

test "an approved extra on an accepted part holds up the rest" {
  app = app_on("05-24", with_tickets_signed_off(), no_rounds())
  expect app.turn == :agency and app.parts[0].accepted_on is none
  expect app.objections[1].kind == :after_acceptance and app.objections[1].round is none
}

test "an early request that's approved holds up the review, and uses no round" {
  entries = [
    objection("04-20"),
    quote("04-21", 900),
    approval("04-22"),
    delivery("05-03"),
    fix("05-19"),
  ]
  app = app_on("05-18", entries, no_rounds())
  expect app.turn == :agency and app.parts.map(it => it.accepted_on) == [none, none]
  expect app.rounds == Rounds { included: 0, used: 0, extra: 0 }

  shown = status_on("06-03", entries, no_rounds())
  expect shown.deliverables[1].parts.map(it => it.accepted_by) == [:silence, :silence]
  expect shown.extras[0].invoiceable_from == on("06-03")
}

test "a quote and an approval move below the delivery with their objection" {
  entries = [
    objection("05-03"),
    quote("05-03", 250),
    approval("05-03"),
    fix("05-03"),
    delivery("05-03"),
  ]
  shown = status_on("05-03", entries, no_rounds())
  expect shown.deliverables[1].objections.map(it => (it.kind, it.round)) == [(:extra_request, 1)]
  expect shown.extras[0].state == :done
  expect status_on("05-18", entries, no_rounds()).extras[0].invoiceable_from == on("05-18")
}

fn invoiced() -> List<Entry> {
  approved_late() + [invoice("05-26", "N-1", ["release"], ["A"])]
}

test "an invoice marks just its items, and leaves the day they could be invoiced from" {
  shown = status_on("05-26", invoiced(), no_rounds())
  expect shown.milestones.map(it => (it.invoiceable_from, it.invoice, it.invoiced_on))
    == [(none, none, none), (on("05-18"), "N-1", on("05-26"))]
  expect shown.extras.map(it => (it.state, it.invoiceable_from, it.invoice, it.invoiced_on))
    == [(:invoiced, on("05-25"), "N-1", on("05-26"))]
  expect report.text(shown).count("  invoiced on 2027-05-26 as N-1\n") == 2
  expect report.text(shown).ends_with("\n\nReady to invoice: EUR 0.00. Invoiced: EUR 25,701.00.\n")
}

// N-0 is line 5, above the approval.
fn with_release_invoiced(day: Str) -> List<Entry> {
  invoiced()[..4] + [invoice(day, "N-0", ["release"])] + invoiced()[4..]
}

test "silence earns a milestone on the day after the review, and it's invoiced only once" {
  expect refusal_of(with_release_invoiced("05-17"), no_rounds())
    == "line 5: the milestone 'release' can't be invoiced at this point in the log"
  expect status_on("05-18", with_release_invoiced("05-18"), no_rounds()).milestones[1].invoice
    == "N-0"
  expect refusal_of(with_release_invoiced("05-18"), no_rounds())
    == "line 8: the milestone 'release' has already been invoiced as 'N-0'"
}

test "a refused invoice names the item at fault" {
  (refused, reason) = each(
    (
      invoice("05-24", "N-2", [], ["A"]),
      "the extra 'A' can't be invoiced at this point in the log",
    ),
    (invoice("05-25", "N-2", [], ["A", "A"]), "the invoice names the extra 'A' twice"),
    (
      invoice("05-25", "N-2", ["release", "release"]),
      "the invoice names the milestone 'release' twice",
    ),
    (invoice("05-25", "N-2"), "the invoice 'N-2' names no milestone or extra"),
    (invoice("05-25", "N-2", ["release", "final"]), "there's no milestone 'final'"),
    (invoice("05-25", "N-2", [], ["release"]), "there's no extra 'release'"),
    (invoice("05-26", "N-2", [], ["A"]), "the extra 'A' has already been invoiced as 'N-1'"),
    (invoice("05-26", "N-1", ["design"]), "there's already an invoice 'N-1'"),
  )

  expect refusal_of(invoiced() + [refused], no_rounds()) == "line 8: {reason}"
}

test "an invoice has to stand below the fix that it needs" {
  expect refusal_of([invoice("05-25", "N-1", [], ["A"])] + approved_late(), no_rounds())
    == "line 1: the extra 'A' can't be invoiced at this point in the log"
  expect refusal_of(approved_late() + [invoice("05-25", "N-1", [], ["A"])], no_rounds())
    == "replayed"
}

test "a milestone and an extra that share an id are invoiced apart" {
  entries = invoiced() + [
    objection("05-27", "release"),
    quote("05-27", 50, "release"),
    approval("05-27", "release"),
    fix("05-27", "release"),
    invoice("05-28", "N-2", [], ["release"]),
  ]
  expect status_on("05-27", entries, no_rounds()).extras[1].state == :invoiceable

  shown = status_on("05-28", entries, no_rounds())
  expect shown.milestones[1].invoice == "N-1" and shown.extras[1].invoice == "N-2"
}

test "an extra that's quoted at 0 is invoiced like any other, even on a Saturday" {
  entries = requested([quote("05-05", 0), approval("05-06"), fix("05-07")])
    + [invoice("05-22", "N-1", extras: ["A"])]
  expect status_on("05-21", entries, no_rounds()).extras[0].state == :done

  shown = status_on("05-22", entries, no_rounds())
  expect shown.extras[0].state == :invoiced
  expect shown.totals == Totals { ready_to_invoice: 0, invoiced: 0 }
}

test "a refused invoice leaves its id, its items and the days before it free" {
  var so_far = Project.new(harbor_contract())
  so_far.record(delivery("05-03", "design"))
  expect so_far.record(invoice("05-20", "N-1", ["design", "release"])) fails :not_invoiceable(
    :milestone("release")
  )
  expect status.of(so_far, on("05-11")).totals == Totals { ready_to_invoice: 8000, invoiced: 0 }

  so_far.record(invoice("05-12", "N-1", ["design"]))
  expect status.of(so_far, on("05-12")).totals == Totals { ready_to_invoice: 0, invoiced: 8000 }
}

test "the totals sum what can be invoiced and what has been, and nothing is in both" {
  (day, entries, ready, sent) = each<(Str, List<Entry>, Amount, Amount)>(
    ("05-18", quoted_twice(), 0, 0),
    ("05-20", approved() + [fix("05-20")], 0, 0),
    ("06-04", approved() + [fix("05-20")], 1200.50, 0),
    ("06-04", approved() + [withdrawal("05-20")], 0, 0),
    ("05-25", invoiced(), 25701, 0),
    ("05-26", invoiced(), 0, 25701),
    ("05-18", with_release_invoiced("05-18"), 0, 24500.50),
    ("05-25", with_release_invoiced("05-18"), 1200.50, 24500.50),
    ("05-24", with_tickets_signed_off(), 400, 0),
  )

  expect status_on(day, entries, no_rounds()).totals
    == Totals { ready_to_invoice: ready, invoiced: sent }
}
