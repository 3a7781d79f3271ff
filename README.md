# Client Acceptance Rounds

An app agency's projects drag on when nobody agrees about what has been signed off. This library, and its
small command, read the contract and the project's log. They say what the client has accepted, how many of
the included revision rounds have been used, whose turn it is, and what can be invoiced.

## Run it
The example is a ferry company's app, with a [contract](example/contract.json) and a
[log](example/log.jsonl) of 15 entries. From this folder, build the command and ask where the project stood
on April 7:

```sh
stet build
tmp/main example/contract.json example/log.jsonl --on 2027-04-07
```

The second line prints this report:

```text
Harbor Ferries app, on 2027-04-07

design: accepted on 2027-03-17
  Included rounds used: 1 of 1, and 1 extra
  Parts
    screens  accepted on 2027-03-17 by silence
  Objections
    H-1  screens  defect (D1)              fixed on 2027-03-09      Gray on white
    H-2  screens  change request, round 1  fixed on 2027-03-09      Bigger logo
    H-3  screens  change request, round 1  withdrawn on 2027-03-08  Rounder buttons
    H-4  screens  extra request, round 2   to be quoted             A dark mode

app: the client's turn, to review by 2027-04-20
  Included rounds used: 0 of 2
  Parts
    timetable  accepted on 2027-03-23 by live use
    tickets    delivered on 2027-04-06
  Objections
    H-5  timetable  raised after acceptance  noted                Show the weather
    H-6  tickets    defect (K1)              fixed on 2027-04-06  Takes a minute

admin: accepted on 2027-04-02
  Included rounds used: 0 of 2
  Parts
    refunds  accepted on 2027-04-02 by sign-off

Milestones
  design   EUR 8,000.00   can be invoiced from 2027-03-17
  release  EUR 24,500.50  waiting for app

Ready to invoice: EUR 8,000.00. Invoiced: EUR 0.00.
```

Without `--on`, the command reports on today, and with `--json` it prints the same status as JSON. It exits
with 1 for a mistake in a file or a total that's too large to hold, with 2 for a wrong option or a file that
can't be read, and with 3 if output was lost. A closed pipe ends it quietly, with 141.

## How a project goes
The agency hands over *deliverables*, each of which has one or more *parts*. When all of a deliverable's
parts are delivered, the client has a *review period* in which to answer. An answer on its last day is in time.

The client may raise an *objection* to a part. What it costs depends on its kind:
- A *defect* cites one of the part's agreed criteria, as H-1 does above. The agency fixes it for free.
- A *change request* cites no criterion. The requests of one review period share one revision *round*, as
  H-2 and H-3 do.
- An *extra request*, such as H-4, is one that comes after the included rounds are used up.
- An objection that's raised before its part's delivery (an *early* one), or after its acceptance as H-5 was,
  is only noted. It uses no round, and is never a defect, even if it cites a criterion.

The agency may quote a price for work that the contract doesn't cover, which makes it an *extra*.

A **valid objection** is a defect, a change request in an included round, or an extra that the client has
approved. It's open until the agency fixes it or the client withdraws it. While one is open, even on a part
that has since been accepted, it's the agency's turn and the whole deliverable's review waits. A review period
begins afresh when the last one is closed, and with each new version, if every part is delivered and any is
left to accept.

A part is accepted when the client signs it off. If the contract says so, it's also accepted when the client
launches it, or stays silent for a whole review period. A deliverable is accepted on the day that its last
part is, and a *milestone* can be invoiced from the day that its last deliverable is.

[NOTES.md](NOTES.md) has the finer rules, which you should compare with your own contract.

## What's proved
Stet proves these for every contract and log. The proofs begin with files that have been read, and end at the
status from which the report and the JSON are written. They don't rule out a panic.

The three promises in [SPEC.md](SPEC.md) come first:
1. **Fixing a failure against agreed criteria never uses a revision round.** No fix uses one, and nor does an
   objection that gives a criterion.
2. **The change requests of one review period use one round.** A request about a part under review joins the
   open round, or else begins exactly one. A new round begins only when the last one's period is over, and two
   never begin within one period, counting from the day after it begins. A quick fix makes periods overlap,
   though, and then the later period's requests can show in both the round that was still open and the next.
3. **Silence counts as acceptance only after a complete delivery and a full review period with no valid
   objection open,** and only under the contract's clause. Then it always does, on the day after.

These are proved too:
- Apart from silence, only a sign-off or the client's launch under its clause accepts a part. Nothing is
  accepted before it's delivered, and no entry reopens or redates what has been accepted.
- While a valid objection is open, it's the agency's turn. No review has fewer than the contract's days, and
  silence accepts nothing on or before a review date that the agency has named.
- A milestone can be invoiced exactly when all of its work is accepted, and an extra exactly when it's approved
  and fixed and its part is accepted. Nothing is invoiced twice or early, and the totals are exact.
- No entry changes an approved price. A defect, or a request in an included round, never has one.
- An entry that's been read is refused exactly when this page or NOTES.md says, and then it changes nothing.
- A replay that succeeds has recorded every entry up to its day, and none that isn't in the log. A status never
  overlooks an entry of that log that's dated on or before its day.
- The status shows each part, objection, milestone and extra once, as it was recorded, with the right turn,
  deadline and count of rounds.

`stet prove --list-claims` lists the claims themselves.

## What's only tested
- Tests cover reading the two files, which includes refusing an unknown field, a null `parts` or an amount such
  as 8.000. Blank ids and numbers that are out of range are checked at run time, as they're read.
- They check that a replay succeeds whenever the files have no mistake, that it records each line just once, and
  just where it reads each of a day's lines. They also check the order in which objections and extras are listed.
- They cover the reason that's given for a refusal, the report's wording, the JSON and the command.

The tests compare random projects with a separate day-by-day model, on every field of the status. They also run
logs of 100,000 entries through the command.

## The contract
The contract is a JSON object with these fields.

| Field | Meaning |
|-|-|
| `project`, `currency` | These are shown in the report. |
| `review_days` | This is the length of a review period. The day of delivery doesn't count. |
| `business_days_only`, `holidays` | Optional. Saturdays and Sundays don't count under the first, and nor do the dates that the second lists. |
| `included_rounds` | Each deliverable includes this many revision rounds. |
| `silence_is_acceptance` | Optional. Work is accepted on the day after its review period ends. |
| `live_use_is_acceptance` | Optional. A part is accepted when the client launches it. |
| `deliverables` | Each has an `id` and `parts`, and may have its own `review_days` and `included_rounds`. A part has an `id`, and `criteria` by their ids. |
| `milestones` | Optional. Each has an `id`, an `amount` and the `deliverables` that it pays for. |

A contract is refused if it repeats an id or names an unknown one, though two parts may share a criterion's
id, and two deliverables a part's. Every deliverable needs a part, and every milestone a deliverable, so a
deposit isn't a milestone.

An amount, here or in a quote, is refused if it's written with more than two digits after its point, even
zeros. So write eight thousand as 8000, and not as 8.000.

## The log
The log has one JSON object on each line. Each has a `date` and an `event`, and may have a `note`. Leave out
`parts` to mean the whole deliverable. A null or an empty list there is refused.

| `event` | Fields | Meaning |
|-|-|-|
| `delivery` | `deliverable`, `parts`, `review_by` | The agency hands over work, and may name a [review date](#review-dates). |
| `objection` | `id`, `deliverable`, `part`, `criterion` | It's a defect if it cites one of the part's criteria. With no `criterion`, it's a change request. |
| `fix` | `objection` | The agency hands over the fix or the change. |
| `withdrawal` | `objection` | The client drops the objection. |
| `sign_off` | `deliverable`, `parts` | The client accepts. |
| `launch` | `deliverable`, `parts`, `by` | The work goes live, by the `client` or the `agency`. |
| `quote` | `objection`, `amount` | The agency prices an objection, which makes it an *extra*. |
| `approval` | `objection` | The client agrees to its latest price. |
| `invoice` | `id`, `milestones`, `extras` | The agency invoices them. Either list may be left out. |

An objection is refused if its `criterion` isn't exactly one of its own part's ids, even before delivery
or after acceptance. So "K1.", "K1, T1" and K1's wording are all refused: cite one id, or leave the field
out for a change request. If the id is another part's, the message says whose. If it matches one anywhere
in the contract once the case of the letters A to Z, and spaces at either end, are ignored, the message
gives that id. An exact id always wins, so a contract may have both "K1" and "k1".

**An objection with no `criterion`, or a null one, is never a defect,** whatever its note says.

The log is read by date, and within a day in the order of its lines, with one exception. An objection
that's dated the day of its part's first delivery, and stands above it, is read just below that
delivery. Any quote, approval, fix or withdrawal of it that stands above the delivery moves too, and the
moved lines keep their order. Messages give each line's number in the file.

A round stays open for more change requests until its period is over and the next has begun, so it can close
before the review ends. Each deliverable's `rounds`, in the status and the JSON, has `open_until`, which is the
last day on which a change request still joins the latest round. It's null with no round, with no later period
yet, after that day, or once every part is accepted. When it's given, the report has a line such as
`Round 1 takes change requests until 2027-05-17`.

## Review dates
A delivery may have `review_by`, the day by which you need an answer:

    {"date": "2027-05-03", "event": "delivery", "deliverable": "app", "review_by": "2027-05-28"}

The review that it begins runs until that date, even on a weekend or a holiday. It covers the whole
deliverable, whichever parts the delivery names. Deliveries on one day share one period, which takes the
date. The report and `review_ends_on` show it, an objection on that day is in time, and a round begun in
that period takes change requests until then. A review that later begins afresh with no `review_by` is
counted as usual, but never ends before a date that you've given.

**A date can't shorten the contract's period,** with or without the silence clause. If you name an earlier
day, it's recorded, but the review still ends on the contract's.

No other event takes the field, and a delivery is refused if its `review_by`:
- isn't a date after the delivery's own;
- is earlier than one that's already been given for that deliverable; or
- would begin no review, because the parts that it names are all accepted, a part is still undelivered, or
  a valid objection is open.

## Extras and invoices
[example/billing.jsonl](example/billing.jsonl) has four lines to add to the example's log. They take its
extra request from a quote to an invoice.

- A **quote** is for an open extra request, or an open objection that was raised before delivery or after
  acceptance and gives no criterion. Any other is refused. A later quote replaces the price, but
  is refused after approval. Quoting holds nothing up.
- An **approval** is refused unless the objection is open, quoted and not yet approved. From then on,
  the extra is a valid objection.
- An approved, fixed extra can be invoiced from the later of its fix and its own part's acceptance. One
  that's withdrawn, or fixed without approval, is never charged.
- An **invoice** is refused if it reuses an invoice's id, names nothing, or names anything that's unknown,
  repeated, already invoiced or not invoiceable at that point in the log. Acceptance by silence counts.

In the status and the JSON, each milestone has `invoice` (the id) and `invoiced_on`. Invoicing leaves its
`invoiceable_from` as it was. `extras` is in the order of their first quotes, and each has `id`,
`deliverable`, `amount` and `quoted_on` (both from the latest quote), `approved_on`, `state`,
`invoiceable_from`, `invoice` and `invoiced_on`. Fields that don't apply are null.

| `state` | In the report |
|-|-|
| `quoted` | waiting for approval |
| `approved` | waiting for the work |
| `done` | waiting for acceptance |
| `invoiceable` | can be invoiced from 2027-05-25 |
| `invoiced` | invoiced on 2027-05-26 as N-1 |
| `not_charged` | not charged |

`totals` has `ready_to_invoice` and `invoiced`. Each sums milestones and extras, and nothing is in both.

## The library
[rounds.stet](rounds.stet) lists its types and calls, none of which reads a file or the clock. In
another project, run `stet add DIR agency/rounds`, where DIR is this folder, and then:

```stet
import time { Date }
import agency/rounds

pub fn ready_to_invoice(contract_json: Str, log_lines: Str, today: Date) -> List<Text> {
  contract = rounds.parse_contract(contract_json)
  so_far = rounds.replay(contract, rounds.parse_log(log_lines), through: today)
  status = rounds.status_of(so_far, today)
  milestones =
    status.milestones.filter(it => it.invoiceable_from is not none and it.invoice is none)
  extras = status.extras.filter(it => it.state is :invoiceable)
  milestones.map(it => "{it.id}: {it.amount}") + extras.map(it => "{it.id}: {it.amount}")
}
```

That lists the milestones and extras that are still to be invoiced. Payments, tax and credit notes aren't
tracked.

Read the files with `parse_contract` and `parse_log`. A plain `json.decode` into these types doesn't refuse
an unknown field, a null `parts` or an amount such as 8.000.

If a replay leaves entries out, `status_of` fails with `NotReplayed` for the earliest one's date and every
later day. Replay further to get those. Recording more entries doesn't lift it. It fails with `TooEarly` for a
day before the latest entry that's been recorded, and with `TotalTooLarge` if a total is too large to hold.

To take entries as they happen, call `rounds.Project.new(contract)` and then `record(entry)`, which refuses
one that's dated before the latest. These entries are taken in the order given, so an objection that's recorded
before its part's first delivery is early, even on the same day.

## Working on it
Run `stet test` as you work, and `stet prove --thorough` and `stet test --thorough --scripts` before you land
a change. In the larger files, the code comes first, and what only its claims use comes last.

| To change | Look in src/ at |
|-|-|
| How the files are read | contract.stet and log.stet |
| The order of a replay | replay.stet and order.stet |
| What an entry does, or why it's refused | project.stet, actions.stet, refusal.stet and criteria.stet |
| Reviews, rounds and acceptance | review.stet, part.stet, schedule.stet and calendar.stet |
| What can be quoted or invoiced, and when | billing.stet |
| The status | status.stet, deliverables.stet, milestones.stet, extras.stet and totals.stet |
| The report and the command | report.stet and main.stet |

Tests build their entries with entries.tests. The model in model.tests and the spec functions may look like
copies of the code, but keep them apart from it, or one slip would change both.
