# Client Acceptance Rounds

A library, with a small command, that reads an app agency's contract and project log. It says what
the client has accepted, how many included revision rounds they've used, whose turn it is, and which
milestones and extra work can be invoiced or have been.

    stet build
    tmp/main example/contract.json example/log.jsonl --on 2027-04-07

That prints [example/report.txt](example/report.txt). Without `--on`, it reports on today, and
`--json` prints the status as JSON. It exits with 1 for a mistake in a file or a total that's too large
to hold, with 2 for a wrong option or a file that can't be read, and with 3 if output was lost. A closed
pipe ends it quietly, with 141.

## The contract
A JSON object, like [example/contract.json](example/contract.json).

| Field | Meaning |
|-|-|
| `project`, `currency` | Shown in the report. |
| `review_days` | The length of a review period. The day of delivery doesn't count. |
| `business_days_only`, `holidays` | Optional. Days that don't count: Saturdays and Sundays, and a list of dates. |
| `included_rounds` | The revision rounds that each deliverable includes. |
| `silence_is_acceptance` | Optional. Work is accepted on the day after its review period ends. |
| `live_use_is_acceptance` | Optional. A part is accepted when the client launches it. |
| `deliverables` | Each has an `id` and `parts`, and may have its own `review_days` and `included_rounds`. A part has an `id`, and `criteria` by their ids. |
| `milestones` | Optional. Each has an `id`, an `amount` and the `deliverables` that it pays for. |

An amount, here or in a quote, is refused if it's written with more than two digits after its point, even
zeros. So write eight thousand as 8000, and not as 8.000.

## The log
One JSON object on each line, like [example/log.jsonl](example/log.jsonl). Each has a `date` and an
`event`, and may have a `note`. Leave out `parts` to mean the whole deliverable. A null or an empty
list there is refused.

| `event` | Fields | Meaning |
|-|-|-|
| `delivery` | `deliverable`, `parts`, `review_by` | The agency hands over work, and may name a [review date](#review-dates). |
| `objection` | `id`, `deliverable`, `part`, `criterion` | It's a defect if it cites one of the part's criteria. With no `criterion`, it's a change request. |
| `fix` | `objection` | The agency hands over the fix or the change. |
| `withdrawal` | `objection` | The client drops the objection. |
| `sign_off` | `deliverable`, `parts` | The client accepts. |
| `launch` | `deliverable`, `parts`, `by` | The work goes live, by the `client` or the `agency`. |
| `quote` | `objection`, `amount` | The agency prices an objection, which makes it an *extra*. |
| `approval` | `objection` | The client agrees to its latest price. |
| `invoice` | `id`, `milestones`, `extras` | The agency invoices them. Either list may be left out. |

An objection is refused if its `criterion` isn't exactly one of its own part's ids, even before delivery
or after acceptance. So "K1.", "K1, T1" and K1's wording are all refused: cite one id, or leave the field
out for a change request. If the id is another part's, the message says whose. If it matches one anywhere
in the contract once the case of the letters A to Z, and spaces at either end, are ignored, the message
gives that id. An exact id always wins, so a contract may have both "K1" and "k1".

**An objection with no `criterion`, or a null one, is never a defect,** whatever its note says.

The log is read by date, and within a day in the order of its lines, with one exception. An objection
that's dated the day of its part's first delivery, and stands above it, is read just below that
delivery. Any quote, approval, fix or withdrawal of it that stands above the delivery moves too, and the
moved lines keep their order. Messages give each line's number in the file.

A review period begins when every part is delivered and no valid objection is open, even on a part
that has since been accepted. It begins afresh with each new version, and when the last such objection
is fixed or withdrawn. A round stays open for more change requests until its period is over and the
next has begun. [NOTES.md](NOTES.md) has the finer rules, which you should compare with your own
contract.

So a round can close before the review ends. Each deliverable's `rounds`, in the status and the JSON, has
`open_until`: the last day on which a change request still joins the latest round. It's null with no
round, with no later period yet, after that day, or once every part is accepted. When it's given, the
report has a line such as `Round 1 takes change requests until 2027-05-17`.

## Review dates
A delivery may have `review_by`, the day by which you need an answer:

    {"date": "2027-05-03", "event": "delivery", "deliverable": "app", "review_by": "2027-05-28"}

The review that it begins runs until that date, even on a weekend or a holiday. It covers the whole
deliverable, whichever parts the delivery names. Deliveries on one day share one period, which takes the
date. The report and `review_ends_on` show it, an objection on that day is in time, and a round begun in
that period takes change requests until then. A review that later begins afresh with no `review_by` is
counted as usual, but never ends before a date that you've given.

**A date can't shorten the contract's period,** with or without the silence clause. If you name an earlier
day, it's recorded, but the review still ends on the contract's.

No other event takes the field, and a delivery is refused if its `review_by`:
- isn't a date after the delivery's own;
- is earlier than one that's already been given for that deliverable; or
- would begin no review, because the parts that it names are all accepted, a part is still undelivered, or
  a valid objection is open.

## Extras and invoices
[example/billing.jsonl](example/billing.jsonl) has four lines to add to the example's log. They take its
extra request from a quote to an invoice.

- A **quote** is for an open extra request, or an open objection that was raised before delivery or after
  acceptance and gives no criterion. Any other is refused. A later quote replaces the price, but
  is refused after approval. Quoting holds nothing up.
- An **approval** is refused unless the objection is open, quoted and not yet approved. From then until
  it's fixed or withdrawn, the extra is a valid objection, so it's the agency's turn and silence accepts
  nothing.
- An approved, fixed extra can be invoiced from the later of its fix and its own part's acceptance. One
  that's withdrawn, or fixed without approval, is never charged.
- An **invoice** is refused if it reuses an invoice's id, names nothing, or names anything that's unknown,
  repeated, already invoiced or not invoiceable at that point in the log. Acceptance by silence counts.

In the status and the JSON, each milestone has `invoice` (the id) and `invoiced_on`. Invoicing leaves its
`invoiceable_from` as it was. `extras` is in the order of their first quotes, and each has `id`,
`deliverable`, `amount` and `quoted_on` (both from the latest quote), `approved_on`, `state`,
`invoiceable_from`, `invoice` and `invoiced_on`. Fields that don't apply are null.

| `state` | In the report |
|-|-|
| `quoted` | waiting for approval |
| `approved` | waiting for the work |
| `done` | waiting for acceptance |
| `invoiceable` | can be invoiced from 2027-05-25 |
| `invoiced` | invoiced on 2027-05-26 as N-1 |
| `not_charged` | not charged |

`totals` has `ready_to_invoice` and `invoiced`. Each sums milestones and extras, and nothing is in both.

## The library
[rounds.stet](rounds.stet) lists its types and calls, none of which reads a file or the clock. In
another project, run `stet add DIR agency/rounds`, where DIR is this folder, and then:

```stet
import time { Date }
import agency/rounds

pub fn ready_to_invoice(contract_json: Str, log_lines: Str, today: Date) -> List<Text> {
  contract = rounds.parse_contract(contract_json)
  so_far = rounds.replay(contract, rounds.parse_log(log_lines), through: today)
  status = rounds.status_of(so_far, today)
  milestones =
    status.milestones.filter(it => it.invoiceable_from is not none and it.invoice is none)
  extras = status.extras.filter(it => it.state is :invoiceable)
  milestones.map(it => "{it.id}: {it.amount}") + extras.map(it => "{it.id}: {it.amount}")
}
```

That lists the milestones and extras that are still to be invoiced. Payments, tax and credit notes aren't
tracked.

Read the files with `parse_contract` and `parse_log`. A plain `json.decode` into these types doesn't refuse
an unknown field, a null `parts` or an amount such as 8.000.

If a replay leaves entries out, `status_of` fails with `NotReplayed` for the earliest one's date and every
later day. Replay further to get those. Recording more entries doesn't lift it.

To take entries as they happen, call `rounds.Project.new(contract)` and then `record(entry)`. Entries
that are recorded one at a time are taken in the order given, so an objection that's recorded before its
part's first delivery is early, even on the same day.

## What's proved
The proofs begin with a contract and entries that have been read, and stop at the `Status` that
`status_of` returns. They're about calls that return, and don't rule out a panic.

A *valid* objection is a defect, a change request in an included round, or an extra once it's approved.
One that's raised before its part's delivery (an *early* one) or after its acceptance is never a defect,
even if it cites a criterion.

**Rounds**
- A fix never uses a round, and nor does an objection that gives a criterion, whatever its text. No round
  is used without a change request in it.
- A change request about a part under review joins the open round, or else begins exactly one. It's
  shown in that round, and is an extra request exactly when that round isn't included.
- Two rounds never begin within one review period, counting from the day after it begins.
- A new round begins only when the previous round's period is over. Periods can overlap, so one period's
  requests can still show in two rounds: the one that was open when it began, and the next.

**Review and acceptance**
- Each deliverable is reviewed on its own terms where it has any, and otherwise on the contract's.
  That includes which days count.
- Silence accepts only under its clause, and only after a review period of at least the full length, in
  which every part was with the client and no valid objection was open on any of them, accepted or not.
  Then it always does, on the day after. An objection on the last day is in time.
- While a valid objection is open on a deliverable, it's the agency's turn, there's no review deadline
  and no review period begins. One begins on the day that the last is closed, if every part is
  delivered and any is left to accept.
- Apart from silence, a part is accepted only by a sign-off, or by the client's launch under the live
  use clause, and on the day of it. Nothing is accepted that wasn't delivered.
- No later entry reopens an accepted part, or changes its delivery date, its acceptance date or the
  reason.

**Review dates**
- Once a delivery has named a date, silence accepts none of its deliverable on or before that date, and the
  review deadline that's shown is never earlier. A round from an earlier period can still close sooner.
- Every review period has at least the contract's days, whatever date is named.
- A date comes only from a delivery of that deliverable. With none, every period is exactly the contract's
  length.

**Extras and invoices**
- An extra is shown and totalled at its latest quote's price, and no entry changes that once it's approved.
- It can be invoiced exactly when it's approved, fixed and its own part is accepted, from the later of the
  fix and the acceptance.
- No extra is a defect or a request in an included round, or gives a criterion.
- An invoice marks just what it names. No milestone or extra is invoiced twice, or on a day before the one
  that it can be invoiced from.
- A quote or an invoice changes no review. An approval uses no round.
- `invoiced` is the exact sum of what's on an invoice, and `ready_to_invoice` of the rest that can be.
  `status_of` fails only if one of them is too large to hold, its day is before the latest entry, or a
  replay left out an entry that's dated on or before that day.

**Entries**
- A delivery hands over just the parts that it names, though the review that it begins covers the whole
  deliverable. A sign-off or a launch accepts no part but those it names. No entry touches another
  deliverable.
- A fix or a withdrawal closes the objection that it names, and an approval marks its own as approved.
  Nothing else ever changes an objection.
- `Project.record` refuses an entry exactly when it's dated before the latest, or is bad as NOTES.md
  describes. An entry that's refused changes nothing.
- `Project.new` refuses a contract exactly when an id is repeated or unknown, or a deliverable or a
  milestone has no work. Two parts may share a criterion's id, and two deliverables a part's.
- A replay that succeeds has recorded every entry up to its day, and none that isn't in the log. It loses
  no objection, and closes none unless the log has its fix or its withdrawal.
- In a replay, no objection counts as early if it's dated on or after the day of its part's first
  delivery.

**The status**
- A status never overlooks an entry of the replayed log that's dated on or before its day, whatever has been
  recorded since.
- Each part shows its delivery date, its acceptance date and the reason. A deliverable is accepted on
  the day that its last part was.
- The stage and the turn follow from what's delivered, accepted and open.
- The review runs from the latest new version or closing of a valid objection. Its deadline is the end of
  a full period or the latest `review_by`, whichever is later.
- The used and extra rounds add up to those begun, and none is extra until the included ones are used.
- A round's last day is shown exactly when NOTES.md says. A change request about a part under review
  joins that round up to that day, and never after it. No entry moves that day.
- Each objection is listed once, under its own deliverable, with its kind, round, outcome and dates.
- A milestone can be invoiced exactly when every part of its deliverables is accepted, from the day
  that the last was, and for the agreed amount. Until then it lists those that it waits for.
- Each extra is listed once, with its state and dates. Each milestone and extra shows its own invoice.

## What's only tested
- Reading the two files, which includes refusing an unknown field, a null `parts` or an amount such as
  8.000. Blank ids and numbers that are out of range are checked at run time, as they're read.
- That a replay succeeds whenever the contract and the log have no mistake.
- That a replay records each line just once, exactly where it reads a moved line, that the day's other
  lines keep their order, and that objections and extras are listed in the order they were read.
- That a log with no `review_by` is answered, in every field, by the contract's count of days alone.
- The reason that's given for a refusal, the report's wording, the JSON and the command.

Random projects are compared with a separate day-by-day model, on every field of the status. They have
up to three deliverables of up to three parts, with terms of their own, milestones over several of
them, review dates, extras, invoices, mistyped entries and logs that are out of order. Logs of 100,000
entries run through the command.
