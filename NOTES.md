# Notes

## Rules that must always hold
1. No fix uses a revision round, and nor does an objection that gives a criterion, whatever its text.
2. All change requests within one review period use exactly one round. For counting rounds, a day
   belongs to one period: the earlier, where that has a round. Two rounds never begin within one period,
   counting from the day after it begins.
3. While a round's last day is shown, a change request on a part under review joins that round up to
   that day, and never after it.
4. Silence counts as acceptance only after a complete delivery and a full review period with no valid
   objection open on any part of the deliverable, accepted or not, and never on or before its `review_by`.
5. Every review has the contract's count of days. A `review_by` can add to them, and nothing else changes them.
6. While a valid objection is open on a deliverable, it's the agency's turn.
7. Nothing is accepted unless it was delivered, and the client signed it off or the contract has the clause
   that accepts it. It then stays accepted, with the same delivery date, acceptance date and reason.
8. A milestone can be invoiced when all of its work is accepted, and an extra when it's approved and done and
   its part is accepted. Neither is invoiced before that, or twice.
9. An extra is charged only at the price that the client approved. They're never charged for an objection
   that gives a criterion, or for a request in an included round.
10. In a replayed log, no objection counts as early if it's dated on or after the day of its part's
    first delivery.
11. A status never overlooks an entry of the replayed log that's dated on or before its day.

## Other rules
These are the rules that neither SPEC.md nor README.md gives.

**Objections and reviews**
- The program doesn't judge whether a criterion really failed. Citing it is enough.
- An objection that was only noted stays so, even if its part is delivered later, unless it becomes an extra.
  Warranties aren't tracked.
- Delivering again closes no objection. Each needs its own fix or withdrawal.
- Any fix hands over a new version if its part is under review, even the fix of an unquoted extra request or
  an early objection. So it begins a new review period, unless the review is held up.
- A sign-off, or the client's launch under the live use clause, accepts a part at once, even with objections
  open or a `review_by` to come. If that accepts every part, the milestone can be invoiced, with the fixes
  still owed.
- Without the silence clause, a review that has run out stays the client's turn, and a late objection
  is still heard.

**Rounds**
- A change request that comes before the first review period counts towards that period. One that
  comes after a period has ended, and before the next begins, counts towards the one that ended. A round
  that begins so late closes when the next period begins, even on the same day.
- A round stays used even if its requests are withdrawn. A period that follows a withdrawal counts like
  any other, so it can have a round of its own though nothing was revised.
- The latest round's last day is shown whether it's included or extra, and during a hold-up too. The later
  period that it needs has to have begun on a later day than the round's own did.

**Review dates**
- A `review_by` is judged where its delivery is read in its day, so that has to be below a fix, a
  withdrawal or another part's delivery that it needs. If a period has already begun that day, its round
  takes the date too. A round from an earlier day's period keeps its own last day.
- A `review_by` is compared with the dates that deliveries have named, and not with a deadline that was
  counted. A null one is the same as none.

**Extras and invoices**
- An extra request is counted in an extra round whether or not it's quoted.
- Approval changes neither an objection's kind nor its round, and undoes no acceptance. So one that comes on the
  day after the review period finds that silence has come first.
- An extra that's withdrawn after approval still shows its price and its approval.
- A quote that moves below a delivery takes its place among the extras from there.
- An invoice is judged where it stands in its day, so it has to be below a fix or a sign-off that it
  needs. It can't be changed or taken back.
- An amount may be 0. The digits after its point are counted as written, up to any exponent, so 8.00e3
  is read and 8.000e3 is refused.

**Reading the log**
- One bad entry stops the report, since any answer without it could be wrong. Besides those that README.md
  refuses, an entry is bad if it has an unknown field, names an unknown deliverable, part or objection, reuses
  an objection's id, closes an objection twice, or signs off or launches an undelivered part. So is any entry
  but a quote or an invoice from which a full review period would run past the year 9999.
- Entries after the day of the report are left out. They have to be readable, but aren't checked against the
  contract. Only the command warns of them.
- A status that's both beyond its replay and before the latest recorded entry says to replay further.
- Ids are compared exactly, including their case. An objection's id is unique in the project.
  A milestone, an objection and an invoice may share an id.
- In finding the id that a refused criterion resembles, any Unicode white space counts as a space at
  either end, such as a tab or a no-break space. Of several such ids, the message gives the contract's last.
- "Today" is the date in the user's time zone.
