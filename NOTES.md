# Notes

## Open questions about the spec
None.

## Rules that must always hold
1. Fixing a failure against agreed criteria never uses a revision round.
2. All change requests within one review period use exactly one round. For counting rounds, a day
   belongs to one period: the earlier, where that has a round.
3. Silence counts as acceptance only after a complete delivery and a full review period with no
   valid objection open on any part of the deliverable, accepted or not.
4. What has been accepted stays accepted, with the same delivery date, acceptance date and reason.
5. Nothing is accepted unless it was delivered, and the client signed it off or the contract has
   the clause that accepts it.
6. A milestone can be invoiced when all of its work is accepted, and never before.
7. While a valid objection is open on a deliverable, it's the agency's turn.
8. In a replayed log, no objection counts as early if it's dated on or after the day of its part's
   first delivery.
9. An objection that gives a criterion never uses a round, whatever its text.
10. While a round's last day is shown, a change request on a part under review joins that round up to
    that day, and never after it.
11. An extra is charged only at the price that the client approved, and only once it's done and its
    part is accepted.
12. The client is never charged for an objection that gives a criterion, or for a request in an
    included round.
13. No milestone or extra is invoiced twice, or before it can be.
14. Once a deliverable has a `review_by`, silence accepts none of it on or before that date.
15. A log with no `review_by` is answered by the contract's count of days alone.
16. Every review has at least the contract's days, whatever date a delivery names. Two rounds never begin
    within one period, counting from the day after it begins.
17. A status never overlooks an entry of the replayed log that's dated on or before its day.

## Other rules
- A valid objection is a defect, a change request in an included round, or an extra from its approval
  on. A request beyond the included rounds is counted in an extra round and listed to be quoted, but
  holds nothing up until it's approved.
- An extra is a quoted objection. Approval changes neither its kind nor its round, and undoes no
  acceptance. So one that comes on the day after the review period finds that silence has come first.
- An extra that's withdrawn after approval isn't charged, but still shows its price and its approval.
- Extras are listed in the order in which their first quotes were read, which for a moved quote is
  below the delivery.
- An invoice is judged where it stands in its day, so it has to be below a fix or a sign-off that it
  needs. It can't be changed or taken back.
- The program doesn't judge whether a criterion really failed. An objection that cites an agreed
  criterion is a defect until the agency logs a fix or the client withdraws it.
- Included rounds are for each deliverable, since each has its own review periods.
- An early fix doesn't cut a round short. It can start a new period, but a round that has begun still
  covers every change request up to the last day of the period in which it began. Otherwise the agency
  could use up the client's rounds by fixing each request at once. So the requests made during the
  new period can be in two rounds.
- A change request that comes before the first review period counts towards that period. One that
  comes after a period has ended, and before the next begins, counts towards the one that ended.
- A round that begins after its period has ended closes when the next period begins, even on the same
  day.
- A round stays used even if its requests are withdrawn. A period that follows a withdrawal counts like
  any other, so it can have a round of its own though nothing was revised.
- The latest round's last day is shown, whether it's included or extra, once another period has begun on
  a later day than its own did, and until that last day is over. It's shown during a hold-up too, but
  not once every part is accepted.
- An objection that's first raised before its part's delivery, or after its acceptance, is listed. It
  uses no round, and holds nothing up unless it's approved as an extra, even if the part is delivered
  later. Warranties aren't tracked.
- An open valid objection holds up its whole deliverable's review, even after its own part is signed
  off or accepted by live use. No review period begins, and silence accepts nothing. Other
  deliverables aren't affected.
- When the last valid objection is fixed or withdrawn, a review period begins on that day, if
  every part is delivered and any is left to accept.
- A sign-off, or the client's launch under the live use clause, accepts a part even with objections
  open. If that accepts every part, the milestone can be invoiced, with the fixes still owed.
- Delivering again closes no objection. Each needs its own fix or withdrawal.
- Fixing an extra request or an early objection hands over a new version if its part is under review,
  and so begins a new review period, unless the review is held up.
- A `review_by` is judged where its delivery is read in its day, so that has to be below a fix, a
  withdrawal or another part's delivery that it needs. If a period has already begun that day, it takes
  the date, and so does its round. A round from an earlier day's period keeps its own last day.
- A `review_by` is compared with the dates that deliveries have named, and not with a deadline that was
  counted. So one that's sooner than the contract's is recorded, and the report shows the later day.
- A `review_by` doesn't delay a sign-off or acceptance by live use. A null one is the same as none.
- Without the silence clause, a review that has run out stays the client's turn, and a late objection
  is still heard.
- Entries after the day of the report are left out, and aren't checked against the contract. Only the
  command warns of them.
- A status that's both beyond its replay and before the latest recorded entry says to replay further.
- One bad entry stops the report, since any answer without it could be wrong. An entry is bad if it
  has an unknown field, names an unknown deliverable, part or objection, reuses an objection's id,
  closes an objection twice, signs off or launches an undelivered part, or gives a criterion that isn't
  exactly one of its own part's ids. So is a `review_by`, a quote, an approval or an invoice that
  README.md's rules refuse. So is any entry but a quote or an invoice from which a full review period
  would run past the year 9999.
- In finding the id that a refused criterion resembles, any Unicode white space counts as a space at
  either end, such as a tab or a no-break space.
- Ids are compared exactly, including their case. An objection's id is unique in the project.
  A milestone, an objection and an invoice may share an id.
- Every deliverable needs a part, and every milestone a deliverable, so a deposit isn't a milestone.
- An amount may be 0. The digits after its point are counted as written, up to any exponent, so 8.00e3
  is read and 8.000e3 is refused. A total that's too large to hold stops the report.
- "Today" is the date in the user's time zone.
