# Notes

## Open questions about the spec
Each gives what the program does today. The dates are in 2027, with the example's app delivered on
May 3, so that its first review period ends on May 17.

1. **May one period's change requests be in two rounds, where periods overlap?** They can be. A request
   on May 4 is fixed on May 10, which starts a period to May 24. Requests on May 17 and 18 are both in
   that period, but in rounds 1 and 2. With one included round, the second has to be quoted. That
   follows the settled rule on early fixes, but not the letter of rule 2. The alternatives are that a
   fix ends the earlier period, so that quick fixes use up the client's rounds, or that a round lasts
   through every period in which it takes a request, so that one round could go on for ever.
2. **Should a round that begins after its period has ended stay open for a while?** It closes as soon
   as the next period begins. With a defect open since May 4, the client requests a change on May 25,
   and the agency fixes both at once. Another request on May 25 uses a second round. The alternative
   is that such a round stays open for the length of a period.
3. **Should a withdrawal alone lead to another round?** It can. A request on May 4 is withdrawn on
   May 5, which starts a period to May 19. A request on May 18 uses round 2, though the agency has
   revised nothing. The alternative is that a round stays open until a new version is handed over.
4. **What counts as a space at either end of a criterion?** Any Unicode white space does, such as a tab
   or a no-break space, since logs are pasted from mail. The alternative is that only the plain space
   does, so that "K1" with a no-break space after it would be a change request.

## Rules that must always hold
1. Fixing a failure against agreed criteria never uses a revision round.
2. All change requests within one review period use exactly one round.
3. Silence counts as acceptance only after a complete delivery and a full review period with no
   valid objection open on any part of the deliverable, accepted or not.
4. What has been accepted stays accepted, with the same delivery date, acceptance date and reason.
5. Nothing is accepted unless it was delivered, and the client signed it off or the contract has
   the clause that accepts it.
6. A milestone can be invoiced when all of its work is accepted, and never before.
7. While a valid objection is open on a deliverable, it's the agency's turn.
8. In a replayed log, no objection counts as early if it's dated on or after the day of its part's
   first delivery.
9. An objection that cites an agreed criterion never uses a round, whatever its case or the spaces
   around it.

## Other rules
- A valid objection is a defect, or a change request in an included round. A request beyond those is
  counted in an extra round and listed to be quoted, but holds nothing up.
- The program doesn't judge whether a criterion really failed. An objection that cites an agreed
  criterion is a defect until the agency logs a fix or the client withdraws it.
- Included rounds are for each deliverable, since each has its own review periods.
- An early fix doesn't cut a round short. It can start a new period, but a round that has begun still
  covers every change request up to the last day of the period in which it began. Otherwise the agency
  could use up the client's rounds by fixing each request at once. So for rule 2, a request in two
  overlapping periods counts towards the earlier one if that has a round, and else towards the later.
- A change request that comes before the first review period counts towards that period. One that
  comes after a period has ended, and before the next begins, counts towards the one that ended.
- A round stays used even if its requests are withdrawn.
- An objection that's first raised before its part's delivery, or after its acceptance, is listed. It
  uses no round and holds nothing up, even if the part is delivered later. Warranties aren't tracked.
- An open valid objection holds up its whole deliverable's review, even after its own part is signed
  off or accepted by live use. No review period begins, and silence accepts nothing. Other
  deliverables aren't affected.
- When the last valid objection is fixed or withdrawn, a full review period begins on that day, if
  every part is delivered and any is left to accept.
- A sign-off, or the client's launch under the live use clause, accepts a part even with objections
  open. If that accepts every part, the milestone can be invoiced, with the fixes still owed.
- Delivering again closes no objection. Each needs its own fix or withdrawal.
- Fixing an extra request or an early objection hands over a new version if its part is under review,
  and so begins a new review period, unless the review is held up.
- Without the silence clause, a review that has run out stays the client's turn, and a late objection
  is still heard.
- Entries after the day of the report are left out, and aren't checked against the contract. Only the
  command warns of them.
- One bad entry stops the report, since any answer without it could be wrong. An entry is bad if it
  has an unknown field, names an unknown deliverable, part or objection, reuses an objection's id,
  closes an objection twice, signs off or launches an undelivered part, or cites a criterion that only
  other parts have, in any deliverable. So is one that cites a misspelled criterion, as README.md
  describes, or from which a review period would run past the year 9999.
- Otherwise ids are compared exactly, including their case. An objection's id is unique in the project.
- Every deliverable needs a part, and every milestone a deliverable, so a deposit isn't a milestone.
- Amounts have at most two decimal places. Invoices that have been sent aren't tracked.
- "Today" is the date in the user's time zone.
