# Notes

## Open questions about the spec
Each gives the answer that the program uses today.

1. **Does an early fix end the review period?** No. A fix starts a new period, but a round that has
   begun still covers every change request up to the last day of the period in which it began.
   Otherwise the agency could use up the client's rounds by fixing each request at once.
2. **Are included rounds for the project, or for each deliverable?** For each deliverable, since
   each has its own review periods.
3. **Is a change request a "valid objection"?** Yes, while its round is an included one. After
   that it's counted in an extra round and listed to be quoted, but doesn't hold up acceptance.
4. **Does live use accept a part that has a defect open?** Yes, if the contract has that clause and
   the client launched it. The fix is still owed.
5. **Who decides whether a criterion really failed?** Not the program. An objection that cites an
   agreed criterion is a defect until the agency logs a fix or the client withdraws it.

## Rules that must always hold
1. Fixing a failure against agreed criteria never uses a revision round.
2. All change requests within one review period use exactly one round.
3. Silence counts as acceptance only after a complete delivery and a full review period with no
   valid objection open.
4. What has been accepted stays accepted, with the same date and for the same reason.
5. Nothing is accepted unless it was delivered, and the client signed it off or the contract has
   the clause that accepts it.
6. A milestone can be invoiced when all of its work is accepted, and never before.
