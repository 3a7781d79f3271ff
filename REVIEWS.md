# Reviews
Each describes the program as it was then. Cases 1, 4, 8, 9, 10, 12 and 15 have since been fixed, and the
owner has made case 5 the rule.

## 2027-01-08, at 55e31b9
**No bug found.**

### What was tried
- Review dates at their edges, and with rounds, moved lines, extras and the years 0 and 9999.
- 4,000 random logs for one deliverable, with and without the silence clause, against a throwaway model.
  Deadlines, acceptances, rounds, `open_until`, the total ready and refused dates all agreed. The model was
  written after reading the code, and has no moved lines or launches.
- Repeated, unknown and null fields, odd dates and amounts, control characters, bad UTF-8, byte order marks
  and CR LF. A log that's cut short, doubled, linked or piped, the program's own JSON as a log, a full disk
  and several time zones.
- 99,000 entries with review dates, 5,000 parts, a 1 MB note, and 5,000 deliverables with 50,000 entries.
  The last was the slowest, at 3.5 s.
- The library from another project: a refused entry, and a contract and entries written to JSON and read back.

### For the owner to decide
None of these goes against README.md or NOTES.md, but each could hurt a user. The worst come first. All were
seen with the example's contract, in 2027. Unless a case says otherwise, the whole app is delivered on May 3,
and objections are about tickets.

1. **A criterion that's nearly right makes a defect chargeable.** With no included rounds, an objection on
   May 4 cites "K1, T1", or "K1" with a zero-width space after it. It's an extra request, a quote for it is
   taken, and silence accepts the app on May 18. The second one's row reads "K1 isn't an agreed criterion".
   "K1." is a wish too, and so is "ü1" for an agreed "Ü1". Should these be refused, as "k1" is?
2. **A mistyped year lets silence accept a defect.** A K1 defect dated 2026-05-04 is "raised before delivery"
   and "noted", and the app is accepted on May 18. Dated 2028-05-04, it's left out, with a warning on standard
   error but none in the report. A delivery dated 2026-05-03 is accepted on 2026-05-16.
3. **A named date doesn't extend a round from an earlier period.** With one included round, request A on May 4
   is fixed on May 5, and the app is then delivered with `review_by` May 28. Request B, on May 24, is an extra
   request, and silence accepts the app on May 29 with B open. The report does say that round 1 closes on
   May 17, but a mail that gives only May 28 doesn't.
4. **Without the silence clause, a short date can cost the client a round.** With one included round, the app
   is delivered again on May 4 with `review_by` May 5, though May 17 had been shown. Request A is made and
   fixed on May 5. Request B, on May 6, is an extra request in round 2. Without the date, it's in round 1.
5. **Under the silence clause, a short date is passed over without a word.** With `review_by` May 5, the report
   says "to review by 2027-05-17". That's the open question in NOTES.md, and departs from the ticket.
6. **The order of a day's sign-off and defect decides another part's acceptance.** Tickets is signed off on
   May 4, and a K1 defect has the same date. If the defect's line is above, it's the agency's turn on May 18.
   If it's below, silence has accepted timetable by then.
7. **The order of a day's lines can get a date refused,** which stops the report. A delivery with `review_by`
   is refused if it's above that day's fix of the last defect. So is line 3 of these, all on May 3, as the whole
   log: a T1 defect in timetable, timetable's delivery, and tickets' delivery with `review_by` May 28.
8. **Without the silence clause, a fix on the day of delivery keeps a short date.** With `review_by` May 5, a
   defect that's raised and fixed on May 3 leaves the review overdue on May 6. Fixed on May 4, it gives the
   client until May 18.
9. **The library gives a status for a day beyond its replay.** With `review_by` May 28 and a K1 defect on May 4,
   replay through May 3 and call `status_of` for May 29. The app is accepted by silence, with no warning.
10. **An amount of 8.000 is read as 8.00,** though its writer may have meant eight thousand. 1.005 is refused.

## 2027-01-08, at 0437c69
**No bug found.** This review looked where the one above didn't.

### What was tried
- 3,000 random projects of up to three deliverables, with launches, invoices and shuffled lines, against a
  throwaway model that was written after reading the code. About 1,000 had moved lines. Every field of the JSON
  agreed, as did the report's turns, deadlines, acceptances and amounts, and the line named in 6,000 refusals.
- The 1,469 of those with no `review_by`, through the program as it was before that field (949537d). The JSON,
  the messages and the exit codes were the same.
- Odd contracts: repeated and blank criteria, misplaced clauses, nulls, repeated holidays, UTF-16, and amounts
  from -0 to the largest. Wrong options, a folder as a file, two entries on one line, and deep nesting.
- Ids and notes that imitate the report or JSON, or have escapes, direction marks or wide characters.
- Large contracts: 2,000 deliverables with 3,000 holidays, 1,000 milestones over up to 1,000 deliverables each,
  and 10,000 deliveries with 9,999 review days. The last was the slowest, at 3.5 s.
- The library with a contract built in code, a copied project, and an entry recorded after a later day's status.

### For the owner to decide
As above, none of these goes against README.md or NOTES.md, the worst come first, and the setting is the same.
The numbers go on from there.

11. **A defect that's reported just before delivery doesn't stop silence.** A K1 defect is raised on May 2, as
    from a preview, and never fixed. It's only "noted", and silence accepts the app on May 18.
12. **A null `parts` signs off everything.** A sign-off on May 4 with `"parts": null`, as an export might write
    for a missing value, accepts the whole app. An empty list is refused.
13. **A launch above that day's defect leaves no fix owed.** The client launches the app on May 4, and a K1 defect
    has the same date. If the defect's line is above, it's the agency's turn to fix it. If it's below, it's "noted".
14. **Extra work on an accepted part is charged with no review.** Tickets is signed off on May 4. A request on
    May 5 is quoted at 900, approved, and fixed on May 10. It can be invoiced from May 10, and a K1 defect that
    follows the fix is only "noted".
15. **A criterion that's cited by its exact wording is a wish.** With no included rounds, an objection on May 4
    has the criterion "A paid ticket appears within 5 seconds". The report says that this "isn't an agreed
    criterion", a quote for it is taken, and silence accepts the app on May 18.
16. **The client can lose their only round with nothing revised.** With one included round, request A on May 4 is
    withdrawn on May 5. Request B, on May 18, is an extra request, and silence accepts the app on May 20.
17. **Two requests on one day can use two rounds.** With one included round, a defect is open from May 4. On
    May 20 the log has request A, both fixes and request B, which is an extra request in round 2. If the defect's
    fix is above A, both are in round 1.
18. **One round can take revisions without end.** With one included round, requests come on May 4, June 4,
    September 4 and December 4. The first is fixed on June 5 and the second on September 5, each with a new
    delivery. One request is always open, so all four are in round 1, and none can be quoted.
19. **An approval takes the latest price, which the client may not have seen.** With no included rounds, a request
    is quoted at 100 on May 5, and at 900 on May 6, just above that day's approval. It's charged at 900. An
    approval has no field for the amount that was agreed.
20. **In the library, one mistyped year shuts a project.** `record` takes a quote dated 2072-05-04. After that it
    refuses entries for 2027, and `status_of` fails for 2027 too, so the project has to be built again.
21. **Ids that look alike are charged separately.** Objections "A" and "A " are both raised after a sign-off,
    quoted at 100, approved and fixed. The report has two rows that read the same, and 200 ready to invoice.
22. **A line break or a tab in a note is shown as "�"** in the report. The JSON keeps it.
