Harbor Ferries app, on 2027-04-07

design: accepted on 2027-03-17
  Included rounds used: 1 of 1, and 1 extra
  Parts
    screens  accepted on 2027-03-17 by silence
  Objections
    H-1  screens  defect (D1)              fixed on 2027-03-09      Gray on white
    H-2  screens  change request, round 1  fixed on 2027-03-09      Bigger logo
    H-3  screens  change request, round 1  withdrawn on 2027-03-08  Rounder buttons
    H-4  screens  extra request, round 2   to be quoted             A dark mode

app: the client's turn, to review by 2027-04-20
  Included rounds used: 0 of 2
  Parts
    timetable  accepted on 2027-03-23 by live use
    tickets    delivered on 2027-04-06
  Objections
    H-5  timetable  raised after acceptance  noted                Show the weather
    H-6  tickets    defect (K1)              fixed on 2027-04-06  Takes a minute

admin: accepted on 2027-04-02
  Included rounds used: 0 of 2
  Parts
    refunds  accepted on 2027-04-02 by sign-off

Milestones
  design   EUR 8,000.00   can be invoiced from 2027-03-17
  release  EUR 24,500.50  waiting for app

Ready to invoice: EUR 8,000.00. Invoiced: EUR 0.00.
