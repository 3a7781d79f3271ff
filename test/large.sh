#!/bin/sh
# Runs a project that's far larger than a real one: 200 deliverables and 100,200 log entries.
set -eu

awk 'BEGIN {
  printf "{\"project\": \"Large\", \"currency\": \"EUR\", \"review_days\": 10, \"included_rounds\": 2,"
  printf "\"business_days_only\": true, \"silence_is_acceptance\": true, \"deliverables\": ["
  for (d = 0; d < 200; d++)
    printf "%s{\"id\": \"d%d\", \"parts\": [{\"id\": \"p\", \"criteria\": {\"C\": \"Works\"}}]}", d ? "," : "", d
  printf "], \"milestones\": ["
  for (d = 0; d < 200; d++)
    printf "%s{\"id\": \"m%d\", \"amount\": 1, \"deliverables\": [\"d%d\"]}", d ? "," : "", d, d
  print "]}"
}' > contract.json

# Each deliverable gets 250 objections, of which every other one is a wish. Each is fixed a week later.
awk 'BEGIN {
  for (d = 0; d < 200; d++) {
    printf "{\"date\": \"2027-03-01\", \"event\": \"delivery\", \"deliverable\": \"d%d\"}\n", d
    for (n = 0; n < 250; n++) {
      printf "{\"date\": \"2027-03-02\", \"event\": \"objection\", \"id\": \"%d-%d\",", d, n
      printf "\"deliverable\": \"d%d\", \"part\": \"p\"%s}\n", d, n % 2 ? ", \"criterion\": \"C\"" : ""
      printf "{\"date\": \"2027-03-09\", \"event\": \"fix\", \"objection\": \"%d-%d\"}\n", d, n
    }
  }
}' > log.jsonl

"$PROGRAM" contract.json log.jsonl --on 2027-04-01 > out
test "$(grep -c 'Included rounds used: 1 of 2$' out)" = 200
test "$(grep -c 'fixed on 2027-03-09$' out)" = 50000
test "$(grep -c 'can be invoiced from 2027-03-24$' out)" = 200

"$PROGRAM" contract.json log.jsonl --on 2027-04-01 --json > out
test "$(grep -c '"invoiceable_from": "2027-03-24"' out)" = 200

# One part is signed off with 50,000 defects open. The other's review begins when they're all fixed.
awk 'BEGIN {
  print "{\"date\": \"2027-05-03\", \"event\": \"delivery\", \"deliverable\": \"app\"}"
  print "{\"date\": \"2027-05-05\", \"event\": \"sign_off\", \"deliverable\": \"app\", \"parts\": [\"timetable\"]}"
  for (n = 0; n < 50000; n++) {
    printf "{\"date\": \"2027-05-04\", \"event\": \"objection\", \"id\": \"%d\",", n
    print "\"deliverable\": \"app\", \"part\": \"timetable\", \"criterion\": \"T1\"}"
    printf "{\"date\": \"2027-05-24\", \"event\": \"fix\", \"objection\": \"%d\"}\n", n
  }
}' > log.jsonl

"$PROGRAM" "$(dirname "$0")/../example/contract.json" log.jsonl --on 2027-05-24 > out
grep -qx "app: the client's turn, to review by 2027-06-07" out

# 50,000 objections and their fixes stand above that day's delivery. Every other one cites one of
# 10,000 agreed criteria.
awk 'BEGIN {
  printf "{\"project\": \"Large\", \"currency\": \"EUR\", \"review_days\": 14, \"included_rounds\": 1,"
  printf "\"deliverables\": [{\"id\": \"app\", \"parts\": [{\"id\": \"p\", \"criteria\": {"
  for (c = 0; c < 10000; c++) printf "%s\"C%d\": \"Works\"", c ? "," : "", c
  print "}}]}]}"
}' > contract.json

awk 'BEGIN {
  for (n = 0; n < 50000; n++) {
    printf "{\"date\": \"2027-05-03\", \"event\": \"objection\", \"id\": \"%d\",", n
    printf "\"deliverable\": \"app\", \"part\": \"p\"%s}\n", n % 2 ? ", \"criterion\": \"C" n % 10000 "\"" : ""
    printf "{\"date\": \"2027-05-03\", \"event\": \"fix\", \"objection\": \"%d\"}\n", n
  }
  print "{\"date\": \"2027-05-10\", \"event\": \"delivery\", \"deliverable\": \"app\"}"
  print "{\"date\": \"2027-05-03\", \"event\": \"delivery\", \"deliverable\": \"app\"}"
}' > log.jsonl

"$PROGRAM" contract.json log.jsonl --on 2027-05-10 > out
test "$(grep -c 'change request, round 1 .* fixed on 2027-05-03$' out)" = 25000
test "$(grep -c 'defect (C[0-9]*) .* fixed on 2027-05-03$' out)" = 25000
grep -qx '  Round 1 takes change requests until 2027-05-17' out

"$PROGRAM" contract.json log.jsonl --on 2027-05-10 --json > out
grep -q '"open_until": "2027-05-17"' out

# 25,000 extras are quoted, approved and fixed. Half get an invoice each, and the rest share one.
sed 's/"included_rounds": 2/"included_rounds": 0/' "$(dirname "$0")/../example/contract.json" > contract.json
awk 'BEGIN {
  print "{\"date\": \"2027-05-03\", \"event\": \"delivery\", \"deliverable\": \"app\"}"
  for (n = 0; n < 25000; n++) {
    printf "{\"date\": \"2027-05-04\", \"event\": \"objection\", \"id\": \"%d\",", n
    print "\"deliverable\": \"app\", \"part\": \"tickets\"}"
    printf "{\"date\": \"2027-05-05\", \"event\": \"quote\", \"objection\": \"%d\", \"amount\": 0.10}\n", n
    printf "{\"date\": \"2027-05-06\", \"event\": \"approval\", \"objection\": \"%d\"}\n", n
    printf "{\"date\": \"2027-05-20\", \"event\": \"fix\", \"objection\": \"%d\"}\n", n
    if (n % 2)
      printf "{\"date\": \"2027-06-04\", \"event\": \"invoice\", \"id\": \"N-%d\", \"extras\": [\"%d\"]}\n", n, n
  }
  printf "{\"date\": \"2027-06-05\", \"event\": \"invoice\", \"id\": \"rest\", \"extras\": ["
  for (n = 0; n < 25000; n += 2) printf "%s\"%d\"", n ? "," : "", n
  print "]}"
}' > log.jsonl

"$PROGRAM" contract.json log.jsonl --on 2027-06-05 > out
test "$(grep -c 'invoiced on 2027-06-05 as rest$' out)" = 12500
test "$(tail -n 1 out)" = 'Ready to invoice: EUR 0.00. Invoiced: EUR 2,500.00.'

"$PROGRAM" contract.json log.jsonl --on 2027-06-05 --json > out
test "$(grep -c '"state": "invoiced"' out)" = 25000

# The app is delivered twice on each of 50,000 days, and each second delivery puts the date off.
awk 'BEGIN {
  for (n = 0; n < 50000; n++) {
    year = 2027 + int(n / 250)
    day = sprintf("%02d-%02d", 1 + int(n % 250 / 25), 1 + n % 25)
    delivery = sprintf("\"date\": \"%d-%s\", \"event\": \"delivery\", \"deliverable\": \"app\"", year, day)
    printf "{%s}\n{%s, \"review_by\": \"%d-%s\"}\n", delivery, delivery, year + 7000, day
  }
}' > log.jsonl

"$PROGRAM" contract.json log.jsonl --on 9226-10-25 > out
grep -qx "app: the client's turn, to review by 9226-10-25" out

"$PROGRAM" contract.json log.jsonl --on 9226-10-26 > out
grep -qx 'app: accepted on 9226-10-26' out
