{"date": "2027-04-08", "event": "quote", "objection": "H-4", "amount": 1200.50, "note": "Two days' work"}
{"date": "2027-04-09", "event": "approval", "objection": "H-4", "note": "By mail"}
{"date": "2027-04-12", "event": "fix", "objection": "H-4"}
{"date": "2027-04-22", "event": "invoice", "id": "N-1", "milestones": ["design"], "extras": ["H-4"], "note": "Due in 30 days"}
