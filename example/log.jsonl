{"date": "2027-03-01", "event": "delivery", "deliverable": "design"}
{"date": "2027-03-02", "event": "objection", "id": "H-1", "deliverable": "design", "part": "screens", "criterion": "D1", "note": "Gray on white"}
{"date": "2027-03-03", "event": "objection", "id": "H-2", "deliverable": "design", "part": "screens", "note": "Bigger logo"}
{"date": "2027-03-05", "event": "objection", "id": "H-3", "deliverable": "design", "part": "screens", "note": "Rounder buttons"}
{"date": "2027-03-08", "event": "withdrawal", "objection": "H-3"}
{"date": "2027-03-09", "event": "fix", "objection": "H-1"}
{"date": "2027-03-09", "event": "fix", "objection": "H-2"}
{"date": "2027-03-11", "event": "objection", "id": "H-4", "deliverable": "design", "part": "screens", "note": "A dark mode"}
{"date": "2027-03-22", "event": "delivery", "deliverable": "app"}
{"date": "2027-03-23", "event": "launch", "deliverable": "app", "parts": ["timetable"], "by": "client"}
{"date": "2027-03-24", "event": "objection", "id": "H-5", "deliverable": "app", "part": "timetable", "note": "Show the weather"}
{"date": "2027-03-24", "event": "objection", "id": "H-6", "deliverable": "app", "part": "tickets", "criterion": "K1", "note": "Takes a minute"}
{"date": "2027-03-25", "event": "delivery", "deliverable": "admin"}
{"date": "2027-04-02", "event": "sign_off", "deliverable": "admin"}
{"date": "2027-04-06", "event": "fix", "objection": "H-6"}
