{
  "project": "Harbor Ferries app",
  "currency": "EUR",
  "review_days": 5,
  "business_days_only": true,
  "holidays": ["2027-03-26", "2027-03-29"],
  "included_rounds": 2,
  "silence_is_acceptance": true,
  "live_use_is_acceptance": true,
  "deliverables": [
    {
      "id": "design",
      "included_rounds": 1,
      "parts": [{"id": "screens", "criteria": {"D1": "Text has a contrast of 4.5:1 or more"}}]
    },
    {
      "id": "app",
      "review_days": 10,
      "parts": [
        {"id": "timetable", "criteria": {"T1": "The timetable works offline"}},
        {"id": "tickets", "criteria": {"K1": "A paid ticket appears within 5 seconds"}}
      ]
    },
    {"id": "admin", "parts": [{"id": "refunds", "criteria": {"R1": "Staff can refund a ticket"}}]}
  ],
  "milestones": [
    {"id": "design", "amount": 8000, "deliverables": ["design"]},
    {"id": "release", "amount": 24500.50, "deliverables": ["app", "admin"]}
  ]
}
