import ./samples { date }

fn day(text: Str) -> Day { date(text).day_number() }

fn last_day(calendar: Calendar, start: Str, days: ReviewDays) -> Text? {
  period = try calendar.period_from(day(start), days)
  time.Date.from_day_number(period.last_day).text()
}

test "the day of delivery doesn't count" {
  expect last_day(Calendar {}, "2027-03-01", 1) == "2027-03-02"
  expect last_day(Calendar {}, "2028-02-25", 5) == "2028-03-01"
}

test "business days skip weekends" {
  calendar = Calendar { business_days_only: true }
  expect last_day(calendar, "2027-03-01", 4) == "2027-03-05"

  // March 5, 2027 is a Friday.
  start = each("2027-03-05", "2027-03-06", "2027-03-07")
  expect last_day(calendar, start, 1) == "2027-03-08"
  expect last_day(calendar, start, 10) == "2027-03-19"
}

test "holidays are skipped, and one on a weekend is skipped only once" {
  holidays = Set.of([day("2027-03-26"), day("2027-03-28"), day("2027-03-29")])
  expect last_day(Calendar { holidays }, "2027-03-25", 2) == "2027-03-30"
  expect last_day(Calendar { business_days_only: true, holidays }, "2027-03-25", 2) == "2027-03-31"
}

test "a period can't run past the year 9999" {
  expect last_day(Calendar {}, "9999-12-30", 1) == "9999-12-31"
  expect last_day(Calendar {}, "9999-12-30", 2) is none
  expect last_day(Calendar {}, "9990-01-01", Int.max_value()) is none
}
