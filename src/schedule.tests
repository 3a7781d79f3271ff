fn ten_days_from(start: Day) -> Period { Period { start, last_day: start + 10 } }

test "all of a period's requests share a round, and the next period's have another" {
  var schedule = Schedule.new()
  schedule.begin_period(ten_days_from(0))
  expect schedule.take_request(0) == 1
  expect schedule.take_request(10) == 1

  schedule.begin_period(ten_days_from(15))
  expect schedule.take_request(15) == 2
  expect schedule.take_request(25) == 2
}

test "a period with no request uses no round" {
  var schedule = Schedule.new()
  schedule.begin_period(ten_days_from(0))
  schedule.begin_period(ten_days_from(15))
  expect schedule.rounds.is_empty()
  expect schedule.take_request(16) == 1
}

test "a quick fix doesn't cut a round short" {
  var schedule = Schedule.new()
  schedule.begin_period(ten_days_from(0))
  expect schedule.take_request(1) == 1

  schedule.begin_period(ten_days_from(2))
  expect schedule.take_request(10) == 1
  expect schedule.take_request(11) == 2
}

test "early and late requests join the nearest period's round" {
  var schedule = Schedule.new()
  expect schedule.take_request(0) == 1

  schedule.begin_period(ten_days_from(20))
  expect schedule.take_request(21) == 1
  expect schedule.take_request(500) == 1
}

test "work that's handed over twice in a day has one period" {
  var schedule = Schedule.new()
  schedule.begin_period(ten_days_from(0))
  expect schedule.take_request(0) == 1

  schedule.begin_period(ten_days_from(0))
  expect schedule.periods.size == 1
  expect schedule.take_request(11) == 1
}
