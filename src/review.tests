import ./calendar { Period }

const both: Set<Size> = Set.of([0, 1])

fn only(part: Size) -> Set<Size> { Set.of([part]) }

// Two parts and a review period of ten days.
fn new_review() -> Review { Review.new(Terms { review_days: 10 }, 2) }

test "the review period begins when the last part is delivered" {
  var review = new_review()
  review.record(1, :delivery(only(0)))
  expect review.schedule.periods.is_empty()

  review.record(20, :delivery(only(1)))
  expect review.schedule.periods == [Period { start: 20, last_day: 30 }]
}

test "a new version gets a new period, unless its part is accepted already" {
  var review = new_review()
  review.record(1, :delivery(both))
  review.record(2, :sign_off(only(0)))
  review.record(3, :delivery(only(0)))
  review.record(4, :delivery(only(1)))
  expect review.schedule.periods.map(period => period.start) == [1, 4]
  expect review.parts[0].acceptance == Acceptance { day: 2, basis: :sign_off }
  expect review.parts[1].acceptance is none
}

test "an event that can't have happened is refused" {
  var review = new_review()
  review.record(5, :delivery(only(0)))
  expect review.record(4, :delivery(only(1))) fails :out_of_order
  expect review.record(6, :sign_off(both)) fails :not_delivered(1)
  expect review.record(2_932_890, :delivery(both)) fails :past_the_calendar
  expect review.today == 5 and review.parts[0].acceptance is none
}
