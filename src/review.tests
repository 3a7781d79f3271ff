import ./calendar { Period }
import ./part { Kind }

const both: Set<Size> = Set.of([0, 1])

fn only(part: Size) -> Set<Size> { Set.of([part]) }

// Two parts, a review period of ten days and one included round.
fn new_review() -> Review { Review.new(Terms { review_days: 10, included_rounds: 1 }, 2) }

// The same with the silence clause, and delivered on day 1. The period's last day is 11.
fn delivered_under_silence_clause() -> Review {
  var review =
    Review.new(Terms { review_days: 10, included_rounds: 1, silence_is_acceptance: true }, 2)
  review.record(1, :delivery(both, none))
  review
}

fn Review.acceptance_days(self) -> List<Day?> { @parts.map(part => part.acceptance?.day) }

fn Review.kinds(self, part: Size) -> List<Kind> {
  @parts[part].objections.map(objection => objection.kind)
}

test "the review period begins when the last part is delivered" {
  var review = new_review()
  review.record(1, :delivery(only(0), none))
  expect review.schedule.periods.is_empty()

  review.record(20, :delivery(only(1), none))
  expect review.schedule.periods == [Period { start: 20, last_day: 30 }]
}

test "a new version gets a new period, unless its part is accepted already" {
  var review = new_review()
  review.record(1, :delivery(both, none))
  review.record(2, :sign_off(only(0)))
  review.record(3, :delivery(only(0), none))
  review.record(4, :delivery(only(1), none))
  expect review.schedule.periods.map(period => period.start) == [1, 4]
  expect review.parts[0].acceptance == Acceptance { day: 2, basis: :sign_off }
  expect review.parts[1].acceptance is none
}

test "an event that can't have happened is refused" {
  var review = new_review()
  review.record(5, :delivery(only(0), none))
  expect review.record(4, :delivery(only(1), none)) fails :out_of_order
  expect review.record(6, :sign_off(both)) fails :not_delivered(1)
  expect review.record(2_932_890, :delivery(both, none)) fails :past_the_calendar
  expect review.today == 5 and review.parts[0].acceptance is none
}

test "defects and their fixes use no round, however many there are" {
  var review = new_review()
  review.record(1, :delivery(both, none))
  for turn in 0..5 {
    review.record(2 + turn * 20, :objection(0, :agreed_criterion))
    review.record(15 + turn * 20, :closure(0, turn, :fixed))
  }

  expect review.schedule.periods.size == 6 and review.schedule.rounds.is_empty()
}

test "wishes about different parts share a round, and one after the allowance is extra" {
  var review = new_review()
  review.record(1, :delivery(both, none))
  review.record(2, :objection(0, :wish))
  review.record(11, :objection(1, :wish))
  review.record(12, :closure(0, 0, :fixed))
  review.record(13, :closure(1, 0, :fixed))
  expect review.schedule.rounds.size == 1
  expect review.schedule.periods.map(period => period.start) == [1, 13]

  review.record(14, :objection(0, :wish))
  review.record(15, :objection(0, :agreed_criterion))
  expect review.schedule.rounds.size == 2
  expect review.kinds(0) == [:change_request, :extra_request, :defect]
}

test "an objection to a part that's not delivered, or is accepted, uses no round" {
  var review = new_review()
  review.record(1, :delivery(only(0), none))
  review.record(2, :sign_off(only(0)))
  ground = each(Ground.all)
  review.record(3, :objection(0, ground))
  review.record(3, :objection(1, ground))
  expect review.kinds(0) == [:after_acceptance] and review.kinds(1) == [:before_delivery]
  expect review.schedule.rounds.is_empty()
}

test "a new period begins when the last objection is closed, and not when its part is accepted" {
  var review = new_review()
  review.record(1, :delivery(both, none))
  review.record(2, :objection(0, :agreed_criterion))
  if each(false, true) { review.record(3, :sign_off(only(0))) }
  expect review.deadline() is none

  review.record(5, :closure(0, 0, each(Outcome.all)))
  expect review.schedule.periods.map(period => period.start) == [1, 5]
}

test "an objection is closed only once" {
  var review = new_review()
  review.record(1, :objection(0, :wish))
  review.record(2, :closure(0, 0, :withdrawn))
  expect review.record(3, :closure(0, 0, :fixed)) fails :already_closed
}

test "silence accepts on the day after the period" {
  var review = delivered_under_silence_clause()
  review.advance_to(11)
  expect review.acceptance_days() == [none, none] and review.deadline() == 11

  review.advance_to(each(12, 900))
  expect review.parts.all(part => part.acceptance == Acceptance { day: 12, basis: :silence })
}

test "silence accepts nothing without the clause" {
  var review = new_review()
  review.record(1, :delivery(both, none))
  review.advance_to(900)
  expect review.acceptance_days() == [none, none] and review.deadline() == 11
}

test "silence accepts nothing after a partial delivery" {
  var review = Review.new(delivered_under_silence_clause().terms, 2)
  review.record(1, :delivery(only(0), none))
  review.advance_to(900)
  expect review.acceptance_days() == [none, none] and review.deadline() is none
}

test "an objection on the last day stops the clock, and its fix starts a full period" {
  var review = delivered_under_silence_clause()
  review.record(11, :objection(0, each(Ground.all)))
  review.record(100, :closure(0, 0, :fixed))
  review.advance_to(110)
  expect review.acceptance_days() == [none, none]

  review.advance_to(111)
  expect review.acceptance_days() == [111, 111]
}

test "an objection on the day after the review period is too late" {
  var review = delivered_under_silence_clause()
  review.record(12, :objection(0, each(Ground.all)))
  expect review.acceptance_days() == [12, 12] and review.kinds(0) == [:after_acceptance]
}

test "an extra request doesn't stop the clock" {
  var review = delivered_under_silence_clause()
  review.record(2, :objection(0, :wish))
  review.record(20, :closure(0, 0, :fixed))
  review.record(21, :objection(0, :wish))
  review.advance_to(31)
  expect review.acceptance_days() == [31, 31]
}

test "only the client's launch accepts, and only under the live use clause" {
  has_clause = each(true, false)
  party = each(Party.all)
  var review = Review.new(Terms { ..new_review().terms, live_use_is_acceptance: has_clause }, 2)
  review.record(1, :delivery(only(0), none))
  review.record(2, :objection(0, :agreed_criterion))
  expect review.record(3, :launch(both, party)) fails :not_delivered(1)

  review.record(3, :launch(only(0), party))
  if has_clause and party is :client {
    expect review.parts[0].acceptance == Acceptance { day: 3, basis: :live_use }
  } else {
    expect review.parts[0].acceptance is none
  }

  expect review.parts[0].has_fixes_owed() and review.parts[1].acceptance is none
}
