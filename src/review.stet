// Takes one deliverable through delivery, review and acceptance. Parts are known by position.
import ./calendar { Calendar, Day, ReviewDays, first_day, later_start_never_ends_sooner }
import ./part { Acceptance, Part }
import ./schedule { Schedule }

// What the contract says about one deliverable.
pub data Terms { calendar: Calendar = Calendar {}, review_days: ReviewDays }

pub type Event = delivery(parts: Set<Size>) | sign_off(parts: Set<Size>)

pub type Refusal = out_of_order | past_the_calendar | not_delivered(part: Size)

pub type Review {
  pub readonly terms: Terms,
  pub readonly today: Day,
  pub readonly parts: List<Part>,
  pub readonly schedule: Schedule,
}
  claim @schedule.is_dated_by(@today)

  // Every review period is as long as the contract says.
  claim every period in @schedule.periods { @terms.calendar.is_full(period, @terms.review_days) }

  // What's accepted stays accepted, with the same date and for the same reason.
  claim every method {
    @terms == old @terms and keeps_acceptances(old @parts, @parts)
  }

spec fn keeps_acceptances(before: [Part], after: [Part]) -> Bool {
  after.size == before.size and every at, part in before {
    if part.acceptance is not none { after[at].acceptance == part.acceptance }
  }
}

pub fn Review.new(terms: Terms, part_count: Size) -> Review {
  Review {
    terms,
    today: first_day,
    parts: List.filled(part_count, Part.new()),
    schedule: Schedule.new(),
  }
}

// Whether the delivery is complete, no valid objection is open, and something is left to accept.
fn is_with_client(parts: [Part]) -> Bool {
  parts.all(part => not part.holds_up_review()) and parts.any(part => part.acceptance is none)
}

fn hands_over_new_version(parts: [Part], event: Event) -> Bool {
  match event {
    :delivery(named) => any at, part in parts { named.has(at) and part.acceptance is none }
    :sign_off(_) => false
  }
}

fn first_undelivered(parts: [Part], named: Set<Size>) -> Size? {
  claim (result is none) == every at, part in parts {
    if named.has(at) { part.delivered_on is not none }
  }

  for at, part in parts {
    if named.has(at) and part.delivered_on is none { return at }
  }

  none
}

fn Review.refusal(self, day: Day, event: Event) -> Refusal? {
  if day < @today { return :out_of_order }
  match event {
    :delivery(_) => none
    :sign_off(named) => :not_delivered(try first_undelivered(@parts, named))
  }
}

pub fn Review.record(edit self, day: Day, event: Event) {
  claim if fails { identical(self, old self) }

  if @refusal(day, event) is some(reason) { fail reason }
  period = @terms.calendar.period_from(day, @terms.review_days) else fail Refusal.past_the_calendar
  @today = day

  begins_review = hands_over_new_version(@parts, event) or not is_with_client(@parts)
  match event {
    :delivery(named) => deliver(edit @parts, named, day)
    :sign_off(named) => accept(edit @parts, named, Acceptance { day, basis: :sign_off })
  }

  if begins_review and is_with_client(@parts) {
    prove every earlier in @schedule.periods { earlier.last_day <= period.last_day } by {
      later_start_never_ends_sooner(@terms.calendar, earlier, period, @terms.review_days)
    }

    @schedule.begin_period(period)
  }
}

fn deliver(edit parts: List<Part>, named: Set<Size>, day: Day) {
  for at, edit part in parts {
    if named.has(at) { part.deliver(day) }
  }
}

fn accept(edit parts: List<Part>, named: Set<Size>, acceptance: Acceptance) {
  proved require every at, part in parts {
    if named.has(at) { part.delivered_on is not none }
  }

  for at, edit part in parts {
    if named.has(at) { part.accept(acceptance) }
  }
}
