// Takes one deliverable through delivery, review and acceptance. Parts are known by position.
import ./calendar { Calendar, Day, Period, ReviewDays, compare_with_full_period, first_day }
import ./part { Acceptance, Basis, Closure, Objection, Outcome, Part }
import ./schedule { Schedule }

// What the contract says about one deliverable.
pub data Terms {
  calendar: Calendar = Calendar {},
  review_days: ReviewDays,
  included_rounds: Size,
  silence_is_acceptance: Bool = false,
  live_use_is_acceptance: Bool = false,
}

pub type Party = agency | client

// What an objection rests on.
pub type Ground = agreed_criterion | wish

pub type Event =
  | delivery(parts: Set<Size>, review_by: Day?)
  | objection(part: Size, ground: Ground)
  | approval(part: Size, objection: Size)
  | closure(part: Size, objection: Size, outcome: Outcome)
  | sign_off(parts: Set<Size>)
  | launch(parts: Set<Size>, by: Party)

pub type Refusal =
  | out_of_order
  | past_the_calendar
  | not_delivered(part: Size)
  | already_closed
  | already_approved
  | review_by_not_after_delivery
  | review_by_brought_forward(review_by: Day)
  | review_by_with_nothing_new
  | review_by_while_undelivered(part: Size)
  | review_by_while_fixes_owed

pub type Review {
  pub readonly terms: Terms,
  pub readonly today: Day,
  pub readonly parts: List<Part>,
  pub readonly schedule: Schedule,
  pub readonly review_by: Day? = none,  // the latest review date that a delivery has named
}
  claim @schedule.is_dated_by(@today) and every part in @parts { part.is_dated_by(@today) }

  // A period has the contract's full count of days, and runs on only as far as the review date.
  claim every period in @schedule.periods { @has_right_length(period) }

  // The client never loses a day that they've been given.
  claim if @review_by is some(review_by) {
    @schedule.periods.last() is some(newest) and review_by <= newest.last_day
  }

  // Silence counts as acceptance only under the clause, and only after a full review period in
  // which every part was with the client and no valid objection was open on any, accepted or not.
  claim every part in @parts {
    if part.acceptance is some(acceptance) and acceptance.basis is :silence {
      @terms.silence_is_acceptance
        and @schedule.periods.last() is some(period)
        and acceptance.day == period.last_day + 1
        and every other in @parts {
          other.acceptance is not none and other.was_clear_during(period)
        }
    }
  }

  // Whenever it's the client's turn, the newest period has run undisturbed.
  claim if is_with_client(@parts) {
    @schedule.periods.last() is some(period)
      and every part in @parts { part.is_clear_since(period.start) }
  }

  // And nothing but a new version, or the closing of a valid objection, has put it off.
  claim if is_with_client(@parts) {
    @schedule.periods.last() is some(period)
      and any part in @parts { part.was_renewed_on(period.start) }
  }

  // Every change request is in the round that was open when it was made, and is an extra one just
  // if that round isn't included. No other objection is in a round.
  claim every part in @parts {
    every objection in part.objections {
      objection.raised_on <= @today
        and is_in_its_round(objection, @schedule, @terms.included_rounds)
    }
  }

  // The client never loses a round that they asked nothing in.
  claim every at in 0..@schedule.rounds.size {
    any part in @parts {
      any objection in part.objections { objection.round == at + 1 }
    }
  }

  // What's accepted stays accepted, with the same dates and for the same reason.
  claim every method {
    identical(@terms, old @terms) and keeps_acceptances(old @parts, @parts)
  }

pub fn Review.new(terms: Terms, part_count: Size) -> Review {
  Review {
    terms,
    today: first_day,
    parts: List.filled(part_count, Part.new()),
    schedule: Schedule.new(),
  }
}

// Whether the delivery is complete, no valid objection is open, and something is left to accept.
fn is_with_client(parts: [Part]) -> Bool {
  parts.all(part => not part.holds_up_review()) and parts.any(part => part.acceptance is none)
}

// The client's last day to answer, which may have passed. It's none unless it's the client's turn.
pub fn Review.deadline(self) -> Day? {
  claim (result is not none) == is_with_client(@parts)

  if is_with_client(@parts) { @schedule.periods.last()?.last_day } else { none }
}

// The latest round's last day, until it's over or there's nothing left to ask a change in.
pub fn Review.round_open_until(self) -> Day? {
  last_day = try @schedule.last_day_of_round()
  if @today <= last_day and @parts.any(part => part.acceptance is none) { last_day } else { none }
}

// The day of a part's acceptance, as it will stand on `day` if the client stays silent until then.
pub fn Review.part_accepted_on(self, at: Size, day: Day) -> Day? {
  require at < @parts.size
  claim result == @acceptance_by(@parts[at], day)?.day

  @parts[at].acceptance?.day else @silence_by(day)
}

// The day of the last part's acceptance, on the same footing, if every part is accepted by then.
pub fn Review.accepted_on(self, day: Day) -> Day? {
  claim (result is not none)
    == (@parts.size > 0 and every part in @parts { @acceptance_by(part, day) is not none })
  claim if result is some(last) {
    (any part in @parts { @acceptance_by(part, day)?.day == last }) and every part in @parts {
      @acceptance_by(part, day) is some(acceptance) and acceptance.day <= last
    }
  }

  by_silence = @silence_by(day)
  if by_silence is none and @parts.any(part => part.acceptance is none) { return none }
  @parts.filter_map(part => part.acceptance?.day else by_silence).max()
}

// The day on which silence accepts what's left, if that's no later than `day`.
fn Review.silence_by(self, day: Day) -> Day? {
  if not @terms.silence_is_acceptance { return none }
  deadline = try @deadline()
  if deadline < day { deadline + 1 } else { none }
}

// Lets time pass, so that a review period may run out.
pub fn Review.advance_to(edit self, day: Day) {
  proved require day >= @today
  claim @today == day and @schedule == old @schedule and identical(@terms, old @terms)

  // Silence does count when it should, and time changes nothing else.
  claim if @terms.silence_is_acceptance
      and (old self).deadline() is some(deadline)
      and deadline < day {
    every at, part in @parts {
      part.acceptance
        == ((old @parts)[at].acceptance else Acceptance { day: deadline + 1, basis: :silence })
    }
  } else {
    @parts == old @parts
  }

  claim every at, part in @parts {
    part.delivered_on == (old @parts)[at].delivered_on
      and part.objections == (old @parts)[at].objections
  }

  if @silence_by(day) is some(accepted_on) {
    for edit part in @parts {
      part.accept(Acceptance { day: accepted_on, basis: :silence })
    }
  }

  @today = day
}

fn hands_over_new_version(parts: [Part], event: Event) -> Bool {
  match event {
    :delivery(named, _) => any at, part in parts { named.has(at) and part.acceptance is none }
    :closure(at, _, :fixed) => parts[at].is_under_review()
    :closure(_, _, :withdrawn)
      | :objection(_, _)
      | :approval(_, _)
      | :sign_off(_)
      | :launch(_, _) => false
  }
}

fn first_undelivered(parts: [Part], named: Set<Size>) -> Size? {
  claim (result is none) == every at, part in parts {
    if named.has(at) { part.delivered_on is not none }
  }

  for at, part in parts {
    if named.has(at) and part.delivered_on is none { return at }
  }

  none
}

// Why the event can't have happened, or none if it can.
fn Review.refusal(self, day: Day, event: Event) -> Refusal? {
  if day < @today { return :out_of_order }
  match event {
    :delivery(named, some(review_by)) => @review_by_refusal(day, named, review_by)
    :delivery(_, none) | :objection(_, _) => none
    :approval(at, position) => {
      objection = @parts[at].objections[position]
      if objection.closure is not none { return :already_closed }
      if objection.approved_on is none { none } else { :already_approved }
    }
    :closure(at, position, _) => {
      if @parts[at].objections[position].closure is none { none } else { :already_closed }
    }
    :sign_off(named) | :launch(named, _) => {
      if first_undelivered(@parts, named) is some(at) { :not_delivered(at) } else { none }
    }
  }
}

// Why a delivery of these parts can't name this review date, or none if it can.
fn Review.review_by_refusal(self, day: Day, named: Set<Size>, review_by: Day) -> Refusal? {
  claim (result is none) == @allows_review_by(day, named, review_by)

  if review_by <= day { return :review_by_not_after_delivery }
  if @review_by is some(current) and review_by < current {
    return :review_by_brought_forward(current)
  }

  if @silence_by(day) is not none
      or not hands_over_new_version(@parts, :delivery(named, review_by)) {
    return :review_by_with_nothing_new
  }

  for at, part in @parts {
    if part.delivered_on is none and not named.has(at) { return :review_by_while_undelivered(at) }
  }

  if @parts.any(part => part.has_fixes_owed()) { :review_by_while_fixes_owed } else { none }
}

// Whether the part or the objection that the event points to exists.
fn Review.has_subject_of(self, event: Event) -> Bool {
  match event {
    :objection(at, _) => at < @parts.size
    :approval(at, position) | :closure(at, position, _) =>
      at < @parts.size and position < @parts[at].objections.size
    :delivery(_, _) | :sign_off(_) | :launch(_, _) => true
  }
}

pub fn Review.record(edit self, day: Day, event: Event) {
  require @has_subject_of(event)
  claim if fails { identical(self, old self) } else { @today == day }

  // Only what can't have happened is refused.
  claim succeeds == (old self).allows(day, event)

  // Only a delivery names a review date, and then a review begins on its day.
  claim if succeeds and event is :delivery(_, some(review_by)) {
    @review_by == review_by and @schedule.periods.last()?.start == day and is_with_client(@parts)
  } else {
    @review_by == old @review_by
  }

  // Only a new wish can use a round. A defect never does, and nor does a fix.
  claim if event is not :objection(_, :wish) { @schedule.rounds == old @schedule.rounds }

  // Apart from silence, a part is accepted only by the client's own act, and on the day of it.
  claim every at, part in @parts {
    if (old @parts)[at].acceptance is none and part.acceptance is some(acceptance) {
      acceptance.basis is :silence
        or (acceptance.day == day and accepts(@terms, event, at, acceptance.basis))
    }
  }

  // Such an act always does accept it.
  claim every at, part in @parts {
    if succeeds
        and (accepts(@terms, event, at, :sign_off) or accepts(@terms, event, at, :live_use)) {
      part.acceptance is not none
    }
  }

  // Silence comes first, with its own date, if the period ran out before this day.
  claim if succeeds {
    every at, part in @parts {
      match (old self).acceptance_by((old @parts)[at], day) {
        some(earlier) => part.acceptance == earlier
        none => part.acceptance?.basis != :silence
      }
    }
  }

  // A part's delivery date is that of its latest delivery or fix before it was accepted.
  claim if succeeds {
    every at, part in @parts {
      was = (old @parts)[at]
      is_handed_over = (event is :delivery(named, _) and named.has(at))
        or (event is :closure(fixed, _, :fixed) and fixed == at and was.delivered_on is not none)
      part.delivered_on
        == if is_handed_over and (old self).acceptance_by(was, day) is none {
          day
        } else {
          was.delivered_on
        }
    }
  }

  // An objection is never lost, and is heard if it comes by the last day of the review period.
  claim if succeeds and event is :objection(at, _) {
    @parts[at].objections.size == (old @parts)[at].objections.size + 1
      and if (old self).deadline() is some(deadline) and day <= deadline {
        @parts[at].acceptance == (old @parts)[at].acceptance
      }
  }

  // A fix or a withdrawal closes the objection that it names, and an approval only dates its own.
  // Every other stays as it was.
  claim if succeeds {
    every at, part in @parts {
      before = (old @parts)[at].objections
      match event {
        :objection(named, _) if named == at => before.is_prefix_of(part.objections)
        :approval(named, position) if named == at => {
          approved = Objection { ..before[position], approved_on: day }
          part.objections == before.with_item_at(position, approved)
        }
        :closure(named, position, outcome) if named == at => {
          closed = Objection { ..before[position], closure: Closure { day, outcome } }
          before[position].closure is none
            and part.objections == before.with_item_at(position, closed)
        }
        else => part.objections == before
      }
    }
  }

  // A wish about a part that's under review is in the open round, or else begins exactly one.
  claim if succeeds and event is :objection(at, :wish) and @parts[at].is_under_review() {
    @schedule.rounds.size
      == (old @schedule).rounds.size + if (old @schedule).has_open_round(day) { 0 } else { 1 }
  }

  // Every objection gets its right kind, and is in the round that it used, if any.
  claim if succeeds and event is :objection(at, ground) {
    @parts[at].objections.last() is some(objection)
      and (old self).hears_as((old @parts)[at], ground, day, objection, @schedule.rounds.size)
  }

  // A defect in a part that's under review is always the agency's to fix, with or without rounds.
  claim if succeeds
      and event is :objection(at, :agreed_criterion)
      and @parts[at].is_under_review() {
    @parts[at].holds_up_review()
  }

  // Rounds go by periods, so none is rewritten but by a review date that's named on its first day,
  // and one begins only for the client to answer in.
  claim @schedule.periods == old @schedule.periods
    or (is_with_client(@parts)
      and @schedule.periods.last() is some(newest)
      and newest.start == day
      and if (old @schedule).periods.last()?.start == day {
        event is :delivery(_, some(_))
          and @schedule.periods
            == (old @schedule).periods.with_item_at((old @schedule).periods.size - 1, newest)
      } else {
        @schedule.periods == old @schedule.periods + [newest]
      })

  // Once a round has a last day, nothing moves it.
  claim if (old @schedule).last_day_of_round() is some(last) {
    @schedule.last_day_of_round() == last
      or (day > last and @schedule.rounds.size > (old @schedule).rounds.size)
  }

  // No review period begins while a valid objection is open.
  claim if @parts.any(part => part.has_fixes_owed()) { @schedule.periods == old @schedule.periods }

  // One begins on the day that the last is closed, if the delivery is complete and work is left.
  claim if (old @parts).any(part => part.has_fixes_owed())
      and @parts.all(part => part.delivered_on is not none and not part.has_fixes_owed())
      and @parts.any(part => part.acceptance is none) {
    @schedule.periods.last() is some(newest)
      and newest.start == day
      and @deadline() == newest.last_day
  }

  if @refusal(day, event) is some(reason) { fail reason }
  counted = @terms.calendar.period_from(day, @terms.review_days) else fail Refusal.past_the_calendar
  @advance_to(day)

  begins_review = hands_over_new_version(@parts, event) or not is_with_client(@parts)
  match event {
    :delivery(named, review_by) => {
      deliver(edit @parts, named, day)
      if review_by is not none { @review_by = review_by }
    }
    :objection(at, ground) => {
      objection = classify(@parts[at], ground, day, edit @schedule, @terms.included_rounds)
      @parts[at].add_objection(objection)
    }
    :approval(at, position) => @parts[at].approve_objection(position, day)
    :closure(at, position, outcome) =>
      @parts[at].close_objection(position, Closure { day, outcome })
    :sign_off(named) => accept(edit @parts, named, Acceptance { day, basis: :sign_off })
    :launch(named, party) => if @terms.live_use_is_acceptance and party is :client {
      accept(edit @parts, named, Acceptance { day, basis: :live_use })
    }
  }

  if begins_review and is_with_client(@parts) {
    proof compare_with_full_period(@terms.calendar, counted, @terms.review_days)

    // A review date can give the client more time, but never takes away a day that's counted.
    @schedule.begin_period(counted.extended_to(@review_by))
  }
}

// Separates defects from new wishes. A wish about a part that's under review is put in a round.
fn classify(
  part: Part,
  ground: Ground,
  day: Day,
  edit schedule: Schedule,
  included_rounds: Size,
) -> Objection {
  proved require schedule.is_dated_by(day)

  // A wish holds up acceptance exactly when its round is an included one.
  claim if ground is :wish and part.is_under_review() {
    result.is_owed() == (schedule.rounds.size <= included_rounds)
  }

  if part.delivered_on is none { return Objection { raised_on: day, kind: :before_delivery } }
  if part.acceptance is not none { return Objection { raised_on: day, kind: :after_acceptance } }
  if ground is :agreed_criterion { return Objection { raised_on: day, kind: :defect } }

  round = schedule.take_request(day)
  Objection {
    raised_on: day,
    kind: if round <= included_rounds { :change_request } else { :extra_request },
    round,
  }
}

fn deliver(edit parts: List<Part>, named: Set<Size>, day: Day) {
  claim parts.size == (old parts).size
  claim every at, part in parts {
    was = (old parts)[at]
    part.acceptance == was.acceptance
      and part.objections == was.objections
      and part.delivered_on
        == if named.has(at) and was.acceptance is none { day } else { was.delivered_on }
  }

  claim hands_over_new_version(old parts, :delivery(named, none)) or parts == old parts

  for at, edit part in parts {
    if named.has(at) { part.deliver(day) }
  }
}

fn accept(edit parts: List<Part>, named: Set<Size>, acceptance: Acceptance) {
  proved require every at, part in parts {
    if named.has(at) { part.delivered_on is not none }
  }

  claim parts.size == (old parts).size
  claim every at, part in parts {
    was = (old parts)[at]
    part.delivered_on == was.delivered_on
      and part.objections == was.objections
      and part.acceptance
        == if named.has(at) and was.acceptance is none { acceptance } else { was.acceptance }
  }

  for at, edit part in parts {
    if named.has(at) { part.accept(acceptance) }
  }
}

// The rest of this file is for the claims above, and never runs.

spec fn is_in_its_round(objection: Objection, schedule: Schedule, included: Int) -> Bool {
  match objection.kind {
    :change_request | :extra_request => objection.round is some(number)
      and schedule.covers(number, objection.raised_on)
      and (objection.kind is :extra_request) == (number > included)
    :defect | :before_delivery | :after_acceptance => objection.round is none
  }
}

pub spec fn keeps_acceptances(before: [Part], after: [Part]) -> Bool {
  after.size == before.size and every at, part in before {
    if part.acceptance is not none {
      after[at].acceptance == part.acceptance and after[at].delivered_on == part.delivered_on
    }
  }
}

// How one of its parts will stand on this day, if the client stays silent until then.
pub spec fn Review.acceptance_by(self, part: Part, day: Day) -> Acceptance? {
  if @terms.silence_is_acceptance and @deadline() is some(deadline) and deadline < day {
    part.acceptance else Acceptance { day: deadline + 1, basis: :silence }
  } else {
    part.acceptance
  }
}

// Whether the period has at least the contract's days, and has more only up to the review date.
pub spec fn Review.has_right_length(self, period: Period) -> Bool {
  if @review_by is some(review_by) and period.last_day <= review_by {
    not @terms.calendar.is_short(period, @terms.review_days)
  } else {
    @terms.calendar.is_full(period, @terms.review_days)
  }
}

// Whether the event can be recorded next.
pub spec fn Review.allows(self, day: Day, event: Event) -> Bool {
  day >= @today
    and @terms.calendar.has_room(day, @terms.review_days)
    and is_possible(@parts, event)
    and if event is :delivery(named, some(review_by)) { @allows_review_by(day, named, review_by) }
}

// Whether a delivery of these parts may name this review date.
spec fn Review.allows_review_by(self, day: Day, named: Set<Size>, review_by: Day) -> Bool {
  review_by > day
    and (if @review_by is some(current) { review_by >= current })
    and (any at, part in @parts { named.has(at) and @acceptance_by(part, day) is none })
    and every at, part in @parts {
      (named.has(at) or part.delivered_on is not none) and not part.has_fixes_owed()
    }
}

spec fn is_possible(parts: [Part], event: Event) -> Bool {
  match event {
    :delivery(_, _) | :objection(_, _) => true
    :approval(at, position) => parts.get(at) is some(part)
      and part.objections.get(position) is some(objection)
      and objection.closure is none
      and objection.approved_on is none
    :closure(at, position, _) => parts.get(at) is some(part)
      and part.objections.get(position) is some(objection)
      and objection.closure is none
    :sign_off(named) | :launch(named, _) => every at, part in parts {
      if named.has(at) { part.delivered_on is not none }
    }
  }
}

spec fn accepts(terms: Terms, event: Event, part: Size, basis: Basis) -> Bool {
  match basis {
    :sign_off => event is :sign_off(named) and named.has(part)
    :live_use =>
      terms.live_use_is_acceptance and event is :launch(named, :client) and named.has(part)
    :silence => false
  }
}

// Whether this is what a new objection to the part becomes, and `rounds` is how many are then used.
pub spec fn Review.hears_as(
  self,
  part: Part,
  ground: Ground,
  day: Day,
  objection: Objection,
  rounds: Int,
) -> Bool {
  if objection.raised_on != day or objection.closure is not none { return false }
  if objection.approved_on is not none { return false }

  is_free = objection.round is none and rounds == @schedule.rounds.size
  if part.delivered_on is none { return objection.kind is :before_delivery and is_free }
  if @acceptance_by(part, day) is not none {
    return objection.kind is :after_acceptance and is_free
  }

  if ground is :agreed_criterion { return objection.kind is :defect and is_free }

  rounds == @schedule.rounds.size + (if @schedule.has_open_round(day) { 0 } else { 1 })
    and objection.round is some(number)
    and number == rounds
    and objection.kind
      == if rounds <= @terms.included_rounds { :change_request } else { :extra_request }
}
