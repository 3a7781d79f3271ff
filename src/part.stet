// A part of a deliverable: the smallest thing that's delivered, objected to or accepted.
import ./calendar { Day, Period }

pub type Basis = sign_off | silence | live_use
pub data Acceptance { day: Day, basis: Basis }

// `is_valid` only says whether an objection of this kind is valid as soon as it's raised. One of
// any other kind becomes valid if it's approved as an extra, so the rules ask `counts_as_valid`.
pub table Kind     | is_valid: Bool {
  defect           | true   // It cites an agreed criterion.
  change_request   | true   // It's a new wish, in an included round.
  extra_request    | false  // It's a new wish, after the included rounds were used up.
  before_delivery  | false
  after_acceptance | false
}

claim every kind: Kind { kind.is_valid == (kind is :defect | :change_request) }

pub type Outcome = fixed | withdrawn
pub data Closure { day: Day, outcome: Outcome }

// `round` counts from 1. `approved_on` is when the client agreed to pay for it as an extra.
pub data Objection {
  raised_on: Day,
  kind: Kind,
  round: Size? = none,
  approved_on: Day? = none,
  closure: Closure? = none,
}

// Only a valid objection holds up the review, and has to be fixed.
pub fn Objection.counts_as_valid(self) -> Bool { @kind.is_valid or @approved_on is not none }

pub fn Objection.is_owed(self) -> Bool { @counts_as_valid() and @closure is none }

pub type Part {
  // When the version that's under review, or that was accepted, was handed over.
  pub readonly delivered_on: Day? = none,
  pub readonly acceptance: Acceptance? = none,
  pub readonly objections: List<Objection> = [],
  // This is kept because every entry asks for it, and a part can have many objections.
  fixes_owed: Size = 0,
}
  claim @fixes_owed == @objections.count(objection => objection.is_owed())

  // Nothing is accepted that wasn't delivered.
  claim if @acceptance is not none { @delivered_on is not none }

  // What's accepted stays accepted, with the same dates and for the same reason.
  claim every method {
    if old @acceptance is not none {
      @acceptance == old @acceptance and @delivered_on == old @delivered_on
    }
  }

pub fn Part.new() -> Part { Part {} }

pub fn Part.is_under_review(self) -> Bool { @delivered_on is not none and @acceptance is none }

pub fn Part.has_fixes_owed(self) -> Bool {
  claim result == @objections.any(objection => objection.is_owed())

  @fixes_owed > 0
}

// Whether the agency has to act on this part before its deliverable's review period can run.
// Accepting the part doesn't change that.
pub fn Part.holds_up_review(self) -> Bool {
  claim every day: Day {
    if @is_dated_by(day) { result == not @is_clear_since(day) }
  }

  @delivered_on is none or @has_fixes_owed()
}

// Whether nothing here happened after this day.
pub spec fn Part.is_dated_by(self, day: Day) -> Bool {
  (if @delivered_on is some(delivered) { delivered <= day })
    and (if @acceptance is some(acceptance) { acceptance.day <= day })
    and every objection in @objections {
      (if objection.approved_on is some(approved) { approved <= day })
        and if objection.closure is some(closure) { closure.day <= day }
    }
}

// Whether the client has had this version ever since that day, with no valid objection open.
pub spec fn Part.is_clear_since(self, day: Day) -> Bool {
  @delivered_on is some(delivered) and delivered <= day and every objection in @objections {
    if objection.counts_as_valid() { objection.closure is some(closure) and closure.day <= day }
  }
}

// The same, up to the period's last day. An extra may have been approved since.
pub spec fn Part.was_clear_during(self, period: Period) -> Bool {
  @delivered_on is some(delivered)
    and delivered <= period.start
    and every objection in @objections {
      if objection.kind.is_valid
          or (objection.approved_on is some(day) and day <= period.last_day) {
        objection.closure is some(closure) and closure.day <= period.start
      }
    }
}

// Whether this version was handed over on that day, or a valid objection was closed on it.
pub spec fn Part.was_renewed_on(self, day: Day) -> Bool {
  @delivered_on == day or any objection in @objections {
    objection.counts_as_valid() and objection.closure?.day == day
  }
}

pub fn Part.deliver(edit self, day: Day) {
  if @acceptance is none { @delivered_on = day }
}

pub fn Part.accept(edit self, acceptance: Acceptance) {
  proved require @delivered_on is not none

  if @acceptance is none { @acceptance = acceptance }
}

pub fn Part.add_objection(edit self, objection: Objection) {
  if objection.is_owed() { @fixes_owed += 1 }
  @objections.push(objection)
}

pub fn Part.approve_objection(edit self, position: Size, day: Day) {
  require position < @objections.size
  proved require @objections[position].closure is none

  if not @objections[position].is_owed() { @fixes_owed += 1 }
  @objections[position].approved_on = day
}

// A fix hands over a new version of a part that's under review.
pub fn Part.close_objection(edit self, position: Size, closure: Closure) {
  require position < @objections.size

  if @objections[position].is_owed() { @fixes_owed -= 1 }
  @objections[position].closure = closure
  if closure.outcome is :fixed and @is_under_review() { @delivered_on = closure.day }
}
