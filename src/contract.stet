// What the agency and the client agreed. README.md describes the JSON form.
import json { Json }
import time
import ./calendar { Calendar, Day, ReviewDays }
import ./review { Terms }

const digits = ascii_set("0123456789")

pub type Id = Text where not it.is_blank(), "can't be blank"
pub type Money = Decimal(2)
pub type Amount = Money where it >= 0, "can't be negative"

// `criteria` gives the wording of each acceptance criterion by its id.
pub data Part { id: Id, criteria: Map<Id, Text> = Map() }

// It can have its own review period and rounds, in place of the contract's.
pub data Deliverable {
  id: Id,
  parts: List<Part>,
  review_days: ReviewDays? = none,
  included_rounds: Size? = none,
}

pub fn Deliverable.has_criterion(self, id: Str) -> Bool {
  @parts.any(part => part.criteria.has(id))
}

pub data Milestone { id: Id, amount: Amount, deliverables: List<Id> }

pub data Contract {
  project: Text,
  currency: Text,
  review_days: ReviewDays,
  business_days_only: Bool = false,
  holidays: List<time.Date> = [],
  included_rounds: Size,  // for each deliverable
  silence_is_acceptance: Bool = false,
  live_use_is_acceptance: Bool = false,
  deliverables: List<Deliverable>,
  milestones: List<Milestone> = [],
}

pub Contract is Json

// The sentence says what's wrong with a contract that's well formed.
pub data Flaw { sentence: Text }

Flaw is Shown {
  fn text(self) -> Text { @sentence }
}

// An unknown field is refused, since a misspelled clause would otherwise be left out unnoticed.
pub fn parse(source: [u8]) -> Contract {
  contract = json.decode_strict<Contract>(source)
  written = json.parse(source)
  for milestone in written.at("milestones").as_list() else json.no_items {
    check_places(milestone.at("amount"))
  }

  contract
}

// The decoder drops spare zeros, but 8.000 may well mean eight thousand.
internal fn check_places(amount: json.Node) {
  written = amount.as_text() else amount.as_written()
  fraction = written.cut('.').1 else return
  if fraction.skip(0, digits) > 2 {
    fail amount.error("must have at most 2 digits after the point")
  }
}

// Whether each name means one thing, and every deliverable and milestone has work.
pub spec fn Contract.is_sound(self) -> Bool {
  are_distinct(@deliverables.map(deliverable => deliverable.id))
    and (every deliverable in @deliverables {
      deliverable.parts.size > 0 and are_distinct(deliverable.parts.map(part => part.id))
    })
    and are_distinct(@milestones.map(milestone => milestone.id))
    and every milestone in @milestones {
      milestone.deliverables.size > 0
        and are_distinct(milestone.deliverables)
        and every id in milestone.deliverables { @deliverables.any(known => known.id == id) }
    }
}

internal spec fn are_distinct(ids: [Id]) -> Bool {
  every later in 0..ids.size {
    every earlier in 0..later { ids[earlier] != ids[later] }
  }
}

// Fails if a name is ambiguous or unknown, or if something would count as accepted with no work.
pub fn Contract.check(self) fails Flaw {
  claim succeeds == @is_sound()

  refuse_repeats(
    @deliverables.map(deliverable => deliverable.id),
    "the contract has the deliverable",
  )
  for deliverable in @deliverables {
    if deliverable.parts.is_empty() {
      fail Flaw { sentence: "the deliverable '{deliverable.id}' has no parts" }
    }

    refuse_repeats(
      deliverable.parts.map(part => part.id),
      "the deliverable '{deliverable.id}' has the part",
    )
  }

  known = Set.of(@deliverables.map(deliverable => deliverable.id))
  refuse_repeats(@milestones.map(milestone => milestone.id), "the contract has the milestone")
  for milestone in @milestones {
    subject = "the milestone '{milestone.id}'"
    if milestone.deliverables.is_empty() { fail Flaw { sentence: "{subject} has no deliverables" } }
    refuse_repeats(milestone.deliverables, "{subject} has the deliverable")
    if milestone.deliverables.first_where(id => not known.has(id)) is some(unknown) {
      fail Flaw { sentence: "{subject} needs '{unknown}', which isn't a deliverable" }
    }
  }
}

fn refuse_repeats(ids: [Id], opening: Str) {
  claim succeeds == are_distinct(ids)

  var seen = Set<Text>()
  for at, id in ids {
    invariant every other: Text {
      seen.has(other) == any earlier in 0..at { ids[earlier] == other }
    }

    if seen.has(id) { fail Flaw { sentence: "{opening} '{id}' twice" } }
    seen.add(id)
  }
}

// Whether these are the deliverable's own terms where it has any, and otherwise the contract's.
internal spec fn Contract.sets_terms(self, deliverable: Deliverable, terms: Terms) -> Bool {
  terms.review_days == (deliverable.review_days else @review_days)
    and terms.included_rounds == (deliverable.included_rounds else @included_rounds)
    and terms.silence_is_acceptance == @silence_is_acceptance
    and terms.live_use_is_acceptance == @live_use_is_acceptance
    and terms.calendar.business_days_only == @business_days_only
    and every day: Day {
      terms.calendar.holidays.has(day) == @holidays.any(holiday => holiday.day_number() == day)
    }
}

internal fn Contract.terms_of(self, deliverable: Deliverable) -> Terms {
  claim @sets_terms(deliverable, result)

  Terms {
    calendar: Calendar {
      business_days_only: @business_days_only,
      holidays: Set.of(@holidays.map(date => date.day_number())),
    },
    review_days: deliverable.review_days else @review_days,
    included_rounds: deliverable.included_rounds else @included_rounds,
    silence_is_acceptance: @silence_is_acceptance,
    live_use_is_acceptance: @live_use_is_acceptance,
  }
}
