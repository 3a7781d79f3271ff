// Compares the library with a plain model that lives through the project a day at a time, and
// counts down each review period. The model calls none of the library's rules.
import random
import time { Date }
import ./contract { Contract, Deliverable, Id, Milestone }
import ./log { Closing, Entry, Launch, Work }
import ./part { Basis, Kind }
import ./project { Project }
import ./samples { date }
import ./status { Stage }

const part_ids: List<Id> = ["a", "b"]

data Countdown { start: Date, days_left: Int, is_over: Bool = false, has_round: Bool = false }
data Complaint { id: Text, part: Text, kind: Kind, round: Size?, is_open: Bool = true }

data Model {
  contract: Contract,
  today: Date,
  delivered: Set<Text> = Set(),
  accepted: Map<Text, (Date, Basis)> = Map(),
  complaints: List<Complaint> = [],
  countdowns: List<Countdown> = [],
  rounds: Size = 0,
}

fn Model.owes_a_fix(self) -> Bool {
  @complaints.any(it => it.is_open and it.kind is :defect | :change_request)
}

fn Model.is_clients_turn(self) -> Bool {
  @delivered.size == 2 and @accepted.size < 2 and not @owes_a_fix()
}

fn Model.accept(edit self, parts: [Id], basis: Basis) {
  for part in parts {
    if not @accepted.has(part) { @accepted[part] = (@today, basis) }
  }
}

fn Model.next_day(edit self) {
  @today = @today.plus_days(1) else panic("a test ends long before the calendar does")
  is_day_off =
    @contract.holidays.has(@today) or (@contract.business_days_only and @today.weekday() > 5)
  for edit countdown in @countdowns {
    if countdown.days_left == 0 {
      countdown.is_over = true
    } else if not is_day_off {
      countdown.days_left -= 1
    }
  }

  if @contract.silence_is_acceptance and @is_clients_turn() and @countdowns.all(it => it.is_over) {
    @accept(part_ids, :silence)
  }
}

fn Model.request_change(edit self) {
  if @countdowns.is_empty() {
    @rounds = 1
    return
  }

  newest = @countdowns.size - 1
  if @countdowns[newest].has_round { return }
  if @countdowns.any(it => it.has_round and not it.is_over) { return }
  @countdowns[newest].has_round = true
  @rounds += 1
}

fn Model.object(edit self, objection: log.Objection) {
  var kind = Kind.defect, round: Size? = none
  if not @delivered.has(objection.part) {
    kind = :before_delivery
  } else if @accepted.has(objection.part) {
    kind = :after_acceptance
  } else if objection.criterion != "agreed" {
    @request_change()
    round = @rounds
    kind = if @rounds > @contract.included_rounds { :extra_request } else { :change_request }
  }

  @complaints.push(Complaint { id: objection.id, part: objection.part, kind, round })
}

// Returns false if the entry can't have happened.
fn Model.record(edit self, entry: Entry) -> Bool {
  var is_fresh = not @is_clients_turn()
  match entry {
    :delivery(work) => for part in work.parts else part_ids {
      @delivered.add(part)
      if not @accepted.has(part) { is_fresh = true }
    }
    :objection(objection) => @object(objection)
    :fix(closing) | :withdrawal(closing) => {
      at = @complaints.find_where(it => it.id == closing.objection and it.is_open) else return false
      @complaints[at].is_open = false
      if entry is :fix(_) and not @accepted.has(@complaints[at].part) { is_fresh = true }
    }
    :sign_off(work) => {
      parts = work.parts else part_ids
      if parts.any(part => not @delivered.has(part)) { return false }
      @accept(parts, :sign_off)
    }
    :launch(launch) => {
      parts = launch.parts else part_ids
      if parts.any(part => not @delivered.has(part)) { return false }
      if @contract.live_use_is_acceptance and launch.by == :client { @accept(parts, :live_use) }
    }
  }

  if is_fresh and @is_clients_turn() and not @countdowns.any(it => it.start == @today) {
    has_round = @countdowns.is_empty() and @rounds > 0
    @countdowns.push(Countdown { start: @today, days_left: @contract.review_days, has_round })
  }

  true
}

fn Model.stage(self) -> Stage {
  if @accepted.size == 2 {
    return if @owes_a_fix() { :accepted_with_fixes_owed } else { :accepted }
  }

  if @delivered.size < 2 { return :awaiting_delivery }
  if not @is_clients_turn() { return :awaiting_fixes }
  if @countdowns.all(it => it.is_over) { :review_overdue } else { :in_review }
}

fn expect_same(project: Project, model: Model) {
  current = status.of(project, model.today)
  app = current.deliverables[1]
  expect app.stage == model.stage()
  if model.owes_a_fix() { expect app.turn == :agency }
  expect app.rounds.used + app.rounds.extra == model.rounds
  expect app.objections.map(it => (it.id, it.kind, it.round, it.outcome is none))
    == model.complaints.map(it => (it.id, it.kind, it.round, it.is_open))

  for part in app.parts {
    expect part.accepted_on == model.accepted.get(part.id)?.0
    expect part.accepted_by == model.accepted.get(part.id)?.1
  }

  last_accepted = model.accepted.values().map(it => it.0).max()
  expect current.milestones[0].invoiceable_from
    == if model.accepted.size == 2 { last_accepted } else { none }
  expect current.deliverables[0].stage == :awaiting_delivery
    and current.deliverables[0].objections.is_empty()
}

// "app" is the deliverable that's modeled. Nothing happens to "other".
fn random_contract(edit rng: random.Rng) -> Contract {
  parts = part_ids.map(id => contract.Part { id, criteria: Map.of_pairs([("agreed", "It works")]) })
  Contract {
    project: "Model",
    currency: "EUR",
    review_days: 1 + rng.below(5),
    business_days_only: rng.below(2) == 0,
    holidays: [date("2027-03-09"), date("2027-03-13"), date("2027-03-15")],
    included_rounds: rng.below(4),
    silence_is_acceptance: rng.below(3) > 0,
    live_use_is_acceptance: rng.below(2) == 0,
    deliverables: [Deliverable { id: "other", parts }, Deliverable { id: "app", parts }],
    milestones: [Milestone { id: "release", amount: 1, deliverables: ["app"] }],
  }
}

// Acceptances are rare and fixes are common, so that a run goes through several rounds.
fn random_entry(edit rng: random.Rng, model: Model) -> Entry {
  day = model.today
  part = part_ids[rng.below(2)]
  parts: log.PartIds? = if rng.below(3) == 0 { none } else { [part] }
  open = model.complaints.filter(it => it.is_open)
  target = if open.is_empty() { 0 } else { rng.below(open.size) }
  closing = Closing { date: day, objection: open.get(target)?.id else "0" }
  objection = log.Objection { date: day, id: "{model.complaints.size}", deliverable: "app", part }
  match rng.below(40) {
    0 => :sign_off(Work { date: day, deliverable: "app", parts })
    1 => :launch(Launch { date: day, deliverable: "app", parts, by: :client })
    2 => :launch(Launch { date: day, deliverable: "app", parts, by: :agency })
    3..=9 => :delivery(Work { date: day, deliverable: "app", parts })
    10..=13 => :objection(log.Objection { ..objection, criterion: "agreed" })
    14..=15 => :objection(log.Objection { ..objection, criterion: "invented" })
    16..=21 => :objection(objection)
    22..=25 => :withdrawal(closing)
    else => :fix(closing)
  }
}

fn was_recorded(edit project: Project, entry: Entry) -> Bool {
  project.record(entry) catch _ { return false }
  true
}

// Returns the model as it ended.
fn compare(seed: u64) -> Model {
  var rng = random.new(seed)
  agreed = random_contract(edit rng)
  var project = Project.new(agreed), model = Model { contract: agreed, today: date("2027-03-01") }
  for _ in 0..80 {
    if rng.below(2) == 0 {
      model.next_day()
    } else {
      entry = random_entry(edit rng, model)
      expect was_recorded(edit project, entry) == model.record(entry)
    }

    expect_same(project, model)
  }

  model
}

test "the library agrees with the model" (seed: u64) { _ = compare(seed) }

test "the runs reach every stage, kind of objection and way to accept" {
  ends = List.filled_by(300, seed => compare(u64(seed)))
  expect Stage.all.all(stage => ends.any(end => end.stage() == stage))
  expect Kind.all.all(kind => ends.any(end => end.complaints.any(it => it.kind == kind)))
  expect Basis.all.all(basis => ends.any(end => end.accepted.any((_, it) => it.1 == basis)))
  expect ends.any(end => end.rounds >= 4)
}
