// Compares the library with a plain model that lives through the project a day at a time, and
// counts down each review period. The model calls none of the library's rules.
import json
import random
import time { Date }
import ./contract { Contract, Deliverable, Id, Milestone, Money }
import ./deliverables { DeliverableStatus, ObjectionStatus, PartStatus, Rounds, Stage }
import ./entries { numbered }
import ./extras { ExtraState, ExtraStatus }
import ./log { Approval, Closing, Delivery, Entry, Invoice, Launch, Quote, Work }
import ./milestones { MilestoneStatus }
import ./part { Basis, Kind }
import ./project { Project }
import ./samples { date }
import ./status { Status }
import ./totals { Totals }

data Countdown {
  start: Date,
  days_left: Int,
  review_by: Date? = none,
  last_running: Date? = none,
  is_over: Bool = false,
  has_round: Bool = false,
}

fn Countdown.tick(edit self, today: Date, agreed: Contract) {
  is_day_off = agreed.holidays.has(today) or (agreed.business_days_only and today.weekday() > 5)
  if @days_left == 0 {
    @is_over = not (@review_by is some(review_by) and today <= review_by)
  } else if not is_day_off {
    @days_left -= 1
  }

  if not @is_over { @last_running = today }
}

fn day_after(day: Date) -> Date {
  day.plus_days(1) else panic("a test ends long before the calendar does")
}

// The model of one deliverable.
data Track {
  contract: Contract,
  deliverable: Deliverable,
  today: Date,
  delivered: Map<Text, Date> = Map(),
  accepted: Map<Text, (Date, Basis)> = Map(),
  complaints: List<ObjectionStatus> = [],
  approved: Map<Text, Date> = Map(),
  review_dates: List<Date> = [],
  countdowns: List<Countdown> = [],
  rounds: Size = 0,
}

fn Track.part_ids(self) -> List<Id> { @deliverable.parts.map(it => it.id) }
fn Track.is_delivered(self) -> Bool { @delivered.size == @deliverable.parts.size }
fn Track.is_accepted(self) -> Bool { @accepted.size == @deliverable.parts.size }
fn Track.allowance(self) -> Size { @deliverable.included_rounds else @contract.included_rounds }

fn Track.owes_a_fix(self) -> Bool {
  @complaints.any(
    it => it.outcome is none and (it.kind is :defect | :change_request or @approved.has(it.id))
  )
}

fn Track.is_clients_turn(self) -> Bool {
  @is_delivered() and not @is_accepted() and not @owes_a_fix()
}

fn Track.accept(edit self, parts: [Id], basis: Basis) {
  for part in parts {
    if not @accepted.has(part) { @accepted[part] = (@today, basis) }
  }
}

fn Track.next_day(edit self) {
  @today = day_after(@today)
  for edit countdown in @countdowns { countdown.tick(@today, @contract) }
  if @contract.silence_is_acceptance and @is_clients_turn() and @countdowns.all(it => it.is_over) {
    @accept(@part_ids(), :silence)
  }
}

fn Track.request_change(edit self) {
  if @countdowns.is_empty() {
    @rounds = 1
    return
  }

  newest = @countdowns.size - 1
  if @countdowns[newest].has_round { return }
  if @countdowns.any(it => it.has_round and not it.is_over) { return }
  @countdowns[newest].has_round = true
  @rounds += 1
}

// Returns false if it gives a criterion that isn't exactly one of its own part's.
fn Track.object(edit self, objection: log.Objection) -> Bool {
  own = @deliverable.parts.filter(it => it.id == objection.part).flat_map(it => it.criteria.keys())
  if objection.criterion is some(cited) and not own.has(cited) { return false }

  var kind = Kind.defect, round: Size? = none
  if not @delivered.has(objection.part) {
    kind = :before_delivery
  } else if @accepted.has(objection.part) {
    kind = :after_acceptance
  } else if objection.criterion is none {
    @request_change()
    round = @rounds
    kind = if @rounds > @allowance() { :extra_request } else { :change_request }
  }

  @complaints.push(ObjectionStatus {
    id: objection.id,
    part: objection.part,
    criterion: objection.criterion,
    note: objection.note,
    raised_on: @today,
    kind,
    round,
    outcome: none,
    closed_on: none,
  })

  true
}

// Returns whether that's a new version.
fn Track.hand_over(edit self, part: Str) -> Bool {
  if @accepted.has(part) { return false }
  @delivered[part] = @today
  true
}

fn Track.can_quote(self, id: Str) -> Bool {
  open = @complaints.first_where(it => it.id == id and it.outcome is none) else return false
  open.kind is :extra_request
    or (open.kind is :before_delivery | :after_acceptance and open.criterion is none)
}

// Returns false if the entry can't have happened, and then the track has to be thrown away.
fn Track.record(edit self, entry: Entry) -> Bool {
  var is_fresh = not @is_clients_turn()
  match entry {
    :delivery(delivery) => {
      parts = delivery.parts else @part_ids()
      if parts.any(part => not @part_ids().has(part)) { return false }
      for part in parts {
        if @hand_over(part) { is_fresh = true }
      }

      if delivery.review_by is some(review_by) {
        if review_by <= @today or @review_dates.any(it => it > review_by) { return false }
        if parts.all(part => @accepted.has(part)) or not @is_clients_turn() { return false }
        @review_dates.push(review_by)
      }
    }
    :objection(objection) => {
      if not (@part_ids().has(objection.part) and @object(objection)) { return false }
    }
    :fix(closing) | :withdrawal(closing) => {
      at = @complaints.find_where(it => it.id == closing.objection and it.outcome is none)
        else return false
      @complaints[at].outcome = if entry is :fix(_) { :fixed } else { :withdrawn }
      @complaints[at].closed_on = @today
      part = @complaints[at].part
      if entry is :fix(_) and @delivered.has(part) and @hand_over(part) { is_fresh = true }
    }
    :sign_off(sign_off) => {
      parts = sign_off.parts else @part_ids()
      if parts.any(part => not @delivered.has(part)) { return false }
      @accept(parts, :sign_off)
    }
    :launch(launch) => {
      parts = launch.parts else @part_ids()
      if parts.any(part => not @delivered.has(part)) { return false }
      if @contract.live_use_is_acceptance and launch.by == :client { @accept(parts, :live_use) }
    }
    :quote(quote) => return @can_quote(quote.objection) and not @approved.has(quote.objection)
    :approval(approval) => {
      id = approval.objection
      if @approved.has(id) or not @complaints.any(it => it.id == id and it.outcome is none) {
        return false
      }

      @approved[id] = @today
    }
    :invoice(_) => panic("an invoice has no track")
  }

  if is_fresh and @is_clients_turn() and not @countdowns.any(it => it.start == @today) {
    has_round = @countdowns.is_empty() and @rounds > 0
    days_left = @deliverable.review_days else @contract.review_days
    review_by = @review_dates.max()
    @countdowns.push(Countdown { start: @today, days_left, review_by, has_round })
  }

  // Today's period waits for the date, and still counts the contract's days.
  if entry is :delivery(delivery) and delivery.review_by is some(review_by) {
    @countdowns[@countdowns.size - 1].review_by = review_by
  }

  true
}

fn Track.stage(self) -> Stage {
  if @is_accepted() {
    return if @owes_a_fix() { :accepted_with_fixes_owed } else { :accepted }
  }

  if not @is_delivered() { return :awaiting_delivery }
  if not @is_clients_turn() { return :awaiting_fixes }
  if @countdowns.last()?.is_over == true { :review_overdue } else { :in_review }
}

fn Track.deadline(self) -> Date? {
  if not @is_clients_turn() { return none }
  @last_day_of(try @countdowns.last())
}

fn Track.round_open_until(self) -> Date? {
  own = try @countdowns.last_where(it => it.has_round)
  if @is_accepted() or own.is_over or not @countdowns.any(it => it.start > own.start) {
    return none
  }

  @last_day_of(own)
}

// Lets a copy of the countdown run out.
fn Track.last_day_of(self, running: Countdown) -> Date? {
  var countdown = running, day = @today
  while not countdown.is_over {
    day = day_after(day)
    countdown.tick(day, @contract)
  }

  countdown.last_running
}

fn Track.accepted_on(self) -> Date? {
  if @is_accepted() { @accepted.values().map(it => it.0).max() } else { none }
}

fn Track.status(self) -> DeliverableStatus {
  is_finished = @is_accepted() and not @owes_a_fix()
  DeliverableStatus {
    id: @deliverable.id,
    stage: @stage(),
    turn: if is_finished { none } else if @is_clients_turn() { :client } else { :agency },
    review_ends_on: @deadline(),
    accepted_on: @accepted_on(),
    rounds: Rounds {
      included: @allowance(),
      used: @rounds_with(:change_request),
      extra: @rounds_with(:extra_request),
      open_until: @round_open_until(),
    },
    parts: @part_ids().map(id => PartStatus {
      id,
      delivered_on: @delivered.get(id),
      accepted_on: @accepted.get(id)?.0,
      accepted_by: @accepted.get(id)?.1,
    }),
    objections: @complaints,
  }
}

fn Track.rounds_with(self, kind: Kind) -> Size {
  Set.of(@complaints.filter_map(it => if it.kind == kind { it.round } else { none })).size
}

data Model {
  contract: Contract,
  today: Date,
  tracks: List<Track>,
  quotes: List<Quote> = [],
  invoices: List<Invoice> = [],
}

fn Model.new(agreed: Contract, today: Date) -> Model {
  tracks = agreed.deliverables.map(deliverable => Track { contract: agreed, deliverable, today })
  Model { contract: agreed, today, tracks }
}

fn Model.next_day(edit self) {
  @today = day_after(@today)
  for edit track in @tracks { track.next_day() }
}

fn Track.has_heard(self, id: Str) -> Bool { @complaints.any(it => it.id == id) }

// Each name has to match an item of its own, among those that today's status shows as ready.
fn Model.send(edit self, invoice: Invoice) -> Bool {
  now = @status()
  named = invoice.milestones.size + invoice.extras.size
  matched = now.extras.count(it => invoice.extras.has(it.id) and it.state is :invoiceable)
    + now.milestones.count(it => invoice.milestones.has(it.id) and is_ready(it))
  if named == 0 or matched != named or @invoices.any(it => it.id == invoice.id) { return false }
  @invoices.push(invoice)
  true
}

fn is_ready(milestone: MilestoneStatus) -> Bool {
  milestone.waiting_for.is_empty() and milestone.invoiced_on is none
}

// Returns false if the entry can't have happened.
fn Model.record(edit self, entry: Entry) -> Bool {
  if entry is :invoice(invoice) { return @send(invoice) }
  if entry is :objection(objection) and @tracks.any(it => it.has_heard(objection.id)) {
    return false
  }

  at = @tracks.find_where(track => match entry {
    :delivery(delivery) => delivery.deliverable == track.deliverable.id
    :sign_off(sign_off) => sign_off.deliverable == track.deliverable.id
    :launch(launch) => launch.deliverable == track.deliverable.id
    :objection(objection) => objection.deliverable == track.deliverable.id
    :fix(closing) | :withdrawal(closing) => track.has_heard(closing.objection)
    :quote(quote) => track.has_heard(quote.objection)
    :approval(approval) =>
      track.has_heard(approval.objection) and @quotes.any(it => it.objection == approval.objection)
    :invoice(_) => false
  }) else return false

  var changed = copy @tracks[at]
  if not changed.record(entry) { return false }
  @tracks[at] = changed
  if entry is :quote(quote) { @quotes.push(quote) }
  true
}

fn Model.status(self) -> Status {
  milestones = @contract.milestones.map(milestone => @milestone(milestone))
  quoted = @extras()
  earned: Money = milestones.filter(it => it.waiting_for.is_empty()).sum(it => it.amount)
    + quoted.filter(it => it.state is :invoiceable | :invoiced).sum(it => it.amount)
  invoiced: Money = @invoices.sum(sent => {
    milestones.filter(it => sent.milestones.has(it.id)).sum(it => it.amount)
      + quoted.filter(it => sent.extras.has(it.id)).sum(it => it.amount)
  })

  Status {
    project: @contract.project,
    date: @today,
    currency: @contract.currency,
    deliverables: @tracks.map(track => track.status()),
    milestones,
    extras: quoted,
    totals: Totals { ready_to_invoice: earned - invoiced, invoiced },
  }
}

fn Model.extras(self) -> List<ExtraStatus> {
  var ids = List<Id>()
  for quote in @quotes { ids.push_unique(quote.objection) }
  ids.map(id => @extra(id) else panic("it was quoted"))
}

fn Model.extra(self, id: Id) -> ExtraStatus? {
  quote = try @quotes.last_where(it => it.objection == id)
  track = try @tracks.first_where(it => it.has_heard(id))
  complaint = try track.complaints.first_where(it => it.id == id)
  var state: ExtraState = if complaint.outcome is none { :quoted } else { :not_charged }
  var invoiceable_from: Date? = none
  if track.approved.has(id) and complaint.outcome is none { state = :approved }
  if track.approved.has(id) and complaint.outcome == :fixed { state = :done }
  if state is :done and track.accepted.get(complaint.part) is some((accepted_on, _)) {
    state = :invoiceable
    invoiceable_from = max(accepted_on, complaint.closed_on else panic("it was fixed"))
  }

  sent = @invoices.first_where(it => it.extras.has(id))
  if sent is not none { state = :invoiced }
  ExtraStatus {
    id,
    deliverable: track.deliverable.id,
    amount: quote.amount,
    quoted_on: quote.date,
    approved_on: track.approved.get(id),
    state,
    invoiceable_from,
    invoice: sent?.id,
    invoiced_on: sent?.date,
  }
}

fn Model.milestone(self, milestone: Milestone) -> MilestoneStatus {
  var days = List<Date>(), waiting_for = List<Id>()
  for track in @tracks {
    if not milestone.deliverables.has(track.deliverable.id) { continue }
    match track.accepted_on() {
      some(day) => days.push(day)
      none => waiting_for.push(track.deliverable.id)
    }
  }

  invoiceable_from = if days.size == milestone.deliverables.size { days.max() } else { none }
  sent = @invoices.first_where(it => it.milestones.has(milestone.id))
  MilestoneStatus {
    id: milestone.id,
    amount: milestone.amount,
    invoiceable_from,
    waiting_for,
    invoice: sent?.id,
    invoiced_on: sent?.date,
  }
}

// One or more of the ids, in any order.
fn some_of(edit rng: random.Rng, take ids: List<Id>) -> List<Id> {
  rng.shuffle(edit ids)
  ids.truncate(1 + rng.below(ids.size))
  ids
}

fn any_spelling(edit rng: random.Rng, id: Str) -> Id {
  spaces = ["", "", "", " ", "  ", "\u{a0}"]
  capitals = rng.below(id.size + 1)
  letters = "{id[..capitals].upper_ascii()}{id[capitals..]}"
  "{spaces[rng.below(spaces.size)]}{letters}{spaces[rng.below(spaces.size)]}"
}

// Deliverables share the names of their parts. Each part has a criterion that's named after it, one
// that they all have, and its own spelling of a third.
fn random_deliverable(edit rng: random.Rng, id: Id) -> Deliverable {
  Deliverable {
    id,
    parts: some_of(edit rng, ["a", "b", "c"]).map(part => contract.Part {
      id: part,
      criteria: Map.of_pairs([
        ("agreed", "It works"),
        (part, "It's quick"),
        (any_spelling(edit rng, "k"), "It's safe"),
      ]),
    }),
    review_days: if rng.below(2) == 0 { 1 + rng.below(7) } else { none },
    included_rounds: if rng.below(2) == 0 { rng.below(4) } else { none },
  }
}

fn random_contract(edit rng: random.Rng) -> Contract {
  ids = some_of(edit rng, ["design", "app", "admin"])
  Contract {
    project: "Model",
    currency: "EUR",
    review_days: 1 + rng.below(5),
    business_days_only: rng.below(2) == 0,
    holidays: [date("2027-03-15"), date("2027-03-09"), date("2027-03-13")],
    included_rounds: rng.below(4),
    silence_is_acceptance: rng.below(3) > 0,
    live_use_is_acceptance: rng.below(2) == 0,
    deliverables: ids.map(id => random_deliverable(edit rng, id)),
    milestones: some_of(edit rng, ["alpha", "beta", "release"]).map(id => Milestone {
      id,
      amount: Money(rng.below(1000)),
      deliverables: some_of(edit rng, ids),
    }),
  }
}

fn rarely_mistyped(edit rng: random.Rng, id: Id) -> Id {
  if rng.below(50) == 0 { "0" } else { id }
}

// Up to two of the ids, which may be the same.
fn few_of(edit rng: random.Rng, ids: [Id]) -> List<Id> {
  if ids.is_empty() { return [] }
  List.filled_by(rng.below(5) / 2, _ => rarely_mistyped(edit rng, ids[rng.below(ids.size)]))
}

fn random_invoice(edit rng: random.Rng, model: Model) -> Invoice {
  Invoice {
    date: model.today,
    id: "N-{rng.below(8)}",
    milestones: few_of(edit rng, model.contract.milestones.map(it => it.id)),
    extras: few_of(edit rng, model.quotes.map(it => it.objection)),
  }
}

// It may be too early, or before or after the contract's own deadline. Admin never has one.
fn random_review_by(edit rng: random.Rng, track: Track) -> Date? {
  if track.deliverable.id == "admin" or rng.below(2) == 0 { return none }
  track.today.plus_days(rng.below(14) - 1)
}

// Acceptances are rare and fixes are common, so that a run goes through several rounds.
fn random_entry(edit rng: random.Rng, model: Model) -> Entry {
  day = model.today
  track = model.tracks[rng.below(model.tracks.size)]
  deliverable = rarely_mistyped(edit rng, track.deliverable.id)
  named = some_of(edit rng, track.part_ids()).map(id => rarely_mistyped(edit rng, id))
  parts: log.PartIds? = if rng.below(4) == 0 { none } else { named }
  open = track.complaints.filter(it => it.outcome is none)
  closing = Closing { date: day, objection: rng.choice(open)?.id else "0" }
  id = rarely_mistyped(edit rng, "{model.tracks.sum(it => it.complaints.size)}")
  objection = log.Objection { date: day, id, deliverable, part: named[0], note: "Note {id}" }
  quoted = model.quotes.last()?.objection else "0"
  priced = if rng.below(2) == 0 { quoted } else { closing.objection }
  match rng.below(79) {
    0 => :sign_off(Work { date: day, deliverable, parts })
    1 => :launch(Launch { date: day, deliverable, parts, by: :client })
    2 => :launch(Launch { date: day, deliverable, parts, by: :agency })
    3..=9 => {
      review_by = random_review_by(edit rng, track)
      :delivery(Delivery { date: day, deliverable, parts, review_by })
    }
    10..=12 => :objection(log.Objection { ..objection, criterion: "agreed" })
    13..=15 => :objection(log.Objection { ..objection, criterion: "a" })
    16..=17 => :objection(log.Objection { ..objection, criterion: "invented" })
    18..=22 | 61..=63 => :objection(objection)
    23..=26 => :withdrawal(closing)
    27..=30 => {
      cited = ["k", "k", "agreed", "a", "invented"][rng.below(5)]
      :objection(log.Objection { ..objection, criterion: any_spelling(edit rng, cited) })
    }
    31..=40 =>
      :quote(Quote { date: day, objection: priced, amount: Money.units(rng.below(99_999)) })
    41..=50 => :approval(Approval { date: day, objection: priced })
    51..=60 => :invoice(random_invoice(edit rng, model))
    else => :fix(closing)
  }
}

fn was_recorded(edit project: Project, entry: Entry) -> Bool {
  project.record(entry) catch _ { return false }
  true
}

// Takes some 40 days, with 80 entries for each deliverable. Returns the model as it ended.
fn compare(seed: u64) -> Model {
  var rng = random.new(seed)
  agreed = random_contract(edit rng)
  var project = Project.new(agreed), model = Model.new(agreed, date("2027-03-01"))
  steps_a_day = 1 + 2 * agreed.deliverables.size
  for _ in 0..40 * steps_a_day {
    if rng.below(steps_a_day) == 0 {
      model.next_day()
    } else {
      entry = random_entry(edit rng, model)
      expect was_recorded(edit project, entry) == model.record(entry)
    }

    expect status.of(project, model.today) == model.status()
  }

  model
}

test "the library agrees with the model" (seed: u64) { _ = compare(seed) }

test "the runs reach every stage, kind of objection and way to accept" {
  set_time_limit(120s)
  ends = List.filled_by(300, seed => compare(u64(seed)))
  tracks = ends.flat_map(end => end.tracks)
  expect Stage.all.all(stage => tracks.any(track => track.stage() == stage))
  expect Kind.all.all(kind => tracks.any(track => track.complaints.any(it => it.kind == kind)))
  expect Basis.all.all(basis => tracks.any(track => track.accepted.any((_, it) => it.1 == basis)))
  expect tracks.any(track => track.rounds >= 4)
  expect ExtraState.all.all(state => ends.any(end => end.extras().any(it => it.state == state)))

  // Each kind of extra is approved, one after silence has accepted it, and a milestone is invoiced.
  approved = tracks.flat_map(track => track.complaints.filter(it => track.approved.has(it.id)))
  expect Kind.all.all(kind => kind.is_valid or approved.any(it => it.kind == kind))
  expect tracks.any(track => track.owes_a_fix() and track.accepted.any((_, it) => it.1 == :silence))
  expect ends.any(end => end.invoices.any(it => not it.milestones.is_empty()))

  // A round's last day is shown for an extra round, and during a hold-up.
  closing = tracks.filter(track => track.round_open_until() is not none)
  expect closing.any(it => it.rounds > it.allowance()) and closing.any(it => it.owes_a_fix())

  // Silence accepts on the day after a date, and a date is put off.
  expect tracks.any(track => {
    track.review_dates.last() is some(review_by)
      and track.accepted.any((_, it) => it == (day_after(review_by), :silence))
  })

  expect tracks.any(track => track.review_dates is [first, second, ..] and first < second)

  // Without the silence clause, a review outlasts the date that its own delivery named.
  expect tracks.any(track => {
    not track.contract.silence_is_acceptance
      and track.countdowns.first_where(it => it.review_by is not none) is some(first)
      and first.is_over
      and first.last_running != first.review_by
  })

  // Of the milestones over two deliverables, one is half earned, and one was earned on two days.
  days = ends.flat_map(end => end.contract.milestones.map(milestone => {
    end.tracks
      .filter(it => milestone.deliverables.has(it.deliverable.id))
      .map(it => it.accepted_on())
  }))

  expect days.any(it => it is [some(_), none])
  expect days.any(it => it is [some(first), some(second)] and first > second)
}

// Writes the days' entries as a log, in any order that keeps each day's own.
fn jumbled_log(edit rng: random.Rng, take days: List<List<Entry>>) -> Text {
  var text = ""
  while days.any(entries => not entries.is_empty()) {
    at = rng.below(days.size)
    if not days[at].is_empty() { text.add("{json.encode(days[at].remove(0))}\n") }
  }

  text
}

fn Model.is_first_delivery(self, delivery: Delivery, objection: log.Objection) -> Bool {
  track = @tracks.first_where(it => it.deliverable.id == delivery.deliverable) else return false
  objection.deliverable == delivery.deliverable
    and (delivery.parts else track.part_ids()).has(objection.part)
    and not track.delivered.has(objection.part)
}

fn is_about(entry: Entry, ids: [Id]) -> Bool {
  match entry {
    :objection(objection) => ids.has(objection.id)
    :fix(closing) | :withdrawal(closing) => ids.has(closing.objection)
    :quote(quote) => ids.has(quote.objection)
    :approval(approval) => ids.has(approval.objection)
    else => false
  }
}

// Today's lines as a replay reads them. A part's first delivery pulls down the objections to it
// that stand above it, with the lines that answer them.
fn Model.as_read(self, entries: [Entry]) -> List<Entry> {
  var above = List<Entry>(), so_far = copy self
  for entry in entries {
    above.push(entry)
    :delivery(delivery) = entry else continue
    ids = above.filter_map(it => match it {
      :objection(objection) if so_far.is_first_delivery(delivery, objection) => some(objection.id)
      else => none
    })

    above = above.filter(it => not is_about(it, ids)) + above.filter(it => is_about(it, ids))
    expect so_far.record(:delivery(Delivery { ..delivery, review_by: none }))  // It's judged later.
  }

  above
}

fn Model.first_refused(self, entries: [Entry]) -> Entry? {
  var so_far = copy self
  for entry in @as_read(entries) {
    if not so_far.record(entry) { return entry }
  }

  none
}

// The position of the entry that stops the library's replay.
fn refused_at(agreed: Contract, entries: [Entry], today: Date) -> Int {
  _ = project.replay(agreed, numbered(entries), today) catch log.BadLine(bad) {
    return bad.number - 1
  }

  panic("the library took a log that the model refuses")
}

// One model says which entries can be written next, and another reads each day when it's over.
fn compare_replay(seed: u64, day_count: Size, most_a_day: Size) {
  var rng = random.new(seed)
  var writer = Model.new(random_contract(edit rng), date("2027-03-01")), reader = copy writer
  var days = List<List<Entry>>(), statuses = List<Status>()
  for _ in 0..day_count {
    var entries = List<Entry>()
    for _ in 0..rng.below(most_a_day + 1) {
      entry = random_entry(edit rng, writer)
      if writer.record(entry) { entries.push(entry) }
    }

    // A move can put a quoted request in an included round. The replay has to blame the same line.
    while reader.first_refused(entries) is some(refused) {
      earlier = days.flat_map(it => it)
      at = refused_at(reader.contract, earlier + entries, reader.today)
      expect entries.remove(at - earlier.size) == refused
    }

    for entry in reader.as_read(entries) { expect reader.record(entry) }
    days.push(entries)
    statuses.push(reader.status())
    writer.next_day()
    reader.next_day()
  }

  agreed = contract.parse(json.encode(reader.contract))
  lines = log.parse(jumbled_log(edit rng, days))
  for at, expected in statuses {
    so_far = project.replay(agreed, lines, expected.date)
    expect status.of(so_far, expected.date) == expected

    // That replay serves for later days too, until one has an entry.
    for later in at + 1..statuses.size {
      asked = statuses[later].date
      if days[at + 1..later + 1].first_where(it => not it.is_empty()) is some(left_out) {
        expect status.of(so_far, asked) fails status.NotReplayed { earliest }
          and earliest == left_out[0].date()
      } else {
        expect status.of(so_far, asked) == statuses[later]
      }
    }
  }
}

test "files with a jumbled log give the model's status for each past day" (seed: u64) {
  compare_replay(seed, day_count: 20, most_a_day: 8)
}

test "busy days, with objections above a first delivery, give the model's status" (seed: u64) {
  compare_replay(seed, day_count: 3, most_a_day: 66)
}
