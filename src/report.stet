// Words a status for people to read.
import printf { replace_control_chars }
import time { Date }
import unicode
import ./contract { Id, Money }
import ./deliverables { DeliverableStatus, ObjectionStatus, PartStatus, Rounds }
import ./extras { ExtraState, ExtraStatus }
import ./milestones { MilestoneStatus }
import ./part { Basis }
import ./status { Status }

pub fn text(status: Status) -> Text {
  extra_states = Map.of(status.extras, extra => (extra.id, extra.state))
  var out = line("{status.project}, on {status.date}")
  for deliverable in status.deliverables {
    out.add("\n")
    out.add(line("{deliverable.id}: {stage_text(deliverable)}"))
    out.add(line("  {rounds_text(deliverable.rounds)}"))
    if open_round_text(deliverable.rounds) is some(open) { out.add(line("  {open}")) }
    out.add(section("Parts", deliverable.parts.map(part_row), "  "))
    rows = deliverable.objections.map(objection => objection_row(objection, extra_states))
    out.add(section("Objections", rows, "  "))
  }

  out + billing_text(status)
}

fn billing_text(status: Status) -> Text {
  milestones = status.milestones.map(milestone => milestone_row(milestone, status.currency))
  quoted = status.extras.map(extra => extra_row(extra, status.currency))
  if milestones.is_empty() and quoted.is_empty() { return "" }

  var out = "\n"
  if not milestones.is_empty() { out.add(section("Milestones", milestones, "") + "\n") }
  if not quoted.is_empty() { out.add(section("Extras", quoted, "") + "\n") }
  ready = money_text(status.totals.ready_to_invoice, status.currency)
  invoiced = money_text(status.totals.invoiced, status.currency)
  out + line("Ready to invoice: {ready}. Invoiced: {invoiced}.")
}

// Names come from files, so they mustn't be able to forge a line or control the terminal.
fn line(content: Str) -> Text { "{replace_control_chars(content)}\n" }

fn section(title: Str, rows: [List<Text>], indent: Str) -> Text {
  if rows.is_empty() { return "" }
  var out = "{indent}{title}\n"
  for row in unicode.format_table(rows, []).lines() { out.add("{indent}  {row.trim_end()}\n") }
  out
}

fn date_text(date: Date?) -> Text { (date else panic("this state always has a date")).text() }

fn stage_text(deliverable: DeliverableStatus) -> Text {
  match deliverable.stage {
    :awaiting_delivery => "the agency's turn, to deliver"
    :awaiting_fixes => "the agency's turn, to fix what's open"
    :in_review => "the client's turn, to review by {date_text(deliverable.review_ends_on)}"
    :review_overdue =>
      "the client's turn, but the review was due by {date_text(deliverable.review_ends_on)}"
    :accepted_with_fixes_owed =>
      "accepted on {date_text(deliverable.accepted_on)}, and the agency's turn, to fix what's open"
    :accepted => "accepted on {date_text(deliverable.accepted_on)}"
  }
}

fn rounds_text(rounds: Rounds) -> Text {
  included = "Included rounds used: {rounds.used} of {rounds.included}"
  if rounds.extra == 0 { included } else { "{included}, and {rounds.extra} extra" }
}

fn open_round_text(rounds: Rounds) -> Text? {
  last_day = try rounds.open_until
  "Round {rounds.used + rounds.extra} takes change requests until {last_day}"
}

table basis_text(basis: Basis) -> Str {
  :sign_off => "sign-off"
  :silence  => "silence"
  :live_use => "live use"
}

fn part_row(part: PartStatus) -> List<Text> {
  if part.accepted_by is some(basis) {
    return [part.id, "accepted on {date_text(part.accepted_on)} by {basis_text(basis)}"]
  }

  [part.id, if part.delivered_on is some(date) { "delivered on {date}" } else { "not delivered" }]
}

fn objection_row(objection: ObjectionStatus, extra_states: Map<Id, ExtraState>) -> List<Text> {
  state = match objection.outcome {
    some(outcome) => "{outcome.name} on {date_text(objection.closed_on)}"
    none if extra_states.get(objection.id) is some(extra_state) => extra_state.name
    none => match objection.kind {
      :defect | :change_request => "open"
      :extra_request => "to be quoted"
      :before_delivery | :after_acceptance => "noted"
    }
  }

  [objection.id, objection.part, kind_text(objection), state, objection.note]
}

fn kind_text(objection: ObjectionStatus) -> Text {
  var text: Text = match objection.kind {
    :defect => "defect"
    :change_request => "change request"
    :extra_request => "extra request"
    :before_delivery => "raised before delivery"
    :after_acceptance => "raised after acceptance"
  }

  if objection.round is some(round) { text.add(", round {round}") }
  if objection.criterion is some(criterion) { text.add(" ({criterion})") }

  text
}

fn money_text(amount: Money, currency: Str) -> Text { "{currency} {amount.text().with_commas()}" }

fn invoiced_text(invoice: Id?, date: Date?) -> Text {
  id = invoice else panic("this state always has an invoice")
  "invoiced on {date_text(date)} as {id}"
}

fn milestone_row(milestone: MilestoneStatus, currency: Str) -> List<Text> {
  state = match milestone.invoiceable_from {
    _ if milestone.invoice is not none => invoiced_text(milestone.invoice, milestone.invoiced_on)
    some(date) => "can be invoiced from {date}"
    none => "waiting for {milestone.waiting_for.join(", ")}"
  }

  [milestone.id, money_text(milestone.amount, currency), state]
}

fn extra_row(extra: ExtraStatus, currency: Str) -> List<Text> {
  state: Text = match extra.state {
    :quoted => "waiting for approval"
    :approved => "waiting for the work"
    :done => "waiting for acceptance"
    :invoiceable => "can be invoiced from {date_text(extra.invoiceable_from)}"
    :invoiced => invoiced_text(extra.invoice, extra.invoiced_on)
    :not_charged => "not charged"
  }

  [extra.id, money_text(extra.amount, currency), state]
}
