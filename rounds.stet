// Tracks deliverables through submissions, objections and silence. README.md describes the files.
pub module

import json
import time { Date }
import ./src/calendar
import ./src/contract
import ./src/deliverables
import ./src/extras
import ./src/log
import ./src/milestones
import ./src/part
import ./src/project
import ./src/refusal
import ./src/report
import ./src/review
import ./src/status
import ./src/totals

// What was agreed.
pub type Contract = contract.Contract
pub type Deliverable = contract.Deliverable
pub type Part = contract.Part
pub type Milestone = contract.Milestone
pub type ReviewDays = calendar.ReviewDays
pub type Id = contract.Id
pub type Money = contract.Money
pub type Amount = contract.Amount

// What happened.
pub type Line = log.Line
pub type Entry = log.Entry
pub type Delivery = log.Delivery
pub type Work = log.Work  // a sign-off
pub type Objection = log.Objection
pub type Closing = log.Closing
pub type Launch = log.Launch
pub type Quote = log.Quote
pub type Approval = log.Approval
pub type Invoice = log.Invoice
pub type PartIds = log.PartIds
pub type Party = review.Party

// To take entries as they happen, call `Project.new(contract)` and then `record(entry)`.
pub type Project = project.Project

// Where it stands.
pub type Status = status.Status
pub type DeliverableStatus = deliverables.DeliverableStatus
pub type PartStatus = deliverables.PartStatus
pub type ObjectionStatus = deliverables.ObjectionStatus
pub type MilestoneStatus = milestones.MilestoneStatus
pub type ExtraStatus = extras.ExtraStatus
pub type ExtraState = extras.ExtraState
pub type Totals = totals.Totals
pub type Stage = deliverables.Stage
pub type Rounds = deliverables.Rounds
pub type Basis = part.Basis
pub type Kind = part.Kind
pub type Outcome = part.Outcome

// Why a call fails.
pub type Flaw = contract.Flaw
pub type BadLine = log.BadLine
pub type Refusal = refusal.Refusal
pub type Item = log.Item
pub type TooEarly = status.TooEarly
pub type NotReplayed = status.NotReplayed
pub type TotalTooLarge = totals.TotalTooLarge

pub fn parse_contract(source: [u8]) -> Contract fails json.Error { contract.parse(source) }

pub fn parse_log(source: [u8]) -> List<Line> fails BadLine { log.parse(source) }

// Records the lines that are dated `through` or earlier, and leaves out the rest. There's then no
// status for the day of the earliest that's left out, or any later day.
pub fn replay(take agreed: Contract, lines: [Line], through: Date) -> Project fails Flaw | BadLine {
  project.replay(agreed, lines, through)
}

// The day isn't over yet, so a review period that ends on it is still running.
pub fn status_of(so_far: Project, date: Date) -> Status
    fails TooEarly | NotReplayed | TotalTooLarge {
  status.of(so_far, date)
}

pub fn report_text(current: Status) -> Text { report.text(current) }
