// The example project, for other modules' tests.
import time
import ./contract { Contract }
import ./log { Entry, Line }

pub const contract_text: [u8] = embed "../example/contract.json"
pub const log_text: [u8] = embed "../example/log.jsonl"

// These lines go on from the log, and take its extra request from a quote to an invoice.
pub const billing_lines: [u8] = embed "../example/billing.jsonl"

pub fn harbor_contract() -> Contract { contract.parse(contract_text) }
pub fn harbor_log() -> List<Line> { log.parse(log_text) }
pub fn harbor_entries() -> List<Entry> { entries_in(log_text) }

pub fn entries_in(source: [u8]) -> List<Entry> { log.parse(source).map(line => line.entry) }

pub fn with_app_rounds(included: Size) -> Contract {
  var agreed = harbor_contract()
  agreed.deliverables[1].included_rounds = included
  agreed
}

pub fn without_silence_clause() -> Contract {
  Contract { ..harbor_contract(), silence_is_acceptance: false }
}

pub fn date(text: Str) -> time.Date { time.Date.parse(text) else panic("not a date") }
