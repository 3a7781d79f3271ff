// Uses the library as another project would, and so sees only what it makes public.
import rounds
import time { Date }

const example_contract: [u8] = embed "../example/contract.json"
const example_log: [u8] = embed "../example/log.jsonl"
const report: [u8] = embed "../example/report.txt"
const billing: [u8] = embed "../example/billing.jsonl"

// This is README.md's example.
pub fn ready_to_invoice(contract_json: Str, log_lines: Str, today: Date) -> List<Text> {
  contract = rounds.parse_contract(contract_json)
  so_far = rounds.replay(contract, rounds.parse_log(log_lines), through: today)
  status = rounds.status_of(so_far, today)
  milestones =
    status.milestones.filter(it => it.invoiceable_from is not none and it.invoice is none)
  extras = status.extras.filter(it => it.state is :invoiceable)
  milestones.map(it => "{it.id}: {it.amount}") + extras.map(it => "{it.id}: {it.amount}")
}

fn main() {
  today = Date.parse("2027-04-07") else panic("not a date")
  contract = rounds.parse_contract(example_contract)
  lines = rounds.parse_log(example_log)
  replayed = rounds.status_of(rounds.replay(contract, lines, through: today), today)
  if rounds.report_text(replayed).bytes != report { panic("the report isn't the example's") }

  var project = rounds.Project.new(contract)
  for line in lines { project.record(line.entry) }
  if rounds.status_of(project, today) != replayed { panic("recording differs from a replay") }

  project.record(:sign_off(rounds.Work { date: today, deliverable: "app" }))
  release = rounds.status_of(project, today).milestones[1]
  if release.invoiceable_from != today { panic("the sign-off didn't earn the release") }

  partial = rounds.replay(contract, lines, through: lines[0].entry.date())
  if not refusal_of(partial, today).contains("2027-03-02; replay further") {
    panic("a status beyond its replay doesn't say why it fails")
  }

  check_ready("2027-04-12", ["design: 8000.00", "H-4: 1200.50"])
  check_ready("2027-04-22", ["release: 24500.50"])
}

fn refusal_of(project: rounds.Project, today: Date) -> Text {
  _ = rounds.status_of(project, today) catch rounds.NotReplayed(reason) { return "{reason}" }
  "answered"
}

fn check_ready(day: Str, expected: [Text]) {
  today = Date.parse(day) else panic("not a date")
  log_lines = concat([example_log, billing]).utf8_lossy()
  listed = ready_to_invoice(example_contract.utf8_lossy(), log_lines, today)
  if listed != expected {
    panic("the example doesn't list just what's still to be invoiced")
  }
}
