// Uses the library as another project would, and so sees only what it makes public.
import rounds
import time { Date }

const contract_json: [u8] = embed "../example/contract.json"
const log_lines: [u8] = embed "../example/log.jsonl"
const report: [u8] = embed "../example/report.txt"

fn main() {
  today = Date.parse("2027-04-07") else panic("not a date")
  contract = rounds.parse_contract(contract_json)
  lines = rounds.parse_log(log_lines)
  replayed = rounds.status_of(rounds.replay(contract, lines, through: today), today)
  if rounds.report_text(replayed).bytes != report { panic("the report isn't the example's") }

  var project = rounds.Project.new(contract)
  for line in lines { project.record(line.entry) }
  if rounds.status_of(project, today) != replayed { panic("recording differs from a replay") }

  project.record(:sign_off(rounds.Work { date: today, deliverable: "app" }))
  release = rounds.status_of(project, today).milestones[1]
  if release.invoiceable_from != today { panic("the sign-off didn't earn the release") }
}
