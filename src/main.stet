// rounds CONTRACT LOG [--on DATE] [--json]
import cli
import io
import json
import system
import time { Date }
import zone
import ./contract
import ./log
import ./project
import ./report
import ./status
import ./totals

// Shows what the client has accepted, whose turn it is and what can be invoiced.
data Options {
  contract: cli.File,
  log: cli.File,
  on: Date?,   // the day to report on, as YYYY-MM-DD, if not today
  json: Bool,  // print JSON
}

Options is cli.Cli { contract as "CONTRACT", log as "LOG", on as "--on DATE" }

data Failure { exit_code: u8, message: Text }

fn invalid(file: cli.File, reason: Str) -> Failure {
  Failure { exit_code: 1, message: "{file}: {reason}" }
}

fn read_file(file: cli.File) -> List<u8> {
  io.read(file.path()) catch e { fail Failure { exit_code: 2, message: "{e}" } }
}

fn today() -> Date {
  here = zone.local(system.time_zone()) catch e { fail Failure { exit_code: 2, message: "{e}" } }
  here.to_local(Clock.now()).date
}

fn run(options: Options) {
  date = options.on else today()
  contract_source = read_file(options.contract)
  log_source = read_file(options.log)
  agreed = contract.parse(contract_source) catch e { fail invalid(options.contract, "{e}") }
  lines = log.parse(log_source) catch e { fail invalid(options.log, e.text()) }
  replayed = project.replay(agreed, lines, through: date) catch e {
    fail match e {
      contract.Flaw(flaw) => invalid(options.contract, flaw.text())
      log.BadLine(bad) => invalid(options.log, bad.text())
    }
  }

  // An objection with a mistyped year mustn't pass for silence unnoticed.
  later = lines.count(line => line.entry.date() > date)
  if later > 0 {
    io.print_error("rounds: left out {later.with_noun("entry", "entries")} dated after {date}")
  }

  current = status.of(replayed, date) catch e {
    match e {
      status.TooEarly(_) | status.NotReplayed(_) => panic("the replay stopped at this date")
      totals.TotalTooLarge(_) => fail Failure {
        exit_code: 1,
        message: "the amounts add up to a total that's too large to hold",
      }
    }
  }

  output = if options.json {
    json.pretty(json.encode(current)) + "\n"
  } else {
    report.text(current)
  }

  io.with_stdout(add => add(output)) catch e {
    fail Failure { exit_code: 3, message: "the output is incomplete: {e}" }
  }
}

fn main() -> u8 {
  options = cli.read<Options>("rounds") catch e { return cli.report(e) }
  run(options) catch failure {
    return io.report(failure.exit_code, "rounds: {system.unquoted_line(failure.message)}")
  }

  0
}
