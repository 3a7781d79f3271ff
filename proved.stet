// Claims about several of the library's calls together. Nothing imports this file.
import time { Date }
import ./rounds { Contract, Entry, Line, Status }
import ./src/project { Project }

pub fn replay_then_ask(
  take agreed: Contract,
  lines: [Line],
  through: Date,
  more: [Entry],
  date: Date,
) -> Status {
  // A status never overlooks an entry of the replayed log that's dated on or before its day,
  // whatever has been recorded since.
  claim if succeeds {
    every line in lines {
      if line.entry.date() <= date { Project.record(entry: line.entry) returned _ }
    }
  }

  var so_far = rounds.replay(agreed, lines, through)
  for entry in more {
    so_far.record(entry) catch _ { continue }
  }

  rounds.status_of(so_far, date)
}
