// Builds a project from a whole log. It's a part of project.stet so that only a replay can say what
// was left out.
part of project

// Records the lines that are dated `through` or earlier, as `order.as_read` arranges them.
pub fn replay(take contract: Contract, lines: [Line], through: time.Date) -> Project {
  claim if succeeds {
    identical(result.contract, contract) and result.today <= through.day_number()
  }

  // Nothing is recorded that the log doesn't have, such as a sign-off that was never given.
  claim before Project.record(_, recorded) { lines.any(line => line.entry == recorded) }

  // Nothing up to that day is skipped, such as a new version that gave the client more time.
  claim if succeeds {
    every line in lines {
      if line.entry.date() <= through { Project.record(entry: line.entry) returned _ }
    }
  }

  // It keeps the date of the earliest entry after that day, if there is one.
  claim if succeeds {
    (every line in lines {
      if line.entry.date() > through {
        result.first_left_out is some(first) and first <= line.entry.date()
      }
    })
      and if result.first_left_out is some(first) {
        first > through and lines.any(line => line.entry.date() == first)
      }
  }

  // No objection that's been made by then is left out, wherever it stands in the log.
  claim if succeeds {
    every line in lines {
      if line.entry.date() <= through { result.has_heard(line.entry) }
    }
  }

  // Nor is one closed, unless the log has its fix or its withdrawal.
  claim if succeeds { result.is_closed_only_by(lines) }

  // Nor does one count as early if its part was delivered by its day, wherever the two lines stand.
  claim if succeeds {
    every _, filed in result.objections {
      if filed.state_in(result.reviews)?.kind == :before_delivery {
        every line in lines {
          if line.entry.delivers_part_of(filed.entry) { filed.entry.date < line.entry.date() }
        }
      }
    }
  }

  // Every review date that's been given by then still stands, and there's none but the log's.
  claim if succeeds {
    result.has_review_by_only_from(lines) and every line in lines {
      if line.entry.date() <= through { result.keeps_review_by_of(line.entry) }
    }
  }

  var project = Project.new(contract)
  in_order = order.as_read(lines)
  for at, line in in_order {
    invariant every done in 0..at { project.has_heard(in_order[done].entry) }
    invariant every done in 0..at { Project.record(entry: in_order[done].entry) returned _ }
    invariant project.first_left_out is none
    invariant project.is_closed_only_by(in_order)
    invariant project.has_review_by_only_from(in_order)
    invariant every done in 0..at { project.keeps_review_by_of(in_order[done].entry) }
    invariant every done in 0..at { project.has_received(in_order[done].entry) }
    invariant every _, filed in project.objections {
      if filed.state_in(project.reviews)?.kind == :before_delivery {
        not order.is_delivered_in_time(filed.entry, lines)
      }
    }

    if line.entry.date() > through {
      project.first_left_out = line.entry.date()
      break
    }

    // An objection that's in time finds its part delivered.
    prove if line.entry is :objection(objection) and order.is_delivered_in_time(objection, lines) {
      every which, deliverable in project.contract.deliverables {
        every position, part in deliverable.parts {
          if deliverable.id == objection.deliverable and part.id == objection.part {
            project.reviews[which].parts[position].delivered_on is not none
          }
        }
      }
    }

    project.record(line.entry) catch refusal {
      fail BadLine { number: line.number, reason: refusal.text() }
    }
  }

  // These keep the proof within the ordinary search.
  prove project.is_closed_only_by(in_order)
  prove every line in in_order { lines.has(line) }
  project
}

// The rest of this file is for the claims above, and never runs.

// Whether the entry is on file, if it's an objection.
spec fn Project.has_heard(self, entry: Entry) -> Bool {
  if entry is :objection(objection) { @objections.get(objection.id)?.entry == objection }
}

// Whether the parts that the entry names are with the client, if it's a delivery.
spec fn Project.has_received(self, entry: Entry) -> Bool {
  :delivery(delivery) = entry else return true
  every at, deliverable in @contract.deliverables {
    every position, part in deliverable.parts {
      if deliverable.id == delivery.deliverable and includes(delivery.parts, part.id) {
        @reviews[at].parts[position].delivered_on is not none
      }
    }
  }
}

spec fn Project.is_closed_only_by(self, lines: [Line]) -> Bool {
  every id, filed in @objections {
    if filed.state_in(@reviews)?.closure is some(closure) {
      any line in lines { closure_by(line.entry, id) == closure }
    }
  }
}

spec fn Project.keeps_review_by_of(self, entry: Entry) -> Bool {
  every at, review in @reviews {
    if review_by_in(entry, @contract.deliverables[at].id) is some(day) {
      has_review_by_at_least(review, day)
    }
  }
}

spec fn Project.has_review_by_only_from(self, lines: [Line]) -> Bool {
  every at, review in @reviews {
    if review.review_by is some(review_by) {
      any line in lines {
        review_by_in(line.entry, @contract.deliverables[at].id) == review_by
      }
    }
  }
}
