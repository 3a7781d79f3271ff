// One deliverable's review periods, and the revision rounds that were used in them.
import ./calendar { Day, Period }

// `period` is a position among the review periods. A request that's made before the first period
// has begun counts towards that first period.
pub data Round { begun_on: Day, period: Size }

pub type Schedule { pub readonly periods: List<Period> = [], pub readonly rounds: List<Round> = [] }
  claim every round in @rounds { round.period < max(@periods.size, 1) }

  // Periods can overlap, but a later one never ends sooner.
  claim every later in 0..@periods.size {
    every earlier in 0..later { @periods[earlier].last_day <= @periods[later].last_day }
  }

  // Each begins on a later day than those before it.
  claim every later in 0..@periods.size {
    every earlier in 0..later { @periods[earlier].start < @periods[later].start }
  }

  // No two rounds count towards the same review period.
  claim every later in 0..@rounds.size {
    every earlier in 0..later { @rounds[earlier].period < @rounds[later].period }
  }

  // A round begins only when the period of every earlier one is over.
  claim every later in 0..@rounds.size {
    every earlier in 0..later {
      @periods[@rounds[earlier].period].last_day < @rounds[later].begun_on
    }
  }

  // However periods overlap, the client never starts two rounds within the days of any one.
  claim every later in 0..@rounds.size {
    every earlier in 0..later {
      every period in @periods {
        not (period.start < @rounds[earlier].begun_on
          and @rounds[later].begun_on <= period.last_day)
      }
    }
  }

  // A round belongs to the newest period there was, and the rounds are in order.
  claim every round in @rounds {
    every at in round.period + 1..@periods.size { round.begun_on <= @periods[at].start }
  }

  claim every round in @rounds {
    @rounds.last() is some(last) and round.begun_on <= last.begun_on
  }

pub fn Schedule.new() -> Schedule { Schedule {} }

// Whether nothing here happened after this day.
pub spec fn Schedule.is_dated_by(self, day: Day) -> Bool {
  (every period in @periods { period.start <= day })
    and every round in @rounds { round.begun_on <= day }
}

// Whether a request made on this day belongs in the round with this number, from 1. That round had
// begun and was still open, and the period of every earlier round was over.
pub spec fn Schedule.covers(self, number: Int, day: Day) -> Bool {
  @rounds.get(number - 1) is some(round)
    and round.begun_on <= day
    and (if @periods.get(round.period + 1) is some(next) {
      day <= next.start or day <= @periods[round.period].last_day
    })
    and every earlier in 0..number - 1 {
      @periods.get(@rounds[earlier].period) is some(period) and period.last_day < day
    }
}

// Work that's handed over twice in a day has just one review period, which takes the new last day.
pub fn Schedule.begin_period(edit self, period: Period) {
  proved require @is_dated_by(period.start)
  proved require every earlier in @periods { earlier.last_day <= period.last_day }
  claim @periods
    == if (old @periods).last()?.start == period.start {
      (old @periods).with_item_at((old @periods).size - 1, period)
    } else {
      old @periods + [period]
    }

  claim @rounds == old @rounds

  if @periods.last()?.start == period.start {
    @periods[@periods.size - 1] = period
  } else {
    @periods.push(period)
  }
}

// A round takes requests until its period is over and the next one has begun. So a quick fix
// doesn't cut it short, and a late request still joins it if no new work has been handed over.
pub fn Schedule.has_open_round(self, day: Day) -> Bool {
  round = @rounds.last() else return false
  round.period + 1 >= @periods.size or day <= @periods[round.period].last_day
}

// The last day on which a request joins the latest round. It has none until the next period begins.
pub fn Schedule.last_day_of_round(self) -> Day? {
  claim if result is some(last) {
    every day: Day { @has_open_round(day) == (day <= last) }
  }

  round = try @rounds.last()
  if round.period + 1 < @periods.size { @periods[round.period].last_day } else { none }
}

// Returns the number, from 1, of the round that a change request on this day is part of.
pub fn Schedule.take_request(edit self, day: Day) -> Size {
  proved require @is_dated_by(day)
  claim @is_dated_by(day) and @periods == old @periods
  claim result == @rounds.size and result >= 1 and @covers(result, day)
  claim @rounds
    == if (old self).has_open_round(day) {
      old @rounds
    } else {
      old @rounds + [Round { begun_on: day, period: max(@periods.size - 1, 0) }]
    }

  // No request rides for free on the round of a period that's over and has been replaced.
  claim @rounds.last() is some(round)
    and (round.period + 1 >= @periods.size or day <= @periods[round.period].last_day)

  if not @has_open_round(day) {
    @rounds.push(Round { begun_on: day, period: max(@periods.size - 1, 0) })
  }

  @rounds.size
}
