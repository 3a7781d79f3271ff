// Counts the days of a review period.
import time

// Days since January 1, 1970, as `time.Date.day_number` gives them.
pub type Day = time.DayNumber

pub type ReviewDays = Int where it >= 1

// Dates run from the year 0 to the year 9999.
pub const first_day = -719_528
const final_day = 2_932_896

pub fn date_of(day: Day?) -> time.Date? {
  claim result?.day_number() == day

  time.Date.from_day_number(try day)
}

// Holidays never count. Saturdays and Sundays count unless only business days do.
pub data Calendar { business_days_only: Bool = false, holidays: Set<Day> = Set() }

// The work was handed over on `start`, which doesn't count. The client has all of `last_day`.
pub data Period { start: Day, last_day: Day } where start < last_day

internal fn Period.extended_to(self, day: Day?) -> Period {
  if day is some(later) and later > @last_day { Period { ..self, last_day: later } } else { self }
}

fn Calendar.counts(self, day: Day) -> Bool {
  // Day 0 was a Thursday, so days 2 and 3 were a weekend.
  claim result == not (@holidays.has(day) or (@business_days_only and day.floor_mod(7) is 2 | 3))

  is_weekend = time.Date.from_day_number(day).weekday() >= 6
  not @holidays.has(day) and not (@business_days_only and is_weekend)
}

// Returns none if the period would run past the year 9999.
pub fn Calendar.period_from(self, start: Day, days: ReviewDays) -> Period? {
  claim match result {
    some(period) => period.start == start and @is_full(period, days)
    none => @days_counted(start, final_day) < days
  }

  claim (result is not none) == @has_room(start, days)

  var day = start, counted = 0
  while day < final_day {
    day += 1
    if @counts(day) { counted += 1 }
    if counted == days { return Period { start, last_day: day } }
  }

  none
}

// The rest of this file is for the claims above, and never runs.

// This and the next are false if a date is missing.
internal spec fn is_before(first: time.Date?, second: time.Date?) -> Bool {
  first is some(earlier) and second is some(later) and earlier.day_number() < later.day_number()
}

internal spec fn is_by(date: time.Date?, limit: Day) -> Bool {
  date is some(earlier) and earlier.day_number() <= limit
}

// How many days count after `start`, up to and including `end`.
pub spec fn Calendar.days_counted(self, start: Day, end: Day) -> Int {
  claim result >= 0
  decreases max(end - start, 0)

  if end <= start { return 0 }
  @days_counted(start, end - 1) + if @counts(end) { 1 } else { 0 }
}

// Whether the period has exactly this many days that count, and ends on one of them.
pub spec fn Calendar.is_full(self, period: Period, days: Int) -> Bool {
  @days_counted(period.start, period.last_day) == days and @counts(period.last_day)
}

// Whether the period has fewer days that count.
pub spec fn Calendar.is_short(self, period: Period, days: Int) -> Bool {
  @days_counted(period.start, period.last_day) < days
}

// Whether a period from this day would end by the year 9999.
pub spec fn Calendar.has_room(self, start: Day, days: Int) -> Bool {
  @days_counted(start, final_day) >= days
}

// A period from the same day is short just if it ends sooner, and no earlier full one ends later.
pub proof fn compare_with_full_period(calendar: Calendar, full: Period, days: Int) {
  require calendar.is_full(full, days)
  claim every other: Period {
    if other.start == full.start {
      calendar.is_short(other, days) == (other.last_day < full.last_day)
    }
  } by {
    short_means_sooner(calendar, full, other, days)
  }

  claim every earlier: Period {
    if calendar.is_full(earlier, days) and earlier.start <= full.start {
      earlier.last_day <= full.last_day
    }
  }
}

proof fn short_means_sooner(calendar: Calendar, full: Period, other: Period, days: Int) {
  require calendar.is_full(full, days), other.start == full.start
  claim calendar.is_short(other, days) == (other.last_day < full.last_day)

  if other.last_day < full.last_day {
    counts_add_up(calendar, full.start, other.last_day, full.last_day)
  }
}

proof fn counts_add_up(calendar: Calendar, start: Day, middle: Day, end: Day) {
  require start <= middle <= end
  claim calendar.days_counted(start, end)
    == calendar.days_counted(start, middle) + calendar.days_counted(middle, end)
  decreases end - middle

  if middle < end { counts_add_up(calendar, start, middle, end - 1) }
}
