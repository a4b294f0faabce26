// Measuring periods: which days a region adds up, and when it looks at the total.

pub module

import json { Json }
import time { Date }

// The calendar runs from the year 0 to 9999, so no period can be longer than this.
pub type Months = Int where 1 <= it <= 120_000

pub type Period =
  | year_to_date(YearToDate)  // the year so far, tested after every sale
  | rolling(Rolling)          // the months up to today, tested after every sale
  | completed(Completed)      // whole months, tested only when a month, quarter or year ends

pub Period is Json { tag = :member("kind") }

pub data YearToDate { first_month: time.Month = 1 }
pub data Rolling { months: Months }

// `first_month` is the month in which the region's year, and so its first quarter, begins.
pub data Completed { months: Months, tested: Frequency, first_month: time.Month = 1 }
  where months >= tested.months, "must measure at least the months between two tests"

pub table Frequency | months: Int {
  monthly           | 1
  quarterly         | 3
  yearly            | 12
}

// The calendar's two ends.
pub const earliest_date: Date = Date { year: 0, month: 1, day: 1 }
pub const last_date: Date = Date { year: 9999, month: 12, day: 31 }

// A date that the report needs is after the year 9999.
pub data BeyondCalendar {}

BeyondCalendar is Shown {
  fn text(self) -> Text { "a deadline or the end of a period is after the year 9999" }
}

// A place in a calendar that gives every month 31 days. Days are in the same order as dates, and
// going back a month is a subtraction, with no special case for a short month.
pub type Day = Int

const days_per_month = 31

pub fn day_of(date: Date) -> Day { month_of(date) * days_per_month + date.day - 1 }

pub proof fn days_are_in_date_order(a: Date, b: Date) {
  claim (day_of(a) < day_of(b)) == (time.epoch_day(a) < time.epoch_day(b))
  claim (day_of(a) == day_of(b)) == (a == b)
}

// Our claims compare dates by `day_of`, but the time library counts days by `epoch_day`. So a proof
// about adding days needs `days_are_in_date_order` for every pair of dates.
internal proof fn epoch_days_keep_order() {
  claim every a: Date {
    every b: Date {
      (day_of(a) < day_of(b)) == (time.epoch_day(a) < time.epoch_day(b))
    }
  } by {
    // It's the same fact, for any two dates.
    days_are_in_date_order(a, b)
  }
}

// Returns none for the calendar's first day.
internal fn day_before(date: Date) -> Date? {
  claim every other: Date {
    (day_of(other) < day_of(date)) == (result is some(eve) and day_of(other) <= day_of(eve))
  }

  proof epoch_days_keep_order()
  date.plus_days(-1)
}

// The first day of the period that's being measured on `date`. Claims say this, `test_day` and
// `is_tested`, and not the methods below, so that they don't move with a slip in those.
pub spec fn start_day(period: Period, date: Date) -> Day {
  opaque
  match period {
    :year_to_date(year) => 31 * opening_month(:yearly, year.first_month, date)
    :rolling(rolling) => 31 * (12 * date.year + date.month - 1 - rolling.months) + date.day
    :completed(completed) => 31 * (closing_month(completed, date) + 1 - completed.months)
  }
}

// Whether `start` is the first real date on or after `start_day`, which may be February 30.
pub spec fn is_start_date(period: Period, date: Date, start: Date) -> Bool {
  opaque
  every sold_on: Date {
    (day_of(sold_on) >= day_of(start)) == (day_of(sold_on) >= start_day(period, date))
  }
}

// The day on which the region tests a total that includes the sales of `date`.
pub spec fn test_day(period: Period, date: Date) -> Day {
  opaque
  :completed(completed) = period else return day_of(date)
  month = closing_month(completed, date)
  31 * month + time.month_length(month.floor_div(12), month.floor_mod(12) + 1) - 1
}

// A completed period's test only sees the total after the last event before it.
pub spec fn is_tested(period: Period, date: Date, next: Date?, as_of: Date) -> Bool {
  if period is not :completed(_) { return true }
  match next {
    some(later) => test_day(period, date) < day_of(later)
    none => test_day(period, date) <= day_of(as_of)
  }
}

// Whether `end` is the last day of the last period that ended before `date`.
pub spec fn is_previous_end(period: Period, date: Date, end: Date) -> Bool {
  opaque
  opening = match period {
    :year_to_date(year) => opening_month(:yearly, year.first_month, date)
    :rolling(_) => return false
    :completed(completed) => opening_month(completed.tested, completed.first_month, date)
  }

  12 * end.year + end.month == opening and end.day == time.month_length(end.year, end.month)
}

// The first month of the region's month, quarter or year that `date` is in.
spec fn opening_month(unit: Frequency, first_month: time.Month, date: Date) -> Int {
  elapsed = 12 * date.year + date.month - first_month
  first_month - 1 + match unit {
    :monthly => elapsed
    :quarterly => 3 * elapsed.floor_div(3)
    :yearly => 12 * elapsed.floor_div(12)
  }
}

spec fn closing_month(completed: Completed, date: Date) -> Int {
  opening_month(completed.tested, completed.first_month, date) + match completed.tested {
    :monthly => 0
    :quarterly => 2
    :yearly => 11
  }
}

// Returns the first day of the period that's being measured on this date.
pub fn Period.first_day(self, date: Date) -> Day {
  claim result == start_day(self, date)

  // A sale is always in the period that's being measured on its own date.
  claim result <= day_of(date)

  month = month_of(date)
  match self {
    :year_to_date(year) => (month - (month + 1 - year.first_month).floor_mod(12)) * days_per_month
    :rolling(rolling) => day_of(date) - rolling.months * days_per_month + 1
    :completed(completed) => (completed.last_month(month) + 1 - completed.months) * days_per_month
  }
}

// A sale that has dropped out of the period never comes back into it.
pub proof fn periods_move_forward(period: Period, earlier: Date, later: Date) {
  require day_of(earlier) <= day_of(later)
  claim start_day(period, earlier) <= start_day(period, later)
}

// A later sale is never tested before an earlier one.
pub proof fn tests_move_forward(period: Period, earlier: Date, later: Date) {
  require day_of(earlier) <= day_of(later)

  about test_day(period, earlier), test_day(period, later)
  claim test_day(period, earlier) <= test_day(period, later)
}

// Returns `first_day` as a date. A period that would begin before the calendar begins with it.
pub fn Period.first_date(self, date: Date) -> Date {
  claim is_start_date(self, date, result)

  day = max(@first_day(date), 0)
  month = year_month(day / days_per_month) else panic("a period begins on or before its date")
  Date.of(month.year, month.month, day % days_per_month + 1)
    else month.last_day().plus_days(1)
    else panic("December is never short, so the next month is in the calendar")
}

// Returns the date on which the region tests a total that includes this date's sales.
pub fn Period.test_date(self, date: Date) -> Date fails BeyondCalendar {
  claim succeeds == (test_day(self, date) <= day_of(last_date))
  claim if succeeds {
    day_of(result) == test_day(self, date) and day_of(result) >= day_of(date)
  }

  :completed(completed) = self else return date
  month = year_month(completed.last_month(month_of(date))) else fail BeyondCalendar {}
  month.last_day()
}

// Whether the region has tested, by the end of `as_of`, the total that stood after an event on
// `date`. `next` is the date of the event after that one, if there is any by `as_of`.
pub fn Period.has_tested(self, date: Date, next: Date?, as_of: Date) -> Bool {
  claim result == is_tested(self, date, next, as_of)

  :completed(completed) = self else return true
  last_month = completed.last_month(month_of(date))
  if next is some(later) { return month_of(later) > last_month }

  is_month_end = as_of.day == time.days_in_month(as_of.year, as_of.month)
  month_of(as_of) > last_month or (month_of(as_of) == last_month and is_month_end)
}

// Whether the region tests a total that includes this date's sales on `from` or later.
pub fn Period.is_tested_from(self, date: Date, from: Date) -> Bool {
  claim result == (test_day(self, date) >= day_of(from))

  :completed(completed) = self else return day_of(date) >= day_of(from)
  completed.last_month(month_of(date)) >= month_of(from)
}

// Returns the last day of the last period that ended before this date. There's none for a rolling
// period, or before the calendar begins.
pub fn Period.previous_end(self, date: Date) -> Date? {
  claim every end: Date { (result == end) == is_previous_end(self, date, end) }
  claim if result is some(end) {
    is_previous_end(self, date, end) and day_of(end) < day_of(date)
  }

  month = match self {
    :year_to_date(_) => @first_day(date).floor_div(days_per_month) - 1
    :rolling(_) => return none
    :completed(completed) => completed.last_month(month_of(date)) - completed.tested.months
  }

  year_month(month)?.last_day()
}

// Returns the last month of the month, quarter or year that `month` is in.
fn Completed.last_month(self, month: Int) -> Int {
  months_to_go = @first_month - 2 - month
  month + match @tested {
    :monthly => 0
    :quarterly => months_to_go.floor_mod(3)
    :yearly => months_to_go.floor_mod(12)
  }
}

// Months are counted from January of the year 0.
fn month_of(date: Date) -> Int { date.year * 12 + date.month - 1 }

fn year_month(month: Int) -> time.YearMonth? {
  time.YearMonth { year: 0, month: 1 }.plus_months(month)
}
