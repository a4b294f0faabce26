// How long a region gives a seller to register.
import time { Date }
import ./period { BeyondCalendar, Months }
import ./threshold { Count }

// Each is counted from the date on which the duty arose.
pub type Deadline =
  | days_after(Count)
  | days_after_month_end(Count)
  | first_of_month(Months)            // 1 is the next month
  | first_of_month_after_days(Count)  // the earliest 1st that's at least this many days later
  | first_of_next_year

// Returns the last day on which to register.
pub fn Deadline.date(self, arose_on: Date) -> Date {
  @date_in_calendar(arose_on) else fail BeyondCalendar {}
}

fn Deadline.date_in_calendar(self, arose_on: Date) -> Date? {
  match self {
    :days_after(days) => arose_on.plus_days(days)
    :days_after_month_end(days) => arose_on.year_month().last_day().plus_days(days)
    :first_of_month(months) => arose_on.with_day(1).plus_months(months)
    :first_of_month_after_days(days) => {
      earliest = try arose_on.plus_days(days)
      if earliest.day == 1 { earliest } else { earliest.with_day(1).plus_months(1) }
    }
    :first_of_next_year => Date.of(arose_on.year + 1, 1, 1)
  }
}
