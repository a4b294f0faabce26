// How long a region gives a seller to register.

pub module

import time { Date }
import ./period { BeyondCalendar, Months, day_of, days_are_in_date_order, epoch_days_keep_order }
import ./threshold { Count }

// Each is counted from the date on which the duty arose.
pub type Deadline =
  | days_after(Count)
  | days_after_month_end(Count)
  | first_of_month(Months)            // 1 is the next month
  | first_of_month_after_days(Count)  // the earliest 1st that's at least this many days later
  | first_of_next_year

// Whether `due` is the last day that the rule allows, in the words of a region's law.
pub spec fn is_due_on(deadline: Deadline, arose_on: Date, due: Date) -> Bool {
  opaque
  days_later = time.epoch_day(due) - time.epoch_day(arose_on)
  months_later = 12 * (due.year - arose_on.year) + due.month - arose_on.month
  match deadline {
    :days_after(days) => days_later == days
    :days_after_month_end(days) =>
      days_later == time.month_length(arose_on.year, arose_on.month) - arose_on.day + days
    :first_of_month(months) => due.day == 1 and months_later == months
    :first_of_month_after_days(days) => due.day == 1 and days_later >= days and every other: Date {
      if other.day == 1 and time.epoch_day(other) - time.epoch_day(arose_on) >= days {
        day_of(due) <= day_of(other)
      }
    }
    :first_of_next_year => due.year == arose_on.year + 1 and due.month == 1 and due.day == 1
  }
}

// A later trigger never has an earlier deadline, so it's enough to look at the earliest one.
pub proof fn deadlines_keep_order(deadline: Deadline, a: Date, due_a: Date, b: Date, due_b: Date) {
  require is_due_on(deadline, a, due_a), is_due_on(deadline, b, due_b), day_of(a) <= day_of(b)

  about is_due_on(deadline, a, due_a), is_due_on(deadline, b, due_b)
  claim day_of(due_a) <= day_of(due_b)

  days_are_in_date_order(b.with_day(31), a.with_day(31))
}

// Returns the last day on which to register.
pub fn Deadline.date(self, arose_on: Date) -> Date fails BeyondCalendar {
  claim if succeeds { is_due_on(self, arose_on, result) }
  claim if succeeds { day_of(result) >= day_of(arose_on) }
  claim if fails {
    every start: Date {
      every due: Date {
        if day_of(start) >= day_of(arose_on) { not is_due_on(self, start, due) }
      }
    }
  }

  proof epoch_days_keep_order()
  @date_in_calendar(arose_on) else fail BeyondCalendar {}
}

fn Deadline.date_in_calendar(self, arose_on: Date) -> Date? {
  match self {
    :days_after(days) => arose_on.plus_days(days)
    :days_after_month_end(days) => arose_on.year_month().last_day().plus_days(days)
    :first_of_month(months) => arose_on.with_day(1).plus_months(months)
    :first_of_month_after_days(days) => {
      earliest = try arose_on.plus_days(days)
      if earliest.day == 1 { earliest } else { earliest.with_day(1).plus_months(1) }
    }
    :first_of_next_year => Date.of(arose_on.year + 1, 1, 1)
  }
}
