// Moves a deadline off a weekend, for an office that only works from Monday to Friday.
import time { Date }
import ./period { day_of }
import ./report { Registration, Standing }

const friday = 5

// Whether `date` is a Saturday or a Sunday, and `earlier` is the Friday before it.
spec fn is_friday_before(earlier: Date, date: Date) -> Bool {
  days = time.epoch_day(date) - time.epoch_day(earlier)
  (time.weekday_of(date), days) is (6, 1) | (7, 2)
}

// Moves a weekend deadline to the Friday before, or marks it if no duty had arisen by then.
internal fn move_deadline(take standing: Standing) -> Standing {
  // Only a deadline changes. It's never made later, or put before its trigger.
  claim match standing {
    :required(own) => result is :required(now)
      and now == Registration {
        ..own,
        deadline: now.deadline,
        on_weekend: now.on_weekend,
        moved_from: now.moved_from,
        coming_deadline: now.coming_deadline,
      }
      and day_of(now.deadline) <= day_of(own.deadline)
      and (if day_of(own.deadline) >= day_of(own.trigger.date()) {
        day_of(now.deadline) >= day_of(now.trigger.date())
      })
    else => result == standing
  }

  // It moves only from a weekend to the Friday before, and then keeps the region's own date.
  claim if standing is :required(own) and result is :required(now) {
    (now.deadline == own.deadline and now.moved_from == own.moved_from)
      or (is_friday_before(now.deadline, own.deadline) and now.moved_from == own.deadline)
  }

  // It's only left on a weekend if there's no working day on which to register in time.
  claim if result is :required(now) and time.weekday_of(now.deadline) is 6 | 7 {
    every date: Date {
      if day_of(now.trigger.date()) <= day_of(date) <= day_of(now.deadline) {
        time.weekday_of(date) is 6 | 7
      }
    }
  }

  // Every deadline is a weekday or is marked, and never both.
  claim if result is :required(now) { now.on_weekend == (time.weekday_of(now.deadline) is 6 | 7) }

  :required(own) = standing else return standing
  arose_on = own.trigger.date()
  deadline = moved(own.deadline, arose_on)
  coming = own.coming_deadline.map(date => moved(date, arose_on))
  :required(Registration {
    ..own,
    deadline,
    on_weekend: is_marked(deadline, working_days: true),
    moved_from: if deadline == own.deadline { own.moved_from } else { own.deadline },
    // Two deadlines on one weekend move to the same Friday, which leaves nothing to warn of.
    coming_deadline: if coming == deadline { none } else { coming },
  })
}

// Whether a deadline that a report gives is marked as not moved. A report has no field for a coming
// deadline's mark, so the text report asks this too.
pub fn is_marked(deadline: Date, working_days: Bool) -> Bool {
  claim result == (working_days and time.weekday_of(deadline) is 6 | 7)

  working_days and is_weekend(deadline)
}

fn moved(deadline: Date, arose_on: Date) -> Date {
  earlier = friday_before(deadline) else return deadline
  if day_of(earlier) < day_of(arose_on) { deadline } else { earlier }
}

// Returns none for a working day, and for the weekend on which the calendar begins.
fn friday_before(date: Date) -> Date? {
  claim if result is some(earlier) { is_friday_before(earlier, date) }
  claim if result is none {
    every earlier: Date { not is_friday_before(earlier, date) }
  }

  if not is_weekend(date) { return none }
  date.plus_days(friday - date.weekday())
}

fn is_weekend(date: Date) -> Bool { date.weekday() > friday }
