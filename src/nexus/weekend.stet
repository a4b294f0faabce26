// Moves a deadline off a weekend, for an office that only works from Monday to Friday.
import time { Date }
import ./period { day_of }
import ./report { Registration, Standing }

const friday = 5

// Moves a weekend deadline to the Friday before, unless no duty had arisen by then.
internal fn move_deadline(take standing: Standing) -> Standing {
  :required(own) = standing else return standing
  earlier = friday_before(own.deadline) else return standing
  if day_of(earlier) < day_of(own.trigger.date()) { return standing }
  :required(Registration { ..own, deadline: earlier, moved_from: own.deadline })
}

// Returns none for a working day, and for the weekend on which the calendar begins.
fn friday_before(date: Date) -> Date? {
  if date.weekday() <= friday { return none }
  date.plus_days(friday - date.weekday())
}
