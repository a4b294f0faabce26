import ./period { Completed }
import ./region { Change }
import ./samples { north, on, present, registration_on, sale }
import ./threshold { Threshold }

// Staff since 2026-06-01 are due on 2027-06-01, and a sale that day meets a yearly test.
fn coming(deadline: Deadline, changes: List<Change> = []) -> Date? {
  region = Region {
    ..north(),
    period: :completed(Completed { months: 12, tested: :yearly }),
    deadline,
    presence_deadline: :first_of_month(12),
    changes,
  }

  (sold, staff) = (sale("A", "2026-06-01", 1000), present(:staff, "2026-06-01"))
  registration_on("2026-09-30", region, [sold], [staff]).coming_deadline
}

test "a period's test only gives a warning if it will still be in force when the period ends" {
  (from, expected) = each(("2026-12-31", none), ("2027-01-01", some(on("2027-01-01"))))
  expect coming(:days_after(1), [Change { from: on(from), threshold: Threshold {} }]) == expected
}

test "a test that's still to come may be the one that tests the period" {
  change = Change { from: on("2026-11-01"), deadline: :days_after(5) }
  expect coming(:first_of_month(12), [change]) == on("2027-01-05")
}

test "a coming deadline that's beyond the calendar doesn't stop the report" {
  expect coming(:days_after(Int.max_value())) is none
}
