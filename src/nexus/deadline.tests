import ./samples { on }

fn due(deadline: Deadline, arose_on: Str) -> Text { "{deadline.date(on(arose_on))}" }

test due {
  :days_after(0), "2026-01-31"                 => "2026-01-31"
  :days_after(30), "2026-01-31"                => "2026-03-02"
  :days_after_month_end(30), "2026-06-15"      => "2026-07-30"
  :first_of_month(1), "2026-12-01"             => "2027-01-01"
  :first_of_month(2), "2026-12-31"             => "2027-02-01"
  :first_of_month_after_days(30), "2026-04-01" => "2026-05-01"
  :first_of_month_after_days(30), "2026-04-02" => "2026-06-01"
  :first_of_next_year, "2026-01-01"            => "2027-01-01"
  :first_of_next_year, "2026-12-31"            => "2027-01-01"
}

test "a deadline past the end of the calendar is refused" {
  expect due(:days_after(1), "9999-12-31") fails BeyondCalendar {}
  expect due(:days_after(Int.max_value()), "2026-01-01") fails BeyondCalendar {}
  expect due(:first_of_next_year, "9999-01-01") fails BeyondCalendar {}
}

test "a deadline is never before its trigger, or before an earlier trigger's deadline" (
  deadline: Deadline,
  a: Date,
  b: Date,
) {
  (earlier, later) = if a < b { (a, b) } else { (b, a) }
  later_deadline = deadline.date(later) catch BeyondCalendar(_) { return }
  expect later_deadline >= later
  expect earlier <= deadline.date(earlier) <= later_deadline
}
