import ./samples { on }

fn span(period: Period, date: Str) -> Text {
  "{period.first_date(on(date))} to {period.test_date(on(date))}"
}

test "a year to date starts again in its first month" {
  calendar = Period.year_to_date(YearToDate {})
  expect span(calendar, "2026-12-31") == "2026-01-01 to 2026-12-31"
  expect span(calendar, "2027-01-01") == "2027-01-01 to 2027-01-01"

  from_april = Period.year_to_date(YearToDate { first_month: 4 })
  expect span(from_april, "2026-03-31") == "2025-04-01 to 2026-03-31"
  expect span(from_april, "2026-04-01") == "2026-04-01 to 2026-04-01"
}

test "a rolling period begins the day after the same date, that many months ago" {
  year = Period.rolling(Rolling { months: 12 })
  expect span(year, "2026-06-15") == "2025-06-16 to 2026-06-15"
  expect span(year, "2026-12-31") == "2026-01-01 to 2026-12-31"
  expect span(year, "2024-02-29") == "2023-03-01 to 2024-02-29"
  expect span(year, "2025-02-28") == "2024-02-29 to 2025-02-28"
  expect span(:rolling(Rolling { months: 1 }), "2026-03-30") == "2026-03-01 to 2026-03-30"
}

test "a completed period ends with the region's own month, quarter or year" {
  quarters = Period.completed(Completed { months: 12, tested: :quarterly, first_month: 3 })
  expect span(quarters, "2026-12-01") == "2026-03-01 to 2027-02-28"
  expect span(quarters, "2026-11-30") == "2025-12-01 to 2026-11-30"

  to_september = Period.completed(Completed { months: 12, tested: :yearly, first_month: 10 })
  expect span(to_september, "2026-09-30") == "2025-10-01 to 2026-09-30"
  expect span(to_september, "2026-10-01") == "2026-10-01 to 2027-09-30"

  months = Period.completed(Completed { months: 6, tested: :monthly })
  expect span(months, "2024-02-03") == "2023-09-01 to 2024-02-29"
}

test "a period may reach past either end of the calendar" {
  expect span(:rolling(Rolling { months: 12 }), "0000-05-05") == "0000-01-01 to 0000-05-05"
  from_july = Period.completed(Completed { months: 12, tested: :yearly, first_month: 7 })
  expect span(from_july, "9999-07-01") fails BeyondCalendar {}
}

test "the previous period is the last that ended before the date" {
  from_april = Period.year_to_date(YearToDate { first_month: 4 })
  expect from_april.previous_end(on("2026-03-31")) == on("2025-03-31")
  expect from_april.previous_end(on("2026-04-01")) == on("2026-03-31")
  expect from_april.previous_end(on("0000-03-31")) is none

  quarters = Period.completed(Completed { months: 12, tested: :quarterly, first_month: 3 })
  expect quarters.previous_end(on("2024-05-31")) == on("2024-02-29")
  expect quarters.previous_end(on("2024-06-01")) == on("2024-05-31")
}

test "days are in the same order as dates" (a: Date, b: Date) {
  expect (day_of(a) < day_of(b)) == (a < b)
}

type Shift = Int where -3 <= it <= 3

test "a period's first date and first day take in the same sales" (
  period: Period,
  date: Date,
  shift: Shift,
) {
  sold_on = period.first_date(date).plus_days(shift) else return
  expect (day_of(sold_on) >= period.first_day(date)) == (shift >= 0)
}
