import ./period { Completed }
import ./region { Change, Region }
import ./samples { north, on, present, registration_on, sale }
import ./threshold { Count }

// Returns the deadline on working days, and the date that it was moved from.
fn due(region: Region, sold_on: Str? = none, stocked_on: Str? = none) -> (Text, Text?) {
  sales = [sold_on].filter_map(date => sale("A", try date, 1000))
  stock = [stocked_on].filter_map(date => present(:stock, try date))
  registration = registration_on("9999-12-31", region, sales, stock, working_days: true)
  ("{registration.deadline}", registration.moved_from.map(date => "{date}"))
}

fn stock_due(stocked_on: Str, days: Count) -> (Text, Text?) {
  due(Region { ..north(), presence_deadline: :days_after(days) }, stocked_on: stocked_on)
}

// 2026-07-31 is a Friday.
test stock_due {
  "2026-07-31", 0  => ("2026-07-31", none)
  "2026-07-31", 1  => ("2026-07-31", "2026-08-01")
  "2026-07-31", 2  => ("2026-07-31", "2026-08-02")
  "2026-07-31", 3  => ("2026-08-03", none)
  "2008-02-01", 30 => ("2008-02-29", "2008-03-02")
  "1969-12-01", 27 => ("1969-12-26", "1969-12-28")
  "9999-12-01", 25 => ("9999-12-24", "9999-12-26")
}

test "a deadline isn't moved to before its trigger" {
  expect stock_due("2026-08-01", 0) == ("2026-08-01", none)
  expect stock_due("2026-08-01", 1) == ("2026-08-02", none)
  expect stock_due("2026-08-02", 0) == ("2026-08-02", none)
  expect stock_due("2026-08-02", 6) == ("2026-08-07", "2026-08-08")
  expect due(Region { ..north(), deadline: :days_after(1) }, sold_on: "2026-08-01")
    == ("2026-08-02", none)
}

test "the calendar's first weekend has no Friday before it" {
  expect stock_due("0000-01-01", 0) == ("0000-01-01", none)
  expect stock_due("0000-01-01", 1) == ("0000-01-02", none)
}

test "a deadline isn't moved to before the end of the period that gave the duty" {
  region = Region {
    ..north(),
    period: :completed(Completed { months: 12, tested: :monthly }),
    deadline: :first_of_month(1),
  }

  expect due(region, sold_on: "2026-07-06") == ("2026-07-31", "2026-08-01")
  expect due(region, sold_on: "2026-10-06") == ("2026-11-01", none)
}

test "a deadline isn't moved to before the change that gave the duty" {
  change = Change { from: on("2026-08-01"), presence: [:stock] }
  region = Region { ..north(), presence: [], changes: [change] }
  expect due(region, stocked_on: "2026-03-10") == ("2026-08-01", none)
}

// The sale's Sunday deadline moves to the Friday, so leaving the stock's would postpone it.
test "a Saturday's event that brings a deadline forward doesn't hold it on the weekend" {
  expect due(north(), sold_on: "2026-07-03") == ("2026-07-31", "2026-08-02")
  expect due(north(), sold_on: "2026-07-03", stocked_on: "2026-08-01")
    == ("2026-07-31", "2026-08-01")
}

// The stock is due on Sunday 2026-08-02, until a change makes it due at once.
fn coming(stocked_on: Str, changed_on: Str) -> Text? {
  region = Region {
    ..north(),
    presence_deadline: :days_after(time.days_between(on(stocked_on), on("2026-08-02"))),
    changes: [Change { from: on(changed_on), presence_deadline: :days_after(0) }],
  }

  stock = present(:stock, stocked_on)
  registration = registration_on(stocked_on, region, [], [stock], working_days: true)
  registration.coming_deadline.map(date => "{date}")
}

test coming {
  "2026-07-01", "2026-07-26" => "2026-07-24"
  "2026-07-01", "2026-07-30" => "2026-07-30"
  "2026-07-01", "2026-07-31" => none
  "2026-07-01", "2026-08-01" => none
  "2026-07-25", "2026-07-26" => "2026-07-26"
}
