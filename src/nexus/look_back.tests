import ./period { Completed, Rolling }
import ./records { BookedSale, Repayment }
import ./region { Region }
import ./samples { north, on, sale }
import ./timeline { timeline }

// Returns what a test with North's limit of 1,000 finds, if it begins on `from`.
fn found(period: Period, sales: [BookedSale], from: Str) -> Text {
  events = timeline(Region { ..north(), refunds: :deducted }, sales, on("2030-01-01"))
  finding = look_back(north().threshold, period, events, on(from)) else return "none"
  order = events[finding.sale_at].sale.order
  "{order} at {finding.totals.sales}, {finding.measured_from} to {finding.measured_to}"
}

fn two_years() -> List<BookedSale> {
  [
    BookedSale(sale("A", "2025-02-01", 600)),
    BookedSale(sale("B", "2025-05-01", 400)),
    BookedSale(sale("C", "2025-09-01", 50)),
    BookedSale(sale("D", "2026-03-01", 2000)),
  ]
}

test "a year to date looks at the previous year, and failing that the current one" {
  year = north().period
  expect found(year, two_years(), "2025-05-01") == "none"
  expect found(year, two_years(), "2025-05-02") == "B at 1000.00, 2025-01-01 to 2025-05-01"
  expect found(year, two_years(), "2026-12-31") == "B at 1050.00, 2025-01-01 to 2025-12-31"
  expect found(year, two_years(), "2027-01-01") == "D at 2000.00, 2026-01-01 to 2026-12-31"
  expect found(year, two_years(), "2028-01-01") == "none"
}

test "a rolling period is that of the change's own day" {
  year = Period.rolling(Rolling { months: 12 })
  expect found(year, two_years(), "2026-01-31") == "B at 1050.00, 2025-02-01 to 2026-01-30"
  expect found(year, two_years(), "2026-02-01") == "none"
}

test "a completed period has to have ended before the change" {
  quarters = Period.completed(Completed { months: 12, tested: :quarterly })
  expect found(quarters, two_years(), "2025-06-30") == "none"
  expect found(quarters, two_years(), "2025-07-01") == "B at 1000.00, 2024-07-01 to 2025-06-30"
}

test "a refund before the change comes off a period that had ended, and leaves its sale named" {
  period = each(north().period, Period.completed(Completed { months: 12, tested: :yearly }))
  var sales = two_years()
  sales[0].repay(Repayment { date: on("2026-01-10"), amount: 50 })
  sales[0].repay(Repayment { date: on("2026-02-01"), amount: 1 })
  expect found(period, sales, "2026-02-01") == "B at 1000.00, 2025-01-01 to 2025-12-31"
  expect found(period, sales, "2026-02-02") == "none"
}

test "a look back stops where the calendar begins" {
  period = each(north().period, Period.rolling(Rolling { months: 12 }))
  sales = [BookedSale(sale("A", "0000-01-01", 1000))]
  expect found(period, sales, "0000-01-01") == "none"
  expect found(period, sales, "0000-01-02") == "A at 1000.00, 0000-01-01 to 0000-01-01"
}
