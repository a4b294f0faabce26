import ./period { Completed, Rolling }
import ./records { BookedSale, Repayment }
import ./region { Region }
import ./samples { north, on, sale }
import ./timeline { timeline }

const last_year = Period.completed(Completed { months: 12, tested: :yearly })

// Returns the triggering order and the sales that the test saw, under North's limit of 1,000.
fn trigger(period: Period, sales: [BookedSale], as_of: Str, from: Str = "2000-01-01") -> Text {
  events = timeline(Region { ..north(), refunds: :deducted }, sales, on(as_of))
  crossing =
    find_crossing(north().threshold, period, events, on(as_of), on(from)) else return "none"
  "{events[crossing.sale_at].sale.order} at {crossing.totals.sales}"
}

fn three_sales() -> List<BookedSale> {
  [
    BookedSale(sale("A", "2026-02-01", 600)),
    BookedSale(sale("B", "2026-05-01", 400)),
    BookedSale(sale("C", "2026-09-01", 50)),
  ]
}

test "the trigger is the first sale that reaches the threshold within the period" {
  expect trigger(:rolling(Rolling { months: 12 }), three_sales(), "2026-04-30") == "none"
  expect trigger(:rolling(Rolling { months: 12 }), three_sales(), "2029-01-01") == "B at 1000.00"
  expect trigger(:rolling(Rolling { months: 3 }), three_sales(), "2029-01-01") == "none"
}

test "a completed period isn't tested until its last day" {
  expect trigger(last_year, three_sales(), "2026-12-30") == "none"
  expect trigger(last_year, three_sales(), "2026-12-31") == "B at 1050.00"
}

test "a refund only prevents a duty if it comes before the test" {
  var sales = three_sales()
  sales[0].repay(Repayment { date: on("2026-12-31"), amount: 100 })
  expect trigger(north().period, sales, "2027-06-01") == "B at 1000.00"
  expect trigger(last_year, sales, "2027-06-01") == "none"

  sales = three_sales()
  sales[0].repay(Repayment { date: on("2027-01-01"), amount: 100 })
  expect trigger(last_year, sales, "2027-06-01") == "B at 1050.00"
}

test "a completed period is only tested if the test is in force on its last day" {
  expect trigger(last_year, three_sales(), "2029-01-01", from: "2026-12-31") == "B at 1050.00"
  expect trigger(last_year, three_sales(), "2029-01-01", from: "2027-01-01") == "none"
}

test "a sale from before the test began is counted, but isn't tested on its own date" {
  var sales = three_sales()
  sales[0].repay(Repayment { date: on("2026-06-01"), amount: 50 })
  expect trigger(north().period, sales, "2027-06-01", from: "2026-07-01") == "C at 1000.00"
}
