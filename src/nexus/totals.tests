import ./period { Rolling, YearToDate }
import ./records { BookedSale, Repayment }
import ./region { Region }
import ./samples { north, on, sale }
import ./timeline { timeline }

fn describe(period: Period, sales: [BookedSale]) -> List<Text> {
  events = timeline(Region { ..north(), refunds: :deducted }, sales, on("2030-01-01"))
  running_totals(events, period).map(totals => "{totals.sales} in {totals.transactions}")
}

test "a sale drops out of a rolling period on its anniversary" {
  sales = [
    BookedSale(sale("A", "2025-03-01", 100)),
    BookedSale(sale("B", "2026-02-28", 20)),
    BookedSale(sale("C", "2026-03-01", 3)),
  ]
  expect describe(:rolling(Rolling { months: 12 }), sales)
    == ["100.00 in 1", "120.00 in 2", "23.00 in 2"]
}

test "a refund leaves the period with its sale" {
  var first = BookedSale(sale("A", "2026-01-10", 100))
  first.repay(Repayment { date: on("2026-02-01"), amount: 40 })
  expect describe(:rolling(Rolling { months: 1 }), [first, BookedSale(sale("B", "2026-02-10", 5))])
    == ["100.00 in 1", "60.00 in 1", "5.00 in 1"]
}

test "refunding last year's sale doesn't lower this year's total" {
  var first = BookedSale(sale("A", "2025-12-20", 100))
  first.repay(Repayment { date: on("2026-01-05"), amount: 100 })
  expect describe(:year_to_date(YearToDate {}), [first, BookedSale(sale("B", "2026-01-02", 5))])
    == ["100.00 in 1", "5.00 in 1", "5.00 in 1"]
}
