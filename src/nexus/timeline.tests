import ./records { Goods }
import ./samples { north, on, sale }

fn describe(region: Region, sales: [BookedSale], as_of: Str = "2026-12-31") -> List<Text> {
  timeline(region, sales, on(as_of))
    .map(event => "{event.date} {event.kind} {event.sale.order}/{event.sale.parcel} {event.amount}")
}

fn refunded(take original: Sale, date: Str, amount: Amount) -> BookedSale {
  var booked = BookedSale(original)
  booked.repay(Repayment { date: on(date), amount })
  booked
}

test "an order's earliest parcel is its one transaction, whatever order the records are in" {
  sales = [
    BookedSale(sale("A", "2026-03-05", 20, parcel: "2")),
    BookedSale(sale("B", "2026-03-05", 30)),
    BookedSale(sale("A", "2026-03-01", 10)),
  ]
  expect describe(north(), sales) == [
    "2026-03-01 transaction A/1 10.00",
    "2026-03-05 further_sale A/2 20.00",
    "2026-03-05 transaction B/1 30.00",
  ]
}

test "an excluded parcel and its refund are left out, and the next parcel is the transaction" {
  region = Region { ..north(), excluded_goods: [Goods("food")], refunds: :deducted }
  sales = [
    refunded(Sale { ..sale("A", "2026-03-01", 10), goods: Goods("food") }, "2026-03-02", 10),
    BookedSale(sale("A", "2026-03-05", 20, parcel: "2")),
  ]
  expect describe(region, sales) == ["2026-03-05 transaction A/2 20.00"]
}

test "a refund comes after its day's sales, if the region deducts refunds" {
  sales = [
    refunded(sale("A", "2026-03-01", 10), "2026-03-02", 4),
    BookedSale(sale("B", "2026-03-02", 20)),
  ]
  expect describe(north(), sales).size == 2
  expect describe(Region { ..north(), refunds: :deducted }, sales) == [
    "2026-03-01 transaction A/1 10.00",
    "2026-03-02 transaction B/1 20.00",
    "2026-03-02 refund A/1 4.00",
  ]
}

test "what happens after the report's date is left out" {
  sales = [
    refunded(sale("A", "2026-03-01", 10), "2026-03-02", 4),
    BookedSale(sale("B", "2026-03-02", 20)),
  ]
  expect describe(Region { ..north(), refunds: :deducted }, sales, as_of: "2026-03-01")
    == ["2026-03-01 transaction A/1 10.00"]
}
