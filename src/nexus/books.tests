import random { Rng }
import ./records { Channel }
import ./samples { north, on, sale }
import ./threshold { Money, Totals }

const order_a = Reference("A")
const order_z = Reference("Z")
const parcel_1 = Reference("1")

// Order A has books and food in its first parcel, to North, and books in its second, to South.
fn split_order() -> Books {
  var books = Books()
  books.add_region(Region { ..north(), refunds: :deducted })
  books.add_region(Region { ..north(), name: "South", refunds: :deducted })
  books.add_sale(sale("A", "2026-03-01", 100))
  books.add_sale(Sale { ..sale("A", "2026-03-01", 20), goods: Goods("food") })
  books.add_sale(Sale { ..sale("A", "2026-03-02", 3, parcel: "2"), region: "SOUTH" })
  books
}

fn totals(books: Books) -> List<Totals> {
  books.report(on("2026-12-31")).map(each => {
    :below(progress) = each.standing else panic("these sales are small")
    progress.totals
  })
}

fn refund_of(order: Str) -> Refund {
  Refund { order: Reference(order), date: on("2026-04-01"), amount: 1 }
}

test "an order that's sent to two regions is one transaction in each" {
  expect totals(split_order())
    == [Totals { sales: 120, transactions: 1 }, Totals { sales: 3, transactions: 1 }]
}

test "orders and parcels whose names differ only in case are different" {
  var books = split_order()
  books.add_sale(sale("a", "2026-03-01", 1, parcel: "x"))
  books.add_sale(sale("a", "2026-03-01", 1, parcel: "X"))
  expect totals(books)[0] == Totals { sales: 122, transactions: 2 }
}

test "a caller's spaces around an order's name don't make it another order" {
  var books = split_order()
  books.add_sale(sale(" A ", "2026-03-01", 1, parcel: "3"))
  expect totals(books)[0] == Totals { sales: 121, transactions: 1 }
}

test "two channels' orders may share a name, a parcel and goods, but one channel's can't" {
  var books = split_order()
  twin = Sale { ..sale("A", "2026-03-01", 100), channel: :marketplace }
  books.add_sale(twin)
  books.add_sale(Sale { ..twin, parcel: Reference("2") })
  expect books.add_sale(twin) fails :repeated_sale(order_a, parcel_1, _)
  expect totals(books)[0] == Totals { sales: 320, transactions: 2 }
}

test "a refund only has to say enough to pick out one sale" {
  var books = split_order()
  books.add_sale(sale("B", "2026-03-03", 50))
  books.add_refund(refund_of("B"))
  books.add_refund(Refund { ..refund_of("A"), parcel: Reference("2") })
  books.add_refund(Refund { ..refund_of("A"), goods: Goods("food") })
  books.add_refund(Refund { ..refund_of("A"), parcel: Reference("1"), goods: Goods("books") })
  expect totals(books).map(each => each.sales) == [167, 2]
}

test "a refund that can't be placed is refused" {
  var books = split_order()
  expect books.add_refund(refund_of("A")) fails :ambiguous_refund(order_a)
  expect books.add_refund(Refund {
    ..refund_of("A"),
    parcel: Reference("1"),
  }) fails :ambiguous_refund(order_a)

  expect books.add_refund(refund_of("Z")) fails :no_such_sale(order_z)
  expect books.add_refund(Refund { ..refund_of("A"), parcel: Reference("3") }) fails :no_such_sale(
    order_a
  )
  expect books.add_refund(Refund {
    ..refund_of("A"),
    parcel: Reference("2"),
    goods: Goods("food"),
  }) fails :no_such_sale(order_a)

  expect books.add_refund(Refund {
    ..refund_of("A"),
    parcel: Reference("2"),
    amount: 4,
  }) fails :invalid_refund(order_a, :more_than_remains(3))
}

test "a refund that was refused doesn't make the next like it a repeat" {
  var books = split_order()
  large = Refund { ..refund_of("A"), parcel: Reference("2"), amount: 4 }
  for _ in 0..2 {
    expect books.add_refund(large) fails :invalid_refund(order_a, :more_than_remains(3))
  }
}

fn either<T: Copy>(edit rng: Rng, a: T, b: T) -> T {
  if rng.chance(0.5) { a } else { b }
}

fn draw_sale(edit rng: Rng) -> Sale {
  Sale {
    ..sale(either(edit rng, "A", "B"), "2026-03-01", 3, parcel: either(edit rng, "1", "2")),
    region: either(edit rng, "North", "South"),
    channel: either(edit rng, Channel.direct, Channel.marketplace),
    goods: Goods(either(edit rng, "books", "food")),
  }
}

fn draw_refund(edit rng: Rng) -> Refund {
  sold = draw_sale(edit rng)
  Refund {
    order: sold.order,
    channel: if rng.chance(0.7) { sold.channel } else { none },
    parcel: if rng.chance(0.7) { sold.parcel } else { none },
    goods: if rng.chance(0.7) { sold.goods } else { none },
    date: on(either(edit rng, "2026-04-01", "2027-04-01")),
    amount: Money(rng.below(3)),
  }
}

// South ignores refunds, and those of 2027 are after the report.
test "a refund is placed or refused as a search of all the records says" (seed: u64) {
  var rng = random.new(seed), books = Books()
  books.add_region(Region { ..north(), refunds: :deducted })
  books.add_region(Region { ..north(), name: "South" })
  drawn = List.filled_by(12, _ => draw_sale(edit rng))
  sales =
    Map.of(drawn, sold => ((sold.channel, sold.order, sold.parcel, sold.goods), sold)).values()
  for sold in sales { books.add_sale(sold) }

  var paid = List<(Sale, Date, Money)>()
  for refund in List.filled_by(60, _ => draw_refund(edit rng)) {
    named = sales.filter(
      sold => sold.order == refund.order
        and sold.channel == (refund.channel else sold.channel)
        and sold.parcel == (refund.parcel else sold.parcel)
        and sold.goods == (refund.goods else sold.goods)
    )
    if named.is_empty() {
      expect books.add_refund(refund) fails :no_such_sale(_)
    } else if named.size > 1 {
      expect books.add_refund(refund) fails :ambiguous_refund(_)
    } else if paid.has((named[0], refund.date, refund.amount)) {
      expect books.add_refund(refund) fails :invalid_refund(_, :repeated)
    } else if paid.filter(row => row.0 == named[0]).sum(row => row.2) + refund.amount > 3 {
      expect books.add_refund(refund) fails :invalid_refund(_, :more_than_remains(_))
    } else {
      books.add_refund(refund)
      paid.push((named[0], refund.date, refund.amount))
    }
  }

  deducted = paid.filter(((sold, date, _)) => sold.region == "North" and date.year == 2026)
  expect totals(books)[0].sales
    == Money(3 * sales.count(sold => sold.region == "North")) - deducted.sum(row => row.2)
}

test "a record for a region with no test is refused" {
  var books = split_order()
  expect books.add_sale(Sale {
    ..sale("B", "2026-03-01", 1),
    region: "Nort",
  }) fails :unknown_region("Nort")

  presence = Presence { region: "East", kind: :staff, since: on("2026-01-01"), label: "Ann" }
  expect books.add_presence(presence) fails :unknown_region("East")
}

test "a region or a sale can't be added twice" {
  var books = split_order()
  expect books.add_region(Region { ..north(), name: " north" }) fails :repeated_region(_)
  expect books.add_sale(sale("A", "2026-03-01", 100)) fails :repeated_sale(order_a, parcel_1, _)
}

test "sales can come to the largest amount, and no more" {
  var books = split_order()
  books.add_sale(sale("B", "2026-03-01", Money.units(Int.max_value()) - 120))
  expect books.add_sale(sale("C", "2026-03-01", 0.01)) fails :too_much_money("North")
  expect books.report(on("2026-12-31"))[0].standing is :required(_)
}
