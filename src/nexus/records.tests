import ./samples { on, sale }

test "a sale can be refunded in parts, up to its amount" {
  var booked = BookedSale(sale("A", "2026-03-01", 100))
  booked.repay(Repayment { date: on("2026-03-01"), amount: 60 })
  expect booked.repay(Repayment { date: on("2026-03-02"), amount: 40.01 }) fails :more_than_remains(
    40
  )
  booked.repay(Repayment { date: on("2026-03-02"), amount: 40 })
  expect booked.unrefunded == 0
}

test "a sale can't be refunded before it's made" {
  var booked = BookedSale(sale("A", "2026-03-01", 100))
  expect booked.repay(Repayment { date: on("2026-02-28"), amount: 1 }) fails :before_sale(_)
}

test "a name with nothing to see isn't a reference" {
  expect Reference.read(each("", " ", "\u{a0}", "\u{200b} \u{feff}")) is none
}

test "a reference is the same when it's printed and read again" (name: Text) {
  if Reference.read(name) is some(reference) { expect Reference.read("{reference}") == reference }
}
