const either = Threshold { sales: :more_than(1000), transactions: :at_least(10) }
const both = Threshold { sales: :at_least(1000), transactions: :more_than(10), needs: :both }

test "a total of exactly the limit meets at_least, but not more_than" {
  expect not either.is_met(Totals { sales: 1000, transactions: 9 })
  expect either.is_met(Totals { sales: 1000.01, transactions: 1 })
  expect either.is_met(Totals { sales: 5, transactions: 10 })
}

test "a threshold that needs both limits isn't met by one" {
  expect not both.is_met(Totals { sales: 1000, transactions: 10 })
  expect not both.is_met(Totals { sales: 999.99, transactions: 11 })
  expect both.is_met(Totals { sales: 1000, transactions: 11 })
}

test "approaching begins at the region's share of the limit" {
  expect not either.is_near(Totals { sales: 799.99, transactions: 7 })
  expect either.is_near(Totals { sales: 800, transactions: 1 })
  expect either.is_near(Totals { sales: 1, transactions: 8 })
  expect not both.is_near(Totals { sales: 5000, transactions: 7 })
  expect both.is_near(Totals { sales: 800, transactions: 8 })
  expect Threshold { ..either, approaching_percent: 50 }.is_near(Totals { sales: 500 })
  expect not Threshold { ..either, approaching_percent: 95 }.is_near(Totals { sales: 949.99 })
  expect Threshold { ..either, approaching_percent: 95 }.is_near(Totals { sales: 950 })
}

test "a seller with no sales isn't approaching a limit of nothing" {
  expect not Threshold { sales: :more_than(0) }.is_near(Totals {})
}

test "headroom stops just short of each limit" {
  expect either.headroom(Totals { sales: 400, transactions: 4 })
    == Headroom { sales: :left(600), transactions: :left(5) }
  expect both.headroom(Totals { sales: 400, transactions: 11 })
    == Headroom { sales: :left(599.99), transactions: :reached }
}

test "a threshold with no limits is never met or near" (totals: Totals) {
  expect not Threshold {}.is_met(totals) and not Threshold {}.is_near(totals)
  expect Threshold {}.headroom(totals) == Headroom { sales: :no_limit, transactions: :no_limit }
}
