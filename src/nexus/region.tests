import ./samples { north, sale }

test "marketplace sales count unless the region excludes them" {
  direct = sale("A", "2026-03-01", 100)
  listed = Sale { ..direct, channel: :marketplace }
  excluding = Region { ..north(), marketplace_sales: :excluded }
  expect north().counts(direct) and north().counts(listed)
  expect excluding.counts(direct) and not excluding.counts(listed)
}

test "only the region's own exempt goods are left out, in any spelling" {
  books = sale("A", "2026-03-01", 100)
  food = Sale { ..books, goods: Goods("food") }
  excluding = Region { ..north(), excluded_goods: [Goods(" FOOD")] }
  expect north().counts(food)
  expect excluding.counts(books) and not excluding.counts(food)
}

test "every one of a region's exempt goods is left out" {
  region = Region { ..north(), excluded_goods: [Goods("food"), Goods("drugs"), Goods("seeds")] }
  goods = Goods(each("food", "drugs", "seeds"))
  expect not region.counts(Sale { ..sale("A", "2026-03-01", 100), goods })
}
