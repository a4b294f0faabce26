import ./samples { north, sale }

// Asks both as a caller does and as a report does.
fn is_counted(region: Region, sold: Sale) -> Bool {
  expect Exclusions(region).has(sold) == not region.counts(sold)
  region.counts(sold)
}

test "marketplace sales count unless the region excludes them" {
  direct = sale("A", "2026-03-01", 100)
  listed = Sale { ..direct, channel: :marketplace }
  excluding = Region { ..north(), marketplace_sales: :excluded }
  expect is_counted(north(), direct) and is_counted(north(), listed)
  expect is_counted(excluding, direct) and not is_counted(excluding, listed)
}

test "only the region's own exempt goods are left out, in any spelling" {
  books = sale("A", "2026-03-01", 100)
  food = Sale { ..books, goods: Goods("food") }
  excluding = Region { ..north(), excluded_goods: [Goods(" FOOD")] }
  expect is_counted(north(), food)
  expect is_counted(excluding, books) and not is_counted(excluding, food)
}

test "every one of a region's exempt goods is left out" {
  region = Region { ..north(), excluded_goods: [Goods("food"), Goods("drugs"), Goods("seeds")] }
  goods = Goods(each("food", "drugs", "seeds"))
  expect not is_counted(region, Sale { ..sale("A", "2026-03-01", 100), goods })
}
