import ./period { Rolling }
import ./records { Goods }
import ./samples { north, on }
import ./threshold { Threshold }

test "a region with no changes has one test" {
  expect terms(north()) == [Term { rules: north(), from: none, until: none }]
}

test "changes apply in date order, and each replaces whole the fields that it gives" {
  (april, june) = (on("2026-04-01"), on("2026-06-01"))
  threshold = Threshold { sales: :more_than(5) }
  region = Region {
    ..north(),
    changes: [
      Change { from: june, presence: [] },
      Change { from: april, threshold, presence: [:staff] },
    ],
  }

  expect terms(region) == [
    Term { rules: north(), from: none, until: april },
    Term { rules: Region { ..north(), threshold, presence: [:staff] }, from: april, until: june },
    Term { rules: Region { ..north(), threshold, presence: [] }, from: june, until: none },
  ]
}

test "a change can replace every field of a test" {
  change = Change {
    from: on("2026-04-01"),
    threshold: Threshold {},
    period: :rolling(Rolling { months: 3 }),
    deadline: :first_of_next_year,
    marketplace_sales: :excluded,
    excluded_goods: [Goods("food")],
    refunds: :deducted,
    presence: [:stock],
    presence_deadline: :days_after(5),
  }

  expect changed(north(), change) == Region {
    name: "North",
    threshold: Threshold {},
    period: :rolling(Rolling { months: 3 }),
    deadline: :first_of_next_year,
    marketplace_sales: :excluded,
    excluded_goods: [Goods("food")],
    refunds: :deducted,
    presence: [:stock],
    presence_deadline: :days_after(5),
  }
}
