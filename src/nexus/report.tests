import ./period { Completed, Period, Rolling }
import ./records { PresenceKind, Repayment }
import ./samples { north, on, sale }
import ./threshold { Amount, Headroom }

fn sold(amount: Amount) -> List<BookedSale> { [BookedSale(sale("A", "2026-03-10", amount))] }

fn present(kind: PresenceKind, since: Str) -> Presence {
  Presence { region: "North", kind, since: on(since), label: "the depot" }
}

fn required(region: Region, sales: [BookedSale], presences: [Presence]) -> Registration {
  :required(registration) = standing(region, sales, presences, on("2026-12-31"))
    else panic("registering should be required")
  registration
}

test "a seller is below, then approaching, then required" {
  expect standing(north(), sold(799.99), [], on("2026-06-01")) == :below(Progress {
    measured_from: on("2026-01-01"),
    totals: Totals { sales: 799.99, transactions: 1 },
    headroom: Headroom { sales: :left(200), transactions: :left(8) },
    pending_test: none,
  })

  expect standing(north(), sold(800), [], on("2026-06-01")) is :approaching(_)
  expect required(north(), sold(1000), []) == Registration {
    trigger: :sale(SaleTrigger {
      sale: sale("A", "2026-03-10", 1000),
      measured_from: on("2026-01-01"),
      met_on: on("2026-03-10"),
      totals: Totals { sales: 1000, transactions: 1 },
    }),
    deadline: on("2026-04-09"),
  }
}

test "a new year resets the headroom, but doesn't end a duty" {
  expect standing(north(), sold(999), [], on("2027-01-01")) is :below(_)
  expect standing(north(), sold(1000), [], on("2031-01-01")) is :required(_)
}

test "a period that's tested when it ends gives a warning, and its deadline runs from its end" {
  region = Region { ..north(), period: :completed(Completed { months: 12, tested: :yearly }) }
  expect standing(region, sold(1000), [], on("2026-06-01")) is :approaching(progress)
    and progress.pending_test == on("2026-12-31")
  expect required(region, sold(1000), []).deadline == on("2027-01-30")
}

test "the earliest presence that the region counts is the trigger" {
  region = Region { ..north(), presence: [:staff, :stock] }
  presences = [
    present(:staff, "2026-05-01"),
    present(:marketplace_stock, "2026-01-01"),
    present(:stock, "2026-04-01"),
  ]
  expect required(region, [], presences)
    == Registration { trigger: :presence(presences[2]), deadline: on("2026-04-01") }
  expect standing(region, [], presences, on("2026-03-31")) is :below(_)
}

test "a presence has its own deadline, which later sales can bring forward" {
  region = Region { ..north(), presence_deadline: :first_of_month(3) }
  staff = present(:staff, "2026-02-15")
  expect required(region, [], [staff]).deadline == on("2026-05-01")

  hastened = required(region, sold(1000), [staff])
  expect hastened.trigger == :presence(staff)
  expect hastened.deadline == on("2026-04-09") and hastened.hastened_by is some(:sale(_))
}

test "a presence comes before a sale on the same day" {
  expect required(north(), sold(1000), [present(:staff, "2026-03-10")]).trigger is :presence(_)
}

test "a later presence leaves the trigger alone, but can bring the deadline forward" {
  soon = present(:staff, "2026-03-11")
  hastened = required(north(), sold(1000), [soon])
  expect hastened.trigger is :sale(_)
  expect hastened.deadline == on("2026-03-11") and hastened.hastened_by == :presence(soon)
  expect required(north(), sold(1000), [present(:staff, "2026-04-09")])
    == required(north(), sold(1000), [])
}

test "a refund frees headroom from the next day, since a day's sales are tested before it" {
  period = each(north().period, Period.rolling(Rolling { months: 12 }))
  region = Region { ..north(), period, refunds: :deducted }
  var sales = sold(700)
  sales[0].repay(Repayment { date: on("2026-06-01"), amount: 200 })
  expect standing(region, sales, [], on("2026-06-01")) is :below(that_day)
    and that_day.totals.sales == 500
    and that_day.headroom?.sales == :left(299.99)
  expect standing(region, sales, [], on("2026-06-02")) is :below(next_day)
    and next_day.headroom?.sales == :left(499.99)
}

test "a refund frees headroom at once in a period that's tested when it ends" {
  period = Period.completed(Completed { months: 12, tested: :yearly })
  region = Region { ..north(), period, refunds: :deducted }
  var sales = sold(700)
  sales[0].repay(Repayment { date: on("2026-06-01"), amount: 200 })
  expect standing(region, sales, [], on("2026-06-01")) is :below(that_day)
    and that_day.headroom?.sales == :left(499.99)
}
