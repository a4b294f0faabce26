import ./period { BeyondCalendar, Completed, Period, Rolling }
import ./progress { Progress }
import ./records { Repayment }
import ./region { Change }
import ./report { PresenceTrigger, SaleTrigger }
import ./samples { north, on, present, sale }
import ./threshold { Amount, Headroom, Threshold, Totals }

fn sold(amount: Amount) -> List<BookedSale> { [BookedSale(sale("A", "2026-03-10", amount))] }

fn required(region: Region, sales: [BookedSale], presences: [Presence]) -> Registration {
  :required(registration) = standing(region, sales, presences, on("2026-12-31"))
    else panic("registering should be required")
  registration
}

test "a seller is below, then approaching, then required" {
  expect standing(north(), sold(799.99), [], on("2026-06-01")) == :below(Progress {
    measured_from: on("2026-01-01"),
    totals: Totals { sales: 799.99, transactions: 1 },
    headroom: Headroom { sales: :left(200), transactions: :left(8) },
    pending_test: none,
  })

  expect standing(north(), sold(800), [], on("2026-06-01")) is :approaching(_)
  expect required(north(), sold(1000), []) == Registration {
    trigger: :sale(SaleTrigger {
      sale: sale("A", "2026-03-10", 1000),
      measured_from: on("2026-01-01"),
      met_on: on("2026-03-10"),
      totals: Totals { sales: 1000, transactions: 1 },
    }),
    deadline: on("2026-04-09"),
  }
}

test "a new year resets the headroom, but doesn't end a duty" {
  expect standing(north(), sold(999), [], on("2027-01-01")) is :below(_)
  expect standing(north(), sold(1000), [], on("2031-01-01")) is :required(_)
}

test "a period that's tested when it ends gives a warning, and its deadline runs from its end" {
  region = Region { ..north(), period: :completed(Completed { months: 12, tested: :yearly }) }
  expect standing(region, sold(1000), [], on("2026-06-01")) is :approaching(progress)
    and progress.pending_test == on("2026-12-31")
  expect required(region, sold(1000), []).deadline == on("2027-01-30")
}

test "the earliest presence that the region counts is the trigger" {
  region = Region { ..north(), presence: [:staff, :stock] }
  presences = [
    present(:staff, "2026-05-01"),
    present(:marketplace_stock, "2026-01-01"),
    present(:stock, "2026-04-01"),
  ]
  expect required(region, [], presences) == Registration {
    trigger: :presence(PresenceTrigger(presences[2])),
    deadline: on("2026-04-01"),
  }

  expect standing(region, [], presences, on("2026-03-31")) is :below(_)
}

test "a presence has its own deadline, which later sales can bring forward" {
  region = Region { ..north(), presence_deadline: :first_of_month(3) }
  staff = present(:staff, "2026-02-15")
  expect required(region, [], [staff]).deadline == on("2026-05-01")

  hastened = required(region, sold(1000), [staff])
  expect hastened.trigger == :presence(PresenceTrigger(staff))
  expect hastened.deadline == on("2026-04-09") and hastened.hastened_by is some(:sale(_))
}

test "a presence comes before a sale on the same day" {
  expect required(north(), sold(1000), [present(:staff, "2026-03-10")]).trigger is :presence(_)
}

test "a later presence leaves the trigger alone, but can bring the deadline forward" {
  soon = present(:staff, "2026-03-11")
  hastened = required(north(), sold(1000), [soon])
  expect hastened.trigger is :sale(_)
  expect hastened.deadline == on("2026-03-11")
    and hastened.hastened_by == :presence(PresenceTrigger(soon))
  expect required(north(), sold(1000), [present(:staff, "2026-04-09")])
    == required(north(), sold(1000), [])
}

test "a refund frees headroom from the next day, since a day's sales are tested before it" {
  period = each(north().period, Period.rolling(Rolling { months: 12 }))
  region = Region { ..north(), period, refunds: :deducted }
  var sales = sold(700)
  sales[0].repay(Repayment { date: on("2026-06-01"), amount: 200 })
  expect standing(region, sales, [], on("2026-06-01")) is :below(that_day)
    and that_day.totals.sales == 500
    and that_day.headroom?.sales == :left(299.99)
  expect standing(region, sales, [], on("2026-06-02")) is :below(next_day)
    and next_day.headroom?.sales == :left(499.99)
}

test "a refund frees headroom at once in a period that's tested when it ends" {
  period = Period.completed(Completed { months: 12, tested: :yearly })
  region = Region { ..north(), period, refunds: :deducted }
  var sales = sold(700)
  sales[0].repay(Repayment { date: on("2026-06-01"), amount: 200 })
  expect standing(region, sales, [], on("2026-06-01")) is :below(that_day)
    and that_day.headroom?.sales == :left(499.99)
}

// ## Changes

const july = Date { year: 2026, month: 7, day: 1 }

test "on a change's day, a presence comes first, then the look back, then the day's sales" {
  change = Change { from: july, threshold: Threshold { sales: :at_least(100) } }
  region = Region { ..north(), changes: [change] }
  sales = sold(100) + [BookedSale(sale("B", "2026-07-01", 100))]
  expect required(region, sales, [present(:staff, "2026-07-01")]).trigger is :presence(_)
  expect required(region, sales, []).trigger == :sale(SaleTrigger {
    sale: sales[0].sale,
    measured_from: on("2026-01-01"),
    measured_to: on("2026-06-30"),
    met_on: july,
    totals: Totals { sales: 100, transactions: 1 },
    test_from: july,
  })
}

test "a change can bring a deadline forward, but can't put it back or end the duty" {
  slow = Region { ..north(), deadline: :days_after(120) }
  before = required(slow, sold(1000), [])
  change = each(
    Change { from: july, threshold: Threshold {} },
    Change { from: july, deadline: :first_of_next_year },
    Change { from: july, deadline: :days_after(7) },  // the same day as before
  )
  expect required(Region { ..slow, changes: [change] }, sold(1000), []) == before

  sooner = Region { ..slow, changes: [Change { from: july, deadline: :days_after(6) }] }
  hastened = required(sooner, sold(1000), [])
  expect hastened.trigger == before.trigger and hastened.deadline == on("2026-07-07")
  expect hastened.hastened_by is some(later) and later.date() == july
}

test "a presence gives no duty once its kind has been dropped" {
  region = Region { ..north(), changes: [Change { from: july, presence: [] }] }
  expect required(region, [], [present(:staff, "2026-06-30")]).trigger.test_from() is none
  expect standing(region, [], [present(:staff, "2026-07-01")], on("2026-12-31")) is :below(_)
}

test "a test that's replaced as the calendar begins is never in force" {
  change = Change { from: on("0000-01-01"), presence: [] }
  region = Region { ..north(), changes: [change] }
  expect standing(region, [], [present(:staff, "0000-01-01")], july) is :below(_)
}

test "a changed test's deadline after the year 9999 doesn't hide a duty that has begun" {
  late = Change { from: on("9999-12-31"), presence_deadline: :days_after(1) }
  region = Region { ..north(), changes: [late] }
  sales = [BookedSale(sale("A", "9999-03-10", 1000))]
  staff = [present(:staff, "9999-12-31")]
  expect standing(region, sales, staff, late.from) == standing(north(), sales, [], late.from)
  expect standing(region, [], staff, late.from) fails BeyondCalendar {}
}

test "only the next change is announced, and only the records so far can have met it" {
  changes = [Change { from: on("2027-01-01") }, Change { from: july, presence: [:stock] }]
  region = Region { ..north(), presence: [], changes }
  presences = [present(:staff, "2026-01-01"), present(:stock, "2026-06-01")]
  (as_of, already_met) = each(("2026-05-31", false), ("2026-06-01", true))
  expect standing(region, [], presences, on(as_of)) is :below(progress)
    and progress.next_change == NextChange { from: july, already_met }
  expect standing(region, [], [], july) is :below(later)
    and later.next_change?.from == on("2027-01-01")
}

test "a change that's to come needs no deadline yet" {
  late = Change { from: on("9999-12-31"), threshold: Threshold { sales: :at_least(1) } }
  sales = [BookedSale(sale("A", "9999-03-10", 1))]
  expect standing(Region { ..north(), changes: [late] }, sales, [], on("9999-12-30"))
      is :below(progress)
    and progress.next_change?.already_met == true
}
