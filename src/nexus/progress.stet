// How far a seller who needn't register yet has come toward a region's threshold.

pub module

import time { Date }
import ./crossing { satisfies_test, starts_under, still_starts_under }
import ./period { Day, Period, day_of, is_start_date, periods_move_forward, start_day, test_day }
import ./threshold { Headroom, Threshold, Totals, exceeds, fits, meets }
import ./timeline {
  Event, cents_refunded_on, cents_since, dated_before, falls_as_days_leave, has_refunds_last,
  is_in_order,
}
import ./totals { is_total_of, totals_since, transactions_since }

// `totals` runs from `measured_from` to the end of the report's date. If it already meets the
// threshold of a period that hasn't ended, `pending_test` is that period's last day, and there's
// no headroom. All those are by the test that's in force on the report's date, which only tests the
// period if `next_change` comes after that day.
pub data Progress {
  measured_from: Date,
  totals: Totals,
  headroom: Headroom?,
  pending_test: Date?,
  next_change: NextChange? = none,
}

// `already_met` is whether the new test's look back would find a duty in the records so far.
pub data NextChange { from: Date, already_met: Bool }

internal spec fn is_progress_of(
  progress: Progress,
  threshold: Threshold,
  period: Period,
  events: [Event],
  as_of: Date,
) -> Bool {
  is_met = meets(threshold, progress.totals.sales.units, progress.totals.transactions)
  is_start_date(period, as_of, progress.measured_from)
    and is_total_of(progress.totals, events, start_day(period, as_of))
    and (progress.headroom is none) == is_met
    and match progress.pending_test {
      some(date) => is_met and day_of(date) == test_day(period, as_of)
      none => not is_met
    }
}

// Whether further sales on `as_of` stay under the threshold if they're within the headroom, and
// meet it exactly when they go past it.
internal spec fn is_safe_to_sell(
  progress: Progress,
  threshold: Threshold,
  period: Period,
  events: [Event],
  as_of: Date,
) -> Bool {
  opaque
  headroom = progress.headroom else return true
  first_day = start_day(period, as_of)
  cents = cents_before_next_sale(events, period, first_day, as_of)
  transactions = transactions_since(events, first_day)
  every more: Totals {
    is_within = fits(headroom, more.sales.units, more.transactions)
    is_met = meets(threshold, cents + more.sales.units, transactions + more.transactions)
    (if is_within { not is_met })
      and is_met == exceeds(headroom, threshold.needs, more.sales.units, more.transactions)
  }
}

// The total that a further sale on `as_of` would be added to when it's tested.
spec fn cents_before_next_sale(
  events: [Event],
  period: Period,
  first_day: Day,
  as_of: Date,
) -> Int {
  cents_since(events, first_day) + match period {
    :year_to_date(_) | :rolling(_) => cents_refunded_on(events, first_day, as_of)
    :completed(_) => 0
  }
}

// The test has been in force since `from`, and has given no duty.
internal fn measure_progress(
  threshold: Threshold,
  period: Period,
  events: [Event],
  as_of: Date,
  from: ProofOnly<Date>,
) -> Progress {
  proved require is_in_order(events), has_refunds_last(events), falls_as_days_leave(events)
  proved require every event in events { day_of(event.date) <= day_of(as_of) }
  proved require day_of(from) <= day_of(as_of), starts_under(threshold, period, events, from)
  proved require every at in 0..events.size {
    not satisfies_test(threshold, period, events, at, as_of, from)
  }

  claim if succeeds { is_progress_of(result, threshold, period, events, as_of) }
  claim if succeeds { is_safe_to_sell(result, threshold, period, events, as_of) }

  first_day = period.first_day(as_of)
  totals = totals_since(events, first_day)
  is_met = threshold.is_met(totals)
  settled = events[..count_before_next_sale(events, period, as_of)]
  proof stays_under(threshold, period, events, settled.size, as_of, from)
  Progress {
    measured_from: period.first_date(as_of),
    totals,
    headroom: if is_met { none } else { threshold.headroom(totals_since(settled, first_day)) },
    pending_test: if is_met { period.test_date(as_of) } else { none },
  }
}

// Returns how many of the events a further sale on `as_of` would be tested with. It comes before
// that day's refunds, which so free no headroom yet, unless the test waits for the period's end.
fn count_before_next_sale(events: [Event], period: Period, as_of: Date) -> Size {
  proved require is_in_order(events), has_refunds_last(events)
  proved require every event in events { day_of(event.date) <= day_of(as_of) }
  claim come_before_next_sale(events, result, period, as_of)
  claim every event in events[result..] { event.date == as_of }

  if period is :completed(_) { return events.size }
  count = events.find_where(event => event.kind == :refund and event.date == as_of) else events.size
  proof splits_at_refunds(events, count, as_of)
  count
}

// Whether the first `count` events add up to what a further sale would be tested with.
spec fn come_before_next_sale(events: [Event], count: Int, period: Period, as_of: Date) -> Bool {
  0 <= count <= events.size and every first_day: Day {
    cents_since(events[..count], first_day)
        == cents_before_next_sale(events, period, first_day, as_of)
      and transactions_since(events[..count], first_day) == transactions_since(events, first_day)
  }
}

proof fn splits_at_refunds(events: [Event], count: Int, date: Date) {
  require 0 <= count <= events.size
  require every at, event in events {
    (at >= count) == (event.kind == :refund and event.date == date)
  }

  claim every first_day: Day {
    cents_since(events[..count], first_day)
      == cents_since(events, first_day) + cents_refunded_on(events, first_day, date)
  }

  claim every first_day: Day {
    transactions_since(events[..count], first_day) == transactions_since(events, first_day)
  }
}

// The totals were under the threshold at their last test, and since then days have only left them.
proof fn stays_under(
  threshold: Threshold,
  period: Period,
  events: [Event],
  count: Int,
  as_of: Date,
  from: Date,
) {
  require come_before_next_sale(events, count, period, as_of), falls_as_days_leave(events)
  require every event in events { day_of(event.date) <= day_of(as_of) }
  require not satisfies_test(threshold, period, events, count - 1, as_of, from)
  require is_in_order(events), every event in events[count..] { event.date == as_of }
  require day_of(from) <= day_of(as_of), starts_under(threshold, period, events, from)

  spec now = start_day(period, as_of)
  claim if period is not :completed(_) {
    not meets(
      threshold,
      cents_since(events[..count], now),
      transactions_since(events[..count], now),
    )
  }

  if count <= dated_before(events, day_of(from)) {
    // That test was the look back.
    prove count == dated_before(events, day_of(from))
    still_starts_under(threshold, period, events, from, as_of)
  } else if period is not :completed(_) {
    then = start_day(period, events[count - 1].date)

    // The period began no later at that test than it does now.
    periods_move_forward(period, events[count - 1].date, as_of)
    prove cents_refunded_on(events, now, as_of) <= cents_refunded_on(events, then, as_of)
    prove transactions_since(events[..count], now) <= transactions_since(events[..count], then)
  }
}
