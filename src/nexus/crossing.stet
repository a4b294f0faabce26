// Finds the sale that took a seller over a region's threshold.
import time { Date }
import ./period { Day, Period, day_of, is_tested, periods_move_forward, start_day, test_day }
import ./threshold { Threshold, Totals, meets }
import ./timeline {
  Event, cents_since, count_before, dated_before, falls_as_days_leave, falls_early_on, is_in_order,
}
import ./totals { Tally, is_total_of, running_totals, transactions_since }

// `tested_at` is the position of the last event before the first test that the seller met, and
// `totals` is what that test saw. `sale_at` is the sale that first took that period's totals to the
// threshold. The two only differ in a period that's tested when it ends.
internal data Crossing { tested_at: Size, sale_at: Size, totals: Totals }

// Whether the events up to and including the one at `at` meet the threshold.
internal spec fn is_met_at(threshold: Threshold, events: [Event], at: Int, first_day: Day) -> Bool {
  0 <= at < events.size
    and meets(
      threshold,
      cents_since(events[..at + 1], first_day),
      transactions_since(events[..at + 1], first_day),
    )
}

// Whether the region tested the totals just after this event, on a day from `from` to `as_of`, and
// found the threshold met.
internal spec fn satisfies_test(
  threshold: Threshold,
  period: Period,
  events: [Event],
  at: Int,
  as_of: Date,
  from: Date,
) -> Bool {
  0 <= at < events.size
    and test_day(period, events[at].date) >= day_of(from)
    and is_tested(period, events[at].date, events.get(at + 1)?.date, as_of)
    and is_met_at(threshold, events, at, start_day(period, events[at].date))
}

// Whether a period that's tested after every sale is under the threshold as the day `from` begins.
internal spec fn starts_under(
  threshold: Threshold,
  period: Period,
  events: [Event],
  from: Date,
) -> Bool {
  before = events[..dated_before(events, day_of(from))]
  first_day = start_day(period, from)
  period is :completed(_)
    or not meets(threshold, cents_since(before, first_day), transactions_since(before, first_day))
}

// The crossing's test was satisfied, and no test before it. Its sale is the earliest that brought
// that test's period to the threshold, apart from any that were to be tested before `from`.
internal spec fn is_first_crossing(
  threshold: Threshold,
  period: Period,
  events: [Event],
  as_of: Date,
  from: Date,
  crossing: Crossing,
) -> Bool {
  last = events.get(crossing.tested_at) else return false
  first_day = start_day(period, last.date)
  satisfies_test(threshold, period, events, crossing.tested_at, as_of, from)
    and (every at in 0..crossing.tested_at {
      not satisfies_test(threshold, period, events, at, as_of, from)
    })
    and is_total_of(crossing.totals, events[..crossing.tested_at + 1], first_day)
    and crossing.sale_at <= crossing.tested_at
    and events[crossing.sale_at].kind != :refund
    and is_met_at(threshold, events, crossing.sale_at, first_day)
    and every at in 0..crossing.sale_at {
      if period is :completed(_) or day_of(events[at].date) >= day_of(from) {
        not is_met_at(threshold, events, at, first_day)
      }
    }
}

// Only the region's tests from `from` on are looked at, but they count every event.
internal fn find_crossing(
  threshold: Threshold,
  period: Period,
  events: [Event],
  as_of: Date,
  from: Date,
) -> Crossing? {
  proved require is_in_order(events), falls_as_days_leave(events)
  proved require starts_under(threshold, period, events, from)
  claim if result is some(crossing) {
    is_first_crossing(threshold, period, events, as_of, from, crossing)
  }

  claim if result is none {
    every at in 0..events.size {
      not satisfies_test(threshold, period, events, at, as_of, from)
    }
  }

  for at, totals in running_totals(events, period) {
    date = events[at].date
    if threshold.is_met(totals)
        and period.has_tested(date, events.get(at + 1)?.date, as_of)
        and period.is_tested_from(date, from) {
      // A sale that's tested on its own date can't be the trigger if that was before `from`.
      start = if period is :completed(_) { 0 } else { count_before(events, day_of(from)) }
      proof still_starts_under(threshold, period, events, from, date)
      sale_at = find_first_met(threshold, events, period.first_day(date), start)
        else panic("the threshold is met at `at`, if not before")
      return Crossing { tested_at: at, sale_at, totals }
    }
  }

  none
}

// The events before `from` don't meet the threshold in any later period, since days only leave it.
internal proof fn still_starts_under(
  threshold: Threshold,
  period: Period,
  events: [Event],
  from: Date,
  later: Date,
) {
  require is_in_order(events), falls_as_days_leave(events)
  require starts_under(threshold, period, events, from)

  spec before = events[..dated_before(events, day_of(from))]
  spec now = start_day(period, later)
  claim if period is not :completed(_) and day_of(from) <= day_of(later) {
    not meets(threshold, cents_since(before, now), transactions_since(before, now))
  }

  if period is not :completed(_) and day_of(from) <= day_of(later) {
    then = start_day(period, from)

    // The period began no later on that day than it does now.
    periods_move_forward(period, from, later)
    if now <= day_of(from) {
      falls_early_on(events, before.size, then, now)
    } else {
      // They've all left the period.
      prove cents_since(before, now) == 0 and transactions_since(before, now) == 0
    }
  }
}

// The events before the one at `start` are counted, but none of them is returned.
internal fn find_first_met(
  threshold: Threshold,
  events: [Event],
  first_day: Day,
  start: Size = 0,
) -> Size? {
  claim every at in start..(result else events.size) {
    not is_met_at(threshold, events, at, first_day)
  }

  claim if result is some(at) { at >= start and is_met_at(threshold, events, at, first_day) }
  claim if result is some(at) and not is_met_at(threshold, events, start - 1, first_day) {
    events[at].kind != :refund
  }

  var tally = Tally {}
  for at, event in events {
    invariant tally.sales.units == cents_since(events[..at], first_day)
    invariant tally.transactions == transactions_since(events[..at], first_day)

    if event.sold_on() >= first_day { tally.add(event) }
    if at >= start and threshold.is_met(tally.totals()) { return at }
  }

  none
}
