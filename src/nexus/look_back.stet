// What a changed test finds, as its first day begins, in the sales and refunds before that day.
import time { Date }
import ./crossing { find_first_met, is_met_at, starts_under }
import ./period { Period, day_before, day_of, is_previous_end, is_start_date, start_day }
import ./threshold { Threshold, Totals, meets }
import ./timeline { Event, cents_since, count_before, dated_before, is_in_order }
import ./totals { cents_between, totals_between, transactions_between, transactions_since }

// `totals` is what the sales from `measured_from` to `measured_to` came to, less all their refunds
// before the change. `sale_at` is the sale that first took that period's totals to the threshold.
internal data Finding { sale_at: Size, measured_from: Date, measured_to: Date, totals: Totals }

// Whether the period that's being measured on `date` meets the threshold by its sales up to `last`.
spec fn is_met_in(
  threshold: Threshold,
  period: Period,
  events: [Event],
  date: Date,
  last: Date,
) -> Bool {
  first_day = start_day(period, date)
  meets(
    threshold,
    cents_between(events, first_day, day_of(last)),
    transactions_between(events, first_day, day_of(last)),
  )
}

// Whether the finding is about the period that's being measured on `date`, and is right about it.
spec fn describes(
  finding: Finding,
  threshold: Threshold,
  period: Period,
  events: [Event],
  date: Date,
) -> Bool {
  opaque
  first_day = start_day(period, date)
  last_day = day_of(finding.measured_to)
  is_met_in(threshold, period, events, date, finding.measured_to)
    and is_start_date(period, date, finding.measured_from)
    and finding.totals.sales.units == cents_between(events, first_day, last_day)
    and finding.totals.transactions == transactions_between(events, first_day, last_day)
    and is_met_at(threshold, events, finding.sale_at, first_day)
    and events[finding.sale_at].kind != :refund
    and day_of(events[finding.sale_at].date) <= last_day
    and every at in 0..finding.sale_at { not is_met_at(threshold, events, at, first_day) }
}

spec fn is_previous_met(threshold: Threshold, period: Period, before: [Event], from: Date) -> Bool {
  any end: Date {
    is_previous_end(period, from, end) and is_met_in(threshold, period, before, end, end)
  }
}

// Whether a test that begins on `from` is met by the sales and refunds before that day.
internal spec fn is_met_already(
  threshold: Threshold,
  period: Period,
  events: [Event],
  from: Date,
) -> Bool {
  is_previous_met(threshold, period, events[..dated_before(events, day_of(from))], from)
    or not starts_under(threshold, period, events, from)
}

// A finding is about the period that has ended, or failing that the current one.
internal spec fn is_finding(
  finding: Finding,
  threshold: Threshold,
  period: Period,
  events: [Event],
  from: Date,
) -> Bool {
  opaque
  before = events[..dated_before(events, day_of(from))]
  if is_previous_met(threshold, period, before, from) {
    is_previous_end(period, from, finding.measured_to)
      and describes(finding, threshold, period, before, finding.measured_to)
  } else {
    period is not :completed(_)
      and day_before(from) == finding.measured_to
      and describes(finding, threshold, period, before, from)
  }
}

internal fn look_back(
  threshold: Threshold,
  period: Period,
  events: [Event],
  from: Date,
) -> Finding? {
  proved require is_in_order(events)
  claim (result is not none) == is_met_already(threshold, period, events, from)
  claim if result is some(finding) {
    finding.sale_at < events.size and is_finding(finding, threshold, period, events, from)
  }

  before = events[..count_before(events, day_of(from))]
  if period.previous_end(from) is some(end)
      and measure(threshold, period, before, end, end) is some(finding) {
    return finding
  }

  if period is :completed(_) { return none }
  eve = try day_before(from)
  proof ends_after_events(before, start_day(period, from), day_of(eve))
  measure(threshold, period, before, from, eve)
}

proof fn ends_after_events(events: [Event], first_day: Int, last_day: Int) {
  require every event in events { day_of(event.sale.date) <= last_day }
  claim cents_between(events, first_day, last_day) == cents_since(events, first_day)
  claim transactions_between(events, first_day, last_day) == transactions_since(events, first_day)
}

// Looks at the period that's being measured on `date`, as far as `last`.
fn measure(
  threshold: Threshold,
  period: Period,
  events: [Event],
  date: Date,
  last: Date,
) -> Finding? {
  proved require is_in_order(events)
  claim (result is not none) == is_met_in(threshold, period, events, date, last)
  claim if result is some(finding) {
    finding.sale_at < events.size
      and finding.measured_to == last
      and describes(finding, threshold, period, events, date)
  }

  first_day = period.first_day(date)
  totals = totals_between(events, first_day, day_of(last))
  if not threshold.is_met(totals) { return none }
  during = events[..count_before(events, day_of(last) + 1)]
  sale_at = find_first_met(threshold, during, first_day)
    else panic("the totals were no lower when the period ended")

  Finding { sale_at, measured_from: period.first_date(date), measured_to: last, totals }
}
