// What a changed test finds, as its first day begins, in the sales and refunds before that day.
import time { Date }
import ./crossing { find_first_met }
import ./period { Period, day_of }
import ./threshold { Threshold, Totals }
import ./timeline { Event, count_before }
import ./totals { totals_between }

// `totals` is what the sales from `measured_from` to `measured_to` came to, less all their refunds
// before the change. `sale_at` is the sale that first took that period's totals to the threshold.
internal data Finding { sale_at: Size, measured_from: Date, measured_to: Date, totals: Totals }

internal fn look_back(
  threshold: Threshold,
  period: Period,
  events: [Event],
  from: Date,
) -> Finding? {
  before = events[..count_before(events, day_of(from))]
  if period.previous_end(from) is some(end)
      and measure(threshold, before, period.first_date(end), end) is some(finding) {
    return finding
  }

  if period is :completed(_) { return none }
  measure(threshold, before, period.first_date(from), try from.plus_days(-1))
}

fn measure(threshold: Threshold, events: [Event], first: Date, last: Date) -> Finding? {
  totals = totals_between(events, day_of(first), day_of(last))
  if not threshold.is_met(totals) { return none }
  sale_at = find_first_met(
    threshold,
    events[..count_before(events, day_of(last) + 1)],
    day_of(first),
  ) else panic("the totals were no lower when the period ended")
  Finding { sale_at, measured_from: first, measured_to: last, totals }
}
