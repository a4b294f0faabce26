# Notes

## Rules that must always hold
1. An order counts as one transaction in a region, however many parcels it has, and orders from
   different channels never count as one.
2. The reported trigger is that of the earliest duty, under any of that region's tests so far.
3. Sales that a region's test excludes never move me closer to that test's threshold.
4. A refund comes off only the one sale that it names, and only once, even if I've supplied it twice.
   It never takes off more than that sale put on, and never undoes a duty that has begun.
5. I can sell the headroom that I'm shown without reaching the threshold that's then in force.
6. My deadline is never before its trigger, and never later than the region allows.
7. No record is silently dropped. One that can't be placed, or whose place is in doubt, stops the
   report.
8. A test never gives me a duty on a day when it isn't in force. A change never alters my status or
   headroom before its date, and never undoes or postpones a duty that has begun.
9. A change that leaves the test as it was alters no status, triggering event, deadline or headroom.
10. Without later records, a deadline that I've been shown never comes forward unless that report
    warned me.
11. Only `--working-days` moves or marks a deadline. It never makes one later, and alters no status,
    trigger, total or headroom.
12. With `--working-days`, every deadline in the text report is a weekday, or is marked. JSON and the
    library mark `deadline` too, but not `coming_deadline`.

## Other rules
- A duty never lapses. Once a region's test has been met, the region is reported as required, even
  if sales fall or the staff leave. Deregistering is the bookkeeper's decision.
- Each parcel's amount counts on its own date.
- A fully refunded order is still a transaction, and so is a free one.
- Refunds are matched and checked even if the region ignores them, or doesn't count their sale.
- Within a day, a presence comes first, then a changed test's look back at the sales, then the sales
  in the order of their rows, then the refunds. So a refund frees headroom from the next day, unless
  the period is a `completed` one.
- A `completed` period or a look back names the first sale that took its totals to the threshold,
  even if a refund then took them back under.
- A `rolling` period begins the day after the same date that many months ago. If that month is too
  short to have the date, the period begins on the 1st of the next.
- Headroom leaves no room for records that are dated after the report.
- A seller with nothing counted is never approaching, even where the limit is 0.
- A change that leaves the test as it was is still announced, warned of, and named with a trigger
  under it.
- If `--working-days` moves a coming deadline to the Friday that's already shown, there's no warning.
- Wherever the text report names a marketplace's sale, it says "marketplace order".
- A limit of `null` is no limit, so it doesn't let a threshold give `needs` or `approaching_percent`.
  The library accepts a `Threshold` with no limits whatever its percentage, and writes it as `{}`.
- A change can't give `null` for a field. It leaves out the fields that stay as they were.
- Region names, goods and CSV column names ignore case. Order and parcel names don't. Spaces and
  invisible marks around an order, a parcel, goods or a column's name are dropped, and it doesn't
  matter how an accent was typed.
- A row whose cells hold only spaces or invisible marks is skipped, like an empty one.
- Goods that aren't in a region's `excluded_goods` count, so a misspelling errs toward registering.
- Zeros after an amount's two decimals are allowed, as in 61.0000. But 61.000 is refused, since it
  may mean sixty-one thousand. In the regions' JSON, a point is always a decimal point.
- The report is refused if a region's sales add up to more than 92,233,720,368,547,758.07, or if it
  needs a date after the year 9999. A deadline that's so late is passed over instead, if it's only a
  coming one, or if an earlier test has already given a duty.
