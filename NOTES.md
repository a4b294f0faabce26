# Notes

## Open questions
- How should a coming deadline be marked if it stays on a weekend? With `--working-days`, that happens
  in a report on the Saturday of the first duty, if another will arise and be due on the Sunday.
  Rule 16 covers every deadline, so the warning ends with "(a Sunday, not moved)". JSON and the
  library have no such mark on `coming_deadline`, since `on_weekend` is only for `deadline`.

## Rules that must always hold
1. An order counts as one transaction in a region, however many parcels it has, and orders from
   different channels never count as one.
2. The reported trigger is that of the earliest duty, under any of that region's tests so far.
3. Sales that a region's test excludes never move me closer to that test's threshold.
4. A refund never takes off more than its sale put on, and never undoes a duty that has begun.
5. I can sell the headroom that I'm shown without reaching the threshold that's then in force.
6. My deadline is never before its trigger, and never later than the region allows.
7. No record is silently dropped. One that can't be placed stops the report.
8. A refund that I've supplied twice is never deducted twice.
9. A refund comes off only the one sale that it names. If that's in doubt, the report stops.
10. A test never gives me a duty on a day when it isn't in force.
11. A change never alters my status or headroom before its date, and never undoes or postpones a
    duty that has begun.
12. A change that leaves the test as it was alters no status, triggering event, deadline or headroom.
13. Without `--working-days`, no deadline is moved, shown as moved, or marked.
14. `--working-days` never makes a deadline later, and alters no status, trigger, total or headroom.
15. Without later records, a deadline that I've been shown never comes forward unless that report
    warned me.
16. With `--working-days`, every deadline is a weekday, or is marked.

## Other rules
- A duty never lapses. Once a region's test has been met, the region is reported as required, even
  if sales fall or the staff leave. Deregistering is the bookkeeper's decision.
- A refund belongs to its sale's period, from the refund's date on. So refunding last year's sale
  gives no headroom this year.
- A fully refunded order is still a transaction, and so is a free one.
- Each parcel's amount counts on its own date. The order's one transaction counts on the date of the
  first parcel that the region counts.
- Each day is judged by the test in force on it, which counts its whole period its own way, even the
  records from before it began. A changed test also looks back as its first day begins.
- In a look back, every refund that's dated before the change comes off its sale's period, even one
  that came after that period ended. The sale that's named is still the first that met the threshold.
- If a look back finds nothing, and a later sale meets a `year_to_date` or `rolling` test, that sale
  is the trigger, even if the totals had been as high before the test began.
- A change that leaves the test as it was is still announced, and named with a trigger under it.
- The warning about a `completed` period says that its test changes if any change comes by its last
  day, even one that leaves the test as it was.
- A limit of `null` is no limit, so it doesn't let a threshold give `needs` or `approaching_percent`.
  The library accepts a `Threshold` with no limits whatever its percentage, and writes it as `{}`.
- A change can't give `null` for a field. It leaves out the fields that stay as they were.
- A `completed` period's trigger is the first sale that took its totals to the threshold, even if a
  refund then took them back under.
- An order is known by its channel and its name together. Two channels' orders may have the same
  name, parcel and goods, but a row that's repeated within one channel is refused.
- A refund has to match exactly one sale in all that it gives of order, channel, parcel and goods,
  whether or not the region counts that sale. In the library, that's among the sales added so far.
- A refund is refused if an earlier one has the same sale, date and amount, however each is written.
  That holds where refunds are ignored too, and after the report's date. It's the reason that's
  given even if the repeat is also more than what's left of the sale.
- Wherever the text report names a marketplace's sale, it says "marketplace order".
- Within a day, a presence comes first, then a changed test's look back at the sales, then the sales
  in the order of their rows, then the refunds. So a refund frees headroom from the next day, unless
  the period is a `completed` one.
- Headroom is for the report's date, and leaves no room for records that are dated after it.
- If a `completed` period has met the threshold before its test, the region is approaching, with a
  warning and no headroom.
- A `completed` period counts as tested on its last day.
- A `rolling` period begins the day after the same date that many months ago. If that month is too
  short to have the date, the period begins on the 1st of the next.
- Any staff or stock of a kind that the region lists triggers it, however briefly they're there.
- With `--working-days`, a Saturday or Sunday deadline moves to the Friday before, unless that's
  before the trigger. It's moved after the duty that sets it is chosen. Holidays are working days.
- For that, the trigger's date is the day on which the earliest duty arose, which may be the end of a
  `completed` period or a change's date. So a deadline can move to before the later event that
  brought it forward, since a duty had already begun by that Friday.
- With `--working-days`, a coming deadline is moved as the later report will move it. If that takes
  it to the Friday that's already shown, there's no warning.
- A coming deadline that's after the year 9999 is passed over, and never stops the report.
- A seller with nothing counted is never approaching, even where the limit is 0.
- Region names, goods and CSV column names ignore case. Order and parcel names don't. Spaces and
  invisible marks around an order, a parcel, goods or a column's name are dropped, and it doesn't
  matter how an accent was typed.
- A row whose cells hold only spaces or invisible marks is skipped, like an empty one.
- Goods that aren't in a region's `excluded_goods` count, so a misspelling errs toward registering.
- Zeros after an amount's two decimals are allowed, as in 61.0000. But 61.000 is refused, since it
  may mean sixty-one thousand. In the regions' JSON, a point is always a decimal point.
- The report is refused if a region's sales add up to more than 92,233,720,368,547,758.07, or if it
  needs a date after the year 9999. A changed test's deadline that's so late is passed over if an
  earlier test has given a duty.
