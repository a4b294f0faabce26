# Notes

## Open questions
None.

## Rules that must always hold
1. An order counts as one transaction in a region, however many parcels it has, and orders from
   different channels never count as one.
2. The reported trigger is the earliest event that satisfies that region's test.
3. Sales that a region excludes never move me closer to its threshold.
4. A refund never takes off more than its sale put on, and never undoes a duty that has begun.
5. I can sell the headroom that I'm shown without reaching the threshold.
6. My deadline is never before its trigger, and never later than the region allows.
7. No record is silently dropped. One that can't be placed stops the report.
8. A refund that I've supplied twice is never deducted twice.
9. A refund comes off only the one sale that it names. If that's in doubt, the report stops.

## Other rules
- A duty never lapses. Once a region's test has been met, the region is reported as required, even
  if sales fall or the staff leave. Deregistering is the bookkeeper's decision.
- A refund belongs to its sale's period, from the refund's date on. So refunding last year's sale
  gives no headroom this year.
- A fully refunded order is still a transaction, and so is a free one.
- Each parcel's amount counts on its own date. The order's one transaction counts on the date of the
  first parcel that the region counts.
- A region has one test, which is applied to all the records that are supplied.
- A `completed` period's trigger is the first sale that took its totals to the threshold, even if a
  refund then took them back under.
- An order is known by its channel and its name together. Two channels' orders may have the same
  name, parcel and goods, but a row that's repeated within one channel is refused.
- A refund has to match exactly one sale in all that it gives of order, channel, parcel and goods,
  whether or not the region counts that sale. In the library, that's among the sales added so far.
- A refund is refused if an earlier one has the same sale, date and amount, however each is written.
  That holds where refunds are ignored too, and after the report's date. It's the reason that's
  given even if the repeat is also more than what's left of the sale.
- Wherever the text report names a marketplace's sale, it says "marketplace order".
- Within a day, a presence comes first, then the sales in the order of their rows, then the
  refunds. So a refund frees headroom from the next day, unless the period is a `completed` one.
- Headroom is for the report's date, and leaves no room for records that are dated after it.
- If a `completed` period has met the threshold before its test, the region is approaching, with a
  warning and no headroom.
- A `completed` period counts as tested on its last day.
- A `rolling` period begins the day after the same date that many months ago. If that month is too
  short to have the date, the period begins on the 1st of the next.
- Any staff or stock of a kind that the region lists triggers it, however briefly they're there.
- Deadlines aren't moved for weekends or holidays.
- A seller with nothing counted is never approaching, even where the limit is 0.
- Region names, goods and CSV column names ignore case. Order and parcel names don't. Spaces and
  invisible marks around an order, a parcel, goods or a column's name are dropped, and it doesn't
  matter how an accent was typed.
- Goods that aren't in a region's `excluded_goods` count, so a misspelling errs toward registering.
- Zeros after an amount's two decimals are allowed, as in 61.0000. But 61.000 is refused, since it
  may mean sixty-one thousand. In the regions' JSON, a point is always a decimal point.
- The report is refused if a region's sales add up to more than 92,233,720,368,547,758.07, or if it
  needs a date after the year 9999.
