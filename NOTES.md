# Notes

## Open questions
SPEC.md doesn't settle these. Each says what the program does today.

1. **Does a duty ever lapse?** No. Once a region's test has been met, the region is reported as
   required, even if sales fall or the staff leave. Deregistering is the bookkeeper's decision.
2. **Which period does a refund belong to?** That of its sale, from the refund's date on. Refunding
   last year's sale gives no headroom this year. A region that deducts refunds in the period in
   which they're paid can't be described.
3. **Is a fully refunded order still a transaction?** Yes, and so is a free one.
4. **When does an order count if its parcels ship in different periods?** Each parcel's amount
   counts on its own date. The one transaction counts on the date of the first parcel that the
   region counts.
5. **What if a region changed its test?** A region has one test, which is applied to all the
   records that are supplied.
6. **Can two channels use one name for different orders?** No. The shop's order 1001 and a
   marketplace's order 1001 are one transaction, and are only refused if they share a parcel and
   goods. That undercounts, so give them different names. The alternative is to tell orders apart by
   channel too, or to refuse an order that has two.
7. **Are two identical refund rows two refunds?** Yes, while the sale covers both. So overlapping
   exports deduct a refund twice. The alternative is to refuse the repeat, or to give refunds names.
8. **Can a refunded sale be a `completed` period's trigger?** Yes. It's the first sale that took the
   period's totals to the threshold, even if a refund then took them back under. The alternative is
   the sale after which they stayed over. The deadline is the same either way.

## Rules that must always hold
1. An order shipped in several parcels counts as one transaction in a region.
2. The reported trigger is the earliest event that satisfies that region's test.
3. Sales that a region excludes never move me closer to its threshold.
4. A refund never takes off more than its sale put on, and never undoes a duty that has begun.
5. I can sell the headroom that I'm shown without reaching the threshold.
6. My deadline is never before its trigger, and never later than the region allows.
7. No record is silently dropped. One that can't be placed stops the report.

## Other rules
- Within a day, a presence comes first, then the sales in the order of their rows, then the
  refunds. So a refund frees headroom from the next day, unless the period is a `completed` one.
- Headroom is for the report's date, and leaves no room for records that are dated after it.
- If a `completed` period has met the threshold before its test, the region is approaching, with a
  warning and no headroom.
- A `completed` period counts as tested on its last day.
- A `rolling` period begins the day after the same date that many months ago. If that month is too
  short to have the date, the period begins on the 1st of the next.
- Any staff or stock of a kind that the region lists triggers it, however briefly they're there.
- Deadlines aren't moved for weekends or holidays.
- A seller with nothing counted is never approaching, even where the limit is 0.
- Region names, goods and CSV column names ignore case. Order and parcel names don't. Spaces and
  invisible marks around an order, a parcel, goods or a column's name are dropped, and it doesn't
  matter how an accent was typed.
- Goods that aren't in a region's `excluded_goods` count, so a misspelling errs toward registering.
- Zeros after an amount's two decimals are allowed, as in 61.0000. But 61.000 is refused, since it
  may mean sixty-one thousand. In the regions' JSON, a point is always a decimal point.
- The report is refused if a region's sales add up to more than 92,233,720,368,547,758.07, or if it
  needs a date after the year 9999.
