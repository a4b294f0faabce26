# Reviews

## 2027-01-08, at 26b181b
One bug, which is about speed. No report was found that breaks README.md or NOTES.md.

### What was tried
- 30,000 random regions, with up to four changes, refunds, presences and dates at the ends of
  months, with and without `--working-days`. Every JSON report agreed with a separate day-by-day
  model, written for this review.
- About 150 odd inputs: amounts, dates, quotes, line endings, encodings, names that look alike,
  repeated columns and JSON keys, the largest numbers, and the calendar's ends. None gave a panic.
- Files that are cut short, linked or piped in, a full disk, time zones, and odd uses of the options.
- The library from another project, with a refused record and 100,000 sales on one day.
- Two million rows, in one region (3 s), in 13,000 regions (2 s) and with 20 changes (8 s).

### Bug: a long `excluded_goods` list takes minutes where seconds would do
**Input.** A bookshop uses each title's ISBN as `goods`, and a region exempts 20,000 of its 100,000
titles. Product codes are a natural choice, since a parcel can't have two rows with the same goods.

```python
import json
test = {"name": "North", "threshold": {"sales": {"more_than": 10**9}},
        "period": {"kind": "year_to_date"}, "deadline": {"days_after": 30},
        "excluded_goods": [str(9780000000000 + 5 * i) for i in range(20000)],
        "changes": [{"from": f"2026-{m}-01", "deadline": {"days_after": 60}} for m in ("07", "08", "09")]}
json.dump([test], open("regions.json", "w"))
with open("orders.csv", "w") as f:
    print("order,parcel,date,region,channel,goods,amount", file=f)
    for i in range(2000000):
        print(f"{i},1,2026-0{i % 6 + 1}-15,North,direct,{9780000000000 + i % 100000},10.00", file=f)
```

    tmp/main --regions regions.json --orders orders.csv --as-of 2026-09-30

**Right answer.** The report in a few seconds. README.md says that two million rows take 2 to 3
seconds, or 2 to 4 with three changes, and sets no limit on the list. With those 20,000 titles all
renamed `exempt`, the same report takes 1.8 seconds.

**What it did.** It gave the right report after 98 seconds, or 24 without the changes.

### For the owner to decide
Each was seen, and follows from README.md or NOTES.md, but could hurt a user. The worst is first.

1. **`--working-days` leaves some deadlines on a weekend, with no remark.** The ticket moves every
   one, and its author will stop checking the calendar. NOTES.md asks about stock that arrives on a
   Saturday, but it happens to sales too, long after the sale. Take a yearly `completed` period with
   `"first_of_next_year"`, like the example's Westland, and a sale over the limit on 2022-05-10. The
   report has `Trigger:  order A, parcel 1, on 2022-05-10` and `Deadline: 2023-01-01`, a Sunday,
   because the duty arose on Saturday the 31st. A monthly one with `{"first_of_month": 1}` does that
   whenever the 1st is a Sunday, as on 2026-11-01. Should these move, or at least be marked?
2. **A change that gives part of a threshold drops its limits.** With a limit of 1,000, the change
   `{"from": "2026-01-01", "threshold": {"approaching_percent": 50}}` and a later sale of 1,200, the
   report is `below threshold`, with `Headroom: no limit`. Should that threshold be refused?
3. **The orders file is accepted as `--refunds`.** It has all the columns, so every sale is refunded
   in full. Where refunds are deducted, a seller at 900 of 1,000 is shown 0.00, and full headroom.
4. **An order's name that's used again is the same order, even a year later.** Order 1 on 2025-07-02
   (toys), order 1 on 2026-07-02 (books) and order 2 on 2026-07-03 count as one transaction in 2026,
   so `{"at_least": 2}` isn't met. A shop that restarts its numbers each year is undercounted.
5. **A damaged file that's still valid CSV loses sales without a warning.** A lone `"` as a ditto
   mark in an ignored last column, on two rows running, makes the second row part of that cell. A
   file that's cut short in its last amount reads `1200.00` as 12.00. And nothing says how many rows
   were left out as too late, so a sale that's typed as 2062 for 2026 goes unnoticed.
6. **A presence has no end, so a look back finds ones that are long gone.** Stock that was there for
   a month in 2020 makes the region required on 2026-07-01, if a change first lists stock then.
7. **In the library, a refund can go to the wrong channel's sale.** Add direct order A, a refund of A
   with no channel, and then marketplace order A. The refund stays on the direct sale. The command,
   which adds all the sales first, would refuse it as in doubt.

## 2027-01-08, a second look, at 8289d42
One small bug, which refuses a valid file. No report was found that breaks README.md or NOTES.md.
The code hasn't changed since the review above, so its bug and its gaps are still open.

### What was tried
- The rules that README.md calls only tested, by comparing pairs of reports on 20,000 random regions:
  with and without excluded goods, later records, later changes and changes that alter nothing; with
  the days' rows in another order; on a later date; and after selling the headroom. All held.
- The text report against the JSON one, line by line, on those regions. They agreed.
- 1,500 ways to write the same orders and refunds, mixing column order, capitals, padding, quotes,
  blank lines and a header inside a cell. The totals and the line of an error were always right.
- About 70 cases by hand, mostly malformed tests, and reports on the days around a change.
- Two million rows that are all refunded (5 s), ten to an order (5 s), in Greek and Vietnamese (4 s),
  or with 70 more columns (9 s and 1.9 GB). Two million presences (under 1 s).
- In the library, a copy of `Books`, and writing regions, records and reports out and reading them back.

### Bug: a refund's optional cell is refused as blank if it has a no-break space
**Input.** A `parcel` cell that looks empty but holds U+00A0, as one pasted from a web page's table may.

    printf 'order,parcel,date,amount\n1001,\302\240,2026-02-20,500.00\n' > refunds.csv
    tmp/main --regions example/regions.json --orders example/orders.csv --refunds refunds.csv

**Right answer.** The report with 500.00 off order 1001, as when the cell is empty or has a plain
space. NOTES.md drops spaces and invisible marks around a parcel or goods, and README.md lets a
refund leave those cells out.

**What it did.** It exited with 1 and `parcel: can't be blank, on line 2`, which isn't true of a
refund's parcel. `goods` does the same, and so does a zero-width or an ideographic space.

### For the owner to decide
Each was seen, and README.md and NOTES.md allow it, but it could hurt a user. The worst is first.
In 1, 3 and 4, the only sale is 1,200.00 on 2026-03-01.

1. **A required region shows a deadline that's about to be brought forward, with no warning.** It has
   no `Change:` or `Warning:` line, so a seller who notes the date and stops checking registers late.
   Take a limit of 1,000 and `"first_of_next_year"`.
   - With `year_to_date` and the change `{"from": "2026-10-01", "deadline": {"days_after": 0}}`, the
     report on 2026-09-30 has `Deadline: 2027-01-01`. The next day's has 2026-10-01.
   - With a yearly `completed` period, no changes, and staff since 2026-12-15 who are due in 60 days,
     the report on 2026-12-30 has `Deadline: 2027-02-13`. The next day's has 2027-01-01.
2. **A refunds column with another heading is ignored, so a refund can come off the wrong sale.**
   Direct order 1001 is 900.00, and 1002 is 300.00, against a limit of 1,000 with refunds deducted.
   Between them comes a refund of 500.00 for the marketplace's 1001, which isn't among the orders.
   Under the heading `channel` it's refused. Under `Sales Channel` it comes off the direct sale, and a
   required region is `below threshold`.
3. **A coming change isn't always flagged, though the sales are over its limit.** Say that it lowers
   the limit from 10,000 to 1,000. In both of these, the report on 2026-09-30 is `below threshold`,
   with 8,800.00 of headroom and no "already met".
   - It begins on 2026-10-02, after a harmless change on 2026-10-01. Only that one is announced, and
     the `year_to_date` region is required two days later.
   - It begins on 2026-12-01, with a yearly `completed` period. Its look back only sees 2025, and the
     region is required on 2026-12-31.
4. **A change from 1 January gives a whole extra year under `"first_of_next_year"`.** With a yearly
   `completed` period, that lower limit from 2027-01-01 makes 2026's sales due on 2028-01-01. From
   2026-12-31, it makes them due on 2027-01-01. Is the later date what a region would mean?
5. **All marketplaces are one channel.** Two marketplaces' orders 1001, with different goods, are one
   transaction, so `{"at_least": 2}` isn't met. So are two long order numbers that a spreadsheet has
   saved as `1.23457E+11`, if their parcels differ.
6. **A region that starts to tax still ignores staff and stock.** README.md says to give an untaxed one
   `"presence": []`. That carries on through a change that gives only a threshold, so staff who arrive
   afterwards trigger nothing.
7. **JSON doesn't give the trigger's goods as they were written.** `Maß-AB12` comes out as `mass-ab12`,
   so a program that looks the row up by its product code won't find it.
