# Reviews

## 2027-01-08, at 26b181b
One bug, which is about speed. No report was found that breaks README.md or NOTES.md.

### What was tried
- 30,000 random regions, with up to four changes, refunds, presences and dates at the ends of
  months, with and without `--working-days`. Every JSON report agreed with a separate day-by-day
  model, written for this review.
- About 150 odd inputs: amounts, dates, quotes, line endings, encodings, names that look alike,
  repeated columns and JSON keys, the largest numbers, and the calendar's ends. None gave a panic.
- Files that are cut short, linked or piped in, a full disk, time zones, and odd uses of the options.
- The library from another project, with a refused record and 100,000 sales on one day.
- Two million rows, in one region (3 s), in 13,000 regions (2 s) and with 20 changes (8 s).

### Bug: a long `excluded_goods` list takes minutes where seconds would do
**Input.** A bookshop uses each title's ISBN as `goods`, and a region exempts 20,000 of its 100,000
titles. Product codes are a natural choice, since a parcel can't have two rows with the same goods.

```python
import json
test = {"name": "North", "threshold": {"sales": {"more_than": 10**9}},
        "period": {"kind": "year_to_date"}, "deadline": {"days_after": 30},
        "excluded_goods": [str(9780000000000 + 5 * i) for i in range(20000)],
        "changes": [{"from": f"2026-{m}-01", "deadline": {"days_after": 60}} for m in ("07", "08", "09")]}
json.dump([test], open("regions.json", "w"))
with open("orders.csv", "w") as f:
    print("order,parcel,date,region,channel,goods,amount", file=f)
    for i in range(2000000):
        print(f"{i},1,2026-0{i % 6 + 1}-15,North,direct,{9780000000000 + i % 100000},10.00", file=f)
```

    tmp/main --regions regions.json --orders orders.csv --as-of 2026-09-30

**Right answer.** The report in a few seconds. README.md says that two million rows take 2 to 3
seconds, or 2 to 4 with three changes, and sets no limit on the list. With those 20,000 titles all
renamed `exempt`, the same report takes 1.8 seconds.

**What it did.** It gave the right report after 98 seconds, or 24 without the changes.

### For the owner to decide
Each was seen, and follows from README.md or NOTES.md, but could hurt a user. The worst is first.

1. **`--working-days` leaves some deadlines on a weekend, with no remark.** The ticket moves every
   one, and its author will stop checking the calendar. NOTES.md asks about stock that arrives on a
   Saturday, but it happens to sales too, long after the sale. Take a yearly `completed` period with
   `"first_of_next_year"`, like the example's Westland, and a sale over the limit on 2022-05-10. The
   report has `Trigger:  order A, parcel 1, on 2022-05-10` and `Deadline: 2023-01-01`, a Sunday,
   because the duty arose on Saturday the 31st. A monthly one with `{"first_of_month": 1}` does that
   whenever the 1st is a Sunday, as on 2026-11-01. Should these move, or at least be marked?
2. **A change that gives part of a threshold drops its limits.** With a limit of 1,000, the change
   `{"from": "2026-01-01", "threshold": {"approaching_percent": 50}}` and a later sale of 1,200, the
   report is `below threshold`, with `Headroom: no limit`. Should that threshold be refused?
3. **The orders file is accepted as `--refunds`.** It has all the columns, so every sale is refunded
   in full. Where refunds are deducted, a seller at 900 of 1,000 is shown 0.00, and full headroom.
4. **An order's name that's used again is the same order, even a year later.** Order 1 on 2025-07-02
   (toys), order 1 on 2026-07-02 (books) and order 2 on 2026-07-03 count as one transaction in 2026,
   so `{"at_least": 2}` isn't met. A shop that restarts its numbers each year is undercounted.
5. **A damaged file that's still valid CSV loses sales without a warning.** A lone `"` as a ditto
   mark in an ignored last column, on two rows running, makes the second row part of that cell. A
   file that's cut short in its last amount reads `1200.00` as 12.00. And nothing says how many rows
   were left out as too late, so a sale that's typed as 2062 for 2026 goes unnoticed.
6. **A presence has no end, so a look back finds ones that are long gone.** Stock that was there for
   a month in 2020 makes the region required on 2026-07-01, if a change first lists stock then.
7. **In the library, a refund can go to the wrong channel's sale.** Add direct order A, a refund of A
   with no channel, and then marketplace order A. The refund stays on the direct sale. The command,
   which adds all the sales first, would refuse it as in doubt.
