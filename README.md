# nexus

Tells an online seller where its sales, staff or stock have triggered a duty to register for sales
tax. You supply each region's test and the shop's records. It reports each region as **required**,
with the trigger and the deadline, or as **approaching** or **below threshold**, with the headroom.
It knows no real region's law, and the example's regions are made up. NOTES.md has the choices that
were made where SPEC.md is silent.

## The command

    stet build
    tmp/main --regions example/regions.json --orders example/orders.csv \
      --refunds example/refunds.csv --presence example/presence.csv --as-of 2026-09-30

That prints [example/report.txt](example/report.txt), which begins:

    As of 2026-09-30

    Northland: required
      Trigger:  marketplace order 1004, parcel 2, on 2026-06-10
      Counted:  100,500.00 in 2 transactions, from 2026-01-01 to 2026-06-10
      Deadline: 2026-08-01

    Eastland: approaching
      Counted:  41,250.00 in 1 transaction, since 2025-10-01
      Headroom: 8,749.99 of sales

Headroom is the most that can be added without reaching a limit. There's none if the threshold is
already met, and only waits for its period to end. `--json` prints
[example/report.json](example/report.json) instead. `--refunds` and `--presence` are optional, and
`--as-of` is today unless you give it. Records dated after it are checked, but not counted. An
option that's given two values is refused, so put all the orders in one file.

It exits with 0 after any report, 1 for an invalid record, 2 for a wrong option or a file that can't
be read, and 3 if the output was lost. Two million rows take 2 to 3 seconds and 1 to 1.5 GB.
Each change has its region's rows counted again, so with three in every region they take 2 to 4.

### Regions
A JSON list, as in [example/regions.json](example/regions.json). Every region that the records name
needs an entry. Give one with no sales tax `"threshold": {}` and `"presence": []`.

| Field | Value | Default |
|-|-|-|
| `name` | The name that the records use | |
| `threshold.sales`, `threshold.transactions` | `{"more_than": N}` or `{"at_least": N}` | no limit |
| `threshold.needs` | `"either"` or `"both"` of those limits | `"either"` |
| `threshold.approaching_percent` | The share of the limits at which a seller is approaching | 80 |
| `period` | See below | |
| `deadline` | See below | |
| `marketplace_sales` | `"counted"` or `"excluded"` | `"counted"` |
| `excluded_goods` | The exempt goods that the region leaves out of its count | none |
| `refunds` | `"deducted"` or `"ignored"` | `"ignored"` |
| `presence` | Which of `"staff"`, `"stock"` and `"marketplace_stock"` trigger a duty | all three |
| `presence_deadline` | The deadline after a presence begins | the same day |
| `changes` | A list of [changes](#changes) to the test, in any order | none |

| The region measures | `period` |
|-|-|
| The current or previous calendar year | `{"kind": "year_to_date"}` |
| The last 12 months, on any day | `{"kind": "rolling", "months": 12}` |
| Only the previous calendar year | `{"kind": "completed", "months": 12, "tested": "yearly"}` |
| The previous four quarters | `{"kind": "completed", "months": 12, "tested": "quarterly"}` |
| The previous 12 whole months | `{"kind": "completed", "months": 12, "tested": "monthly"}` |

If the region's year doesn't begin in January, add `"first_month": 10`, say, to any but `rolling`.

A deadline runs from the triggering sale or presence, or from the last day of a `completed` period.
It's one of `{"days_after": N}`, `{"days_after_month_end": N}`, `{"first_of_month": N}` (1 is next
month), `{"first_of_month_after_days": N}` and `"first_of_next_year"`. If both sales and a presence
have triggered a duty, the report has the earlier trigger and the earlier deadline.

### Changes
A region's own fields are its test until its first change. A change has `from`, and any of the
region's fields except `name` and `changes`. Each field that's given is replaced whole, and the rest
carry on from the test before. Two changes can't have the same date. Say that the example's Eastland
starts counting marketplace sales:

```json
"changes": [{"from": "2026-07-01", "marketplace_sales": "counted"}]
```

Its report becomes:

```text
Eastland: required
  Trigger:  marketplace order 1003, parcel 1, on 2026-04-20, under the test from 2026-07-01
  Counted:  66,250.00 in 2 transactions, from 2025-07-02 to 2026-06-30
  Deadline: 2026-07-31
```

Each day is judged by the test in force on it. That test counts its whole period its own way, even
the records from before it began. A `completed` period is only tested if its test is in force on its
last day. A changed test also looks back as its first day begins. A duty arises on that day if a
presence that it lists has begun, or if the sales and refunds before that day meet its threshold:

| `period` | The look back measures |
|-|-|
| `rolling` | That day's period |
| `year_to_date` | The region's previous year, or failing that its current one |
| `completed` | The last period that ended before that day |

A duty's deadline runs from the day it arose, by the test then in force. The report has the earliest
duty's trigger, and the earliest deadline of any duty. In JSON and the library, a trigger under a
changed test has `test_from`. If a look back found its sales, `met_on` is the change's date, and
`measured_to` is where the count ends.

A region that isn't required is measured by the test in force on the report's date. If a change is
still to come, a last line gives the next one, which is `next_change` in JSON and the library:

    Change:   a new test begins on 2027-01-01, and it's already met

It's already met if that test's look back would find a duty in the records up to the report's date.

### Working days
With `--working-days`, a deadline that falls on a Saturday or a Sunday moves to the Friday before,
whatever the report's date. The example's Northland then has:

    Deadline: 2026-07-31 (moved from Saturday 2026-08-01)

In JSON and the library, `deadline` is the new date, and `moved_from` is the region's own. A deadline
that hasn't moved has no `moved_from`. The duty that sets the deadline is still chosen by the region's
own dates. No other date moves, and public holidays count as working days.

**A deadline is never moved to before its trigger.** If a region's first duty arises on a weekend and
is due that same weekend, the deadline stays there, with no remark. That happens if stock arrives on a
Saturday and `presence_deadline` is the default. A `completed` period's duty arises on its last day,
and a look back's on the change's date. If a duty had already arisen by the Friday, the deadline does
move, even to before the event that brought it forward.

### Records
These are CSV files with a header row. Rows may be in any order, and other columns are ignored.
Dates are like 2026-09-30. Amounts are in the region's own currency, with at most two decimals.

| File | Columns | Rows |
|-|-|-|
| Orders | `order`, `parcel`, `date`, `region`, `channel`, `goods`, `amount` | One for each kind of goods in each parcel, and a repeat is refused. `channel` is `direct` or `marketplace`. An order is known by its channel and its name together |
| Refunds | `order`, `channel`, `parcel`, `goods`, `date`, `amount` | Each has to match exactly one row of the orders, and can't be before it or exceed what's left of it. Leave out `channel`, `parcel` or `goods`, as a column or a cell, if the rest is enough |
| Presence | `region`, `kind`, `since`, `label` | `kind` is `staff`, `stock` or `marketplace_stock`, and `label` says who or what it is |

A refund is refused if an earlier row has the same sale, date and amount, as happens when two exports
overlap. The records can't tell such a repeat from two real refunds that are equal, so enter those as
one row, with their sum.

## The library
It's the folder src/nexus, which reads no files and no clock. Start at `Books` in books.stet, and
use formats.stet to fill it from the text of the files above. To use it from another project, run
`stet add DIR/src/nexus tax/books` there, where DIR is this folder. For
[working days](#working-days), call `shop.report(date, working_days: true)`.

```stet
import time { Date }
import tax/books { Books }
import tax/books/period { Rolling }
import tax/books/records { Goods, Reference, Sale }
import tax/books/region { Change, Region }
import tax/books/threshold { Threshold }

test "a large order triggers a duty" {
  date = Date { year: 2026, month: 3, day: 10 }
  var shop = Books()
  shop.add_region(Region {
    name: "Eastland",
    threshold: Threshold { sales: :at_least(50_000) },
    period: :rolling(Rolling { months: 12 }),
    deadline: :days_after(60),
    changes: [Change { from: Date { year: 2026, month: 1, day: 1 }, deadline: :days_after(30) }],
  })
  shop.add_sale(Sale {
    order: Reference("1001"),
    parcel: Reference("1"),
    date,
    region: "Eastland",
    channel: :direct,
    goods: Goods("furniture"),
    amount: 61_000,
  })
  expect shop.report(date)[0].standing is :required(registration)
    and registration.deadline == Date { year: 2026, month: 4, day: 9 }
}
```

## What's proved, and what's tested
The proofs are about calls that return. They run from the records that are added to `Books` to the
report that it gives, and the numbers are those of the rules in NOTES.md. What's said of a region's
way of counting holds for each of its tests.

| Rule | Proved | Only tested |
|-|-|-|
| 1. Orders | An order, which is a channel and a name, is exactly one transaction in a region if any of its sales count there, and otherwise none. That transaction is the first of those sales. | That names which look the same are one order |
| 2. Trigger | A region is required exactly when, under a test that was in force, its sales met the threshold, a look back found that they had, or a presence that the test lists had begun. The trigger is one of those duties, and none arose on an earlier date. A sale that's named is the first that took that period to the threshold. Where a changed test is met on a sale's own date, it's the first since the change. | That a day's sales keep the order of their rows, and that presences and then a look back come before them. That a look back names the earliest presence |
| 3. Exclusions | A marketplace sale that the region excludes, or a sale of any of its excluded goods, adds no money and no transaction, and is never the trigger. | That goods are the same in any case, and that the whole report is the same without those sales |
| 4. Refunds | A sale's refunds never come before it, or add up to more than it. Where they're deducted, each comes off on its own date. | That a refund doesn't undo a duty |
| 5. Headroom | A region that isn't required has headroom, unless the report warns that its threshold is already met. Adding the headroom to the totals that a further sale on the report's date would be tested with doesn't meet it. Going past it does, on either limit or on both, as the region needs. | Adding such sales to the books, and asking for the report again |
| 6. Deadline | The region's own date is the very day that the test then in force gives for a duty that the report names. Moved or not, the deadline is never before the trigger, or after the deadline for any duty under any test so far. | Which event is named when two deadlines tie |
| 7. Records | A sale or a presence goes to the region that it names, and a refund to the one sale that it matches. A region is reported from all its records and no others. `Books` accepts every valid record, and one that it refuses changes nothing and stops the command's reading of the books. | That every file and row reaches `Books`, that a region's name is the same in any case, and the exit codes |
| 8. Repeats | No sale has two refunds with the same date and amount. A second is refused as a repeat, however it names the sale, and even if it's more than what's left. | That `300` and `300.00` are read as one amount, and the message |
| 9. Matching | A refund is only accepted if exactly one of the sales added so far has its order, and any channel, parcel and goods that it gives. It's added to that sale and no other. | That a blank or missing `channel` is read as not given, and an unknown one refused. Whether the message says that no sale matches, or several |
| 10. In force | Exactly one test is in force on each day, and it's the region's own with the changes so far, in date order. Each duty that's named arose on a day when its test was in force. Two changes with one date are refused. | The message |
| 11. Before and after | Status and headroom follow from the duties so far and the test in force on the report's date. A duty under an earlier test still makes the region required, with no later a trigger or deadline. | Comparing the reports with and without a change |
| 12. No real change | Nothing | That such a change alters only what announces or names it |
| 13. Own dates | Unless the library is asked for working days, the deadline is the region's own, with no `moved_from`. | That the command passes the option on, and prints the same reports without it |
| 14. Working days | Only `deadline` and `moved_from` can differ, and the deadline is never later. It moves only from a weekend to the Friday before, and `moved_from` is then the region's own date. It's left on a weekend only if there's no working day from the trigger to the deadline. | Printing the moved date and the day's name |

It's also proved that periods begin and are tested on the days that are described above and in
NOTES.md, that the totals shown are those of the period shown, that a day's refunds come after its
sales, that approaching begins exactly at the region's percentage, and that the next change is called
already met exactly when its look back finds a duty in the records so far. The proofs rely on what
Stet's own library says about dates, lists and maps.

Reading the files, a region's defaults and printing are only tested. So is that valid books get a
report at all, unless it needs a date after the year 9999. Whole reports are compared with a slow
day-by-day model, on generated shops with up to three regions, each with up to three changes
(model.tests and shops.tests).

Checked at run time: that no total is negative or overflows.
