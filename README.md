# nexus

nexus tells an online seller where it has to register for sales tax, and by when. It's a library,
with a small command that drives it.

Each region has its own **test** for who must register. A test usually has a **threshold**, such as
100,000 of sales or 200 orders in a year, and having staff or stock there can be enough too. You
supply each region's test and the shop's records, and nexus applies the one to the other. It knows no
real region's law, and the example's regions are made up.

## Running it
From this folder, build the command and run it on the example shop:

```sh
stet build
tmp/main --regions example/regions.json --orders example/orders.csv \
  --refunds example/refunds.csv --presence example/presence.csv --as-of 2026-09-30
```

It prints this report:

    As of 2026-09-30

    Northland: required
      Trigger:  marketplace order 1004, parcel 2, on 2026-06-10
      Counted:  100,500.00 in 2 transactions, from 2026-01-01 to 2026-06-10
      Deadline: 2026-08-01

    Eastland: approaching
      Counted:  41,250.00 in 1 transaction, since 2025-10-01
      Headroom: 8,749.99 of sales

    Southland: below threshold
      Counted:  7,400.00 in 1 transaction, since 2025-12-01
      Headroom: 492,600.00 of sales; 99 transactions

    Westland: required
      Trigger:  staff (Ann Lee) since 2026-09-01
      Deadline: 2026-09-01

A region is **required** if you have a **duty** to register there. The **trigger** is the sale or the
**presence** of staff or stock that gave you that duty, and the deadline is your last day to register.

Otherwise a region is **approaching** or **below threshold**. Its **headroom** is the most that you
can add without reaching a limit. Some regions only test your sales when a period ends. If you've
already met such a threshold, the region is approaching until then, with a warning and no headroom.

`--refunds` and `--presence` are optional, and `--as-of` is today unless you give it. Records dated
after it are checked, but not counted. `--json` prints [example/report.json](example/report.json)
instead of the text. An option that's given two values is refused, so put all the orders in one file.

The command exits with 0 after any report, 1 for an invalid record, 2 for a wrong option or a file
that can't be read, and 3 if the output was lost. Two million rows take 2 to 3 seconds and 1 to 1.5 GB.
If a region's test changes, its rows are counted again, so with three changes in every region they
take 2 to 4 seconds. A long list of `excluded_goods` takes no longer than a short one.

## The files and the rules
NOTES.md has the smaller rules that this part leaves out.

### Records
The orders, refunds and presences are CSV files with a header row. Rows may be in any order, and
other columns are ignored. Dates are like 2026-09-30. Amounts are in the region's own currency, with
at most two decimals.

| File | Columns | Rows |
|-|-|-|
| Orders | `order`, `parcel`, `date`, `region`, `channel`, `goods`, `amount` | One for each kind of goods in each parcel, and a repeat is refused. `channel` is `direct` or `marketplace`. An order is known by its channel and its name together |
| Refunds | `order`, `channel`, `parcel`, `goods`, `date`, `amount` | Each has to match exactly one row of the orders, and can't be before it or exceed what's left of it. Leave out `channel`, `parcel` or `goods`, as a column or a cell, if the rest is enough. A cell with only spaces or invisible marks is left out |
| Presence | `region`, `kind`, `since`, `label` | `kind` is `staff`, `stock` or `marketplace_stock`, and `label` says who or what it is |

Each row of the orders is a **sale**. An order is one **transaction** in a region, however many sales
it has there. It counts on the date of the first sale that the region counts, and not again in a later
period.

Where refunds are deducted, each comes off the period that its sale is in, from the refund's date on.
So refunding last year's sale gives no headroom this year.

A refund is refused if an earlier row has the same sale, date and amount, as happens when two exports
overlap. The records can't tell such a repeat from two real refunds that are equal, so enter those as
one row, with their sum.

### Regions
The regions file is a JSON list, as in [example/regions.json](example/regions.json). Every region that
the records name needs an entry. If a region has no sales tax, give it `"threshold": {}` and
`"presence": []`. It still needs a `period` and a `deadline`, and any valid ones will do. A threshold
that gives `needs` or `approaching_percent`, but neither limit, is refused.

| Field | Value | Default |
|-|-|-|
| `name` | The name that the records use | |
| `threshold.sales`, `threshold.transactions` | `{"more_than": N}` or `{"at_least": N}` | no limit |
| `threshold.needs` | `"either"` or `"both"` of those limits | `"either"` |
| `threshold.approaching_percent` | The share of the limits at which a seller is approaching | 80 |
| `period` | See below | |
| `deadline` | See below | |
| `marketplace_sales` | `"counted"` or `"excluded"` | `"counted"` |
| `excluded_goods` | The exempt goods that the region leaves out of its count | none |
| `refunds` | `"deducted"` or `"ignored"` | `"ignored"` |
| `presence` | Which of `"staff"`, `"stock"` and `"marketplace_stock"` trigger a duty | all three |
| `presence_deadline` | The deadline after a presence begins | the same day |
| `changes` | A list of [changes](#changes) to the test, in any order | none |

| The region measures | `period` |
|-|-|
| The current or previous calendar year | `{"kind": "year_to_date"}` |
| The last 12 months, on any day | `{"kind": "rolling", "months": 12}` |
| Only the previous calendar year | `{"kind": "completed", "months": 12, "tested": "yearly"}` |
| The previous four quarters | `{"kind": "completed", "months": 12, "tested": "quarterly"}` |
| The previous 12 whole months | `{"kind": "completed", "months": 12, "tested": "monthly"}` |

If the region's year doesn't begin in January, add `"first_month": 10`, say, to any but `rolling`.

A duty **arises** on the date of its sale or presence. A `completed` period is only tested on its last
day, so its duty arises then, which can be months after the date in the `Trigger:` line.

A deadline runs from the day the duty arose. It's one of `{"days_after": N}`,
`{"days_after_month_end": N}`, `{"first_of_month": N}` (1 is next month),
`{"first_of_month_after_days": N}` and `"first_of_next_year"`. If both sales and a presence have
triggered a duty, the report has the earlier trigger and the earlier deadline.

### Changes
A region's own fields are its test until its first change. A change has `from`, and any of the
region's fields except `name` and `changes`. Each field that's given is replaced whole, and the rest
carry on from the test before. Two changes can't have the same date. Say that the example's Eastland
starts counting marketplace sales:

```json
"changes": [{"from": "2026-07-01", "marketplace_sales": "counted"}]
```

Its report becomes:

```text
Eastland: required
  Trigger:  marketplace order 1003, parcel 1, on 2026-04-20, under the test from 2026-07-01
  Counted:  66,250.00 in 2 transactions, from 2025-07-02 to 2026-06-30
  Deadline: 2026-07-31
```

Each day is judged by the test in force on it. That test counts its whole period its own way, even
the records from before it began. A `completed` period is only tested if its test is in force on its
last day. A changed test also **looks back** as its first day begins. A duty arises on that day if a
presence that it lists has begun, or if the sales and refunds before that day meet its threshold:

| `period` | The look back measures |
|-|-|
| `rolling` | That day's period |
| `year_to_date` | The region's previous year, or failing that its current one |
| `completed` | The last period that ended before that day |

A look back that deducts refunds takes off all those before the change, even if their sale's period
had ended. If it finds nothing, and a later sale meets a `year_to_date` or `rolling` test, that sale is
the trigger, even if the totals had been as high before the test began.

A duty's deadline runs from the day it arose, by the test then in force. The report has the earliest
duty's trigger, and the earliest deadline of any duty. In JSON and the library, a trigger under a
changed test has `test_from`. If a look back found its sales, `met_on` is the change's date, and
`measured_to` is where the count ends.

A region that isn't required is measured by the test in force on the report's date. If a change is
still to come, a last line gives the next one, which is `next_change` in JSON and the library:

    Change:   a new test begins on 2027-01-01, and it's already met

It's already met if that test's look back would find a duty in the records up to the report's date.

If a `completed` period has met the threshold, and any change is still to come by its last day, its
warning doesn't promise a test. JSON has the two dates, as `pending_test` and `next_change`.

    Warning:  the threshold is met, but the test changes before its period ends on 2026-12-31

### Coming deadlines
A change, or the test of a `completed` period, can bring a required region's deadline forward with no
new record. If a later report will do that, with the same options and only the records up to this
report's date, a last line has the earliest such deadline. In JSON and the library it's
`coming_deadline`.

    Warning:  on the records so far, the deadline will be brought forward to 2026-10-01

### Working days
With `--working-days`, a deadline that falls on a Saturday or a Sunday moves to the Friday before,
whatever the report's date. The example's Northland then has:

    Deadline: 2026-07-31 (moved from Saturday 2026-08-01)

In JSON and the library, `deadline` is the new date, and `moved_from` is the region's own. A deadline
that hasn't moved has no `moved_from`. The duty that sets the deadline is still chosen by the region's
own dates. A coming deadline moves as the later report will move it, but no other date does. Public
holidays count as working days.

**A deadline is never moved to before its trigger.** If a region's first duty arises on a weekend and
is due that same weekend, the deadline stays there, and is marked. That happens if stock arrives on a
Saturday and `presence_deadline` is the default. A `completed` period's duty arises on its last day,
and a look back's on the change's date. If a duty had already arisen by the Friday, the deadline does
move, even to before the event that brought it forward.

    Deadline: 2026-08-01 (a Saturday, not moved)

In JSON and the library, such a deadline has `on_weekend`, which is true. A coming deadline that stays
on a weekend is only marked in the text.

## Limits
- A column that has another heading is ignored. If your refunds have `Sales Channel` in place of
  `channel`, a refund can come off the other channel's sale. The orders file has every column that a
  refund needs, so it's accepted as `--refunds`, and refunds every sale in full.
- If a channel uses an order's name again, that's the same order, even a year later. All marketplaces
  are one channel, so give their orders different names.
- A damaged file goes unnoticed if it's still valid CSV. So does a date that's mistyped as a later
  one, such as 2062 for 2026, whose record then isn't counted until that date.
- A presence has no end, so staff or stock count however briefly they were there.
- `"presence": []` carries on through a change that gives only a threshold. When a region starts to
  tax, list its kinds of presence in the change too.
- Only the next change is announced, and "already met" is only about that change's look back. A
  region can become required on the records so far without those words.
- Under `"first_of_next_year"`, a duty that a look back finds on 1 January is due a year later.
- JSON gives a trigger's goods with their case folded, so `Maß-AB12` comes out as `mass-ab12`.

## The library
It's the folder src/nexus, which reads no files and no clock. Start at `Books` in books.stet, and
use formats.stet to fill it from the text of the files above. The report's types are in report.stet.
Add all the sales before the refunds, since a refund is only matched with the sales added so far. For
[working days](#working-days), call `shop.report(date, working_days: true)`.

To use it from another project, run `stet add DIR/src/nexus tax/books` there, where DIR is this folder.

```stet
import time { Date }
import tax/books { Books }
import tax/books/period { Rolling }
import tax/books/records { Goods, Reference, Sale }
import tax/books/region { Change, Region }
import tax/books/threshold { Threshold }

test "a large order triggers a duty" {
  date = Date { year: 2026, month: 3, day: 10 }
  var shop = Books()
  shop.add_region(Region {
    name: "Eastland",
    threshold: Threshold { sales: :at_least(50_000) },
    period: :rolling(Rolling { months: 12 }),
    deadline: :days_after(60),
    changes: [Change { from: Date { year: 2026, month: 1, day: 1 }, deadline: :days_after(30) }],
  })
  shop.add_sale(Sale {
    order: Reference("1001"),
    parcel: Reference("1"),
    date,
    region: "Eastland",
    channel: :direct,
    goods: Goods("furniture"),
    amount: 61_000,
  })
  expect shop.report(date)[0].standing is :required(registration)
    and registration.deadline == Date { year: 2026, month: 4, day: 9 }
}
```

## What's proved, and what's tested
A rule that's **proved** has been checked by Stet's prover for every possible input. One that's **only
tested** has been tried on examples and on generated shops. `stet prove` checks the proofs, and
`stet test --scripts` runs the tests.

The proofs cover the library, from the records that it's given to the report that it returns. They
rely on what Stet's own library says about dates, lists and maps. These jobs are only tested:
- The command reads your options and every row of your files, fills in the defaults, and refuses
  invalid thresholds.
- It decides which spellings are the same region, order, parcel, goods or amount.
- It prints the report and its warnings, and gives the right message and exit code.
- Valid records get a report at all, unless it needs a date after the year 9999.

That no total is negative or too large to hold is checked each time the program runs.

The rules below have the same numbers as in NOTES.md. Each is proved, apart from the sentences that
say "only tested".

1. **An order counts once.** It's one transaction in a region if any of its sales count there, and
   otherwise none. It counts on the date of the first of those sales.
2. **The trigger is the earliest.** A region is required exactly when your sales or a presence have
   given you a duty there, and the trigger is that of the earliest duty. A sale that's named is the
   first that took its period to the threshold. If it met a changed test on its own date, it's the
   first to do so since the change. Which of one day's events is named is only tested, and so is that
   a look back names the earliest presence.
3. **Excluded sales don't count.** A sale that the region leaves out, for its channel or its goods,
   adds no money and no transaction, and is never the trigger. That the whole report is the same
   without it is only tested.
4. **A refund comes off one sale, once.** It's only accepted if it matches exactly one sale, and it
   goes to that sale alone. A second one with the same date and amount is refused as a repeat, even if
   it's also more than what's left. A sale's refunds never come before it, or add up to more than it.
   Where they're deducted, each comes off its sale's period, from the refund's date on. That a refund
   doesn't undo a duty is only tested.
5. **The headroom is exact.** Selling it on the report's date keeps your totals under the threshold.
   Going past it meets the threshold, on one limit or on both, as the region needs. A region that isn't
   required has headroom, unless its threshold is already met. Really adding those sales, and asking
   for a new report, is only tested.
6. **The deadline is the region's.** Before any move to a working day, it's the very day that the
   region's test gives for a duty that the report names. It's never before your first duty arose, or
   after the deadline of any duty so far. Which event is named when two deadlines tie is only tested.
7. **No record is lost.** The library accepts every valid record, and files a sale or a presence under
   the region that it names. A region is reported from all its own records so far, and no others. A
   record that the library refuses changes nothing, and stops the command's reading.
8. **A test only applies while it's in force.** Exactly one test is in force on each day, and two
   changes with one date are refused. Each duty that the report names arose while its test was in
   force. Your status and headroom depend only on the duties so far and the test in force on the
   report's date. A change never undoes an earlier duty, or postpones its trigger or deadline.
   Comparing the reports with and without a change is only tested.
9. **A change that leaves the test as it was alters nothing.** Your status, triggering event, deadline
   and headroom stay the same. All of this rule is only tested.
10. **You're warned before a deadline comes forward.** No duty that your records so far will give is
    due before the date in the warning, or before your deadline if there's no warning. A warning's date
    is earlier than your deadline, and is the real deadline of a duty from those records. This is
    proved without `--working-days`. Comparing the warning with the later reports themselves is only
    tested, with that option and without it.
11. **Working days only move deadlines.** With them off, no deadline is moved or marked. With them on,
    only the deadline, its remark and a coming deadline can differ. The deadline moves only from a
    weekend to the Friday before, and the report then gives the region's own date too. It stays on a
    weekend only if your first duty arose that same weekend. How a coming deadline moves is only
    tested, and so is that working days are off unless you ask for them.
12. **A weekend deadline is marked.** With working days on, the deadline is marked exactly when it's
    on a Saturday or a Sunday. That the text marks a coming deadline too is only tested.

These are proved as well:
- Each period begins and is tested on the days that are described above and in NOTES.md, and a day's
  refunds come after its sales.
- The `Counted:` totals are those of the period shown. If a sale meets a `year_to_date` or `rolling`
  test on its own date, they stop at that sale, and leave out the rest of its day. In a look back, they
  also take off the refunds that came between the period's end and the change.
- A region begins to be approaching exactly at its percentage.
- The next change is called "already met" exactly when its look back finds a duty in the records so far.

The tests also compare whole reports with a slow model that walks through the calendar a day at a
time. They do that for generated shops with up to three regions, each with up to three changes
(model.tests and shops.tests, in src/nexus). The command's own tests are in src/main.tests and
src/command.
