// Compares the library with a slow model that walks through the calendar a day at a time, and adds
// up each period from the start. The model calls none of the library's rules.
import time { Date }
import ./books { Books }
import ./period { Completed, Frequency, Period, Rolling, YearToDate }
import ./records { Channel, Goods, Presence, PresenceKind, Refund, Sale }
import ./region { MarketplaceSales, Refunds, Region }
import ./report { Standing }
import ./samples { on, sale }
import ./threshold { Needs, Threshold, Totals }

// Dates are near the ends of months, where periods begin and end, and take in a leap day.
type MonthStep = Int where 0 <= it <= 15
type DayStep = Int where -3 <= it <= 1
data When { month: MonthStep, day: DayStep }

// There are few orders and small amounts, so that orders are split and limits are hit exactly.
type Order = a | b | c | d | e
type Small = Int where 0 <= it <= 6
type Length = Int where 1 <= it <= 13

data Parcel { order: Order, when: When, channel: Channel, is_food: Bool, amount: Small }
data Return { parcel: Small, when: When, amount: Small }
data Site { kind: PresenceKind, when: When }

type Shape = year_to_date(time.Month) | rolling(Length) | completed(Length, Frequency, time.Month)

data World {
  shape: Shape,
  sales_limit: Small,
  transaction_limit: Small,
  needs: Needs,
  marketplace_sales: MarketplaceSales,
  excludes_food: Bool,
  refunds: Refunds,
  parcels: List<Parcel>,
  returns: List<Return>,
  site: Site?,
  as_of: When,
}

fn When.date(self) -> Date {
  on("2023-12-01").plus_months(@month)?.plus_days(@day)
    else panic("these years are in the calendar")
}

fn World.period(self) -> Period {
  match @shape {
    :year_to_date(first_month) => :year_to_date(YearToDate { first_month })
    :rolling(months) => :rolling(Rolling { months })
    :completed(months, tested, first_month) =>
      :completed(Completed { months: max(months, tested.months), tested, first_month })
  }
}

fn World.region(self) -> Region {
  Region {
    name: "North",
    threshold: Threshold {
      sales: :more_than(threshold.Money(2 * @sales_limit)),
      transactions: :at_least(@transaction_limit + 1),
      needs: @needs,
    },
    period: @period(),
    deadline: :days_after(30),
    marketplace_sales: @marketplace_sales,
    excluded_goods: if @excludes_food { [Goods("food")] } else { [] },
    refunds: @refunds,
    presence: [:staff],
  }
}

// A parcel is named by its position.
fn World.sale(self, at: Int) -> Sale {
  parcel = @parcels[at]
  Sale {
    order: parcel.order.name,
    parcel: "{at}",
    date: parcel.when.date(),
    region: "North",
    channel: parcel.channel,
    goods: Goods(if parcel.is_food { "food" } else { "books" }),
    amount: threshold.Money(parcel.amount),
  }
}

// The refunds that the books should accept: those of a parcel that's been sold, for what's left.
fn World.valid_returns(self) -> List<Return> {
  var valid = List<Return>()
  for each in @returns {
    parcel = @parcels.get(each.parcel) else continue
    paid = valid.filter(other => other.parcel == each.parcel).sum(other => other.amount)
    if each.when.date() >= parcel.when.date() and paid + each.amount <= parcel.amount {
      valid.push(each)
    }
  }

  valid
}

fn World.is_excluded(self, parcel: Parcel) -> Bool {
  (parcel.is_food and @excludes_food)
    or (parcel.channel == :marketplace and @marketplace_sales == :excluded)
}

fn World.standing(self, has_excluded: Bool = true) -> Standing {
  @books(has_excluded).report(@as_of.date())[0].standing
}

// Leaves out the excluded sales and their refunds unless `has_excluded`.
fn World.books(self, has_excluded: Bool = true) -> Books {
  var books = Books()
  books.add_region(@region())
  for at, parcel in @parcels {
    if has_excluded or not @is_excluded(parcel) { books.add_sale(@sale(at)) }
  }

  for each in @valid_returns() {
    if not has_excluded and @is_excluded(@parcels[each.parcel]) { continue }
    books.add_refund(Refund {
      order: @parcels[each.parcel].order.name,
      parcel: "{each.parcel}",
      date: each.when.date(),
      amount: threshold.Money(each.amount),
    })
  }

  if @site is some(site) {
    books.add_presence(Presence {
      region: "North",
      kind: site.kind,
      since: site.when.date(),
      label: "site",
    })
  }

  books
}

// ## The model

// One step of the region's count: a parcel, or a refund of one as a negative amount.
data Step { parcel: Int, date: Date, sold_on: Date, amount: Int, is_new_order: Bool }

fn World.steps(self) -> List<Step> {
  var steps = List<Step>()
  dates = @parcels.map(each => each.when.date()) + @returns.map(each => each.when.date())
  for date in Set.of(dates).keys().sorted() {
    for at, parcel in @parcels {
      if parcel.when.date() != date or @is_excluded(parcel) { continue }
      is_new_order = steps.all(step => @parcels[step.parcel].order != parcel.order)
      steps.push(Step { parcel: at, date, sold_on: date, amount: parcel.amount, is_new_order })
    }

    for each in @valid_returns() {
      parcel = @parcels[each.parcel]
      if each.when.date() != date or @is_excluded(parcel) or @refunds == :ignored { continue }
      sold_on = parcel.when.date()
      steps.push(Step {
        parcel: each.parcel,
        date,
        sold_on,
        amount: -each.amount,
        is_new_order: false,
      })
    }
  }

  steps
}

fn add_up(steps: [Step], from: Date, to: Date) -> Totals {
  inside = steps.filter(step => step.sold_on >= from and step.date <= to)
  Totals {
    sales: threshold.Money(inside.sum(step => step.amount)),
    transactions: inside.count(step => step.is_new_order),
  }
}

fn World.is_enough(self, sales: threshold.Money, transactions: Int, percent: Int = 100) -> Bool {
  limit = threshold.Money(2 * @sales_limit)
  by_sales = if percent == 100 {
    sales > limit
  } else {
    sales > 0 and sales * 100 >= limit * percent
  }

  by_count = transactions * 100 >= (@transaction_limit + 1) * percent
  if @needs == :both { by_sales and by_count } else { by_sales or by_count }
}

fn next_day(date: Date) -> Date { date.plus_days(1) else panic("this year is in the calendar") }

fn months_before(date: Date, months: Int) -> Date {
  date.plus_months(-months) else panic("this year is in the calendar")
}

fn ends_a_period(completed: Completed, date: Date) -> Bool {
  next = next_day(date)
  next.day == 1 and (next.month + 12 - completed.first_month) % completed.tested.months == 0
}

fn World.period_start(self, date: Date) -> Date {
  match @period() {
    :year_to_date(year) => {
      var start = date.with_day(1)
      while start.month != year.first_month { start = months_before(start, 1) }
      start
    }
    :rolling(rolling) => next_day(months_before(date, rolling.months))
    :completed(completed) => {
      var end = date
      while not ends_a_period(completed, end) { end = next_day(end) }
      months_before(next_day(end), completed.months)
    }
  }
}

fn World.expected(self) -> Text {
  steps = @steps()
  as_of = @as_of.date()
  for date in on("2023-11-01").through(as_of) {
    if @site is some(site) and site.kind == :staff and site.when.date() == date {
      return "staff on {date}, due {date}"
    }

    if @period() is :completed(completed) and not ends_a_period(completed, date) { continue }
    from = @period_start(date)
    for at, step in steps {
      if step.date > date { break }
      so_far = add_up(steps[..at + 1], from, date)
      seen = if @shape is :completed(..) { add_up(steps, from, date) } else { so_far }
      if @is_enough(so_far.sales, so_far.transactions)
          and @is_enough(seen.sales, seen.transactions) {
        due = date.plus_days(30) else panic("this year is in the calendar")
        hastened = @site is some(site) and site.kind == :staff and site.when.date() <= as_of
        deadline = if hastened and @site is some(site) { min(due, site.when.date()) } else { due }
        return "parcel {step.parcel}, {seen} from {from} to {date}, due {deadline}"
      }
    }
  }

  from = @period_start(as_of)
  totals = add_up(steps, from, as_of)
  word = if @is_enough(totals.sales, totals.transactions, 80) { "approaching" } else { "below" }
  "{word}, {totals} from {from}"
}

fn describe(standing: Standing) -> Text {
  match standing {
    :required(registration) => match registration.trigger {
      :presence(presence) => "{presence.kind} on {presence.since}, due {registration.deadline}"
      :sale(by) => "parcel {by.sale.parcel}, {by.totals} from {by.measured_from} to {by.met_on}, "
        + "due {registration.deadline}"
    }
    :approaching(progress) => "approaching, {progress.totals} from {progress.measured_from}"
    :below(progress) => "below, {progress.totals} from {progress.measured_from}"
  }
}

test "the library agrees with the model" (world: World) {
  expect describe(world.standing()) == world.expected()
}

test "the report is the same without the sales that the region excludes" (world: World) {
  expect world.standing() == world.standing(has_excluded: false)
}

test "later records never change a trigger that has been reported" (world: World, later: When) {
  if later.date() < world.as_of.date() { return }
  :required(then) = world.standing() else return
  expect World { ..world, as_of: later }.standing() is :required(now)
    and now.trigger == then.trigger
    and now.deadline <= then.deadline
}

test "selling the headroom on the report's date doesn't meet the threshold" (world: World) {
  :approaching(progress) | :below(progress) = world.standing() else return
  :left(room) = progress.headroom.sales else return
  if progress.pending_test is not none or progress.headroom.transactions == :left(0) { return }

  var books = world.books()
  books.add_sale(sale("new", "{world.as_of.date()}", room))
  expect books.report(world.as_of.date())[0].standing is :approaching(after) | :below(after)
    and after.pending_test is none
}
