// Compares the library with a slow model that walks through the calendar a day at a time, and adds
// up each period from the start. The model calls none of the library's rules.
import time { Date }
import ./books { Books }
import ./deadline { Deadline }
import ./period { Completed, Frequency, Period, Rolling, YearToDate, last_date }
import ./progress { NextChange, Progress }
import ./records { Channel, Goods, Presence, PresenceKind, Reference, Refund, Sale }
import ./region { Change, MarketplaceSales, Refunds, Region }
import ./report { PresenceTrigger, Registration, SaleTrigger, Standing, Trigger }
import ./samples { on, sale }
import ./threshold { Headroom, Money, Percent, Threshold, Totals }

// Dates are near the ends of months, where periods begin and end, and take in a leap day.
pub type MonthStep = Int where 0 <= it <= 15
pub type DayStep = Int where -3 <= it <= 1
pub data When { month: MonthStep, day: DayStep }

// There are few orders and small amounts, so that orders are split and limits are hit exactly.
pub type Order = a | b | c | d | e
pub type Small = Int where 0 <= it <= 6
pub type Length = Int where 1 <= it <= 13
pub type Days = Int where 0 <= it <= 62
pub type Product = books | food | seeds

pub data Parcel { order: Order, when: When, channel: Channel, product: Product, amount: Small }
pub data Return { parcel: Small, when: When, amount: Small }
pub data Site { kind: PresenceKind, when: When }

pub type Shape =
  | year_to_date(time.Month)
  | rolling(Length)
  | completed(Length, Frequency, time.Month)

pub type Grace =
  | days_after(Days)
  | days_after_month_end(Days)
  | first_of_month(Length)
  | first_of_month_after_days(Days)
  | first_of_next_year

pub data Limit { figure: Small, is_inclusive: Bool }
pub type Limits = either | both | sales_only | transactions_only

pub type Land = north | south | east

pub data Bar { sales_limit: Limit, transaction_limit: Limit, limits: Limits, percent: Percent }

// A change to the region's test.
pub data Amendment {
  when: When,
  shape: Shape? = none,
  bar: Bar? = none,
  grace: Grace? = none,
  marketplace_sales: MarketplaceSales? = none,
  exempt: (Product?, Product?)? = none,
  refunds: Refunds? = none,
  site_kinds: List<PresenceKind>? = none,
  site_grace: Grace? = none,
}

// One region, and the shop's records for it.
pub data World {
  land: Land,
  shape: Shape,
  sales_limit: Limit,
  transaction_limit: Limit,
  limits: Limits,
  approaching_percent: Percent,
  grace: Grace,
  marketplace_sales: MarketplaceSales,
  exempt: (Product?, Product?),
  refunds: Refunds,
  site_kinds: List<PresenceKind>,
  site_grace: Grace,
  amendments: List<Amendment>,
  parcels: List<Parcel>,
  returns: List<Return>,
  sites: List<Site>,
  as_of: When,
}

pub fn When.date(self) -> Date {
  on("2023-12-01").plus_months(@month)?.plus_days(@day)
    else panic("these years are in the calendar")
}

fn World.period(self) -> Period {
  match @shape {
    :year_to_date(first_month) => :year_to_date(YearToDate { first_month })
    :rolling(months) => :rolling(Rolling { months })
    :completed(months, tested, first_month) =>
      :completed(Completed { months: max(months, tested.months), tested, first_month })
  }
}

fn Grace.deadline(self) -> Deadline {
  match self {
    :days_after(days) => :days_after(days)
    :days_after_month_end(days) => :days_after_month_end(days)
    :first_of_month(months) => :first_of_month(months)
    :first_of_month_after_days(days) => :first_of_month_after_days(days)
    :first_of_next_year => :first_of_next_year
  }
}

// A region can't have a limit of "at least 0".
fn Limit.count(self) -> Int {
  if @is_inclusive { @figure + 1 } else { @figure }
}

fn Limit.money(self) -> Money { Money(2 * @count()) }

fn World.threshold(self) -> Threshold {
  (money, count) = (@sales_limit.money(), @transaction_limit.count())
  Threshold {
    sales: match @limits {
      :transactions_only => none
      _ if @sales_limit.is_inclusive => :at_least(money)
      else => :more_than(money)
    },
    transactions: match @limits {
      :sales_only => none
      _ if @transaction_limit.is_inclusive => :at_least(count)
      else => :more_than(count)
    },
    needs: if @limits == :both { :both } else { :either },
    approaching_percent: @approaching_percent,
  }
}

// The amendments that the books should accept, which is one for each date.
pub fn World.valid_amendments(self) -> List<Amendment> {
  var dates = Set<When>()
  @amendments.filter(each => dates.put(each.when))
}

fn World.amended(self, by: Amendment) -> World {
  World {
    ..self,
    shape: by.shape else @shape,
    sales_limit: by.bar?.sales_limit else @sales_limit,
    transaction_limit: by.bar?.transaction_limit else @transaction_limit,
    limits: by.bar?.limits else @limits,
    approaching_percent: by.bar?.percent else @approaching_percent,
    grace: by.grace else @grace,
    marketplace_sales: by.marketplace_sales else @marketplace_sales,
    exempt: by.exempt else @exempt,
    refunds: by.refunds else @refunds,
    site_kinds: by.site_kinds else @site_kinds,
    site_grace: by.site_grace else @site_grace,
  }
}

// The same world, with the test that's in force on this date.
pub fn World.in_force_on(self, date: Date) -> World {
  var world = copy self
  for each in @valid_amendments().sorted_by(other => other.when.date()) {
    if each.when.date() <= date { world = world.amended(each) }
  }

  world
}

fn World.excluded_goods(self) -> List<Goods> {
  [@exempt.0, @exempt.1].filter_map(product => Goods((try product).name))
}

fn World.change(self, by: Amendment) -> Change {
  after = @amended(by)
  Change {
    from: by.when.date(),
    threshold: by.bar.map(_ => after.threshold()),
    period: by.shape.map(_ => after.period()),
    deadline: by.grace?.deadline(),
    marketplace_sales: by.marketplace_sales,
    excluded_goods: by.exempt.map(_ => after.excluded_goods()),
    refunds: by.refunds,
    presence: by.site_kinds,
    presence_deadline: by.site_grace?.deadline(),
  }
}

pub fn World.region(self) -> Region {
  Region {
    name: @land.name,
    threshold: @threshold(),
    period: @period(),
    deadline: @grace.deadline(),
    marketplace_sales: @marketplace_sales,
    excluded_goods: @excluded_goods(),
    refunds: @refunds,
    presence: @site_kinds,
    presence_deadline: @site_grace.deadline(),
    changes: @valid_amendments().map(each => @change(each)),
  }
}

// A site is named by its position.
pub fn World.presence(self, at: Int) -> Presence {
  Presence {
    region: @land.name,
    kind: @sites[at].kind,
    since: @sites[at].when.date(),
    label: "{at}",
  }
}

// A parcel is named by its region and its position.
pub fn World.sale(self, at: Int) -> Sale {
  parcel = @parcels[at]
  Sale {
    order: Reference(parcel.order.name),
    parcel: Reference("{@land}{at}"),
    date: parcel.when.date(),
    region: @land.name,
    channel: parcel.channel,
    goods: Goods(parcel.product.name),
    amount: Money(parcel.amount),
  }
}

pub fn World.refund(self, back: Return) -> Refund {
  sold = @sale(back.parcel)
  Refund {
    order: sold.order,
    parcel: sold.parcel,
    date: back.when.date(),
    amount: Money(back.amount),
  }
}

// The refunds that the books should accept: those of a parcel that's been sold, for what's left,
// that don't repeat an earlier one.
pub fn World.valid_returns(self) -> List<Return> {
  var valid = List<Return>()
  for each in @returns {
    parcel = @parcels.get(each.parcel) else continue
    if valid.has(each) { continue }
    paid = valid.filter(other => other.parcel == each.parcel).sum(other => other.amount)
    if each.when.date() >= parcel.when.date() and paid + each.amount <= parcel.amount {
      valid.push(each)
    }
  }

  valid
}

fn World.is_excluded(self, parcel: Parcel) -> Bool {
  @exempt.0 == parcel.product
    or @exempt.1 == parcel.product
    or (parcel.channel == :marketplace and @marketplace_sales == :excluded)
}

fn World.is_always_excluded(self, parcel: Parcel) -> Bool {
  @is_excluded(parcel)
    and @amendments.all(each => @in_force_on(each.when.date()).is_excluded(parcel))
}

pub fn World.standing(self, has_excluded: Bool = true) -> Standing {
  @books(has_excluded).report(@as_of.date())[0].standing
}

// Unless `has_excluded`, this leaves out the sales that every test excludes, and their refunds.
// Unless `has_later`, it leaves out the records that are dated after the report.
pub fn World.books(self, has_excluded: Bool = true, has_later: Bool = true) -> Books {
  last = if has_later { last_date } else { @as_of.date() }
  is_kept = @parcels.map(parcel => has_excluded or not @is_always_excluded(parcel))
  var books = Books()
  books.add_region(@region())
  for at, parcel in @parcels {
    if is_kept[at] and parcel.when.date() <= last { books.add_sale(@sale(at)) }
  }

  for back in @valid_returns() {
    if is_kept[back.parcel] and back.when.date() <= last { books.add_refund(@refund(back)) }
  }

  for at, site in @sites {
    if site.when.date() <= last { books.add_presence(@presence(at)) }
  }

  books
}

// ## The model

// One step of the region's count: a parcel, or a refund of one as a negative amount.
data Step { parcel: Int, date: Date, sold_on: Date, amount: Int, is_new_order: Bool }

fn World.steps(self) -> List<Step> {
  var steps = List<Step>()
  dates = @parcels.map(each => each.when.date()) + @returns.map(each => each.when.date())
  for date in Set.of(dates).keys().sorted() {
    for at, parcel in @parcels {
      if parcel.when.date() != date or @is_excluded(parcel) { continue }
      is_new_order = steps.all(step => {
        earlier = @parcels[step.parcel]
        earlier.channel != parcel.channel or earlier.order != parcel.order
      })

      steps.push(Step { parcel: at, date, sold_on: date, amount: parcel.amount, is_new_order })
    }

    for each in @valid_returns() {
      parcel = @parcels[each.parcel]
      if each.when.date() != date or @is_excluded(parcel) or @refunds == :ignored { continue }
      sold_on = parcel.when.date()
      steps.push(Step {
        parcel: each.parcel,
        date,
        sold_on,
        amount: -each.amount,
        is_new_order: false,
      })
    }
  }

  steps
}

fn add_up(steps: [Step], from: Date, to: Date) -> Totals {
  inside = steps.filter(step => step.sold_on >= from and step.date <= to)
  Totals {
    sales: Money(inside.sum(step => step.amount)),
    transactions: inside.count(step => step.is_new_order),
  }
}

fn World.combine(self, by_sales: Bool, by_count: Bool) -> Bool {
  match @limits {
    :either => by_sales or by_count
    :both => by_sales and by_count
    :sales_only => by_sales
    :transactions_only => by_count
  }
}

fn Limit.is_met_by_sales(self, sales: Money) -> Bool {
  sales > @money() or (@is_inclusive and sales == @money())
}

fn Limit.is_met_by_count(self, count: Int) -> Bool {
  count > @count() or (@is_inclusive and count == @count())
}

fn World.is_enough(self, totals: Totals) -> Bool {
  @combine(
    @sales_limit.is_met_by_sales(totals.sales),
    @transaction_limit.is_met_by_count(totals.transactions),
  )
}

fn World.is_close(self, totals: Totals) -> Bool {
  Totals { sales, transactions } = totals
  @combine(
    sales > 0 and sales * 100 >= @sales_limit.money() * @approaching_percent,
    transactions > 0 and transactions * 100 >= @transaction_limit.count() * @approaching_percent,
  )
}

// Adds a cent or an order at a time, and stops when the next would meet the limit.
fn World.headroom(self, totals: Totals) -> Headroom {
  var money: Money = -0.01, count = -1
  while not @sales_limit.is_met_by_sales(totals.sales + money + 0.01) { money += 0.01 }
  while not @transaction_limit.is_met_by_count(totals.transactions + count + 1) { count += 1 }
  Headroom {
    sales: match @limits {
      :transactions_only => :no_limit
      else => if money < 0 { :reached } else { :left(money) }
    },
    transactions: match @limits {
      :sales_only => :no_limit
      else => if count < 0 { :reached } else { :left(count) }
    },
  }
}

fn next_day(date: Date) -> Date { date.plus_days(1) else panic("this year is in the calendar") }

fn day_before(date: Date) -> Date {
  date.plus_days(-1) else panic("this year is in the calendar")
}

fn days_later(date: Date, days: Int) -> Date {
  var later = date
  for _ in 0..days { later = next_day(later) }
  later
}

fn first_date_from(date: Date, is_wanted: fn(Date) -> Bool) -> Date {
  var found = date
  while not is_wanted(found) { found = next_day(found) }
  found
}

fn Grace.end(self, start: Date) -> Date {
  match self {
    :days_after(days) => days_later(start, days)
    :days_after_month_end(days) =>
      days_later(first_date_from(start, date => next_day(date).day == 1), days)
    :first_of_month(months) => {
      var end = start
      for _ in 0..months { end = first_date_from(next_day(end), date => date.day == 1) }
      end
    }
    :first_of_month_after_days(days) =>
      first_date_from(days_later(start, days), date => date.day == 1)
    :first_of_next_year => first_date_from(start, date => date.year > start.year)
  }
}

fn months_before(date: Date, months: Int) -> Date {
  date.plus_months(-months) else panic("this year is in the calendar")
}

fn ends_a_period(completed: Completed, date: Date) -> Bool {
  next = next_day(date)
  next.day == 1 and (next.month + 12 - completed.first_month) % completed.tested.months == 0
}

fn World.period_start(self, date: Date) -> Date {
  match @period() {
    :year_to_date(year) => {
      var start = date.with_day(1)
      while start.month != year.first_month { start = months_before(start, 1) }
      start
    }
    :rolling(rolling) => next_day(months_before(date, rolling.months))
    :completed(completed) => {
      var end = date
      while not ends_a_period(completed, end) { end = next_day(end) }
      months_before(next_day(end), completed.months)
    }
  }
}

// Returns the trigger if the region tests the sales on this date, and they satisfy it.
fn World.sale_trigger(self, steps: [Step], date: Date) -> SaleTrigger? {
  if @period() is :completed(completed) and not ends_a_period(completed, date) { return none }
  from = @period_start(date)
  for at, step in steps {
    if step.date > date { break }
    if step.date < date and @shape is not :completed(..) { continue }
    so_far = add_up(steps[..at + 1], from, date)
    seen = if @shape is :completed(..) { add_up(steps, from, date) } else { so_far }
    if @is_enough(so_far) and @is_enough(seen) {
      return SaleTrigger {
        sale: @sale(step.parcel),
        measured_from: from,
        met_on: date,
        totals: seen,
      }
    }
  }

  none
}

// The first and last dates of the periods that a test looks back at, if it begins on `date`.
fn World.periods_before(self, date: Date) -> List<(Date, Date)> {
  start = @period_start(date)
  match @period() {
    :year_to_date(_) => [(months_before(start, 12), day_before(start)), (start, day_before(date))]
    :rolling(_) => [(start, day_before(date))]
    :completed(completed) => {
      var end = day_before(date)
      while not ends_a_period(completed, end) { end = day_before(end) }
      [(@period_start(end), end)]
    }
  }
}

fn World.look_back(self, steps: [Step], date: Date) -> SaleTrigger? {
  for (from, to) in @periods_before(date) {
    inside = steps.filter(step => from <= step.sold_on <= to and step.date < date)
    totals = add_up(inside, from, date)
    if not @is_enough(totals) { continue }
    for at, step in inside {
      if @is_enough(add_up(inside[..at + 1], from, date)) {
        return SaleTrigger {
          sale: @sale(step.parcel),
          measured_from: from,
          measured_to: to,
          met_on: date,
          totals,
          test_from: date,
        }
      }
    }
  }

  none
}

fn World.steps_so_far(self) -> List<Step> { @steps().filter(step => step.date <= @as_of.date()) }

// Those of a kind that the test lists.
fn World.presences_so_far(self) -> List<Presence> {
  List
    .filled_by(@sites.size, at => @presence(at))
    .filter(each => @site_kinds.has(each.kind) and each.since <= @as_of.date())
}

data Duty { trigger: Trigger, due: Date }

// Lists the duties that arise on each day up to `last`, in the order in which they do. Only the
// records up to the report's date are used.
fn World.duties(self, last: Date) -> List<Duty> {
  var duties = List<Duty>(), test_from: Date? = none
  var world = copy self, steps = @steps_so_far(), presences = @presences_so_far()
  change_dates = @amendments.map(each => each.when.date())
  for date in on("2023-11-01").through(last) {
    is_first_day = change_dates.has(date)
    if is_first_day {
      test_from = date
      world = @in_force_on(date)
      steps = world.steps_so_far()
      presences = world.presences_so_far().sorted_by(each => each.since)
    }

    for presence in presences {
      if presence.since == date or (is_first_day and presence.since < date) {
        trigger = Trigger.presence(PresenceTrigger(presence, test_from))
        duties.push(Duty { trigger, due: world.site_grace.end(date) })
      }
    }

    if is_first_day and world.look_back(steps, date) is some(by) {
      duties.push(Duty { trigger: :sale(by), due: world.grace.end(date) })
    }

    if world.sale_trigger(steps, date) is some(by) {
      duties.push(Duty {
        trigger: :sale(SaleTrigger { ..by, test_from }),
        due: world.grace.end(date),
      })
    }
  }

  duties
}

fn World.next_change(self) -> NextChange? {
  as_of = @as_of.date()
  from = try @amendments.map(each => each.when.date()).filter(date => date > as_of).min()
  next = @in_force_on(from)
  already_met =
    not next.presences_so_far().is_empty() or next.look_back(next.steps_so_far(), from) is not none
  NextChange { from, already_met }
}

pub fn World.expected(self) -> Standing {
  duties = @duties(@as_of.date())
  if duties.find_min_by(duty => duty.due) is some(soonest) {
    // A duty that arises after the deadline can't be due before it.
    sooner = @duties(duties[soonest].due).filter(duty => duty.due < duties[soonest].due)
    return :required(Registration {
      trigger: duties[0].trigger,
      deadline: duties[soonest].due,
      hastened_by: if soonest > 0 { duties[soonest].trigger } else { none },
      coming_deadline: sooner.map(duty => duty.due).min(),
    })
  }

  @in_force_on(@as_of.date()).progress(@next_change())
}

pub fn World.expected_on_working_days(self) -> Standing {
  standing = @expected()
  :required(own) = standing else return standing
  last = last_chance(own.trigger, own.deadline)
  coming = last_chance(own.trigger, own.coming_deadline else own.deadline)
  :required(Registration {
    ..own,
    deadline: last,
    on_weekend: not is_working_day(last),
    moved_from: if last < own.deadline { own.deadline } else { none },
    coming_deadline: if coming < last { coming } else { none },
  })
}

// Walks from the trigger to the deadline, and keeps the last working day, if there is one.
fn last_chance(trigger: Trigger, due: Date) -> Date {
  trigger.date().through(due).last_where(is_working_day) else due
}

fn is_working_day(date: Date) -> Bool {
  monday = on("2023-10-30")
  time.days_between(monday, date) % 7 < 5
}

fn World.progress(self, next_change: NextChange?) -> Standing {
  steps = @steps()
  as_of = @as_of.date()
  from = @period_start(as_of)
  totals = add_up(steps, from, as_of)
  (tested_on, before_next_sale) = match @period() {
    :completed(completed) => (first_date_from(as_of, date => ends_a_period(completed, date)), steps)
    else => (as_of, steps.filter(step => step.amount >= 0 or step.date < as_of))
  }

  progress = Progress {
    measured_from: from,
    totals,
    headroom: if @is_enough(totals) {
      none
    } else {
      @headroom(add_up(before_next_sale, from, as_of))
    },
    pending_test: if @is_enough(totals) { tested_on } else { none },
    next_change,
  }

  if @is_close(totals) { :approaching(progress) } else { :below(progress) }
}

// ## The tests

// A site usually triggers a duty, which would hide what the sales do, and most regions never
// change.
fn World.variations(self) -> List<World> {
  [self, World { ..self, amendments: [] }].flat_map(each => [each, World { ..each, sites: [] }])
}

test "the library agrees with the model" (drawn: World) {
  for world in drawn.variations() { expect world.standing() == world.expected() }
}

test "the report is the same without the sales that the region excludes" (drawn: World) {
  for world in drawn.variations() {
    expect world.standing() == world.standing(has_excluded: false)
  }
}

test "later records never change a trigger that has been reported" (drawn: World, later: When) {
  if later.date() < drawn.as_of.date() { return }
  for world in drawn.variations() {
    :required(then) = world.standing() else continue
    expect World { ..world, as_of: later }.standing() is :required(now)
      and now.trigger == then.trigger
      and now.deadline <= then.deadline
  }
}

test "selling the headroom on the report's date doesn't meet the threshold" (drawn: World) {
  world = World { ..drawn, sites: [], amendments: each(drawn.amendments, []) }
  :approaching(progress) | :below(progress) = world.standing() else return
  headroom = progress.headroom else return
  :left(room) = headroom.sales else return
  if headroom.transactions == :left(0) { return }

  var books = world.books()
  books.add_sale(Sale { ..sale("new", "{world.as_of.date()}", room), region: world.land.name })
  expect books.report(world.as_of.date())[0].standing is :approaching(after) | :below(after)
    and after.pending_test is none
}
