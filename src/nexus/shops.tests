// Tries busy shops. The records that Stet generates for model.tests seldom share a day or refund a
// sale, so these are drawn to, and are reported on the very dates of their records.
import json
import random { Rng }
import ./books { Books }
import ./formats
import ./model {
  Amendment, Bar, Grace, Land, Limit, Limits, Order, Parcel, Product, Return, Shape, Site, When,
  World,
}
import ./period { Frequency }
import ./records { Channel, PresenceKind, Sale }
import ./region { MarketplaceSales, Refunds }
import ./report { PresenceTrigger, SaleTrigger, Standing, Trigger }
import ./samples { sale }

fn one_of<T: Copy>(edit rng: Rng, choices: [T]) -> T { choices[rng.below(choices.size)] }

fn draw_when(edit rng: Rng) -> When { When { month: rng.between(0, 15), day: rng.between(-3, 1) } }

fn draw_limit(edit rng: Rng) -> Limit {
  Limit { figure: rng.between(0, 6), is_inclusive: rng.chance(0.5) }
}

fn draw_shape(edit rng: Rng) -> Shape {
  (months, first_month) = (rng.between(1, 13), rng.between(1, 12))
  match rng.below(3) {
    0 => :year_to_date(first_month)
    1 => :rolling(months)
    else => :completed(months, one_of(edit rng, Frequency.all), first_month)
  }
}

fn draw_grace(edit rng: Rng) -> Grace {
  days = rng.between(0, 62)
  match rng.below(5) {
    0 => :days_after(days)
    1 => :days_after_month_end(days)
    2 => :first_of_month(rng.between(1, 13))
    3 => :first_of_month_after_days(days)
    else => :first_of_next_year
  }
}

fn sometimes<T: Owned>(is_given: Bool, take value: T) -> T? {
  if is_given { value } else { none }
}

fn draw_amendment(edit rng: Rng, days: [When]) -> Amendment {
  is_given = List.filled_by(8, _ => rng.chance(0.4))
  exempt = rng.sample(Product.all, rng.below(3))
  bar = Bar {
    sales_limit: draw_limit(edit rng),
    transaction_limit: draw_limit(edit rng),
    limits: one_of(edit rng, Limits.all),
    percent: rng.between(1, 100),
  }

  Amendment {
    when: if rng.chance(0.5) { one_of(edit rng, days) } else { draw_when(edit rng) },
    shape: sometimes(is_given[0], draw_shape(edit rng)),
    bar: sometimes(is_given[1], bar),
    grace: sometimes(is_given[2], draw_grace(edit rng)),
    marketplace_sales: sometimes(is_given[3], one_of(edit rng, MarketplaceSales.all)),
    exempt: sometimes(is_given[4], (exempt.get(0), exempt.get(1))),
    refunds: sometimes(is_given[5], one_of(edit rng, Refunds.all)),
    site_kinds: sometimes(is_given[6], rng.sample(PresenceKind.all, rng.below(4))),
    site_grace: sometimes(is_given[7], draw_grace(edit rng)),
  }
}

pub fn draw_world(edit rng: Rng, land: Land) -> World {
  days = List.filled_by(5, _ => draw_when(edit rng))
  parcels = List.filled_by(7, _ => Parcel {
    order: one_of(edit rng, Order.all),
    when: one_of(edit rng, days),
    channel: one_of(edit rng, Channel.all),
    product: one_of(edit rng, Product.all),
    amount: rng.between(0, 6),
  })

  returns = List.filled_by(8, _ => Return {
    parcel: rng.below(parcels.size),
    when: one_of(edit rng, days),
    amount: rng.between(1, 3),
  })

  sites = List.filled_by(rng.below(4), _ => Site {
    kind: one_of(edit rng, PresenceKind.all),
    when: one_of(edit rng, days),
  })

  exempt = rng.sample(Product.all, rng.below(3))
  World {
    land,
    shape: draw_shape(edit rng),
    sales_limit: draw_limit(edit rng),
    transaction_limit: draw_limit(edit rng),
    limits: one_of(edit rng, Limits.all),
    approaching_percent: rng.between(1, 100),
    grace: draw_grace(edit rng),
    marketplace_sales: one_of(edit rng, MarketplaceSales.all),
    exempt: (exempt.get(0), exempt.get(1)),
    refunds: if rng.chance(0.8) { :deducted } else { :ignored },
    site_kinds: rng.sample(PresenceKind.all, rng.below(4)),
    site_grace: draw_grace(edit rng),
    amendments: List.filled_by(max(rng.between(-1, 3), 0), _ => draw_amendment(edit rng, days)),
    parcels,
    returns,
    sites,
    as_of: draw_when(edit rng),
  }
}

pub fn report_days(world: World) -> List<When> {
  var days = Set.of(world.parcels.map(each => each.when) + world.returns.map(each => each.when))
  days.extend(world.amendments.map(each => each.when))
  days.add(world.as_of)
  days.keys()
}

// Fills the books from the bookkeeper's files, in which the regions' rows are mixed together.
fn books_from_files(worlds: [World]) -> Books {
  var orders = "order,parcel,date,region,channel,goods,amount\n"
  var refunds = "order,parcel,date,amount\n", presences = "region,kind,since,label\n"
  for at in 0..worlds[0].parcels.size {
    for world in worlds {
      Sale { order, parcel, date, region: to, channel, goods, amount } = world.sale(at)
      orders.add("{order},{parcel},{date},{to},{channel},{goods},{amount}\n")
    }
  }

  for world in worlds {
    for back in world.valid_returns() {
      sold = world.sale(back.parcel)
      refunds.add("{sold.order},{sold.parcel},{back.when.date()},{back.amount}\n")
    }

    for at in 0..world.sites.size {
      site = world.presence(at)
      presences.add("{site.region},{site.kind},{site.since},{site.label}\n")
    }
  }

  var shop = Books()
  formats.add_regions(edit shop, json.encode(worlds.map(world => world.region())))
  formats.add_orders(edit shop, orders)
  formats.add_refunds(edit shop, refunds)
  formats.add_presences(edit shop, presences)
  shop
}

test "each of a shop's regions gets the model's report, though they share orders" (seed: u64) {
  var rng = random.new(seed)
  worlds = Land.all.map(land => draw_world(edit rng, land))
  shop = books_from_files(worlds)
  for at, world in worlds {
    for as_of in report_days(world) {
      reports = shop.report(as_of.date())
      expect reports.map(each => each.region) == ["north", "south", "east"]
      expect reports[at].standing == World { ..world, as_of }.expected()
      expect shop.report(as_of.date(), working_days: true)[at].standing
        == World { ..world, as_of }.expected_on_working_days()
    }
  }
}

test "all the headroom can be used at once, even on the day of a refund" (seed: u64) {
  var rng = random.new(seed)
  var world = World { ..draw_world(edit rng, :north), sites: [], exempt: (none, none) }
  for edit each in world.amendments { each.exempt = none }
  for as_of in report_days(world) {
    var shop = world.books()
    :approaching(before) | :below(before) = shop.report(as_of.date())[0].standing else continue
    headroom = before.headroom else continue

    // Where there's no limit, or it's been reached, this sells more than any limit here.
    orders = if headroom.transactions is :left(room) { room } else { 10 }
    amount = if headroom.sales is :left(room) { room } else { 100 }
    for order in 0..orders {
      shop.add_sale(sale("new {order}", "{as_of.date()}", if order == 0 { amount } else { 0 }))
    }

    expect shop.report(as_of.date())[0].standing is :approaching(after) | :below(after)
      and after.pending_test is none
      and after.totals.transactions == before.totals.transactions + orders
  }
}

test "refunding every sale doesn't undo a duty that has begun" (seed: u64) {
  var rng = random.new(seed)
  last = When { month: 15, day: 1 }
  world = World { ..draw_world(edit rng, :north), sites: [], returns: [], as_of: last }
  :required(registration) = world.standing() else return
  if registration.trigger.date() == last.date() { return }

  returns = List.filled_by(world.parcels.size, parcel => Return {
    parcel,
    when: last,
    amount: world.parcels[parcel].amount,
  })

  expect without_warning(World { ..world, returns }.standing())
    == without_warning(:required(registration))
}

// Leaves out what's about a duty that hasn't begun.
fn without_warning(take standing: Standing) -> Standing {
  if edit standing is :required(registration) { registration.coming_deadline = none }
  standing
}

// ## Changes

fn without_test_from(trigger: Trigger) -> Trigger {
  match trigger {
    :sale(by) => :sale(SaleTrigger { ..by, test_from: none })
    :presence(by) => :presence(PresenceTrigger { ..by, test_from: none })
  }
}

// Leaves out what only says that there's a change.
fn substance(take standing: Standing) -> Standing {
  match edit standing {
    :required(registration) => {
      registration.trigger = without_test_from(registration.trigger)
      registration.hastened_by = registration.hastened_by.map(later => without_test_from(later))
    }
    :approaching(progress) => progress.next_change = none
    :below(progress) => progress.next_change = none
  }

  standing
}

fn draw_with_or_without_sites(seed: u64) -> World {
  var rng = random.new(seed)
  world = draw_world(edit rng, :north)
  if rng.chance(0.3) { world } else { World { ..world, sites: [] } }
}

test "a change that leaves the test as it was alters nothing, whatever its date" (
  seed: u64,
  other: When,
) {
  world = draw_with_or_without_sites(seed)
  days = report_days(world) + [other]
  for when in days {
    changed = World { ..world, amendments: world.amendments + [Amendment { when }] }
    for as_of in days {
      expect substance(World { ..changed, as_of }.standing())
        == substance(World { ..world, as_of }.standing())
    }
  }
}

test "a change alters nothing before its date, and never undoes or postpones a duty" (seed: u64) {
  world = draw_with_or_without_sites(seed)
  for change in world.valid_amendments() {
    without = World {
      ..world,
      amendments: world.amendments.filter(each => each.when != change.when),
    }

    for as_of in report_days(world).filter(day => day.date() < change.when.date()) {
      before = World { ..without, as_of }.standing()
      expect substance(without_warning(World { ..world, as_of }.standing()))
        == substance(without_warning(before))
      :required(then) = before else continue
      expect World { ..world, as_of: When { month: 15, day: 1 } }.standing() is :required(now)
        and now.trigger == then.trigger
        and now.deadline <= then.deadline
    }
  }
}

test "a duty only arises on a day when the test that's named with it is in force" (seed: u64) {
  world = World { ..draw_with_or_without_sites(seed), as_of: When { month: 15, day: 1 } }
  :required(registration) = world.standing() else return
  change_dates = world.amendments.map(each => each.when.date())
  for trigger in [registration.trigger, registration.hastened_by else registration.trigger] {
    expect trigger.test_from() == change_dates.filter(date => date <= trigger.date()).max()
  }
}

// ## Coming deadlines

test "without later records, a deadline comes forward just as far as I was warned" (seed: u64) {
  var rng = random.new(seed)
  drawn = draw_world(edit rng, :north)

  // A slow first test leaves time for a later duty to overtake it.
  slow = Grace.first_of_month(13)
  world = each(drawn, World { ..drawn, site_grace: slow }, World { ..drawn, grace: slow })
  working_days = each(false, true)
  days = report_days(world)
  for as_of in days {
    :required(shown) = world.books().report(as_of.date(), working_days)[0].standing else continue
    shop = World { ..world, as_of }.books(has_later: false)
    var earliest = shown.deadline
    for later in days.map(day => day.date()) + [period.last_date] {
      if later <= as_of.date() { continue }
      :required(then) = shop.report(later, working_days)[0].standing else panic("a duty lapsed")
      earliest = min(earliest, then.deadline)
    }

    expect shown.coming_deadline == sometimes(earliest < shown.deadline, earliest)
  }
}

// ## Working days

test "on working days, no later record or change postpones a deadline" (seed: u64) {
  var rng = random.new(seed)
  drawn = draw_world(edit rng, :north)
  world = World { ..drawn, site_grace: each(drawn.site_grace, :days_after(0)) }
  shop = world.books()
  var last_shown = period.last_date
  for as_of in report_days(world).map(day => day.date()).sorted() {
    :required(now) = shop.report(as_of, working_days: true)[0].standing else continue
    expect now.trigger.date() <= now.deadline <= last_shown
    last_shown = now.deadline
  }
}
