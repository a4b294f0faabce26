// Turns a region's sales into the events that it counts, in the order in which they happened.
import time { Date }
import ./period { Day, day_of }
import ./records { BookedSale, Channel, Reference, Repayment, Sale }
import ./region { Exclusions, Region, excludes }
import ./threshold { Amount }

// A `transaction` is the first sale of an order, and a `further_sale` is any other sale in it.
internal type EventKind = transaction | further_sale | refund

// `date` is the sale's own, unless this is a refund of it.
internal data Event { kind: EventKind, sale: read Sale, date: Date, amount: Amount }
  where date == sale.date or (kind == :refund and day_of(date) > day_of(sale.date))

// Only a refund has to look at its sale, which is slow to reach if the rows aren't in date order.
internal fn Event.sold_on(self) -> Day {
  claim result == day_of(@sale.date)

  if @kind == :refund { day_of(@sale.date) } else { day_of(@date) }
}

// Each channel numbers its own orders, so a name alone doesn't say which order it is.
data Order { channel: Channel, name: read Reference }

spec fn is_part_of(sale: Sale, order: Order) -> Bool {
  sale.channel == order.channel and sale.order == order.name
}

internal spec fn is_in_order(events: [Event]) -> Bool {
  every later in 0..events.size {
    every earlier in 0..later { day_of(events[earlier].date) <= day_of(events[later].date) }
  }
}

// Within a day, no sale comes after a refund.
internal spec fn has_refunds_last(events: [Event]) -> Bool {
  every later in 0..events.size {
    every earlier in 0..later {
      if events[earlier].kind == :refund and events[later].kind != :refund {
        day_of(events[earlier].date) < day_of(events[later].date)
      }
    }
  }
}

// No sale of an order comes before its transaction.
spec fn has_transactions_first(events: [Event]) -> Bool {
  every at, event in events {
    order = Order { channel: event.sale.channel, name: event.sale.order }
    if event.kind == :transaction { sales_of(events[..at], order) == 0 }
  }
}

// Whether the event is this sale or one of its refunds, with that record's own date and amount.
spec fn is_event_of(event: Event, booked: BookedSale) -> Bool {
  event.sale == booked.sale
    and if event.kind == :refund {
      any paid in booked.repayments.keys() {
        event.date == paid.date and event.amount == paid.amount
      }
    } else {
      event.date == booked.sale.date and event.amount == booked.sale.amount
    }
}

// The sales, less their refunds, in a period that begins on `first_day`.
internal spec fn cents_since(events: [Event], first_day: Day) -> Int {
  events.sum(event => if day_of(event.sale.date) >= first_day { signed_cents(event) } else { 0 })
}

// What the refunds of one date take off a period that begins on `first_day`.
internal spec fn cents_refunded_on(events: [Event], first_day: Day, date: Date) -> Int {
  events.sum(
    event => if event.kind == :refund
        and event.date == date
        and day_of(event.sale.date) >= first_day {
      event.amount.units
    } else {
      0
    }
  )
}

// Whether a total can only fall as days drop out of its period.
internal spec fn falls_as_days_leave(events: [Event]) -> Bool {
  every earlier: Day {
    every later: Day {
      if earlier <= later { cents_since(events, later) <= cents_since(events, earlier) }
    }
  }
}

// That holds of the first `count` events too, if no later sale is on a day that drops out.
internal proof fn falls_early_on(events: [Event], count: Int, earlier: Day, later: Day) {
  require falls_as_days_leave(events), 0 <= count <= events.size, earlier <= later
  require every event in events[count..] { event.kind == :refund or day_of(event.date) >= later }
  claim cents_since(events[..count], later) <= cents_since(events[..count], earlier)

  prove cents_since(events[count..], later) >= cents_since(events[count..], earlier)
}

internal spec fn signed_cents(event: Event) -> Int {
  if event.kind == :refund { -event.amount.units } else { event.amount.units }
}

// What one sale adds to a region's total for the days from `first_day` to `as_of`.
internal spec fn counted_cents(
  region: Region,
  booked: BookedSale,
  first_day: Day,
  as_of: Date,
) -> Int {
  // A refund never takes off more than its sale put on.
  claim 0 <= result <= booked.sale.amount.units

  if not is_counted(region, booked.sale, as_of) or day_of(booked.sale.date) < first_day { return 0 }
  booked.sale.amount.units - match region.refunds {
    :deducted => repaid_cents(booked.repayments.keys(), as_of)
    :ignored => 0
  }
}

spec fn repaid_cents(repayments: [Repayment], as_of: Date) -> Int {
  repayments.sum(paid => if day_of(paid.date) <= day_of(as_of) { paid.amount.units } else { 0 })
}

spec fn transactions_of(events: [Event], order: Order) -> Int {
  events.count(event => event.kind == :transaction and is_part_of(event.sale, order))
}

spec fn sales_of(events: [Event], order: Order) -> Int {
  events.count(event => event.kind != :refund and is_part_of(event.sale, order))
}

spec fn counted_sales_of(region: Region, sales: [BookedSale], order: Order, as_of: Date) -> Int {
  sales.count(booked => is_part_of(booked.sale, order) and is_counted(region, booked.sale, as_of))
}

spec fn times_sold(events: [Event], sale: Sale) -> Int {
  events.count(event => event.kind != :refund and event.sale == sale)
}

spec fn times_counted(region: Region, sales: [BookedSale], sale: Sale, as_of: Date) -> Int {
  sales.count(booked => booked.sale == sale and is_counted(region, booked.sale, as_of))
}

// What the region takes off on `date`, for this sale, from a period that begins on `first_day`.
spec fn deducted_cents(
  region: Region,
  booked: BookedSale,
  first_day: Day,
  date: Date,
  as_of: Date,
) -> Int {
  if region.refunds == :ignored or not is_counted(region, booked.sale, as_of) { return 0 }
  cents_repaid_on(booked, first_day, date, as_of)
}

spec fn cents_repaid_on(booked: BookedSale, first_day: Day, date: Date, as_of: Date) -> Int {
  if day_of(booked.sale.date) < first_day or day_of(date) > day_of(as_of) { return 0 }
  cents_paid_on(booked.repayments.keys(), date)
}

spec fn cents_paid_on(repayments: [Repayment], date: Date) -> Int {
  repayments.sum(paid => if paid.date == date { paid.amount.units } else { 0 })
}

spec fn is_counted(region: Region, sale: Sale, as_of: Date) -> Bool {
  not excludes(region, sale) and day_of(sale.date) <= day_of(as_of)
}

// Lists the events up to the end of `as_of`. A day's sales keep their order, and come before its
// refunds.
internal fn timeline(region: Region, sales: [BookedSale], as_of: Date) -> List<Event> {
  claim is_in_order(result), has_refunds_last(result), has_transactions_first(result)
  claim every event in result {
    any booked in sales { is_event_of(event, booked) }
  }

  claim every event in result {
    not excludes(region, event.sale) and day_of(event.date) <= day_of(as_of)
  }

  claim every first_day: Day {
    cents_since(result, first_day)
      == sales.sum(booked => counted_cents(region, booked, first_day, as_of))
  }

  claim falls_as_days_leave(result)

  // No sale is left out or repeated, even a free one, and each refund comes off on its own date.
  claim every sale: Sale {
    times_sold(result, sale) == times_counted(region, sales, sale, as_of)
  }

  claim every first_day: Day {
    every date: Date {
      cents_refunded_on(result, first_day, date)
        == sales.sum(booked => deducted_cents(region, booked, first_day, date, as_of))
    }
  }

  // An order is one transaction however many parcels it has, or none if nothing in it counts.
  claim every order: Order {
    transactions_of(result, order) == min(counted_sales_of(region, sales, order, as_of), 1)
  }

  excluded = Exclusions(region)
  var events = List<Event>()
  for at, booked in sales {
    invariant every event in events {
      any each in sales { is_event_of(event, each) }
    }

    // Only what the test counts gets in, and transactions are picked after the sort.
    invariant every event in events {
      event.kind != :transaction
        and not excludes(region, event.sale)
        and day_of(event.date) <= day_of(as_of)
    }

    invariant every first_day: Day {
      cents_since(events, first_day)
        == sales[..at].sum(each => counted_cents(region, each, first_day, as_of))
    }

    invariant every order: Order {
      sales_of(events, order) == counted_sales_of(region, sales[..at], order, as_of)
    }

    invariant every sale: Sale {
      times_sold(events, sale) == times_counted(region, sales[..at], sale, as_of)
    }

    invariant every first_day: Day {
      every date: Date {
        cents_refunded_on(events, first_day, date)
          == sales[..at].sum(each => deducted_cents(region, each, first_day, date, as_of))
      }
    }

    if excluded.has(booked.sale) or day_of(booked.sale.date) > day_of(as_of) { continue }
    events.push(Event {
      kind: :further_sale,
      sale: booked.sale,
      date: booked.sale.date,
      amount: booked.sale.amount,
    })

    if region.refunds == :deducted { push_refunds(edit events, booked, as_of) }
  }

  events.sort_by_int(event => 2 * day_of(event.date) + if event.kind == :refund { 1 } else { 0 })
  with_transactions(events)
}

fn push_refunds(edit events: List<Event>, booked: BookedSale, as_of: Date) {
  from booked
  spec start = old events.size

  claim events.size >= start and events == old events + events[start..]
  claim every event in events[start..] {
    event.kind == :refund and is_event_of(event, booked) and day_of(event.date) <= day_of(as_of)
  }

  claim every first_day: Day {
    cents_since(events[start..], first_day)
      == if day_of(booked.sale.date) >= first_day {
        -repaid_cents(booked.repayments.keys(), as_of)
      } else {
        0
      }
  }

  claim every first_day: Day {
    every date: Date {
      cents_refunded_on(events[start..], first_day, date)
        == cents_repaid_on(booked, first_day, date, as_of)
    }
  }

  for at in 0..booked.repayments.size {
    invariant events.size >= start and events == old events + events[start..]

    // The prover can find this one by itself, but only after a long search.
    invariant every first_day: Day {
      repaid = repaid_cents(booked.repayments.keys()[..at], as_of)
      cents_since(events[start..], first_day)
        == if day_of(booked.sale.date) >= first_day { -repaid } else { 0 }
    }

    invariant every first_day: Day {
      every date: Date {
        is_deducted = day_of(booked.sale.date) >= first_day and day_of(date) <= day_of(as_of)
        cents_refunded_on(events[start..], first_day, date)
          == if is_deducted { cents_paid_on(booked.repayments.keys()[..at], date) } else { 0 }
      }
    }

    paid = booked.repayments.key_at(at)
    if day_of(paid.date) > day_of(as_of) { continue }
    events.push(Event { kind: :refund, sale: booked.sale, date: paid.date, amount: paid.amount })
  }
}

spec fn is_same_record(a: Event, b: Event) -> Bool {
  a.sale == b.sale
    and a.date == b.date
    and a.amount == b.amount
    and (a.kind == :refund) == (b.kind == :refund)
}

// Makes the first sale of each order its transaction.
fn with_transactions(take events: List<Event>) -> List<Event> {
  proved require every event in events { event.kind != :transaction }
  claim result.size == events.size, has_transactions_first(result)
  claim every at, event in result { is_same_record(event, events[at]) }

  claim every first_day: Day {
    cents_since(result, first_day) == cents_since(events, first_day)
  }

  claim every order: Order {
    transactions_of(result, order) == min(sales_of(events, order), 1)
  }

  claim every sale: Sale { times_sold(result, sale) == times_sold(events, sale) }
  claim every first_day: Day {
    every date: Date {
      cents_refunded_on(result, first_day, date) == cents_refunded_on(events, first_day, date)
    }
  }

  spec given = events
  var orders = Set<Order>()
  orders.reserve(events.size)
  for at in 0..events.size {
    // The prover can find these two by itself, but only after a long search.
    invariant events.size == given.size and has_transactions_first(events[..at])
    invariant every done, each in events { is_same_record(each, given[done]) }
    invariant every later in at..events.size { events[later].kind != :transaction }
    invariant every first_day: Day {
      cents_since(events, first_day) == cents_since(given, first_day)
    }

    invariant every order: Order { orders.has(order) == (sales_of(events[..at], order) > 0) }
    invariant every order: Order { sales_of(events, order) == sales_of(given, order) }
    invariant every order: Order {
      transactions_of(events[..at], order) == min(sales_of(events[..at], order), 1)
    }

    invariant every sale: Sale { times_sold(events, sale) == times_sold(given, sale) }
    invariant every first_day: Day {
      every date: Date {
        cents_refunded_on(events, first_day, date) == cents_refunded_on(given, first_day, date)
      }
    }

    edit event = events[at]
    if event.kind != :refund
        and orders.put(Order { channel: event.sale.channel, name: event.sale.order }) {
      event.kind = :transaction
    }
  }

  events
}

// How many of the events are dated before `day`, if they're in order.
internal spec fn dated_before(events: [Event], day: Day) -> Int {
  opaque

  claim 0 <= result <= events.size
  claim if is_in_order(events) {
    every at, event in events { (at < result) == (day_of(event.date) < day) }
  }

  events.find_where(event => day_of(event.date) >= day) else events.size
}

internal fn count_before(events: [Event], day: Day) -> Size {
  proved require is_in_order(events)
  claim result == dated_before(events, day)

  events.partition_point(event => day_of(event.date) < day)
}
