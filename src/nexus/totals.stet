// Adds up a region's events over a measuring period.
import ./period { Day, Period, day_of, periods_move_forward, start_day }
import ./threshold { Money, Totals }
import ./timeline { Event, cents_since, is_in_order, signed_cents }

// The transactions in a period that begins on `first_day`.
internal spec fn transactions_since(events: [Event], first_day: Day) -> Int {
  events.count(event => day_of(event.sale.date) >= first_day and event.kind == :transaction)
}

internal spec fn is_total_of(totals: Totals, events: [Event], first_day: Day) -> Bool {
  totals.sales.units == cents_since(events, first_day)
    and totals.transactions == transactions_since(events, first_day)
}

// These two are for a period that has ended. Its sales' later refunds still come off it.
internal spec fn cents_between(events: [Event], first_day: Day, last_day: Day) -> Int {
  events.sum(event => if first_day <= day_of(event.sale.date) <= last_day {
    signed_cents(event)
  } else {
    0
  })
}

internal spec fn transactions_between(events: [Event], first_day: Day, last_day: Day) -> Int {
  events.count(
    event => first_day <= day_of(event.sale.date) <= last_day and event.kind == :transaction
  )
}

// Unlike Totals, this may be negative, as what a refund adds is.
internal data Tally { sales: Money = 0, transactions: Int = 0 }

internal fn Tally.add(edit self, event: Event) {
  if event.kind == :refund { @sales -= event.amount } else { @sales += event.amount }
  if event.kind == :transaction { @transactions += 1 }
}

// A refund follows its sale and leaves the period with it, so a period's total is never negative.
internal fn Tally.totals(self) -> Totals { Totals { sales: @sales, transactions: @transactions } }

internal fn totals_since(events: [Event], first_day: Day) -> Totals {
  claim is_total_of(result, events, first_day)

  var tally = Tally {}
  for event in events {
    if event.sold_on() >= first_day { tally.add(event) }
  }

  tally.totals()
}

internal fn totals_between(events: [Event], first_day: Day, last_day: Day) -> Totals {
  claim result.sales.units == cents_between(events, first_day, last_day)
  claim result.transactions == transactions_between(events, first_day, last_day)

  var tally = Tally {}
  for event in events {
    if first_day <= event.sold_on() <= last_day { tally.add(event) }
  }

  tally.totals()
}

// Returns the totals just after each event, for the period that was being measured then.
internal fn running_totals(events: [Event], period: Period) -> List<Totals> {
  proved require is_in_order(events)
  claim result.size == events.size
  claim every at, totals in result {
    is_total_of(totals, events[..at + 1], start_day(period, events[at].date))
  }

  var running = List<Totals>()
  first = events.first() else return running
  var window = Window { first_day: period.first_day(first.date) }
  for at, event in events {
    invariant running.size == at and window.events == events[..at]
    invariant window.first_day == start_day(period, events[max(at - 1, 0)].date)
    invariant every done, totals in running {
      is_total_of(totals, events[..done + 1], start_day(period, events[done].date))
    }

    proof periods_move_forward(period, events[max(at - 1, 0)].date, event.date)
    window.move_to(period.first_day(event.date))
    window.add(event)
    prove events[..at + 1] == events[..at] + [event]
    running.push(window.tally.totals())
  }

  running
}

// The tally of a period whose start moves forward. `by_day` has what the sales of each day still
// come to, so that a day can be taken out without reading its events again.
type Window {
  first_day: Day,
  tally: Tally = Tally {},
  by_day: Map<Day, Tally> = Map(),
  events: ProofOnly<List<Event>> = proof_only([]),
}
  claim is_tally_since(@tally, @events, @first_day)
  claim every day: Day {
    is_tally_of_day(@by_day.get(day) else Tally {}, @events, day)
  }

spec fn is_tally_since(tally: Tally, events: [Event], first_day: Day) -> Bool {
  tally.sales.units == cents_since(events, first_day)
    and tally.transactions == transactions_since(events, first_day)
}

spec fn is_tally_of_day(tally: Tally, events: [Event], day: Day) -> Bool {
  tally.sales.units == cents_since(events, day) - cents_since(events, day + 1)
    and tally.transactions == transactions_since(events, day) - transactions_since(events, day + 1)
}

fn Window.add(edit self, event: Event) {
  claim @events == old @events + [event] and @first_day == old @first_day

  sold_on = event.sold_on()
  @by_day.get_or_insert(sold_on, Tally {}).add(event)
  if sold_on >= @first_day { @tally.add(event) }
  @events = proof_only(@events + [event])
}

fn Window.move_to(edit self, first_day: Day) {
  proved require @first_day <= first_day
  claim @events == old @events and @first_day == first_day

  while @first_day < first_day {
    if @by_day.get(@first_day) is some(dropped) {
      @tally.sales -= dropped.sales
      @tally.transactions -= dropped.transactions
    }

    @first_day += 1
  }
}
