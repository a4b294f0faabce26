// The library's entry point. Add the regions, then the sales, refunds and presences, and ask for a
// report. Each sale has to be added before its refunds, but the records needn't be in date order.

pub module

import time { Date }
import unicode
import ./ledger { Ledger, Place, SaleKey, matches, sale_at }
import ./outlook { look_ahead }
import ./period { BeyondCalendar, day_of }
import ./records { BookedSale, Goods, Presence, Reference, Refund, RefundProblem, Repayment, Sale }
import ./region { Region, has_one_change_a_day }
import ./report { Report }
import ./sale_index { SaleIndex, index_needs_only_sales, index_takes_sale, indexes_sales }
import ./standing { standing }
import ./weekend { move_deadline }

pub type Books {
  ledgers: List<Ledger> = [],
  ledger_by_region: Map<Text, Size> = Map(),  // by `unicode.name_key`
  index: SaleIndex = SaleIndex {},
}
  claim indexes_regions(@ledger_by_region, @ledgers)
  claim indexes_sales(@index, @ledgers)
  claim every ledger in @ledgers {
    ledger.gross.units == ledger.sales.sum(booked => booked.sale.amount.units)
  }

pub fn Books.new() -> Books {
  claim result.ledgers.is_empty()

  Books {}
}

pub fn Books.add_region(edit self, take region: Region) fails Problem {
  claim if fails { identical(self, old self) }
  claim succeeds
    == (has_one_change_a_day(region) and every ledger in old @ledgers {
      not has_key(ledger.region, unicode.name_key(region.name))
    })

  claim if succeeds {
    @ledgers == old @ledgers + [Ledger { region, sales: [], presences: [], gross: 0 }]
  }

  key = unicode.name_key(region.name)
  if @ledger_by_region.has(key) { fail :repeated_region(region.name) }
  if region.repeated_change() is some(from) { fail :repeated_change(region.name, from) }
  @ledger_by_region[key] = @ledgers.size
  @ledgers.push(Ledger { region })
}

pub fn Books.add_sale(edit self, take sale: Sale) fails Problem {
  claim if fails { identical(self, old self) }

  // A sale is only refused if its region is unknown, it's a repeat, or the total wouldn't fit.
  claim succeeds
    == (has_room_for(old @ledgers, sale, unicode.name_key(sale.region))
      and is_new(old @ledgers, sale))

  // The sale goes to its own region, after those that are there, and nothing else changes.
  claim @ledgers.size == old @ledgers.size
  claim if succeeds {
    every at, was in old @ledgers {
      @ledgers[at]
        == if has_key(was.region, unicode.name_key(sale.region)) {
          Ledger { ..was, sales: was.sales + [BookedSale(sale)], gross: was.gross + sale.amount }
        } else {
          was
        }
    }
  }

  at = @find_ledger(sale.region)

  // A row that's there twice would be counted twice, and a refund couldn't say which it's for.
  key = SaleKey { order: sale.order, parcel: sale.parcel, goods: sale.goods }
  if @index.look_up(@ledgers, key, sale.channel) is not :no_sale {
    fail :repeated_sale(sale.order, sale.parcel, sale.goods)
  }

  gross = @ledgers[at].gross.checked_add(sale.amount) else fail :too_much_money(sale.region)

  place = Place { ledger: at, sale: @ledgers[at].sales.size }
  @index.add(sale, place)
  @ledgers[at].gross = gross
  @ledgers[at].sales.push(BookedSale(sale))
  proof index_takes_sale(old @index, @index, old @ledgers, @ledgers, old sale, place)
}

pub fn Books.add_refund(edit self, refund: Refund) fails Problem {
  claim if fails { identical(self, old self) }
  claim succeeds == any place: Place { can_take(old @ledgers, place, refund) }

  // A repeat is refused as a repeat, whatever else is wrong with it.
  claim every place: Place {
    if is_only_match(old @ledgers, place, refund)
        and is_repeat((old @ledgers)[place.ledger].sales[place.sale], refund) {
      fails :invalid_refund(_, :repeated)
    }
  }

  // The refund goes to the sale that it matches, and nothing else changes.
  claim @ledgers.size == old @ledgers.size
  claim every at, was in old @ledgers {
    now = @ledgers[at]
    now == Ledger { ..was, sales: now.sales } and now.sales.size == was.sales.size
  }

  claim if succeeds {
    every at, ledger in old @ledgers {
      every row, was in ledger.sales {
        now = @ledgers[at].sales[row]
        is_refunded = is_for(old @ledgers, Place { ledger: at, sale: row }, refund)
        paid = Repayment { date: refund.date, amount: refund.amount }
        now.sale == was.sale
          and now.repayments.keys()
            == if is_refunded { was.repayments.keys() + [paid] } else { was.repayments.keys() }
      }
    }
  }

  place = @find_refunded(refund)
  edit booked = @ledgers[place.ledger].sales[place.sale]
  booked.repay(Repayment { date: refund.date, amount: refund.amount }) catch problem {
    fail :invalid_refund(refund.order, problem)
  }

  proof index_needs_only_sales(@index, old @ledgers, @ledgers)
}

pub fn Books.add_presence(edit self, take presence: Presence) fails Problem {
  claim if fails { identical(self, old self) }
  claim succeeds
    == any ledger in old @ledgers { has_key(ledger.region, unicode.name_key(presence.region)) }

  // The presence goes to its own region, and nothing else changes.
  claim @ledgers.size == old @ledgers.size
  claim every at, was in old @ledgers {
    @ledgers[at]
      == if has_key(was.region, unicode.name_key(presence.region)) {
        Ledger { ..was, presences: was.presences + [presence] }
      } else {
        was
      }
  }

  at = @find_ledger(presence.region)
  @ledgers[at].presences.push(presence)
  proof index_needs_only_sales(@index, old @ledgers, @ledgers)
}

// Reports on each region at the end of `as_of`, in the order in which the regions were added.
// Records with a later date are left out. With `working_days`, a Saturday or Sunday deadline moves
// to the Friday before, or is marked if that's before the trigger.
pub fn Books.report(self, as_of: Date, working_days: Bool = false) -> List<Report>
    fails BeyondCalendar {
  // So all that `standing` and `look_ahead` claim is true of each region's report, and of all that
  // region's records.
  claim if succeeds {
    result.size == @ledgers.size and every at, ledger in @ledgers {
      so_far = standing(ledger.region, ledger.sales, ledger.presences, as_of)
      own = look_ahead(so_far, ledger.region, ledger.sales, ledger.presences, as_of)
      result[at].region == ledger.region.name
        and result[at].standing == if working_days { move_deadline(own) } else { own }
    }
  }

  @ledgers.map(ledger => {
    so_far = standing(ledger.region, ledger.sales, ledger.presences, as_of)
    own = look_ahead(so_far, ledger.region, ledger.sales, ledger.presences, as_of)
    Report {
      region: ledger.region.name,
      standing: if working_days { move_deadline(own) } else { own },
    }
  })
}

// A misspelled region is refused, since its sales would otherwise vanish from the report.
fn Books.find_ledger(self, region: Str) -> Size fails Problem {
  @ledger_by_region.get(unicode.name_key(region)) else fail :unknown_region(region)
}

// The sales of one order can differ in region, date and whether they count, so this never guesses.
fn Books.find_refunded(self, refund: Refund) -> Place fails Problem {
  claim if succeeds { is_only_match(@ledgers, result, refund) }
  claim if fails {
    every place: Place { not is_only_match(@ledgers, place, refund) }
  }

  key = SaleKey { order: refund.order, parcel: refund.parcel, goods: refund.goods }
  match @index.look_up(@ledgers, key, refund.channel) {
    :no_sale => fail :no_such_sale(refund.order)
    :one(place) => place
    :several(..) => fail :ambiguous_refund(refund.order)
  }
}

// Why a record was refused. The books are then as they were before.
pub type Problem =
  | repeated_region(Text)
  | repeated_change(region: Text, from: Date)
  | unknown_region(Text)
  | repeated_sale(order: Reference, parcel: Reference, goods: Goods)
  | too_much_money(region: Text)
  | no_such_sale(order: Reference)
  | ambiguous_refund(order: Reference)
  | invalid_refund(order: Reference, RefundProblem)

Problem is Shown {
  fn text(self) -> Text {
    match self {
      :repeated_region(name) => "there are two tests for the region {name}"
      :repeated_change(name, from) => "the region {name} has two changes from {from}"
      :unknown_region(name) => "there's no test for the region {name}"
      :repeated_sale(order, parcel, goods) =>
        "parcel {parcel} of order {order} already has a sale of {goods}"
      :too_much_money(region) => "the sales to {region} are too large to add up"
      :no_such_sale(order) => "no sale matches this refund of order {order}"
      :ambiguous_refund(order) =>
        "several sales of order {order} match this refund, so give its channel, parcel and goods"
      :invalid_refund(order, :repeated) => "this refund of order {order} repeats an earlier one"
      :invalid_refund(order, :before_sale(date)) =>
        "this refund of order {order} is before its sale on {date}"
      :invalid_refund(order, :more_than_remains(amount)) =>
        "this refund of order {order} is more than the {amount} that's left of its sale"
    }
  }
}

// ## The words that the claims use

spec fn has_key(region: Region, key: Str) -> Bool {
  opaque
  unicode.name_key(region.name) returns _ and unicode.name_key(region.name) == key
}

spec fn indexes_regions(index: Map<Text, Size>, ledgers: [Ledger]) -> Bool {
  (every key: Text {
    if index.get(key) is some(at) { at < ledgers.size and has_key(ledgers[at].region, key) }
  })
    and every at, ledger in ledgers {
      every key: Text {
        if has_key(ledger.region, key) { index.get(key) == at }
      }
    }
}

spec fn has_room_for(ledgers: [Ledger], sale: Sale, region_key: Str) -> Bool {
  any ledger in ledgers {
    has_key(ledger.region, region_key) and ledger.gross.units + sale.amount.units <= Int.max_value()
  }
}

spec fn is_new(ledgers: [Ledger], sale: Sale) -> Bool {
  every place: Place {
    if sale_at(ledgers, place) is some(other) {
      (other.channel, other.order, other.parcel, other.goods)
        != (sale.channel, sale.order, sale.parcel, sale.goods)
    }
  }
}

spec fn is_for(ledgers: [Ledger], place: Place, refund: Refund) -> Bool {
  key = SaleKey { order: refund.order, parcel: refund.parcel, goods: refund.goods }
  matches(ledgers, place, key, refund.channel)
}

spec fn is_only_match(ledgers: [Ledger], place: Place, refund: Refund) -> Bool {
  is_for(ledgers, place, refund) and every other: Place {
    if is_for(ledgers, other, refund) { other == place }
  }
}

spec fn is_repeat(booked: BookedSale, refund: Refund) -> Bool {
  any paid in booked.repayments.keys() { paid.date == refund.date and paid.amount == refund.amount }
}

spec fn can_take(ledgers: [Ledger], place: Place, refund: Refund) -> Bool {
  if not is_only_match(ledgers, place, refund) { return false }
  booked = ledgers[place.ledger].sales[place.sale]
  day_of(refund.date) >= day_of(booked.sale.date)
    and refund.amount <= booked.unrefunded
    and not is_repeat(booked, refund)
}
