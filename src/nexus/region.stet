// A region's test for when a seller has to register.

pub module

import json { Json }
import time { Date }
import ./deadline { Deadline }
import ./period { Period }
import ./records { Goods, Name, PresenceKind, Sale }
import ./threshold { Threshold }

pub type MarketplaceSales = counted | excluded
pub type Refunds = deducted | ignored

// The fields from `threshold` to `presence_deadline` are the region's test until its first change.
// A field has a default only if that can't make a duty come later than it should.
pub data Region {
  name: Name,
  threshold: Threshold,
  period: Period,
  deadline: Deadline,
  marketplace_sales: MarketplaceSales = :counted,
  excluded_goods: List<Goods> = [],  // exempt goods that the region leaves out of its count
  refunds: Refunds = :ignored,
  presence: List<PresenceKind> = [:staff, :stock, :marketplace_stock],  // the kinds that trigger
  presence_deadline: Deadline = :days_after(0),
  changes: List<Change> = [],  // in any order
}

// From the day `from`, each field that's given replaces the region's, and the others carry on.
pub data Change {
  from: Date,
  threshold: Threshold? = none,
  period: Period? = none,
  deadline: Deadline? = none,
  marketplace_sales: MarketplaceSales? = none,
  excluded_goods: List<Goods>? = none,
  refunds: Refunds? = none,
  presence: List<PresenceKind>? = none,
  presence_deadline: Deadline? = none,
}

pub Region is Json

// A null is refused, since it may be meant to drop a rule, which would then carry on unnoticed.
pub Change is Json { null_is_none = false }

// Claims say this and not `is_left_out`, so that they don't move with a slip there.
pub spec fn excludes(region: Region, sale: Sale) -> Bool {
  (sale.channel == :marketplace and region.marketplace_sales == :excluded)
    or any goods in region.excluded_goods { goods == sale.goods }
}

// The rule itself. `is_exempt` is how the caller looks for goods in `excluded_goods`.
fn is_left_out(
  sale: Sale,
  marketplace_sales: MarketplaceSales,
  is_exempt: fn(Goods) -> Bool,
) -> Bool {
  (sale.channel == :marketplace and marketplace_sales == :excluded) or is_exempt(sale.goods)
}

// For a caller with one sale to ask about. A report uses `Exclusions`, which needs no search.
pub fn Region.counts(self, sale: Sale) -> Bool {
  claim result == not excludes(self, sale)

  not is_left_out(sale, @marketplace_sales, goods => @excluded_goods.has(goods))
}

// The sales that a test leaves out, in a form that's quick to ask however many goods it lists.
internal type Exclusions { marketplace_sales: MarketplaceSales, goods: Set<Goods> }

internal fn Exclusions.new(region: Region) -> Exclusions {
  claim every sale: Sale { result.has(sale) == excludes(region, sale) }

  Exclusions { marketplace_sales: region.marketplace_sales, goods: Set.of(region.excluded_goods) }
}

internal fn Exclusions.has(self, sale: Sale) -> Bool {
  is_left_out(sale, @marketplace_sales, goods => @goods.has(goods))
}

pub spec fn has_one_change_a_day(region: Region) -> Bool {
  every at, change in region.changes {
    every earlier in region.changes[..at] { earlier.from != change.from }
  }
}

// Returns a date that two of the changes have, if there is one.
internal fn Region.repeated_change(self) -> Date? {
  claim (result is none) == has_one_change_a_day(self)

  var dates = Set<Date>()
  for change in @changes {
    if not dates.put(change.from) { return change.from }
  }

  none
}
