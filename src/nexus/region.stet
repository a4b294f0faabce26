// A region's test for when a seller has to register.

pub module

import json { Json }
import ./deadline { Deadline }
import ./period { Period }
import ./records { Goods, Name, PresenceKind, Sale }
import ./threshold { Threshold }

pub type MarketplaceSales = counted | excluded
pub type Refunds = deducted | ignored

// A field has a default only if that can't make a duty come later than it should.
pub data Region {
  name: Name,
  threshold: Threshold,
  period: Period,
  deadline: Deadline,
  marketplace_sales: MarketplaceSales = :counted,
  excluded_goods: List<Goods> = [],  // exempt goods that the region leaves out of its count
  refunds: Refunds = :ignored,
  presence: List<PresenceKind> = [:staff, :stock, :marketplace_stock],  // the kinds that trigger
  presence_deadline: Deadline = :days_after(0),
}

pub Region is Json

// Claims say this and not `counts`, so that they don't move with a slip there.
pub spec fn excludes(region: Region, sale: Sale) -> Bool {
  (sale.channel == :marketplace and region.marketplace_sales == :excluded)
    or any goods in region.excluded_goods { goods == sale.goods }
}

pub fn Region.counts(self, sale: Sale) -> Bool {
  claim result == not excludes(self, sale)

  if sale.channel == :marketplace and @marketplace_sales == :excluded { return false }
  not @excluded_goods.has(sale.goods)
}
