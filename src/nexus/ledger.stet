// The records that the books hold for each region, and what it means for a key to match a sale
// there.
import ./records { BookedSale, Channel, Goods, Presence, Reference, Sale }
import ./region { Region }
import ./threshold { Money }

// One region's records. Every total in its report is at most `gross`, so none can overflow.
internal data Ledger {
  region: Region,
  sales: List<BookedSale> = [],
  presences: List<Presence> = [],
  gross: Money = 0,
}

// Where a sale is: its ledger's position in the books, and its own in that ledger.
internal data Place { ledger: Size, sale: Size }

// What a refund may say of its sale, apart from the channel.
internal data SaleKey { order: Reference, parcel: Reference?, goods: Goods? }

internal spec fn sale_at(ledgers: [Ledger], place: Place) -> Sale? {
  ledger = try ledgers.get(place.ledger)
  ledger.sales.get(place.sale)?.sale
}

internal spec fn matches(ledgers: [Ledger], place: Place, key: SaleKey, channel: Channel?) -> Bool {
  sale_at(ledgers, place) is some(sale)
    and describes(key, sale)
    and (if channel is some(given) { sale.channel == given })
}

internal spec fn describes(key: SaleKey, sale: Sale) -> Bool {
  sale.order == key.order
    and (if key.parcel is some(parcel) { sale.parcel == parcel })
    and (if key.goods is some(goods) { sale.goods == goods })
}
