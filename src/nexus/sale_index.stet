// Finds the sale that a refund names, or that a new sale would repeat, without a search.
import ./ledger { Ledger, Place, SaleKey, describes, matches, sale_at }
import ./records { Channel, Goods, Reference, Sale }

// Many orders have only one sale, so the first sale with each order's name is kept under just that
// name. Each later one is kept under all four of its keys.
internal data SaleIndex {
  first: Map<Reference, Place> = Map(),
  later: Map<LaterKey, Matches> = Map(),
}

// The place of the order's first sale stands for its name, which takes more room.
data LaterKey { first: Place, parcel: Reference?, goods: Goods? }

// The sales that a key matches in each channel.
data Matches { direct: Found = :no_sale, marketplace: Found = :no_sale }

// `several` names two of them, for the proofs alone.
internal type Found = no_sale | one(Place) | several(ProofOnly<Place>, ProofOnly<Place>)

// With no channel, this looks in both.
internal fn SaleIndex.look_up(self, ledgers: [Ledger], key: SaleKey, channel: Channel?) -> Found {
  proved require indexes_sales(self, ledgers)
  claim identical(result, listed(self, ledgers, key, channel))

  place = @first.get(key.order) else return :no_sale
  first = ledgers[place.ledger].sales[place.sale].sale
  is_match = (channel is none or channel == first.channel)
    and (key.parcel is none or key.parcel == first.parcel)
    and (key.goods is none or key.goods == first.goods)
  later = indexed(@later, LaterKey { first: place, parcel: key.parcel, goods: key.goods }, channel)
  if is_match { Found.one(place).plus(later) } else { later }
}

fn indexed(index: Map<LaterKey, Matches>, key: LaterKey, channel: Channel?) -> Found {
  found = index.get(key) else return :no_sale
  match channel {
    some(:direct) => found.direct
    some(:marketplace) => found.marketplace
    none => found.direct.plus(found.marketplace)
  }
}

// Adds a sale that's about to go to `place`.
internal fn SaleIndex.add(edit self, sale: Sale, place: Place) {
  claim is_added(old self, self, sale, place)

  first = copy @first.get_or_insert(sale.order, place)
  if first != place { add_later(edit @later, first, sale, place) }
}

// Keeps a sale that isn't its order's first under its four keys.
fn add_later(edit index: Map<LaterKey, Matches>, first: Place, sale: Sale, place: Place) {
  claim is_added_later(old index, index, first, sale, place)

  Sale { channel, parcel, goods, .. } = sale
  index.get_or_insert(LaterKey { first, parcel, goods }, Matches {}).add(channel, place)
  index.get_or_insert(LaterKey { first, parcel, goods: none }, Matches {}).add(channel, place)
  index.get_or_insert(LaterKey { first, parcel: none, goods }, Matches {}).add(channel, place)
  index.get_or_insert(LaterKey { first, parcel: none, goods: none }, Matches {}).add(channel, place)
}

fn Matches.add(edit self, channel: Channel, place: Place) {
  match channel {
    :direct => @direct = @direct.plus(:one(place))
    :marketplace => @marketplace = @marketplace.plus(:one(place))
  }
}

fn Found.plus(self, other: Found) -> Found {
  match (self, other) {
    (:one(a), :one(b)) => :several(proof_only(a), proof_only(b))
    (:no_sale, _) | (_, :several(..)) => other
    else => self
  }
}

// ## What the proofs say of the index

// Whether `found` is what a search of all the sales would find.
spec fn is_found(found: Found, ledgers: [Ledger], key: SaleKey, channel: Channel) -> Bool {
  match found {
    :no_sale => every place: Place { not matches(ledgers, place, key, channel) }
    :one(only) => matches(ledgers, only, key, channel) and every place: Place {
      if matches(ledgers, place, key, channel) { place == only }
    }
    :several(a, b) =>
      a != b and matches(ledgers, a, key, channel) and matches(ledgers, b, key, channel)
  }
}

// Whether the index lists, for every key, what a search would find.
internal spec fn indexes_sales(index: SaleIndex, ledgers: [Ledger]) -> Bool {
  opaque
  (every name: Reference {
    if index.first.get(name) is some(place) {
      sale_at(ledgers, place) is some(sale) and sale.order == name
    }
  })
    and (every key: LaterKey {
      if index.later.has(key) { sale_at(ledgers, key.first) is not none }
    })
    and every key: SaleKey {
      every channel: Channel {
        is_found(listed(index, ledgers, key, channel), ledgers, key, channel)
      }
    }
}

// What the index says of a key. Unlike `look_up`, this has an answer even for a broken index.
spec fn listed(index: SaleIndex, ledgers: [Ledger], key: SaleKey, channel: Channel?) -> Found {
  first = index.first.get(key.order) else return :no_sale
  later = indexed(index.later, LaterKey { first, parcel: key.parcel, goods: key.goods }, channel)
  if matches(ledgers, first, key, channel) { Found.one(first).plus(later) } else { later }
}

// A refund or a presence changes a ledger, but not its sales.
internal proof fn index_needs_only_sales(index: SaleIndex, before: [Ledger], after: [Ledger]) {
  require indexes_sales(index, before)
  require every place: Place { sale_at(after, place) == sale_at(before, place) }
  claim indexes_sales(index, after)

  prove every key: SaleKey {
    every channel: Channel {
      identical(listed(index, after, key, channel), listed(index, before, key, channel))
    }
  }
}

// Whether `now` is `was` with the sale under each of its four keys, and no other change.
spec fn is_added_later(
  was: Map<LaterKey, Matches>,
  now: Map<LaterKey, Matches>,
  first: Place,
  sale: Sale,
  place: Place,
) -> Bool {
  (every key: LaterKey {
    is_key_of_sale = key.first == first
      and describes(SaleKey { order: sale.order, parcel: key.parcel, goods: key.goods }, sale)
    every each: Channel {
      found = indexed(was, key, each)
      identical(
        indexed(now, key, each),
        if is_key_of_sale and each == sale.channel { found.plus(:one(place)) } else { found },
      )
    }
  })
    and every key: LaterKey {
      if now.has(key) { was.has(key) or key.first == first }
    }
}

// Whether `now` is `was` with the sale as its order's first, or else as a later one.
spec fn is_added(was: SaleIndex, now: SaleIndex, sale: Sale, place: Place) -> Bool {
  first = was.first.get(sale.order) else place
  (every name: Reference {
    now.first.get(name) == if name == sale.order { some(first) } else { was.first.get(name) }
  })
    and if first == place {
      identical(now.later, was.later)
    } else {
      is_added_later(was.later, now.later, first, sale, place)
    }
}

// Whether `now` is `was` with one more sale, at `place`.
spec fn is_grown(was: Found, now: Found, place: Place) -> Bool {
  match was {
    :no_sale => now is :one(only) and only == place
    :one(only) => now is :several(a, b) and a == only and b == place
    :several(x, y) => now is :several(a, b) and ((a == x and b == y) or (a == y and b == place))
  }
}

// The index is right again once it and the ledgers have both gained the sale.
internal proof fn index_takes_sale(
  old_index: SaleIndex,
  index: SaleIndex,
  old_ledgers: [Ledger],
  ledgers: [Ledger],
  sale: Sale,
  place: Place,
) {
  require indexes_sales(old_index, old_ledgers), is_added(old_index, index, sale, place)
  require sale_at(old_ledgers, place) is none
  require every other: Place {
    sale_at(ledgers, other) == if other == place { some(sale) } else { sale_at(old_ledgers, other) }
  }

  claim indexes_sales(index, ledgers)

  // A key that doesn't match the new sale lists what it did before.
  prove every key: SaleKey {
    every channel: Channel {
      was = listed(old_index, old_ledgers, key, channel)
      now = listed(index, ledgers, key, channel)
      if not (describes(key, sale) and channel == sale.channel) { identical(now, was) }
    }
  }

  // If it's the first with its order's name, a key that matches it lists it alone.
  prove every key: SaleKey {
    was = listed(old_index, old_ledgers, key, sale.channel)
    now = listed(index, ledgers, key, sale.channel)
    if describes(key, sale) and (old_index.first.get(sale.order) else place) == place {
      was is :no_sale and now is :one(only) and only == place
    }
  }

  // First or not, such a key listed the right sales before, and now has this one too.
  prove every key: SaleKey {
    was = listed(old_index, old_ledgers, key, sale.channel)
    now = listed(index, ledgers, key, sale.channel)
    if describes(key, sale) {
      is_found(was, old_ledgers, key, sale.channel) and is_grown(was, now, place)
    }
  }

  // So it still lists what a search would find.
  prove every key: SaleKey {
    if describes(key, sale) {
      is_found(listed(index, ledgers, key, sale.channel), ledgers, key, sale.channel)
    }
  }
}
