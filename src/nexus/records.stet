// What the bookkeeper supplies about the shop: its sales, its refunds and where it has a presence.

pub module

import csv { Csv }
import time { Date }
import unicode
import ./period { day_of }
import ./threshold { Amount }

pub type Name = Text where not it.is_blank(), "can't be blank"

// Drops the spaces and invisible marks that come along when a name is pasted into a spreadsheet.
internal fn trim_unseen(text: Str) -> Str {
  unicode.trim_where(text, char => char.is_space() or unicode.is_default_ignorable(char))
}

internal fn looks_empty(text: Str) -> Bool { trim_unseen(text).is_empty() }

// The name of an order or a parcel. Its case counts, but not what's unseen around it, or how its
// accents were typed.
pub type Reference { name: Name }

// For a name that may be blank, use `Reference.read`.
pub fn Reference.new(name: Str) -> Reference {
  require not trim_unseen(name).is_empty()

  Reference { name: unicode.nfc(trim_unseen(name)) }
}

pub Reference is Equal

pub Reference is Shown {
  fn text(self) -> Text { @name }
}

pub Reference is FromText {
  misfit = "can't be blank"
  fn read(text: Str) -> Reference? {
    if looks_empty(text) { none } else { Reference(text) }
  }
}

// A kind of goods, such as clothing. Two that differ only in case are equal.
pub type Goods { key: Text }

pub fn Goods.new(name: Str) -> Goods { Goods { key: unicode.name_key(trim_unseen(name)) } }

pub Goods is Equal

pub Goods is Shown {
  fn text(self) -> Text { @key }
}

pub Goods is FromText {
  misfit = "can't be blank"
  fn read(text: Str) -> Goods? {
    if looks_empty(text) { none } else { Goods(text) }
  }
}

pub type Channel = direct | marketplace

// The goods of one kind in one parcel of an order. `region` is where the parcel was sent. An order
// is known by `channel` and `order` together, since each channel numbers its own.
pub data Sale {
  order: Reference,
  parcel: Reference,
  date: Date,
  region: Name,
  channel: Channel,
  goods: Goods,
  amount: Amount,
}

// `channel`, `parcel` and `goods` are only needed to tell apart the sales that share an `order`.
pub data Refund {
  order: Reference,
  channel: Channel? = none,
  parcel: Reference? = none,
  goods: Goods? = none,
  date: Date,
  amount: Amount,
}

// `marketplace_stock` is the seller's goods in a marketplace's warehouse.
pub type PresenceKind = staff | stock | marketplace_stock

// `label` is for the report, and says who or what it is.
pub data Presence { region: Name, kind: PresenceKind, since: Date, label: Name }

pub Sale is Csv
pub Refund is Csv
pub Presence is Csv

pub data Repayment { date: Date, amount: Amount }

// A sale, and what has been paid back on it.
pub type BookedSale {
  pub readonly sale: Sale,
  pub readonly repayments: Set<Repayment>,
  pub readonly unrefunded: Amount,
}
  // Since `unrefunded` can't be negative, a sale's refunds never come to more than the sale.
  claim @repayments.keys().sum(repayment => repayment.amount) + @unrefunded == @sale.amount
  claim every repayment in @repayments.keys() { day_of(repayment.date) >= day_of(@sale.date) }

  // No refund is there twice.
  claim every at, repayment in @repayments.keys() {
    every earlier in @repayments.keys()[..at] {
      earlier.date != repayment.date or earlier.amount != repayment.amount
    }
  }

pub type RefundProblem = repeated | before_sale(Date) | more_than_remains(Amount)

pub fn BookedSale.new(take sale: Sale) -> BookedSale {
  claim result.sale == sale and result.repayments.is_empty()

  BookedSale { unrefunded: sale.amount, sale, repayments: Set() }
}

pub fn BookedSale.repay(edit self, repayment: Repayment) fails RefundProblem {
  spec paid = (old @repayments).keys()

  claim succeeds
    == (not paid.has(repayment)
      and day_of(repayment.date) >= day_of(@sale.date)
      and repayment.amount <= old @unrefunded)
  claim if paid.has(repayment) { fails :repeated }
  claim @repayments.keys() == if succeeds { paid + [repayment] } else { paid }
  claim @sale == old @sale

  if @repayments.has(repayment) { fail :repeated }
  if day_of(repayment.date) < day_of(@sale.date) { fail :before_sale(@sale.date) }
  if repayment.amount > @unrefunded { fail :more_than_remains(@unrefunded) }
  @repayments.add(repayment)
  @unrefunded -= repayment.amount
}
