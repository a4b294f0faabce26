// Helpers that the library's tests share.
import time { Date }
import ./books { Books }
import ./period { YearToDate }
import ./records { Goods, Presence, PresenceKind, Reference, Sale }
import ./region { Region }
import ./report { Registration }
import ./threshold { Amount, Threshold }

pub fn on(text: Str) -> Date { Date.parse(text) else panic("a test has an invalid date") }

// Counts every sale in the calendar year, up to 1,000 or 10 transactions.
pub fn north() -> Region {
  Region {
    name: "North",
    threshold: Threshold { sales: :at_least(1000), transactions: :at_least(10) },
    period: :year_to_date(YearToDate {}),
    deadline: :days_after(30),
  }
}

// A direct sale of books to North.
pub fn sale(order: Str, date: Str, amount: Amount, parcel: Str = "1") -> Sale {
  Sale {
    order: Reference(order),
    parcel: Reference(parcel),
    date: on(date),
    region: "North",
    channel: :direct,
    goods: Goods("books"),
    amount,
  }
}

// Staff or stock in North.
pub fn present(kind: PresenceKind, since: Str) -> Presence {
  Presence { region: "North", kind, since: on(since), label: "the depot" }
}

// Returns what the books report for one region, in which these records make registering required.
pub fn registration_on(
  as_of: Str,
  region: Region,
  sales: [Sale] = [],
  presences: [Presence] = [],
  working_days: Bool = false,
) -> Registration {
  var shop = Books()
  shop.add_region(region)
  for sold in sales { shop.add_sale(sold) }
  for presence in presences { shop.add_presence(presence) }
  :required(registration) =
    shop.report(on(as_of), working_days)[0].standing else panic("registering should be required")
  registration
}
