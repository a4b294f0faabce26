// Helpers that the library's tests share.
import time { Date }
import ./period { YearToDate }
import ./records { Goods, Reference, Sale }
import ./region { Region }
import ./threshold { Amount, Threshold }

pub fn on(text: Str) -> Date { Date.parse(text) else panic("a test has an invalid date") }

// Counts every sale in the calendar year, up to 1,000 or 10 transactions.
pub fn north() -> Region {
  Region {
    name: "North",
    threshold: Threshold { sales: :at_least(1000), transactions: :at_least(10) },
    period: :year_to_date(YearToDate {}),
    deadline: :days_after(30),
  }
}

// A direct sale of books to North.
pub fn sale(order: Str, date: Str, amount: Amount, parcel: Str = "1") -> Sale {
  Sale {
    order: Reference(order),
    parcel: Reference(parcel),
    date: on(date),
    region: "North",
    channel: :direct,
    goods: Goods("books"),
    amount,
  }
}
