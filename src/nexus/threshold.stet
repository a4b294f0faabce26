// A region's threshold: how much a seller may sell there, in money and in transactions.

pub module

import json { Json }

// Money is in the currency of the region that it belongs to. Nothing is converted.
pub type Money = Decimal(2)
pub type Amount = Money where it >= 0, "can't be negative"
pub type PositiveAmount = Money where it > 0, "must be more than 0"
pub type Count = Int where it >= 0, "can't be negative"
pub type PositiveCount = Int where it > 0, "must be more than 0"
pub type Percent = Int where 1 <= it <= 100

// Regions differ on whether a total of exactly the limit meets it.
pub type SalesLimit = more_than(Amount) | at_least(PositiveAmount)
pub type TransactionLimit = more_than(Count) | at_least(PositiveCount)

// Whether reaching one limit is enough.
pub type Needs = either | both

// A threshold with no limits is never met, as in a region with no sales tax.
pub data Threshold {
  sales: SalesLimit? = none,
  transactions: TransactionLimit? = none,
  needs: Needs = :either,
  approaching_percent: Percent = 80,
}
  where needs == :either or (sales is not none and transactions is not none),
    "needs both limits, so give both"

// A threshold as a file has it, which shows what was left out. A limit may also be null.
pub data WrittenThreshold {
  sales: SalesLimit?? = none,
  transactions: TransactionLimit?? = none,
  needs: Needs? = none,
  approaching_percent: Percent? = none,
}
  // A change replaces a threshold whole, so one that only meant to adjust it would drop its limits.
  where sales is some(some(_))
      or transactions is some(some(_))
      or (needs is none and approaching_percent is none),
    "gives approaching_percent or needs, but no limit"

pub WrittenThreshold is Json { null_is_none = false }

pub Threshold is StandIn {
  fn stand_in(self) -> WrittenThreshold {
    if @sales is none and @transactions is none { return WrittenThreshold {} }
    WrittenThreshold {
      sales: @sales.map(limit => some(limit)),
      transactions: @transactions.map(limit => some(limit)),
      needs: @needs,
      approaching_percent: @approaching_percent,
    }
  }

  rejection = "needs both limits, so give both"

  fn from_stand_in(take written: WrittenThreshold) -> Threshold? {
    usual = Threshold {}
    (sales, transactions) = (written.sales else none, written.transactions else none)
    needs = written.needs else usual.needs
    if needs == :both and (sales is none or transactions is none) { return none }
    approaching_percent = written.approaching_percent else usual.approaching_percent
    Threshold { sales, transactions, needs, approaching_percent }
  }
}

// What a region counted in one measuring period.
pub data Totals { sales: Amount = 0, transactions: Count = 0 }

// The most that can be added to a total without reaching its limit.
pub type Room<T> = no_limit | reached | left(T)
pub data Headroom { sales: Room<Money>, transactions: Room<Int> }

// The threshold in the words of a region's law, for totals of any size.
pub spec fn meets(threshold: Threshold, cents: Int, transactions: Int) -> Bool {
  by_sales = match threshold.sales {
    some(:more_than(limit)) => cents > limit.units
    some(:at_least(limit)) => cents >= limit.units
    none => false
  }

  by_transactions = match threshold.transactions {
    some(:more_than(limit)) => transactions > limit
    some(:at_least(limit)) => transactions >= limit
    none => false
  }

  match threshold.needs {
    :either => by_sales or by_transactions
    :both => by_sales and by_transactions
  }
}

// Whether the totals have come to `approaching_percent` of the limits that the threshold needs.
pub spec fn approaches(threshold: Threshold, cents: Int, transactions: Int) -> Bool {
  percent = threshold.approaching_percent
  by_sales = match threshold.sales {
    some(:more_than(limit)) => cents > 0 and 100 * cents >= percent * limit.units
    some(:at_least(limit)) => 100 * cents >= percent * limit.units
    none => false
  }

  by_transactions = match threshold.transactions {
    some(:more_than(limit)) => transactions > 0 and 100 * transactions >= percent * limit
    some(:at_least(limit)) => 100 * transactions >= percent * limit
    none => false
  }

  match threshold.needs {
    :either => by_sales or by_transactions
    :both => by_sales and by_transactions
  }
}

pub fn Threshold.is_met(self, totals: Totals) -> Bool {
  claim result == meets(self, totals.sales.units, totals.transactions)

  @needs.is_satisfied(
    @sales is some(limit) and totals.sales > limit.highest_safe(),
    @transactions is some(limit) and totals.transactions > limit.highest_safe(),
  )
}

// Like `is_met`, with each limit lowered to `approaching_percent` of itself.
pub fn Threshold.is_near(self, totals: Totals) -> Bool {
  claim result == approaches(self, totals.sales.units, totals.transactions)

  // A seller can't be over the threshold and told that they're well below it.
  claim if meets(self, totals.sales.units, totals.transactions) { result }

  percent = @approaching_percent
  @needs.is_satisfied(
    @sales is some(limit) and has_share(totals.sales.units, limit.figure().units, percent),
    @transactions is some(limit) and has_share(totals.transactions, limit.figure(), percent),
  )
}

pub fn Threshold.headroom(self, totals: Totals) -> Headroom {
  Headroom {
    sales: match @sales {
      none => :no_limit
      some(limit) if totals.sales > limit.highest_safe() => :reached
      some(limit) => :left(limit.highest_safe() - totals.sales)
    },
    transactions: match @transactions {
      none => :no_limit
      some(limit) if totals.transactions > limit.highest_safe() => :reached
      some(limit) => :left(limit.highest_safe() - totals.transactions)
    },
  }
}

// Whether growing by this much stays within the headroom. A limit that's already reached can't be
// reached again, so it holds nothing back.
pub spec fn fits(headroom: Headroom, cents: Int, transactions: Int) -> Bool {
  (if headroom.sales is :left(room) { cents <= room.units })
    and (if headroom.transactions is :left(room) { transactions <= room })
}

// Whether growing by this much goes past the headroom of as many limits as the threshold needs.
pub spec fn exceeds(headroom: Headroom, needs: Needs, cents: Int, transactions: Int) -> Bool {
  by_sales = headroom.sales == :reached or (headroom.sales is :left(room) and cents > room.units)
  by_transactions = headroom.transactions == :reached
    or (headroom.transactions is :left(room) and transactions > room)
  match needs {
    :either => by_sales or by_transactions
    :both => by_sales and by_transactions
  }
}

table Needs.is_satisfied(self, by_sales: Bool, by_transactions: Bool) -> Bool {
  _       | true | true => true
  :either | true | _    => true
  :either | _    | true => true
  _       | _    | _    => false
}

// A total of nothing is never near, even if the first sale would meet the limit.
fn has_share(total: Int, limit: Int, percent: Percent) -> Bool {
  total > 0 and i128(total) * 100 >= i128(limit) * percent
}

fn SalesLimit.figure(self) -> Money {
  match self {
    :more_than(limit) => limit
    :at_least(limit) => limit
  }
}

fn SalesLimit.highest_safe(self) -> Money {
  match self {
    :more_than(limit) => limit
    :at_least(limit) => limit - 0.01
  }
}

fn TransactionLimit.figure(self) -> Int {
  match self {
    :more_than(limit) => limit
    :at_least(limit) => limit
  }
}

fn TransactionLimit.highest_safe(self) -> Int {
  match self {
    :more_than(limit) => limit
    :at_least(limit) => limit - 1
  }
}
