// Works out which of a region's tests is in force on which days.
import time { Date }
import ./period { day_of, earliest_date }
import ./region { Change, Region }

// One test, as a region with no changes. It's in force from the day `from`, and gives way to the
// next as the day `until` begins. The region's own test has no `from`, and its last has no `until`.
internal data Term { rules: Region, from: Date?, until: Date? }

internal fn Term.first_date(self) -> Date { @from else earliest_date }

// Returns none for the region's last test, and for one that's replaced as the calendar begins.
internal fn Term.last_date(self) -> Date? { (try @until).plus_days(-1) }

// Lists the region's tests in date order.
internal fn terms(region: Region) -> List<Term> {
  var all = List<Term>(), rules = Region { ..region, changes: [] }, from: Date? = none
  for change in region.changes.sorted_by(change => day_of(change.from)) {
    all.push(Term { rules, from, until: change.from })
    rules = changed(rules, change)
    from = change.from
  }

  all.push(Term { rules, from, until: none })
  all
}

fn changed(take rules: Region, change: Change) -> Region {
  Region {
    name: rules.name,
    threshold: change.threshold else rules.threshold,
    period: change.period else rules.period,
    deadline: change.deadline else rules.deadline,
    marketplace_sales: change.marketplace_sales else rules.marketplace_sales,
    excluded_goods: change.excluded_goods else rules.excluded_goods,
    refunds: change.refunds else rules.refunds,
    presence: change.presence else rules.presence,
    presence_deadline: change.presence_deadline else rules.presence_deadline,
  }
}
