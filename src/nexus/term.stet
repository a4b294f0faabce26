// Works out which of a region's tests is in force on which days.
import time { Date }
import ./period { Day, day_before, day_of, earliest_date }
import ./region { Change, Region }

// One test, as a region with no changes. It's in force from the day `from`, and gives way to the
// next as the day `until` begins. The region's own test has no `from`, and its last has no `until`.
internal data Term { rules: Region, from: Date?, until: Date? }

internal fn Term.first_date(self) -> Date { @from else earliest_date }

internal spec fn is_in_force(term: Term, day: Day) -> Bool {
  (if term.from is some(from) { day_of(from) <= day })
    and (if term.until is some(until) { day < day_of(until) })
}

// Returns the last date up to `as_of` on which the test is in force, if there is one.
internal fn Term.last_in_force(self, as_of: Date) -> Date? {
  claim if result is some(last) {
    is_in_force(self, day_of(last)) and day_of(last) <= day_of(as_of)
  }

  claim every date: Date {
    if is_in_force(self, day_of(date)) and day_of(date) <= day_of(as_of) {
      result is some(last) and day_of(date) <= day_of(last)
    }
  }

  last = match @until {
    some(until) if day_of(until) <= day_of(as_of) => try day_before(until)
    else => as_of
  }

  if day_of(last) < day_of(@first_date()) { none } else { last }
}

// Whether `next` is the test that this change makes of the one before.
spec fn follows(next: Term, before: Term, change: Change) -> Bool {
  (now, was) = (next.rules, before.rules)
  before.until == change.from
    and next.from == change.from
    and now.threshold == (change.threshold else was.threshold)
    and now.period == (change.period else was.period)
    and now.deadline == (change.deadline else was.deadline)
    and now.marketplace_sales == (change.marketplace_sales else was.marketplace_sales)
    and now.excluded_goods == (change.excluded_goods else was.excluded_goods)
    and now.refunds == (change.refunds else was.refunds)
    and now.presence == (change.presence else was.presence)
    and now.presence_deadline == (change.presence_deadline else was.presence_deadline)
}

// Whether the terms cover the calendar in order, with no gap or overlap.
internal spec fn covers_calendar(tests: [Term]) -> Bool {
  tests.size > 0
    and tests[0].from is none
    and tests[tests.size - 1].until is none
    and (every at in 1..tests.size {
      tests[at].from is not none and tests[at - 1].until == tests[at].from
    })
    and every later in 0..tests.size {
      every earlier in 0..later {
        day_of(tests[earlier].first_date()) <= day_of(tests[later].first_date())
      }
    }
}

// Lists the region's tests in date order.
internal fn terms(region: Region) -> List<Term> {
  claim covers_calendar(result), result.size == region.changes.size + 1
  claim result[0].rules == Region { ..region, changes: [] }

  // Each later test comes from a change, and no change is left out.
  claim every at in 1..result.size {
    any change in region.changes { follows(result[at], result[at - 1], change) }
  }

  claim every change in region.changes {
    any at in 1..result.size { follows(result[at], result[at - 1], change) }
  }

  changes = region.changes.sorted_by(change => day_of(change.from))
  var tests: List<Term> = [
    Term { rules: Region { ..region, changes: [] }, from: none, until: none },
  ]
  for at, change in changes {
    invariant tests.size == at + 1 and tests[0].from is none and tests[at].until is none
    invariant every done in 1..at + 1 { follows(tests[done], tests[done - 1], changes[done - 1]) }

    tests[at].until = change.from
    tests.push(Term { rules: changed(tests[at].rules, change), from: change.from, until: none })
  }

  prove every at, change in changes { follows(tests[at + 1], tests[at], change) }
  tests
}

// Returns the position of the one test that's in force on this date.
internal fn find_in_force(tests: [Term], date: Date) -> Size {
  proved require covers_calendar(tests)
  claim result < tests.size
  claim every at, term in tests { is_in_force(term, day_of(date)) == (at == result) }
  claim every at, term in tests { (day_of(term.first_date()) > day_of(date)) == (at > result) }

  tests.find_last_where(term => day_of(term.first_date()) <= day_of(date))
    else panic("the region's own test begins with the calendar")
}

fn changed(take rules: Region, change: Change) -> Region {
  Region {
    name: rules.name,
    threshold: change.threshold else rules.threshold,
    period: change.period else rules.period,
    deadline: change.deadline else rules.deadline,
    marketplace_sales: change.marketplace_sales else rules.marketplace_sales,
    excluded_goods: change.excluded_goods else rules.excluded_goods,
    refunds: change.refunds else rules.refunds,
    presence: change.presence else rules.presence,
    presence_deadline: change.presence_deadline else rules.presence_deadline,
  }
}
