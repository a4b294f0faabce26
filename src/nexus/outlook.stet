// Looks ahead from a report, for a duty that the records so far will give and that's due sooner.
// With no more records, one can only come from a change's look back, or the test of a period that
// hasn't ended.
import time { Date }
import ./crossing { satisfies_test }
import ./deadline { Deadline, is_due_on }
import ./duty { first_presence, has_happened, is_deadline_of, is_in_time, is_trigger, sale_duty }
import ./look_back { is_met_already }
import ./period { Day, day_of, last_date, test_day }
import ./records { BookedSale, Presence }
import ./region { Region }
import ./report { Registration, Standing, Trigger }
import ./term { Term, terms }
import ./timeline { Event, timeline }

// Whether this test is still to come, and its look back will find a presence that has begun.
spec fn will_find_presence(term: Term, presences: [Presence], as_of: Date) -> Bool {
  day_of(term.first_date()) > day_of(as_of)
    and any presence in presences { is_trigger(term.rules, presence, as_of) }
}

// Whether `date` is in time for each duty that these events will give after `as_of`, up to `last`.
spec fn foresees_sales(date: Date, term: Term, events: [Event], as_of: Date, last: Date) -> Bool {
  Region { threshold, period, deadline: rule, .. } = term.rules
  from = term.first_date()
  (if day_of(from) > day_of(as_of) and is_met_already(threshold, period, events, from) {
    is_in_time(date, rule, day_of(from))
  })
    and every at in 0..events.size {
      arises_on = test_day(period, events[at].date)
      if arises_on > day_of(as_of) and satisfies_test(threshold, period, events, at, last, from) {
        is_in_time(date, rule, arises_on)
      }
    }
}

// Whether `date` is in time for each duty that the records so far will give under this test.
spec fn foresees(
  date: Date,
  term: Term,
  sales: [BookedSale],
  presences: [Presence],
  as_of: Date,
) -> Bool {
  opaque
  last = term.last_in_force(last_date) else return true
  if day_of(last) <= day_of(as_of) { return true }
  (if will_find_presence(term, presences, as_of) {
    is_in_time(date, term.rules.presence_deadline, day_of(term.first_date()))
  })
    and if timeline(term.rules, sales, as_of) returns events {
      foresees_sales(date, term, events, as_of, last)
    }
}

proof fn still_foresees(
  earlier: Date,
  date: Date,
  term: Term,
  sales: [BookedSale],
  presences: [Presence],
  as_of: Date,
) {
  require day_of(earlier) <= day_of(date), foresees(date, term, sales, presences, as_of)
  claim foresees(earlier, term, sales, presences, as_of)
}

spec fn is_due_for_sales(
  due: Date,
  term: Term,
  sales: [BookedSale],
  as_of: Date,
  last: Date,
) -> Bool {
  opaque
  timeline(term.rules, sales, as_of) returns _ and any trigger: Trigger {
    has_happened(term, timeline(term.rules, sales, as_of), [], last, trigger)
      and is_deadline_of(term.rules, trigger, due)
  }
}

// Whether `due` is the very deadline of a duty that the records so far give under this test.
spec fn is_due_under(
  due: Date,
  term: Term,
  sales: [BookedSale],
  presences: [Presence],
  as_of: Date,
) -> Bool {
  opaque
  last = term.last_in_force(last_date) else return false
  is_due_for_sales(due, term, sales, as_of, last)
    or (will_find_presence(term, presences, as_of)
      and is_due_on(term.rules.presence_deadline, term.first_date(), due))
}

// Gives a required region its `coming_deadline`.
internal fn look_ahead(
  take standing: Standing,
  region: Region,
  sales: [BookedSale],
  presences: [Presence],
  as_of: Date,
) -> Standing {
  // Nothing else changes.
  claim match standing {
    :required(own) => result is :required(now)
      and now == Registration { ..own, coming_deadline: now.coming_deadline }
    else => result == standing
  }

  // No duty that the records so far will give is due before the earliest date that's shown.
  claim if result is :required(now) {
    every term in terms(region) {
      foresees(now.coming_deadline else now.deadline, term, sales, presences, as_of)
    }
  }

  // There's no false alarm.
  claim if result is :required(now) and now.coming_deadline is some(due) {
    day_of(due) < day_of(now.deadline)
      and any term in terms(region) { is_due_under(due, term, sales, presences, as_of) }
  }

  :required(own) = standing else return standing
  tests = terms(region)
  var soonest = own.deadline
  for at, term in tests {
    invariant every done in tests[..at] { foresees(soonest, done, sales, presences, as_of) }
    invariant soonest == own.deadline
      or (day_of(soonest) < day_of(own.deadline)
        and any each in tests { is_due_under(soonest, each, sales, presences, as_of) })

    last = term.last_in_force(last_date) else continue
    if day_of(last) <= day_of(as_of) { continue }
    spec before = soonest
    soonest = soonest_with_presence(soonest, term, presences, as_of)
    soonest = soonest_with_sales(soonest, term, sales, as_of, last)
    prove foresees(soonest, term, sales, presences, as_of)
    prove every done in tests[..at] { foresees(soonest, done, sales, presences, as_of) } by {
      still_foresees(soonest, before, done, sales, presences, as_of)
    }
  }

  coming_deadline = if soonest == own.deadline { none } else { some(soonest) }
  :required(Registration { ..own, coming_deadline })
}

// Returns `deadline`, or that of a presence that this test will find, if that's sooner.
fn soonest_with_presence(deadline: Date, term: Term, presences: [Presence], as_of: Date) -> Date {
  spec rule = term.rules.presence_deadline

  claim if will_find_presence(term, presences, as_of) {
    is_in_time(result, rule, day_of(term.first_date()))
  }

  claim result == deadline
    or (day_of(result) < day_of(deadline)
      and will_find_presence(term, presences, as_of)
      and is_due_on(rule, term.first_date(), result))

  from = term.first_date()
  if day_of(from) <= day_of(as_of) { return deadline }
  due = due_before(deadline, term.rules.presence_deadline, from) else return deadline
  if first_presence(term.rules, presences, as_of) is none { deadline } else { due }
}

// Returns `deadline`, or that of a duty that the sales so far will give under this test, if that's
// sooner. `last` is the last date on which the test will be in force.
fn soonest_with_sales(
  deadline: Date,
  term: Term,
  sales: [BookedSale],
  as_of: Date,
  last: Date,
) -> Date {
  proved require day_of(as_of) <= day_of(last), day_of(term.first_date()) <= day_of(last)
  claim if timeline(term.rules, sales, as_of) returns events {
    foresees_sales(result, term, events, as_of, last)
  }

  claim result == deadline
    or (day_of(result) < day_of(deadline) and is_due_for_sales(result, term, sales, as_of, last))

  // Counting is slow, so it's skipped if even the first duty that could arise is due too late.
  start = first_possible_duty_date(term, as_of) else return deadline
  if due_before(deadline, term.rules.deadline, start) is none { return deadline }

  // A deadline that's beyond the calendar can't bring another forward.
  found = sale_duty(term, timeline(term.rules, sales, as_of), last) catch _ { none }
  if found is some(duty) and day_of(duty.deadline) < day_of(deadline) {
    duty.deadline
  } else {
    deadline
  }
}

// Returns the first date after `as_of` on which this test could find a duty in the sales so far.
fn first_possible_duty_date(term: Term, as_of: Date) -> Date? {
  claim every sold_on: Date {
    tested_on = test_day(term.rules.period, sold_on)
    if day_of(term.first_date()) <= day_of(as_of)
        and day_of(sold_on) <= day_of(as_of) < tested_on <= day_of(last_date) {
      result is some(date) and day_of(date) == tested_on
    }
  }

  if day_of(term.first_date()) > day_of(as_of) { return term.first_date() }
  end = term.rules.period.test_date(as_of) catch _ { return none }
  if day_of(end) > day_of(as_of) { end } else { none }
}

// Returns the deadline of a duty that arises on this date, if that's before `limit`.
fn due_before(limit: Date, rule: Deadline, arises_on: Date) -> Date? {
  claim if result is some(due) {
    is_due_on(rule, arises_on, due) and day_of(due) < day_of(limit)
  }

  claim every day: Day {
    if day >= day_of(arises_on) { is_in_time(result else limit, rule, day) }
  }

  due = rule.date(arises_on) catch _ { return none }
  if day_of(due) < day_of(limit) { due } else { none }
}
