// Looks ahead from a report, for a duty that the records so far will give and that's due sooner.
// With no more records, one can only come from a change's look back, or the test of a period that
// hasn't ended.
import time { Date }
import ./deadline { Deadline }
import ./duty { first_presence, sale_duty }
import ./period { day_of, last_date }
import ./records { BookedSale, Presence }
import ./region { Region }
import ./report { Registration, Standing }
import ./term { Term, terms }
import ./timeline { timeline }

// Gives a required region its `coming_deadline`.
internal fn look_ahead(
  take standing: Standing,
  region: Region,
  sales: [BookedSale],
  presences: [Presence],
  as_of: Date,
) -> Standing {
  :required(own) = standing else return standing
  var soonest = own.deadline
  for term in terms(region) {
    last = term.last_date(last_date) else continue
    if day_of(last) <= day_of(as_of) { continue }
    soonest = hastened_by_presence(soonest, term, presences, as_of)
    soonest = hastened_by_sales(soonest, term, sales, as_of, last)
  }

  coming_deadline = if soonest == own.deadline { none } else { some(soonest) }
  :required(Registration { ..own, coming_deadline })
}

fn hastened_by_presence(deadline: Date, term: Term, presences: [Presence], as_of: Date) -> Date {
  from = term.first_date()
  if day_of(from) <= day_of(as_of) { return deadline }
  due = due_before(deadline, term.rules.presence_deadline, from) else return deadline
  if first_presence(term.rules, presences, as_of) is none { deadline } else { due }
}

// `last` is the last date on which the test will be in force.
fn hastened_by_sales(
  deadline: Date,
  term: Term,
  sales: [BookedSale],
  as_of: Date,
  last: Date,
) -> Date {
  // Counting is slow, so it's skipped if even the first duty that could arise is due too late.
  start = next_test(term, as_of) else return deadline
  if due_before(deadline, term.rules.deadline, start) is none { return deadline }

  // A deadline that's beyond the calendar can't bring another forward.
  found = sale_duty(term, timeline(term.rules, sales, as_of), last) catch _ { none }
  if found is some(duty) and day_of(duty.deadline) < day_of(deadline) {
    duty.deadline
  } else {
    deadline
  }
}

// Returns the first date after `as_of` on which this test could find a duty in the sales so far.
fn next_test(term: Term, as_of: Date) -> Date? {
  if day_of(term.first_date()) > day_of(as_of) { return term.first_date() }
  end = term.rules.period.test_date(as_of) catch _ { return none }
  if day_of(end) > day_of(as_of) { end } else { none }
}

// Returns the deadline of a duty that arises on this date, if that's before `limit`.
fn due_before(limit: Date, rule: Deadline, arises_on: Date) -> Date? {
  due = rule.date(arises_on) catch _ { return none }
  if day_of(due) < day_of(limit) { due } else { none }
}
