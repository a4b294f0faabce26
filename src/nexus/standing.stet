// Works out where a seller stands in one region, under all the tests that it has had so far.
import time { Date }
import ./duty {
  Duty, adds_duties, first_presence, has_happened, heeds_presences, heeds_sales, is_deadline_of,
  is_due_after_trigger, is_trigger, most_urgent, still_heeds, with_duties,
}
import ./look_back { is_met_already, look_back }
import ./period { day_of, start_day }
import ./progress { NextChange, is_progress_of, is_safe_to_sell, measure_progress }
import ./records { BookedSale, Presence }
import ./region { Region }
import ./report { Registration, Standing, Trigger }
import ./term { Term, covers_calendar, find_in_force, terms }
import ./threshold { approaches, meets }
import ./timeline { cents_since, counted_cents, timeline }

// The duty that a report shows.
spec fn duty_of(registration: Registration) -> Duty {
  Registration { trigger, deadline, hastened_by, .. } = registration
  Duty { trigger, deadline, hastened_by }
}

spec fn arose_under(
  term: Term,
  sales: [BookedSale],
  presences: [Presence],
  as_of: Date,
  trigger: Trigger,
) -> Bool {
  opaque
  term.last_in_force(as_of) is some(last)
    and timeline(term.rules, sales, last) returns _
    and has_happened(term, timeline(term.rules, sales, last), presences, last, trigger)
}

// Each trigger that's named arose under one of these tests, and that test set its deadline.
spec fn is_grounded(
  duty: Duty,
  tests: [Term],
  sales: [BookedSale],
  presences: [Presence],
  as_of: Date,
) -> Bool {
  (any term in tests { arose_under(term, sales, presences, as_of, duty.trigger) })
    and any term in tests {
      arose_under(term, sales, presences, as_of, most_urgent(duty))
        and is_deadline_of(term.rules, most_urgent(duty), duty.deadline)
    }
}

// Whether it heeds every duty that this test has given by `as_of`.
spec fn heeds_test(
  found: Duty?,
  term: Term,
  sales: [BookedSale],
  presences: [Presence],
  as_of: Date,
) -> Bool {
  opaque
  last = term.last_in_force(as_of) else return true
  timeline(term.rules, sales, last) returns _
    and heeds_sales(found, term, timeline(term.rules, sales, last), last)
    and heeds_presences(found, term, presences, last)
}

spec fn is_preview(
  change: NextChange,
  next: Term,
  sales: [BookedSale],
  presences: [Presence],
  as_of: Date,
) -> Bool {
  opaque
  rules = next.rules
  next.from == change.from
    and timeline(rules, sales, as_of) returns _
    and change.already_met
      == (presences.any(presence => is_trigger(rules, presence, as_of))
        or is_met_already(
          rules.threshold,
          rules.period,
          timeline(rules, sales, as_of),
          change.from,
        ))
}

internal fn standing(
  region: Region,
  sales: [BookedSale],
  presences: [Presence],
  as_of: Date,
) -> Standing {
  spec current = terms(region)[find_in_force(terms(region), as_of)].rules

  // Every duty under any test so far makes registering required. The trigger is never later than
  // any of them, and the deadline is in time for them all, named or not.
  claim if succeeds {
    found = if result is :required(registration) { some(duty_of(registration)) } else { none }
    every term in terms(region) { heeds_test(found, term, sales, presences, as_of) }
  }

  // Nothing else does. Each event that's named satisfied a test while that was in force, and isn't
  // a sale that it excludes. The deadline is a named event's, and is never before the trigger.
  claim if succeeds and result is :required(registration) {
    duty = duty_of(registration)
    is_grounded(duty, terms(region), sales, presences, as_of) and is_due_after_trigger(duty)
  }

  // The deadline is the region's own, and isn't shown as moved or marked.
  claim if succeeds and result is :required(registration) {
    registration.moved_from is none and not registration.on_weekend
  }

  // A sale that the test in force excludes adds nothing to the total.
  claim if succeeds and result is :approaching(progress) | :below(progress) {
    progress.totals.sales.units == sales.sum(
      booked => counted_cents(current, booked, start_day(current.period, as_of), as_of)
    )
  }

  claim if succeeds
      and result is :approaching(progress) | :below(progress)
      and timeline(current, sales, as_of) returns counted {
    is_progress_of(progress, current.threshold, current.period, counted, as_of)
      and is_safe_to_sell(progress, current.threshold, current.period, counted, as_of)
  }

  claim if succeeds and result is :approaching(progress) | :below(progress) {
    (result is :approaching(_))
      == approaches(current.threshold, progress.totals.sales.units, progress.totals.transactions)
  }

  // Nobody whose totals meet the threshold is told that they're below it.
  claim if succeeds and result is :below(progress) {
    not meets(current.threshold, progress.totals.sales.units, progress.totals.transactions)
  }

  claim if succeeds and result is :approaching(progress) | :below(progress) {
    match terms(region).get(find_in_force(terms(region), as_of) + 1) {
      some(next) =>
        progress.next_change is some(change) and is_preview(change, next, sales, presences, as_of)
      none => progress.next_change is none
    }
  }

  tests = terms(region)
  now = find_in_force(tests, as_of)
  earlier = past_duties(tests, now, sales, presences, as_of)
  rules = tests[now].rules
  events = timeline(rules, sales, as_of)
  duties = with_duties(earlier, tests[now], events, presences, as_of)
  prove tests[now].last_in_force(as_of) == as_of
  proof judges_one_more(earlier, duties, tests, now, sales, presences, as_of)

  // The tests that are still to come have given no duty.
  prove every term in tests[now + 1..] { term.last_in_force(as_of) is none }
  prove every term in tests { heeds_test(duties, term, sales, presences, as_of) }
  if duties is some(Duty { trigger, deadline, hastened_by }) {
    return :required(Registration { trigger, deadline, hastened_by })
  }

  from = tests[now].first_date()
  var so_far = measure_progress(rules.threshold, rules.period, events, as_of, proof_only(from))
  prove so_far.totals.sales.units == cents_since(events, start_day(current.period, as_of))
  so_far.next_change = tests.get(now + 1).map(next => preview(next, sales, presences, as_of))
  if rules.threshold.is_near(so_far.totals) { :approaching(so_far) } else { :below(so_far) }
}

fn preview(next: Term, sales: [BookedSale], presences: [Presence], as_of: Date) -> NextChange {
  claim if next.from is not none { is_preview(result, next, sales, presences, as_of) }

  rules = next.rules
  from = next.first_date()
  events = timeline(rules, sales, as_of)
  already_met = first_presence(rules, presences, as_of) is not none
    or look_back(rules.threshold, rules.period, events, from) is not none
  NextChange { from, already_met }
}

// Whether this is what the first `count` tests come to.
spec fn judges(
  found: Duty?,
  tests: [Term],
  count: Int,
  sales: [BookedSale],
  presences: [Presence],
  as_of: Date,
) -> Bool {
  (every at, term in tests {
    if at < count { heeds_test(found, term, sales, presences, as_of) }
  })
    and is_due_after_trigger(found)
    and if found is some(duty) {
      is_grounded(duty, tests, sales, presences, as_of) and every at, term in tests {
        if at >= count { day_of(duty.trigger.date()) <= day_of(term.first_date()) }
      }
    }
}

// Returns the duties under the tests before the one at `now`.
fn past_duties(
  tests: [Term],
  now: Size,
  sales: [BookedSale],
  presences: [Presence],
  as_of: Date,
) -> Duty? {
  proved require covers_calendar(tests), now < tests.size
  claim if succeeds { judges(result, tests, now, sales, presences, as_of) }

  var duties: Duty? = none
  for at, term in tests[..now] {
    invariant judges(duties, tests, at, sales, presences, as_of)

    last = term.last_in_force(as_of) else continue
    spec earlier = duties
    duties = with_duties(duties, term, timeline(term.rules, sales, last), presences, last)
    proof judges_one_more(earlier, duties, tests, at, sales, presences, as_of)
  }

  duties
}

proof fn judges_one_more(
  earlier: Duty?,
  found: Duty?,
  tests: [Term],
  at: Size,
  sales: [BookedSale],
  presences: [Presence],
  as_of: Date,
) {
  require covers_calendar(tests),
    at < tests.size,
    judges(earlier, tests, at, sales, presences, as_of)
  require tests[at].last_in_force(as_of) is some(last)
    and timeline(tests[at].rules, sales, last) returns _
    and adds_duties(
      found,
      earlier,
      tests[at],
      timeline(tests[at].rules, sales, last),
      presences,
      last,
    )
  claim judges(found, tests, at + 1, sales, presences, as_of)

  prove every done in 0..at { heeds_test(found, tests[done], sales, presences, as_of) } by {
    term = tests[done]
    if term.last_in_force(as_of) is some(end) and timeline(term.rules, sales, end) returns events {
      still_heeds(found, earlier, term, events, presences, end)
    }
  }

  // The earlier tests are still heeded, and so is the new one.
  prove heeds_test(found, tests[at], sales, presences, as_of)
  prove if found is some(duty) and at + 1 < tests.size {
    day_of(duty.trigger.date()) <= day_of(tests[at + 1].first_date())
  }
}
