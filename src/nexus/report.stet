// Where a seller stands in one region: required to register, approaching, or below the threshold.

pub module

import json { Json }
import time { Date }
import ./crossing { Crossing, find_crossing, is_first_crossing, satisfies_test, starts_under }
import ./deadline { Deadline, is_due_on }
import ./look_back { Finding, is_finding, is_met_already, look_back }
import ./period { Day, day_of, is_start_date, start_day, test_day }
import ./progress { NextChange, Progress, is_progress_of, is_safe_to_sell, measure_progress }
import ./records { BookedSale, Name, Presence, PresenceKind, Sale }
import ./region { Region, excludes }
import ./term { Term, covers_calendar, find_in_force, is_in_force, terms }
import ./threshold { Totals, approaches, meets }
import ./timeline { Event, cents_since, counted_cents, falls_as_days_leave, is_in_order, timeline }

pub data Report { region: Name, standing: Standing }

pub type Standing = required(Registration) | approaching(Progress) | below(Progress)

// `trigger` is that of the earliest duty. Sales and presence can have different deadlines, and so
// can two tests, so a later duty may bring the deadline forward, and is then `hastened_by`.
pub data Registration { trigger: Trigger, deadline: Date, hastened_by: Trigger? = none }

// In both, `test_from` is the date of the change under which the duty arose, if there was one.
pub type Trigger = sale(SaleTrigger) | presence(PresenceTrigger)

// `totals` is what the region counted from `measured_from` until its test on `met_on`. If that test
// was a look back, it counted only the sales up to `measured_to`.
pub data SaleTrigger {
  sale: Sale,
  measured_from: Date,
  measured_to: Date? = none,
  met_on: Date,
  totals: Totals,
  test_from: Date? = none,
}

pub data PresenceTrigger {
  region: Name,
  kind: PresenceKind,
  since: Date,
  label: Name,
  test_from: Date? = none,
}

pub fn PresenceTrigger.new(presence: Presence, test_from: Date? = none) -> PresenceTrigger {
  Presence { region: name, kind, since, label } = presence
  PresenceTrigger { region: name, kind, since, label, test_from }
}

pub Report is Json
pub Standing is Json { tag = :member("status") }
pub Trigger is Json { tag = :member("type") }

// Returns the date on which the duty to register arose.
pub fn Trigger.date(self) -> Date {
  claim if self is :sale(by) { result == by.met_on }
  claim if self is :presence(by) {
    day_of(result) == max(day_of(by.since), day_of(by.test_from else by.since))
  }

  match self {
    :sale(trigger) => trigger.met_on
    :presence(PresenceTrigger { since, test_from: some(from), .. })
      if day_of(from) > day_of(since) => from
    :presence(trigger) => trigger.since
  }
}

pub fn Trigger.test_from(self) -> Date? {
  claim if self is :sale(by) { result == by.test_from }
  claim if self is :presence(by) { result == by.test_from }

  match self {
    :sale(trigger) => trigger.test_from
    :presence(trigger) => trigger.test_from
  }
}

spec fn is_trigger(region: Region, presence: Presence, as_of: Date) -> Bool {
  day_of(presence.since) <= day_of(as_of) and any kind in region.presence { kind == presence.kind }
}

// Whether this gives the sale, the period and the totals of the first crossing.
spec fn is_sale_trigger(term: Term, events: [Event], as_of: Date, by: SaleTrigger) -> Bool {
  opaque
  Region { threshold, period, .. } = term.rules
  any crossing: Crossing {
    is_first_crossing(threshold, period, events, as_of, term.first_date(), crossing)
      and by.sale == events[crossing.sale_at].sale
      and by.totals == crossing.totals
      and is_start_date(period, events[crossing.tested_at].date, by.measured_from)
      and by.measured_to is none
      and day_of(by.met_on) == test_day(period, events[crossing.tested_at].date)
  }
}

// Whether this gives the sale, the period and the totals that the test's look back found.
spec fn is_past_sale_trigger(term: Term, events: [Event], by: SaleTrigger) -> Bool {
  opaque
  term.from == by.met_on and any finding: Finding {
    is_finding(finding, term.rules.threshold, term.rules.period, events, by.met_on)
      and finding.sale_at < events.size
      and by.sale == events[finding.sale_at].sale
      and by.totals == finding.totals
      and by.measured_from == finding.measured_from
      and by.measured_to == finding.measured_to
  }
}

// Whether the trigger gave a duty under this test, on a day from its first to `last`.
spec fn has_happened(
  term: Term,
  events: [Event],
  presences: [Presence],
  last: Date,
  trigger: Trigger,
) -> Bool {
  opaque
  trigger.test_from() == term.from
    and day_of(term.first_date()) <= day_of(trigger.date()) <= day_of(last)
    and match trigger {
      :sale(by) => not excludes(term.rules, by.sale)
        and (is_past_sale_trigger(term, events, by) or is_sale_trigger(term, events, last, by))
      :presence(by) => any presence in presences {
        presence == Presence { region: by.region, kind: by.kind, since: by.since, label: by.label }
          and is_trigger(term.rules, presence, last)
      }
    }
}

spec fn arose_under(
  term: Term,
  sales: [BookedSale],
  presences: [Presence],
  as_of: Date,
  trigger: Trigger,
) -> Bool {
  opaque
  term.last_date(as_of) is some(last)
    and timeline(term.rules, sales, last) returns _
    and has_happened(term, timeline(term.rules, sales, last), presences, last, trigger)
}

spec fn is_deadline_of(region: Region, trigger: Trigger, due: Date) -> Bool {
  opaque
  day_of(due) >= day_of(trigger.date()) and match trigger {
    :sale(_) => is_due_on(region.deadline, trigger.date(), due)
    :presence(_) => is_due_on(region.presence_deadline, trigger.date(), due)
  }
}

// The trigger whose deadline is reported.
spec fn most_urgent(registration: Registration) -> Trigger {
  registration.hastened_by else registration.trigger
}

// Each trigger that's named arose under one of these tests, and that test set its deadline.
spec fn is_grounded(
  registration: Registration,
  all: [Term],
  sales: [BookedSale],
  presences: [Presence],
  as_of: Date,
) -> Bool {
  (any term in all {
    arose_under(term, sales, presences, as_of, registration.trigger)
  })
    and any term in all {
      arose_under(term, sales, presences, as_of, most_urgent(registration))
        and is_deadline_of(term.rules, most_urgent(registration), registration.deadline)
    }
}

// Whether `date` is no later than the rule allows, for a duty that arose on the day `arose_on`.
spec fn is_in_time(date: Date, rule: Deadline, arose_on: Day) -> Bool {
  opaque
  every start: Date {
    every due: Date {
      if day_of(start) == arose_on and is_due_on(rule, start, due) { day_of(date) <= day_of(due) }
    }
  }
}

// Whether registering is required, with a trigger and a deadline no later than this duty's.
spec fn heeds(found: Registration?, rule: Deadline, arose_on: Day) -> Bool {
  found is some(registration)
    and day_of(registration.trigger.date()) <= arose_on
    and is_in_time(registration.deadline, rule, arose_on)
}

spec fn heeds_presences(
  found: Registration?,
  term: Term,
  presences: [Presence],
  last: Date,
) -> Bool {
  opaque
  every presence in presences {
    arose_on = max(day_of(presence.since), day_of(term.first_date()))
    if is_trigger(term.rules, presence, last) {
      heeds(found, term.rules.presence_deadline, arose_on)
    }
  }
}

spec fn heeds_sales(found: Registration?, term: Term, events: [Event], last: Date) -> Bool {
  opaque
  Region { threshold, period, deadline: rule, .. } = term.rules
  (if term.from is some(from) and is_met_already(threshold, period, events, from) {
    heeds(found, rule, day_of(from))
  })
    and every at in 0..events.size {
      if satisfies_test(threshold, period, events, at, last, term.first_date()) {
        heeds(found, rule, test_day(period, events[at].date))
      }
    }
}

// Whether it heeds every duty that this test has given by `as_of`.
spec fn heeds_test(
  found: Registration?,
  term: Term,
  sales: [BookedSale],
  presences: [Presence],
  as_of: Date,
) -> Bool {
  opaque
  last = term.last_date(as_of) else return true
  timeline(term.rules, sales, last) returns _
    and heeds_sales(found, term, timeline(term.rules, sales, last), last)
    and heeds_presences(found, term, presences, last)
}

spec fn is_preview(
  change: NextChange,
  next: Term,
  sales: [BookedSale],
  presences: [Presence],
  as_of: Date,
) -> Bool {
  opaque
  rules = next.rules
  next.from == change.from
    and timeline(rules, sales, as_of) returns _
    and change.already_met
      == (presences.any(presence => is_trigger(rules, presence, as_of))
        or is_met_already(
          rules.threshold,
          rules.period,
          timeline(rules, sales, as_of),
          change.from,
        ))
}

internal fn standing(
  region: Region,
  sales: [BookedSale],
  presences: [Presence],
  as_of: Date,
) -> Standing {
  spec tests = terms(region)
  spec current = tests[find_in_force(tests, as_of)].rules

  // Every duty under any test so far makes registering required. The trigger is never later than
  // any of them, and the deadline is in time for them all, named or not.
  claim if succeeds {
    found = if result is :required(registration) { some(registration) } else { none }
    every term in tests { heeds_test(found, term, sales, presences, as_of) }
  }

  // Nothing else does. Each event that's named satisfied a test while that was in force, and isn't
  // a sale that it excludes. The deadline is that of a named event, and is never before the
  // trigger.
  claim if succeeds and result is :required(registration) {
    is_grounded(registration, tests, sales, presences, as_of) and is_due_after_trigger(registration)
  }

  // A sale that the test in force excludes adds nothing to the total.
  claim if succeeds and result is :approaching(progress) | :below(progress) {
    progress.totals.sales.units == sales.sum(
      booked => counted_cents(current, booked, start_day(current.period, as_of), as_of)
    )
  }

  claim if succeeds
      and result is :approaching(progress) | :below(progress)
      and timeline(current, sales, as_of) returns counted {
    is_progress_of(progress, current.threshold, current.period, counted, as_of)
      and is_safe_to_sell(progress, current.threshold, current.period, counted, as_of)
  }

  claim if succeeds and result is :approaching(progress) | :below(progress) {
    (result is :approaching(_))
      == approaches(current.threshold, progress.totals.sales.units, progress.totals.transactions)
  }

  // Nobody whose totals meet the threshold is told that they're below it.
  claim if succeeds and result is :below(progress) {
    not meets(current.threshold, progress.totals.sales.units, progress.totals.transactions)
  }

  claim if succeeds and result is :approaching(progress) | :below(progress) {
    match tests.get(find_in_force(tests, as_of) + 1) {
      some(next) =>
        progress.next_change is some(change) and is_preview(change, next, sales, presences, as_of)
      none => progress.next_change is none
    }
  }

  all = terms(region)
  now = find_in_force(all, as_of)
  earlier = past_duties(all, now, sales, presences, as_of)
  rules = all[now].rules
  events = timeline(rules, sales, as_of)
  duties = with_duties(earlier, all[now], events, presences, as_of)
  prove all[now].last_date(as_of) == as_of
  proof judges_one_more(earlier, duties, all, now, sales, presences, as_of)
  prove every term in all[now + 1..] { term.last_date(as_of) is none }
  prove every term in all { heeds_test(duties, term, sales, presences, as_of) }
  if duties is some(registration) { return :required(registration) }

  from = all[now].first_date()
  var so_far = measure_progress(rules.threshold, rules.period, events, as_of, proof_only(from))
  prove so_far.totals.sales.units == cents_since(events, start_day(current.period, as_of))
  prove so_far.totals.sales.units
    == sales.sum(booked => counted_cents(current, booked, start_day(current.period, as_of), as_of))
  so_far.next_change = all.get(now + 1).map(next => preview(next, sales, presences, as_of))
  if rules.threshold.is_near(so_far.totals) { :approaching(so_far) } else { :below(so_far) }
}

fn preview(next: Term, sales: [BookedSale], presences: [Presence], as_of: Date) -> NextChange {
  claim if next.from is not none { is_preview(result, next, sales, presences, as_of) }

  rules = next.rules
  from = next.first_date()
  events = timeline(rules, sales, as_of)
  already_met = first_presence(rules, presences, as_of) is not none
    or look_back(rules.threshold, rules.period, events, from) is not none
  NextChange { from, already_met }
}

spec fn is_due_after_trigger(found: Registration?) -> Bool {
  if found is some(registration) {
    day_of(registration.deadline) >= day_of(registration.trigger.date())
  }
}

// Whether this is what the first `count` tests come to.
spec fn judges(
  found: Registration?,
  all: [Term],
  count: Int,
  sales: [BookedSale],
  presences: [Presence],
  as_of: Date,
) -> Bool {
  (every at, term in all {
    if at < count { heeds_test(found, term, sales, presences, as_of) }
  })
    and is_due_after_trigger(found)
    and if found is some(registration) {
      is_grounded(registration, all, sales, presences, as_of) and every at, term in all {
        if at >= count {
          day_of(registration.trigger.date()) <= day_of(term.first_date())
        }
      }
    }
}

// Returns the duties under the tests before the one at `now`.
fn past_duties(
  all: [Term],
  now: Size,
  sales: [BookedSale],
  presences: [Presence],
  as_of: Date,
) -> Registration? {
  proved require covers_calendar(all), now < all.size
  claim if succeeds { judges(result, all, now, sales, presences, as_of) }

  var duties: Registration? = none
  for at, term in all[..now] {
    invariant judges(duties, all, at, sales, presences, as_of)

    last = term.last_date(as_of) else continue
    spec earlier = duties
    duties = with_duties(duties, term, timeline(term.rules, sales, last), presences, last)
    proof judges_one_more(earlier, duties, all, at, sales, presences, as_of)
  }

  duties
}

// Whether `found` has just the `earlier` duties and those under this test.
spec fn adds_duties(
  found: Registration?,
  earlier: Registration?,
  term: Term,
  events: [Event],
  presences: [Presence],
  last: Date,
) -> Bool {
  heeds_sales(found, term, events, last)
    and heeds_presences(found, term, presences, last)
    and covers(found, earlier)
    and is_due_after_trigger(found)
    and if found is some(now) {
      (has_trigger_of(now, earlier) or has_happened(term, events, presences, last, now.trigger))
        and (has_deadline_of(now, earlier)
          or (has_happened(term, events, presences, last, most_urgent(now))
            and is_deadline_of(term.rules, most_urgent(now), now.deadline)))
    }
}

proof fn judges_one_more(
  earlier: Registration?,
  found: Registration?,
  all: [Term],
  at: Size,
  sales: [BookedSale],
  presences: [Presence],
  as_of: Date,
) {
  require covers_calendar(all), at < all.size, judges(earlier, all, at, sales, presences, as_of)
  require all[at].last_date(as_of) is some(last)
    and timeline(all[at].rules, sales, last) returns _
    and adds_duties(found, earlier, all[at], timeline(all[at].rules, sales, last), presences, last)
  claim judges(found, all, at + 1, sales, presences, as_of)

  prove every done in 0..at { heeds_test(found, all[done], sales, presences, as_of) } by {
    term = all[done]
    prove heeds_test(earlier, term, sales, presences, as_of)
    if term.last_date(as_of) is some(end) and timeline(term.rules, sales, end) returns events {
      still_heeds(found, earlier, term, events, presences, end)
    }
  }

  prove heeds_test(found, all[at], sales, presences, as_of)
  prove if found is some(registration) and at + 1 < all.size {
    day_of(registration.trigger.date()) <= day_of(all[at + 1].first_date())
  }
}

proof fn still_heeds(
  found: Registration?,
  duty: Registration?,
  term: Term,
  events: [Event],
  presences: [Presence],
  last: Date,
) {
  require covers(found, duty)
  claim if heeds_sales(duty, term, events, last) { heeds_sales(found, term, events, last) }
  claim if heeds_presences(duty, term, presences, last) {
    heeds_presences(found, term, presences, last)
  }

  prove every rule: Deadline {
    every day: Day {
      if heeds(duty, rule, day) { heeds(found, rule, day) }
    }
  }
}

// What the duties rely on of a test's timeline, which runs to a day on which it's in force.
spec fn is_timeline_of(events: [Event], term: Term, last: Date) -> Bool {
  is_in_order(events)
    and falls_as_days_leave(events)
    and day_of(term.first_date()) <= day_of(last)
    and every event in events {
      not excludes(term.rules, event.sale) and day_of(event.date) <= day_of(last)
    }
}

// Adds the duties that arose under one test, by the end of `last`, to those of the earlier tests.
fn with_duties(
  earlier: Registration?,
  term: Term,
  events: [Event],
  presences: [Presence],
  last: Date,
) -> Registration? {
  proved require is_timeline_of(events, term, last), is_due_after_trigger(earlier)
  proved require if earlier is some(duty) {
    day_of(duty.trigger.date()) <= day_of(term.first_date())
  }

  claim if succeeds { adds_duties(result, earlier, term, events, presences, last) }

  // A deadline that's beyond the calendar can't bring another forward, and mustn't hide it.
  by_sale = sale_duty(term, events, last) catch e {
    if earlier is none { fail e } else { none }
  }

  by_presence = presence_duty(term, presences, last) catch e {
    if earlier is none { fail e } else { none }
  }

  duties = earliest(earlier, earliest(by_presence, by_sale))
  proof still_heeds(duties, by_sale, term, events, presences, last)
  proof still_heeds(duties, by_presence, term, events, presences, last)
  proof still_heeds(duties, earlier, term, events, presences, last)
  duties
}

fn sale_duty(term: Term, events: [Event], last: Date) -> Registration? {
  proved require is_timeline_of(events, term, last)
  claim if succeeds { heeds_sales(result, term, events, last) }
  claim if succeeds and result is some(duty) {
    duty.trigger is :sale(_)
      and duty.hastened_by is none
      and has_happened(term, events, [], last, duty.trigger)
      and is_deadline_of(term.rules, duty.trigger, duty.deadline)
  }

  claim if fails {
    every duty: Registration {
      if day_of(duty.trigger.date()) <= day_of(term.first_date()) {
        heeds_sales(duty, term, events, last)
      }
    }
  }

  trigger = try (past_sale_trigger(term, events) else sale_trigger(term, events, last))
  Registration { deadline: term.rules.deadline.date(trigger.met_on), trigger: :sale(trigger) }
}

fn past_sale_trigger(term: Term, events: [Event]) -> SaleTrigger? {
  spec rules = term.rules

  proved require is_in_order(events)
  claim (result is not none)
    == (term.from is some(date) and is_met_already(rules.threshold, rules.period, events, date))
  claim match result {
    some(by) => is_past_sale_trigger(term, events, by)
      and by.test_from == term.from
      and term.from == by.met_on
      and any event in events { event.sale == by.sale }
    none => starts_under(rules.threshold, rules.period, events, term.first_date())
  }

  from = try term.from
  finding = try look_back(term.rules.threshold, term.rules.period, events, from)
  SaleTrigger {
    sale: events[finding.sale_at].sale,
    measured_from: finding.measured_from,
    measured_to: finding.measured_to,
    met_on: from,
    totals: finding.totals,
    test_from: from,
  }
}

fn sale_trigger(term: Term, events: [Event], last: Date) -> SaleTrigger? {
  spec rules = term.rules

  proved require is_timeline_of(events, term, last)
  proved require starts_under(term.rules.threshold, term.rules.period, events, term.first_date())
  claim succeeds
  claim if succeeds and result is some(by) { has_happened(term, events, [], last, :sale(by)) }
  claim if succeeds {
    every at in 0..events.size {
      if satisfies_test(rules.threshold, rules.period, events, at, last, term.first_date()) {
        result is some(by) and day_of(by.met_on) <= test_day(rules.period, events[at].date)
      }
    }
  }

  Region { threshold, period, .. } = term.rules
  crossing = try find_crossing(threshold, period, events, last, term.first_date())
  last_date = events[crossing.tested_at].date
  SaleTrigger {
    sale: events[crossing.sale_at].sale,
    measured_from: period.first_date(last_date),
    met_on: period.test_date(last_date),
    totals: crossing.totals,
    test_from: term.from,
  }
}

fn presence_duty(term: Term, presences: [Presence], last: Date) -> Registration? {
  proved require day_of(term.first_date()) <= day_of(last)
  claim if succeeds { heeds_presences(result, term, presences, last) }
  claim if succeeds and result is some(duty) {
    duty.trigger is :presence(_)
      and duty.hastened_by is none
      and has_happened(term, [], presences, last, duty.trigger)
      and is_deadline_of(term.rules, duty.trigger, duty.deadline)
  }

  claim if fails {
    every duty: Registration {
      if day_of(duty.trigger.date()) <= day_of(term.first_date()) {
        heeds_presences(duty, term, presences, last)
      }
    }
  }

  first = try first_presence(term.rules, presences, last)
  trigger = Trigger.presence(PresenceTrigger(first, term.from))
  Registration { deadline: term.rules.presence_deadline.date(trigger.date()), trigger }
}

fn first_presence(rules: Region, presences: [Presence], as_of: Date) -> Presence? {
  claim if result is some(first) { presences.has(first) and is_trigger(rules, first, as_of) }
  claim every presence in presences {
    if is_trigger(rules, presence, as_of) {
      result is some(first) and day_of(first.since) <= day_of(presence.since)
    }
  }

  presences
    .filter(
      presence => rules.presence.has(presence.kind) and day_of(presence.since) <= day_of(as_of)
    )
    .min_by(presence => day_of(presence.since))
}

// Reports the earlier trigger and the earlier deadline. On a tie, `a` comes first.
fn earliest(a: Registration?, b: Registration?) -> Registration? {
  claim (result is none) == (a is none and b is none)
  claim covers(result, a), covers(result, b)
  claim if is_due_after_trigger(a) and is_due_after_trigger(b) { is_due_after_trigger(result) }
  claim if result is some(both) {
    (has_trigger_of(both, a) or has_trigger_of(both, b))
      and (has_deadline_of(both, a) or has_deadline_of(both, b))
  }

  (some(x), some(y)) = (a, b) else return a else b

  (first, second) = if day_of(y.trigger.date()) < day_of(x.trigger.date()) {
    (y, x)
  } else {
    (x, y)
  }

  if day_of(second.deadline) < day_of(first.deadline) {
    Registration {
      trigger: first.trigger,
      deadline: second.deadline,
      hastened_by: second.hastened_by else second.trigger,
    }
  } else {
    first
  }
}

spec fn covers(found: Registration?, other: Registration?) -> Bool {
  duty = other else return true
  found is some(registration)
    and day_of(registration.trigger.date()) <= day_of(duty.trigger.date())
    and day_of(registration.deadline) <= day_of(duty.deadline)
}

spec fn has_trigger_of(registration: Registration, other: Registration?) -> Bool {
  other is some(duty) and registration.trigger == duty.trigger
}

spec fn has_deadline_of(registration: Registration, other: Registration?) -> Bool {
  other is some(duty)
    and registration.deadline == duty.deadline
    and most_urgent(registration) == most_urgent(duty)
}
