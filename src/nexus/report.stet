// Where a seller stands in one region: required to register, approaching, or below the threshold.

pub module

import json { Json }
import time { Date }
import ./crossing { Crossing, find_crossing, is_first_crossing, satisfies_test }
import ./deadline { Deadline, is_due_on }
import ./look_back { look_back }
import ./period { Day, day_of, earliest_date, is_start_date, start_day, test_day }
import ./progress { NextChange, Progress, is_progress_of, is_safe_to_sell, measure_progress }
import ./records { BookedSale, Name, Presence, PresenceKind, Sale }
import ./region { Region, excludes }
import ./term { Term, find_in_force, terms }
import ./threshold { Totals, approaches, meets }
import ./timeline { Event, counted_cents, is_in_order, timeline }

pub data Report { region: Name, standing: Standing }

pub type Standing = required(Registration) | approaching(Progress) | below(Progress)

// `trigger` is that of the earliest duty. Sales and presence can have different deadlines, and so
// can two tests, so a later duty may bring the deadline forward, and is then `hastened_by`.
pub data Registration { trigger: Trigger, deadline: Date, hastened_by: Trigger? = none }

// In both, `test_from` is the date of the change under which the duty arose, if there was one.
pub type Trigger = sale(SaleTrigger) | presence(PresenceTrigger)

// `totals` is what the region counted from `measured_from` until its test on `met_on`. If that test
// was a look back, it counted only the sales up to `measured_to`.
pub data SaleTrigger {
  sale: Sale,
  measured_from: Date,
  measured_to: Date? = none,
  met_on: Date,
  totals: Totals,
  test_from: Date? = none,
}

pub data PresenceTrigger {
  region: Name,
  kind: PresenceKind,
  since: Date,
  label: Name,
  test_from: Date? = none,
}

pub fn PresenceTrigger.new(presence: Presence, test_from: Date? = none) -> PresenceTrigger {
  Presence { region: name, kind, since, label } = presence
  PresenceTrigger { region: name, kind, since, label, test_from }
}

pub Report is Json
pub Standing is Json { tag = :member("status") }
pub Trigger is Json { tag = :member("type") }

// Returns the date on which the duty to register arose.
pub fn Trigger.date(self) -> Date {
  claim if self is :sale(by) { result == by.met_on }
  claim if self is :presence(by) {
    day_of(result) == max(day_of(by.since), day_of(by.test_from else by.since))
  }

  match self {
    :sale(trigger) => trigger.met_on
    :presence(PresenceTrigger { since, test_from: some(from), .. })
      if day_of(from) > day_of(since) => from
    :presence(trigger) => trigger.since
  }
}

pub fn Trigger.test_from(self) -> Date? {
  match self {
    :sale(trigger) => trigger.test_from
    :presence(trigger) => trigger.test_from
  }
}

spec fn is_trigger(region: Region, presence: Presence, as_of: Date) -> Bool {
  day_of(presence.since) <= day_of(as_of) and any kind in region.presence { kind == presence.kind }
}

// Whether this gives the sale, the period and the totals of the first crossing.
spec fn is_sale_trigger(region: Region, events: [Event], as_of: Date, by: SaleTrigger) -> Bool {
  any crossing: Crossing {
    is_first_crossing(region.threshold, region.period, events, as_of, earliest_date, crossing)
      and by.sale == events[crossing.sale_at].sale
      and by.totals == crossing.totals
      and is_start_date(region.period, events[crossing.tested_at].date, by.measured_from)
      and day_of(by.met_on) == test_day(region.period, events[crossing.tested_at].date)
  }
}

spec fn has_happened(
  region: Region,
  events: [Event],
  presences: [Presence],
  as_of: Date,
  trigger: Trigger,
) -> Bool {
  match trigger {
    :sale(by) => is_sale_trigger(region, events, as_of, by)
    :presence(by) => any presence in presences {
      by == PresenceTrigger(presence) and is_trigger(region, presence, as_of)
    }
  }
}

spec fn is_deadline_of(region: Region, trigger: Trigger, due: Date) -> Bool {
  match trigger {
    :sale(by) => is_due_on(region.deadline, by.met_on, due)
    :presence(presence) => is_due_on(region.presence_deadline, presence.since, due)
  }
}

// Whether `date` is no later than the rule allows, for a duty that arose on the day `arose_on`.
spec fn is_in_time(date: Date, rule: Deadline, arose_on: Day) -> Bool {
  every start: Date {
    every due: Date {
      if day_of(start) == arose_on and is_due_on(rule, start, due) { day_of(date) <= day_of(due) }
    }
  }
}

internal fn standing(
  region: Region,
  sales: [BookedSale],
  presences: [Presence],
  as_of: Date,
) -> Standing {
  // Registering is required exactly when a presence or the sales have satisfied the region's test.
  claim if succeeds and timeline(region, sales, as_of) returns counted {
    (result is :required(_))
      == (presences.any(presence => is_trigger(region, presence, as_of))
        or any at in 0..counted.size {
          satisfies_test(region.threshold, region.period, counted, at, as_of, earliest_date)
        })
  }

  // Staff or stock that the region counts always make registering required, and the reported
  // trigger is never later than any of them.
  claim if succeeds {
    every presence in presences {
      if is_trigger(region, presence, as_of) {
        result is :required(registration)
          and day_of(registration.trigger.date()) <= day_of(presence.since)
      }
    }
  }

  // Nor is it later than any test that the sales satisfied.
  claim if succeeds and timeline(region, sales, as_of) returns counted {
    every at in 0..counted.size {
      if satisfies_test(region.threshold, region.period, counted, at, as_of, earliest_date) {
        result is :required(registration)
          and day_of(registration.trigger.date()) <= test_day(region.period, counted[at].date)
      }
    }
  }

  // The events that the report names did satisfy the region's test.
  claim if succeeds
      and result is :required(registration)
      and timeline(region, sales, as_of) returns counted {
    has_happened(region, counted, presences, as_of, registration.trigger)
      and if registration.hastened_by is some(later) {
        has_happened(region, counted, presences, as_of, later)
      }
  }

  // The deadline is that of an event which the report names, and is never before the trigger.
  claim if succeeds and result is :required(registration) {
    is_deadline_of(
      region,
      registration.hastened_by else registration.trigger,
      registration.deadline,
    ) and day_of(registration.deadline) >= day_of(registration.trigger.date())
  }

  // Registering on it is in time for every presence and every satisfied test, named or not.
  claim if succeeds and result is :required(registration) {
    every presence in presences {
      if is_trigger(region, presence, as_of) {
        is_in_time(registration.deadline, region.presence_deadline, day_of(presence.since))
      }
    }
  }

  claim if succeeds
      and result is :required(registration)
      and timeline(region, sales, as_of) returns counted {
    every at, event in counted {
      if satisfies_test(region.threshold, region.period, counted, at, as_of, earliest_date) {
        is_in_time(registration.deadline, region.deadline, test_day(region.period, event.date))
      }
    }
  }

  // A sale that the region excludes is never the trigger, and adds nothing to the total.
  claim if succeeds and result is :required(registration) and registration.trigger is :sale(by) {
    not excludes(region, by.sale)
  }

  claim if succeeds and result is :approaching(progress) | :below(progress) {
    progress.totals.sales.units
      == sales.sum(booked => counted_cents(region, booked, start_day(region.period, as_of), as_of))
  }

  claim if succeeds
      and result is :approaching(progress) | :below(progress)
      and timeline(region, sales, as_of) returns counted {
    is_progress_of(progress, region.threshold, region.period, counted, as_of)
      and is_safe_to_sell(progress, region.threshold, region.period, counted, as_of)
  }

  claim if succeeds and result is :approaching(progress) | :below(progress) {
    (result is :approaching(_))
      == approaches(region.threshold, progress.totals.sales.units, progress.totals.transactions)
  }

  // Nobody whose totals meet the threshold is told that they're below it.
  claim if succeeds and result is :below(progress) {
    not meets(region.threshold, progress.totals.sales.units, progress.totals.transactions)
  }

  all = terms(region)
  now = find_in_force(all, as_of)
  var earlier: Registration? = none
  for term in all[..now] {
    last = term.last_date(as_of) else continue
    earlier = with_duties(earlier, term, timeline(term.rules, sales, last), presences, last)
  }

  rules = all[now].rules
  events = timeline(rules, sales, as_of)
  if with_duties(earlier, all[now], events, presences, as_of) is some(registration) {
    return :required(registration)
  }

  var so_far = measure_progress(
    rules.threshold,
    rules.period,
    events,
    as_of,
    proof_only(all[now].first_date()),
  )
  if all.get(now + 1) is some(next) { so_far.next_change = preview(next, sales, presences, as_of) }
  if rules.threshold.is_near(so_far.totals) { :approaching(so_far) } else { :below(so_far) }
}

fn preview(next: Term, sales: [BookedSale], presences: [Presence], as_of: Date) -> NextChange {
  rules = next.rules
  from = next.first_date()
  already_met = first_presence(rules, presences, as_of) is not none
    or look_back(rules.threshold, rules.period, timeline(rules, sales, as_of), from) is not none
  NextChange { from, already_met }
}

// Adds the duties that arose under one test, by the end of `as_of`, to those of the earlier tests.
fn with_duties(
  earlier: Registration?,
  term: Term,
  events: [Event],
  presences: [Presence],
  as_of: Date,
) -> Registration? {
  // A deadline that's beyond the calendar can't bring another forward, and mustn't hide it.
  by_sale = sale_duty(term, events, as_of) catch e {
    if earlier is none { fail e } else { none }
  }

  by_presence = presence_duty(term, presences, as_of) catch e {
    if earlier is none { fail e } else { none }
  }

  earliest(earlier, earliest(by_presence, by_sale))
}

fn sale_duty(term: Term, events: [Event], as_of: Date) -> Registration? {
  trigger = try (past_sale_trigger(term, events) else sale_trigger(term, events, as_of))
  Registration { deadline: term.rules.deadline.date(trigger.met_on), trigger: :sale(trigger) }
}

fn past_sale_trigger(term: Term, events: [Event]) -> SaleTrigger? {
  from = try term.from
  finding = try look_back(term.rules.threshold, term.rules.period, events, from)
  SaleTrigger {
    sale: events[finding.sale_at].sale,
    measured_from: finding.measured_from,
    measured_to: finding.measured_to,
    met_on: from,
    totals: finding.totals,
    test_from: from,
  }
}

fn sale_trigger(term: Term, events: [Event], as_of: Date) -> SaleTrigger? {
  proved require is_in_order(events)
  claim if succeeds and result is some(by) { is_sale_trigger(term.rules, events, as_of, by) }

  Region { threshold, period, .. } = term.rules
  crossing = try find_crossing(threshold, period, events, as_of, term.first_date())
  last_date = events[crossing.tested_at].date
  SaleTrigger {
    sale: events[crossing.sale_at].sale,
    measured_from: period.first_date(last_date),
    met_on: period.test_date(last_date),
    totals: crossing.totals,
    test_from: term.from,
  }
}

fn presence_duty(term: Term, presences: [Presence], as_of: Date) -> Registration? {
  claim if succeeds and result is some(duty) {
    is_deadline_of(term.rules, duty.trigger, duty.deadline)
  }

  trigger =
    Trigger.presence(PresenceTrigger(try first_presence(term.rules, presences, as_of), term.from))
  Registration { deadline: term.rules.presence_deadline.date(trigger.date()), trigger }
}

fn first_presence(rules: Region, presences: [Presence], as_of: Date) -> Presence? {
  presences
    .filter(
      presence => rules.presence.has(presence.kind) and day_of(presence.since) <= day_of(as_of)
    )
    .min_by(presence => day_of(presence.since))
}

// Reports the earlier trigger and the earlier deadline. On a tie, `a` comes first.
fn earliest(a: Registration?, b: Registration?) -> Registration? {
  claim (result is none) == (a is none and b is none)
  claim if a is some(duty) { result is some(registration) and covers(registration, duty) }
  claim if b is some(duty) { result is some(registration) and covers(registration, duty) }

  (some(x), some(y)) = (a, b) else return a else b

  (first, second) = if day_of(y.trigger.date()) < day_of(x.trigger.date()) {
    (y, x)
  } else {
    (x, y)
  }

  if day_of(second.deadline) < day_of(first.deadline) {
    Registration {
      trigger: first.trigger,
      deadline: second.deadline,
      hastened_by: second.hastened_by else second.trigger,
    }
  } else {
    first
  }
}

spec fn covers(registration: Registration, duty: Registration) -> Bool {
  day_of(registration.trigger.date()) <= day_of(duty.trigger.date())
    and day_of(registration.deadline) <= day_of(duty.deadline)
}
