// Where a seller stands in one region: required to register, approaching, or below the threshold.

pub module

import json { Json }
import time { Date }
import ./crossing { Crossing, find_crossing, is_first_crossing, satisfies_test }
import ./deadline { Deadline, is_due_on }
import ./period { Day, day_of, is_start_date, start_day, test_day }
import ./progress { Progress, is_progress_of, is_safe_to_sell, measure_progress }
import ./records { BookedSale, Name, Presence, Sale }
import ./region { Region, excludes }
import ./threshold { Totals, approaches, meets }
import ./timeline { Event, counted_cents, is_in_order, timeline }

pub data Report { region: Name, standing: Standing }

pub type Standing = required(Registration) | approaching(Progress) | below(Progress)

// `trigger` is the earliest event that satisfied the region's test. Sales and presence can have
// different deadlines, so a later event may bring the deadline forward, and is then `hastened_by`.
pub data Registration { trigger: Trigger, deadline: Date, hastened_by: Trigger? = none }

pub type Trigger = sale(SaleTrigger) | presence(Presence)

// `totals` is what the region counted from `measured_from` until its test on `met_on`.
pub data SaleTrigger { sale: Sale, measured_from: Date, met_on: Date, totals: Totals }

pub Report is Json
pub Standing is Json { tag = :member("status") }
pub Trigger is Json { tag = :member("type") }

// Returns the date on which the duty to register arose.
pub fn Trigger.date(self) -> Date {
  claim if self is :sale(by) { result == by.met_on }
  claim if self is :presence(presence) { result == presence.since }

  match self {
    :sale(trigger) => trigger.met_on
    :presence(presence) => presence.since
  }
}

spec fn is_trigger(region: Region, presence: Presence, as_of: Date) -> Bool {
  day_of(presence.since) <= day_of(as_of) and any kind in region.presence { kind == presence.kind }
}

// Whether this gives the sale, the period and the totals of the first crossing.
spec fn is_sale_trigger(region: Region, events: [Event], as_of: Date, by: SaleTrigger) -> Bool {
  any crossing: Crossing {
    is_first_crossing(region.threshold, region.period, events, as_of, crossing)
      and by.sale == events[crossing.sale_at].sale
      and by.totals == crossing.totals
      and is_start_date(region.period, events[crossing.tested_at].date, by.measured_from)
      and day_of(by.met_on) == test_day(region.period, events[crossing.tested_at].date)
  }
}

spec fn has_happened(
  region: Region,
  events: [Event],
  presences: [Presence],
  as_of: Date,
  trigger: Trigger,
) -> Bool {
  match trigger {
    :sale(by) => is_sale_trigger(region, events, as_of, by)
    :presence(presence) => presences.has(presence) and is_trigger(region, presence, as_of)
  }
}

spec fn is_deadline_of(region: Region, trigger: Trigger, due: Date) -> Bool {
  match trigger {
    :sale(by) => is_due_on(region.deadline, by.met_on, due)
    :presence(presence) => is_due_on(region.presence_deadline, presence.since, due)
  }
}

// Whether `date` is no later than the rule allows, for a duty that arose on the day `arose_on`.
spec fn is_in_time(date: Date, rule: Deadline, arose_on: Day) -> Bool {
  every start: Date {
    every due: Date {
      if day_of(start) == arose_on and is_due_on(rule, start, due) { day_of(date) <= day_of(due) }
    }
  }
}

internal fn standing(
  region: Region,
  sales: [BookedSale],
  presences: [Presence],
  as_of: Date,
) -> Standing {
  // Registering is required exactly when a presence or the sales have satisfied the region's test.
  claim if succeeds and timeline(region, sales, as_of) returns counted {
    (result is :required(_))
      == (presences.any(presence => is_trigger(region, presence, as_of))
        or any at in 0..counted.size {
          satisfies_test(region.threshold, region.period, counted, at, as_of)
        })
  }

  // Staff or stock that the region counts always make registering required, and the reported
  // trigger is never later than any of them.
  claim if succeeds {
    every presence in presences {
      if is_trigger(region, presence, as_of) {
        result is :required(registration)
          and day_of(registration.trigger.date()) <= day_of(presence.since)
      }
    }
  }

  // Nor is it later than any test that the sales satisfied.
  claim if succeeds and timeline(region, sales, as_of) returns counted {
    every at in 0..counted.size {
      if satisfies_test(region.threshold, region.period, counted, at, as_of) {
        result is :required(registration)
          and day_of(registration.trigger.date()) <= test_day(region.period, counted[at].date)
      }
    }
  }

  // The events that the report names did satisfy the region's test.
  claim if succeeds
      and result is :required(registration)
      and timeline(region, sales, as_of) returns counted {
    has_happened(region, counted, presences, as_of, registration.trigger)
      and if registration.hastened_by is some(later) {
        has_happened(region, counted, presences, as_of, later)
      }
  }

  // The deadline is that of an event which the report names, and is never before the trigger.
  claim if succeeds and result is :required(registration) {
    is_deadline_of(
      region,
      registration.hastened_by else registration.trigger,
      registration.deadline,
    ) and day_of(registration.deadline) >= day_of(registration.trigger.date())
  }

  // Registering on it is in time for every presence and every satisfied test, named or not.
  claim if succeeds and result is :required(registration) {
    every presence in presences {
      if is_trigger(region, presence, as_of) {
        is_in_time(registration.deadline, region.presence_deadline, day_of(presence.since))
      }
    }
  }

  claim if succeeds
      and result is :required(registration)
      and timeline(region, sales, as_of) returns counted {
    every at, event in counted {
      if satisfies_test(region.threshold, region.period, counted, at, as_of) {
        is_in_time(registration.deadline, region.deadline, test_day(region.period, event.date))
      }
    }
  }

  // A sale that the region excludes is never the trigger, and adds nothing to the total.
  claim if succeeds and result is :required(registration) and registration.trigger is :sale(by) {
    not excludes(region, by.sale)
  }

  claim if succeeds and result is :approaching(progress) | :below(progress) {
    progress.totals.sales.units
      == sales.sum(booked => counted_cents(region, booked, start_day(region.period, as_of), as_of))
  }

  claim if succeeds
      and result is :approaching(progress) | :below(progress)
      and timeline(region, sales, as_of) returns counted {
    is_progress_of(progress, region.threshold, region.period, counted, as_of)
      and is_safe_to_sell(progress, region.threshold, region.period, counted, as_of)
  }

  claim if succeeds and result is :approaching(progress) | :below(progress) {
    (result is :approaching(_))
      == approaches(region.threshold, progress.totals.sales.units, progress.totals.transactions)
  }

  // Nobody whose totals meet the threshold is told that they're below it.
  claim if succeeds and result is :below(progress) {
    not meets(region.threshold, progress.totals.sales.units, progress.totals.transactions)
  }

  events = timeline(region, sales, as_of)
  by_sale = sale_duty(region, events, as_of)
  by_presence = presence_duty(region, presences, as_of)
  if earliest(by_presence, by_sale) is some(registration) { return :required(registration) }

  so_far = measure_progress(region.threshold, region.period, events, as_of)
  if region.threshold.is_near(so_far.totals) { :approaching(so_far) } else { :below(so_far) }
}

// One reason to register, with its own deadline.
data Duty { trigger: Trigger, deadline: Date }

fn sale_duty(region: Region, events: [Event], as_of: Date) -> Duty? {
  proved require is_in_order(events)
  claim if succeeds and result is some(duty) {
    duty.trigger is :sale(by)
      and is_sale_trigger(region, events, as_of, by)
      and is_deadline_of(region, duty.trigger, duty.deadline)
  }

  claim if succeeds {
    every at in 0..events.size {
      if satisfies_test(region.threshold, region.period, events, at, as_of) {
        result is some(duty)
          and day_of(duty.trigger.date()) <= test_day(region.period, events[at].date)
          and is_in_time(duty.deadline, region.deadline, test_day(region.period, events[at].date))
      }
    }
  }

  crossing = try find_crossing(region.threshold, region.period, events, as_of)
  last_date = events[crossing.tested_at].date
  trigger = SaleTrigger {
    sale: events[crossing.sale_at].sale,
    measured_from: region.period.first_date(last_date),
    met_on: region.period.test_date(last_date),
    totals: crossing.totals,
  }

  Duty { deadline: region.deadline.date(trigger.met_on), trigger: :sale(trigger) }
}

fn presence_duty(region: Region, presences: [Presence], as_of: Date) -> Duty? {
  claim if succeeds and result is some(duty) { is_deadline_of(region, duty.trigger, duty.deadline) }

  first = try presences
    .filter(
      presence => region.presence.has(presence.kind) and day_of(presence.since) <= day_of(as_of)
    )
    .min_by(presence => day_of(presence.since))
  Duty { trigger: :presence(first), deadline: region.presence_deadline.date(first.since) }
}

// Reports the earlier trigger and the earlier deadline. On a tie, `a` comes first.
fn earliest(a: Duty?, b: Duty?) -> Registration? {
  claim (result is none) == (a is none and b is none)
  claim if a is some(duty) { result is some(registration) and covers(registration, duty) }
  claim if b is some(duty) { result is some(registration) and covers(registration, duty) }

  (some(x), some(y)) = (a, b) else {
    only = try (a else b)
    return Registration { trigger: only.trigger, deadline: only.deadline }
  }

  (first, second) = if day_of(y.trigger.date()) < day_of(x.trigger.date()) {
    (y, x)
  } else {
    (x, y)
  }

  if day_of(second.deadline) < day_of(first.deadline) {
    Registration { trigger: first.trigger, deadline: second.deadline, hastened_by: second.trigger }
  } else {
    Registration { trigger: first.trigger, deadline: first.deadline }
  }
}

spec fn covers(registration: Registration, duty: Duty) -> Bool {
  day_of(registration.trigger.date()) <= day_of(duty.trigger.date())
    and day_of(registration.deadline) <= day_of(duty.deadline)
}
