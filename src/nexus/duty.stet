// The duties to register that arise under one of a region's tests, and their deadlines.
import time { Date }
import ./crossing { Crossing, find_crossing, is_first_crossing, satisfies_test, starts_under }
import ./deadline { Deadline, is_due_on }
import ./look_back { Finding, is_finding, is_met_already, look_back }
import ./period { Day, day_of, is_start_date, test_day }
import ./records { Presence }
import ./region { Region, excludes }
import ./report { PresenceTrigger, SaleTrigger, Trigger }
import ./term { Term }
import ./timeline { Event, falls_as_days_leave, is_in_order }

// A duty to register, by the region's own dates. Several are summed up as one, with the earliest
// trigger and the earliest deadline. If that's a later duty's deadline, `hastened_by` is its
// trigger.
internal data Duty { trigger: Trigger, deadline: Date, hastened_by: Trigger? = none }

internal spec fn is_trigger(region: Region, presence: Presence, as_of: Date) -> Bool {
  day_of(presence.since) <= day_of(as_of) and any kind in region.presence { kind == presence.kind }
}

// Whether this gives the sale, the period and the totals of the first crossing.
spec fn is_sale_trigger(term: Term, events: [Event], as_of: Date, by: SaleTrigger) -> Bool {
  opaque
  Region { threshold, period, .. } = term.rules
  any crossing: Crossing {
    is_first_crossing(threshold, period, events, as_of, term.first_date(), crossing)
      and by.sale == events[crossing.sale_at].sale
      and by.totals == crossing.totals
      and is_start_date(period, events[crossing.tested_at].date, by.measured_from)
      and by.measured_to is none
      and day_of(by.met_on) == test_day(period, events[crossing.tested_at].date)
  }
}

// Whether this gives the sale, the period and the totals that the test's look back found.
spec fn is_past_sale_trigger(term: Term, events: [Event], by: SaleTrigger) -> Bool {
  opaque
  term.from == by.met_on and any finding: Finding {
    is_finding(finding, term.rules.threshold, term.rules.period, events, by.met_on)
      and finding.sale_at < events.size
      and by.sale == events[finding.sale_at].sale
      and by.totals == finding.totals
      and by.measured_from == finding.measured_from
      and by.measured_to == finding.measured_to
  }
}

// Whether the trigger gave a duty under this test, on a day from its first to `last`.
internal spec fn has_happened(
  term: Term,
  events: [Event],
  presences: [Presence],
  last: Date,
  trigger: Trigger,
) -> Bool {
  opaque
  trigger.test_from() == term.from
    and day_of(term.first_date()) <= day_of(trigger.date()) <= day_of(last)
    and match trigger {
      :sale(by) => not excludes(term.rules, by.sale)
        and (is_past_sale_trigger(term, events, by) or is_sale_trigger(term, events, last, by))
      :presence(by) => any presence in presences {
        presence == Presence { region: by.region, kind: by.kind, since: by.since, label: by.label }
          and is_trigger(term.rules, presence, last)
      }
    }
}

internal spec fn is_deadline_of(region: Region, trigger: Trigger, due: Date) -> Bool {
  opaque
  day_of(due) >= day_of(trigger.date()) and match trigger {
    :sale(_) => is_due_on(region.deadline, trigger.date(), due)
    :presence(_) => is_due_on(region.presence_deadline, trigger.date(), due)
  }
}

// The trigger whose deadline is reported.
internal spec fn most_urgent(duty: Duty) -> Trigger { duty.hastened_by else duty.trigger }

// Whether `date` is no later than the rule allows, for a duty that arose on the day `arose_on`.
internal spec fn is_in_time(date: Date, rule: Deadline, arose_on: Day) -> Bool {
  opaque
  every start: Date {
    every due: Date {
      if day_of(start) == arose_on and is_due_on(rule, start, due) { day_of(date) <= day_of(due) }
    }
  }
}

// Whether registering is required, with a trigger and a deadline no later than this duty's.
spec fn heeds(found: Duty?, rule: Deadline, arose_on: Day) -> Bool {
  found is some(duty)
    and day_of(duty.trigger.date()) <= arose_on
    and is_in_time(duty.deadline, rule, arose_on)
}

internal spec fn heeds_presences(
  found: Duty?,
  term: Term,
  presences: [Presence],
  last: Date,
) -> Bool {
  opaque
  every presence in presences {
    arose_on = max(day_of(presence.since), day_of(term.first_date()))
    if is_trigger(term.rules, presence, last) {
      heeds(found, term.rules.presence_deadline, arose_on)
    }
  }
}

internal spec fn heeds_sales(found: Duty?, term: Term, events: [Event], last: Date) -> Bool {
  opaque
  Region { threshold, period, deadline: rule, .. } = term.rules
  (if term.from is some(from) and is_met_already(threshold, period, events, from) {
    heeds(found, rule, day_of(from))
  })
    and every at in 0..events.size {
      if satisfies_test(threshold, period, events, at, last, term.first_date()) {
        heeds(found, rule, test_day(period, events[at].date))
      }
    }
}

internal spec fn is_due_after_trigger(found: Duty?) -> Bool {
  if found is some(duty) { day_of(duty.deadline) >= day_of(duty.trigger.date()) }
}

// Whether `found` has just the `earlier` duties and those under this test.
internal spec fn adds_duties(
  found: Duty?,
  earlier: Duty?,
  term: Term,
  events: [Event],
  presences: [Presence],
  last: Date,
) -> Bool {
  heeds_sales(found, term, events, last)
    and heeds_presences(found, term, presences, last)
    and covers(found, earlier)
    and is_due_after_trigger(found)
    and if found is some(now) {
      (has_trigger_of(now, earlier) or has_happened(term, events, presences, last, now.trigger))
        and (has_deadline_of(now, earlier)
          or (has_happened(term, events, presences, last, most_urgent(now))
            and is_deadline_of(term.rules, most_urgent(now), now.deadline)))
    }
}

internal proof fn still_heeds(
  found: Duty?,
  duty: Duty?,
  term: Term,
  events: [Event],
  presences: [Presence],
  last: Date,
) {
  require covers(found, duty)
  claim if heeds_sales(duty, term, events, last) { heeds_sales(found, term, events, last) }
  claim if heeds_presences(duty, term, presences, last) {
    heeds_presences(found, term, presences, last)
  }
}

// What the duties rely on of a test's timeline, which runs to a day on which it's in force.
spec fn is_timeline_of(events: [Event], term: Term, last: Date) -> Bool {
  is_in_order(events)
    and falls_as_days_leave(events)
    and day_of(term.first_date()) <= day_of(last)
    and every event in events {
      not excludes(term.rules, event.sale) and day_of(event.date) <= day_of(last)
    }
}

// Adds the duties that arose under one test, by the end of `last`, to those of the earlier tests.
internal fn with_duties(
  earlier: Duty?,
  term: Term,
  events: [Event],
  presences: [Presence],
  last: Date,
) -> Duty? {
  proved require is_timeline_of(events, term, last), is_due_after_trigger(earlier)
  proved require if earlier is some(duty) {
    day_of(duty.trigger.date()) <= day_of(term.first_date())
  }

  claim if succeeds { adds_duties(result, earlier, term, events, presences, last) }

  // A deadline that's beyond the calendar can't bring another forward, and mustn't hide it.
  by_sale = sale_duty(term, events, last) catch e {
    if earlier is none { fail e } else { none }
  }

  by_presence = presence_duty(term, presences, last) catch e {
    if earlier is none { fail e } else { none }
  }

  duties = earliest(earlier, earliest(by_presence, by_sale))
  proof still_heeds(duties, by_sale, term, events, presences, last)
  proof still_heeds(duties, by_presence, term, events, presences, last)
  proof still_heeds(duties, earlier, term, events, presences, last)
  duties
}

internal fn sale_duty(term: Term, events: [Event], last: Date) -> Duty? {
  proved require is_timeline_of(events, term, last)
  claim if succeeds { heeds_sales(result, term, events, last) }
  claim if succeeds and result is some(duty) {
    duty.trigger is :sale(_)
      and duty.hastened_by is none
      and has_happened(term, events, [], last, duty.trigger)
      and is_deadline_of(term.rules, duty.trigger, duty.deadline)
  }

  claim if fails {
    every duty: Duty {
      if day_of(duty.trigger.date()) <= day_of(term.first_date()) {
        heeds_sales(duty, term, events, last)
      }
    }
  }

  trigger = try (past_sale_trigger(term, events) else sale_trigger(term, events, last))
  Duty { deadline: term.rules.deadline.date(trigger.met_on), trigger: :sale(trigger) }
}

fn past_sale_trigger(term: Term, events: [Event]) -> SaleTrigger? {
  spec rules = term.rules

  proved require is_in_order(events)
  claim (result is not none)
    == (term.from is some(date) and is_met_already(rules.threshold, rules.period, events, date))
  claim match result {
    some(by) => is_past_sale_trigger(term, events, by)
      and by.test_from == term.from
      and term.from == by.met_on
      and any event in events { event.sale == by.sale }
    none => starts_under(rules.threshold, rules.period, events, term.first_date())
  }

  from = try term.from
  finding = try look_back(term.rules.threshold, term.rules.period, events, from)
  SaleTrigger {
    sale: events[finding.sale_at].sale,
    measured_from: finding.measured_from,
    measured_to: finding.measured_to,
    met_on: from,
    totals: finding.totals,
    test_from: from,
  }
}

fn sale_trigger(term: Term, events: [Event], last: Date) -> SaleTrigger? {
  spec rules = term.rules

  proved require is_timeline_of(events, term, last)
  proved require starts_under(term.rules.threshold, term.rules.period, events, term.first_date())
  claim succeeds
  claim if succeeds and result is some(by) { has_happened(term, events, [], last, :sale(by)) }
  claim if succeeds {
    every at in 0..events.size {
      if satisfies_test(rules.threshold, rules.period, events, at, last, term.first_date()) {
        result is some(by) and day_of(by.met_on) <= test_day(rules.period, events[at].date)
      }
    }
  }

  Region { threshold, period, .. } = term.rules
  crossing = try find_crossing(threshold, period, events, last, term.first_date())
  event_date = events[crossing.tested_at].date
  SaleTrigger {
    sale: events[crossing.sale_at].sale,
    measured_from: period.first_date(event_date),
    met_on: period.test_date(event_date),
    totals: crossing.totals,
    test_from: term.from,
  }
}

fn presence_duty(term: Term, presences: [Presence], last: Date) -> Duty? {
  proved require day_of(term.first_date()) <= day_of(last)
  claim if succeeds { heeds_presences(result, term, presences, last) }
  claim if succeeds and result is some(duty) {
    duty.trigger is :presence(_)
      and duty.hastened_by is none
      and has_happened(term, [], presences, last, duty.trigger)
      and is_deadline_of(term.rules, duty.trigger, duty.deadline)
  }

  claim if fails {
    every duty: Duty {
      if day_of(duty.trigger.date()) <= day_of(term.first_date()) {
        heeds_presences(duty, term, presences, last)
      }
    }
  }

  first = try first_presence(term.rules, presences, last)
  trigger = Trigger.presence(PresenceTrigger(first, term.from))
  Duty { deadline: term.rules.presence_deadline.date(trigger.date()), trigger }
}

internal fn first_presence(rules: Region, presences: [Presence], as_of: Date) -> Presence? {
  claim if result is some(first) { presences.has(first) and is_trigger(rules, first, as_of) }
  claim every presence in presences {
    if is_trigger(rules, presence, as_of) {
      result is some(first) and day_of(first.since) <= day_of(presence.since)
    }
  }

  presences
    .filter(
      presence => rules.presence.has(presence.kind) and day_of(presence.since) <= day_of(as_of)
    )
    .min_by(presence => day_of(presence.since))
}

// Reports the earlier trigger and the earlier deadline. On a tie, `a` comes first.
fn earliest(a: Duty?, b: Duty?) -> Duty? {
  claim (result is none) == (a is none and b is none)
  claim covers(result, a), covers(result, b)
  claim if is_due_after_trigger(a) and is_due_after_trigger(b) { is_due_after_trigger(result) }
  claim if result is some(both) {
    (has_trigger_of(both, a) or has_trigger_of(both, b))
      and (has_deadline_of(both, a) or has_deadline_of(both, b))
  }

  (some(x), some(y)) = (a, b) else return a else b

  (first, second) = if day_of(y.trigger.date()) < day_of(x.trigger.date()) {
    (y, x)
  } else {
    (x, y)
  }

  if day_of(second.deadline) < day_of(first.deadline) {
    Duty {
      trigger: first.trigger,
      deadline: second.deadline,
      hastened_by: second.hastened_by else second.trigger,
    }
  } else {
    first
  }
}

spec fn covers(found: Duty?, other: Duty?) -> Bool {
  covered = other else return true
  found is some(duty)
    and day_of(duty.trigger.date()) <= day_of(covered.trigger.date())
    and day_of(duty.deadline) <= day_of(covered.deadline)
}

spec fn has_trigger_of(duty: Duty, other: Duty?) -> Bool {
  other is some(source) and duty.trigger == source.trigger
}

spec fn has_deadline_of(duty: Duty, other: Duty?) -> Bool {
  other is some(source)
    and duty.deadline == source.deadline
    and most_urgent(duty) == most_urgent(source)
}
