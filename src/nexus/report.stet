// What a report says of one region: required to register, approaching, or below the threshold.

pub module

import json { Json }
import time { Date }
import ./period { day_of }
import ./progress { Progress }
import ./records { Name, Presence, PresenceKind, Sale }
import ./threshold { Totals }

pub data Report { region: Name, standing: Standing }

pub type Standing = required(Registration) | approaching(Progress) | below(Progress)

// `trigger` is that of the earliest duty. Sales and presence can have different deadlines, and so
// can two tests, so a later duty may bring the deadline forward, and is then `hastened_by`.
// With working days, `moved_from` is the region's own deadline, if `deadline` has been moved off a
// weekend, and `on_weekend` says that it had to stay on one.
// `coming_deadline` is the earliest that a later report will give on the records so far, if that's
// before `deadline`.
pub data Registration {
  trigger: Trigger,
  deadline: Date,
  on_weekend: Bool = false,
  moved_from: Date? = none,
  hastened_by: Trigger? = none,
  coming_deadline: Date? = none,
}

// In both, `test_from` is the date of the change under which the duty arose, if there was one.
pub type Trigger = sale(SaleTrigger) | presence(PresenceTrigger)

// `totals` is what the region counted from `measured_from` until its test on `met_on`. If that test
// was a look back, it counted only the sales up to `measured_to`.
pub data SaleTrigger {
  sale: Sale,
  measured_from: Date,
  measured_to: Date? = none,
  met_on: Date,
  totals: Totals,
  test_from: Date? = none,
}

pub data PresenceTrigger {
  region: Name,
  kind: PresenceKind,
  since: Date,
  label: Name,
  test_from: Date? = none,
}

pub fn PresenceTrigger.new(presence: Presence, test_from: Date? = none) -> PresenceTrigger {
  Presence { region: name, kind, since, label } = presence
  PresenceTrigger { region: name, kind, since, label, test_from }
}

pub Report is Json
pub Registration is Json { omits_defaults = true }
pub Standing is Json { tag = :member("status") }
pub Trigger is Json { tag = :member("type") }

// Returns the date on which the duty to register arose.
pub fn Trigger.date(self) -> Date {
  claim if self is :sale(by) { result == by.met_on }
  claim if self is :presence(by) {
    day_of(result) == max(day_of(by.since), day_of(by.test_from else by.since))
  }

  match self {
    :sale(trigger) => trigger.met_on
    :presence(PresenceTrigger { since, test_from: some(from), .. })
      if day_of(from) > day_of(since) => from
    :presence(trigger) => trigger.since
  }
}

pub fn Trigger.test_from(self) -> Date? {
  claim if self is :sale(by) { result == by.test_from }
  claim if self is :presence(by) { result == by.test_from }

  match self {
    :sale(trigger) => trigger.test_from
    :presence(trigger) => trigger.test_from
  }
}
