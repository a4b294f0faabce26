// Writes the reports for a person or a program to read.
import json { Json }
import printf
import time { Date }
import zone
import ./nexus/progress { Progress }
import ./nexus/records { Sale }
import ./nexus/report { PresenceTrigger, Registration, Report, Standing, Trigger }
import ./nexus/threshold { Headroom, Totals }
import ./nexus/weekend { is_marked }

data Document { as_of: Date, reports: List<Report> }

Document is Json

pub fn as_json(as_of: Date, take reports: List<Report>) -> Text {
  json.pretty(json.encode(Document { as_of, reports })) + "\n"
}

pub fn as_text(as_of: Date, reports: [Report], working_days: Bool) -> Text {
  var text = "As of {as_of}\n"
  for each in reports {
    text.add("\n")
    for line in lines(each) { text.add("{printf.replace_control_chars(line)}\n") }
    if coming_warning(each.standing, working_days) is some(line) { text.add("  {line}\n") }
  }

  text
}

fn lines(each: Report) -> List<Text> {
  (status, details) = match each.standing {
    :required(registration) => ("required", registration_lines(registration))
    :approaching(progress) => ("approaching", progress_lines(progress))
    :below(progress) => ("below threshold", progress_lines(progress))
  }

  var all: List<Text> = ["{each.region}: {status}"]
  for detail in details { all.push("  {detail}") }
  all
}

fn registration_lines(registration: Registration) -> List<Text> {
  var details: List<Text> = ["Trigger:  {trigger_text(registration.trigger)}"]
  if registration.trigger is :sale(by) {
    last = by.measured_to else by.met_on
    details.push("Counted:  {totals_text(by.totals)}, from {by.measured_from} to {last}")
  }

  due = deadline_text(registration)
  details.push(match registration.hastened_by {
    some(later) => "Deadline: {due}, brought forward by {trigger_text(later)}"
    none => "Deadline: {due}"
  })

  details
}

fn coming_warning(standing: Standing, working_days: Bool) -> Text? {
  :required(Registration { coming_deadline: some(date), .. }) = standing else return none
  coming = if is_marked(date, working_days) { unmoved_text(date) } else { "{date}" }
  "Warning:  on the records so far, the deadline will be brought forward to {coming}"
}

fn deadline_text(registration: Registration) -> Text {
  if registration.on_weekend { return unmoved_text(registration.deadline) }
  own = registration.moved_from else return "{registration.deadline}"
  "{registration.deadline} (moved from {weekday_text(own)} {own})"
}

fn unmoved_text(date: Date) -> Text { "{date} (a {weekday_text(date)}, not moved)" }

fn weekday_text(date: Date) -> Text { zone.format("%A", date.start_of_day()) }

fn progress_lines(progress: Progress) -> List<Text> {
  var details: List<Text> = [
    "Counted:  {totals_text(progress.totals)}, since {progress.measured_from}",
  ]
  if progress.headroom is some(headroom) { details.push("Headroom: {headroom_text(headroom)}") }
  if progress.pending_test is some(end) {
    details.push(
      if progress.next_change is some(change) and change.from <= end {
        "Warning:  the threshold is met, but the test changes before its period ends on {end}"
      } else {
        "Warning:  the threshold is met, and the region tests it on {end}"
      }
    )
  }

  if progress.next_change is some(change) {
    remark = if change.already_met { ", and it's already met" } else { "" }
    details.push("Change:   a new test begins on {change.from}{remark}")
  }

  details
}

fn trigger_text(trigger: Trigger) -> Text {
  event = match trigger {
    :sale(by) => sale_text(by.sale)
    :presence(presence) => presence_text(presence)
  }

  if trigger.test_from() is some(from) { "{event}, under the test from {from}" } else { event }
}

fn sale_text(sale: Sale) -> Text {
  what = match sale.channel {
    :direct => "order"
    :marketplace => "marketplace order"
  }

  "{what} {sale.order}, parcel {sale.parcel}, on {sale.date}"
}

fn presence_text(presence: PresenceTrigger) -> Text {
  what = match presence.kind {
    :staff => "staff"
    :stock => "stock"
    :marketplace_stock => "stock held by a marketplace"
  }

  "{what} ({presence.label}) since {presence.since}"
}

fn totals_text(totals: Totals) -> Text {
  "{totals.sales.text().with_commas()} in {transactions_text(totals.transactions)}"
}

fn headroom_text(headroom: Headroom) -> Text {
  var parts = List<Text>()
  match headroom.sales {
    :left(amount) => parts.push("{amount.text().with_commas()} of sales")
    :reached => parts.push("sales limit reached")
    :no_limit => {}
  }

  match headroom.transactions {
    :left(count) => parts.push(transactions_text(count))
    :reached => parts.push("transaction limit reached")
    :no_limit => {}
  }

  if parts.is_empty() { "no limit" } else { parts.join("; ") }
}

fn transactions_text(count: Int) -> Text { count.with_noun("transaction", "transactions") }
