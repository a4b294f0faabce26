// Helpers for the tests in this folder, which run the real command on a small shop's files.
import server/scenarios { CommandResult, run_command, write_file }
import ../main { header, sales_only, with_example }

// One entry of the regions file. A test gives only the fields that matter to it. Each but `name` is
// the JSON for its value, and one that's none is left out of the file.
pub data Region {
  name: Text = "North",
  threshold: Text = `{"sales": {"more_than": 1000}}`,
  period: Text = `{"kind": "year_to_date"}`,
  deadline: Text = `{"days_after": 30}`,
  marketplace_sales: Text? = none,
  excluded_goods: Text? = none,
  refunds: Text? = none,
  presence: Text? = none,
  presence_deadline: Text? = none,
  changes: List<Text> = [],
}

pub const yearly = `{"kind": "completed", "months": 12, "tested": "yearly"}`
pub const deducted = `"deducted"`

pub fn sales_over(limit: Int) -> Text { "\{\"sales\": \{\"more_than\": {limit}}}" }

pub fn days_after(days: Int) -> Text { "\{\"days_after\": {days}}" }

// These two are changes that give just one field.
pub fn limit_from(date: Str, limit: Int) -> Text {
  "\{\"from\": \"{date}\", \"threshold\": {sales_over(limit)}}"
}

pub fn deadline_from(date: Str, days: Int) -> Text {
  "\{\"from\": \"{date}\", \"deadline\": {days_after(days)}}"
}

fn Region.json(self) -> Text {
  changes = if @changes.is_empty() { none } else { some("[{@changes.join(", ")}]") }
  fields: List<(Text, Text?)> = [
    ("name", "\"{@name}\""),
    ("threshold", @threshold),
    ("period", @period),
    ("deadline", @deadline),
    ("marketplace_sales", @marketplace_sales),
    ("excluded_goods", @excluded_goods),
    ("refunds", @refunds),
    ("presence", @presence),
    ("presence_deadline", @presence_deadline),
    ("changes", changes),
  ]
  given = fields.filter_map(((name, value)) => value.map(json => "\"{name}\": {json}"))
  "\{{given.join(", ")}}"
}

// `orders` and `presence` are rows with no header. `refunds` has its own, since its columns vary.
pub data Shop {
  regions: List<Region> = [Region {}],
  orders_header: Text = header,
  orders: Text = "",
  refunds: Text? = none,
  presence: Text? = none,
}

pub fn Shop.run(self, options: Str = "--as-of 2026-09-30") -> CommandResult {
  var result = CommandResult {}
  with_example(() => {
    var files: Text = sales_only
    write_file("regions", "[{@regions.map(region => region.json()).join(",\n")}]")
    write_file("orders", @orders_header + @orders)
    if @refunds is some(lines) {
      write_file("refunds", lines)
      files.add(" --refunds refunds")
    }

    if @presence is some(rows) {
      write_file("presence", "region,kind,since,label\n" + rows)
      files.add(" --presence presence")
    }

    result = run_command("{files} {options}")
  })

  result
}

// A run that succeeds, and prints just these lines.
pub fn printed(lines: Str) -> CommandResult { CommandResult { stdout: "{lines}\n" } }

// A run that stops at an invalid record, and prints no report.
pub fn refused(message: Str) -> CommandResult {
  CommandResult { exit_code: 1, stderr: "nexus: {message}\n" }
}
