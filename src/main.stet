// The command that drives the library in nexus/. It reads the bookkeeper's files, and prints where
// the seller stands in each region.
import cli
import io
import system
import time { Date }
import zone
import ./display
import ./nexus/books { Books }
import ./nexus/formats { InvalidInput }
import ./nexus/period

// Reports where a seller's sales, staff or stock have triggered a duty to register for sales tax.
data Options {
  regions: cli.File,    // each region's test, as JSON
  orders: cli.File,     // the sales, as CSV
  refunds: cli.File?,   // the refunds, as CSV
  presence: cli.File?,  // where staff and stock are, as CSV
  as_of: Date?,         // report on the end of this day, in place of today
  working_days: Bool,   // move weekend deadlines to the Friday before, but never before the trigger
  json: Bool,           // print the report as JSON
}

Options is cli.Cli { as_of as "--as-of DATE" }

data Failure { kind: FailureKind, message: Text }

table FailureKind | exit_code: u8 {
  invalid_records | 1
  cannot_start    | 2
  output_lost     | 3
}

fn load(file: cli.File, add: fn(Str) fails InvalidInput) {
  text = io.read_text(file.path()) catch e { fail Failure { kind: :cannot_start, message: "{e}" } }
  add(text) catch e {
    fail Failure { kind: :invalid_records, message: "{file.text()}: {e}" }
  }
}

fn read_books(options: Options) -> Books {
  // A record that the books refuse stops the report.
  claim if succeeds {
    Books.add_region never failed and Books.add_sale never failed
  }

  claim if succeeds {
    Books.add_refund never failed and Books.add_presence never failed
  }

  var books = Books()
  load(options.regions, text => formats.add_regions(edit books, text))
  load(options.orders, text => formats.add_orders(edit books, text))
  if options.refunds is some(file) { load(file, text => formats.add_refunds(edit books, text)) }
  if options.presence is some(file) { load(file, text => formats.add_presences(edit books, text)) }
  books
}

fn today() -> Date {
  local = zone.local(system.time_zone()) catch e {
    fail Failure { kind: :cannot_start, message: "{e}, so give --as-of" }
  }

  local.to_local(Clock.now()).date
}

fn run(options: Options) {
  as_of = options.as_of else today()
  reports = read_books(options).report(as_of, options.working_days) catch period.BeyondCalendar(e) {
    fail Failure { kind: :invalid_records, message: "{e}" }
  }

  output = if options.json {
    display.as_json(as_of, reports)
  } else {
    display.as_text(as_of, reports, options.working_days)
  }

  io.with_stdout(add => add(output)) catch e {
    fail Failure { kind: :output_lost, message: "the output is incomplete: {e}" }
  }
}

fn main() -> u8 {
  // Otherwise only an option's last file would be read, and the others' records would be lost.
  options = cli.read<Options>("nexus", reject_repeats: true) catch e { return cli.report(e) }
  run(options) catch e {
    return io.report(e.kind.exit_code, "nexus: {system.unquoted_line(e.message)}")
  }

  0
}
