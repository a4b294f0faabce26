// These tests run the real main on a simulated machine, to try its files, options and exit codes.
// Those in command/ try what it reports, with a file for each subject.
import server/scenarios { CommandResult, run_command, start_command, write_file }

const regions: Str = embed "../example/regions.json"
const orders: Str = embed "../example/orders.csv"
const refunds: Str = embed "../example/refunds.csv"
const presence: Str = embed "../example/presence.csv"
const expected_report: Str = embed "../example/report.txt"
const expected_json: Str = embed "../example/report.json"

pub const header = "order,parcel,date,region,channel,goods,amount\n"
pub const sales_only = "--regions regions --orders orders"
pub const everything = "--regions regions --orders orders --refunds refunds --presence presence"

// Runs a test's commands on a machine that starts with the example's files.
pub fn with_example(scene: fn()) {
  scenarios.run(
    main,
    autostart: false,
    files: [("regions", regions), ("orders", orders), ("refunds", refunds), ("presence", presence)],
    scene,
  )
}

test "the example's report" with scenarios {
  with_example(() => {
    expect run_command("{everything} --as-of 2026-09-30")
      == CommandResult { stdout: expected_report }
  })
}

test "the example's report as JSON" with scenarios {
  with_example(() => {
    expect run_command("{everything} --as-of 2026-09-30 --json")
      == CommandResult { stdout: expected_json }
  })
}

test "the report is as of today unless a date is given" with scenarios {
  with_example(() => {
    expect run_command(sales_only).stdout.starts_with("As of 2027-03-01\n")
  })
}

test "a record can't put control characters in the report" with scenarios {
  with_example(() => {
    write_file("presence", "region,kind,since,label\nWestland,staff,2026-06-20,\"a\nb\u{1b}\"\n")
    expect run_command(everything).stdout.contains("staff (a\u{fffd}b\u{fffd}) since")
  })
}

test "a record that can't be placed stops the report" with scenarios {
  with_example(() => {
    write_file("refunds", "order,date,amount\n1001,2026-03-01,5\n9,2026-03-01,5\n")
    expect run_command(everything) == CommandResult {
      exit_code: 1,
      stderr: "nexus: refunds: no sale matches this refund of order 9, on line 3\n",
    }
  })
}

test "a bad last row in any file of records stops the report" with scenarios {
  (file, text, message) = each(
    (
      "orders",
      orders + "1001,1,2026-02-03,Northland,direct,Furniture,1",
      "parcel 1 of order 1001 already has a sale of furniture, on line 11",
    ),
    (
      "orders",
      orders + "9,1,2026-02-03,Northland,direct,food,92233720368547758",
      "the sales to Northland are too large to add up, on line 11",
    ),
    (
      "refunds",
      refunds + "1002,1,,2026-04-01,1",
      "several sales of order 1002 match this refund, so give its channel, parcel and goods, on line 4",
    ),
    (
      "refunds",
      refunds + "1001,,,2026-02-02,1",
      "this refund of order 1001 is before its sale on 2026-02-03, on line 4",
    ),
    (
      "presence",
      presence + "Nowhere,staff,2099-01-01,Bo",
      "there's no test for the region Nowhere, on line 4",
    ),
  )
  with_example(() => {
    write_file(file, text)
    expect run_command(everything)
      == CommandResult { exit_code: 1, stderr: "nexus: {file}: {message}\n" }
  })
}

test "a second test for one region stops the report" with scenarios {
  with_example(() => {
    write_file("regions", regions.replace("Westland", "EASTLAND"))
    expect run_command(everything) == CommandResult {
      exit_code: 1,
      stderr: "nexus: regions: there are two tests for the region EASTLAND\n",
    }
  })
}

test "a deadline that's beyond the calendar stops the report" with scenarios {
  with_example(() => {
    write_file("orders", header + "1,1,9999-12-30,Eastland,direct,books,50000\n")
    expect run_command("{sales_only} --as-of 9999-12-31") == CommandResult {
      exit_code: 1,
      stderr: "nexus: a deadline or the end of a period is after the year 9999\n",
    }
  })
}

test "a missing file or a wrong option exits with 2" with scenarios {
  with_example(() => {
    expect run_command("--regions regions --orders x")
      == CommandResult { exit_code: 2, stderr: "nexus: \"x\": no such file or folder\n" }
    expect run_command("--regions regions").exit_code == 2
    expect run_command("{sales_only} --as-of 2026-02-30").exit_code == 2
    expect run_command("{sales_only} --working-days=true").exit_code == 2
  })
}

test "a second file of orders is refused, and doesn't replace the first" with scenarios {
  with_example(() => {
    write_file("shop", header + "1,1,2026-05-01,Northland,direct,books,90000\n")
    write_file("market", header + "2,1,2026-05-02,Northland,marketplace,books,20000\n")
    result = run_command("--regions regions --orders shop --orders market --as-of 2026-06-01")
    expect result.exit_code == 2 and result.stdout == ""
    expect result.stderr.starts_with("nexus: --orders was given twice")
  })
}

test "no option's value can be given twice" with scenarios {
  (option, value) = each(
    ("--regions", "regions"),
    ("--orders", "orders"),
    ("--refunds", "refunds"),
    ("--presence", "presence"),
    ("--as-of", "2026-01-01"),
  )
  with_example(() => {
    result = run_command("{everything} --as-of 2026-09-30 {option}={value}")
    expect result.exit_code == 2 and result.stdout == ""
    expect result.stderr.starts_with("nexus: {option} was given twice")
  })
}

test "a reader that goes away ends the tool with 141" with scenarios {
  with_example(() => {
    process = start_command(sales_only)
    process.close_output()
    expect process.wait_for_exit(1m) == 141
  })
}
