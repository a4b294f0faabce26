// These tests run the real main on a simulated machine.
import server/scenarios { CommandResult, run_command, start_command, write_file }

const regions: Str = embed "../example/regions.json"
const orders: Str = embed "../example/orders.csv"
const refunds: Str = embed "../example/refunds.csv"
const presence: Str = embed "../example/presence.csv"
const expected_report: Str = embed "../example/report.txt"
const expected_json: Str = embed "../example/report.json"

pub const header = "order,parcel,date,region,channel,goods,amount\n"
pub const sales_only = "--regions regions --orders orders"
pub const everything = "--regions regions --orders orders --refunds refunds --presence presence"

// Runs a test's commands on a machine that starts with the example's files.
pub fn with_example(scene: fn()) {
  scenarios.run(
    main,
    autostart: false,
    files: [("regions", regions), ("orders", orders), ("refunds", refunds), ("presence", presence)],
    scene,
  )
}

test "the example's report" with scenarios {
  with_example(() => {
    expect run_command("{everything} --as-of 2026-09-30")
      == CommandResult { stdout: expected_report }
  })
}

test "the example's report as JSON" with scenarios {
  with_example(() => {
    expect run_command("{everything} --as-of 2026-09-30 --json")
      == CommandResult { stdout: expected_json }
  })
}

test "the report is as of today unless a date is given" with scenarios {
  with_example(() => {
    expect run_command(sales_only).stdout.starts_with("As of 2027-03-01\n")
  })
}

test "a record can't put control characters in the report" with scenarios {
  with_example(() => {
    write_file("presence", "region,kind,since,label\nWestland,staff,2026-06-20,\"a\nb\u{1b}\"\n")
    expect run_command(everything).stdout.contains("staff (a\u{fffd}b\u{fffd}) since")
  })
}

test "a record that can't be placed stops the report" with scenarios {
  with_example(() => {
    write_file("refunds", "order,date,amount\n1001,2026-03-01,5\n9,2026-03-01,5\n")
    expect run_command(everything) == CommandResult {
      exit_code: 1,
      stderr: "nexus: refunds: no sale matches this refund of order 9, on line 3\n",
    }
  })
}

test "a bad last row in any file of records stops the report" with scenarios {
  (file, text, message) = each(
    (
      "orders",
      orders + "1001,1,2026-02-03,Northland,direct,Furniture,1",
      "parcel 1 of order 1001 already has a sale of furniture, on line 11",
    ),
    (
      "orders",
      orders + "9,1,2026-02-03,Northland,direct,food,92233720368547758",
      "the sales to Northland are too large to add up, on line 11",
    ),
    (
      "refunds",
      refunds + "1002,1,,2026-04-01,1",
      "several sales of order 1002 match this refund, so give its channel, parcel and goods, on line 4",
    ),
    (
      "refunds",
      refunds + "1001,,,2026-02-02,1",
      "this refund of order 1001 is before its sale on 2026-02-03, on line 4",
    ),
    (
      "presence",
      presence + "Nowhere,staff,2099-01-01,Bo",
      "there's no test for the region Nowhere, on line 4",
    ),
  )
  with_example(() => {
    write_file(file, text)
    expect run_command(everything)
      == CommandResult { exit_code: 1, stderr: "nexus: {file}: {message}\n" }
  })
}

test "a second test for one region stops the report" with scenarios {
  with_example(() => {
    write_file("regions", regions.replace("Westland", "EASTLAND"))
    expect run_command(everything) == CommandResult {
      exit_code: 1,
      stderr: "nexus: regions: there are two tests for the region EASTLAND\n",
    }
  })
}

test "a deadline that's beyond the calendar stops the report" with scenarios {
  with_example(() => {
    write_file("orders", header + "1,1,9999-12-30,Eastland,direct,books,50000\n")
    expect run_command("{sales_only} --as-of 9999-12-31") == CommandResult {
      exit_code: 1,
      stderr: "nexus: a deadline or the end of a period is after the year 9999\n",
    }
  })
}

test "a missing file or a wrong option exits with 2" with scenarios {
  with_example(() => {
    expect run_command("--regions regions --orders x")
      == CommandResult { exit_code: 2, stderr: "nexus: \"x\": no such file or folder\n" }
    expect run_command("--regions regions").exit_code == 2
    expect run_command("{sales_only} --as-of 2026-02-30").exit_code == 2
    expect run_command("{sales_only} --working-days=true").exit_code == 2
  })
}

test "a second file of orders is refused, and doesn't replace the first" with scenarios {
  with_example(() => {
    write_file("shop", header + "1,1,2026-05-01,Northland,direct,books,90000\n")
    write_file("market", header + "2,1,2026-05-02,Northland,marketplace,books,20000\n")
    result = run_command("--regions regions --orders shop --orders market --as-of 2026-06-01")
    expect result.exit_code == 2 and result.stdout == ""
    expect result.stderr.starts_with("nexus: --orders was given twice")
  })
}

test "no option's value can be given twice" with scenarios {
  (option, value) = each(
    ("--regions", "regions"),
    ("--orders", "orders"),
    ("--refunds", "refunds"),
    ("--presence", "presence"),
    ("--as-of", "2026-01-01"),
  )
  with_example(() => {
    result = run_command("{everything} --as-of 2026-09-30 {option}={value}")
    expect result.exit_code == 2 and result.stdout == ""
    expect result.stderr.starts_with("nexus: {option} was given twice")
  })
}

test "a reader that goes away ends the tool with 141" with scenarios {
  with_example(() => {
    process = start_command(sales_only)
    process.close_output()
    expect process.wait_for_exit(1m) == 141
  })
}

// ## Working days

test "weekend deadlines move to the Friday before, but only if asked" with scenarios {
  tests = `
    [{"name": "North", "threshold": {"sales": {"more_than": 1000}},
      "period": {"kind": "year_to_date"}, "deadline": {"first_of_month": 2}},
     {"name": "South", "threshold": {"sales": {"more_than": 1000}},
      "period": {"kind": "year_to_date"}, "deadline": {"first_of_month": 2}},
     {"name": "East", "threshold": {"sales": {"more_than": 1000}},
      "period": {"kind": "year_to_date"}, "deadline": {"first_of_month": 2}}]
    `
  with_example(() => {
    write_file("regions", tests)
    write_file(
      "orders",
      header + """
        A,1,2026-06-10,North,direct,toys,1200.00
        B,1,2026-09-15,South,direct,toys,1200.00
        C,1,2026-04-14,East,direct,toys,1200.00
        """,
    )
    expect run_command("{sales_only} --as-of 2026-09-30 --working-days") == CommandResult {
      stdout: """
        As of 2026-09-30

        North: required
          Trigger:  order A, parcel 1, on 2026-06-10
          Counted:  1,200.00 in 1 transaction, from 2026-01-01 to 2026-06-10
          Deadline: 2026-07-31 (moved from Saturday 2026-08-01)

        South: required
          Trigger:  order B, parcel 1, on 2026-09-15
          Counted:  1,200.00 in 1 transaction, from 2026-01-01 to 2026-09-15
          Deadline: 2026-10-30 (moved from Sunday 2026-11-01)

        East: required
          Trigger:  order C, parcel 1, on 2026-04-14
          Counted:  1,200.00 in 1 transaction, from 2026-01-01 to 2026-04-14
          Deadline: 2026-06-01

        """,
    }

    expect run_command("{sales_only} --as-of 2026-09-30") == CommandResult {
      stdout: """
        As of 2026-09-30

        North: required
          Trigger:  order A, parcel 1, on 2026-06-10
          Counted:  1,200.00 in 1 transaction, from 2026-01-01 to 2026-06-10
          Deadline: 2026-08-01

        South: required
          Trigger:  order B, parcel 1, on 2026-09-15
          Counted:  1,200.00 in 1 transaction, from 2026-01-01 to 2026-09-15
          Deadline: 2026-11-01

        East: required
          Trigger:  order C, parcel 1, on 2026-04-14
          Counted:  1,200.00 in 1 transaction, from 2026-01-01 to 2026-04-14
          Deadline: 2026-06-01

        """,
    }
  })
}

test "a deadline can move into the year before, and a holiday doesn't move it" with scenarios {
  tests = `
    [{"name": "North", "threshold": {"sales": {"more_than": 1000}},
      "period": {"kind": "year_to_date"}, "deadline": "first_of_next_year"},
     {"name": "South", "threshold": {"sales": {"more_than": 1000}},
      "period": {"kind": "year_to_date"}, "deadline": "first_of_next_year"}]
    `
  with_example(() => {
    write_file("regions", tests)
    write_file(
      "orders",
      header + """
        A,1,2022-05-10,North,direct,toys,1200.00
        B,1,2026-05-12,South,direct,toys,1200.00
        """,
    )
    expect run_command("{sales_only} --as-of 2026-09-30 --working-days") == CommandResult {
      stdout: """
        As of 2026-09-30

        North: required
          Trigger:  order A, parcel 1, on 2022-05-10
          Counted:  1,200.00 in 1 transaction, from 2022-01-01 to 2022-05-10
          Deadline: 2022-12-30 (moved from Sunday 2023-01-01)

        South: required
          Trigger:  order B, parcel 1, on 2026-05-12
          Counted:  1,200.00 in 1 transaction, from 2026-01-01 to 2026-05-12
          Deadline: 2027-01-01

        """,
    }
  })
}

test "a Saturday deadline still brings a Sunday one forward" with scenarios {
  tests = `
    [{"name": "North", "threshold": {"sales": {"more_than": 1000}},
      "period": {"kind": "year_to_date"}, "deadline": {"days_after": 60},
      "presence_deadline": {"first_of_month": 1}}]
    `
  with_example(() => {
    write_file("regions", tests)
    write_file("orders", header + "A,1,2026-06-03,North,direct,toys,1200.00\n")
    write_file("presence", "region,kind,since,label\nNorth,stock,2026-07-15,Depot\n")
    expect run_command("{sales_only} --presence presence --as-of 2026-08-01 --working-days")
      == CommandResult {
        stdout: """
          As of 2026-08-01

          North: required
            Trigger:  order A, parcel 1, on 2026-06-03
            Counted:  1,200.00 in 1 transaction, from 2026-01-01 to 2026-06-03
            Deadline: 2026-07-31 (moved from Saturday 2026-08-01), brought forward by stock (Depot) since 2026-07-15

          """,
      }
  })
}

test "triggers, periods, warnings and changes stay on their weekends" with scenarios {
  tests = `
    [{"name": "North", "threshold": {"sales": {"more_than": 1000}},
      "period": {"kind": "year_to_date"}, "deadline": {"days_after": 30}},
     {"name": "South", "threshold": {"sales": {"more_than": 1000}},
      "period": {"kind": "completed", "months": 12, "tested": "monthly"},
      "deadline": {"days_after": 30},
      "changes": [{"from": "2026-11-01", "threshold": {"sales": {"more_than": 5000}}}]},
     {"name": "East", "threshold": {"sales": {"more_than": 1000}},
      "period": {"kind": "year_to_date"}, "deadline": {"days_after": 30},
      "changes": [{"from": "2026-08-01", "threshold": {"sales": {"more_than": 500}},
                   "deadline": {"days_after": 15}}]}]
    `
  with_example(() => {
    write_file("regions", tests)
    write_file(
      "orders",
      header + """
        A,1,2026-06-06,North,direct,toys,1200.00
        B,1,2026-10-04,South,direct,toys,1200.00
        C,1,2026-03-10,East,direct,toys,600.00
        """,
    )
    expect run_command("{sales_only} --as-of 2026-10-18 --working-days") == CommandResult {
      stdout: """
        As of 2026-10-18

        North: required
          Trigger:  order A, parcel 1, on 2026-06-06
          Counted:  1,200.00 in 1 transaction, from 2026-01-01 to 2026-06-06
          Deadline: 2026-07-06

        South: approaching
          Counted:  1,200.00 in 1 transaction, since 2025-11-01
          Warning:  the threshold is met, and the region tests it on 2026-10-31
          Change:   a new test begins on 2026-11-01

        East: required
          Trigger:  order C, parcel 1, on 2026-03-10, under the test from 2026-08-01
          Counted:  600.00 in 1 transaction, from 2026-01-01 to 2026-07-31
          Deadline: 2026-08-14 (moved from Sunday 2026-08-16)

        """,
    }
  })
}

test "in JSON, only a deadline that has moved has moved_from" with scenarios {
  tests = `
    [{"name": "North", "threshold": {"sales": {"more_than": 1000}},
      "period": {"kind": "year_to_date"}, "deadline": {"days_after": 30},
      "presence_deadline": {"days_after": 90},
      "changes": [{"from": "2026-07-01", "presence_deadline": {"days_after": 10}}]},
     {"name": "South", "threshold": {"sales": {"more_than": 1000}},
      "period": {"kind": "year_to_date"}, "deadline": {"days_after": 30}}]
    `
  with_example(() => {
    write_file("regions", tests)
    write_file("orders", header)
    write_file(
      "presence",
      "region,kind,since,label\nNorth,stock,2026-06-15,Depot\nSouth,staff,2026-09-01,Office\n",
    )
    expect run_command("{sales_only} --presence presence --as-of 2026-09-30 --working-days --json")
      == CommandResult {
        stdout: """
          \{
            "as_of": "2026-09-30",
            "reports": [
              \{
                "region": "North",
                "standing": \{
                  "status": "required",
                  "trigger": \{
                    "type": "presence",
                    "region": "North",
                    "kind": "stock",
                    "since": "2026-06-15",
                    "label": "Depot"
                  },
                  "deadline": "2026-07-10",
                  "moved_from": "2026-07-11",
                  "hastened_by": \{
                    "type": "presence",
                    "region": "North",
                    "kind": "stock",
                    "since": "2026-06-15",
                    "label": "Depot",
                    "test_from": "2026-07-01"
                  }
                }
              },
              \{
                "region": "South",
                "standing": \{
                  "status": "required",
                  "trigger": \{
                    "type": "presence",
                    "region": "South",
                    "kind": "staff",
                    "since": "2026-09-01",
                    "label": "Office"
                  },
                  "deadline": "2026-09-01"
                }
              }
            ]
          }

          """,
      }
  })
}

test "a duty that arises and is due on a Saturday keeps that deadline" with scenarios {
  with_example(() => {
    write_file("presence", "region,kind,since,label\nWestland,staff,2026-08-01,Office\n")
    expect run_command("{everything} --as-of 2026-09-30 --working-days").stdout.ends_with("""
      Westland: required
        Trigger:  staff (Office) since 2026-08-01
        Deadline: 2026-08-01 (a Saturday, not moved)

      """)
  })
}

test "a deadline that stays on a weekend is marked, but only with working days" with scenarios {
  tests = `
    [{"name": "North", "threshold": {"sales": {"more_than": 1000}},
      "period": {"kind": "year_to_date"}, "deadline": {"days_after": 30}},
     {"name": "South", "threshold": {"sales": {"more_than": 1000}},
      "period": {"kind": "completed", "months": 12, "tested": "yearly"},
      "deadline": "first_of_next_year"},
     {"name": "East", "threshold": {"sales": {"more_than": 1000}},
      "period": {"kind": "year_to_date"}, "deadline": {"days_after": 30}}]
    `
  marked = """
    As of 2026-09-30

    North: required
      Trigger:  stock (Shed) since 2026-08-01
      Deadline: 2026-08-01 (a Saturday, not moved)

    South: required
      Trigger:  order A, parcel 1, on 2022-05-10
      Counted:  1,200.00 in 1 transaction, from 2022-01-01 to 2022-12-31
      Deadline: 2023-01-01 (a Sunday, not moved)

    East: required
      Trigger:  order B, parcel 1, on 2026-08-01
      Counted:  1,200.00 in 1 transaction, from 2026-01-01 to 2026-08-01
      Deadline: 2026-08-02 (a Sunday, not moved), brought forward by stock (Depot) since 2026-08-02

    """
  plain = marked.replace(" (a Saturday, not moved)", "").replace(" (a Sunday, not moved)", "")
  command = "{sales_only} --presence presence --as-of 2026-09-30"
  with_example(() => {
    write_file("regions", tests)
    write_file(
      "orders",
      header + """
        A,1,2022-05-10,South,direct,toys,1200.00
        B,1,2026-08-01,East,direct,toys,1200.00
        """,
    )
    write_file(
      "presence",
      "region,kind,since,label\nNorth,stock,2026-08-01,Shed\nEast,stock,2026-08-02,Depot\n",
    )
    expect run_command("{command} --working-days") == CommandResult { stdout: marked }
    expect run_command(command) == CommandResult { stdout: plain }
    expect not run_command("{command} --json").stdout.contains("on_weekend")
  })
}

test "a coming deadline that will stay on a weekend is marked too" with scenarios {
  tests = `
    [{"name": "North", "threshold": {}, "period": {"kind": "year_to_date"},
      "deadline": {"days_after": 30}, "presence_deadline": {"days_after": 30},
      "changes": [{"from": "2026-08-02", "presence_deadline": {"days_after": 0}}]}]
    `
  command = "{sales_only} --presence presence --as-of 2026-08-01"
  with_example(() => {
    write_file("regions", tests)
    write_file("orders", header)
    write_file("presence", "region,kind,since,label\nNorth,stock,2026-08-01,Shed\n")
    expect run_command("{command} --working-days").stdout
      .ends_with("brought forward to 2026-08-02 (a Sunday, not moved)\n")
    expect run_command(command).stdout.ends_with("brought forward to 2026-08-02\n")
  })
}

test "in JSON, on_weekend follows its deadline, and coming_deadline comes last" with scenarios {
  tests = `
    [{"name": "North", "threshold": {"sales": {"more_than": 1000}},
      "period": {"kind": "completed", "months": 12, "tested": "yearly"},
      "deadline": {"days_after": 2}, "presence_deadline": {"days_after": 60}},
     {"name": "South", "threshold": {"sales": {"more_than": 1000}},
      "period": {"kind": "year_to_date"}, "deadline": {"days_after": 30}}]
    `
  with_example(() => {
    write_file("regions", tests)
    write_file("orders", header + "A,1,2026-03-01,North,direct,toys,1200.00\n")
    write_file(
      "presence",
      "region,kind,since,label\nNorth,staff,2026-12-15,Office\nSouth,stock,2026-08-01,Shed\n",
    )
    expect run_command("{sales_only} --presence presence --as-of 2026-12-30 --working-days --json")
      == CommandResult {
        stdout: """
          \{
            "as_of": "2026-12-30",
            "reports": [
              \{
                "region": "North",
                "standing": \{
                  "status": "required",
                  "trigger": \{
                    "type": "presence",
                    "region": "North",
                    "kind": "staff",
                    "since": "2026-12-15",
                    "label": "Office"
                  },
                  "deadline": "2027-02-12",
                  "moved_from": "2027-02-13",
                  "coming_deadline": "2027-01-01"
                }
              },
              \{
                "region": "South",
                "standing": \{
                  "status": "required",
                  "trigger": \{
                    "type": "presence",
                    "region": "South",
                    "kind": "stock",
                    "since": "2026-08-01",
                    "label": "Shed"
                  },
                  "deadline": "2026-08-01",
                  "on_weekend": true
                }
              }
            ]
          }

          """,
      }
  })
}
