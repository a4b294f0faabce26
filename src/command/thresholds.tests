// What the command counts toward a threshold, and what it says before one gives a duty.
import server/scenarios { run_command, write_file }
import ../main { header, sales_only, with_example }
import ./shop { Region, Shop, deadline_from, limit_from, printed, refused, yearly }

test "approaching begins at the region's share of each limit that it needs" with scenarios {
  shop = Shop {
    regions: [
      Region {
        threshold: `{"sales": {"more_than": 1000}, "transactions": {"at_least": 3}, "needs": "both"}`,
      },
      Region {
        name: "South",
        threshold: `{"sales": {"at_least": 1000}, "transactions": {"more_than": 1}, "needs": "both"}`,
      },
      Region {
        name: "East",
        threshold: `{"sales": {"more_than": 1000}, "approaching_percent": 50}`,
      },
      Region {
        name: "West",
        threshold: `{"sales": {"more_than": 1000}, "approaching_percent": 50}`,
      },
    ],
    orders: """
      A,1,2026-03-01,North,direct,toys,1200.00
      B,1,2026-03-01,South,direct,toys,400.00
      C,1,2026-03-02,South,direct,toys,400.00
      D,1,2026-03-01,East,direct,toys,500.00
      E,1,2026-03-01,West,direct,toys,499.99
      """,
  }

  expect shop.run() == printed("""
    As of 2026-09-30

    North: below threshold
      Counted:  1,200.00 in 1 transaction, since 2026-01-01
      Headroom: sales limit reached; 1 transaction

    South: approaching
      Counted:  800.00 in 2 transactions, since 2026-01-01
      Headroom: 199.99 of sales; transaction limit reached

    East: approaching
      Counted:  500.00 in 1 transaction, since 2026-01-01
      Headroom: 500.00 of sales

    West: below threshold
      Counted:  499.99 in 1 transaction, since 2026-01-01
      Headroom: 500.01 of sales
    """)
}

test "each region has its own period, and its own kind of deadline" with scenarios {
  shop = Shop {
    regions: [
      Region {
        period: `{"kind": "year_to_date", "first_month": 10}`,
        deadline: `{"days_after_month_end": 15}`,
      },
      Region { name: "South", period: `{"kind": "rolling", "months": 1}` },
      Region {
        name: "East",
        period: `{"kind": "completed", "months": 12, "tested": "quarterly", "first_month": 3}`,
        deadline: `{"first_of_month_after_days": 30}`,
      },
      Region { name: "West", deadline: `{"first_of_month_after_days": 30}` },
    ],
    orders: """
      A,1,2025-09-30,North,direct,toys,900.00
      B,1,2025-10-01,North,direct,toys,600.00
      C,1,2026-02-10,North,direct,toys,400.01
      D,1,2026-02-28,South,direct,toys,300.00
      E,1,2026-03-01,South,direct,toys,200.00
      F,1,2026-01-10,East,direct,toys,1200.00
      G,1,2026-01-02,West,direct,toys,1200.00
      """,
  }

  expect shop.run("--as-of 2026-03-30") == printed("""
    As of 2026-03-30

    North: required
      Trigger:  order C, parcel 1, on 2026-02-10
      Counted:  1,000.01 in 2 transactions, from 2025-10-01 to 2026-02-10
      Deadline: 2026-03-15

    South: below threshold
      Counted:  200.00 in 1 transaction, since 2026-03-01
      Headroom: 800.00 of sales

    East: required
      Trigger:  order F, parcel 1, on 2026-01-10
      Counted:  1,200.00 in 1 transaction, from 2025-03-01 to 2026-02-28
      Deadline: 2026-04-01

    West: required
      Trigger:  order G, parcel 1, on 2026-01-02
      Counted:  1,200.00 in 1 transaction, from 2026-01-01 to 2026-01-02
      Deadline: 2026-02-01
    """)
}

test "a list of exempt goods may be in any order, repeat itself, and be replaced" with scenarios {
  shop = Shop {
    regions: [
      Region {
        excluded_goods: `["9780000000010", "Food", "9780000000005", "food"]`,
        changes: [deadline_from("2026-07-01", 60)],
      },
      Region {
        name: "South",
        excluded_goods: `["9780000000005"]`,
        changes: [`{"from": "2026-07-01", "excluded_goods": ["9780000000010"]}`],
      },
      Region { name: "East", changes: [`{"from": "2026-01-01", "threshold": {}}`] },
    ],
    orders: """
      N1,1,2026-03-01,North,direct,9780000000005,100.00
      N2,1,2026-03-01,North,direct,9780000000010,200.00
      N3,1,2026-03-01,North,direct,FOOD,400.00
      N4,1,2026-03-01,North,direct,9780000000001,50.00
      S1,1,2026-03-01,South,direct,9780000000005,100.00
      S2,1,2026-03-01,South,direct,9780000000010,200.00
      S3,1,2026-03-01,South,direct,FOOD,400.00
      S4,1,2026-03-01,South,direct,9780000000001,50.00
      E1,1,2026-03-01,East,direct,toys,1200.00
      """,
  }

  expect shop.run() == printed("""
    As of 2026-09-30

    North: below threshold
      Counted:  50.00 in 1 transaction, since 2026-01-01
      Headroom: 950.00 of sales

    South: below threshold
      Counted:  550.00 in 3 transactions, since 2026-01-01
      Headroom: 450.00 of sales

    East: below threshold
      Counted:  1,200.00 in 1 transaction, since 2026-01-01
      Headroom: no limit
    """)
}

test "a threshold that gives a percentage or needs, but no limit, is refused" with scenarios {
  (region, path) = each(
    (
      Region { changes: [`{"from": "2026-01-01", "threshold": {"approaching_percent": 50}}`] },
      "[0].changes[0].threshold",
    ),
    (Region { threshold: `{"needs": "either", "approaching_percent": 80}` }, "[0].threshold"),
  )
  expect Shop { regions: [region], orders: "A,1,2026-03-01,North,direct,toys,1200.00" }.run()
    == refused("regions: \"{path}\": gives approaching_percent or needs, but no limit")
}

// ## Completed periods, and their warning

test "a completed period's trigger has its sale's date, and its count the test's" with scenarios {
  with_example(() => {
    write_file("orders", header + "1,1,2026-05-01,Westland,direct,books,100000.01\n")
    expect run_command("{sales_only} --as-of 2026-12-31").stdout.ends_with("""
      Westland: required
        Trigger:  order 1, parcel 1, on 2026-05-01
        Counted:  100,000.01 in 1 transaction, from 2026-01-01 to 2026-12-31
        Deadline: 2027-01-01

      """)
  })
}

test "a threshold that's met before its test gets a warning" with scenarios {
  with_example(() => {
    write_file("orders", header + "1,1,2026-05-01,Westland,direct,books,100000.01\n")
    expect run_command("{sales_only} --as-of 2026-06-01").stdout.ends_with("""
      Westland: approaching
        Counted:  100,000.01 in 1 transaction, since 2026-01-01
        Warning:  the threshold is met, and the region tests it on 2026-12-31

      """)
  })
}

test "a seller who has met one limit isn't offered the room under the other" with scenarios {
  threshold = `{"sales": {"more_than": 1000}, "transactions": {"at_least": 2}}`
  shop = Shop {
    regions: [Region { threshold, period: yearly, deadline: `"first_of_next_year"` }],
    orders: """
      1,1,2026-05-01,North,direct,books,5
      2,1,2026-05-01,North,direct,books,5
      """,
  }

  expect shop.run("--as-of 2026-06-01").stdout.ends_with("""
    North: approaching
      Counted:  10.00 in 2 transactions, since 2026-01-01
      Warning:  the threshold is met, and the region tests it on 2026-12-31

    """)
  as_json = shop.run("--as-of 2026-06-01 --json").stdout
  expect as_json.contains(`"pending_test": "2026-12-31"`) and not as_json.contains("headroom")
}

test "the next change comes after a warning, which says that the test will change" with scenarios {
  shop = Shop {
    regions: [
      Region {
        threshold: `{"sales": {"at_least": 5}}`,
        period: yearly,
        changes: [`{"from": "2026-12-31", "threshold": {}}`],
      },
    ],
    orders: "A,1,2026-03-01,North,direct,toys,5",
  }

  expect shop.run().stdout.ends_with("""
      Warning:  the threshold is met, but the test changes before its period ends on 2026-12-31
      Change:   a new test begins on 2026-12-31

    """)
}

test "a period's test is only promised if no change comes by its last day" with scenarios {
  shop = Shop {
    regions: [
      Region { period: yearly, changes: [limit_from("2026-11-01", 5000)] },
      Region { name: "South", period: yearly, changes: [deadline_from("2026-12-31", 10)] },
      Region { name: "East", period: yearly, changes: [limit_from("2027-01-01", 5000)] },
    ],
    orders: """
      A,1,2026-03-01,North,direct,toys,1200.00
      B,1,2026-03-01,South,direct,toys,1200.00
      C,1,2026-03-01,East,direct,toys,1200.00
      """,
  }

  expect shop.run() == printed("""
    As of 2026-09-30

    North: approaching
      Counted:  1,200.00 in 1 transaction, since 2026-01-01
      Warning:  the threshold is met, but the test changes before its period ends on 2026-12-31
      Change:   a new test begins on 2026-11-01

    South: approaching
      Counted:  1,200.00 in 1 transaction, since 2026-01-01
      Warning:  the threshold is met, but the test changes before its period ends on 2026-12-31
      Change:   a new test begins on 2026-12-31

    East: approaching
      Counted:  1,200.00 in 1 transaction, since 2026-01-01
      Warning:  the threshold is met, and the region tests it on 2026-12-31
      Change:   a new test begins on 2027-01-01
    """)
}
