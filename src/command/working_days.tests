// How --working-days moves a deadline off a weekend, or marks one that has to stay there.
import server/scenarios { run_command, write_file }
import ../main { everything, with_example }
import ./shop { Region, Shop, days_after, limit_from, printed, yearly }

test "weekend deadlines move to the Friday before, but only if asked" with scenarios {
  shop = Shop {
    regions: [
      Region { deadline: `{"first_of_month": 2}` },
      Region { name: "South", deadline: `{"first_of_month": 2}` },
      Region { name: "East", deadline: `{"first_of_month": 2}` },
    ],
    orders: """
      A,1,2026-06-10,North,direct,toys,1200.00
      B,1,2026-09-15,South,direct,toys,1200.00
      C,1,2026-04-14,East,direct,toys,1200.00
      """,
  }

  expect shop.run("--as-of 2026-09-30 --working-days") == printed("""
    As of 2026-09-30

    North: required
      Trigger:  order A, parcel 1, on 2026-06-10
      Counted:  1,200.00 in 1 transaction, from 2026-01-01 to 2026-06-10
      Deadline: 2026-07-31 (moved from Saturday 2026-08-01)

    South: required
      Trigger:  order B, parcel 1, on 2026-09-15
      Counted:  1,200.00 in 1 transaction, from 2026-01-01 to 2026-09-15
      Deadline: 2026-10-30 (moved from Sunday 2026-11-01)

    East: required
      Trigger:  order C, parcel 1, on 2026-04-14
      Counted:  1,200.00 in 1 transaction, from 2026-01-01 to 2026-04-14
      Deadline: 2026-06-01
    """)

  expect shop.run() == printed("""
    As of 2026-09-30

    North: required
      Trigger:  order A, parcel 1, on 2026-06-10
      Counted:  1,200.00 in 1 transaction, from 2026-01-01 to 2026-06-10
      Deadline: 2026-08-01

    South: required
      Trigger:  order B, parcel 1, on 2026-09-15
      Counted:  1,200.00 in 1 transaction, from 2026-01-01 to 2026-09-15
      Deadline: 2026-11-01

    East: required
      Trigger:  order C, parcel 1, on 2026-04-14
      Counted:  1,200.00 in 1 transaction, from 2026-01-01 to 2026-04-14
      Deadline: 2026-06-01
    """)
}

test "a deadline can move into the year before, and a holiday doesn't move it" with scenarios {
  shop = Shop {
    regions: [
      Region { deadline: `"first_of_next_year"` },
      Region { name: "South", deadline: `"first_of_next_year"` },
    ],
    orders: """
      A,1,2022-05-10,North,direct,toys,1200.00
      B,1,2026-05-12,South,direct,toys,1200.00
      """,
  }

  expect shop.run("--as-of 2026-09-30 --working-days") == printed("""
    As of 2026-09-30

    North: required
      Trigger:  order A, parcel 1, on 2022-05-10
      Counted:  1,200.00 in 1 transaction, from 2022-01-01 to 2022-05-10
      Deadline: 2022-12-30 (moved from Sunday 2023-01-01)

    South: required
      Trigger:  order B, parcel 1, on 2026-05-12
      Counted:  1,200.00 in 1 transaction, from 2026-01-01 to 2026-05-12
      Deadline: 2027-01-01
    """)
}

test "a Saturday deadline still brings a Sunday one forward" with scenarios {
  shop = Shop {
    regions: [Region { deadline: days_after(60), presence_deadline: `{"first_of_month": 1}` }],
    orders: "A,1,2026-06-03,North,direct,toys,1200.00",
    presence: "North,stock,2026-07-15,Depot",
  }

  expect shop.run("--as-of 2026-08-01 --working-days") == printed("""
    As of 2026-08-01

    North: required
      Trigger:  order A, parcel 1, on 2026-06-03
      Counted:  1,200.00 in 1 transaction, from 2026-01-01 to 2026-06-03
      Deadline: 2026-07-31 (moved from Saturday 2026-08-01), brought forward by stock (Depot) since 2026-07-15
    """)
}

test "triggers, periods, warnings and changes stay on their weekends" with scenarios {
  shop = Shop {
    regions: [
      Region {},
      Region {
        name: "South",
        period: `{"kind": "completed", "months": 12, "tested": "monthly"}`,
        changes: [limit_from("2026-11-01", 5000)],
      },
      Region {
        name: "East",
        changes: [
          `{"from": "2026-08-01", "threshold": {"sales": {"more_than": 500}}, "deadline": {"days_after": 15}}`,
        ],
      },
    ],
    orders: """
      A,1,2026-06-06,North,direct,toys,1200.00
      B,1,2026-10-04,South,direct,toys,1200.00
      C,1,2026-03-10,East,direct,toys,600.00
      """,
  }

  expect shop.run("--as-of 2026-10-18 --working-days") == printed("""
    As of 2026-10-18

    North: required
      Trigger:  order A, parcel 1, on 2026-06-06
      Counted:  1,200.00 in 1 transaction, from 2026-01-01 to 2026-06-06
      Deadline: 2026-07-06

    South: approaching
      Counted:  1,200.00 in 1 transaction, since 2025-11-01
      Warning:  the threshold is met, and the region tests it on 2026-10-31
      Change:   a new test begins on 2026-11-01

    East: required
      Trigger:  order C, parcel 1, on 2026-03-10, under the test from 2026-08-01
      Counted:  600.00 in 1 transaction, from 2026-01-01 to 2026-07-31
      Deadline: 2026-08-14 (moved from Sunday 2026-08-16)
    """)
}

test "in JSON, only a deadline that has moved has moved_from" with scenarios {
  shop = Shop {
    regions: [
      Region {
        presence_deadline: days_after(90),
        changes: [`{"from": "2026-07-01", "presence_deadline": {"days_after": 10}}`],
      },
      Region { name: "South" },
    ],
    presence: """
      North,stock,2026-06-15,Depot
      South,staff,2026-09-01,Office
      """,
  }

  expect shop.run("--as-of 2026-09-30 --working-days --json") == printed("""
    \{
      "as_of": "2026-09-30",
      "reports": [
        \{
          "region": "North",
          "standing": \{
            "status": "required",
            "trigger": \{
              "type": "presence",
              "region": "North",
              "kind": "stock",
              "since": "2026-06-15",
              "label": "Depot"
            },
            "deadline": "2026-07-10",
            "moved_from": "2026-07-11",
            "hastened_by": \{
              "type": "presence",
              "region": "North",
              "kind": "stock",
              "since": "2026-06-15",
              "label": "Depot",
              "test_from": "2026-07-01"
            }
          }
        },
        \{
          "region": "South",
          "standing": \{
            "status": "required",
            "trigger": \{
              "type": "presence",
              "region": "South",
              "kind": "staff",
              "since": "2026-09-01",
              "label": "Office"
            },
            "deadline": "2026-09-01"
          }
        }
      ]
    }
    """)
}

// ## Marks

test "a duty that arises and is due on a Saturday keeps that deadline" with scenarios {
  with_example(() => {
    write_file("presence", "region,kind,since,label\nWestland,staff,2026-08-01,Office\n")
    expect run_command("{everything} --as-of 2026-09-30 --working-days").stdout.ends_with("""
      Westland: required
        Trigger:  staff (Office) since 2026-08-01
        Deadline: 2026-08-01 (a Saturday, not moved)

      """)
  })
}

test "a deadline that stays on a weekend is marked, but only with working days" with scenarios {
  shop = Shop {
    regions: [
      Region {},
      Region { name: "South", period: yearly, deadline: `"first_of_next_year"` },
      Region { name: "East" },
    ],
    orders: """
      A,1,2022-05-10,South,direct,toys,1200.00
      B,1,2026-08-01,East,direct,toys,1200.00
      """,
    presence: """
      North,stock,2026-08-01,Shed
      East,stock,2026-08-02,Depot
      """,
  }

  marked = """
    As of 2026-09-30

    North: required
      Trigger:  stock (Shed) since 2026-08-01
      Deadline: 2026-08-01 (a Saturday, not moved)

    South: required
      Trigger:  order A, parcel 1, on 2022-05-10
      Counted:  1,200.00 in 1 transaction, from 2022-01-01 to 2022-12-31
      Deadline: 2023-01-01 (a Sunday, not moved)

    East: required
      Trigger:  order B, parcel 1, on 2026-08-01
      Counted:  1,200.00 in 1 transaction, from 2026-01-01 to 2026-08-01
      Deadline: 2026-08-02 (a Sunday, not moved), brought forward by stock (Depot) since 2026-08-02
    """
  plain = marked.replace(" (a Saturday, not moved)", "").replace(" (a Sunday, not moved)", "")
  expect shop.run("--as-of 2026-09-30 --working-days") == printed(marked)
  expect shop.run() == printed(plain)
  expect not shop.run("--as-of 2026-09-30 --json").stdout.contains("on_weekend")
}

test "a coming deadline that will stay on a weekend is marked too" with scenarios {
  shop = Shop {
    regions: [
      Region {
        threshold: `{}`,
        presence_deadline: days_after(30),
        changes: [`{"from": "2026-08-02", "presence_deadline": {"days_after": 0}}`],
      },
    ],
    presence: "North,stock,2026-08-01,Shed",
  }

  expect shop.run("--as-of 2026-08-01 --working-days").stdout
    .ends_with("brought forward to 2026-08-02 (a Sunday, not moved)\n")
  expect shop.run("--as-of 2026-08-01").stdout.ends_with("brought forward to 2026-08-02\n")
}

test "in JSON, on_weekend follows its deadline, and coming_deadline comes last" with scenarios {
  shop = Shop {
    regions: [
      Region { period: yearly, deadline: days_after(2), presence_deadline: days_after(60) },
      Region { name: "South" },
    ],
    orders: "A,1,2026-03-01,North,direct,toys,1200.00",
    presence: """
      North,staff,2026-12-15,Office
      South,stock,2026-08-01,Shed
      """,
  }

  expect shop.run("--as-of 2026-12-30 --working-days --json") == printed("""
    \{
      "as_of": "2026-12-30",
      "reports": [
        \{
          "region": "North",
          "standing": \{
            "status": "required",
            "trigger": \{
              "type": "presence",
              "region": "North",
              "kind": "staff",
              "since": "2026-12-15",
              "label": "Office"
            },
            "deadline": "2027-02-12",
            "moved_from": "2027-02-13",
            "coming_deadline": "2027-01-01"
          }
        },
        \{
          "region": "South",
          "standing": \{
            "status": "required",
            "trigger": \{
              "type": "presence",
              "region": "South",
              "kind": "stock",
              "since": "2026-08-01",
              "label": "Shed"
            },
            "deadline": "2026-08-01",
            "on_weekend": true
          }
        }
      ]
    }
    """)
}

test "a coming deadline is marked in the text, and not in JSON" with scenarios {
  shop = Shop {
    regions: [
      Region {
        presence_deadline: days_after(30),
        changes: [`{"from": "2026-08-02", "presence_deadline": {"days_after": 0}}`],
      },
      Region { name: "South", deadline: days_after(1), presence_deadline: days_after(60) },
      Region { name: "East", period: yearly },
    ],
    orders: """
      7,1,2026-05-04,South,marketplace,Toys,1200.00
      8,1,2026-03-01,East,direct,toys,1200.00
      """,
    presence: """
      North,stock,2026-08-01,Shed
      South,staff,2026-05-01,Office
      """,
  }

  expect shop.run("--as-of 2026-08-01 --working-days") == printed("""
    As of 2026-08-01

    North: required
      Trigger:  stock (Shed) since 2026-08-01
      Deadline: 2026-08-31
      Warning:  on the records so far, the deadline will be brought forward to 2026-08-02 (a Sunday, not moved)

    South: required
      Trigger:  staff (Office) since 2026-05-01
      Deadline: 2026-05-05, brought forward by marketplace order 7, parcel 1, on 2026-05-04

    East: approaching
      Counted:  1,200.00 in 1 transaction, since 2026-01-01
      Warning:  the threshold is met, and the region tests it on 2026-12-31
    """)

  expect shop.run("--as-of 2026-08-01 --working-days --json") == printed("""
    \{
      "as_of": "2026-08-01",
      "reports": [
        \{
          "region": "North",
          "standing": \{
            "status": "required",
            "trigger": \{
              "type": "presence",
              "region": "North",
              "kind": "stock",
              "since": "2026-08-01",
              "label": "Shed"
            },
            "deadline": "2026-08-31",
            "coming_deadline": "2026-08-02"
          }
        },
        \{
          "region": "South",
          "standing": \{
            "status": "required",
            "trigger": \{
              "type": "presence",
              "region": "South",
              "kind": "staff",
              "since": "2026-05-01",
              "label": "Office"
            },
            "deadline": "2026-05-05",
            "hastened_by": \{
              "type": "sale",
              "sale": \{
                "order": "7",
                "parcel": "1",
                "date": "2026-05-04",
                "region": "South",
                "channel": "marketplace",
                "goods": "toys",
                "amount": 1200.00
              },
              "measured_from": "2026-01-01",
              "met_on": "2026-05-04",
              "totals": \{
                "sales": 1200.00,
                "transactions": 1
              }
            }
          }
        },
        \{
          "region": "East",
          "standing": \{
            "status": "approaching",
            "measured_from": "2026-01-01",
            "totals": \{
              "sales": 1200.00,
              "transactions": 1
            },
            "pending_test": "2026-12-31"
          }
        }
      ]
    }
    """)
}
