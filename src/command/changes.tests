// What the command reports for a region whose test changes on a date.
import server/scenarios
import ./shop {
  Region, Shop, days_after, deducted, limit_from, printed, refused, sales_over, yearly,
}

test "two changes from one date are refused" with scenarios {
  shop = Shop {
    regions: [
      Region {
        threshold: sales_over(5000),
        changes: [
          limit_from("2026-07-01", 1000),
          `{"from": "2026-01-01", "refunds": "deducted"}`,
          `{"from": "2026-07-01", "marketplace_sales": "excluded"}`,
        ],
      },
    ],
    orders: "A,1,2026-03-01,North,direct,toys,100.00",
  }

  expect shop.run() == refused("regions: the region North has two changes from 2026-07-01")
}

test "a dropped transaction limit holds until the day before its change" with scenarios {
  north = Region {
    threshold: `{"sales": {"more_than": 1000}, "transactions": {"at_least": 3}}`,
    changes: [limit_from("2026-07-01", 1000)],
  }

  shop = Shop {
    regions: [north, Region { ..north, name: "South" }],
    orders: """
      A,1,2026-03-01,North,direct,toys,100.00
      B,1,2026-06-30,North,direct,toys,100.00
      C,1,2026-07-01,North,direct,toys,100.00
      D,1,2026-03-01,South,direct,toys,100.00
      E,1,2026-04-01,South,direct,toys,100.00
      F,1,2026-06-30,South,direct,toys,100.00
      """,
  }

  expect shop.run() == printed("""
    As of 2026-09-30

    North: below threshold
      Counted:  300.00 in 3 transactions, since 2026-01-01
      Headroom: 700.00 of sales

    South: required
      Trigger:  order F, parcel 1, on 2026-06-30
      Counted:  300.00 in 3 transactions, from 2026-01-01 to 2026-06-30
      Deadline: 2026-07-30
    """)
}

test "changes apply in date order, and count earlier records their own way" with scenarios {
  shop = Shop {
    regions: [
      Region {
        threshold: `{"transactions": {"at_least": 3}}`,
        period: `{"kind": "rolling", "months": 12}`,
        marketplace_sales: `"excluded"`,
        changes: [
          `{"from": "2026-06-01", "deadline": {"first_of_month": 1}}`,
          `{"from": "2026-04-01", "marketplace_sales": "counted"}`,
        ],
      },
    ],
    orders: """
      M1,1,2025-04-01,North,marketplace,toys,10.00
      M2,1,2026-01-10,North,marketplace,toys,10.00
      M2,2,2026-01-12,North,marketplace,toys,10.00
      A,1,2026-02-01,North,direct,toys,10.00
      B,1,2026-06-15,North,direct,toys,10.00
      """,
  }

  expect shop.run() == printed("""
    As of 2026-09-30

    North: required
      Trigger:  order B, parcel 1, on 2026-06-15, under the test from 2026-06-01
      Counted:  40.00 in 3 transactions, from 2025-06-16 to 2026-06-15
      Deadline: 2026-07-01
    """)
}

// ## Looking back

test "a lower threshold looks back at last year, and then at this one" with scenarios {
  north = Region {
    threshold: sales_over(5000),
    refunds: deducted,
    changes: [limit_from("2026-07-01", 1000)],
  }

  shop = Shop {
    regions: [north, Region { ..north, name: "South" }],
    orders: """
      A,1,2025-03-01,North,direct,toys,700.00
      B,1,2025-11-10,North,direct,toys,400.00
      C,1,2025-12-01,North,direct,toys,50.00
      D,1,2026-02-01,North,direct,toys,2000.00
      E,1,2025-03-01,South,direct,toys,1100.00
      F,1,2026-02-01,South,direct,toys,600.00
      G,1,2026-06-30,South,direct,toys,500.00
      H,1,2026-07-01,South,direct,toys,50.00
      """,
    refunds: """
      order,date,amount
      E,2026-02-01,200.00
      G,2026-07-01,500.00
      """,
  }

  expect shop.run() == printed("""
    As of 2026-09-30

    North: required
      Trigger:  order B, parcel 1, on 2025-11-10, under the test from 2026-07-01
      Counted:  1,150.00 in 3 transactions, from 2025-01-01 to 2025-12-31
      Deadline: 2026-07-31

    South: required
      Trigger:  order G, parcel 1, on 2026-06-30, under the test from 2026-07-01
      Counted:  1,100.00 in 2 transactions, from 2026-01-01 to 2026-06-30
      Deadline: 2026-07-31
    """)
}

test "a completed period is looked back at, or escapes a test that has gone" with scenarios {
  shop = Shop {
    regions: [
      Region {
        threshold: sales_over(5000),
        period: yearly,
        changes: [limit_from("2026-07-01", 1000)],
      },
      Region {
        name: "South",
        period: `{"kind": "completed", "months": 12, "tested": "quarterly"}`,
        changes: [limit_from("2026-06-30", 5000)],
      },
    ],
    orders: """
      A,1,2025-05-01,North,direct,toys,1200.00
      B,1,2026-05-01,South,direct,toys,1500.00
      """,
  }

  expect shop.run() == printed("""
    As of 2026-09-30

    North: required
      Trigger:  order A, parcel 1, on 2025-05-01, under the test from 2026-07-01
      Counted:  1,200.00 in 1 transaction, from 2025-01-01 to 2025-12-31
      Deadline: 2026-07-31

    South: below threshold
      Counted:  1,500.00 in 1 transaction, since 2025-10-01
      Headroom: 3,500.00 of sales
    """)
}

test "a presence that a change lists gives a duty on the change's date" with scenarios {
  shop = Shop {
    regions: [
      Region {
        threshold: `{}`,
        presence: `[]`,
        changes: [
          `{"from": "2026-07-01", "presence": ["stock"], "presence_deadline": {"days_after": 10}}`,
        ],
      },
      Region {
        name: "South",
        deadline: days_after(90),
        presence: `["staff"]`,
        changes: [`{"from": "2026-07-01", "presence": ["staff", "marketplace_stock"]}`],
      },
    ],
    orders: "A,1,2026-06-10,South,direct,toys,1500.00",
    presence: """
      North,stock,2026-02-01,Shed
      North,staff,2024-01-01,Office
      North,stock,2025-03-01,Warehouse
      South,marketplace_stock,2026-01-15,Depot
      """,
  }

  expect shop.run() == printed("""
    As of 2026-09-30

    North: required
      Trigger:  stock (Warehouse) since 2025-03-01, under the test from 2026-07-01
      Deadline: 2026-07-11

    South: required
      Trigger:  order A, parcel 1, on 2026-06-10
      Counted:  1,500.00 in 1 transaction, from 2026-01-01 to 2026-06-10
      Deadline: 2026-07-01, brought forward by stock held by a marketplace (Depot) since 2026-01-15, under the test from 2026-07-01
    """)
}

test "the next change is announced, and whether it's already met" with scenarios {
  common = Region { changes: [limit_from("2027-01-01", 1000)] }
  shop = Shop {
    regions: [
      Region { ..common, threshold: sales_over(5000) },
      Region {
        ..common,
        name: "South",
        threshold: sales_over(5000),
        period: `{"kind": "rolling", "months": 12}`,
      },
      Region { ..common, name: "West", threshold: sales_over(500) },
    ],
    orders: """
      A,1,2026-03-01,North,direct,toys,1200.00
      B,1,2025-12-01,South,direct,toys,1200.00
      C,1,2026-10-15,South,direct,toys,1200.00
      D,1,2026-03-01,West,direct,toys,600.00
      """,
  }

  expect shop.run() == printed("""
    As of 2026-09-30

    North: below threshold
      Counted:  1,200.00 in 1 transaction, since 2026-01-01
      Headroom: 3,800.00 of sales
      Change:   a new test begins on 2027-01-01, and it's already met

    South: below threshold
      Counted:  1,200.00 in 1 transaction, since 2025-10-01
      Headroom: 3,800.00 of sales
      Change:   a new test begins on 2027-01-01

    West: required
      Trigger:  order D, parcel 1, on 2026-03-01
      Counted:  600.00 in 1 transaction, from 2026-01-01 to 2026-03-01
      Deadline: 2026-03-31
    """)
}

test "changes in the JSON report" with scenarios {
  shop = Shop {
    regions: [
      Region {
        threshold: sales_over(5000),
        period: `{"kind": "rolling", "months": 12}`,
        changes: [limit_from("2026-07-01", 1000)],
      },
      Region {
        name: "South",
        threshold: `{}`,
        presence: `[]`,
        changes: [
          `{"from": "2026-07-01", "presence": ["stock"], "presence_deadline": {"days_after": 10}}`,
        ],
      },
      Region {
        name: "West",
        threshold: sales_over(5000),
        changes: [limit_from("2027-01-01", 1000)],
      },
    ],
    orders: """
      A,1,2026-03-01,North,direct,toys,1200.00
      B,1,2026-03-01,West,direct,toys,600.00
      """,
    presence: "South,stock,2025-03-01,Warehouse",
  }

  expect shop.run("--as-of 2026-09-30 --json") == printed("""
    \{
      "as_of": "2026-09-30",
      "reports": [
        \{
          "region": "North",
          "standing": \{
            "status": "required",
            "trigger": \{
              "type": "sale",
              "sale": \{
                "order": "A",
                "parcel": "1",
                "date": "2026-03-01",
                "region": "North",
                "channel": "direct",
                "goods": "toys",
                "amount": 1200.00
              },
              "measured_from": "2025-07-02",
              "measured_to": "2026-06-30",
              "met_on": "2026-07-01",
              "totals": \{
                "sales": 1200.00,
                "transactions": 1
              },
              "test_from": "2026-07-01"
            },
            "deadline": "2026-07-31"
          }
        },
        \{
          "region": "South",
          "standing": \{
            "status": "required",
            "trigger": \{
              "type": "presence",
              "region": "South",
              "kind": "stock",
              "since": "2025-03-01",
              "label": "Warehouse",
              "test_from": "2026-07-01"
            },
            "deadline": "2026-07-11"
          }
        },
        \{
          "region": "West",
          "standing": \{
            "status": "below",
            "measured_from": "2026-01-01",
            "totals": \{
              "sales": 600.00,
              "transactions": 1
            },
            "headroom": \{
              "sales": \{
                "left": 4400.00
              },
              "transactions": "no_limit"
            },
            "next_change": \{
              "from": "2027-01-01",
              "already_met": false
            }
          }
        }
      ]
    }
    """)
}
