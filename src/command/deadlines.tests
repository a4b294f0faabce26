// What the command says of a deadline that has been brought forward, or is going to be.
import server/scenarios { run_command, write_file }
import ../main { everything, with_example }
import ./shop { Region, Shop, days_after, deadline_from, deducted, printed, yearly }

test "a deadline that a later event brought forward names that event" with scenarios {
  with_example(() => {
    write_file("presence", "region,kind,since,label\nNorthland,stock,2026-06-20,Depot\n")
    expect run_command(everything).stdout
      .contains("Deadline: 2026-06-20, brought forward by stock (Depot) since 2026-06-20\n")
  })
}

test "a marketplace's sale is named as one when it brings a deadline forward" with scenarios {
  shop = Shop {
    regions: [
      Region {
        threshold: `{"sales": {"at_least": 5}}`,
        deadline: days_after(1),
        presence_deadline: days_after(60),
      },
    ],
    orders: "7,1,2026-05-02,North,marketplace,books,5",
    presence: "North,stock,2026-05-01,Depot",
  }

  expect shop.run("").stdout.ends_with(
    "Deadline: 2026-05-03, brought forward by marketplace order 7, parcel 1, on 2026-05-02\n"
  )
}

// ## Coming deadlines

test "a coming change that will bring the deadline forward gets a warning" with scenarios {
  shop = Shop {
    regions: [
      Region { deadline: `"first_of_next_year"`, changes: [deadline_from("2026-10-01", 0)] },
      Region {
        name: "South",
        deadline: `"first_of_next_year"`,
        changes: [deadline_from("2026-10-01", 92)],
      },
      Region { name: "East", deadline: `"first_of_next_year"` },
      Region {
        name: "West",
        deadline: `"first_of_next_year"`,
        refunds: deducted,
        changes: [deadline_from("2026-10-01", 60), deadline_from("2026-10-15", 10)],
      },
    ],
    orders: """
      A,1,2026-03-01,North,direct,toys,1200.00
      B,1,2026-03-01,South,direct,toys,1200.00
      C,1,2026-03-01,East,direct,toys,1200.00
      D,1,2026-03-01,West,direct,toys,1200.00
      """,
    refunds: """
      order,date,amount
      D,2026-10-02,1200.00
      """,
    presence: "East,stock,2026-10-05,Shed",
  }

  expect shop.run() == printed("""
    As of 2026-09-30

    North: required
      Trigger:  order A, parcel 1, on 2026-03-01
      Counted:  1,200.00 in 1 transaction, from 2026-01-01 to 2026-03-01
      Deadline: 2027-01-01
      Warning:  on the records so far, the deadline will be brought forward to 2026-10-01

    South: required
      Trigger:  order B, parcel 1, on 2026-03-01
      Counted:  1,200.00 in 1 transaction, from 2026-01-01 to 2026-03-01
      Deadline: 2027-01-01

    East: required
      Trigger:  order C, parcel 1, on 2026-03-01
      Counted:  1,200.00 in 1 transaction, from 2026-01-01 to 2026-03-01
      Deadline: 2027-01-01

    West: required
      Trigger:  order D, parcel 1, on 2026-03-01
      Counted:  1,200.00 in 1 transaction, from 2026-01-01 to 2026-03-01
      Deadline: 2027-01-01
      Warning:  on the records so far, the deadline will be brought forward to 2026-10-25
    """)
}

test "a period's test that will bring a deadline from staff forward gets a warning" with scenarios {
  shop = Shop {
    regions: [
      Region { period: yearly, deadline: days_after(2), presence_deadline: days_after(60) },
    ],
    orders: "A,1,2026-03-01,North,direct,toys,1200.00",
    presence: "North,staff,2026-12-15,Office",
  }

  expect shop.run("--as-of 2026-12-30").stdout.ends_with("""
      Deadline: 2027-02-13
      Warning:  on the records so far, the deadline will be brought forward to 2027-01-02

    """)
  expect shop.run("--as-of 2026-12-30 --working-days").stdout.ends_with("""
      Deadline: 2027-02-12 (moved from Saturday 2027-02-13)
      Warning:  on the records so far, the deadline will be brought forward to 2027-01-01

    """)
}
