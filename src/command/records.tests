// How the command reads the records, tells orders apart, and places or refuses a refund.
import server/scenarios { CommandResult }
import ./shop { Region, Shop, deducted, printed, refused }

// ## Orders that share a name

test "the shop's order 1001 and a marketplace's are two transactions" with scenarios {
  shop = Shop {
    regions: [Region { threshold: `{"transactions": {"at_least": 2}}` }],
    orders: """
      1001,1,2026-03-01,North,direct,toys,10.00
      1001,1,2026-04-01,North,marketplace,books,20.00
      """,
    refunds: "order,date,amount",
  }

  expect shop.run() == printed("""
    As of 2026-09-30

    North: required
      Trigger:  marketplace order 1001, parcel 1, on 2026-04-01
      Counted:  30.00 in 2 transactions, from 2026-01-01 to 2026-04-01
      Deadline: 2026-05-01
    """)
}

test "a refund only needs a channel if the rest matches a sale in each" with scenarios {
  threshold = `{"sales": {"more_than": 1000}, "transactions": {"at_least": 10}}`
  shop = Shop {
    regions: [Region { threshold, refunds: deducted }],
    orders: """
      1001,1,2026-03-01,North,direct,toys,100.00
      1001,1,2026-03-02,North,marketplace,toys,100.00
      1001,2,2026-03-03,North,direct,toys,50.00
      1001,2,2026-03-04,North,marketplace,books,70.00
      """,
    refunds: """
      order,channel,parcel,goods,date,amount
      1001,direct,1,,2026-03-10,25.00
      1001,marketplace,1,,2026-03-10,25.00
      1001,,,books,2026-03-10,25.00
      """,
  }

  expect shop.run() == printed("""
    As of 2026-09-30

    North: below threshold
      Counted:  245.00 in 2 transactions, since 2026-01-01
      Headroom: 755.00 of sales; 7 transactions
    """)
}

// Each channel has an order 1001, and only the shop's counts.
fn run_with_twin_orders(refunds: Str) -> CommandResult {
  shop = Shop {
    regions: [Region { refunds: deducted, marketplace_sales: `"excluded"` }],
    orders: """
      1001,1,2026-03-01,North,direct,toys,500.00
      1001,1,2026-03-02,North,marketplace,toys,400.00
      """,
    refunds,
  }

  shop.run()
}

test "a refund of an excluded marketplace order doesn't come off the shop's" with scenarios {
  refunds = """
    order,channel,date,amount
    1001,marketplace,2026-03-10,400.00
    1001,direct,2026-03-11,30.00
    """
  expect run_with_twin_orders(refunds) == printed("""
    As of 2026-09-30

    North: below threshold
      Counted:  470.00 in 1 transaction, since 2026-01-01
      Headroom: 530.00 of sales
    """)
}

test "a refund's channel isn't guessed from which sale counts, or is large enough" with scenarios {
  message = "several sales of order 1001 match this refund, so give its channel, parcel and goods"
  expect run_with_twin_orders("order,parcel,goods,date,amount\n1001,1,toys,2026-03-10,450.00")
    == refused("refunds: {message}, on line 2")
}

fn run_with_orders_a_and_b(region: Region, refunds: Str) -> CommandResult {
  orders = """
    A,1,2026-03-01,North,direct,toys,800.00
    B,1,2026-04-01,North,direct,toys,600.00
    """
  Shop { regions: [region], orders, refunds }.run()
}

test "a marketplace's refund doesn't match the shop's order" with scenarios {
  refunds = "order,channel,date,amount\nA,marketplace,2026-03-10,300.00"
  expect run_with_orders_a_and_b(Region { refunds: deducted }, refunds)
    == refused("refunds: no sale matches this refund of order A, on line 2")
}

// ## Repeated refunds

test "a repeated refund stops the report, however it's written" with scenarios {
  refunds = """
    order,parcel,goods,date,amount
    A,,,2026-03-10,300.00
    A,,,2026-03-11,5.00
    A,1,Toys,2026-03-10,300
    """
  expect run_with_orders_a_and_b(Region { refunds: deducted }, refunds)
    == refused("refunds: this refund of order A repeats an earlier one, on line 4")
}

test "a repeat is the reason even if it's ignored, after the report and too large" with scenarios {
  refunds = "order,date,amount\nA,2026-10-05,800.00\nA,2026-10-05,800.00"
  expect run_with_orders_a_and_b(Region {}, refunds)
    == refused("refunds: this refund of order A repeats an earlier one, on line 3")
}

test "refunds that differ in date or amount are all deducted" with scenarios {
  refunds = """
    order,date,amount
    A,2026-03-10,200.00
    A,2026-03-11,200.00
    A,2026-03-10,199.99
    """
  expect run_with_orders_a_and_b(Region { refunds: deducted }, refunds) == printed("""
    As of 2026-09-30

    North: approaching
      Counted:  800.01 in 2 transactions, since 2026-01-01
      Headroom: 199.99 of sales
    """)
}

// ## Cells that look empty, or look alike

test "a refund's cell with only spaces or invisible marks is left out" with scenarios {
  shop = Shop {
    regions: [Region { refunds: deducted }],
    orders: "A,1,2026-03-01,North,direct,toys,900.00",
    refunds: """
      order,channel,parcel,goods,date,amount
      A,,\u{a0},,2026-03-10,500.00
      A,direct,1,\u{200b},2026-03-11,50.00
      A,\u{a0},\u{3000} ,toys,2026-03-12,20.00
      """,
  }

  expect shop.run() == printed("""
    As of 2026-09-30

    North: below threshold
      Counted:  330.00 in 1 transaction, since 2026-01-01
      Headroom: 670.00 of sales
    """)
}

test "a spreadsheet's spellings and empty rows don't change what's counted" with scenarios {
  threshold = `{"sales": {"more_than": 1000}, "transactions": {"at_least": 10}}`
  shop = Shop {
    regions: [Region { threshold }],
    orders_header: "\u{feff}Amount, Order,Parcel,Date,Region,Channel,Goods,Note,Note\r\n",
    orders: "61.0000,A,1,2026-03-01,north,direct,Toys,gift,late\r\n"
      + ",\u{200e},,,,,,,\r\n"
      + "39,A\u{a0},2,2026-03-02,NORTH,direct,toys,,\r\n"
      + "0,a,1,2026-03-03,North,direct,toys,,\r\n",
  }

  expect shop.run() == printed("""
    As of 2026-09-30

    North: below threshold
      Counted:  100.00 in 2 transactions, since 2026-01-01
      Headroom: 900.00 of sales; 7 transactions
    """)
}

// ## Invalid records

test "an amount with three decimals stops the report" with scenarios {
  shop = Shop { orders: "A,1,2026-03-01,North,direct,toys,61.000" }

  expect shop.run()
    == refused("orders: amount: must be a number with at most 2 decimal places, on line 2")
}

test "a presence in an unknown region stops even an earlier report" with scenarios {
  shop = Shop {
    orders: "A,1,2026-03-01,North,direct,toys,100.00",
    presence: "Nowhere,staff,2026-10-01,Office",
  }

  expect shop.run() == refused("presence: there's no test for the region Nowhere, on line 2")
}
