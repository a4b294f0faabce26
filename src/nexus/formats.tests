import random { Rng }
import unicode
import ./period { Completed, YearToDate }
import ./records { Goods }
import ./samples { on }
import ./threshold { Money, Threshold, Totals }

const north = `
  [{
    "name": "North",
    "threshold": {"sales": {"more_than": 1000}, "transactions": {"at_least": 10}},
    "period": {"kind": "rolling", "months": 12},
    "deadline": {"days_after": 30},
    "marketplace_sales": "excluded",
    "excluded_goods": ["Food"],
    "refunds": "deducted",
    "presence": ["staff"]
  }]
  `

const header = "order,parcel,date,region,channel,goods,amount\n"

fn load(regions: Str, orders: Str, refunds: Str = "order,date,amount\n") -> Books {
  var books = Books()
  add_regions(edit books, regions)
  add_orders(edit books, orders)
  add_refunds(edit books, refunds)
  books
}

fn complaint(regions: Str, orders: Str) -> Text {
  _ = load(regions, orders) catch e { return e.message }
  "accepted"
}

type Outcome = net(Money) | refused(Text)

// Returns the sales that North counts after these refunds, under a limit that no test reaches.
fn outcome(order_rows: [Str], refunds: Str) -> Outcome {
  regions = north.replace("1000", "1000000000")
  books = load(regions, header + order_rows.join("\n"), refunds) catch e {
    return :refused(e.message)
  }

  :below(progress) = books.report(on("2026-06-30"))[0].standing else panic("the limit is high")
  :net(progress.totals.sales)
}

test "the four files fill the books" {
  orders = header
    + "A,1,2026-03-01,North,direct,books,100.50\n"
    + "B,1,2026-03-01,North,marketplace,books,200\n"
    + "C,1,2026-03-01,North,direct,food,300\n"
  var books = load(north, orders, "order,parcel,goods,date,amount\nA,,,2026-03-02,0.5\n")
  add_presences(edit books, "region,kind,since,label\nNorth,staff,2026-07-01,Ann\n")
  expect books.report(on("2026-06-30"))[0].standing is :below(progress)
    and progress.totals.sales == 100
  expect books.report(on("2026-07-01"))[0].standing is :required(_)
}

test "a spreadsheet's export may have its own capitals, spaces, columns and empty rows" {
  orders = "\u{feff}Amount, Order,Parcel,Date,Region,Channel,Goods,Customer\r\n"
    + "12.50, A ,1,2026-03-01,north,direct,Books,\"Lee, Ann\"\r\n"
    + ",,,,,,,\r\n"
  expect load(north, orders).report(on("2026-06-30"))[0].standing is :below(progress)
    and progress.totals.sales == 12.5
}

test "a file's only space or tab is trimmed from its cell" {
  expect row_complaint("A,1,2026-03-01,North,direct{each(" ", "\t")},books,5") == "accepted"
}

test "two of the columns that are ignored may have one name" {
  orders = "{header.trim()},note,note\nA,1,2026-03-01,North,direct,books,5,gift,late\n"
  expect complaint(north, orders) == "accepted"
}

test "spaces around an order's name don't make it a second transaction" {
  orders = header + "A,1,2026-03-01,North,direct,books,1\n A ,2,2026-03-01,North,direct,books,1\n"
  expect load(north, orders).report(on("2026-06-30"))[0].standing is :below(progress)
    and progress.totals.transactions == 1
}

test "a no-break space after an order's name doesn't make it a second transaction" {
  orders =
    header + "A,1,2026-03-01,North,direct,books,1\nA\u{a0},2,2026-03-01,North,direct,books,1\n"
  expect load(north, orders).report(on("2026-06-30"))[0].standing is :below(progress)
    and progress.totals.transactions == 1
}

test "a no-break space after the heading parcel doesn't send a refund to another parcel" {
  orders = header + "A,1,2026-03-01,North,direct,books,10\n"
  expect load(
    north,
    orders,
    "order,parcel\u{a0},date,amount\nA,2,2026-03-02,5",
  ) fails InvalidInput { message: "no sale matches this refund of order A, on line 2" }
}

// North leaves out the marketplace's order A.
fn after_refund(order: Str, channel: Str) -> Outcome {
  orders: [Str] = [
    "A,1,2026-03-01,North,direct,books,10",
    "A,1,2026-03-01,North,marketplace,books,10",
    "B,1,2026-03-01,North,direct,books,10",
  ]
  outcome(orders, "order, Channel\u{a0},date,amount\n{order},{channel},2026-03-02,1\n")
}

test after_refund {
  "A", "direct"        => :net(19)
  "A", " marketplace " => :net(20)
  "B", ""              => :net(19)
  "B", " "             => :net(19)
  "A", ""              => :refused("several sales of order A match this refund, so give its channel, parcel and goods, on line 2")
  "B", "marketplace"   => :refused("no sale matches this refund of order B, on line 2")
  "B", "amazon"        => :refused("channel: must be one of the allowed values (direct, marketplace), on line 2")
  "B", "Direct"        => :refused("channel: must be one of the allowed values (direct, marketplace), on line 2")
}

fn row_complaint(row: Str) -> Text { complaint(north, header + row) }

test row_complaint {
  "A,1,2026-03-01,South,direct,books,1"     => "there's no test for the region South, on line 2"
  "A,1,2026-02-30,North,direct,books,1"     => "date: must be a date, such as 2026-01-02, on line 2"
  "A,1,2026-03-01,North,amazon,books,1"     => "channel: must be one of the allowed values (direct, marketplace), on line 2"
  "A,1,2026-03-01,North,direct,books,-1"    => "amount: can't be negative, on line 2"
  "A,1,2026-03-01,North,direct,books,1.005" => "amount: must be a number with at most 2 decimal places, on line 2"
  "A,1,2026-03-01,North,direct,books,1,000" => "a row has a different number of cells than the header, on line 2"
  "A,1,2026-03-01,North,direct,,1"          => "goods: can't be blank, on line 2"
  ",1,2026-03-01,North,direct,books,1"      => "order: can't be blank, on line 2"
}

test "61.000 isn't taken for 61.00, since it may be sixty-one thousand" {
  expect row_complaint("A,1,2026-03-01,North,direct,books,61.000")
    == "amount: must be a number with at most 2 decimal places, on line 2"
}

test "a row that's only partly blank is refused, and not skipped" {
  expect row_complaint(",,,,,,5") == "order: can't be blank, on line 2"
}

test "the rows after an empty one are still read" {
  gap = each("\n", ",,,,,,\n", " , ,,,,,\r\n")
  orders = header + gap + "A,1,2026-03-01,North,direct,books,5"
  expect load(north, orders).report(on("2026-06-30"))[0].standing is :below(progress)
    and progress.totals.sales == 5
}

test "a file with no header is refused, even if it has no other rows" {
  expect complaint(north, "") == "the first row has no column named order"
  expect complaint(north, "A,1,2026-03-01,North,direct,books,5")
    == "the first row has no column named order"
}

fn region_complaint(from: Str, to: Str) -> Text { complaint(north.replace(from, to), header) }

test region_complaint {
  `"refunds"`, `"refund"`                               => `"[0]": line 8: refund isn't allowed here. Did you mean refunds?`
  `"at_least": 10`, `"at_least": 0`                     => `"[0].threshold.transactions.at_least": must be more than 0`
  `"transactions": {"at_least": 10}`, `"needs": "both"` => `"[0].threshold": needs both limits, so give both`
  `"rolling", "months": 12`, `"completed", "months": 2, "tested": "quarterly"` => `"[0].period": must measure at least the months between two tests`
  `{"days_after": 30}`, `"first_of_next_year"`          => "accepted"
  `"rolling", "months": 12`, `"year_to_date", "first_mont": 3` => `"[0].period": line 4: first_mont isn't allowed here. Did you mean first_month?`
  `"sales"`, `"needs": null, "sales"`                   => `"[0].threshold.needs": is null`
  `"sales"`, `"approaching_percent": null, "sales"`     => `"[0].threshold.approaching_percent": is null`
  `"sales"`, `"sale"`                                   => `"[0].threshold": line 3: sale isn't allowed here. Did you mean sales?`
  `["staff"]`, `["staff"], "presence": []`              => `"[0].presence": appears twice`
  `"rolling", "months": 12`, `"year_to_date"`           => "accepted"
}

fn change_complaint(changes: Str) -> Text {
  region_complaint(`"name"`, "\"changes\": [{changes}], \"name\"")
}

test change_complaint {
  `{"from": "2026-07-01"}`                                 => "accepted"
  `{"from": "2026-07-01", "threshold": {"sales": null}}`   => "accepted"
  `{"refunds": "ignored"}`                                 => `"[0].changes[0].from": is needed`
  `{"from": "2026-02-30"}`                                 => `"[0].changes[0].from": must be a date, such as 2026-01-02`
  `{"from": "2026-07-01", "name": "South"}`                => `"[0].changes[0]": line 2: the name at column 38 isn't allowed here`
  `{"from": "2026-07-01", "changes": []}`                  => `"[0].changes[0]": line 2: the name at column 38 isn't allowed here`
  `{"from": "2026-07-01", "threshold": null}`              => `"[0].changes[0].threshold": is null`
  `{"from": "2026-07-01", "presence": null}`               => `"[0].changes[0].presence": is null`
  `{"from": "2026-07-01", "threshold": {"needs": "both"}}` => `"[0].changes[0].threshold": gives approaching_percent or needs, but no limit`
  `{"from": "2026-07-01", "period": {"kind": "year_to_date", "months": 3}}` => `"[0].changes[0].period": line 2: the name at column 73 isn't allowed here`
  `{"from": "2026-07-01"}, {"from": "2026-01-01"}, {"from": "2026-07-01"}` => "the region North has two changes from 2026-07-01"
}

test "a threshold has no limits only if it asks for nothing else" {
  sales = each("", `"sales": null`, `"sales": {"more_than": 5}`)
  transactions = each("", `"transactions": null`, `"transactions": {"at_least": 5}`)
  needs = each("", `"needs": "either"`, `"needs": "both"`)
  percent = each("", `"approaching_percent": 80`, `"approaching_percent": 50`)
  fields = [sales, transactions, needs, percent].filter(field => not field.is_empty()).join(", ")
  answer = if each(false, true) {
    change_complaint("\{\"from\": \"2026-07-01\", \"threshold\": \{{fields}}}")
  } else {
    region_complaint(`"sales": {"more_than": 1000}, "transactions": {"at_least": 10}`, fields)
  }

  limits = fields.count("5}")
  if limits == 0 and (needs != "" or percent != "") {
    expect answer.contains("no limit")
  } else if limits == 1 and needs.contains("both") {
    expect answer.ends_with("needs both limits, so give both")
  } else {
    expect answer == "accepted"
  }
}

test "a threshold that the library writes can be read back" (drawn: Threshold) {
  threshold = each(drawn, Threshold {})
  has_limit = threshold.sales is not none or threshold.transactions is not none
  written = json.encode(Region { ..samples.north(), threshold })
  expect json.decode_strict<Region>(written).threshold
    == if has_limit { threshold } else { Threshold {} }
}

test "a region's defaults are those in README.md" {
  text = `
    {
      "name": "North",
      "threshold": {},
      "period": {"kind": "year_to_date"},
      "deadline": "first_of_next_year"
    }
    `
  expect json.decode_strict<Region>(text) == Region {
    name: "North",
    threshold: Threshold {
      sales: none,
      transactions: none,
      needs: :either,
      approaching_percent: 80,
    },
    period: :year_to_date(YearToDate { first_month: 1 }),
    deadline: :first_of_next_year,
    marketplace_sales: :counted,
    excluded_goods: [],
    refunds: :ignored,
    presence: [:staff, :stock, :marketplace_stock],
    presence_deadline: :days_after(0),
    changes: [],
  }
}

test "every field of a region can be set" {
  text = `
    {
      "name": "North",
      "threshold": {
        "sales": {"at_least": 1000.50},
        "transactions": {"more_than": 10},
        "needs": "both",
        "approaching_percent": 100
      },
      "period": {"kind": "completed", "months": 6, "tested": "monthly", "first_month": 10},
      "deadline": {"days_after_month_end": 15},
      "marketplace_sales": "excluded",
      "excluded_goods": ["Food", "seeds"],
      "refunds": "deducted",
      "presence": [],
      "presence_deadline": {"first_of_month": 2}
    }
    `
  expect json.decode_strict<Region>(text) == Region {
    name: "North",
    threshold: Threshold {
      sales: :at_least(1000.50),
      transactions: :more_than(10),
      needs: :both,
      approaching_percent: 100,
    },
    period: :completed(Completed { months: 6, tested: :monthly, first_month: 10 }),
    deadline: :days_after_month_end(15),
    marketplace_sales: :excluded,
    excluded_goods: [Goods("food"), Goods("seeds")],
    refunds: :deducted,
    presence: [],
    presence_deadline: :first_of_month(2),
  }
}

// Spaces, line breaks, direction marks and byte-order marks, which no spreadsheet shows.
const unseen = " \t\n\u{a0}\u{2003}\u{202f}\u{3000}\u{200b}\u{200e}\u{feff}"

// Returns a row whose cells look the same, but may not be the same bytes.
fn retyped(edit rng: Rng, cells: [Str]) -> Text {
  chars = unseen.char_list()
  var row = List<Text>()
  for cell in cells {
    var text = if rng.chance(0.5) { unicode.nfd(cell) } else { unicode.nfc(cell) }
    for _ in 0..rng.below(3) {
      char = chars[rng.below(chars.size)]
      text = if rng.chance(0.5) { "{char}{text}" } else { "{text}{char}" }
    }

    row.push("\"{text}\"")
  }

  row.join(",")
}

test "orders, parcels, goods and headings that look the same are the same" (seed: u64) {
  var rng = random.new(seed)
  rest = ",2026-03-01,North,direct,books,10\n"
  var orders = retyped(edit rng, ["order", "parcel"]) + ",date,region,channel,goods,amount\n"
  for parcel in ["\u{f1}1", "\u{f1}2"] { orders.add(retyped(edit rng, ["\u{e9}", parcel]) + rest) }

  orders.add("B,1,2026-03-01,North,direct,{retyped(edit rng, ["food"])},100\n")
  var refunds = retyped(edit rng, ["order", "parcel", "date", "amount"]) + "\n"
  refunds.add(retyped(edit rng, ["\u{e9}", "\u{f1}2"]) + ",2026-03-02,3\n")
  expect load(north, orders, refunds).report(on("2026-06-30"))[0].standing is :below(progress)
    and progress.totals == Totals { sales: 17, transactions: 1 }

  orders.add(retyped(edit rng, ["\u{e9}", "\u{f1}1"]) + rest)
  expect complaint(north, orders).contains("already has a sale of books")
}

test "a refund's cell that looks empty does just what an empty one does" (seed: u64) {
  var rng = random.new(seed)
  order = each("A", "B", "")
  optional = [each("", "direct"), each("", "2"), each("", "books")]
  rest = if order == "" { "," } else { "2026-03-02,1" }
  disguised = optional.map(cell => if cell == "" { retyped(edit rng, [cell]) } else { cell })
  orders: [Str] = [
    "A,1,2026-03-01,North,direct,books,10",
    "B,1,2026-03-01,North,direct,books,10",
    "B,2,2026-03-01,North,direct,books,10",
  ]
  columns = "order,channel,parcel,goods,date,amount"
  expect outcome(orders, "{columns}\n{order},{disguised.join(",")},{rest}\n")
    == outcome(orders, "{columns}\n{order},{optional.join(",")},{rest}\n")
}

test "a row that looks empty is skipped, but a sale's cell that looks empty is refused" {
  char = each(unseen.char_list())
  expect row_complaint(",\"{char}\",,,,,") == "accepted"
  expect row_complaint("A,\"{char}\",2026-03-01,North,direct,books,1")
    == "parcel: can't be blank, on line 2"
}

fn with_amounts(sold: Str, refunded: Str) -> Outcome {
  outcome(
    ["A,1,2026-03-01,North,direct,books,\"{sold}\""],
    "order,date,amount\nA,2026-03-01,\"{refunded}\"",
  )
}

type Digits = Int where 1 <= it <= 999

test "an amount is read as its writer meant it, or refused" (digits: Digits) {
  amount = Money(digits * each(1, 10, 100, 1000))
  plain = "{amount}".trim_suffix(".00") + each("", ".0", ".00", ".0000")
  expect with_amounts(plain, "0") == :net(amount)
  expect with_amounts("1000000", plain) == :net(1_000_000 - amount)

  (thousands_mark, cents) = each((",", ""), (",", ".00"), (".", ""), (".", ",00"), (" ", ",00"))
  grouped = amount.text().with_commas().trim_suffix(".00").replace(",", thousands_mark) + cents
  if with_amounts(grouped, "0") is :net(net) { expect net == amount }
  if with_amounts("1000000", grouped) is :net(net) { expect net == 1_000_000 - amount }
}

test "other columns change neither the report nor the line of an error" (names: List<Text>) {
  others = (names + names + ["Note", "note", "a\nb", "a\nb"]).filter(
    name => not csv.column_names<Sale>().has(trim_unseen(name).lower_ascii())
  )
  headings = others.map(name => "\"{name.replace("\"", "\"\"")}\",").join("") + header
  row = "A,1,2026-03-01,North,direct,books,5\n"
  wide_row = "1.000,".repeat(others.size) + row
  as_of = on("2026-06-30")
  expect load(north, headings + wide_row).report(as_of) == load(north, header + row).report(as_of)
  expect complaint(north, headings + wide_row + wide_row)
    == "parcel 1 of order A already has a sale of books, on line {headings.count("\n") + 2}"
}

test "a column that's read can't be there twice" {
  name = each("amount", " Amount", "order")
  expect complaint(north, "{name},{header}") == "two columns have the same name, on line 1"
}
