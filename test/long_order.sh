#!/bin/sh
# Runs the built program, $PROGRAM, on one order with 300,000 sales, each of which gets a refund.
# That takes a second, or minutes if each refund searches the order.
set -eu
ulimit -t 30

cat > regions.json <<'END'
[{"name": "North", "threshold": {}, "refunds": "deducted",
  "period": {"kind": "year_to_date"}, "deadline": {"days_after": 30}}]
END

# The first two arguments are a sale's parcel and goods, and the others are its refund's. A # stands
# for the number of the row.
try() {
  awk -v sale="A,$1,2026-03-01,North,direct,$2,10.00" -v refund="A,$3,$4,2026-03-02,1.00" '
    function numbered(text, row, at) {
      while (at = index(text, "#")) text = substr(text, 1, at - 1) row substr(text, at + 1)
      return text
    }
    BEGIN {
      print "order,parcel,date,region,channel,goods,amount" > "orders.csv"
      print "order,parcel,goods,date,amount" > "refunds.csv"
      for (row = 0; row < 300000; row++) {
        print numbered(sale, row) > "orders.csv"
        print numbered(refund, row) > "refunds.csv"
      }
    }'

  "$PROGRAM" --regions regions.json --orders orders.csv --refunds refunds.csv --as-of 2026-12-31 > out
  grep -qF 'Counted:  2,700,000.00 in 1 transaction,' out
}

try 1 '#' '' '#'
try 1 '#' 1 '#'
try '#' books '#' ''
try '#' books '#' books
