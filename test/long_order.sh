#!/bin/sh
# Runs the built program, $PROGRAM, on one order with 300,000 sales, each of which gets a refund.
# That takes a second, or minutes if each refund searches the order.
set -eu
ulimit -t 30

cat > regions.json <<'END'
[{"name": "North", "threshold": {}, "refunds": "deducted",
  "period": {"kind": "year_to_date"}, "deadline": {"days_after": 30}}]
END

awk 'BEGIN {
  print "order,parcel,date,region,channel,goods,amount" > "orders.csv"
  print "order,parcel,goods,date,amount" > "refunds.csv"
  for (row = 0; row < 300000; row++) {
    print "A," row ",2026-03-01,North,direct,books,10.00" > "orders.csv"
    print "A," row ",,2026-03-02,1.00" > "refunds.csv"
  }
}'

"$PROGRAM" --regions regions.json --orders orders.csv --refunds refunds.csv --as-of 2026-12-31 > out
grep -qF 'Counted:  2,700,000.00 in 1 transaction,' out
