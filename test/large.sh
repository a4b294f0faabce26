#!/bin/sh
# Runs the built program, $PROGRAM, on half a million parcels in one region, newest first. The limit
# is set so that only the last parcel in time meets it.
set -eu

cat > regions.json <<'END'
[{"name": "North", "threshold": {"sales": {"at_least": 4900000}}, "refunds": "deducted",
  "period": {"kind": "rolling", "months": 12}, "deadline": {"days_after": 30}}]
END

# 250,000 orders have two parcels of 10.00 each, and the first 100,000 get 1.00 back.
awk 'BEGIN {
  print "order,parcel,date,region,channel,goods,amount" > "orders.csv"
  print "order,parcel,date,amount" > "refunds.csv"
  print "250000,2,2026-12-31,North,direct,books,10.00" > "orders.csv"
  for (row = 499998; row >= 0; row--) {
    day = int(row / 1500)
    date = sprintf("2026-%02d-%02d", int(day / 28) + 1, day % 28 + 1)
    order = int(row / 2) + 1
    print order "," row % 2 + 1 "," date ",North,direct,books,10.00" > "orders.csv"
    if (order <= 100000 && row % 2 == 0) print order ",1," date ",1.00" > "refunds.csv"
  }
}'

"$PROGRAM" --regions regions.json --orders orders.csv --refunds refunds.csv --as-of 2027-01-07 > out
diff - out <<'END'
As of 2027-01-07

North: required
  Trigger:  order 250000, parcel 2, on 2026-12-31
  Counted:  4,900,000.00 in 250,000 transactions, from 2026-01-01 to 2026-12-31
  Deadline: 2027-01-30
END

# With three changes, each test counts the parcels afresh. Only the last one's look back is met.
cat > regions.json <<'END'
[{"name": "North", "threshold": {"sales": {"more_than": 4900000}}, "refunds": "deducted",
  "period": {"kind": "rolling", "months": 12}, "deadline": {"days_after": 30},
  "changes": [{"from": "2027-01-01", "refunds": "ignored"},
              {"from": "2026-12-01", "marketplace_sales": "excluded"},
              {"from": "2026-12-15", "period": {"kind": "year_to_date"}}]}]
END

"$PROGRAM" --regions regions.json --orders orders.csv --refunds refunds.csv --as-of 2027-01-07 > out

# The 490,001st parcel is the 1,001st of the day that has the rows from 490,499 down.
diff - out <<'END'
As of 2027-01-07

North: required
  Trigger:  order 244750, parcel 2, on 2026-12-19, under the test from 2027-01-01
  Counted:  5,000,000.00 in 250,000 transactions, from 2026-01-01 to 2026-12-31
  Deadline: 2027-01-31
END

# On working days, only that Sunday deadline changes.
"$PROGRAM" --regions regions.json --orders orders.csv --refunds refunds.csv --as-of 2027-01-07 \
  --working-days > moved
sed 's/2027-01-31/2027-01-29 (moved from Sunday &)/' out | diff - moved
