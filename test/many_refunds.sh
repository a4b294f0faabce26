#!/bin/sh
# Runs the built program, $PROGRAM, on one sale with 200,000 different refunds. That takes a tenth
# of a second, or many seconds if each refund searches the earlier ones.
set -eu
ulimit -t 3

cat > regions.json <<'END'
[{"name": "North", "threshold": {}, "refunds": "deducted",
  "period": {"kind": "year_to_date"}, "deadline": {"days_after": 30}}]
END

cat > orders.csv <<'END'
order,parcel,date,region,channel,goods,amount
A,1,2026-03-01,North,direct,books,200001005.00
END

# The refunds run from 0.01 to 2,000.00, and come to 200,001,000.00.
awk 'BEGIN {
  print "order,date,amount"
  for (cents = 1; cents <= 200000; cents++) printf "A,2026-03-02,%d.%02d\n", cents / 100, cents % 100
}' > refunds.csv

nexus() {
  "$PROGRAM" --regions regions.json --orders orders.csv --refunds refunds.csv --as-of 2026-12-31
}

nexus > out
grep -qF 'Counted:  5.00 in 1 transaction,' out

echo A,2026-03-02,0.01 >> refunds.csv
code=0
nexus > out 2> err || code=$?
[ "$code" = 1 ]
[ ! -s out ]
grep -qxF 'nexus: refunds.csv: this refund of order A repeats an earlier one, on line 200002' err
