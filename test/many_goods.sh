#!/bin/sh
# Runs the built program, $PROGRAM, on half a million sales of 100,000 ISBNs, in a region that
# excludes 20,000 of them. That takes a second, or most of a minute if each sale searches the list.
set -eu
ulimit -t 10

awk 'BEGIN {
  print "order,parcel,date,region,channel,goods,amount"
  for (row = 0; row < 500000; row++) {
    printf "%d,1,2026-0%d-15,North,direct,9780000%06d,10.00\n", row, row % 6 + 1, row % 100000
  }
}' > orders.csv

# Lists this many ISBNs, every fifth one.
isbns() {
  awk -v count="$1" 'BEGIN {
    for (at = 0; at < count; at++) printf "%s\"9780000%06d\"", at ? "," : "", 5 * at
  }'
}

cat > regions.json <<END
[{"name": "North", "threshold": {"sales": {"more_than": 1000000000}},
  "period": {"kind": "year_to_date"}, "deadline": {"days_after": 30},
  "excluded_goods": [$(isbns 20000)],
  "changes": [{"from": "2026-07-01", "deadline": {"days_after": 60}},
              {"from": "2026-08-01", "deadline": {"days_after": 60}},
              {"from": "2026-09-01", "deadline": {"days_after": 60}}]}]
END

"$PROGRAM" --regions regions.json --orders orders.csv --as-of 2026-09-30 > out
grep -qF 'Counted:  4,000,000.00 in 400,000 transactions,' out
