#!/bin/sh
# Runs the built program, $PROGRAM, on half a million sales of 100,000 ISBNs. Wherever a region lists
# its exempt goods, 20,000 of them may take at most twice as long as one.
set -eu
ulimit -t 10

awk 'BEGIN {
  print "order,parcel,date,region,channel,goods,amount"
  for (row = 0; row < 500000; row++) {
    printf "%d,1,2026-0%d-15,North,direct,9780000%06d,10.00\n", row, row % 6 + 1, row % 100000
  }
}' > orders.csv

# Lists this many ISBNs, every fifth one.
isbns() {
  awk -v count="$1" 'BEGIN {
    for (at = 0; at < count; at++) printf "%s\"9780000%06d\"", at ? "," : "", 5 * at
  }'
}

# Prints the processor time of the quickest of three reports. Its first argument is the number of
# ISBNs, and the second the region's other fields, in which ISBNS stands for the list.
seconds() {
  cat > regions.json <<END
[{"name": "North", "period": {"kind": "year_to_date"}, "deadline": "first_of_next_year",
  ${2%%ISBNS*}[$(isbns "$1")]${2#*ISBNS}}]
END
  for _ in 1 2 3; do
    ("$PROGRAM" --regions regions.json --orders orders.csv --as-of 2026-09-30 > out; times)
  done | awk -F '[ms ]+' 'NR % 2 == 0 { print 60 * ($1 + $3) + $2 + $4 }' | sort -n | head -n 1
}

# The second argument is part of the report with the long list.
try() {
  short=$(seconds 1 "$1")
  long=$(seconds 20000 "$1")
  echo "$short s with one ISBN, and $long s with 20,000"
  grep -qF "$2" out
  awk "BEGIN { exit !($long <= 2 * $short) }"
}

high='"threshold": {"sales": {"more_than": 1000000000}}'
low='"threshold": {"sales": {"more_than": 1000}}'

# The region's own list, which three changes carry on.
try "$high"', "excluded_goods": ISBNS,
  "changes": [{"from": "2026-07-01", "deadline": {"days_after": 60}},
              {"from": "2026-08-01", "deadline": {"days_after": 60}},
              {"from": "2026-09-01", "deadline": {"days_after": 60}}]' \
  'Counted:  4,000,000.00 in 400,000 transactions,'

# The list of a change that's announced.
try "$high"', "changes": [{"from": "2026-10-01", "excluded_goods": ISBNS,
                           "threshold": {"sales": {"more_than": 4000000}}}]' \
  'a new test begins on 2026-10-01'
if grep -qF 'already met' out; then exit 1; fi

# The list of a change that will bring the deadline forward.
try "$low"', "changes": [{"from": "2026-10-01", "excluded_goods": ISBNS,
                          "deadline": {"days_after": 0}}]' \
  'brought forward to 2026-10-01'
