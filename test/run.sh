#!/bin/sh
# Runs the built program, $PROGRAM, on the example, and checks its output and exit codes.
set -eu
example=$(dirname "$0")/../example

nexus() {
  "$PROGRAM" --regions "$example/regions.json" --orders "$example/orders.csv" "$@"
}

expect_exit() {
  expected=$1
  shift
  code=0
  "$@" 2> err || code=$?
  [ "$code" = "$expected" ] || { echo "$*: exited with $code, not $expected: $(cat err)" >&2; exit 1; }
}

nexus --refunds "$example/refunds.csv" --presence "$example/presence.csv" --as-of 2026-09-30 > out
diff "$example/report.txt" out

# With no date, it has to be allowed to read the machine's time zone.
nexus > out
grep -q '^As of ' out

printf 'order,date,amount\n1001,2026-03-01,61000.01\n' > refunds.csv
expect_exit 1 nexus --refunds refunds.csv
grep -qF "more than the 61000.00 that's left of its sale, on line 2" err

expect_exit 2 nexus --refunds missing.csv

# Not every system has a device that's always full.
if [ -w /dev/full ]; then expect_exit 3 nexus > /dev/full; fi
