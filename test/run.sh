#!/bin/sh
# Runs the built program, $PROGRAM, on the example, and checks its output and exit codes.
set -eu
example=$(dirname "$0")/../example

nexus() {
  "$PROGRAM" --regions "$example/regions.json" --orders "$example/orders.csv" "$@"
}

expect_exit() {
  expected=$1
  shift
  code=0
  "$@" 2> err || code=$?
  [ "$code" = "$expected" ] || { echo "$*: exited with $code, not $expected: $(cat err)" >&2; exit 1; }
}

nexus --refunds "$example/refunds.csv" --presence "$example/presence.csv" --as-of 2026-09-30 > out
diff "$example/report.txt" out

readme_block() { sed -n "/^\`\`\`$1\$/,/^\`\`\`\$/p" "$example/../README.md" | grep -v '^```'; }

# README.md's first command runs as it's shown, and prints the report that's shown.
readme_block sh | sed '/^stet build$/d; s|^tmp/main|"$PROGRAM"|' | (cd "$example/.." && sh) > out
sed -n '/^    As of /,/^[^ ]/p' "$example/../README.md" | sed '$d' | sed '$d; s/^    //' | diff - out

# The change that README.md shows gives the report that it shows.
sed "s/\"Eastland\",/& $(readme_block json),/" "$example/regions.json" > changed.json
"$PROGRAM" --regions changed.json --orders "$example/orders.csv" --refunds "$example/refunds.csv" \
  --as-of 2026-09-30 | grep -A 3 '^Eastland' > out
readme_block text | diff - out

# On working days, the example has the moved deadline that README.md shows.
nexus --refunds "$example/refunds.csv" --as-of 2026-09-30 --working-days | grep 'moved from' > out
sed -n 's/^  \(  Deadline: .*moved from\)/\1/p' "$example/../README.md" | diff - out

# With no date, it has to be allowed to read the machine's time zone.
nexus > out
grep -q '^As of ' out

printf 'order,date,amount\n1001,2026-03-01,61000.01\n' > refunds.csv
expect_exit 1 nexus --refunds refunds.csv
grep -qF "more than the 61000.00 that's left of its sale, on line 2" err

expect_exit 2 nexus --refunds missing.csv

# Not every system has a device that's always full.
if [ -w /dev/full ]; then expect_exit 3 nexus > /dev/full; fi
