#!/bin/sh
# Runs the built program, $PROGRAM, on three very large histories. history.awk describes them.
set -eu

history=$(cd "$(dirname "$0")" && pwd)/history.awk
scratch=$(mktemp -d)
trap 'rm -rf "$scratch"' EXIT
cd "$scratch"

# 1. With two rungs, the accident in 2098 drops the last renewal by one, which costs 500.
awk -v rungs=2 -v fault_year=2098 -v rise_paid=500 -f "$history" > large.json

"$PROGRAM" large.json --cleared a999 > out
grep -qx 'The insurer refunds 500.00.' out

# The members' lines add up to the same refund, in cents.
cents=$(awk '$5 == "pays" || $5 == "gets" { sub(/\./, "", $6); sum += ($5 == "pays" ? $6 : -$6) }
  END { print sum }' out)
test "$cents" = -50000

# With no new decision the adjustments cancel out, so a large minimum leaves them all.
"$PROGRAM" large.json | awk '$5 == "pays" || $5 == "gets" {
  print $1, ($5 == "pays" ? "still owes" : "is still owed"), $6 ", which is left for next time."
}' > left
test -s left
"$PROGRAM" large.json --minimum 1000000 > out
grep -F 'next time' out | diff left -
test "$(grep -c ' nothing$' out)" = 500

# A refusal prints no report.
code=0
"$PROGRAM" large.json --cleared nothing > out 2> err || code=$?
test "$code" = 1
test ! -s out
grep -qF 'no accident has the id "nothing"' err

# 2. With 1,000 rungs, an accident in the last listed year costs 500 at each of 999 coming renewals.
awk -v rungs=1000 -v fault_year=2099 -v rise_paid=0 -v deposits=100000 -f "$history" > tall.json

"$PROGRAM" tall.json --outlook > out
grep -qE '^3098 +998 +998 +500.00 +1000.00 +1000.00$' out
grep -qE '^Total +499500.00 +999000.00 +999000.00$' out
grep -qE '^m9 +499500.00 +200.00 ' out

# 3. If every renewal brings a discount of 10 for the lower rungs, it costs 400 at each of them.
awk -v rungs=1000 -v fault_year=2099 -v rise_paid=0 -v deposits=100000 -v new_discount=10 \
  -f "$history" > discounted.json

"$PROGRAM" discounted.json --outlook > out
grep -qE '^Total +499500.00 +899100.00 +899100.00$' out
grep -qE '^m9 +399600.00 +200.00 ' out
