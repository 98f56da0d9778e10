#!/bin/sh
# Runs the built program, $PROGRAM, on a history far larger than a real car's: 100 renewals, 500
# members, 1,000 accidents and 100,000 payments.
set -eu

scratch=$(mktemp -d)
trap 'rm -rf "$scratch"' EXIT
cd "$scratch"

# Only the last accident is at fault. It drops the last renewal by a rung, which costs 500.
# The last five members join in 2099, after the accidents, so they drive in none.
awk 'BEGIN {
  printf "{\"policy\": {\"first_rung\": 1, \"next_renewal\": \"2100-01-01\", \"ladder\": ["
  printf "{\"discount\": 0, \"after_claim\": 0}, {\"discount\": 50, \"after_claim\": 0}],"
  printf "\"renewals\": ["
  for (i = 0; i < 100; i++)
    printf "%s{\"starts\": \"%d-01-01\", \"base_premium\": 1000}", i ? "," : "", 2000 + i
  printf "]}, \"members\": ["
  for (i = 0; i < 500; i++)
    printf "%s{\"name\": \"m%d\", \"joined\": \"%d-%02d-01\"}", i ? "," : "", i, 2000 + i / 5, 1 + i % 5
  printf "], \"accidents\": ["
  for (i = 0; i < 1000; i++)
    printf "%s{\"id\": \"a%d\", \"date\": \"2098-06-01\", \"driver\": \"m%d\", \"fault\": \"%s\"}",
      i ? "," : "", i, i % 495, i < 999 ? "cleared" : "at_fault"
  printf "], \"payments\": [{\"member\": \"m499\", \"amount\": 500}"
  for (i = 0; i < 100000; i++) printf ",{\"member\": \"m%d\", \"amount\": 0.50}", i % 500
  print "]}"
}' > large.json

"$PROGRAM" large.json --cleared a999 > out
grep -qx 'The insurer refunds 500.00.' out

# The members' lines add up to the same refund, in cents.
cents=$(awk '$5 == "pays" || $5 == "gets" { sub(/\./, "", $6); sum += ($5 == "pays" ? $6 : -$6) }
  END { print sum }' out)
test "$cents" = -50000

# With no new decision the adjustments cancel out, so a large minimum leaves them all.
"$PROGRAM" large.json | awk '$5 == "pays" || $5 == "gets" {
  print $1, ($5 == "pays" ? "still owes" : "is still owed"), $6 ", which is left for next time."
}' > left
test -s left
"$PROGRAM" large.json --minimum 1000000 > out
grep -F 'next time' out | diff left -
test "$(grep -c ' nothing$' out)" = 500

# With 1,000 rungs, the last accident is still being paid for 999 years later. It's moved into the
# last listed year, so that no premium so far changes, and there's a deposit for each payment.
awk '{
  for (i = 0; i < 998; i++) rungs = rungs "{\"discount\": 0, \"after_claim\": 0},"
  sub(/"first_rung": 1,/, "\"first_rung\": 999,")
  sub(/"ladder": \[/, "&" rungs)
  sub(/"a999", "date": "2098/, "\"a999\", \"date\": \"2099")
  sub(/"amount": 500/, "\"amount\": 0")
  sub(/}$/, "")
  printf "%s, \"deposits\": [", $0
  for (i = 0; i < 100000; i++) printf "%s{\"member\": \"m%d\", \"amount\": 1}", i ? "," : "", i % 500
  print "]}"
}' large.json > tall.json

"$PROGRAM" tall.json --outlook > out
grep -qE '^3098 +998 +998 +500.00 +1000.00 +1000.00$' out
grep -qE '^Total +499500.00 +999000.00 +999000.00$' out
grep -qE '^m9 +499500.00 +200.00 ' out

# Every renewal brings new discounts, with 10 for the rungs below the top, where the car has been.
awk '{
  for (i = 0; i < 999; i++) discounts = discounts "10, "
  gsub(/"base_premium": 1000/, "&, \"discounts\": [" discounts "50]")
  print
}' tall.json > discounted.json

"$PROGRAM" discounted.json --outlook > out
grep -qE '^Total +499500.00 +899100.00 +899100.00$' out
grep -qE '^m9 +399600.00 +200.00 ' out

code=0
"$PROGRAM" large.json --cleared nothing > out 2> err || code=$?
test "$code" = 1
test ! -s out
grep -qF 'no accident has the id "nothing"' err

# Output that can't be written isn't passed off as a success, whatever the options. This tries each
# one that the help lists, so it covers those that are added later.
if test -w /dev/full; then
  "$PROGRAM" --help > help
  for listed in '' $(grep -oE -- ' --?[a-z-]+( [A-Z]+)?' help | sed 's/ \([A-Z]\)/=\1/'); do
    option=$(echo "$listed" | sed -E 's/=ID/=a999/; s/=(PERCENT|AMOUNT)/=1 --outlook/')
    "$PROGRAM" large.json $option > out
    test -s out

    code=0
    "$PROGRAM" large.json $option > /dev/full 2> err || code=$?
    test "$code" = 3 || { echo "lost output exits with $code, given $option"; exit 1; }
    grep -qF 'the output is incomplete' err
  done

  code=0
  "$PROGRAM" --help > /dev/full 2> err || code=$?
  test "$code" = 3
fi
