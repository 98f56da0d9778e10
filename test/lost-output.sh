#!/bin/sh
# Checks that output which can't be written isn't passed off as a success, whatever the options.
set -eu

if ! test -w /dev/full; then
  echo "there's no /dev/full to write to" > "$SKIP_FILE"
  exit 0
fi

history=$(cd "$(dirname "$0")" && pwd)/history.awk
scratch=$(mktemp -d)
trap 'rm -rf "$scratch"' EXIT
cd "$scratch"

awk -v rungs=2 -v fault_year=2098 -v rise_paid=500 -f "$history" > large.json

# This tries each option that the help lists, so it covers those that are added later.
"$PROGRAM" --help > help
for listed in '' $(grep -oE -- ' --?[a-z-]+( [A-Z]+)?' help | sed 's/ \([A-Z]\)/=\1/'); do
  option=$(echo "$listed" | sed -E 's/=ID/=a999/; s/=(PERCENT|AMOUNT)/=1 --outlook/')
  "$PROGRAM" large.json $option > out
  test -s out

  code=0
  "$PROGRAM" large.json $option > /dev/full 2> err || code=$?
  test "$code" = 3 || { echo "lost output exits with $code, given $option"; exit 1; }
  grep -qF 'the output is incomplete' err
done

code=0
"$PROGRAM" --help > /dev/full 2> err || code=$?
test "$code" = 3
