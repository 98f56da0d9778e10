#!/bin/sh
# Runs each of the README's commands with the built program, $PROGRAM. Its output has to end with the
# next block of text in the README.
set -eu

cd "$(dirname "$0")/.."
scratch=$(mktemp -d)
trap 'rm -rf "$scratch"' EXIT

awk -v to="$scratch" '
  sub(/^tmp\/resettle /, "") { examples++; print > (to "/" examples ".arguments") }
  /^```/ { is_output = ($0 == "```text"); next }
  is_output { print > (to "/" examples ".shown") }
' README.md

for arguments in "$scratch"/*.arguments; do
  shown=${arguments%.arguments}.shown
  test -s "$shown"
  "$PROGRAM" $(cat "$arguments") > "$scratch/printed"
  tail -n $(($(wc -l < "$shown"))) "$scratch/printed" | diff "$shown" -
done
