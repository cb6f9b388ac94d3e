#!/bin/sh
# Runs each command that README.md shows, and checks that it prints just what's shown below it.
set -eu

project=$(cd "$(dirname "$0")/.." && pwd)

# An example runs from its command to the next line of prose, less the blank line before that.
awk '
  sub(/^    \$ tmp\/main /, "") { count++; print > (count ".args"); inside = 1; gap = ""; next }
  !inside { next }
  /^$/ { gap = gap "\n"; next }
  sub(/^    /, "") { print gap $0 > (count ".shown"); gap = ""; next }
  { inside = 0 }
' "$project/README.md"

# One is the list, and the other the statement.
test "$(echo *.args)" = '1.args 2.args'

for example in 1 2; do
  arguments=$(cat "$example.args")
  (cd "$project" && "$PROGRAM" $arguments) > printed 2>&1
  diff "$example.shown" printed
done
