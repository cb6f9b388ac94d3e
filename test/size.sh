#!/bin/sh
# Runs the built program on large sheets, which would take minutes if a replay were quadratic.
set -eu

echo '{"registration_days": 30, "activity_days": {"viewing": 45}}' > policy.json

# 100,000 people, each registered by two brokers under two records, with the rows out of order.
awk 'BEGIN {
  print "at,event,buyer,project,broker,unit,same_as"
  for (i = 0; i < 100000; i++) {
    printf "2026-02-10 10:00,reservation,b%d,Marina,,%d,\n", i, i
    printf "2026-01-20 10:00,same_person,a%d,,,,b%d\n", i, i
    printf "2026-01-15 10:00,viewing,a%d,Marina,Palm,,\n", i
    printf "2026-01-10 10:00,registration,b%d,Marina,Dune,,\n", i
    printf "2026-01-01 10:00,registration,a%d,Marina,Palm,,\n", i
  }
}' > many.csv
timeout 60 "$PROGRAM" policy.json many.csv --at 2026-02-15 > out
test "$(grep -c 'Protected: Palm, through 2026-03-01' out)" = 100000
test "$(grep -c '100% to Palm' out)" = 100000

# One person, under a chain of 100,000 records.
awk 'BEGIN {
  print "at,event,buyer,project,broker,unit,same_as"
  for (i = 0; i < 100000; i++) {
    printf "2026-01-01 10:00,registration,b%d,Marina,Palm,,\n", i
    printf "2026-01-02 10:00,same_person,b%d,,,,b%d\n", i, i + 1
  }
}' > chain.csv
timeout 60 "$PROGRAM" policy.json chain.csv --at 2026-01-15 --history > out 2> err
test "$(grep -c 'Protected: ' out)" = 1
test "$(grep -c 'no change' out)" = 99999
test "$(grep -c 'warning: .*"b100000"' err)" = 1

# 100,000 merges of records that have no events.
awk 'BEGIN {
  print "at,event,buyer,same_as"
  for (i = 0; i < 100000; i++) printf "2026-01-02 10:00,same_person,a%d,b%d\n", i, i
}' > unused.csv
timeout 60 "$PROGRAM" policy.json unused.csv --at 2026-01-15 > out 2> err
test "$(grep -c warning err)" = 200000

# One person, who reserves 200,000 units, each entered twice.
awk 'BEGIN {
  print "at,event,buyer,project,unit"
  for (i = 0; i < 400000; i++) printf "2026-01-02 10:00,reservation,a,Marina,%d\n", i % 200000
}' > units.csv
timeout 60 "$PROGRAM" policy.json units.csv --at 2026-01-15 > out
test "$(grep -c 'Reserved: ' out)" = 200000
