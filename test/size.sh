#!/bin/sh
# Runs the built program on large sheets, which would take minutes if a replay were quadratic.
set -eu

echo '{"registration_days": 30, "activity_days": {"viewing": 45}}' > policy.json

# 100,000 people, each registered by two brokers under two records, with the rows out of order.
awk 'BEGIN {
  print "at,event,buyer,project,broker,unit,same_as"
  for (i = 0; i < 100000; i++) {
    printf "2026-02-10 10:00,reservation,b%d,Marina,,%d,\n", i, i
    printf "2026-01-20 10:00,same_person,a%d,,,,b%d\n", i, i
    printf "2026-01-15 10:00,viewing,a%d,Marina,Palm,,\n", i
    printf "2026-01-10 10:00,registration,b%d,Marina,Dune,,\n", i
    printf "2026-01-01 10:00,registration,a%d,Marina,Palm,,\n", i
  }
}' > many.csv
timeout 60 "$PROGRAM" policy.json many.csv --at 2026-02-15 > out
test "$(grep -c 'Protected: Palm, through 2026-03-01' out)" = 100000
test "$(grep -c '100% to Palm' out)" = 100000

# One person, under a chain of 100,000 records.
awk 'BEGIN {
  print "at,event,buyer,project,broker,unit,same_as"
  for (i = 0; i < 100000; i++) {
    printf "2026-01-01 10:00,registration,b%d,Marina,Palm,,\n", i
    printf "2026-01-02 10:00,same_person,b%d,,,,b%d\n", i, i + 1
  }
}' > chain.csv
timeout 60 "$PROGRAM" policy.json chain.csv --at 2026-01-15 --history > out 2> err
test "$(grep -c 'Protected: ' out)" = 1
test "$(grep -c 'no change' out)" = 99999
test "$(grep -c 'warning: .*"b100000"' err)" = 1

# 100,000 merges of records that have no events.
awk 'BEGIN {
  print "at,event,buyer,same_as"
  for (i = 0; i < 100000; i++) printf "2026-01-02 10:00,same_person,a%d,b%d\n", i, i
}' > unused.csv
timeout 60 "$PROGRAM" policy.json unused.csv --at 2026-01-15 > out 2> err
test "$(grep -c warning err)" = 200000

# One person, who reserves 200,000 units, each entered twice.
awk 'BEGIN {
  print "at,event,buyer,project,unit"
  for (i = 0; i < 400000; i++) printf "2026-01-02 10:00,reservation,a,Marina,%d\n", i % 200000
}' > units.csv
timeout 60 "$PROGRAM" policy.json units.csv --at 2026-01-15 > out
test "$(grep -c 'Reserved: ' out)" = 200000

echo '{"registration_days": 30, "activity_days": {}, "commission_percent": 100}' > policy.json

# 100,000 people, who all hold one unit at the largest price, each with the largest amount
# recovered. The totals don't fit in 64 bits.
awk 'BEGIN {
  print "at,event,buyer,project,broker,unit,price,amount"
  for (i = 0; i < 100000; i++) {
    printf "2026-01-01 10:00,registration,b%d,Marina,Palm,,,\n", i
    printf "2026-01-02 10:00,reservation,b%d,Marina,,7,999999999999.99,\n", i
    printf "2026-01-03 10:00,payout,b%d,Marina,Palm,7,,-999999999999.99\n", i
  }
}' > largest.csv
timeout 60 "$PROGRAM" policy.json largest.csv --at 2026-01-15 --statement > out
test "$(grep -c CHECK out)" = 100000
grep -qx 'Palm: earned 99999999999999000.00, paid -99999999999999000.00, due 199999999999998000.00' out
grep -qx 'Commission: 99999999999999000.00, of which the developer keeps 0.00' out

# One person, who reserves 100,000 units, cancels them all and reserves them again.
awk 'BEGIN {
  print "at,event,buyer,project,broker,unit,price,amount"
  print "2026-01-01 10:00,registration,a,Marina,Palm,,,"
  for (i = 0; i < 100000; i++) {
    printf "2026-01-02 10:00,reservation,a,Marina,,%d,5,\n", i
    printf "2026-01-03 10:00,cancellation,a,Marina,,%d,,\n", i
    printf "2026-01-04 10:00,reservation,a,Marina,,%d,3,\n", i
    printf "2026-01-05 10:00,payout,a,Marina,Palm,%d,,1\n", i
  }
}' > resold.csv
timeout 60 "$PROGRAM" policy.json resold.csv --at 2026-01-15 --statement > out
test "$(grep -c 'a: earned 3.00, paid 1.00, due 2.00$' out)" = 100000

# One person, under a chain of 100,000 records that each cancel a unit which nobody reserved.
awk 'BEGIN {
  print "at,event,buyer,project,unit,same_as"
  for (i = 0; i < 100000; i++) {
    printf "2026-01-01 10:00,cancellation,b%d,Marina,%d,\n", i, i
    printf "2026-01-02 10:00,same_person,b%d,,,b%d\n", i, i + 1
  }
}' > strays.csv
timeout 60 "$PROGRAM" policy.json strays.csv --at 2026-01-15 --statement > out 2> err
test "$(grep -c 'no earlier reservation' err)" = 100000

# One person, under a chain of 100,000 records that each enter one sale at a price of their own, and
# the same payout. The sale is cancelled at the time of the last 50,000 reservations.
awk 'BEGIN {
  print "at,event,buyer,project,broker,unit,same_as,price,amount"
  for (i = 0; i < 100000; i++) {
    printf "2026-01-0%d 10:00,reservation,b%d,Marina,,7,,%d,\n", 1 + (i >= 50000), i, i + 1
    printf "2026-01-03 10:00,payout,b%d,Marina,Palm,7,,,1\n", i
    printf "2026-01-04 10:00,same_person,b%d,,,,b%d,,\n", i, (i + 1) % 100000
  }
  print "2026-01-02 10:00,cancellation,b0,Marina,,7,,,"
}' > doubled.csv
timeout 60 "$PROGRAM" policy.json doubled.csv --at 2026-01-15 --statement > out 2> err
test "$(grep -c 'another price' err)" = 49999
test "$(grep -c 'same time' err)" = 50000
test "$(grep -c 'more than one record' err)" = 1
test "$(grep -c 'same payout' err)" = 99999

# One buyer's statement, when a person under a chain of 100,000 records holds all the same units.
awk 'BEGIN {
  print "at,event,buyer,project,broker,unit,same_as,price"
  print "2026-01-01 10:00,registration,a,Marina,Palm,,,"
  for (i = 0; i < 100000; i++) {
    printf "2026-01-02 10:00,reservation,a,Marina,,%d,,5\n", i
    printf "2026-01-02 10:00,reservation,b%d,Marina,,%d,,5\n", i, i
    printf "2026-01-03 10:00,same_person,b%d,,,,b%d,\n", i, (i + 1) % 100000
  }
}' > rivals.csv
timeout 60 "$PROGRAM" policy.json rivals.csv --at 2026-01-15 --statement --buyer a > out
test "$(grep -c CHECK out)" = 100000

echo '{"registration_days": 30, "activity_days": {}, "sale_days": 90}' > policy.json

# One person, whose 100,000 units earn days at their first sale, and not at their second.
timeout 60 "$PROGRAM" policy.json resold.csv --at 2026-01-15 --history > out
grep -qx '  Protected: Palm, through 2026-04-02' out
test "$(grep -c '; Palm is protected through' out)" = 1
test "$(grep -c 'Reserved: ' out)" = 200000

# 100,000 people, who are each kept by a sale.
timeout 60 "$PROGRAM" policy.json largest.csv --at 2026-03-15 --history > out
test "$(grep -c '; Palm is protected through 2026-04-02$' out)" = 100000
