#!/bin/sh
# Tests the output and exit codes of the built program, $PROGRAM. It runs in an empty folder.
set -eu

# Runs a command, saves what it prints in the files out and err, and checks its exit code.
expect_exit() {
  expected_code=$1
  shift
  code=0
  "$@" > out 2> err || code=$?
  if [ "$code" != "$expected_code" ]; then
    echo "$*: expected exit code $expected_code, but got $code: $(cat err)"
    exit 1
  fi
}

expect_text() {
  grep -qF -- "$2" "$1" || { echo "expected '$2' in $1, but got: $(cat "$1")"; exit 1; }
}

echo '{"registration_days": 30, "activity_days": {"viewing": 45}}' > policy.json
cat > events.csv <<'END'
at,event,buyer,project,broker
2026-01-05 10:00,registration,Ann,Marina Gate,Palm Realty
2026-01-12 16:30,viewing,Ann,Marina Gate,Palm Realty
END

cat > expected <<'END'
As of 2026-02-01 09:00, Dubai time

Ann in Marina Gate
  Protected: Palm Realty, through 2026-02-26
END

# The machine's own time zone makes no difference.
expect_exit 0 env TZ=America/Los_Angeles "$PROGRAM" policy.json events.csv \
  --at '2026-02-01 09:00' --project 'Marina Gate'
diff expected out

expect_exit 1 "$PROGRAM" events.csv policy.json
expect_text err events.csv

expect_exit 2 "$PROGRAM" policy.json missing
expect_text err 'no such file or folder'

# A report that was cut short mustn't pass for a whole one.
if [ -c /dev/full ]; then
  expect_exit 3 sh -c '"$PROGRAM" policy.json events.csv --at 2026-02-01 > /dev/full'
  expect_text err 'the output is incomplete'

  echo '{"registration_days": 30, "activity_days": {"viewing": 45}, "commission_percent": 4}' > paid.json
  expect_exit 3 sh -c '"$PROGRAM" paid.json events.csv --statement > /dev/full'

  # But a warning that's lost changes nothing.
  printf 'at,event,buyer,same_as\n2026-01-05 10:00,same_person,Ann,Anne\n' > merged.csv
  expect_exit 0 sh -c '"$PROGRAM" policy.json merged.csv --at 2026-02-01 2> /dev/full'
  expect_text out 'No matching events'
fi

expect_exit 0 "$PROGRAM" --help
expect_text out usage
