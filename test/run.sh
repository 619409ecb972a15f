#!/bin/sh
# Tests the output and exit codes of the built program, $PROGRAM. It runs in an empty folder.
set -eu

# Runs a command, saves what it prints in the files out and err, and checks its exit code.
expect_exit() {
  expected_code=$1
  shift
  code=0
  "$@" > out 2> err || code=$?
  if [ "$code" != "$expected_code" ]; then
    echo "$*: expected exit code $expected_code, but got $code: $(cat err)"
    exit 1
  fi
}

expect_text() {
  grep -qF -- "$2" "$1" || { echo "expected '$2' in $1, but got: $(cat "$1")"; exit 1; }
}

cat > plan.json <<'END'
{"time_zone": "Africa/Nairobi", "start": "2027-01-08 18:00", "sending_hours": ["07:00-19:00"],
 "carriers": [{"name": "Telkom", "limits": [{"max": 1, "unit": "parts", "per": "second"}]}],
 "campaigns": [{"name": "Rent", "parts": 2, "deadline": "2027-01-09 07:00",
                "recipients": [{"carrier": "Telkom", "count": 2000}]}]}
END
expect_exit 0 "$PROGRAM" plan.json
expect_text out 'Finishes      Sat 2027-01-09 07:06:40 EAT'
expect_text out '1,800 sent and 200 left'

echo '{' > broken.json
expect_exit 1 "$PROGRAM" broken.json
expect_text err 'must be JSON'

code=0
"$PROGRAM" plan.json > /dev/full 2> err || code=$?
test "$code" = 3
expect_text err 'the output is incomplete'

expect_exit 2 "$PROGRAM" missing
expect_text err 'no such file or folder'

expect_exit 0 "$PROGRAM" --help
expect_text out usage
