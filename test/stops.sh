#!/bin/sh
# Stops runs at real speed with a real signal.
set -eu
. "$(dirname "$0")/helpers.sh"

# Stops the process $1, which hasn't bound anything yet, and checks its report in out.
expect_stopped() {
  kill -TERM "$1"
  code=0
  wait "$1" || code=$?
  [ "$code" = 143 ] || fail "expected exit code 143 after SIGTERM, but got $code"
  expect_text out 'the run was stopped'
  expect_balanced 0
}

# The presses are still setting up when the signal arrives.
: > err
"$PROGRAM" run "$examples/catalogue.json" "$examples/good-day.json" --speed 1 > out 2> err &
running=$!
for _ in $(seq 300); do
  if grep -q 'press 2 sets up' err; then break; fi
  sleep 0.1
done
expect_stopped "$running"
expect_text out '^Total +16,680 +300 +0 +300 '

# Long names make the progress lines fill a pipe that nobody is reading. A stop still reports.
largest_job | sed "s/\"name\":\"/&$(printf '%0200d' 0)/g" > wordy.json
mkfifo progress
"$PROGRAM" run wordy.json "$examples/good-day.json" --speed 1 > out 2> progress &
running=$!
exec 3< progress
read -r _ <&3
sleep 1
expect_stopped "$running"
exec 3<&-
