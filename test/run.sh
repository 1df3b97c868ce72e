#!/bin/sh
set -eu
# Tests the output and exit codes of the built program, $PROGRAM. It runs in an empty folder.

# Runs a command, saves what it prints in the files out and err, and checks its exit code.
expect_exit() {
  expected_code=$1
  shift
  code=0
  "$@" > out 2> err || code=$?
  if [ "$code" != "$expected_code" ]; then
    echo "$*: expected exit code $expected_code, but got $code: $(cat err)"
    exit 1
  fi
}

expect_text() {
  grep -qE -- "$2" "$1" || { echo "expected '$2' in $1, but got: $(cat "$1")"; exit 1; }
}

expect_exit 2 "$PROGRAM" estimate missing
expect_text err 'no such file or folder'

expect_exit 0 "$PROGRAM" --help
expect_text out usage

examples=$(dirname "$0")/../examples
job=$examples/catalogue.json

# Checks that each row of the sheets table adds up, and that its Bound column is $1.
expect_balanced() {
  tr -d , < out | awk -v bound="$1" '
    /^Section/ { is_inside = 1; next }
    /^Total/ { is_inside = 0 }
    is_inside {
      rows++
      if ($(NF-5) != bound) bad = 1
      if ($(NF-6) != $(NF-5) + $(NF-4) + $(NF-3) + $(NF-2) + $(NF-1) + $NF) bad = 1
    }
    END { exit bad || !rows }
  ' || { echo "the sheets don't add up: $(cat out)"; exit 1; }
}

expect_exit 0 "$PROGRAM" estimate "$job"
expect_text out '^Printing +5,560$'

expect_exit 0 "$PROGRAM" run "$job" "$examples/good-day.json" --speed 36000
expect_text out '^Press setups +255.00 +255.00 +0.00$'
expect_balanced 5000

expect_exit 0 "$PROGRAM" run "$job" "$examples/bad-day.json" --speed 36000
expect_text err 'extending the run of cover'
expect_text err 'paying for another setup to print [0-9]+ sheets of pages 1-16'
expect_balanced 5000

# Warnings about jams follow the report.
sed 's/"at": 1200/"at": 9000/' "$examples/bad-day.json" > missed.json
"$PROGRAM" run "$job" missed.json --speed 36000 --quiet > both 2>&1
tail -1 both > last
expect_text last '^printrun: warning: jam 1 did nothing: the run never reached it$'

# A folder that's over its allowance all day is learned from.
expect_exit 0 "$PROGRAM" run "$examples/catalogue-learning.json" "$examples/worn-folder.json" --speed 36000
expect_text err '^  forecasting folding waste at [5-7]\.[0-9]{2}% \(allowed 2\.00%\)$'
expect_text out '^Folding +2\.00% +[56]\.[0-9]{2}% +[56]\.[0-9]{2}% '
expect_balanced 5000

# Stops the process $1, which hasn't bound anything yet, and checks its report.
expect_stopped() {
  kill -TERM "$1"
  code=0
  wait "$1" || code=$?
  [ "$code" = 143 ] || { echo "expected exit code 143 after SIGTERM, but got $code"; exit 1; }
  expect_text out 'the run was stopped'
  expect_balanced 0
}

# At real speed, the presses are still setting up when the signal arrives.
: > err
"$PROGRAM" run "$job" "$examples/good-day.json" --speed 1 > out 2> err &
running=$!
for _ in $(seq 300); do
  if grep -q 'press 2 sets up' err; then break; fi
  sleep 0.1
done
expect_stopped "$running"
expect_text out '^Total +16,680 +300 +0 +300 '

# The most sections, paper and machines that a job may have, at the highest prices.
sections=$(seq 1000 | sed 's/.*/{"name":"s&","stock":100000000,"paper_per_thousand":100000}/' | paste -sd, -)
terms='{"setup_sheets":100,"waste_percent":3,"setup_cost":100000,"cost_per_thousand":100000}'
cat > largest.json <<END
{"title":"Largest","booklets":90000000,"sections":[$sections],
 "press":$terms,"folder":$terms,"binder":$terms,
 "presses":100000000,"folders":100000000,"batch_size":20000000}
END
expect_exit 0 "$PROGRAM" run largest.json "$examples/good-day.json" --speed 100000000 --quiet
expect_balanced 90000000

# The same with learning, and then with the largest cushion at rates so high that the paper runs out.
sed 's/"presses"/"learning":{"after":100000000},&/' largest.json > learning.json
expect_exit 0 "$PROGRAM" run learning.json "$examples/worn-folder.json" --speed 100000000 --quiet
expect_balanced 90000000

sed 's/"presses"/"cushion":100000000,"learning":{"after":1,"jam_percent":99},&/' largest.json > learning.json
sed -E 's/(waste_percent": )[0-9.]+/\198/g' "$examples/good-day.json" > ruinous.json
expect_exit 1 "$PROGRAM" run learning.json ruinous.json --speed 100000000 --quiet
expect_text out '^Printing +3\.00% +98\.0[01]% +98\.0[01]% '

# Every batch of the largest job is scrapped on the press, until there's no paper left.
sed 's/"presses"/"scrap_percent":10,"learning":{},&/' largest.json > scrap.json
expect_exit 1 "$PROGRAM" run scrap.json ruinous.json --speed 100000000
expect_text err '^  scrapping the other 400,000 sheets$'
expect_text out '^Total +[0-9,]+ +([0-9,]+) +0 +\1 +0 +0 +0 +0$'
expect_text out '^Printing +3\.00% +- +3\.00% +0 +0 '
expect_text out '^Printing lost 100\.00% with jams included\.$'
expect_balanced 0

# Long names make the progress lines fill a pipe that nobody is reading. A stop still reports.
sed "s/\"name\":\"/&$(printf '%0200d' 0)/g" largest.json > wordy.json
mkfifo progress
"$PROGRAM" run wordy.json "$examples/good-day.json" --speed 1 > out 2> progress &
running=$!
exec 3< progress
read -r _ <&3
sleep 1
expect_stopped "$running"
exec 3<&-
