#!/bin/sh
# Runs the jobs and shops in examples/.
set -eu
. "$(dirname "$0")/helpers.sh"

job=$examples/catalogue.json

expect_exit 0 "$PROGRAM" estimate "$job"
expect_text out '^Printing +5,560$'

# A good day takes no more press setups than were estimated.
expect_exit 0 "$PROGRAM" run "$job" "$examples/good-day.json" --speed 36000
expect_text out '^Press setups +255.00 +255.00 +0.00$'
expect_balanced 5000

# A bad day takes both kinds of top-up.
expect_exit 0 "$PROGRAM" run "$job" "$examples/bad-day.json" --speed 36000
expect_text err 'extending the run of cover'
expect_text err 'paying for another setup to print [0-9]+ sheets of pages 1-16'
expect_balanced 5000

# Warnings about jams follow the report.
sed 's/"at": 1200/"at": 9000/' "$examples/bad-day.json" > missed.json
"$PROGRAM" run "$job" missed.json --speed 36000 --quiet > both 2>&1
tail -1 both > last
expect_text last '^printrun: warning: jam 1 did nothing: the run never reached it$'

# A folder that's over its allowance all day is learned from.
learning_job=$examples/catalogue-learning.json
expect_exit 0 "$PROGRAM" run "$learning_job" "$examples/worn-folder.json" --speed 36000
expect_text err '^  forecasting folding waste at [5-7]\.[0-9]{2}% \(allowed 2\.00%\)$'
expect_text out '^Folding +2\.00% +[56]\.[0-9]{2}% +[56]\.[0-9]{2}% '
expect_balanced 5000
