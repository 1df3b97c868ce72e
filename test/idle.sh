#!/bin/sh
# Runs a job of 1,000 sections at top speed, with most of its machines idle. Each run takes a second
# or two, so the time limit leaves room for a slow machine.
set -eu
. "$(dirname "$0")/helpers.sh"

# Runs it with $1 presses and $2 folders.
expect_quick() {
  job_of_1000_sections \
    '"stock":8000,"paper_per_thousand":100' \
    '"setup_sheets":40,"waste_percent":3,"setup_cost":25,"cost_per_thousand":10' \
    "\"booklets\":5000,\"presses\":$1,\"folders\":$2" > job.json
  timeout -k 1 30 "$PROGRAM" run job.json "$examples/good-day.json" --speed $top_speed -q > out ||
    fail "with $1 presses and $2 folders, the run failed or took over 30 s"
  expect_text out '^Finished 5,000 booklets\.$'
}

expect_quick 1 1000
expect_quick 1000 1
expect_quick 1000 1000
