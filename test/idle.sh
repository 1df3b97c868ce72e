#!/bin/sh
set -eu
# Runs a job of 1,000 sections at top speed, with most of its machines idle. Each run takes a second
# or two, so the time limit leaves room for a slow machine.

shop=$(dirname "$0")/../examples/good-day.json
sections=$(seq 1000 | sed 's/.*/{"name":"s&","stock":8000,"paper_per_thousand":100}/' | paste -sd, -)
terms='{"setup_sheets":40,"waste_percent":3,"setup_cost":25,"cost_per_thousand":10}'

expect_quick() {
  cat > job.json <<END
{"title":"Idle machines","booklets":5000,"sections":[$sections],
 "press":$terms,"folder":$terms,"binder":$terms,"presses":$1,"folders":$2}
END
  timeout -k 1 30 "$PROGRAM" run job.json "$shop" --speed 100000000 --quiet > out ||
    { echo "with $1 presses and $2 folders, the run failed or took over 30 s"; exit 1; }
  grep -qx 'Finished 5,000 booklets.' out
}

expect_quick 1 1000
expect_quick 1000 1
expect_quick 1000 1000
