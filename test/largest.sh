#!/bin/sh
# Runs the largest job that the limits allow, at top speed.
set -eu
. "$(dirname "$0")/helpers.sh"

# This shop spoils 98% at every stage.
sed -E 's/(waste_percent": )[0-9.]+/\198/g' "$examples/good-day.json" > ruinous.json

# The job fills its order on a good day.
largest_job > plain.json
expect_exit 0 "$PROGRAM" run plain.json "$examples/good-day.json" --speed $top_speed --quiet
expect_balanced 90000000

# It learns, after as many sheets as it may wait for.
largest_job '"learning":{"after":100000000}' > learning.json
expect_exit 0 "$PROGRAM" run learning.json "$examples/worn-folder.json" --speed $top_speed --quiet
expect_balanced 90000000

# It has the largest cushion, and learns of rates so high that the paper runs out.
largest_job '"cushion":100000000,"learning":{"after":1,"jam_percent":99}' > cushion.json
expect_exit 1 "$PROGRAM" run cushion.json ruinous.json --speed $top_speed --quiet
expect_text out '^Printing +3\.00% +98\.0[01]% +98\.0[01]% '

# Every batch is scrapped on the press, until there's no paper left.
largest_job '"scrap_percent":10,"learning":{}' > scrap.json
expect_exit 1 "$PROGRAM" run scrap.json ruinous.json --speed $top_speed
expect_text err '^  scrapping the other 400,000 sheets$'
expect_text out '^Total +[0-9,]+ +([0-9,]+) +0 +\1 +0 +0 +0 +0$'
expect_text out '^Printing +3\.00% +- +3\.00% +0 +0 '
expect_text out '^Printing lost 100\.00% with jams included\.$'
expect_balanced 0
