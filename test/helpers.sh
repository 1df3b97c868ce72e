# What the scripts here share. Each runs the built program, $PROGRAM, in an empty folder of its own.
# This file has no #! line, so it isn't run as a test.

examples=$(dirname "$0")/../examples
top_speed=100000000

fail() {
  echo "$1"
  exit 1
}

# Runs a command, saves what it prints in the files out and err, and checks that it exits with $1.
expect_exit() {
  expected_code=$1
  shift
  code=0
  "$@" > out 2> err || code=$?
  [ "$code" = "$expected_code" ] ||
    fail "$*: expected exit code $expected_code, but got $code: $(cat err)"
}

# Checks that the file $1 has a line that matches the pattern $2.
expect_text() {
  grep -qE -- "$2" "$1" || fail "expected '$2' in $1, but got: $(cat "$1")"
}

# Checks that each row of the sheets table in out adds up, and that its Bound column is $1.
expect_balanced() {
  tr -d , < out | awk -v bound="$1" '
    /^Section/ { is_inside = 1; next }
    /^Total/ { is_inside = 0 }
    is_inside {
      rows++
      if ($(NF-5) != bound) bad = 1
      if ($(NF-6) != $(NF-5) + $(NF-4) + $(NF-3) + $(NF-2) + $(NF-1) + $NF) bad = 1
    }
    END { exit bad || !rows }
  ' || fail "the sheets don't add up: $(cat out)"
}

# Prints a job of 1,000 sections, which is the most that there may be. $1 has each section's fields
# apart from its name, $2 has each stage's terms, and $3 has the rest of the job's fields.
job_of_1000_sections() {
  sections=$(seq 1000 | sed "s/.*/{\"name\":\"s&\",$1}/" | paste -sd, -)
  cat <<END
{"title":"Many sections","sections":[$sections],"press":{$2},"folder":{$2},"binder":{$2},$3}
END
}

# Prints a job with the most sections, paper and machines that it may have, at the highest prices.
# $1 has any further fields.
largest_job() {
  machines='"presses":100000000,"folders":100000000'
  job_of_1000_sections \
    '"stock":100000000,"paper_per_thousand":100000' \
    '"setup_sheets":100,"waste_percent":3,"setup_cost":100000,"cost_per_thousand":100000' \
    "\"booklets\":90000000,\"batch_size\":20000000,$machines${1:+,$1}"
}
