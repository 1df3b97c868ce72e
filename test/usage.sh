#!/bin/sh
# Tries a missing file and the help.
set -eu
. "$(dirname "$0")/helpers.sh"

expect_exit 2 "$PROGRAM" estimate missing
expect_text err 'no such file or folder'

expect_exit 0 "$PROGRAM" --help
expect_text out usage
