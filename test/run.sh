#!/bin/sh
# Runs the built program, $PROGRAM, on a copy of the example. It runs in an empty folder.
set -eu

expect_text() {
  grep -qE -- "$2" "$1" || { echo "expected '$2' in $1, but got: $(cat "$1")"; exit 1; }
}

cp -R "$(dirname "$0")/../example" company

"$PROGRAM" show company 2027-02 > out
expect_text out '^E1 +Amélie Roux +19 '
expect_text out '^Total +45 '
