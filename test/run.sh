#!/bin/sh
# Runs the built program, $PROGRAM, on a copy of the example. It runs in an empty folder.
set -eu

expect_text() {
  grep -qE -- "$2" "$1" || { echo "expected '$2' in $1, but got: $(cat "$1")"; exit 1; }
}

cp -R "$(dirname "$0")/../example" company

"$PROGRAM" show company 2027-02 > out
expect_text out '^E1 +Amélie Roux +19 '
expect_text out '^Total +45 '

# An absence that's reported after February's order is taken from March's.
"$PROGRAM" order company 2027-02 > february
cmp out february
echo 'E1,2027-02-08,2027-02-10,day,sick leave' >> company/absences.csv
"$PROGRAM" order company 2027-03 > out
expect_text out '^E1 +Amélie Roux +22 +0 +3 +0 +19 +0 +0$'
"$PROGRAM" show company 2027-02 | cmp - february

# A link that leads out of the company's folder is refused.
mv company/meals.csv .
ln -s ../meals.csv company/meals.csv
status=0
"$PROGRAM" show company 2027-04 2> refusal || status=$?
test "$status" = 1
expect_text refusal 'meals.csv": access is denied$'
