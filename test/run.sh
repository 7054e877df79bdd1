#!/bin/sh
# Runs the built program, $PROGRAM, in an empty folder.
set -eu

"$PROGRAM" > out
test "$(grep -c '^Shop ' out)" = 3

"$PROGRAM" --help | grep -q usage

code=0
"$PROGRAM" --devices 0 2> err || code=$?
test "$code" = 2

# The program's limits let it read a diary wherever it is, and a folder isn't one.
mkdir books work
printf 'date,person,event,subject,number,rupees\n2026-04-02,Asha,order,Das,1,30000\n' > books/april.csv
(cd work && "$PROGRAM" --diary ../books/april.csv) | grep -q 'credit 300.00$'

code=0
"$PROGRAM" --diary books 2> err || code=$?
test "$code" = 2

# Statements that a full disk lost aren't reported as a success.
if [ -w /dev/full ]; then
  code=0
  "$PROGRAM" > /dev/full 2> err || code=$?
  test "$code" = 3
  grep -q 'the output is incomplete' err
fi
