#!/bin/sh
# Tests the output and exit codes of the built program, $PROGRAM. It runs in an empty folder.
set -e

plates() { "$PROGRAM" --blade 1250 --hold 40 --sheet 2000x1000 "$@"; }

printf 'exercise,plates,length,width,thickness\nButt,300,150,50,6\n' > week.csv
plates week.csv > out
grep -q '^6 mm, sheet 2 of 2$' out
[ "$(grep -o 'for Butt' out | wc -l)" -eq 300 ]

code=0
plates missing.csv 2> err || code=$?
[ "$code" -eq 2 ]
grep -q 'no such file or folder' err

code=0
plates week.csv > /dev/full 2> err || code=$?
[ "$code" -eq 3 ]
grep -q 'the output is incomplete' err

# The reader is gone before the program starts. With `| head`, the program could finish first, since
# the runtime enlarges a pipe to hold what it writes.
mkfifo pipe
true < pipe &
exec 3> pipe
wait

printf 'exercise,plates,length,width,thickness\nShim,5000,40,5,6\n' > shims.csv
for file in week.csv shims.csv; do
  code=0
  plates "$file" >&3 2> err || code=$?
  [ "$code" -eq 141 ]
  [ ! -s err ]
done
