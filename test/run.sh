#!/bin/sh
# Tests the output and exit codes of the built program, $PROGRAM. It runs in an empty folder.
set -e

plates() { "$PROGRAM" --blade 1250 --hold 40 --sheet 2000x1000 "$@"; }

printf 'exercise,plates,length,width,thickness\nButt,300,150,50,6\n' > week.csv
plates week.csv > out
grep -q '^6 mm, sheet 2 of 2$' out
[ "$(grep -o 'for Butt' out | wc -l)" -eq 300 ]

code=0
plates missing.csv 2> err || code=$?
[ "$code" -eq 2 ]
grep -q 'no such file or folder' err

code=0
plates week.csv > /dev/full 2> err || code=$?
[ "$code" -eq 3 ]
grep -q 'the output is incomplete' err

# These cuts are more than a pipe holds, so its reader is gone before they've all been written.
printf 'exercise,plates,length,width,thickness\nShim,5000,40,5,6\n' > shims.csv
{ plates shims.csv 2> err || echo $? > code; } | head -n 1 > out
[ "$(cat code)" -eq 141 ]
[ ! -s err ]
