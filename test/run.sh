#!/bin/sh
# Tests the output and exit codes of the built program, $PROGRAM. It runs in an empty folder.
set -e

plates() { "$PROGRAM" --blade 1250 --hold 40 --sheet 2000x1000 "$@"; }

printf 'exercise,plates,length,width,thickness\nButt,300,150,50,6\n' > week.csv
plates week.csv > out
grep -q '^6 mm, sheet 2 of 2$' out
[ "$(grep -o 'for Butt' out | wc -l)" -eq 300 ]

code=0
plates missing.csv 2> err || code=$?
[ "$code" -eq 2 ]
grep -q 'no such file or folder' err

code=0
plates week.csv > /dev/full 2> err || code=$?
[ "$code" -eq 3 ]
grep -q 'the output is incomplete' err

# The reader is gone before the program starts. With `| head`, the program could finish first, since
# the runtime enlarges a pipe to hold what it writes.
mkfifo pipe
true < pipe &
exec 3> pipe
wait

printf 'exercise,plates,length,width,thickness\nShim,5000,40,5,6\n' > shims.csv
for file in week.csv shims.csv; do
  code=0
  plates "$file" >&3 2> err || code=$?
  [ "$code" -eq 141 ]
  [ ! -s err ]
done

# The next rack can't be the rack or the week, under any name, even as standard input.
printf 'pieces,length,width,thickness\n1,400,100,3\n' > rack.csv
cp rack.csv rack.was
cp week.csv week.was
next() { plates --rack rack.csv --keep 200x200 --next-rack "$@"; }

for file in rack week; do
  ln -s $file.csv $file.link
  ln $file.csv $file.hard
  for name in ./$file.csv "$PWD/$file.csv" $file.link $file.hard; do
    for operand in week.csv week.link ""; do
      code=0
      next "$name" $operand < week.csv > out 2> err || code=$?
      [ "$code" -eq 2 ]
      [ ! -s out ]
      grep -q "would overwrite the $file" err
    done
  done
  cmp $file.csv $file.was
done

code=0
next week.csv <> week.csv > out 2> err || code=$?
[ "$code" -eq 2 ]
cmp week.csv week.was

# Nor can it be the file that the list is printed to, whether that's empty or has a rack in it.
ln -s out out.link
ln out out.hard
for name in out out.link out.hard /dev/stdout; do
  for was in /dev/null rack.was; do
    cat $was > out
    code=0
    next $name week.csv >> out 2> err || code=$?
    [ "$code" -eq 2 ]
    cmp out $was
    grep -q 'would overwrite the list' err
  done
done

# A pipe or a device has nothing to lose, so the list and the next rack may share it.
plates --keep 200x200 --next-rack /dev/stdout week.csv | cat > out
grep -q '^Total' out
grep -q '^pieces,' out
plates --keep 200x200 --next-rack /dev/null week.csv > /dev/null

head -n 1 rack.csv > next.csv
cat week.csv | next next.csv > out
grep -q '^1,400,100,3$' next.csv

# A rack that's piped in has no name to be known by. It may still replace a first try.
piped() { cat rack.csv | plates --rack /dev/stdin --keep 200x200 --next-rack "$1" week.csv; }
code=0
piped rack.csv > out 2> err || code=$?
[ "$code" -eq 2 ]
[ ! -s out ]
grep -q 'the rack that was piped in' err
cmp rack.csv rack.was
piped next.csv > out

# It's left alone if the list is lost.
cp rack.was next.csv
code=0
next next.csv week.csv > /dev/full 2> err || code=$?
[ "$code" -eq 3 ]
code=0
next next.csv week.csv >&3 2> err || code=$?
[ "$code" -eq 141 ]
cmp next.csv rack.was

# The list is still printed if it can't be written.
mkdir folder
for name in folder missing/next.csv week.csv/next.csv; do
  code=0
  next $name week.csv > out 2> err || code=$?
  [ "$code" -eq 3 ]
  grep -q '^Total' out
  grep -q "the next rack wasn't saved" err
done
