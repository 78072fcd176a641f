#!/bin/sh
# Tests the output and exit codes of the built program, $PROGRAM. It runs in an empty folder.
set -e

# Names the check that follows, so that it's reported if any of its lines fails.
check() { title=$1; }
trap '[ $? -eq 0 ] || echo "run.sh: this check failed: $title" >&2' EXIT

fail() {
  echo "run.sh: $1" >&2
  exit 1
}

# Runs a command that should fail with the given exit code, and keeps its message in err.
exits_with() {
  wanted=$1
  shift
  code=0
  "$@" 2> err || code=$?
  [ "$code" -eq "$wanted" ] || fail "'$*' exited with $code, and not $wanted: $(cat err)"
}

has() { grep -q "$2" "$1" || fail "$1 doesn't have '$2'"; }
is_empty() { [ ! -s "$1" ] || fail "$1 isn't empty"; }

plates() { "$PROGRAM" --blade 1250 --hold 40 --sheet 2000x1000 "$@"; }
next() { plates --rack rack.csv --keep 200x200 --next-rack "$@"; }
piped() { cat rack.csv | plates --rack /dev/stdin --keep 200x200 --next-rack "$1" week.csv; }

check "the files for the other checks can be made"
printf 'exercise,plates,length,width,thickness\nButt,300,150,50,6\n' > week.csv
printf 'exercise,plates,length,width,thickness\nShim,5000,40,5,6\n' > shims.csv
printf 'pieces,length,width,thickness\n1,400,100,3\n' > rack.csv
cp rack.csv rack.was
cp week.csv week.was

# Descriptor 3 is a pipe whose reader is gone before the program starts. With `| head`, the program
# could finish first, since the runtime enlarges a pipe to hold what it writes.
mkfifo pipe
true < pipe &
exec 3> pipe
wait

check "every plate is listed"
plates week.csv > out
has out '^6 mm, sheet 2 of 2$'
[ "$(grep -o 'for Butt' out | wc -l)" -eq 300 ]

check "a missing week exits with 2"
exits_with 2 plates missing.csv
has err 'no such file or folder'

check "lost output exits with 3"
exits_with 3 plates week.csv > /dev/full
has err 'the output is incomplete'

for file in week.csv shims.csv; do
  check "a closed pipe ends the list for $file quietly"
  exits_with 141 plates "$file" >&3
  is_empty err
done

for file in rack week; do
  ln -s $file.csv $file.link
  ln $file.csv $file.hard
  for name in ./$file.csv "$PWD/$file.csv" $file.link $file.hard; do
    for operand in week.csv week.link ""; do
      check "the next rack can't be the $file, as $name, with the week in ${operand:-stdin}"
      exits_with 2 next "$name" $operand < week.csv > out
      is_empty out
      has err "would overwrite the $file"
    done
  done
  cmp $file.csv $file.was
done

check "the next rack can't be a week that standard input has open for writing too"
exits_with 2 next week.csv <> week.csv > out
cmp week.csv week.was

ln -s out out.link
ln out out.hard
for name in out out.link out.hard /dev/stdout; do
  for was in /dev/null rack.was; do
    check "the next rack can't be the list's file, as $name, when that's a copy of $was"
    cat $was > out
    exits_with 2 next $name week.csv >> out
    cmp out $was
    has err 'would overwrite the list'
  done
done

check "a pipe or a device has nothing to lose, so the list and the next rack may share it"
plates --keep 200x200 --next-rack /dev/stdout week.csv | cat > out
has out '^Total'
has out '^pieces,'
plates --keep 200x200 --next-rack /dev/null week.csv > /dev/null

check "a first try is replaced when the week is piped in"
head -n 1 rack.csv > next.csv
cat week.csv | next next.csv > out
has next.csv '^1,400,100,3$'

check "a rack that's piped in isn't replaced, though it has no name to be known by"
exits_with 2 piped rack.csv > out
is_empty out
has err 'the rack that was piped in'
cmp rack.csv rack.was

check "a first try is replaced when the rack is piped in"
piped next.csv > out

check "the next rack is left alone if the list is lost"
cp rack.was next.csv
exits_with 3 next next.csv week.csv > /dev/full
exits_with 141 next next.csv week.csv >&3
cmp next.csv rack.was

mkdir folder
for name in folder missing/next.csv week.csv/next.csv; do
  check "the list is still printed if the next rack can't be written to $name"
  exits_with 3 next $name week.csv > out
  has out '^Total'
  has err "the next rack wasn't saved"
done
