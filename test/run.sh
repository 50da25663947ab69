#!/bin/sh
# Tests the output and exit codes of the built program, $PROGRAM. It runs in an empty folder.
set -eu
. "$(dirname "$0")/checks.sh"

examples=$(dirname "$0")/../examples
expect_exit 1 "$PROGRAM" "$examples/kitchen.txt" "$examples/friday.txt"
expect_same "$examples/friday.plan" out

expect_exit 2 "$PROGRAM" missing
expect_text err 'no such file or folder'

expect_exit 0 "$PROGRAM" --help
expect_text out usage

# One donation is never counted twice, by whatever name it's given. Two that are alike add up.
printf 'plain egg\ndiner Al excludes nothing\norders\n Al: 2 egg\n' > orders
printf 'pantry\n 1 egg\n' > pantry
ln -s pantry symbolic
ln pantry hard
for again in pantry ./pantry "$PWD/pantry" symbolic hard; do
  expect_exit 2 "$PROGRAM" pantry orders "$again"
  expect_text err 'is the same file as pantry'
done

cp pantry another
expect_exit 0 "$PROGRAM" pantry orders another
cat another | expect_exit 0 "$PROGRAM" pantry orders /dev/stdin

# Tomorrow's pantry never replaces an input, by whatever name.
echo 'today 2027-01-12' > today
for again in pantry ./pantry "$PWD/pantry" symbolic hard; do
  expect_exit 2 "$PROGRAM" --carry "$again" pantry orders today
  expect_text err 'would replace the input file pantry'
done
expect_exit 2 "$PROGRAM" --carry pantry /dev/stdin orders today < pantry
expect_same pantry another

mkdir folder
ln -s loop loop
for unwritable in folder nowhere/after pantry/after loop; do
  expect_exit 3 "$PROGRAM" --carry "$unwritable" pantry orders today
  expect_text out 'Covered 0 of 1 meal.'
done

# A file that isn't a pantry is kept, by whatever name, even if the plan is being printed to it.
cp orders kept
ln -s kept shortcut
for name in kept shortcut /dev/stdin; do
  expect_exit 2 "$PROGRAM" --carry "$name" pantry orders today < kept
  expect_text err "--carry $name would replace a file that isn't a pantry"
  expect_same orders kept
done
expect_exit 2 "$PROGRAM" --carry out pantry orders today
[ ! -s out ] || fail "the file that --carry refused was written to"

# This one is a pantry until the plan is added to it.
code=0
"$PROGRAM" --carry another pantry orders today >> another 2> err || code=$?
expect_equal "the exit code once the plan is in the pantry" 3 "$code"
expect_text another 'Covered 0 of 1 meal.'

# A device is written to, and a named pipe is refused without being read.
expect_exit 1 "$PROGRAM" --carry /dev/null pantry orders today
expect_exit 1 "$PROGRAM" --carry /dev/stdout pantry orders today
expect_text out 'Covered 0 of 1 meal.'
expect_text out '  1 egg'
mkfifo pipe
expect_exit 3 "$PROGRAM" --carry pipe pantry orders today

# It's written though the meal is missed, and replaces a longer pantry.
printf '# By hand\npantry\n  12 egg\n' > folder/after
expect_exit 1 "$PROGRAM" --carry folder/after pantry orders today
printf 'pantry\n  1 egg\n' > expected
expect_same expected folder/after
expect_equal "the files beside tomorrow's pantry" after "$(ls -A folder)"
