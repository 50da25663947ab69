#!/bin/sh
# Runs the commands in README.md as they're written, and checks that it shows what they read and make.
set -eu
. "$(dirname "$0")/checks.sh"

project=$(dirname "$0")/..
readme=$(cat "$project/README.md")
cp -R "$project/examples" examples
mkdir tmp
ln -s "$PROGRAM" tmp/anotherway

# The file's lines are one whole example in the README.
expect_shown() {
  example=$(printf '\n\n'; sed 's/^./    &/' "$1"; printf '\n.')
  case $readme in
    *"${example%.}"[!\ ]*) ;;
    *) fail "README.md doesn't show $1 as it is: $(cat "$1")" ;;
  esac
}

# expect_command EXIT_CODE COMMAND
expect_command() {
  printf '%s\n' "$2" > command
  expect_shown command
  expect_exit "$1" sh command
}

for file in examples/soup/*; do expect_shown "$file"; done

expect_command 0 'tmp/anotherway examples/soup/kitchen.txt examples/soup/monday.txt'
expect_shown out
cp out monday.plan

expect_command 1 'tmp/anotherway examples/kitchen.txt examples/friday.txt'
expect_same examples/friday.plan out

expect_command 0 \
  'tmp/anotherway --carry tmp/after-monday.txt examples/soup/kitchen.txt examples/soup/monday.txt'
expect_same monday.plan out
expect_shown tmp/after-monday.txt

expect_command 0 'tmp/anotherway --carry tmp/after-tuesday.txt examples/soup/kitchen.txt \
  tmp/after-monday.txt examples/soup/tuesday.txt'
expect_shown out
