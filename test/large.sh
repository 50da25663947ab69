#!/bin/sh
# Runs the built program, $PROGRAM, on days that are far larger or deeper than a charity's.
set -eu

# Plans the file named day, and checks the exit code and the first line.
expect_plan() {
  code=0
  "$PROGRAM" day > plan || code=$?
  got="$code $(head -n 1 plan)"
  [ "$got" = "$1 $2" ] || { echo "expected '$1 $2', but got '$got'"; exit 1; }
}

# There are leeks for 1,000 meals only if everyone has their second choice, and oil only for the
# batches that the diners who exclude milk will fill.
awk 'BEGIN {
  print "plain leek, oil, milk\ningredient butter contains milk"
  print "recipe pie makes 5\n 1 leek\n 1 butter or 1 oil"
  print "recipe soup makes 10\n 1 leek\n 1 oil or 1 butter"
  print "pantry\n 100 leek\n 90 butter\n 10 oil"
  for (i = 1; i <= 1020; i++) {
    print "diner d" i " excludes " (i % 10 ? "nothing" : "milk")
    print "orders\n d" i ": pie or soup"
  }
}' > day
expect_plan 1 'Covered 1,000 of 1,020 meals.'

# A peanut is inside 5,000 levels of ingredients, and those are inside 5,000 levels of recipes.
awk 'BEGIN {
  print "plain peanut\ningredient f1 contains peanut\npantry\n 2 f5000"
  for (i = 2; i <= 5000; i++) print "ingredient f" i " contains f" i - 1
  for (; i <= 10000; i++) print "recipe f" i " makes 2\n 1 f" i - 1
  print "diner Ada excludes nothing\ndiner Bo excludes peanut"
  print "orders\n Ada: f10000\n Bo: f10000"
}' > day
expect_plan 1 'Covered 1 of 2 meals.'
grep -q 'excluded: peanut, in f1, in f2' plan

# Cy excludes only nuts, so he's served that peanut, and the plan has to say so.
printf 'ingredient nuts contains peanut\ndiner Cy excludes nuts\norders\n Cy: f10000\n' >> day
expect_plan 1 'Covered 2 of 3 meals.'
grep -qx '  Cy excludes nuts, and is served some of its contents: peanut' plan
