#!/bin/sh
# Runs the built program, $PROGRAM, on days that are far larger or deeper than a charity's.
set -eu

# Plans the file named day, and checks the exit code and the first line.
expect_plan() {
  code=0
  "$PROGRAM" day > plan || code=$?
  got="$code $(head -n 1 plan)"
  [ "$got" = "$1 $2" ] || { echo "expected '$1 $2', but got '$got'"; exit 1; }
}

# There are leeks for 1,000 meals only if everyone has their second choice, and oil only for the
# batches that the diners who exclude milk will fill.
awk 'BEGIN {
  print "plain leek, oil, milk\ningredient butter contains milk"
  print "recipe pie makes 5\n 1 leek\n 1 butter or 1 oil"
  print "recipe soup makes 10\n 1 leek\n 1 oil or 1 butter"
  print "pantry\n 100 leek\n 90 butter\n 10 oil"
  for (i = 1; i <= 1020; i++) {
    print "diner d" i " excludes " (i % 10 ? "nothing" : "milk")
    print "orders\n d" i ": pie or soup"
  }
}' > day
expect_plan 1 'Covered 1,000 of 1,020 meals.'

# A peanut is inside 5,000 levels of ingredients, and those are inside 5,000 levels of recipes.
awk 'BEGIN {
  print "plain peanut\ningredient f1 contains peanut\npantry\n 2 f5000"
  for (i = 2; i <= 5000; i++) print "ingredient f" i " contains f" i - 1
  for (; i <= 10000; i++) print "recipe f" i " makes 2\n 1 f" i - 1
  print "diner Ada excludes nothing\ndiner Bo excludes peanut"
  print "orders\n Ada: f10000\n Bo: f10000"
}' > day
expect_plan 1 'Covered 1 of 2 meals.'
grep -q 'excluded: peanut, in f1, in f2' plan

# Cy excludes only nuts, so he's served that peanut, and the plan has to say so.
printf 'ingredient nuts contains peanut\ndiner Cy excludes nuts\norders\n Cy: f10000\n' >> day
expect_plan 1 'Covered 2 of 3 meals.'
grep -qx '  Cy excludes nuts, and is served some of its contents: peanut' plan

# What's left of the outermost batch is carried with the 5,000 foods in it, and is still kept from Bo.
sed 's/f10000 makes 2$/f10000 makes 3, keeps 1 day/; s/makes 2$/makes 1, keeps 1 day/' day > monday
echo 'today 2027-01-11' >> monday
"$PROGRAM" --carry after monday > plan || [ $? = 1 ]
[ "$(grep '^  1 f10000,' after | grep -o ' f[0-9]*' | wc -l)" = 5001 ]
{ grep -vx ' 2 f5000' monday | sed 's/^today .*/today 2027-01-12/'; grep -v '^  1 f5000$' after; } > day
expect_plan 1 'Covered 1 of 3 meals.'
grep -q 'excluded: peanut, in f1, in f2' plan

# 400 leftovers and leeks of 5,000 dates feed 600 diners. A day with no orders then carries the
# rest over unchanged.
printf 'today 2027-01-12\nplain leek, milk\nrecipe soup makes 3, keeps 2 days\n 7 leek\n' > records
awk 'BEGIN {
  for (i = 1; i <= 5000; i++) print "pantry\n 1 leek, use by " 2000 + i "-01-12"
  for (i = 1; i <= 400; i++) {
    print " 1 soup, batch " i " of 2027-01-11, use by 2027-01-12, made with " (i % 4 ? "milk" : "leek")
  }
  for (i = 1; i <= 600; i++) print "diner d" i " excludes milk\norders\n d" i ": soup"
}' > day
"$PROGRAM" --carry after records day > plan
[ "$(grep -c '^  1  leek (use by .*)$' plan)" = 26 ]
[ "$(grep -c '^  1 leek' after)" = $((5000 - 26 - 167 * 7)) ]
[ "$(grep -c 'made with milk$' after)" = 300 ]
grep -qx '  1 soup, batch 167 of 2027-01-12, use by 2027-01-14, made with leek' after
grep -v 'of 2027-01-12' after > older
"$PROGRAM" --carry again records older > plan
cmp older again

# 2,000 diners pass over 1,500 leftovers that have milk in them, and are given the other 500 and then
# 1,200 bananas. The 1,000 who get no meal go first, and the bananas that would keep stay behind.
awk 'BEGIN {
  print "extras soup, banana\nplain apple, banana"
  print "pantry\n 1000 apple\n 1200 banana, use by 2027-01-12\n 900 banana, use by 2027-01-13"
  for (i = 1; i <= 2000; i++) {
    print " 1 soup, batch " i " of 2027-01-11, use by 2027-01-12, made with " (i % 4 ? "milk" : "leek")
  }
  for (i = 1; i <= 2000; i++) {
    print "diner d" i " excludes milk\norders\n d" i ": " (i % 2 ? "apple" : "nothing")
  }
}' > day
"$PROGRAM" --carry after records day > plan
sed -n '/^EXTRAS/,/^$/p' plan | tr -s ' ' > given
[ "$(grep -c ' 1 soup ' given) $(grep -c ' 1 banana ' given)" = '500 1200' ]
[ "$(sed -n 2p given)" = ' d2 1 soup (batch 4 of 2027-01-11)' ]
[ "$(sed -n 1701p given)" = ' d1399 1 banana (use by 2027-01-12)' ]
[ "$(grep -c 'made with milk$' after)" = 1500 ]
[ "$(grep -v 'made with milk$' after)" = "$(printf 'pantry\n  900 banana, use by 2027-01-13')" ]

# A helping of 4,000 takes all but one portion of a leftover, so 1,999 of its 2,000 batches aren't
# cooked, and their leeks go to other orders.
awk 'BEGIN {
  print "today 2027-01-12\nplain leek, milk\nrecipe soup makes 2\n leek + milk"
  print "pantry\n 2000 leek\n 2000 milk"
  print " 4000 soup, batch 1 of 2027-01-11, use by 2027-01-12, made with leek"
  print "diner Ada excludes nothing\ndiner Bo excludes milk\norders\n Ada: 4000 soup\n Bo: soup"
  for (i = 1; i <= 1999; i++) print " Bo: leek or nothing"
}' > day
expect_plan 0 'Covered 2,001 of 2,001 meals.'
[ "$(grep -c '^  Batch ' plan) $(grep -c '^  Bo  *1 leek$' plan)" = '1 1999' ]

# The search gives up on each of 100 orders of soup. The first 50 get the apples.
awk 'BEGIN {
  print "plain egg, milk, oil, apple\nrecipe sandwich makes 1\n egg\n egg"
  print "recipe soup makes 2\n milk or oil\npantry\n 400 egg\n 14 milk\n 15 oil\n 3000 apple"
  print "diner Hall excludes nothing\norders\n Hall: 200 sandwich"
  for (i = 1; i <= 100; i++) {
    print "diner d" i " excludes nothing\norders\n d" i ": 60 soup or 60 apple or nothing"
  }
}' > day
expect_plan 0 'Covered 101 of 101 meals.'
[ "$(grep -c ' 60 apple$' plan)" = 50 ]
grep -q '^  d50  *60 apple$' plan
