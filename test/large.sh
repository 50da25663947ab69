#!/bin/sh
# Runs the built program, $PROGRAM, on days that are far larger or deeper than a charity's.
set -eu
. "$(dirname "$0")/checks.sh"

# expect_plan EXIT_CODE FIRST_LINE ARGUMENT... leaves the plan in the file named out.
expect_plan() {
  exit_code=$1
  first_line=$2
  shift 2
  expect_exit "$exit_code" "$PROGRAM" "$@"
  expect_equal "the plan's first line" "$first_line" "$(head -n 1 out)"
}

# There are leeks for 1,000 meals only if everyone has their second choice, and oil only for the
# batches that the diners who exclude milk will fill.
a_thousand_second_choices() {
  awk 'BEGIN {
    print "plain leek, oil, milk\ningredient butter contains milk"
    print "recipe pie makes 5\n 1 leek\n 1 butter or 1 oil"
    print "recipe soup makes 10\n 1 leek\n 1 oil or 1 butter"
    print "pantry\n 100 leek\n 90 butter\n 10 oil"
    for (i = 1; i <= 1020; i++) {
      print "diner d" i " excludes " (i % 10 ? "nothing" : "milk")
      print "orders\n d" i ": pie or soup"
    }
  }' > day
  expect_plan 1 'Covered 1,000 of 1,020 meals.' day
}

# A peanut is inside 5,000 levels of ingredients, and those are inside 5,000 levels of recipes. The
# arguments say what each inner recipe makes, and what the outermost does.
print_deep_kitchen() {
  awk -v inner="$1" -v outermost="$2" 'BEGIN {
    print "plain peanut\ningredient f1 contains peanut"
    for (i = 2; i <= 5000; i++) print "ingredient f" i " contains f" i - 1
    for (; i <= 10000; i++) print "recipe f" i " makes " (i < 10000 ? inner : outermost) "\n 1 f" i - 1
    print "diner Ada excludes nothing\ndiner Bo excludes peanut"
    print "orders\n Ada: f10000\n Bo: f10000"
  }'
}

print_deep_pantry() {
  printf 'pantry\n 2 f5000\n'
}

# Cy excludes only nuts, so he's served that peanut.
print_cys_order() {
  printf 'ingredient nuts contains peanut\ndiner Cy excludes nuts\norders\n Cy: f10000\n'
}

a_deep_peanut_is_kept_out() {
  { print_deep_kitchen 2 2; print_deep_pantry; } > day
  expect_plan 1 'Covered 1 of 2 meals.' day
  expect_text out 'excluded: peanut, in f1, in f2'
}

a_deep_peanut_is_warned_of() {
  { print_deep_kitchen 2 2; print_deep_pantry; print_cys_order; } > day
  expect_plan 1 'Covered 2 of 3 meals.' day
  expect_lines out 1 '^  Cy excludes nuts, and is served some of its contents: peanut$'
}

# What's left of the outermost batch is carried with the 5,000 foods in it, and is still kept from Bo.
a_deep_peanut_is_carried() {
  { print_deep_kitchen '1, keeps 1 day' '3, keeps 1 day'; print_cys_order; } > kitchen
  { echo 'today 2027-01-11'; print_deep_pantry; } > monday
  expect_plan 1 'Covered 2 of 3 meals.' --carry after kitchen monday
  expect_equal "the foods on the leftover's line" \
    5001 "$(grep '^  1 f10000,' after | grep -o ' f[0-9]*' | grep -c '')"

  # With nothing to cook from, only the leftover can be served.
  { echo 'today 2027-01-12'; grep -v '^  1 f5000$' after; } > tuesday
  expect_plan 1 'Covered 1 of 3 meals.' kitchen tuesday
  expect_text out 'excluded: peanut, in f1, in f2'
}

print_soup_kitchen() {
  printf 'today 2027-01-12\nplain leek, milk\nrecipe soup makes 3, keeps 2 days\n 7 leek\n'
}

# 400 leftovers and leeks of 5,000 dates feed 600 diners. A day with no orders then carries the
# rest over unchanged.
thousands_of_dates() {
  print_soup_kitchen > kitchen
  awk 'BEGIN {
    for (i = 1; i <= 5000; i++) print "pantry\n 1 leek, use by " 2000 + i "-01-12"
    for (i = 1; i <= 400; i++) {
      print " 1 soup, batch " i " of 2027-01-11, use by 2027-01-12, made with " (i % 4 ? "milk" : "leek")
    }
    for (i = 1; i <= 600; i++) print "diner d" i " excludes milk\norders\n d" i ": soup"
  }' > day
  expect_plan 0 'Covered 600 of 600 meals.' --carry after kitchen day

  out_of_date=26
  cooked=$((167 * 7))
  expect_lines out $out_of_date '^  1  leek (use by .*)$'
  expect_lines after $((5000 - out_of_date - cooked)) '^  1 leek'
  expect_lines after 300 'made with milk$'
  expect_lines after 1 '^  1 soup, batch 167 of 2027-01-12, use by 2027-01-14, made with leek$'

  grep -v 'of 2027-01-12' after > older
  expect_plan 0 'Covered 0 of 0 meals.' --carry again kitchen older
  expect_same older again
}

# 2,000 diners pass over 1,500 leftovers that have milk in them, and are given the other 500 and then
# 1,200 bananas. The 1,000 who get no meal go first, and the bananas that would keep stay behind.
extras_for_two_thousand() {
  print_soup_kitchen > kitchen
  awk 'BEGIN {
    print "extras soup, banana\nplain apple, banana"
    print "pantry\n 1000 apple\n 1200 banana, use by 2027-01-12\n 900 banana, use by 2027-01-13"
    for (i = 1; i <= 2000; i++) {
      print " 1 soup, batch " i " of 2027-01-11, use by 2027-01-12, made with " (i % 4 ? "milk" : "leek")
    }
    for (i = 1; i <= 2000; i++) {
      print "diner d" i " excludes milk\norders\n d" i ": " (i % 2 ? "apple" : "nothing")
    }
  }' > day
  expect_plan 0 'Covered 2,000 of 2,000 meals.' --carry after kitchen day

  sed -n '/^EXTRAS/,/^$/p' out | tr -s ' ' > given
  expect_lines given 500 ' 1 soup '
  expect_lines given 1200 ' 1 banana '
  expect_equal 'the first extra' ' d2 1 soup (batch 4 of 2027-01-11)' "$(sed -n 2p given)"
  expect_equal 'the last extra' ' d1399 1 banana (use by 2027-01-12)' "$(sed -n 1701p given)"
  expect_lines after 1500 'made with milk$'
  expect_equal "the rest of tomorrow's pantry" \
    "$(printf 'pantry\n  900 banana, use by 2027-01-13')" "$(grep -v 'made with milk$' after)"
}

# A helping of 4,000 takes all but one portion of a leftover, so 1,999 of its 2,000 batches aren't
# cooked, and their leeks go to other orders.
needless_batches_are_dropped() {
  awk 'BEGIN {
    print "today 2027-01-12\nplain leek, milk\nrecipe soup makes 2\n leek + milk"
    print "pantry\n 2000 leek\n 2000 milk"
    print " 4000 soup, batch 1 of 2027-01-11, use by 2027-01-12, made with leek"
    print "diner Ada excludes nothing\ndiner Bo excludes milk\norders\n Ada: 4000 soup\n Bo: soup"
    for (i = 1; i <= 1999; i++) print " Bo: leek or nothing"
  }' > day
  expect_plan 0 'Covered 2,001 of 2,001 meals.' day
  expect_lines out 1 '^  Batch '
  expect_lines out 1999 '^  Bo  *1 leek$'
}

# The search gives up on each of 100 orders of soup. The first 50 get the apples.
a_hundred_hard_orders() {
  awk 'BEGIN {
    print "plain egg, milk, oil, apple\nrecipe sandwich makes 1\n egg\n egg"
    print "recipe soup makes 2\n milk or oil\npantry\n 400 egg\n 14 milk\n 15 oil\n 3000 apple"
    print "diner Hall excludes nothing\norders\n Hall: 200 sandwich"
    for (i = 1; i <= 100; i++) {
      print "diner d" i " excludes nothing\norders\n d" i ": 60 soup or 60 apple or nothing"
    }
  }' > day
  expect_plan 0 'Covered 101 of 101 meals.' day
  expect_lines out 50 ' 60 apple$'
  expect_lines out 1 '^  d50  *60 apple$'
}

run_case a_thousand_second_choices
run_case a_deep_peanut_is_kept_out
run_case a_deep_peanut_is_warned_of
run_case a_deep_peanut_is_carried
run_case thousands_of_dates
run_case extras_for_two_thousand
run_case needless_batches_are_dropped
run_case a_hundred_hard_orders
