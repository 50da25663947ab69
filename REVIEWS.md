# Reviews
These describe the program as it was. Of the bugs, only the one about the sequence of the files is
still open. The owner has settled what `--carry` may replace, and that an extra never needs a warning.

## 2027-01-08, a second look
This looked at days on which the search gives up, at orders of many portions, and at files. The code
hasn't changed since the review below, whose bug is still open.

### Bug 1: a dish is cooked for one portion while yesterday's portion is left untouched

    today 2027-01-12
    plain chicken, carrot, flour, leek, apple
    recipe stock makes 500 ml
      200 g chicken
    recipe gravy makes 1 l
      200 ml stock or 100 g carrot
    recipe pie makes 6
      200 g flour
      400 ml gravy
    recipe casserole makes 6
      100 ml gravy + 250 ml stock
    recipe soup makes 2
      leek
    diner Ada excludes nothing
    diner Bo excludes nothing
    diner Cy excludes chicken
    diner Di excludes nothing
    diner Ed excludes nothing
    pantry
      1 kg chicken
      400 g carrot
      200 g flour
      1 leek
      7 apple
      1 soup, batch 1 of 2027-01-11, use by 2027-01-12, made with leek
    orders
      Ada: pie or soup
      Bo: soup
      Cy: pie
      Di: leek or nothing
      Ed: apple
      Ed: apple
      Ed: apple
      Ed: apple
      Ed: apple
      Ed: apple
      Ed: apple

**The right answer.** Ada and Cy share a pie, Bo has yesterday's soup, and Di has the leek. NOTES.md
says "Suitable leftovers are used before another batch is started", and the owner settled that they
come first, to waste less. The program prints this plan if the casserole, which nobody orders, is
deleted. Preferences are a best effort above ten orders, but nobody gains here: the leftover goes to
no one.

**What it did.** It cooks soup for Bo from the only leek, and Di is GIVEN NOTHING. Yesterday's soup
isn't picked at all on its last day, and a portion of the new batch is left over too:

    Bo   1 soup (batch 3)
    Di   nothing

The exit code is 0, with no warning, and `--effort 100` gives the same. Without Ed's orders the rest
is unchanged, but under "A more preferred plan may have been missed."

This differs from the first review's bug, which needs a helping of several portions, and isn't cured
by `--effort 1000`. Here every order is for one portion, and that effort gets it right. It happens
with today's batches too: two diners who exclude nothing each got one portion from their own batch
of two.

### Bug 2: an order that ends in `or nothing` is NOT COVERED, with its substitute on the shelf

    plain egg, bread, milk, oil, apple
    recipe sandwich makes 1
      egg
      2 bread
    recipe soup makes 2
      milk or oil
    diner Hall excludes nothing
    diner Club excludes nothing
    pantry
      200 egg
      400 bread
      14 milk
      15 oil
      100 apple
    orders
      Hall: 200 sandwich
      Club: 60 soup or 60 apple or nothing

**The right answer.** There's only enough for 58 soup, so Club gets 60 of the 100 apples, and the
exit code is 0. That's what happens if Hall orders 150 sandwiches, though the two orders have no
food in common. Even with no apples, NOTES.md says that an order which ends in `or nothing` "counts
as covered even if it gets nothing".

**What it did.** Club gets no food, the apples aren't touched, and the exit code is 1:

    NOT COVERED
      Club: soup or apple or nothing
        not every way was tried: a higher --effort may find one

The miss is marked, which the owner allows on a tight day. But this order needs no other meal to
change, no shortage is named, and `--effort 1000` prints the same after 49 s. It doesn't take an
order as large as Hall's: `40 soup or nothing`, with ingredients of its own for 38, was NOT COVERED
at the end of 3 of 4,000 random days of one- and two-portion orders.

### Bug 3, a small one: the sequence of the files changes which leftovers keep
This is `kitchen`:

    plain milk
    recipe soup makes 4, keeps 3 days
      500 ml milk
    recipe custard makes 4, keeps 3 days
      500 ml milk
    diner Ada excludes nothing

And this is `day`:

    today 2027-01-12
    pantry
      500 ml milk, use by 2027-01-12
      500 ml milk, use by 2027-01-20
    orders
      Ada: custard
      Ada: soup

**The right answer** is the same plan either way round. README.md says that "only the sequence of
the orders matters".

**What it did.** With `kitchen day`, the 3 spare soup must be used today, and the custard keeps until
the 15th. With `day kitchen`, it's the other way round, so different food is thrown away tomorrow.
Each plan is safe in itself, and it may be the sentence that should change.

### For the owner to decide
These add to the first review's. README.md or NOTES.md allows each, and I ran each.
1. **`--carry` replaces any file that isn't an input.** Forget its name, as in
   `--carry recipes.txt kitchen.txt mon.txt`, and if the other files still make sense, the recipes
   are overwritten without a word. `--carry plan.txt … > plan.txt` loses the plan, with exit code 0.
   Should it refuse to replace a file that isn't a pantry?
2. **Someone can be GIVEN NOTHING when swapping two leftovers would feed them.** There are two soups
   of the same date, and the second has milk. `Ada: soup` takes the first, so `Bo: soup or nothing`,
   who excludes milk, gets nothing. The soup that Ada could have had stays behind on its last day.
   Should "as read" count as a preference that beats a later diner's food?
3. **A recipe that nobody orders can lose a meal.** I added one that uses 15 g or 15 ml of each
   preparation to 12,000 days. It changed the meals or the picking list on 455, lost a meal on 7,
   and gained some on 5. Each of the 7 has a miss that's marked "not every way was tried".
4. **A name that starts with a number is read as an amount.** If `3 bean soup` and `bean soup` are
   both recipes, `Ada: 3 bean soup` gets three portions of the second. Should such a name be refused?

### What else was tried, with no bug found
- **36,300 random days** of up to about 200 orders, with up to 80 recipes and 120 ingredients,
  weights, leftovers, and orders of up to 40 portions. A separate checker tried to make each missed
  meal and each more preferred one from what remained, and found only bug 2. None panicked, and the
  slowest that was timed took 1.3 s.
- **12,000 days with their statements shuffled,** apart from the orders. The same dishes were served,
  and the same food was picked. Their ingredients had no dates, which bug 3 needs.
- **Files:** `--carry` through a link, to a named pipe, and from 40 runs at once; a plan piped into
  the program; Latin-1, UTF-16, lone CRs and a BOM in mid-file, which are all refused; and an accent
  that's typed in two ways.

## 2027-01-08, after extras were added

### Bug: a needless batch is cooked while suitable leftovers go unused

    today 2027-01-12
    plain leek, milk
    recipe soup makes 2
      leek + milk
    diner Ada excludes nothing
    diner Bo excludes milk
    diner Cy excludes nothing
    pantry
      2 leek
      2 milk
      3 soup, batch 1 of 2027-01-11, use by 2027-01-12, made with leek
    orders
      Ada: 3 soup
      Bo: soup
      Cy: leek or nothing

**The right answer.** Bo can only eat yesterday's soup, and has one portion. Ada has the other two,
and one from a single new batch. That leaves a leek for Cy. NOTES.md says "Suitable leftovers are
used before another batch is started", and the owner settled that leftovers come first, to waste
less. The program finds just this plan if Ada's order is written as three lines of `Ada: soup`.

**What it did.** Ada gets none of the leftover, and two batches are cooked for her. They take both
leeks, so Cy is GIVEN NOTHING, and two portions that suit Ada stay in the pantry on their last day:

    Ada  2 soup (batch 1) + 1 soup (batch 2)
    Bo   1 soup (batch 1 of 2027-01-11)
    Cy   nothing
    ...
    1  soup (batch 1 of 2027-01-11)  leaves 2

The exit code is 0, there's no "A more preferred plan may have been missed.", and `--effort 100`
prints the same. With `extras soup`, Ada is then handed one of those two portions as an extra.

It happens with what's left of today's batches too:

    plain oil, milk
    recipe soup makes 4
      oil or milk
    diner Al excludes nothing
    diner Ada excludes nothing
    diner Bo excludes milk
    pantry
      1 oil
      2 milk
    orders
      Al: soup
      Ada: 5 soup
      Bo: soup

Two batches would do, with Ada taking 2 from the first and 3 from the second. It cooks three, gives
Ada none of the first, and lists 2 portions of that under LEFTOVERS.

On 99 of 122,883 small random days, a meal came from a new batch while a pantry leftover that suited
its diner remained. I read only the smallest of those, which is this bug.

### For the owner to decide
These aren't bugs, since README.md or NOTES.md allows each of them. I ran each, and it could hurt
someone.
1. **A leftover's `made with` list is believed, even if it can't be complete.** Say that `satay` can
   only be made from peanuts. A soup that's written by hand as `made with leek, satay` goes to a
   diner who excludes peanut, with no warning, and now even as an extra that they never ordered. The
   same happens if a copy of tomorrow's pantry is cut short, from `made with leek, peanut` to
   `made with leek`. Should the plan warn when the list doesn't fit the recipe?
2. **An old pantry file isn't noticed.** Give Wednesday's run both `after-mon.txt` and
   `after-tue.txt`. If they have no leftover in common, 2 leeks are counted as 4, and the soup that
   was eaten on Tuesday is served again. Should the file say which day it's from?
3. **A leftover's date isn't compared with `keeps`.** A dish that keeps 1 day, cooked a year ago and
   mistyped as `use by 2028-01-12`, is served without a word.
4. **An extra can cause an allergy warning.** Someone who excludes `nuts`, and ordered only an apple,
   is given a peanut bar, with a line under CHECK BEFORE COOKING. This is the open question in
   NOTES.md. I'd hold it back, since nobody is owed an extra.

Two more behave as the owner has already settled, with no warning: `jar pesto` goes to someone who
excludes `pesto`, and rewriting an ingredient's contents changes what an old leftover counts as
holding.

### What else was tried, with no bug found
- **122,883 small random days,** in runs of three with `--carry`, against a separate checker that
  read the printed plans. It checked exclusions, stock, dates, who gets which extra, and each line of
  tomorrow's pantry. On 110,946 of them it also tried every way to cover the orders.
- **2,840 days of the example kitchen,** for 5 to 150 diners, with short pantries, half portions and
  leftovers carried for five days. None panicked, and the slowest took 1.3 s. On those where the
  search gave up, what remained couldn't have made a missed meal or a first choice.
- **Odd text:** names such as `7up`, `L eggs`, `batch 1` and `use by` carried and read back, a BOM,
  CR LF, a no-break space, `1,5 kg`, a misplaced or empty `extras` line, and an empty file.
- **Extremes and failures:** the largest amount, a huge `keeps`, 20,000 batches for one order, and a
  plan or a pantry that can't be written.
