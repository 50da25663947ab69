# Reviews

## 2027-01-08, after extras were added

### Bug: a needless batch is cooked while suitable leftovers go unused

    today 2027-01-12
    plain leek, milk
    recipe soup makes 2
      leek + milk
    diner Ada excludes nothing
    diner Bo excludes milk
    diner Cy excludes nothing
    pantry
      2 leek
      2 milk
      3 soup, batch 1 of 2027-01-11, use by 2027-01-12, made with leek
    orders
      Ada: 3 soup
      Bo: soup
      Cy: leek or nothing

**The right answer.** Bo can only eat yesterday's soup, and has one portion. Ada has the other two,
and one from a single new batch. That leaves a leek for Cy. NOTES.md says "Suitable leftovers are
used before another batch is started", and the owner settled that leftovers come first, to waste
less. The program finds just this plan if Ada's order is written as three lines of `Ada: soup`.

**What it did.** Ada gets none of the leftover, and two batches are cooked for her. They take both
leeks, so Cy is GIVEN NOTHING, and two portions that suit Ada stay in the pantry on their last day:

    Ada  2 soup (batch 1) + 1 soup (batch 2)
    Bo   1 soup (batch 1 of 2027-01-11)
    Cy   nothing
    ...
    1  soup (batch 1 of 2027-01-11)  leaves 2

The exit code is 0, there's no "A more preferred plan may have been missed.", and `--effort 100`
prints the same. With `extras soup`, Ada is then handed one of those two portions as an extra.

It happens with what's left of today's batches too:

    plain oil, milk
    recipe soup makes 4
      oil or milk
    diner Al excludes nothing
    diner Ada excludes nothing
    diner Bo excludes milk
    pantry
      1 oil
      2 milk
    orders
      Al: soup
      Ada: 5 soup
      Bo: soup

Two batches would do, with Ada taking 2 from the first and 3 from the second. It cooks three, gives
Ada none of the first, and lists 2 portions of that under LEFTOVERS.

On 99 of 122,883 small random days, a meal came from a new batch while a pantry leftover that suited
its diner remained. I read only the smallest of those, which is this bug.

### For the owner to decide
These aren't bugs, since README.md or NOTES.md allows each of them. I ran each, and it could hurt
someone.
1. **A leftover's `made with` list is believed, even if it can't be complete.** Say that `satay` can
   only be made from peanuts. A soup that's written by hand as `made with leek, satay` goes to a
   diner who excludes peanut, with no warning, and now even as an extra that they never ordered. The
   same happens if a copy of tomorrow's pantry is cut short, from `made with leek, peanut` to
   `made with leek`. Should the plan warn when the list doesn't fit the recipe?
2. **An old pantry file isn't noticed.** Give Wednesday's run both `after-mon.txt` and
   `after-tue.txt`. If they have no leftover in common, 2 leeks are counted as 4, and the soup that
   was eaten on Tuesday is served again. Should the file say which day it's from?
3. **A leftover's date isn't compared with `keeps`.** A dish that keeps 1 day, cooked a year ago and
   mistyped as `use by 2028-01-12`, is served without a word.
4. **An extra can cause an allergy warning.** Someone who excludes `nuts`, and ordered only an apple,
   is given a peanut bar, with a line under CHECK BEFORE COOKING. This is the open question in
   NOTES.md. I'd hold it back, since nobody is owed an extra.

Two more behave as the owner has already settled, with no warning: `jar pesto` goes to someone who
excludes `pesto`, and rewriting an ingredient's contents changes what an old leftover counts as
holding.

### What else was tried, with no bug found
- **122,883 small random days,** in runs of three with `--carry`, against a separate checker that
  read the printed plans. It checked exclusions, stock, dates, who gets which extra, and each line of
  tomorrow's pantry. On 110,946 of them it also tried every way to cover the orders.
- **2,840 days of the example kitchen,** for 5 to 150 diners, with short pantries, half portions and
  leftovers carried for five days. None panicked, and the slowest took 1.3 s. On those where the
  search gave up, what remained couldn't have made a missed meal or a first choice.
- **Odd text:** names such as `7up`, `L eggs`, `batch 1` and `use by` carried and read back, a BOM,
  CR LF, a no-break space, `1,5 kg`, a misplaced or empty `extras` line, and an empty file.
- **Extremes and failures:** the largest amount, a huge `keeps`, 20,000 batches for one order, and a
  plan or a pantry that can't be written.
