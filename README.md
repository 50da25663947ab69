# anotherway

Plans a day's cooking from whatever is in the pantry. You write recipes that call other recipes,
with substitutes in order of preference. It works through the orders, keeps each diner's exclusions
out of their meal, and backs up when a choice leaves someone short. It prints what to check before
cooking, the meals that it couldn't cover and why, the orders that are given nothing, the batches in
cooking order, who is served from which batch, any extras, a picking list and the leftovers.

    stet build -o tmp/anotherway
    tmp/anotherway examples/kitchen.txt examples/friday.txt

That prints [examples/friday.plan](examples/friday.plan). The exit code is 0 if every meal is
covered, 1 if some aren't, 2 for a mistake in the input, and 3 if the plan couldn't be printed or
tomorrow's pantry couldn't be written. No file is changed, except the one that `--carry` names.

## The language
These can be split among files however you like, and only the sequence of the orders matters.

    # A comment has a line of its own.
    plain milk, salt, leek, oil, carrot, onion, parsley, apple
    ingredient butter contains milk, salt

    recipe stock makes 2 l
      2 stock cube or 300 g carrot + 1 onion

    recipe leek soup makes 4 portions
      1 l stock
      400 g leek
      50 g butter
        or 3 tbsp oil
      10 g parsley or nothing

    diner Ada excludes nothing
    diner Mr Bo excludes milk

    pantry
      500 g leek
      250 g butter
      1 l oil
      6 stock cube
      1 kg carrot
      3 onion

    orders
      Ada: leek soup
      Mr Bo: 2 portions leek soup or apple

There are leeks for only one batch, so it's made with oil, and Mr Bo can share it. The stock cubes
stay on the shelf, because nothing says what's in them.

- **Contents.** A `plain` ingredient contains only itself. Anything without a `plain`, `ingredient`
  or `recipe` line is served to nobody. Nor is a recipe with no lines, or anything that contains
  one of these.
- **Exclusions** name recorded ingredients or recipes. Only your records count, so to exclude a
  group, write `plain dairy` and `ingredient milk contains dairy`. It doesn't work the other way
  round: excluding a food doesn't exclude what that food contains, though the plan warns of it.
  A ready-made version has to be excluded by its own name. Someone who excludes the recipe `pesto`
  can be served `jar pesto`, with no warning.
- **Alternatives** are separated by `or`, which may start a new line. `+` joins things that are
  needed together, and `or nothing` makes a line optional.
- **Amounts** are above 0, with up to three decimal places, in `g`, `kg`, `ml`, `l`, `tsp` (5 ml) or
  `tbsp` (15 ml). A number alone, or with `portions`, is a count, and a bare name means one.
- **Batches** are whole. What's left of one goes to any other dish or diner that it suits. Nobody
  draws on a batch while some of an earlier one remains that suits all who would eat it, and a batch
  that nobody then needs isn't cooked.
- **Orders** are in priority order. An earlier meal may be changed to cover a later one, but it's
  never dropped, unless its order allows `nothing`. An order that gets `nothing` counts as covered,
  and is listed under GIVEN NOTHING as well as under MEALS.

## Dates and leftovers

    today 2027-01-12
    recipe soup makes 3 portions, keeps 2 days
      400 g leek
    pantry
      500 g leek, use by 2027-01-20
      2 soup, batch 3 of 2027-01-11, use by 2027-01-13, made with carrot, leek, oil, stock

Any date needs one `today` line, in any of the files.

- **Food may be used on its date.** After that it's listed under OUT OF DATE, to be thrown away.
- **An ingredient's earliest date is used first,** and undated stock last, by the batches in cooking
  order and then the meals by priority.
- **A batch's date** is today plus `keeps`, which is 0 if it's left out, or the earliest date of
  anything in the batch, if that's sooner.
- **A leftover,** like the last line, needs a recipe and all three clauses, in that order. It was
  cooked before today, and no other line has the same batch of the same day. Leftovers are offered
  before today's batches, earliest use-by first and then as read.
- **A leftover holds its own name and its `made with` foods,** with their contents as they're
  recorded today, whatever its recipe now says. But a recipe with no lines is still served to nobody.

**If you write a leftover by hand, list everything that went into it.** A recipe in `made with`
stands only for its name. `made with stock` says nothing of the carrot in that stock, so it would be
served to someone who excludes carrot. Write `made with carrot, stock`.

**When a product's contents change, give it a new name.** Keep the old name's line for as long as a
leftover was made with it. If you only rewrote `ingredient butter contains milk` as `plain butter`,
yesterday's soup would no longer count as having milk in it.

## Extras

    extras soup, banana

This names the foods that may go out as extras, so that they aren't thrown away tomorrow. There can
be one such line, and it needs `today`. Each food needs a `plain`, `ingredient` or `recipe` line, and
can't be measured by weight or volume.

- **What's spare** is whatever remains of those foods once the meals are settled, if today is its
  use-by date. It may be in the pantry or in today's batches.
- **An extra is one whole portion,** from a single batch or line of the picking list.
- **Diners who have an order take turns.** Those whose orders get no food at all go first, and then
  the rest, each group by their first orders.
- **Each gets the first spare portion that suits them,** and no more. Exclusions and unrecorded
  foods apply just as they do to a meal. Foods are offered in the line's order. Within a food, the
  pantry's comes first, as read, and then today's batches by number.
- **An extra never needs a warning.** It doesn't suit a diner if it has any of the contents of an
  ingredient that they exclude, at any depth, even if their meal has the same.
- **An extra is a gift.** It covers no order, and nothing is cooked for it.

They're listed in turn under EXTRAS. The picking list, the leftovers and tomorrow's pantry count them
as taken.

## Tomorrow's pantry

    tmp/anotherway --carry after-mon.txt kitchen.txt mon.txt
    tmp/anotherway --carry after-tue.txt kitchen.txt after-mon.txt tue.txt

`--carry` needs `today`. It prints the plan as usual, and then writes all that remains and isn't yet
out of date, including what's left of today's batches. Give that file to the next day's run, with
only the new donations in that day's own pantry. It's written even if meals are missed, but never
after a mistake, and replaces any old file whole or not at all. It can't be one of the input files.

An existing file is replaced only if it's a pantry: it has a `pantry` line, and every other line is
indented, blank or a comment. Any other file, even an empty or unreadable one, is a mistake, and is
left as it was. **A pantry that you wrote by hand can still be replaced,** so take care not to name
the day's donations there.

## Check before cooking
After `ingredient nuts contains peanut, walnut`, a diner who excludes nuts can still be served
peanuts, since your files can't say whether "nuts" is a group or a product. The plan's first section
is then:

    CHECK BEFORE COOKING
      Ada excludes nuts, and is served some of its contents: peanut

There's a line for each diner and excluded ingredient. It names each food that's both inside that
ingredient and in one of the diner's meals, at any depth. It may be harmless, as when someone who
excludes butter is served salt. If it isn't, add those foods to the diner's exclusions and run it
again. A warning changes neither the meals nor the exit code.

## When the search gives up
When a day runs short, there can be too many combinations to try, and a meal may be missed that
could have been covered. That's rare on a day of a few orders, and likelier on a large one. Those
meals are marked "not every way was tried", and `--effort 10` searches ten times as hard, which
doesn't always find a way. Of 1,000 large, tight test days that could be covered in full, 5 had
such a miss. They lost 50 meals in all, and the worst lost 23 of its 60. On test days with too
little food, 150 orders took a second or two, 500 took up to 10 seconds and 2,000 about a minute.

No order is missed while one of its choices suits the diner, is spare and needs no cooking, even if
the search gave up on an earlier choice. So an order that allows `nothing` is always covered.

With up to ten orders, preferences go strictly by priority. If the search gives up before it's sure
of that, the plan's second line is "A more preferred plan may have been missed.", and a higher
`--effort` may settle it. Larger days are a best effort, and never have that line.

## What you can rely on
The proofs and checks of a plan begin once your files have been read, and end before it's turned into
text. They cover every plan that's printed, but don't show that a run always ends with one. They take
your records on trust, so they know nothing of a food that's missing from a `contains` or `made with`
list.

**Proved**
- Stock never goes negative. A plan uses no more of a leftover, or of an ingredient of any one date,
  than the pantry has, and no more of a batch than it makes. What's left and what's used add up to
  what there was.
- Whatever is left is either thrown away or carried, just once, and it's thrown away only if it's
  past its date. Writing that down, and reading it back, is only tested.
- A batch's date is the earliest of its own and those of all that went into it. Finding the dates to
  start from is only tested: each pantry line's `use by`, and today plus `keeps`.
- A carried batch's `made with` list leaves nothing out. Everything that went into the batch, at any
  depth, is in that list or among the contents of something that is.
- Each of today's batches is one whole batch of a recipe.
- When the search abandons an alternative, it returns exactly what that had reserved, and removes
  the batches that it had started. The next alternative starts from the stock as it was when that
  choice came up. If a substitute is swapped for spare food at the end, or a needless batch is
  dropped, its return is only tested.
- If a diner's meal has any of the contents of an ingredient that they exclude, at any depth, those
  foods are found. That CHECK BEFORE COOKING then lists them, and no others, is only tested.
- No extra has any of the contents of an ingredient that its diner excludes, at any depth.
- Handing out extras cooks nothing, and leaves every batch and meal with just what it had. Each extra
  is one whole portion of a food in the `extras` line, and nobody gets two. Its date, found as above,
  is today. Who gets which, and that any go out at all, is only tested.
- The picking list has everything that's taken from the pantry, with the right amounts taken and
  left. It has one line for each leftover, and one for each date of an ingredient.
- The cooking order has each batch once, after every batch that goes into it. That relies on the
  checks below.
- No file is written until it has been looked at, and judged to be one that `--carry` may replace.
  Telling a pantry from another file is only tested.

**Checked on every run**

The checks are separate from the search, and are proved never to pass a plan that breaks one of
these rules. If one failed, the program would stop without printing a plan.
- No meal or extra contains anything that its diner excludes, or anything unrecorded, at any depth of
  batches, leftovers or contents. A recipe with no lines counts as unrecorded.
- No meal, batch or extra takes anything from the pantry that's past its date.
- Each order is either covered or listed as not covered, and just once. One that allows `nothing` is
  covered.
- A covered meal gets exactly one of its order's alternatives, and a batch gets exactly one for each
  line of its recipe. No batch is empty, and a meal is empty only if its order allows `nothing`.
- Nothing is held for a meal that isn't covered, and some of every batch goes into a meal or another
  batch.
- A food that has a recipe only comes from the pantry as a leftover that says what it was made with.
- Only a diner who has an order gets an extra.

**Only tested**

The random days have weights, volumes, optional lines and diners with several orders. Some have
dates, leftovers and extras too.
- Reading your files, and the reasons that are given for a missed meal.
- That the search's plans pass the checks.
- That earlier orders come first, and that a meal is covered whenever it can be, or else is marked
  "not every way was tried". A plan that covered nothing would meet every proof and check. Small
  random days are compared with a model that tries everything, and again with the search cut short.
  Large ones that are known to be coverable must have no unmarked miss.
- That no order is missed while one of its choices is suitable, spare and needs no cooking. That's
  checked from the printed plans of random days, also with the search cut short.
- That preferences are followed. Random days of up to ten orders must match a second model, or say
  that a more preferred plan may have been missed, at the usual effort and with the search cut short.
  That model stops after a few seconds, which leaves about one day in 100,000 unjudged. Where a
  helping can't have all that it wants of a batch, the model accepts the plan's smaller share.
- That no suitable leftover is passed over for a later batch. That's checked from the printed plans
  of random days, small and large, at the usual effort and with the search cut short.
- That a substitute which is swapped for spare food returns exactly what it had reserved, to the
  pantry or the batch that it came from. Each alternative of a random day is taken back in turn, and
  the stock is compared with a model's.
- That nobody gets a substitute while the food for what they preferred is spare. A model tries to
  make it from what remains on small and large random days. That search has a limit too, so it may
  give up on a meal that needs many batches.
- That the printed text matches the plan that was checked. A test follows the printed plans of
  random days as a cook would, by their batch numbers, amounts and substitutions, and compares what
  it used with the picking list and the leftovers. It also works out who should be listed under
  CHECK BEFORE COOKING, NOT COVERED and GIVEN NOTHING.
- That the earliest dates are used first, and that food stays safe and accounted for from day to
  day. That cook also follows random weeks, in which the recipes and exclusions change, and each
  morning begins with the file from the night before. Every file must match her own stocktake.
- That the right diners get the right extras. That cook works them out for herself, on random days
  and weeks. Those days are also planned without their `extras` line, and must have the same
  batches, meals, warnings, missed orders and empty plates.
- That tomorrow's pantry is written whole or not at all, on a simulated disk that fails or loses
  power, and never after a mistake, over an input or over a file that isn't a pantry.
