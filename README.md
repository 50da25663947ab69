# anotherway

Plans a day's cooking from whatever is in the pantry. You write recipes that call other recipes,
with substitutes in order of preference. It works through the orders, keeps each diner's exclusions
out of their meal, and backs up when a choice leaves someone short. It prints the meals that it
couldn't cover and why, the batches in cooking order, who is served from which batch, a picking
list and the leftovers.

    stet build -o tmp/anotherway
    tmp/anotherway examples/kitchen.txt examples/friday.txt

That prints [examples/friday.plan](examples/friday.plan). The exit code is 0 if every meal is
covered, 1 if some aren't, 2 for a mistake in the input, and 3 if the plan couldn't be printed. No
file is changed.

## The language
These can be split among files however you like, and only the sequence of the orders matters.

    # A comment has a line of its own.
    plain milk, salt, leek, oil, carrot, onion, parsley, apple
    ingredient butter contains milk, salt

    recipe stock makes 2 l
      2 stock cube or 300 g carrot + 1 onion

    recipe leek soup makes 4 portions
      1 l stock
      400 g leek
      50 g butter
        or 3 tbsp oil
      10 g parsley or nothing

    diner Ada excludes nothing
    diner Mr Bo excludes milk

    pantry
      500 g leek
      250 g butter
      1 l oil
      6 stock cube
      1 kg carrot
      3 onion

    orders
      Ada: leek soup
      Mr Bo: 2 portions leek soup or apple

There are leeks for only one batch, so it's made with oil, and Mr Bo can share it. The stock cubes
stay on the shelf, because nothing says what's in them.

- **Contents.** A `plain` ingredient contains only itself. Anything without a `plain`, `ingredient`
  or `recipe` line is served to nobody. Nor is a recipe with no lines, or anything that contains
  one of these.
- **Exclusions** name recorded ingredients or recipes. Only your records count, so to exclude a
  group, write `plain dairy` and `ingredient milk contains dairy`.
- **Alternatives** are separated by `or`, which may start a new line. `+` joins things that are
  needed together, and `or nothing` makes a line optional.
- **Amounts** are above 0, with up to three decimal places, in `g`, `kg`, `ml`, `l`, `tsp` (5 ml) or
  `tbsp` (15 ml). A number alone, or with `portions`, is a count, and a bare name means one.
- **Batches** are whole. What's left of one goes to any other dish or diner that it suits.
- **Orders** are in priority order. An earlier meal may be changed to cover a later one, but it's
  never dropped.

When a large day runs short, there can be too many combinations to try. Those meals are marked "not
every way was tried", and `--effort 10` searches ten times as hard. On test days with too little
food, 150 orders took under a second, 500 took 3 seconds and 2,000 took half a minute.

## What you can rely on
**Proved**
- Stock never goes negative, in the pantry or in a batch. What's left and what's reserved always
  add up to what there was.
- Going back to an earlier point returns exactly what was reserved since, and removes the batches
  started since. That the search goes back to the right point is only tested.

**Checked on every run**
- No meal contains anything that its diner excludes, or anything unrecorded, at any depth of
  batches or contents. The check is separate from the search, and is proved never to pass a plan that
  breaks this rule. If it failed, the program would stop without printing a plan.

**Only tested**
- Reading your files, and printing the plan.
- That batches and meals are complete, and that preferences are followed.
- That a meal is covered whenever it can be. Small random days are compared with a model that
  tries everything. On large days it's a best effort, marked as above.
