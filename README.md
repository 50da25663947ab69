# anotherway

This command plans a day's cooking for a charity that feeds housebound seniors from donated food.
The cook writes down the recipes, with substitutes in order of preference, and the foods that each
diner excludes. Each day she adds the pantry and the orders. The program then says what to cook,
what to take from the shelves, who gets which batch, and which meals it couldn't cover. If one
choice leaves someone short, it backs up and finds another way.

## Plan a day
Build the program once, from the top of this project:

    stet build -o tmp/anotherway

What seldom changes goes in one file. This is `examples/soup/kitchen.txt`:

    plain milk, leek, oil, apple
    ingredient butter contains milk

    recipe soup makes 4 portions, keeps 2 days
      400 g leek
      50 g butter or 3 tbsp oil

    diner Ada excludes nothing
    diner Bo excludes milk

The day goes in another, with its most important orders first. This is `examples/soup/monday.txt`:

    today 2027-01-11
    pantry
      500 g leek, use by 2027-01-20
      250 g butter
      1 l oil
    orders
      Ada: soup
      Bo: soup or apple

Give the program both files:

    tmp/anotherway examples/soup/kitchen.txt examples/soup/monday.txt

There are leeks for only one batch, so the plan makes it with oil, and Bo can share it:

    Covered 2 of 2 meals.

    BATCHES, in cooking order
      Batch 1: soup, makes 4
        400 g  leek (use by 2027-01-20)
        45 ml  oil
        * oil instead of butter

    MEALS, each only from the batch that's named
      Ada  1 soup (batch 1)
      Bo   1 soup (batch 1)

    PICKING LIST
      400 g  leek (use by 2027-01-20)  leaves 100 g
      45 ml  oil                       leaves 955 ml

    LEFTOVERS
      2  soup (batch 1), use by 2027-01-13

The exit code is 0 if every meal is covered, and 1 if some aren't. It's 2 for a mistake in the
input, and 3 if the plan couldn't be printed or tomorrow's pantry couldn't be written.

For a fuller day, with recipes inside recipes and a missed meal, run this, which prints
[examples/friday.plan](examples/friday.plan):

    tmp/anotherway examples/kitchen.txt examples/friday.txt

## Carry the pantry to the next day
With `--carry`, the program prints the same plan, and then writes down all that remains and is in
date. The day needs a `today` line.

    tmp/anotherway --carry tmp/after-monday.txt examples/soup/kitchen.txt examples/soup/monday.txt

That writes `tmp/after-monday.txt`:

    pantry
      250 g butter
      100 g leek, use by 2027-01-20
      955 ml oil
      2 soup, batch 1 of 2027-01-11, use by 2027-01-13, made with leek, oil

The next day's own pantry then has only the new donations. This is `examples/soup/tuesday.txt`:

    today 2027-01-12
    pantry
      3 apple
    orders
      Ada: soup + apple
      Bo: soup

Give the program last night's file too, and a new name for tonight's:

    tmp/anotherway --carry tmp/after-tuesday.txt examples/soup/kitchen.txt \
      tmp/after-monday.txt examples/soup/tuesday.txt

Monday's soup is served, and nothing has to be cooked:

    Covered 2 of 2 meals.

    MEALS, each only from the batch that's named
      Ada  1 soup (batch 1 of 2027-01-11) + 1 apple
      Bo   1 soup (batch 1 of 2027-01-11)

    PICKING LIST
      1  apple                         leaves 2
      2  soup (batch 1 of 2027-01-11)  leaves 0

The file that `--carry` names is the only one that the program changes. It can't be one of the input
files, and if it already exists it has to be a pantry, so even an empty or unreadable file is
refused. **A pantry that you wrote by hand can still be replaced,** so take care not to name the
day's donations there.

## Write your own files
You can split the records, the pantry and the orders among files however you like. A comment has a
line of its own, which begins with `#`. [NOTES.md](NOTES.md) has the fine points.

- **Every food needs a record.** A `plain` food contains only itself, and an `ingredient` lists what
  it contains. A food with no `plain`, `ingredient` or `recipe` line is served to nobody, and nor is
  anything that has it inside.
- **A recipe can call for another.** Batches are whole, and what's left of one goes to any dish or
  diner that it suits before another is cooked.
- **Alternatives are separated by `or`,** which may start a new line. A `+` joins foods that are
  needed together, and `or nothing` makes a recipe's line or an order optional.
- **Amounts are in `g`, `kg`, `ml`, `l`, `tsp` (5 ml) or `tbsp` (15 ml).** A number alone, or with
  `portions`, is a count, and a bare name means one.
- **Orders go by priority.** An earlier meal may be changed to cover a later one, but it's never
  dropped. An order that allows `nothing` counts as covered even if that's what it gets.
- **Food may be used on its `use by` date,** and the earliest dates are used first. After that it's
  listed under OUT OF DATE, to be thrown away. Any date needs a `today` line.
- **A batch lasts as long as its recipe `keeps`,** which is just today if it doesn't say. It never
  outlasts anything that went into it.
- **Spare food can go out as extras.** With `today` and a line such as `extras soup, banana`, what
  remains of those foods on their last day goes to diners who have an order, one portion each at
  most. An extra covers no order, and nothing is cooked for it.

## Keep the diners safe
The program knows only what your records say.

- **Excluding a food doesn't exclude what it's made of.** After `ingredient nuts contains peanut`, a
  diner who excludes nuts can still be served peanuts in a meal. The plan then begins with CHECK
  BEFORE COOKING, which names the diner and the foods. That may be harmless, as when someone who
  excludes butter is served salt. If it isn't, add those foods to the diner's exclusions, and run it
  again. To exclude a whole group, write `plain dairy` and `ingredient milk contains dairy`.
- **Excluding a recipe excludes only that preparation.** Someone who excludes the recipe `pesto` can
  be served its ingredients, or `jar pesto`, with no warning. Exclude those by their own names.
- **If you write a leftover by hand, list everything that went into it.** A leftover holds just its
  own name and its `made with` foods, with their contents as they're recorded today, whatever its
  recipe says. `made with stock` says nothing of the carrot in that stock, so write
  `made with carrot, stock`.
- **When a product's contents change, give it a new name.** Keep the old name's line for as long as
  a leftover has it. If you only rewrote butter's line as `plain butter`, a soup that was made with
  the old butter would no longer count as having milk in it.

## Limits
- **A `made with` list is believed,** even if the recipe couldn't have been made from it.
- **A leftover's date isn't compared with `keeps`,** so a mistyped year can get old food served.
- **An old pantry file isn't noticed.** If you give it Monday's file on Wednesday, it counts food
  that was eaten on Tuesday.
- **The sequence of the files can change the cooking order,** and so which batch gets an
  ingredient's earliest date.
- **A number at the start of a name is read as an amount.** `3 bean soup` means three `bean soup`,
  even if it's a name too. Write `1 3 bean soup` to order that dish.
- **An earlier order takes the first leftover that suits it,** even if a later optional order then
  gets nothing.
- **The search can give up** when food is short and there are too many combinations to try. That's
  rare on a small day. A meal that might have been covered is then marked "not every way was tried".
  `--effort 10` searches ten times as hard, but doesn't always find a way. Of 1,000 large, tight
  test days that could be covered in full, 5 had such a miss, and the worst lost 23 of its 60 meals.
- **When the search gives up, a recipe that nobody orders can change the plan.**
- **Preferences go strictly by priority only with up to ten orders.** If the search gives up before
  it's sure of that, the plan says "A more preferred plan may have been missed." Larger days are a
  best effort, and never say so.
- **A large day with too little food is slow.** In tests, 150 orders took a second or two, 500 took
  up to 10 seconds, and 2,000 took about a minute.

## What is proved, and what is only tested
The proofs and checks begin once your files have been read, and end before the plan is turned into
text. They cover every plan that's printed, but don't show that a run always ends with one.

**These rules are proved.**
- Stock never goes negative. A plan uses no more than the pantry has, of any date, or than a batch
  makes. Each of today's batches is one whole batch of a recipe.
- When the search abandons an alternative, it returns exactly what that had reserved. Returning a
  substitute or a needless batch at the end is only tested.
- The picking list has everything that's taken from the pantry, with the right amounts. Whatever is
  left is either carried or thrown away, and it's thrown away only if it's past its date. Writing
  that down, and reading it back, is only tested.
- The cooking order has each batch once, after every batch that goes into it.
- A batch's date is the earliest of its own and those of all that went into it. Finding the dates to
  start from is only tested.
- Everything that went into a carried batch is in its `made with` list, or among the contents of
  something that is.
- If a meal has any of the contents of an ingredient that its diner excludes, those foods are found.
  That CHECK BEFORE COOKING then lists them, and no others, is only tested.
- An extra has none of those contents. It's one whole portion of a food in the `extras` line whose
  date is today, and nobody gets two. Extras change no batch or meal.
- No file is written until it has been judged to be one that `--carry` may replace. Telling a pantry
  from another file is only tested.

**These rules are checked on every run.** The checks are separate from the search, and are proved
never to pass a plan that breaks one. If one failed, the program would stop without a plan.
- No meal or extra contains anything that its diner excludes, or anything unrecorded, at any depth.
- No meal, batch or extra takes anything from the pantry that's past its date.
- Each order is either covered or listed as not covered, and one that allows `nothing` is covered.
- A covered meal gets exactly one of its alternatives, and a batch gets one for each line of its
  recipe. No batch is empty or cooked for nobody, and nothing is held for a missed meal.
- A dish comes from the pantry only as a leftover that says what it was made with.
- Only a diner who has an order gets an extra.

**The rest is only tested.** A plan that served no food could meet every proof and check.
- Reading your files, and the reasons that are given for a missed meal, are tested by examples.
- Small random days are compared with two slow models, also with the search cut short. They test
  that a meal is covered whenever it can be and that preferences go by priority, unless the plan
  says otherwise. The model of preferences leaves about one day in 100,000 unjudged, and accepts the
  plan's own share of a batch that a helping can't have in full. Large days that are known to be
  coverable must have no unmarked miss.
- A simulated cook follows the printed plans of random days and weeks. She tests that the text
  matches the plan, that the earliest dates go first, that no leftover is passed over, and that the
  right diners get the right extras. Each night's file must match her own stocktake. What remains
  must not be enough for a preferred choice, or for a missed meal that needs no cooking.
- A simulated disk fails and loses power, to test that tomorrow's pantry is written whole or not at
  all. Other tests see that it's never written after a mistake, or over an input.

## Work on the program
A run goes from `src/main.stet` through `syntax` and `resolve`, which read the files, to `plan`,
which lists the planner's stages, and then to `report`. A module's tests are in the `.tests` file of
the same name, and each other `.tests` file says at its top what it's for. A change has to pass
`stet prove --thorough` and `stet test --thorough --scripts`.
