# Notes

## Open questions for the owner
There are none.

## Rules that must always hold
1. No meal or extra contains anything that its diner excludes, however deeply it's nested, whoever
   the batch was first cooked for, and however many days it has been carried over.
2. Nobody is served an unrecorded food, or anything that has one inside it, even if they exclude
   nothing. A recipe with no lines is unrecorded, in a leftover too.
3. If a meal has any of the contents of an ingredient that its diner excludes, the plan says so at
   the top. An extra never has any.
4. No meal or extra has anything in it that's past its date, however many days and batches it has
   passed through.
5. Stock never goes negative: the plan takes no more than the pantry has, or than a batch makes.
6. Abandoning an alternative returns exactly what it had reserved.
7. Batches are whole, and a meal is covered in full or is listed under NOT COVERED, just once.
8. The orders are a priority list. An earlier meal may be changed to make room for a later one, but
   is never dropped, even if that would feed two. An order that allows `nothing` is always covered,
   so an early `soup or nothing` loses its soup to a later order that has to have it. If it gets no
   food, even by its first choice, it's listed under MEALS and once, by priority, under GIVEN
   NOTHING.
9. No order is missed because of a choice that could have been made another way, unless the plan
   says that the search gave up on it. Even then, none is missed while one of its choices suits the
   diner, is spare and needs no cooking.
10. With up to ten orders, covered or not, no later order's preference beats an earlier one's,
    unless the plan says that it may have. It says so if the search gave up on the preferences, or
    on an order that comes before a covered one. That doesn't change the exit code. A larger day is
    a best effort, and never says so.
11. On a day of any size and at any effort, no meal or batch draws on a dish while some of that dish
    remains that's offered earlier and suits everyone who would eat it, even if a new batch could
    have a more preferred ingredient. The pantry's leftovers are offered first, by use-by date and
    then as read, and then today's batches, oldest first. That counts as one of an order's
    preferences. A helping that must leave some of a leftover gets only what later orders don't
    take.
12. Extras never change a batch, a meal, which orders are covered or given nothing, or the exit
    code. Nothing that would keep until tomorrow goes out as one, and nobody gets two.
13. Nothing is lost or invented overnight. All food is used, thrown away or carried, and the file
    reads back as exactly what remained.
14. Tomorrow's pantry is written whole or not at all, never after a mistake, and never over an input
    or a file that isn't a pantry.

## Other rules

### Reading the files
- Names ignore case and extra spaces, but not plurals. Keywords are in lower case. A name can't have
  `,`, `+`, `:`, `#`, or the word `or`, `nothing`, `contains`, `makes` or `excludes` in it.
- Amounts are above 0, with up to three decimal places. Each food is measured one way throughout: by
  count, by weight or by volume.
- Pantry lines for the same ingredient add up if their dates match. A file that's given twice, by
  any name, is refused, but a copy of it counts again, unless it has a leftover.
- The pantry can only hold something that has a recipe as a leftover. Anything else that's
  ready-made has to be recorded as an ingredient, under its own name.
- A leftover's line needs a recipe and all three clauses, in order. It was cooked before today, and
  may be larger than its recipe now makes. No two share a batch number and a day, even if they're of
  different recipes or are out of date.
- The first mistake stops the run, with its file and line. Mistakes include defining a food or a
  diner twice, a second `today` or `extras` line, a food that's inside itself, an order with no
  `diner` line, an exclusion or an extra that no line defines, and an ingredient that lists a recipe
  among its contents.

### Choosing the meals
- One line of a batch takes one alternative in full, and is never half butter and half oil.
  Different batches may take different alternatives, and a helping may come from several batches.
- A batch is never cooked from nothing, or for nobody. If all of a recipe's lines are optional, any
  one of them will do, and with none the dish is short. So if a garnish is such a recipe, the dish
  that calls it needs its own `or nothing`.
- Covering a meal matters more than any preference. After that, all of an earlier order's
  preferences, down to its garnish, come before a later order's.
- Nobody gets a substitute, or `nothing`, if the food that remains at the end could make what they
  preferred. That food, like what then remains of a leftover, goes to meals by priority before it
  goes to batches.
- If the search gives up on an order, it takes a choice that needs no cooking in its own turn, ahead
  of later orders. What's left of today's batches needs none. That's giving up on a preference.
- The 1,000 large test days may lose no more than 120 meals in all to a search that gives up.

### Dates
- An ingredient's dates never decide which alternative is taken. Once the meals are settled, they're
  dealt out to the batches in cooking order and then to the meals by priority, with undated stock
  last.
- A batch that would keep beyond 9999-12-31, the last date that can be written, has that date.

### Extras
- An extra is one whole portion from a single batch or line of the picking list, so its food has to
  be counted. The picking list, the leftovers and tomorrow's pantry count it as taken.
- Diners whose orders get no food at all go first, and then the rest, each group by their first
  orders. Each takes the first spare portion that suits them, even if it's the only one that a later
  diner could have had.
- Foods are offered in the order of the `extras` line, where one that's named twice keeps its first
  place. Within a food, the pantry's comes first, as read, and then today's batches by number. A
  recipe with no lines may be named, but goes to nobody.

### The printed plan
- A missed meal's reasons are the obstacles that the search met first. Removing those may reveal
  others.
- A substitution or a missed meal is given by its names, with amounts only if another of its
  alternatives has the same names.
- An unrecorded food is listed under NO RECORDED CONTENTS even if it's only in what's thrown away.
- CHECK BEFORE COOKING has a line for each diner and excluded ingredient. It names each food that's
  both inside that ingredient and in one of the diner's meals, at any depth. It changes neither the
  meals nor the exit code.

### Tomorrow's pantry
- It's written after the plan, even if meals are missed, but not if the plan can't be printed. It
  has all that's in date today, even what will be thrown away tomorrow.
- A file is a pantry if it has one or more `pantry` lines, and every other line is indented, blank
  or a comment, mistakes and all. If it stops being one during the run, it's left alone, and the
  exit code is 3.
- `--carry /dev/stdout` and `/dev/stderr` count as devices even if they're redirected to a file,
  which is added to.
- A counted food whose name begins with a unit is written with `portions`, as in
  `2 portions L eggs`, so that it isn't read back as litres.
