# Notes

## Open questions for the owner
- **Should a later diner's choice come before a large helping's share of a leftover?** Ada orders
  three soup, and has to leave one of yesterday's three for Bo. If Cy then orders one, he has the
  second, and Ada the third. For now she gets only what the later orders don't take.

## Settled by the owner
- **An ingredient with no recorded contents goes to nobody,** even a diner who excludes nothing.
- **The orders are a priority list.** An earlier meal may be changed to make room for a later one,
  but is never dropped, even if that would feed two.
- **The pantry can only hold something that has a recipe as a leftover,** which says what it was
  made with. Anything else that's ready-made has to be recorded as an ingredient, under its own name.
- **A recipe whose lines are all optional can't be made with none of them.** So if a garnish is such
  a recipe, the dish that calls it needs its own `or nothing`. Any one line will do, so a soup whose
  lines are all optional may be just its salt.
- **Excluding a food doesn't exclude what it's made of, or a ready-made version.** If an excluded
  ingredient's contents are served, the plan warns of it. An excluded recipe gives no warning.
- **A diner who gets `nothing` is covered,** if their order allows it. So an early `soup or nothing`
  loses its soup to a later order that has to have it. It's listed under GIVEN NOTHING, and the exit
  code is 0.
- **It's enough to mark a meal that the search gave up on.** No exact solver is asked for, but the
  1,000 large test days may lose no more than 120 meals in all.
- **The plan says when a more preferred one may have been missed, with up to ten orders.** Larger
  days are a best effort, and never say so.
- **Leftovers come before a more preferred batch,** to waste less.
- **A recipe with no lines is unrecorded in a leftover too.** If it's the leftover's own recipe, or
  one that it was made with, the leftover goes to nobody, and is carried until its date.
- **A leftover's ingredients follow today's records.** Tomorrow's pantry doesn't spell out their
  contents, so rule 11 relies on a product getting a new name when its contents change.

## Rules that must always hold
1. No meal or extra contains anything that its diner excludes, however deeply it's nested, and
   whoever the batch was first cooked for.
2. Nobody is served an ingredient with no recorded contents, or anything that has one inside it. A
   recipe with no lines has no recorded contents.
3. Stock never goes negative: the plan takes no more than the pantry has, or than a batch makes.
4. Abandoning an alternative returns exactly what it had reserved.
5. Batches are whole, and a meal is covered in full or is listed as not covered.
6. Nobody goes without because of a choice that could have been made another way. If the search
   stops before it knows, the plan says so.
7. With up to ten orders, no later order's preference beats an earlier one's, unless the plan says
   that it may have.
8. Every order that gets no food is listed under NOT COVERED or GIVEN NOTHING, just once.
9. If a diner is served any of the contents of an ingredient that they exclude, the plan says
   so at the top. That's only ever in a meal: extras never add anything to CHECK BEFORE COOKING.
10. No meal or extra has anything in it that's past its date, however many days and batches it has
    passed through.
11. Food that's carried over never reaches a diner who excludes anything that went into it.
12. Nothing is lost or invented overnight. All food is used, thrown away or carried, and the file
    reads back as exactly what remained.
13. Tomorrow's pantry is written whole or not at all, never after a mistake, and never over an input
    or a file that isn't a pantry.
14. Extras never change a batch, a meal, which orders are covered or given nothing, or the exit code.
15. Nothing that would keep until tomorrow goes out as an extra, and nobody gets two.
16. On a day of any size and at any effort, no meal or batch draws on a dish while some of that dish
    remains that's offered earlier and suits everyone who would eat it.
17. No order is missed while one of its choices suits the diner, is spare and needs no cooking. So no
    order that allows `nothing` is NOT COVERED.

## Other rules
- Names ignore case and extra spaces, but not plurals. Keywords are in lower case.
- A name can't have `,`, `+`, `:`, `#`, or the word `or`, `nothing`, `contains`, `makes` or
  `excludes` in it.
- Pantry lines for the same ingredient add up if their dates match. A file that's given twice, by any
  name, is refused, but a copy of it counts again, unless it has a leftover.
- Each food is measured one way throughout: by count, by weight or by volume.
- One line of a batch takes one alternative in full, and is never half butter and half oil.
  Different batches may take different alternatives, and a helping may come from several batches.
- A batch is never cooked from nothing. If all of a recipe's lines are optional, at least one has to
  be met, or else the dish is reported as short.
- Covering a meal matters more than any preference. After that, all of an earlier order's
  preferences, down to its garnish, come before a later order's. With more than ten orders, covered
  or not, that's a best effort, and a later order may get first pick without a word.
- With up to ten orders, the second line is `A more preferred plan may have been missed.` if the
  search gave up on the preferences, or gave up on an order that comes before a covered one. It
  doesn't change the exit code.
- If the search gives up on an order, it takes a choice that needs no cooking in its own turn, ahead
  of later orders. What's left of today's batches needs none. That's giving up on a preference.
- Nobody gets a substitute, or `nothing`, if the food that remains at the end could make what they
  preferred. When there's a choice, that food goes to meals before it goes to a batch's lines.
- Suitable leftovers are used before another batch is started, even if a new one could have a more
  preferred ingredient. Those in the pantry come first, by use-by date and then as read, and then
  today's, oldest first. That counts as one of the order's preferences.
- What remains of a leftover once the meals are settled goes to meals by priority, and then to
  batches.
- An order that ends in `or nothing` is optional, and counts as covered even if it gets nothing. It's
  then under MEALS and, by priority, under GIVEN NOTHING, even if `nothing` was its first choice.
- A missed meal's reasons are the obstacles that the search met first. Removing those may reveal
  others.
- A substitution or a missed meal is given by its names, with amounts only if another of its
  alternatives has the same names.
- The first mistake stops the run, with its file and line. Mistakes include defining a food or a
  diner twice, a food that's inside itself, an order with no `diner` line, an exclusion of something
  that no line defines, and an ingredient that lists a recipe among its contents.
- Excluding a recipe excludes that preparation, but not its ingredients or a ready-made version.
- An ingredient's dates never decide which alternative is taken. They're dealt out once the meals are
  settled.
- A batch number and a day name one batch, so two leftovers can't share them, even if they're of
  different recipes or are out of date.
- A leftover may be larger than its recipe now makes, and its date isn't compared with `keeps`.
- A batch that would keep beyond 9999-12-31, the last date that can be written, has that date.
- An unrecorded food is listed under NO RECORDED CONTENTS even if it's only in what's thrown away.
- The plan is printed before tomorrow's pantry is written. If it can't be printed, nothing is written.
- `--carry` counts a file as a pantry even if it has several `pantry` lines, or mistakes under them.
  If the file stops being a pantry during the run, it's left alone, and the exit code is 3.
- `--carry /dev/stdout` and `/dev/stderr` count as devices even if they're redirected to a file, which
  is added to.
- In tomorrow's pantry, a counted food whose name begins with a unit is written with `portions`, as
  in `2 portions L eggs`, so that it isn't read back as litres.
- A diner takes the first spare portion that suits them, even if it's the only one that a later diner
  could have had.
- A food that's named twice in `extras` keeps its first place. A recipe with no lines may be named
  there, but goes to nobody.
