import server/scenarios { CommandResult }
import ./cook
import ./helpers { book_of, missed_orders, plan_of, sources }
import ./main { expect_run }
import ./worlds { World }

test "each uncovered meal comes with its reasons" {
  day = book_of("""
    plain fish, rice, leek, oil
    ingredient anchovy contains fish
    ingredient sauce contains anchovy
    ingredient cube contains flavouring
    recipe drop makes 1
      1 oil
    recipe soup makes 4
    recipe stew makes 1
      1 sauce or 1 cube or 1 leek
    diner Ada excludes fish
    pantry
      1000000 oil
    orders
      Ada: stew or rice
      Ada: soup
      Ada: 1000000 drop
    """)
  expect write(plan.make(day)) == """
    Covered 0 of 3 meals.

    NOT COVERED
      Ada: stew or rice
        excluded: fish, in anchovy, in sauce
        no recorded contents: flavouring, in cube
        not enough: leek, rice
      Ada: soup
        no recorded contents: soup
      Ada: drop
        not every way was tried: a higher --effort may find one

    NO RECORDED CONTENTS, so used in no meal
      flavouring
      soup

    """
}

// Following the printed plan makes the very meals and batches that were checked.
pub fn expect_followed(world: World) {
  made = plan_of(world)
  (day, stock) = (made.day, made.draft.stock)
  done = cook.follow(world, write(made), missed: missed_orders(made))
  expect done.meals == made.draft.served.sorted().map(order => sources(day, stock, :meal(order)))

  var planned = List<(Text, Int)>()
  for batch in day.first_batch()..stock.lots.size {
    name = day.foods[stock.lots[batch].food].name
    planned.push(("{name}({sources(day, stock, :batch(batch))})", stock.left[batch]))
  }

  cooked = done.batches.map(batch => (batch.origin, batch.left * world.scoops[batch.food].size))
  expect cooked.sorted() == planned.sorted()
}

test "a cook can follow the printed plan of a varied day" (seed: u64) {
  set_time_limit(120s)
  expect_followed(World.varied(seed))
}

test "a cook can follow the printed plan of a day with dates and leftovers" (seed: u64) {
  set_time_limit(120s)
  expect_followed(World.dated(seed))
}

test "a missed meal has the reasons of each alternative, deep in its recipes" with scenarios {
  day = """
    plain milk, flour, oil, apple
    ingredient butter contains milk
    ingredient shortbread contains butter, flour
    ingredient biscuit contains glaze
    recipe base makes 2
      shortbread or biscuit or 3 flour + oil
    recipe tart makes 4
      base
      apple
    diner Ada excludes milk
    pantry
      1 shortbread
      1 biscuit
      2 flour
      1 oil
      1 apple
    orders
      Ada: tart
    """
  stdout = """
    Covered 0 of 1 meal.

    NOT COVERED
      Ada: tart
        excluded: milk, in butter, in shortbread
        no recorded contents: glaze, in biscuit
        not enough: flour

    NO RECORDED CONTENTS, so used in no meal
      glaze

    """
  expect_run(day, CommandResult { exit_code: 1, stdout })
}

test "an empty plate is listed, and still counts as covered" with scenarios {
  day = """
    plain leek
    recipe soup makes 1
      1 leek
    diner Ada excludes nothing
    diner Bo excludes nothing
    pantry
      1 leek
    orders
      Ada: soup or nothing
      Bo: soup
    """
  stdout = """
    Covered 2 of 2 meals.

    GIVEN NOTHING, as the order allows
      Ada: soup or nothing

    BATCHES, in cooking order
      Batch 1: soup, makes 1
        1  leek

    MEALS, each only from the batch that's named
      Ada  nothing
           * nothing instead of soup
      Bo   1 soup (batch 1)

    PICKING LIST
      1  leek  leaves 0

    """
  expect_run(day, CommandResult { stdout })
}

test "warnings come first, then missed meals, then empty plates" with scenarios {
  day = """
    plain peanut, apple, pear
    ingredient nuts contains peanut
    diner Ada excludes nuts
    diner Bo excludes nuts
    diner Cy excludes nothing
    pantry
      50 g peanut
    orders
      Cy: 2 apple or apple or nothing
      Ada: 50 g peanut
      Bo: 50 g peanut
      Ada: pear or nothing
    """
  stdout = """
    Covered 3 of 4 meals.

    CHECK BEFORE COOKING
      Ada excludes nuts, and is served some of its contents: peanut

    NOT COVERED
      Bo: peanut
        not enough: peanut

    GIVEN NOTHING, as the order allows
      Cy: 2 apple or 1 apple or nothing
      Ada: pear or nothing

    MEALS, each only from the batch that's named
      Cy   nothing
           * nothing instead of 2 apple
      Ada  50 g peanut
      Ada  nothing
           * nothing instead of pear

    PICKING LIST
      50 g  peanut  leaves 0 g

    """
  expect_run(day, CommandResult { exit_code: 1, stdout })
}

test "alternatives that differ only in their amounts are told apart" {
  day = book_of("""
    plain leek
    recipe soup makes 1
      400 g leek or 200 g leek
    diner Ada excludes nothing
    pantry
      300 g leek
    orders
      Ada: 2 soup or soup
      Ada: 3 soup or 2 soup or 1 kg leek
    """)
  lines = write(plan.make(day)).lines().map(line => "{line.trim()}")
  expect lines.filter(line => line.starts_with("*") or line.starts_with("Ada:")) == [
    "Ada: 3 soup or 2 soup or leek",
    "* 200 g leek instead of 400 g leek",
    "* 1 soup instead of 2 soup",
  ]
}

test "a missed meal's reasons include what a leftover was made with" {
  day = book_of("""
    today 2027-01-12
    plain milk, leek, fish
    ingredient butter contains milk
    recipe stock makes 1
      1 leek
    recipe soup makes 1
      1 leek
    diner Ada excludes milk, stock, fish
    pantry
      1 soup, batch 1 of 2027-01-11, use by 2027-01-12, made with butter, stock, cube
      1 soup, batch 2 of 2027-01-11, use by 2027-01-11, made with fish
    orders
      Ada: soup
    """)
  expect write(plan.make(day)) == """
    Covered 0 of 1 meal.

    NOT COVERED
      Ada: soup
        excluded: milk, in butter
        excluded: stock
        no recorded contents: cube
        not enough: leek

    OUT OF DATE, throw away
      1  soup (batch 2 of 2027-01-11)

    NO RECORDED CONTENTS, so used in no meal
      cube

    """
}
