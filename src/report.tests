import ./cook
import ./helpers { book_of, missed_orders, sources }
import ./worlds { World }

test "each uncovered meal comes with its reasons" {
  day = book_of("""
    plain fish, rice, leek, oil
    ingredient anchovy contains fish
    ingredient sauce contains anchovy
    ingredient cube contains flavouring
    recipe drop makes 1
      1 oil
    recipe soup makes 4
    recipe stew makes 1
      1 sauce or 1 cube or 1 leek
    diner Ada excludes fish
    pantry
      1000000 oil
    orders
      Ada: stew or rice
      Ada: soup
      Ada: 1000000 drop
    """)
  expect write(plan.make(day)) == """
    Covered 0 of 3 meals.

    NOT COVERED
      Ada: stew or rice
        excluded: fish, in anchovy, in sauce
        no recorded contents: flavouring, in cube
        not enough: leek, rice
      Ada: soup
        no recorded contents: soup
      Ada: drop
        not every way was tried: a higher --effort may find one

    NO RECORDED CONTENTS, so used in no meal
      flavouring
      soup

    """
}

// Following the printed plan makes the very meals and batches that were checked.
pub fn expect_followed(world: World) {
  made = plan.make(book_of(world.source()))
  (day, stock) = (made.day, made.draft.stock)
  done = cook.follow(world, write(made), missed: missed_orders(made))
  expect done.meals == made.draft.served.sorted().map(order => sources(day, stock, :meal(order)))

  var planned = List<(Text, Int)>()
  for batch in day.first_batch()..stock.lots.size {
    name = day.foods[stock.lots[batch].food].name
    planned.push(("{name}({sources(day, stock, :batch(batch))})", stock.left[batch]))
  }

  cooked = done.batches.map(batch => (batch.origin, batch.left * world.scoops[batch.food].size))
  expect cooked.sorted() == planned.sorted()
}

test "a cook can follow the printed plan of a varied day" (seed: u64) {
  set_time_limit(120s)
  expect_followed(World.varied(seed))
}

test "a cook can follow the printed plan of a day with dates and leftovers" (seed: u64) {
  set_time_limit(120s)
  expect_followed(World.dated(seed))
}

test "the cook is warned of just the excluded contents that are served" (seed: u64) {
  set_time_limit(120s)
  expect_followed(World.nested(seed))
}

test "those days often have warnings and empty plates" {
  plans = List.filled_by(100, seed => write(plan.make(book_of(World.nested(u64(seed)).source()))))
  expect plans.count(printed => printed.contains("CHECK BEFORE COOKING")) >= 20
  expect plans.count(printed => printed.contains("GIVEN NOTHING")) >= 20
}

test "alternatives that differ only in their amounts are told apart" {
  day = book_of("""
    plain leek
    recipe soup makes 1
      400 g leek or 200 g leek
    diner Ada excludes nothing
    pantry
      300 g leek
    orders
      Ada: 2 soup or soup
      Ada: 3 soup or 2 soup or 1 kg leek
    """)
  lines = write(plan.make(day)).lines().map(line => "{line.trim()}")
  expect lines.filter(line => line.starts_with("*") or line.starts_with("Ada:")) == [
    "Ada: 3 soup or 2 soup or leek",
    "* 200 g leek instead of 400 g leek",
    "* 1 soup instead of 2 soup",
  ]
}

test "a missed meal's reasons include what a leftover was made with" {
  day = book_of("""
    today 2027-01-12
    plain milk, leek, fish
    ingredient butter contains milk
    recipe stock makes 1
      1 leek
    recipe soup makes 1
      1 leek
    diner Ada excludes milk, stock, fish
    pantry
      1 soup, batch 1 of 2027-01-11, use by 2027-01-12, made with butter, stock, cube
      1 soup, batch 2 of 2027-01-11, use by 2027-01-11, made with fish
    orders
      Ada: soup
    """)
  expect write(plan.make(day)) == """
    Covered 0 of 1 meal.

    NOT COVERED
      Ada: soup
        excluded: milk, in butter
        excluded: stock
        no recorded contents: cube
        not enough: leek

    OUT OF DATE, throw away
      1  soup (batch 2 of 2027-01-11)

    NO RECORDED CONTENTS, so used in no meal
      cube

    """
}
