// Tests of who gets a leftover, from the pantry or from today's batches, and that none is passed
// over.
import server/scenarios { CommandResult }
import ./helpers { plan_of }
import ./main { expect_run }
import ./plan { hasty_plan_of }
import ./plan_checks { expect_like_models, expect_nothing_withheld }
import ./shorthand { broth, day_after, day_of, pie, soup }
import ./worlds { World }

test "leftovers are used before a batch is cooked in a more preferred way" {
  expect day_of(soup, "2 leek, butter, oil", "Bo: soup, Ada: soup")
    == ["soup(leek oil)", "soup(leek oil)"]
}

test "the pantry's leftovers go to meals and recipes before a batch is cooked" {
  recipes = soup + "recipe pie makes 1\n  1 soup"
  expect day_after(
    ["2 soup: egg"],
    recipes,
    "leek, butter, rice",
    "Ada: pie, Bo: soup or rice, Ada: soup",
  ) == ["pie(soup[egg])", "soup[egg]", "soup(leek butter)"]
}

test "a leftover is a first choice, though its recipe can't be cooked today" {
  expect day_after(["1 soup: egg"], soup, "2 rice", "Ada: soup or rice, Ada: soup or rice")
    == ["soup[egg]", "rice"]
}

test "a leftover is saved for the diner who can't eat any other batch" {
  expect day_after(["1 soup: oil"], soup, "leek, butter", "Ada: soup, Bo: soup")
    == ["soup(leek butter)", "soup[oil]"]
  expect day_after(["1 soup: oil", "1 soup: egg"], soup, "rice", "Ada: soup, Cy: soup")
    == ["soup[egg]", "soup[oil]"]
}

test "a leftover is split as finely as its amount needs" {
  leftovers: List<Text> = ["1.5 soup: oil", "0.5 soup: egg"]
  expect day_after(leftovers, soup, "rice", "Ada: soup, Cy: soup")
    == ["soup[oil] soup[egg]", "soup[oil]"]
}

test "a leftover isn't served while its recipe, or one that's in it, has no lines" {
  leftover: Text = each("1 stew: leek", "1 soup: leek, stew")
  recipes = soup + "recipe stew makes 1"
  expect day_after([leftover], recipes, "rice", "Ada: stew or soup or rice") == ["rice"]
}

test "a few leftovers don't stop a large day from moving to the dish that goes further" {
  orders = ["Ada: pie or broth"; 82].join(", ")
  expect day_after(["2 pie: egg"], pie + broth, "10 leek, 5 butter, 5 oil", orders)
    == List<Text>.filled(2, "pie[egg]") + List<Text>.filled(80, "broth(leek)")
}

test "a large day's leftovers are saved for those who can have nothing else" {
  orders = ["Ada: soup or rice"; 150].join(", ") + ", Ada: soup".repeat(150)
  expect day_after(["150 soup: egg"], soup, "150 rice", orders)
    == List<Text>.filled(150, "rice") + List<Text>.filled(150, "soup[egg]")
}

const thick_soup = "plain fig\nrecipe soup makes 2\n  leek + milk"

test "a helping takes only the part of a leftover that would have remained" {
  orders = "Ada: 3 soup, Bo: soup, Bo: soup or nothing" + each("", ", Ada: fig".repeat(8))
  expect day_after(["3 soup: oil"], thick_soup, "2 leek, 2 milk, 8 fig", orders)[..3]
    == ["soup[oil] soup(leek milk)", "soup[oil]", "soup[oil]"]
}

test "on a small day, a needless batch's food goes to the earlier order that prefers it" {
  orders = "Ada: 3 soup, Bo: soup, Cy: leek + rice or nothing, Bo: rice or fig"
  expect day_after(["3 soup: oil"], thick_soup, "2 leek, 2 milk, rice, fig", orders)
    == ["soup[oil] soup(leek milk)", "soup[oil]", "leek rice", "fig"]
}

test "a batch takes what remains of a leftover only if that suits all who eat the batch" {
  recipes = thick_soup + "\nrecipe pie makes 2\n  3 soup"
  others = each("", ", Ada: fig".repeat(8))
  pantry = "2 leek, 2 milk, 8 fig"
  expect day_after(["3 soup: egg"], recipes, pantry, "Ada: pie, Bo: soup, Ada: pie{others}")[0]
    == "pie(soup[egg] soup(leek milk))"
  expect day_after(["3 soup: egg"], recipes, pantry, "Ada: pie, Bo: soup, Cy: pie{others}")[0]
    == "pie(soup(leek milk) soup(leek milk))"
}

test "a large helping takes what a later diner doesn't need of a leftover" with scenarios {
  day = """
    today 2027-01-12
    plain leek, milk
    recipe soup makes 2
      leek + milk
    diner Ada excludes nothing
    diner Bo excludes milk
    diner Cy excludes nothing
    pantry
      2 leek
      2 milk
      3 soup, batch 1 of 2027-01-11, use by 2027-01-12, made with leek
    orders
      Ada: 3 soup
      Bo: soup
      Cy: leek or nothing
    """
  stdout = """
    Covered 3 of 3 meals.

    BATCHES, in cooking order
      Batch 1: soup, makes 2
        1  leek
        1  milk

    MEALS, each only from the batch that's named
      Ada  2 soup (batch 1 of 2027-01-11) + 1 soup (batch 1)
      Bo   1 soup (batch 1 of 2027-01-11)
      Cy   1 leek

    PICKING LIST
      2  leek                          leaves 0
      1  milk                          leaves 1
      3  soup (batch 1 of 2027-01-11)  leaves 0

    LEFTOVERS
      1  soup (batch 1), use by 2027-01-12

    """
  expect_run(day, CommandResult { stdout })
}

test "a large helping takes what a later diner doesn't need of today's batch" with scenarios {
  day = """
    plain oil, milk
    recipe soup makes 4
      oil or milk
    diner Al excludes nothing
    diner Ada excludes nothing
    diner Bo excludes milk
    pantry
      1 oil
      2 milk
    orders
      Al: soup
      Ada: 5 soup
      Bo: soup
    """
  stdout = """
    Covered 3 of 3 meals.

    BATCHES, in cooking order
      Batch 1: soup, makes 4
        1  oil
      Batch 2: soup, makes 4
        1  milk
        * milk instead of oil

    MEALS, each only from the batch that's named
      Al   1 soup (batch 1)
      Ada  2 soup (batch 1) + 3 soup (batch 2)
      Bo   1 soup (batch 1)

    PICKING LIST
      1  milk  leaves 1
      1  oil   leaves 0

    LEFTOVERS
      1  soup (batch 2)

    """
  expect_run(day, CommandResult { stdout })
}

test "a helping that must leave some of a leftover gets only what later orders don't take"
    with scenarios {
  day = """
    today 2027-01-12
    plain leek, milk
    recipe soup makes 2
      leek + milk
    diner Ada excludes nothing
    diner Bo excludes milk
    diner Cy excludes nothing
    pantry
      2 leek
      2 milk
      3 soup, batch 1 of 2027-01-11, use by 2027-01-12, made with leek
    orders
      Ada: 3 soup
      Bo: soup
      Cy: soup
    """
  stdout = """
    Covered 3 of 3 meals.

    BATCHES, in cooking order
      Batch 1: soup, makes 2
        1  leek
        1  milk

    MEALS, each only from the batch that's named
      Ada  1 soup (batch 1 of 2027-01-11) + 2 soup (batch 1)
      Bo   1 soup (batch 1 of 2027-01-11)
      Cy   1 soup (batch 1 of 2027-01-11)

    PICKING LIST
      1  leek                          leaves 1
      1  milk                          leaves 1
      3  soup (batch 1 of 2027-01-11)  leaves 0

    """
  expect_run(day, CommandResult { stdout })
}

test "an order takes the first leftover that suits it, though a later one then gets nothing"
    with scenarios {
  day = """
    today 2027-01-12
    plain leek, milk
    recipe soup makes 2
      leek
    diner Ada excludes nothing
    diner Bo excludes milk
    pantry
      1 soup, batch 1 of 2027-01-11, use by 2027-01-12, made with leek
      1 soup, batch 2 of 2027-01-11, use by 2027-01-12, made with leek, milk
    orders
      Ada: soup
      Bo: soup or nothing
    """
  stdout = """
    Covered 2 of 2 meals.

    GIVEN NOTHING, as the order allows
      Bo: soup or nothing

    MEALS, each only from the batch that's named
      Ada  1 soup (batch 1 of 2027-01-11)
      Bo   nothing
           * nothing instead of soup

    PICKING LIST
      1  soup (batch 1 of 2027-01-11)  leaves 0

    """
  expect_run(day, CommandResult { stdout })
}

test "on a day of eleven orders, nothing is cooked while a leftover would do" with scenarios {
  day = """
    today 2027-01-12
    plain chicken, carrot, flour, leek, apple
    recipe stock makes 500 ml
      200 g chicken
    recipe gravy makes 1 l
      200 ml stock or 100 g carrot
    recipe pie makes 6
      200 g flour
      400 ml gravy
    recipe casserole makes 6
      100 ml gravy + 250 ml stock
    recipe soup makes 2
      leek
    diner Ada excludes nothing
    diner Bo excludes nothing
    diner Cy excludes chicken
    diner Di excludes nothing
    diner Ed excludes nothing
    pantry
      1 kg chicken
      400 g carrot
      200 g flour
      1 leek
      7 apple
      1 soup, batch 1 of 2027-01-11, use by 2027-01-12, made with leek
    orders
      Ada: pie or soup
      Bo: soup
      Cy: pie
      Di: leek or nothing
      Ed: apple
      Ed: apple
      Ed: apple
      Ed: apple
      Ed: apple
      Ed: apple
      Ed: apple
    """
  stdout = """
    Covered 11 of 11 meals.

    BATCHES, in cooking order
      Batch 1: gravy, makes 1 l
        100 g  carrot
        * carrot instead of stock
      Batch 2: pie, makes 6
         200 g  flour
        400 ml  gravy (batch 1)

    MEALS, each only from the batch that's named
      Ada  1 pie (batch 2)
      Bo   1 soup (batch 1 of 2027-01-11)
      Cy   1 pie (batch 2)
      Di   1 leek
      Ed   1 apple
      Ed   1 apple
      Ed   1 apple
      Ed   1 apple
      Ed   1 apple
      Ed   1 apple
      Ed   1 apple

    PICKING LIST
          7  apple                         leaves 0
      100 g  carrot                        leaves 300 g
      200 g  flour                         leaves 0 g
          1  leek                          leaves 0
          1  soup (batch 1 of 2027-01-11)  leaves 0

    LEFTOVERS
      600 ml  gravy (batch 1), use by 2027-01-12
           4  pie (batch 2), use by 2027-01-12

    """
  expect_run(day, CommandResult { stdout })
}

// The cook sees that no leftover is passed over. The food that this saves has to be used, too.
fn expect_no_waste(seed: u64) {
  world = World.contested(seed)
  large = world.repeated(3)
  expect_like_models(world, hasty_plan_of(world, seed))
  expect_nothing_withheld(large, hasty_plan_of(large, seed))
  expect_like_models(world, plan_of(world))
  expect_nothing_withheld(large, plan_of(large))
}

test "at any size or effort, no leftover is passed over" (seed: u64) {
  set_time_limit(120s)
  expect_no_waste(seed)
}

test "no leftover is passed over on 300 fixed days when they're in demand" {
  set_time_limit(120s)
  for seed in u64(0)..300 { expect_no_waste(seed) }
}
