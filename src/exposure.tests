// Tests of the warnings under CHECK BEFORE COOKING.
import server/scenarios { CommandResult }
import ./helpers { plan_of }
import ./main { expect_run }
import ./report { expect_followed }
import ./worlds { World }

test "only the nuts that a diner is really served are warned of" with scenarios {
  day = """
    plain peanut, walnut, rice, oil
    ingredient nuts contains peanut, walnut
    recipe satay makes 2
      100 g peanut or 100 g walnut or 30 ml oil
      200 g rice
    diner Ada excludes nuts
    diner Bo excludes nuts
    pantry
      100 g peanut
      100 g walnut
      100 ml oil
      300 g rice
    orders
      Ada: satay
      Bo: 100 g rice or satay
    """
  stdout = """
    Covered 2 of 2 meals.

    CHECK BEFORE COOKING
      Ada excludes nuts, and is served some of its contents: peanut

    BATCHES, in cooking order
      Batch 1: satay, makes 2
        100 g  peanut
        200 g  rice

    MEALS, each only from the batch that's named
      Ada  1 satay (batch 1)
      Bo   100 g rice

    PICKING LIST
      100 g  peanut  leaves 0 g
      300 g  rice    leaves 0 g

    LEFTOVERS
      1  satay (batch 1)

    """
  expect_run(day, CommandResult { stdout })
}

test "warnings look to any depth, and go by first order and then by name" with scenarios {
  day = """
    plain peanut, Walnut, basil, oats, milk, salt
    ingredient tree nuts contains Walnut
    ingredient Nuts contains tree nuts, peanut
    ingredient butter contains milk, salt
    ingredient snack bar contains oats, peanut, salt
    recipe pesto makes 100 g
      50 g basil
      50 g Walnut
    recipe bake makes 2
      100 g pesto
      100 g oats
    diner Ada excludes Nuts
    diner Zoe excludes Nuts, butter
    pantry
      50 g basil
      50 g Walnut
      100 g oats
      2 snack bar
    orders
      Zoe: snack bar
      Ada: bake
      Zoe: bake + snack bar
    """
  stdout = """
    Covered 3 of 3 meals.

    CHECK BEFORE COOKING
      Zoe excludes butter, and is served some of its contents: salt
      Zoe excludes Nuts, and is served some of its contents: peanut, Walnut
      Ada excludes Nuts, and is served some of its contents: Walnut

    BATCHES, in cooking order
      Batch 1: pesto, makes 100 g
        50 g  basil
        50 g  Walnut
      Batch 2: bake, makes 2
        100 g  pesto (batch 1)
        100 g  oats

    MEALS, each only from the batch that's named
      Zoe  1 snack bar
      Ada  1 bake (batch 2)
      Zoe  1 bake (batch 2) + 1 snack bar

    PICKING LIST
       50 g  basil      leaves 0 g
      100 g  oats       leaves 0 g
          2  snack bar  leaves 0
       50 g  Walnut     leaves 0 g

    """
  expect_run(day, CommandResult { stdout })
}

test "an excluded recipe gives no warning" with scenarios {
  day = """
    plain basil, oil
    ingredient jar pesto contains basil, oil
    recipe pesto makes 100 g
      50 g basil
    diner Bo excludes pesto
    pantry
      50 g basil
      100 g jar pesto
    orders
      Bo: 50 g pesto or 50 g jar pesto
    """
  stdout = """
    Covered 1 of 1 meal.

    MEALS, each only from the batch that's named
      Bo  50 g jar pesto
          * jar pesto instead of pesto

    PICKING LIST
      50 g  jar pesto  leaves 50 g

    """
  expect_run(day, CommandResult { stdout })
}

test "a leftover is judged and warned of by what it was made with" with scenarios {
  day = """
    today 2027-03-03
    plain milk, oil, leek, peanut, apple
    ingredient butter contains milk
    ingredient nuts contains peanut
    recipe soup makes 4
      1 leek
    diner Ada excludes nuts
    diner Bo excludes milk
    diner Cy excludes nothing
    pantry
      1 soup, batch 1 of 2027-03-02, use by 2027-03-05, made with leek, butter, peanut
      1 soup, batch 2 of 2027-03-02, use by 2027-03-04, made with leek, oil
      1 soup, batch 1 of 2027-03-01, use by 2027-03-03, made with leek, gravy powder
      2 apple
    orders
      Ada: soup
      Bo: soup
      Cy: soup or apple
    """
  stdout = """
    Covered 3 of 3 meals.

    CHECK BEFORE COOKING
      Ada excludes nuts, and is served some of its contents: peanut

    MEALS, each only from the batch that's named
      Ada  1 soup (batch 1 of 2027-03-02)
      Bo   1 soup (batch 2 of 2027-03-02)
      Cy   1 apple
           * apple instead of soup

    PICKING LIST
      1  apple                         leaves 1
      1  soup (batch 2 of 2027-03-02)  leaves 0
      1  soup (batch 1 of 2027-03-02)  leaves 0

    NO RECORDED CONTENTS, so used in no meal
      gravy powder

    """
  expect_run(day, CommandResult { stdout })
}

test "the cook is warned of just the excluded contents that are served" (seed: u64) {
  set_time_limit(120s)
  expect_followed(World.nested(seed))
}

test "nested days often have warnings and empty plates" {
  plans = List.filled_by(100, seed => report.write(plan_of(World.nested(u64(seed)))))
  expect plans.count(printed => printed.contains("CHECK BEFORE COOKING")) >= 20
  expect plans.count(printed => printed.contains("GIVEN NOTHING")) >= 20
}
