import server/scenarios { CommandResult }
import ./helpers { book_of, plan_of }
import ./main { expect_run }
import ./plan
import ./printout
import ./report { expect_followed }
import ./worlds { World }

// The lines under EXTRAS.
fn given(source: Str) -> List<Text> {
  printed = report.write(plan.make(book_of("today 2027-01-12\n{source}")))
  printout.rows(printed, "EXTRAS, to eat today")
}

test "each diner gets the first portion that suits them, by all that went into it" {
  source = """
    extras soup, bun
    plain milk, leek, flour
    ingredient butter contains milk
    ingredient bun contains flour
    recipe stock makes 1
      1 butter
    recipe soup makes 6
      1 stock
    diner Ada excludes leek
    diner Bo excludes milk
    diner Cy excludes stock
    diner Di excludes soup, flour
    pantry
      1 butter
      2 bun, use by 2027-01-12
      1 soup, batch 1 of 2027-01-11, use by 2027-01-12, made with butter, leek, stock
      1 soup, batch 2 of 2027-01-11, use by 2027-01-12, made with leek
    orders
      Ada: soup
      Di: nothing
      Bo: nothing
      Cy: nothing
    """
  expect given(source)
    == ["Bo 1 soup (batch 2 of 2027-01-11)", "Cy 1 bun (use by 2027-01-12)", "Ada 1 soup (batch 2)"]
}

test "nobody is given an extra with anything unrecorded in it" {
  source = """
    extras bar, pie, soup
    plain leek
    ingredient bar contains flavouring
    recipe pie makes 1
    recipe soup makes 1
      1 leek
    diner Ada excludes nothing
    pantry
      1 bar, use by 2027-01-12
      1 pie, batch 1 of 2027-01-11, use by 2027-01-12, made with leek
      1 soup, batch 2 of 2027-01-11, use by 2027-01-12, made with cube
      1 soup, batch 3 of 2027-01-11, use by 2027-01-12, made with pie
    orders
      Ada: nothing
    """
  expect given(source) == []
}

test "an extra has none of an excluded ingredient's contents, even if the diner's meal has" {
  source = """
    extras cake, soup, bar, pear
    plain walnut, pear
    ingredient tree nuts contains walnut
    ingredient nuts contains tree nuts
    ingredient paste contains walnut
    ingredient bar contains paste
    recipe cake makes 2
      1 bar
    recipe soup makes 1
      1 pear
    diner Ada excludes nuts
    pantry
      2 bar, use by 2027-01-12
      1 pear, use by 2027-01-12
      1 soup, batch 1 of 2027-01-11, use by 2027-01-12, made with paste
    orders
      Ada: cake
    """
  expect given(source) == ["Ada 1 pear (use by 2027-01-12)"]
}

test "an extra isn't carried to tomorrow, but one that's held back is" {
  made = plan.make(book_of("""
    today 2027-01-12
    extras bar
    plain peanut
    ingredient nuts contains peanut
    ingredient bar contains peanut
    diner Ada excludes nuts
    diner Bo excludes nothing
    pantry
      3 bar, use by 2027-01-12
    orders
      Ada: nothing
      Bo: nothing
      Bo: nothing
    """))
  expect not report.write(made).contains("CHECK BEFORE COOKING")
  expect report.pantry(made) == "pantry\n  2 bar, use by 2027-01-12\n"
}

test "what's left of today's batch goes out as extras, to those who have an order" with scenarios {
  day = """
    today 2027-01-12
    extras soup
    plain leek
    recipe soup makes 5
      400 g leek
    diner Ada excludes nothing
    diner Bo excludes nothing
    diner Chandra excludes nothing
    diner Di excludes nothing
    pantry
      1 kg leek
    orders
      Di: soup
      Bo: soup
      Chandra: soup
    """
  stdout = """
    Covered 3 of 3 meals.

    BATCHES, in cooking order
      Batch 1: soup, makes 5
        400 g  leek

    MEALS, each only from the batch that's named
      Di       1 soup (batch 1)
      Bo       1 soup (batch 1)
      Chandra  1 soup (batch 1)

    EXTRAS, to eat today
      Di  1 soup (batch 1)
      Bo  1 soup (batch 1)

    PICKING LIST
      400 g  leek  leaves 600 g

    """
  expect_run(day, CommandResult { stdout })
}

test "those who get no food are first to get an extra" with scenarios {
  day = """
    today 2027-01-12
    extras banana
    plain apple, banana, fish
    diner Ada excludes nothing
    diner Bo excludes nothing
    diner Cy excludes nothing
    diner Di excludes nothing
    pantry
      2 apple
      3 banana, use by 2027-01-12
    orders
      Ada: fish
      Bo: apple
      Di: fish or nothing
      Cy: fish
      Ada: apple
    """
  stdout = """
    Covered 3 of 5 meals.

    NOT COVERED
      Ada: fish
        not enough: fish
      Cy: fish
        not enough: fish

    GIVEN NOTHING, as the order allows
      Di: fish or nothing

    MEALS, each only from the batch that's named
      Bo   1 apple
      Di   nothing
           * nothing instead of fish
      Ada  1 apple

    EXTRAS, to eat today
      Di   1 banana (use by 2027-01-12)
      Cy   1 banana (use by 2027-01-12)
      Ada  1 banana (use by 2027-01-12)

    PICKING LIST
      2  apple                       leaves 0
      3  banana (use by 2027-01-12)  leaves 0

    """
  expect_run(day, CommandResult { exit_code: 1, stdout })
}

test "only the named foods go out as extras, on their last day, in the line's order and then as read"
    with scenarios {
  day = """
    today 2027-01-12
    plain apple, banana, leek, pear
    recipe soup makes 4, keeps 2 days
      400 g leek
    diner Ada excludes nothing
    diner Bo excludes nothing
    diner Cy excludes nothing
    diner Di excludes nothing
    pantry
      4 apple
      1 pear, use by 2027-01-12
      1 banana, use by 2027-01-11
      1 banana, use by 2027-01-12
      2 banana, use by 2027-01-13
      2 banana
      1 soup, batch 2 of 2027-01-11, use by 2027-01-12, made with leek
      1 soup, batch 1 of 2027-01-10, use by 2027-01-12, made with leek
      3 soup, batch 3 of 2027-01-11, use by 2027-01-13, made with leek
    orders
      Ada: apple
      Bo: apple
      Cy: apple
      Di: apple
    extras soup, banana
    """
  stdout = """
    Covered 4 of 4 meals.

    OUT OF DATE, throw away
      1  banana (use by 2027-01-11)

    MEALS, each only from the batch that's named
      Ada  1 apple
      Bo   1 apple
      Cy   1 apple
      Di   1 apple

    EXTRAS, to eat today
      Ada  1 soup (batch 2 of 2027-01-11)
      Bo   1 soup (batch 1 of 2027-01-10)
      Cy   1 banana (use by 2027-01-12)

    PICKING LIST
      4  apple                         leaves 0
      1  banana (use by 2027-01-12)    leaves 0
      1  soup (batch 2 of 2027-01-11)  leaves 0
      1  soup (batch 1 of 2027-01-10)  leaves 0

    """
  expect_run(day, CommandResult { stdout })
}

test "a batch is spare if an ingredient makes today its last day" with scenarios {
  day = """
    today 2027-01-12
    extras crumble, soup
    plain apple, leek
    recipe crumble makes 4, keeps 3 days
      4 apple
    recipe soup makes 6, keeps 2 days
      400 g leek
    diner Ada excludes nothing
    diner Bo excludes nothing
    diner Cy excludes nothing
    pantry
      4 apple
      400 g leek, use by 2027-01-12
    orders
      Ada: soup
      Ada: crumble
      Bo: soup
    """
  stdout = """
    Covered 3 of 3 meals.

    BATCHES, in cooking order
      Batch 1: crumble, makes 4
        4  apple
      Batch 2: soup, makes 6
        400 g  leek (use by 2027-01-12)

    MEALS, each only from the batch that's named
      Ada  1 soup (batch 2)
      Ada  1 crumble (batch 1)
      Bo   1 soup (batch 2)

    EXTRAS, to eat today
      Ada  1 soup (batch 2)
      Bo   1 soup (batch 2)

    PICKING LIST
          4  apple                     leaves 0
      400 g  leek (use by 2027-01-12)  leaves 0 g

    LEFTOVERS
      3  crumble (batch 1), use by 2027-01-15
      2  soup (batch 2), use by 2027-01-12

    """
  expect_run(day, CommandResult { stdout })
}

test "an extra is a whole portion from one place, and nothing is cooked for it" with scenarios {
  day = """
    today 2027-01-12
    extras soup
    plain apple, leek
    recipe soup makes 4
      400 g leek
    diner Ada excludes nothing
    diner Bo excludes nothing
    pantry
      2 apple
      400 g leek, use by 2027-01-12
      0.5 soup, batch 1 of 2027-01-11, use by 2027-01-12, made with leek
      1.5 soup, batch 2 of 2027-01-11, use by 2027-01-12, made with leek
    orders
      Ada: apple
      Bo: apple
    """
  stdout = """
    Covered 2 of 2 meals.

    MEALS, each only from the batch that's named
      Ada  1 apple
      Bo   1 apple

    EXTRAS, to eat today
      Ada  1 soup (batch 2 of 2027-01-11)

    PICKING LIST
      2  apple                         leaves 0
      1  soup (batch 2 of 2027-01-11)  leaves 0.5

    """
  expect_run(day, CommandResult { stdout })
}

test "meals come before extras, and an empty EXTRAS is left out" with scenarios {
  day = """
    today 2027-01-12
    extras banana
    plain banana
    diner Ada excludes nothing
    diner Bo excludes nothing
    pantry
      3 banana, use by 2027-01-13
      2 banana, use by 2027-01-12
    orders
      Ada: banana
      Bo: banana
    """
  stdout = """
    Covered 2 of 2 meals.

    MEALS, each only from the batch that's named
      Ada  1 banana (use by 2027-01-12)
      Bo   1 banana (use by 2027-01-12)

    PICKING LIST
      2  banana (use by 2027-01-12)  leaves 0

    """
  expect_run(day, CommandResult { stdout })
}

test "a spare peanut bar passes over a diner who excludes nuts" with scenarios {
  day = """
    today 2027-01-12
    extras bar, banana
    plain apple, banana, peanut
    ingredient nuts contains peanut
    ingredient bar contains peanut
    diner Ada excludes nuts
    diner Bo excludes nothing
    pantry
      2 apple
      1 bar, use by 2027-01-12
      1 banana, use by 2027-01-12
    orders
      Ada: apple
      Bo: apple
    """
  stdout = """
    Covered 2 of 2 meals.

    MEALS, each only from the batch that's named
      Ada  1 apple
      Bo   1 apple

    EXTRAS, to eat today
      Ada  1 banana (use by 2027-01-12)
      Bo   1 bar (use by 2027-01-12)

    PICKING LIST
      2  apple                       leaves 0
      1  banana (use by 2027-01-12)  leaves 0
      1  bar (use by 2027-01-12)     leaves 0

    """
  expect_run(day, CommandResult { stdout })
}

test "a food that's measured by volume can't be an extra" with scenarios {
  day = """
    today 2027-01-12
    plain carrot
    recipe stock makes 2 l
      300 g carrot
    extras stock
    """
  stderr = `anotherway: day:5: "stock" can't be an extra, since it's measured by volume at day:3`
  expect_run(day, CommandResult { exit_code: 2, stderr: "{stderr}\n" })
}

test "extras are refused without `today`" with scenarios {
  day = """
    plain banana
    extras banana
    diner Ada excludes nothing
    pantry
      2 banana
    orders
      Ada: banana
    """
  stderr = `anotherway: day:2: extras need a line such as "today 2027-01-12"`
  expect_run(day, CommandResult { exit_code: 2, stderr: "{stderr}\n" })
}

test "the extras are just those that the cook would give" (seed: u64) {
  set_time_limit(120s)
  expect_followed(World.generous(seed))
}

// The sections that extras have no part in.
fn settled_sections(printed: Str) -> List<Text> {
  others = ["EXTRAS", "PICKING LIST", "LEFTOVERS"]
  printout.sections(printed).filter(each => not others.any(title => each.starts_with(title)))
}

test "extras change no batch, meal or warning, or who is covered or given nothing" (seed: u64) {
  set_time_limit(120s)
  world = World.generous(seed)
  made = plan_of(world)
  plain = plan_of(World { ..world, extras: [] })
  expect settled_sections(report.write(made)) == settled_sections(report.write(plain))
  expect made.uncovered == plain.uncovered
}

test "generous days often have extras of each kind, and for diners with contents to avoid" {
  set_time_limit(120s)
  var given = List<Text>(), guarded = 0
  for seed in 0..200 {
    world = World.generous(u64(seed))
    printed = report.write(plan_of(world))
    extras = printout.section(printed, "EXTRAS").join("\n")
    given.push(extras)
    for diner, foods in world.excludes {
      has_contents = foods.any(food => world.contents.get(food) is some(some([_, ..])))
      if has_contents and extras.contains("d{diner} ") { guarded += 1 }
    }
  }

  for kind in ["(use by ", " of 2028-", "(batch 1)"] {
    expect given.count(each => each.contains(kind)) >= 20
  }

  expect guarded >= 5
}
