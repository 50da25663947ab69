import server/scenarios { CommandResult }
import ./main { expect_run }

test "a helping that must leave some of a leftover gets only what later orders don't take"
    with scenarios {
  day = """
    today 2027-01-12
    plain leek, milk
    recipe soup makes 2
      leek + milk
    diner Ada excludes nothing
    diner Bo excludes milk
    diner Cy excludes nothing
    pantry
      2 leek
      2 milk
      3 soup, batch 1 of 2027-01-11, use by 2027-01-12, made with leek
    orders
      Ada: 3 soup
      Bo: soup
      Cy: soup
    """
  stdout = """
    Covered 3 of 3 meals.

    BATCHES, in cooking order
      Batch 1: soup, makes 2
        1  leek
        1  milk

    MEALS, each only from the batch that's named
      Ada  1 soup (batch 1 of 2027-01-11) + 2 soup (batch 1)
      Bo   1 soup (batch 1 of 2027-01-11)
      Cy   1 soup (batch 1 of 2027-01-11)

    PICKING LIST
      1  leek                          leaves 1
      1  milk                          leaves 1
      3  soup (batch 1 of 2027-01-11)  leaves 0

    """
  expect_run(day, CommandResult { stdout })
}

test "an order takes the first leftover that suits it, though a later one then gets nothing"
    with scenarios {
  day = """
    today 2027-01-12
    plain leek, milk
    recipe soup makes 2
      leek
    diner Ada excludes nothing
    diner Bo excludes milk
    pantry
      1 soup, batch 1 of 2027-01-11, use by 2027-01-12, made with leek
      1 soup, batch 2 of 2027-01-11, use by 2027-01-12, made with leek, milk
    orders
      Ada: soup
      Bo: soup or nothing
    """
  stdout = """
    Covered 2 of 2 meals.

    GIVEN NOTHING, as the order allows
      Bo: soup or nothing

    MEALS, each only from the batch that's named
      Ada  1 soup (batch 1 of 2027-01-11)
      Bo   nothing
           * nothing instead of soup

    PICKING LIST
      1  soup (batch 1 of 2027-01-11)  leaves 0

    """
  expect_run(day, CommandResult { stdout })
}
