import server/scenarios { CommandResult }
import ./helpers { book_of }
import ./main { expect_run }
import ./plan
import ./report

test "the earliest dates go to the batches in cooking order, and then to the meals by priority" {
  day = book_of("""
    today 2027-01-12
    plain leek, Apple
    recipe stock makes 1
      2 leek
    recipe soup makes 1
      1 leek
      1 stock
    diner Ada excludes nothing
    diner Bo excludes nothing
    pantry
      2 leek
      9 leek, use by 2027-01-11
      2 leek, use by 2027-01-14
      1 leek, use by 2027-01-13
      1 leek, use by 2027-01-12
      8 leek, use by 2026-12-31
      1 apple, use by 2027-01-11
    orders
      Ada: 2 leek
      Bo: soup
      Bo: apple or nothing
      Ada: 2 leek
    """)
  expect report.write(plan.make(day)) == """
    Covered 3 of 4 meals.

    NOT COVERED
      Ada: leek
        not enough: leek

    GIVEN NOTHING, as the order allows
      Bo: Apple or nothing

    OUT OF DATE, throw away
      1  Apple (use by 2027-01-11)
      8  leek (use by 2026-12-31)
      9  leek (use by 2027-01-11)

    BATCHES, in cooking order
      Batch 1: stock, makes 1
        1  leek (use by 2027-01-12)
        1  leek (use by 2027-01-13)
      Batch 2: soup, makes 1
        1  leek (use by 2027-01-14)
        1  stock (batch 1)

    MEALS, each only from the batch that's named
      Ada  1 leek (use by 2027-01-14) + 1 leek
      Bo   1 soup (batch 2)
      Bo   nothing
           * nothing instead of Apple

    PICKING LIST
      1  leek (use by 2027-01-12)  leaves 0
      1  leek (use by 2027-01-13)  leaves 0
      2  leek (use by 2027-01-14)  leaves 0
      1  leek                      leaves 1

    """
}

test "the check refuses food that's past its date, but not food on its last day" {
  (use_by, is_usable) = each(("2027-01-11", false), ("2027-01-12", true))
  day = book_of("today 2027-01-12\npantry\n  1 leek, use by {use_by}")
  var stock = Ledger.new(day)
  expect stock.reserve(Draw { lot: day.dated_lot(0), amount: 1, need: 0, into: :meal(0) })
  expect passes(day, stock) == is_usable
}

// The line of LEFTOVERS for a soup that has a leek inside its stock.
fn soup_left_over(today: Str, keeps: Str, leek: Str) -> Text {
  day = book_of("""
    {today}
    plain leek
    recipe stock makes 1, keeps {keeps} days
      2 leek
    recipe soup makes 2, keeps {keeps} days
      1 stock
    diner Ada excludes nothing
    pantry
      1 leek
      1 leek{leek}
    orders
      Ada: soup
    """)
  lines = report.write(plan.make(day)).lines()
  lines[lines.size - 1].trim()
}

test "a batch keeps no longer than anything that's in it, at any depth" {
  today = "today 2027-12-30"
  expect soup_left_over(today, "3", each("", ", use by 2028-01-02", ", use by 2030-01-01"))
    == "1  soup (batch 2), use by 2028-01-02"
  expect soup_left_over(today, "3", ", use by 2027-12-30") == "1  soup (batch 2), use by 2027-12-30"
}

test "a batch that would outlast the calendar has its last date" {
  keeps = each("3000000", "{Int.max_value()}")
  expect soup_left_over("today 2027-01-12", keeps, "") == "1  soup (batch 2), use by 9999-12-31"
}

test "without `today`, a batch has no date" {
  expect soup_left_over("", "3", "") == "1  soup (batch 2)"
}

test "a batch's date passes up through the dishes that it goes into, across a leap day"
    with scenarios {
  day = """
    plain apple, milk
    recipe custard makes 4, keeps 2 days
      1 l milk
    recipe trifle makes 3, keeps 5 days
      1 custard
      2 apple
    recipe sundae makes 2
      1 trifle
    diner Ada excludes nothing
    diner Bo excludes nothing
    pantry
      1 l milk
      2 apple
      1 apple, use by 2028-03-09
      2 apple, use by 2028-03-09
    orders
      Ada: 2 apple
      Bo: sundae
    today 2028-02-28
    """
  stdout = """
    Covered 2 of 2 meals.

    BATCHES, in cooking order
      Batch 1: custard, makes 4
        1 l  milk
      Batch 2: trifle, makes 3
        1  custard (batch 1)
        2  apple (use by 2028-03-09)
      Batch 3: sundae, makes 2
        1  trifle (batch 2)

    MEALS, each only from the batch that's named
      Ada  1 apple (use by 2028-03-09) + 1 apple
      Bo   1 sundae (batch 3)

    PICKING LIST
        3  apple (use by 2028-03-09)  leaves 0
        1  apple                      leaves 1
      1 l  milk                       leaves 0 ml

    LEFTOVERS
      3  custard (batch 1), use by 2028-03-01
      2  trifle (batch 2), use by 2028-03-01
      1  sundae (batch 3), use by 2028-02-28

    """
  expect_run(day, CommandResult { stdout })
}
