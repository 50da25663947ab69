import ./helpers { book_of }
import ./plan
import ./printout
import ./report

// The lines under EXTRAS.
fn given(source: Str) -> List<Text> {
  printed = report.write(plan.make(book_of("today 2027-01-12\n{source}")))
  printout.rows(printed, "EXTRAS, to eat today")
}

test "each diner gets the first portion that suits them, by all that went into it" {
  source = """
    extras soup, bun
    plain milk, leek, flour
    ingredient butter contains milk
    ingredient bun contains flour
    recipe stock makes 1
      1 butter
    recipe soup makes 6
      1 stock
    diner Ada excludes leek
    diner Bo excludes milk
    diner Cy excludes stock
    diner Di excludes soup, flour
    pantry
      1 butter
      2 bun, use by 2027-01-12
      1 soup, batch 1 of 2027-01-11, use by 2027-01-12, made with butter, leek, stock
      1 soup, batch 2 of 2027-01-11, use by 2027-01-12, made with leek
    orders
      Ada: soup
      Di: nothing
      Bo: nothing
      Cy: nothing
    """
  expect given(source)
    == ["Bo 1 soup (batch 2 of 2027-01-11)", "Cy 1 bun (use by 2027-01-12)", "Ada 1 soup (batch 2)"]
}

test "nobody is given an extra with anything unrecorded in it" {
  source = """
    extras bar, pie, soup
    plain leek
    ingredient bar contains flavouring
    recipe pie makes 1
    recipe soup makes 1
      1 leek
    diner Ada excludes nothing
    pantry
      1 bar, use by 2027-01-12
      1 pie, batch 1 of 2027-01-11, use by 2027-01-12, made with leek
      1 soup, batch 2 of 2027-01-11, use by 2027-01-12, made with cube
      1 soup, batch 3 of 2027-01-11, use by 2027-01-12, made with pie
    orders
      Ada: nothing
    """
  expect given(source) == []
}

test "an extra has none of an excluded ingredient's contents, even if the diner's meal has" {
  source = """
    extras cake, soup, bar, pear
    plain walnut, pear
    ingredient tree nuts contains walnut
    ingredient nuts contains tree nuts
    ingredient paste contains walnut
    ingredient bar contains paste
    recipe cake makes 2
      1 bar
    recipe soup makes 1
      1 pear
    diner Ada excludes nuts
    pantry
      2 bar, use by 2027-01-12
      1 pear, use by 2027-01-12
      1 soup, batch 1 of 2027-01-11, use by 2027-01-12, made with paste
    orders
      Ada: cake
    """
  expect given(source) == ["Ada 1 pear (use by 2027-01-12)"]
}

test "an extra isn't carried to tomorrow, but one that's held back is" {
  made = plan.make(book_of("""
    today 2027-01-12
    extras bar
    plain peanut
    ingredient nuts contains peanut
    ingredient bar contains peanut
    diner Ada excludes nuts
    diner Bo excludes nothing
    pantry
      3 bar, use by 2027-01-12
    orders
      Ada: nothing
      Bo: nothing
      Bo: nothing
    """))
  expect not report.write(made).contains("CHECK BEFORE COOKING")
  expect report.pantry(made) == "pantry\n  2 bar, use by 2027-01-12\n"
}
