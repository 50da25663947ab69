import ./helpers { book_of }
import ./plan
import ./report

// The lines under EXTRAS.
fn given(source: Str) -> List<Text> {
  printed = report.write(plan.make(book_of("today 2027-01-12\n{source}")))
  (_, some(rest)) = printed.cut_text("EXTRAS, to eat today\n") else return []
  rest.cut_text("\n\n").0.lines().map(line => line.words().list().join(" "))
}

test "each diner gets the first portion that suits them, by all that went into it" {
  source = """
    extras soup, bun
    plain milk, leek, flour
    ingredient butter contains milk
    ingredient bun contains flour
    recipe stock makes 1
      1 butter
    recipe soup makes 6
      1 stock
    diner Ada excludes leek
    diner Bo excludes milk
    diner Cy excludes stock
    diner Di excludes soup, flour
    pantry
      1 butter
      2 bun, use by 2027-01-12
      1 soup, batch 1 of 2027-01-11, use by 2027-01-12, made with butter, leek, stock
      1 soup, batch 2 of 2027-01-11, use by 2027-01-12, made with leek
    orders
      Ada: soup
      Di: nothing
      Bo: nothing
      Cy: nothing
    """
  expect given(source)
    == ["Bo 1 soup (batch 2 of 2027-01-11)", "Cy 1 bun (use by 2027-01-12)", "Ada 1 soup (batch 2)"]
}

test "nobody is given an extra with anything unrecorded in it" {
  source = """
    extras bar, pie, soup
    plain leek
    ingredient bar contains flavouring
    recipe pie makes 1
    recipe soup makes 1
      1 leek
    diner Ada excludes nothing
    pantry
      1 bar, use by 2027-01-12
      1 pie, batch 1 of 2027-01-11, use by 2027-01-12, made with leek
      1 soup, batch 2 of 2027-01-11, use by 2027-01-12, made with cube
      1 soup, batch 3 of 2027-01-11, use by 2027-01-12, made with pie
    orders
      Ada: nothing
    """
  expect given(source) == []
}

test "an extra is warned of as a meal is, and isn't carried to tomorrow" {
  made = plan.make(book_of("""
    today 2027-01-12
    extras bar
    plain peanut
    ingredient nuts contains peanut
    ingredient bar contains peanut
    diner Ada excludes nuts
    pantry
      3 bar, use by 2027-01-12
    orders
      Ada: nothing
      Ada: nothing
    """))
  expect report.write(made)
    .contains("Ada excludes nuts, and is served some of its contents: peanut")
  expect report.pantry(made) == "pantry\n  2 bar, use by 2027-01-12\n"
}
