import ./helpers { book_of, food_id, stock_of }

// Audits a pie for Ada, whose pastry was made with this fat.
fn passes_with(fat: Str, excludes: Str) -> Bool {
  day = book_of("""
    plain milk, oil
    ingredient butter contains milk
    ingredient spread contains oil, emulsifier
    recipe pastry makes 1
      oil or butter or spread
    recipe pie makes 1
      pastry
    pantry
      1 butter
      1 oil
      1 spread
    diner Bo excludes oil, milk
    diner Ada excludes {excludes}
    orders
      Ada: pie
    """)
  var stock = Ledger.new(day)
  pie = stock.add_batch(food_id(day, "pie"), 1)
  pastry = stock.add_batch(food_id(day, "pastry"), 1)
  expect stock.reserve(Draw { lot: pie, amount: 1, need: 0, into: :meal(0) })
  expect stock.reserve(Draw { lot: pastry, amount: 1, need: 0, into: :batch(pie) })
  expect stock.reserve(Draw { lot: stock_of(day, fat), amount: 1, need: 0, into: :batch(pastry) })
  passes(day, stock)
}

test "a meal is judged by its own diner's exclusions" {
  expect passes_with("oil", excludes: "milk")
  expect passes_with("butter", excludes: "nothing")
}

test "something excluded or unrecorded is found, however it got in" {
  expect not passes_with("butter", excludes: each("milk", "butter", "pastry", "pie"))
  expect not passes_with("spread", excludes: "nothing")
}

test "a batch of a recipe with no lines is found" {
  day = book_of("recipe soup makes 4\ndiner Ada excludes nothing\norders\n  Ada: soup")
  var stock = Ledger.new(day)
  soup = stock.add_batch(food_id(day, "soup"), 4000)
  expect stock.reserve(Draw { lot: soup, amount: 1000, need: 0, into: :meal(0) })
  expect not passes(day, stock)
}

test "what a leftover was made with is found, whatever its recipe now says" {
  (fat, is_suitable) = each(("oil", true), ("butter", false), ("lard", false), ("jam", false))
  day = book_of("""
    today 2027-01-12
    plain milk, oil
    ingredient butter contains milk
    recipe jam makes 1
      oil
    recipe pastry makes 1
      butter
    recipe pie makes 1
      pastry
    pantry
      1 pastry, batch 1 of 2027-01-11, use by 2027-01-12, made with oil, {fat}
    diner Ada excludes milk, jam
    orders
      Ada: pie
    """)
  var stock = Ledger.new(day)
  pie = stock.add_batch(food_id(day, "pie"), 1)
  expect stock.reserve(Draw { lot: pie, amount: 1, need: 0, into: :meal(0) })
  expect stock.reserve(Draw { lot: day.dated_lot(0), amount: 1, need: 0, into: :batch(pie) })
  expect passes(day, stock) == is_suitable
}

test "an extra is judged by the exclusions of the diner who's given it" {
  (diner, is_suitable) = each((0, false), (1, true))
  day = book_of("""
    plain milk
    ingredient bun contains milk
    pantry
      1 bun
    diner Ada excludes milk
    diner Bo excludes nothing
    orders
      Bo: bun
      Ada: nothing
    """)
  var stock = Ledger.new(day)
  expect stock.reserve(Draw {
    lot: stock_of(day, "bun"),
    amount: 1,
    need: none,
    into: :extra(diner),
  })

  expect passes(day, stock) == is_suitable
}
