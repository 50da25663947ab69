import ./helpers { book_of }

fn five_leeks() -> Ledger { Ledger.new(book_of("pantry\n  5 leek")) }

test "the last of a lot can be reserved, and no more" {
  var stock = five_leeks()
  expect not stock.reserve(Draw { lot: 0, amount: 5001, need: 0, into: :meal(0) })
  expect stock.reserve(Draw { lot: 0, amount: 5000, need: 0, into: :meal(0) })
  expect stock.left == [0]
}

test "rewinding returns leftovers to their batch, and a batch's ingredients to the pantry" {
  var stock = five_leeks()
  start = stock.mark()
  soup = stock.add_batch(1, 6000)
  expect stock.reserve(Draw { lot: 0, amount: 2000, need: 0, into: :batch(soup) })
  expect stock.reserve(Draw { lot: soup, amount: 1000, need: 0, into: :meal(0) })

  after_first_meal = stock.mark()
  expect stock.reserve(Draw { lot: soup, amount: 5000, need: 0, into: :meal(1) })
  more_soup = stock.add_batch(1, 6000)
  expect stock.reserve(Draw { lot: 0, amount: 2000, need: 0, into: :batch(more_soup) })
  expect stock.left == [1000, 0, 6000]

  stock.rewind(after_first_meal)
  expect stock.left == [3000, 5000]
  stock.rewind(start)
  expect stock == five_leeks()
}
