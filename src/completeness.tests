import ./helpers { book_of, food_id, stock_of }

const source = """
  plain leek, oil, rice
  recipe soup makes 2
    1 leek or nothing
    1 oil or 2 rice or nothing
  pantry
    9 leek
    9 oil
    9 rice
  diner Ada excludes nothing
  orders
    Ada: soup
    Ada: rice
  """

// A plan that's written by hand. Each test spoils a good one in just one way.
data Sketch {
  day: Book,
  batches: List<Text>,
  draws: List<Draw>,
  decisions: List<Decision>,
  served: List<OrderId>,
  missed: List<OrderId>,
}

const soup: LotId = 4

// The first order gets soup that's made of leek and oil, and the second is missed.
fn Sketch.good() -> Sketch {
  day = book_of(source)
  draws: List<Draw> = [
    Draw { lot: soup, amount: 1000, need: 0, into: :meal(0) },
    Draw { lot: stock_of(day, "leek"), amount: 1000, need: 0, into: :batch(soup) },
    Draw { lot: stock_of(day, "oil"), amount: 1000, need: 0, into: :batch(soup) },
  ]
  decisions: List<Decision> = [
    Decision { fork: :alternative(day.orders[0].meal), into: :meal(0), branch: 0 },
    Decision { fork: :alternative(0), into: :batch(soup), branch: 0 },
    Decision { fork: :alternative(1), into: :batch(soup), branch: 0 },
  ]
  Sketch { day, batches: ["soup"], draws, decisions, served: [0], missed: [1] }
}

fn Sketch.is_passed(self) -> Bool {
  var stock = Ledger.new(@day)
  for name in @batches { _ = stock.add_batch(food_id(@day, name), 2000) }
  for draw in @draws { expect stock.reserve(draw) }
  passes(@day, Draft { stock, served: @served, decisions: @decisions }, @missed)
}

test "a complete plan passes" { expect Sketch.good().is_passed() }

test "a batch that lacks a line is refused, unless it took the line's `nothing`" {
  var sketch = Sketch.good()
  sketch.draws.truncate(2)
  expect not sketch.is_passed()
  sketch.decisions[2].branch = 2
  expect sketch.is_passed()
  sketch.decisions.truncate(2)
  expect not sketch.is_passed()
}

test "one line twice doesn't stand in for another" {
  var sketch = Sketch.good()
  sketch.draws[2] = sketch.draws[1]
  sketch.decisions[2] = sketch.decisions[1]
  expect not sketch.is_passed()
}

test "too little or too much is refused, in a meal or a batch" {
  var sketch = Sketch.good()
  sketch.draws[each(0..3)].amount = each(999, 1001)
  expect not sketch.is_passed()
}

test "the alternative that's named has to be the one that went in" {
  var sketch = Sketch.good()
  sketch.decisions[2].branch = each(1, 2, 3)
  expect not sketch.is_passed()
}

test "a batch that's cooked from nothing is refused" {
  var sketch = Sketch.good()
  sketch.draws.truncate(1)
  sketch.decisions[1].branch = 1
  sketch.decisions[2].branch = 2
  expect not sketch.is_passed()
}

test "a covered meal with no food is refused, unless it took the order's `nothing`" {
  var sketch = Sketch {
    ..Sketch.good(),
    day: book_of("{source} or nothing"),
    served: [0, 1],
    missed: [],
  }

  expect not sketch.is_passed()
  fork = draft.Fork.alternative(sketch.day.orders[1].meal)
  sketch.decisions.push(Decision { fork, into: :meal(1), branch: 0 })
  expect not sketch.is_passed()
  sketch.decisions[3].branch = 1
  expect sketch.is_passed()
}

test "an order that allows `nothing` can't be missed" {
  expect not Sketch { ..Sketch.good(), day: book_of("{source} or nothing") }.is_passed()
}

test "each order is either covered or missed, and just once" {
  good = Sketch.good()
  expect not Sketch { ..good, missed: [] }.is_passed()
  expect not Sketch { ..good, missed: [0] }.is_passed()
  expect not Sketch { ..good, missed: [1, each(0..3)] }.is_passed()
  expect not Sketch { ..good, served: [0, 0], missed: [] }.is_passed()
}

test "nothing may be held for a missed meal, or for a batch that isn't cooked" {
  var sketch = Sketch.good()
  into: Destination = each(:meal(1), :meal(2), :batch(soup - 1), :batch(soup + 1))
  sketch.draws.push(Draw { lot: stock_of(sketch.day, "rice"), amount: 1000, need: 0, into })
  expect not sketch.is_passed()
}

test "a batch that nobody has any of is refused" {
  var sketch = Sketch { ..Sketch.good(), served: [], missed: [0, 1] }
  _ = sketch.draws.remove(0)
  expect not sketch.is_passed()
}

test "a batch has to be of a recipe" {
  expect not Sketch { ..Sketch.good(), batches: ["soup", "leek"] }.is_passed()
}

test "a dish can't come from the pantry, where nobody knows what went into it" {
  var sketch = Sketch { ..Sketch.good(), batches: [] }
  sketch.day.foods[food_id(sketch.day, "soup")].stock = 1000
  ready_made = stock_of(sketch.day, "soup")
  sketch.draws = [Draw { lot: ready_made, amount: 1000, need: 0, into: :meal(0) }]
  expect not sketch.is_passed()
}

test "an extra only goes to a diner who has an order" {
  (diner, has_order) = each((0, true), (1, false))
  var sketch = Sketch { ..Sketch.good(), day: book_of(source + "\ndiner Bo excludes nothing") }
  sketch.draws.push(Draw { lot: soup, amount: 1000, need: none, into: :extra(diner) })
  expect sketch.is_passed() == has_order
}

test "an extra doesn't stand in for a meal" {
  var sketch = Sketch.good()
  sketch.draws[0].into = :extra(0)
  expect not sketch.is_passed()
}

test "a batch that's cooked just for an extra is refused" {
  var sketch = Sketch.good()
  second = soup + 1
  sketch.batches.push("soup")
  for draw in copy sketch.draws[1..] { sketch.draws.push(Draw { ..draw, into: :batch(second) }) }
  for decision in copy sketch.decisions[1..] {
    sketch.decisions.push(Decision { ..decision, into: :batch(second) })
  }

  sketch.draws.push(Draw { lot: second, amount: 1000, need: none, into: :extra(0) })
  expect not sketch.is_passed()

  // It's enough that half of the meal comes from it.
  sketch.draws[0].amount = 500
  sketch.draws.push(Draw { ..sketch.draws[0], lot: second })
  expect sketch.is_passed()
}
