// Use-by dates. An ingredient's dates never decide a meal, so the search sees all of it as one lot,
// and the dates are dealt out afterwards.
import ./book { Book }
import ./ledger { Destination, Draw, Ledger, LotId }

// The day as the search sees it. Every lot keeps its id, but what's out of date is empty, and the
// rest of an ingredient is all in its undated lot.
pub fn pooled(day: Book) -> Book {
  var usable = copy day
  for at, item in day.dated {
    if not day.is_out_of_date(day.foods.size + at) { usable.foods[item.food].stock += item.amount }
    usable.dated[at].amount = 0
  }

  usable
}

// Makes the pooled day's draws again from the real pantry, earliest date first.
pub fn deal(day: Book, planned: Ledger) -> Ledger {
  claim result.is_stocked_from(day)

  var stock = Ledger.new(day)
  for lot in planned.lots[day.first_batch()..] {
    :recipe(recipe) = day.foods[lot.food].kind else panic("a batch is of a recipe")
    _ = stock.add_batch(lot.food, recipe.makes)
  }

  var shelves = dated_lots(day)
  for draw in planned.draws.sorted_by(each => turn(planned, each.into)) {
    var wanted = draw.amount
    while wanted > 0 and edit shelves.get(draw.lot) is some(shelf) and shelf.last() is some(lot) {
      amount = min(wanted, stock.left[lot])
      reserve(edit stock, Draw { ..draw, lot, amount })
      wanted -= amount
      if stock.left[lot] == 0 { _ = shelf.pop() }
    }

    if wanted > 0 { reserve(edit stock, Draw { ..draw, amount: wanted }) }
  }

  stock
}

// For each food, the lots that were pooled with its undated stock, with the earliest last.
fn dated_lots(day: Book) -> List<List<LotId>> {
  var shelves = List.filled(day.foods.size, List<LotId>())
  for at, item in reverse day.dated {
    lot = day.foods.size + at
    if not day.is_out_of_date(lot) { shelves[item.food].push(lot) }
  }

  shelves
}

// The batches in cooking order, and then the meals by priority.
fn turn(stock: Ledger, into: Destination) -> (Size, Size) {
  match into {
    :batch(batch) => (stock.lots[batch].food, batch)
    :meal(order) => (stock.lots.size, order)
  }
}

fn reserve(edit stock: Ledger, draw: Draw) {
  if not stock.reserve(draw) { panic("the pool was no more than its lots") }
}

// Nothing that's past its date goes into a meal or a batch.
pub spec fn is_fresh(day: Book, stock: Ledger) -> Bool {
  every draw in stock.draws {
    if day.dated.get(draw.lot - day.foods.size) is some(item) and day.today is some(today) {
      today <= item.use_by
    }
  }
}

pub fn passes(day: Book, stock: Ledger) -> Bool {
  claim if result { is_fresh(day, stock) }

  not stock.draws.any(draw => day.is_out_of_date(draw.lot))
}
