// Use-by dates. An ingredient's dates never decide a meal, so the search sees all of it as one lot,
// and the dates are dealt out afterwards.
import time { Date }
import ./book { Book, FoodId, LotId, OrderId }
import ./ledger { Destination, Draw, Ledger }

// The day as the search sees it. Every lot keeps its id, but what's out of date is empty, and the
// rest of an ingredient is all in its undated lot. Leftovers stay apart, since each has its own
// foods.
pub fn pooled(day: Book) -> Book {
  var usable = copy day
  for at, item in day.dated {
    if day.is_out_of_date(day.dated_lot(at)) {
      usable.dated[at].amount = 0
    } else if item.origin is none {
      usable.foods[item.food].stock += item.amount
      usable.dated[at].amount = 0
    }
  }

  usable
}

// Makes the pooled day's draws again from the real pantry, earliest date first.
pub fn deal(day: Book, planned: Ledger) -> Ledger {
  claim result.is_stocked_from(day)

  var stock = Ledger.new(day)
  for lot in planned.lots[day.first_batch()..] {
    :recipe(recipe) = day.foods[lot.food].kind else panic("a batch is of a recipe")
    _ = stock.add_batch(lot.food, recipe.makes)
  }

  var shelves = pooled_lots(day)
  for draw in planned.draws.sorted_by(each => dealing_turn(planned, each.into)) {
    var wanted = draw.amount
    while wanted > 0 and edit shelves.get(draw.lot) is some(shelf) and shelf.last() is some(lot) {
      amount = min(wanted, stock.left[lot])
      reserve(edit stock, Draw { ..draw, lot, amount })
      wanted -= amount
      if stock.left[lot] == 0 { _ = shelf.pop() }
    }

    if wanted > 0 { reserve(edit stock, Draw { ..draw, amount: wanted }) }
  }

  stock
}

// For each undated lot, the dated ones that were pooled with it, with the earliest last.
fn pooled_lots(day: Book) -> Map<LotId, List<LotId>> {
  var shelves = Map<LotId, List<LotId>>()
  for at, item in reverse day.dated {
    lot = day.dated_lot(at)
    if item.origin is none and not day.is_out_of_date(lot) {
      shelves.get_or_insert(day.undated_lot(item.food), []).push(lot)
    }
  }

  shelves
}

// Who gets the earliest dates: the batches in cooking order, and then the meals by priority.
data DealingTurn { is_meal: Bool, dish: FoodId = 0, batch: LotId = 0, order: OrderId = 0 }

DealingTurn is Ordered

fn dealing_turn(stock: Ledger, into: Destination) -> DealingTurn {
  match into {
    :batch(batch) => DealingTurn { is_meal: false, dish: stock.lots[batch].food, batch }
    :meal(order) => DealingTurn { is_meal: true, order }
    :extra(_) => panic("extras are handed out after the dates are dealt")
  }
}

fn reserve(edit stock: Ledger, draw: Draw) {
  if not stock.reserve(draw) { panic("the pool was no more than its lots") }
}

pub spec fn has_expired(day: Book, lot: Int) -> Bool {
  day.dated.get(lot - day.foods.size) is some(item)
    and day.today is some(today)
    and today > item.use_by
}

// Nothing that's past its date goes into a meal, a batch or an extra.
pub spec fn is_fresh(day: Book, stock: Ledger) -> Bool {
  every draw in stock.draws { not has_expired(day, draw.lot) }
}

pub fn passes(day: Book, stock: Ledger) -> Bool {
  claim if result { is_fresh(day, stock) }

  not stock.draws.any(draw => day.is_out_of_date(draw.lot))
}

// Has each lot's date. Undated stock has none, and nor has a batch on a day with no `today`.
pub fn use_by(day: Book, stock: Ledger) -> List<Date?> {
  claim result.size == stock.lots.size

  // A batch never outlasts its recipe's `keeps`, or anything that went into it.
  claim every lot, date in result { is_no_later(date, own_date(day, stock, lot)) }
  claim none_outlasts(stock.draws, result)

  // Nor is its date any sooner than that.
  claim every lot in 0..result.size { has_cause(day, stock, result, lot) }

  var found = List.filled_by(stock.lots.size, lot => own_date(day, stock, lot))
  loop {
    var has_changed = false
    for at, draw in stock.draws {
      invariant has_changed or none_outlasts(stock.draws[..at], found)

      :batch(batch) = draw.into else continue
      (outer, some(inner)) = (found[batch], found[draw.lot]) else continue
      if outer is some(date) and date <= inner { continue }
      found[batch] = inner
      has_changed = true
    }

    if not has_changed { return found }
  }
}

// No later date can be written, or read back.
const last_date = Date { year: 9999, month: 12, day: 31 }

// The date that a lot has before anything goes into it.
fn own_date(day: Book, stock: Ledger, lot: LotId) -> Date? {
  if lot < day.first_batch() { return day.item_at(lot)?.use_by }
  :recipe(recipe) = day.foods[stock.lots[lot].food].kind else panic("a batch is of a recipe")
  (try day.today).plus_days(recipe.keeps) else last_date
}

spec fn is_no_later(first: Date?, second: Date?) -> Bool {
  limit = second else return true
  first is some(date) and date <= limit
}

spec fn none_outlasts(draws: [Draw], found: [Date?]) -> Bool {
  every draw in draws {
    if draw.into is :batch(batch) {
      batch < found.size and draw.lot < found.size and is_no_later(found[batch], found[draw.lot])
    }
  }
}

spec fn has_cause(day: Book, stock: Ledger, found: [Date?], lot: LotId) -> Bool {
  found[lot] == own_date(day, stock, lot) or any draw in stock.draws {
    draw.into == :batch(lot) and is_no_later(found[draw.lot], found[lot])
  }
}
