// Hands out spare portions on their last day. The meals are settled by then, so an extra can only
// take what nobody was going to eat.
import bitset { BitSet }
import ./audit
import ./book { Book, DinerId, LotId }
import ./dates
import ./exposure
import ./kitchen
import ./ledger { Draw, Ledger }
import ./made_with
import ./quantity

pub spec fn nobody_gets_two(stock: Ledger) -> Bool {
  every diner: DinerId { stock.draws.count(draw => draw.into == :extra(diner)) <= 1 }
}

// Amounts are in thousandths. This doesn't use `quantity.one`, since the code does.
spec fn is_one_portion(amount: Int) -> Bool { amount == 1000 }

// The lot is of a named food, and wouldn't keep until tomorrow.
spec fn is_on_offer(day: Book, stock: Ledger, lot: LotId) -> Bool {
  lot < stock.lots.size
    and day.extras.has(stock.lots[lot].food)
    and day.today is some(today)
    and dates.use_by(day, stock)[lot] == today
}

// The lot has none of the contents of an ingredient that the diner excludes, at any depth of
// either.
spec fn needs_no_warning(day: Book, stock: Ledger, lot: LotId, diner: DinerId) -> Bool {
  diner < day.diners.size and every excluded in day.diners[diner].excludes {
    every food: Int {
      every depth: Int {
        not (exposure.is_among_contents(day.foods, excluded, food)
          and audit.has_inside(day, stock, lot, food, depth))
      }
    }
  }
}

// Adds a draw for each extra, in turn.
pub fn hand_out(day: Book, settled: Ledger) -> Ledger {
  require settled.draws.all(draw => draw.into is not :extra(_))

  // Nothing is cooked, and every batch and meal keeps just what it had.
  claim result.lots == settled.lots and result.grew_from(settled)
  claim every draw in result.draws[settled.draws.size..] { draw.into is :extra(_) }

  // Each extra is one whole portion, from one lot.
  claim every draw in result.draws {
    if draw.into is :extra(_) {
      is_one_portion(draw.amount) and is_on_offer(day, settled, draw.lot)
    }
  }

  claim nobody_gets_two(result)

  // No extra gives its diner anything to be warned of.
  claim every draw in result.draws {
    if draw.into is :extra(diner) { needs_no_warning(day, settled, draw.lot, diner) }
  }

  var stock = copy settled
  if day.extras.is_empty() { return stock }

  spare = spare_lots(day, settled)
  inside = foods_inside(day, settled, spare)
  amount = quantity.one.amount
  diners = turns(day, settled)
  for at, diner in diners {
    invariant every other: DinerId {
      stock.draws.count(draw => draw.into == :extra(other))
        <= diners[..at].count(each => each == other)
    }

    avoided = avoided_foods(day, diner)
    for position, lot in spare {
      if stock.left[lot] < amount or inside[position].has_any(avoided) { continue }
      if not stock.reserve(Draw { lot, amount, need: none, into: :extra(diner) }) {
        panic("a whole portion was left")
      }

      break
    }
  }

  stock
}

// In the sequence that they're offered. A food's lots of one date are already the pantry's as they
// were read, and then today's batches by number.
fn spare_lots(day: Book, stock: Ledger) -> List<LotId> {
  claim every lot in result { is_on_offer(day, stock, lot) }

  today = day.today else panic("extras are refused without `today`")
  use_by = dates.use_by(day, stock)
  var spare = List<LotId>()
  for food in day.extras {
    for id, lot in stock.lots {
      if lot.food == food and use_by[id] == today and stock.left[id] > 0 { spare.push(id) }
    }
  }

  spare
}

// For each of these lots, all that's in it at any depth.
fn foods_inside(day: Book, stock: Ledger, lots: [LotId]) -> List<BitSet> {
  claim result.size == lots.size
  claim every at, lot in lots {
    every food: Int {
      every depth: Int {
        if audit.has_inside(day, stock, lot, food, depth) { result[at].has(food) }
      }
    }
  }

  sources = made_with.of_all_lots(day, stock)
  lots.map(lot => {
    var outer = copy sources[lot]
    outer.add(stock.lots[lot].food)
    exposure.with_contents(day.foods, outer)
  })
}

// Nobody is owed an extra, so what would only be warned of in a meal is kept out of one too.
fn avoided_foods(day: Book, diner: DinerId) -> BitSet {
  require diner < day.diners.size
  claim every excluded in day.diners[diner].excludes {
    every food: Int {
      if exposure.is_among_contents(day.foods, excluded, food) { result.has(food) }
    }
  }

  excludes = day.diners[diner].excludes
  var avoided = kitchen.forbidden_foods(day, excludes)
  for excluded in excludes { avoided.add_all(exposure.contents_of(day.foods, excluded)) }
  avoided
}

// Those who get no food come first, and each group goes by their first orders.
fn turns(day: Book, stock: Ledger) -> List<DinerId> {
  claim every diner: DinerId { result.count(each => each == diner) <= 1 }

  var fed = Set<DinerId>()
  for draw in stock.draws {
    if draw.into is :meal(order) { fed.add(day.orders[order].diner) }
  }

  Set.of(day.orders.map(order => order.diner)).keys().sorted_by(diner => fed.has(diner))
}
