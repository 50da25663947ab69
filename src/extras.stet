// Hands out spare portions on their last day. The meals are settled by then, so an extra can only
// take what nobody was going to eat.
import ./book { Book, DinerId }
import ./dates
import ./kitchen
import ./ledger { Draw, Ledger, LotId }
import ./quantity
import ./worksheet

// Adds a draw for each extra, in turn.
pub fn hand_out(day: Book, settled: Ledger) -> Ledger {
  var stock = copy settled
  if day.extras.is_empty() { return stock }

  spare = spare_lots(day, settled)
  made_with = worksheet.made_with(day, settled)
  amount = quantity.one.amount
  for diner in turns(day, settled) {
    forbidden = kitchen.forbidden_foods(day, day.diners[diner].excludes)
    for lot in spare {
      if forbidden.has(stock.lots[lot].food) or forbidden.has_any(made_with[lot]) { continue }
      if stock.reserve(Draw { lot, amount, need: none, into: :extra(diner) }) { break }
    }
  }

  stock
}

// In the sequence that they're offered. A food's lots of one date are already the pantry's as they
// were read, and then today's batches by number.
fn spare_lots(day: Book, stock: Ledger) -> List<LotId> {
  today = day.today else panic("extras are refused without `today`")
  use_by = dates.use_by(day, stock)
  var spare = List<LotId>()
  for food in day.extras {
    for id, lot in stock.lots {
      if lot.food == food and use_by[id] == today and stock.left[id] > 0 { spare.push(id) }
    }
  }

  spare
}

// Those who get no food come first, and each group goes by their first orders.
fn turns(day: Book, stock: Ledger) -> List<DinerId> {
  var fed = Set<DinerId>()
  for draw in stock.draws {
    if draw.into is :meal(order) { fed.add(day.orders[order].diner) }
  }

  Set.of(day.orders.map(order => order.diner)).keys().sorted_by(diner => fed.has(diner))
}
