// The numbers that the cook works from, before they're turned into text.
import ./book { FoodId }
import ./ledger { LotId }
import ./plan { Plan }
import ./quantity { Amount }

// The book lists each recipe after those that it calls for, which makes that a cooking order.
pub fn cooking_order(made: Plan) -> List<LotId> {
  // Each batch is there once, and nothing else is.
  claim result.size == made.draft.stock.lots.size - made.day.foods.size
  claim every batch in made.day.foods.size..made.draft.stock.lots.size { result.has(batch) }

  // No batch needs one that hasn't been cooked yet.
  claim every draw in made.draft.stock.draws {
    every at, batch in result {
      every later in at..result.size {
        not (draw.into == :batch(batch) and draw.lot == result[later])
      }
    }
  }

  lots = made.draft.stock.lots
  first = made.day.foods.size
  batches = List.filled_by(lots.size - first, offset => LotId(first + offset))
  prove every batch in first..lots.size { batches[batch - first] == batch }
  batches.sorted_by(batch => lots[batch].food)
}

pub data Pick { food: FoodId, amount: Amount, leaves: Amount }

pub fn picks(made: Plan) -> List<Pick> {
  // Each is just what the batches and meals take from the pantry, and leaves the rest.
  claim every pick in result { is_right(made, pick) }

  // All that they take is listed, and once.
  claim every food in 0..made.day.foods.size {
    result.count(pick => pick.food == food)
      == if ledger.drawn(made.draft.stock.draws, food) == 0 { 0 } else { 1 }
  }

  var picked = List<Pick>()
  for id, food in made.day.foods {
    invariant every other in 0..made.day.foods.size {
      picked.count(pick => pick.food == other)
        == if other >= id or ledger.drawn(made.draft.stock.draws, other) == 0 { 0 } else { 1 }
    }

    leaves = made.draft.stock.left[id]
    if leaves != food.stock {
      picked.push(Pick { food: id, amount: food.stock - leaves, leaves })
    }
  }

  picked
}

spec fn is_right(made: Plan, pick: Pick) -> Bool {
  pick.food < made.day.foods.size
    and pick.amount == ledger.drawn(made.draft.stock.draws, pick.food)
    and pick.amount + pick.leaves == made.day.foods[pick.food].stock
}
