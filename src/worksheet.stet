// The numbers that the cook works from, before they're turned into text.
import ./audit
import ./dates
import ./diet
import ./ledger
import ./plan { Plan }
import ./quantity { Amount }
import ./book { LotId }

// The book lists each recipe after those that it calls for, which makes that a cooking order.
pub fn cooking_order(made: Plan) -> List<LotId> {
  // Each batch is there once, and nothing else is.
  claim result.size == made.draft.stock.lots.size - made.day.first_batch()
  claim every batch in made.day.first_batch()..made.draft.stock.lots.size { result.has(batch) }

  // No batch needs one that hasn't been cooked yet.
  claim every draw in made.draft.stock.draws {
    every at, batch in result {
      every later in at..result.size {
        not (draw.into == :batch(batch) and draw.lot == result[later])
      }
    }
  }

  lots = made.draft.stock.lots
  first = made.day.first_batch()
  batches = List.filled_by(lots.size - first, offset => LotId(first + offset))
  prove every batch in first..lots.size { batches[batch - first] == batch }
  batches.sorted_by(batch => lots[batch].food)
}

pub data Pick { lot: LotId, amount: Amount, leaves: Amount }

pub fn picks(made: Plan) -> List<Pick> {
  // Each is just what the batches, meals and extras take from the pantry, and leaves the rest.
  claim every pick in result { is_right(made, pick) }

  // All that they take is listed, and once.
  claim every lot in 0..made.day.first_batch() {
    result.count(pick => pick.lot == lot)
      == if ledger.drawn(made.draft.stock.draws, lot) == 0 { 0 } else { 1 }
  }

  var picked = List<Pick>()
  for lot in 0..made.day.first_batch() {
    invariant every other in 0..made.day.first_batch() {
      picked.count(pick => pick.lot == other)
        == if other >= lot or ledger.drawn(made.draft.stock.draws, other) == 0 { 0 } else { 1 }
    }

    (size, leaves) = (made.draft.stock.lots[lot].size, made.draft.stock.left[lot])
    if leaves != size { picked.push(Pick { lot, amount: size - leaves, leaves }) }
  }

  picked
}

spec fn is_right(made: Plan, pick: Pick) -> Bool {
  pick.lot < made.day.first_batch()
    and pick.amount == ledger.drawn(made.draft.stock.draws, pick.lot)
    and pick.amount + pick.leaves
      == if made.day.item_at(pick.lot) is some(item) {
        item.amount
      } else {
        made.day.foods[pick.lot].stock
      }
}

// What's left of each lot at the end of the day, if anything is.
pub data Remains { thrown_away: List<LotId> = [], carried: List<LotId> = [] }

pub fn remains(made: Plan) -> Remains {
  // Nothing is lost or invented. All of each lot is used, thrown away or carried.
  claim every id, lot in made.draft.stock.lots {
    rest = lot.size - ledger.drawn(made.draft.stock.draws, id)
    rest == made.draft.stock.left[id] and times_listed(result, id) == if rest == 0 { 0 } else { 1 }
  }

  // Food is thrown away just when it's past its date.
  claim every lot in result.thrown_away { dates.has_expired(made.day, lot) }
  claim every lot in result.carried { not dates.has_expired(made.day, lot) }

  var found = Remains {}
  for lot, amount in made.draft.stock.left {
    invariant every other, rest in made.draft.stock.left {
      times_listed(found, other) == if other >= lot or rest == 0 { 0 } else { 1 }
    }

    if amount == 0 { continue }
    if made.day.is_out_of_date(lot) { found.thrown_away.push(lot) } else { found.carried.push(lot) }
  }

  found
}

spec fn times_listed(found: Remains, lot: Int) -> Int {
  found.thrown_away.count(each => each == lot) + found.carried.count(each => each == lot)
}
