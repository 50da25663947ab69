// The numbers that the cook works from, before they're turned into text.
import bitset { BitSet }
import ./audit
import ./book { Book }
import ./dates
import ./diet
import ./ledger { Draw, Ledger, LotId }
import ./plan { Plan }
import ./quantity { Amount }

// The book lists each recipe after those that it calls for, which makes that a cooking order.
pub fn cooking_order(made: Plan) -> List<LotId> {
  // Each batch is there once, and nothing else is.
  claim result.size == made.draft.stock.lots.size - made.day.first_batch()
  claim every batch in made.day.first_batch()..made.draft.stock.lots.size { result.has(batch) }

  // No batch needs one that hasn't been cooked yet.
  claim every draw in made.draft.stock.draws {
    every at, batch in result {
      every later in at..result.size {
        not (draw.into == :batch(batch) and draw.lot == result[later])
      }
    }
  }

  lots = made.draft.stock.lots
  first = made.day.first_batch()
  batches = List.filled_by(lots.size - first, offset => LotId(first + offset))
  prove every batch in first..lots.size { batches[batch - first] == batch }
  batches.sorted_by(batch => lots[batch].food)
}

pub data Pick { lot: LotId, amount: Amount, leaves: Amount }

pub fn picks(made: Plan) -> List<Pick> {
  // Each is just what the batches, meals and extras take from the pantry, and leaves the rest.
  claim every pick in result { is_right(made, pick) }

  // All that they take is listed, and once.
  claim every lot in 0..made.day.first_batch() {
    result.count(pick => pick.lot == lot)
      == if ledger.drawn(made.draft.stock.draws, lot) == 0 { 0 } else { 1 }
  }

  var picked = List<Pick>()
  for lot in 0..made.day.first_batch() {
    invariant every other in 0..made.day.first_batch() {
      picked.count(pick => pick.lot == other)
        == if other >= lot or ledger.drawn(made.draft.stock.draws, other) == 0 { 0 } else { 1 }
    }

    (size, leaves) = (made.draft.stock.lots[lot].size, made.draft.stock.left[lot])
    if leaves != size { picked.push(Pick { lot, amount: size - leaves, leaves }) }
  }

  picked
}

spec fn is_right(made: Plan, pick: Pick) -> Bool {
  pick.lot < made.day.first_batch()
    and pick.amount == ledger.drawn(made.draft.stock.draws, pick.lot)
    and pick.amount + pick.leaves
      == if made.day.item_at(pick.lot) is some(item) {
        item.amount
      } else {
        made.day.foods[pick.lot].stock
      }
}

// What's left of each lot at the end of the day, if anything is.
pub data Remains { thrown_away: List<LotId> = [], carried: List<LotId> = [] }

pub fn remains(made: Plan) -> Remains {
  // Nothing is lost or invented. All of each lot is used, thrown away or carried.
  claim every id, lot in made.draft.stock.lots {
    rest = lot.size - ledger.drawn(made.draft.stock.draws, id)
    rest == made.draft.stock.left[id] and times_listed(result, id) == if rest == 0 { 0 } else { 1 }
  }

  // Food is thrown away just when it's past its date.
  claim every lot in result.thrown_away { dates.has_expired(made.day, lot) }
  claim every lot in result.carried { not dates.has_expired(made.day, lot) }

  var found = Remains {}
  for lot, amount in made.draft.stock.left {
    invariant every other, rest in made.draft.stock.left {
      times_listed(found, other) == if other >= lot or rest == 0 { 0 } else { 1 }
    }

    if amount == 0 { continue }
    if made.day.is_out_of_date(lot) { found.thrown_away.push(lot) } else { found.carried.push(lot) }
  }

  found
}

spec fn times_listed(found: Remains, lot: Int) -> Int {
  found.thrown_away.count(each => each == lot) + found.carried.count(each => each == lot)
}

// For each lot, every ingredient and recipe that went in, through all batches and leftovers.
pub fn made_with(day: Book, stock: Ledger) -> List<BitSet> {
  claim result.size == stock.lots.size

  // All that's in a lot, at any depth, is in its own food or in one of these.
  claim every lot in 0..stock.lots.size {
    every food: Int {
      every depth: Int {
        if audit.has_inside(day, stock, lot, food, depth) {
          is_named(day, stock, result, lot, food)
        }
      }
    }
  } by {
    named_throughout(day, stock, result, lot, food, depth)
  }

  var found = List.filled_by(stock.lots.size, lot => BitSet.of(day.made_with(lot)))
  loop {
    var has_changed = false
    for at, draw in stock.draws {
      invariant has_changed or names_sources(stock, stock.draws[..at], found)

      :batch(batch) = draw.into else continue
      var inner = copy found[draw.lot]
      inner.add(stock.lots[draw.lot].food)
      if found[batch].has_all(inner) { continue }
      found[batch].add_all(inner)
      has_changed = true
    }

    if not has_changed { return found }
  }
}

spec fn is_named(day: Book, stock: Ledger, found: [BitSet], lot: Int, food: Int) -> Bool {
  any outer: Int {
    (outer == stock.lots[lot].food or found[lot].has(outer))
      and any depth: Int { diet.contains(day.foods, outer, food, depth) }
  }
}

// Each batch names every lot that went into it, and all that those name.
spec fn names_sources(stock: Ledger, draws: [Draw], found: [BitSet]) -> Bool {
  every draw in draws {
    if draw.into is :batch(batch) and batch < found.size {
      found[batch].has(stock.lots[draw.lot].food) and found[batch].has_all(found[draw.lot])
    }
  }
}

proof fn named_throughout(
  day: Book,
  stock: Ledger,
  found: [BitSet],
  lot: Int,
  food: Int,
  depth: Int,
) {
  require 0 <= lot < found.size == stock.lots.size and names_sources(stock, stock.draws, found)
  require every id in 0..found.size {
    every part in day.made_with(id) { found[id].has(part) }
  }

  claim if audit.has_inside(day, stock, lot, food, depth) { is_named(day, stock, found, lot, food) }
  decreases depth

  if depth > 0 {
    prove every draw in stock.draws {
      if audit.has_inside(day, stock, draw.lot, food, depth - 1) {
        is_named(day, stock, found, draw.lot, food)
      }
    } by {
      named_throughout(day, stock, found, draw.lot, food, depth - 1)
    }
  }
}
