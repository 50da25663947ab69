// Works out what each batch is made with: every ingredient and recipe that went in, through all the
// batches and leftovers inside it. An ingredient's own contents are left to the book.
//
// The checks in audit.stet and exposure.stet work this out for themselves, and have to stay apart.
import bitset { BitSet }
import ./audit
import ./book { Book, LotId }
import ./diet
import ./ledger { Draw, Ledger }

// What the planner keeps for a draft. It has each leftover and each finished batch.
pub type MadeWith = Map<LotId, BitSet>

// This is empty unless the lot is a leftover in the pantry.
pub fn of_leftover(day: Book, lot: LotId) -> BitSet { BitSet.of(day.made_with(lot)) }

// A leftover in the pantry is a batch that's already cooked.
pub fn of_leftovers(day: Book) -> MadeWith {
  var known = MadeWith()
  for at, item in day.dated {
    lot = day.dated_lot(at)
    if item.origin is not none { known[lot] = of_leftover(day, lot) }
  }

  known
}

// For a batch that has just been finished. All the batches that went into it have to be known.
pub fn of_batch(stock: Ledger, known: MadeWith, batch: LotId) -> BitSet {
  var foods = BitSet.new()
  for draw in stock.draws[stock.lots[batch].since..] {
    if draw.into == :batch(batch) { add_source(edit foods, stock, known, draw.lot) }
  }

  foods
}

// Makes the whole table again, for a draft whose draws have been changed.
pub fn of_batches(day: Book, stock: Ledger) -> MadeWith {
  var known = of_leftovers(day)
  for draw in ledger.in_cooking_order(stock.lots, stock.draws) {
    :batch(batch) = draw.into else continue
    var foods = BitSet.new()
    add_source(edit foods, stock, known, draw.lot)
    known.get_or_insert(batch, BitSet.new()).add_all(foods)
  }

  known
}

// A lot brings its own food, and all that it was made with.
fn add_source(edit foods: BitSet, stock: Ledger, known: MadeWith, source: LotId) {
  foods.add(stock.lots[source].food)
  if known.get(source) is some(inner) { foods.add_all(inner) }
}

// For each lot of a finished plan. Extras and tomorrow's pantry rely on this, so unlike the
// planner's table it's proved, and assumes nothing about the sequence of the draws.
pub fn of_all_lots(day: Book, stock: Ledger) -> List<BitSet> {
  claim result.size == stock.lots.size

  // All that's in a lot, at any depth, is in its own food or in one of these.
  claim every lot in 0..stock.lots.size {
    every food: Int {
      every depth: Int {
        if audit.has_inside(day, stock, lot, food, depth) {
          is_named(day, stock, result, lot, food)
        }
      }
    }
  } by {
    named_throughout(day, stock, result, lot, food, depth)
  }

  var found = List.filled_by(stock.lots.size, lot => of_leftover(day, lot))
  loop {
    var has_changed = false
    for at, draw in stock.draws {
      invariant has_changed or names_sources(stock, stock.draws[..at], found)

      :batch(batch) = draw.into else continue
      var inner = copy found[draw.lot]
      inner.add(stock.lots[draw.lot].food)
      if found[batch].has_all(inner) { continue }
      found[batch].add_all(inner)
      has_changed = true
    }

    if not has_changed { return found }
  }
}

spec fn is_named(day: Book, stock: Ledger, found: [BitSet], lot: Int, food: Int) -> Bool {
  any outer: Int {
    (outer == stock.lots[lot].food or found[lot].has(outer))
      and any depth: Int { diet.contains(day.foods, outer, food, depth) }
  }
}

// Each batch names every lot that went into it, and all that those name.
spec fn names_sources(stock: Ledger, draws: [Draw], found: [BitSet]) -> Bool {
  every draw in draws {
    if draw.into is :batch(batch) and batch < found.size {
      found[batch].has(stock.lots[draw.lot].food) and found[batch].has_all(found[draw.lot])
    }
  }
}

proof fn named_throughout(
  day: Book,
  stock: Ledger,
  found: [BitSet],
  lot: Int,
  food: Int,
  depth: Int,
) {
  require 0 <= lot < found.size == stock.lots.size and names_sources(stock, stock.draws, found)
  require every id in 0..found.size {
    every part in day.made_with(id) { found[id].has(part) }
  }

  claim if audit.has_inside(day, stock, lot, food, depth) { is_named(day, stock, found, lot, food) }
  decreases depth

  if depth > 0 {
    prove every draw in stock.draws {
      if audit.has_inside(day, stock, draw.lot, food, depth - 1) {
        is_named(day, stock, found, draw.lot, food)
      }
    } by {
      named_throughout(day, stock, found, draw.lot, food, depth - 1)
    }
  }
}
