// Checks a finished plan against each diner's exclusions. It reads only the ledger, so it doesn't
// rely on what the search believed was in each batch.
import ./book { Book, DinerId, FoodId }
import ./diet
import ./ledger { Draw, Ledger }

// The food is somewhere in the lot: in its recorded contents, in what a leftover was made with, or
// in a lot that was cooked into it.
pub spec fn has_inside(day: Book, stock: Ledger, lot: Int, food: Int, depth: Int) -> Bool {
  decreases depth

  if not 0 <= lot < stock.lots.size { return false }
  if diet.contains(day.foods, stock.lots[lot].food, food, depth) { return true }
  if any part in day.made_with(lot) { diet.contains(day.foods, part, food, depth) } { return true }
  depth > 0 and any draw in stock.draws {
    goes_into(draw, lot) and has_inside(day, stock, draw.lot, food, depth - 1)
  }
}

spec fn goes_into(draw: Draw, lot: Int) -> Bool { draw.into is :batch(batch) and batch == lot }

// All that's in the lot, at any depth, is recorded and isn't excluded.
spec fn suits(day: Book, stock: Ledger, lot: Int, excludes: [FoodId]) -> Bool {
  every food: Int {
    every depth: Int {
      if has_inside(day, stock, lot, food, depth) { diet.is_harmless(day.foods, excludes, food) }
    }
  }
}

spec fn is_safe_for(day: Book, stock: Ledger, diner: Int, excludes: [FoodId]) -> Bool {
  every draw in stock.draws {
    if ledger.is_serving(day, draw, diner) { suits(day, stock, draw.lot, excludes) }
  }
}

// No meal or extra contains anything that's unrecorded, or that its diner excludes.
pub spec fn is_safe(day: Book, stock: Ledger) -> Bool {
  every id, diner in day.diners { is_safe_for(day, stock, id, diner.excludes) }
}

pub fn passes(day: Book, stock: Ledger) -> Bool {
  claim if result { is_safe(day, stock) }

  for diner in 0..day.diners.size {
    if not passes_for(day, stock, diner) { return false }
  }

  true
}

fn passes_for(day: Book, stock: Ledger, diner: DinerId) -> Bool {
  require diner < day.diners.size
  claim if result { is_safe_for(day, stock, diner, day.diners[diner].excludes) }

  excludes = day.diners[diner].excludes
  allowed = diet.allowed_foods(day.foods, excludes)
  clean = clean_lots(day, stock, allowed)
  prove every lot in 0..clean.size {
    if clean[lot] { suits(day, stock, lot, excludes) }
  } by {
    prove every food: Int {
      every depth: Int {
        if clean[lot] and has_inside(day, stock, lot, food, depth) {
          diet.is_harmless(day.foods, excludes, food)
        }
      }
    } by {
      clean_throughout(day, stock, excludes, allowed, clean, lot, food, depth)
    }
  }

  for draw in stock.draws {
    is_theirs = match draw.into {
      :meal(order) => day.orders[order].diner == diner
      :extra(given) => given == diner
      :batch(_) => false
    }

    if is_theirs and not clean[draw.lot] { return false }
  }

  true
}

// A clean lot is of an allowed food, and only clean lots went into it.
spec fn is_settled(day: Book, stock: Ledger, allowed: [Bool], clean: [Bool]) -> Bool {
  has_allowed_foods(day, stock, allowed, clean) and every draw in stock.draws {
    if draw.into is :batch(batch) and batch < clean.size and clean[batch] { clean[draw.lot] }
  }
}

spec fn has_allowed_foods(day: Book, stock: Ledger, allowed: [Bool], clean: [Bool]) -> Bool {
  clean.size == stock.lots.size and every id, lot in stock.lots {
    if clean[id] {
      lot.food < allowed.size
        and allowed[lot.food]
        and every part in day.made_with(id) { part < allowed.size and allowed[part] }
    }
  }
}

fn clean_lots(day: Book, stock: Ledger, allowed: [Bool]) -> List<Bool> {
  claim is_settled(day, stock, allowed, result)

  var clean = List.filled_by(stock.lots.size, id => {
    allowed[stock.lots[id].food] and day.made_with(id).all(part => allowed[part])
  })

  loop {
    invariant has_allowed_foods(day, stock, allowed, clean)

    var has_changed = false
    for at, draw in stock.draws {
      invariant has_changed or every seen in stock.draws[..at] {
        if seen.into is :batch(batch) and batch < clean.size and clean[batch] { clean[seen.lot] }
      }

      if draw.into is :batch(batch) and clean[batch] and not clean[draw.lot] {
        clean[batch] = false
        has_changed = true
      }
    }

    if not has_changed { return clean }
  }
}

proof fn clean_throughout(
  day: Book,
  stock: Ledger,
  excludes: [FoodId],
  allowed: [Bool],
  clean: [Bool],
  lot: Int,
  food: Int,
  depth: Int,
) {
  require diet.follows_rule(day.foods, excludes, allowed) and is_settled(day, stock, allowed, clean)
  require 0 <= lot < clean.size
  claim if clean[lot] and has_inside(day, stock, lot, food, depth) {
    diet.is_harmless(day.foods, excludes, food)
  }

  decreases depth

  if not clean[lot] { return }
  diet.allowed_throughout(day.foods, excludes, allowed, stock.lots[lot].food, food, depth)
  prove every part in day.made_with(lot) {
    if diet.contains(day.foods, part, food, depth) { diet.is_harmless(day.foods, excludes, food) }
  } by {
    diet.allowed_throughout(day.foods, excludes, allowed, part, food, depth)
  }

  if depth > 0 {
    prove every draw in stock.draws {
      if goes_into(draw, lot) and has_inside(day, stock, draw.lot, food, depth - 1) {
        diet.is_harmless(day.foods, excludes, food)
      }
    } by {
      clean_throughout(day, stock, excludes, allowed, clean, draw.lot, food, depth - 1)
    }
  }
}
