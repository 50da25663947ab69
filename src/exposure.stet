// Finds what a diner is served of an excluded ingredient's contents. The plan allows that, since
// the files can't say whether the ingredient is a group, like nuts, or a product, like butter.
import bitset { BitSet }
import ./audit
import ./book { Book, DinerId, Food, FoodId }
import ./diet
import ./ledger { Draw, Ledger }

pub fn served_contents(day: Book, stock: Ledger, diner: DinerId, excluded: FoodId) -> List<FoodId> {
  require excluded < day.foods.size

  // No food is overlooked, however deep it is in the ingredient, or in a meal or an extra.
  claim every food in 0..day.foods.size {
    if is_among_contents(day.foods, excluded, food) and is_served(day, stock, diner, food) {
      result.has(food)
    }
  }

  var found = contents_of(day.foods, excluded)
  if found.is_empty() { return [] }

  found.retain_all(served_foods(day, stock, diner))
  found.list()
}

pub fn contents_of(foods: [Food], outer: FoodId) -> BitSet {
  claim every food: Int {
    if is_among_contents(foods, outer, food) { result.has(food) }
  }

  :ingredient(contents) = foods[outer].kind else return BitSet.new()
  with_contents(foods, BitSet.of(contents))
}

pub spec fn is_among_contents(foods: [Food], outer: Int, food: Int) -> Bool {
  foods.get(outer) is some(ingredient)
    and ingredient.kind is :ingredient(contents)
    and any part in contents {
      any depth: Int { diet.contains(foods, part, food, depth) }
    }
}

spec fn is_served(day: Book, stock: Ledger, diner: Int, food: Int) -> Bool {
  any draw in stock.draws {
    ledger.is_serving(day, draw, diner)
      and any depth: Int { audit.has_inside(day, stock, draw.lot, food, depth) }
  }
}

fn served_foods(day: Book, stock: Ledger, diner: DinerId) -> BitSet {
  claim every food: Int {
    if is_served(day, stock, diner, food) { result.has(food) }
  }

  lots = served_lots(day, stock, diner)
  var outer = BitSet.new()
  for id, lot in stock.lots {
    invariant every done in 0..id {
      if lots.has(done) {
        outer.has(stock.lots[done].food) and every part in day.made_with(done) { outer.has(part) }
      }
    }

    if not lots.has(id) { continue }
    outer.add(lot.food)
    outer.add_all(BitSet.of(day.made_with(id)))
  }

  foods = with_contents(day.foods, outer)
  prove every lot: Int {
    every food: Int {
      every depth: Int {
        if lots.has(lot) and audit.has_inside(day, stock, lot, food, depth) { foods.has(food) }
      }
    }
  } by {
    batches_throughout(day, stock, lots, foods, lot, food, depth)
  }

  foods
}

// All that went into each of these lots is one of them too.
spec fn has_all_sources(draws: [Draw], lots: BitSet) -> Bool {
  every draw in draws {
    if draw.into is :batch(batch) and lots.has(batch) { lots.has(draw.lot) }
  }
}

fn served_lots(day: Book, stock: Ledger, diner: DinerId) -> BitSet {
  claim every draw in stock.draws {
    if ledger.is_serving(day, draw, diner) { result.has(draw.lot) }
  }

  claim has_all_sources(stock.draws, result)

  var lots = BitSet.new()
  loop {
    var has_changed = false
    for at, draw in reverse stock.draws {
      invariant has_changed or has_all_sources(stock.draws[at..], lots)

      is_theirs = match draw.into {
        :meal(order) => day.orders[order].diner == diner
        :extra(given) => given == diner
        :batch(batch) => lots.has(batch)
      }

      if is_theirs and lots.add(draw.lot) { has_changed = true }
    }

    if not has_changed { return lots }
  }
}

// From `first` on, all that each of these foods contains is one of them too.
spec fn has_all_contents(foods: [Food], found: BitSet, first: Int) -> Bool {
  every id, food in foods {
    if id >= first and found.has(id) and food.kind is :ingredient(contents) {
      every part in contents { found.has(part) }
    }
  }
}

// These foods, and all that they contain at any depth.
pub fn with_contents(foods: [Food], outer: BitSet) -> BitSet {
  claim every id: Int {
    if outer.has(id) { result.has(id) }
  }

  claim has_all_contents(foods, result, 0)
  claim every id: Int {
    every food: Int {
      every depth: Int {
        if outer.has(id) and diet.contains(foods, id, food, depth) { result.has(food) }
      }
    }
  } by {
    contents_throughout(foods, result, id, food, depth)
  }

  var found = copy outer
  for id, food in reverse foods {
    if not found.has(id) { continue }
    :ingredient(contents) = food.kind else continue
    if contents.any(part => part >= id) { panic("the book lists a food after its contents") }
    found.add_all(BitSet.of(contents))
  }

  found
}

proof fn contents_throughout(foods: [Food], found: BitSet, outer: Int, inner: Int, depth: Int) {
  require has_all_contents(foods, found, 0)
  claim if found.has(outer) and diet.contains(foods, outer, inner, depth) { found.has(inner) }
  decreases depth

  if depth > 0 and 0 <= outer < foods.size and foods[outer].kind is :ingredient(contents) {
    prove every part in contents {
      if found.has(part) and diet.contains(foods, part, inner, depth - 1) { found.has(inner) }
    } by {
      contents_throughout(foods, found, part, inner, depth - 1)
    }
  }
}

proof fn batches_throughout(
  day: Book,
  stock: Ledger,
  lots: BitSet,
  foods: BitSet,
  lot: Int,
  food: Int,
  depth: Int,
) {
  require has_all_sources(stock.draws, lots) and has_all_contents(day.foods, foods, 0)
  require every id, each in stock.lots {
    if lots.has(id) {
      foods.has(each.food) and every part in day.made_with(id) { foods.has(part) }
    }
  }

  claim if lots.has(lot) and audit.has_inside(day, stock, lot, food, depth) { foods.has(food) }
  decreases depth

  if not 0 <= lot < stock.lots.size { return }
  contents_throughout(day.foods, foods, stock.lots[lot].food, food, depth)

  if depth > 0 {
    prove every draw in stock.draws {
      if lots.has(draw.lot) and audit.has_inside(day, stock, draw.lot, food, depth - 1) {
        foods.has(food)
      }
    } by {
      batches_throughout(day, stock, lots, foods, draw.lot, food, depth - 1)
    }
  }
}
