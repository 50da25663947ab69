// The sequence in which a search tries each need's alternatives.
import bitset { BitSet }
import ./book { Book, FoodId, NeedId, Part }
import ./kitchen { DietId, Kitchen }

pub type Ranking {
  scarcity: List<Int>,  // How many times each food, or one in it, has stalled a search.
  prices: List<List<F64>>,  // For each diet, since a cheap way is no use to those who can't eat it.
  put_off: Map<NeedId, BitSet> = Map(),  // The alternatives that are tried last.
}

// Nothing is scarce yet, so the alternatives that suit a diner and are in stock come in the cook's
// own order.
pub fn Ranking.new(kitchen: Kitchen) -> Ranking {
  count = kitchen.day.foods.size
  var ranking = Ranking {
    scarcity: List.filled(count, 0),
    prices: List.filled(kitchen.diets.size, List.filled(count, F64.infinity())),
  }

  ranking.reprice(kitchen, BitSet.new().complement(count))
  ranking
}

// Gives more weight to using little of these foods.
pub fn Ranking.spare(edit self, kitchen: Kitchen, foods: BitSet) {
  var affected = BitSet.new()
  for id, inside in kitchen.reach {
    if inside.has_any(foods) { affected.add(id) }
  }

  for food in affected.iter() { @scarcity[food] += 1 }
  @reprice(kitchen, affected)
}

// Puts last each alternative that might need cooking, other than this one.
pub fn Ranking.put_off_cooking(edit self, day: Book, need: NeedId, kept: Size) {
  var others = BitSet.new()
  for at, parts in day.needs[need].alternatives {
    if at != kept and parts.any(part => day.foods[part.food].kind is :recipe(_)) { others.add(at) }
  }

  @put_off[need] = others
}

// The first alternative to try, or the one after `tried`. Ties stay as they were written.
pub fn Ranking.next_cheapest(self, day: Book, diet: DietId, need: NeedId, tried: Size?) -> Size {
  passed = tried.map(at => @place(day, diet, need, at))
  var best: (F64, Size)? = none
  for at in 0..day.needs[need].alternatives.size {
    place = @place(day, diet, need, at)
    if passed is some(last) and place <= last { continue }
    if best is some(cheapest) and cheapest < place { continue }
    best = place
  }

  (best else panic("a search stops after the last alternative")).1
}

fn Ranking.place(self, day: Book, diet: DietId, need: NeedId, at: Size) -> (F64, Size) {
  if @put_off.get(need) is some(last) and last.has(at) { return (F64.infinity(), at) }
  (cost(day.needs[need].alternatives[at], @prices[diet]), at)
}

// What a diet forbids, or has no use for, keeps its infinite price.
fn Ranking.reprice(edit self, kitchen: Kitchen, foods: BitSet) {
  for id, diet in kitchen.diets {
    var usable = copy foods
    usable.retain_all(diet.menu)
    usable.remove_all(diet.forbidden)
    for food in usable.iter() { @prices[id][food] = @unit_price(kitchen, id, food) }
  }
}

// An ingredient's whole stock costs its scarcity. A recipe costs its cheapest alternatives, or less
// if it has plenty of leftovers, which are priced like stock. If those were free, one portion would
// make the dish look free for everybody. Prices only guide the search, so they needn't be exact.
fn Ranking.unit_price(self, kitchen: Kitchen, diet: DietId, id: FoodId) -> F64 {
  food = kitchen.day.foods[id]
  :recipe(recipe) = food.kind else return @stock_price(id, F64(food.stock))

  var ready = 0.0
  for leftover in kitchen.leftovers[id] {
    if not leftover.made_with.has_any(kitchen.diets[diet].forbidden) {
      ready += F64(leftover.amount)
    }
  }

  fresh = batch_cost(kitchen.day, recipe.needs, @prices[diet]) / F64(recipe.makes)
  min(fresh, @stock_price(id, ready))
}

fn Ranking.stock_price(self, id: FoodId, stock: F64) -> F64 {
  if stock == 0.0 { F64.infinity() } else { F64(@scarcity[id]) / stock }
}

// Even if every line is optional, one of them has to be met.
fn batch_cost(day: Book, lines: [NeedId], prices: [F64]) -> F64 {
  var total = 0.0, cheapest_with_food = F64.infinity()
  for line in lines {
    var cheapest = F64.infinity()
    for parts in day.needs[line].alternatives {
      price = cost(parts, prices)
      cheapest = min(cheapest, price)
      if not parts.is_empty() { cheapest_with_food = min(cheapest_with_food, price) }
    }

    total += cheapest
  }

  max(total, cheapest_with_food)
}

fn cost(parts: [Part], prices: [F64]) -> F64 {
  parts.sum(part => F64(part.amount) * prices[part.food])
}
