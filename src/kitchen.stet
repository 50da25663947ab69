// The book, and what's worked out from it once for all searches.
import bitset { BitSet }
import ./book { Book, FoodId }
import ./diet
import ./made_with
import ./quantity { Amount }

pub type DietId = Size

// What's common to the diners who exclude the same foods.
pub data Diet {
  forbidden: BitSet,            // The foods that they can't be given.
  menu: BitSet = BitSet.new(),  // All that their orders might call for, at any depth.
}

// What the pantry has of a batch from an earlier day.
pub data Leftover { amount: Amount, made_with: BitSet }

pub type Kitchen {
  pub readonly day: Book,
  pub readonly diets: List<Diet>,
  // For each order, its diner's diet.
  pub readonly diet_ids: List<DietId>,
  // For each food, those of its leftovers that aren't empty.
  pub readonly leftovers: List<List<Leftover>>,
  // For each food, itself and all that its alternatives or leftovers might bring in, at any depth.
  pub readonly reach: List<BitSet>,
  // For each food, the largest amount that divides all its quantities. Sharing a batch out more
  // finely than that never helps.
  pub readonly grains: List<Amount>,
}

pub fn Kitchen.new(day: Book) -> Kitchen {
  leftovers = leftovers_of(day)
  reach = reach_of(day, leftovers)
  (diets, diet_ids) = diets_of(day, reach)
  Kitchen { day, diets, diet_ids, leftovers, reach, grains: grains_of(day) }
}

fn diets_of(day: Book, reach: [BitSet]) -> (List<Diet>, List<DietId>) {
  var diets = List<Diet>(), ids = List<DietId>(), known = Map<List<FoodId>, DietId>()
  for order in day.orders {
    excludes = day.diners[order.diner].excludes
    id = known.get_or_insert(excludes, diets.size)
    if id == diets.size {
      diets.push(Diet { forbidden: forbidden_foods(day, excludes) })
    }

    for part in day.needs[order.meal].all_parts() { diets[id].menu.add_all(reach[part.food]) }
    ids.push(id)
  }

  (diets, ids)
}

pub fn forbidden_foods(day: Book, excludes: [FoodId]) -> BitSet {
  var forbidden = BitSet.new()
  for food, is_allowed in diet.allowed_foods(day.foods, excludes) {
    if not is_allowed { forbidden.add(food) }
  }

  forbidden
}

fn leftovers_of(day: Book) -> List<List<Leftover>> {
  var leftovers = List.filled(day.foods.size, List<Leftover>())
  for at, item in day.dated {
    if item.amount == 0 or item.origin is none { continue }
    foods = made_with.of_leftover(day, day.dated_lot(at))
    leftovers[item.food].push(Leftover { amount: item.amount, made_with: foods })
  }

  leftovers
}

fn reach_of(day: Book, leftovers: [List<Leftover>]) -> List<BitSet> {
  var reach = List<BitSet>()
  for id, food in day.foods {
    var foods = BitSet.of([id])
    for leftover in leftovers[id] { foods.add_all(leftover.made_with) }
    if food.kind is :recipe(recipe) {
      for need in recipe.needs {
        for part in day.needs[need].all_parts() { foods.add_all(reach[part.food]) }
      }
    }

    reach.push(foods)
  }

  reach
}

fn grains_of(day: Book) -> List<Amount> {
  var grains = List<Amount>()
  for food in day.foods {
    grains.push(if food.kind is :recipe(recipe) { recipe.makes } else { 0 })
  }

  for need in day.needs {
    for part in need.all_parts() { grains[part.food] = grains[part.food].gcd(part.amount) }
  }

  for item in day.dated { grains[item.food] = grains[item.food].gcd(item.amount) }
  grains
}
