// The book, and what's worked out from it once for all searches.
import bitset { BitSet }
import ./book { Book, FoodId }
import ./diet
import ./quantity { Amount }

pub type Kitchen {
  pub readonly day: Book,
  // For each diner, the foods that they can't be given.
  pub readonly forbidden: List<BitSet>,
  // For each food, itself and all that any of its alternatives might call for, at any depth.
  pub readonly reach: List<BitSet>,
  // For each food, the largest amount that divides all its quantities. Sharing a batch out more
  // finely than that never helps.
  pub readonly grains: List<Amount>,
}

pub fn Kitchen.new(day: Book) -> Kitchen {
  forbidden = day.diners.map(diner => forbidden_foods(day, diner.excludes))
  Kitchen { day, forbidden, reach: reach_of(day), grains: grains_of(day) }
}

fn forbidden_foods(day: Book, excludes: [FoodId]) -> BitSet {
  var forbidden = BitSet.new()
  for food, is_allowed in diet.allowed_foods(day.foods, excludes) {
    if not is_allowed { forbidden.add(food) }
  }

  forbidden
}

fn reach_of(day: Book) -> List<BitSet> {
  var reach = List<BitSet>()
  for id, food in day.foods {
    var foods = BitSet.of([id])
    if food.kind is :recipe(recipe) {
      for need in recipe.needs {
        for part in day.needs[need].all_parts() { foods.add_all(reach[part.food]) }
      }
    }

    reach.push(foods)
  }

  reach
}

fn grains_of(day: Book) -> List<Amount> {
  var grains = List<Amount>()
  for food in day.foods {
    grains.push(if food.kind is :recipe(recipe) { recipe.makes } else { 0 })
  }

  for need in day.needs {
    for part in need.all_parts() { grains[part.food] = grains[part.food].gcd(part.amount) }
  }

  grains
}
