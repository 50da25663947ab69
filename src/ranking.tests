import ./helpers { book_of }
import ./worlds { World, food_count, ingredient_count }

// The food could be served with none of `scarce`, given plenty of all else that's in stock.
fn can_do_without(world: World, scarce: Int, food: Int) -> Bool {
  if food < ingredient_count {
    return food != scarce and world.stock[food] > 0 and worlds.suits(world.pot_of(food), 0)
  }

  var has_food = false
  for line in world.recipes[food - ingredient_count].lines {
    ways = line.filter(parts => parts.all(((inner, _)) => can_do_without(world, scarce, inner)))
    if ways.is_empty() { return false }
    if ways.any(parts => not parts.is_empty()) { has_food = true }
  }

  has_food
}

test "a food counts as free just when it can be served without what's scarce" (seed: u64) {
  world = World { ..World.varied(seed), excludes: [[]], meals: [] }
  day = book_of(world.source())
  for scarce in 0..ingredient_count {
    prices = unit_prices(day, day.foods.map(food => if food.name == "f{scarce}" { 1 } else { 0 }))
    for food in 0..food_count {
      id = day.foods.find_where(each => each.name == "f{food}") else continue
      expect (prices[id] == 0.0) == can_do_without(world, scarce, food)
    }
  }
}
