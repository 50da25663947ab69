import ./helpers { book_of, food_id }
import ./worlds { Line, Meal, World, food_count, ingredient_count }

// The diner could be served the food with none of `scarce`, given plenty of all else that's in
// stock.
fn can_do_without(world: World, diner: Int, scarce: Int, food: Int) -> Bool {
  if not worlds.suits(world.pot_of(food), diner) { return false }
  if food < ingredient_count { return food != scarce and world.stock[food] > 0 }

  var has_food = false
  for line in world.recipes[food - ingredient_count].lines {
    ways =
      line.filter(parts => parts.all(((inner, _)) => can_do_without(world, diner, scarce, inner)))
    if ways.is_empty() { return false }
    if ways.any(parts => not parts.is_empty()) { has_food = true }
  }

  has_food
}

test "a food is free for a diner just when they can have it without what's scarce" (seed: u64) {
  var world = World.varied(seed)
  anything: Line = List.filled_by(food_count, food => [(food, 1)])
  world.meals = List.filled_by(world.excludes.size, diner => Meal { diner, line: anything })
  kitchen = Kitchen.new(book_of(world.source()))
  for scarce in 0..ingredient_count {
    var ranking = Ranking.new(kitchen)
    ranking.spare(kitchen, BitSet.of([food_id(kitchen.day, "f{scarce}")]))
    for diner, diet in kitchen.diet_ids {
      for food in 0..food_count {
        price = ranking.prices[diet][food_id(kitchen.day, "f{food}")]
        expect (price == 0.0) == can_do_without(world, diner, scarce, food)
      }
    }
  }
}
