// The sequence in which a search tries each need's alternatives.
import ./book { Book, FoodId, Need, NeedId, Part }
import ./diet

pub type Ranking {
  scarcity: List<Int>,  // How many times each food has stalled a search.
  branches: List<List<Size>>,
}

// Nothing is scarce yet, so the alternatives that are in stock come in the cook's own order.
pub fn Ranking.new(day: Book) -> Ranking {
  scarcity = List.filled(day.foods.size, 0)
  Ranking { scarcity, branches: cheapest_first(day, scarcity) }
}

// Gives more weight to using little of these foods.
pub fn Ranking.spare(edit self, day: Book, foods: [FoodId]) {
  for food in foods { @scarcity[food] += 1 }
  @branches = cheapest_first(day, @scarcity)
}

pub fn Ranking.branch(self, need: NeedId, attempt: Size) -> Size { @branches[need][attempt] }

// Ties stay as they were written.
fn cheapest_first(day: Book, scarcity: [Int]) -> List<List<Size>> {
  prices = unit_prices(day, scarcity)
  day.needs.map(need => {
    positions = List.filled_by(need.alternatives.size, at => Size(at))
    positions.sorted_by(at => cost(need.alternatives[at], prices))
  })
}

// An ingredient's whole stock costs its scarcity, and a recipe costs its cheapest alternatives.
// Prices only guide the search, so they needn't be exact.
fn unit_prices(day: Book, scarcity: [Int]) -> List<F64> {
  is_servable = diet.allowed_foods(day.foods, excludes: [])
  var prices = List<F64>()
  for id, food in day.foods {
    price = if not is_servable[id] {
      F64.infinity()
    } else if food.kind is :recipe(recipe) {
      batch_cost(recipe.needs.map(need => day.needs[need]), prices) / F64(recipe.makes)
    } else if food.stock == 0 {
      F64.infinity()
    } else {
      F64(scarcity[id]) / F64(food.stock)
    }

    prices.push(price)
  }

  prices
}

// Even if every line is optional, one of them has to be met.
fn batch_cost(lines: [Need], prices: [F64]) -> F64 {
  with_food = lines.flat_map(line => line.alternatives.filter(parts => not parts.is_empty()))
  cheapest = with_food.map(parts => cost(parts, prices)).min() else return F64.infinity()
  max(cheapest, lines.sum(line => least_cost(line, prices)))
}

fn least_cost(need: Need, prices: [F64]) -> F64 {
  need.alternatives.map(parts => cost(parts, prices)).min() else panic("a need has an alternative")
}

fn cost(parts: [Part], prices: [F64]) -> F64 {
  parts.sum(part => F64(part.amount) * prices[part.food])
}
