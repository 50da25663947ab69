// Small random days, and a slow model of which orders they can cover. The model never backtracks.
// It keeps every state that the kitchen could be in, and hands food out one unit at a time.
import random { Rng }

// Foods are numbered, with the ingredients first.
const ingredient_count = 5
const recipe_count = 3

// Each alternative is one or two foods, with how many of each.
type Line = List<List<(Int, Int)>>

data Dish { makes: Int, lines: List<Line> }

pub type World {
  stock: List<Int> = [],
  contents: List<List<Int>?> = [],
  recipes: List<Dish> = [],
  excludes: List<List<Int>> = [],  // Each order has a diner of its own.
  meals: List<Line> = [],
}

fn random_line(edit rng: Rng, low: Int, high: Int) -> Line {
  List.filled_by(1 + rng.below(3), _ => {
    part_count = if rng.below(5) == 0 { 2 } else { 1 }
    List.filled_by(part_count, _ => (low + rng.below(high - low), 1 + rng.below(3) / 2))
  })
}

pub fn World.new(seed: u64) -> World {
  var rng = random.new(seed), world = World {}
  for food in 0..ingredient_count {
    world.stock.push(rng.below(5))
    inside: List<Int> = if food > 0 and rng.below(4) == 0 { [rng.below(food)] } else { [] }
    world.contents.push(if rng.below(15) == 0 { none } else { inside })
  }

  for food in ingredient_count..ingredient_count + recipe_count {
    lines = List.filled_by(1 + rng.below(2), _ => random_line(edit rng, 0, food))
    world.recipes.push(Dish { makes: 1 + rng.below(3), lines })
  }

  for _ in 0..5 {
    // Excluding an unrecorded food is refused as a mistake, which resolve.tests covers.
    excludes: List<Int> = List.filled_by(rng.below(3), _ => rng.below(ingredient_count + 1))
    world.excludes.push(excludes.filter(food => world.contents.get(food) is not some(none)))
    world.meals.push(random_line(edit rng, ingredient_count - 1, ingredient_count + recipe_count))
  }

  world
}

fn line_text(line: Line) -> Text {
  line.map(parts => parts.map(((food, count)) => "{count} f{food}").join(" + ")).join(" or ")
}

fn list_text(foods: [Int]) -> Text {
  if foods.is_empty() { "nothing" } else { foods.map(food => "f{food}").join(", ") }
}

pub fn World.source(self) -> Text {
  var text = ""
  for food, count in @stock {
    if count > 0 { text += "pantry\n  {count} f{food}\n" }
    match @contents[food] {
      none => {}
      some([]) => text += "plain f{food}\n"
      some(inside) => text += "ingredient f{food} contains {list_text(inside)}\n"
    }
  }

  for at, dish in @recipes {
    text += "recipe f{ingredient_count + at} makes {dish.makes}\n"
    for line in dish.lines { text += "  {line_text(line)}\n" }
  }

  for at, meal in @meals {
    text += "diner d{at} excludes {list_text(@excludes[at])}\norders\n  d{at}: {line_text(meal)}\n"
  }

  text
}

// A set of foods is a mask of bits. `pot` is all that has been gathered for the dish in hand.
data State { stock: List<Int>, leftovers: List<(Int, Int)> = [], pot: Int = 0 }

const unknown = 1 << 30

fn World.all_inside(self, food: Int) -> Int {
  var mask = 1 << food
  for inner in @contents[food] else return unknown { mask |= @all_inside(inner) }
  mask
}

fn World.after_unit(self, state: State, food: Int, banned: Int) -> List<State> {
  var states = List<State>()
  if food < ingredient_count {
    var next = State { ..state, pot: state.pot | @all_inside(food) }
    next.stock[food] -= 1
    if next.stock[food] >= 0 { states.push(next) }
  } else {
    for at, (leftover, inside) in state.leftovers {
      if leftover != food { continue }
      var next = State { ..state, pot: state.pot | inside }
      _ = next.leftovers.remove(at)
      states.push(next)
    }

    dish = @recipes[food - ingredient_count]
    var cooked: List<State> = [State { ..state, pot: 1 << food }]
    for line in dish.lines { cooked = @after_line(cooked, line, banned) }
    for done in cooked {
      leftovers = (done.leftovers + List.filled(dish.makes - 1, (food, done.pot))).sorted()
      states.push(State { stock: done.stock, leftovers, pot: state.pot | done.pot })
    }
  }

  states.filter(next => next.pot & banned == 0)
}

fn World.after_line(self, before: [State], line: Line, banned: Int) -> List<State> {
  var after = Set<State>()
  for parts in line {
    var states = copy before
    for (food, count) in parts {
      for _ in 0..count {
        states = Set.of(states.flat_map(state => @after_unit(state, food, banned))).keys()
      }
    }

    after.extend(states)
  }

  after.keys()
}

// The orders that can't be met in any way that also meets those that were covered before them.
pub fn World.uncovered(self) -> List<Int> {
  var states: List<State> = [State { stock: @stock }], missed = List<Int>()
  for order, meal in @meals {
    var banned = unknown
    for food in @excludes[order] { banned |= 1 << food }
    next = @after_line(states, meal, banned).map(state => State { ..state, pot: 0 })
    if next.is_empty() { missed.push(order) } else { states = Set.of(next).keys() }
  }

  missed
}
