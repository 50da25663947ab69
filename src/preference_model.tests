// A slow model of which plan is preferred. It lists every way to make a meal, best first, and takes
// the first that lets the later meals be made. It never jumps over a choice, or gives up.
import ./worlds { Line, Meal, Pot, World, ingredient_count }

pub data Batch { food: Int, left: Int, pot: Pot }

// `pot` is all that has been gathered for the dish in hand.
pub data State { stock: List<Int>, batches: List<Batch> = [], pot: Pot = 0 }

// `taken` has the position of each alternative that was taken, from the first meal down.
pub data Way { state: State, taken: List<Int> = [] }

pub fn preferred(world: World, meals: [Meal]) -> Way? {
  var dead_ends = Set<(Int, State)>()
  finish(world, Way { state: State { stock: world.stock } }, meals, edit dead_ends)
}

fn finish(world: World, way: Way, meals: [Meal], edit dead_ends: Set<(Int, State)>) -> Way? {
  meal = meals.first() else return way
  if not dead_ends.add((meals.size, way.state)) { return none }
  for next in after_line(world, way, meal.line, meal.diner) {
    batches = next.state.batches.filter(batch => batch.left > 0).sorted_by(batch => batch.food)
    tidied = Way { ..next, state: State { stock: next.state.stock, batches } }
    if finish(world, tidied, meals[1..], edit dead_ends) is some(whole) { return whole }
  }

  none
}

// Of two ways that leave the kitchen the same, the later is never the preferred one.
fn distinct(ways: [Way]) -> List<Way> {
  var first = Map<State, Way>()
  for way in ways { _ = first.get_or_insert(way.state, way) }
  first.values()
}

fn after_line(world: World, before: Way, line: Line, diner: Int) -> List<Way> {
  var after = List<Way>()
  for position, parts in line {
    var ways: List<Way> = [Way { ..before, taken: before.taken + [position] }]
    for (food, count) in parts {
      ways = distinct(ways.flat_map(way => after_part(world, way, food, count, diner, oldest: 0)))
    }

    after.append(ways)
  }

  distinct(after)
}

// Leftovers come first, starting with the oldest, and then a new batch.
fn after_part(world: World, way: Way, food: Int, count: Int, diner: Int, oldest: Int) -> List<Way> {
  if count == 0 { return [way] }
  if not worlds.suits(world.pot_of(food), diner) { return [] }
  if food < ingredient_count {
    var next = way
    next.state.stock[food] -= count
    next.state.pot |= world.pot_of(food)
    return if next.state.stock[food] >= 0 { [next] } else { [] }
  }

  for at in oldest..way.state.batches.size {
    batch = way.state.batches[at]
    if batch.food == food and batch.left > 0 and worlds.suits(batch.pot, diner) {
      return after_share(world, way, at, count, diner, least: 0)
    }
  }

  after_cooking(world, way, food, diner)
    .flat_map(next => after_share(world, next, next.state.batches.size - 1, count, diner, least: 1))
}

// As much as possible of a batch is best, and failing that, as little as possible.
fn after_share(world: World, way: Way, at: Int, count: Int, diner: Int, least: Int) -> List<Way> {
  batch = way.state.batches[at]
  most = min(count, batch.left)
  var ways = List<Way>()
  for share in [most] + List.filled_by(most - least, more => least + more) {
    var next = way
    next.state.batches[at].left -= share
    if share > 0 { next.state.pot |= batch.pot }
    ways.append(after_part(world, next, batch.food, count - share, diner, oldest: at + 1))
  }

  ways
}

fn after_cooking(world: World, before: Way, food: Int, diner: Int) -> List<Way> {
  dish = world.recipes[food - ingredient_count]
  var ways: List<Way> = [Way { ..before, state: State { ..before.state, pot: 0 } }]
  for line in dish.lines {
    ways = distinct(ways.flat_map(way => after_line(world, way, line, diner)))
  }

  ways.retain(way => way.state.pot != 0)
  for edit way in ways {
    way.state.batches.push(Batch {
      food,
      left: dish.makes,
      pot: way.state.pot | world.pot_of(food),
    })

    way.state.pot = before.state.pot
  }

  ways
}
