// A slow model of which plan is preferred. It tries every way to make the meals, best first, and
// takes the first that works. It never jumps over a choice.
//
// A helping that can't have all that it wants of a batch gets what the others leave, and the test
// cook checks that. So here any smaller share is as good as another, and the plan's own is tried
// first.
import ./model
import ./worlds { Line, Meal, Pot, World, ingredient_count }

data Batch { food: Int, left: Int, pot: Pot }

type Step =
  | serve(diner: Int)
  | choose(Line)
  | gather(food: Int, count: Int)
  | cook(food: Int, count: Int, outer: Pot)  // `count` scoops of it then go into the `outer` pot.

data Way {
  stock: List<Int>,
  batches: List<Batch> = [],
  diner: Int = 0,
  pot: Pot = 0,  // All that has been gathered for the dish in hand.
  todo: List<Step>,
  taken: List<Int> = [],
  shares: List<Int>,  // The amounts that the plan goes on to take from batches, with the next last.
}

// What can still be made doesn't depend on which batch a scoop of leftovers is in.
fn Way.pooled(self) -> model.State {
  scoops = @batches.flat_map(batch => List.filled(batch.left, (batch.food, batch.pot)))
  model.State { stock: @stock, leftovers: scoops.sorted(), pot: @pot }
}

// No day can keep the model busy for longer than it takes to get to this many choices.
const max_choices = 250_000

// The position of each alternative that's taken, from the first meal down, or none if the day is
// too hard to judge.
pub fn preferred(world: World, meals: [Meal], shares: [Int]) -> List<Int>? {
  var todo = List<Step>(), tried = Set<(model.State, List<Step>)>()
  for meal in meals {
    todo.extend([Step.serve(meal.diner), Step.choose(meal.line)])
  }

  batches = world.usable_leftovers()
    .map(jar => Batch { food: jar.food, left: jar.count, pot: world.pot_in(jar) })
  var ways: List<Way> = [
    Way { stock: world.usable_stock(), batches, todo, shares: shares.reversed() },
  ]
  while ways.pop() is some(way) {
    step = way.todo.first() else return way.taken
    if tried.size == max_choices { return none }

    // If a more preferred way got to the same point, it must have been a dead end.
    if step is :choose(_) and not tried.add((way.pooled(), way.todo)) { continue }
    ways.append(after_step(world, Way { ..way, todo: copy way.todo[1..] }, step).reversed())
  }

  panic("the meals can be made")
}

// The ways to take one step, best first.
fn after_step(world: World, take way: Way, step: Step) -> List<Way> {
  match step {
    :serve(diner) => [Way { ..way, diner, pot: 0 }]
    :choose(line) => List.filled_by(line.size, position => {
      steps = line[position].map(((food, count)) => Step.gather(food, count))
      Way { ..way, todo: steps + way.todo, taken: way.taken + [position] }
    })
    :gather(food, count) => after_part(world, way, food, count, oldest: 0)
    :cook(food, count, outer) => {
      if way.pot == 0 { return [] }
      left = world.recipes[food - ingredient_count].makes
      way.batches.push(Batch { food, left, pot: way.pot | world.pot_of(food) })
      way.pot = outer
      after_share(world, way, way.batches.size - 1, count, least: 1)
    }
  }
}

// Leftovers come first, the pantry's and then today's oldest, and then a new batch.
fn after_part(world: World, way: Way, food: Int, count: Int, oldest: Int) -> List<Way> {
  if count == 0 { return [way] }
  if not worlds.suits(world.pot_of(food), way.diner) { return [] }
  if food < ingredient_count {
    var next = way
    next.stock[food] -= count
    next.pot |= world.pot_of(food)
    return if next.stock[food] >= 0 { [next] } else { [] }
  }

  for at in oldest..way.batches.size {
    batch = way.batches[at]
    if batch.food == food and batch.left > 0 and worlds.suits(batch.pot, way.diner) {
      return after_share(world, way, at, count, least: 0)
    }
  }

  lines = world.recipes[food - ingredient_count].lines.map(line => Step.choose(line))
  [Way { ..way, pot: 0, todo: lines + [Step.cook(food, count, way.pot)] + way.todo }]
}

// As much as possible of a batch is best.
fn after_share(world: World, way: Way, at: Int, count: Int, least: Int) -> List<Way> {
  batch = way.batches[at]
  most = min(count, batch.left)
  planned = way.shares.last().map(amount => amount / world.scoops[batch.food].size)
  smaller = List.filled_by(most - least, more => least + more).sorted_by(each => each != planned)
  var ways = List<Way>()
  for share in [most] + smaller {
    var next = way
    _ = next.shares.pop()
    next.batches[at].left -= share
    if share > 0 { next.pot |= batch.pot }
    ways.append(after_part(world, next, batch.food, count - share, oldest: at + 1))
  }

  ways
}
