// A slow model of which orders a small day can cover. It never backtracks. It keeps every state
// that the kitchen could be in, and hands food out one scoop at a time.
//
// A rare seed has so many states that this is very slow, or runs out of memory. For 117974, a
// varied or a dated day takes about 20 s and up to 1 GB in an optimized build, and tests aren't
// optimized. So if a test with a random seed times out, time this model by itself before you
// suspect the search.
import ./worlds { Line, Pot, World, ingredient_count }

// `pot` is all that has been gathered for the dish in hand.
pub data State { stock: List<Int>, leftovers: List<(Int, Pot)> = [], pot: Pot = 0 }

pub fn State.new(world: World) -> State {
  scoops =
    world.usable_leftovers().flat_map(jar => List.filled(jar.count, (jar.food, world.pot_in(jar))))
  State { stock: world.usable_stock(), leftovers: scoops.sorted() }
}

fn after_unit(world: World, state: State, food: Int, diner: Int) -> List<State> {
  var states = List<State>()
  if food < ingredient_count {
    var next = State { ..state, pot: state.pot | world.pot_of(food) }
    next.stock[food] -= 1
    if next.stock[food] >= 0 { states.push(next) }
  } else {
    for at, (leftover, inside) in state.leftovers {
      if leftover != food { continue }
      var next = State { ..state, pot: state.pot | inside }
      _ = next.leftovers.remove(at)
      states.push(next)
    }

    dish = world.recipes[food - ingredient_count]
    var cooked: List<State> = [State { ..state, pot: 0 }]
    for line in dish.lines { cooked = after_line(world, cooked, line, diner) }
    for done in cooked {
      if done.pot == 0 { continue }
      batch = done.pot | world.pot_of(food)

      // Whoever would have had the rest of a batch just like this could cook this one instead.
      if state.leftovers.has((food, batch)) { continue }
      leftovers = (done.leftovers + List.filled(dish.makes - 1, (food, batch))).sorted()
      states.push(State { stock: done.stock, leftovers, pot: state.pot | batch })
    }
  }

  states.filter(next => worlds.suits(next.pot, diner))
}

fn after_line(world: World, before: [State], line: Line, diner: Int) -> List<State> {
  var after = Set<State>()
  for parts in line {
    var states = copy before
    for (food, count) in parts {
      for _ in 0..count {
        states = Set.of(states.flat_map(state => after_unit(world, state, food, diner))).keys()
      }
    }

    after.extend(states)
  }

  after.keys()
}

// The orders that can't be met in any way that also meets those that were covered before them.
// Those in `given_up` don't count as covered, even if they could have been.
pub fn uncovered(world: World, given_up: [Int] = []) -> List<Int> {
  var states: List<State> = [State.new(world)], missed = List<Int>()
  for order, meal in world.meals {
    next = after_line(world, states, meal.line, meal.diner).map(state => State { ..state, pot: 0 })
    if next.is_empty() {
      missed.push(order)
    } else if not given_up.has(order) {
      states = Set.of(next).keys()
    }
  }

  missed
}

// The day, without the orders that it can't cover.
pub fn coverable(take world: World) -> World {
  impossible = uncovered(world)
  for order in reverse impossible { _ = world.meals.remove(order) }
  world
}

// Up to 105 orders, all of which can be covered. The stock is often only just enough.
pub fn enlarged(world: World) -> World { coverable(world).repeated(15) }

// One alternative can be made from this food alone, in a way that suits all of these diners.
pub fn can_make(world: World, spare: State, parts: List<(Int, Int)>, diners: [Int]) -> Bool {
  after_line(world, [spare], [parts], diners[0])
    .any(state => diners.all(diner => worlds.suits(state.pot, diner)))
}
