// Compares the plans of small random days with the slow models.
import ./helpers { missed_orders, plan_of }
import ./model
import ./plan { ample_effort, hasty_plan_of }
import ./plan_checks {
  admits_doubt, best_alternatives, expect_exact, expect_honest, expect_like_models,
  expect_nothing_withheld, expect_preferred,
}
import ./worlds { World }

test "a small day covers just the orders that the model can" (seed: u64) {
  set_time_limit(120s)
  world = World.new(seed)
  made = plan_of(world)
  expect missed_orders(made) == model.uncovered(world)
  expect_exact(made)
}

test "with ample effort, a varied day misses just what the model does, and is certain" (seed: u64) {
  set_time_limit(120s)
  world = World.varied(seed)
  made = plan_of(world, ample_effort)
  expect missed_orders(made) == model.uncovered(world)
  expect made.uncovered.all(miss => miss.is_certain)
  expect_exact(made)
}

test "however soon the search gives up, a certain miss is one that the model can't cover" (
  seed: u64,
) {
  set_time_limit(120s)
  world = World.varied(seed)
  expect_honest(world, hasty_plan_of(world, seed))
}

test "a small day with a recipe whose lines are all optional is covered in full" {
  expect plan_of(World.varied(17756)).uncovered.is_empty()
}

test "the model judges each of a thousand varied days" {
  set_time_limit(120s)
  for seed in u64(0)..1000 {
    world = World.varied(seed)
    expect best_alternatives(world, plan_of(world).draft) is not none
  }
}

test "a varied day takes the alternatives that the model prefers" (seed: u64) {
  set_time_limit(120s)
  world = World.varied(seed)
  expect_preferred(world, plan_of(world, ample_effort).draft)
}

type FewOrders = Int where 1 <= it <= 10

test "however soon the search gives up, a small day is the one that's preferred, or says so" (
  seed: u64,
  count: FewOrders,
) {
  set_time_limit(120s)
  world = World.of_size(seed, count)
  is_hasty = each(true, false)
  made = if is_hasty { hasty_plan_of(world, seed) } else { plan_of(world) }
  if not admits_doubt(made) { expect_preferred(world, made.draft) }
}

test "however soon the search gives up, nobody is denied food that's spare" (seed: u64) {
  set_time_limit(120s)
  world = World.varied(seed).repeated(3)
  expect_nothing_withheld(world, hasty_plan_of(world, seed))
}

test "a day with dates and leftovers is planned as the models would, or says so" (seed: u64) {
  set_time_limit(120s)
  world = World.dated(seed)
  is_hasty = each(true, false)
  expect_like_models(world, if is_hasty { hasty_plan_of(world, seed) } else { plan_of(world) })
}

test "300 fixed days with dates and leftovers are all planned as the models would" {
  set_time_limit(120s)
  var with_leftovers = 0
  for seed in u64(0)..300 {
    world = World.dated(seed)
    made = plan_of(world)
    expect made.uncovered.all(miss => miss.is_certain) and not admits_doubt(made)
    expect_like_models(world, made)
    if made.draft.stock.draws.any(draw => not made.day.made_with(draw.lot).is_empty()) {
      with_leftovers += 1
    }
  }

  expect with_leftovers >= 100
}
