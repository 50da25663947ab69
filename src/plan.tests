// Tests of the planner's stages, and the helpers that need to see inside it.
import ./helpers { book_of, plan_of }
import ./model
import ./plan_checks {
  admits_doubt, alternatives_taken, best_alternatives, expect_honest, expect_preferred,
}
import ./report
import ./shorthand { day_of, regulars }
import ./worlds { Stream, World }

// About one varied day in 3,000 needs more than the usual effort.
pub const ample_effort: Effort = 1000

// Limits that are this small make a small day stall, restart and give up, as a large one does.
fn small_limits(seed: u64) -> Limits {
  var rng = Stream.limits.rng(seed)
  Limits {
    ..Limits.new(1),
    patience: 1 + rng.below(30),
    restarts: rng.below(5),
    restart_patience: 1 + rng.below(60),
    replan_patience: 1 + rng.below(60),
    strict_patience: 1 + rng.below(200),
  }
}

pub fn hasty_plan_of(world: World, seed: u64) -> Plan {
  make_within(book_of(world.source()), small_limits(seed))
}

// At the usual effort.
pub fn needs_restart(world: World) -> Bool {
  kitchen = Kitchen.new(book_of(world.source()))
  var planner = Planner.new(kitchen, Limits.new(1))
  planner.take_orders().has(:restart)
}

test "small limits often lead to a restart that works, and to both kinds of miss" {
  var rescued = 0, certain = 0, uncertain = 0
  for seed in u64(0)..200 {
    kitchen = Kitchen.new(book_of(World.varied(seed).source()))
    var planner = Planner.new(kitchen, small_limits(seed))
    if planner.take_orders().has(:restart) { rescued += 1 }
    if planner.missed.any(miss => miss.is_certain) { certain += 1 }
    if planner.missed.any(miss => not miss.is_certain) { uncertain += 1 }
  }

  expect [rescued, certain, uncertain].filter(days => days < 10) == []
}

test "the model judges days with very many ways to make a meal" {
  set_time_limit(120s)
  seed: u64 = each(12657376103805210901, 4402)
  world = World.varied(seed)
  made = plan_of(world, ample_effort)
  expect best_alternatives(world, made.draft) == alternatives_taken(made.draft)
  expect_preferences_restored(seed)
}

// The first search stalls early, but the restarts and the replanning have ample patience. Meals
// that can't be covered are left out, since a restart can take a minute to rule one out.
fn expect_preferences_restored(seed: u64) {
  world = model.coverable(World.varied(seed))
  ample = Limits.new(ample_effort).patience
  limits = Limits {
    ..small_limits(seed),
    restarts: 1,
    restart_patience: ample,
    replan_patience: ample,
    strict_patience: 0,  // A large day has only the replanning.
  }

  made = make_within(book_of(world.source()), limits)
  expect made.uncovered.is_empty()

  // If a leftover was passed over, a large day's preferences are only exact until that's mended.
  kitchen = Kitchen.new(made.day)
  var planner = Planner.new(kitchen, limits)
  if planner.take_orders().has(:restart) { planner.restore_preferences() }
  _ = planner.retry_misses()
  is_mended = leftovers.use_first(kitchen, planner.draft) is not none
  expect_preferred(world, if is_mended { planner.draft } else { made.draft })
}

test "a restarted day gets all of its preferences back" (seed: u64) {
  set_time_limit(120s)
  expect_preferences_restored(seed)
}

test "a day that would take minutes with ample effort is still planned at the usual effort" {
  set_time_limit(120s)
  seed: u64 = 15831410705909146327
  world = World.varied(seed)
  expect_honest(world, plan_of(world))
  expect_preferences_restored(seed)
}

test "a restart that spared no food doesn't leave a later order with first pick" {
  expect_preferences_restored(each(1, 4, 177))
}

test "a meal that the whole pantry couldn't make is ruled out without changing the others" {
  // This day once kept the search busy for minutes.
  made = plan_of(World.new(763))
  expect made.uncovered.map(miss => (miss.order, miss.is_certain)) == [(4, true)]
}

test "nobody gets nothing while their dish is left over" {
  // There are so many ways to share out the sauce that even this small day has to start again.
  recipes = """
    recipe sauce makes 2 l
      250 g butter
    recipe soup makes 2
      1 leek
      300 g butter or 75 ml oil
    recipe pie makes 6
      400 ml sauce
    recipe toast makes 6
      15 ml sauce
    """
  orders = "Ada: soup or nothing, Cy: soup or pie, Cy: pie, Bo: soup"
  expect day_of(recipes, "925 g butter, 100 ml oil, leek", orders)
    == ["soup(leek oil)", "pie(sauce(butter))", "pie(sauce(butter))", "soup(leek oil)"]
}

const three_orders = """
  plain onion, carrot, leek
  recipe stock makes 4
    1 leek + 2 onion or 1 carrot
  recipe soup makes 2
    3 leek or 3 stock
    1 onion + 2 stock or 1 leek
  recipe pie makes 4
    1 soup + 2 onion or 1 soup or 3 carrot
    3 leek or 1 stock or 2 carrot
  diner Ada excludes nothing
  diner Bo excludes nothing
  diner Cy excludes carrot
  pantry
    2 onion
    4 carrot
    3 leek
  orders
    Ada: 1 pie + 3 soup or 3 pie or 1 soup
    Bo: soup
    Cy: soup or leek

  """

test "the first of three orders doesn't give up its first choice for the last one's" {
  expect report.write(make(book_of(three_orders))) == """
    Covered 3 of 3 meals.

    BATCHES, in cooking order
      Batch 1: stock, makes 4
        1  carrot
        * carrot instead of leek + onion
      Batch 2: stock, makes 4
        1  carrot
        * carrot instead of leek + onion
      Batch 3: stock, makes 4
        1  carrot
        * carrot instead of leek + onion
      Batch 4: stock, makes 4
        1  carrot
        * carrot instead of leek + onion
      Batch 5: soup, makes 2
        3  stock (batch 1)
        1  onion
        1  stock (batch 1)
        1  stock (batch 2)
        * stock instead of leek
      Batch 6: soup, makes 2
        2  stock (batch 2)
        1  stock (batch 3)
        1  onion
        2  stock (batch 3)
        * stock instead of leek
      Batch 7: soup, makes 2
        1  stock (batch 3)
        2  stock (batch 4)
        1  leek
        * stock instead of leek
        * leek instead of onion + stock
      Batch 8: pie, makes 4
        1  soup (batch 5)
        1  stock (batch 2)
        * soup instead of soup + onion
        * stock instead of leek

    MEALS, each only from the batch that's named
      Ada  1 pie (batch 8) + 1 soup (batch 5) + 2 soup (batch 6)
      Bo   1 soup (batch 7)
      Cy   1 leek
           * leek instead of soup

    PICKING LIST
      4  carrot  leaves 0
      2  leek    leaves 1
      2  onion   leaves 0

    LEFTOVERS
      2  stock (batch 4)
      1  soup (batch 7)
      3  pie (batch 8)

    """
}

test "a day of ten orders is strict or says that it may not be, and a day of eleven is neither" {
  count = each(3, 10, 11)
  day = book_of(three_orders + "  Bo: fig\n".repeat(count - 3) + "plain fig\npantry\n  8 fig")
  hasty = make_within(day, Limits { ..Limits.new(1), strict_patience: 1000 })
  expect admits_doubt(hasty) == (count <= 10)

  made = make(day)
  expect not admits_doubt(made)
  if count <= 10 {
    expect report.write(made).contains("Ada  1 pie (batch 8) + 1 soup (batch 5)")
  }
}

test "giving up on an order leaves priority in doubt only if a later one is covered" {
  drops = regulars + "recipe drop makes 1\n  1 oil\npantry\n  30001 oil\norders\n"
  expect admits_doubt(make(book_of(drops + "  Ada: 30000 drop\n  Bo: 2 oil or oil")))
  expect not admits_doubt(make(book_of(drops + "  Bo: oil\n  Ada: 30000 drop")))
  expect not admits_doubt(make(book_of(drops + "  Ada: leek\n  Bo: oil")))
}

test "at the usual effort, priority is seldom in doubt" {
  set_time_limit(120s)
  var doubted = List<u64>()
  for seed in u64(0)..200 {
    if admits_doubt(plan_of(World.of_size(seed, 10))) { doubted.push(seed) }
  }

  expect doubted == [190]
  expect not admits_doubt(plan_of(World.of_size(190, 10), effort: 100))
}

test "an order that's covered late, after it was given up on, gets its place back" {
  seed: u64 = each(382, 516, 889, 1480)
  world = World.of_size(seed, 10)
  made = hasty_plan_of(world, seed)
  expect made.draft.served.is_sorted()
  expect best_alternatives(world, made.draft) == alternatives_taken(made.draft)
}
