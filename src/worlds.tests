// Random days, as plain numbers that the models can read, and as the text that a cook would write.
//
// Many tests name a day by its seed. Any change to what's drawn here, or to the sequence that it's
// drawn in, gives those tests other days, which may no longer show what they were chosen for.
import random { Rng }
import time { Date }

// Foods are numbered, with the ingredients first.
pub const ingredient_count = 5
pub const food_count = 8

// Each alternative is up to two foods, with how many scoops of each.
pub type Line = List<List<(Int, Int)>>

pub data Dish { makes: Int, lines: List<Line>, keeps: Int = 0 }
pub data Meal { diner: Int, line: Line }

// A pantry line with a date. Only a leftover has a batch number, a day and foods. Days are
// numbered.
pub data Jar {
  food: Int,
  count: Int,
  use_by: Int,
  batch: Int = 0,
  cooked_on: Int = 0,
  made_with: List<Int> = [],
}

pub fn Jar.is_leftover(self) -> Bool { @food >= ingredient_count }

pub fn date(day: Int) -> Date {
  Date { year: 2028, month: 2, day: 27 }.plus_days(day) else panic("the days are few")
}

// What one scoop of a food is, in thousandths of an item, a gram or a millilitre.
pub table Scoop | size: Int | unit: Str {
  item          | 1000      | ""
  half          | 500       | ""
  pinch         | 125       | "g"
  bag           | 750_000   | "g"
  spoon         | 7500      | "ml"
  jug           | 600_000   | "ml"
}

pub data World {
  stock: List<Int> = [],
  contents: List<List<Int>?> = [],
  recipes: List<Dish> = [],
  scoops: List<Scoop> = List.filled(food_count, Scoop.item),
  excludes: List<List<Int>> = [],  // For each diner.
  meals: List<Meal> = [],
  today: Int? = none,
  jars: List<Jar> = [],
  extras: List<Int> = [],
}

// What a seed's random numbers are for.
pub type Stream =
  | basics
  | variety
  | limits
  | nesting
  | shunned_food
  | dates
  | week
  | plenty
  | extras
  | contest

// A test has one seed, but makes several choices with it. Each starts from a different number, so
// that a day's dates, say, don't echo its stock. The offsets mean nothing more. The two that are
// alike are never used for the same day.
pub fn Stream.rng(self, seed: u64) -> Rng {
  random.new(match self {
    :basics => seed
    :variety => ~seed
    :limits | :nesting => seed +% 1
    :shunned_food => seed +% 2
    :dates => seed +% 3
    :week => seed +% 4
    :plenty => seed +% 5
    :extras => seed +% 6
    :contest => seed +% 7
  })
}

fn random_line(edit rng: Rng, low: Int, high: Int) -> Line {
  List.filled_by(1 + rng.below(3), _ => {
    part_count = if rng.below(5) == 0 { 2 } else { 1 }
    List.filled_by(part_count, _ => (low + rng.below(high - low), 1 + rng.below(3) / 2))
  })
}

// Five diners with an order each. Everything is counted, and nothing is optional.
pub fn World.new(seed: u64) -> World {
  var rng = Stream.basics.rng(seed), world = World {}
  for food in 0..ingredient_count {
    world.stock.push(rng.below(5))
    inside: List<Int> = if food > 0 and rng.below(4) == 0 { [rng.below(food)] } else { [] }
    world.contents.push(if rng.below(15) == 0 { none } else { inside })
  }

  for food in ingredient_count..food_count {
    lines = List.filled_by(1 + rng.below(2), _ => random_line(edit rng, 0, food))
    world.recipes.push(Dish { makes: 1 + rng.below(3), lines })
  }

  for diner in 0..5 {
    // Excluding an unrecorded food is refused as a mistake, which resolve.tests covers.
    excludes: List<Int> = List.filled_by(rng.below(3), _ => rng.below(ingredient_count + 1))
    world.excludes.push(excludes.filter(food => world.contents.get(food) is not some(none)))
    world.order(edit rng, diner)
  }

  world
}

fn World.order(edit self, edit rng: Rng, diner: Int) {
  @meals.push(Meal { diner, line: random_line(edit rng, ingredient_count - 1, food_count) })
}

// Adds weights and volumes, second orders, `or nothing`, and now and then a recipe with no lines.
pub fn World.varied(seed: u64) -> World {
  var rng = Stream.variety.rng(seed), world = World.new(seed)
  for edit scoop in world.scoops { scoop = Scoop.all[rng.below(Scoop.all.size)] }
  for _ in 0..rng.below(3) {
    diner = rng.below(world.excludes.size)
    world.order(edit rng, diner)
  }

  rng.shuffle(edit world.meals)
  for edit meal in world.meals {
    if rng.below(8) == 0 { allow_nothing(edit rng, edit meal.line) }
  }

  for edit dish in world.recipes {
    if rng.below(25) == 0 { dish.lines.clear() }
    for edit line in dish.lines {
      if rng.below(4) == 0 { allow_nothing(edit rng, edit line) }
    }
  }

  world
}

// Adds dates, and leftovers that may have been made with anything at all.
pub fn World.dated(seed: u64) -> World {
  var rng = Stream.dates.rng(seed), world = World { ..World.varied(seed), today: 0 }
  for edit dish in world.recipes { dish.keeps = rng.below(4) }
  for food, edit count in world.stock {
    while count > 0 and rng.below(3) > 0 {
      world.jars.push(Jar { food, count: 1, use_by: rng.below(5) - 1 })
      count -= 1
    }
  }

  for batch in 1..=rng.below(5) {
    world.jars.push(Jar {
      food: ingredient_count + rng.below(world.recipes.size),
      count: 1 + rng.below(3),
      use_by: rng.below(4) - 1,
      batch,
      cooked_on: -1 - rng.below(2),
      made_with: List.filled_by(1 + rng.below(2), _ => rng.below(food_count)),
    })
  }

  rng.shuffle(edit world.jars)
  world
}

// Most of its foods are counted, some in halves, and more is spare on its last day.
pub fn World.plentiful(seed: u64) -> World {
  var rng = Stream.plenty.rng(seed), world = World.dated(seed)
  for edit scoop in world.scoops {
    if rng.below(5) > 0 {
      scoop = if rng.below(3) == 0 { :half } else { :item }
    }
  }

  for edit dish in world.recipes {
    dish.makes += rng.below(5)
    if rng.below(2) == 0 { dish.keeps = 0 }
  }

  for edit jar in world.jars { jar.count += rng.below(3) }
  world
}

// Diners who each exclude one ingredient or none want large helpings of the same few dishes, so a
// leftover often has to be shared with someone who can eat no other batch.
pub fn World.contested(seed: u64) -> World {
  var rng = Stream.contest.rng(seed), world = World { today: 0 }
  for food in 0..ingredient_count {
    world.stock.push(if food < 2 { 2 + rng.below(4) } else { rng.below(3) })
    world.contents.push(List<Int>())
  }

  for food in ingredient_count..food_count {
    var line: Line = [[(rng.below(2), 1)]]
    if rng.below(2) == 0 {
      line.insert(rng.below(2), [(rng.below(ingredient_count), 1)])
    }

    var lines: List<Line> = [line]
    if food > ingredient_count and rng.below(2) == 0 {
      lines.push([[(food - 1, 1 + rng.below(3))]])
    }

    world.recipes.push(Dish { makes: 2 + rng.below(3), lines })
  }

  for batch in 1..=1 + rng.below(3) {
    (food, count) = (ingredient_count + rng.below(2), 2 + rng.below(3))
    made_with: List<Int> = [1 + rng.below(ingredient_count - 1)]
    world.jars.push(Jar { food, count, use_by: rng.below(2), batch, cooked_on: -1, made_with })
  }

  for diner in 0..5 {
    is_choosy = rng.below(5) < diner
    world.excludes.push(if is_choosy { [rng.below(3) / 2] } else { [] })
    dish = ingredient_count + rng.below(3) * rng.below(2)
    var line: Line = [[(dish, if is_choosy { 1 } else { 2 + rng.below(3) })]]
    if rng.below(3) == 0 { line.insert(rng.below(2), [(rng.below(2), 1)]) }
    if rng.below(4) == 0 { line.push([]) }
    world.meals.push(Meal { diner, line })
  }

  world
}

// Names most of the foods that could be extras, in any order.
pub fn World.with_extras(self, seed: u64) -> World {
  var rng = Stream.extras.rng(seed), extras = List<Int>()
  for food, scoop in @scoops {
    is_defined = @contents.get(food) is not some(none)
    if is_defined and scoop.unit.is_empty() and rng.below(4) > 0 { extras.push(food) }
  }

  rng.shuffle(edit extras)
  World { ..self, extras }
}

// Most of its ingredients have others inside them, and often share those.
pub fn World.with_nesting(self, seed: u64) -> World {
  var rng = Stream.nesting.rng(seed), world = self
  for food in 1..ingredient_count {
    world.contents[food] = List.filled_by(rng.below(3), _ => rng.below(food))
  }

  world
}

pub fn World.nested(seed: u64) -> World { World.varied(seed).with_nesting(seed) }

// A plentiful day with extras. Every other one is nested, so that diners have contents to avoid.
pub fn World.generous(seed: u64) -> World {
  world = World.plentiful(seed)
  (if seed % 2 == 0 { world.with_nesting(seed) } else { world }).with_extras(seed)
}

// A varied day with just this many orders, and a day's pantry for every five.
pub fn World.of_size(seed: u64, orders: Size) -> World {
  var world = World.varied(seed).repeated(orders.ceil_div(5))
  world.meals.truncate(orders)
  world
}

// A varied day, and an ingredient that every diner excludes and the pantry has none of.
pub fn World.shunning(seed: u64) -> (World, Int) {
  var rng = Stream.shunned_food.rng(seed), world = World.varied(seed)
  shunned = rng.below(ingredient_count)
  world.contents[shunned] = []
  world.stock[shunned] = 0
  for edit foods in world.excludes { foods.push(shunned) }

  // It's a last resort for every line, so any dish would look free if it could be used.
  for edit dish in world.recipes {
    for edit line in dish.lines { line.push([(shunned, 1)]) }
  }

  (world, shunned)
}

// A run of days in one kitchen. Each has a few donations, new diners, and sometimes new recipes.
pub type Week { seed: u64, rng: Rng }

pub fn Week.new(seed: u64) -> Week { Week { seed, rng: Stream.week.rng(seed) } }

// The kitchen on the night before it begins, when the pantry is empty.
pub fn Week.eve(self, has_extras: Bool) -> World {
  world = if has_extras { World.plentiful(@seed).with_extras(@seed) } else { World.dated(@seed) }
  World { ..world, stock: List.filled(ingredient_count, 0), jars: [] }
}

// The day's own records, whose pantry has only its donations. They're borrowed from another seed's
// day, which is a different one each morning.
pub fn Week.morning(edit self, today: Int, evening: World) -> World {
  other = World.dated(@seed +% u64(today))
  donated = other.jars
    .filter(jar => not jar.is_leftover())
    .map(jar => Jar { ..jar, use_by: jar.use_by + today })
  recipes = if @rng.below(3) == 0 { other.recipes } else { evening.recipes }
  excludes =
    other.excludes.map(foods => foods.filter(food => evening.contents.get(food) is not some(none)))
  World {
    ..evening,
    today,
    recipes,
    excludes,
    meals: other.meals,
    stock: other.stock.map(count => count + 3),
    jars: donated,
  }
}

pub fn World.is_in_date(self, jar: Jar) -> Bool { jar.use_by >= (@today else 0) }

// How much there is of each ingredient that may be used today.
pub fn World.usable_stock(self) -> List<Int> {
  var stock = @stock
  for jar in @jars {
    if @is_in_date(jar) and not jar.is_leftover() { stock[jar.food] += jar.count }
  }

  stock
}

// In the sequence that they're offered.
pub fn World.usable_leftovers(self) -> List<Jar> {
  @jars.filter(jar => @is_in_date(jar) and jar.is_leftover()).sorted_by(jar => jar.use_by)
}

// `nothing` is usually the last resort, but it may come anywhere.
fn allow_nothing(edit rng: Rng, edit line: Line) {
  line.insert(if rng.below(4) == 0 { rng.below(line.size) } else { line.size }, [])
}

// Has the pantry and the orders of several such days. If one can be covered, so can this.
pub fn World.repeated(self, times: Size) -> World {
  meals = List.filled(times, @meals).flat_map(round => round)
  jars = @jars.map(jar => Jar { ..jar, count: jar.count * times })
  World { ..self, stock: @stock.map(count => count * times), meals, jars }
}

fn decimal(thousandths: Int) -> Text { "{thousandths / 1000}.{(thousandths % 1000).zero_pad(3)}" }

// The unit depends on the count, so that each food is written in several.
fn World.amount_text(self, food: Int, count: Int) -> Text {
  amount = count * @scoops[food].size
  match @scoops[food] {
    :item => "{count}"
    :half => "{decimal(amount)} portions"
    :bag if count % 2 == 0 => "{decimal(amount / 1000)} kg"
    :pinch | :bag => "{decimal(amount)} g"
    :spoon if count % 3 == 1 => "{decimal(amount / 5)} tsp"
    :spoon if count % 3 == 2 => "{decimal(amount / 15)} tbsp"
    :jug if count % 2 == 1 => "{decimal(amount / 1000)} l"
    :spoon | :jug => "{decimal(amount)} ml"
  }
}

fn World.line_text(self, line: Line) -> Text {
  line
    .map(
      parts => listed(parts.map(((food, count)) => "{@amount_text(food, count)} f{food}"), " + ")
    )
    .join(" or ")
}

fn list_text(foods: [Int]) -> Text { listed(foods.map(food => "f{food}"), ", ") }

pub fn listed(items: [Text], separator: Str) -> Text {
  if items.is_empty() { "nothing" } else { items.join(separator) }
}

// Its pantry line, after the amount.
pub fn Jar.text(self) -> Text {
  use_by = "use by {date(@use_by)}"
  if not @is_leftover() { return "f{@food}, {use_by}" }
  "f{@food}, batch {@batch} of {date(@cooked_on)}, {use_by}, made with {list_text(@made_with)}"
}

pub fn World.source(self) -> Text {
  var text = ""
  for food, count in @stock {
    if count > 0 { text += "pantry\n  {@amount_text(food, count)} f{food}\n" }
    match @contents[food] {
      none => {}
      some([]) => text += "plain f{food}\n"
      some(inside) => text += "ingredient f{food} contains {list_text(inside)}\n"
    }
  }

  for at, dish in @recipes {
    food = ingredient_count + at
    keeps = if dish.keeps > 0 { ", keeps {dish.keeps} days" } else { "" }
    text += "recipe f{food} makes {@amount_text(food, dish.makes)}{keeps}\n"
    for line in dish.lines { text += "  {@line_text(line)}\n" }
  }

  if @today is some(today) { text += "today {date(today)}\n" }
  if not @extras.is_empty() { text += "extras {list_text(@extras)}\n" }
  for jar in @jars {
    text += "pantry\n  {@amount_text(jar.food, jar.count)} {jar.text()}\n"
  }

  for diner, foods in @excludes { text += "diner d{diner} excludes {list_text(foods)}\n" }
  for meal in @meals { text += "orders\n  d{meal.diner}: {@line_text(meal.line)}\n" }
  text
}

// All that the models know of what's in a pot, as a mask. Bit N says that diner N can't have it,
// and an empty pot is 0.
pub type Pot = Int

const not_empty: Pot = 1 << 30
const unfit_for_all: Pot = -1

pub fn suits(pot: Pot, diner: Int) -> Bool { pot & (1 << diner) == 0 }

// For a recipe, this leaves out what went into the batch.
pub fn World.pot_of(self, food: Int) -> Pot {
  var pot = not_empty
  for diner, foods in @excludes {
    if foods.has(food) { pot |= 1 << diner }
  }

  if food >= ingredient_count { return pot }
  for inner in @contents[food] else return unfit_for_all { pot |= @pot_of(inner) }
  pot
}

pub fn World.pot_in(self, jar: Jar) -> Pot {
  var pot = 0
  for food in jar.made_with + [jar.food] {
    has_no_lines = @recipes.get(food - ingredient_count) is some(dish) and dish.lines.is_empty()
    pot |= if has_no_lines { unfit_for_all } else { @pot_of(food) }
  }

  pot
}
