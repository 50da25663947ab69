// A cook who has only the printed plan and the day's own records, and does just what the plan says.
// She works out the extras for herself. Nothing here uses the program's code.
import ./printout { section, squeezed }
import ./worlds { Jar, Line, Pot, World, date, food_count, ingredient_count }

// `origin` names the food, with what went into it in brackets.
pub data Batch {
  food: Int,
  left: Int,
  pot: Pot,
  origin: Text,
  use_by: Int,
  made_with: List<Int>,
  helpings: List<Helping>,
}

// Some of a dish that was taken. `place` is a position among the jars and then the batches, and
// `number` tells it from others that came from there.
pub data Helping { food: Int, place: Int, number: Int }

pub data Cook {
  world: World,
  pantry: List<Int>,
  jars: List<Jar>,
  batches: List<Batch> = [],
  meals: List<Text> = [],   // The origins of each meal that was served.
  extras: List<Text> = [],  // The line for each extra that was given.
  eaters: Map<Helping, List<Int>> = Map(),
}

// All that has been gathered for a batch or a meal, and the earliest of its dates.
data Bowl {
  pot: Pot = 0,
  origins: List<Text> = [],
  foods: List<Int> = [],
  use_by: Int = 1000,
  helpings: List<Helping> = [],  // At any depth.
}

// A batch or a meal as it's printed. Each item is like "2 l f5 (batch 1)".
data Entry { heading: Text, items: List<Text> = [], notes: List<Text> = [] }

// Fails the test unless the plan can be followed, and covers all but the `missed` orders.
pub fn follow(world: World, printed: Str, missed: [Int]) -> Cook {
  var cook = Cook { world, pantry: world.stock, jars: shelved(world.jars) }
  for entry in entries(section(printed, "BATCHES")) { cook.make_batch(entry) }

  meals = entries(section(printed, "MEALS"))
  var apologies = List<Text>(), empty_plates = List<Text>(), eaten = Map<Int, Text>()
  for order, meal in world.meals {
    wanted = "d{meal.diner}: {meal.line.map(parts => cook.label(meal.line, parts)).join(" or ")}"
    edit origins = eaten.get_or_insert(meal.diner, "")
    if missed.has(order) {
      apologies.push(wanted)
    } else {
      cook.serve(meals[cook.meals.size], meal)
      plate = cook.meals[cook.meals.size - 1]
      if plate.is_empty() { empty_plates.push(wanted) }
      origins += plate
    }
  }

  cook.expect_nothing_passed_over()
  for order in missed { cook.expect_nothing_ready(world.meals[order]) }

  hungry = eaten.keys().filter(diner => eaten[diner].is_empty())
  for diner in hungry + eaten.keys().filter(diner => not hungry.has(diner)) {
    if cook.give_extra(diner) is some(origin) { eaten[diner] += origin }
  }

  expect meals.size == cook.meals.size
  expect printed.starts_with("Covered {meals.size} of {world.meals.size} meal")
  expect section(printed, "CHECK BEFORE COOKING") == warnings(world, eaten)
  expect entries(section(printed, "NOT COVERED")).map(entry => entry.heading) == apologies
  expect section(printed, "GIVEN NOTHING") == empty_plates
  expect printout.rows(printed, "OUT OF DATE") == cook.thrown_away()
  expect printout.rows(printed, "EXTRAS") == cook.extras
  expect printout.rows(printed, "PICKING LIST") == cook.picked()
  expect printout.rows(printed, "LEFTOVERS") == cook.leftovers()
  cook
}

// Tips an ingredient's jars together if their dates match, and sorts them by name and date.
fn shelved(jars: [Jar]) -> List<Jar> {
  var shelf = List<Jar>()
  for jar in jars {
    if shelf.find_where(other => label(other) == label(jar)) is some(at) {
      shelf[at].count += jar.count
    } else {
      shelf.push(jar)
    }
  }

  shelf.sorted_by(jar => (jar.food, jar.use_by))
}

fn label(jar: Jar) -> Text {
  if jar.is_leftover() {
    return "f{jar.food} (batch {jar.batch} of {date(jar.cooked_on)})"
  }

  "f{jar.food} (use by {date(jar.use_by)})"
}

// `eaten` has the origins of all of each diner's meals, and of their extra.
fn warnings(world: World, eaten: Map<Int, Text>) -> List<Text> {
  ingredients = List.filled_by(ingredient_count, food => food)
  var lines = List<Text>()
  for diner, origins in eaten {
    picked = ingredients.filter(food => origins.contains("f{food}"))
    served = picked + picked.flat_map(food => all_contents(world, food))
    for excluded in ingredients.filter(food => world.excludes[diner].has(food)) {
      both =
        ingredients.filter(food => served.has(food) and all_contents(world, excluded).has(food))
      if both.is_empty() { continue }
      listed = both.map(food => "f{food}").join(", ")
      lines.push("d{diner} excludes f{excluded}, and is served some of its contents: {listed}")
    }
  }

  lines
}

fn all_contents(world: World, food: Int) -> List<Int> {
  some(some(inside)) = world.contents.get(food) else return []
  inside + inside.flat_map(inner => all_contents(world, inner))
}

fn entries(lines: [Text]) -> List<Entry> {
  var found = List<Entry>()
  for line in lines {
    text = squeezed(line)
    if not line.starts_with(" ") {
      found.push(Entry { heading: text })
    } else if text.strip_prefix("* ") is some(note) {
      found[found.size - 1].notes.push(note)
    } else {
      found[found.size - 1].items.push(text)
    }
  }

  found
}

fn Cook.make_batch(edit self, entry: Entry) {
  food = number_in(entry.heading.words().list()[2])
  dish = @world.recipes[food - ingredient_count]
  expect entry.heading == "Batch {@batches.size + 1}: f{food}, makes {@shown(food, dish.makes)}"
  expect not entry.items.is_empty()

  bowl = @gather(entry, dish.lines)
  @batches.push(Batch {
    food,
    left: dish.makes,
    pot: bowl.pot | @world.pot_of(food),
    origin: "f{food}({bowl.origins.join(" ")})",
    use_by: min(bowl.use_by, (@world.today else 0) + dish.keeps),
    made_with: bowl.foods,
    helpings: bowl.helpings,
  })
}

fn Cook.serve(edit self, entry: Entry, meal: worlds.Meal) {
  servings = entry.heading.strip_prefix("d{meal.diner} ") else panic("it's for another diner")
  items = servings.split_text(" + ").filter(item => item != "nothing").map(item => "{item}")
  bowl = @gather(Entry { ..entry, items }, [meal.line])
  expect worlds.suits(bowl.pot, meal.diner)
  expect bowl.use_by >= (@world.today else 0)
  @meals.push(bowl.origins.join(" "))
  for helping in bowl.helpings { @eaters[helping].push_unique(meal.diner) }
}

// What remains of a food's jars and batches and is in date, in the sequence that it's offered.
data Remainder { place: Int, count: Int, pot: Pot }

fn Cook.remainders(self, food: Int) -> List<Remainder> {
  var found = List<Remainder>()
  for place, jar in @jars {
    if jar.food == food and @world.is_in_date(jar) {
      found.push(Remainder { place, count: jar.count, pot: @world.pot_in(jar) })
    }
  }

  for at, batch in @batches {
    if batch.food == food {
      found.push(Remainder { place: @jars.size + at, count: batch.left, pot: batch.pot })
    }
  }

  found.filter(each => each.count > 0)
}

// No dish was taken while some remains that's offered earlier, and suits all who ate it.
fn Cook.expect_nothing_passed_over(self) {
  for helping, diners in @eaters {
    earlier = @remainders(helping.food).filter(each => each.place < helping.place)
    expect earlier.filter(each => diners.all(diner => worlds.suits(each.pot, diner))) == []
  }
}

// None of the order's choices could be served from what remains, without cooking.
fn Cook.expect_nothing_ready(self, meal: worlds.Meal) {
  ready = meal.line.filter(parts => parts.all(((food, _)) => {
    parts.sum(((other, count)) => if other == food { count } else { 0 })
      <= @spare_count(food, meal.diner)
  }))

  expect ready == []
}

fn Cook.spare_count(self, food: Int, diner: Int) -> Int {
  undated = if worlds.suits(@world.pot_of(food), diner) { @pantry.get(food) else 0 } else { 0 }
  undated + @remainders(food).filter(each => worlds.suits(each.pot, diner)).sum(each => each.count)
}

fn Cook.note_helping(edit self, food: Int, place: Int, edit bowl: Bowl) {
  helping = Helping { food, place, number: @eaters.size }
  @eaters[helping] = []
  bowl.helpings.push(helping)
}

// Returns the origin of the diner's extra, if there's one for them.
fn Cook.give_extra(edit self, diner: Int) -> Text? {
  for food in @world.extras {
    portion = 1000 / @world.scoops[food].size
    source = @find_spare(food, portion, diner) else continue
    item = "1 {source}"
    @extras.push("d{diner} {item}")
    return @gather(Entry { heading: "", items: [item] }, [[[(food, portion)]]]).origins.join(" ")
  }

  none
}

fn Cook.find_spare(self, food: Int, portion: Int, diner: Int) -> Text? {
  for jar in @jars {
    is_spare = jar.food == food and jar.count >= portion and jar.use_by == @world.today
    if is_spare and @suits_as_extra(@world.pot_in(jar), jar.made_with + [food], diner) {
      return label(jar)
    }
  }

  for at, batch in @batches {
    is_spare = batch.food == food and batch.left >= portion and batch.use_by == @world.today
    if is_spare and @suits_as_extra(batch.pot, batch.made_with, diner) {
      return "f{food} (batch {at + 1})"
    }
  }

  none
}

// It has nothing that the diner excludes, and none of the contents of what they exclude.
fn Cook.suits_as_extra(self, pot: Pot, foods: [Int], diner: Int) -> Bool {
  inside = foods + foods.flat_map(food => all_contents(@world, food))
  risky = @world.excludes[diner].flat_map(food => all_contents(@world, food))
  worlds.suits(pot, diner) and not inside.any(food => risky.has(food))
}

// Takes each item from where the plan says that it is.
fn Cook.gather(edit self, entry: Entry, lines: [Line]) -> Bowl {
  var bowl = Bowl {}, counts = List.filled(food_count, 0)
  for item in entry.items {
    (what, source) = item.cut_text(" (")
    (amount, some(name)) = what.cut_last(' ') else panic("an item has an amount and a name")
    food = number_in(name)
    count = @scoops_in(food, amount)
    counts[food] += count
    bowl.foods.push(food)

    if @jars.find_where(jar => item == "{amount} {label(jar)}") is some(at) {
      @take_from_jar(at, count, edit bowl)
    } else if source is some(words) {
      at = number_in(words.trim_prefix("batch ")) - 1
      @note_helping(food, @jars.size + at, edit bowl)
      edit batch = @batches[at]
      expect batch.food == food and batch.left >= count
      batch.left -= count
      bowl.add(batch.pot, batch.origin, batch.made_with, batch.use_by)
      bowl.helpings.extend(batch.helpings)
    } else {
      expect @pantry[food] >= count and @next_jar(food) is none
      @pantry[food] -= count
      bowl.pot |= @world.pot_of(food)
      bowl.origins.push(name)
    }
  }

  for note in entry.notes {
    (taken, wanted) = note.cut_text(" instead of ")
    expect wanted != taken
  }

  expect @readings(lines).has((counts, entry.notes))
  bowl
}

fn Cook.take_from_jar(edit self, at: Int, count: Int, edit bowl: Bowl) {
  jar = copy @jars[at]
  expect jar.count >= count and (jar.is_leftover() or @next_jar(jar.food) == at)
  @jars[at].count -= count
  if jar.is_leftover() { @note_helping(jar.food, at, edit bowl) }

  inside = jar.made_with.map(food => "f{food}").join(" ")
  origin = if jar.is_leftover() { "f{jar.food}[{inside}]" } else { "f{jar.food}" }
  bowl.add(@world.pot_in(jar), origin, jar.made_with, jar.use_by)
}

// The jar of an ingredient that has to be used first.
fn Cook.next_jar(self, food: Int) -> Int? {
  @jars.find_where(jar => jar.food == food and jar.count > 0 and @world.is_in_date(jar))
}

fn Bowl.add(edit self, pot: Pot, origin: Str, made_with: [Int], use_by: Int) {
  @pot |= pot
  @origins.push(origin)
  @foods.extend(made_with)
  @use_by = min(@use_by, use_by)
}

// For each way to take one alternative of every line, its count of each food, and its notes.
fn Cook.readings(self, lines: [Line]) -> List<(List<Int>, List<Text>)> {
  line = lines.last() else return [(List.filled(food_count, 0), [])]
  var found = List<(List<Int>, List<Text>)>()
  for earlier in @readings(lines[..lines.size - 1]) {
    for position, parts in line {
      var counts = earlier.0, notes = earlier.1
      for (food, count) in parts { counts[food] += count }
      if position > 0 {
        notes.push("{@label(line, parts)} instead of {@label(line, line[0])}")
      }

      found.push((counts, notes))
    }
  }

  found
}

fn Cook.picked(self) -> List<Text> {
  var rows = List<Text>()
  before = shelved(@world.jars)
  for food in 0..food_count {
    for at, jar in @jars {
      used = before[at].count - jar.count
      if jar.food == food and used > 0 {
        rows.push("{@shown(food, used)} {label(jar)} leaves {@shown(food, jar.count)}")
      }
    }

    if @pantry.get(food) is some(left) and left < @world.stock[food] {
      rows.push("{@shown(food, @world.stock[food] - left)} f{food} leaves {@shown(food, left)}")
    }
  }

  rows
}

fn Cook.thrown_away(self) -> List<Text> {
  spoiled = shelved(@world.jars).filter(jar => not @world.is_in_date(jar))
  spoiled.map(jar => "{@shown(jar.food, jar.count)} {label(jar)}")
}

fn Cook.leftovers(self) -> List<Text> {
  var rows = List<Text>()
  for at, batch in @batches {
    if batch.left > 0 {
      use_by = if @world.today is none { "" } else { ", use by {date(batch.use_by)}" }
      rows.push("{@shown(batch.food, batch.left)} f{batch.food} (batch {at + 1}){use_by}")
    }
  }

  rows
}

// The day, with only the food that remains and is in date.
pub fn Cook.evening(self) -> World {
  var jars = @jars.filter(jar => @world.is_in_date(jar))
  for at, batch in @batches {
    Batch { food, left, use_by, made_with, .. } = batch
    jars.push(Jar {
      food,
      count: left,
      use_by,
      batch: at + 1,
      cooked_on: @world.today else 0,
      made_with,
    })
  }

  jars.retain(jar => jar.count > 0)
  for edit jar in jars { jar.made_with = Set.of(jar.made_with).keys().sorted() }
  World { ..@world, stock: @pantry, jars: jars.sorted_by(jar => (jar.food, jar.use_by)) }
}

// What the cook would write down for tomorrow.
pub fn Cook.stocktake(self) -> Text {
  var text = "pantry\n"
  jars = @evening().jars
  for food in 0..food_count {
    for jar in jars.filter(each => each.food == food) {
      text += "  {@shown(food, jar.count)} {jar.text()}\n"
    }

    if @pantry.get(food) is some(left) and left > 0 { text += "  {@shown(food, left)} f{food}\n" }
  }

  text
}

fn Cook.shown(self, food: Int, count: Int) -> Text {
  scoop = @world.scoops[food]
  amount = count * scoop.size
  if scoop.unit.is_empty() { return "{F64(amount) / 1e3}" }
  if amount < 1_000_000 { return "{F64(amount) / 1e3} {scoop.unit}" }
  "{F64(amount) / 1e6} {if scoop.unit == "g" { "kg" } else { "l" }}"
}

fn Cook.scoops_in(self, food: Int, amount: Str) -> Int {
  [1, 2, 3, 4].first_where(count => @shown(food, count) == amount)
    else panic("a drawn line calls for four scoops at most")
}

fn Cook.label(self, line: Line, parts: [(Int, Int)]) -> Text {
  if line.count(other => names(other) == names(parts)) == 1 { return names(parts) }
  worlds.listed(parts.map(((food, count)) => "{@shown(food, count)} f{food}"), " + ")
}

fn names(parts: [(Int, Int)]) -> Text { worlds.listed(parts.map(((food, _)) => "f{food}"), " + ") }

const around_numbers = ascii_set("f,)")

fn number_in(word: Str) -> Int {
  word.trim_chars(around_numbers).to_int() else panic("it has no number")
}
