// Turns statements into a Book, and refuses those that are ambiguous or contradict each other.
import graph
import time { Date }
import ./book {
  Book, Diner, DinerId, Food, FoodId, Item, Need, NeedId, Order, Origin, Part, Recipe,
}
import ./quantity { Quantity }
import ./syntax { Alternatives, Leftover, Mistake, Name, Place, Statement }

type Builder {
  built: Book,
  food_ids: Map<Text, FoodId>,
  diner_ids: Map<Text, DinerId> = Map(),
  measured_at: Map<FoodId, Place> = Map(),
  totals: Map<FoodId, Int> = Map(),  // Of all dates, since the search pools them.
  dated_positions: Map<(FoodId, Date), Size> = Map(),
  batches_at: Map<(Int, Date), Place> = Map(),
  extras_at: Place? = none,
}

pub fn to_book(statements: [Statement]) -> Book {
  var builder = Builder.new(sorted_foods(statements), today_in(statements))

  // Each pass only relies on the ones before it, so the cook may write things in any order.
  for statement in statements {
    if statement is :recipe(name, makes, keeps, needs) {
      builder.add_recipe(name, makes, keeps, needs)
    }
  }

  for statement in statements {
    if statement is :ingredient(name, contents) { builder.add_ingredient(name, contents) }
    if statement is :stock(part) { builder.add_stock(part.food, part.quantity) }
    if statement is :dated_stock(part, use_by) {
      builder.add_dated_stock(part.food, part.quantity, use_by)
    }

    if statement is :leftover(leftover) { builder.add_leftover(leftover) }
  }

  for statement in statements {
    if statement is :diner(name, excludes) { builder.add_diner(name, excludes) }
  }

  for statement in statements {
    if statement is :order(diner, meal) { builder.add_order(diner, meal) }
  }

  // Even an order may be the first to say how a food is measured.
  for statement in statements {
    if statement is :extras(names, place) { builder.add_extras(names, place) }
  }

  builder.built.dated.sort_by(item => item.use_by)
  builder.built
}

fn today_in(statements: [Statement]) -> Date? {
  var found: (Date, Place)? = none
  for statement in statements {
    :today(date, place) = statement else continue
    if found is some((_, first)) {
      fail Mistake { place, message: "today is already given at {first}" }
    }

    found = (date, place)
  }

  found.map(((date, _)) => date)
}

// Returns the food that a statement defines, if any, and the other foods that it brings up.
fn mentions(statement: Statement) -> (Name?, List<Name>) {
  match statement {
    :ingredient(name, contents) => (name, contents)
    :recipe(name, _, _, needs) => (name, needs.flat_map(foods_in))
    :stock(part) | :dated_stock(part, _) => (none, [part.food])
    :leftover(leftover) => (none, [leftover.part.food] + leftover.made_with)
    :order(_, meal) => (none, foods_in(meal))
    :diner(_, _) | :today(_, _) | :extras(_, _) => (none, [])
  }
}

fn foods_in(alternatives: Alternatives) -> List<Name> {
  alternatives.flat_map(parts => parts.map(part => part.food))
}

// Lists each food once, after everything that goes into it.
fn sorted_foods(statements: [Statement]) -> List<Name> {
  var names = Map<Text, Name>(), defined = Set<Text>(), edges = List<(Text, Text)>()
  for statement in statements {
    (subject, others) = mentions(statement)
    for other in others { _ = names.get_or_insert(other.key, other) }
    name = subject else continue
    if not defined.add(name.key) {
      fail name.mistake("is already defined at {names[name.key].place}")
    }

    names[name.key] = name
    for other in others { edges.push((name.key, other.key)) }
  }

  match graph.dependency_order(names.keys(), edges) {
    :sorted(keys) => keys.map(key => names[key])
    :cycle(keys) => {
      first = names[keys[0]]
      path = keys.map(key => names[key].text).join(" > ")
      fail first.mistake("is inside itself: {path} > {first.text}")
    }
  }
}

fn Builder.new(names: [Name], today: Date?) -> Builder {
  var foods = List<Food>(), food_ids = Map<Text, FoodId>()
  for id, name in names {
    foods.push(Food { name: name.text, kind: :unrecorded, measure: :count, stock: 0 })
    food_ids[name.key] = id
  }

  Builder { built: Book { foods, needs: [], diners: [], orders: [], today }, food_ids }
}

fn Builder.food(self, name: Name) -> edit Food { @built.foods[@food_ids[name.key]] }

fn Builder.is_defined(self, name: Name) -> Bool {
  @food_ids.has(name.key) and @food(name).kind is not :unrecorded
}

fn Builder.add_recipe(edit self, name: Name, makes: Quantity, keeps: Int, lines: [Alternatives]) {
  batch = @part(name, makes)
  needs = lines.map(line => @add_need(line))
  @food(name).kind = :recipe(Recipe { makes: batch.amount, keeps, needs })
}

fn Builder.add_ingredient(edit self, name: Name, contents: [Name]) {
  for inner in contents { @refuse_recipe(inner) }
  @food(name).kind = :ingredient(contents.map(inner => @food_ids[inner.key]))
}

fn Builder.add_stock(edit self, name: Name, donated: Quantity) {
  part = @count_in(name, donated)
  @food(name).stock += part.amount
}

fn Builder.add_dated_stock(edit self, name: Name, donated: Quantity, use_by: Date) {
  @require_today(name)
  Part { food, amount } = @count_in(name, donated)
  at = @dated_positions.get_or_insert((food, use_by), @built.dated.size)
  if at == @built.dated.size { @built.dated.push(Item { food, amount: 0, use_by }) }
  @built.dated[at].amount += amount
}

fn Builder.add_leftover(edit self, leftover: Leftover) {
  Leftover { part, batch, cooked_on, use_by, made_with } = leftover
  name = part.food
  if cooked_on >= @require_today(name) { fail name.mistake("wasn't cooked before today") }
  if @food(name).kind is not :recipe(_) { fail name.mistake("is a leftover, but has no recipe") }

  // Two days' pantries may both have it, and then it would be counted twice.
  if @batches_at.get((batch, cooked_on)) is some(first) {
    fail name.mistake("is batch {batch} of {cooked_on}, which is already listed at {first}")
  }

  @batches_at[(batch, cooked_on)] = name.place
  Part { food, amount } = @part(name, part.quantity)
  origin = Origin { batch, cooked_on, made_with: made_with.map(inner => @food_ids[inner.key]) }
  @built.dated.push(Item { food, amount, use_by, origin })
}

fn Builder.count_in(edit self, name: Name, donated: Quantity) -> Part {
  @refuse_recipe(name)
  part = @part(name, donated)
  edit total = @totals.get_or_insert(part.food, 0)
  total =
    total.checked_add(part.amount) else fail name.mistake("adds up to more than can be counted")
  part
}

fn Builder.require_today(self, name: Name) -> ignorable Date {
  @built.today else fail name.mistake("has a date, which needs a line such as \"today 2027-01-12\"")
}

// Only a leftover's line says which alternatives went into something that wasn't made today.
fn Builder.refuse_recipe(self, name: Name) {
  if @food(name).kind is :recipe(_) {
    fail name.mistake("is a recipe: give the ready-made kind its own name and ingredient line")
  }
}

fn Builder.add_diner(edit self, name: Name, excluded: [Name]) {
  if @diner_ids.has(name.key) { fail name.mistake("already has a diner line") }

  var excludes = List<FoodId>()
  for food in excluded {
    // A misspelled exclusion would match nothing, and so protect nobody.
    if not @is_defined(food) {
      fail food.mistake("is excluded but isn't recorded: check its spelling, or list it as plain")
    }

    excludes.push_unique(@food_ids[food.key])
  }

  @diner_ids[name.key] = @built.diners.size
  @built.diners.push(Diner { name: name.text, excludes: excludes.sorted() })
}

fn Builder.add_order(edit self, name: Name, alternatives: Alternatives) {
  diner = @diner_ids.get(name.key) else fail name.mistake("has an order but no diner line")
  meal = @add_need(alternatives)
  @built.orders.push(Order { diner, meal })
}

fn Builder.add_extras(edit self, names: [Name], place: Place) {
  if @extras_at is some(first) {
    fail Mistake { place, message: "extras are already given at {first}" }
  }

  if @built.today is none {
    fail Mistake { place, message: "extras need a line such as \"today 2027-01-12\"" }
  }

  @extras_at = place
  for name in names {
    if not @is_defined(name) {
      fail name.mistake("is an extra but isn't recorded: check its spelling, or say what's in it")
    }

    id = @food_ids[name.key]
    measure = @built.foods[id].measure
    if measure is not :count {
      fail name.mistake(
        "can't be an extra, since it's measured {measure.phrase} at {@measured_at[id]}"
      )
    }

    @built.extras.push_unique(id)
  }
}

fn Builder.add_need(edit self, written: Alternatives) -> NeedId {
  alternatives = written.map(parts => parts.map(part => @part(part.food, part.quantity)))
  @built.needs.push(Need { alternatives })
  @built.needs.size - 1
}

// A food's first quantity settles how it's measured, since grams can't be turned into litres.
fn Builder.part(edit self, name: Name, written: Quantity) -> Part {
  id = @food_ids[name.key]
  edit food = @built.foods[id]
  if not @measured_at.has(id) {
    @measured_at[id] = name.place
    food.measure = written.measure
  } else if food.measure != written.measure {
    fail name.mistake(
      "is measured {written.measure.phrase} here, but {food.measure.phrase} at {@measured_at[id]}"
    )
  }

  Part { food: id, amount: written.amount }
}
