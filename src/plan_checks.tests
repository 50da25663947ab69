// What a plan of a random day is expected to meet, as judged by the models and the test cook.
import ./book { FoodId, NeedId }
import ./cook
import ./draft { Draft }
import ./helpers { missed_orders }
import ./ledger { Destination }
import ./model
import ./plan { Plan }
import ./preference_model
import ./report
import ./worlds { World }

// What went into a batch or a meal is exactly one alternative of each of these needs.
fn expect_made_as_written(made: Plan, into: Destination, needs: [NeedId]) {
  var decided = List<NeedId>(), owed = Map<FoodId, Int>()
  for decision in made.draft.decisions.filter(each => each.into == into) {
    :alternative(need) = decision.fork else continue
    decided.push(need)
    for part in made.day.needs[need].alternatives[decision.branch] {
      owed.get_or_insert(part.food, 0) += part.amount
    }
  }

  for draw in made.draft.stock.draws.filter(each => each.into == into) {
    owed.get_or_insert(made.draft.stock.lots[draw.lot].food, 0) -= draw.amount
  }

  expect decided == needs and owed.all((_, amount) => amount == 0)
}

// Nothing is missing from a batch or a meal, and nothing is still held by an abandoned one.
pub fn expect_exact(made: Plan) {
  for id, order in made.day.orders {
    is_covered = not made.uncovered.any(miss => miss.order == id)
    expect made.draft.served.count(served => served == id) == if is_covered { 1 } else { 0 }
    needs: List<NeedId> = if is_covered { [order.meal] } else { [] }
    expect_made_as_written(made, :meal(id), needs)
  }

  stock = made.draft.stock
  expect not stock.draws.any(draw => draw.into is :batch(lot) and lot >= stock.lots.size)
  for batch in made.day.first_batch()..stock.lots.size {
    :recipe(recipe) = made.day.foods[stock.lots[batch].food].kind else panic("it has no recipe")
    expect stock.lots[batch].size == recipe.makes and stock.left[batch] < recipe.makes
    expect_made_as_written(made, :batch(batch), recipe.needs)
  }
}

// A miss is only called certain if no way of making the earlier meals leaves room for it.
pub fn expect_honest(world: World, made: Plan) {
  missed = missed_orders(made)
  impossible = model.uncovered(world, given_up: missed)
  expect made.uncovered.all(miss => not miss.is_certain or impossible.has(miss.order))
  expect impossible.all(order => missed.has(order))
  expect_exact(made)
}

pub fn best_alternatives(world: World, draft: Draft) -> List<Int>? {
  var shares = List<Int>()
  for decision in draft.decisions {
    if decision.fork is :share(share) and share.most > 0 {
      shares.push(share.amount(decision.branch))
    }
  }

  preference_model.preferred(world, draft.served.sorted().map(order => world.meals[order]), shares)
}

pub fn alternatives_taken(draft: Draft) -> List<Int> {
  alternatives = draft.decisions.filter(decision => decision.fork is :alternative(_))
  alternatives.map(decision => Int(decision.branch))
}

pub fn expect_preferred(world: World, draft: Draft) {
  if best_alternatives(world, draft) is some(best) { expect alternatives_taken(draft) == best }
}

pub fn admits_doubt(made: Plan) -> Bool {
  report.write(made).lines()[1] == "A more preferred plan may have been missed."
}

// The diners who eat any of what goes in here.
fn eaters(made: Plan, into: Destination) -> List<Int> {
  match into {
    :meal(order) => [made.day.orders[order].diner]
    :extra(diner) => [diner]
    :batch(batch) => made.draft.stock.draws
      .filter(draw => draw.lot == batch)
      .flat_map(draw => eaters(made, draw.into))
  }
}

// Once the cook has followed the plan, what remains can't make anything that a meal or a batch
// would rather have had.
pub fn expect_nothing_withheld(world: World, made: Plan) {
  missed = missed_orders(made)
  done = cook.follow(world, report.write(made), missed)
  spare = model.State.new(done.evening())

  needs = world.recipes.flat_map(dish => dish.lines) + world.meals.map(meal => meal.line)
  for decision in made.draft.decisions {
    :alternative(need) = decision.fork else continue
    diners = eaters(made, decision.into)
    preferred = needs[need][..decision.branch].filter(parts => not parts.is_empty())
    expect preferred.filter(parts => model.can_make(world, spare, parts, diners)) == []
  }
}

// The models agree on which meals a day with dates and leftovers covers, and on how.
pub fn expect_like_models(world: World, made: Plan) {
  expect_honest(world, made)
  expect_nothing_withheld(world, made)
  if not admits_doubt(made) { expect_preferred(world, made.draft) }
}
