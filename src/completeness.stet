// Checks that a finished plan makes its meals and batches as the cook wrote them, and holds
// nothing else. The search's decisions only say which alternatives to compare the ledger with.
import ./book { Book, FoodId, LotId, NeedId, OrderId, Part }
import ./draft { Decision, Draft }
import ./ledger { Destination, Draw, Ledger }

pub spec fn is_complete(day: Book, draft: Draft, missed: [OrderId]) -> Bool {
  lists_each_order_once(day, draft.served + missed)
    and (every order in missed { not allows_nothing(day, order) })
    and (every order in draft.served { is_full_meal(day, draft, order) })
    and (every batch in day.first_batch()..draft.stock.lots.size {
      is_full_batch(day, draft, batch)
    })
    and every draw in draft.stock.draws { has_a_place(day, draft, draw) }
}

spec fn lists_each_order_once(day: Book, orders: [OrderId]) -> Bool {
  orders.size == day.orders.size and every order in 0..day.orders.size { orders.has(order) }
}

// A meal is as it was ordered, and has food in it unless the order allows `nothing`.
spec fn is_full_meal(day: Book, draft: Draft, order: OrderId) -> Bool {
  order < day.orders.size
    and is_as_written(day, draft, :meal(order), [day.orders[order].meal])
    and (has_food(draft.stock, :meal(order)) or allows_nothing(day, order))
}

spec fn allows_nothing(day: Book, order: OrderId) -> Bool {
  order < day.orders.size
    and day.needs.get(day.orders[order].meal) is some(meal)
    and any parts in meal.alternatives { parts.size == 0 }
}

// A batch has all of its recipe's lines, isn't cooked from nothing, and isn't cooked for nobody, or
// just for extras.
spec fn is_full_batch(day: Book, draft: Draft, batch: LotId) -> Bool {
  draft.stock.lots.get(batch) is some(lot)
    and lot.food < day.foods.size
    and day.foods[lot.food].kind is :recipe(recipe)
    and is_as_written(day, draft, :batch(batch), recipe.needs)
    and has_food(draft.stock, :batch(batch))
    and any draw in draft.stock.draws {
      draw.lot == batch and draw.amount > 0 and draw.into is not :extra(_)
    }
}

spec fn has_food(stock: Ledger, into: Destination) -> Bool {
  any draw in stock.draws { draw.into == into and draw.amount > 0 }
}

// What went in is exactly one alternative of each of these needs.
spec fn is_as_written(day: Book, draft: Draft, into: Destination, needs: [NeedId]) -> Bool {
  taken = alternatives_among(draft.decisions.filter(each => each.into == into))
  drawn = draft.stock.draws.filter(each => each.into == into)
  takes_one_of_each(day, taken, needs) and amounts_agree(day, draft.stock, taken, drawn)
}

spec fn alternatives_among(decisions: [Decision]) -> [Decision] {
  decisions.filter(each => each.fork is :alternative(_))
}

spec fn amounts_agree(day: Book, stock: Ledger, taken: [Decision], drawn: [Draw]) -> Bool {
  every food: FoodId {
    taken.sum(decision => called_for(day, decision, food))
      == drawn.sum(draw => supplied(stock, draw, food))
  }
}

spec fn takes_one_of_each(day: Book, taken: [Decision], needs: [NeedId]) -> Bool {
  taken.size == needs.size and every at, need in needs {
    taken[at].fork == :alternative(need)
      and need < day.needs.size
      and taken[at].branch < day.needs[need].alternatives.size
  }
}

spec fn called_for(day: Book, decision: Decision, food: FoodId) -> Int {
  :alternative(id) = decision.fork else return 0
  need = day.needs.get(id) else return 0
  parts = need.alternatives.get(decision.branch) else return 0
  amount_in(parts, food)
}

spec fn amount_in(parts: [Part], food: FoodId) -> Int {
  parts.sum(part => if part.food == food { part.amount } else { 0 })
}

spec fn supplied(stock: Ledger, draw: Draw, food: FoodId) -> Int {
  if stock.lots.get(draw.lot) is some(lot) and lot.food == food { draw.amount } else { 0 }
}

// A dish only comes from the pantry if it says what it was made with. A draw goes to a covered
// meal, to a diner who has an order, or to a batch of a food that's later in the book, so no batch
// is made from itself.
spec fn has_a_place(day: Book, draft: Draft, draw: Draw) -> Bool {
  lots = draft.stock.lots
  if draw.lot >= lots.size { return false }
  food = day.foods.get(lots[draw.lot].food) else return false
  if draw.lot < day.first_batch()
      and food.kind is :recipe(_)
      and day.made_with(draw.lot).size == 0 {
    return false
  }

  match draw.into {
    :meal(order) => draft.served.has(order)
    :extra(diner) => any order in day.orders { order.diner == diner }
    :batch(batch) =>
      day.first_batch() <= batch < lots.size and lots[draw.lot].food < lots[batch].food
  }
}

pub fn passes(day: Book, draft: Draft, missed: [OrderId]) -> Bool {
  claim if result { is_complete(day, draft, missed) }

  listed = draft.served + missed
  if listed.size != day.orders.size { return false }
  for order in 0..day.orders.size {
    if not listed.has(order) { return false }
  }

  checker = Checker {
    day,
    draft,
    decisions: draft.decisions.group_by(each => each.into),
    draws: draft.stock.draws.group_by(each => each.into),
  }

  for batch in day.first_batch()..draft.stock.lots.size {
    if not checker.passes_batch(batch) { return false }
  }

  draft.served.all(order => checker.passes_meal(order))
    and not missed.any(order => is_optional(day, order))
    and draft.stock.draws.all(draw => checker.passes_draw(draw))
}

fn is_optional(day: Book, order: OrderId) -> Bool {
  day.needs[day.orders[order].meal].alternatives.any(parts => parts.is_empty())
}

type Checker {
  day: read Book,
  draft: read Draft,
  decisions: Map<Destination, List<Decision>>,
  draws: Map<Destination, List<Draw>>,
}
  claim every into: Destination {
    (@decisions.get(into) else []) == @draft.decisions.filter(each => each.into == into)
  }
  claim every into: Destination {
    (@draws.get(into) else []) == @draft.stock.draws.filter(each => each.into == into)
  }

fn Checker.passes_meal(self, order: OrderId) -> Bool {
  claim if result { is_full_meal(@day, @draft, order) }

  meal = @day.orders[order].meal
  @follows(:meal(order), [meal]) and (is_optional(@day, order) or @is_fed(:meal(order)))
}

fn Checker.passes_batch(self, batch: LotId) -> Bool {
  claim if result { is_full_batch(@day, @draft, batch) }

  lot = @draft.stock.lots[batch]
  :recipe(recipe) = @day.foods[lot.food].kind else return false
  @follows(:batch(batch), recipe.needs)
    and @is_fed(:batch(batch))
    and @draft.stock.draws.any(
      draw => draw.lot == batch and draw.amount > 0 and draw.into is not :extra(_)
    )
}

fn Checker.passes_draw(self, draw: Draw) -> Bool {
  require draw.lot < @draft.stock.lots.size
  claim if result { has_a_place(@day, @draft, draw) }

  lots = @draft.stock.lots
  food = @day.foods[lots[draw.lot].food]
  is_ready_made = draw.lot < @day.first_batch() and food.kind is :recipe(_)
  if is_ready_made and @day.made_with(draw.lot).is_empty() { return false }
  match draw.into {
    :meal(order) => @draft.served.has(order)
    :extra(diner) => @day.orders.any(order => order.diner == diner)
    :batch(batch) =>
      @day.first_batch() <= batch < lots.size and lots[draw.lot].food < lots[batch].food
  }
}

fn Checker.is_fed(self, into: Destination) -> Bool {
  claim if result { has_food(@draft.stock, into) }

  (@draws.get(into) else []).any(draw => draw.amount > 0)
}

fn Checker.follows(self, into: Destination, needs: [NeedId]) -> Bool {
  claim if result { is_as_written(@day, @draft, into, needs) }

  decisions = @decisions.get(into) else []
  drawn = @draws.get(into) else []
  meets(@day, @draft.stock, needs, decisions, drawn)
}

fn meets(day: Book, stock: Ledger, needs: [NeedId], decisions: [Decision], drawn: [Draw]) -> Bool {
  claim if result { takes_one_of_each(day, alternatives_among(decisions), needs) }
  claim if result {
    amounts_agree(day, stock, alternatives_among(decisions), drawn)
  }

  taken = decisions.filter(each => each.fork is :alternative(_))
  if taken.size != needs.size { return false }
  for at, need in needs {
    if taken[at].fork != :alternative(need) { return false }
    if taken[at].branch >= day.needs[need].alternatives.size { return false }
  }

  totals_called_for(day, taken) == totals_supplied(stock, drawn)
}

// One line's amount can be as large as an Int holds.
type Totals = Map<FoodId, i128>

fn totals_called_for(day: Book, taken: [Decision]) -> Totals {
  claim every food: FoodId {
    (result.get(food) else 0) == taken.sum(decision => called_for(day, decision, food))
  }

  var totals = Totals()
  for decision in taken {
    :alternative(need) = decision.fork else continue
    add_parts(edit totals, day.needs[need].alternatives[decision.branch])
  }

  totals
}

fn add_parts(edit totals: Totals, parts: [Part]) {
  claim every food: FoodId {
    (totals.get(food) else 0) == ((old totals).get(food) else 0) + amount_in(parts, food)
  }

  for at, part in parts {
    invariant every food: FoodId {
      (totals.get(food) else 0) == ((old totals).get(food) else 0) + amount_in(parts[..at], food)
    }

    totals.get_or_insert(part.food, 0) += part.amount
  }
}

fn totals_supplied(stock: Ledger, drawn: [Draw]) -> Totals {
  claim every food: FoodId {
    (result.get(food) else 0) == drawn.sum(draw => supplied(stock, draw, food))
  }

  var totals = Totals()
  for at, draw in drawn {
    invariant every food: FoodId {
      (totals.get(food) else 0) == drawn[..at].sum(earlier => supplied(stock, earlier, food))
    }

    totals.get_or_insert(stock.lots[draw.lot].food, 0) += draw.amount
  }

  totals
}
