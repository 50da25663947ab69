// Changes one meal, or one line of a batch, to a more preferred alternative. It uses only food
// that's spare, so the rest of the day needn't be planned again.
import bitset { BitSet }
import ./book { Book, NeedId }
import ./kitchen { DietId, Kitchen }
import ./ledger { Destination, Draw, Ledger, Lot, LotId }
import ./made_with
import ./search { Decision, Draft, Request, Strategy }

// Gives the decision at this position the best alternative that it can have, if that's a change.
pub fn attempt(kitchen: Kitchen, draft: Draft, position: Size, strategy: Strategy) -> Draft? {
  claim if result is some(better) { better.stock.is_stocked_from(kitchen.day) }

  decision = draft.decisions[position]
  :alternative(need) = decision.fork else return none
  if decision.branch == 0 { return none }

  (freed, into) = take_back(kitchen.day, draft, need, decision.into)
  requests = [request_for(kitchen, freed.stock, need, into)]
  for preferred in 0..decision.branch {
    outcome =
      search.meet_all(kitchen, copy freed, requests, Strategy { ..strategy, settled: [preferred] })
    :found(found) = outcome else continue

    // A batch can't lose its last line, even if `nothing` is preferred there.
    if into is :batch(_) and not found.stock.draws.any(draw => draw.into == into) { continue }

    // The new decision takes the old one's place, so that a batch's lines stay in sequence.
    var better = found
    at = freed.decisions.find(Decision { ..decision, into }) else panic("it was kept")
    better.decisions[at] = better.decisions.remove(freed.decisions.size)
    better.made_with = made_with.of_batches(kitchen.day, better.stock)
    return better
  }

  none
}

// Returns what a meal, or one line of a batch, had reserved, and drops the batches that nobody then
// uses. That renumbers the others, so this also says what `into` has become.
fn take_back(day: Book, draft: Draft, need: NeedId, into: Destination) -> (Draft, Destination) {
  claim result.0.stock.is_stocked_from(day)

  (freed, new_ids) = with_draws(day, draft, without_parts(draft.stock.draws, need, into))
  (freed, renumbered(into, new_ids) else panic("whoever ate it still does"))
}

// The draft with these draws in place of its own, and without the batches that nobody then uses.
// This also returns the new ids of the lots that are still used.
pub fn with_draws(day: Book, draft: Draft, draws: [Draw]) -> (Draft, Map<LotId, LotId>) {
  claim result.0.stock.is_stocked_from(day)

  lots = draft.stock.lots
  eaten = eaten_lots(lots, draws)

  var stock = Ledger.new(day), new_ids = Map<LotId, LotId>()
  for id in eaten.iter() {
    food = lots[id].food
    new_ids[id] = if id >= day.first_batch() and day.foods[food].kind is :recipe(recipe) {
      stock.add_batch(food, recipe.makes)
    } else {
      id
    }
  }

  for draw in draws {
    kept = renumbered(draw.into, new_ids) else continue
    if not stock.reserve(Draw { ..draw, lot: new_ids[draw.lot], into: kept }) {
      panic("no more is drawn than a lot has")
    }
  }

  // The shares were for the old draws, so only the alternatives still say anything.
  alternatives = draft.decisions.filter(each => each.fork is :alternative(_))
  decisions = alternatives.filter_map(each => renumbered(each.into, new_ids)
    .map(kept => Decision { ..each, into: kept }))
  redrawn = Draft {
    stock,
    served: copy draft.served,
    decisions,
    made_with: made_with.of_batches(day, stock),
  }

  (redrawn, new_ids)
}

fn renumbered(into: Destination, new_ids: Map<LotId, LotId>) -> Destination? {
  if into is :batch(batch) { Destination.batch(try new_ids.get(batch)) } else { into }
}

// Another line of the batch may have drawn the same food, and keeps it.
fn without_parts(draws: [Draw], need: NeedId, into: Destination) -> List<Draw> {
  draws.filter(draw => draw.need != need or draw.into != into)
}

// The lots that end up in a meal.
fn eaten_lots(lots: [Lot], draws: [Draw]) -> BitSet {
  var eaten = BitSet.new()
  for draw in reverse ledger.in_cooking_order(lots, draws) {
    if draw.into is :batch(batch) and not eaten.has(batch) { continue }
    eaten.add(draw.lot)
  }

  eaten
}

// Forbids the foods that can't be given to somebody who eats any of what goes in here.
pub fn request_for(kitchen: Kitchen, stock: Ledger, need: NeedId, into: Destination) -> Request {
  var reached = Set.of([into])
  for draw in ledger.in_cooking_order(stock.lots, stock.draws) {
    if reached.has(:batch(draw.lot)) { reached.add(draw.into) }
  }

  var diets = List<DietId>(), forbidden = BitSet.new()
  for place in reached {
    if place is :meal(order) { diets.push(kitchen.diet_ids[order]) }
  }

  for diet in diets { forbidden.add_all(kitchen.diets[diet].forbidden) }
  Request { need, into, forbidden, diet: diets[0] }
}
