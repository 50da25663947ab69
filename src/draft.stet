// A plan in the making: what has been reserved, and the decisions that led to it.
import bitset { BitSet }
import ./book { Book, FoodId, LotId, NeedId, OrderId }
import ./ledger { Destination, Draw, Ledger, Lot }
import ./made_with { MadeWith }
import ./quantity { Amount }

// A plan for some of the orders.
pub data Draft {
  stock: Ledger,
  served: List<OrderId> = [],  // In the sequence that they were evaluated.
  decisions: List<Decision> = [],
  made_with: MadeWith = Map(),
}

pub fn Draft.new(day: Book) -> Draft {
  Draft { stock: Ledger.new(day), made_with: made_with.of_leftovers(day) }
}

// The pantry's leftovers have their lots before today's batches, so they're offered first.
pub fn Draft.find_leftovers(self, food: FoodId, first_lot: LotId) -> LotId? {
  for lot in first_lot..@stock.lots.size {
    if @stock.left[lot] > 0 and @stock.lots[lot].food == food { return lot }
  }

  none
}

pub data Decision { fork: Fork, into: Destination, branch: Size }

pub type Fork =
  | alternative(NeedId)  // Which alternative to take. The branch is its position as written.
  | share(Share)         // How much to take from a batch.

pub data Share {
  need: NeedId,
  batch: LotId,
  wanted: Amount,
  least: Amount,
  most: Amount,
  grain: Amount,
}

pub fn Share.branch_count(self) -> Int { (@most - @least) / @grain + 1 }

// As much as possible is tried first. Taking less saves some for a later diner, who might be unable
// to eat any other batch.
pub fn Share.amount(self, branch: Size) -> Amount {
  if branch == 0 { @most } else { @least + (branch - 1) * @grain }
}

// The branch that takes this much more than another does, or as much as there is.
pub fn Share.branch_with_more(self, branch: Size, more: Amount) -> Size {
  if more < @most - @amount(branch) { branch + more / @grain } else { 0 }
}

// The draft with these draws in place of its own, and without the batches that nobody then uses.
// This also returns the new ids of the lots that are still used.
pub fn Draft.rebuilt(self, day: Book, draws: [Draw]) -> (Draft, Map<LotId, LotId>) {
  claim result.0.stock.is_stocked_from(day)

  lots = @stock.lots
  eaten = eaten_lots(lots, draws)

  var stock = Ledger.new(day), new_ids = Map<LotId, LotId>()
  for id in eaten.iter() {
    food = lots[id].food
    new_ids[id] = if id >= day.first_batch() and day.foods[food].kind is :recipe(recipe) {
      stock.add_batch(food, recipe.makes)
    } else {
      id
    }
  }

  for draw in draws {
    kept = renumbered(draw.into, new_ids) else continue
    if not stock.reserve(Draw { ..draw, lot: new_ids[draw.lot], into: kept }) {
      panic("no more is drawn than a lot has")
    }
  }

  // The shares were for the old draws, so only the alternatives still say anything.
  alternatives = @decisions.filter(each => each.fork is :alternative(_))
  decisions = alternatives.filter_map(each => renumbered(each.into, new_ids)
    .map(kept => Decision { ..each, into: kept }))
  redrawn = Draft {
    stock,
    served: copy @served,
    decisions,
    made_with: made_with.of_batches(day, stock),
  }

  (redrawn, new_ids)
}

// What a destination has become in a rebuilt draft, or none if it was a batch that's been dropped.
pub fn renumbered(into: Destination, new_ids: Map<LotId, LotId>) -> Destination? {
  if into is :batch(batch) { Destination.batch(try new_ids.get(batch)) } else { into }
}

// The lots that end up in a meal.
fn eaten_lots(lots: [Lot], draws: [Draw]) -> BitSet {
  var eaten = BitSet.new()
  for draw in reverse ledger.in_cooking_order(lots, draws) {
    if draw.into is :batch(batch) and not eaten.has(batch) { continue }
    eaten.add(draw.lot)
  }

  eaten
}
