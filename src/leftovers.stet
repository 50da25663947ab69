// Sees that no leftover is passed over. A search that saves some of a batch for a later diner can't
// know how much they'll need, so what remains of it is only known once the meals are settled.
//
// There are two remedies. `use_first` moves the helpings and decides nothing again, so it works on
// any draft and never gives up. But the food that it frees may not go by priority, so a small day's
// strict search uses `branches_to_use_first`, and decides again all that follows.
import bitset { BitSet }
import ./book { FoodId, LotId, NeedId, OrderId }
import ./draft { Draft }
import ./kitchen { Kitchen }
import ./ledger { Destination, Draw }
import ./search { Request }

// All that a meal, or one line of a batch, has of one food.
data Helping { food: FoodId, need: NeedId?, into: Destination }

// Moves each helping to the first lots that have some left and suit all who eat it, and drops the
// batches that nobody then needs. Returns none if no helping can be moved.
pub fn use_first(kitchen: Kitchen, draft: Draft) -> Draft? {
  claim if result is some(better) { better.stock.is_stocked_from(kitchen.day) }

  var mended = try move_helpings(kitchen, draft)
  while move_helpings(kitchen, mended) is some(better) { mended = better }
  mended
}

// One round of `use_first`. A batch that it drops may free a leftover for the next.
fn move_helpings(kitchen: Kitchen, draft: Draft) -> Draft? {
  claim if result is some(better) { better.stock.is_stocked_from(kitchen.day) }

  var shelf = Shelf.new(draft), moved = Map<Helping, List<Draw>>()
  var forbidden = Map<Destination, BitSet>()
  for order in draft.served {
    forbidden[:meal(order)] = kitchen.diets[kitchen.diet_ids[order]].forbidden
  }

  helpings = draft.stock.draws.group_by(draw => helping_of(draft, draw))
  var of_dishes = helpings.keys().filter(each => kitchen.day.foods[each.food].kind is :recipe(_))
  of_dishes.sort_with(picks_before)
  for helping in of_dishes {
    // If nobody eats this batch any more, what it had is free the next time round.
    avoided = copy forbidden.get(helping.into) else continue
    var draws = copy helpings[helping]
    first = shelf.first_suitable(helping.food, avoided)
    if first is some(lot) and draws.any(draw => draw.lot > lot) {
      draws = shelf.draw_again(helping.food, draws, avoided)
      moved[helping] = draws
    }

    for draw in draws {
      forbidden.get_or_insert(:batch(draw.lot), BitSet.new()).add_all(avoided)
    }
  }

  if moved.is_empty() { return none }
  draft.rebuilt(kitchen.day, replaced(draft, moved)).0
}

// Finds the first share that saved more of a batch than anyone took, and returns the branches that
// take the rest too. The draft has to be just as a search left it.
pub fn branches_to_use_first(kitchen: Kitchen, draft: Draft) -> List<Size>? {
  for at, decision in draft.decisions {
    :share(share) = decision.fork else continue
    left = draft.stock.left[share.batch]
    if decision.branch == 0 or left == 0 { continue }

    request = Request.for_eaters(kitchen, draft.stock, share.need, decision.into)
    if draft.made_with[share.batch].has_any(request.forbidden) { continue }

    earlier = draft.decisions[..at].map(each => each.branch)
    return earlier + [share.branch_with_more(decision.branch, left)]
  }

  none
}

fn helping_of(draft: Draft, draw: Draw) -> Helping {
  Helping { food: draft.stock.lots[draw.lot].food, need: draw.need, into: draw.into }
}

// A dish comes before what goes into it, so that all who eat a batch are known by the time that its
// lines are reached. That's the reverse of the book's sequence.
fn picks_before(first: Helping, second: Helping) -> Bool {
  if first.food != second.food { return first.food > second.food }
  picking_turn(first.into) < picking_turn(second.into)
}

// Who gets first pick of a dish's leftovers: the meals by priority, and then the batches, oldest
// first.
data PickingTurn { is_batch: Bool, order: OrderId = 0, batch: LotId = 0 }

PickingTurn is Ordered

fn picking_turn(into: Destination) -> PickingTurn {
  match into {
    :meal(order) => PickingTurn { is_batch: false, order }
    :batch(batch) => PickingTurn { is_batch: true, batch }
    :extra(_) => panic("extras are handed out after the meals are settled")
  }
}

// Each moved helping's new draws take the place of its first old one.
fn replaced(draft: Draft, take moved: Map<Helping, List<Draw>>) -> List<Draw> {
  var draws = List<Draw>()
  for draw in draft.stock.draws {
    if edit moved.get(helping_of(draft, draw)) is some(instead) {
      draws.append(replace(edit instead, []))
    } else {
      draws.push(draw)
    }
  }

  draws
}

type Shelf {
  draft: read Draft,
  lots: Map<FoodId, List<LotId>>,  // In the sequence that they're offered.
  left: List<Int>,
}

fn Shelf.new(draft: Draft) -> Shelf {
  ids = List.filled_by(draft.stock.lots.size, lot => LotId(lot))
  Shelf { draft, lots: ids.group_by(lot => draft.stock.lots[lot].food), left: draft.stock.left }
}

fn Shelf.first_suitable(self, dish: FoodId, avoided: BitSet) -> LotId? {
  @lots[dish].first_where(lot => @left[lot] > 0 and not @draft.made_with[lot].has_any(avoided))
}

// Returns each draw, and takes as much again from the first suitable lots.
fn Shelf.draw_again(edit self, dish: FoodId, draws: [Draw], avoided: BitSet) -> List<Draw> {
  var taken = Map<LotId, Draw>()
  for draw in draws {
    @left[draw.lot] += draw.amount
    var wanted = draw.amount
    while wanted > 0 {
      lot = @first_suitable(dish, avoided) else panic("what was returned still suits")
      amount = min(wanted, @left[lot])
      taken.get_or_insert(lot, Draw { ..draw, lot, amount: 0 }).amount += amount
      @left[lot] -= amount
      wanted -= amount
    }
  }

  taken.values().sorted_by(draw => draw.lot)
}
