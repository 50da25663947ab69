// The stock, and every reservation that has been made against it.
import ./book { Book, DinerId, FoodId, LotId, NeedId, OrderId }
import ./quantity { Amount }

// A food's undated stock, a dated item or one of today's batches. `since` counts the draws made
// before it.
pub data Lot { food: FoodId, size: Amount, since: Size }

pub type Destination = meal(OrderId) | batch(LotId) | extra(DinerId)

// `need` is the meal, or the line of the batch's recipe, that it was reserved for. An extra has
// none.
pub data Draw { lot: LotId, amount: Amount, need: NeedId?, into: Destination }

// All that goes into a batch comes before anything that's taken out of it.
pub fn in_cooking_order(lots: [Lot], draws: [Draw]) -> List<Draw> {
  draws.sorted_by(draw => lots[draw.lot].food)
}

// The draw is handed to this diner, in a meal or as an extra.
pub spec fn is_serving(day: Book, draw: Draw, diner: Int) -> Bool {
  match draw.into {
    :meal(order) => order < day.orders.size and day.orders[order].diner == diner
    :extra(given) => given == diner
    :batch(_) => false
  }
}

pub type Ledger {
  pub readonly lots: List<Lot>,
  pub readonly left: List<Int>,
  pub readonly draws: List<Draw>,
}
  claim @left.size == @lots.size
  claim every lot in @lots { lot.since <= @draws.size }
  claim every id, lot in @lots {
    every earlier in 0..id { @lots[earlier].since <= lot.since }
  }
  claim every at, draw in @draws { draw.lot < @lots.size and @lots[draw.lot].since <= at }
  // Stock never goes negative.
  claim every amount in @left { amount >= 0 }
  // Nothing appears or vanishes.
  claim every id in 0..@lots.size { @left[id] + drawn(@draws, id) == @lots[id].size }

pub spec fn drawn(draws: [Draw], lot: Int) -> Int {
  draws.sum(draw => if draw.lot == lot { draw.amount } else { 0 })
}

// The claims number the lots for themselves. If they used the book's methods, as the code does, one
// slip would change both.
spec fn lot_of_food(food: Int) -> Int { food }
spec fn lot_of_item(day: Book, at: Int) -> Int { day.foods.size + at }
spec fn pantry_lot_count(day: Book) -> Int { day.foods.size + day.dated.size }

// The first lots are just what the pantry has, and every other lot is one whole batch.
pub spec fn Ledger.is_stocked_from(self, day: Book) -> Bool {
  foods = day.foods
  pantry_lot_count(day) <= @lots.size and every id, lot in @lots {
    if id < foods.size {
      lot.food == id and lot.size == foods[id].stock
    } else if day.dated.get(id - foods.size) is some(item) {
      lot.food == item.food and lot.size == item.amount
    } else {
      lot.food < foods.size and foods[lot.food].kind is :recipe(recipe) and lot.size == recipe.makes
    }
  }
}

// No more is used than the cook said there is, of any date, and all else that's used is a recipe.
pub spec fn Ledger.is_within_pantry(self, day: Book) -> Bool {
  (every id, food in day.foods { drawn(@draws, lot_of_food(id)) <= food.stock })
    and (every at, item in day.dated { drawn(@draws, lot_of_item(day, at)) <= item.amount })
    and every draw in @draws {
      draw.lot < pantry_lot_count(day)
        or (day.foods.get(@lots[draw.lot].food) is some(food) and food.kind is :recipe(_))
    }
}

pub fn Ledger.new(day: Book) -> Ledger {
  claim result.draws.is_empty() and result.lots.size == pantry_lot_count(day)
  claim result.is_stocked_from(day)

  undated =
    List.filled_by(day.foods.size, id => Lot { food: id, size: day.foods[id].stock, since: 0 })
  lots = undated + day.dated.map(item => Lot { food: item.food, size: item.amount, since: 0 })
  Ledger { left: lots.map(lot => Int(lot.size)), lots, draws: [] }
}

pub fn Ledger.add_batch(edit self, food: FoodId, size: Amount) -> LotId {
  claim result == old @lots.size and @draws == old @draws
  claim @lots == old @lots + [Lot { food, size, since: @draws.size }]

  @lots.push(Lot { food, size, since: @draws.size })
  @left.push(size)
  @lots.size - 1
}

// Reserves all of the amount, or returns false and reserves nothing.
pub fn Ledger.reserve(edit self, draw: Draw) -> Bool {
  require draw.lot < @lots.size
  claim result == (draw.amount <= (old @left)[draw.lot])
  claim @lots == old @lots
  claim @draws == if result { old @draws + [draw] } else { old @draws }

  if draw.amount > @left[draw.lot] { return false }
  @left[draw.lot] -= draw.amount
  @draws.push(draw)
  true
}

// A moment that the ledger can go back to.
pub type Mark { lots: Size, draws: Size, pub readonly then: ProofOnly<Ledger> }
  claim @lots == @then.lots.size and @draws == @then.draws.size

pub fn Ledger.mark(self) -> Mark {
  claim result.then == self

  Mark { lots: @lots.size, draws: @draws.size, then: proof_only(self) }
}

// Lots and draws have only been added since `earlier`, which is all that `add_batch` and `reserve`
// do.
pub spec fn Ledger.grew_from(self, earlier: Ledger) -> Bool {
  earlier.lots.size <= @lots.size
    and earlier.draws.size <= @draws.size
    and @lots[..earlier.lots.size] == earlier.lots
    and @draws[..earlier.draws.size] == earlier.draws
}

pub fn Ledger.rewind(edit self, mark: Mark) {
  require mark.lots <= @lots.size and mark.draws <= @draws.size
  require mark.lots == 0 or @lots[mark.lots - 1].since <= mark.draws
  require mark.lots == @lots.size or @lots[mark.lots].since >= mark.draws
  proved require @grew_from(mark.then)

  // Abandoning an alternative returns exactly what it had reserved.
  claim self == mark.then

  while @draws.size > mark.draws {
    invariant mark.draws <= @draws.size <= old @draws.size and @draws == (old @draws)[..@draws.size]

    draw = @draws.pop() else panic("there are more draws than at the mark")
    @left[draw.lot] += draw.amount
  }

  @lots.truncate(mark.lots)
  @left.truncate(mark.lots)
}
