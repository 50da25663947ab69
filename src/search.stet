// Evaluates orders depth first, and backs up to an earlier choice when one can't be met.
//
// A choice stays open after its meal is made, so that a later diner's shortage can undo it. That's
// why the choices are on a stack of their own, and not on the call stack.
import bitset { BitSet }
import ./book { Book, FoodId, NeedId, OrderId, Part, Recipe }
import ./kitchen { Kitchen }
import ./ledger { Destination, Draw, Ledger, LotId, Mark }
import ./quantity { Amount }

// A plan for some of the orders.
pub data Draft {
  stock: Ledger,
  served: List<OrderId> = [],  // In the sequence that they were evaluated.
  decisions: List<Decision> = [],
  made_from: Map<LotId, BitSet> = Map(),  // All the foods that went into each batch, at any depth.
}

pub fn Draft.new(day: Book) -> Draft { Draft { stock: Ledger.new(day.foods) } }

pub data Decision { fork: Fork, into: Destination, branch: Size }

pub type Fork =
  | alternative(NeedId)  // Which alternative to take. The branch is its position as written.
  | share(Share)         // How much to take from a batch.

pub data Share { batch: LotId, wanted: Amount, least: Amount, most: Amount, grain: Amount }

fn Share.branch_count(self) -> Int { (@most - @least) / @grain + 1 }

// As much as possible is tried first. Taking less saves some for a later diner, who might be unable
// to eat any other batch.
fn Share.amount(self, branch: Size) -> Amount {
  if branch == 0 { @most } else { @least + (branch - 1) * @grain }
}

pub type Outcome = found(Draft) | no_way

// Finds the first way, in order of preference, to add all of these orders to a draft.
pub fn extend(kitchen: Kitchen, take draft: Draft, orders: [OrderId]) -> Outcome {
  var search = Search { kitchen, orders, draft }
  while search.next_task() is some(task) {
    if not search.perform(task) and not search.back_up() { return :no_way }
  }

  search.draft.served.extend(orders)
  search.draft.decisions.append(search.choices.map(choice => choice.decision))
  :found(search.draft)
}

type Goal =
  | meet(NeedId)
  | supply(Part, first_lot: LotId)  // Batches before `first_lot` have had their turn.
  | finish(batch: LotId, wanted: Amount)

type Task { goal: Goal, into: Destination }

// What's left to do for the current order. It's immutable, so that each choice can keep its own.
type Agenda = empty | next(Task, rest: Frozen<Agenda>)

// A decision, and all that's needed to go back and make it differently.
type Choice { decision: Decision, mark: Mark, agenda: Frozen<Agenda>, begun: Size }

type Search {
  kitchen: read Kitchen,
  orders: [OrderId],
  draft: Draft,
  begun: Size = 0,  // How many of the orders have been started.
  agenda: Frozen<Agenda> = Frozen.of(Agenda.empty),
  choices: List<Choice> = [],
}

fn Search.next_task(edit self) -> Task? {
  if @agenda is :next(task, rest) {
    @agenda = rest
    return task
  }

  order = try @orders.get(@begun)
  @begun += 1
  Task { goal: :meet(@kitchen.day.orders[order].meal), into: :meal(order) }
}

fn Search.do_next(edit self, goal: Goal, into: Destination) {
  @agenda = Frozen.of(Agenda.next(Task { goal, into }, @agenda))
}

// What the diner whose order is being evaluated can't be given.
fn Search.forbidden(self) -> read BitSet {
  @kitchen.forbidden[@kitchen.day.orders[@orders[@begun - 1]].diner]
}

// Returns false at a dead end.
fn Search.perform(edit self, task: Task) -> Bool {
  match task.goal {
    :meet(need) => @choose(:alternative(need), task.into)
    :supply(part, first_lot) => return @supply(part, first_lot, task.into)
    :finish(batch, wanted) => {
      @draft.made_from[batch] = @draft.foods_in(batch)
      @choose_share(batch, wanted, task.into, is_fresh: true)
    }
  }

  true
}

fn Search.supply(edit self, part: Part, first_lot: LotId, into: Destination) -> Bool {
  if @forbidden().has(part.food) { return false }

  :recipe(recipe) = @kitchen.day.foods[part.food].kind
    else return @draft.stock.reserve(Draw { lot: part.food, amount: part.amount, into })

  if @find_leftovers(part.food, first_lot) is some(batch) {
    @choose_share(batch, part.amount, into, is_fresh: false)
  } else {
    @start_batch(recipe, part, into)
  }

  true
}

fn Search.find_leftovers(self, food: FoodId, first_lot: LotId) -> LotId? {
  stock = @draft.stock
  for lot in first_lot..stock.lots.size {
    if stock.left[lot] == 0 or stock.lots[lot].food != food { continue }
    if not @draft.made_from[lot].has_any(@forbidden()) { return lot }
  }

  none
}

// No recipe calls itself, so nothing can draw on the batch before it's finished.
fn Search.start_batch(edit self, recipe: Recipe, wanted: Part, into: Destination) {
  batch = @draft.stock.add_batch(wanted.food, recipe.makes)
  @do_next(:finish(batch, wanted.amount), into)
  for need in reverse recipe.needs { @do_next(:meet(need), :batch(batch)) }
}

fn Draft.foods_in(self, batch: LotId) -> BitSet {
  var foods = BitSet.new()
  for draw in @stock.draws[@stock.lots[batch].since..] {
    if draw.into != :batch(batch) { continue }
    foods.add(@stock.lots[draw.lot].food)
    if @made_from.get(draw.lot) is some(inner) { foods.add_all(inner) }
  }

  foods
}

fn Search.choose_share(edit self, batch: LotId, wanted: Amount, into: Destination, is_fresh: Bool) {
  most = min(wanted, @draft.stock.left[batch])
  grain = @kitchen.grains[@draft.stock.lots[batch].food]
  least = if is_fresh { grain } else { 0 }
  @choose(:share(Share { batch, wanted, least, most, grain }), into)
}

fn Search.choose(edit self, fork: Fork, into: Destination) {
  decision = Decision { fork, into, branch: 0 }
  @follow(Choice { decision, mark: @draft.stock.mark(), agenda: @agenda, begun: @begun })
}

fn Search.follow(edit self, take choice: Choice) {
  Decision { fork, into, branch } = choice.decision
  @choices.push(choice)
  match fork {
    :alternative(need) => for part in reverse @kitchen.day.needs[need].alternatives[branch] {
      @do_next(:supply(part, 0), into)
    }
    :share(share) => @take_share(share, share.amount(branch), into)
  }
}

fn Search.take_share(edit self, share: Share, amount: Amount, into: Destination) {
  if amount > 0 and not @draft.stock.reserve(Draw { lot: share.batch, amount, into }) {
    panic("a share is never more than what's left of its batch")
  }

  if amount < share.wanted {
    rest = Part { food: @draft.stock.lots[share.batch].food, amount: share.wanted - amount }
    @do_next(:supply(rest, share.batch + 1), into)
  }
}

// Abandons choices, latest first, until one has a branch left to follow. Returns false if none has.
fn Search.back_up(edit self) -> Bool {
  while @choices.pop() is some(choice) {
    branch = choice.decision.branch + 1
    if branch == @branch_count(choice.decision.fork) { continue }

    @draft.stock.rewind(choice.mark)
    @agenda = choice.agenda
    @begun = choice.begun
    @follow(Choice { ..choice, decision: Decision { ..choice.decision, branch } })
    return true
  }

  false
}

fn Search.branch_count(self, fork: Fork) -> Int {
  match fork {
    :alternative(need) => @kitchen.day.needs[need].alternatives.size
    :share(share) => share.branch_count()
  }
}
