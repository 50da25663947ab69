// Evaluates orders depth first, and backs up to an earlier choice when one can't be met.
//
// A choice stays open after its meal is made, so that a later diner's shortage can undo it. That's
// why the choices are on a stack of their own, and not on the call stack.
import bitset { BitSet }
import ./book { LotId, NeedId, OrderId, Part, Recipe }
import ./draft { Decision, Draft, Fork, Share }
import ./kitchen { DietId, Kitchen }
import ./ledger { Destination, Draw, Ledger, Mark }
import ./made_with
import ./quantity { Amount }
import ./ranking { Ranking }

// The foods that caused a dead end. It would still be one if all other foods were unlimited, and
// suited everybody.
pub data Blame { short: BitSet = BitSet.new(), refused: BitSet = BitSet.new() }

fn Blame.add_all(edit self, other: Blame) {
  @short.add_all(other.short)
  @refused.add_all(other.refused)
}

fn Blame.has_any(self, foods: BitSet) -> Bool { @short.has_any(foods) or @refused.has_any(foods) }

// The position of the request that a search never got past, and the foods that it ran short of.
pub data Stall { at: Size, short: BitSet }

pub type Outcome = found(Draft) | no_way(Blame) | gave_up(Stall)

pub data Strategy {
  ranking: read Ranking,
  patience: Int,  // How many steps in a row may be taken without reaching a further request.
  settled: List<Size> = [],  // The branches that the first choices have to take.
  may_cook: Bool = true,
}

// Finds the first way, by the strategy's ranking, to add all of these orders to a draft.
pub fn extend(
  kitchen: Kitchen,
  take draft: Draft,
  orders: [OrderId],
  strategy: Strategy,
) -> Outcome {
  proved require draft.stock.is_stocked_from(kitchen.day)
  claim if result is :found(larger) { larger.stock.is_stocked_from(kitchen.day) }

  requests = orders.map(order => Request.for_meal(kitchen, order))
  outcome = meet_all(kitchen, draft, requests, strategy)
  :found(larger) = outcome else return outcome
  :found(Draft { ..larger, served: larger.served + orders })
}

// A meal or a line of a batch, and the foods that those who'll eat it can't be given. It's ranked
// by the diet of one of them.
pub data Request { need: NeedId, into: Destination, forbidden: BitSet, diet: DietId }

fn Request.for_meal(kitchen: Kitchen, id: OrderId) -> Request {
  (need, diet) = (kitchen.day.orders[id].meal, kitchen.diet_ids[id])
  Request { need, into: :meal(id), forbidden: kitchen.diets[diet].forbidden, diet }
}

// Forbids the foods that can't be given to somebody who eats any of what goes in here.
pub fn Request.for_eaters(
  kitchen: Kitchen,
  stock: Ledger,
  need: NeedId,
  into: Destination,
) -> Request {
  var reached = Set.of([into])
  for draw in ledger.in_cooking_order(stock.lots, stock.draws) {
    if reached.has(:batch(draw.lot)) { reached.add(draw.into) }
  }

  var diets = List<DietId>(), forbidden = BitSet.new()
  for place in reached {
    if place is :meal(order) { diets.push(kitchen.diet_ids[order]) }
  }

  for diet in diets { forbidden.add_all(kitchen.diets[diet].forbidden) }
  Request { need, into, forbidden, diet: diets[0] }
}

pub fn meet_all(
  kitchen: Kitchen,
  take draft: Draft,
  requests: [Request],
  strategy: Strategy,
) -> Outcome {
  proved require draft.stock.is_stocked_from(kitchen.day)
  claim if result is :found(larger) { larger.stock.is_stocked_from(kitchen.day) }

  var search = Search { kitchen, requests, strategy, draft }
  var furthest = 0, steps = 0, short = BitSet.new()
  while search.next_task() is some(task) {
    if search.begun > furthest {
      furthest = search.begun
      steps = 0
      short.clear()
    }

    if steps >= strategy.patience { return :gave_up(Stall { at: furthest - 1, short }) }

    steps += 1

    var blame = search.perform(task) else continue
    if search.begun == furthest { short.add_all(blame.short) }
    if not search.back_up(edit blame) { return :no_way(blame) }
  }

  search.draft.decisions.append(search.choices.map(choice => choice.decision))
  :found(search.draft)
}

type Goal =
  | meet
  | supply(Part, first_lot: LotId)  // Batches before `first_lot` have had their turn.
  | finish(batch: LotId, wanted: Amount)

type Task { goal: Goal, need: NeedId, into: Destination }

// What's left to do for the current request. It's immutable, so that each choice can keep its own.
type Agenda = empty | next(Task, rest: Frozen<Agenda>)

// A decision, and all that's needed to go back and make it differently.
type Choice {
  decision: Decision,
  attempt: Size = 0,  // How many other branches have been tried.
  mark: Mark,
  agenda: Frozen<Agenda>,
  begun: Size,
  blame: Blame,  // Why its other branches were ruled out.
}

// They differ at most in which branch is being tried.
spec fn is_same_point(a: Choice, b: Choice) -> Bool {
  a.mark.then == b.mark.then
    and a.decision.fork == b.decision.fork
    and a.decision.into == b.decision.into
    and a.begun == b.begun
}

type Search {
  kitchen: read Kitchen,
  requests: [Request],
  strategy: Strategy,
  draft: Draft,
  begun: Size = 0,  // How many of the requests have been started.
  agenda: Frozen<Agenda> = Frozen.of(Agenda.empty),
  choices: List<Choice> = [],
}
  claim @draft.stock.is_stocked_from(@kitchen.day)
  claim every choice in @choices { choice.mark.then.is_stocked_from(@kitchen.day) }
  // The stock can be rewound to any open choice, and from there to any earlier one.
  claim every choice in @choices { @draft.stock.grew_from(choice.mark.then) }
  claim every at, choice in @choices {
    every earlier in 0..at { choice.mark.then.grew_from(@choices[earlier].mark.then) }
  }

fn Search.next_task(edit self) -> Task? {
  if @agenda is :next(task, rest) {
    @agenda = rest
    return task
  }

  request = try @requests.get(@begun)
  @begun += 1
  Task { goal: :meet, need: request.need, into: request.into }
}

fn Search.do_next(edit self, goal: Goal, need: NeedId, into: Destination) {
  @agenda = Frozen.of(Agenda.next(Task { goal, need, into }, @agenda))
}

// What can't go into the request that was the last of `begun` to be started.
fn Search.forbidden(self, begun: Size) -> read BitSet { @requests[begun - 1].forbidden }

// Returns none if it went well, and what's to blame at a dead end.
fn Search.perform(edit self, task: Task) -> Blame? {
  match task.goal {
    :meet => @choose(:alternative(task.need), task.into)
    :supply(part, first_lot) => return @supply(part, first_lot, task.need, task.into)
    :finish(batch, wanted) => return @finish_batch(batch, wanted, task.need, task.into)
  }

  none
}

fn Search.supply(
  edit self,
  part: Part,
  first_lot: LotId,
  need: NeedId,
  into: Destination,
) -> Blame? {
  if @forbidden(@begun).has(part.food) { return Blame { refused: BitSet.of([part.food]) } }

  :recipe(recipe) = @kitchen.day.foods[part.food].kind else {
    // The day is pooled, so all of an ingredient is in this lot.
    lot = @kitchen.day.undated_lot(part.food)
    if @draft.stock.reserve(Draw { lot, amount: part.amount, need, into }) { return none }

    return Blame { short: BitSet.of([part.food]) }
  }

  if @draft.find_leftovers(part.food, first_lot) is some(batch) {
    @choose_share(batch, part.amount, need, into, is_fresh: false)
  } else if @strategy.may_cook {
    @start_batch(recipe, part, need, into)
  } else {
    return Blame { short: BitSet.of([part.food]) }
  }

  none
}

// No recipe calls itself, so nothing can draw on the batch before it's finished.
fn Search.start_batch(edit self, recipe: Recipe, wanted: Part, need: NeedId, into: Destination) {
  proved require @kitchen.day.foods.get(wanted.food) is some(food) and food.kind == :recipe(recipe)

  batch = @draft.stock.add_batch(wanted.food, recipe.makes)
  @do_next(:finish(batch, wanted.amount), need, into)
  for line in reverse recipe.needs { @do_next(:meet, line, :batch(batch)) }
}

// A batch can't be cooked from nothing. If every line was left out, the dish itself is short.
fn Search.finish_batch(
  edit self,
  batch: LotId,
  wanted: Amount,
  need: NeedId,
  into: Destination,
) -> Blame? {
  foods = made_with.of_batch(@draft.stock, @draft.made_with, batch)
  if foods.is_empty() {
    return Blame { short: BitSet.of([@draft.stock.lots[batch].food]) }
  }

  @draft.made_with[batch] = foods
  @choose_share(batch, wanted, need, into, is_fresh: true)
  none
}

fn Search.choose_share(
  edit self,
  batch: LotId,
  wanted: Amount,
  need: NeedId,
  into: Destination,
  is_fresh: Bool,
) {
  var refused = @draft.made_with[batch]
  refused.retain_all(@forbidden(@begun))

  // The only share of an unsuitable batch is none of it. That still goes on the stack, so that a
  // dead end can be blamed on how the batch was cooked.
  most = if refused.is_empty() { min(wanted, @draft.stock.left[batch]) } else { 0 }
  grain = @kitchen.grains[@draft.stock.lots[batch].food]
  least = if is_fresh { grain } else { 0 }
  @choose(:share(Share { need, batch, wanted, least, most, grain }), into, Blame { refused })
}

fn Search.choose(edit self, fork: Fork, into: Destination, take blame: Blame = Blame {}) {
  branch = @strategy.settled.get(@choices.size) else @next_branch(fork, tried: none)
  decision = Decision { fork, into, branch }
  @follow(Choice { decision, mark: @draft.stock.mark(), agenda: @agenda, begun: @begun, blame })
}

fn Search.follow(edit self, take choice: Choice) {
  // Every branch starts from the stock as it was when the choice came up.
  proved require @draft.stock == choice.mark.then
  claim identical(@choices, old @choices + [old choice])

  Decision { fork, into, branch } = choice.decision
  @choices.push(choice)
  match fork {
    :alternative(need) => for part in reverse @kitchen.day.needs[need].alternatives[branch] {
      @do_next(:supply(part, 0), need, into)
    }
    :share(share) => @take_share(share, share.amount(branch), into)
  }
}

fn Search.take_share(edit self, share: Share, amount: Amount, into: Destination) {
  draw = Draw { lot: share.batch, amount, need: share.need, into }
  if amount > 0 and not @draft.stock.reserve(draw) {
    panic("a share is never more than what's left of its batch")
  }

  if amount < share.wanted {
    rest = Part { food: @draft.stock.lots[share.batch].food, amount: share.wanted - amount }
    @do_next(:supply(rest, share.batch + 1), share.need, into)
  }
}

// Abandons choices, latest first, until one has another branch that could help, and follows that.
// Returns false if none has, and then `blame` covers all that was tried.
fn Search.back_up(edit self, edit blame: Blame) -> Bool {
  // The search goes back to the point where one of its open choices came up.
  claim if result {
    0 < @choices.size <= old @choices.size
      and every at, choice in @choices { is_same_point(choice, (old @choices)[at]) }
  }

  while @choices.size > @strategy.settled.size and @choices.pop() is some(choice) {
    invariant every at, open in @choices { is_same_point(open, (old @choices)[at]) }

    if not @has_part_in(choice, blame) { continue }
    blame.add_all(choice.blame)
    attempt = choice.attempt + 1
    if attempt == @branch_count(choice.decision.fork) or not @could_help(choice, blame) { continue }

    @draft.stock.rewind(choice.mark)
    @agenda = choice.agenda
    @begun = choice.begun
    branch = @next_branch(choice.decision.fork, tried: choice.decision.branch)
    decision = Decision { ..choice.decision, branch }
    @follow(Choice { ..choice, decision, attempt, blame })
    return true
  }

  false
}

// A branch that can't involve any of the blamed foods took nothing that was missed. Jumping over
// such choices keeps a shortage of butter from retrying everybody's vegetables.
fn Search.has_part_in(self, choice: Choice, blame: Blame) -> Bool {
  match choice.decision.fork {
    :alternative(need) => {
      parts = @kitchen.day.needs[need].alternatives[choice.decision.branch]
      if parts.is_empty() and choice.decision.into is :batch(batch) {
        // Leaving a line out only matters if that left the batch empty.
        return blame.short.has(@draft.stock.lots[batch].food)
      }

      parts.any(part => blame.has_any(@kitchen.reach[part.food]))
    }
    :share(share) => blame.has_any(@reach_of(share.batch))
  }
}

// Taking less of a batch only helps if this diner could have one that somebody else was refused.
fn Search.could_help(self, choice: Choice, blame: Blame) -> Bool {
  :share(share) = choice.decision.fork else return true
  blame.refused.iter()
    .any(food => @reach_of(share.batch).has(food) and not @forbidden(choice.begun).has(food))
}

fn Search.reach_of(self, batch: LotId) -> read BitSet {
  @kitchen.reach[@draft.stock.lots[batch].food]
}

fn Search.next_branch(self, fork: Fork, tried: Size?) -> Size {
  :alternative(need) = fork else return if tried is some(last) { last + 1 } else { 0 }
  @strategy.ranking.next_cheapest(@kitchen.day, @requests[@begun - 1].diet, need, tried)
}

fn Search.branch_count(self, fork: Fork) -> Int {
  match fork {
    :alternative(need) => @kitchen.day.needs[need].alternatives.size
    :share(share) => share.branch_count()
  }
}
