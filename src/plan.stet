// Decides which orders are covered, and how. `make_within` has the steps of a whole plan, and
// `Planner.settle_meals` has the stages that choose the meals.
import ./audit
import ./book { Book, OrderId }
import ./completeness
import ./dates
import ./draft { Draft }
import ./extras
import ./kitchen { Kitchen }
import ./leftovers
import ./ranking { Ranking }
import ./search { Blame, Outcome, Stall, Strategy }
import ./upgrade

// Multiplies the work that's done for an order before giving up on it.
pub type Effort = u32 where it >= 1

// With up to this many orders, preferences go strictly by priority.
const max_strict_orders = 10

// Each patience is how many steps a search may take without getting any further.
data Limits {
  patience: Int,
  restarts: Int,  // How many times to start the day again for one order.
  restart_patience: Int,
  replan_patience: Int,
  upgrade_patience: Int,
  strict_patience: Int,
}

fn Limits.new(effort: Effort) -> Limits {
  Limits {
    patience: 100_000 * Int(effort),
    restarts: 100 * Int(effort),
    restart_patience: 1_000,
    replan_patience: 1_000 * Int(effort),
    upgrade_patience: 10_000 * Int(effort),
    strict_patience: 1_000_000 * Int(effort),
  }
}

pub data Miss {
  order: OrderId,
  blame: Blame = Blame {},
  is_certain: Bool,  // Every way of changing the earlier meals was ruled out.
}

pub type Plan {
  pub readonly day: Book,
  pub readonly draft: Draft,
  pub readonly uncovered: List<Miss>,
  // Preferences should go strictly by priority, but the search gave up before it was sure of that.
  pub readonly is_priority_in_doubt: Bool,
}
  claim audit.is_safe(@day, @draft.stock)
  claim dates.is_fresh(@day, @draft.stock)
  claim @draft.stock.is_stocked_from(@day)
  claim @draft.stock.is_within_pantry(@day)
  claim extras.nobody_gets_two(@draft.stock)
  claim completeness.is_complete(@day, @draft, @uncovered.map(miss => miss.order))

// Takes the orders as a priority list. Making room for one may change earlier meals, but never
// drops them.
pub fn make(day: Book, effort: Effort = 1) -> Plan {
  claim result.day == day

  make_within(day, Limits.new(effort))
}

fn make_within(day: Book, limits: Limits) -> Plan {
  claim result.day == day

  kitchen = Kitchen.new(dates.pooled(day))
  var planner = Planner.new(kitchen, limits)
  priority = planner.settle_meals()

  // Dates and extras never decide a meal, so they come afterwards.
  dated = dates.deal(day, planner.draft.stock)
  draft = Draft { ..planner.draft, stock: extras.hand_out(day, dated) }

  // The planner isn't trusted. These checks are what the claims on a Plan rest on.
  uncovered = planner.missed
  if not dates.passes(day, draft.stock) { panic("the search never uses what's out of date") }
  if not audit.passes(day, draft.stock) { panic("nobody is served an unsuitable meal or extra") }
  if not completeness.passes(day, draft, uncovered.map(miss => miss.order)) {
    panic("the search makes each meal and batch in full, and nothing else")
  }

  Plan { day, draft, uncovered, is_priority_in_doubt: priority is :in_doubt }
}

// Whether preferences go strictly by priority.
type Priority = strict | in_doubt | best_effort

// A plain search takes the choices as they're written, and so finds the most preferred way to make
// its orders. A detour gets further than that could, but may leave a preference unmet.
type Detour =
  | restart         // The day was started again, with some foods being spared.
  | ready_choice    // An order took a choice that needs no cooking.
  | moved_helpings  // Helpings were moved to the leftovers that they had passed over.

// How the strict search ended. If it's unsure, it has the detours behind the draft that it left.
type Verdict = sure | unsure(List<Detour>)

type Planner {
  kitchen: read Kitchen,
  limits: Limits,
  ranking: Ranking,
  draft: Draft,
  missed: List<Miss> = [],
}
  claim @draft.stock.is_stocked_from(@kitchen.day)

fn Planner.new(kitchen: Kitchen, limits: Limits) -> Planner {
  Planner { kitchen, limits, ranking: Ranking.new(kitchen), draft: Draft.new(kitchen.day) }
}

// Each stage returns the detours that it took, since those decide what the later ones have to mend.
fn Planner.settle_meals(edit self) -> Priority {
  // 1. Covering a meal matters more than any preference, so that comes first, by any means.
  var detours = @take_orders()

  // 2. A restart spares foods all through the day, which saves more of them than was needed.
  if detours.has(:restart) { @restore_preferences() }

  // 3. The meals have changed since each miss, so there may now be room for it.
  detours += @retry_misses()

  // 4. Only now is it known what remains, and so whether anyone could have had it.
  detours = @use_spare_food(detours)

  // 5. Those stages mend one choice at a time. A small day can afford to search for the best plan.
  if @kitchen.day.orders.size > max_strict_orders { return :best_effort }
  :unsure(remaining) = @enforce_priority(detours) else return :strict

  // 6. That search may have stopped with a new draft, which stage 4 hasn't seen.
  _ = @use_spare_food(remaining)
  :in_doubt
}

// Stage 1 covers each order in its turn, or lists it as missed.
fn Planner.take_orders(edit self) -> List<Detour> {
  var detours = List<Detour>()
  for order in 0..@kitchen.day.orders.size {
    if @admit(order) is some(detour) { detours.push(detour) }
  }

  detours
}

fn Planner.admit(edit self, order: OrderId) -> Detour? {
  if @missed.first_where(miss => @kitchen.day.are_alike(miss.order, order)) is some(earlier) {
    @missed.push(Miss { ..earlier, order })
    return none
  }

  var outcome = @find_room(order), detour: Detour? = none
  if outcome is :gave_up(stall) {
    outcome = @restart(@draft.served + [order], stall)
    detour = :restart
  }

  :found(larger) = outcome else return @fall_back(Miss { order, is_certain: outcome is :no_way(_) })
  @draft = larger
  detour
}

// Adds the order to the draft as it is, or else makes the earlier meals again along with it.
fn Planner.find_room(self, order: OrderId) -> Outcome {
  added = @extend(@draft, [order])
  if added is :found(_) { return added }

  // There's no point in changing other meals for one that the whole pantry couldn't make.
  alone = @try_alone(order)
  if alone is :no_way(_) { return alone }

  @extend(Draft.new(@kitchen.day), @draft.served + [order])
}

// On a large day, backing up one choice at a time never reaches the early ones. So this starts
// again, several times. Each time it plans first for whoever was left short, and is more sparing
// with what they lacked.
fn Planner.restart(edit self, take sequence: List<OrderId>, take stall: Stall) -> Outcome {
  var thrifty = @ranking
  for _ in 0..@limits.restarts {
    thrifty.spare(@kitchen, stall.short)
    stalled = sequence.remove(stall.at)
    sequence.insert(0, stalled)

    strategy = Strategy { ranking: thrifty, patience: @limits.restart_patience }
    outcome = search.extend(@kitchen, Draft.new(@kitchen.day), sequence, strategy)
    if outcome is :found(_) { @ranking = thrifty }
    :gave_up(next_stall) = outcome else return outcome
    stall = next_stall
  }

  :gave_up(stall)
}

// Where an order goes when no search has covered it. One that gave up on cooking a choice never
// reached the next, so the order is only listed as missed if no other choice is ready.
fn Planner.fall_back(edit self, miss: Miss) -> Detour? {
  if not miss.is_certain and @serve_ready(miss.order) { return :ready_choice }
  @missed.push(miss)
  none
}

// Looks for a choice that's spare and needs no cooking, which is too little work to give up on.
fn Planner.serve_ready(edit self, order: OrderId) -> Bool {
  strategy = Strategy { ranking: @ranking, patience: Int.max_value(), may_cook: false }
  :found(larger) = search.extend(@kitchen, @draft, [order], strategy) else return false

  // Otherwise each search that makes room for a later order would give up at the same place.
  taken = larger.decisions[@draft.decisions.size].branch
  @ranking.put_off_cooking(@kitchen.day, @kitchen.day.orders[order].meal, taken)
  @draft = larger
  true
}

// Stage 2 gives each decision in turn the most preferred alternative that still lets the rest of
// the day be finished.
fn Planner.restore_preferences(edit self) {
  // Earlier orders get first pick, unless the day only works with someone moved ahead of them.
  if @replan(@draft.served.sorted(), settled: []) is some(in_order) { @draft = in_order }

  var at: Size = 0
  while at < @draft.decisions.size {
    if @improve(at) is some(better) { @draft = better }
    at += 1
  }
}

fn Planner.improve(self, at: Size) -> Draft? {
  decision = @draft.decisions[at]
  if decision.fork is not :alternative(_) { return none }

  for preferred in 0..decision.branch {
    var settled = @draft.decisions[..at].map(earlier => earlier.branch)
    settled.push(preferred)
    if @replan(@draft.served, settled) is some(better) { return better }
  }

  none
}

fn Planner.replan(self, sequence: [OrderId], take settled: List<Size>) -> Draft? {
  strategy = Strategy { ranking: @ranking, patience: @limits.replan_patience, settled }
  outcome = search.extend(@kitchen, Draft.new(@kitchen.day), sequence, strategy)
  if outcome is :found(draft) { draft } else { none }
}

// Stage 3 covers each missed order that there's now room for, and leaves the others with their
// reasons. The later stages repeat it whenever they change what's spare.
fn Planner.retry_misses(edit self) -> List<Detour> {
  var still_missed = List<Miss>()
  for miss in replace(edit @missed, []) {
    if @retry(miss) is some(again) { still_missed.push(again) }
  }

  // This comes last, since an order that was just covered may have left some of a new batch.
  var detours = List<Detour>()
  for miss in still_missed {
    if @fall_back(miss) is some(detour) { detours.push(detour) }
  }

  detours
}

// Covers the order from what's left, and returns none. Otherwise it returns the miss, with why the
// whole pantry can't make it, or else why what's left can't.
fn Planner.retry(edit self, miss: Miss) -> Miss? {
  if @try_alone(miss.order) is :no_way(blame) { return Miss { ..miss, blame } }

  match @extend(@draft, [miss.order]) {
    :found(larger) => @draft = larger
    :no_way(blame) => return Miss { ..miss, blame }
    :gave_up(_) => return miss
  }

  none
}

// Stage 4 goes on until nothing that remains is wanted. An upgrade frees its substitute, and using
// a leftover may free a batch's food, which a missed meal or another upgrade may be able to use.
// It returns the earlier detours and its own.
fn Planner.use_spare_food(edit self, take detours: List<Detour>) -> List<Detour> {
  loop {
    // Only a detour can leave someone with a substitute while what they wanted is spare.
    has_upgraded = if detours.is_empty() { false } else { @upgrade_substitutes() }
    if not has_upgraded {
      @draft = leftovers.use_first(@kitchen, @draft) else return detours
      detours.push(:moved_helpings)
    }

    detours += @retry_misses()
  }
}

// Swaps each substitute for what was preferred, if that's spare. Meals get first pick, by priority,
// and then the batches' lines. Returns true if any was swapped.
fn Planner.upgrade_substitutes(edit self) -> Bool {
  strategy = Strategy { ranking: Ranking.new(@kitchen), patience: @limits.upgrade_patience }
  var has_changed = false
  for order in @draft.served.sorted() {
    at = @draft.decisions.find_where(decision => decision.into == :meal(order))
      else panic("a meal begins with the choice of its alternative")
    if @try_upgrade(at, strategy) { has_changed = true }
  }

  var at: Size = 0
  while at < @draft.decisions.size {
    if @draft.decisions[at].into is :batch(_) and @try_upgrade(at, strategy) { has_changed = true }
    at += 1
  }

  has_changed
}

fn Planner.try_upgrade(edit self, at: Size, strategy: Strategy) -> Bool {
  @draft = upgrade.attempt(@kitchen, @draft, at, strategy) else return false
  true
}

// Stage 5 searches with the orders in sequence and no food being spared, until the draft is sure to
// be the most preferred plan.
fn Planner.enforce_priority(edit self, take detours: List<Detour>) -> Verdict {
  while @next_strict_start(detours) is some(settled) {
    @ranking = Ranking.new(@kitchen)
    strategy = Strategy { ranking: @ranking, patience: @limits.strict_patience, settled }
    outcome = search.extend(@kitchen, Draft.new(@kitchen.day), @draft.served.sorted(), strategy)
    :found(best) = outcome else return :unsure(detours)

    // The old draft's detours go with it. Other food is left now, so a missed order may be covered,
    // out of its turn.
    @draft = best
    detours = @retry_misses()
  }

  // An order that was given up on may have had a better claim to a later one's food.
  is_fair = @missed.all(miss => miss.is_certain or @draft.served.all(order => order < miss.order))
  if is_fair { :sure } else { :unsure(detours) }
}

// The branches that the next strict search has to begin with, or none if no search could do better.
fn Planner.next_strict_start(self, detours: [Detour]) -> List<Size>? {
  if not detours.is_empty() or not @draft.served.is_sorted() { return List<Size>() }

  // The search's draft replaced the one that stage 4 had mended. Moving its helpings would be
  // another detour, so it's sent back to take any leftover that it passed over.
  leftovers.branches_to_use_first(@kitchen, @draft)
}

fn Planner.try_alone(self, order: OrderId) -> Outcome { @extend(Draft.new(@kitchen.day), [order]) }

fn Planner.extend(self, draft: Draft, orders: [OrderId]) -> Outcome {
  proved require draft.stock.is_stocked_from(@kitchen.day)

  strategy = Strategy { ranking: @ranking, patience: @limits.patience }
  search.extend(@kitchen, draft, orders, strategy)
}
